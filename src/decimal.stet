// Writes numbers in decimal, a word at a time. A function that stores a number returns where it
// ends, and may overwrite a few bytes after that.
part proofs/decimal

// A few characters, with the first in the lowest byte, and their count in the highest.
fn packed(text: Str) -> u32 { u32(text.bytes.load_le64_padded()) | (u32(text.size) << 24) }

inline fn size_of(characters: u32) -> Int { Int(characters >> 24) & 3 }

// The numbers below 1,000, as they're written at the start, the middle and the end of a decimal.
const leading: List<u32> = List.filled_by(1000, n => packed("{n}"))
const middle: List<u32> = List.filled_by(1000, n => packed(n.zero_pad(3)) & 0xff_ffff)
const trailing: List<u32> = List.filled_by(1000, n => packed(n.zero_pad(3).trim_end_chars("0")))

// A number's digits, with the first in the lowest byte, and zero bytes after the last.
pub type Numeral = u64
pub const max_numeral = 99_999_999

// How many digits a numeral has.
fn digit_count(number: Int) -> Size {
  1
    + Int(number >= 10)
    + Int(number >= 100)
    + Int(number >= 1000)
    + Int(number >= 10_000)
    + Int(number >= 100_000)
    + Int(number >= 1_000_000)
    + Int(number >= 10_000_000)
}

inline fn size_of_numeral(digits: Numeral) -> Size { (digits.bit_width() + 7) >> 3 }

// Whether these are the digits that `"{number}"` has.
pub spec fn spells(digits: Numeral, number: Int) -> Bool {
  opaque
  digits.le_bytes()[..size_of_numeral(digits)] == signed_decimal(number)
}

pub inline fn numeral(number: Int) -> Numeral {
  require 0 <= number <= max_numeral
  claim has_digits(result, number), spells(result, number)

  (millions, thousands) = (u32(number) / 1_000_000, u32(number) / 1000)
  digits = u64(middle[millions] >> 8)
    | (u64(middle[thousands % 1000]) << 16)
    | (u64(middle[u32(number) % 1000]) << 40)

  // The last digit stays even if it's a zero.
  short = digits >> (((digits ^ 0x0030_3030_3030_3030).trailing_zeros()) & 56)
  proof {
    groups_have_digits(number, digits)
    zeros_are_counted(digits, digit_count(number))
    zeros_are_dropped(digits, digit_count(number))
    digits_spell(short, number)
  }

  short
}

// Returns the numerals of `count` numbers in a row.
pub fn numerals(first: Size, count: Size) -> List<Numeral> {
  require first + count <= max_numeral + 1
  claim never panics
  claim result.size == count and every index, digits in result { spells(digits, first + index) }

  var all = List<Numeral>()
  all.reserve(count)
  while all.size < count {
    number = first + all.size
    if number < 1000 {
      all.push(numeral(number))
      continue
    }

    // Up to the next thousand, only the last three digits change.
    start = numeral(number / 1000)
    shift = start.bit_width().round_up(8)
    for done, end in middle[number % 1000..].first_items(count - all.size) {
      invariant first + all.size == number + done
        and every index, digits in all { spells(digits, first + index) }

      prove (number + done) / 1000 == number / 1000
        and (number + done) % 1000 == number % 1000 + done
      proof last_three_follow(start, number + done)
      all.push(start | (u64(end) << shift))
    }
  }

  all
}

pub inline fn store_numeral(edit out: [u8], at: Size, digits: Numeral) -> Size {
  claim at <= result <= at + 8 <= out.size and out[..at] == (old out)[..at]
  claim every number: Int {
    if spells(digits, number) { out[at..result] == signed_decimal(number) }
  }

  out.store_le64(at, digits)
  at + size_of_numeral(digits)
}

// The whole part has to be a numeral. So short a decimal is the shortest that reads back as its
// float.
pub const max_millionths = 99_999_999_999_999
pub type Millionths = Int where -max_millionths <= it <= max_millionths

// The most bytes that a number takes, if it's within `largest` of 0.
pub fn longest_millionths(largest: Millionths) -> Size {
  digit_count(largest.abs() / 1_000_000) + "-.000001".size
}

// Writes what `"{x}"` does for the nearest float, so with no zeros at the end.
pub inline fn store_millionths(edit out: [u8], at: Size, number: Millionths) -> Size {
  claim at <= result <= at + longest_millionths(number)

  magnitude = u64(number.abs())
  point = store_signed(edit out, at, number < 0, Int(magnitude / 1_000_000))
  fraction = u32(magnitude % 1_000_000)
  (first, last) = (fraction / 1000, fraction % 1000)
  if last == 0 { return store_fraction(edit out, point, first) }

  out.store_le32(point, (middle[first] << 8) | '.')
  out.store_le32(point + 4, trailing[last])
  point + 4 + size_of(trailing[last])
}

inline fn store_signed(edit out: [u8], at: Size, is_negative: Bool, whole: Int) -> Size {
  claim at < result <= at + 1 + digit_count(whole)

  proof if 1000 <= whole <= max_numeral { digits_spell(numeral(whole), whole) }
  out[at] = '-'
  start = at + Int(is_negative)
  if whole >= 1000 { return store_numeral(edit out, start, numeral(whole)) }
  out.store_le32(start, leading[whole])
  start + size_of(leading[whole])
}

inline fn store_fraction(edit out: [u8], point: Size, thousandths: u32) -> Size {
  out.store_le32(point, (trailing[thousandths] <<% 8) | '.')
  point + size_of(trailing[thousandths]) + Int(thousandths > 0)
}

// Rounds to three places, and writes no zeros at the end. Returns none past two million or so.
pub inline fn store_rounded(edit out: [u8], at: Size, number: F64) -> Size? {
  // Adding just under a half, and then dropping the fraction, takes halves up and nothing less.
  size = try (number.abs() * 1000.0 + 0.49999999999999994).to_int(0, i32.max_value())
  point = store_signed(edit out, at, (number < 0.0) & (size > 0), Int(u32(size) / 1000))
  store_fraction(edit out, point, u32(size) % 1000)
}
