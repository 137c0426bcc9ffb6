// Writes numbers in decimal, a word at a time. Each function stores a number at `at` and returns
// where it ends. It may overwrite up to `max_size` bytes from `at`, however short the number is.

pub const max_size = 32

// A few characters, with the first in the lowest byte, and their count in the highest.
fn packed(text: Str) -> u32 { u32(text.bytes.load_le64_padded()) | (u32(text.size) << 24) }

// The numbers below 1,000, as they're written at the start, the middle and the end of a decimal.
const leading: List<u32> = List.filled_by(1000, n => packed("{n}"))
const middle: List<u32> = List.filled_by(1000, n => packed(n.zero_pad(3)))
const trailing: List<u32> = List.filled_by(1000, n => packed(n.zero_pad(3).trim_end_chars("0")))

inline fn store_packed(edit out: [u8], at: Size, characters: u32) -> Size {
  out.store_le32(at, characters)
  at + Int(characters >> 24)
}

pub inline fn store_whole(edit out: [u8], at: Size, number: u32) -> Size {
  if number < 1000 { return store_packed(edit out, at, leading[number]) }

  (thousands, millions) = (number / 1000, number / 1_000_000)
  var end = at
  if millions == 0 {
    end = store_packed(edit out, end, leading[thousands])
  } else {
    if millions < 1000 {
      end = store_packed(edit out, end, leading[millions])
    } else {
      end = store_packed(edit out, end, leading[millions / 1000])
      end = store_packed(edit out, end, middle[millions % 1000])
    }

    out.store_le32(end, middle[thousands % 1000])
    end += 3
  }

  out.store_le32(end, middle[number % 1000])
  end + 3
}

// A decimal of up to 15 digits is the shortest that reads back as its float.
pub const max_millionths = 999_999_999_999_999
pub type Millionths = Int where -max_millionths <= it <= max_millionths

// Writes what `"{x}"` does for the nearest float, so with no zeros at the end.
pub inline fn store_millionths(edit out: [u8], at: Size, number: Millionths) -> Size {
  out[at] = '-'
  magnitude = u64(number.abs())
  point = store_whole(edit out, at + Int(number < 0), u32(magnitude / 1_000_000))
  fraction = u32(magnitude % 1_000_000)
  (first, last) = (fraction / 1000, fraction % 1000)
  if last == 0 { return store_fraction(edit out, point, first) }

  out.store_le32(point, (middle[first] <<% 8) | '.')
  store_packed(edit out, point + 4, trailing[last])
}

inline fn store_fraction(edit out: [u8], point: Size, thousandths: u32) -> Size {
  characters = trailing[thousandths]
  out.store_le32(point, (characters <<% 8) | '.')
  point + Int(characters >> 24) + Int(thousandths > 0)
}
