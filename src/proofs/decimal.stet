// Why a numeral has a number's digits.
part of decimal

spec fn byte_of(word: u64, index: Int) -> u8 {
  require 0 <= index < 8

  u8.wrap(word >> (8 * index))
}

spec fn digit(number: Int) -> u8 { u8.wrap(48 + number % 10) }

spec fn padded(number: Int) -> List<u8> {
  [
    digit(number / 10_000_000),
    digit(number / 1_000_000),
    digit(number / 100_000),
    digit(number / 10_000),
    digit(number / 1000),
    digit(number / 100),
    digit(number / 10),
    digit(number),
  ]
}

proof fn text_is_padded(number: Int) {
  require 0 <= number <= max_numeral
  decreases number
  claim signed_decimal(number) == padded(number)[8 - digit_count(number)..]

  if number >= 10 { text_is_padded(number / 10) }
}

proof fn middle_has_digits(number: Int) {
  require 0 <= number < 1000
  claim middle[number]
    == u32(digit(number / 100)) | (u32(digit(number / 10)) << 8) | (u32(digit(number)) << 16)
}

spec fn has_digits(word: u64, number: Int) -> Bool {
  every index in 0..8 {
    byte_of(word, index)
      == if index < digit_count(number) {
        padded(number)[8 - digit_count(number) + index]
      } else {
        0
      }
  }
}

proof fn digits_spell(word: u64, number: Int) {
  require 0 <= number <= max_numeral, has_digits(word, number)
  claim spells(word, number), size_of_numeral(word) == digit_count(number)

  text_is_padded(number)
  count = digit_count(number)
  size_shows(word, count)
}

proof fn size_shows(word: u64, count: Int) {
  require 1 <= count <= 8,
    byte_of(word, count - 1) >= 48,
    every index in count..8 { byte_of(word, index) == 0 }
  claim size_of_numeral(word) == count
}

proof fn groups_have_digits(number: Int, word: u64) {
  require 0 <= number <= max_numeral
  require word
    == u64(middle[number / 1_000_000] >> 8)
      | (u64(middle[number / 1000 % 1000]) << 16)
      | (u64(middle[number % 1000]) << 40)
  claim every index in 0..8 { byte_of(word, index) == padded(number)[index] } by { cases index }

  middle_has_digits(number / 1_000_000)
  middle_has_digits(number / 1000 % 1000)
  middle_has_digits(number % 1000)
  groups_are_padded(number)
}

proof fn groups_are_padded(number: Int) {
  require 0 <= number <= max_numeral

  spec (high, mid, low) = (number / 1_000_000, number / 1000 % 1000, number % 1000)
  claim padded(number) == [
    digit(high / 10),
    digit(high),
    digit(mid / 100),
    digit(mid / 10),
    digit(mid),
    digit(low / 100),
    digit(low / 10),
    digit(low),
  ]
}

proof fn zeros_are_counted(word: u64, count: Int) {
  require 1 <= count <= 8, every index in 0..8 { index >= 8 - count or byte_of(word, index) == 48 }
  require if count == 1 { byte_of(word, 7) != 0 } else { byte_of(word, 8 - count) != 48 }
  claim (word ^ 0x0030_3030_3030_3030).trailing_zeros() & 56 == 64 - 8 * count by bits
}

proof fn zeros_are_dropped(word: u64, count: Int) {
  require 1 <= count <= 8
  claim every index in 0..8 {
    byte_of(word >> (64 - 8 * count), index)
      == if index < count { byte_of(word, 8 - count + index) } else { 0 }
  }
}

proof fn last_three_follow(start: u64, number: Int) {
  require 1000 <= number <= max_numeral, has_digits(start, number / 1000)

  spec count = digit_count(number / 1000)
  claim start.bit_width().round_up(8) == 8 * count <= 40
  claim spells(start | (u64(middle[number % 1000]) <<% (8 * count)), number)

  digits_spell(start, number / 1000)
  middle_has_digits(number % 1000)
  groups_are_padded(number)
  word = start | (u64(middle[number % 1000]) <<% (8 * count))
  bytes_join(
    start,
    count,
    digit(number % 1000 / 100),
    digit(number % 1000 / 10),
    digit(number % 1000),
    word,
  )
  prove has_digits(word, number)
}

proof fn bytes_join(start: u64, count: Int, a: u8, b: u8, c: u8, word: u64) {
  require 1 <= count <= 5, every index in count..8 { byte_of(start, index) == 0 }
  require word == start | (u64(u32(a) | (u32(b) << 8) | (u32(c) << 16)) <<% (8 * count))
  claim every index in 0..8 {
    byte_of(word, index)
      == if index < count {
        byte_of(start, index)
      } else if index == count {
        a
      } else if index == count + 1 {
        b
      } else if index == count + 2 {
        c
      } else {
        0
      }
  } by {
    cases count
  }
}
