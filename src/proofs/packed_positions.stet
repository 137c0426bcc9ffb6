// What a block's bytes hold. It's read twice, and this ties the second reading to the first.
part of packed_positions

// Each number's last byte is below 128.
spec fn number_count(bytes: [u8]) -> Int { bytes.count(byte => byte < 128) }

// Where a number starts.
spec fn start_of(bytes: [u8], index: Int) -> Int {
  claim 0 <= result <= bytes.size

  if index <= 0 { return 0 }
  earlier = start_of(bytes, index - 1)
  earlier + leb128.end(bytes[earlier..], 0)
}

spec fn change_at(bytes: [u8], index: Int) -> Int {
  opaque
  leb128.from_zigzag(leb128.first(bytes[start_of(bytes, index)..]))
}

// Whether a number isn't cut short or too long, or else the bytes have ended before it.
spec fn is_readable(bytes: [u8], index: Int) -> Bool {
  start_of(bytes, index) == bytes.size or leb128.end(bytes[start_of(bytes, index)..], 0) > 0
}

// How far a coordinate is from that of the vertex before the block.
spec fn offset_at(bytes: [u8], index: Int) -> Int {
  if index < 0 { 0 } else { offset_at(bytes, index - 3) + change_at(bytes, index) }
}

spec fn stays_within(bytes: [u8], distance: Int) -> Bool {
  (every index in 0..number_count(bytes) + 1 { is_readable(bytes, index) })
    and every index in 0..number_count(bytes) { -distance <= offset_at(bytes, index) <= distance }
}

spec fn Block.is_cut_from(self, section: [u8]) -> Bool {
  @start <= @end <= section.size and number_count(section[@start..@end]) == 3 * @vertex_count
}

spec fn Block.has_floats(self, section: [u8]) -> Bool {
  @start <= @end <= section.size and @end - @start == 24 * @vertex_count
}

spec fn Block.has_decimals(self, section: [u8]) -> Bool {
  @is_cut_from(section)
    and 0 <= @largest <= max_digits
    and stays_within(
      section[@start..@end],
      @largest - max(@before[0].abs(), max(@before[1].abs(), @before[2].abs())),
    )
}

// Whether just these numbers come before `start`.
spec fn has_read(bytes: [u8], index: Int, start: Int) -> Bool {
  start == start_of(bytes, index)
    and index == number_count(bytes[..start])
    and every earlier in 0..index { is_readable(bytes, earlier) }
}

proof fn number_ends_once(bytes: [u8], from: Int) {
  require 0 <= from, leb128.end(bytes, from) > 0
  decreases 10 - from
  claim from < leb128.end(bytes, from) and bytes[leb128.end(bytes, from) - 1] < 128
  claim every at in from..leb128.end(bytes, from) - 1 { bytes[at] >= 128 }

  if bytes[from] >= 128 { number_ends_once(bytes, from + 1) }
}

proof fn reads_one_more(bytes: [u8], index: Int, start: Int) {
  require has_read(bytes, index, start)

  spec end = start + leb128.end(bytes[start..], 0)
  claim index <= number_count(bytes)
  claim if end > start {
    has_read(bytes, index + 1, end)
      and index < number_count(bytes)
      and bytes[end - 1] < 128
      and every at in start..end - 1 { bytes[at] >= 128 }
  }

  if end > start { number_ends_once(bytes[start..], 0) }
}

proof fn word_has_number(bytes: [u8], start: Int) {
  require 0 <= start <= bytes.size - 4,
    bytes.size <= 1 << 48,
    ~bytes.load_le32(start) & 0x8080_8080 != 0
  claim leb128.end(bytes[start..], 0) > 0
  claim leb128.first(bytes[start..]) == number_in(bytes.load_le32(start))

  (a, b, c, d) = (bytes[start], bytes[start + 1], bytes[start + 2], bytes[start + 3])
  word = bytes.load_le32(start)
  groups_of_word(a, b, c, d, word)
  unfold leb128.value(bytes[start..], 3) 4
}

proof fn groups_of_word(a: u8, b: u8, c: u8, d: u8, word: u32) {
  require word == u32(a) | (u32(b) << 8) | (u32(c) << 16) | (u32(d) << 24), ~word & 0x8080_8080 != 0

  spec one = u64(a & 127)
  spec two = one | (u64(b & 127) <<% 7)
  spec three = two | (u64(c & 127) <<% 14)
  claim a < 128 or b < 128 or c < 128 or d < 128 by bits
  claim number_in(word)
    == if a < 128 {
      one
    } else if b < 128 {
      two
    } else if c < 128 {
      three
    } else {
      three | (u64(d & 127) <<% 21)
    } by bits
}

proof fn wrapping_shows(x: Int, change: Int, furthest: Int) {
  require Int.min_value() <= x <= Int.max_value(),
    Int.min_value() <= change <= Int.max_value(),
    0 <= furthest <= Int.max_value()

  spec sum = x +% change
  spec now = furthest | (sum ^ (sum >> 63))
  claim furthest <= now and -now - 1 <= sum <= now
  claim if now < max_digits and -furthest - 1 <= x <= furthest + 1 { sum == x + change }
}
