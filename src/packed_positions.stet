// Checks a file's positions in blocks, so that any core can then turn any block into text.
// positions.stet has the plain version, and describes the format.
part proofs/packed_positions

import leb128
import masks
import parallel
import vectors { vec3 }
import ./decimal { Millionths, max_millionths }
import ./obj
import ./positions { Digits, Places, as_floats, max_digits, powers_of_ten }

// Positions that are known to be valid. They're floats if `places` is none.
pub type PackedPositions {
  places: Places?,
  blocks: List<Block>,
  pub readonly section: ProofOnly<[u8]>,
}
  claim every block in @blocks {
    if @places is none { block.has_floats(@section) } else { block.has_decimals(@section) }
  }

// Some whole vertices, which are at `start..end` in the section.
type Block {
  start: Size,
  end: Size,
  vertex_count: Size,
  before: [Digits; 3] = [0; 3],  // The digits of the vertex before these.
  largest: Int = 0,              // No coordinate's digits are further from 0 than this.
}

// Returns none unless the section is just `count` valid positions. It also does if their digits
// come near the format's limit.
pub fn PackedPositions.of(section: [u8], count: Size, block_size: Size) -> PackedPositions? {
  require block_size > 0
  claim never panics
  claim if result is some(checked) {
    checked.section == section and checked.vertex_count() == count
  }

  form = try section.first()
  if form == as_floats {
    if section.size != 1 + 24 * count or not are_finite(section[1..]) { return none }
    var blocks = List<Block>()
    for first in 0..count by block_size.ceil_div(6) {
      invariant every block in blocks { block.has_floats(section) }
      invariant blocks.sum(block => block.vertex_count) == min(first, count)

      last = min(first + block_size.ceil_div(6), count)
      blocks.push(Block { start: 1 + 24 * first, end: 1 + 24 * last, vertex_count: last - first })
    }

    return PackedPositions { places: none, blocks, section: proof_only(section) }
  }

  places = try Places.of(form)
  var blocks = try cut(section, count, block_size)
  var last: [Digits; 3] = [0; 3]
  spec as_cut = blocks
  for index, found in parallel.map(blocks, block => Travel.of(section, block)) {
    invariant blocks.sum(block => block.vertex_count) == count
    invariant every k in 0..index { blocks[k].has_decimals(section) }
    invariant every k in index..blocks.size { blocks[k] == as_cut[k] }

    travel = try found
    edit block = blocks[index]
    block.before = last
    block.largest = max(last[0].abs(), max(last[1].abs(), last[2].abs())) + travel.furthest
    if block.largest > max_digits { return none }
    for axis in 0..3 { last[axis] = try Digits.of(last[axis] + travel.net[axis]) }
  }

  PackedPositions { places, blocks, section: proof_only(section) }
}

fn are_finite(floats: [u8]) -> Bool {
  floats.chunks(8).all(float => F64.from_bits(float.load_le64_padded()).is_finite())
}

// Returns none unless there are three numbers for each vertex. Each number's last byte is below
// 128, so they can be counted without reading them.
simd fn cut(bytes: [u8], vertex_count: Size, block_size: Size) -> List<Block>? {
  claim if result is some(blocks) {
    (every block in blocks { block.is_cut_from(bytes) })
      and blocks.sum(block => block.vertex_count) == vertex_count
  }

  var blocks = List<Block>(), start = 1, left = vertex_count
  while start < bytes.size {
    invariant blocks.sum(block => block.vertex_count) + left == vertex_count

    var end = min(start + block_size, bytes.size)
    var numbers = bytes[start..end].count(byte => byte < 128)
    while end < bytes.size and (numbers % 3 != 0 or bytes[end - 1] >= 128) {
      invariant start <= end <= bytes.size and numbers == number_count(bytes[start..end])

      numbers += Int(bytes[end] < 128)
      end += 1
    }

    if numbers % 3 != 0 or numbers / 3 > left { return none }
    blocks.push(Block { start, end, vertex_count: numbers / 3 })
    (start, left) = (end, left - numbers / 3)
  }

  if left == 0 { blocks } else { none }
}

// Where a block's vertices get to, from the vertex before them.
data Travel { net: [Digits; 3], furthest: Size }

simd fn Travel.of(section: [u8], block: Block) -> Travel? {
  proved require block.is_cut_from(section)
  claim if result is some(travel) {
    stays_within(section[block.start..block.end], travel.furthest)
  }

  // The axes take turns at being `x`.
  var x = 0, y = 0, z = 0, furthest = 0
  bytes = section[block.start..block.end]
  spec var done = 0

  // A sum that wraps is far past `max_digits`, or else the one before it was.
  is_valid = each_change(bytes, (index, change) => {
    invariant if furthest < max_digits {
      x == offset_at(bytes, index - 3)
        and y == offset_at(bytes, index - 2)
        and z == offset_at(bytes, index - 1)
        and every earlier in -3..index {
          -furthest - 1 <= offset_at(bytes, earlier) <= furthest + 1
        }
    }

    prove change == change_at(bytes, index) and 0 <= index < number_count(bytes)
    proof wrapping_shows(x, change, furthest)
    (x, y, z) = (y, z, x +% change)
    furthest |= z ^ (z >> 63)
    spec done += 1
  })

  if not is_valid or not 0 <= furthest < max_digits { return none }
  net = [try Digits.of(x), try Digits.of(y), try Digits.of(z)]
  Travel { net, furthest: furthest + 1 }
}

// Passes each zigzag varint to `visit`, with its index. Returns false at one that isn't valid.
inline fn each_change(bytes: [u8], visit: fn(Int, Int)) -> Bool {
  claim result == every index in 0..number_count(bytes) + 1 { is_readable(bytes, index) }

  // Finding the ends first means that reading a number needn't wait for the one before.
  var window: Size = 0, start = 0, index = 0
  while window + 68 <= bytes.size {
    invariant has_read(bytes, index, start) and start <= window
    invariant every at in start..window { bytes[at] >= 128 }

    part = bytes[window..window + 64]
    var ends = masks.bitmask_x64(lane => part[lane] < 128)
    while ends != 0 {
      invariant has_read(bytes, index, start) and start <= window + 64
      invariant every at in start..window { bytes[at] >= 128 }
      invariant every lane in 0..64 {
        has_bit(ends, lane) == (window + lane >= start and part[lane] < 128)
      }

      end = window + masks.first_set_bit(ends) + 1
      prove start < end and bytes[end - 1] < 128
      prove every at in start..end - 1 { bytes[at] >= 128 } by {
        prove not has_bit(ends, at - window)
      }

      proof reads_one_more(bytes, index, start)
      ends = masks.clear_first_set_bit(ends)
      word = bytes.load_le32(start)
      if (~word & 0x8080_8080) != 0 {
        proof word_has_number(bytes, start)
        prove leb128.from_zigzag(number_in(word)) == change_at(bytes, index) by {
          unfold change_at(bytes, index)
        }

        visit(index, leb128.from_zigzag(number_in(word)))
      } else {
        var at = start
        visit(index, read_change(bytes, proof_only(index), edit at) else return false)
      }

      (start, index) = (end, index + 1)
    }

    prove every at in start..window + 64 { bytes[at] >= 128 } by {
      prove not has_bit(ends, at - window)
    }

    window += 64
  }

  while start < bytes.size {
    invariant has_read(bytes, index, start)

    proof reads_one_more(bytes, index, start)
    visit(index, read_change(bytes, proof_only(index), edit start) else return false)
    index += 1
  }

  true
}

inline fn read_change(bytes: [u8], index: ProofOnly<Int>, edit at: Int) -> Int? {
  proved require at == start_of(bytes, index)
  claim at == old at + leb128.end(bytes[old at..], 0)
  claim result == if at > old at { some(change_at(bytes, index)) } else { none }

  leb128.from_zigzag(try leb128.read(bytes, edit at))
}

// The varint that ends within this word.
inline fn number_in(word: u32) -> u64 {
  last_bytes = ~word & 0x8080_8080
  groups = word & (last_bytes ^ (last_bytes -% 1)) & 0x7f7f_7f7f
  pairs = groups - ((groups & 0x7f00_7f00) >> 1)
  u64((pairs & 0x3fff) | ((pairs >> 16) << 14))
}

pub spec fn PackedPositions.vertex_count(self) -> Int { @blocks.sum(block => block.vertex_count) }

pub fn PackedPositions.block_count(self) -> Size { @blocks.size }

// Returns a block's vertices as the lines of an OBJ file. `section` is the one that was checked.
pub fn PackedPositions.lines(self, section: [u8], number: Size) -> List<u8> {
  proved require section == @section and number < @block_count()
  claim never panics

  // It writes each of the block's vertices.
  claim obj.point_lines.calls.size + decimal_lines.calls.size == 1
  claim before obj.point_lines(points) { points.size == @blocks[number].vertex_count }
  claim before decimal_lines(digits, _, _) { digits.size == 3 * @blocks[number].vertex_count }

  block = @blocks[number]
  places = @places else {
    floats = section[block.start..block.end].load_le64s(bits => F64.from_bits(bits))
    return obj.point_lines(
      List.filled_by(
        block.vertex_count,
        k => vec3(floats[3 * k], floats[3 * k + 1], floats[3 * k + 2]),
      )
    )
  }

  digits = digits_in(section, block)
  if places <= 6 and block.largest <= max_millionths / powers_of_ten[6 - places] {
    scale = powers_of_ten[6 - places]
    return decimal_lines(digits, scale, block.largest * scale)
  }

  unit = F64(powers_of_ten[places])
  obj.point_lines(
    List.filled_by(
      block.vertex_count,
      k => vec3(F64(digits[3 * k]), F64(digits[3 * k + 1]), F64(digits[3 * k + 2]))
        .map(x => x / unit),
    )
  )
}

simd fn digits_in(section: [u8], block: Block) -> List<Int> {
  proved require block.has_decimals(section)
  claim never panics
  claim result.size == 3 * block.vertex_count
  claim every each in result { -block.largest <= each <= block.largest }

  var digits = List<Int>()
  var x: Int = block.before[0], y: Int = block.before[1], z: Int = block.before[2]
  digits.reserve(3 * block.vertex_count)
  bytes = section[block.start..block.end]
  _ = each_change(bytes, (index, change) => {
    invariant digits.size == index
      and every each in digits { -block.largest <= each <= block.largest }
    invariant x == block.before[index % 3] + offset_at(bytes, index - 3)
    invariant y == block.before[(index + 1) % 3] + offset_at(bytes, index - 2)
    invariant z == block.before[(index + 2) % 3] + offset_at(bytes, index - 1)

    prove change == change_at(bytes, index) and 0 <= index < number_count(bytes)
    prove x + change == block.before[index % 3] + offset_at(bytes, index)
    prove -block.largest <= x + change <= block.largest
    (x, y, z) = (y, z, x + change)
    digits.push(z)
  })

  digits
}

// Each coordinate is `scale` millionths times its digits, and is within `largest` of 0.
simd fn decimal_lines(digits: [Int], scale: Int, largest: Millionths) -> List<u8> {
  proved require every each in digits { -largest <= each * scale <= largest }
  claim never panics

  longest_line = 2 + 3 * (decimal.longest_millionths(largest) + 1)
  var lines = List.filled(digits.size / 3 * longest_line + obj.line_room, u8(0)), end: Size = 0
  for vertex in 0..digits.size / 3 {
    invariant end <= vertex * longest_line

    xyz = digits[3 * vertex..3 * vertex + 3]
    edit line = lines[end..end + obj.line_room]
    end += obj.store_point_line(edit line, xyz[0] * scale, xyz[1] * scale, xyz[2] * scale)
  }

  lines.truncate(end)
  lines
}
