// Checks a file's positions in blocks, so that any core can then turn any block into text.
// positions.stet has the plain version, and describes the format.
import leb128
import masks
import parallel
import vectors { vec3 }
import ./decimal { max_millionths }
import ./obj
import ./positions { Digits, Places, as_floats, max_digits }

// Positions that are known to be valid. They're floats if `places` is none.
pub type PackedPositions { places: Places?, blocks: List<Block> }

// Some whole vertices, which are at `start..end` in the section.
type Block {
  start: Size,
  end: Size,
  vertex_count: Size,
  before: [Digits; 3] = [0; 3],  // The digits of the vertex before these.
  largest: Int = 0,              // No coordinate's digits are further from 0 than this.
}

// Returns none unless the section is just `count` valid positions. It also does if their digits
// come near the format's limit.
pub fn PackedPositions.of(section: [u8], count: Size, block_size: Size) -> PackedPositions? {
  require block_size > 0
  claim never panics

  form = try section.first()
  if form == as_floats {
    if section.size != 1 + 24 * count or not are_finite(section[1..]) { return none }
    var blocks = List<Block>()
    for first in 0..count by block_size.ceil_div(6) {
      last = min(first + block_size.ceil_div(6), count)
      blocks.push(Block { start: 1 + 24 * first, end: 1 + 24 * last, vertex_count: last - first })
    }

    return PackedPositions { places: none, blocks }
  }

  places = try Places.of(form)
  var blocks = try cut(section, count, block_size)
  var last: [Digits; 3] = [0; 3]
  for index, found in parallel.map(blocks, block => Travel.of(section, block)) {
    travel = try found
    edit block = blocks[index]
    block.before = last
    block.largest = max(last[0].abs(), max(last[1].abs(), last[2].abs())) + travel.furthest
    if block.largest > max_digits { return none }
    for axis in 0..3 { last[axis] = try Digits.of(last[axis] + travel.net[axis]) }
  }

  PackedPositions { places, blocks }
}

fn are_finite(floats: [u8]) -> Bool {
  floats.chunks(8).all(float => F64.from_bits(float.load_le64_padded()).is_finite())
}

// Returns none unless there are three numbers for each vertex. Each number's last byte is below
// 128, so they can be counted without reading them.
simd fn cut(bytes: [u8], vertex_count: Size, block_size: Size) -> List<Block>? {
  claim if result is some(blocks) {
    every block in blocks { block.start <= block.end <= bytes.size }
  }

  var blocks = List<Block>(), start = 1, left = vertex_count
  while start < bytes.size {
    var end = min(start + block_size, bytes.size)
    var numbers = bytes[start..end].count(byte => byte < 128)
    while end < bytes.size and (numbers % 3 != 0 or bytes[end - 1] >= 128) {
      numbers += Int(bytes[end] < 128)
      end += 1
    }

    if numbers % 3 != 0 or numbers / 3 > left { return none }
    blocks.push(Block { start, end, vertex_count: numbers / 3 })
    (start, left) = (end, left - numbers / 3)
  }

  if left == 0 { blocks } else { none }
}

// Where a block's vertices get to, from the vertex before them.
data Travel { net: [Digits; 3], furthest: Size }

simd fn Travel.of(section: [u8], block: Block) -> Travel? {
  // The axes take turns at being `x`.
  var x = 0, y = 0, z = 0, furthest = 0

  // A sum that wraps is far past `max_digits`, or else the one before it was.
  is_valid = each_change(section[block.start..block.end], change => {
    (x, y, z) = (y, z, x +% change)
    furthest |= z ^ (z >> 63)
  })

  if not is_valid or not 0 <= furthest < max_digits { return none }
  net = [try Digits.of(x), try Digits.of(y), try Digits.of(z)]
  Travel { net, furthest: furthest + 1 }
}

// Passes each zigzag varint to `visit`. Returns false at one that isn't valid.
inline fn each_change(bytes: [u8], visit: fn(Int)) -> Bool {
  // Finding the ends first means that reading a number needn't wait for the one before.
  var window: Size = 0, start = 0
  while window + 68 <= bytes.size {
    part = bytes[window..window + 64]
    var ends = masks.bitmask_x64(lane => part[lane] < 128)
    while ends != 0 {
      end = window + masks.first_set_bit(ends) + 1
      ends = masks.clear_first_set_bit(ends)
      word = bytes.load_le32(start)
      last_bytes = ~word & 0x8080_8080
      if last_bytes != 0 {
        groups = word & (last_bytes ^ (last_bytes - 1)) & 0x7f7f_7f7f
        pairs = groups - ((groups & 0x7f00_7f00) >> 1)
        visit(leb128.from_zigzag(u64((pairs & 0x3fff) | ((pairs >> 16) << 14))))
      } else {
        var at = start
        visit(leb128.from_zigzag(leb128.read(bytes, edit at) else return false))
      }

      start = end
    }

    window += 64
  }

  while start < bytes.size {
    visit(leb128.from_zigzag(leb128.read(bytes, edit start) else return false))
  }

  true
}

pub fn PackedPositions.block_count(self) -> Size { @blocks.size }

// Returns a block's vertices as the lines of an OBJ file. `section` is the one that was checked.
pub fn PackedPositions.lines(self, section: [u8], number: Size) -> List<u8> {
  block = @blocks[number]
  places = @places else {
    floats = section[block.start..block.end].load_le64s(bits => F64.from_bits(bits))
    return obj.point_lines(floats.chunks(3).map(xyz => vec3(xyz[0], xyz[1], xyz[2])))
  }

  digits = digits_in(section, block)
  if places <= 6 and block.largest <= max_millionths / 10.pow(6 - places) {
    return decimal_lines(digits, 10.pow(6 - places), block.largest)
  }

  unit = F64(10.pow(places))
  obj.point_lines(
    digits.chunks(3).map(xyz => vec3(F64(xyz[0]), F64(xyz[1]), F64(xyz[2])).map(x => x / unit))
  )
}

simd fn digits_in(section: [u8], block: Block) -> List<Int> {
  var digits = List<Int>()
  var x: Int = block.before[0], y: Int = block.before[1], z: Int = block.before[2]
  digits.reserve(3 * block.vertex_count)
  _ = each_change(section[block.start..block.end], change => {
    (x, y, z) = (y, z, x + change)
    digits.push(z)
  })

  digits
}

// Each coordinate is `scale` millionths times its digits, which are within `largest` of 0.
simd fn decimal_lines(digits: [Int], scale: Int, largest: Int) -> List<u8> {
  longest_line = 2 + 3 * "-{largest * scale / 1_000_000}.000001 ".size
  var lines = List.filled(digits.size / 3 * longest_line + obj.line_room, u8(0)), end: Size = 0
  for vertex in 0..digits.size / 3 {
    xyz = digits[3 * vertex..3 * vertex + 3]
    edit line = lines[end..end + obj.line_room]
    end += obj.store_point_line(edit line, xyz[0] * scale, xyz[1] * scale, xyz[2] * scale)
  }

  lines.truncate(end)
  lines
}
