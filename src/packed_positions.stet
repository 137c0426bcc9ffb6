// Checks a file's positions in blocks, so that any core can then turn any block into text.
// positions.stet has the plain version, and describes the format.
import leb128
import masks
import parallel
import vectors { vec3 }
import ./decimal { max_millionths }
import ./obj
import ./positions { Places, as_floats, max_digits }

// Positions that are known to be valid. They're floats if `places` is none.
pub type PackedPositions { places: Places?, blocks: List<Block> }

// Some whole vertices, which are at `start..end` in the section.
type Block {
  start: Size,
  end: Size,
  vertex_count: Size,
  before: [Int; 3] = [0; 3],  // The digits of the vertex before these.
  largest: Int = 0,           // No coordinate's digits are further from 0 than this.
}

// Returns none unless the section is just `count` valid positions.
pub fn PackedPositions.of(section: [u8], count: Size, block_size: Size) -> PackedPositions? {
  require block_size > 0

  form = try section.first()
  if form == as_floats {
    if section.size != 1 + 24 * count or not are_finite(section[1..]) { return none }
    var blocks = List<Block>()
    for first in 0..count by block_size.ceil_div(6) {
      last = min(first + block_size.ceil_div(6), count)
      blocks.push(Block { start: 1 + 24 * first, end: 1 + 24 * last, vertex_count: last - first })
    }

    return PackedPositions { places: none, blocks }
  }

  places = try Places.of(form)
  var blocks = cut(section, block_size)
  if blocks.sum(block => block.vertex_count) != count { return none }

  var last = [0; 3]
  for index, found in parallel.map(blocks, block => Travel.of(section, block)) {
    travel = try found
    edit block = blocks[index]
    block.before = last
    for axis in 0..3 {
      block.largest = max(block.largest, last[axis] + travel.high[axis])
      block.largest = max(block.largest, -(last[axis] + travel.low[axis]))
      last[axis] += travel.net[axis]
    }

    if block.largest > max_digits { return none }
  }

  PackedPositions { places, blocks }
}

fn are_finite(floats: [u8]) -> Bool {
  floats.chunks(8).all(float => F64.from_bits(float.load_le64_padded()).is_finite())
}

// Each number's last byte is below 128, so vertices can be counted without reading them.
simd fn cut(bytes: [u8], block_size: Size) -> List<Block> {
  var blocks = List<Block>(), start = 1
  while start < bytes.size {
    var end = min(start + block_size, bytes.size)
    var numbers = 0
    for part in bytes[start..end].chunks(4096) {
      var count: u16 = 0
      for byte in part { count +%= u16(byte < 128) }
      numbers += count
    }

    while end < bytes.size and (numbers % 3 != 0 or bytes[end - 1] >= 128) {
      numbers += Int(bytes[end] < 128)
      end += 1
    }

    blocks.push(Block { start, end, vertex_count: numbers / 3 })
    start = end
  }

  blocks
}

// Where a block's vertices get to along each axis, from the vertex before them.
data Travel { net: [Int; 3] = [0; 3], low: [Int; 3] = [0; 3], high: [Int; 3] = [0; 3] }

fn Travel.of(section: [u8], block: Block) -> Travel? {
  changes = try changes_in(section, block)
  var travel = Travel {}
  for vertex in 0..block.vertex_count {
    for axis in 0..3 {
      travel.net[axis] = try travel.net[axis].checked_add(changes[3 * vertex + axis])
      travel.low[axis] = min(travel.low[axis], travel.net[axis])
      travel.high[axis] = max(travel.high[axis], travel.net[axis])
    }
  }

  is_near = travel.low.all(x => x >= -2 * max_digits) and travel.high.all(x => x <= 2 * max_digits)
  if is_near { travel } else { none }
}

// Returns none unless the block is three valid varints for each vertex.
simd fn changes_in(section: [u8], block: Block) -> List<Int>? {
  bytes = section[block.start..block.end]
  var changes = List.filled(3 * block.vertex_count + 2, 0), count: Size = 0, start = 0

  // Finding the ends first means that reading a number needn't wait for the one before.
  var window: Size = 0
  while window + 68 <= bytes.size {
    var ends = masks.bitmask_x64(lane => bytes[window + lane] < 128)
    while ends != 0 {
      end = window + masks.first_set_bit(ends) + 1
      ends = masks.clear_first_set_bit(ends)
      size = end - start
      if size <= 4 {
        groups = u64(bytes.load_le32(start)) & ((u64(1) << (8 * size)) - 1)
        pairs = (groups & 0x007f_007f) | ((groups & 0x7f00_7f00) >> 1)
        changes[count] = leb128.from_zigzag((pairs & 0x3fff) | ((pairs & 0x3fff_0000) >> 2))
      } else {
        var at = start
        changes[count] = leb128.from_zigzag(try leb128.read(bytes, edit at))
      }

      (count, start) = (count + 1, end)
    }

    window += 64
  }

  while start < bytes.size {
    changes[count] = leb128.from_zigzag(try leb128.read(bytes, edit start))
    count += 1
  }

  if count == 3 * block.vertex_count { changes } else { none }
}

pub fn PackedPositions.block_count(self) -> Size { @blocks.size }

// Returns a block's vertices as the lines of an OBJ file. `section` is the one that was checked.
pub fn PackedPositions.lines(self, section: [u8], number: Size) -> List<u8> {
  block = @blocks[number]
  places = @places else {
    floats = section[block.start..block.end].load_le64s(bits => F64.from_bits(bits))
    return obj.point_lines(floats.chunks(3).map(xyz => vec3(xyz[0], xyz[1], xyz[2])))
  }

  var digits = changes_in(section, block) else panic("the block has been checked")
  digits.truncate(3 * block.vertex_count)
  var last = block.before
  for vertex in 0..block.vertex_count {
    for axis in 0..3 {
      last[axis] += digits[3 * vertex + axis]
      digits[3 * vertex + axis] = last[axis]
    }
  }

  if places <= 6 and block.largest <= max_millionths / 10.pow(6 - places) {
    return obj.decimal_lines(digits, 10.pow(6 - places), block.largest)
  }

  unit = F64(10.pow(places))
  obj.point_lines(
    digits.chunks(3).map(xyz => vec3(F64(xyz[0]), F64(xyz[1]), F64(xyz[2])).map(x => x / unit))
  )
}
