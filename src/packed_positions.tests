import cursor

fn plain_lines(section: [u8], count: Size) -> List<u8>? {
  var input = cursor.new(section)
  points = positions.read(edit input, count) catch _ { return none }
  if input.is_at_end() { obj.point_lines(points) } else { none }
}

fn fast_lines(section: [u8], count: Size, block_size: Size) -> List<u8>? {
  checked = try PackedPositions.of(section, count, block_size)
  List.filled_by(checked.block_count(), number => checked.lines(section, number)).flatten()
}

// The fast version leaves these to the plain one.
fn has_huge_digits(section: [u8], count: Size) -> Bool {
  var input = cursor.new(section)
  positions.read(edit input, count)
    .any(point => point.max_abs_component() * F64(10.pow(section[0])) > F64(max_digits / 8))
}

type Shift = Int where 8 <= it < 64

test "decimals give the plain version's lines, or are refused as it refuses them" (
  changes: List<(Int, Shift)>,
  places: Places,
  block_size: u8,
  damages: List<(u16, u8)>,
) {
  var section: List<u8> = [u8(places)]
  for _ in 0..3 {
    for (change, shift) in changes { leb128.put_zigzag(edit section, change >> shift) }
  }

  for (at, byte) in [(u16(0), u8(places))] + damages.first_items(3) {
    section[at % section.size] = byte
    lines = fast_lines(section, changes.size, Int(block_size) + 1)
    expect lines == plain_lines(section, changes.size)
      or (lines is none and has_huge_digits(section, changes.size))
  }
}

test "floats give the plain version's lines, or are refused as it refuses them" (
  numbers: List<(F64, F64, u64)>,
  block_size: u8,
) {
  var section: List<u8> = [as_floats]
  for (x, y, z) in numbers { section.put_le64s([x.bits(), y.bits(), z], bits => bits) }
  for count in [numbers.size, numbers.size + 1] {
    expect fast_lines(section, count, Int(block_size) + 1) == plain_lines(section, count)
  }
}

test "digits that pass their limit are refused, wherever the blocks are cut" {
  sign = each(-1, 1)
  var section: List<u8> = [0]
  far = each([max_digits - 40, 0], [max_digits / 2, max_digits / 2 - 40], [5, Int.max_value()])
  for change in far + List.filled(41, 1) {
    for _ in 0..3 { leb128.put_zigzag(edit section, sign * change) }
  }

  expect plain_lines(section, 43) is none and fast_lines(section, 43, each(1, 30, 1000)) is none
}
