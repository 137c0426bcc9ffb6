// Stores vertex positions exactly. The first byte says how:
//
//   0 to 15   Every coordinate is a decimal with that many places, as most programs write them. Each
//             is stored without its point, as a zigzag varint of its change from the vertex before.
//             The spiral meets neighbors one after another, so the changes are small.
//   255       Each coordinate is a little-endian 64-bit float.
import cursor { Cursor }
import leb128
import vectors { vec3 }
import ./mesh { Point }

pub const max_places = 15
pub const as_floats = 255

// A float holds every whole number up to this exactly.
pub const max_digits = 1 << 53

pub type Places = Int where 0 <= it <= max_places
pub type Digits = Int where -max_digits <= it <= max_digits

pub const powers_of_ten: List<Int> = List.filled_by(max_places + 1, places => 10.pow(places))

pub data BadPositions {}

pub fn write(points: [Point], edit output: List<u8>) {
  claim (old output).is_prefix_of(output)

  start = output.size
  for places in 0..=max_places {
    if write_decimals(points, places, edit output) { return }
    output.truncate(start)
  }

  output.push(as_floats)
  for point in points {
    for x in [point.x, point.y, point.z] { output.put_le64(x.bits()) }
  }
}

// Gives up, and returns false, at the first coordinate that wouldn't read back as it is.
fn write_decimals(points: [Point], places: Places, edit output: List<u8>) -> Bool {
  claim (old output).is_prefix_of(output)

  output.push(u8(places))
  unit = F64(10.pow(places))
  var last = [0; 3]
  for point in points {
    for axis, x in [point.x, point.y, point.z] {
      digits = digits_of(x, unit) else return false
      leb128.put_zigzag(edit output, digits - last[axis])
      last[axis] = digits
    }
  }

  true
}

// Returns the number without its point, if that would read back as it is.
pub fn digits_of(x: F64, unit: F64) -> Digits? {
  digits = try (x * unit).round().to_int(-max_digits, max_digits)
  if F64(digits) / unit == x { digits } else { none }
}

pub fn read(edit input: Cursor, count: Size) -> List<Point> fails BadPositions | cursor.Error {
  claim never panics
  claim if succeeds { result.size == count }

  form = input.u8()
  if form == as_floats { return read_floats(edit input, count) }
  read_decimals(edit input, count, Places.of(form) else fail BadPositions {})
}

fn read_floats(edit input: Cursor, count: Size) -> List<Point> {
  var points = List<Point>()
  for _ in 0..count {
    x = F64.from_bits(input.le64())
    y = F64.from_bits(input.le64())
    z = F64.from_bits(input.le64())
    if not vec3(x, y, z).is_finite() { fail BadPositions {} }
    points.push(vec3(x, y, z))
  }

  points
}

fn read_decimals(edit input: Cursor, count: Size, places: Places) -> List<Point> {
  unit = F64(10.pow(places))
  var points = List<Point>(), digits: [Digits; 3] = [0; 3]
  for _ in 0..count {
    for edit last in digits {
      sum = input.zigzag_varint().checked_add(last) else fail BadPositions {}
      last = Digits.of(sum) else fail BadPositions {}
    }

    points.push(vec3(F64(digits[0]) / unit, F64(digits[1]) / unit, F64(digits[2]) / unit))
  }

  points
}
