// Reads some whole lines of an OBJ file. Lines as most programs write them are read a word at a
// time, and any other goes to the plain parser's functions.
import masks
import vectors { vec3 }
import ./mesh { Point, max_vertices }
import ./obj

// A coordinate of up to six places, in millionths. A negative one is the complement of its size,
// which keeps -0 apart from 0.
pub type Short = i32

pub inline fn millionths_in(short: Short) -> Int { Int(short) - (Int(short) >> 31) }

fn float_of(short: Short) -> F64 {
  if short < 0 { -(F64(~short) / 1e6) } else { F64(short) / 1e6 }
}

fn short_of(x: F64) -> Short? {
  size = i32(try (x.abs() * 1e6).round().to_int(0, i32.max_value()))
  if F64(size) / 1e6 != x.abs() { return none }
  if x.bits() >> 63 == 1 { ~size } else { size }
}

// The first vertices are short, which halves their memory. From the first that can't be, they're
// not.
pub data Vertices { shorts: List<Short> = [], floats: List<Point> = [] }

pub fn Vertices.count(self) -> Size { @shorts.size / 3 + @floats.size }

pub fn Vertices.point(self, index: Int) -> Point {
  short = @shorts.slice(3 * index, 3 * index + 3) else return @floats[index - @shorts.size / 3]
  vec3(float_of(short[0]), float_of(short[1]), float_of(short[2]))
}

fn Vertices.add(edit self, point: Point) {
  if @floats.is_empty()
      and (short_of(point.x), short_of(point.y), short_of(point.z)) is (some(x), some(y), some(z)) {
    @shorts.extend([x, y, z])
  } else {
    @floats.push(point)
  }
}

pub data Scan {
  vertices: Vertices = Vertices {},
  has_faces: Bool = false,

  // Whether a face counted back from the latest vertex, and so was left out, because the number of
  // earlier vertices wasn't known.
  is_missing_faces: Bool = false,
}

// Adds the faces to `corners`. Returns none if a line is bad, or has a polygon.
pub simd fn scan(text: [u8], vertices_before: Size?, edit corners: List<u32>) -> Scan? {
  require (vertices_before else 0) <= max_vertices
  claim never panics
  claim if result is not none and old corners.size % 3 == 0 { corners.size % 3 == 0 }

  var found = Scan {}
  var at: Size = 0
  var words = Words { wholes: [0; 3 * run_size], digits: [0; 3 * run_size] }
  corners_before = corners.size
  while at < text.size {
    invariant corners_before % 3 != 0 or corners.size % 3 == 0

    start = at
    if text[at] == 'f' {
      at = try read_face_run(text, at, edit words, edit corners)
      if at == start { at = read_face(text, at, edit corners) else start }
    } else if text[at..].starts_with("v ") {
      if found.vertices.floats.is_empty() {
        at = read_vertex_run(text, at, edit words, edit found.vertices.shorts)
      }

      if at == start { at = read_vertex(text, at, edit found.vertices) else start }
    } else if text[at..].starts_with("vn") or text[at..].starts_with("vt") {
      at += text[at..].find_or_end('\n') + 1
    }

    if at == start {
      line = text[at..at + text[at..].find_or_end('\n')]
      read_any_line(line, vertices_before, edit found, edit corners) catch _ { return none }
      at += line.size + 1
    }
  }

  found.vertices.shorts.shrink_to_fit()
  found.has_faces = found.is_missing_faces or corners.size > corners_before
  found
}

// A face has over three corners, so the file is for the plain encoder.
data Polygon {}

fn read_any_line(line: [u8], vertices_before: Size?, edit found: Scan, edit corners: List<u32>) {
  require (vertices_before else 0) <= max_vertices
  claim if succeeds and old corners.size % 3 == 0 { corners.size % 3 == 0 }

  var words = line[..line.find_or_end('#')].words()
  keyword = words.next() else return
  if keyword == "v" { return found.vertices.add(obj.parse_point(edit words)) }
  if keyword != "f" { return }

  for corner in 0..3 {
    invariant corners.size == old corners.size + corner

    word = words.next() else fail obj.Problem.too_few_corners
    if vertices_before is none and word.starts_with("-") {
      found.is_missing_faces = true
      return corners.truncate(corners.size.round_down(3))
    }

    corners.push(obj.parse_corner(word, (vertices_before else 0) + found.vertices.count()))
  }

  if words.next() is not none { fail Polygon {} }
}

// Nearly all lines are in long runs of one of two forms. Each line's form is checked with a bit for
// each of its bytes, and the words that have its digits are set aside. A second loop then adds up
// those digits in vectors. In those words, only a digit has the bit 0x10.
const run_size = 128

type Words { wholes: [u32; 3 * run_size], digits: [u64; 3 * run_size] }

// These loops look at a line through a window, which starts a little before it.
const lead = 8
const window_size = 96

inline fn is_digit(byte: u8) -> Bool { byte -% '0' <= 9 }

inline fn ends_line(window: [u8], at: Int) -> Bool {
  window[at] == '\n' or (window[at] == '\r' and window[at + 1] == '\n')
}

// Reads a run of lines like `f 7 8 9`, with up to eight digits each. Returns where it stopped, or
// none if a number is 0.
inline fn read_face_run(
  text: [u8],
  start: Size,
  edit words: Words,
  edit corners: List<u32>,
) -> Size? {
  var at = start, count = 0
  while count < 3 * run_size - 2 and lead <= at <= text.size - window_size {
    invariant count % 3 == 0

    window = text[at - lead..at - lead + window_size]
    digits = masks.bitmask_x32(lane => is_digit(window[lead + 1 + lane]))
    all_spaces = masks.bitmask_x32(lane => window[lead + 1 + lane] == ' ')
    others = ~(digits | all_spaces)
    spaces = all_spaces & (others -% 1) & ~others
    end = others.trailing_zeros()

    twos = digits & (digits >> 1)
    fours = twos & (twos >> 2)
    nines = fours & (fours >> 4) & (digits >> 8) & (others -% 1) & ~others
    if (((spaces <<% 1) & ~digits) | nines) != 0 or spaces.count_ones() != 3 { break }
    if not window[lead..].starts_with("f ") or not ends_line(window, lead + 1 + end) { break }

    inner = spaces & (spaces -% 1)
    words.digits[count] = window.load_be64(1 + inner.trailing_zeros())
    words.digits[count + 1] = window.load_be64(1 + (inner & (inner -% 1)).trailing_zeros())
    words.digits[count + 2] = window.load_be64(1 + end)
    count += 3

    // Finding the line feed by itself lets the next line start sooner.
    at += 2 + masks.bitmask_x32(lane => window[lead + 1 + lane] == '\n').trailing_zeros()
  }

  corners.grow_by(count, 0)
  var least = u32.max_value()
  for index, edit corner in corners.last_items(count) {
    digits = first_digits(words.digits[index])
    number = backward_number(u32(digits >> 32)) * 10_000 + backward_number(u32.wrap(digits))
    least = min(least, number)
    corner = number -% 1
  }

  if least > 0 { at } else { none }
}

// Reads a run of lines like `v 1.5 -0.000001 127.0`, with up to three digits and six places each.
// Returns where it stopped.
inline fn read_vertex_run(
  text: [u8],
  start: Size,
  edit words: Words,
  edit shorts: List<Short>,
) -> Size {
  var at = start, count = 0
  while count < 3 * run_size - 2 and lead <= at <= text.size - window_size {
    window = text[at - lead..at - lead + window_size]
    all_digits = masks.bitmask_x64(lane => is_digit(window[lead + 1 + lane]))
    all_spaces = masks.bitmask_x64(lane => window[lead + 1 + lane] == ' ')
    all_signs = masks.bitmask_x64(lane => window[lead + 1 + lane] == '-')
    all_points = masks.bitmask_x64(lane => window[lead + 1 + lane] == '.')
    others = ~(all_digits | all_spaces | all_signs | all_points)
    line = (others -% 1) & ~others
    (digits, spaces) = (all_digits & line, all_spaces & line)
    (signs, points) = (all_signs & line, all_points & line)
    end = others.trailing_zeros()

    // If spaces and points take turns, this has the bits from each space up to its point.
    wholes = points -% spaces
    twos = digits & (digits >> 1)
    fours = twos & (twos >> 2)
    mistakes = (wholes ^ (wholes <<% 1) ^ (points | spaces))
      | (signs & ~(spaces <<% 1))
      | ((spaces <<% 1) & ~(signs | digits))
      | (((signs | points) <<% 1) & ~digits)
      | (fours & (wholes | (fours >> 3)))
    if mistakes != 0 or points.count_ones() != 3 or spaces.count_ones() != 3 { break }
    if not window[lead..].starts_with("v ") or not ends_line(window, lead + 1 + end) { break }

    var rest = points
    for axis in 0..3 {
      point = lead + 1 + rest.trailing_zeros()
      words.wholes[count + axis] = window.load_be32(point - 4)
      words.digits[count + axis] = window.load_le64(point + 1)
      rest &= rest -% 1
    }

    count += 3
    at += 2 + masks.bitmask_x64(lane => window[lead + 1 + lane] == '\n').trailing_zeros()
  }

  shorts.grow_by(count, 0)
  for index, edit short in shorts.last_items(count) {
    // Just before the whole part is a space, which is even, or a minus sign, which is odd.
    whole = words.wholes[index]
    stops = (~whole >> 4) & 0x0101_0101
    sign = if (whole & stops & ~(stops -% 1)) != 0 { u32.max_value() } else { 0 }
    places = first_digits(words.digits[index])
    size = backward_number(whole & (stops -% 1) & ~stops) *% 1_000_000
      +% number_in_half(u32.wrap(places)) *% 100
      +% number_in_half(u32(places >> 32) <<% 16)
    short = i32.wrap(size ^ sign)
  }

  at
}

// Clears all but the digits in a word's lowest bytes.
inline fn first_digits(word: u64) -> u64 {
  stops = (~word >> 4) & 0x0101_0101_0101_0101
  word & (stops -% 1) & ~stops
}

// The number whose four digits these are, with the last in the lowest byte.
inline fn backward_number(half: u32) -> u32 {
  pairs = (((half & 0x0f0f_0f0f) *% (256 + 10)) >> 8) & 0x00ff_00ff
  (pairs *% (65_536 + 100)) >> 16
}

// The number whose eight digits these are, with the first in the lowest byte. A zero byte counts
// as 0.
inline fn number_in(word: u64) -> u32 {
  number_in_half(u32.wrap(word)) * 10_000 + number_in_half(u32(word >> 32))
}

inline fn number_in_half(half: u32) -> u32 {
  pairs = (((half & 0x0f0f_0f0f) *% (10 * 256 + 1)) >> 8) & 0x00ff_00ff
  (pairs *% (100 * 65_536 + 1)) >> 16
}

// How many digits a word begins with.
inline fn digit_count(word: u64) -> Int {
  values = word ^ 0x3030_3030_3030_3030
  (((values +% 0x7676_7676_7676_7676) | values) & 0x8080_8080_8080_8080).trailing_zeros() >> 3
}

// Returns where the next line starts, if this one ends here.
inline fn end_of_line(text: [u8], at: Size) -> Size? {
  if text.get(at) == '\n' { return at + 1 }
  if text[at..].starts_with("\r\n") { at + 2 } else { none }
}

const ignored_in_corner = ascii_set("/0123456789")

// Reads a line like `f 7/1/7 8/2/8 9/3/9`, and returns where the next starts.
inline fn read_face(text: [u8], start: Size, edit corners: List<u32>) -> Size? {
  var at = start + 1, face = [u32(0); 3]
  for edit corner in face {
    word = try text.le64(at + 1)
    size = digit_count(word)
    if text[at] != ' ' or size == 0 { return none }
    corner = try number_in(word <<% (64 - 8 * size)).checked_sub(1)
    at += 1 + size
    if text.get(at) == '/' { at = text.skip(at, ignored_in_corner) }
  }

  end = try end_of_line(text, at)
  corners.extend(face)
  end
}

// Reads a line like `v 1.5 -0.000001 27`, and returns where the next starts.
inline fn read_vertex(text: [u8], start: Size, edit vertices: Vertices) -> Size? {
  var at: Size = start + 1, sizes = [0; 3], signs = [0; 3]
  for axis in 0..3 { (sizes[axis], signs[axis]) = try read_decimal(text, edit at) }

  // Scanners often add a color.
  while text.get(at) == ' ' { _ = try read_decimal(text, edit at) }
  end = try end_of_line(text, at)
  if (sizes[0] | sizes[1] | sizes[2]) <= i32.max_value() and vertices.floats.is_empty() {
    vertices.shorts.extend([
      i32(sizes[0] ^ signs[0]),
      i32(sizes[1] ^ signs[1]),
      i32(sizes[2] ^ signs[2]),
    ])
  } else {
    vertices.floats.push(
      vec3(F64(sizes[0]), F64(sizes[1]), F64(sizes[2]))
        .map(size => size / 1e6)
        .times(vec3(F64(signs[0] | 1), F64(signs[1] | 1), F64(signs[2] | 1)))
    )
  }

  end
}

// Reads a space and a decimal of up to seven digits and six places. Returns its size in millionths,
// and -1 if it's negative or else 0. Its caller has to check that a space or the line's end
// follows.
inline fn read_decimal(text: [u8], edit at: Size) -> (Int, Int)? {
  field = try text.slice(at, at + 24)
  sign = -Int(field[1] == '-')
  whole = field.load_le64(1 - sign)
  whole_size = digit_count(whole)
  if field[0] != ' ' or not 1 <= whole_size <= 7 { return none }

  point = 1 - sign + whole_size
  size = 1_000_000 * Int(number_in(whole <<% (64 - 8 * whole_size)))
  if field[point] != '.' {
    at += point
    return (size, sign)
  }

  fraction = field.load_le64(point + 1)
  places = digit_count(fraction)
  if not 1 <= places <= 6 { return none }
  at += point + 1 + places
  (size + number_in((fraction <<% (64 - 8 * places)) >> (48 - 8 * places)), sign)
}
