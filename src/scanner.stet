// Reads some whole lines of an OBJ file. Lines as most programs write them are read a word at a
// time, and any other goes to the plain parser's functions.
import masks
import vectors { vec3 }
import ./mesh { Point }
import ./obj

// A coordinate of up to six places, in millionths. A negative one is the complement of its size,
// which keeps -0 apart from 0.
pub type Short = i32

pub inline fn millionths_in(short: Short) -> Int { Int(short) - (Int(short) >> 31) }

fn float_of(short: Short) -> F64 {
  if short < 0 { -(F64(~short) / 1e6) } else { F64(short) / 1e6 }
}

fn short_of(x: F64) -> Short? {
  size = i32(try (x.abs() * 1e6).round().to_int(0, i32.max_value()))
  if F64(size) / 1e6 != x.abs() { return none }
  if x.bits() >> 63 == 1 { ~size } else { size }
}

// The first vertices are short, which halves their memory. From the first that can't be, they're
// not.
pub data Vertices { shorts: List<[Short; 3]> = [], floats: List<Point> = [] }

pub fn Vertices.count(self) -> Size { @shorts.size + @floats.size }

pub fn Vertices.point(self, index: Int) -> Point {
  short = @shorts.get(index) else return @floats[index - @shorts.size]
  vec3(float_of(short[0]), float_of(short[1]), float_of(short[2]))
}

fn Vertices.add(edit self, point: Point) {
  if @floats.is_empty()
      and (short_of(point.x), short_of(point.y), short_of(point.z)) is (some(x), some(y), some(z)) {
    @shorts.push([x, y, z])
  } else {
    @floats.push(point)
  }
}

pub data Scan {
  vertices: Vertices = Vertices {},
  has_faces: Bool = false,

  // Whether a face counted back from the latest vertex, and so was left out, because the number of
  // earlier vertices wasn't known.
  is_missing_faces: Bool = false,
}

// The quick readers look this far ahead.
const margin = 80

// Adds the faces to `corners`. Returns none if a line is bad.
pub simd fn scan(text: [u8], vertices_before: Size?, edit corners: List<u32>) -> Scan? {
  var found = Scan {}, at: Size = 0, words = [u64(0); 3 * faces_at_once]
  corners_before = corners.size
  while at < text.size {
    start = at
    if text[at] == 'f' {
      at = try read_bare_faces(text, at, edit words, edit corners)
      if at == start { at = read_face(text, at, edit corners) else start }
    } else if text[at..].starts_with("v ") {
      at = read_vertex(text, at, edit found.vertices) else start
    } else if text[at..].starts_with("vn") or text[at..].starts_with("vt") {
      at += text[at..].find_or_end('\n') + 1
    }

    if at == start {
      line = text[at..at + text[at..].find_or_end('\n')]
      read_any_line(line, vertices_before, edit found, edit corners) catch _ { return none }
      at += line.size + 1
    }
  }

  found.has_faces = found.is_missing_faces or corners.size > corners_before
  found
}

fn read_any_line(line: [u8], vertices_before: Size?, edit found: Scan, edit corners: List<u32>) {
  var words = line[..line.find_or_end('#')].words()
  keyword = words.next() else return
  if keyword == "v" { return found.vertices.add(obj.parse_point(edit words)) }
  if keyword != "f" { return }

  for _ in 0..3 {
    word = words.next() else fail obj.Problem.not_triangle
    if vertices_before is none and word.starts_with("-") {
      found.is_missing_faces = true
      return corners.truncate(corners.size.round_down(3))
    }

    corners.push(obj.parse_corner(word, (vertices_before else 0) + found.vertices.count()))
  }

  if words.next() is not none { fail obj.Problem.not_triangle }
}

const faces_at_once = 128

// Reads as many lines like `f 7 8 9` as `words` has room for, and returns where it stopped. Their
// digits are only gathered at first, so that a second loop can add them up in vectors.
inline fn read_bare_faces(
  text: [u8],
  start: Size,
  edit words: [u64; 3 * faces_at_once],
  edit corners: List<u32>,
) -> Size? {
  var at = start, count = 0
  while count < faces_at_once and at + margin <= text.size {
    line = text[at..at + margin]
    others = u64(masks.bitmask_x32(lane => line[2 + lane] -% '0' > 9)) | (7 << 32)
    after_first = masks.clear_first_set_bit(others)
    first = others.trailing_zeros() & 63
    second = after_first.trailing_zeros() & 63
    third = masks.clear_first_set_bit(after_first).trailing_zeros() & 63

    // Each of these is 8 less a number's size, and so is from 0 to 7 if that's from 1 to 8.
    spare = [8 - first, first + 9 - second, second + 9 - third]
    if u64.wrap(spare[0] | spare[1] | spare[2]) > 7 { break }
    if not line.starts_with("f ") or line[2 + first] != ' ' or line[2 + second] != ' ' { break }
    if line[2 + third] != '\n' {
      if not line[2 + third..].starts_with("\r\n") { break }
      at += 1
    }

    words[3 * count] = line.load_le64(2) <<% (8 * (spare[0] & 7))
    words[3 * count + 1] = line.load_le64(3 + first) <<% (8 * (spare[1] & 7))
    words[3 * count + 2] = line.load_le64(3 + second) <<% (8 * (spare[2] & 7))
    (at, count) = (at + third + 3, count + 1)
  }

  corners.grow_by(3 * count, 0)
  edit added = corners.last_items(3 * count)
  var least = u32.max_value()
  for index, edit corner in added {
    number = number_in(words[index])
    least = min(least, number)
    corner = number -% 1
  }

  if least > 0 { at } else { none }
}

// The number whose eight digits these are, with the first in the lowest byte. A zero byte counts
// as 0.
inline fn number_in(word: u64) -> u32 {
  number_in_half(u32.wrap(word)) *% 10_000 +% number_in_half(u32(word >> 32))
}

inline fn number_in_half(half: u32) -> u32 {
  pairs = (((half & 0x0f0f_0f0f) *% (10 * 256 + 1)) >> 8) & 0x00ff_00ff
  (pairs *% (100 * 65_536 + 1)) >> 16
}

// How many digits a word begins with.
inline fn digit_count(word: u64) -> Int {
  values = word ^ 0x3030_3030_3030_3030
  (((values +% 0x7676_7676_7676_7676) | values) & 0x8080_8080_8080_8080).trailing_zeros() >> 3
}

// Returns where the next line starts, if this one ends here.
inline fn end_of_line(text: [u8], at: Size) -> Size? {
  if text.get(at) == '\n' { return at + 1 }
  if text[at..].starts_with("\r\n") { at + 2 } else { none }
}

const ignored_in_corner = ascii_set("/0123456789")

// Reads a line like `f 7/1/7 8/2/8 9/3/9`, and returns where the next starts.
inline fn read_face(text: [u8], start: Size, edit corners: List<u32>) -> Size? {
  var at = start + 1, face = [u32(0); 3]
  for edit corner in face {
    word = try text.le64(at + 1)
    size = digit_count(word)
    if text[at] != ' ' or size == 0 { return none }
    corner = try number_in(word <<% (64 - 8 * size)).checked_sub(1)
    at += 1 + size
    if text.get(at) == '/' { at = text.skip(at, ignored_in_corner) }
  }

  end = try end_of_line(text, at)
  corners.extend(face)
  end
}

// Reads a line like `v 1.5 -0.000001 27`, and returns where the next starts.
inline fn read_vertex(text: [u8], start: Size, edit vertices: Vertices) -> Size? {
  var at: Size = start + 1, sizes = [0; 3], signs = [0; 3]
  for axis in 0..3 { (sizes[axis], signs[axis]) = try read_decimal(text, edit at) }

  // Scanners often add a color.
  while text.get(at) == ' ' { _ = try read_decimal(text, edit at) }
  end = try end_of_line(text, at)
  if (sizes[0] | sizes[1] | sizes[2]) <= i32.max_value() and vertices.floats.is_empty() {
    vertices.shorts.push([
      i32(sizes[0] ^ signs[0]),
      i32(sizes[1] ^ signs[1]),
      i32(sizes[2] ^ signs[2]),
    ])
  } else {
    vertices.floats.push(
      vec3(F64(sizes[0]), F64(sizes[1]), F64(sizes[2]))
        .map(size => size / 1e6)
        .times(vec3(F64(signs[0] | 1), F64(signs[1] | 1), F64(signs[2] | 1)))
    )
  }

  end
}

// Reads a space and a decimal of up to seven digits and six places. Returns its size in millionths,
// and -1 if it's negative or else 0. Its caller has to check that a space or the line's end
// follows.
inline fn read_decimal(text: [u8], edit at: Size) -> (Int, Int)? {
  field = try text.slice(at, at + 24)
  sign = -Int(field[1] == '-')
  whole = field.load_le64(1 - sign)
  whole_size = digit_count(whole)
  if field[0] != ' ' or not 1 <= whole_size <= 7 { return none }

  point = 1 - sign + whole_size
  size = 1_000_000 * Int(number_in(whole <<% (64 - 8 * whole_size)))
  if field[point] != '.' {
    at += point
    return (size, sign)
  }

  fraction = field.load_le64(point + 1)
  places = digit_count(fraction)
  if not 1 <= places <= 6 { return none }
  at += point + 1 + places
  (size + number_in((fraction <<% (64 - 8 * places)) >> (48 - 8 * places)), sign)
}
