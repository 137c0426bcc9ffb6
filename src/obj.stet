// Reads and writes Wavefront OBJ files. Only the `v` and `f` lines matter here.
import vectors { vec3 }
import ./decimal { Millionths, Numeral, longest_millionths, spells }
import ./mesh { Mesh, Point, max_vertices }
import ./model { Model }

pub table Problem | message: Str {
  bad_vertex      | "a vertex needs three finite numbers"
  bad_face        | "a face needs whole vertex numbers"
  too_few_corners | "this face isn't a triangle"
  no_such_vertex  | "this face names a vertex that isn't in the file"
  too_large       | "the mesh is too large to number with 32 bits"
}

pub data BadLine { line_number: Int, problem: Problem }

BadLine is Shown {
  fn text(self) -> Text { "line {@line_number}: {@problem.message}" }
}

pub const byte_order_mark: [u8; 3] = [0xef, 0xbb, 0xbf]

// With `joins_lines`, an `f` line that ends in a backslash continues on the next.
pub fn parse(input: [u8], joins_lines: Bool = true) -> Model fails BadLine {
  claim never panics
  claim if succeeds { result.is_well_formed() }

  var model = Model {}
  var lines = Lines { rest: input.strip_prefix(byte_order_mark) else input, joins_lines }

  // A face may come before its vertices, so the highest one that's named is checked at the end.
  var highest_vertex = -1, highest_line = 0
  while not lines.rest.is_empty() {
    invariant model.points.size <= max_vertices
    invariant every vertex in model.corners { vertex <= highest_vertex }

    var line = lines.read()
    line_number = lines.count
    keyword = line.words.next() else continue
    {
      if keyword == "v" {
        if model.points.size == max_vertices { fail Problem.too_large }
        if line.continues { fail Problem.bad_vertex }
        model.points.push(parse_point(edit line.words))
      } else if keyword == "f" {
        start = model.corners.size
        while lines.next_word(edit line) is some(word) {
          vertex = parse_corner(word, model.points.size)
          if vertex > highest_vertex { (highest_vertex, highest_line) = (vertex, line_number) }
          model.corners.push(vertex)
        }

        if model.corners.size < start + 3 { fail Problem.too_few_corners }
        model.end_face(start, line_number)
      }
    } catch problem {
      fail BadLine { line_number, problem }
    }
  }

  if highest_vertex >= model.points.size {
    fail BadLine { line_number: highest_line, problem: :no_such_vertex }
  }

  model
}

// Whether any line is a vertex, which tells an OBJ file from others that start as it does.
pub fn has_vertex(input: [u8]) -> Bool {
  input.split('\n').any(line => (parse(line).points.size > 0) catch _ { false })
}

type Lines { rest: [u8], joins_lines: Bool, count: Int = 0 }
type Line { words: ByteWordParts, continues: Bool }

fn Lines.read(edit self) -> Line {
  (text, after) = @rest.cut('\n')
  @rest = after else @rest[..0]
  @count += 1
  (code, comment) = text.cut('#')
  if @joins_lines and comment is none and code.trim_end().strip_suffix("\\") is some(before) {
    return Line { words: before.words(), continues: true }
  }

  Line { words: code.words(), continues: false }
}

// Moves `line` on to the next one, if it's used up and continues there.
fn Lines.next_word(edit self, edit line: Line) -> [u8]? {
  loop {
    if line.words.next() is some(word) { return word }
    if not line.continues or @rest.is_empty() { return none }
    line = @read()
  }
}

pub fn parse_point(edit words: ByteWordParts) -> Point {
  x = parse_coordinate(words.next())
  y = parse_coordinate(words.next())
  z = parse_coordinate(words.next())

  // Some programs add a weight or a color, which isn't kept.
  while words.next() is some(extra) { _ = parse_coordinate(extra) }
  vec3(x, y, z)
}

fn parse_coordinate(word: [u8]?) -> F64 {
  number = word?.to_float() else fail Problem.bad_vertex
  if not number.is_finite() { fail Problem.bad_vertex }
  number
}

// Reads `7`, `7/2` or `7/2/5` as the seventh vertex, and `-1` as the latest one.
pub fn parse_corner(word: [u8], vertices_so_far: Size) -> u32 {
  number = word[..word.find_or_end('/')].to_int() else fail Problem.bad_face
  u32.of(if number < 0 { vertices_so_far + number } else { number - 1 })
    else fail Problem.no_such_vertex
}

// Passes the file to `add` in pieces. Each number reads back exactly as it was.
pub fn write<E>(mesh: Mesh, add: fn([u8]) fails E) {
  for points in mesh.points.chunks(lines_per_piece) { add(point_lines(points)) }
  for corners in mesh.corners.chunks(3 * lines_per_piece) { add(face_lines(corners)) }
}

// This many lines come to about 300 KB, which stays in a core's cache.
pub const lines_per_piece = 12_000

pub fn point_lines(points: [Point]) -> List<u8> {
  var lines = ""
  for point in points { lines.add("v {point.x} {point.y} {point.z}\n") }
  lines.into_bytes()
}

pub spec fn face_line(a: u32, b: u32, c: u32) -> [u8] {
  "f "
    + signed_decimal(Int(a) + 1)
    + " "
    + signed_decimal(Int(b) + 1)
    + " "
    + signed_decimal(Int(c) + 1)
    + "\n"
}

// The lines of the faces in `first..end`.
pub spec fn face_text(corners: [u32], first: Int, end: Int) -> [u8] {
  require 0 <= first, 3 * end <= corners.size

  if end <= first { return [] }
  face_text(corners, first, end - 1)
    + face_line(corners[3 * end - 3], corners[3 * end - 2], corners[3 * end - 1])
}

pub fn face_lines(corners: [u32]) -> List<u8> {
  claim never panics
  claim result == face_text(corners, 0, corners.size / 3)

  var lines = ""
  for face in 0..corners.size / 3 {
    (a, b, c) = (corners[3 * face], corners[3 * face + 1], corners[3 * face + 2])
    lines.add("f {Int(a) + 1} {Int(b) + 1} {Int(c) + 1}\n")
  }

  lines.into_bytes()
}

// These two write one line at the start of `line`, and return its size.
pub const line_room = 64
pub const longest_face_line = "f 99999999 99999999 99999999\n".size

pub inline fn store_face_line(edit line: [u8], a: Numeral, b: Numeral, c: Numeral) -> Size {
  require line.size == line_room
  claim never panics
  claim result <= longest_face_line
  claim every face: [u32; 3] {
    if spells(a, Int(face[0]) + 1) and spells(b, Int(face[1]) + 1) and spells(c, Int(face[2]) + 1) {
      line[..result] == face_line(face[0], face[1], face[2])
    }
  }

  line.store_le16(0, u16('f') | (u16(' ') << 8))
  first = decimal.store_numeral(edit line, 2, a)
  line[first] = ' '
  second = decimal.store_numeral(edit line, first + 1, b)
  line[second] = ' '
  third = decimal.store_numeral(edit line, second + 1, c)
  line[third] = '\n'
  third + 1
}

pub inline fn store_point_line(
  edit line: [u8],
  x: Millionths,
  y: Millionths,
  z: Millionths,
) -> Size {
  require line.size == line_room
  claim never panics
  claim result
    <= 2 + longest_millionths(x) + 1 + longest_millionths(y) + 1 + longest_millionths(z) + 1

  line.store_le16(0, u16('v') | (u16(' ') << 8))
  first = decimal.store_millionths(edit line, 2, x)
  line[first] = ' '
  second = decimal.store_millionths(edit line, first + 1, y)
  line[second] = ' '
  third = decimal.store_millionths(edit line, second + 1, z)
  line[third] = '\n'
  third + 1
}
