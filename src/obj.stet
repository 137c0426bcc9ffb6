// Reads and writes Wavefront OBJ files. Only the `v` and `f` lines matter here.
import vectors { vec3 }
import ./decimal
import ./mesh { Mesh, Point, max_faces, max_vertices }

pub table Problem | message: Str {
  bad_vertex      | "a vertex needs three finite numbers"
  bad_face        | "a face needs whole vertex numbers"
  not_triangle    | "this face isn't a triangle"
  no_such_vertex  | "this face names a vertex that isn't in the file"
  too_large       | "the mesh is too large to number with 32 bits"
}

pub data BadLine { line_number: Int, problem: Problem }

BadLine is Shown {
  fn text(self) -> Text { "line {@line_number}: {@problem.message}" }
}

const byte_order_mark: [u8; 3] = [0xef, 0xbb, 0xbf]

pub fn parse(input: [u8]) -> Mesh fails BadLine {
  claim never panics
  claim if succeeds { result.is_well_formed() }

  var mesh = Mesh {}, line_number = 0

  // A face may come before its vertices, so the highest one that's named is checked at the end.
  var highest_vertex = -1, highest_line = 0
  for line in (input.strip_prefix(byte_order_mark) else input).split('\n') {
    invariant mesh.corners.size % 3 == 0
    invariant every vertex in mesh.corners { vertex <= highest_vertex }

    line_number += 1
    var words = line[..line.find_or_end('#')].words()
    keyword = words.next() else continue
    {
      if keyword == "v" {
        if mesh.points.size == max_vertices { fail Problem.too_large }
        mesh.points.push(parse_point(edit words))
      } else if keyword == "f" {
        if mesh.face_count() == max_faces { fail Problem.too_large }
        for corner in 0..3 {
          invariant mesh.corners.size % 3 == corner % 3

          word = words.next() else fail Problem.not_triangle
          vertex = parse_corner(word, mesh.points.size)
          if vertex > highest_vertex { (highest_vertex, highest_line) = (vertex, line_number) }
          mesh.corners.push(vertex)
        }

        if words.next() is not none { fail Problem.not_triangle }
      }
    } catch problem {
      fail BadLine { line_number, problem }
    }
  }

  if highest_vertex >= mesh.points.size {
    fail BadLine { line_number: highest_line, problem: :no_such_vertex }
  }

  mesh
}

fn parse_point(edit words: ByteWordParts) -> Point {
  x = parse_coordinate(words.next())
  y = parse_coordinate(words.next())
  z = parse_coordinate(words.next())

  // Some programs add a weight or a color, which isn't kept.
  while words.next() is some(extra) { _ = parse_coordinate(extra) }
  vec3(x, y, z)
}

fn parse_coordinate(word: [u8]?) -> F64 {
  number = word?.to_float() else fail Problem.bad_vertex
  if not number.is_finite() { fail Problem.bad_vertex }
  number
}

// Reads `7`, `7/2` or `7/2/5` as the seventh vertex, and `-1` as the latest one.
fn parse_corner(word: [u8], vertices_so_far: Size) -> u32 {
  number = word[..word.find_or_end('/')].to_int() else fail Problem.bad_face
  u32.of(if number < 0 { vertices_so_far + number } else { number - 1 })
    else fail Problem.no_such_vertex
}

// Passes the file to `add` in pieces. Each number reads back exactly as it was.
pub fn write<E>(mesh: Mesh, add: fn([u8]) fails E) {
  for points in mesh.points.chunks(lines_per_piece) { add(point_lines(points)) }
  for corners in mesh.corners.chunks(3 * lines_per_piece) { add(face_lines(corners)) }
}

// This many lines come to about 300 KB, which stays in a core's cache.
pub const lines_per_piece = 12_000

pub fn point_lines(points: [Point]) -> List<u8> {
  var lines = ""
  for point in points { lines.add("v {point.x} {point.y} {point.z}\n") }
  lines.into_bytes()
}

pub fn face_lines(corners: [u32]) -> List<u8> {
  require corners.size % 3 == 0

  longest_number = "{Int(corners.max() else 0) + 1}".size
  var lines = List.filled(corners.size * (longest_number + 2) + decimal.max_size, u8(0))
  var end: Size = 0
  for corner in 0..corners.size by 3 {
    lines[end] = 'f'
    end += 1
    for side in 0..3 {
      lines[end] = ' '
      end = decimal.store_whole(edit lines, end + 1, corners[corner + side] + 1)
    }

    lines[end] = '\n'
    end += 1
  }

  lines.truncate(end)
  lines
}

// Like `point_lines`, for coordinates that are each `scale` millionths times their digits. None of
// the digits are further from 0 than `largest`.
pub fn decimal_lines(digits: [Int], scale: Int, largest: Int) -> List<u8> {
  require digits.size % 3 == 0

  longest_number = "-{largest * scale / 1_000_000}.000001".size
  var lines = List.filled(digits.size * (longest_number + 2) + decimal.max_size, u8(0))
  var end: Size = 0
  for first in 0..digits.size by 3 {
    lines[end] = 'v'
    end += 1
    for axis in 0..3 {
      lines[end] = ' '
      end = decimal.store_millionths(edit lines, end + 1, digits[first + axis] * scale)
    }

    lines[end] = '\n'
    end += 1
  }

  lines.truncate(end)
  lines
}
