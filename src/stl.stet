// Reads STL files, in text or binary. Each corner gets a vertex of its own.
import vectors { vec3 }
import ./mesh { Point, max_vertices }
import ./model { Face, Model }
import ./obj { byte_order_mark }

pub type Problem =
  | cut_short
  | too_long
  | too_large
  | not_finite(facet: Int)
  | unexpected(line_number: Int, wanted: Text)

pub Problem is Shown {
  fn text(self) -> Text {
    match self {
      :cut_short => "the STL file is cut short"
      :too_long => "the STL file goes on after its last facet"
      :too_large => "the STL file is too large to number with 32 bits"
      :not_finite(facet) => "facet {facet + 1} of the STL file has a coordinate that isn't finite"
      :unexpected(line_number, wanted) => "line {line_number}: the STL file needs {wanted} here"
    }
  }
}

// A binary file has any 80 bytes, and a count of its facets. Each of those has a normal and three
// corners, all of three 32-bit floats, and then two spare bytes.
const header_size = 84
const facet_size = 50

pub fn has_binary_size(input: [u8]) -> Bool { binary_size(input) == input.size }

fn binary_size(input: [u8]) -> Int? {
  header_size + facet_size * Int(try input.le32(header_size - 4))
}

// Whether it starts as an STL file would, even one that's damaged.
pub fn starts_like_one(input: [u8]) -> Bool {
  first = Words.of(input).next() else input[..0]
  starts_like_binary(input)
    or first.first_items(5).equals_no_case_ascii("solid")
    or first.equals_no_case_ascii("facet")
}

// Any count under 150 million has a byte that text doesn't.
fn starts_like_binary(input: [u8]) -> Bool {
  input.first_items(header_size).any(byte => byte < ' ' and not byte.is_space())
}

pub fn parse(input: [u8]) -> Model fails Problem {
  claim never panics
  claim if succeeds { result.is_well_formed() }

  points = if has_binary_size(input) {
    read_binary(input)
  } else {
    read_text(input) catch problem {
      if not starts_like_binary(input) { fail problem }
      fail if binary_size(input) is some(size) and size < input.size {
        :too_long
      } else {
        :cut_short
      }
    }
  }

  if points.size > max_vertices { fail :too_large }
  corners = List.filled_by(points.size, corner => u32(corner))

  // Only a polygon's line is ever named.
  faces = List.filled_by(points.size / 3, number => {
    Face { start: 3 * number, end: 3 * number + 3, number, line_number: 0 }
  })

  Model { points, corners, faces }
}

fn read_binary(input: [u8]) -> List<Point> fails Problem {
  require input.size >= header_size

  var points = List<Point>()
  for facet in 0..(input.size - header_size) / facet_size {
    for corner in 1..=3 {
      at = header_size + facet_size * facet + 12 * corner
      point = vec3(float_at(input, at), float_at(input, at + 4), float_at(input, at + 8))
      if not point.is_finite() { fail :not_finite(facet) }
      points.push(point)
    }
  }

  points
}

fn float_at(input: [u8], at: Int) -> F64 { F64(F32.from_bits(input.load_le32(at))) }

fn read_text(input: [u8]) -> List<Point> fails Problem {
  var words = Words.of(input), points = List<Point>()
  loop {
    words.pass("solid")
    words.pass_name()
    while not words.pass_if("endsolid") { read_facet(edit words, edit points) }
    words.pass_name()
    if words.is_at_end() { return points }
  }
}

fn read_facet(edit words: Words, edit points: List<Point>) fails Problem {
  words.pass("facet")
  words.pass("normal")

  // A facet with no area may have `nan` or `-1.#IND` here.
  for _ in 0..3 { _ = words.next() }
  words.pass("outer")
  words.pass("loop")
  for _ in 0..3 {
    words.pass("vertex")
    x = words.coordinate()
    y = words.coordinate()
    z = words.coordinate()
    points.push(vec3(x, y, z))
  }

  words.pass("endloop")
  words.pass("endfacet")
}

const blanks = ascii_set_where(byte => byte.is_space())
const line_ends = ascii_set("\r\n")

type Words { whole: [u8], rest: [u8] }

fn Words.of(input: [u8]) -> Words {
  Words { whole: input, rest: input.strip_prefix(byte_order_mark) else input }
}

fn Words.is_at_end(self) -> Bool { @rest.trim_start().is_empty() }

fn Words.next(edit self) -> [u8]? {
  text = @rest.trim_start()
  size = text.find_in(blanks) else text.size
  @rest = text[size..]
  if size > 0 { text[..size] } else { none }
}

fn Words.pass(edit self, keyword: Str) fails Problem {
  word = @next() else fail :cut_short
  if not word.equals_no_case_ascii(keyword) { fail @lack_of("`{keyword}`") }
}

fn Words.pass_if(edit self, keyword: Str) -> Bool {
  before = @rest
  is_there = @next()?.equals_no_case_ascii(keyword) == true
  if not is_there { @rest = before }
  is_there
}

// A solid's name is the rest of its line.
fn Words.pass_name(edit self) { @rest = @rest[(@rest.find_in(line_ends) else @rest.size)..] }

fn Words.coordinate(edit self) -> F64 fails Problem {
  @next()?.to_float() else fail @lack_of("a finite number")
}

// Blames the latest word, unless the file ends in the middle of it.
fn Words.lack_of(self, take wanted: Text) -> Problem {
  if @rest.is_empty() { return :cut_short }
  :unexpected(1 + @whole.count(byte => byte == '\n') - @rest.count(byte => byte == '\n'), wanted)
}
