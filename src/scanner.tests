import sim
import ./mesh { Mesh }
import ./samples

// Gives positions as their bits, since -0 == 0.
fn exactly(points: [Point], corners: [u32]) -> (List<u64>, List<u32>) {
  (points.flat_map(point => [point.x, point.y, point.z].map(x => x.bits())), copy corners)
}

fn expect_same(text: [u8]) {
  var corners = List<u32>()
  found = scan(text, 0, edit corners)

  // The plain parser also checks that the vertices exist, and the scanner leaves that to its
  // caller.
  expected = obj.parse(text, joins_lines: false) catch e {
    expect found is none or e.problem is :no_such_vertex
    if found is some(scanned) {
      expect corners.any(vertex => vertex >= scanned.vertices.count())
    }

    return
  }

  // Polygons are left to the plain parser.
  if expected.faces.any(face => face.is_polygon()) {
    expect found is none
    return
  }

  vertices = (found else panic("the plain parser accepts it")).vertices
  points = List.filled_by(vertices.count(), index => vertices.point(index))
  expect exactly(points, corners) == exactly(expected.points, expected.corners)
}

const padding =
  "# The quick readers leave the last few lines of a text to the plain one, so here is some more.\n"

test "each sample is read as the plain parser reads it" {
  var text = List<u8>()
  obj.write(samples.make(each(samples.Shape.all), 4), piece => text.extend(piece))
  expect_same(text)
  expect_same(text.replace("\n", "\r\n"))
}

fn any_digits(most: Int) -> Text {
  List.filled_by(Sim.below(most) + 1, _ => sim.one_of(["0", "9", "{Sim.below(10)}"])).join("")
}

fn any_coordinate() -> Text {
  if Sim.below(20) == 0 {
    return sim.one_of(["-0", "-0.000000", "2147.483647", "-2147.483648", "1e3", ".5", "+1", "5."])
  }

  fraction = if Sim.below(5) == 0 { "" } else { ".{any_digits(sim.one_of([6, 6, 6, 9]))}" }
  "{sim.one_of(["", "-"])}{any_digits(sim.one_of([1, 3, 3, 9]))}{fraction}"
}

fn any_corner() -> Text {
  number = if Sim.below(20) == 0 { "-1" } else { (1 + Sim.below(3)).zero_pad(Sim.below(10)) }
  number + if Sim.below(8) == 0 { sim.one_of(["/4", "//5", "/6/7", "/-1/x"]) } else { "" }
}

fn any_line() -> Text {
  line = match Sim.below(8) {
    0 => sim.one_of([
      "", "vn 0 0 1", "vt x", "o f", "#f 1 2", "fo 1 2 3", " f 1 2\t3 # so", "v 1 2 3 ",
    ])
    1 => "v {List.filled_by(6, _ => any_coordinate()).join(" ")}"
    2 | 3 | 4 => "v {any_coordinate()} {any_coordinate()} {any_coordinate()}"
    else => "f {any_corner()} {any_corner()} {any_corner()}"
  }

  line + sim.one_of(["\n", "\n", "\r\n"])
}

test "generated lines are read as the plain parser reads them, even with a byte changed" (
  line_count: u8,
) {
  lines = List.filled_by(1 + line_count % 12, _ => any_line()).join("")
  text = "v 0 0 0\nv 1 0 0\nv 0 1 0\n{lines}{padding}"
  trace(text)
  expect_same(text)
  for _ in 0..30 {
    var changed = copy text.bytes
    byte = sim.one_of(copy "\n\r\t  #-+./0:fve\u{0}\u{ba}\u{b0}".bytes)
    changed[24 + Sim.below(lines.size)] = byte
    expect_same(changed)
  }

  expect_same(text.bytes[..24 + Sim.below(lines.size)])
}

test "vertex numbers of every length are read" (numbers: List<(u32, u8)>) {
  expected = numbers.flat_map(((number, shift)) => [number >> (shift % 32), 0, 99_999_998].list())
  var corners = List<u32>()
  text = expected.chunks(3).map(f => "f {Int(f[0]) + 1} {f[1] + 1} {f[2] + 1}\n").join("")
  expect scan(text + padding, none, edit corners) is not none and corners == expected
}

test "a face that counts back is left out, until the number of earlier vertices is known" {
  text = "v 1 1 1\nf 1 2 3\nf 1 2 -1\n"
  var corners = List<u32>()
  expect scan(text, none, edit corners)?.is_missing_faces == true and corners == [0, 1, 2]
  corners.clear()
  expect scan(text, 7, edit corners)?.is_missing_faces == false and corners == [0, 1, 2, 0, 1, 7]
}
