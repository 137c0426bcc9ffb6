fn written(mesh: Mesh) -> List<u8> {
  var output = List<u8>()
  write(mesh, piece => output.extend(piece))
  output
}

fn parse_mesh(text: [u8]) -> Mesh {
  Model { points, corners, .. } = parse(text)
  Mesh { points, corners }
}

const three_points = "v 0 0 0\nv 1.5 0 0\nv 0 -2 0.1\n"

test "a plain file is written back as it was" {
  text = three_points + "f 1 2 3\nf 1 3 2\n"
  expect parse(text).corners == [0, 1, 2, 0, 2, 1]
  expect written(parse_mesh(text)) == text.bytes
}

test "what other programs add is passed over" {
  text = "\u{feff}v 0 0 0 1\r\n# a comment\r\n\r\no thing\nv\t+1.5 0 0 0.2 0.3 0.4\nvn 0 0 1\n"
    + "  v 0 -2e0 .1 # here too\nvt 0 1\ns off\nf 1/1 2//1 -1/1/1"
  expect parse_mesh(text) == parse_mesh(three_points + "f 1 2 3\n")
}

test "a face may come before its vertices" {
  expect parse_mesh("f 1 2 3\n" + three_points) == parse_mesh(three_points + "f 1 2 3\n")
}

test "a face may have more than three corners" {
  model = parse(three_points + "f 1 2 3\nv 1 1 1\nf 3/1 2 1 -1\n")
  expect model.corners == [0, 1, 2, 2, 1, 0, 3]
  expect model.faces.map(face => (face.start, face.end, face.line_number)) == [(0, 3, 4), (3, 7, 6)]
}

test "an f line that ends in a backslash continues on the next" {
  face = each("f 1 \\\n 2 \\\n3", "f 1/1\\\r\n2\\\r\n3", "f\\\n\\ \n1 2 3", "f 1 2 \\\n3 \\\n")
  model = parse(three_points + face + "\nf 3 2 1 # not \\\ng nor \\\nf 1 2 3 \\")
  expect model.corners == [0, 1, 2, 2, 1, 0, 0, 1, 2]
  expect model.faces.map(each => each.line_number) == [4, 7, 9]
}

test "a bad line is named" {
  (line, problem) = each(
    ("v 1 2", Problem.bad_vertex),
    ("v 1 2 x", Problem.bad_vertex),
    ("v 1 2 3 x", Problem.bad_vertex),
    ("v 1 2 nan", Problem.bad_vertex),
    ("v 1 2 1e999", Problem.bad_vertex),
    ("f 1 2", Problem.too_few_corners),
    ("v 1 2 3 \\", Problem.bad_vertex),
    ("f 1 2 \\\n", Problem.too_few_corners),
    ("f 1 2 \\\n x", Problem.bad_face),
    ("f", Problem.too_few_corners),
    ("f 1 2 3 x", Problem.bad_face),
    ("f 1 2 3 4", Problem.no_such_vertex),
    ("f 1 2 3.0", Problem.bad_face),
    ("f 1 2 0", Problem.no_such_vertex),
    ("f 1 2 4", Problem.no_such_vertex),
    ("f 1 2 -4", Problem.no_such_vertex),
    ("f 1 2 4294967299", Problem.no_such_vertex),
    ("f 1 2 -9223372036854775808", Problem.no_such_vertex),
  )
  _ = parse("{three_points}{line}\nf 1 2 3\n") catch e {
    expect e == BadLine { line_number: 4, problem }
    return
  }

  expect false
}

test "every finite number reads back exactly" (bits: u64, ordinary: F64) {
  for number in [F64.from_bits(bits), ordinary] {
    if not number.is_finite() { continue }
    mesh = Mesh { points: [vec3(number, -number, number / 3.0)] }
    expect parse_mesh(written(mesh)) == mesh
  }
}
