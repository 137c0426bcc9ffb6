import vectors { vec3 }
import ./helpers { mesh_of, random_sphere, triangles_of }
import ./samples

fn sealed(contents: [u8]) -> List<u8> {
  var file = copy contents
  file.put_le32(crc.crc32(0, contents))
  file
}

// A file that has these steps and a good checksum, with every vertex at the origin.
fn file_with(steps: [Step]) -> List<u8> {
  face_count = steps.size + 1
  origins = List.filled(1 + 3 * (face_count / 2 + 2), u8(0))
  sealed(concat(["PEEL\u{1}", u32(face_count).le_bytes(), pack(steps), origins]))
}

fn sample_file() -> List<u8> { encode(Surface.of(samples.make(:star, 1))) }

test "the format, worked by hand" {
  // The steps are create, right and end, and the coordinates have no decimal places.
  expect encode(Surface.of(samples.make(:tetrahedron, 1))) == sealed(concat([
    "PEEL",
    [1, 4, 0, 0, 0, 0b0_101_111_0, 0, 2, 2, 2, 0, 3, 3, 3, 4, 0, 0, 3, 4],
  ]))
}

test "decoding gives back the same triangles, which encode to the same file" (seed: Int, size: u8) {
  mesh = mesh_of(random_sphere(seed, size))
  file = encode(Surface.of(mesh))
  decoded = decode(file).surface
  expect triangles_of(decoded.mesh) == triangles_of(mesh)
  expect encode(decoded) == file
}

test "a turned peel's faces are each entered from the same face as before" (seed: Int, size: u8) {
  before = decode(encode(Surface.of(mesh_of(random_sphere(seed, size)))))
  after = before.turned()
  for face in 0..before.surface.mesh.face_count() {
    edges = [3 * face, 3 * face + 1, 3 * face + 2]
    expect edges.filter_map(edge => after.face_entered_by(u32(edge))).sorted()
      == edges.filter_map(edge => before.face_entered_by(u32(edge))).sorted()
  }
}

test "the steps take one bit less than two a face" (seed: Int, size: u8) {
  faces = random_sphere(seed, size)
  steps = spiral.record(Surface.of(mesh_of(faces))).steps
  expect steps.sum(step => code_of(step).1) == 2 * faces.size - 1
  expect pack(steps).size == connectivity_size(faces.size)
}

test "vertices that no face uses are left out" {
  var mesh = samples.make(:cube, 1)
  mesh.points.push(vec3(9, 9, 9))
  expect decode(encode(Surface.of(mesh))).surface.mesh.points.size == 8
}

test "a file that's cut short anywhere, or has any bit flipped, is refused" {
  file = sample_file()
  for at in 0..file.size {
    expect decode(file[..at]) fails _
    for bit in 0..8 {
      var damaged = copy file
      damaged[at] ^= u8(1) << bit
      expect decode(damaged) fails _
    }
  }
}

test "damage behind a good checksum is refused, or still gives a surface" (
  changes: List<(u8, u8)>,
) {
  var contents = sample_file()
  contents.truncate(contents.size - 4)
  for (at, byte) in changes.first_items(3) { contents[at] = byte }
  decoded = decode(sealed(contents)) catch _ { return }
  expect triangles_of(decode(encode(decoded.surface)).surface.mesh)
    == triangles_of(decoded.surface.mesh)
}

test "each kind of damage is named" {
  good = file_with([:create, :right, :end])
  contents = good[..good.size - 4]
  expect decode(good).surface.mesh.face_count() == 4
  expect decode("v 0 0 0\n") fails :not_peel
  expect decode(sealed("PEEL\u{2}")) fails :unknown_version
  expect decode(good + [0]) fails :bad_checksum
  expect decode(sealed(contents + [0])) fails :bad_size
  expect decode(sealed(contents[..contents.size - 1])) fails :bad_size
  expect decode(sealed(contents[..10] + [16] + contents[11..])) fails :bad_positions
  expect decode(sealed(contents[..9] + [contents[9] | 1] + contents[10..])) fails :bad_steps
  expect decode(file_with([])) fails :bad_steps
  expect decode(file_with([:create, :end, :end])) fails :bad_steps

  // These close up, but with two edges between the same vertices.
  expect decode(file_with([:create, :left, :end])) fails :bad_steps

  // A count of a billion is refused before any memory is set aside for it.
  expect decode(sealed(concat(["PEEL", [1, 0, 0, 0, 0x40, 0]]))) fails :bad_size
}
