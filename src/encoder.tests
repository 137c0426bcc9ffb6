import random
import ./exported
import ./helpers { Damage, damaged, mesh_of, random_sphere }
import ./mesh { Mesh }
import ./samples

fn plain_file(text: [u8]) -> List<u8>? {
  peel.encode(exported.load(text).triangles.surface) catch _ { none }
}

fn fast_file(text: [u8], chunk_size: Size) -> List<u8>? {
  var encoder = try Encoder.of(:bytes(copy text), chunk_size), file = List<u8>()
  while encoder.next_batch() is some(batch) { file.append(batch.flatten()) }
  expect encoder.size == file.size
  file
}

fn expect_same(text: [u8], chunk_size: Size) {
  expect fast_file(text, chunk_size) == plain_file(text)
}

fn text_of(mesh: Mesh) -> List<u8> { obj.point_lines(mesh.points) + obj.face_lines(mesh.corners) }

test "each sample gives the plain encoder's file, however it's cut" {
  expect_same(
    text_of(samples.make(each(samples.Shape.all), 3)),
    each(7, 100, 1000, usual_chunk_size),
  )
}

type Places = Int where 0 <= it <= 15
type ChunkSize = Int where 10 <= it <= 600

test "a random sphere gives the plain encoder's file, or is declined if it's damaged" (
  seed: Int,
  size: u8,
  places: Places?,
  scale: u16,
  damage: Damage?,
  chunk_size: ChunkSize,
) {
  var faces = random_sphere(seed, size % 64)
  if damage is some(done) { faces = damaged(faces, done, size % 64 + 4) }
  var mesh = mesh_of(faces)
  for edit point in mesh.points {
    point = point.map(x => (x - 0.5) * F64(scale))
    if places is some(count) { point = point.map(x => x.round_to(count)) }
  }

  expect_same(text_of(mesh), chunk_size)
}

test "one vertex can decide how all are stored, unless no face uses it" {
  line = each("0.0000001", "2147.483647", "-2147.483647", "2147.483648", "1e-300", "-0.000000")
  (last, is_used) =
    (each("-0.000000 0 0.000001", "2147.483647 -2147.483647 0.5"), each(true, false))
  text = "v 0 0 0\nv 1 0 0\nv {line} 1 0\nv {last}\nv 2 2 2\n"
    + "f 1 2 3\nf 1 4 2\nf 2 4 3\nf 3 4 1\n".replace("3", if is_used { "3" } else { "5" })
  expect plain_file(text) is not none
  expect_same(text, each(9, 1000))
}

test "lines may come in any order, and faces may count back" (
  seed: Int,
  size: u8,
  counts_back: Bool,
  chunk_size: ChunkSize,
) {
  faces = random_sphere(seed, size % 64)
  var text = "\u{feff}", rng = random.new(seed), vertices = 0, done = 0
  while vertices < size % 64 + 4 or done < faces.size {
    for _ in 0..min(rng.below(30), size % 64 + 4 - vertices) {
      text.add("v {rng.below(99)}.5 {vertices} -1\n")
      vertices += 1
    }

    if rng.below(4) == 0 { text.add("# {"long ".repeat(rng.below(200))}\n") }
    for face in faces[done..].first_items(rng.below(30)) {
      numbers = face.map(v => if counts_back and v < vertices { v - vertices } else { v + 1 })
      text.add("f {numbers[0]} {numbers[1]} {numbers[2]}\n")
      done += 1
    }
  }

  expect plain_file(text) is not none
  expect_same(text, chunk_size)
  expect_same(text.trim_end(), chunk_size)
}

test "an empty file, a bad line anywhere and a vertex that isn't there are declined" {
  good = text_of(samples.make(:star, 1))
  text =
    each([], concat(["v 1\n", good]), good + "f 1\n".bytes, copy good[good.find_or_end('\n')..])
  expect plain_file(text) is none and fast_file(text, 100) is none
}

test "both encoders pass over a backslash after a slash, if the triangles are sound without it" {
  text = "v 0 0 0\nv 1 0 0\nv 0 1 0\nv -1 1 0\nf 1/1 2/2 3/3\\\n4\nf 3/3 2/2 1/1\\\n4\n"
  expect plain_file(text)?.le32(5) == 2
  expect_same(text, 100)
}
