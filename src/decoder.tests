import crc
import ./helpers { mesh_of, random_sphere }
import ./samples
import ./surface { Surface }

type Outcome = text(List<u8>) | refused(Damage)

fn plain_outcome(file: [u8]) -> Outcome {
  decoded = peel.decode(file) catch damage { return :refused(damage) }
  var text = ""
  for point in decoded.surface.mesh.points { text.add("v {point.x} {point.y} {point.z}\n") }
  for face in decoded.surface.mesh.corners.chunks(3) {
    text.add("f {face[0] + 1} {face[1] + 1} {face[2] + 1}\n")
  }

  :text(text.into_bytes())
}

fn fast_outcome(file: [u8], piece_size: Size) -> Outcome {
  var decoder = Decoder.of(file, piece_size) catch damage { return :refused(damage) }
  var text = List<u8>()
  while decoder.next_batch() is some(batch) { text.append(batch.flatten()) }
  :text(text)
}

test "each sample gives the plain version's text" {
  shape = each(samples.Shape.all)
  if shape == :torus { return }
  file = peel.encode(Surface.of(samples.make(shape, each(1, 11))))
  expect fast_outcome(file, each(1, 50, obj.lines_per_piece)) == plain_outcome(file)
}

type Places = Int where 0 <= it <= 15

test "a random sphere gives the plain version's text, or its name for any damage" (
  seed: Int,
  size: u8,
  places: Places?,
  changes: List<(u8, u8)>,
) {
  var mesh = mesh_of(random_sphere(seed, size % 64))
  if places is some(count) {
    for edit point in mesh.points { point = point.map(x => (4.0 * x - 2.0).round_to(count)) }
  }

  file = peel.encode(Surface.of(mesh))
  expect fast_outcome(file, 5) == plain_outcome(file)
  for (at, byte) in changes.first_items(8) {
    var damaged = copy file[..file.size - 4]
    if byte % 8 == 0 { damaged.truncate(at) } else { damaged[at % damaged.size] ^= byte >> 3 }
    damaged.put_le32(crc.crc32(0, damaged))
    expect fast_outcome(damaged, 5) == plain_outcome(damaged)
  }
}

test "digits at the format's limit are left to the plain decoder" {
  var mesh = samples.make(:cube, 3)
  for edit point in mesh.points {
    point = point.map(x => (2.0 * x - 1.0) * F64(1 << 53)).map(x => x.round())
  }

  file = peel.encode(Surface.of(mesh))
  expect Decoder.of(file).contents is :unpacked(_)
  expect fast_outcome(file, each(1, 5, 100)) == plain_outcome(file)
}
