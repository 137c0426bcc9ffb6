import ./helpers {
  Damage, Face, damaged, mesh_of, random_sphere, renamed, small_torus, tetrahedron,
}
import ./mesh { Mesh, Point }
import ./rings { Wedges }
import ./samples
import ./spiral
import ./surface { Surface }

fn plain_record(mesh: Mesh) -> (List<u8>, List<Point>)? {
  recorded = spiral.record(Surface.of(mesh) catch _ { return none })
  (peel.pack(recorded.steps), recorded.points)
}

// Deals the faces to two cores' buckets.
fn fast_record(mesh: Mesh) -> (List<u8>, List<Point>)? {
  var parts = [Wedges.new(mesh.points.size)].repeat(2)
  for index, corners in mesh.corners.chunks(3 * 50).list() { expect parts[index % 2].add(corners) }
  first = try mesh.corners.slice(0, 3)
  walk = try Walk.of(try Rings.of(parts), [first[0], first[1], first[2]])
  (walk.steps, walk.order.map(vertex => mesh.points[vertex]))
}

fn expect_same(mesh: Mesh) { expect fast_record(mesh) == plain_record(mesh) }

test "a sphere gives the plain version's steps, and a damaged one is refused just when it is" (
  seed: Int,
  size: u8,
  damages: List<Damage>,
) {
  var faces = random_sphere(seed, size)
  expect_same(mesh_of(faces))
  for damage in damages.first_items(3) {
    faces = damaged(faces, damage, Int(size) + 4)
    expect_same(mesh_of(faces))
  }
}

test "each sample gives the plain version's steps" {
  expect_same(samples.make(each(samples.Shape.all), each(1, 2, 7)))
}

test "a mesh that fills several buckets, with gaps in its numbers, gives the plain steps" {
  mesh = samples.make(:pear, 16)
  spread = mesh.corners.map(vertex => vertex * 7 % 20_011)
  expect_same(mesh_of(spread.chunks(3).map(face => [Int(face[0]), Int(face[1]), Int(face[2])])))
}

test "a mesh whose numbers span several arenas, and skip one, gives the plain steps" {
  mesh = samples.make(:pear, 3)
  spread = mesh.corners.map(vertex => vertex * 7 + [u32(0), 524_000, 1_600_000][vertex % 3])
  var parts = [Wedges.new(1_700_000)].repeat(2)
  for index, corners in spread.chunks(3 * 50).list() { expect parts[index % 2].add(corners) }
  rings = Rings.of(parts) else panic("a pear has rings")
  walk = Walk.of(rings, [spread[0], spread[1], spread[2]]) else panic("a pear is a sphere")

  // Each of the offsets is a multiple of 4,000.
  points = walk.order.map(vertex => mesh.points[vertex % 4000 / 7])
  expect plain_record(mesh) == (copy walk.steps, points)
}

test "flaws that only the walk or Euler's formula can find are refused" {
  moved = tetrahedron.map(face => [face[0] + 7, face[1] + 7, face[2] + 7])
  for faces in [small_torus(), small_torus() + moved, moved + small_torus(), tetrahedron + moved] {
    expect fast_record(mesh_of(faces)) is none
  }

  expect fast_record(mesh_of([[0, 1, 1], [0, 2, 2]])) is none
  expect_same(mesh_of([[0, 1, 2], [0, 2, 1]]))
}

// Two cones, base to base. Each seed splits some of their faces, so the walk comes back to the
// tips.
test "long rings give the same steps, and their flaws are found" (
  size: u8,
  splits: List<u16>,
  first: u16,
  damage: Damage,
) {
  around = Int(size) + 3
  var faces = List<Face>()
  for k in 0..around {
    faces.extend([[0, 2 + k, 2 + (k + 1) % around], [1, 2 + (k + 1) % around, 2 + k]])
  }

  for index, split in splits {
    [a, b, c] = faces.swap_remove(split % faces.size)
    vertex = 2 + around + index
    faces.extend([[a, b, vertex], [b, c, vertex], [c, a, vertex]])
  }

  faces.swap(0, first % faces.size)
  expect_same(mesh_of(faces))
  expect_same(mesh_of(damaged(faces, damage, around)))
}

test "a first face that isn't one of the mesh's is refused, even at a vertex that no face uses" {
  var wedges = Wedges.new(9)
  expect wedges.add(mesh_of(renamed(tetrahedron, vertex => 2 * vertex)).corners)
  rings = Rings.of([wedges]) else panic("a tetrahedron has rings")
  expect Walk.of(rings, [0, 2, 4]) is not none
  for face in [[u32(0), 4, 2], [0, 2, 2], [0, 1, 2], [1, 3, 5], [0, 2, 7], [0, 100, 2]] {
    expect Walk.of(rings, face) is none
  }
}

test "a vertex that's too high for a wedge, or for the mesh, is turned away" {
  var wedges = Wedges.new(1 << 40), few = Wedges.new(50)
  expect not wedges.add([0, 1, 1 << 25])
  expect not few.add([0, 1, 50]) and few.add([0, 1, 49])
}
