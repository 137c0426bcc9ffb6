import ./helpers { Face, mesh_of, random_sphere, tetrahedron, triangles_of, turned }
import ./mesh { Mesh }
import ./samples

fn expect_round_trip(mesh: Mesh) {
  spiral = record(Surface.of(mesh))
  expect triangles_of(Mesh { points: spiral.points, corners: replay(spiral.steps) })
    == triangles_of(mesh)

  // Each vertex is created once, which is what keeps the bits few.
  expect spiral.points.size == mesh.points.size
  expect spiral.steps.count(step => step == :create) == mesh.points.size - 3
}

test "the smallest surfaces, worked by hand" {
  expect record(Surface.of(mesh_of([[0, 1, 2], [0, 2, 1]]))).steps == [:end]
  expect replay([:end]) == [0, 1, 2, 0, 2, 1]

  expect record(Surface.of(mesh_of(tetrahedron))).steps == [:create, :right, :end]
  expect replay([:create, :right, :end]) == [0, 1, 2, 0, 2, 3, 3, 2, 1, 3, 1, 0]
}

test "replaying gives back the same triangles" (seed: Int, size: u8) {
  expect_round_trip(mesh_of(random_sphere(seed, size)))
}

test "replaying gives back each sample" {
  shape = each(samples.Shape.all)
  if shape != :torus { expect_round_trip(samples.make(shape, each(1, 2, 7))) }
}

// Edgebreaker as it's usually told: each rim is a list of its own, and the tip is searched for.
fn plain_steps(faces: [Face]) -> List<Step> {
  turns = faces.flat_map(face => List.filled_by(3, first => turned(face, first)))
  var steps = List<Step>(), rims: List<List<Int>> = [faces[0].reversed()]
  while rims.pop() is some(rim) {
    last = rim.size - 1
    face = turns.first_where(turn => turn[0] == rim[last] and turn[1] == rim[0])
      else panic("the mesh is closed")
    if rim.find(face[2]) is some(at) {
      if at > 1 { rims.push(copy rim[..at + 1]) }
      if at < last - 1 { rims.push(copy rim[at..]) }
      steps.push(match (at == last - 1, at == 1) {
        (true, true) => :end
        (true, false) => :left
        (false, true) => :right
        (false, false) => :split
      })
    } else {
      rims.push(rim + [face[2]])
      steps.push(:create)
    }
  }

  steps
}

test "the steps match a plain version's" (seed: Int, size: u8) {
  faces = random_sphere(seed, size)
  expect record(Surface.of(mesh_of(faces))).steps == plain_steps(faces)
}

test "any list of up to seven steps is refused, or is the record of what it gives" {
  var surfaces = 0
  for size in 0..=7 {
    for number in 0..5.pow(size) {
      steps = List.filled_by(size, digit => Step.all[number / 5.pow(digit) % 5])
      corners = replay(steps) catch _ { continue }
      faces = List.filled_by(size + 1, face => {
        [Int(corners[3 * face]), Int(corners[3 * face + 1]), Int(corners[3 * face + 2])]
      })

      // Steps can also close up with an edge that's used twice, which only this check sees.
      surface = Surface.of(mesh_of(faces)) catch _ { continue }
      expect record(surface).steps == steps
      surfaces += 1
    }
  }

  // Tutte counted the rooted triangulations with 3, 4, 5 and 6 vertices.
  expect surfaces == 1 + 1 + 3 + 13
}
