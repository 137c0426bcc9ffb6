import ./helpers {
  Damage, Face, damaged, mesh_of, random_sphere, renamed, small_torus, tetrahedron, turned,
}

fn flaw_of(faces: [Face]) -> Flaw? {
  _ = Surface.of(mesh_of(faces)) catch flaw { return flaw }
  none
}

test "every sphere is accepted, and each edge's twin runs the other way" (seed: Int, size: u8) {
  surface = Surface.of(mesh_of(random_sphere(seed, size)))
  corners = surface.mesh.corners
  for edge, twin in surface.twins {
    expect corners[twin] == corners[next(u32(edge))] and corners[next(twin)] == corners[edge]
  }
}

test "two faces back to back are a surface, and unused vertices don't matter" {
  expect flaw_of([[0, 1, 2], [0, 2, 1]]) is none
  expect flaw_of(renamed(tetrahedron, v => 2 * v + 1)) is none
}

test "each flaw is named" {
  expect flaw_of([]) == :no_faces
  expect flaw_of(tetrahedron + [[1, 2, 1]]) == :repeated_vertex(4)
  expect flaw_of(tetrahedron[1..]) == :hole(1, 0)
  expect flaw_of([[0, 2, 1]] + tetrahedron[1..]) == :flipped_face(0, 2)
  expect flaw_of(tetrahedron + renamed(tetrahedron, v => [0, 1, 4, 5][v])) == :crowded_edge(0, 1)
  expect flaw_of(tetrahedron + renamed(tetrahedron, v => v + 3)) == :pinched(3)
  expect flaw_of(tetrahedron + renamed(tetrahedron, v => v + 4)) == :separate_parts
  expect flaw_of(small_torus()) == :handles(1)
}

test "flaws that cancel out in Euler's formula are still refused" {
  expect flaw_of(small_torus() + renamed(tetrahedron, v => v + 7)) == :separate_parts

  // Two spheres that touch at two points.
  octahedron: List<Face> = [
    [0, 2, 3],
    [0, 3, 4],
    [0, 4, 5],
    [0, 5, 2],
    [1, 3, 2],
    [1, 4, 3],
    [1, 5, 4],
    [1, 2, 5],
  ]
  expect flaw_of(octahedron + renamed(octahedron, v => if v < 2 { v } else { v + 4 }))
    == :pinched(0)
}

// The definition of a sphere, with no thought for speed.
fn is_sphere(faces: [Face]) -> Bool {
  turns = faces.flat_map(face => [face, turned(face, 1), turned(face, 2)].map(each => each))
  vertices = Set.of(turns.map(turn => turn[0])).keys()
  turns.all(turn => turn[0] != turn[1])
    and turns.all(turn => turns.count(other => other[0] == turn[1] and other[1] == turn[0]) == 1)
    and vertices.all(v => hangs_together(faces.filter(face => face.has(v))))
    and hangs_together(faces)
    and vertices.size - turns.size / 2 + faces.size == 2
}

fn hangs_together(faces: [Face]) -> Bool {
  var reached = copy faces.first_items(1), left = copy faces[reached.size..]
  while left.find_where(a => reached.any(b => a.count(v => b.has(v)) >= 2)) is some(index) {
    reached.push(left.remove(index))
  }

  left.is_empty()
}

type Small = Int where 0 <= it <= 30

test "a damaged sphere is accepted just when it's still a sphere" (
  seed: Int,
  size: Small,
  damages: List<Damage>,
) {
  var faces = random_sphere(seed, size)
  for damage in damages.first_items(3) {
    faces = damaged(faces, damage, size + 4)
    expect (flaw_of(faces) is none) == is_sphere(faces)
  }
}
