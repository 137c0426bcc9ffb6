import ./helpers { Face, mesh_of, random_sphere, tetrahedron, turned }

fn flaw_of(faces: [Face]) -> Flaw? {
  _ = Surface.of(mesh_of(faces)) catch flaw { return flaw }
  none
}

fn renamed(faces: [Face], rename: fn(Int) -> Int) -> List<Face> {
  faces.map(face => [rename(face[0]), rename(face[1]), rename(face[2])])
}

// The torus with the fewest vertices, which is seven.
fn small_torus() -> List<Face> {
  var faces = List<Face>()
  for v in 0..7 {
    faces.extend([[v, (v + 1) % 7, (v + 3) % 7], [v, (v + 3) % 7, (v + 2) % 7]])
  }

  faces
}

test "every sphere is accepted, and each edge's twin runs the other way" (seed: Int, size: u8) {
  surface = Surface.of(mesh_of(random_sphere(seed, size)))
  corners = surface.mesh.corners
  for edge, twin in surface.twins {
    expect corners[twin] == corners[next(u32(edge))] and corners[next(twin)] == corners[edge]
  }
}

test "two faces back to back are a surface, and unused vertices don't matter" {
  expect flaw_of([[0, 1, 2], [0, 2, 1]]) is none
  expect flaw_of(renamed(tetrahedron, v => 2 * v + 1)) is none
}

test "each flaw is named" {
  expect flaw_of([]) == :no_faces
  expect flaw_of(tetrahedron + [[1, 2, 1]]) == :repeated_vertex(4)
  expect flaw_of(tetrahedron[1..]) == :hole(1, 0)
  expect flaw_of([[0, 2, 1]] + tetrahedron[1..]) == :flipped_face(0, 2)
  expect flaw_of(tetrahedron + renamed(tetrahedron, v => [0, 1, 4, 5][v])) == :crowded_edge(0, 1)
  expect flaw_of(tetrahedron + renamed(tetrahedron, v => v + 3)) == :pinched(3)
  expect flaw_of(tetrahedron + renamed(tetrahedron, v => v + 4)) == :separate_parts
  expect flaw_of(small_torus()) == :handles(1)
}

test "flaws that cancel out in Euler's formula are still refused" {
  expect flaw_of(small_torus() + renamed(tetrahedron, v => v + 7)) == :separate_parts

  // Two spheres that touch at two points.
  octahedron: List<Face> = [
    [0, 2, 3],
    [0, 3, 4],
    [0, 4, 5],
    [0, 5, 2],
    [1, 3, 2],
    [1, 4, 3],
    [1, 5, 4],
    [1, 2, 5],
  ]
  expect flaw_of(octahedron + renamed(octahedron, v => if v < 2 { v } else { v + 4 }))
    == :pinched(0)
}

// The definition of a sphere, with no thought for speed.
fn is_sphere(faces: [Face]) -> Bool {
  turns = faces.flat_map(face => [face, turned(face, 1), turned(face, 2)].map(each => each))
  vertices = Set.of(turns.map(turn => turn[0])).keys()
  turns.all(turn => turn[0] != turn[1])
    and turns.all(turn => turns.count(other => other[0] == turn[1] and other[1] == turn[0]) == 1)
    and vertices.all(v => hangs_together(faces.filter(face => face.has(v))))
    and hangs_together(faces)
    and vertices.size - turns.size / 2 + faces.size == 2
}

fn hangs_together(faces: [Face]) -> Bool {
  var reached = copy faces.first_items(1), left = copy faces[reached.size..]
  while left.find_where(a => reached.any(b => a.count(v => b.has(v)) >= 2)) is some(index) {
    reached.push(left.remove(index))
  }

  left.is_empty()
}

type Damage = remove(u8) | flip(u8) | repeat(u8) | merge(u8, u8) | tunnel(u8, u8)
type Small = Int where 0 <= it <= 30

test "a damaged sphere is accepted just when it's still a sphere" (
  seed: Int,
  size: Small,
  damages: List<Damage>,
) {
  var faces = random_sphere(seed, size)
  for damage in damages.first_items(3) {
    match damage {
      :remove(n) => _ = faces.remove(n % faces.size)
      :flip(n) => faces[n % faces.size].swap(0, 1)
      :repeat(n) => faces.push(faces[n % faces.size])
      :merge(a, b) =>
        faces = renamed(faces, v => if v == a % (size + 4) { b % (size + 4) } else { v })
      :tunnel(m, n) => {
        if faces.size < 2 { continue }
        a = faces.remove(m % faces.size)
        b = faces.remove(n % faces.size)
        for k in 0..3 {
          (from, to) = (turned(a, k), turned(b, 2 - k))
          faces.extend([[from[0], from[1], to[1]], [to[0], to[1], from[1]]])
        }
      }
    }

    expect (flaw_of(faces) is none) == is_sphere(faces)
  }
}
