import vectors { vec3 }
import ./helpers { Damage, damaged, degenerate_mesh, joined, mesh_of, model_of, random_sphere }
import ./mesh { Point }

const dart: List<Point> = [vec3(-1, 0, 0), vec3(0, 1, 0), vec3(1, 0, 0), vec3(0, 6, 0)]
const square: List<Point> = [vec3(0, 0, 0), vec3(1, 0, 0), vec3(1, 1, 0), vec3(0, 1, 0)]

test "a diagonal is never a later face's edge, or an earlier polygon's diagonal" {
  made = Triangles.of(model_of(square, [[0, 1, 2, 3], [2, 1, 0], [0, 3, 2]]))
  expect made.surface.mesh.corners == [0, 1, 3, 1, 2, 3, 2, 1, 0, 0, 3, 2]
  expect made.polygon_count == 1 and made.unclean_lines.is_empty()

  pillow = Triangles.of(model_of(square, [[0, 1, 2, 3], [0, 3, 2, 1]]))
  expect pillow.surface.mesh.corners == [0, 1, 2, 0, 2, 3, 0, 3, 1, 3, 2, 1]
  expect pillow.polygon_count == 2 and pillow.unclean_lines.is_empty()
}

test "of two darts back to back, the second has no clean split left" {
  expect Triangles.of(model_of(dart, [[0, 1, 2, 3], [0, 3, 2, 1]])).unclean_lines == [102]
}

test "a polygon that uses a vertex twice is refused, even if its triangles could be sound" {
  expect Triangles.of(model_of(square, [[1, 3, 2], [0, 1, 2, 3, 1]])) fails :repeated_vertex(1)
}

test "a hole is named as one, even if a polygon has both ends of its edge" {
  expect Triangles.of(model_of(square, [[0, 1, 2, 3], [2, 1, 0]])) fails :hole(_, _)
  expect Triangles.of(model_of(square, [[0, 1, 2, 3], [0, 3, 2]])) fails :hole(_, _)
}

type Small = Int where 0 <= it <= 30

test "joining triangles into polygons never changes the verdict, and no diagonal is blamed" (
  seed: Int,
  size: Small,
  damage: Damage?,
  is_degenerate: Bool,
) {
  var faces = random_sphere(seed, size)
  points = if is_degenerate { degenerate_mesh(seed, size).points } else { mesh_of(faces).points }
  if damage is some(done) { faces = damaged(faces, done, size + 4) }
  is_sound = (Surface.of(mesh_of(faces)).twins.size > 0) catch _ { false }

  polygons = joined(faces, seed)
  made = Triangles.of(model_of(points, polygons)) catch flaw {
    expect not is_sound
    if flaw is :hole(a, b) | :flipped_face(a, b) | :crowded_edge(a, b) {
      expect polygons.any(rim => rim.find(a) is some(at) and rim[(at + 1) % rim.size] == b)
    }

    return
  }

  expect is_sound and made.surface.mesh.face_count() == faces.size
  var rest = made.surface.mesh.corners[..]
  for rim in polygons {
    own = rest[..3 * (rim.size - 2)].map(vertex => Int(vertex))
    expect Set.of(own) == Set.of(rim) and own[..2] == rim[..2]
    rest = rest[own.size..]
  }
}
