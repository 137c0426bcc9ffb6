import ./surface { Surface }

// This is positive if the faces face outward.
fn volume(mesh: Mesh) -> F64 {
  var total = 0.0
  for face in mesh.corners.chunks(3) {
    total += mesh.points[face[0]].dot(mesh.points[face[1]].cross(mesh.points[face[2]])) / 6.0
  }

  total
}

test "every shape faces outward, and only the torus is refused" {
  shape = each(Shape.all)
  mesh = make(shape, each(1, 2, 5))
  expect volume(mesh) > 0.5
  if shape == :torus { expect Surface.of(mesh) fails :handles(1) } else { _ = Surface.of(mesh) }
}

test "detail adds faces, and leaves the shape alone" {
  expect make(:sphere, 7).face_count() == 20 * 49
  expect volume(make(:sphere, 20)).is_near(2.0 * tau / 3.0, 0.01)
  expect volume(make(:cube, 4)).is_near(1.0, 1e-9)
}
