import vectors { vec3 }
import ./samples

fn proportions(mesh: Mesh) -> Proportions { Proportions.of(mesh) else panic("it has a size") }

test "a file's units don't matter, however extreme" {
  unit = each(5e-324, 1e-200, 25.4, 1e200, F64.max_value())
  plain = samples.make(:tetrahedron, 1)
  scaled = Mesh { ..plain, points: plain.points.map(point => point * unit) }
  expect proportions(scaled).at(50)
    == [vec3(50, 50, 50), vec3(50, 0, 0), vec3(0, 50, 0), vec3(0, 0, 50)]
}

test "a mesh that's all at one place has no proportions" {
  expect Proportions.of(Mesh { points: List.filled(3, vec3(1, 2, 3)), corners: [0, 1, 2] }) is none
}

test "the usual size grows with the detail, and shrinks to fit the paper" {
  expect proportions(samples.make(:cube, 1)).usual_size(180.0) == 100
  expect proportions(samples.make(:cube, 10)).usual_size(180.0) == 175
  expect proportions(samples.make(:cube, 1)).usual_size(101.0) == 70
}

test "a mesh is inside out if its volume is below minus a millionth, wherever and however large" {
  millionths = each(-1e5, -1.01, -0.99, 0.0, 0.99, 1.01, 1e5)
  (unit, offset) = (each(1e-200, 1.0, 1e200), each(0.0, -1e6))
  points: List<Point> = [vec3(0, 0, 0), vec3(1, 0, 0), vec3(0, 1, 0), vec3(0, 0, 6e-6 * millionths)]
  mesh = Mesh {
    points: points.map(point => point.map(x => (x + offset) * unit)),
    corners: [0, 2, 1, 0, 1, 3, 1, 2, 3, 2, 0, 3],
  }

  expect proportions(mesh).is_inside_out() == (millionths < -1.0)
}
