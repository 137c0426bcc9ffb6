import random
import vectors { vec3 }
import ./helpers { mesh_of, peeled, thin_hull }
import ./mesh { Mesh }
import ./samples
import ./stretches { Stretches }
import ./surface { Surface }

fn spans_and_bends(mesh: Mesh) -> List<(Span, Bend)> {
  (surface, points) = (Surface.of(mesh), mesh.points.map(point => point * 100.0))
  solid = Solid { surface, points }
  stretches = Stretches.of(solid).all
  creases = creases_of(solid, stretches)
  List.filled_by(creases.size, index => (stretches[index].span, creases[index].bend))
}

fn bends_in(mesh: Mesh) -> List<Bend> { spans_and_bends(mesh).map(((_, bend)) => bend) }

test "an edge is level just up to the least bend, either way" {
  angle = each(0.0, 0.0019, 0.0021, 0.0039, 0.0041, 1.5, 3.14) * each(1.0, -1.0)
  var mesh = mesh_of([[0, 1, 2], [1, 0, 3], [2, 1, 3], [0, 2, 3]])
  mesh.points = [vec3(0, 0, 0), vec3(1, 0, 0), vec3(0, 1, 0), vec3(0, -angle.cos(), -angle.sin())]
  expected: Bend = if angle.abs() < 0.002 {
    :level
  } else if angle > 0.0 {
    :mountain
  } else {
    :valley
  }

  expect bends_in(mesh)[0] == expected
}

test "a ridge is sharp if it bends by more than 80 degrees, and so is a fin, but no valley is" {
  degrees = F64(each(0.0, 79.9, 80.1, 179.0, 180.0, -79.9, -80.1, -179.0))
  (sine, cosine) = (degrees.to_radians().sin(), degrees.to_radians().cos())
  var mesh = mesh_of([[0, 1, 2], [1, 0, 3], [2, 1, 3], [0, 2, 3]])
  mesh.points = [vec3(0, 0, 0), vec3(9, 0, 0), vec3(0, 9, 0), vec3(0, -cosine, -sine)]
  surface = Surface.of(mesh)
  solid = Solid { surface, points: mesh.points }
  expect creases_of(solid, Stretches.of(solid).all)[0].sharpness
    == if degrees > 80.0 { :sharp } else { :gentle }
}

fn turned_at_random(mesh: Mesh, seed: Int) -> Mesh {
  var rng = random.new(seed), points = copy mesh.points
  for _ in 0..3 {
    angle = tau * rng.float()
    (sine, cosine) = (angle.sin(), angle.cos())
    for edit p in points {
      p = vec3(p.z, p.x * cosine - p.y * sine, p.x * sine + p.y * cosine)
    }
  }

  Mesh { ..mesh, points }
}

// Also rounds it to six places, as a modelling program would.
fn tilted(mesh: Mesh, seed: Int) -> Mesh {
  points = turned_at_random(mesh, seed).points
  Mesh { ..mesh, points: points.map(point => point.map(x => x.round_to(6))) }
}

test "a convex shape has no valley, however flat it's pressed and however it's turned" (seed: Int) {
  var mesh = samples.make(each(:tetrahedron, :sphere), 1)
  share = each(1.0, 1e-2, 1e-4, 1e-6, 0.0)
  for edit point in mesh.points { point.z *= share }
  bends = bends_in(tilted(mesh, seed))
  expect bends.has(:mountain) and not bends.has(:valley)
}

test "a hull that's thin enough to have slivers or crowds for sides has no valley" (seed: Int) {
  var rng = random.new(seed)
  for _ in 0..30 {
    (width, thickness) = (F64(0.0005).pow(rng.float()), 0.002 * F64(0.01).pow(rng.float()))
    hull = thin_hull(edit rng, width, thickness)
    expect not bends_in(turned_at_random(hull, seed)).has(:valley)
  }
}

// A blade that's 100 mm long and 0.04 mm thick at its back. Its top is `top_width` wide, and slopes
// to `least_thickness` there. Its bottom is flat.
fn blade(top_width: F64, least_thickness: F64, bottom_width: F64) -> Mesh {
  section = [(0.0, 0.0), (bottom_width, 0.0), (top_width, least_thickness), (0.0, 0.04)]
  var mesh = mesh_of([[0, 2, 6], [2, 4, 6], [1, 7, 3], [3, 7, 5]])
  mesh.points = section.flat_map(
    ((y, z)) => [vec3(1, y / 100.0, z / 100.0), vec3(0, y / 100.0, z / 100.0)].list()
  )
  for corner in 0..8 by 2 {
    mesh.add_face(corner, corner + 1, (corner + 3) % 8)
    mesh.add_face(corner, (corner + 3) % 8, (corner + 2) % 8)
  }

  mesh
}

test "a blunt edge is a mountain, and a slot's end a valley, even if its sides close in" (
  seed: Int,
) {
  (top_width, least_thickness) = (each(0.1, 1.0, 9.0), each(0.001, 0.02, 0.06))
  (is_slot, bottom_width) = (each(false, true), each(10.0, 90.0))
  var mesh = blade(top_width, least_thickness, bottom_width)
  if is_slot { mesh = peeled(mesh).turned().surface.mesh }

  along_back = spans_and_bends(tilted(mesh, seed)).filter(((span, _)) => {
    (from, to) = (mesh.points[mesh.corners[span.edge]], mesh.points[mesh.corners[next(span.edge)]])
    from.y == 0.0 and to.y == 0.0 and from.x != to.x
  })

  expect along_back.size >= 2
  expect along_back.all(((_, bend)) => bend == if is_slot { :valley } else { :mountain })
}

test "a ridge is still a mountain if a face with no area lies along it" {
  var mesh = mesh_of([[0, 1, 4], [0, 4, 2], [4, 1, 2], [0, 3, 1], [1, 3, 2], [2, 3, 0]])
  mesh.points = [vec3(1, 1, 1), vec3(1, -1, -1), vec3(-1, 1, -1), vec3(-1, -1, 1), vec3(1, 0, 0)]

  // Each half of the ridge has two sides.
  along_ridge = spans_and_bends(mesh).filter(((span, _)) => span.edge is 3 | 6 | 11)
  expect along_ridge.map(((_, bend)) => bend) == [:mountain, :mountain, :mountain, :mountain]
}

data Sliver { edge: u8, tenths: Int where 0 <= it <= 10 }

test "faces with no area change no fold, wherever they're put" (seed: Int, slivers: [Sliver; 12]) {
  var mesh = samples.make(each(:tetrahedron, :cube, :star), 1), expected = bends_in(mesh)

  // Each cuts a face in two, at a point on one of its edges, and closes the gap with a third face.
  for sliver in slivers {
    edge = u32(sliver.edge % mesh.corners.size)
    (a, b, c) = (mesh.corners[edge], mesh.corners[next(edge)], mesh.corners[previous(edge)])
    point = mesh.points[a].mix(mesh.points[b], F64(sliver.tenths) / 10.0)

    // Rounding really does tilt a face that's merely thin, so its folds couldn't be foretold.
    areas = [a, b].map(end => (mesh.points[end] - point).cross(mesh.points[c] - point).length())
    if areas.any(area => 1e-12 < area < 0.02) { continue }

    middle = mesh.points.size
    mesh.points.push(point)
    mesh.corners[next(edge)] = u32(middle)
    mesh.add_face(middle, b, c)
    mesh.add_face(a, b, middle)

    // The new edge across the face is level, unless it lies along an old one.
    (first, second, third) = (expected[edge], expected[next(edge)], expected[previous(edge)])
    across: Bend = if lies_along(mesh, middle, a, c) {
      third
    } else if lies_along(mesh, middle, b, c) {
      second
    } else {
      :level
    }

    expected[next(edge)] = across
    expected.extend([first, second, across, first, first, first])
  }

  for (span, bend) in spans_and_bends(tilted(mesh, seed)) { expect bend == expected[span.edge] }
}

fn lies_along(mesh: Mesh, vertex: Int, from: Int, to: Int) -> Bool {
  edge = mesh.points[to] - mesh.points[from]
  edge.length() > 1e-9 and edge.cross(mesh.points[vertex] - mesh.points[from]).length() < 1e-12
}
