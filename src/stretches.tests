import random
import vectors { vec3 }
import ./helpers {
  cone, degenerate_mesh, is_sliver_at, mesh_of, point_on, random_sphere, ridge_with_fan,
}
import ./mesh { Mesh }
import ./surface { Surface }

fn length_of(mesh: Mesh, span: Span) -> F64 {
  (point_on(mesh, span, 1.0) - point_on(mesh, span, 0.0)).length()
}

// Checks that mates lie together in the mesh, and that they cover each wider face's edges once.
fn checked_stretches(mesh: Mesh) -> List<Stretch> {
  surface = Surface.of(mesh)
  found = Stretches.of(Solid { surface, points: mesh.points })
  all = found.all
  for face in 0..mesh.face_count() {
    expect found.around(face).list()
      == List.filled_by(all.size, at => u32(at)).filter(at => all[at].span.edge / 3 == face)
  }

  for index, stretch in all {
    (span, mate) = (stretch.span, all[stretch.mate])
    expect mate.mate == index and stretch.mate != index and stretch.gap < 0.05
    expect (point_on(mesh, span, 0.0) - point_on(mesh, mate.span, 1.0)).length()
      <= stretch.gap + 1e-9
  }

  for edge in 0..u32(mesh.corners.size) {
    spans = all.map(stretch => stretch.span).filter(span => span.edge == edge)
    var from = 0.0
    for span in spans.sorted_by(span => span.from) + [Span { edge, from: 1.0 }] {
      left_out = length_of(mesh, Span { edge, from, to: span.from })
      expect from <= span.from or left_out < 1e-9
      expect left_out < 0.05 or is_sliver_at(mesh, edge / 3)
      from = span.to
    }
  }

  all
}

fn are_whole_edges(stretches: [Stretch], mesh: Mesh) -> Bool {
  surface = Surface.of(mesh)
  stretches == List.filled_by(surface.twins.size, edge => {
    Stretch {
      span: Span { edge: u32(edge) },
      mate: surface.twins[edge],
      is_visible: true,
      gap: 0.0,
    }
  })
}

type Small = Int where 0 <= it <= 40

test "with no slivers, faces meet along their edges" (seed: Int, size: Small) {
  var mesh = mesh_of(random_sphere(seed, size))
  for edit point in mesh.points { point *= 1e6 }
  expect are_whole_edges(checked_stretches(mesh), mesh)
}

test "faces with no area have no stretches, however they adjoin" (seed: Int, size: Small) {
  mesh = degenerate_mesh(seed, size)
  for stretch in checked_stretches(mesh) {
    expect not is_sliver_at(mesh, stretch.span.edge / 3) and stretch.needs_number()
  }
}

test "if faces with no area are shaken, a long stretch is still between wider faces" (
  seed: Int,
  size: Small,
) {
  var mesh = degenerate_mesh(seed, size), rng = random.new(seed)
  reach = each(1e-12, 1e-4)
  for edit point in mesh.points {
    point = point * 100.0 + vec3(rng.float(), rng.float(), rng.float()) * reach
  }

  expect checked_stretches(mesh).all(stretch => not is_sliver_at(mesh, stretch.span.edge / 3))
}

test "mates lie together even if some slivers add up to a crowd" (seed: Int, size: Small) {
  var mesh = degenerate_mesh(seed, size), rng = random.new(seed)
  reach = each(0.01, 0.04)
  for edit point in mesh.points {
    point = point * 100.0 + vec3(rng.float(), rng.float(), rng.float()) * reach
  }

  _ = checked_stretches(mesh)
}

test "two faces share one stretch, however many vertices are among the slivers between them" {
  var mesh = ridge_with_fan(1, 0.0)

  // This cuts the sliver between the faces 0 and 3 into three.
  middle = mesh.points.size
  mesh.points.push(vec3(20, 0, 0))
  mesh.corners[5] = u32(middle)
  mesh.add_face(3, 4, middle)
  mesh.add_face(4, 0, middle)
  expect checked_stretches(mesh).size == 12
}

test "a fan is a crowd if it adds up to 0.05 mm, or has 1,000 slivers" {
  (count, width) = each((7, 0.049), (2, 0.051), (7, 0.051), (999, 0.0), (1000, 0.0))
  mesh = ridge_with_fan(count, width)
  long = checked_stretches(mesh).filter(stretch => length_of(mesh, stretch.span) > 1.0)
  expect long.size == if width < 0.05 and count < 1000 { 12 } else { 12 + 2 * 2 * count }
}

test "the slivers of a finely divided cone meet along their edges" {
  mesh = cone(each(20, 300), each(0.01, 0.03))
  expect are_whole_edges(checked_stretches(mesh), mesh)
}
