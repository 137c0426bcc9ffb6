import vectors { vec3 }
import ./helpers { degenerate_mesh, mesh_of, point_on, ridge_with_fan }
import ./mesh { Mesh }

fn bands_from(mesh: Mesh, edge: u32) -> List<Band> {
  surface = Surface.of(mesh)
  Slivers.of(Solid { surface, points: mesh.points }).follow(Span { edge }, _ => {})
}

test "a face is a sliver if it's under 0.05 mm wide, however long it is" {
  (length, lean) = (each(1.0, 250.0), each(0.0, 0.3, 1.0))
  width = each(0.0, 0.0499, 0.0502)
  expect is_sliver(vec3(0, 0, 0), vec3(length, 0, 0), vec3(lean * length, 0, width))
    == (width < 0.05)
}

test "an edge is shared out between the two faces beyond a sliver" {
  var mesh = mesh_of([[1, 0, 2], [0, 4, 3], [4, 1, 3], [0, 1, 4], [1, 2, 3], [2, 0, 3]])
  mesh.points = [vec3(0, 0, 0), vec3(8, 0, 0), vec3(0, 8, 0), vec3(0, 0, 8), vec3(2, 0, 0.03125)]
  expect bands_from(mesh, 0) == [
    Band { start: Span { edge: 0, to: 0.75 }, end: Span { edge: 10 }, to_width: 0.03125, count: 1 },
    Band {
      start: Span { edge: 0, from: 0.75 },
      end: Span { edge: 11 },
      from_width: 0.03125,
      count: 1,
    },
  ]
}

test "slivers are crossed unless they add up to 0.05 mm, or there are 1,000" {
  (count, width) = each((1, 0.049), (7, 0.049), (2, 0.051), (7, 0.051), (999, 0.0), (1000, 0.0))
  long_bands = bands_from(ridge_with_fan(count, width), 0)
    .filter(band => band.start.to - band.start.from > 0.5)
  expect long_bands.map(band => band.count)
    == if width < 0.05 and count < 1000 { [count].list() } else { [] }
}

type Small = Int where 0 <= it <= 40

test "slivers with no width lead every point of an edge to the same place on another" (
  seed: Int,
  size: Small,
) {
  mesh = degenerate_mesh(seed, size)
  surface = Surface.of(mesh)
  slivers = Slivers.of(Solid { surface, points: mesh.points })
  for edge in 0..u32(mesh.corners.size) {
    if slivers.has_edge(edge) { continue }

    var covered = 0.0
    for band in slivers.follow(Span { edge }, _ => {}) {
      expect band.start.from == covered and not slivers.has_edge(surface.twins[band.end.edge])
      covered = band.start.to
      for share in [0.0, 1.0] {
        start = point_on(mesh, Span { ..band.start, edge }, share)
        expect (point_on(mesh, band.end, share) - start).length() < 1e-9
      }
    }

    expect covered == 1.0
  }
}
