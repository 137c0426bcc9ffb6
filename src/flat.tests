import ./helpers { area_of, shared_area }

// On so small a grid, triangles often share an edge or a corner.
type OnGrid = Int where 0 <= it <= 4

fn triangle(corners: [(OnGrid, OnGrid); 3]) -> List<Spot> {
  spots: List<Spot> = corners.map(((x, y)) => vec2(F64(x), F64(y)))
  if area_of(spots) < 0.0 { spots.reversed() } else { spots }
}

test "triangles overlap just when they share some area" (
  first: [(OnGrid, OnGrid); 3],
  others: List<[(OnGrid, OnGrid); 3]>,
  turn: Turn,
) {
  a = triangle(first).map(spot => turned(spot, turn))
  var footprint = Footprint.with_room(0)
  footprint.add(quad_of(a))
  for other in others {
    b = triangle(other).map(spot => turned(spot, turn))
    if area_of(a) < 0.1 or area_of(b) < 0.1 { continue }
    expect overlaps(a, b) == (shared_area(a, b) > 1e-9)
    expect footprint.is_clear_of(quad_of(b)) == not overlaps(a, b)
  }
}

test "a footprint agrees with the plain test, even within a hair of touching" (
  triangles: List<([(OnGrid, OnGrid); 3], i8, i8)>,
  turn: Turn,
) {
  var footprint = Footprint.with_room(0), laid = List<List<Spot>>()
  for index, (corners, x, y) in triangles {
    nudge: Spot = vec2(F64(x % 30), F64(y % 30)) * (hair / 20.0) + vec2(F64(index % 5 * 3), 0)
    spots = triangle(corners).map(spot => turned(spot + nudge, turn))
    expect footprint.is_clear_of(quad_of(spots))
      == not laid.any(other => do_boxes_meet(spots, other) and overlaps(spots, other))
    footprint.add(quad_of(spots))
    laid.push(spots)
  }
}

fn do_boxes_meet(a: [Spot], b: [Spot]) -> Bool {
  axes: List<Spot> = [vec2(1, 0), vec2(0, 1)]
  axes.all(axis => shadow(a, axis).0 < shadow(b, axis).1 and shadow(b, axis).0 < shadow(a, axis).1)
}

test "a triangle with no area overlaps what it crosses, and not what it lies beside" {
  solid = triangle([(0, 0), (4, 0), (0, 4)])
  expect overlaps(solid, triangle([(0, 0), (1, 1), (4, 4)]))
  expect overlaps(solid, triangle([(1, 1), (1, 1), (1, 1)]))
  expect not overlaps(solid, triangle([(0, 0), (2, 0), (4, 0)]))
}

test "turning keeps a shape's area, and doesn't mirror it" {
  turn = each(0..turn_count)
  expect area_of(triangle([(1, 0), (4, 0), (1, 4)]).map(s => turned(s, turn))).is_near(6.0, 1e-9)
}

test "a piece fits if it can lie along the page" {
  room: Spot = vec2(100, 200)
  var start = Reach.of(vec2(500, 500))
  expect start.fits_with(vec2(699, 500), room)
  expect not start.fits_with(vec2(715, 500), room)  // It would only fit on a slant.
  expect not start.fits_with(vec2(725, 500), room)
  start.include(vec2(650, 500))
  expect not start.fits_with(vec2(575, 630), room)
}
