fn level(spots: [(F64, F64)]) -> Outline { Outline.of(spots.map(((x, y)) => vec3(x, y, 0.0))) }

test "a dart's triangles are graded alike at any size, in any plane and from either side" {
  scale = each(5e-324, 1e-200, 0.1, 1.0, -1.0, 1e200, 2e307)
  (across, up) = (each(vec3(1.0, 0.0, 0.0), vec3(0.0, 1.0, -1.0)), vec3(-1.0, 1.0, 1.0))
  dart: List<(F64, F64)> = [(-1, -3), (0, -2), (1, -3), (0, 3), (-0.5, 0)]
  outline = Outline.of(dart.map(((x, y)) => (across * (2.0 * x) + up * (2.0 * y)) * scale))
  expect outline.grade(0, 1, 2) == :turned_over
  expect outline.grade(1, 2, 3) == :facing
  expect outline.grade(0, 3, 4) == :no_area
}

test "rounding makes no area, but a thin triangle has some, and so does a far one" {
  expect level([(100.1, 0.1), (100.2, 0.4), (100.3, 0.7), (99, 1)]).grade(0, 1, 2) == :no_area
  expect level([(0, 0), (1, -1e-13), (2, 0), (1, 1)]).grade(0, 1, 2) == :facing
  expect level([(0, 0), (1, 1e-13), (2, 0), (1, 1)]).grade(0, 1, 2) == :turned_over
  expect level([(1e15, 0), (1e15 + 1.0, 1), (1e15 + 2.0, 0), (1e15, 5)]).grade(0, 1, 2)
    == :turned_over
}

test "a warped polygon is seen along its normal, and not along an axis" {
  // The normal is (0, -1, 2), and the second corner is that far from the middle of its neighbors.
  outline = Outline.of([vec3(0, 0, 0), vec3(1, -1, 2), vec3(2, 0, 0), vec3(1, 1, 3)])
  expect outline.grade(0, 1, 2) == :edge_on and outline.grade(0, 2, 3) == :facing
}

test "with no normal, only a triangle with no area will do" {
  bow_tie = level([(0.1, 0.1), (0.7, 0.3), (0.7, 0.1), (0.1, 0.3)])
  expect bow_tie.grade(0, 1, 2) == :turned_over and bow_tie.grade(0, 2, 3) == :turned_over
  expect level([(0, 0), (1, 1), (3, 3), (2, 2)]).grade(0, 1, 2) == :no_area
  expect level([(7, 7), (7, 7), (7, 7), (7, 7)]).grade(0, 1, 2) == :no_area
}

fn notched(depth: F64) -> Outline { level([(0, 0), (2, 0), (4, 0), (4, 4), (3, depth), (0, 4)]) }

test "edges are apart, touch or cross" {
  expect notched(1.0).contact() == :apart
  expect notched(0.0).contact() == :touching
  expect notched(-1.0).contact() == :crossing
}

test "triangles that only touch don't overlap, but those of an outline that goes round twice do" {
  twice = level([(0, 0), (1, 0), (1, 1), (0, 1), (0, 0), (1, 0), (1, 1), (0, 1)])
  expect twice.contact() == :touching
  expect not twice.has_overlap([[0, 1, 2], [0, 2, 3], [0, 3, 4]])
  expect twice.has_overlap([[0, 1, 2], [4, 5, 6]]) and twice.has_overlap([[0, 1, 2], [4, 5, 7]])
}

test "bounds are ruled out only if each corner in them makes a triangle that's turned over" (
  spots: [(i8, i8); 5],
) {
  outline = level(spots.map(((x, y)) => (F64(x) / 10.0, F64(y) / 10.0)))
  if outline.is_all_turned_over(0, outline.bounds([1, 2, 3]), 4) {
    expect [1, 2, 3].all(corner => outline.grade(0, corner, 4) == :turned_over)
  }
}

test "bounds are ruled out if they're clear of the line, on its wrong side" {
  outline = notched(1.0)
  expect outline.is_all_turned_over(2, outline.bounds([0, 1]), 5)
  expect not outline.is_all_turned_over(5, outline.bounds([0, 1]), 2)
}
