import vectors { vec3 }

fn level(spots: [(Int, Int)]) -> List<Point> { spots.map(((x, y)) => vec3(F64(x), F64(y), 0.0)) }

fn freely(corners: [Point]) -> Split { Split.of(corners, (_, _) => true) }

const from_first: List<Triangle> = [[0, 1, 2], [0, 2, 3]]
const from_second: List<Triangle> = [[0, 1, 3], [1, 2, 3]]

fn clean(triangles: [Triangle]) -> Split { Split { triangles, is_clean: true } }

test "a quad takes its shorter diagonal, or on a tie the one from its first corner" {
  expect freely(level([(0, -1), (2, 0), (0, 1), (-2, 0)])) == clean(from_first)
  expect freely(level([(2, 0), (0, 1), (-2, 0), (0, -1)])) == clean(from_second)
  expect freely(level([(0, 0), (3, 4), (-5, 10), (-8, 6)])) == clean(from_first)
  expect freely([vec3(2, 0, 1), vec3(0, 1, 0), vec3(-2, 0, 1), vec3(0, -1, 0)])
    == clean(from_second)
}

test "but not if it's outside, leaves a triangle with no area or isn't free" {
  expect freely(level([(-1, 0), (0, 1), (1, 0), (0, 6)])) == clean(from_second)
  expect freely(level([(-1, 0), (0, 0), (1, 0), (0, 6)])) == clean(from_second)
  expect Split.of(level([(0, -1), (2, 0), (0, 1), (-2, 0)]), (a, _) => a == 1) == clean(from_second)
}

test "a triangle with no area is clean, and one that's turned over isn't" {
  expect Split.of(level([(-1, 0), (0, 0), (1, 0), (0, 6)]), (a, _) => a == 0) == clean(from_first)
  expect Split.of(level([(-1, 0), (0, 1), (1, 0), (0, 6)]), (a, _) => a == 0)
    == Split { triangles: from_first, is_clean: false }
}

// Twice the area, which is negative if the corners go clockwise.
fn area_of(spots: [(Int, Int)], triangle: Triangle) -> Int {
  (a, b, c) = (spots[triangle[0]], spots[triangle[1]], spots[triangle[2]])
  (b.0 - a.0) * (c.1 - a.1) - (b.1 - a.1) * (c.0 - a.0)
}

test "a comb, a square with corners along its sides and a keyhole get triangles with area" {
  outline: List<(Int, Int)> = each(
    [
      (0, 0),
      (5, 0),
      (5, 3),
      (4, 3),
      (4, 1),
      (3, 1),
      (3, 3),
      (2, 3),
      (2, 1),
      (1, 1),
      (1, 3),
      (0, 3),
    ],
    [(0, 0), (1, 0), (2, 0), (3, 0), (3, 1), (3, 3), (2, 3), (0, 3), (0, 2), (0, 1)],
    [(0, 0), (3, 0), (3, 3), (0, 3), (0, 0), (1, 1), (1, 2), (2, 2), (2, 1), (1, 1)],
  )
  first = each(0..10)
  spots = outline[first..] + outline[..first]
  made = freely(level(spots))
  expect made.is_clean and made.triangles.size == spots.size - 2
  expect made.triangles.all(triangle => area_of(spots, triangle) > 0)
  expect made.triangles[0][..2] == [0, 1]
}

test "an outline that crosses itself or goes round twice is split, but not cleanly" {
  spots: List<(Int, Int)> = each(
    [(0, 0), (2, 2), (2, 0), (0, 2)],
    [(0, 0), (4, 4), (4, 0), (0, 1)],
    [(0, 5), (-3, -4), (5, 2), (-5, 2), (3, -4)],
    [(0, 0), (1, 0), (1, 1), (0, 1), (0, 0), (1, 0), (1, 1), (0, 1)],

    // A strip that laps over its own start has a split with nothing turned over.
    [(0, 1), (6, 1), (6, 6), (1, 6), (1, 0), (2, 0), (2, 5), (5, 5), (5, 2), (0, 2)],
    [(1, 1), (6, 1), (6, 6), (1, 6), (1, 1), (2, 1), (2, 2), (2, 5), (5, 5), (5, 2), (1, 2)],
  )
  made = freely(level(spots))
  expect not made.is_clean and made.triangles.size == spots.size - 2
}
