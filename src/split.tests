import random
import vectors { vec2, vec3 }
import ./helpers { shared_area, turned }

fn level(spots: [(Int, Int)]) -> List<Point> { spots.map(((x, y)) => vec3(F64(x), F64(y), 0.0)) }

fn freely(corners: [Point]) -> Split { Split.of(corners, (_, _) => true) }

const from_first: List<Triangle> = [[0, 1, 2], [0, 2, 3]]
const from_second: List<Triangle> = [[0, 1, 3], [1, 2, 3]]

fn clean(triangles: [Triangle]) -> Split { Split { triangles, is_clean: true } }

test "a quad takes its shorter diagonal, or on a tie the one from its first corner" {
  expect freely(level([(0, -1), (2, 0), (0, 1), (-2, 0)])) == clean(from_first)
  expect freely(level([(2, 0), (0, 1), (-2, 0), (0, -1)])) == clean(from_second)
  expect freely(level([(0, 0), (3, 4), (-5, 10), (-8, 6)])) == clean(from_first)
  expect freely([vec3(2, 0, 1), vec3(0, 1, 0), vec3(-2, 0, 1), vec3(0, -1, 0)])
    == clean(from_second)
}

test "a quad avoids a diagonal that's outside, leaves a triangle with no area or isn't free" {
  expect freely(level([(-1, 0), (0, 1), (1, 0), (0, 6)])) == clean(from_second)
  expect freely(level([(-1, 0), (0, 0), (1, 0), (0, 6)])) == clean(from_second)
  expect Split.of(level([(0, -1), (2, 0), (0, 1), (-2, 0)]), (a, _) => a == 1) == clean(from_second)
}

test "a triangle with no area is clean, and one that's turned over isn't" {
  expect Split.of(level([(-1, 0), (0, 0), (1, 0), (0, 6)]), (a, _) => a == 0) == clean(from_first)
  expect Split.of(level([(-1, 0), (0, 1), (1, 0), (0, 6)]), (a, _) => a == 0)
    == Split { triangles: from_first, is_clean: false }
}

// Twice the area, which is negative if the corners go clockwise.
fn area_of(spots: [(Int, Int)], triangle: Triangle) -> Int {
  (a, b, c) = (spots[triangle[0]], spots[triangle[1]], spots[triangle[2]])
  (b.0 - a.0) * (c.1 - a.1) - (b.1 - a.1) * (c.0 - a.0)
}

test "a comb, a square with corners along its sides and a keyhole get triangles with area" {
  outline: List<(Int, Int)> = each(
    [
      (0, 0),
      (5, 0),
      (5, 3),
      (4, 3),
      (4, 1),
      (3, 1),
      (3, 3),
      (2, 3),
      (2, 1),
      (1, 1),
      (1, 3),
      (0, 3),
    ],
    [(0, 0), (1, 0), (2, 0), (3, 0), (3, 1), (3, 3), (2, 3), (0, 3), (0, 2), (0, 1)],
    [(0, 0), (3, 0), (3, 3), (0, 3), (0, 0), (1, 1), (1, 2), (2, 2), (2, 1), (1, 1)],
  )
  first = each(0..10)
  spots = outline[first..] + outline[..first]
  made = freely(level(spots))
  expect made.is_clean and made.triangles.size == spots.size - 2
  expect made.triangles.all(triangle => area_of(spots, triangle) > 0)
  expect made.triangles[0][..2] == [0, 1]
}

test "an outline that crosses itself or goes round twice is split, but not cleanly" {
  spots: List<(Int, Int)> = each(
    [(0, 0), (2, 2), (2, 0), (0, 2)],
    [(0, 0), (4, 4), (4, 0), (0, 1)],
    [(0, 5), (-3, -4), (5, 2), (-5, 2), (3, -4)],
    [(0, 0), (1, 0), (1, 1), (0, 1), (0, 0), (1, 0), (1, 1), (0, 1)],

    // A strip that laps over its own start has a split with nothing turned over.
    [(0, 1), (6, 1), (6, 6), (1, 6), (1, 0), (2, 0), (2, 5), (5, 5), (5, 2), (0, 2)],
    [(1, 1), (6, 1), (6, 6), (1, 6), (1, 1), (2, 1), (2, 2), (2, 5), (5, 5), (5, 2), (1, 2)],
  )
  made = freely(level(spots))
  expect not made.is_clean and made.triangles.size == spots.size - 2
}

// Every way to split the corners from `from` to `to`.
fn all_splits(from: Int, to: Int) -> List<List<Triangle>> {
  if from + 1 == to { return [[]] }
  var splits = List<List<Triangle>>()
  for tip in from + 1..to {
    for left in all_splits(from, tip) {
      for right in all_splits(tip, to) { splits.push(left + right + [[from, tip, to]]) }
    }
  }

  splits
}

// Whether no two edges meet, apart from neighbors at their shared corner.
fn is_simple(spots: [(Int, Int)]) -> Bool {
  for a in 0..spots.size {
    for c in 0..spots.size {
      (b, d) = ((a + 1) % spots.size, (c + 1) % spots.size)
      is_between = min(spots[a], spots[b]) <= spots[c] <= max(spots[a], spots[b])
      if c != a and c != b and is_between and area_of(spots, [a, b, c]) == 0 { return false }
      if area_of(spots, [a, b, c]) * area_of(spots, [a, b, d]) < 0
          and area_of(spots, [c, d, a]) * area_of(spots, [c, d, b]) < 0 {
        return false
      }
    }
  }

  true
}

// Corners on a small grid, so that many are in line. They go counterclockwise on the whole.
fn any_outline(edit rng: random.Rng, may_meet_itself: Bool) -> List<(Int, Int)> {
  var spots: List<(Int, Int)> = [(1, 1), (3, 1), (2, 3)]
  size = 4 + rng.below(5)
  while spots.size < size {
    at = rng.below(spots.size + 1)
    spots.insert(at, (rng.below(5), rng.below(5)))
    if not may_meet_itself and not is_simple(spots) { _ = spots.remove(at) }
  }

  if List.filled_by(size - 1, a => area_of(spots, [0, a, a + 1])).sum() < 0 { spots.reverse() }
  spots
}

fn sides_of(triangles: [Triangle]) -> List<(Int, Int)> {
  triangles.flat_map(([a, b, c]) => [(a, b), (b, c), (a, c)].list())
}

fn least_sign(spots: [(Int, Int)], triangles: [Triangle]) -> Int {
  triangles.map(triangle => area_of(spots, triangle).sign()).min() else panic("there are some")
}

test "a flat polygon gets as good a split as any with free diagonals" (
  seed: Int,
  may_meet_itself: Bool,
  tilt: (i8, i8),
) {
  var rng = random.new(seed)
  for _ in 0..20 {
    spots = any_outline(edit rng, may_meet_itself)
    splits = all_splits(0, spots.size - 1)
    taken = sides_of(splits[rng.below(splits.size)])
      .filter(_ => rng.below(3) == 0)
      .filter(((a, b)) => 1 < b - a < spots.size - 1)
    allowed = splits.filter(each => not sides_of(each).any(side => taken.has(side)))
    corners = spots.map(((x, y)) => vec3(F64(y), F64(x), F64(x * tilt.0 + y * tilt.1)) / 10.0)

    made = Split.of(corners, (a, b) => not taken.has((min(a, b), max(a, b))))
    triangles = made.triangles.map(each => turned(each, each.find_min_by(a => a) else 0)).sorted()
    expect allowed.any(each => each.sorted() == triangles)

    best = allowed.map(each => least_sign(spots, each)).max() else panic("one is allowed")
    if is_simple(spots) { expect made.is_clean == (best >= 0) }
    if not made.is_clean { continue }
    expect least_sign(spots, triangles) == best and best >= 0

    flat = triangles.map(each => each.map(a => vec2(F64(spots[a].0), F64(spots[a].1))))
    for at, one in flat {
      expect flat[..at].all(other => shared_area(one, other) < 1e-9)
    }
  }
}

test "corners that are repeated in place cost a triangle each, and the rest have area" (seed: Int) {
  var rng = random.new(seed)
  distinct = any_outline(edit rng, may_meet_itself: false)
  spots = distinct.flat_map(spot => List.filled(1 + rng.below(3), spot))
  made = freely(level(spots))
  expect made.is_clean and least_sign(spots, made.triangles) >= 0
  expect made.triangles.count(each => area_of(spots, each) > 0) == distinct.size - 2
}

type Positive = Int where 1 <= it <= 100

test "an outline of over 1,000 corners is covered exactly, however it's turned" (
  seed: Int,
  cosine: i8,
  sine: Positive,
) {
  var rng = random.new(seed), strip = List<(Int, Int)>()

  // Its sides wander, so they have long dents, and many corners in line.
  var height = 0
  for x in 0..1100 {
    height += rng.below(3) - 1
    strip.insert(0, (x, height + 1 + rng.below(3)))
    strip.push((x, height))
  }

  spots = strip.map(((x, y)) => (x * cosine - y * sine, x * sine + y * cosine))
  made = freely(level(spots))
  expect made.is_clean and made.triangles.size == spots.size - 2
  expect least_sign(spots, made.triangles) == 1
  expect made.triangles.sum(each => area_of(spots, each))
    == List.filled_by(spots.size - 1, a => area_of(spots, [0, a, a + 1])).sum()
}
