import random

// Cuts off corners in a random order.
fn any_split(seed: Int, size: Int) -> List<Triangle> {
  var rng = random.new(seed), left = List.filled_by(size, corner => corner)
  List.filled_by(size - 2, _ => {
    at = 1 + rng.below(left.size - 2)
    triangle = [left[at - 1], left[at], left[at + 1]]
    _ = left.remove(at)
    triangle
  })
}

// Searches with no block ruled out.
fn search(
  size: Size,
  is_free: fn(Int, Int) -> Bool,
  is_good: fn(Int, Int, Int) -> Bool,
) -> List<Triangle>? {
  find(size, is_free, (_, _, _) => false, is_good)
}

test "the only split is found, and none if it loses a diagonal or a triangle" (
  seed: Int,
  extra: u8,
) {
  size = 4 + Int(extra)
  wanted = any_split(seed, size)
  (diagonals, triangles) = (Set.of(wanted.map(([a, _, c]) => (a, c))), Set.of(wanted))
  expect search(size, (a, c) => diagonals.has((a, c)), (_, _, _) => true)?.sorted()
    == wanted.sorted()
  expect search(size, (a, c) => diagonals.has((a, c)), (a, b, c) => [a, b, c] != wanted[0]) is none
  expect search(size, (_, _) => true, (a, b, c) => triangles.has([a, b, c]))?.sorted()
    == wanted.sorted()
  expect search(
    size,
    (a, c) => (a, c) != (wanted[0][0], wanted[0][2]),
    (a, b, c) => triangles.has([a, b, c]),
  ) is none
}

test "just the hopeless blocks are passed over" (seed: Int, extra: u8) {
  size = 4 + Int(extra)
  wanted = any_split(seed, size)
  hopeful = Set.of(wanted.map(([a, b, c]) => (a, b / block_size, c)))
  found = find(
    size,
    (_, _) => true,
    (a, block, c) => not hopeful.has((a, block, c)),
    (a, b, c) => wanted.has([a, b, c]),
  )
  expect found?.sorted() == wanted.sorted()
  expect find(size, (_, _) => true, (_, _, _) => true, (_, _, _) => true) is none
}
