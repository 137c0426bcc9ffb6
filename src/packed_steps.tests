import vectors { vec3 }
import ./helpers { mesh_of, random_sphere }
import ./mesh { Mesh }
import ./peel
import ./samples
import ./spiral { Step }
import ./surface { Surface }

fn plain_lines(steps: [Step]) -> List<u8>? {
  corners = spiral.replay(steps) catch _ { return none }
  points = List.filled(steps.size + 3, vec3(0.0, 0.0, 0.0))
  _ = Surface.of(Mesh { points, corners }) catch _ { return none }
  obj.face_lines(corners)
}

fn fast_lines(steps: [Step], faces_at_once: Size) -> List<u8>? {
  packed = peel.pack(steps)
  if steps.is_empty() or packed.size != peel.connectivity_size(steps.size + 1) { return none }
  checked = try PackedSteps.of(packed, steps.size + 1)
  var replay = Replay.new(), lines = List<u8>()
  while not replay.is_done(checked) { lines.append(replay.next_lines(checked, faces_at_once)) }

  lines
}

fn expect_same(steps: [Step], faces_at_once: Size) {
  expect fast_lines(steps, faces_at_once) == plain_lines(steps)
}

test "any list of up to seven steps gives what the plain replay and surface check do" {
  for size in 0..=7 {
    for number in 0..5.pow(size) {
      expect_same(List.filled_by(size, digit => Step.all[number / 5.pow(digit) % 5]), 2)
    }
  }
}

// Tries every way to close loops of these sizes, with so many new vertices. Returns how many of
// them are surfaces.
fn count_surfaces(steps: [Step], loops: [Int], creates: Int) -> Int {
  size = loops.last() else {
    if creates > 0 { return 0 }
    expect_same(steps, 3)
    return Int(fast_lines(steps, 3) is not none)
  }

  others = loops[..loops.size - 1]
  var count = 0
  if creates > 0 {
    count += count_surfaces(steps + [:create], others + [size + 1], creates - 1)
  }

  if size == 3 {
    return count + count_surfaces(steps + [:end], others, creates)
  }

  for step in [Step.left, Step.right] {
    count += count_surfaces(steps + [step], others + [size - 1], creates)
  }

  for left_size in 3..=size - 2 {
    count += count_surfaces(steps + [:split], others + [size - left_size + 1, left_size], creates)
  }

  count
}

test "of all the steps that close up, just the triangulations that Tutte counted are accepted" {
  expect List.filled_by(7, creates => count_surfaces([], [3], creates))
    == [1, 1, 3, 13, 68, 399, 2530]
}

test "a surface's steps give the same faces, and so do those steps with two swapped" (
  seed: Int,
  size: u8,
  at_once: u8,
  swaps: List<(u16, u8)>,
) {
  steps = spiral.record(Surface.of(mesh_of(random_sphere(seed, size)))).steps
  expect_same(steps, Int(at_once) + 1)
  for (at, distance) in swaps.first_items(10) {
    var changed = copy steps
    changed.swap(at % steps.size, (Int(at) + distance % 6) % steps.size)
    expect_same(changed, 7)
  }
}

test "the rim's list stays short" {
  steps = spiral.record(Surface.of(samples.make(:sphere, 20))).steps
  checked = PackedSteps.of(peel.pack(steps), 8000) else panic("it's a surface")
  var replay = Replay.new(), lines = List<u8>()
  while not replay.is_done(checked) { lines.append(replay.next_lines(checked, 10)) }
  expect lines == plain_lines(steps) and replay.rim.size < 500
}
