type Place = Int where 0 <= it <= 9

fn boxes_of(corners: [(Place, Place, Place, Place)]) -> List<Bounds> {
  corners.map(((x, y, width, height)) => {
    Bounds { low: vec2(F64(x), F64(y)), high: vec2(F64(x + width / 3), F64(y + height / 3)) }
  })
}

fn share_a_point(one: Bounds, other: Bounds) -> Bool {
  overlap = one.high.min(other.high) - one.low.max(other.low)
  overlap.x >= 0.0 and overlap.y >= 0.0
}

test "each two boxes that meet are tried once" (corners: List<(Place, Place, Place, Place)>) {
  boxes = boxes_of(corners)
  var tried = List<(Int, Int)>(), expected = List<(Int, Int)>()
  expect not any_pair_meeting(boxes, (first, second) => {
    tried.push((first, second))
    false
  })

  for first in 0..boxes.size {
    for second in first + 1..boxes.size {
      if share_a_point(boxes[first], boxes[second]) { expected.push((first, second)) }
    }
  }

  expect tried == expected
  expect any_pair_meeting(boxes, (_, _) => true) == not expected.is_empty()
}

test "a search finds just the near boxes that haven't been removed" (
  corners: List<(Place, Place, Place, Place)>,
  around: (Place, Place, Place, Place),
  removed: List<Place>,
) {
  (boxes, wanted) = (boxes_of(corners), boxes_of([around])[0])
  var tree = BoxTree.of(boxes), found = List<Int>()
  for index in removed.filter(index => index < boxes.size) { tree.remove(index) }
  _ = tree.any(
    0,
    box => box.meets(wanted),
    index => {
      found.push(index)
      false
    },
  )

  expect found == List.filled_by(boxes.size, index => index).filter(index => {
    share_a_point(boxes[index], wanted) and not removed.any(other => other == index)
  })
}
