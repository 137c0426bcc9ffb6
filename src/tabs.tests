import vectors { vec2 }
import ./slivers { Span }

// A tab on the first edge of this face points down.
const one_face = Net { spots: [vec2(0, 0), vec2(40, 0), vec2(20, 30)], pieces: [[0]] }
const first_edge = Stretch { span: Span { edge: 0 }, mate: 0, is_visible: true, gap: 0.0 }

// A piece that has used all of the paper from this far below that edge.
fn clear_to(depth: F64) -> Footprint {
  var footprint = Footprint.with_room(2)
  footprint.add([vec2(0.0, -depth), vec2(0, -50), vec2(40, -50), vec2(40.0, -depth)])
  footprint
}

test "a seam gets the deepest tab that fits on either side, and room is kept for it" {
  (rooms, wanted_side, depth) =
    each(([9.0, 9.0], 0, 5.0), ([4.0, 9.0], 1, 5.0), ([4.0, 3.0], 0, 3.5), ([1.0, 2.2], 1, 2.0))
  var footprints = rooms.map(room => clear_to(room))
  (side, shape) = add_tab(one_face, [(first_edge, 0), (first_edge, 1)], edit footprints)
    else panic("there's room")
  tab = tab_at(one_face, first_edge, shape)
  expect side == wanted_side and tab[1].y.is_near(-depth, 1e-9)
  expect not footprints[side].is_clear_of(tab)
}

test "a seam gets no tab if neither side has room" {
  var footprints = [clear_to(1.0), clear_to(1.9)]
  expect add_tab(one_face, [(first_edge, 0), (first_edge, 1)], edit footprints) is none
}
