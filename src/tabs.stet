// Shapes a tab, and finds room for it on the paper. Where it would cross a sharp ridge of the
// model, trimming.stet cuts it back as it's drawn.
import ./flat { Footprint, Spot, lesser }
import ./stretches { Stretch }
import ./strips { Net }

// A flap outside a cut edge, which is glued behind the matching one. It goes counterclockwise.
pub type Tab = [Spot; 4]

// A seam has only its tab's shape, which keeps it small. `tab_at` gives the corners.
// It *stands off* if it starts just beyond any slivers that are joined to its face.
pub data TabShape { outline: u8 where it < tab_outlines.size, stands_off: Bool }

pub const max_tab_depth = 5.0
const min_tab_depth = 1.0

// Each is a share of the full depth, and how far each end slopes in for each unit of depth.
const tab_outlines: List<(F64, F64, F64)> = [
  (1.0, 1.0, 1.0),
  (0.7, 1.0, 3.0),
  (0.7, 3.0, 1.0),
  (0.5, 2.5, 2.5),
  (0.4, 0.5, 7.0),
  (0.4, 7.0, 0.5),
]

// Puts the best tab that there's room for on one of two stretches, each of which is given with its
// piece, and says which. Returns none if there's no room, as in a narrow slit.
pub fn add_tab(
  net: Net,
  sides: [(Stretch, Int)],
  edit footprints: [Footprint],
) -> (Int, TabShape)? {
  for stands_off in [false, true] {
    if stands_off and sides[0].0.gap == 0.0 { break }
    for outline in 0..tab_outlines.size {
      shape = TabShape { outline: u8(outline), stands_off }
      for side, (stretch, piece) in sides {
        (tab, depth) = tab_and_depth(net, stretch, shape)
        if depth >= min_tab_depth and footprints[piece].is_clear_of(tab) {
          footprints[piece].add(tab)
          return (side, shape)
        }
      }
    }
  }

  none
}

// The whole tab, as room is kept for it.
pub fn tab_at(net: Net, stretch: Stretch, shape: TabShape) -> Tab {
  tab_and_depth(net, stretch, shape).0
}

fn tab_and_depth(net: Net, stretch: Stretch, shape: TabShape) -> (Tab, F64) {
  (share, from_slope, to_slope) = tab_outlines[shape.outline]
  line = net.line_of(stretch.span)
  length = (line.to - line.from).length()
  along = (line.to - line.from) / length
  offset = if shape.stands_off { stretch.gap } else { 0.0 }
  (from, to) =
    (line.from - along.perpendicular() * offset, line.to - along.perpendicular() * offset)
  depth = share * lesser(max_tab_depth - offset, length / 3.5)
  out = along.perpendicular() * -depth
  tab = [from, from + out + along * (from_slope * depth), to + out - along * (to_slope * depth), to]
  (tab, depth)
}
