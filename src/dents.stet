// Finds whether a polygon's outline reaches into an ear. If it does, it has a corner there that
// isn't convex, which is a *dent*.
import ./box_tree { BoxTree }
import ./outline { Outline, Triangle }

pub type Dents =
  | scanned(by_x: List<Int>)                     // These stay, even once they're cut off.
  | in_tree(corners: List<Int>, uncut: BoxTree)  // The tree has a box for each of the corners.

// A larger polygon's dents are kept in a tree. Where an outline meets itself, or nearly does, that
// can give another split, so changing this would change the files that are stored.
const most_corners_scanned = 1000

// `corners` are the dents, in order. `is_cut` says which of all the corners are cut off already.
pub fn Dents.of(take corners: List<Int>, shape: Outline, is_cut: [Bool]) -> Dents {
  if shape.size() <= most_corners_scanned {
    corners.sort_by(corner => shape.spots[corner].x)
    return :scanned(corners)
  }

  corners.retain(corner => not is_cut[corner])
  uncut = BoxTree.of(corners.map(corner => shape.bounds([corner])))
  :in_tree(corners, uncut)
}

pub inline fn Dents.any_inside(self, ear: Triangle, shape: Outline) -> Bool {
  (spots, bounds) = (shape.spots, shape.bounds(ear))
  match self {
    :scanned(by_x) => {
      for dent in by_x[by_x.partition_point(corner => spots[corner].x < bounds.low.x)..] {
        if spots[dent].x > bounds.high.x { break }
        if shape.is_inside(dent, ear) { return true }
      }

      false
    }
    :in_tree(corners, uncut) => uncut.any(
      0,
      box => box.meets(bounds) and not shape.is_all_outside(box, ear),
      at => shape.is_inside(corners[at], ear),
    )
  }
}

// A long ear often runs beside the dents that were cut off before it, so those leave the tree.
pub fn Dents.note_cut(edit self, corner: Int) {
  if edit self is :in_tree(corners, uncut) {
    place = corners.partition_point(dent => dent < corner)
    if corners.get(place) == corner { uncut.remove(place) }
  }
}
