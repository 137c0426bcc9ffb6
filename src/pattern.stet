// Works out a whole pattern: its scale, its pieces, their seams and the pages that they go on.
import vectors { vec2 }
import ./flat { Spot }
import ./pages { Pages, Placement }
import ./peel { Peel }
import ./scale { Millimeters, Proportions }
import ./seams { Seam }
import ./strips { Net }

pub table Paper | width: F64 | height: F64 {
  a4            | 210.0      | 297.0
  a3            | 297.0      | 420.0
  letter        | 215.9      | 279.4
}

// Most printers can't reach the edge of the paper.
pub const margin = 10.0
const footer_height = 8.0

pub data Pattern {
  paper: Paper,
  size: Millimeters,
  net: Net,
  seams: List<Seam>,            // One for each edge.
  placements: List<Placement>,  // One for each piece, measured from the corner of the paper.
  page_count: Size,
}

pub type Refusal = no_size | too_large(size_that_fits: Millimeters)

pub Refusal is Shown {
  fn text(self) -> Text {
    match self {
      :no_size => "all of the mesh's vertices are at the same place"
      :too_large(size) =>
        "at that size a face is too large for the page, but at {size} mm all would fit"
    }
  }
}

// Chooses a size if none is asked for.
pub fn make(peel: Peel, paper: Paper, asked_size: Millimeters?) -> Pattern fails Refusal {
  area_corner: Spot = vec2(margin, margin + footer_height)
  area = vec2(paper.width - margin, paper.height - margin) - area_corner

  // Tabs are added later, and may stick out on every side.
  room = pages.largest_piece(area) - vec2(2.0, 2.0) * seams.max_tab_depth

  proportions = Proportions.of(peel.surface.mesh) else fail :no_size
  size = asked_size else proportions.usual_size(room.x)
  points = proportions.at(size)
  net = strips.unfold(peel, points, room) catch _ {
    fail :too_large(proportions.size_within(room.x))
  }

  planned = seams.plan(peel.surface, points, net)
  var sheets = Pages.new(area), placements = List<Placement>()
  for faces in net.pieces {
    placement = sheets.add(seams.polygons_of(faces, net, planned))
    placements.push(Placement { ..placement, offset: placement.offset + area_corner })
  }

  Pattern { paper, size, net, seams: planned, placements, page_count: sheets.count() }
}
