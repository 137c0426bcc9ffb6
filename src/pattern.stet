// Works out a whole pattern: its scale, its pieces, their seams and the pages that they go on.
import parallel
import vectors { vec2 }
import ./creases { creases_of }
import ./flat { Spot }
import ./pages { Pages, Placement, Shape }
import ./peel { Peel }
import ./scale { Millimeters, Proportions }
import ./seams { Seam }
import ./solid { Solid }
import ./stretches { Stretches }
import ./strips { Net }
import ./tabs { max_tab_depth }

pub table Paper | width: F64 | height: F64 {
  a4            | 210.0      | 297.0
  a3            | 297.0      | 420.0
  letter        | 215.9      | 279.4
}

// Most printers can't reach the edge of the paper.
pub const margin = 10.0
const footer_height = 8.0

pub data Pattern {
  paper: Paper,
  size: Millimeters,
  was_inside_out: Bool,  // If so, this is the pattern of the mesh with its faces turned.
  net: Net,
  stretches: Stretches,
  seams: List<Seam>,            // One for each stretch.
  placements: List<Placement>,  // One for each piece, measured from the corner of the paper.
  page_count: Size,
}

pub type Refusal = no_size | too_thin | too_large(size_that_fits: Millimeters)

pub Refusal is Shown {
  fn text(self) -> Text {
    match self {
      :no_size => "all of the mesh's vertices are at the same place"
      :too_thin => "the model is too thin to cut out at this size"
      :too_large(size) =>
        "at that size a face is too large for the page, but at {size} mm all would fit"
    }
  }
}

const pieces_at_once = 12

// Chooses a size if none is asked for.
pub fn make(take peel: Peel, paper: Paper, asked_size: Millimeters?) -> Pattern fails Refusal {
  area_corner: Spot = vec2(margin, margin + footer_height)
  area = vec2(paper.width - margin, paper.height - margin) - area_corner

  // Tabs are added later, and may stick out on every side.
  room = pages.largest_piece(area) - vec2(2.0, 2.0) * max_tab_depth

  proportions = Proportions.of(peel.surface.mesh) else fail :no_size
  was_inside_out = proportions.is_inside_out()
  if was_inside_out { peel = peel.turned() }

  size = asked_size else proportions.usual_size(room.x)
  points = proportions.at(size)
  (net, (stretches, creases)) = parallel.both_complete(
    () => strips.unfold(peel, points, room),
    () => {
      solid = Solid { surface: peel.surface, points }
      found = Stretches.of(solid)
      found_creases = creases_of(solid, found.all)
      (found, found_creases)
    },
  ) catch _ {
    fail :too_large(proportions.size_within(room.x))
  }

  planned = seams.plan(stretches, creases, net)
  if planned.all(seam => seam.join is :fold) { fail :too_thin }

  var sheets = Pages.new(area), placements = List<Placement>()

  // One core places the pieces, while the others get the next ones ready.
  var batches = List.filled(2, List<Shape>())
  _ = batches.pipeline(
    net.pieces.size.ceil_div(pieces_at_once),
    (number, edit shapes) => {
      shapes = parallel.map(net.pieces.chunk_up_to(number, pieces_at_once), faces => {
        (edges, outline) = seams.edges_of(faces, net, stretches, planned)
        Shape.of(edges, outline, area)
      })

      true
    },
    (_, edit shapes) => {
      for shape in shapes {
        placement = sheets.add(shape)
        placements.push(Placement { ..placement, offset: placement.offset + area_corner })
      }
    },
  )

  Pattern {
    paper,
    size,
    was_inside_out,
    net,
    stretches,
    seams: planned,
    placements,
    page_count: sheets.count(),
  }
}
