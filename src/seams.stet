// Decides what happens at each stretch of a net: it's folded, or it's cut and later glued.
import ./creases { Crease }
import ./flat { Edge, Footprint, Spot, hair, lesser }
import ./slivers { Span }
import ./stretches { Stretch, Stretches }
import ./strips { Net }

// A flap outside a cut edge, which is glued behind the matching one. It goes counterclockwise.
pub type Tab = [Spot; 4]

// A seam has only its tab's shape, which keeps it small. `tab_at` gives the corners.
// It *stands off* if it starts just beyond any slivers that are joined to its face.
pub data TabShape { outline: u8 where it < tab_outlines.size, stands_off: Bool }

pub type Join =
  | fold                               // The paper carries on into the face that has its mate.
  | cut(number: u32?, tab: TabShape?)  // It's glued to its mate, which has the same number or none.

pub data Seam { crease: Crease, join: Join }

pub const max_tab_depth = 5.0
const min_tab_depth = 1.0

// Returns a seam for each stretch. Gluing them in the order of their numbers follows the spiral.
pub fn plan(stretches: Stretches, creases: [Crease], net: Net) -> List<Seam> {
  var seams = creases.map(crease => Seam { crease, join: :fold })
  var footprints = List<Footprint>(), piece_of: List<u32?> = List.filled(net.spots.size / 3, none)
  var last_number: u32 = 0
  for piece, faces in net.pieces {
    footprints.push(Footprint.with_room(2 * faces.size))
    for face in faces { footprints[piece].add(flat.quad_of(net.triangle(face))) }
    for face in faces {
      piece_of[face] = u32(piece)
      for index in stretches.starts[face]..stretches.starts[face + 1] {
        // A pair is settled when its later side is reached. A face can meet itself across slivers.
        stretch = stretches.all[index]
        mate = stretches.all[stretch.mate]
        mate_face = mate.span.edge / 3
        mate_piece = piece_of[mate_face] else continue
        if mate_face == face and stretch.mate > index { continue }
        if mate_piece == piece and lie_together(net, stretch, mate.span) { continue }

        var number: u32? = none
        if stretch.needs_number and has_area(net, face) and has_area(net, mate_face) {
          last_number += 1
          number = last_number
        }

        pair = [stretch.mate, index]
        for side in pair { seams[side].join = :cut(number, none) }
        sides = [(mate, Int(mate_piece)), (stretch, piece)]
        if add_tab(net, sides, edit footprints) is some((side, tab)) {
          seams[pair[side]].join = :cut(number, tab)
        }
      }
    }
  }

  seams
}

// Whether there's anything to write a number in, however small.
fn has_area(net: Net, face: Int) -> Bool { flat.incircle(net.triangle(face)).radius >= hair }

pub inline fn line_of(net: Net, span: Span) -> Edge { span.on(net.triangle(span.edge / 3)) }

// This is true at each hinge, across hinged slivers, and also where a strip goes around a flat
// vertex and meets itself.
fn lie_together(net: Net, stretch: Stretch, mate: Span) -> Bool {
  (line, other, reach) = (line_of(net, stretch.span), line_of(net, mate), stretch.gap + hair)
  (line.from - other.to).length() <= reach and (other.from - line.to).length() <= reach
}

// Each is a share of the full depth, and how far each end slopes in for each unit of depth.
const tab_outlines: List<(F64, F64, F64)> = [
  (1.0, 1.0, 1.0),
  (0.7, 1.0, 3.0),
  (0.7, 3.0, 1.0),
  (0.5, 2.5, 2.5),
  (0.4, 0.5, 7.0),
  (0.4, 7.0, 0.5),
]

// Puts the best tab that there's room for on one of two stretches, each of which is given with its
// piece, and says which. Returns none if there's no room, as in a narrow slit.
fn add_tab(net: Net, sides: [(Stretch, Int)], edit footprints: [Footprint]) -> (Int, TabShape)? {
  for stands_off in [false, true] {
    if stands_off and sides[0].0.gap == 0.0 { break }
    for outline in 0..tab_outlines.size {
      shape = TabShape { outline: u8(outline), stands_off }
      for side, (stretch, piece) in sides {
        (tab, depth) = tab_and_depth(net, stretch, shape)
        if depth >= min_tab_depth and footprints[piece].is_clear_of(tab) {
          footprints[piece].add(tab)
          return (side, shape)
        }
      }
    }
  }

  none
}

// The whole tab, as room is kept for it. ./trimming may trim it.
pub fn tab_at(net: Net, stretch: Stretch, shape: TabShape) -> Tab {
  tab_and_depth(net, stretch, shape).0
}

fn tab_and_depth(net: Net, stretch: Stretch, shape: TabShape) -> (Tab, F64) {
  (share, from_slope, to_slope) = tab_outlines[shape.outline]
  line = line_of(net, stretch.span)
  length = (line.to - line.from).length()
  along = (line.to - line.from) / length
  offset = if shape.stands_off { stretch.gap } else { 0.0 }
  (from, to) =
    (line.from - along.perpendicular() * offset, line.to - along.perpendicular() * offset)
  depth = share * lesser(max_tab_depth - offset, length / 3.5)
  out = along.perpendicular() * -depth
  tab = [from, from + out + along * (from_slope * depth), to + out - along * (to_slope * depth), to]
  (tab, depth)
}

// Returns all the edges of a piece's faces and tabs, and then just the ones that are cut along.
pub fn edges_of(
  faces: [u32],
  net: Net,
  stretches: Stretches,
  seams: [Seam],
) -> (List<Edge>, List<Edge>) {
  var edges = List<Edge>(), outline = List<Edge>()
  edges.reserve(6 * faces.size)
  outline.reserve(3 * faces.size)
  for face in faces {
    flat.add_edges(net.triangle(face), edit edges)
    for index in stretches.starts[face]..stretches.starts[face + 1] {
      :cut(_, tab) = seams[index].join else continue
      stretch = stretches.all[index]
      if tab is some(shape) {
        flat.add_edges(tab_at(net, stretch, shape), edit edges)
        outline.extend(edges[edges.size - 4..edges.size - 1])
      } else {
        outline.push(line_of(net, stretch.span))
      }
    }
  }

  (edges, outline)
}
