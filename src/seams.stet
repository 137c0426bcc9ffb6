// Decides what happens at each stretch of a net: it's folded, or it's cut and later glued.
import ./creases { Crease }
import ./flat { Edge, Footprint, hair }
import ./slivers { Span }
import ./stretches { Stretch, Stretches }
import ./strips { Net }
import ./tabs { TabShape, add_tab, tab_at }

pub type Join =
  | fold                               // The paper carries on into the face that has its mate.
  | cut(number: u32?, tab: TabShape?)  // It's glued to its mate, which has the same number or none.

pub data Seam { crease: Crease, join: Join }

// Returns a seam for each stretch. Gluing them in the order of their numbers follows the spiral.
pub fn plan(stretches: Stretches, creases: [Crease], net: Net) -> List<Seam> {
  var seams = creases.map(crease => Seam { crease, join: :fold })
  var footprints = List<Footprint>(), piece_of: List<u32?> = List.filled(net.spots.size / 3, none)
  var last_number: u32 = 0
  for piece, faces in net.pieces {
    footprints.push(Footprint.with_room(2 * faces.size))
    for face in faces { footprints[piece].add(flat.quad_of(net.triangle(face))) }
    for face in faces {
      piece_of[face] = u32(piece)
      for index in stretches.around(face) {
        // A pair is settled when its later side is reached. A face can meet itself across slivers.
        stretch = stretches.all[index]
        mate = stretches.all[stretch.mate]
        mate_face = mate.span.edge / 3
        mate_piece = piece_of[mate_face] else continue
        if mate_face == face and stretch.mate > index { continue }
        if mate_piece == piece and lie_together(net, stretch, mate.span) { continue }

        var number: u32? = none
        if stretch.needs_number() and has_area(net, face) and has_area(net, mate_face) {
          last_number += 1
          number = last_number
        }

        pair = [stretch.mate, index]
        for side in pair { seams[side].join = :cut(number, none) }
        sides = [(mate, Int(mate_piece)), (stretch, piece)]
        if add_tab(net, sides, edit footprints) is some((side, tab)) {
          seams[pair[side]].join = :cut(number, tab)
        }
      }
    }
  }

  seams
}

// Whether there's anything to write a number in, however small.
fn has_area(net: Net, face: Int) -> Bool { flat.incircle(net.triangle(face)).radius >= hair }

// This is true at each hinge, across hinged slivers, and also where a strip goes around a flat
// vertex and meets itself.
fn lie_together(net: Net, stretch: Stretch, mate: Span) -> Bool {
  (line, other, reach) = (net.line_of(stretch.span), net.line_of(mate), stretch.gap + hair)
  (line.from - other.to).length() <= reach and (other.from - line.to).length() <= reach
}

// Returns all the edges of a piece's faces and tabs, and then just the ones that are cut along.
pub fn edges_of(
  faces: [u32],
  net: Net,
  stretches: Stretches,
  seams: [Seam],
) -> (List<Edge>, List<Edge>) {
  var edges = List<Edge>(), outline = List<Edge>()
  edges.reserve(6 * faces.size)
  outline.reserve(3 * faces.size)
  for face in faces {
    flat.add_edges(net.triangle(face), edit edges)
    for index in stretches.around(face) {
      :cut(_, tab) = seams[index].join else continue
      stretch = stretches.all[index]
      if tab is some(shape) {
        flat.add_edges(tab_at(net, stretch, shape), edit edges)
        outline.extend(edges[edges.size - 4..edges.size - 1])
      } else {
        outline.push(net.line_of(stretch.span))
      }
    }
  }

  (edges, outline)
}
