// Decides what happens at each edge of a net: it's folded, or it's cut and later glued.
import ./flat { Edge, Footprint, Spot, hair }
import ./mesh { Point, next, previous }
import ./strips { Net }
import ./surface { Surface }

// The way that the surface bends at an edge, as seen from its front.
pub type Bend = mountain | valley | level

// A flap outside a cut edge, which is glued behind the matching one. It goes counterclockwise.
pub type Tab = [Spot; 4]

pub type Join =
  | fold(twin: u32)              // The paper carries on into the face that has this edge.
  | cut(number: Int, tab: Tab?)  // The two edges that are glued together have the same number.

pub data Seam { bend: Bend, join: Join }

pub const max_tab_depth = 5.0
const min_tab_depth = 1.0

// Returns a seam for each edge. Gluing them in the order of their numbers follows the spiral.
pub fn plan(surface: Surface, points: [Point], net: Net) -> List<Seam> {
  var seams = List.filled_by(surface.twins.size, edge => {
    Seam { bend: bend_at(surface, points, u32(edge)), join: :fold(surface.twins[edge]) }
  })

  var footprints = List<Footprint>(), piece_of: List<Int?> = List.filled(seams.size / 3, none)
  var number = 0
  for piece, faces in net.pieces {
    footprints.push(Footprint.new())
    for face in faces { footprints[piece].add(flat.quad_of(net.triangle(face))) }
    for face in faces {
      piece_of[face] = piece
      for edge in 3 * face..3 * face + 3 {
        // A pair of edges is settled when the later of its faces is reached.
        twin = surface.twins[edge]
        twin_piece = piece_of[twin / 3] else continue
        if twin_piece == piece and lie_together(net, u32(edge), twin) { continue }

        number += 1
        seams[edge].join = :cut(number, none)
        seams[twin].join = :cut(number, none)
        sides = [(twin, twin_piece), (u32(edge), piece)]
        if add_tab(net, sides, edit footprints) is some((side, tab)) {
          seams[side].join = :cut(number, tab)
        }
      }
    }
  }

  seams
}

// This is true at each hinge, and also where a strip goes around a flat vertex and meets itself.
fn lie_together(net: Net, edge: u32, twin: u32) -> Bool {
  (net.spots[edge] - net.spots[next(twin)]).length() <= hair
    and (net.spots[twin] - net.spots[next(edge)]).length() <= hair
}

// Less than this, in radians, isn't worth creasing.
const least_bend = 0.002

fn bend_at(surface: Surface, points: [Point], edge: u32) -> Bend {
  corners = surface.mesh.corners
  from = points[corners[edge]]
  along = (points[corners[next(edge)]] - from).normalize_or_zero()
  normal = along.cross(points[corners[previous(edge)]] - from)
  other_normal = (points[corners[previous(surface.twins[edge])]] - from).cross(along)
  angle = normal.cross(other_normal).dot(along).atan2(normal.dot(other_normal))
  if angle.abs() < least_bend { :level } else if angle > 0.0 { :mountain } else { :valley }
}

// Each shape is a share of the full depth, and how far each end slopes in for each unit of depth.
const tab_shapes: List<(F64, F64, F64)> = [
  (1.0, 1.0, 1.0),
  (0.7, 1.0, 3.0),
  (0.7, 3.0, 1.0),
  (0.5, 2.5, 2.5),
  (0.4, 0.5, 7.0),
  (0.4, 7.0, 0.5),
]

// Puts the best tab that there's room for on one of two edges, each of which is given with its
// piece. Returns none if there's no room, as in a narrow slit.
fn add_tab(net: Net, sides: [(u32, Int)], edit footprints: [Footprint]) -> (u32, Tab)? {
  for (share, from_slope, to_slope) in tab_shapes {
    for (edge, piece) in sides {
      (from, to) = (net.spots[edge], net.spots[next(edge)])
      length = (to - from).length()
      depth = share * min(max_tab_depth, length / 3.5)
      if depth < min_tab_depth { continue }

      along = (to - from) / length
      out = along.perpendicular() * -depth
      tab = [
        from,
        from + out + along * (from_slope * depth),
        to + out - along * (to_slope * depth),
        to,
      ]
      if footprints[piece].is_clear_of(tab) {
        footprints[piece].add(tab)
        return (edge, tab)
      }
    }
  }

  none
}

// The polygons that make up a piece, which are its faces and then its tabs.
pub fn polygons_of(faces: [u32], net: Net, seams: [Seam]) -> List<List<Spot>> {
  var polygons = faces.map(face => copy net.triangle(face))
  for face in faces {
    for seam in seams[3 * face..3 * face + 3] {
      if seam.join is :cut(_, some(tab)) { polygons.push(copy tab[..]) }
    }
  }

  polygons
}

// Returns all the edges of those polygons, and then just the ones that are cut along.
pub fn edges_of(faces: [u32], net: Net, seams: [Seam]) -> (List<Edge>, List<Edge>) {
  var edges = List<Edge>(), outline = List<Edge>()
  edges.reserve(6 * faces.size)
  outline.reserve(3 * faces.size)
  for face in faces {
    first = edges.size
    flat.add_edges(net.triangle(face), edit edges)
    for side, seam in seams[3 * face..3 * face + 3] {
      :cut(_, tab) = seam.join else continue
      if tab is some(spots) {
        flat.add_edges(spots, edit edges)
        outline.extend(edges[edges.size - 4..edges.size - 1])
      } else {
        outline.push(edges[first + side])
      }
    }
  }

  (edges, outline)
}
