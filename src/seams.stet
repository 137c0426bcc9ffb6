// Decides what happens at each stretch of a net: it's folded, or it's cut and later glued.
import math { pi, tau }
import parallel
import ./flat { Edge, Footprint, Spot, hair, lesser }
import ./mesh { Point, next, previous }
import ./slivers { Span, is_sliver, most_slivers, narrowest_face }
import ./stretches { Stretch, Stretches }
import ./strips { Net }
import ./surface { Surface }

// The way that the surface bends at an edge, as seen from its front.
pub type Bend = mountain | valley | level

// A side of the model's surface. The faces' fronts are outside.
pub type Side = outside | inside

pub fn Bend.seen_from(self, side: Side) -> Bend {
  // No fold is lost or added, and each goes the other way just if it's seen from inside.
  claim (result == :level) == (self == :level)
  claim if self != :level { (result != self) == (side == :inside) }

  match (side, self) {
    (:inside, :mountain) => :valley
    (:inside, :valley) => :mountain
    else => self
  }
}

// A flap outside a cut edge, which is glued behind the matching one. It goes counterclockwise.
pub type Tab = [Spot; 4]

// A seam has only its tab's shape, which keeps it small. `tab_at` gives the corners.
// It *stands off* if it starts just beyond any slivers that are joined to its face.
pub data TabShape { outline: u8 where it < tab_outlines.size, stands_off: Bool }

pub type Join =
  | fold                               // The paper carries on into the face that has its mate.
  | cut(number: u32?, tab: TabShape?)  // It's glued to its mate, which has the same number or none.

// A *sharp* ridge is a fin's edge, or bends by more than 80 degrees, and no tab may cross one. In a
// crowd, the edges beside one are folded as it is, though their own faces may hardly bend.
pub type Sharpness = gentle | beside_sharp | sharp

pub data Crease { bend: Bend, sharpness: Sharpness }

pub data Seam { crease: Crease, join: Join }

pub const max_tab_depth = 5.0
const min_tab_depth = 1.0

// Returns a seam for each stretch. Gluing them in the order of their numbers follows the spiral.
pub fn plan(stretches: Stretches, creases: [Crease], net: Net) -> List<Seam> {
  var seams = creases.map(crease => Seam { crease, join: :fold })
  var footprints = List<Footprint>(), piece_of: List<u32?> = List.filled(net.spots.size / 3, none)
  var last_number: u32 = 0
  for piece, faces in net.pieces {
    footprints.push(Footprint.with_room(2 * faces.size))
    for face in faces { footprints[piece].add(flat.quad_of(net.triangle(face))) }
    for face in faces {
      piece_of[face] = u32(piece)
      for index in stretches.starts[face]..stretches.starts[face + 1] {
        // A pair is settled when its later side is reached. A face can meet itself across slivers.
        stretch = stretches.all[index]
        mate = stretches.all[stretch.mate]
        mate_face = mate.span.edge / 3
        mate_piece = piece_of[mate_face] else continue
        if mate_face == face and stretch.mate > index { continue }
        if mate_piece == piece and lie_together(net, stretch, mate.span) { continue }

        var number: u32? = none
        if stretch.needs_number and has_area(net, face) and has_area(net, mate_face) {
          last_number += 1
          number = last_number
        }

        pair = [stretch.mate, index]
        for side in pair { seams[side].join = :cut(number, none) }
        sides = [(mate, Int(mate_piece)), (stretch, piece)]
        if add_tab(net, sides, edit footprints) is some((side, tab)) {
          seams[pair[side]].join = :cut(number, tab)
        }
      }
    }
  }

  seams
}

// Whether there's anything to write a number in, however small.
fn has_area(net: Net, face: Int) -> Bool { flat.incircle(net.triangle(face)).radius >= hair }

pub inline fn line_of(net: Net, span: Span) -> Edge { span.on(net.triangle(span.edge / 3)) }

// This is true at each hinge, across hinged slivers, and also where a strip goes around a flat
// vertex and meets itself.
fn lie_together(net: Net, stretch: Stretch, mate: Span) -> Bool {
  (line, other, reach) = (line_of(net, stretch.span), line_of(net, mate), stretch.gap + hair)
  (line.from - other.to).length() <= reach and (other.from - line.to).length() <= reach
}

// Less than this, in radians, isn't worth creasing.
const least_bend = 0.002

// Within this of half a turn, two faces lie flat together, and only rounding may say which is in
// front. They're taken to be back to back, as in a fin, so that the print shows.
const fin_angle = 0.001

const sharpest_gentle_ridge = F64(80).to_radians()

// Returns a crease for each stretch.
pub fn creases_of(surface: Surface, points: [Point], stretches: [Stretch]) -> List<Crease> {
  parallel.map(
    stretches,
    stretch => crease_at(surface, points, stretch.span, stretches[stretch.mate].span),
  )
}

fn crease_at(surface: Surface, points: [Point], span: Span, mate: Span) -> Crease {
  if plain_turn(surface, points, span.edge) is some(turn) {
    return Crease { bend: bend_by(turn), sharpness: if is_sharp(turn) { :sharp } else { :gentle } }
  }

  turn = turn_at(surface, points, span, mate, narrowest_face)
  is_on_ridge = if surface.twins[span.edge] == mate.edge {
    is_sharp(turn_at(surface, points, span, mate, hair))
  } else {
    is_sharp(turn) or doubles_back(surface, points, span, mate)
  }

  Crease {
    bend: bend_by(turn else 0.0),
    sharpness: if is_on_ridge { :sharp } else if is_sharp(turn) { :beside_sharp } else { :gentle },
  }
}

// A quicker `turn_at`, for an edge that has no sliver on either side.
fn plain_turn(surface: Surface, points: [Point], edge: u32) -> F64? {
  (corners, twin) = (surface.mesh.corners, surface.twins[edge])
  (from, to) = (points[corners[edge]], points[corners[twin]])
  (tip, other_tip) = (points[corners[previous(edge)]], points[corners[previous(twin)]])
  if is_sliver(from, to, tip) or is_sliver(to, from, other_tip) { return none }
  along = (to - from) / (to - from).length()
  angle_between(along.cross(tip - from), (other_tip - from).cross(along), along)
}

inline fn angle_between(normal: Point, other: Point, along: Point) -> F64 {
  normal.cross(other).dot(along).atan2(normal.dot(other))
}

fn bend_by(turn: F64) -> Bend {
  if turn.abs() < least_bend {
    :level
  } else if turn < 0.0 and (turn + pi).abs() > fin_angle {
    :valley
  } else {
    :mountain
  }
}

// A needle, which has no turn, is like a fin's edge on every side.
fn is_sharp(turn: F64?) -> Bool {
  angle = turn else return true
  bend_by(angle) == :mountain and angle.abs() > sharpest_gentle_ridge
}

// Whether slivers lead back over a span's own face to its mate, as they do round a needle's tip.
// There's then a sharp ridge among them, even if the two faces are level.
fn doubles_back(surface: Surface, points: [Point], span: Span, mate: Span) -> Bool {
  corners = surface.mesh.corners
  (from, to) = (points[corners[span.edge]], points[corners[next(span.edge)]])
  normal = (to - from).cross(points[corners[previous(span.edge)]] - from)
  normal.cross(to - from).normalize_or_zero().dot(middle_of(surface, points, mate) - from) > hair
}

fn middle_of(surface: Surface, points: [Point], span: Span) -> Point {
  corners = surface.mesh.corners
  points[corners[span.edge]].mix(points[corners[next(span.edge)]], span.at(0.5))
}

// Returns how far the surface turns between two spans, in radians, which is negative in a hollow.
// It passes over faces that are narrower than `least_width`. Returns none if that's all there is.
fn turn_at(surface: Surface, points: [Point], span: Span, mate: Span, least_width: F64) -> F64? {
  corners = surface.mesh.corners
  (from, to) = (points[corners[span.edge]], points[corners[next(span.edge)]])
  (middle, along) = (middle_of(surface, points, span), (to - from) / (to - from).length())
  one = try flank_beside(surface, points, span, middle, along, least_width)
  other = try flank_beside(surface, points, mate, middle, along, least_width)
  turn_between(one, other, along)
}

// The face that gives the surface its direction on one side of a fold. `start` is where it's
// nearest the fold's middle, and both that and its center are measured from there.
data Flank { normal: Point, start: Point, center: Point }

fn Flank.height_of(self, point: Point) -> F64 { @normal.dot(point - @start) / @normal.length() }

// In millimeters, this is more than a float's rounding adds to a height.
const rounding = 1e-9

fn turn_between(one: Flank, other: Flank, along: Point) -> F64 {
  angle = angle_between(one.normal, other.normal, along)
  if angle.abs() < least_bend { return angle }

  // Across slivers it can go past half a turn, as at the back of a thin wedge, and the normals then
  // give the opposite way. If so, each face starts on the wrong side of the other for that angle.
  // But unless one stays there, they just pass through each other beside the fold.
  way = angle.sign()
  starts = [one.height_of(other.start), other.height_of(one.start)]
  centers = [one.height_of(other.center), other.height_of(one.center)]
  is_past_half =
    starts.all(height => height * way > -rounding) and centers.any(height => height * way > 0.0)
  if is_past_half { angle - way * tau } else { angle }
}

// Returns the flank on a span's own side. A sliver's direction is mostly rounding, so this walks
// on over slivers, from `middle` and at right angles to the edge. Returns none if that doesn't lead
// away from the edge.
fn flank_beside(
  surface: Surface,
  points: [Point],
  span: Span,
  middle: Point,
  along: Point,
  least_width: F64,
) -> Flank? {
  corners = surface.mesh.corners
  var edge = span.edge, start = middle_of(surface, points, span) - middle
  for _ in 0..most_slivers {
    (from, to) = (points[corners[edge]] - middle, points[corners[next(edge)]] - middle)
    tip = points[corners[previous(edge)]] - middle
    flank = Flank { normal: (to - from).cross(tip - from), start, center: (from + to + tip) / 3.0 }
    if not is_sliver(from, to, tip, least_width) { return flank }

    // The walk leaves between the tip and the corner that's on the other side of its path.
    (exit, corner) = if (tip.dot(along) < 0.0) == (from.dot(along) < 0.0) {
      (next(edge), to)
    } else {
      (previous(edge), from)
    }

    // Slivers that add up to some width are the surface itself, as on a finely divided cone.
    start = corner.mix(tip, corner.dot(along) / (corner - tip).dot(along))
    if start.length() > least_width { return flank }

    edge = surface.twins[exit]
    if edge == span.edge { break }
  }

  none
}

// Each is a share of the full depth, and how far each end slopes in for each unit of depth.
const tab_outlines: List<(F64, F64, F64)> = [
  (1.0, 1.0, 1.0),
  (0.7, 1.0, 3.0),
  (0.7, 3.0, 1.0),
  (0.5, 2.5, 2.5),
  (0.4, 0.5, 7.0),
  (0.4, 7.0, 0.5),
]

// Puts the best tab that there's room for on one of two stretches, each of which is given with its
// piece, and says which. Returns none if there's no room, as in a narrow slit.
fn add_tab(net: Net, sides: [(Stretch, Int)], edit footprints: [Footprint]) -> (Int, TabShape)? {
  for stands_off in [false, true] {
    if stands_off and sides[0].0.gap == 0.0 { break }
    for outline in 0..tab_outlines.size {
      shape = TabShape { outline: u8(outline), stands_off }
      for side, (stretch, piece) in sides {
        (tab, depth) = tab_and_depth(net, stretch, shape)
        if depth >= min_tab_depth and footprints[piece].is_clear_of(tab) {
          footprints[piece].add(tab)
          return (side, shape)
        }
      }
    }
  }

  none
}

// The whole tab, as room is kept for it. ./tabs may trim it.
pub fn tab_at(net: Net, stretch: Stretch, shape: TabShape) -> Tab {
  tab_and_depth(net, stretch, shape).0
}

fn tab_and_depth(net: Net, stretch: Stretch, shape: TabShape) -> (Tab, F64) {
  (share, from_slope, to_slope) = tab_outlines[shape.outline]
  line = line_of(net, stretch.span)
  length = (line.to - line.from).length()
  along = (line.to - line.from) / length
  offset = if shape.stands_off { stretch.gap } else { 0.0 }
  (from, to) =
    (line.from - along.perpendicular() * offset, line.to - along.perpendicular() * offset)
  depth = share * lesser(max_tab_depth - offset, length / 3.5)
  out = along.perpendicular() * -depth
  tab = [from, from + out + along * (from_slope * depth), to + out - along * (to_slope * depth), to]
  (tab, depth)
}

// Returns all the edges of a piece's faces and tabs, and then just the ones that are cut along.
pub fn edges_of(
  faces: [u32],
  net: Net,
  stretches: Stretches,
  seams: [Seam],
) -> (List<Edge>, List<Edge>) {
  var edges = List<Edge>(), outline = List<Edge>()
  edges.reserve(6 * faces.size)
  outline.reserve(3 * faces.size)
  for face in faces {
    flat.add_edges(net.triangle(face), edit edges)
    for index in stretches.starts[face]..stretches.starts[face + 1] {
      :cut(_, tab) = seams[index].join else continue
      stretch = stretches.all[index]
      if tab is some(shape) {
        flat.add_edges(tab_at(net, stretch, shape), edit edges)
        outline.extend(edges[edges.size - 4..edges.size - 1])
      } else {
        outline.push(line_of(net, stretch.span))
      }
    }
  }

  (edges, outline)
}
