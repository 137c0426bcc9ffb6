// Measures, in space, which way the surface folds at each stretch, and how sharply.
import math { pi, tau }
import parallel
import ./flat { hair }
import ./mesh { Point, next, previous }
import ./slivers { Span, is_sliver, most_slivers, narrowest_face }
import ./solid { Solid }
import ./stretches { Stretch }

// The way that the surface bends at an edge, as seen from its front.
pub type Bend = mountain | valley | level

// A side of the model's surface. The faces' fronts are outside.
pub type Side = outside | inside

pub fn Bend.seen_from(self, side: Side) -> Bend {
  // No fold is lost or added, and each goes the other way just if it's seen from inside.
  claim (result == :level) == (self == :level)
  claim if self != :level { (result != self) == (side == :inside) }

  match (side, self) {
    (:inside, :mountain) => :valley
    (:inside, :valley) => :mountain
    else => self
  }
}

// A *sharp* ridge is a fin's edge, or bends by more than 80 degrees, and no tab may cross one. In a
// crowd, the edges beside one are folded as it is, though their own faces may hardly bend.
pub type Sharpness = gentle | beside_sharp | sharp

pub data Crease { bend: Bend, sharpness: Sharpness }

// Less than this, in radians, isn't worth creasing.
const least_bend = 0.002

// Within this of half a turn, two faces lie flat together, and only rounding may say which is in
// front. They're taken to be back to back, as in a fin, so that the print shows.
const fin_angle = 0.001

const sharpest_gentle_ridge = F64(80).to_radians()

// Returns a crease for each stretch.
pub fn creases_of(solid: Solid, stretches: [Stretch]) -> List<Crease> {
  parallel.map(stretches, stretch => crease_at(solid, stretch.span, stretches[stretch.mate].span))
}

fn crease_at(solid: Solid, span: Span, mate: Span) -> Crease {
  if plain_turn(solid, span.edge) is some(turn) {
    return Crease { bend: bend_by(turn), sharpness: if is_sharp(turn) { :sharp } else { :gentle } }
  }

  turn = turn_at(solid, span, mate, narrowest_face)
  is_on_ridge = if solid.twin_of(span.edge) == mate.edge {
    is_sharp(turn_at(solid, span, mate, hair))
  } else {
    is_sharp(turn) or doubles_back(solid, span, mate)
  }

  Crease {
    bend: bend_by(turn else 0.0),
    sharpness: if is_on_ridge { :sharp } else if is_sharp(turn) { :beside_sharp } else { :gentle },
  }
}

// A quicker `turn_at`, for an edge that has no sliver on either side.
fn plain_turn(solid: Solid, edge: u32) -> F64? {
  (from, to) = solid.ends_of(edge)
  (tip, other_tip) = (solid.tip_of(edge), solid.tip_of(solid.twin_of(edge)))
  if is_sliver(from, to, tip) or is_sliver(to, from, other_tip) { return none }
  along = (to - from) / (to - from).length()
  angle_between(along.cross(tip - from), (other_tip - from).cross(along), along)
}

inline fn angle_between(normal: Point, other: Point, along: Point) -> F64 {
  normal.cross(other).dot(along).atan2(normal.dot(other))
}

fn bend_by(turn: F64) -> Bend {
  if turn.abs() < least_bend {
    :level
  } else if turn < 0.0 and (turn + pi).abs() > fin_angle {
    :valley
  } else {
    :mountain
  }
}

// A needle, which has no turn, is like a fin's edge on every side.
fn is_sharp(turn: F64?) -> Bool {
  angle = turn else return true
  bend_by(angle) == :mountain and angle.abs() > sharpest_gentle_ridge
}

// Whether slivers lead back over a span's own face to its mate, as they do round a needle's tip.
// There's then a sharp ridge among them, even if the two faces are level.
fn doubles_back(solid: Solid, span: Span, mate: Span) -> Bool {
  (from, to) = solid.ends_of(span.edge)
  normal = (to - from).cross(solid.tip_of(span.edge) - from)
  normal.cross(to - from).normalize_or_zero().dot(middle_of(solid, mate) - from) > hair
}

fn middle_of(solid: Solid, span: Span) -> Point {
  (from, to) = solid.ends_of(span.edge)
  from.mix(to, span.at(0.5))
}

// Returns how far the surface turns between two spans, in radians, which is negative in a hollow.
// It passes over faces that are narrower than `least_width`. Returns none if that's all there is.
fn turn_at(solid: Solid, span: Span, mate: Span, least_width: F64) -> F64? {
  (from, to) = solid.ends_of(span.edge)
  (middle, along) = (middle_of(solid, span), (to - from) / (to - from).length())
  one = try flank_beside(solid, span, middle, along, least_width)
  other = try flank_beside(solid, mate, middle, along, least_width)
  turn_between(one, other, along)
}

// The face that gives the surface its direction on one side of a fold. `start` is where it's
// nearest the fold's middle, and both that and its center are measured from there.
data Flank { normal: Point, start: Point, center: Point }

fn Flank.height_of(self, point: Point) -> F64 { @normal.dot(point - @start) / @normal.length() }

// In millimeters, this is more than a float's rounding adds to a height.
const rounding = 1e-9

fn turn_between(one: Flank, other: Flank, along: Point) -> F64 {
  angle = angle_between(one.normal, other.normal, along)
  if angle.abs() < least_bend { return angle }

  // Across slivers it can go past half a turn, as at the back of a thin wedge, and the normals then
  // give the opposite way. If so, each face starts on the wrong side of the other for that angle.
  // But unless one stays there, they just pass through each other beside the fold.
  way = angle.sign()
  starts = [one.height_of(other.start), other.height_of(one.start)]
  centers = [one.height_of(other.center), other.height_of(one.center)]
  is_past_half =
    starts.all(height => height * way > -rounding) and centers.any(height => height * way > 0.0)
  if is_past_half { angle - way * tau } else { angle }
}

// Returns the flank on a span's own side. A sliver's direction is mostly rounding, so this walks
// on over slivers, from `middle` and at right angles to the edge. Returns none if that doesn't lead
// away from the edge.
fn flank_beside(solid: Solid, span: Span, middle: Point, along: Point, least_width: F64) -> Flank? {
  var edge = span.edge, start = middle_of(solid, span) - middle
  for _ in 0..most_slivers {
    ends = solid.ends_of(edge)
    (from, to, tip) = (ends.0 - middle, ends.1 - middle, solid.tip_of(edge) - middle)
    flank = Flank { normal: (to - from).cross(tip - from), start, center: (from + to + tip) / 3.0 }
    if not is_sliver(from, to, tip, least_width) { return flank }

    // The walk leaves between the tip and the corner that's on the other side of its path.
    (exit, corner) = if (tip.dot(along) < 0.0) == (from.dot(along) < 0.0) {
      (next(edge), to)
    } else {
      (previous(edge), from)
    }

    // Slivers that add up to some width are the surface itself, as on a finely divided cone.
    start = corner.mix(tip, corner.dot(along) / (corner - tip).dot(along))
    if start.length() > least_width { return flank }

    edge = solid.twin_of(exit)
    if edge == span.edge { break }
  }

  none
}
