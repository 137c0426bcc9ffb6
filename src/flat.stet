// Geometry on the paper. Lengths are in millimeters, and y goes up.
import math { tau }
import vectors { Vec2, vec2 }

pub type Spot = Vec2<F64>

pub data Edge { from: Spot, to: Spot }

pub fn add_edges(polygon: [Spot], edit edges: List<Edge>) {
  for index, from in polygon {
    edges.push(Edge { from, to: polygon[if index + 1 == polygon.size { 0 } else { index + 1 }] })
  }
}

// `min` and `max` take several instructions, to allow for a NaN and to put -0 before 0.
pub inline fn lesser<T: Ordered + Plain>(a: T, b: T) -> T {
  if a < b { a } else { b }
}

pub inline fn greater<T: Ordered + Plain>(a: T, b: T) -> T {
  if a > b { a } else { b }
}

// A length that's far too small to print, and far larger than any rounding error.
pub const hair = 0.001

// Whether two convex polygons share more than an edge or a corner.
pub fn overlaps(a: [Spot], b: [Spot]) -> Bool {
  not has_parting_edge(a, b) and not has_parting_edge(b, a)
}

// Whether a line that's parallel to one of a's edges runs between the two polygons.
fn has_parting_edge(a: [Spot], b: [Spot]) -> Bool {
  for index, from in a {
    across = (a[(index + 1) % a.size] - from).perpendicular().normalize() else continue
    (a_low, a_high) = shadow(a, across)
    (b_low, b_high) = shadow(b, across)
    if a_high <= b_low + hair or b_high <= a_low + hair { return true }
  }

  false
}

// Returns the range that the spots cover along a direction.
pub fn shadow(spots: [Spot], direction: Spot) -> (F64, F64) {
  var low = F64.infinity(), high = -F64.infinity()
  for spot in spots {
    low = min(low, spot.dot(direction))
    high = max(high, spot.dot(direction))
  }

  (low, high)
}

// The paper that a piece has used so far, as convex polygons.
pub type Footprint { polygons: List<List<Spot>>, boxes: List<(Spot, Spot)> }

pub fn Footprint.new() -> Footprint { Footprint { polygons: [], boxes: [] } }

pub fn Footprint.add(edit self, polygon: [Spot]) {
  @polygons.push(copy polygon)
  @boxes.push(box_around(polygon))
}

pub fn Footprint.is_clear_of(self, polygon: [Spot]) -> Bool {
  (low, high) = box_around(polygon)
  for index, (other_low, other_high) in @boxes {
    is_near = (other_low.x < high.x)
      & (low.x < other_high.x)
      & (other_low.y < high.y)
      & (low.y < other_high.y)
    if is_near and overlaps(polygon, @polygons[index]) { return false }
  }

  true
}

fn box_around(spots: [Spot]) -> (Spot, Spot) {
  (left, right) = shadow(spots, vec2(1, 0))
  (bottom, top) = shadow(spots, vec2(0, 1))
  (vec2(left, bottom), vec2(right, top))
}

// A piece may be turned on its page by any multiple of 7.5 degrees.
pub const turn_count = 48
pub type Turn = Int where 0 <= it < turn_count

// For each turn, the direction in the piece that ends up pointing right.
const rightward: List<Spot> = List.filled_by(turn_count, turn => {
  angle = tau * F64(turn) / F64(turn_count)
  vec2(angle.cos(), angle.sin())
})

pub fn turned(spot: Spot, turn: Turn) -> Spot {
  vec2(spot.dot(rightward[turn]), spot.dot(rightward[turn].perpendicular()))
}

// How far a piece reaches in each turn's direction, which tells how wide and tall it would be.
pub type Reach { distances: [F64; turn_count] }

pub fn Reach.of(first: Spot) -> Reach {
  Reach { distances: [-F64.infinity(); turn_count] }.including(first)
}

pub fn Reach.including(self, spot: Spot) -> Reach {
  var wider = self
  for turn, edit distance in wider.distances { distance = max(distance, spot.dot(rightward[turn])) }
  wider
}

// Whether the piece is no longer than `room` is tall, and some turn puts it inside. A longer strip
// might fit from corner to corner, but it would then take a whole page.
pub fn Reach.fits(self, room: Spot) -> Bool {
  for turn in 0..turn_count / 2 {
    if @width(turn) > room.y { return false }
  }

  for turn in 0..turn_count / 2 {
    if @width(turn) <= room.x { return true }
  }

  false
}

fn Reach.width(self, turn: Turn) -> F64 {
  @distances[turn] + @distances[(turn + turn_count / 2) % turn_count]
}
