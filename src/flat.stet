// Geometry on the paper. Lengths are in millimeters, and y goes up.
import masks
import math { tau }
import vectors { Vec2, vec2 }

pub type Spot = Vec2<F64>

pub data Edge { from: Spot, to: Spot }

pub fn add_edges(polygon: [Spot], edit edges: List<Edge>) {
  for index, from in polygon {
    edges.push(Edge { from, to: polygon[if index + 1 == polygon.size { 0 } else { index + 1 }] })
  }
}

// `min` and `max` take several instructions, to allow for a NaN and to put -0 before 0.
pub inline fn lesser<T: Ordered + Plain>(a: T, b: T) -> T {
  if a < b { a } else { b }
}

pub inline fn greater<T: Ordered + Plain>(a: T, b: T) -> T {
  if a > b { a } else { b }
}

// A length that's far too small to print, and far larger than any rounding error.
pub const hair = 0.001

// Whether two convex polygons share more than an edge or a corner.
pub fn overlaps(a: [Spot], b: [Spot]) -> Bool {
  not has_parting_edge(a, b) and not has_parting_edge(b, a)
}

// Whether a line that's parallel to one of a's edges runs between the two polygons.
fn has_parting_edge(a: [Spot], b: [Spot]) -> Bool {
  for index, from in a {
    across = (a[(index + 1) % a.size] - from).perpendicular().normalize() else continue
    (a_low, a_high) = shadow(a, across)
    (b_low, b_high) = shadow(b, across)
    if a_high <= b_low + hair or b_high <= a_low + hair { return true }
  }

  false
}

// Returns the range that the spots cover along a direction.
pub fn shadow(spots: [Spot], direction: Spot) -> (F64, F64) {
  var low = F64.infinity(), high = -F64.infinity()
  for spot in spots {
    low = lesser(low, spot.dot(direction))
    high = greater(high, spot.dot(direction))
  }

  (low, high)
}

pub data Circle { center: Spot, radius: F64 }

pub fn incircle(triangle: [Spot]) -> Circle {
  (a, b, c) = (triangle[0], triangle[1], triangle[2])
  (facing_a, facing_b, facing_c) = ((c - b).length(), (a - c).length(), (b - a).length())
  perimeter = facing_a + facing_b + facing_c
  if perimeter == 0.0 { return Circle { center: a, radius: 0.0 } }
  Circle {
    center: a + ((b - a) * facing_b + (c - a) * facing_c) / perimeter,
    radius: (b - a).cross(c - a).abs() / perimeter,
  }
}

// A convex polygon. A triangle has its last corner twice.
pub type Quad = [Spot; 4]

pub fn quad_of(triangle: [Spot]) -> Quad { [triangle[0], triangle[1], triangle[2], triangle[2]] }

// The paper that a piece has used so far.
pub type Footprint { quads: List<Quad> = [], boxes: List<Boxes> = [] }

// The boxes around eight quads, a side at a time. Those that aren't in use are inside out.
data Boxes {
  lefts: [F64; 8] = [F64.infinity(); 8],
  rights: [F64; 8] = [-F64.infinity(); 8],
  bottoms: [F64; 8] = [F64.infinity(); 8],
  tops: [F64; 8] = [-F64.infinity(); 8],
}

pub fn Footprint.with_room(quad_count: Size) -> Footprint {
  var footprint = Footprint {}
  footprint.quads.reserve(quad_count)
  footprint.boxes.reserve(quad_count.ceil_div(8))
  footprint
}

pub fn Footprint.add(edit self, quad: Quad) {
  (group, lane) = (@quads.size / 8, @quads.size % 8)
  if lane == 0 { @boxes.push(Boxes {}) }
  @quads.push(quad)
  (low, high) = box_around(quad)
  edit boxes = @boxes[group]
  (boxes.lefts[lane], boxes.rights[lane]) = (low.x, high.x)
  (boxes.bottoms[lane], boxes.tops[lane]) = (low.y, high.y)
}

pub simd fn Footprint.is_clear_of(self, quad: Quad) -> Bool {
  (low, high) = box_around(quad)
  sides = Sides.of(quad)
  for group, boxes in @boxes {
    var near: u64 = 0
    for lane in 0..8 {
      is_near = (boxes.lefts[lane] < high.x)
        & (low.x < boxes.rights[lane])
        & (boxes.bottoms[lane] < high.y)
        & (low.y < boxes.tops[lane])
      near |= if is_near { u64(1) << lane } else { 0 }
    }

    while near != 0 {
      other = @quads[8 * group + masks.first_set_bit(near)]
      near = masks.clear_first_set_bit(near)
      if not sides.shut_out(other)
          and not Sides.of(other).shut_out(quad)
          and overlaps(quad, other) {
        return false
      }
    }
  }

  true
}

// A quick test of all four of a quad's edges at once. It's a little stricter than
// `has_parting_edge`, so it never disagrees with that by a rounding error.
data Sides { xs: [F64; 4], ys: [F64; 4], limits: [F64; 4] }

inline fn Sides.of(quad: Quad) -> Sides {
  var xs = [0.0; 4], ys = [0.0; 4], limits = [F64.infinity(); 4]
  for side in 0..4 { xs[side] = quad[side].y - quad[(side + 1) % 4].y }
  for side in 0..4 { ys[side] = quad[(side + 1) % 4].x - quad[side].x }
  for spot in quad {
    for side in 0..4 {
      limits[side] = lesser(limits[side], spot.x * xs[side] + spot.y * ys[side])
    }
  }

  for side in 0..4 {
    length = greater(xs[side].abs(), ys[side].abs())
    limits[side] = if length > hair { limits[side] + 0.9 * hair * length } else { -F64.infinity() }
  }

  Sides { xs, ys, limits }
}

inline fn Sides.shut_out(self, other: Quad) -> Bool {
  var reaches = [-F64.infinity(); 4], outside: u32 = 0
  for spot in other {
    for side in 0..4 {
      reaches[side] = greater(reaches[side], spot.x * @xs[side] + spot.y * @ys[side])
    }
  }

  for side in 0..4 {
    outside |= if reaches[side] < @limits[side] { u32(1) << side } else { 0 }
  }

  outside != 0
}

inline fn box_around(quad: Quad) -> (Spot, Spot) {
  var low = quad[0], high = quad[0]
  for spot in quad[1..] {
    low = vec2(lesser(low.x, spot.x), lesser(low.y, spot.y))
    high = vec2(greater(high.x, spot.x), greater(high.y, spot.y))
  }

  (low, high)
}

// A piece may be turned on its page by any multiple of 7.5 degrees.
pub const turn_count = 48
pub type Turn = Int where 0 <= it < turn_count

// For each turn, the direction in the piece that ends up pointing right.
const rightward: List<Spot> = List.filled_by(turn_count, turn => {
  angle = tau * F64(turn) / F64(turn_count)
  vec2(angle.cos(), angle.sin())
})

pub fn turned(spot: Spot, turn: Turn) -> Spot {
  vec2(spot.dot(rightward[turn]), spot.dot(rightward[turn].perpendicular()))
}

// How far a piece reaches in each turn's direction, which tells how wide and tall it would be.
pub type Reach { distances: [F64; turn_count] }

pub fn Reach.of(first: Spot) -> Reach {
  var reach = Reach { distances: [-F64.infinity(); turn_count] }
  reach.include(first)
  reach
}

// `rightward`, as vectors want it.
const rightward_xs: List<F64> = rightward.map(direction => direction.x)
const rightward_ys: List<F64> = rightward.map(direction => direction.y)

inline fn Reach.toward(self, turn: Turn, spot: Spot) -> F64 {
  greater(spot.x * rightward_xs[turn] + spot.y * rightward_ys[turn], @distances[turn])
}

pub simd fn Reach.include(edit self, spot: Spot) {
  for turn in 0..turn_count { @distances[turn] = @toward(turn, spot) }
}

// Whether the piece, with one more spot, is no longer than `room` is tall, and some turn puts it
// inside. A longer strip might fit from corner to corner, but it would then take a whole page.
pub simd fn Reach.fits_with(self, spot: Spot, room: Spot) -> Bool {
  var too_long = 0, narrow_enough = 0
  for turn in 0..turn_count / 2 {
    width = @toward(turn, spot) + @toward(turn + turn_count / 2, spot)
    too_long += Int(width > room.y)
    narrow_enough += Int(width <= room.x)
  }

  too_long == 0 and narrow_enough > 0
}
