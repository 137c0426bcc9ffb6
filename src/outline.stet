// A polygon as it's seen along its average normal. Its corners are numbered from 0.
import vectors { Vec2, vec2, vec3 }
import ./box_tree { Bounds, any_pair_meeting }
import ./mesh { Point }

type Spot = Vec2<F64>

// Three of a polygon's corners, in its own order.
pub type Triangle = [Int; 3]

// How a triangle looks, from worst to best.
pub type Grade = turned_over | no_area | edge_on | facing

pub fn Grade.is_at_least(self, least: Grade) -> Bool { Int(self) >= Int(least) }

pub type Outline {
  points: List<Point>,  // Moved and scaled so that no product of them overflows or vanishes.
  pub readonly spots: List<Spot>,  // Where the corners are seen. They go counterclockwise.
  has_normal: Bool,
  blur: F64,  // How far rounding may have moved a corner.
}

// Far from the origin, rounding is coarse. It's never taken to be over a billionth of the polygon.
const most_blur = 1e-9

pub fn Outline.of(corners: [Point]) -> Outline {
  require corners.size >= 3

  // Halving keeps a difference finite. Scaling by a power of two rounds nothing.
  farthest = largest_coordinate(corners)
  half = if farthest > 1.0 { 0.5 } else { 1.0 }
  var points = corners.map(corner => corner * half - corners[0] * half)
  (_, exponent) = largest_coordinate(points).frexp()
  for edit point in points { point = point.map(x => x.ldexp(-exponent)) }
  blur = min(4.0 * F64.epsilon() * max((farthest * half).ldexp(-exponent), 1.0), most_blur)

  var normal = vec3(0.0, 0.0, 0.0), perimeter = 0.0
  for corner, point in points {
    following = points[(corner + 1) % points.size]
    normal += point.cross(following)
    perimeter += (following - point).length()
  }

  has_normal = normal.max_abs_component() > blur * perimeter
  spots = points.map(point => if has_normal { seen_along(normal, point) } else { vec2(0.0, 0.0) })
  Outline { points, spots, has_normal, blur }
}

fn largest_coordinate(points: [Point]) -> F64 {
  var largest = 0.0
  for point in points { largest = max(largest, point.max_abs_component()) }
  largest
}

// Slides a point along the normal, to the plane of two axes. That's exact if the polygon is level.
fn seen_along(normal: Point, point: Point) -> Spot {
  axis = normal.dominant_axis()
  slid = point - normal * (point.component(axis) / normal.component(axis))
  vec2(
    slid.component((axis + 1) % 3),
    slid.component((axis + 2) % 3) * normal.component(axis).sign(),
  )
}

pub fn Outline.size(self) -> Size { @points.size }

// Returns 1 if c is seen to the left of the line from a to b, -1 if it's to the right, or else 0.
pub inline fn Outline.side(self, a: Int, b: Int, c: Int) -> Int {
  (ab, ac) = (@spots[b] - @spots[a], @spots[c] - @spots[a])
  sides = ab.abs() + ac.abs() + (ac - ab).abs()
  (area, doubt) = (ab.cross(ac), @blur * (sides.x + sides.y))
  Int(area > doubt) - Int(area < -doubt)
}

pub inline fn Outline.grade(self, a: Int, b: Int, c: Int) -> Grade {
  side = @side(a, b, c)
  if side != 0 {
    return if side > 0 { :facing } else { :turned_over }
  }

  if not @has_area(a, b, c) { return :no_area }

  // With no normal, the triangles' areas cancel out, so one that has area is undone by another.
  if @has_normal { :edge_on } else { :turned_over }
}

fn Outline.has_area(self, a: Int, b: Int, c: Int) -> Bool {
  (ab, ac) = (@points[b] - @points[a], @points[c] - @points[a])
  sides = ab.abs() + ac.abs() + (ac - ab).abs()
  ab.cross(ac).max_abs_component() > @blur * (sides.x + sides.y + sides.z)
}

// This is the true distance, and not the one that's seen.
pub fn Outline.distance(self, a: Int, b: Int) -> F64 { (@points[b] - @points[a]).length() }

pub fn Outline.is_shorter(self, distance: F64, than: F64) -> Bool { distance < than - @blur }

pub type Contact = apart | touching | crossing

// The worst way in which two edges meet, apart from neighbors at their shared corner.
pub fn Outline.contact(self) -> Contact {
  if not @has_normal { return :touching }
  size = @size()
  edges = List.filled_by(size, corner => @bounds([corner, (corner + 1) % size]))
  var is_touching = false
  is_crossing = any_pair_meeting(edges, (a, c) => {
    (b, d) = ((a + 1) % size, (c + 1) % size)
    if b == c or d == a { return false }
    astride = max(@side(a, b, c) * @side(a, b, d), @side(c, d, a) * @side(c, d, b))
    if astride == 0 { is_touching = true }
    astride < 0
  })

  if is_crossing { :crossing } else if is_touching { :touching } else { :apart }
}

// Whether some area is covered by two of the triangles.
pub fn Outline.has_overlap(self, triangles: [Triangle]) -> Bool {
  // The search is quicker if they're in the outline's order.
  var seen = triangles.filter(([a, b, c]) => @side(a, b, c) > 0)
  seen.sort_by_int(triangle => triangle[1])
  any_pair_meeting(seen.map(triangle => @bounds(triangle)), (first, second) => {
    not @is_beyond_a_side(seen[first], seen[second])
      and not @is_beyond_a_side(seen[second], seen[first])
  })
}

fn Outline.is_beyond_a_side(self, triangle: Triangle, other: Triangle) -> Bool {
  [a, b, c] = other
  [(a, b), (b, c), (c, a)].any(((from, to)) => triangle.all(corner => @side(from, to, corner) <= 0))
}

pub fn Outline.bounds(self, corners: [Int]) -> Bounds {
  var low = @spots[corners[0]], high = low
  for corner in corners {
    (low, high) = (low.min(@spots[corner]), high.max(@spots[corner]))
  }

  Bounds { low: low - vec2(@blur, @blur), high: high + vec2(@blur, @blur) }
}

// If this is true, the triangle a, b, c is turned over for every corner b in the bounds.
pub inline fn Outline.is_all_turned_over(self, a: Int, bounds: Bounds, c: Int) -> Bool {
  ac = @spots[c] - @spots[a]
  best = vec2(
    if ac.y > 0.0 { bounds.high.x } else { bounds.low.x },
    if ac.x > 0.0 { bounds.low.y } else { bounds.high.y },
  )

  // No spot's coordinate is over 2, so this is twice the most that `side` doubts.
  (best - @spots[a]).cross(ac) < -32.0 * @blur
}

// A corner on one of the triangle's sides counts, unless it's where one of the triangle's own is.
pub inline fn Outline.is_inside(self, corner: Int, triangle: Triangle) -> Bool {
  [a, b, c] = triangle
  @side(c, a, corner) >= 0
    and @side(a, b, corner) >= 0
    and @side(b, c, corner) >= 0
    and triangle.all(own => @spots[own] != @spots[corner])
}

// If this is true, no corner in the bounds is inside the triangle.
pub inline fn Outline.is_all_outside(self, bounds: Bounds, triangle: Triangle) -> Bool {
  [a, b, c] = triangle
  @is_all_turned_over(a, bounds, c)
    or @is_all_turned_over(b, bounds, a)
    or @is_all_turned_over(c, bounds, b)
}
