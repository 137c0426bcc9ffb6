// Finds what's on the other side of faces that are too narrow to see.
//
// A sliver is crossed at right angles to its longest edge, its *base*. That matches each point on
// the base with one on another edge, so a path over slivers is the same in either direction.
import parallel
import ./flat { Edge, Spot, greater, lesser }
import ./mesh { Point, next, previous }
import ./solid { Solid }
import ./surface { Surface }

// Paper that's narrower than this, in millimeters, is hidden by the lines on it.
pub const narrowest_face = 0.05

// Without this, a mesh that's collapsed onto one line would take time by the square of its faces.
pub const most_slivers = 1000

pub inline fn is_sliver(a: Point, b: Point, c: Point, least_width: F64 = narrowest_face) -> Bool {
  longest = greater((b - a).length(), greater((c - b).length(), (a - c).length()))
  (b - a).cross(c - a).length() <= least_width * longest
}

// Part of an edge. Its ends are shares of the edge's length.
pub data Span { edge: u32, from: F64 = 0.0, to: F64 = 1.0 }

// The same part, as the neighboring face has it.
pub fn Span.twin(self, surface: Surface) -> Span {
  Span { edge: surface.twins[@edge], from: 1.0 - @to, to: 1.0 - @from }
}

pub fn Span.at(self, share: F64) -> F64 { @from + (@to - @from) * share }

// Where it lies on its face. A whole edge has exactly the face's corners.
pub inline fn Span.on(self, triangle: [Spot]) -> Edge {
  (from, to) = (triangle[@edge % 3], triangle[next(@edge) % 3])
  Edge { from: from.mix(to, @from), to: to.mix(from, 1.0 - @to) }
}

// The paths that leave a face by `start`, cross `count` slivers, and leave the last one by `end`.
// The two spans run the same way, and the widths are how far apart their ends are.
pub data Band { start: Span, end: Span, from_width: F64 = 0.0, to_width: F64 = 0.0, count: Int = 0 }

pub fn Band.width(self) -> F64 { greater(@from_width, @to_width) }

// Cuts a band lengthwise, at a point on its last edge.
fn Band.split(self, at: F64) -> (Band, Band) {
  share = (at - @end.from) / (@end.to - @end.from)
  var first = self, second = self
  (first.end.to, second.end.from) = (at, at)
  (first.start.to, second.start.from) = (@start.at(share), @start.at(share))
  first.to_width = @from_width + (@to_width - @from_width) * share
  second.from_width = first.to_width
  (first, second)
}

// `foot` is how far the third corner is along the base, as a share, counting back from its end.
data Sliver { base: u32, foot: F64, width: F64 }

fn sliver_at(solid: Solid, face: Int) -> Sliver? {
  corners = solid.corners_of(face)
  if not is_sliver(corners[0], corners[1], corners[2]) { return none }

  lengths = List.filled_by(3, side => (corners[(side + 1) % 3] - corners[side]).length())
  side = lengths.find_max_by(length => length) else panic("a face has edges")
  (base, end) = (u32(3 * face + side), corners[(side + 1) % 3])
  (back, to_tip) = (corners[side] - end, corners[(side + 2) % 3] - end)
  if lengths[side] == 0.0 { return Sliver { base, foot: 0.5, width: 0.0 } }

  // This is exactly 0 or 1 if two corners are at one place. Only rounding can take it past those.
  foot = (back.dot(to_tip) / back.dot(back)).clamp(0.0, 1.0)
  Sliver { base, foot, width: back.cross(to_tip).length() / lengths[side] }
}

// Extends a band over this sliver. If it enters by the base, it's all on one side of the foot.
fn Sliver.carry(self, band: Band, entry: u32) -> Band {
  is_before_foot = band.end.to <= @foot and @foot > 0.0
  (edge, from, from_share) = @exit(entry, band.end.from, is_before_foot)
  (_, to, to_share) = @exit(entry, band.end.to, is_before_foot)
  Band {
    start: band.start,
    end: Span { edge, from, to },
    from_width: band.from_width + from_share * @width,
    to_width: band.to_width + to_share * @width,
    count: band.count + 1,
  }
}

// Returns the edge that a path leaves by, where on it, and what share of the width it has crossed.
// `at` counts back from the end of `entry`.
fn Sliver.exit(self, entry: u32, at: F64, is_before_foot: Bool) -> (u32, F64, F64) {
  if entry == next(@base) {
    (@base, 1.0 - @foot * (1.0 - at), 1.0 - at)
  } else if entry == previous(@base) {
    (@base, (1.0 - @foot) * at, at)
  } else if is_before_foot {
    (next(@base), at / @foot, at / @foot)
  } else {
    (previous(@base), (at - @foot) / (1.0 - @foot), (1.0 - at) / (1.0 - @foot))
  }
}

pub type Slivers { surface: read Surface, faces: List<Sliver?> }

pub fn Slivers.of(solid: Solid) -> Slivers {
  faces = parallel.filled_by(solid.surface.mesh.face_count(), face => sliver_at(solid, face))
  Slivers { surface: solid.surface, faces }
}

pub fn Slivers.has_edge(self, edge: u32) -> Bool { @faces[edge / 3] is not none }

// Returns the bands from a span that come to a wider face, or back to their own edge, before their
// slivers are too many or add up to a face's width. `pass` gets each span that's reached on the
// way.
pub fn Slivers.follow(self, start: Span, pass: fn(Span)) -> List<Band> {
  var arrived = List<Band>(), waiting: List<Band> = [Band { start, end: start }]
  while waiting.pop() is some(band) {
    if band.count == most_slivers or lesser(band.from_width, band.to_width) >= narrowest_face {
      continue
    }

    entry = @surface.twins[band.end.edge]
    is_back = band.count > 0 and band.end.edge == start.edge
    if @faces[entry / 3] is some(sliver) and not is_back {
      if entry == sliver.base and band.end.from < sliver.foot < band.end.to {
        (first, second) = band.split(sliver.foot)
        waiting.extend([sliver.carry(second, entry), sliver.carry(first, entry)])
      } else {
        waiting.push(sliver.carry(band, entry))
      }
    } else if band.width() < narrowest_face {
      arrived.push(band)
    }

    pass(band.end)
  }

  arrived
}
