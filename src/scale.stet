// Decides how large the paper model is.
import ./mesh { Mesh, Point, next }

// A model's width, depth or height, whichever is greatest.
pub type Millimeters = Int where it >= 1

const smallest_usual_size = 100.0
const comfortable_edge = 20.0

// A mesh's points, moved and scaled so that its size is 1. A file's own units are unknown.
pub type Proportions { points: List<Point>, mean_edge: F64, longest_edge: F64, volume: F64 }

// Returns none if all of the points are at the same place.
pub fn Proportions.of(mesh: Mesh) -> Proportions? {
  var low = try mesh.points.first(), high = low
  for point in mesh.points { (low, high) = (low.min(point), high.max(point)) }

  // The difference between two finite numbers can overflow, but not that between their halves.
  factor = if (high - low).is_finite() { 1.0 } else { 0.5 }
  size = (high * factor - low * factor).max_abs_component()
  if size == 0.0 { return none }

  points = mesh.points.map(point => (point * factor - low * factor).map(x => x / size))
  var total = 0.0, longest_edge = 0.0
  for edge, from in mesh.corners {
    length = (points[mesh.corners[next(u32(edge))]] - points[from]).length()
    total += length
    longest_edge = max(longest_edge, length)
  }

  var volume = 0.0
  for face in mesh.corners.chunks(3) {
    volume += points[face[0]].dot(points[face[1]].cross(points[face[2]])) / 6.0
  }

  Proportions { points, mean_edge: total / F64(mesh.corners.size), longest_edge, volume }
}

// A flat, two-sided shape has a volume of either sign, by rounding.
const least_volume = 1e-6

pub fn Proportions.is_inside_out(self) -> Bool { @volume < -least_volume }

pub fn Proportions.at(self, size: Millimeters) -> List<Point> {
  @points.map(point => point * F64(size))
}

// A size at which every edge is shorter than `width`, so that every face fits however it's turned.
pub fn Proportions.size_within(self, width: F64) -> Millimeters {
  whole_millimeters((width - 1.0) / @longest_edge)
}

// A size at which the model is easy to cut and glue, as far as paper of this width allows.
pub fn Proportions.usual_size(self, width: F64) -> Millimeters {
  wanted = max(smallest_usual_size, comfortable_edge / @mean_edge)
  min(whole_millimeters(wanted), @size_within(width))
}

fn whole_millimeters(size: F64) -> Millimeters {
  size.floor().to_int(1, Int.max_value()) else panic("a connected mesh's edges span its size")
}
