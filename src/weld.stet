// Makes one vertex of all those at exactly the same place.
import ./mesh { Point, max_vertices }
import ./model { Face, Model }

// Drops the faces that collapse. Vertices and faces keep their numbers, for the sake of messages.
pub fn welded(before: Model) -> Model {
  proved require before.is_well_formed()
  claim never panics
  claim result.is_well_formed() and result.faces.size <= before.faces.size
  claim identical(result.points, before.points)

  firsts = first_at_each_place(before.points)
  var corners = List<u32>(), faces = List<Face>()
  for face in before.faces {
    start = corners.size
    for vertex in before.corners[face.start..face.end] {
      if corners.size == start or corners.last() != firsts[vertex] { corners.push(firsts[vertex]) }
    }

    if corners.last() == corners[start] { _ = corners.pop() }
    if corners.size < start + 3 {
      corners.truncate(start)
    } else {
      faces.push(Face { ..face, start, end: corners.size })
    }
  }

  Model { points: copy before.points, corners, faces }
}

type Place = (u64, u64, u64)

// Adding 0 turns -0 into 0, and changes nothing else.
fn place_of(point: Point) -> Place {
  ((point.x + 0.0).bits(), (point.y + 0.0).bits(), (point.z + 0.0).bits())
}

// For each vertex, finds the first that's at its place.
fn first_at_each_place(points: [Point]) -> List<u32> {
  proved require points.size <= max_vertices
  claim never panics
  claim result.size == points.size
  claim every vertex, first in result {
    first <= vertex and place_of(points[first]) == place_of(points[vertex])
  }

  claim every a in 0..points.size {
    every b in 0..points.size {
      if place_of(points[a]) == place_of(points[b]) { result[a] == result[b] }
    }
  }

  var first_at = Map<Place, u32>(), firsts = List<u32>()
  for vertex, point in points {
    invariant every place, first in first_at { first < vertex and place_of(points[first]) == place }
    invariant every done in 0..vertex { first_at.get(place_of(points[done])) == firsts[done] }

    firsts.push(first_at.get_or_insert(place_of(point), u32(vertex)))
  }

  firsts
}
