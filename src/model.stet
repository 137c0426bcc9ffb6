// A model as it's exported, whose faces may have any number of corners from three.
import ./mesh { Mesh, Point, max_faces, max_vertices }
import ./surface { Flaw, Surface }

pub data Model {
  points: List<Point> = [],
  corners: List<u32> = [],  // The vertex at each corner, as an index into `points`.
  faces: List<Face> = [],
}

pub data Face {
  start: Size,  // Its corners are those in `start..end`.
  end: Size,
  number: Size,  // How many faces come before it in the file.
  line_number: Int,
} where start + 3 <= end

pub fn Face.is_polygon(self) -> Bool { @end - @start > 3 }

// Whether each face's corners exist, and so does each corner's vertex.
pub spec fn Model.is_well_formed(self) -> Bool {
  @points.size <= max_vertices
    and (every face in @faces { face.end <= @corners.size })
    and every vertex in @corners { vertex < @points.size }
}

// Makes a face of the corners from `start` on.
pub fn Model.end_face(edit self, start: Size, line_number: Int) {
  require start + 3 <= @corners.size

  @faces.push(Face { start, end: @corners.size, number: @faces.size, line_number })
}

// Fails unless the model is sound. A polygon is judged as a wheel of triangles around a new vertex,
// its *hub*. Nothing else can meet a spoke, so any flaw is the model's own, and no diagonal has a
// say. If there are no polygons, the result is just the model's faces.
pub fn Model.judge(self) -> Surface fails Flaw {
  proved require @is_well_formed()
  claim never panics

  var last_face_at = List.filled(@points.size, -1)
  for index, face in @faces {
    for vertex in @corners[face.start..face.end] {
      if last_face_at[vertex] == index { fail :repeated_vertex(face.number) }
      last_face_at[vertex] = index
    }
  }

  Surface.of(@with_hubs() else fail :too_large)
}

fn Model.with_hubs(self) -> Mesh? {
  proved require @is_well_formed()
  claim never panics
  claim if result is some(made) { made.is_well_formed() }

  var made = Mesh { points: copy @points }
  for face in @faces {
    rim = @corners[face.start..face.end]
    if not face.is_polygon() {
      made.corners.extend(rim)
      continue
    }

    if made.points.size == max_vertices { return none }
    hub = u32(made.points.size)
    made.points.push(@points[rim[0]])
    for at, vertex in rim { made.corners.extend([vertex, rim[(at + 1) % rim.size], hub]) }
  }

  if made.face_count() > max_faces { none } else { made }
}
