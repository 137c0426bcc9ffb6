// A model as it's exported, whose faces may have any number of corners from three.
import ./mesh { Mesh, Point, max_faces, max_vertices }
import ./sphere
import ./surface { Flaw, Surface }

pub data Model {
  points: List<Point> = [],
  corners: List<u32> = [],  // The vertex at each corner, as an index into `points`.
  faces: List<Face> = [],
}

pub data Face {
  start: Size,  // Its corners are those in `start..end`.
  end: Size,
  number: Size,  // How many faces come before it in the file.
  line_number: Int,
} where start + 3 <= end

pub fn Face.is_polygon(self) -> Bool { @end - @start > 3 }

// Whether each face's corners exist, and so does each corner's vertex.
pub spec fn Model.is_well_formed(self) -> Bool {
  @points.size <= max_vertices
    and (every face in @faces { face.end <= @corners.size })
    and every vertex in @corners { vertex < @points.size }
}

pub spec fn Model.has_only_triangles(self) -> Bool {
  every face in @faces { not face.is_polygon() }
}

// The vertices of the first `count` faces, one face after another.
pub spec fn Model.rims(self, count: Int) -> [u32] {
  require @is_well_formed(), count <= @faces.size

  if count <= 0 { return [] }
  @rims(count - 1) + @corners[@faces[count - 1].start..@faces[count - 1].end]
}

// Makes a face of the corners from `start` on.
pub fn Model.end_face(edit self, start: Size, line_number: Int) {
  require start + 3 <= @corners.size

  @faces.push(Face { start, end: @corners.size, number: @faces.size, line_number })
}

// Fails unless the model is sound. A polygon is judged as a wheel of triangles around a new vertex,
// its *hub*. Nothing else can meet a spoke, so any flaw is the model's own, and no diagonal has a
// say. If there are no polygons, the result is just the model's faces.
pub fn Model.judge(self) -> Surface fails Flaw {
  proved require @is_well_formed()
  claim never panics
  claim if @has_only_triangles() and @faces.size <= max_faces {
    succeeds == sphere.is_sphere(@rims(@faces.size))
  }

  claim if succeeds and @has_only_triangles() {
    identical(result.mesh.points, @points) and result.mesh.corners == @rims(@faces.size)
  }

  wheels = @with_hubs() else fail :too_large
  Surface.of(wheels) catch flaw {
    // A vertex that's used twice would otherwise be blamed on a spoke, or on the wrong face.
    fail if @first_face_with_repeat() is some(number) { :repeated_vertex(number) } else { flaw }
  }
}

fn Model.first_face_with_repeat(self) -> Size? {
  proved require @is_well_formed()
  claim never panics

  var last_face_at = List.filled(@points.size, -1)
  for index, face in @faces {
    for vertex in @corners[face.start..face.end] {
      if last_face_at[vertex] == index { return face.number }
      last_face_at[vertex] = index
    }
  }

  none
}

fn Model.with_hubs(self) -> Mesh? {
  proved require @is_well_formed()
  claim never panics
  claim if result is some(made) { made.is_well_formed() }
  claim if @has_only_triangles() and @faces.size <= max_faces { result is not none }
  claim if result is some(made) and @has_only_triangles() {
    identical(made.points, @points) and made.corners == @rims(@faces.size)
  }

  var made = Mesh { points: copy @points }
  for done, face in @faces {
    invariant if @has_only_triangles() {
      identical(made.points, @points)
        and made.corners == @rims(done)
        and made.corners.size == 3 * done
    }

    rim = @corners[face.start..face.end]
    if not face.is_polygon() {
      made.corners.extend(rim)
      continue
    }

    if made.points.size == max_vertices { return none }
    hub = u32(made.points.size)
    made.points.push(@points[rim[0]])
    for at, vertex in rim { made.corners.extend([vertex, rim[(at + 1) % rim.size], hub]) }
  }

  if made.face_count() > max_faces { none } else { made }
}
