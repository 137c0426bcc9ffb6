// Turns a sound model into a surface of triangles.
import ./mesh { Mesh, max_faces }
import ./model { Model }
import ./sphere
import ./split { Split }
import ./surface { Flaw, Surface }

pub data Triangles {
  surface: Surface,
  polygon_count: Size = 0,
  unclean_lines: List<Int> = [],  // Where each polygon that wasn't split cleanly is in the file.
}

pub fn Triangles.of(model: Model) -> Triangles fails Flaw {
  proved require model.is_well_formed()

  // No vertex is added or moved.
  claim if succeeds { identical(result.surface.mesh.points, model.points) }

  // A model of triangles is accepted just if it's sound, and keeps its faces as they are.
  claim if model.has_only_triangles() and model.faces.size <= max_faces {
    succeeds == sphere.is_sphere(model.rims(model.faces.size))
  }

  claim if succeeds and model.has_only_triangles() {
    result.surface.mesh.corners == model.rims(model.faces.size)
  }

  polygon_count = model.faces.count(face => face.is_polygon())
  if polygon_count == 0 { return Triangles { surface: model.judge() } }
  _ = model.judge()

  (corners, unclean_lines) = split_polygons(model)
  if corners.size > 3 * max_faces { panic("a split has fewer triangles than a wheel") }
  surface = Surface.of(Mesh { points: copy model.points, corners }) catch _ {
    panic("diagonals that aren't edges yet keep a sphere sound")
  }

  Triangles { surface, polygon_count, unclean_lines }
}

// Returns the corners of all the triangles, and the lines of the polygons that have no clean split.
fn split_polygons(model: Model) -> (List<u32>, List<Int>) {
  proved require model.is_well_formed()
  claim result.0.size % 3 == 0 and every vertex in result.0 { vertex < model.points.size }

  var edges = Set<u64>()
  for face in model.faces {
    rim = model.corners[face.start..face.end]
    for at, vertex in rim { edges.add(edge_key(vertex, rim[(at + 1) % rim.size])) }
  }

  var corners = List<u32>(), unclean_lines = List<Int>()
  for face in model.faces {
    rim = model.corners[face.start..face.end]
    if not face.is_polygon() {
      corners.extend(rim)
      continue
    }

    points = rim.map(vertex => model.points[vertex])
    made = Split.of(points, (a, b) => not edges.has(edge_key(rim[a], rim[b])))
    if not made.is_clean { unclean_lines.push(face.line_number) }
    for triangle in made.triangles {
      (a, b, c) = (rim[triangle[0]], rim[triangle[1]], rim[triangle[2]])
      corners.extend([a, b, c])
      edges.extend([edge_key(a, b), edge_key(b, c), edge_key(c, a)])
    }
  }

  (corners, unclean_lines)
}

fn edge_key(a: u32, b: u32) -> u64 { (u64(min(a, b)) << 32) | u64(max(a, b)) }
