// Takes a model as it was exported, or says why it's refused.
import ./mesh { Mesh, Point, max_faces }
import ./model { Model }
import ./obj
import ./stl
import ./surface { Surface }
import ./triangles { Triangles }
import ./weld { welded }

pub data Refusal { message: Text }

pub data Loaded { triangles: Triangles, collapsed_count: Size = 0 }

// An OBJ may be parsed twice, because a backslash can be read in two ways. The fast encoder passes
// over all that follows a slash, even the backslash in `f 1/1 2/2 3/3\`, and a file mustn't be
// stored differently here. So lines are joined only if the file isn't a sound mesh of triangles
// without that, or if it's to be welded, which the fast encoder never does.
pub fn load(input: [u8], should_weld: Bool = false) -> Loaded fails Refusal {
  if not should_weld and as_unjoined_triangles(input) is some(triangles) {
    return Loaded { triangles }
  }

  if is_stl(input) { load_stl(input) } else { load_obj(input, should_weld) }
}

// Returns none unless it's a sound mesh with a triangle on each `f` line.
fn as_unjoined_triangles(input: [u8]) -> Triangles? {
  claim never panics

  Model { points, corners, faces } = obj.parse(input, joins_lines: false) catch _ { return none }
  if corners.size != 3 * faces.size or faces.size > max_faces { return none }
  Triangles { surface: Surface.of(Mesh { points, corners }) catch _ { return none } }
}

fn is_stl(input: [u8]) -> Bool {
  claim never panics

  stl.has_binary_size(input) or (stl.starts_like_one(input) and not obj.has_vertex(input))
}

fn load_stl(input: [u8]) -> Loaded fails Refusal {
  model = stl.parse(input) catch e { fail Refusal { message: "{e}" } }
  load_welded(model) catch flaw {
    fail Refusal { message: flaw.message(vertex => coordinates(model.points[vertex])) }
  }
}

fn coordinates(point: Point) -> Text { "({point.x}, {point.y}, {point.z})" }

fn load_obj(input: [u8], should_weld: Bool) -> Loaded fails Refusal {
  model = obj.parse(input) catch e { fail Refusal { message: "{e}" } }
  if should_weld {
    return load_welded(model) catch flaw { fail Refusal { message: "{flaw}" } }
  }

  triangles = Triangles.of(model) catch flaw {
    _ = welded(model).judge() catch _ { fail Refusal { message: "{flaw}" } }
    fail Refusal { message: "{flaw}; try --weld" }
  }

  Loaded { triangles }
}

fn load_welded(model: Model) -> Loaded {
  proved require model.is_well_formed()

  after = welded(model)
  Loaded { triangles: Triangles.of(after), collapsed_count: model.faces.size - after.faces.size }
}
