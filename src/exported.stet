// Takes a model as it was exported, or says why it's refused.
import ./obj
import ./triangles { Triangles }

pub data Refusal { message: Text }

pub fn load(input: [u8]) -> Triangles fails Refusal {
  if as_plain_triangles(input) is some(made) { return made }
  model = obj.parse(input) catch e { fail Refusal { message: "{e}" } }
  Triangles.of(model) catch flaw { fail Refusal { message: "{flaw}" } }
}

// A sound mesh with a triangle on each `f` line is taken as that, as the fast encoder takes it. So
// in such a file, the backslash in `f 1/1 2/2 3/3\` is passed over like all that follows a slash.
fn as_plain_triangles(input: [u8]) -> Triangles? {
  model = obj.parse(input, joins_lines: false) catch _ { return none }
  if model.faces.any(face => face.is_polygon()) { return none }
  Triangles.of(model) catch _ { none }
}
