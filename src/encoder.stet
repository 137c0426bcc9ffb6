// Turns a mesh into a .peel file, as fast as it can.
import ./mesh { Mesh }
import ./peel
import ./rings { Rings, Wedges }
import ./surface { Surface }
import ./walk { Walk }

// The plain encoder names any flaw, and takes the meshes that have too many vertices for rings.
pub fn encode(take mesh: Mesh) -> List<u8> {
  walk = walk_of(mesh) else return peel.encode(Surface.of(mesh))
  peel.file_of(mesh.face_count(), walk.steps, walk.order.map(vertex => mesh.points[vertex]))
}

fn walk_of(mesh: Mesh) -> Walk? {
  var wedges = Wedges.new()
  if mesh.corners.is_empty() or not wedges.add(mesh.corners) { return none }
  Walk.of(try Rings.of([wedges]), [mesh.corners[0], mesh.corners[1], mesh.corners[2]])
}
