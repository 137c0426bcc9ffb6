// A triangle mesh as it's read or written, before anything is known about its shape.
import vectors { Vec3 }

pub type Point = Vec3<F64>

// Corners are numbered with 32 bits, which halves the memory that the hot loops touch.
pub const max_faces = 0xffff_ffff / 3
pub const max_vertices = 0xffff_ffff

// Face f has the corners 3f, 3f + 1 and 3f + 2, which go counterclockwise as seen from its front.
pub data Mesh {
  points: List<Point> = [],
  corners: List<u32> = [],  // The vertex at each corner, as an index into `points`.
}

// Whether each face has three corners, each of those is a vertex that exists, and 32 bits can
// number them all.
pub spec fn Mesh.is_well_formed(self) -> Bool {
  @corners.size % 3 == 0
    and @corners.size <= 3 * max_faces
    and @points.size <= max_vertices
    and every vertex in @corners { vertex < @points.size }
}

pub fn Mesh.face_count(self) -> Size { @corners.size / 3 }

pub fn Mesh.add_face(edit self, a: Int, b: Int, c: Int) {
  @corners.extend([u32(a), u32(b), u32(c)])
}

// An edge has the number of the corner that it starts at, and ends at the next corner of its face.
pub fn next(corner: u32) -> u32 {
  if corner % 3 == 2 { corner - 2 } else { corner + 1 }
}

pub fn previous(corner: u32) -> u32 {
  if corner % 3 == 0 { corner + 2 } else { corner - 1 }
}
