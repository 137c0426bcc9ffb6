// A surface in space, at the size of the paper model.
import ./mesh { Point, next, previous }
import ./surface { Surface }

// `points` are in millimeters, and take the place of the mesh's own.
pub data Solid { surface: read Surface, points: [Point] }

pub inline fn Solid.twin_of(self, edge: u32) -> u32 { @surface.twins[edge] }

pub inline fn Solid.ends_of(self, edge: u32) -> (Point, Point) {
  (@point_at(edge), @point_at(next(edge)))
}

// The corner of an edge's face that isn't on that edge.
pub inline fn Solid.tip_of(self, edge: u32) -> Point { @point_at(previous(edge)) }

pub inline fn Solid.corners_of(self, face: Int) -> [Point; 3] {
  [@point_at(3 * face), @point_at(3 * face + 1), @point_at(3 * face + 2)]
}

inline fn Solid.point_at(self, corner: Int) -> Point { @points[@surface.mesh.corners[corner]] }
