// Lays a peel flat, as pieces that don't overlap themselves and that each fit on a page.
//
// Each face is hinged, at its gate, to the face that the spiral came from. So the faces form a
// strip, which branches at each split. A face that can't lie beside that one starts a new piece.
import vectors { vec2 }
import ./flat { Edge, Footprint, Reach, Spot, hair }
import ./mesh { Point }
import ./peel { Peel }
import ./slivers { Span }
import ./solid { Solid }

// Each piece has coordinates of its own. The faces' fronts are up.
pub data Net {
  spots: List<Spot>,        // Where each corner of the mesh lies in its piece.
  pieces: List<List<u32>>,  // The faces of each piece, in the order that they were laid.
}

pub fn Net.triangle(self, face: Int) -> [Spot] { @spots[3 * face..3 * face + 3] }

pub inline fn Net.line_of(self, span: Span) -> Edge { span.on(@triangle(span.edge / 3)) }

pub data FaceTooLarge {}

// `points` are the mesh's vertices in millimeters, and `room` is the most that a piece may take.
pub fn unfold(peel: Peel, points: [Point], room: Spot) -> Net fails FaceTooLarge {
  solid = Solid { surface: peel.surface, points }
  var net = Net { spots: List.filled(peel.surface.twins.size, vec2(0, 0)), pieces: [] }
  var first_faces: List<u32> = [0]
  while first_faces.pop() is some(first) {
    var piece = start_piece(solid, first, room, edit net.spots)

    // Going breadth first, a short side branch is laid before the main strip has used up the page.
    var done = 0
    while piece.faces.get(done) is some(face) {
      done += 1
      for edge in 3 * face..3 * face + 3 {
        neighbor = peel.face_entered_by(u32(edge)) else continue
        left = net.spots[3 * face + (edge + 1) % 3]
        right = net.spots[edge]
        triangle = [left, right, tip_beyond(left, right, solid.corners_of(neighbor))]

        // A hinge with no length wouldn't hold the paper together.
        if (right - left).length() > hair and piece.try_add(neighbor, triangle, room) {
          net.spots[3 * neighbor..3 * neighbor + 3].copy_from(triangle)
        } else {
          first_faces.push(neighbor)
        }
      }
    }

    net.pieces.push(piece.faces)
  }

  net
}

const usual_face_count = 64

type Piece { faces: List<u32>, footprint: Footprint, reach: Reach }

fn start_piece(solid: Solid, face: u32, room: Spot, edit spots: [Spot]) -> Piece {
  corners = solid.corners_of(face)
  left: Spot = vec2(0, 0)
  right = vec2((corners[1] - corners[0]).length(), 0)
  triangle = [left, right, tip_beyond(left, right, corners)]
  var piece = Piece {
    faces: [],
    footprint: Footprint.with_room(usual_face_count),
    reach: Reach.of(left),
  }

  piece.reach.include(right)
  if not piece.try_add(face, triangle, room) { fail FaceTooLarge {} }
  spots[3 * face..3 * face + 3].copy_from(triangle)
  piece
}

// Returns false if the face would overlap the piece, or make it too large. Only its tip is new.
fn Piece.try_add(edit self, face: u32, triangle: [Spot; 3], room: Spot) -> Bool {
  quad = flat.quad_of(triangle)
  if not @reach.fits_with(triangle[2], room) or not @footprint.is_clear_of(quad) { return false }
  @faces.push(face)
  @footprint.add(quad)
  @reach.include(triangle[2])
  true
}

// A shorter gate counts as a point. Far below this, its square is too small to give its direction.
const shortest_gate = 1e-10

// Returns where a face's third corner lies, if its first two lie at `left` and `right`. It uses
// products and not the three lengths, which would lose half of the digits on a thin face.
fn tip_beyond(left: Spot, right: Spot, corners: [Point; 3]) -> Spot {
  (to_right, to_tip) = (corners[1] - corners[0], corners[2] - corners[0])
  if to_right.length() < shortest_gate { return left + vec2(0, to_tip.length()) }

  (gate, along) = (to_right.normalize_or_zero(), (right - left).normalize_or_zero())
  left + along * gate.dot(to_tip) + along.perpendicular() * gate.cross(to_tip).length()
}
