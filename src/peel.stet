// The .peel file, which has these parts in order:
//
//   5 bytes     "PEEL" and the version, which is 1
//   4 bytes     the number of faces, F, little-endian
//   2F - 1 bits the steps of the spiral, highest bit first, padded with zeros to a whole byte
//   some bytes  the F / 2 + 2 positions, as positions.stet describes
//   4 bytes     the CRC-32 of all the above, little-endian
//
// About half of the steps create a vertex, so that step takes one bit, and the others take three.
import crc
import cursor
import cursor/bits
import ./loops
import ./mesh { Mesh, max_faces }
import ./packed_steps { PackedSteps }
import ./positions
import ./spiral { Step }
import ./surface { Surface }

const magic = "PEEL"
const version = 1

// A surface that was rebuilt from its bits, so its faces are in the spiral's order.
pub type Peel { pub readonly surface: Surface }

// Returns the face that the spiral reached by crossing this edge, if it did cross it outward.
pub fn Peel.face_entered_by(self, edge: u32) -> u32? {
  twin = @surface.twins[edge]
  is_gate = twin % 3 == 0 and twin > 0
  if is_gate { twin / 3 } else { none }
}

// The same shape and spiral, with every face pointing the other way.
pub fn Peel.turned(self) -> Peel {
  spec before = @surface.mesh
  spec after = result.surface.mesh

  // No vertex moves, so this is never the mirror image.
  claim identical(after.points, before.points) and after.corners.size == before.corners.size
  claim every face in 0..before.face_count() {
    after.corners[3 * face] == before.corners[3 * face + 1]
      and after.corners[3 * face + 1] == before.corners[3 * face]
      and after.corners[3 * face + 2] == before.corners[3 * face + 2]
  }

  // Swapping the first two corners keeps each gate as its face's first edge.
  corners = @surface.mesh.corners
  swapped = List.filled_by(corners.size, corner => corners[corner + [1, -1, 0][corner % 3]])
  surface = Surface.of(Mesh { points: copy @surface.mesh.points, corners: swapped }) catch _ {
    panic("a sphere is one from either side")
  }

  Peel { surface }
}

pub table Damage  | message: Str {
  not_peel        | "this isn't a .peel file"
  unknown_version | "this version of the .peel format isn't known"
  bad_checksum    | "the file is damaged or cut short"
  bad_size        | "the file's size doesn't match its number of faces"
  bad_steps       | "the file's bits don't describe a closed surface"
  bad_positions   | "the file's vertex positions aren't valid"
}

pub fn encode(surface: Surface) -> List<u8> {
  spec face_count = surface.mesh.face_count()
  claim result.slice(9, 9 + connectivity_size(face_count)) is some(steps)
    and loops.ends_at(loops.padded(steps), 2 * face_count - 1)

  recorded = spiral.record(surface)
  steps = checked_steps(pack(recorded.steps), surface.mesh.face_count())
  var output = header(surface.mesh.face_count())
  output.extend(steps)
  positions.write(recorded.points, edit output)
  output.put_le32(crc.crc32(0, output))
  output
}

// `spiral.record` isn't proved, so what it gives is checked on every call.
fn checked_steps(take packed: List<u8>, face_count: Size) -> List<u8> {
  claim result.size == connectivity_size(face_count)
    and loops.ends_at(loops.padded(result), 2 * face_count - 1)

  if PackedSteps.of(packed, face_count) is none { panic("a surface's steps close up") }
  packed
}

pub fn header(face_count: Size) -> List<u8> {
  proved require face_count <= max_faces
  claim never panics
  claim result.size == 9 and result.le32(5) == u32.of(face_count)

  concat([magic, [u8(version)], u32(face_count).le_bytes()])
}

pub fn decode(file: [u8]) -> Peel fails Damage {
  claim never panics

  var input = cursor.new(checked_contents(file))
  mesh = read_mesh(edit input) catch e {
    fail match e {
      cursor.Error { kind: :truncated, .. } => Damage.bad_size
      cursor.Error(_) | positions.BadPositions(_) => Damage.bad_positions
      spiral.BadSteps(_) => Damage.bad_steps
    }
  }

  if not input.is_at_end() { fail :bad_size }

  // Steps that weren't recorded from a surface can close up with an edge that's used twice.
  Peel { surface: Surface.of(mesh) catch _ { fail :bad_steps } }
}

// Returns what's between the version and the checksum.
pub fn checked_contents(file: [u8]) -> [u8] fails Damage {
  claim never panics

  if not file.starts_with(magic) { fail :not_peel }
  (start, end) = (magic.size + 1, file.size - 4)
  if end < start { fail :bad_checksum }
  if file[magic.size] != version { fail :unknown_version }
  if crc.crc32(0, file[..end]) != file.load_le32(end) { fail :bad_checksum }
  file[start..end]
}

fn read_mesh(edit input: cursor.Cursor) -> Mesh {
  claim never panics
  claim if succeeds { result.is_well_formed() }

  face_count = Int(input.le32())
  if not 2 <= face_count <= max_faces { fail spiral.BadSteps {} }
  corners = spiral.replay(unpack(input.bytes(connectivity_size(face_count)), face_count - 1))
  Mesh { points: positions.read(edit input, face_count / 2 + 2), corners }
}

// How many of a file's bytes say how the faces are joined.
pub fn connectivity_size(face_count: Size) -> Size { (2 * face_count + 6) / 8 }

// Returns a step's bits, and how many there are.
table code_of(step: Step) -> (Int, Int) {
  :create => (0b0, 1)
  :split  => (0b100, 3)
  :right  => (0b101, 3)
  :left   => (0b110, 3)
  :end    => (0b111, 3)
}

const step_starting_with: [Step; 8] = [
  :create,
  :create,
  :create,
  :create,
  :split,
  :right,
  :left,
  :end,
]

spec fn bit_count(steps: [Step]) -> Int { steps.sum(step => loops.width_of(step)) }

// The codes of any steps that close up into F faces add up to 2F - 1 bits.
//
// Nothing calls this, as it's here for its claim. With the one on `unpack`, that's all that gives
// the size of the steps that the plain decoder accepts. The claims on `encode` and `PackedSteps.of`
// cover only steps that have passed `PackedSteps.of`, which the plain decoder never asks.
pub fn takes_two_bits_a_face(steps: [Step]) -> ProofOnly<Bool> {
  require steps.size < max_faces
  claim result

  corners = spiral.replay(steps) catch _ { return proof_only(true) }
  proof_only(
    steps.sum(step => code_of(step).1) == 2 * (corners.size / 3) - 1
      and bit_count(steps) == 2 * (corners.size / 3) - 1
  )
}

pub fn pack(steps: [Step]) -> List<u8> {
  var writer = bits.Writer.new()
  for step in steps {
    (code, width) = code_of(step)
    writer.put(code, width)
  }

  writer.finish()
}

spec fn are_in(packed: [u8], steps: [Step]) -> Bool {
  every index, step in steps { step == loops.step_at(packed, bit_count(steps[..index])) }
}

fn unpack(packed: [u8], count: Size) -> List<Step> fails spiral.BadSteps {
  // These are the steps that the bits have, one after another.
  claim if succeeds { result.size == count and are_in(packed, result) }

  var steps = List<Step>(), reader = bits.reader(packed)
  for done in 0..count {
    invariant steps.size == done and reader.position == bit_count(steps) and are_in(packed, steps)

    proof loops.step_in_word(reader.peek(), packed, reader.position)
    step = step_starting_with[reader.peek() >> 61]
    reader.skip(code_of(step).1) catch _ { fail spiral.BadSteps {} }
    steps.push(step)
  }

  if reader.align() != 0 { fail spiral.BadSteps {} }
  steps
}
