// Turns a .peel file into OBJ text on all cores, without ever holding the whole mesh.
import parallel
import ./mesh { max_faces }
import ./obj
import ./packed_positions { PackedPositions }
import ./packed_steps { PackedSteps, Replay }
import ./peel { Damage }

// A file in which nothing is damaged.
pub type Decoder { steps: PackedSteps, positions: PackedPositions, section: [u8], piece_size: Size }

// `piece_size` is about how many lines one core writes at a time.
pub fn Decoder.of(file: [u8], piece_size: Size = obj.lines_per_piece) -> Decoder fails Damage {
  require 0 < piece_size <= obj.lines_per_piece

  if checked(peel.checked_contents(file), piece_size) is some(decoder) { return decoder }

  // The plain decoder says what's wrong.
  _ = peel.decode(file)
  panic("the two decoders refuse the same files")
}

fn checked(contents: [u8], piece_size: Size) -> Decoder? {
  face_count = Int(try contents.le32(0))
  steps_end = 4 + peel.connectivity_size(face_count)
  if not 2 <= face_count <= max_faces or steps_end > contents.size { return none }

  section = contents[steps_end..]

  // A vertex usually takes six to nine bytes.
  (steps, positions) = parallel.both_complete(
    () => PackedSteps.of(contents[4..steps_end], face_count),
    () => PackedPositions.of(section, face_count / 2 + 2, 6 * piece_size),
  )
  Decoder { steps: try steps, positions: try positions, section, piece_size }
}

const pieces_at_once = 6

// Passes the text to `add` in pieces.
pub fn Decoder.write<E>(self, add: fn(take List<u8>) fails E) {
  block_count = @positions.block_count()
  for first in 0..block_count by pieces_at_once {
    count = min(pieces_at_once, block_count - first)
    for piece in take parallel.filled_by(count, k => @positions.lines(@section, first + k)) {
      add(piece)
    }
  }

  // One core replays the next faces while the others write these.
  var replay = Replay.new()
  var corners = replay.next_faces(@steps, pieces_at_once * @piece_size)
  while not corners.is_empty() {
    parts = corners.chunks(3 * @piece_size).list()
    (pieces, following) = parallel.both_complete(
      () => parallel.map(parts, part => obj.face_lines(part)),
      () => replay.next_faces(@steps, pieces_at_once * @piece_size),
    )
    for piece in take pieces { add(piece) }
    corners = following
  }
}
