// Turns a .peel file into OBJ text on all cores, without ever holding the whole mesh.
import parallel
import ./decimal
import ./obj
import ./packed_positions { PackedPositions }
import ./packed_steps { PackedSteps, Replay }
import ./peel { Damage, Peel }

// A file in which nothing is damaged.
pub type Decoder { contents: Contents, piece_size: Size }

type Contents = packed(PackedSteps, PackedPositions, section: [u8]) | unpacked(Peel)

// `piece_size` is about how many lines one core writes at a time.
pub fn Decoder.of(file: [u8], piece_size: Size = obj.lines_per_piece) -> Decoder fails Damage {
  require 0 < piece_size <= obj.lines_per_piece

  // The plain decoder names the damage, and reads files whose numbers are too long for this one.
  contents = checked(peel.checked_contents(file), piece_size) else :unpacked(peel.decode(file))
  Decoder { contents, piece_size }
}

fn checked(contents: [u8], piece_size: Size) -> Contents? {
  face_count = Int(try contents.le32(0))
  steps_end = 4 + peel.connectivity_size(face_count)
  if not 2 <= face_count < decimal.max_numeral - 3 or steps_end > contents.size { return none }

  section = contents[steps_end..]

  // A vertex usually takes six to nine bytes.
  (steps, positions) = parallel.both_complete(
    () => PackedSteps.of(contents[4..steps_end], face_count),
    () => PackedPositions.of(section, face_count / 2 + 2, 6 * piece_size),
  )
  :packed(try steps, try positions, section)
}

const pieces_at_once = 6

// Passes the text to `add` in pieces.
pub fn Decoder.write<E>(self, add: fn(take List<u8>) fails E) {
  match @contents {
    :unpacked(decoded) => obj.write(decoded.surface.mesh, piece => add(copy piece))
    :packed(steps, positions, section) => {
      for first in 0..positions.block_count() by pieces_at_once {
        count = min(pieces_at_once, positions.block_count() - first)
        pieces = parallel.filled_by(count, k => positions.lines(section, first + k))
        for piece in take pieces { add(piece) }
      }

      add(copy packed_steps.first_line.bytes)
      var replay = Replay.new()
      for _ in 1..steps.face_count by @piece_size { add(replay.next_lines(steps, @piece_size)) }
    }
  }
}
