// Turns a .peel file into OBJ text on all cores, without ever holding the whole mesh.
import parallel
import ./decimal
import ./obj
import ./output
import ./packed_positions { PackedPositions }
import ./packed_steps { PackedSteps, Replay }
import ./peel { Damage, Peel }
import ./sphere

// A file in which nothing is damaged.
pub type Decoder {
  contents: Contents,
  piece_size: Size,
  done: Size = 0,  // How many blocks of positions it has written, or lines if it's unpacked.
  replay: Replay = Replay.new(),
}
  claim 0 < @piece_size <= obj.lines_per_piece and @contents.is_whole()
  claim if @contents is :packed(steps, _, _) { @replay.is_of(steps) }

type Contents = packed(PackedSteps, PackedPositions, section: [u8]) | unpacked(Peel)

// Whether the faces form a sphere, and there's a position for each of their vertices.
spec fn Contents.is_whole(self) -> Bool {
  match self {
    :packed(steps, positions, section) => positions.section == section
      and steps.face_count < decimal.max_numeral - 3
      and sphere.is_sphere(steps.corners())
      and every vertex in steps.corners() { vertex < positions.vertex_count() }
    :unpacked(decoded) =>
      decoded.surface.mesh.is_well_formed() and sphere.is_sphere(decoded.surface.mesh.corners)
  }
}

// `piece_size` is about how many lines one core writes at a time.
pub fn Decoder.of(file: [u8], piece_size: Size = obj.lines_per_piece) -> Decoder fails Damage {
  require 0 < piece_size <= obj.lines_per_piece
  claim never panics

  // The plain decoder names the damage, and reads files whose numbers are too long for this one.
  contents = checked(peel.checked_contents(file), piece_size) else :unpacked(peel.decode(file))
  Decoder { contents, piece_size }
}

fn checked(contents: [u8], piece_size: Size) -> Contents? {
  proved require 0 < piece_size <= obj.lines_per_piece
  claim never panics
  claim if result is some(found) { found.is_whole() }

  face_count = Int(try contents.le32(0))
  steps_end = 4 + peel.connectivity_size(face_count)
  if not 2 <= face_count < decimal.max_numeral - 3 or steps_end > contents.size { return none }

  section = contents[steps_end..]

  // A vertex usually takes six to nine bytes.
  (steps, positions) = parallel.both_complete(
    () => PackedSteps.of(contents[4..steps_end], face_count),
    () => PackedPositions.of(section, face_count / 2 + 2, 6 * piece_size),
  )
  :packed(try steps, try positions, section)
}

const pieces_at_once = 6

pub Decoder is output.Source {
  fn next_batch(edit self) -> output.Batch? {
    claim never panics

    // It doesn't stop before the last vertex and the last face.
    claim if result is none and @contents is :packed(steps, positions, _) {
      @done >= positions.block_count() and @replay.is_done(steps)
    }

    match @contents {
      :unpacked(decoded) => {
        // The lines of the vertices, and then those of the faces.
        mesh = decoded.surface.mesh
        count = pieces_at_once * @piece_size
        if @done < mesh.points.size {
          points = mesh.points[@done..].first_items(count)
          @done += points.size
          return [obj.point_lines(points)]
        }

        corner = 3 * (@done - mesh.points.size)
        if corner >= mesh.corners.size { return none }
        corners = mesh.corners[corner..].first_items(3 * count)
        @done += corners.size / 3
        [obj.face_lines(corners)]
      }
      :packed(steps, positions, section) => {
        first = @done
        count = min(pieces_at_once, positions.block_count() - first)
        if count > 0 {
          @done += count
          return parallel.filled_by(count, k => positions.lines(section, first + k))
        }

        if @replay.is_done(steps) { return none }
        List.filled_by(pieces_at_once, _ => @replay.next_lines(steps, @piece_size))
      }
    }
  }
}
