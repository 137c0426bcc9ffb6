// Turns an OBJ file into a .peel file on all cores, without ever holding the whole text.
//
// Most files have their vertices first, and the walk needs only the faces. So the file is read in
// chunks from its end until the faces run out, and then the rest is read during the walk.
import cores
import crc
import io
import parallel
import ./input { Input }
import ./mesh { max_vertices }
import ./obj
import ./output
import ./peel
import ./position_packer { PositionPacker, VertexTable }
import ./rings { Rings, Wedges }
import ./scanner { Scan }
import ./walk { Walk }

// Small enough for a core's cache. Tests make it smaller.
const usual_chunk_size = 1 << 18

pub type Encoder {
  pub readonly face_count: Size,
  pub readonly size: Size = 0,  // How many bytes it has given out.
  start: List<u8>,              // What comes before the first position.
  positions: PositionPacker,
  blocks_done: Size = 0,
  checksum: u32 = 0,
  corners: ProofOnly<List<u32>>,  // Those of the faces that were scanned.
}
  claim @blocks_done <= @positions.block_count()

// Whether each scanned face has three vertices that were scanned too, and the file begins with
// steps that record those faces.
spec fn Encoder.is_exact(self) -> Bool {
  steps_end = 9 + (2 * @face_count + 6) / 8
  @corners.size == 3 * @face_count
    and @positions.table.has_all(@corners)
    and @start.size == steps_end + 1
    and @start.le32(5) == u32.of(@face_count)
    and walk.records(@start[9..steps_end], @positions.order, @corners)
}

// The plain encoder has to say what's wrong, or else the file isn't an OBJ of triangles, or has too
// many vertices for rings.
data Declined {}

// Returns none if the input is for the plain encoder.
pub fn Encoder.of(input: Input, chunk_size: Size = usual_chunk_size) -> Encoder? fails io.Error {
  require chunk_size > 0
  claim never panics
  claim if succeeds and result is some(encoder) { encoder.is_exact() }

  prepare(Chunks { input, size: chunk_size }) catch Declined(_) { none }
}

fn prepare(chunks: Chunks) -> Encoder {
  claim never panics
  claim if succeeds { result.is_exact() }

  var faces = read_faces(chunks, none)
  var scans = faces.scans.take()
  unread = Size.of(chunks.count() - scans.size) else fail Declined {}
  var (walk, early_scans) = walk_while_scanning(faces, chunks, unread)
  is_complete =
    early_scans.all(scan => not scan.has_faces) and scans.all(scan => not scan.is_missing_faces)
  early_scans.append(scans)
  var parts = List<scanner.Vertices>()
  for scan in take early_scans { parts.push(take scan.vertices) }
  table = VertexTable.of(parts) else fail Declined {}

  if not is_complete { walk = read_faces(chunks, table.starts).walk() }
  done = take walk else fail Declined {}
  if done.vertex_count > table.count() { fail Declined {} }

  (face_count, corners) = (done.face_count, done.corners)
  var start = peel.header(face_count)
  start.extend(done.steps)
  positions = PositionPacker.of(table, done.into_order(), chunks.size.ceil_div(16))
  start.push(positions.form())
  Encoder { face_count, start, positions, corners }
}

// A chunk has the lines that start in its part of the input.
type Chunks { input: read Input, size: Size where it > 0 }

fn Chunks.count(self) -> Size { @input.size().ceil_div(@size) }

fn Chunks.scan(
  self,
  number: Int,
  vertices_before: Size?,
  edit buffer: List<u8>,
  edit corners: List<u32>,
) -> Scan {
  proved require 0 <= number < @count() and (vertices_before else 0) <= max_vertices
  claim never panics
  claim if succeeds { corners.size % 3 == 0 }

  (start, end) = @input.read_lines(number * @size, @size, edit buffer)
  lines = buffer[start..end]
  text = if number == 0 { lines.strip_prefix(obj.byte_order_mark) else lines } else { lines }
  corners.clear()
  scanner.scan(text, vertices_before, edit corners) else fail Declined {}
}

// What was read from some chunks at the end of the input.
type Faces { wedges: List<Wedges>, first: [u32; 3]?, scans: List<Scan> }

// Hands out chunks to the cores, from the last one back.
type Dealer { left: Size, is_stopped: Bool = false }

fn Dealer.next(edit self) -> Int? {
  if @is_stopped or @left == 0 { return none }
  @left -= 1
  @left
}

fn Dealer.stop(edit self) { @is_stopped = true }

locked port Deal = Dealer { next, stop }

// More cores would mostly add half-empty blocks of wedges.
const most_readers = 8

spec fn are_in_range(vertex_starts: [Size]?) -> Bool {
  every start in vertex_starts else [] { start <= max_vertices }
}

// Reads every chunk if it's told how many vertices come before each. Otherwise it stops at one that
// has vertices and no faces.
fn read_faces(chunks: Chunks, vertex_starts: [Size]?) -> Faces {
  proved require are_in_range(vertex_starts)
  claim never panics

  readers = min(min(cores.count(), most_readers), chunks.count())
  shares = with Deal = Dealer { left: chunks.count() } {
    cores.map(List.filled(readers, 0), _ => read_share(chunks, vertex_starts))
  }

  var wedges = List<Wedges>(), found = List<Found>()
  for share in take shares {
    wedges.push(take share.0)
    found.append(take share.1)
  }

  found.sort_by_int(each => each.number)
  first = found.first_where(each => each.first_face is not none)?.first_face
  var scans = List<Scan>()
  for each in take found { scans.push(take each.scan) }
  Faces { wedges, first, scans }
}

const shortest_vertex_line = "v 0 0 0\n".size

type Found { number: Int, scan: Scan, first_face: [u32; 3]? }

fn read_share(chunks: Chunks, vertex_starts: [Size]?) -> (Wedges, List<Found>) {
  proved require are_in_range(vertex_starts)
  claim never panics

  var wedges = Wedges.new(chunks.input.size() / shortest_vertex_line)
  var found = List<Found>()
  var buffer = List<u8>()
  var corners = List<u32>()
  while Deal.next() is some(number) {
    // Another core's numbers are out of a proof's sight, so they're checked.
    if not 0 <= number < chunks.count() { fail Declined {} }
    vertices_before: Size? = if vertex_starts is some(starts) {
      starts.get(number) else fail Declined {}
    } else {
      none
    }

    scan = chunks.scan(number, vertices_before, edit buffer, edit corners)
    if not wedges.add(corners) { fail Declined {} }
    if vertex_starts is none and not scan.has_faces and scan.vertices.count() > 0 { Deal.stop() }
    first_face: [u32; 3]? = if corners[..] is [a, b, c, ..] { [a, b, c] } else { none }
    found.push(Found { number, scan, first_face })
  }

  (wedges, found)
}

fn Faces.walk(take self) -> Walk? {
  claim never panics
  claim if result is some(done) { done.corners == rings.corners_in(@wedges) }

  Walk.of(try Rings.of(take @wedges), try @first)
}

type Job = walked(Walk?) | scanned(Scan)

// Scans the first `count` chunks for their vertices, while one core walks.
fn walk_while_scanning(take faces: Faces, chunks: Chunks, count: Size) -> (Walk?, List<Scan>) {
  proved require count <= chunks.count()
  claim never panics

  first = faces.first
  rings = Rings.of(take faces.wedges)
  jobs = cores.map(List.filled_by(count + 1, index => index - 1), number => {
    if number < 0 {
      return Job.walked(
        if (rings, first) is (some(all), some(face)) { Walk.of(all, face) } else { none }
      )
    }

    var buffer = List<u8>(), corners = List<u32>()
    Job.scanned(chunks.scan(number, none, edit buffer, edit corners))
  })

  var walk: Walk? = none, scans = List<Scan>()
  for job in take jobs {
    match take job {
      :walked(result) => walk = result
      :scanned(scan) => scans.push(scan)
    }
  }

  (walk, scans)
}

const blocks_at_once = 12

pub Encoder is output.Source {
  fn next_batch(edit self) -> output.Batch? {
    claim if old @blocks_done == 0 and result is some(batch) { batch.first() == old @start }

    (first, positions) = (@blocks_done, @positions)
    if first == positions.block_count() { return none }

    count = min(blocks_at_once, positions.block_count() - first)
    var batch = parallel.filled_by(count, k => positions.block(first + k))
    is_last = first + count == positions.block_count()
    if first == 0 { batch.insert(0, @start.take()) }
    for piece in batch { @checksum = crc.crc32(@checksum, piece) }
    if is_last { batch.push(@checksum.le_bytes().list()) }
    @blocks_done += count
    @size += batch.sum(piece => piece.size)
    batch
  }
}
