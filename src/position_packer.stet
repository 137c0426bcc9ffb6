// Packs the scanned vertices in the spiral's order, in blocks that any core can make. The bytes are
// those of `positions.write`.
import leb128
import parallel
import ./mesh { Point, max_vertices }
import ./positions { Places, as_floats, max_places, powers_of_ten }
import ./scanner { Short, Vertices, millionths_in }

// The vertices stay in the parts that they were scanned in.
pub type VertexTable {
  parts: List<Vertices>,
  pub readonly starts: List<Size>,  // The number of each part's first vertex, and then the total.
  nearest_parts: List<u32>,         // The part that has every `signpost_gap`th vertex.
  is_all_short: Bool,
}
  claim are_starts(@parts, @starts) and are_signposts(@starts, @nearest_parts)
  claim not @is_all_short or every part in @parts { part.floats.is_empty() }

spec fn are_starts(parts: [Vertices], starts: [Size]) -> Bool {
  starts.size == parts.size + 1
    and starts[0] == 0
    and (every start in starts { start <= max_vertices })
    and every number, part in parts { starts[number + 1] == starts[number] + part.count() }
}

spec fn are_signposts(starts: [Size], nearest_parts: [u32]) -> Bool {
  starts.last() is some(total)
    and nearest_parts.size == total.ceil_div(signpost_gap)
    and every index, part in nearest_parts {
      part < starts.size - 1 and starts[part] <= index * signpost_gap
    }
}

const signpost_gap = 128

// Returns none if there are too many to number with 32 bits.
pub fn VertexTable.of(take parts: List<Vertices>) -> VertexTable? {
  claim never panics

  var starts: List<Size> = [0], nearest_parts = List<u32>()
  for number, part in parts {
    end = starts[number] + part.count()
    if end > max_vertices { return none }
    starts.push(end)
    nearest_parts.grow_to(end.ceil_div(signpost_gap), try u32.of(number))
  }

  is_all_short = parts.all(part => part.floats.is_empty())
  VertexTable { parts, starts, nearest_parts, is_all_short }
}

pub fn VertexTable.count(self) -> Size { @starts[@parts.size] }

pub spec fn VertexTable.has_all(self, vertices: [u32]) -> Bool {
  every vertex in vertices { vertex < @count() }
}

// Returns a vertex's part, and its index there.
inline fn VertexTable.find(self, vertex: u32) -> (Int, Int) {
  proved require vertex < @count()
  claim never panics
  claim 0 <= result.0 < @parts.size and 0 <= result.1 < @parts[result.0].count()

  var part = Int(@nearest_parts[vertex / signpost_gap])
  while vertex >= @starts[part + 1] { part += 1 }

  (part, vertex - @starts[part])
}

fn VertexTable.point(self, vertex: u32) -> Point {
  proved require vertex < @count()
  claim never panics

  (part, index) = @find(vertex)
  @parts[part].point(index)
}

// Returns the vertices' coordinates, one after another. It asks for a few dozen before it reads
// any, so that they wait for memory together.
fn VertexTable.shorts(self, vertices: [u32]) -> List<Short> {
  proved require @has_all(vertices) and @is_all_short
  claim never panics

  var shorts = List<Short>(), places = [(0, 0); 64]
  shorts.reserve(3 * vertices.size)
  for batch in vertices.chunks(places.size) {
    for number, vertex in batch {
      invariant every (part, index) in places[..number] {
        0 <= part < @parts.size and 0 <= index < @parts[part].shorts.size / 3
      }

      (part, index) = @find(vertex)
      @parts[part].shorts.prefetch(3 * index + 1)
      places[number] = (part, index)
    }

    for (part, index) in places[..batch.size] {
      shorts.extend(@parts[part].shorts[3 * index..3 * index + 3])
    }
  }

  shorts
}

// The positions are floats if `places` is none.
pub type PositionPacker {
  pub readonly table: VertexTable,
  pub readonly order: List<u32>,
  block_size: Size,
  places: Places?,
}
  claim @table.has_all(@order) and @block_size > 0
  claim if @places is some(places) {
    (places == 6 and @table.is_all_short) or @table.fits(@order, places)
  }

spec fn VertexTable.fits(self, vertices: [u32], places: Places) -> Bool {
  every vertex in vertices { vertex < @count() and fits(@point(vertex), places) }
}

pub fn PositionPacker.of(
  take table: VertexTable,
  take order: List<u32>,
  block_size: Size,
) -> PositionPacker {
  require block_size > 0
  proved require table.has_all(order)
  claim never panics
  claim identical(result.table, table) and result.order == order

  blocks = order.chunks(block_size).list()
  for places in 0..=max_places {
    // Too few places nearly always show in the first few vertices.
    if (places == 6 and table.is_all_short)
        or (all_fit(table, order.first_items(16), places)
          and parallel.map(blocks, block => all_fit(table, block, places)).all(fit => fit)) {
      return PositionPacker { table, order, block_size, places }
    }
  }

  PositionPacker { table, order, block_size, places: none }
}

fn all_fit(table: VertexTable, vertices: [u32], places: Places) -> Bool {
  proved require table.has_all(vertices)
  claim never panics
  claim if result { table.fits(vertices, places) }

  for first in 0..vertices.size by 256 {
    points = vertices[first..].first_items(256).map(vertex => table.point(vertex))
    if not points.all(point => fits(point, places)) { return false }
  }

  true
}

inline fn fits(point: Point, places: Places) -> Bool {
  [point.x, point.y, point.z].all(
    x => positions.digits_of(x, F64(powers_of_ten[places])) is not none
  )
}

pub fn PositionPacker.block_count(self) -> Size { @order.size.ceil_div(@block_size) }

pub fn PositionPacker.form(self) -> u8 {
  if @places is some(places) { u8(places) } else { as_floats }
}

pub fn PositionPacker.block(self, number: Size) -> List<u8> {
  proved require number < @block_count()
  claim never panics

  first = number * @block_size
  var bytes = List<u8>()
  places = @places else {
    for point in @order.chunk_up_to(number, @block_size).map(vertex => @table.point(vertex)) {
      bytes.put_le64s([point.x, point.y, point.z], x => x.bits())
    }

    return bytes
  }

  // A block after the first also needs the vertex before it.
  skipped = Int(first > 0)
  vertices = @order[first - skipped..].first_items(@block_size + skipped)
  if places == 6 and @table.is_all_short {
    shorts = @table.shorts(vertices)
    return if first > 0 {
      packed_shorts(shorts)
    } else {
      packed_shorts(List.filled(3, i32(0)) + shorts)
    }
  }

  unit = F64(powers_of_ten[places])
  var last = [0; 3]
  for index, point in vertices.map(vertex => @table.point(vertex)) {
    for axis, x in [point.x, point.y, point.z] {
      digits = positions.digits_of(x, unit) else panic("every vertex fits these places")
      if index >= skipped { leb128.put_zigzag(edit bytes, digits - last[axis]) }
      last[axis] = digits
    }
  }

  bytes
}

// Packs each coordinate's change from the one that's three before it. A change takes at most five
// bytes. Its size can't be predicted, so they're all spread out in vectors first.
simd fn packed_shorts(shorts: [Short]) -> List<u8> {
  claim never panics

  var bytes = List.filled(5 * shorts.size + 8, u8(0)), end: Size = 0, varints = [u64(0); 256]
  for first in 3..shorts.size by varints.size {
    now = shorts[first..].first_items(varints.size)
    before = shorts[first - 3..first - 3 + now.size]
    for index in 0..now.size {
      change = millionths_in(now[index]) - millionths_in(before[index])
      varints[index] = varint_of(u64.wrap((change << 1) ^ (change >> 63)))
    }

    for index, varint in varints[..now.size] {
      invariant end <= 5 * (first + index)

      bytes.store_le64(end, varint)
      end += Int(varint >> 56)
    }
  }

  bytes.truncate(end)
  bytes
}

// Returns the bytes of a number below 2^35, with their count in the highest byte.
inline fn varint_of(number: u64) -> u64 {
  claim result >> 56 <= 5 by bits

  halves = (number & 0x3fff) | ((number & 0xfff_c000) << 2) | ((number & 0x7_f000_0000) << 4)
  groups = halves + (halves & 0x3f80_3f80)

  // The top bit of each byte is set if any later byte isn't 0.
  next = groups >> 8
  nearby = next | (next >> 8)
  more = ((nearby | (nearby >> 16)) + 0x7f7f_7f7f) & 0x8080_8080
  pairs = (more >> 7) + (more >> 15)
  groups | more | ((((pairs + (pairs >> 16)) & 7) + 1) << 56)
}
