// Records the spiral from each vertex's ring. It gives the steps of `spiral.record`, which goes
// from face to face, and so has to wait for memory at each one if they're stored in no order.
//
// This keeps the rim as `spiral.replay` does. Until the gate's right vertex changes, the tips are
// just its neighbors in turn. The next right vertices have long been on the rim, so their rings can
// be fetched ahead of time.
import ./packed_steps { end_code, left_code, right_code, split_code }
import ./peel
import ./rings { Rings, neighbor }

pub data Walk {
  face_count: Size,
  vertex_count: Size,  // One more than the highest vertex.
  steps: List<u8>,     // As they're packed in the file.
  order: List<u32>,    // The vertices in the order that they were met.
}

// Returns none unless the mesh is in one part and has no handles. Euler's formula shows that it has
// none, once the walk has shown that it's in one part by meeting every vertex.
pub simd fn Walk.of(rings: Rings, first_face: [u32; 3]) -> Walk? {
  if rings.face_count != 2 * rings.used_vertex_count - 4 { return none }

  var order = List.filled(rings.used_vertex_count, u32(0))
  var rim = List.filled(order.size + look_ahead, u32(0))
  var met = List.filled(rings.vertex_count.ceil_div(64), u64(0))
  for index, vertex in first_face {
    (order[index], rim[2 - index]) = (vertex, vertex)
    met[vertex / 64] |= u64(1) << (vertex % 64)
  }

  var codes = Codes.new(rings.face_count), waiting_loops = List<(u32, u32)>()
  var last_places = Map<u32, Int>()
  var start = 0, stop = 3, met_count = 3, position = 0, left = first_face[0]
  var (ring, place) = locate(rings, rim[0], left, edit last_places)
  loop {
    (right, following) = (rim[start], rim[start + 1])
    rings.prefetch_long_ring(rim[min(start + look_ahead, stop - 1)])
    if place >= ring.size { return none }

    // This is asked early, so that it's ready however the branches below turn out.
    upcoming = rings.short_ring(following, right)

    loop {
      place = if place + 1 == ring.size { 0 } else { place + 1 }
      tip = neighbor(ring[place])
      if tip == following { break }

      if ((met[tip / 64] >> (tip % 64)) & 1) == 0 {
        met[tip / 64] |= u64(1) << (tip % 64)
        rings.prefetch_slot(tip)
        (order[met_count], rim[stop]) = (tip, tip)
        (met_count, stop, position, left) = (met_count + 1, stop + 1, position + 1, tip)
      } else if tip == rim[stop - 2] {
        codes.put(edit position, left_code)
        (stop, left) = (stop - 1, tip)
      } else {
        break
      }
    }

    tip = neighbor(ring[place])
    if tip != following {
      codes.put(edit position, split_code)
      if ring.size > longest_plain_search { last_places[right] = place }
      middle = start + 2 + try find_from_both_ends(rim[start + 2..max(start + 2, stop - 2)], tip)

      // The right loop is often a single face, which is cheaper to see now than when its turn
      // comes.
      is_one_face = (middle == start + 2)
        & (neighbor(ring[if place + 1 == ring.size { 0 } else { place + 1 }]) == following)
      waiting_loops.push(
        (u32(start * Int(not is_one_face)), u32((middle + 1) * Int(not is_one_face)))
      )
      start = middle
    } else if stop - start > 3 {
      codes.put(edit position, right_code)
      start += 1
      if upcoming is some((next_ring, before)) and before < next_ring.size {
        (ring, place) = (next_ring, if before + 1 == next_ring.size { 0 } else { before + 1 })
        continue
      }
    } else {
      codes.put(edit position, end_code)
      while waiting_loops.last() is some((_, 0)) {
        waiting_loops.pop()
        codes.put(edit position, end_code)
      }

      (start, stop) = waiting_loops.pop() else break
      left = rim[stop - 1]

      // Most of these loops are small, and have waited so long that they've left the cache.
      if waiting_loops.get(waiting_loops.size - 8 * look_ahead) is some((later, _)) {
        rim.prefetch(later)
      }

      if waiting_loops.get(waiting_loops.size - 4 * look_ahead) is some((later, _)) {
        for index in 0..3 { rings.prefetch_slot(rim[later + index]) }
      }
    }

    (ring, place) = locate(rings, rim[start], rim[stop - 1], edit last_places)
  }

  if met_count != order.size { return none }
  steps = codes.packed(rings.face_count)
  Walk { face_count: rings.face_count, vertex_count: rings.vertex_count, steps, order }
}

inline fn locate(
  rings: Rings,
  vertex: u32,
  wanted: u32,
  edit last_places: Map<u32, Int>,
) -> ([u32], Int) {
  rings.short_ring(vertex, wanted)
    else find_in_long_ring(rings.long_ring(vertex), vertex, wanted, edit last_places)
}

const look_ahead = 6
const longest_plain_search = 32

// Returns the ring and the neighbor's place in it, or the ring's size if it isn't there.
//
// The walk may come back to a vertex many times, but each time at an earlier place in its ring. So
// searching backward from the last place takes time in proportion to the ring's size in all.
fn find_in_long_ring(
  ring: [u32],
  vertex: u32,
  wanted: u32,
  edit last_places: Map<u32, Int>,
) -> ([u32], Int) {
  if ring.size <= longest_plain_search { return (ring, ring.find(wanted) else ring.size) }

  edit place = last_places.get_or_insert(vertex, 0)
  place =
    ring[..place + 1].find_last(wanted) else ring.find_last(wanted) else return (ring, ring.size)
  (ring, place)
}

// This takes time in proportion to the smaller of a split's two loops, and so n log n at worst in
// all.
inline fn find_from_both_ends(vertices: [u32], wanted: u32) -> Int? {
  for index in 0..vertices.size.ceil_div(2) {
    if vertices[index] == wanted { return index }
    if vertices[vertices.size - 1 - index] == wanted { return vertices.size - 1 - index }
  }

  none
}

// A create is a 0, so only the other codes are written. Each word has 32 bits in its high half, and
// lets the last code run over into its low half.
type Codes { words: List<u64> }

fn Codes.new(face_count: Size) -> Codes {
  Codes { words: List.filled(face_count / 16 + 1, u64(0)) }
}

inline fn Codes.put(edit self, edit position: Int, code: u64) {
  @words[position >> 5] |= code << (61 - (position & 31))
  position += 3
}

fn Codes.packed(self, face_count: Size) -> List<u8> {
  var bytes = List.filled(4 * @words.size, u8(0)), carried: u32 = 0
  for index, word in @words {
    bytes.store_be32(4 * index, u32(word >> 32) | carried)
    carried = u32.wrap(word)
  }

  bytes.truncate(peel.connectivity_size(face_count))
  bytes
}
