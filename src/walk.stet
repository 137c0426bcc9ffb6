// Records the spiral from each vertex's ring. It gives the steps of `spiral.record`, which goes
// from face to face, and so has to wait for memory at each one if they're stored in no order.
//
// This keeps the rim as `spiral.replay` does. Until the gate's right vertex changes, the tips are
// just its neighbors in turn. The next right vertices have long been on the rim, so their rings can
// be fetched ahead of time.
part proofs/walk

import cursor/bits { bit_at }
import ./loops { Loop, filling, keeps_rule, step_at }
import ./mesh { max_faces }
import ./packed_steps { PackedSteps, end_code, left_code, right_code, split_code }
import ./peel
import ./rings { Rings, is_ring, neighbor, vertex_limit }
import ./sphere { has_face, renumbered_face_is_in }
import ./spiral { Step }

pub type Walk {
  pub readonly face_count: Size,
  pub readonly vertex_count: Size,             // One more than the highest vertex.
  pub readonly steps: List<u8>,                // As they're packed in the file.
  pub readonly order: List<u32>,               // The vertices in the order that they were met.
  pub readonly corners: ProofOnly<List<u32>>,  // The mesh's.
}
  claim records(@steps, @order, @corners)
    and @corners.size == 3 * @face_count
    and @face_count <= 2 * vertex_limit
  claim (every vertex in @corners { vertex < @vertex_count })
    and every vertex in @order { vertex < @vertex_count }

pub fn Walk.into_order(take self) -> List<u32> { take @order }

// Whether the mesh is a sphere, and these steps take 2F - 1 bits, keep the decoder's rule, and
// replay as just its faces.
pub spec fn records(steps: [u8], order: [u32], corners: [u32]) -> Bool {
  (bytes, face_count) = (loops.padded(steps), corners.size / 3)
  sphere.is_sphere(corners)
    and face_count <= max_faces
    and steps.size == (2 * face_count + 6) / 8
    and loops.close_up(bytes, face_count)
    and loops.ends_at(bytes, 2 * face_count - 1)
    and order.size == face_count / 2 + 2
    and order.all_distinct(vertex => vertex)
    and sphere.have_same_faces(loops.corners_of(bytes), order, corners)
}

// The round trip of the faces. `decode` accepts any steps that `encode` writes, and replays them as
// the mesh's faces, with each vertex numbered by its place in the order.
pub proof fn decoding_undoes(walk: Walk) {
  claim PackedSteps.of(walk.steps, walk.face_count) is some(steps)
    and sphere.have_same_faces(steps.corners(), walk.order, walk.corners)
}

// Returns none unless the mesh is in one part and has no handles. Euler's formula shows that it has
// none, once the walk has shown that it's in one part by meeting every vertex.
//
// It relies on each ring by itself, and checks whatever depends on their agreeing with each other.
pub simd fn Walk.of(rings: Rings, first_face: [u32; 3]) -> Walk? {
  claim never panics
  claim if result is some(walk) { walk.corners == rings.corners }

  if rings.face_count != 2 * rings.used_vertex_count - 4 or not starts_well(rings, first_face) {
    return none
  }

  var order = List.filled(rings.used_vertex_count, u32(0))
  var rim = List.filled(order.size + look_ahead, u32(0))
  var met = List.filled(rings.vertex_count.ceil_div(64), u64(0))
  for index, vertex in first_face {
    invariant every k in 0..index {
      order[k] == first_face[k] and rim[2 - k] == first_face[k] and is_marked(met, first_face[k])
    }

    invariant every each in rim { each < rings.vertex_count }

    (order[index], rim[2 - index]) = (vertex, vertex)
    mark(edit met, vertex)
  }

  var codes = Codes.new(rings.face_count), waiting_loops = List<(u32, u32)>()
  var last_places = Map<u32, Size>()
  var start = 0, stop = 3, met_count = 3, position = 0, left = first_face[0]
  var (ring, place) = locate(rings, rim[0], left, edit last_places)
  spec first = first_progress(rings.corners, first_face)
  spec var now = first
  proof starts_on_track(rings.corners, first_face)
  loop {
    invariant now.is_after(first) and now.creates == 0
    invariant now.has_written(codes, position)
      and now.has_met(order, met_count, met, rings.vertex_count)
    invariant now.has_rim(rim, start, stop, rings.vertex_count)
      and now.has_waiting(rim, waiting_loops, start)
    invariant left == rim[stop - 1] and rings.has_place(rim[start], ring, place, left)

    (right, following) = (rim[start], rim[start + 1])
    rings.prefetch_long_ring(rim[min(start + look_ahead, stop - 1)])
    if place >= ring.size { return none }

    // This is asked early, so that it's ready however the branches below turn out.
    upcoming = rings.short_ring(following, right)

    // The rim's vertices from here on are those of the latest run of creates.
    var settled = stop
    loop {
      invariant now.is_after(first) and now.creates == stop - settled and settled <= stop
      invariant now.has_written(codes, position)
        and now.has_met(order, met_count, met, rings.vertex_count)
      invariant now.has_rim(rim, start, stop, rings.vertex_count)
        and now.has_waiting(rim, waiting_loops, start)
      invariant left == rim[stop - 1] and right == rim[start] and following == rim[start + 1]
      invariant 0 <= place < ring.size and neighbor(ring[place]) == left

      place = if place + 1 == ring.size { 0 } else { place + 1 }
      tip = neighbor(ring[place])
      prove has_face(rings.corners, left, right, tip) and tip < rings.vertex_count
      if tip == following { break }

      if ((met[tip / 64] >> (tip % 64)) & 1) == 0 {
        if met_count == order.size { return none }
        prove not is_marked(met, tip)
        mark(edit met, tip)
        rings.prefetch_slot(tip)
        (order[met_count], rim[stop]) = (tip, tip)
        (met_count, stop, position, left) = (met_count + 1, stop + 1, position + 1, tip)
        spec now = now.take_step(:create, tip, 0)
      } else if tip == rim[stop - 2] and stop == settled {
        codes.put(edit position, left_code)
        (stop, settled, left) = (stop - 1, stop - 1, tip)
        spec now = now.take_step(:left, tip, 0)
      } else {
        break
      }
    }

    tip = neighbor(ring[place])
    if tip != following {
      codes.put(edit position, split_code)
      if ring.size > longest_plain_search { last_places[right] = place }
      middle = start + 2 + try find_from_both_ends(rim[start + 2..max(start + 2, stop - 2)], tip)
      if middle >= settled - 1 { return none }
      spec now = now.take_step(:split, tip, middle - start)

      // The right loop is often a single face, which is cheaper to see now than when its turn
      // comes.
      is_one_face = (middle == start + 2)
        & (neighbor(ring[if place + 1 == ring.size { 0 } else { place + 1 }]) == following)
      prove if is_one_face { has_face(rings.corners, tip, right, following) }
      waiting_loops.push(
        (u32(start * Int(not is_one_face)), u32((middle + 1) * Int(not is_one_face)))
      )
      start = middle
      prove now.has_waiting(rim, waiting_loops, start) by { cases is_one_face }
    } else if stop - start > 3 {
      codes.put(edit position, right_code)
      spec now = now.take_step(:right, tip, 0)
      start += 1
      if upcoming is some((next_ring, before)) and before < next_ring.size {
        (ring, place) = (next_ring, if before + 1 == next_ring.size { 0 } else { before + 1 })
        if neighbor(ring[place]) == left { continue }
      }
    } else {
      // This loop's last face, and then each waiting one that's a single face.
      loop {
        invariant now.is_after(first) and now.allows(:end, now.rim().get(1) else 0, 0)
        invariant now.has_written(codes, position)
          and now.has_met(order, met_count, met, rings.vertex_count)
        invariant now.has_waiting(rim, waiting_loops, start)

        codes.put(edit position, end_code)
        spec now = now.take_step(:end, now.rim()[1], 0)
        if waiting_loops.last() is not some((_, 0)) { break }
        waiting_loops.pop()
      }

      (start, stop) = waiting_loops.pop() else break
      left = rim[stop - 1]

      // Most of these loops are small, and have waited so long that they've left the cache.
      if waiting_loops.get(waiting_loops.size - 8 * look_ahead) is some((later, _)) {
        rim.prefetch(later)
      }

      if waiting_loops.get(waiting_loops.size - 4 * look_ahead) is some((later, _)) {
        for index in 0..3 { rings.prefetch_slot(rim[later + index]) }
      }
    }

    (ring, place) = locate(rings, rim[start], rim[stop - 1], edit last_places)
  }

  if met_count != order.size { return none }
  steps = codes.packed(rings.face_count)
  spec bytes = loops.padded(steps)
  prove now.order == order and now.bits.size == 2 * rings.face_count - 1
  prove every at in 0..8 * bytes.size { bit_at(bytes, at) == (now.bits.get(at) else 0) } by {
    if at < 8 * steps.size { prove bit_at(bytes, at) == bit_at(steps, at) }
  }

  proof walk_is_finished(now, bytes, rings.face_count)
  proof loops.rule_makes_sphere(bytes, rings.face_count)
  proof sphere.renumbered_sphere(loops.corners_of(bytes), order, rings.corners)
  Walk {
    face_count: rings.face_count,
    vertex_count: rings.vertex_count,
    steps,
    order,
    corners: rings.corners,
  }
}

// Whether this is a face of the mesh, with three vertices.
fn starts_well(rings: Rings, face: [u32; 3]) -> Bool {
  claim never panics
  claim if result {
    has_face(rings.corners, face[0], face[1], face[2]) and face.all_distinct(vertex => vertex)
  }

  [a, b, c] = face
  if a == b or b == c or c == a or max(a, b) >= rings.vertex_count { return false }
  var last_places = Map<u32, Size>()
  (ring, place) = locate(rings, b, a, edit last_places)
  place < ring.size and neighbor(ring[if place + 1 == ring.size { 0 } else { place + 1 }]) == c
}

inline fn mark(edit met: [u64], vertex: u32) {
  proved require vertex / 64 < met.size
  claim every each: u32 {
    is_marked(met, each) == (each == vertex or is_marked(old met, each))
  }

  met[vertex / 64] |= u64(1) << (vertex % 64)
}

inline fn locate(
  rings: Rings,
  vertex: u32,
  wanted: u32,
  edit last_places: Map<u32, Size>,
) -> ([u32], Int) {
  proved require vertex < rings.vertex_count and wanted < rings.vertex_count
  claim never panics
  claim rings.has_place(vertex, result.0, result.1, wanted)

  rings.short_ring(vertex, wanted)
    else find_in_long_ring(rings.long_ring(vertex), vertex, wanted, edit last_places)
}

const look_ahead = 6
const longest_plain_search = 32

// Returns the ring and the neighbor's place in it, or the ring's size if it isn't there.
//
// The walk may come back to a vertex many times, but each time at an earlier place in its ring. So
// searching backward from the last place takes time in proportion to the ring's size in all.
fn find_in_long_ring(
  ring: [u32],
  vertex: u32,
  wanted: u32,
  edit last_places: Map<u32, Size>,
) -> ([u32], Int) {
  claim never panics
  claim result.0 == ring and 0 <= result.1 and (result.1 >= ring.size or ring[result.1] == wanted)

  if ring.size <= longest_plain_search { return (ring, ring.find(wanted) else ring.size) }

  edit place = last_places.get_or_insert(vertex, 0)
  place = ring.first_items(place + 1).find_last(wanted)
    else ring.find_last(wanted)
    else return (ring, ring.size)
  (ring, place)
}

// This takes time in proportion to the smaller of a split's two loops, and so n log n at worst in
// all.
inline fn find_from_both_ends(vertices: [u32], wanted: u32) -> Int? {
  claim if result is some(index) { vertices.get(index) == wanted }

  for index in 0..vertices.size.ceil_div(2) {
    if vertices[index] == wanted { return index }
    if vertices[vertices.size - 1 - index] == wanted { return vertices.size - 1 - index }
  }

  none
}

// A create is a 0, so only the other codes are written. Each word has 32 bits in its high half, and
// lets the last code run over into its low half.
type Codes { words: List<u64> }

fn Codes.new(face_count: Size) -> Codes {
  claim result.are([])

  Codes { words: List.filled(face_count / 16 + 1, u64(0)) }
}

inline fn Codes.put(edit self, edit position: Int, code: u64) {
  proved require 4 <= code < 8 and 0 <= position < 32 * @words.size
  claim never panics
  claim position == old position + 3 and @words.size == old @words.size
  claim every now: Progress {
    if now.has_written(old self, old position) {
      @are(now.bits + bits_of(loops.step_with_code(code)))
    }
  }

  @words[position >> 5] |= code << (61 - (position & 31))

  prove bits_of(loops.step_with_code(code))
    == [Int(has_bit(code, 2)), Int(has_bit(code, 1)), Int(has_bit(code, 0))]

  position += 3
}

fn Codes.packed(self, face_count: Size) -> List<u8> {
  proved require @words.size == face_count / 16 + 1
  claim never panics
  claim result.size == (2 * face_count + 6) / 8
    and every at in 0..8 * result.size { bit_at(result, at) == Int(@bit(at)) }

  var bytes = List.filled(4 * @words.size, u8(0)), carried: u32 = 0
  for index, word in @words {
    spec earlier = @words.get(index - 1) else 0

    invariant carried == u32.wrap(earlier)
      and every at in 0..32 * index { bit_at(bytes, at) == Int(@bit(at)) }

    bytes.store_be32(4 * index, u32(word >> 32) | carried)
    prove every k in 0..4 {
      bytes[4 * index + k] == u8.wrap((u32(word >> 32) | carried) >> (24 - 8 * k))
    }

    prove every at in 32 * index..32 * index + 32 { bit_at(bytes, at) == Int(@bit(at)) } by {
      halves_are_joined(word, earlier, at % 32 / 8, at % 8)
    }

    carried = u32.wrap(word)
  }

  bytes.truncate(peel.connectivity_size(face_count))
  bytes
}
