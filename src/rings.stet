// Puts each vertex's neighbors in order around it, which is all that the spiral needs to know.
//
// A large mesh's faces may be in any order, and memory is slow to visit at random. So the corners
// are first dealt into buckets by their vertex, and a bucket's work then fits in a core's cache.
part proofs/wedges

import masks
import parallel
import ./mesh { max_faces }
import ./sphere { has_face }

// A wedge is one corner of a face. It holds the vertex's place in its bucket, the vertex before it
// and the one after it.
type Wedge = u64

const vertex_bits = 25
const bucket_bits = 13
const vertex_limit = 1 << vertex_bits
const bucket_size = 1 << bucket_bits
const vertex_mask = vertex_limit - 1

inline fn wedge(vertex: u32, before: u32, after: u32) -> Wedge {
  (u64(vertex % bucket_size) << (2 * vertex_bits)) | (u64(before) << vertex_bits) | u64(after)
}

inline fn place_of(wedge: Wedge) -> Int { Int(wedge >> (2 * vertex_bits)) % bucket_size }
inline fn before_in(wedge: Wedge) -> u32 { u32((wedge >> vertex_bits) & vertex_mask) }
inline fn after_in(wedge: Wedge) -> u32 { u32(wedge & vertex_mask) }

// A bucket's wedges are in blocks, which are cut from an arena that a range of buckets share.
const block_size = 512
const range_size = 64

// Vertices have six wedges on average. Nine make an arena larger than 32 MB, so that the runtime
// gives it back to the system as soon as its rings are made. A smaller one is kept for reuse.
const usual_arena_size = 9 * bucket_size * range_size

// The corners of some faces, by bucket. Each core fills one of these.
pub type Wedges {
  buckets: Buckets = Buckets {},
  most_vertices: Size where it <= vertex_limit,
  face_count: Size = 0,
  vertex_count: Size = 0,  // One more than the highest vertex.
  pub readonly corners: ProofOnly<List<u32>> = proof_only([]),
}
  claim @buckets.hold(@corners, -1)
    and @corners.size == 3 * @face_count
    and @face_count <= max_faces
  claim @vertex_count <= @most_vertices and every vertex in @corners { vertex < @vertex_count }

type Buckets {
  arenas: List<List<Wedge>> = [],
  arena_ends: List<Size> = [],  // How much of each has been cut into blocks.
  blocks: List<List<Size>> = [],  // Where each bucket's blocks start.
  ends: List<Size> = [],  // Where each bucket's next wedge goes, which is in its last block.
}

// Makes room for a mesh of up to this many vertices. Room that's never used costs nothing.
pub fn Wedges.new(most_vertices: Size) -> Wedges {
  claim result.corners.is_empty()

  Wedges { most_vertices: min(most_vertices, vertex_limit) }
}

// Returns false, and adds nothing, if a vertex's number is too high or there are too many faces.
pub simd fn Wedges.add(edit self, corners: [u32]) -> Bool {
  proved require corners.size % 3 == 0
  claim never panics
  claim @corners == if result { old @corners + corners } else { old @corners }

  highest = corners.max() else return true
  if highest >= @most_vertices or @face_count + corners.size / 3 > max_faces { return false }
  @vertex_count = max(@vertex_count, highest + 1)
  @face_count += corners.size / 3
  proof more_faces_are_held(@buckets, @corners, corners)
  proof sphere.faces_add_up(@corners, corners)
  @corners = proof_only(@corners + corners)
  while @buckets.ends.size * bucket_size < @vertex_count {
    invariant @buckets.hold(@corners, -1)

    @buckets.add_bucket(@corners, min(usual_arena_size, 6 * @most_vertices))
  }

  for face in 0..corners.size / 3 {
    invariant @buckets.hold(@corners, -1) and @buckets.ends.size * bucket_size >= @vertex_count

    abc = corners[3 * face..3 * face + 3]
    for side in 0..3 {
      invariant @buckets.hold(@corners, -1) and @buckets.ends.size * bucket_size >= @vertex_count

      (vertex, before, after) = (abc[side], abc[(side + 2) % 3], abc[(side + 1) % 3])
      proof sphere.edge_is_in_face(corners, 3 * face + (side + 2) % 3)
      prove has_face(corners, before, vertex, after) by { cases side }
      prove has_face(@corners, before, vertex, after)
      proof wedge_has_its_parts(vertex, before, after)
      @buckets.add(@corners, vertex / bucket_size, wedge(vertex, before, after))
    }
  }

  true
}

inline fn Buckets.add(edit self, corners: ProofOnly<List<u32>>, bucket: Int, wedge: Wedge) {
  proved require @hold(corners, -1)
    and 0 <= bucket < @ends.size
    and is_corner(corners, bucket, wedge)
  claim never panics
  claim @hold(corners, -1) and @ends.size == old @ends.size

  end = @ends[bucket]
  edit arena = @arenas[bucket / range_size]
  arena[end] = wedge
  arena.prefetch(end + 16)
  @ends[bucket] = end + 1
  prove every other in 0..@ends.size { @has_corners(corners, other) } by { cases other == bucket }
  prove @hold(corners, if (end + 1) % block_size == 0 { bucket } else { -1 })
  if (end + 1) % block_size == 0 { @add_block(corners, bucket) }
}

fn Buckets.add_bucket(edit self, corners: ProofOnly<List<u32>>, arena_size: Size) {
  proved require @hold(corners, -1)
  claim never panics
  claim @hold(corners, -1)

  if @ends.size % range_size == 0 {
    @arenas.push(List.filled(arena_size, u64(0)))
    @arena_ends.push(0)
  }

  @blocks.push([])
  @ends.push(0)
  @add_block(corners, @ends.size - 1)
}

fn Buckets.add_block(edit self, corners: ProofOnly<List<u32>>, bucket: Int) {
  proved require 0 <= bucket < @ends.size and @hold(corners, bucket)
  claim never panics
  claim @hold(corners, -1) and @ends.size == old @ends.size

  edit end = @arena_ends[bucket / range_size]
  @blocks[bucket].push(end)
  @ends[bucket] = end
  end += block_size
  @arenas[bucket / range_size].grow_to(end, 0)
}

fn blocks_of(parts: [Buckets], bucket: Int) -> List<[Wedge]> {
  var blocks = List<[Wedge]>()
  for part in parts {
    starts = part.blocks.get(bucket) else continue
    for start in starts {
      blocks.push(
        part.arenas[bucket / range_size][start..min(start + block_size, part.ends[bucket])]
      )
    }
  }

  blocks
}

// Most rings fit in a slot, which is half a cache line. Each of its numbers has a neighbor in its
// low bits, and the ring's size above that. A longer ring's slot has a size of 0, and then says
// where it is among its bucket's long rings, and how long it is.
pub const slot_size = 8
type Slot = [u32; slot_size]

// A mesh in which the faces at each vertex form a single ring, and all face the same way. If a face
// goes from a to v to b, then b comes after a in v's ring.
pub type Rings {
  slots: List<Slot>,
  long_rings: List<List<u32>>,
  pub readonly face_count: Size,
  pub readonly vertex_count: Size,  // One more than the highest vertex.
  pub readonly used_vertex_count: Size,
}

type Bucket { long_rings: List<u32> = [], used_vertex_count: Size = 0 }

data NotARing {}

// Returns none if the mesh has a hole, a pinched point, or any other flaw that shows at a vertex.
pub fn Rings.of(take wedges: List<Wedges>) -> Rings? {
  face_count = wedges.sum(part => part.face_count)
  vertex_count = wedges.map(part => part.vertex_count).max() else 0
  var parts = List<Buckets>()
  for part in take wedges { parts.push(take part.buckets) }
  var slots = List.filled(vertex_count.round_up(lanes), [u32(0); slot_size])
  var long_rings = List<List<u32>>(), used_vertex_count = 0
  for range in 0..slots.size.ceil_div(range_size * bucket_size) {
    edit range_slots = slots.chunk_up_to(range, range_size * bucket_size)
    var buckets = List.filled(range_slots.size.ceil_div(bucket_size), Bucket {})
    parallel.each_index(buckets.size, number => {
      blocks = blocks_of(parts, range * range_size + number)
      buckets[number].make_rings(blocks, edit range_slots.chunk_up_to(number, bucket_size))
    }) catch _ {
      return none
    }

    for edit part in parts {
      if range < part.arenas.size { _ = part.arenas[range].take() }
    }

    for edit bucket in buckets {
      used_vertex_count += bucket.used_vertex_count
      long_rings.push(bucket.long_rings.take())
    }
  }

  Rings { slots, long_rings, face_count, vertex_count, used_vertex_count }
}

// Rings are made for this many vertices at once, with one in each lane of a vector.
const lanes = 16

// A bucket's wedges, by vertex. Those that don't fit in a slot are in linked lists.
type Fans {
  counts: List<u32>,
  // The first wedge of each lane, then the second, and so on.
  groups: List<[Wedge; slot_size * lanes]>,
  extras: List<(Wedge, u32)> = [],  // Each has the index of its vertex's previous one.
  last_extras: List<u32>,
}

simd fn Fans.of(blocks: [[Wedge]], vertex_count: Size) -> Fans {
  size = vertex_count.round_up(lanes)
  var counts = List.filled(size, u32(0)), last_extras = List.filled(size, u32(0))
  var groups = List.filled(size / lanes, [u64(0); slot_size * lanes])
  var extras = List<(Wedge, u32)>()
  for number, block in blocks {
    following = blocks[min(number + 1, blocks.size - 1)]
    for index, wedge in block {
      following.prefetch(index)
      place = place_of(wedge)
      count = counts[place]
      counts[place] = count + 1
      if count < slot_size {
        groups[place / lanes][Int(count) * lanes + place % lanes] = wedge
      } else {
        extras.push((wedge, last_extras[place]))
        last_extras[place] = u32(extras.size - 1)
      }
    }
  }

  Fans { counts, groups, extras, last_extras }
}

simd fn Bucket.make_rings(edit self, blocks: [[Wedge]], edit slots: [Slot]) fails NotARing {
  fans = Fans.of(blocks, slots.size)
  @used_vertex_count = fans.counts.count(count => count > 0)
  var fan = List<Wedge>()
  for first in 0..slots.size by lanes {
    group = fans.groups[first / lanes]
    counts = fans.counts[first..first + lanes]
    if not fill_slots(group, counts, edit slots[first..first + lanes]) { fail NotARing {} }

    var long = u64(masks.bitmask_x16(lane => counts[lane] > slot_size))
    while long != 0 {
      lane = masks.first_set_bit(long)
      long = masks.clear_first_set_bit(long)
      fan.clear()
      for row in 0..slot_size { fan.push(group[row * lanes + lane]) }
      var extra = fans.last_extras[first + lane]
      for _ in slot_size..counts[lane] {
        fan.push(fans.extras[extra].0)
        extra = fans.extras[extra].1
      }

      slots[first + lane] = [0, u32(@long_rings.size), counts[lane], 0, 0, 0, 0, 0]
      add_long_ring(fan, edit @long_rings)
    }
  }
}

// Neither is a vertex, and a search for one never finds the other.
const no_wedge = u32.max_value()
const not_found = no_wedge - 1

// Goes around each vertex from its first wedge. They form a ring just if that first gets back after
// as many steps as there are wedges. A ring of one is a face that uses a vertex twice.
inline fn fill_slots(group: [Wedge; slot_size * lanes], counts: [u32], edit slots: [Slot]) -> Bool {
  require counts.size == lanes, slots.size == lanes

  var befores = [[u32(0); lanes]; slot_size], afters = [[u32(0); lanes]; slot_size]
  for row in 0..slot_size {
    for lane in 0..lanes { befores[row][lane] = before_in(group[row * lanes + lane]) }
    for lane in 0..lanes { afters[row][lane] = after_in(group[row * lanes + lane]) }
    for lane in 0..lanes {
      befores[row][lane] = if u32(row) < counts[lane] { befores[row][lane] } else { no_wedge }
    }
  }

  var rings = [[u32(0); lanes]; slot_size], current = befores[0], periods = [u32(0); lanes]
  for step in 0..slot_size {
    for lane in 0..lanes {
      rings[step][lane] = current[lane] | (counts[lane] <<% vertex_bits)
    }

    var following = [not_found; lanes]
    for row in 0..slot_size {
      for lane in 0..lanes {
        following[lane] = if befores[row][lane] == current[lane] {
          afters[row][lane]
        } else {
          following[lane]
        }
      }
    }

    current = following
    for lane in 0..lanes {
      is_back = (periods[lane] == 0) & (current[lane] == befores[0][lane])
      periods[lane] = if is_back { u32(step + 1) } else { periods[lane] }
    }
  }

  for lane in 0..lanes {
    for step in 0..slot_size { slots[lane][step] = rings[step][lane] }
  }

  masks.bitmask_x16(lane => {
    count = counts[lane]
    (count == 1) | ((count > 1) & (count <= slot_size) & (periods[lane] != count))
  }) == 0
}

inline fn add_long_ring(fan: [Wedge], edit long_rings: List<u32>) fails NotARing {
  if fan.size > lanes {
    afters = Map.of(fan, wedge => (before_in(wedge), after_in(wedge)))
    return go_around(fan, before => afters.get(before), edit long_rings)
  }

  var befores = [no_wedge; lanes]
  for lane, wedge in fan { befores[lane] = before_in(wedge) }
  go_around(fan, before => {
    found = masks.bitmask_x16(lane => befores[lane] == before)
    if found != 0 { after_in(fan[found.trailing_zeros()]) } else { none }
  }, edit long_rings)
}

inline fn go_around(fan: [Wedge], after: fn(u32) -> u32?, edit ring: List<u32>) fails NotARing {
  first = before_in(fan[0])
  var current = first
  for step in 1..=fan.size {
    ring.push(current)
    current = after(current) else fail NotARing {}
    if (current == first) != (step == fan.size) { fail NotARing {} }
  }
}

inline fn Rings.slot(self, vertex: u32) -> read Slot { @slots[vertex] }

// A neighbor in a ring has other bits above it, which this takes off.
pub inline fn neighbor(entry: u32) -> u32 { entry & vertex_mask }

// Returns a vertex's ring and where a neighbor is in it, unless the ring is longer than a slot.
pub inline fn Rings.short_ring(self, vertex: u32, wanted: u32) -> ([u32], Int)? {
  slot = @slot(vertex)
  size = slot[0] >> vertex_bits
  if size == 0 { return none }

  key = wanted | (size << vertex_bits)
  var found: u32 = 0
  for lane in 0..slot_size {
    found |= if slot[lane] == key { u32(1) << lane } else { 0 }
  }

  (slot[..size], found.trailing_zeros())
}

pub inline fn Rings.long_ring(self, vertex: u32) -> [u32] {
  slot = @slot(vertex)
  @long_rings[vertex / bucket_size][slot[1]..slot[1] + slot[2]]
}

pub inline fn Rings.prefetch_slot(self, vertex: u32) { @slots[vertex].prefetch(0) }

// This reads the slot, so it's only quick once that has been fetched. It has no branch, and fetches
// the first of the long rings if the vertex's ring is short.
pub inline fn Rings.prefetch_long_ring(self, vertex: u32) {
  slot = @slot(vertex)
  @long_rings[vertex / bucket_size].prefetch(Int(slot[1]) * Int(slot[0] == 0))
}
