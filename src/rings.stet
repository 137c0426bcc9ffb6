// Puts each vertex's neighbors in order around it, which is all that the spiral needs to know.
//
// A large mesh's faces may be in any order, and memory is slow to visit at random. So the corners
// are first dealt into buckets by their vertex, and a bucket's work then fits in a core's cache.
part proofs/wedges, proofs/rings

import masks
import parallel
import ./mesh { max_faces }
import ./sphere { has_face }

// A wedge is one corner of a face. It holds the vertex's place in its bucket, the vertex before it
// and the one after it.
type Wedge = u64

const vertex_bits = 25
const bucket_bits = 13
pub const vertex_limit = 1 << vertex_bits
const bucket_size = 1 << bucket_bits
const vertex_mask = vertex_limit - 1

inline fn wedge(vertex: u32, before: u32, after: u32) -> Wedge {
  (u64(vertex % bucket_size) << (2 * vertex_bits)) | (u64(before) << vertex_bits) | u64(after)
}

inline fn place_of(wedge: Wedge) -> Int { Int(wedge >> (2 * vertex_bits)) % bucket_size }
inline fn before_in(wedge: Wedge) -> u32 { u32((wedge >> vertex_bits) & vertex_mask) }
inline fn after_in(wedge: Wedge) -> u32 { u32(wedge & vertex_mask) }

// A bucket's wedges are in blocks, which are cut from an arena that a range of buckets share.
const block_size = 512
const range_size = 64

// Vertices have six wedges on average. Nine make an arena larger than 32 MB, so that the runtime
// gives it back to the system as soon as its rings are made. A smaller one is kept for reuse.
const usual_arena_size = 9 * bucket_size * range_size

// The corners of some faces, by bucket. Each core fills one of these.
pub type Wedges {
  buckets: Buckets = Buckets {},
  most_vertices: Size where it <= vertex_limit,
  face_count: Size = 0,
  vertex_count: Size = 0,  // One more than the highest vertex.
  pub readonly corners: ProofOnly<List<u32>> = proof_only([]),
}
  claim @buckets.hold(@corners, -1)
    and @corners.size == 3 * @face_count
    and @face_count <= max_faces
  claim @vertex_count <= @most_vertices and every vertex in @corners { vertex < @vertex_count }

type Buckets {
  arenas: List<List<Wedge>> = [],
  arena_ends: List<Size> = [],  // How much of each has been cut into blocks.
  blocks: List<List<Size>> = [],  // Where each bucket's blocks start.
  ends: List<Size> = [],  // Where each bucket's next wedge goes, which is in its last block.
}

// Makes room for a mesh of up to this many vertices. Room that's never used costs nothing.
pub fn Wedges.new(most_vertices: Size) -> Wedges {
  claim result.corners.is_empty()

  Wedges { most_vertices: min(most_vertices, vertex_limit) }
}

// Returns false, and adds nothing, if a vertex's number is too high or there are too many faces.
pub simd fn Wedges.add(edit self, corners: [u32]) -> Bool {
  proved require corners.size % 3 == 0
  claim never panics
  claim @corners == if result { old @corners + corners } else { old @corners }

  highest = corners.max() else return true
  if highest >= @most_vertices or @face_count + corners.size / 3 > max_faces { return false }
  @vertex_count = max(@vertex_count, highest + 1)
  @face_count += corners.size / 3
  proof more_faces_are_held(@buckets, @corners, corners)
  proof sphere.faces_add_up(@corners, corners)
  @corners = proof_only(@corners + corners)
  while @buckets.ends.size * bucket_size < @vertex_count {
    @buckets.add_bucket(@corners, min(usual_arena_size, 6 * @most_vertices))
  }

  for face in 0..corners.size / 3 {
    abc = corners[3 * face..3 * face + 3]
    for side in 0..3 {
      (vertex, before, after) = (abc[side], abc[(side + 2) % 3], abc[(side + 1) % 3])
      proof sphere.edge_is_in_face(corners, 3 * face + (side + 2) % 3)
      proof wedge_has_its_parts(vertex, before, after)
      @buckets.add(@corners, vertex / bucket_size, wedge(vertex, before, after))
    }
  }

  true
}

inline fn Buckets.add(edit self, corners: ProofOnly<List<u32>>, bucket: Int, wedge: Wedge) {
  proved require @hold(corners, -1)
    and 0 <= bucket < @ends.size
    and is_corner(corners, bucket, wedge)
  claim never panics
  claim @hold(corners, -1) and @ends.size == old @ends.size

  end = @ends[bucket]
  edit arena = @arenas[bucket / range_size]
  arena[end] = wedge
  arena.prefetch(end + 16)
  @ends[bucket] = end + 1
  if (end + 1) % block_size == 0 { @add_block(corners, bucket) }
}

fn Buckets.add_bucket(edit self, corners: ProofOnly<List<u32>>, arena_size: Size) {
  proved require @hold(corners, -1)
  claim never panics
  claim @hold(corners, -1)

  if @ends.size % range_size == 0 {
    @arenas.push(List.filled(arena_size, u64(0)))
    @arena_ends.push(0)
  }

  @blocks.push([])
  @ends.push(0)
  @add_block(corners, @ends.size - 1)
}

fn Buckets.add_block(edit self, corners: ProofOnly<List<u32>>, bucket: Int) {
  proved require 0 <= bucket < @ends.size and @hold(corners, bucket)
  claim never panics
  claim @hold(corners, -1) and @ends.size == old @ends.size

  edit end = @arena_ends[bucket / range_size]
  @blocks[bucket].push(end)
  @ends[bucket] = end
  end += block_size
  @arenas[bucket / range_size].grow_to(end, 0)
}

fn blocks_of(parts: [Buckets], corners: ProofOnly<List<u32>>, bucket: Int) -> List<[Wedge]> {
  proved require bucket >= 0 and keep_corners(parts, corners, bucket)
  claim never panics
  claim every block in result {
    every wedge in block { is_corner(corners, bucket, wedge) }
  }

  var blocks = List<[Wedge]>()
  for part in parts {
    invariant every block in blocks {
      every wedge in block { is_corner(corners, bucket, wedge) }
    }

    starts = part.blocks.get(bucket) else continue
    for start in starts {
      blocks.push(
        part.arenas[bucket / range_size][start..min(start + block_size, part.ends[bucket])]
      )
    }
  }

  blocks
}

// Most rings fit in a slot, which is half a cache line. Each of its numbers has a neighbor in its
// low bits, and the ring's size above that. A longer ring's slot has a size of 0, and then says
// where it is among its bucket's long rings, and how long it is.
pub const slot_size = 8
type Slot = [u32; slot_size]

// A mesh in which the faces at each vertex form a single ring, and all face the same way. If a face
// goes from a to v to b, then b comes after a in v's ring.
pub type Rings {
  slots: List<Slot>,
  long_rings: List<List<u32>>,
  pub readonly face_count: Size,
  pub readonly vertex_count: Size,  // One more than the highest vertex.
  pub readonly used_vertex_count: Size,
  pub readonly corners: ProofOnly<List<u32>>,
}
  claim @corners.size == 3 * @face_count and @face_count <= max_faces
  claim @used_vertex_count <= vertex_limit
  claim @vertex_count <= vertex_limit and every vertex in @corners { vertex < @vertex_count }
  claim @vertex_count <= @slots.size <= @long_rings.size * bucket_size
  claim every vertex, slot in @slots {
    is_slot(@corners, vertex, slot, @long_rings[vertex / bucket_size])
  }

// Whether the mesh has a face between each of these neighbors and the next.
pub spec fn is_ring(corners: [u32], vertex: Int, ring: [u32]) -> Bool {
  every place, entry in ring {
    has_face(
      corners,
      neighbor(entry),
      vertex,
      neighbor(ring[if place + 1 == ring.size { 0 } else { place + 1 }]),
    )
  }
}

type Bucket {
  long_rings: List<u32> = [],
  used_vertex_count: Int where 0 <= it <= bucket_size = 0,
  is_flawed: Bool = false,
}

data NotARing {}

// The faces that several cores were given.
pub spec fn corners_in(wedges: [Wedges]) -> List<u32> {
  last = wedges.last() else return []
  corners_in(wedges[..wedges.size - 1]) + last.corners
}

// Returns none if the mesh has a hole, a pinched point, or any other flaw that shows at a vertex.
pub fn Rings.of(take wedges: List<Wedges>) -> Rings? {
  claim never panics
  claim if result is some(rings) { rings.corners == corners_in(wedges) }

  spec given = wedges
  var parts = List<Buckets>(), face_count = 0, vertex_count = 0
  for index, part in take wedges {
    spec so_far = corners_in(given[..index])

    invariant so_far.size == 3 * face_count
      and face_count <= max_faces
      and keep_corners(parts, so_far, 0)
    invariant 0 <= vertex_count <= vertex_limit and every vertex in so_far { vertex < vertex_count }

    proof sphere.faces_add_up(so_far, part.corners)
    prove keep_corners(parts, so_far + part.corners, 0)
      and keep_corners([part.buckets], so_far + part.corners, 0)
    face_count += part.face_count
    if face_count > max_faces { return none }
    vertex_count = max(vertex_count, part.vertex_count)
    parts.push(take part.buckets)
  }

  corners: ProofOnly<List<u32>> = proof_only(corners_in(given))
  var slots = List.filled(vertex_count.round_up(lanes), [u32(0); slot_size])
  var long_rings = List<List<u32>>(), used_vertex_count = 0
  for range in 0..slots.size.ceil_div(range_size * bucket_size) {
    invariant long_rings.size == min(range * range_size, slots.size.ceil_div(bucket_size))
    invariant 0 <= used_vertex_count <= long_rings.size * bucket_size

    var buckets =
      fill_range(parts, corners, range, edit slots.chunk_up_to(range, range_size * bucket_size))
    if buckets.any(bucket => bucket.is_flawed) { return none }

    for index in 0..parts.size {
      edit part = parts[index]
      if range < part.arenas.size { _ = part.arenas[range].take() }
    }

    spec (filled, earlier) = (buckets, long_rings)
    for number, bucket in take buckets {
      invariant long_rings.size == earlier.size + number and long_rings[..earlier.size] == earlier
      invariant every k in 0..number { long_rings[earlier.size + k] == filled[k].long_rings }

      used_vertex_count += bucket.used_vertex_count
      long_rings.push(take bucket.long_rings)
    }
  }

  Rings { slots, long_rings, face_count, vertex_count, used_vertex_count, corners }
}

// Makes the rings of a range of buckets, on all cores.
fn fill_range(
  parts: [Buckets],
  corners: ProofOnly<List<u32>>,
  range: Int,
  edit slots: [Slot],
) -> List<Bucket> {
  spec site = Site { corners, first: range * range_size * bucket_size }
  proved require 0 <= range <= vertex_limit and keep_corners(parts, corners, range * range_size)
  proved require slots.size % lanes == 0 and slots.size <= range_size * bucket_size
  proved require slots.size % bucket_size == 0
    or every vertex in corners { vertex < site.first + slots.size }
  claim never panics
  claim result.size == slots.size.ceil_div(bucket_size)
    and are_slots(site, slots, result, slots.size)

  var buckets = List.filled(slots.size.ceil_div(bucket_size), Bucket {})
  parallel.each_index(buckets.size, number => {
    buckets[number] = Bucket.of(
      parts,
      corners,
      range * range_size + number,
      edit slots.chunk_up_to(number, bucket_size),
    )
  })

  buckets
}

fn Bucket.of(
  parts: [Buckets],
  corners: ProofOnly<List<u32>>,
  number: Int,
  edit slots: [Slot],
) -> Bucket {
  proved require number >= 0 and keep_corners(parts, corners, number)
  proved require slots.size % lanes == 0 and slots.size <= bucket_size
  proved require slots.size == bucket_size
    or every vertex in corners { vertex < number * bucket_size + slots.size }
  claim never panics
  claim result.is_flawed or every place, slot in slots {
    is_slot(corners, number * bucket_size + place, slot, result.long_rings)
  }

  site: ProofOnly<Site> = proof_only(Site { corners, first: number * bucket_size })
  make_rings(site, blocks_of(parts, corners, number), edit slots) catch _ {
    Bucket { is_flawed: true }
  }
}

// Rings are made for this many vertices at once, with one in each lane of a vector.
const lanes = 16

// The first wedge of each lane, then the second, and so on.
type Group = [Wedge; slot_size * lanes]

// A bucket's wedges, by vertex. Those that don't fit in a slot are in linked lists.
type Fans {
  counts: List<u32>,
  groups: List<Group>,
  extras: List<(Wedge, u32)> = [],  // Each has the index of its vertex's previous one.
  last_extras: List<u32>,
}

// Fails if there are too many wedges to count, which no sphere's bucket has.
simd fn Fans.of(site: ProofOnly<Site>, blocks: [[Wedge]], size: Size) -> Fans fails NotARing {
  proved require size % lanes == 0 and size <= bucket_size and site.has_all(blocks, size)
  claim never panics
  claim if succeeds { result.have(site, size) }

  var counts = List.filled(size, u32(0)), last_extras = List.filled(size, u32(0))
  var groups = List.filled(size / lanes, [u64(0); slot_size * lanes])
  var extras = List<(Wedge, u32)>(), total = 0
  for number, block in blocks {
    invariant are_grouped(site, counts, groups) and are_chained(site, counts, extras, last_extras)

    if total + block.size > u32.max_value() { fail NotARing {} }
    following = blocks[min(number + 1, blocks.size - 1)]
    for index, wedge in block {
      invariant extras.size <= total + index and every count in counts { count <= total + index }

      following.prefetch(index)
      place = place_of(wedge)
      count = counts[place]
      if count < slot_size {
        groups[place / lanes][Int(count) * lanes + place % lanes] = wedge
      } else {
        prove every other in 0..size {
          is_chain(
            site,
            extras + [(wedge, last_extras[place])],
            other,
            last_extras[other],
            Int(counts[other]) - slot_size,
          )
        } by {
          chain_stays(
            site,
            extras,
            (wedge, last_extras[place]),
            other,
            last_extras[other],
            Int(counts[other]) - slot_size,
          )
        }

        extras.push((wedge, last_extras[place]))
        last_extras[place] = u32(extras.size - 1)
      }

      counts[place] = count + 1
    }

    total += block.size
  }

  Fans { counts, groups, extras, last_extras }
}

// Replaces `fan` with the wedges of a vertex that has more than a slot's worth.
inline fn Fans.gather(self, site: ProofOnly<Site>, place: Int, edit fan: List<Wedge>) {
  proved require @have(site, @counts.size)
    and 0 <= place < @counts.size
    and @counts[place] > slot_size
  claim never panics
  claim fan.size == @counts[place] and every wedge in fan { site.has(place, wedge) }

  fan.clear()
  for row in 0..slot_size {
    fan.push(@groups[place / lanes][row * lanes + place % lanes])
  }

  var extra = @last_extras[place]
  for done in slot_size..Int(@counts[place]) {
    invariant is_chain(site, @extras, place, extra, Int(@counts[place]) - done)

    fan.push(@extras[extra].0)
    extra = @extras[extra].1
  }
}

simd fn make_rings(site: ProofOnly<Site>, blocks: [[Wedge]], edit slots: [Slot]) -> Bucket
    fails NotARing {
  proved require slots.size % lanes == 0
    and slots.size <= bucket_size
    and site.has_all(blocks, slots.size)
  claim never panics
  claim if succeeds {
    every place, slot in slots {
      is_slot(site.corners, site.first + place, slot, result.long_rings)
    }
  }

  fans = Fans.of(site, blocks, slots.size)
  var long_rings = List<u32>(), fan = List<Wedge>()
  for number, group in fans.groups {
    invariant every place in 0..number * lanes {
      is_slot(site.corners, site.first + place, slots[place], long_rings)
    }

    first = number * lanes
    counts = fans.counts[first..first + lanes]
    if not fill_slots(group, counts, edit slots[first..first + lanes]) { fail NotARing {} }
    prove every place in first..first + lanes {
      fans.counts[place] > slot_size
        or is_slot(site.corners, site.first + place, slots[place], long_rings)
    } by {
      lane = Lane { group, count: counts[place - first], index: place - first }

      lane_is_slot(lane, site.corners, site.first + place, slots[place], long_rings)
    }

    var long = u64(masks.bitmask_x16(lane => counts[lane] > slot_size))
    while long != 0 {
      invariant every lane in 0..64 {
        if has_bit(long, lane) { lane < lanes and counts[lane] > slot_size }
      }

      invariant every place in 0..first + lanes {
        has_bit(long, place - first)
          or is_slot(site.corners, site.first + place, slots[place], long_rings)
      }

      lane = masks.first_set_bit(long)
      fans.gather(site, first + lane, edit fan)
      if long_rings.size + fan.size > u32.max_value() { fail NotARing {} }
      slot: Slot = [0, u32(long_rings.size), counts[lane], 0, 0, 0, 0, 0]
      add_long_ring(site, proof_only(first + lane), fan, edit long_rings)

      slots[first + lane] = slot
      long = masks.clear_first_set_bit(long)
    }
  }

  Bucket { long_rings, used_vertex_count: fans.counts.count(count => count > 0) }
}

// Neither is a vertex, and a search for one never finds the other.
const no_wedge = u32.max_value()
const not_found = no_wedge - 1

// Goes around each vertex from its first wedge. They form a ring just if that first gets back after
// as many steps as there are wedges. A ring of one is a face that uses a vertex twice.
inline fn fill_slots(group: Group, counts: [u32], edit slots: [Slot]) -> Bool {
  require counts.size == lanes, slots.size == lanes
  claim never panics
  claim if result {
    every lane in 0..lanes { lane_of(group, counts, lane).fills(slots[lane]) }
  }

  (befores, afters) = split_wedges(group, counts)
  var rings = [[u32(0); lanes]; slot_size], current = befores[0], periods = [u32(0); lanes]
  for step in 0..slot_size {
    invariant every lane in 0..lanes {
      current[lane] == lane_of(group, counts, lane).neighbor(step)
        and lane_of(group, counts, lane).neighbor(periods[lane]) == befores[0][lane]
        and every earlier in 0..step {
          rings[earlier][lane] == lane_of(group, counts, lane).entry(earlier)
        }
    }

    for lane in 0..lanes {
      rings[step][lane] = if counts[lane] > 0 {
        current[lane] | (counts[lane] <<% vertex_bits)
      } else {
        0
      }
    }

    var following = [not_found; lanes]
    for row in 0..slot_size {
      invariant every lane in 0..lanes {
        following[lane] == lane_of(group, counts, lane).following(current[lane], row)
      }

      for lane in 0..lanes {
        following[lane] = if befores[row][lane] == current[lane] {
          afters[row][lane]
        } else {
          following[lane]
        }
      }
    }

    current = following
    for lane in 0..lanes {
      is_back = (periods[lane] == 0) & (current[lane] == befores[0][lane])
      periods[lane] = if is_back { u32(step + 1) } else { periods[lane] }
    }
  }

  for lane in 0..lanes {
    invariant every done in 0..lane {
      every step in 0..slot_size { slots[done][step] == rings[step][done] }
    }

    for step in 0..slot_size { slots[lane][step] = rings[step][lane] }
  }

  masks.bitmask_x16(lane => {
    count = counts[lane]
    (count == 1) | ((count > 1) & (count <= slot_size) & (periods[lane] != count))
  }) == 0
}

type Rows = [[u32; lanes]; slot_size]

// Returns the vertex before each wedge, and the one after it.
inline fn split_wedges(group: Group, counts: [u32]) -> (Rows, Rows) {
  require counts.size == lanes
  claim every row in 0..slot_size {
    every lane in 0..lanes {
      result.0[row][lane] == lane_of(group, counts, lane).before(row)
        and result.1[row][lane] == lane_of(group, counts, lane).after(row)
    }
  }

  var befores = [[u32(0); lanes]; slot_size], afters = [[u32(0); lanes]; slot_size]
  for row in 0..slot_size {
    for lane in 0..lanes { befores[row][lane] = before_in(group[row * lanes + lane]) }
    for lane in 0..lanes { afters[row][lane] = after_in(group[row * lanes + lane]) }
    for lane in 0..lanes {
      befores[row][lane] = if u32(row) < counts[lane] { befores[row][lane] } else { no_wedge }
    }
  }

  (befores, afters)
}

inline fn add_long_ring(
  site: ProofOnly<Site>,
  place: ProofOnly<Int>,
  fan: [Wedge],
  edit rings: List<u32>,
) fails NotARing {
  proved require 0 < fan.size <= u32.max_value() and every wedge in fan { site.has(place, wedge) }
  claim never panics
  claim if succeeds {
    rings.size == old rings.size + fan.size
      and (old rings).is_prefix_of(rings)
      and is_ring(site.corners, site.first + place, rings[old rings.size..])
  }

  if fan.size > lanes {
    afters = Map.of(fan, wedge => (before_in(wedge), after_in(wedge)))

    return go_around(site, place, fan, before => afters.get(before), edit rings)
  }

  var befores = [no_wedge; lanes]
  for lane, wedge in fan { befores[lane] = before_in(wedge) }

  go_around(site, place, fan, before => {
    found = masks.bitmask_x16(lane => befores[lane] == before)
    fan.get(masks.first_set_bit(found)).map(wedge => after_in(wedge))
  }, edit rings)
}

inline fn go_around(
  site: ProofOnly<Site>,
  place: ProofOnly<Int>,
  fan: [Wedge],
  after: fn(u32) -> u32?,
  edit rings: List<u32>,
) fails NotARing {
  spec vertex = site.first + place
  proved require fan.size > 0 and every before in u32(0)..u32(vertex_limit) {
    if after(before) is some(next) {
      next < vertex_limit and has_face(site.corners, before, vertex, next)
    }
  }

  claim if succeeds {
    rings.size == old rings.size + fan.size
      and (old rings).is_prefix_of(rings)
      and is_ring(site.corners, vertex, rings[old rings.size..])
  }

  spec start = rings.size
  first = before_in(fan[0])
  var current = first
  for step in 0..fan.size {
    invariant rings.size == start + step
      and (old rings).is_prefix_of(rings)
      and current < vertex_limit
    invariant (current == first) == (step == 0 or step == fan.size)
      and (step == 0 or rings[start] == first)
    invariant every at in start..rings.size {
      rings[at] < vertex_limit
        and has_face(site.corners, rings[at], vertex, rings.get(at + 1) else current)
    }

    rings.push(current)
    current = after(current) else fail NotARing {}
    if (current == first) != (step + 1 == fan.size) { fail NotARing {} }
  }
}

inline fn Rings.slot(self, vertex: u32) -> read Slot { @slots[vertex] }

// A neighbor in a ring has other bits above it, which this takes off.
pub inline fn neighbor(entry: u32) -> u32 { entry & vertex_mask }

// Whether this is a ring of the vertex, with that neighbor at this place unless it's past the end.
pub spec fn Rings.has_place(self, vertex: u32, ring: [u32], place: Int, wanted: u32) -> Bool {
  is_ring(@corners, vertex, ring)
    and place >= 0
    and (place >= ring.size or neighbor(ring[place]) == wanted)
}

pub spec fn Rings.is_long(self, vertex: u32) -> Bool {
  vertex < @slots.size and @slots[vertex][0] >> vertex_bits == 0
}

// Returns a vertex's ring and where a neighbor is in it, unless the ring is longer than a slot.
pub inline fn Rings.short_ring(self, vertex: u32, wanted: u32) -> ([u32], Int)? {
  claim (result is none) == @is_long(vertex)
  claim if result is some((ring, place)) and wanted < vertex_limit {
    @has_place(vertex, ring, place, wanted)
  }

  slot = @slot(vertex)
  size = slot[0] >> vertex_bits
  if size == 0 { return none }

  key = wanted | (size << vertex_bits)
  var found: u32 = 0
  for lane in 0..slot_size {
    invariant every bit in 0..32 { has_bit32(found, bit) == (bit < lane and slot[bit] == key) }

    found |= if slot[lane] == key { u32(1) << lane } else { 0 }
  }

  proof if wanted < vertex_limit { entry_has_its_parts(wanted, size) }
  (slot[..size], found.trailing_zeros())
}

pub inline fn Rings.long_ring(self, vertex: u32) -> [u32] {
  claim if @is_long(vertex) { is_ring(@corners, vertex, result) }

  slot = @slot(vertex)
  @long_rings[vertex / bucket_size][slot[1]..slot[1] + slot[2]]
}

pub inline fn Rings.prefetch_slot(self, vertex: u32) { @slots[vertex].prefetch(0) }

// This reads the slot, so it's only quick once that has been fetched. It has no branch, and fetches
// the first of the long rings if the vertex's ring is short.
pub inline fn Rings.prefetch_long_ring(self, vertex: u32) {
  slot = @slot(vertex)
  @long_rings[vertex / bucket_size].prefetch(Int(slot[1]) * Int(slot[0] == 0))
}
