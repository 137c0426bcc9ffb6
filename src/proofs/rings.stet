// Why each step around a ring crosses a face of the mesh.
part of rings

// The mesh, and the first vertex of a bucket.
spec data Site { corners: List<u32>, first: Int }

spec fn Site.has(self, place: Int, wedge: Wedge) -> Bool {
  place_of(wedge) == place and has_face(@corners, before_in(wedge), @first + place, after_in(wedge))
}

spec fn Site.has_all(self, blocks: [[Wedge]], size: Int) -> Bool {
  every block in blocks {
    every wedge in block { place_of(wedge) < size and @has(place_of(wedge), wedge) }
  }
}

spec fn is_slot(corners: [u32], vertex: Int, slot: Slot, long_rings: [u32]) -> Bool {
  size = Int(slot[0] >> vertex_bits)
  if size > 0 {
    return size <= slot_size and is_ring(corners, vertex, slot[..size])
  }

  end = Int(slot[1]) + slot[2]
  end <= min(long_rings.size, u32.max_value())
    and is_ring(corners, vertex, long_rings[slot[1]..end])
}

// Whether the list that starts at this index has so many wedges of one vertex.
spec fn is_chain(site: Site, extras: [(Wedge, u32)], place: Int, index: Int, count: Int) -> Bool {
  decreases max(count, 0)

  count <= 0
    or (0 <= index < extras.size
      and site.has(place, extras[index].0)
      and is_chain(site, extras, place, extras[index].1, count - 1))
}

proof fn chain_stays(
  site: Site,
  extras: [(Wedge, u32)],
  extra: (Wedge, u32),
  place: Int,
  index: Int,
  count: Int,
) {
  require is_chain(site, extras, place, index, count)
  decreases max(count, 0)
  claim is_chain(site, extras + [extra], place, index, count)

  if count > 0 {
    chain_stays(site, extras, extra, place, extras[index].1, count - 1)
  }
}

spec fn Fans.have(self, site: Site, size: Int) -> Bool {
  @counts.size == size
    and @last_extras.size == size
    and @groups.size * lanes == size
    and are_grouped(site, @counts, @groups)
    and are_chained(site, @counts, @extras, @last_extras)
}

spec fn are_grouped(site: Site, counts: [u32], groups: [Group]) -> Bool {
  counts.size == groups.size * lanes and every place, count in counts {
    every row in 0..min(Int(count), slot_size) {
      site.has(place, groups[place / lanes][row * lanes + place % lanes])
    }
  }
}

spec fn are_chained(site: Site, counts: [u32], extras: [(Wedge, u32)], last_extras: [u32]) -> Bool {
  counts.size == last_extras.size and every place, count in counts {
    is_chain(site, extras, place, last_extras[place], Int(count) - slot_size)
  }
}

// One lane of `fill_slots`.
spec data Lane { group: Group, count: u32, index: Int where 0 <= it < lanes }

spec fn lane_of(group: Group, counts: [u32], index: Int) -> Lane {
  require 0 <= index < counts.size, counts.size == lanes

  Lane { group, count: counts[index], index }
}

spec fn Lane.before(self, row: Int) -> u32 {
  if 0 <= row < min(Int(@count), slot_size) {
    before_in(@group[row * lanes + @index])
  } else {
    no_wedge
  }
}

spec fn Lane.after(self, row: Int) -> u32 {
  if 0 <= row < slot_size { after_in(@group[row * lanes + @index]) } else { 0 }
}

// What comes after a neighbor, going by the first few rows.
spec fn Lane.following(self, current: u32, rows: Int) -> u32 {
  if rows <= 0 { return not_found }
  if @before(rows - 1) == current { @after(rows - 1) } else { @following(current, rows - 1) }
}

spec fn Lane.neighbor(self, step: Int) -> u32 {
  if step <= 0 { @before(0) } else { @following(@neighbor(step - 1), slot_size) }
}

spec fn Lane.entry(self, step: Int) -> u32 {
  if @count > 0 { @neighbor(step) | (@count <<% vertex_bits) } else { 0 }
}

spec fn Lane.is_of(self, corners: [u32], vertex: Int) -> Bool {
  every row in 0..min(Int(@count), slot_size) {
    has_face(corners, @before(row), vertex, @after(row))
  }
}

proof fn lane_goes_around(lane: Lane, corners: [u32], vertex: Int, steps: Int) {
  require lane.is_of(corners, vertex), lane.count > 0, steps >= 0
  decreases steps
  claim lane.neighbor(steps) == not_found
    or (lane.neighbor(steps) < vertex_limit and every step in 0..steps {
      lane.neighbor(step) < vertex_limit
        and has_face(corners, lane.neighbor(step), vertex, lane.neighbor(step + 1))
    })

  if steps > 0 { lane_goes_around(lane, corners, vertex, steps - 1) }
}

// Whether `fill_slots` has done with a lane. One with a longer ring is left for later.
spec fn Lane.fills(self, slot: Slot) -> Bool {
  @count > slot_size
    or (@neighbor(@count) == @neighbor(0) and every step, entry in slot { entry == @entry(step) })
}

proof fn lane_is_slot(lane: Lane, corners: [u32], vertex: Int, slot: Slot, long_rings: [u32]) {
  require lane.is_of(corners, vertex), lane.fills(slot), lane.count <= slot_size
  claim is_slot(corners, vertex, slot, long_rings)

  if lane.count > 0 {
    lane_goes_around(lane, corners, vertex, lane.count)
    prove every step in 0..Int(lane.count) {
      neighbor(slot[step]) == lane.neighbor(step) and slot[step] >> vertex_bits == lane.count
    }
  }
}

proof fn entry_has_its_parts(vertex: u32, size: u32) {
  require vertex < vertex_limit, size <= slot_size

  spec entry = vertex | (size <<% vertex_bits)
  claim neighbor(entry) == vertex and entry >> vertex_bits == size by bits
}

// Whether these slots, of which the first is a bucket's, hold their vertices' rings.
spec fn are_slots(site: Site, slots: [Slot], buckets: [Bucket], count: Int) -> Bool {
  count <= slots.size and slots.size <= buckets.size * bucket_size and every index in 0..count {
    bucket = buckets[index / bucket_size]
    bucket.is_flawed or is_slot(site.corners, site.first + index, slots[index], bucket.long_rings)
  }
}

// Whether the buckets from `first` on still have their wedges.
spec fn keep_corners(parts: [Buckets], corners: [u32], first: Int) -> Bool {
  every part in parts {
    part.is_laid_out()
      and every bucket in max(first, 0)..part.ends.size { part.has_corners(corners, bucket) }
  }
}
