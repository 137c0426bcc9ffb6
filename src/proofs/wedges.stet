// Why each wedge in a bucket is a corner of a face that was added.
part of rings

spec fn is_corner(corners: [u32], bucket: Int, wedge: Wedge) -> Bool {
  has_face(corners, before_in(wedge), bucket * bucket_size + place_of(wedge), after_in(wedge))
}

spec fn Buckets.is_laid_out(self) -> Bool {
  @blocks.size == @ends.size
    and @arenas.size == @arena_ends.size
    and @arenas.size == @ends.size.ceil_div(range_size)
}

// Whether a bucket's blocks are in its arena, and have only corners of these faces.
spec fn Buckets.has_corners(self, corners: [u32], bucket: Int) -> Bool {
  require @is_laid_out(), 0 <= bucket < @ends.size

  arena = @arenas[bucket / range_size]
  every start in @blocks[bucket] {
    start <= @ends[bucket]
      and start + block_size <= arena.size
      and every at in start..min(start + block_size, @ends[bucket]) {
        is_corner(corners, bucket, arena[at])
      }
  }
}

// Whether a bucket's blocks were cut from its arena, and no other bucket is filling one of them.
spec fn Buckets.owns_blocks(self, bucket: Int) -> Bool {
  require @is_laid_out(), 0 <= bucket < @ends.size

  every start in @blocks[bucket] {
    start % block_size == 0
      and start < @arena_ends[bucket / range_size]
      and every other in 0..@ends.size {
        if other != bucket
            and other / range_size == bucket / range_size
            and not @blocks[other].is_empty() {
          @blocks[other][@blocks[other].size - 1] != start
        }
      }
  }
}

spec fn Buckets.has_room(self, bucket: Int) -> Bool {
  require @is_laid_out(), 0 <= bucket < @ends.size

  @blocks[bucket].last() is some(start) and start <= @ends[bucket] < start + block_size
}

// Whether all is well, except that one bucket may need a new block.
spec fn Buckets.hold(self, corners: [u32], full: Int) -> Bool {
  @is_laid_out()
    and (every range, end in @arena_ends { end % block_size == 0 and end <= @arenas[range].size })
    and (every bucket in 0..@ends.size { @has_corners(corners, bucket) })
    and (every bucket in 0..@ends.size { @owns_blocks(bucket) })
    and every bucket in 0..@ends.size {
      if bucket == full {
        every start in @blocks[bucket] { start + block_size <= @ends[bucket] }
      } else {
        @has_room(bucket)
          and every start in @blocks[bucket] { start <= @blocks[bucket][@blocks[bucket].size - 1] }
      }
    }
}

proof fn wedge_has_its_parts(vertex: u32, before: u32, after: u32) {
  require before < vertex_limit, after < vertex_limit

  spec packed = wedge(vertex, before, after)
  claim before_in(packed) == before and after_in(packed) == after by bits
  claim place_of(packed) == vertex % bucket_size by bits
}

proof fn more_faces_are_held(buckets: Buckets, corners: [u32], more: [u32]) {
  require buckets.hold(corners, -1), corners.size % 3 == 0, more.size % 3 == 0
  claim buckets.hold(corners + more, -1)
}
