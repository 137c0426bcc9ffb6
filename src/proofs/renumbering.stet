// Why a mesh that has all of a sphere's faces, and no more corners, is that sphere.
part of sphere

spec data Renaming { from: List<u32>, names: List<u32>, to: List<u32> }

spec fn Renaming.name(self, vertex: Int) -> u32 { @names.get(vertex) else 0 }

spec fn Renaming.takes(self, edge: Int, image: Int) -> Bool {
  0 <= edge < @from.size
    and runs(@to, image, @name(@from[edge]), @name(end_of(@from, edge)))
    and tip_of(@to, image) == @name(tip_of(@from, edge))
}

spec fn Renaming.is_into(self) -> Bool {
  is_sphere(@from)
    and @from.size == @to.size
    and @names.all_distinct(name => name)
    and (every vertex in @from { vertex < @names.size })
    and every edge in 0..@from.size { @takes(edge, @image(edge)) }
}

spec fn Renaming.is_onto(self) -> Bool {
  @is_into() and every edge in 0..@to.size {
    @takes(@source(edge), edge) and @image(@source(edge)) == edge
  }
}

spec fn Renaming.image(self, edge: Int) -> Int {
  opaque

  claim if any image in 0..@to.size { @takes(edge, image) } { @takes(edge, result) }

  range_list(0, @to.size).find_where(image => @takes(edge, image)) else 0
}

spec fn Renaming.source(self, image: Int) -> Int {
  opaque

  claim if any edge in 0..@from.size { @image(edge) == image } {
    0 <= result < @from.size and @image(result) == image
  }

  range_list(0, @from.size).find_where(edge => @image(edge) == image) else 0
}

proof fn edge_has_image(renaming: Renaming, edge: Int) {
  spec from = renaming.from

  require from.size % 3 == 0,
    0 <= edge < from.size,
    renumbered_face_is_in(from, renaming.names, edge / 3, renaming.to)

  claim renaming.takes(edge, renaming.image(edge))
}

// An edge is known by its ends, under either numbering.
proof fn ends_decide(renaming: Renaming, edge: Int, other: Int, image: Int, other_image: Int) {
  require renaming.is_into(), renaming.takes(edge, image), renaming.takes(other, other_image)
  claim if runs(renaming.to, other_image, renaming.to[image], end_of(renaming.to, image)) {
    edge == other
  }

  from = renaming.from
  prove if runs(renaming.to, other_image, renaming.to[image], end_of(renaming.to, image)) {
    runs(from, other, from[edge], end_of(from, edge))
  }
}

proof fn into_is_onto(renaming: Renaming) {
  require renaming.is_into()
  claim renaming.is_onto()

  size = renaming.from.size

  pigeonhole_in_range(range_list(0, size), edge => renaming.image(edge), 0, size)
}

proof fn edges_stay_paired(renaming: Renaming) {
  require renaming.is_onto()

  spec to = renaming.to
  claim has_no_repeated_vertex(to), has_no_double_edge(to), has_no_hole(to)

  from = renaming.from

  prove every edge in 0..to.size {
    every other in 0..to.size {
      if runs(to, other, to[edge], end_of(to, edge)) { other == edge }
    }
  } by {
    ends_decide(renaming, renaming.source(edge), renaming.source(other), edge, other)
  }

  prove every edge in 0..to.size {
    any twin in 0..to.size { are_twins(to, edge, twin) }
  } by {
    prove every twin in 0..to.size {
      if are_twins(from, renaming.source(edge), twin) { are_twins(to, edge, renaming.image(twin)) }
    }

    prove any twin in 0..to.size { are_twins(from, renaming.source(edge), twin) }
  }
}

proof fn pinch_goes_back(renaming: Renaming, part: Part, edge: Int, other: Int) {
  require renaming.is_onto(), 0 <= edge < renaming.to.size, 0 <= other < renaming.to.size

  spec (from, to) = (renaming.from, renaming.to)

  require to[edge] == to[other],
    is_cut_off_at(to, to[edge], part),
    part.members.has(end_of(to, edge))

  claim part.members.has(end_of(to, other))

  back = Part {
    members: range_list(0, renaming.names.size)
      .filter(vertex => part.members.has(renaming.name(vertex))),
  }

  prove every each in 0..renaming.names.size {
    back.members.has(each) == part.members.has(renaming.name(each))
  }

  (source, other_source) = (renaming.source(edge), renaming.source(other))
  prove renaming.takes(source, edge) and renaming.takes(other_source, other)
  prove from[source] == from[other_source]

  prove every each in 0..from.size {
    if from[each] == from[source] {
      back.members.has(end_of(from, each)) == back.members.has(tip_of(from, each))
    }
  } by {
    prove renaming.takes(each, renaming.image(each))
  }

  prove is_cut_off_at(from, from[source], back) and not is_pinched_at(from, from[source])
  prove not divides_neighbors(from, from[source], back)
}

proof fn face_stays_together(renaming: Renaming, edge: Int) {
  require renaming.is_onto(), has_no_double_edge(renaming.to), 0 <= edge < renaming.from.size
  claim renaming.image(next_corner(edge)) / 3 == renaming.image(edge) / 3

  (image, following) = (renaming.image(edge), renaming.image(next_corner(edge)))
  prove runs(
    renaming.to,
    next_corner(image),
    renaming.to[following],
    end_of(renaming.to, following),
  )
}

// The faces whose images are on the same side of a part as the first one's.
spec fn faces_like_first(renaming: Renaming, part: Part) -> Part {
  opaque

  claim every face in 0..renaming.from.size / 3 {
    result.members.has(face) == is_like_first(renaming, part, face)
  }

  Part {
    members: range_list(0, renaming.from.size / 3)
      .filter(face => is_like_first(renaming, part, face)),
  }
}

spec fn is_like_first(renaming: Renaming, part: Part, face: Int) -> Bool {
  part.members.has(renaming.image(3 * face) / 3) == part.members.has(renaming.image(0) / 3)
}

proof fn part_goes_back(renaming: Renaming, part: Part, face: Int) {
  spec (from, to) = (renaming.from, renaming.to)

  require renaming.is_onto(), has_no_double_edge(to), is_cut_off(to, part), 0 <= face < to.size / 3

  spec has_first = part.members.has(renaming.image(0) / 3)
  claim part.members.has(face) == has_first

  back = faces_like_first(renaming, part)
  prove every edge in 0..from.size {
    back.members.has(edge / 3) == (part.members.has(renaming.image(edge) / 3) == has_first)
  } by {
    face_stays_together(renaming, edge / 3 * 3)
  }

  prove every edge in 0..from.size {
    every twin in 0..from.size {
      if are_twins(from, edge, twin) and back.members.has(edge / 3) { back.members.has(twin / 3) }
    }
  } by {
    prove are_twins(to, renaming.image(edge), renaming.image(twin))
      and are_twins(to, renaming.image(twin), renaming.image(edge))
  }

  prove is_cut_off(from, back) and back.members.has(0)
  prove back.members.has(renaming.source(3 * face) / 3)
}

proof fn full_count_uses_all(corners: [u32], limit: Int) {
  require limit >= 0
  decreases limit
  claim used_vertex_count(corners, limit) <= limit
  claim if used_vertex_count(corners, limit) == limit {
    every vertex in 0..limit { has_vertex(corners, vertex) }
  }

  if limit > 0 { full_count_uses_all(corners, limit - 1) }
}

proof fn names_are_counted(corners: [u32], names: [u32], limit: Int) {
  require names.all_distinct(name => name), limit >= 0
  require every vertex in corners { has_vertex(names, vertex) }
  require every name in names { has_vertex(corners, name) }
  decreases limit
  claim used_vertex_count(corners, limit) == names.count(name => name <= limit - 1)

  if limit > 0 { names_are_counted(corners, names, limit - 1) }
}

proof fn vertices_stay(renaming: Renaming) {
  spec (from, names, to) = (renaming.from, renaming.names, renaming.to)

  require renaming.is_onto(), 2 * names.size == from.size / 3 + 4, names.size <= 1 << 32

  claim has_no_handle(to) and every vertex in to { has_vertex(names, vertex) }

  higher_vertices_are_unused(from, names.size, 1 << 32)
  full_count_uses_all(from, names.size)

  names_are_counted(to, names, 1 << 32)
}

proof fn face_stays(renaming: Renaming, a: Int, b: Int, c: Int) {
  spec (from, names, to) = (renaming.from, renaming.names, renaming.to)

  require renaming.is_onto(), 0 <= a < names.size, 0 <= b < names.size, 0 <= c < names.size

  claim has_face(from, a, b, c) == has_face(to, names[a], names[b], names[c])

  unfold has_face(to, names[a], names[b], names[c])
  prove every edge in 0..from.size {
    if runs(from, edge, a, b) and tip_of(from, edge) == c {
      has_face(to, names[a], names[b], names[c])
    }
  }
}
