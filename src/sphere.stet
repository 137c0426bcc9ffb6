// What it means for a mesh to be one closed surface with no holes, handles or pinched points. Only
// claims use this. Each function takes a mesh's corners, which mesh.stet describes.
part proofs/renumbering

pub spec fn is_sphere(corners: [u32]) -> Bool {
  corners.size > 0
    and corners.size % 3 == 0
    and has_no_repeated_vertex(corners)
    and has_no_double_edge(corners)
    and has_no_hole(corners)
    and (every vertex in corners { not is_pinched_at(corners, vertex) })
    and is_in_one_part(corners)
    and has_no_handle(corners)
}

pub spec fn next_corner(corner: Int) -> Int {
  if corner % 3 == 2 { corner - 2 } else { corner + 1 }
}

pub spec fn previous_corner(corner: Int) -> Int {
  if corner % 3 == 0 { corner + 2 } else { corner - 1 }
}

// The vertex that an edge ends at. It starts at `corners[edge]`.
pub spec fn end_of(corners: [u32], edge: Int) -> u32 { corners.get(next_corner(edge)) else 0 }

// The vertex of an edge's face that isn't on that edge.
pub spec fn tip_of(corners: [u32], edge: Int) -> u32 { corners.get(previous_corner(edge)) else 0 }

// Whether this is an edge of the mesh, from one vertex to another.
pub spec fn runs(corners: [u32], edge: Int, from: Int, to: Int) -> Bool {
  0 <= edge < corners.size and corners[edge] == from and end_of(corners, edge) == to
}

pub spec fn are_twins(corners: [u32], edge: Int, twin: Int) -> Bool {
  0 <= edge < corners.size and runs(corners, twin, end_of(corners, edge), corners[edge])
}

pub spec fn has_no_repeated_vertex(corners: [u32]) -> Bool {
  every edge in 0..corners.size { corners[edge] != end_of(corners, edge) }
}

// A face that's flipped, or a third face at an edge, would run along it the same way as another.
pub spec fn has_no_double_edge(corners: [u32]) -> Bool {
  every edge in 0..corners.size {
    every other in 0..corners.size {
      if runs(corners, other, corners[edge], end_of(corners, edge)) { other == edge }
    }
  }
}

pub spec fn has_no_hole(corners: [u32]) -> Bool {
  every edge in 0..corners.size {
    any twin in 0..corners.size { are_twins(corners, edge, twin) }
  }
}

// Some vertices, or some faces.
pub spec data Part { members: List<Int> }

// Whether no face at the vertex has one of its other two vertices in the part and one outside it.
pub spec fn is_cut_off_at(corners: [u32], vertex: Int, part: Part) -> Bool {
  every edge in 0..corners.size {
    if corners[edge] == vertex {
      part.members.has(end_of(corners, edge)) == part.members.has(tip_of(corners, edge))
    }
  }
}

// Whether the part has one of the vertex's neighbors, and lacks another.
pub spec fn divides_neighbors(corners: [u32], vertex: Int, part: Part) -> Bool {
  (any edge in 0..corners.size {
    corners[edge] == vertex and part.members.has(end_of(corners, edge))
  })
    and any edge in 0..corners.size {
      corners[edge] == vertex and not part.members.has(end_of(corners, edge))
    }
}

// A vertex is pinched if its neighbors fall into two groups that none of its faces joins.
pub spec fn is_pinched_at(corners: [u32], vertex: Int) -> Bool {
  any part: Part {
    is_cut_off_at(corners, vertex, part) and divides_neighbors(corners, vertex, part)
  }
}

// Whether no face in the part shares an edge with one outside it.
pub spec fn is_cut_off(corners: [u32], part: Part) -> Bool {
  every edge in 0..corners.size {
    every twin in 0..corners.size {
      if are_twins(corners, edge, twin) and part.members.has(edge / 3) {
        part.members.has(twin / 3)
      }
    }
  }
}

pub spec fn is_in_one_part(corners: [u32]) -> Bool {
  every part: Part {
    if is_cut_off(corners, part) and part.members.has(0) {
      every face in 0..corners.size / 3 { part.members.has(face) }
    }
  }
}

// How many of the vertices below `limit` some face uses.
pub spec fn used_vertex_count(corners: [u32], limit: Int) -> Int {
  if limit <= 0 { return 0 }
  used_vertex_count(corners, limit - 1) + Int(has_vertex(corners, limit - 1))
}

// Euler's formula is V - E + F = 2 - 2 × handles, and E is 3F / 2.
pub spec fn has_no_handle(corners: [u32]) -> Bool {
  2 * used_vertex_count(corners, 1 << 32) == corners.size / 3 + 4
}

pub proof fn higher_vertices_are_unused(corners: [u32], count: Int, limit: Int) {
  require 0 <= count <= limit, every vertex in corners { vertex < count }
  decreases limit
  claim used_vertex_count(corners, limit) == used_vertex_count(corners, count)

  if count < limit { higher_vertices_are_unused(corners, count, limit - 1) }
}

// Whether a face goes through these vertices in this order, starting from any of its corners.
pub spec fn has_face(corners: [u32], a: Int, b: Int, c: Int) -> Bool {
  opaque

  claim if result {
    has_vertex(corners, a) and has_vertex(corners, b) and has_vertex(corners, c)
  }

  corners.size % 3 == 0
    and any edge in 0..corners.size { runs(corners, edge, a, b) and tip_of(corners, edge) == c }
}

pub spec fn has_vertex(corners: [u32], vertex: Int) -> Bool {
  any each in corners { each == vertex }
}

pub spec fn has_faces_of(corners: [u32], some_corners: [u32]) -> Bool {
  every a: u32 {
    every b: u32 {
      every c: u32 {
        if has_face(some_corners, a, b, c) { has_face(corners, a, b, c) }
      }
    }
  }
}

pub proof fn faces_add_up(first: [u32], second: [u32]) {
  require first.size % 3 == 0, second.size % 3 == 0
  claim has_faces_of(first + second, first), has_faces_of(first + second, second)
}

pub proof fn edge_is_in_face(corners: [u32], edge: Int) {
  require corners.size % 3 == 0, 0 <= edge < corners.size
  claim has_face(corners, corners[edge], end_of(corners, edge), tip_of(corners, edge))
}

// Whether a mesh has this face of another, once each vertex v of that one is renamed `names[v]`.
pub spec fn renumbered_face_is_in(other: [u32], names: [u32], face: Int, corners: [u32]) -> Bool {
  0 <= face < other.size / 3
    and (names.get(other[3 * face]), names.get(other[3 * face + 1]), names.get(other[3 * face + 2]))
      is (some(a), some(b), some(c))
    and has_face(corners, a, b, c)
}

// Whether two meshes have the same faces, facing the same way, once each vertex v of the first is
// renamed `names[v]`.
pub spec fn have_same_faces(from: [u32], names: [u32], to: [u32]) -> Bool {
  from.size == to.size
    and (every vertex in from { vertex < names.size })
    and (every vertex in to { has_vertex(names, vertex) })
    and every a in 0..names.size {
      every b in 0..names.size {
        every c in 0..names.size {
          has_face(from, a, b, c) == has_face(to, names[a], names[b], names[c])
        }
      }
    }
}

// A sphere has no face twice. So a mesh of the same size that has each of them has no others.
pub proof fn renumbered_sphere(from: [u32], names: [u32], to: [u32]) {
  require is_sphere(from), from.size == to.size, every vertex in from { vertex < names.size }
  require names.all_distinct(name => name),
    2 * names.size == from.size / 3 + 4,
    names.size <= 1 << 32
  require every face in 0..from.size / 3 { renumbered_face_is_in(from, names, face, to) }
  claim have_same_faces(from, names, to), is_sphere(to)

  renaming = Renaming { from, names, to }
  prove every edge in 0..from.size { renaming.takes(edge, renaming.image(edge)) } by {
    edge_has_image(renaming, edge)
  }

  into_is_onto(renaming)
  edges_stay_paired(renaming)
  vertices_stay(renaming)
  prove every part: Part {
    every edge in 0..to.size {
      every other in 0..to.size {
        if to[edge] == to[other]
            and is_cut_off_at(to, to[edge], part)
            and part.members.has(end_of(to, edge)) {
          part.members.has(end_of(to, other))
        }
      }
    }
  } by {
    pinch_goes_back(renaming, part, edge, other)
  }

  prove every part: Part {
    every face in 0..to.size / 3 {
      if is_cut_off(to, part) and part.members.has(0) { part.members.has(face) }
    }
  } by {
    part_goes_back(renaming, part, 0)
  }

  prove every a in 0..names.size {
    every b in 0..names.size {
      every c in 0..names.size {
        has_face(from, a, b, c) == has_face(to, names[a], names[b], names[c])
      }
    }
  } by {
    face_stays(renaming, a, b, c)
  }
}
