// Why `Surface.of` accepts just the meshes that sphere.stet calls spheres.
part of surface

// Whether these are the edges that leave the vertex, each of them once.
spec fn is_fan(corners: [u32], vertex: Int, fan: [u32]) -> Bool {
  (every edge in fan { edge < corners.size and corners[edge] == vertex })
    and (every edge in 0..corners.size {
      if corners[edge] == vertex { fan.has(u32.wrap(edge)) }
    })
    and fan.all_distinct(edge => edge)
}

spec fn Fans.are_those_of(self, corners: [u32]) -> Bool {
  corners.size % 3 == 0
    and @edges.size == corners.size <= u32.max_value()
    and 1 <= @starts.size <= 1 << 32
    and (every vertex in corners { vertex < @starts.size - 1 })
    and every vertex in 0..@starts.size - 1 {
      @starts[vertex] <= @starts[vertex + 1] <= @edges.size
        and is_fan(corners, vertex, @edges[@starts[vertex]..@starts[vertex + 1]])
    }
}

// How many edges leave the vertices before this one.
spec fn edges_before(corners: [u32], vertex: Int) -> Int {
  claim 0 <= result <= corners.size

  corners.count(each => each < vertex)
}

spec fn uses(corners: [u32], vertex: Int) -> Int { corners.count(each => each == vertex) }

// Where an edge belongs among the sorted ones.
spec fn place_of(corners: [u32], edge: Int) -> Int {
  require 0 <= edge < corners.size

  edges_before(corners, corners[edge]) + uses(corners[..edge], corners[edge])
}

proof fn fans_are_apart(corners: [u32], low: Int, high: Int) {
  require low < high
  claim edges_before(corners, low + 1) <= edges_before(corners, high)
}

// Whether each of these edges leaves the vertex, in the face that's next to the one before.
spec fn goes_around(corners: [u32], vertex: Int, path: [Int]) -> Bool {
  (every edge in path { 0 <= edge < corners.size and corners[edge] == vertex })
    and every k in 1..path.size { end_of(corners, path[k]) == tip_of(corners, path[k - 1]) }
}

proof fn tips_differ(corners: [u32], a: Int, b: Int) {
  require corners.size % 3 == 0, has_no_double_edge(corners)
  require 0 <= a < corners.size, 0 <= b < corners.size, corners[a] == corners[b]
  claim if tip_of(corners, a) == tip_of(corners, b) { a == b }
}

proof fn short_ring_is_a_pinch(corners: [u32], vertex: Int, fan: [u32], path: [Int]) {
  require corners.size % 3 == 0, has_no_double_edge(corners), is_fan(corners, vertex, fan)
  require 0 < path.size < fan.size, goes_around(corners, vertex, path)
  require end_of(corners, path[0]) == tip_of(corners, path[path.size - 1])
  claim is_pinched_at(corners, vertex)

  part = sphere.Part { members: path.map(edge => Int(end_of(corners, edge))) }
  prove every edge in 0..corners.size {
    if corners[edge] == vertex { part.members.has(end_of(corners, edge)) == path.has(edge) }
  }

  prove every edge in 0..corners.size {
    if corners[edge] == vertex { part.members.has(tip_of(corners, edge)) == path.has(edge) }
  } by {
    if part.members.find(tip_of(corners, edge)) is some(k) {
      tips_differ(corners, edge, path[if k == 0 { path.size - 1 } else { k - 1 }])
    }

    if path.find(edge) is some(k) {
      prove part.members[if k == path.size - 1 { 0 } else { k + 1 }] == tip_of(corners, edge)
    }
  }

  if fan.all(edge => path.has(edge)) { pigeonhole(fan, edge => Int(edge), path) }
}

proof fn path_has_no_repeat(corners: [u32], vertex: Int, path: [Int], i: Int, j: Int) {
  require corners.size % 3 == 0, has_no_double_edge(corners), goes_around(corners, vertex, path)
  require 0 <= i < j < path.size, every k in 1..path.size { path[k] != path[0] }
  decreases i
  claim path[i] != path[j]

  if i > 0 {
    path_has_no_repeat(corners, vertex, path, i - 1, j - 1)
    tips_differ(corners, path[i - 1], path[j - 1])
  }
}

proof fn path_stays_in_part(corners: [u32], vertex: Int, path: [Int], part: sphere.Part, k: Int) {
  require goes_around(corners, vertex, path),
    sphere.is_cut_off_at(corners, vertex, part),
    0 <= k < path.size
  decreases k
  claim part.members.has(end_of(corners, path[k])) == part.members.has(end_of(corners, path[0]))

  if k > 0 { path_stays_in_part(corners, vertex, path, part, k - 1) }
}

proof fn whole_ring_is_no_pinch(corners: [u32], vertex: Int, fan: [u32], path: [Int]) {
  require corners.size % 3 == 0,
    corners.size <= u32.max_value(),
    has_no_double_edge(corners),
    is_fan(corners, vertex, fan)
  require 0 < path.size == fan.size, goes_around(corners, vertex, path)
  require every k in 1..path.size { path[k] != path[0] }
  claim not is_pinched_at(corners, vertex)

  prove every j in 0..path.size {
    every i in 0..j { path[i] != path[j] }
  } by {
    path_has_no_repeat(corners, vertex, path, i, j)
  }

  pigeonhole(path, edge => u32.wrap(edge), fan)

  prove every part: sphere.Part {
    if sphere.is_cut_off_at(corners, vertex, part) {
      not sphere.divides_neighbors(corners, vertex, part)
    }
  } by {
    prove every k in 0..path.size {
      part.members.has(end_of(corners, path[k])) == part.members.has(end_of(corners, path[0]))
    } by {
      path_stays_in_part(corners, vertex, path, part, k)
    }
  }
}

// Whether the queue lists the faces that have been reached, and each is joined to the first.
spec fn is_search(corners: [u32], is_reached: [Bool], queue: [u32]) -> Bool {
  is_reached.size == corners.size / 3
    and 0 < is_reached.size <= u32.max_value()
    and is_reached[0]
    and queue.size == is_reached.count(each => each)
    and (every face in queue { face < is_reached.size and is_reached[face] })
    and (every face in 0..is_reached.size {
      if is_reached[face] { queue.has(u32(face)) }
    })
    and every part: sphere.Part {
      if sphere.is_cut_off(corners, part) and part.members.has(0) {
        every face in queue { part.members.has(face) }
      }
    }
}

proof fn search_decides(corners: [u32], twins: [u32], is_reached: [Bool], queue: [u32]) {
  require corners.size % 3 == 0,
    are_paired(corners, twins),
    has_no_double_edge(corners),
    is_search(corners, is_reached, queue)
  require every edge in 0..twins.size {
    if is_reached[edge / 3] { is_reached[twins[edge] / 3] }
  }

  claim (queue.size == is_reached.size) == sphere.is_in_one_part(corners)

  part = sphere.Part { members: queue.map(face => Int(face)) }

  prove sphere.is_cut_off(corners, part)
}
