// Decides whether a mesh is one closed surface without handles, and finds each face's neighbors.
part proofs/surface

import ./mesh { Mesh, next, previous }
import ./sphere {
  are_twins, end_of, has_no_double_edge, is_pinched_at, next_corner, previous_corner, tip_of,
}

// A mesh that could be inflated into a sphere. Only `Surface.of` makes one.
pub type Surface {
  pub readonly mesh: Mesh,

  // For each edge, the one that runs the other way in the neighboring face.
  pub readonly twins: List<u32>,
}
  claim @mesh.is_well_formed() and are_paired(@mesh.corners, @twins)
  claim sphere.is_sphere(@mesh.corners)

spec fn are_paired(corners: [u32], twins: [u32]) -> Bool {
  twins.size == corners.size
    and every edge in 0..twins.size { are_twins(corners, edge, twins[edge]) }
}

// Vertices and faces are counted from 0 here, and from 1 in the messages, as they are in OBJ.
pub type Flaw =
  | no_faces
  | repeated_vertex(face: Int)
  | hole(from: Int, to: Int)
  | flipped_face(from: Int, to: Int)
  | crowded_edge(from: Int, to: Int)
  | pinched(vertex: Int)
  | separate_parts
  | handles(count: Int)
  | too_large

pub Flaw is Shown {
  fn text(self) -> Text { @message(vertex => "{vertex + 1}") }
}

pub fn Flaw.message(self, name: fn(Int) -> Text) -> Text {
  match self {
    :no_faces => "the mesh has no faces"
    :repeated_vertex(face) => "face {face + 1} uses the same vertex twice"
    :hole(a, b) => "the mesh has a hole, beside {edge_name(name(a), name(b))}"
    :flipped_face(a, b) => "the two faces at {edge_name(name(a), name(b))} face opposite ways"
    :crowded_edge(a, b) => "more than two faces meet at {edge_name(name(a), name(b))}"
    :pinched(vertex) => "the mesh is pinched at vertex {name(vertex)}"
    :separate_parts => "the mesh is in several separate parts"
    :handles(count) => "the mesh has {count.with_noun("handle", "handles")}"
    :too_large => "the mesh is too large to number with 32 bits"
  }
}

fn edge_name(from: Str, to: Str) -> Text { "the edge from vertex {from} to vertex {to}" }

// Takes time in proportion to the size of the mesh, however many faces meet at one vertex.
pub fn Surface.of(take mesh: Mesh) -> Surface fails Flaw {
  require mesh.corners.size % 3 == 0
  proved require mesh.is_well_formed()
  claim never panics

  // A mesh with a hole, a handle or a pinched point is refused, and a sound one never is.
  claim succeeds == sphere.is_sphere(mesh.corners)
  claim if succeeds { identical(result.mesh, mesh) }

  if mesh.corners.is_empty() { fail :no_faces }
  for face in 0..mesh.face_count() {
    invariant every edge in 0..3 * face { mesh.corners[edge] != end_of(mesh.corners, edge) }

    (a, b, c) = (mesh.corners[3 * face], mesh.corners[3 * face + 1], mesh.corners[3 * face + 2])
    if a == b or b == c or c == a { fail :repeated_vertex(face) }
  }

  fans = Fans.of(mesh)
  twins = pair_edges(mesh.corners, fans)
  if not is_connected(proof_only(mesh.corners), twins) { fail :separate_parts }

  // Euler's formula, V - E + F = 2 - 2 × handles, where E is 3F / 2.
  shortfall = mesh.face_count() + 4 - 2 * fans.used_vertex_count(proof_only(mesh.corners))
  if shortfall != 0 { fail :handles(shortfall / 4) }

  Surface { mesh, twins }
}

// The edges, sorted by the vertex that they leave. Those of v are at `starts[v]..starts[v + 1]`.
type Fans { starts: List<u32>, edges: List<u32> }

fn Fans.of(mesh: Mesh) -> Fans {
  proved require mesh.is_well_formed()
  claim never panics
  claim result.are_those_of(mesh.corners) and result.starts.size == mesh.points.size + 1

  spec corners = mesh.corners[..]
  prove every v in 0..mesh.points.size + 1 {
    edges_before(corners, v + 1) == edges_before(corners, v) + uses(corners, v)
  }

  var starts = List.filled(mesh.points.size + 1, u32(0))
  for edge, vertex in mesh.corners {
    invariant every v in 0..starts.size { starts[v] == uses(corners[..edge], v) }

    starts[vertex] += 1
  }

  for vertex in 1..starts.size {
    invariant every v in 0..vertex { starts[v] == edges_before(corners, v + 1) }
    invariant every v in vertex..starts.size { starts[v] == uses(corners, v) }

    starts[vertex] += starts[vertex - 1]
  }

  // Each entry is now the end of its fan, and is moved back to the start as the fan is filled.
  var edges = List.filled(mesh.corners.size, u32(0))
  for edge, vertex in reverse mesh.corners {
    invariant every v in 0..starts.size {
      starts[v] == edges_before(corners, v) + uses(corners[..edge], v)
    }

    invariant every e in edge..corners.size {
      starts[corners[e]] <= place_of(corners, e) < edges_before(corners, Int(corners[e]) + 1)
        and edges[place_of(corners, e)] == e
    }

    invariant every v in 0..starts.size {
      every place in Int(starts[v])..edges_before(corners, v + 1) {
        edges[place] < corners.size
          and corners[edges[place]] == v
          and place_of(corners, edges[place]) == place
      }
    }

    prove uses(corners[..edge + 1], vertex) <= uses(corners, vertex)
    prove every v in 0..starts.size {
      if v != vertex {
        edges_before(corners, v + 1) <= edges_before(corners, vertex)
          or edges_before(corners, Int(vertex) + 1) <= edges_before(corners, v)
      }
    } by {
      if v < vertex {
        fans_are_apart(corners, v, vertex)
      } else {
        fans_are_apart(corners, vertex, v)
      }
    }

    starts[vertex] -= 1
    edges[starts[vertex]] = u32(edge)
  }

  prove every v in 0..starts.size { starts[v] == edges_before(corners, v) }
  prove every v in 0..starts.size - 1 {
    starts[v] <= starts[v + 1] and is_fan(corners, v, edges[starts[v]..starts[v + 1]])
  }

  Fans { starts, edges }
}

fn Fans.vertex_count(self) -> Int { @starts.size - 1 }

fn Fans.used_vertex_count(self, corners: ProofOnly<[u32]>) -> Int {
  proved require @are_those_of(corners)
  claim result == sphere.used_vertex_count(corners, @vertex_count()), 0 <= result <= @vertex_count()

  var count = 0
  for vertex in 0..@vertex_count() { count += Int(@starts[vertex] < @starts[vertex + 1]) }
  count
}

const nowhere = u32.max_value()

// Returns each edge's twin. Fails unless the faces at each vertex form a single ring.
fn pair_edges(corners: [u32], fans: Fans) -> List<u32> fails Flaw {
  proved require fans.are_those_of(corners)
  claim never panics
  claim if succeeds { are_paired(corners, result) }
  claim succeeds
    == (has_no_double_edge(corners)
      and sphere.has_no_hole(corners)
      and every vertex in corners { not is_pinched_at(corners, vertex) })

  var twins = List.filled(corners.size, u32(0))
  var first_pinched: Int? = none

  // For each neighbor of the current vertex, the place in `fans.edges` of the edge to it. What
  // earlier vertices left here is outside the current fan, so it never needs clearing.
  var place_of_edge_to = List.filled(fans.vertex_count(), nowhere)
  for vertex in 0..fans.vertex_count() {
    invariant every edge in 0..corners.size {
      every other in 0..corners.size {
        if corners[edge] < vertex
            and sphere.runs(corners, other, corners[edge], end_of(corners, edge)) {
          other == edge
        }
      }
    }

    invariant if has_no_double_edge(corners) {
      match first_pinched {
        some(found) => is_pinched_at(corners, found)
        none => every earlier in 0..vertex { not is_pinched_at(corners, earlier) }
      }
    }

    (start, end) = (fans.starts[vertex], fans.starts[vertex + 1])
    spec fan = fans.edges[start..end]
    prove is_fan(corners, vertex, fan)
    for place in start..end {
      invariant every to, p in place_of_edge_to {
        p == nowhere or p < start or (p < place and end_of(corners, fans.edges[p]) == to)
      }

      invariant every p in start..place { place_of_edge_to[end_of(corners, fans.edges[p])] == p }

      to = corners[next(fans.edges[place])]
      if start <= place_of_edge_to[to] < end { fail edge_flaw(corners, vertex, to) }
      place_of_edge_to[to] = u32(place)
    }

    prove every edge in 0..corners.size {
      if corners[edge] == vertex {
        start <= place_of_edge_to[end_of(corners, edge)] < end
          and fans.edges[place_of_edge_to[end_of(corners, edge)]] == edge
      }
    }

    for index, leaving in fans.edges[start..end] {
      invariant every edge in 0..corners.size {
        if end_of(corners, edge) < vertex { are_twins(corners, edge, twins[edge]) }
      }

      invariant every k in 0..index {
        are_twins(corners, previous_corner(fan[k]), twins[previous_corner(fan[k])])
      }

      arriving = previous(leaving)
      place = place_of_edge_to[corners[arriving]]
      if not start <= place < end { fail edge_flaw(corners, corners[arriving], vertex) }
      twins[arriving] = fans.edges[place]
    }

    if first_pinched is none
        and closes_early(proof_only(corners), proof_only(vertex), twins, fans.edges[start..end]) {
      first_pinched = vertex
    }
  }

  // Each edge now has just one twin, so what was found about pinches holds.
  prove has_no_double_edge(corners) and are_paired(corners, twins)

  // A crowded edge can look like a pinch from one of its ends, so edges are reported first.
  if first_pinched is some(vertex) { fail :pinched(vertex) }
  twins
}

// Whether a walk around the fan's vertex, from face to face, gets back before it has seen them all.
fn closes_early(
  corners: ProofOnly<[u32]>,
  vertex: ProofOnly<Int>,
  twins: [u32],
  fan: [u32],
) -> Bool {
  proved require twins.size == corners.size <= u32.max_value() and corners.size % 3 == 0
  proved require is_fan(corners, vertex, fan)
  proved require every edge in 0..corners.size {
    if end_of(corners, edge) == vertex { are_twins(corners, edge, twins[edge]) }
  }

  claim never panics
  claim if has_no_double_edge(corners) { result == is_pinched_at(corners, vertex) }

  first = fan.first() else return false
  var edge = first
  spec var path: List<Int> = [Int(first)]
  for step in 1..fan.size {
    invariant path.size == step and path[0] == first and path[step - 1] == edge
    invariant goes_around(corners, vertex, path)

    spec following = Int(twins[previous(edge)])
    prove are_twins(corners, previous_corner(edge), following)
    edge = twins[previous(edge)]
    if edge == first {
      proof if has_no_double_edge(corners) { short_ring_is_a_pinch(corners, vertex, fan, path) }
      return true
    }

    spec path = path + [following]
  }

  proof if has_no_double_edge(corners) { whole_ring_is_no_pinch(corners, vertex, fan, path) }
  false
}

// Says what's wrong with an edge that doesn't have exactly one twin.
fn edge_flaw(corners: [u32], from: Int, to: Int) -> Flaw {
  var faces = 0
  for face in corners.chunks(3) { faces += Int(face.has(u32(from)) and face.has(u32(to))) }
  match faces {
    1 => :hole(from, to)
    2 => :flipped_face(from, to)
    else => :crowded_edge(from, to)
  }
}

fn is_connected(corners: ProofOnly<[u32]>, twins: [u32]) -> Bool {
  proved require 0 < twins.size <= u32.max_value() and twins.size % 3 == 0
  proved require are_paired(corners, twins) and has_no_double_edge(corners)
  claim never panics
  claim result == sphere.is_in_one_part(corners)

  var is_reached = List.filled(twins.size / 3, false), queue: List<u32> = [0], done = 0
  is_reached[0] = true
  while queue.get(done) is some(face) {
    invariant 0 <= done <= queue.size and is_search(corners, is_reached, queue)

    done += 1
    for side, twin in twins[3 * face..3 * face + 3] {
      invariant done <= queue.size
        and queue[done - 1] == face
        and is_search(corners, is_reached, queue)
      invariant every k in 0..done - 1 {
        is_reached[twins[3 * queue[k]] / 3]
          and is_reached[twins[3 * queue[k] + 1] / 3]
          and is_reached[twins[3 * queue[k] + 2] / 3]
      }

      invariant every edge in 3 * face..3 * face + side { is_reached[twins[edge] / 3] }

      if not is_reached[twin / 3] {
        is_reached[twin / 3] = true
        queue.push(twin / 3)
      }
    }
  }

  proof search_decides(corners, twins, is_reached, queue)
  done == is_reached.size
}
