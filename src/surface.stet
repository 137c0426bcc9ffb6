// Decides whether a mesh is one closed surface without handles, and finds each face's neighbors.
import ./mesh { Mesh, next, previous }

// A mesh that could be inflated into a sphere. Only `Surface.of` makes one.
pub type Surface {
  pub readonly mesh: Mesh,

  // For each edge, the one that runs the other way in the neighboring face.
  pub readonly twins: List<u32>,
}

// Vertices and faces are counted from 0 here, and from 1 in the messages, as they are in OBJ.
pub type Flaw =
  | no_faces
  | repeated_vertex(face: Int)
  | hole(from: Int, to: Int)
  | flipped_face(from: Int, to: Int)
  | crowded_edge(from: Int, to: Int)
  | pinched(vertex: Int)
  | separate_parts
  | handles(count: Int)

pub Flaw is Shown {
  fn text(self) -> Text {
    match self {
      :no_faces => "the mesh has no faces"
      :repeated_vertex(face) => "face {face + 1} uses the same vertex twice"
      :hole(a, b) => "the mesh has a hole, beside {edge_name(a, b)}"
      :flipped_face(a, b) => "the two faces at {edge_name(a, b)} face opposite ways"
      :crowded_edge(a, b) => "more than two faces meet at {edge_name(a, b)}"
      :pinched(vertex) => "the mesh is pinched at vertex {vertex + 1}"
      :separate_parts => "the mesh is in several separate parts"
      :handles(count) => "the mesh has {count.with_noun("handle", "handles")}"
    }
  }
}

fn edge_name(a: Int, b: Int) -> Text { "the edge from vertex {a + 1} to vertex {b + 1}" }

// Takes time in proportion to the size of the mesh, however many faces meet at one vertex.
pub fn Surface.of(take mesh: Mesh) -> Surface fails Flaw {
  require mesh.corners.size % 3 == 0

  if mesh.corners.is_empty() { fail :no_faces }
  for face in 0..mesh.face_count() {
    (a, b, c) = (mesh.corners[3 * face], mesh.corners[3 * face + 1], mesh.corners[3 * face + 2])
    if a == b or b == c or c == a { fail :repeated_vertex(face) }
  }

  fans = Fans.of(mesh)
  twins = pair_edges(mesh.corners, fans)
  if not is_connected(twins) { fail :separate_parts }

  // Euler's formula, V - E + F = 2 - 2 × handles, where E is 3F / 2.
  handles = (2 + mesh.face_count() / 2 - fans.used_vertex_count()) / 2
  if handles != 0 { fail :handles(handles) }

  Surface { mesh, twins }
}

// The edges, sorted by the vertex that they leave. Those of v are at `starts[v]..starts[v + 1]`.
type Fans { starts: List<u32>, edges: List<u32> }

fn Fans.of(mesh: Mesh) -> Fans {
  var starts = List.filled(mesh.points.size + 1, u32(0))
  for vertex in mesh.corners { starts[vertex] += 1 }
  for vertex in 1..starts.size { starts[vertex] += starts[vertex - 1] }

  // Each entry is now the end of its fan, and is moved back to the start as the fan is filled.
  var edges = List.filled(mesh.corners.size, u32(0))
  for edge, vertex in reverse mesh.corners {
    starts[vertex] -= 1
    edges[starts[vertex]] = u32(edge)
  }

  Fans { starts, edges }
}

fn Fans.vertex_count(self) -> Int { @starts.size - 1 }

fn Fans.used_vertex_count(self) -> Int {
  var count = 0
  for vertex in 0..@vertex_count() { count += Int(@starts[vertex] < @starts[vertex + 1]) }
  count
}

const nowhere = u32.max_value()

// Returns each edge's twin. Fails unless the faces at each vertex form a single ring.
fn pair_edges(corners: [u32], fans: Fans) -> List<u32> fails Flaw {
  var twins = List.filled(corners.size, u32(0))
  var first_pinched: Int? = none

  // For each neighbor of the current vertex, the place in `fans.edges` of the edge to it. What
  // earlier vertices left here is outside the current fan, so it never needs clearing.
  var place_of_edge_to = List.filled(fans.vertex_count(), nowhere)
  for vertex in 0..fans.vertex_count() {
    (start, end) = (fans.starts[vertex], fans.starts[vertex + 1])
    for place in start..end {
      to = corners[next(fans.edges[place])]
      if start <= place_of_edge_to[to] < end { fail edge_flaw(corners, vertex, to) }
      place_of_edge_to[to] = u32(place)
    }

    for leaving in fans.edges[start..end] {
      arriving = previous(leaving)
      place = place_of_edge_to[corners[arriving]]
      if not start <= place < end { fail edge_flaw(corners, corners[arriving], vertex) }
      twins[arriving] = fans.edges[place]
    }

    if first_pinched is none and closes_early(twins, fans.edges[start..end]) {
      first_pinched = vertex
    }
  }

  // A crowded edge can look like a pinch from one of its ends, so edges are reported first.
  if first_pinched is some(vertex) { fail :pinched(vertex) }
  twins
}

// Whether a walk around the fan's vertex, from face to face, gets back before it has seen them all.
fn closes_early(twins: [u32], fan: [u32]) -> Bool {
  first = fan.first() else return false
  var edge = first
  for _ in 1..fan.size {
    edge = twins[previous(edge)]
    if edge == first { return true }
  }

  false
}

// Says what's wrong with an edge that doesn't have exactly one twin.
fn edge_flaw(corners: [u32], from: Int, to: Int) -> Flaw {
  var faces = 0
  for face in corners.chunks(3) { faces += Int(face.has(u32(from)) and face.has(u32(to))) }
  match faces {
    1 => :hole(from, to)
    2 => :flipped_face(from, to)
    else => :crowded_edge(from, to)
  }
}

fn is_connected(twins: [u32]) -> Bool {
  var is_reached = List.filled(twins.size / 3, false), queue: List<u32> = [0], done = 0
  is_reached[0] = true
  while queue.get(done) is some(face) {
    done += 1
    for twin in twins[3 * face..3 * face + 3] {
      if not is_reached[twin / 3] {
        is_reached[twin / 3] = true
        queue.push(twin / 3)
      }
    }
  }

  done == is_reached.size
}
