// Edgebreaker. It walks over a surface a face at a time, and records how each face meets the *rim*,
// which is the loop of edges around what's still to be visited.
//
// A face is entered through one of the rim's edges, its *gate*. Its other vertex is its *tip*.
//
//                 tip
//                 / \
//      left edge /   \ right edge
//               /_____\
//            left gate right
import ./mesh { Point, max_faces, next, previous }
import ./surface { Surface }

// The paper calls these C, L, R, S and E.
pub type Step =
  | create  // The tip is a new vertex. Leave by the right edge.
  | left    // The left edge is on the rim. Leave by the right edge.
  | right   // The right edge is on the rim. Leave by the left edge.
  | split   // The tip is elsewhere on the rim, and cuts it in two. Go left now, and right later.
  | end     // Both edges are on the rim, which closes. Go back to the latest split.

pub data Spiral {
  steps: List<Step>,    // One for each face after the first.
  points: List<Point>,  // The vertices in the order that they were met.
}

pub fn record(surface: Surface) -> Spiral {
  (mesh, twins) = (surface.mesh, surface.twins)
  var is_face_done = List.filled(mesh.face_count(), false)
  var is_vertex_met = List.filled(mesh.points.size, false)
  var steps = List<Step>(), points = List<Point>()

  is_face_done[0] = true
  for vertex in mesh.corners[..3] {
    is_vertex_met[vertex] = true
    points.push(mesh.points[vertex])
  }

  var gate = twins[2], waiting_gates = List<u32>()
  loop {
    is_face_done[gate / 3] = true
    tip = mesh.corners[previous(gate)]
    (left_gate, right_gate) = (twins[previous(gate)], twins[next(gate)])
    step = step_for(is_vertex_met[tip], is_face_done[left_gate / 3], is_face_done[right_gate / 3])
    steps.push(step)
    match step {
      :create => {
        is_vertex_met[tip] = true
        points.push(mesh.points[tip])
        gate = right_gate
      }
      :left => gate = right_gate
      :right => gate = left_gate
      :split => {
        waiting_gates.push(right_gate)
        gate = left_gate
      }
      :end => gate = waiting_gates.pop() else return Spiral { steps, points }
    }
  }
}

table step_for(is_tip_met: Bool, is_left_done: Bool, is_right_done: Bool) -> Step {
  false | _     | _     => :create
  true  | true  | false => :left
  true  | false | true  => :right
  true  | false | false => :split
  true  | true  | true  => :end
}

// The steps don't close up into a surface.
pub data BadSteps {}

// Returns the corners of the faces in the order that they were visited, with the vertices numbered
// in the order that they were met. Each face after the first is given as left, right, tip, so its
// first edge is its gate.
//
// The rim is `rim[start..stop]`, with the gate's right vertex first and its left vertex last. Every
// step only moves one of those ends, so it takes constant time. That's why a split goes left first:
// the left loop is the part that's free to grow, and the right one stays untouched below it.
pub fn replay(steps: [Step]) -> List<u32> fails BadSteps {
  require steps.size < max_faces
  claim never panics
  claim if succeeds { result.size == 3 * (steps.size + 1) }

  // Steps that close up always obey Euler's formula, so the count of faces gives that of vertices.
  claim if succeeds { steps.size == 2 * steps.count(step => step == :create) + 1 }
  claim if succeeds {
    every vertex in result { vertex < (steps.size + 1) / 2 + 2 }
  }

  var left_sizes = left_loop_sizes(steps)
  var corners: List<u32> = [0, 1, 2]
  var rim = List.filled(steps.size + 3, u32(0))
  rim[..3].copy_from([2, 1, 0])
  var start = 0, stop = 3, vertex_count = 3
  var waiting_loops = List<(Int, Int)>()
  for index, step in steps {
    invariant corners.size == 3 * (index + 1)
    invariant vertex_count == 3 + steps[..index].count(each => each == :create)
    invariant left_sizes.size == steps[index..].count(each => each == :split)
    invariant 0 <= start and start + 3 <= stop <= vertex_count <= index + 3
    invariant every (from, to) in waiting_loops { 0 <= from and from + 3 <= to <= vertex_count }
    invariant every vertex in rim { vertex < vertex_count }
    invariant every vertex in corners { vertex < vertex_count }

    // A loop of n vertices takes n - 2 faces to fill, and two more for each vertex that's inside
    // it.
    invariant stop - start - 2 + waiting_loops.sum(((from, to)) => to - from - 2)
      == 1 + 2 * (vertex_count - 3) - index

    (left, right) = (rim[stop - 1], rim[start])
    size = stop - start
    var tip = rim[stop - 2]
    match step {
      :create => {
        tip = u32(vertex_count)
        vertex_count += 1
        rim[stop] = tip
        stop += 1
      }
      :left => {
        if size == 3 { fail BadSteps {} }
        stop -= 1
      }
      :right => {
        if size == 3 { fail BadSteps {} }
        start += 1
        tip = rim[start]
      }
      :split => {
        left_size = left_sizes.pop() else panic("each split has a size")
        if not 3 <= left_size <= size - 2 { fail BadSteps {} }
        waiting_loops.push((start, stop - left_size + 1))
        start = stop - left_size
        tip = rim[start]
      }
      :end => {
        if size != 3 { fail BadSteps {} }
        if waiting_loops.pop() is some(waiting) {
          (start, stop) = waiting
        } else {
          if index < steps.size - 1 { fail BadSteps {} }
          corners.extend([left, right, tip])
          return corners
        }
      }
    }

    corners.extend([left, right, tip])
  }

  // The steps ran out with part of the rim still open.
  fail BadSteps {}
}

// Returns how many vertices each split's left loop has, with the last split first. The steps don't
// store that, but it follows from running them backward, since every loop ends as a triangle.
fn left_loop_sizes(steps: [Step]) -> List<Int> fails BadSteps {
  require steps.size < max_faces
  claim never panics
  claim if succeeds { result.size == steps.count(step => step == :split) }

  if steps.last() != :end { fail BadSteps {} }

  var left_sizes = List<Int>(), later_sizes = List<Int>(), size = 3
  earlier = steps[..steps.size - 1]
  for index, step in reverse earlier {
    invariant left_sizes.size == earlier[index..].count(each => each == :split)
    invariant size.abs() + later_sizes.sum(later => later.abs()) <= 3 * (steps.size - index)

    match step {
      :create => size -= 1
      :left | :right => size += 1
      :split => {
        left_sizes.push(size)
        right_size = later_sizes.pop() else fail BadSteps {}
        size += right_size - 1  // Both loops have the tip.
      }
      :end => {
        later_sizes.push(size)
        size = 3
      }
    }
  }

  left_sizes
}
