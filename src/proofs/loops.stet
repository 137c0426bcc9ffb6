// Why steps that keep the rule describe a sphere. Each lemma is about the faces that fill a loop,
// and goes by induction on the loops that its first face leaves.
part of loops

spec fn Loop.owns(self, edge: Int) -> Bool { 3 * @face <= edge < 3 * @face_end() }

spec fn Loop.has(self, vertex: u32) -> Bool { @rim.has(vertex) or @fresh <= vertex < @fresh_end() }

// The loop that has one of its edges, other than the first face's.
spec fn Loop.owner(self, edge: Int) -> Loop {
  if @step() is :split and edge >= 3 * @other().face { @other() } else { @next() }
}

spec fn Loop.following(self, index: Int) -> u32 { @rim.get(index + 1) else @right() }
spec fn Loop.preceding(self, index: Int) -> u32 { @rim.get(index - 1) else @left() }

// How many vertices `next` drops from the start of the rim.
spec fn Loop.dropped(self) -> Int {
  match @step() {
    :right => 1
    :split => @middle()
    else => 0
  }
}

spec fn Loop.next_has(self, index: Int) -> Bool {
  @step() is not :end and 0 <= index - @dropped() < @next().rim.size
}

spec fn Loop.other_has(self, index: Int) -> Bool { @step() is :split and 0 <= index <= @middle() }

spec fn has_edge(corners: [u32], from: u32, to: u32) -> Bool {
  any edge in 0..corners.size { runs(corners, edge, from, to) }
}

proof fn first_face(whole: Loop, corners: [u32]) {
  require whole.is_in(corners)

  spec (gate, left, right, tip) = (3 * whole.face, whole.left(), whole.right(), whole.tip())
  claim runs(corners, gate, left, right) and tip_of(corners, gate) == tip
  claim runs(corners, gate + 1, right, tip) and tip_of(corners, gate + 1) == left
  claim runs(corners, gate + 2, tip, left) and tip_of(corners, gate + 2) == right
  claim left != right and right != tip and tip != left
  claim whole.has(left) and whole.has(right) and whole.has(tip)

  step_is_in(whole, corners)
}

proof fn later_edge(whole: Loop, corners: [u32], edge: Int) {
  require whole.is_in(corners), whole.owns(edge), edge >= 3 * whole.face + 3

  spec owner = whole.owner(edge)
  claim whole.step() is not :end and owner.is_in(corners) and owner.owns(edge) and owner.is_sound()
  claim owner.filling().faces < whole.filling().faces

  step_is_in(whole, corners)
  step_is_sound(whole)
}

// Which of a loop's vertices are in the loops that it leaves.
proof fn vertex_passes_on(whole: Loop, vertex: u32) {
  require whole.is_sound()

  spec (in_next, in_other) = (
    whole.step() is not :end and whole.next().has(vertex),
    whole.step() is :split and whole.other().has(vertex),
  )
  claim if in_next or in_other { whole.has(vertex) }
  claim if in_next and in_other { vertex == whole.tip() }
  claim every index, each in whole.rim {
    if each == vertex {
      in_next == whole.next_has(index) and in_other == whole.other_has(index)
    }
  } by {
    if whole.next_has(index) { prove whole.next().rim[index - whole.dropped()] == vertex }
    if whole.other_has(index) { prove whole.other().rim[index] == vertex }
  }

  step_is_sound(whole)
}

proof fn edge_is_inside(whole: Loop, corners: [u32], edge: Int) {
  require whole.is_in(corners), whole.owns(edge)
  decreases whole.filling().faces
  claim 0 <= edge < corners.size and corners[edge] != end_of(corners, edge)
  claim whole.has(corners[edge]) and whole.has(end_of(corners, edge))

  step_is_in(whole, corners)
  if edge >= 3 * whole.face + 3 {
    later_edge(whole, corners, edge)
    edge_is_inside(whole.owner(edge), corners, edge)
    vertex_passes_on(whole, corners[edge])
    vertex_passes_on(whole, end_of(corners, edge))
  }
}

// Whether the faces outside a loop have an edge between these places on its rim. Besides the rim's
// own, they only have the gates that the latest creates passed. That's why the rule is enough.
spec fn Loop.is_taken(self, from: Int, to: Int) -> Bool {
  last = @rim.size - 1
  from == to + 1
    or (from == 0 and last - @creates <= to <= last)
    or (to == 0 and last - @creates <= from < last)
}

proof fn taken_edge_is_avoided(whole: Loop, corners: [u32], edge: Int, from: Int, to: Int) {
  require whole.is_in(corners),
    whole.owns(edge),
    0 <= from < whole.rim.size,
    0 <= to < whole.rim.size
  decreases whole.filling().faces
  claim if whole.is_taken(from, to) { not runs(corners, edge, whole.rim[from], whole.rim[to]) }

  step_is_sound(whole)
  if edge >= 3 * whole.face + 3 and runs(corners, edge, whole.rim[from], whole.rim[to]) {
    owner = whole.owner(edge)
    later_edge(whole, corners, edge)
    edge_is_inside(owner, corners, edge)
    vertex_passes_on(whole, whole.rim[to])
    dropped = if owner.face == whole.face + 1 { whole.dropped() } else { 0 }
    taken_edge_is_avoided(owner, corners, edge, from - dropped, to - dropped)
  }
}

proof fn first_face_is_not_repeated(whole: Loop, corners: [u32], edge: Int) {
  require whole.is_in(corners), whole.owns(edge), edge >= 3 * whole.face + 3
  claim not runs(corners, edge, whole.left(), whole.right())
  claim not runs(corners, edge, whole.right(), whole.tip())
  claim not runs(corners, edge, whole.tip(), whole.left())

  step_is_in(whole, corners)
  step_is_sound(whole)
  owner = whole.owner(edge)
  last = owner.rim.size - 1
  taken_edge_is_avoided(owner, corners, edge, 0, last)
  if whole.step() is :create {
    taken_edge_is_avoided(owner, corners, edge, last - 1, 0)
    taken_edge_is_avoided(owner, corners, edge, last, last - 1)
  } else {
    edge_is_inside(owner, corners, edge)
    vertex_passes_on(whole, whole.rim[0])
    vertex_passes_on(whole, whole.rim[whole.rim.size - 1])
  }
}

proof fn edges_differ(whole: Loop, corners: [u32], edge: Int, later: Int) {
  require whole.is_in(corners),
    whole.owns(edge),
    whole.owns(later),
    0 <= edge < later < corners.size
  decreases whole.filling().faces
  claim not runs(corners, later, corners[edge], end_of(corners, edge))

  step_is_in(whole, corners)
  if edge < 3 * whole.face + 3 {
    if later >= 3 * whole.face + 3 { first_face_is_not_repeated(whole, corners, later) }
  } else {
    later_edge(whole, corners, later)
    if whole.owner(edge).face == whole.owner(later).face {
      edges_differ(whole.owner(edge), corners, edge, later)
    } else {
      edge_is_inside(whole.owner(edge), corners, edge)
      edge_is_inside(whole.owner(later), corners, later)
    }
  }
}

proof fn rim_is_covered(whole: Loop, corners: [u32], index: Int) {
  require whole.is_in(corners), 0 <= index < whole.rim.size
  decreases whole.filling().faces
  claim has_edge(corners, whole.rim[index], whole.following(index))

  step_is_in(whole, corners)
  if whole.next_has(index) {
    rim_is_covered(whole.next(), corners, index - whole.dropped())
  }

  if whole.other_has(index) { rim_is_covered(whole.other(), corners, index) }
}

// Whether there's a face outside each edge of the rim.
spec fn Loop.is_backed(self, corners: [u32]) -> Bool {
  every index, vertex in @rim { has_edge(corners, @following(index), vertex) }
}

proof fn backing_passes_on(whole: Loop, corners: [u32]) {
  require whole.is_in(corners), whole.is_backed(corners)
  claim if whole.step() is not :end { whole.next().is_backed(corners) }
  claim if whole.step() is :split { whole.other().is_backed(corners) }

  step_is_in(whole, corners)
  step_is_sound(whole)
  first_face(whole, corners)
  prove has_edge(corners, whole.right(), whole.tip())
    and has_edge(corners, whole.tip(), whole.left())
}

proof fn edge_has_twin(whole: Loop, corners: [u32], edge: Int) {
  require whole.is_in(corners), whole.is_backed(corners), whole.owns(edge), 0 <= edge < corners.size
  decreases whole.filling().faces
  claim has_edge(corners, end_of(corners, edge), corners[edge])

  step_is_in(whole, corners)
  step_is_sound(whole)
  if edge >= 3 * whole.face + 3 {
    backing_passes_on(whole, corners)
    edge_has_twin(whole.owner(edge), corners, edge)
  } else {
    (next, last) = (whole.next(), whole.rim.size - 1)
    if whole.step() is not :end { rim_is_covered(next, corners, next.rim.size - 1) }
    if whole.step() is :create { rim_is_covered(next, corners, last) }
    if whole.step() is :split { rim_is_covered(whole.other(), corners, whole.middle()) }
  }
}

// At a vertex on the rim, the loop's faces form one fan from one of its sides to the other.
proof fn sides_are_joined(whole: Loop, corners: [u32], part: Part, index: Int) {
  require whole.is_in(corners),
    0 <= index < whole.rim.size,
    is_cut_off_at(corners, whole.rim[index], part)
  decreases whole.filling().faces
  claim part.members.has(whole.following(index)) == part.members.has(whole.preceding(index))

  step_is_in(whole, corners)
  if whole.next_has(index) {
    sides_are_joined(whole.next(), corners, part, index - whole.dropped())
  }

  if whole.other_has(index) { sides_are_joined(whole.other(), corners, part, index) }
}

proof fn fan_is_joined(whole: Loop, corners: [u32], part: Part, index: Int, edge: Int) {
  require whole.is_in(corners),
    0 <= index < whole.rim.size,
    is_cut_off_at(corners, whole.rim[index], part)
  require whole.owns(edge), 0 <= edge < corners.size, corners[edge] == whole.rim[index]
  decreases whole.filling().faces
  claim part.members.has(end_of(corners, edge)) == part.members.has(whole.following(index))

  step_is_in(whole, corners)
  step_is_sound(whole)
  first_face(whole, corners)
  sides_are_joined(whole, corners, part, index)
  if whole.next_has(index) {
    sides_are_joined(whole.next(), corners, part, index - whole.dropped())
  }

  if edge >= 3 * whole.face + 3 {
    owner = whole.owner(edge)
    later_edge(whole, corners, edge)
    edge_is_inside(owner, corners, edge)
    vertex_passes_on(whole, whole.rim[index])
    dropped = if owner.face == whole.face + 1 { whole.dropped() } else { 0 }
    prove 0 <= index - dropped < owner.rim.size and owner.rim[index - dropped] == whole.rim[index]
    fan_is_joined(owner, corners, part, index - dropped, edge)
  }
}

proof fn inner_vertex_is_not_pinched(
  whole: Loop,
  corners: [u32],
  part: Part,
  edge: Int,
  later: Int,
) {
  require whole.is_in(corners),
    whole.owns(edge),
    whole.owns(later),
    0 <= edge < later < corners.size
  require corners[edge] == corners[later],
    corners[edge] >= whole.fresh,
    is_cut_off_at(corners, corners[edge], part)
  decreases whole.filling().faces
  claim part.members.has(end_of(corners, edge)) == part.members.has(end_of(corners, later))

  step_is_in(whole, corners)
  later_edge(whole, corners, later)
  if whole.step() is :create and corners[edge] == whole.fresh {
    (next, last) = (whole.next(), whole.rim.size)
    fan_is_joined(next, corners, part, last, later)
  } else {
    edge_is_inside(whole.owner(edge), corners, edge)
    edge_is_inside(whole.owner(later), corners, later)
    prove whole.owner(edge) == whole.owner(later) and corners[edge] >= whole.owner(edge).fresh
    inner_vertex_is_not_pinched(whole.owner(edge), corners, part, edge, later)
  }
}

proof fn faces_are_joined(whole: Loop, corners: [u32], part: Part, face: Int) {
  require whole.is_in(corners),
    whole.owns(3 * face),
    sphere.is_cut_off(corners, part),
    part.members.has(whole.face)
  decreases whole.filling().faces
  claim part.members.has(face)

  if face > whole.face {
    owner = whole.owner(3 * face)
    step_is_in(whole, corners)
    step_is_sound(whole)
    first_face(owner, corners)
    prove are_twins(corners, 3 * whole.face + 1, 3 * owner.face)
      or are_twins(corners, 3 * whole.face + 2, 3 * owner.face)

    faces_are_joined(owner, corners, part, face)
  }
}

proof fn new_vertex_is_used(whole: Loop, corners: [u32], vertex: Int) {
  require whole.is_in(corners), whole.fresh <= vertex < whole.fresh_end()
  decreases whole.filling().faces
  claim any each in corners { each == vertex }

  step_is_in(whole, corners)
  if whole.step() is :split and vertex >= whole.other().fresh {
    new_vertex_is_used(whole.other(), corners, vertex)
  } else if vertex >= whole.next().fresh {
    new_vertex_is_used(whole.next(), corners, vertex)
  }
}

// The rest is about the whole mesh, which is the first face and the loop around it.
spec fn is_whole(bytes: [u8], corners: [u32]) -> Bool {
  first_loop(bytes).is_in(corners)
    and corners.size == 3 * first_loop(bytes).face_end()
    and runs(corners, 0, 0, 1)
    and runs(corners, 1, 1, 2)
    and runs(corners, 2, 2, 0)
}

proof fn whole_has_no_double_edge(bytes: [u8], corners: [u32], edge: Int, later: Int) {
  require is_whole(bytes, corners), 0 <= edge < later < corners.size
  claim not runs(corners, later, corners[edge], end_of(corners, edge))

  first = first_loop(bytes)
  if edge >= 3 {
    edges_differ(first, corners, edge, later)
  } else if later >= 3 {
    taken_edge_is_avoided(first, corners, later, 2 - edge, (4 - edge) % 3)
  }
}

proof fn whole_has_no_hole(bytes: [u8], corners: [u32], edge: Int) {
  require is_whole(bytes, corners), 0 <= edge < corners.size
  claim any twin in 0..corners.size { are_twins(corners, edge, twin) }

  first = first_loop(bytes)
  if edge >= 3 {
    edge_has_twin(first, corners, edge)
  } else {
    rim_is_covered(first, corners, (4 - edge) % 3)
  }
}

proof fn whole_has_no_pinch(bytes: [u8], corners: [u32], part: Part, edge: Int, later: Int) {
  require is_whole(bytes, corners), 0 <= edge < later < corners.size
  require corners[edge] == corners[later], is_cut_off_at(corners, corners[edge], part)
  claim part.members.has(end_of(corners, edge)) == part.members.has(end_of(corners, later))

  (first, vertex) = (first_loop(bytes), Int(corners[edge]))
  if vertex >= 3 {
    inner_vertex_is_not_pinched(first, corners, part, edge, later)
  } else {
    fan_is_joined(first, corners, part, 2 - vertex, later)
  }
}

proof fn whole_uses_vertices(bytes: [u8], corners: [u32], count: Int) {
  require is_whole(bytes, corners), 0 <= count <= first_loop(bytes).fresh_end()
  decreases count
  claim sphere.used_vertex_count(corners, count) == count

  if count > 0 { whole_uses_vertices(bytes, corners, count - 1) }
  if count > 3 { new_vertex_is_used(first_loop(bytes), corners, count - 1) }
}
