// What a file's step bits mean. Only claims use this. spiral.stet explains the steps and the rim.
//
// The steps from any bit onward fill one loop of the rim, and end when that loop closes. So they
// say how large it was.
part proofs/loops

import cursor/bits { bit_at }
import ./mesh { max_faces }
import ./sphere { Part, are_twins, end_of, is_cut_off_at, runs, tip_of }
import ./spiral { Step }

// The codes are 0, 100, 101, 110 and 111.
pub spec fn step_at(bytes: [u8], at: Int) -> Step {
  opaque
  match (bit_at(bytes, at), bit_at(bytes, at + 1), bit_at(bytes, at + 2)) {
    (0, _, _) => :create
    (_, 0, 0) => :split
    (_, 0, _) => :right
    (_, _, 0) => :left
    else => :end
  }
}

pub spec fn width_of(step: Step) -> Int {
  if step is :create { 1 } else { 3 }
}

// A loop, and the steps that fill it.
pub spec data Filling {
  size: Int,  // How many vertices the loop has.
  faces: Int,
  creates: Int,
  end: Int,  // The bit after the last step.
}

pub spec fn filling(bytes: [u8], at: Int) -> Filling {
  decreases max(8 * bytes.size - at, 0)
  claim result.faces == result.size - 2 + 2 * result.creates
  claim result.end == at + 3 * result.faces - 2 * result.creates
  claim 0 <= result.creates < result.faces

  step = step_at(bytes, at)
  if step is :end or at >= 8 * bytes.size {
    return Filling { size: 3, faces: 1, creates: 0, end: at + 3 }
  }

  rest = filling(bytes, at + width_of(step))
  if step is :create {
    return Filling {
      size: rest.size - 1,
      faces: rest.faces + 1,
      creates: rest.creates + 1,
      end: rest.end,
    }
  }

  if step is not :split {
    return Filling { ..rest, size: rest.size + 1, faces: rest.faces + 1 }
  }

  right = filling(bytes, rest.end)
  Filling {
    size: rest.size + right.size - 1,
    faces: rest.faces + right.faces + 1,
    creates: rest.creates + right.creates,
    end: right.end,
  }
}

// The rule that `decode` checks, for the steps that come after a run of this many creates. No loop
// is smaller than a triangle, and no left or split has its tip on a gate that the creates passed.
pub spec fn keeps_rule(bytes: [u8], at: Int, creates: Int) -> Bool {
  decreases max(8 * bytes.size - at, 0)

  if at >= 8 * bytes.size or filling(bytes, at).size < 3 { return false }
  match step_at(bytes, at) {
    :create => keeps_rule(bytes, at + 1, creates + 1)
    :left => creates == 0 and keeps_rule(bytes, at + 3, 0)
    :right => keeps_rule(bytes, at + 3, 0)
    :split => filling(bytes, at + 3).size > creates + 1
      and keeps_rule(bytes, at + 3, 0)
      and keeps_rule(bytes, filling(bytes, at + 3).end, 0)
    :end => true
  }
}

// Whether the bits begin with steps that keep the rule, and close up around a first face.
pub spec fn close_up(bytes: [u8], face_count: Int) -> Bool {
  keeps_rule(bytes, 0, 0)
    and filling(bytes, 0).size == 3
    and filling(bytes, 0).faces == face_count - 1
}

// Whether the steps take just this many bits, and only zeros come after them.
pub spec fn ends_at(bytes: [u8], bit_count: Int) -> Bool {
  filling(bytes, 0).end == bit_count
    and every at in bit_count..8 * bytes.size { bit_at(bytes, at) == 0 }
}

// A file's steps with zeros after them, as the decoder keeps them.
pub spec fn padded(packed: [u8]) -> List<u8> { packed + repeated_byte(0, 8) }

// The size of the left loop of each split from this bit on.
pub spec fn left_sizes_from(bytes: [u8], at: Int) -> List<Int> {
  decreases max(8 * bytes.size - at, 0)

  if at >= 8 * bytes.size { return [] }
  step = step_at(bytes, at)
  later = left_sizes_from(bytes, at + width_of(step))
  if step is :split { [filling(bytes, at + 3).size] + later } else { later }
}

pub proof fn step_in_word(word: u64, bytes: [u8], at: Int) {
  require bits.word_matches(word, bytes, at, 3)
  claim step_at(bytes, at) == step_with_code(word >> 61)
}

// The step that three bits begin with.
pub spec fn step_with_code(code: Int) -> Step {
  match code {
    4 => :split
    5 => :right
    6 => :left
    7 => :end
    else => :create
  }
}

// A loop of the rim, with all that's needed to fill it.
pub spec data Loop {
  bytes: List<u8>,
  at: Int,         // The bit that its steps start at.
  creates: Int,    // How many come just before those.
  rim: List<u32>,  // The gate's right vertex is first, and its left vertex is last.
  face: Int,       // The number of its first face.
  fresh: Int,      // The number of the next new vertex.
}

pub spec fn first_loop(bytes: [u8]) -> Loop {
  Loop { bytes, at: 0, creates: 0, rim: [2, 1, 0], face: 1, fresh: 3 }
}

// The corners of all the faces that some steps describe.
pub spec fn corners_of(bytes: [u8]) -> List<u32> {
  opaque
  [0, 1, 2] + if first_loop(bytes).is_sound() { first_loop(bytes).corners() } else { [] }
}

pub spec fn Loop.step(self) -> Step { step_at(@bytes, @at) }
pub spec fn Loop.filling(self) -> Filling { filling(@bytes, @at) }
pub spec fn Loop.face_end(self) -> Int { @face + @filling().faces }
pub spec fn Loop.fresh_end(self) -> Int { @fresh + @filling().creates }

// Whether its steps keep the rule and are for a loop of its size, and no vertex is on it twice.
pub spec fn Loop.is_sound(self) -> Bool {
  keeps_rule(@bytes, @at, @creates)
    and @rim.size == @filling().size
    and 0 <= @creates <= @rim.size - 3
    and @at >= 0
    and @face >= 0
    and @fresh_end() <= u32.max_value()
    and (every vertex in @rim { vertex < @fresh })
    and @rim.all_distinct(vertex => vertex)
}

// Where the tip is on the rim, if the step is a split.
pub spec fn Loop.middle(self) -> Int { @rim.size - filling(@bytes, @at + 3).size }

pub spec fn Loop.left(self) -> u32 { @rim.last() else 0 }
pub spec fn Loop.right(self) -> u32 { @rim.first() else 0 }

pub spec fn Loop.tip(self) -> u32 {
  match @step() {
    :create => u32.wrap(@fresh)
    :left => @rim.get(@rim.size - 2) else 0
    :right | :end => @rim.get(1) else 0
    :split => @rim.get(@middle()) else 0
  }
}

// The loop that's left after the first face, or a split's left loop. An end leaves none.
pub spec fn Loop.next(self) -> Loop {
  later = Loop { ..self, at: @at + width_of(@step()), creates: 0, face: @face + 1 }
  match @step() {
    :create => Loop { ..later, creates: @creates + 1, rim: @rim + [@tip()], fresh: @fresh + 1 }
    :left => Loop { ..later, rim: @rim[..max(@rim.size - 1, 0)] }
    :right => Loop { ..later, rim: @rim[min(1, @rim.size)..] }
    :split | :end => Loop { ..later, rim: @rim[@middle().clamp(0, @rim.size)..] }
  }
}

// A split's right loop.
pub spec fn Loop.other(self) -> Loop {
  left = filling(@bytes, @at + 3)
  Loop {
    bytes: @bytes,
    at: left.end,
    creates: 0,
    rim: @rim[..(@middle() + 1).clamp(0, @rim.size)],
    face: @face + 1 + left.faces,
    fresh: @fresh + left.creates,
  }
}

// The corners of the faces that fill it.
pub spec fn Loop.corners(self) -> List<u32> {
  require @is_sound()
  decreases @filling().faces
  claim result.size == 3 * @filling().faces

  proof step_is_sound(self)

  face = [@left(), @right(), @tip()]
  match @step() {
    :end => face
    :split => face + @next().corners() + @other().corners()
    else => face + @next().corners()
  }
}

// Whether it's sound, and a mesh has its faces in their places.
pub spec fn Loop.is_in(self, corners: [u32]) -> Bool {
  opaque
  @is_sound()
    and 3 * @face_end() <= corners.size
    and corners[3 * @face..3 * @face_end()] == @corners()
}

pub proof fn step_is_sound(whole: Loop) {
  require whole.is_sound()

  spec (step, next, other) = (whole.step(), whole.next(), whole.other())
  spec final = if step is :split { other } else { next }
  claim whole.at < 8 * whole.bytes.size
  claim if step is :end { whole.rim.size == 3 and whole.filling().faces == 1 }
  claim if step is :left { whole.creates == 0 }
  claim if step is :left | :right { whole.rim.size > 3 }
  claim if step is :split {
    2 <= whole.middle() <= whole.rim.size - max(3, whole.creates + 2)
  }

  claim if step is :split {
    other.is_sound() and other.face == next.face_end() and other.fresh == next.fresh_end()
  }

  claim if step is not :end {
    next.is_sound()
      and final.face_end() == whole.face_end()
      and final.fresh_end() == whole.fresh_end()
      and final.filling().end == whole.filling().end
  }
}

pub proof fn step_is_in(whole: Loop, corners: [u32]) {
  require whole.is_in(corners)
  claim whole.is_sound() and 3 * whole.face_end() <= corners.size
  claim corners[3 * whole.face] == whole.left()
  claim corners[3 * whole.face + 1] == whole.right()
  claim corners[3 * whole.face + 2] == whole.tip()
  claim if whole.step() is not :end { whole.next().is_in(corners) }
  claim if whole.step() is :split { whole.other().is_in(corners) }

  step_is_sound(whole)
}

pub proof fn first_loop_is_in(bytes: [u8], face_count: Int) {
  require close_up(bytes, face_count), face_count <= max_faces

  spec corners = corners_of(bytes)
  claim corners.size == 3 * face_count and corners[..3] == [0, 1, 2]
  claim first_loop(bytes).is_in(corners)
  claim face_count % 2 == 0 and first_loop(bytes).fresh_end() == face_count / 2 + 2
}

// Steps that keep the rule describe a sphere, so `Surface.of` would accept their faces.
pub proof fn rule_makes_sphere(bytes: [u8], face_count: Int) {
  require close_up(bytes, face_count), face_count <= max_faces

  spec corners = corners_of(bytes)
  claim corners.size == 3 * face_count and every vertex in corners { vertex < face_count / 2 + 2 }
  claim sphere.is_sphere(corners)

  first = first_loop(bytes)
  first_loop_is_in(bytes, face_count)
  prove corners[0] == 0 and corners[1] == 1 and corners[2] == 2
  prove every edge in 0..corners.size {
    corners[edge] < face_count / 2 + 2 and corners[edge] != end_of(corners, edge)
  } by {
    if edge >= 3 { edge_is_inside(first, corners, edge) }
  }

  prove every later in 0..corners.size {
    every edge in 0..later {
      not runs(corners, later, corners[edge], end_of(corners, edge))
    }
  } by {
    whole_has_no_double_edge(bytes, corners, edge, later)
  }

  prove sphere.has_no_double_edge(corners)
  prove every edge in 0..corners.size {
    any twin in 0..corners.size { are_twins(corners, edge, twin) }
  } by {
    whole_has_no_hole(bytes, corners, edge)
  }

  prove every part: Part {
    every later in 0..corners.size {
      every edge in 0..later {
        if corners[edge] == corners[later] and is_cut_off_at(corners, corners[edge], part) {
          part.members.has(end_of(corners, edge)) == part.members.has(end_of(corners, later))
        }
      }
    }
  } by {
    whole_has_no_pinch(bytes, corners, part, edge, later)
  }

  prove every vertex in corners { not sphere.is_pinched_at(corners, vertex) }
  first_face(first, corners)
  prove every part: Part {
    every face in 1..face_count {
      if sphere.is_cut_off(corners, part) and part.members.has(0) { part.members.has(face) }
    }
  } by {
    faces_are_joined(first, corners, part, face)
  }

  whole_uses_vertices(bytes, corners, face_count / 2 + 2)
  sphere.higher_vertices_are_unused(corners, face_count / 2 + 2, 1 << 32)
}
