// Why replaying a walk's steps gives the mesh's faces.
//
// A split's size depends on steps that are still to come. So the walk keeps a promise about every
// way that it could end: if the rest of the steps fill the loops that are open, all will be well.
part of walk

// The finished steps and vertices, and the mesh that they're meant to be.
spec data Outcome { corners: List<u32>, bytes: List<u8>, order: List<u32> }

// Whether the steps at `at` keep the rule, and fill this loop with faces of the mesh.
spec fn Outcome.fills(self, at: Int, creates: Int, fresh: Int, rim: [u32]) -> Bool {
  decreases max(8 * @bytes.size - at, 0)
  claim if result {
    filling(@bytes, at).size == rim.size and keeps_rule(@bytes, at, creates)
  }

  if at >= 8 * @bytes.size or rim.size < 3 { return false }
  (left, right, inner) = (rim[rim.size - 1], rim[0], filling(@bytes, at + 3))
  match step_at(@bytes, at) {
    :create => @order.get(fresh) is some(tip)
      and has_face(@corners, left, right, tip)
      and @fills(at + 1, creates + 1, fresh + 1, rim + [tip])
    :left => creates == 0
      and has_face(@corners, left, right, rim[rim.size - 2])
      and @fills(at + 3, 0, fresh, rim[..rim.size - 1])
    :right => has_face(@corners, left, right, rim[1]) and @fills(at + 3, 0, fresh, rim[1..])
    :split => max(creates + 1, 2) < inner.size <= rim.size - 2
      and has_face(@corners, left, right, rim[rim.size - inner.size])
      and @fills(at + 3, 0, fresh, rim[rim.size - inner.size..])
      and @fills(inner.end, 0, fresh + inner.creates, rim[..rim.size - inner.size + 1])
    :end => rim.size == 3 and has_face(@corners, left, right, rim[1])
  }
}

// Whether they fill each of these loops, from the last one back, and use up the vertices.
spec fn Outcome.fills_all(self, at: Int, creates: Int, fresh: Int, open: [List<u32>]) -> Bool {
  decreases open.size

  rim = open.last() else return fresh == @order.size
  done = filling(@bytes, at)
  @fills(at, creates, fresh, rim)
    and @fills_all(done.end, 0, fresh + done.creates, open[..open.size - 1])
}

// How far a walk has got.
spec data Progress {
  corners: List<u32>,
  first_rim: List<u32>,
  bits: List<Int>,
  order: List<u32>,
  open: List<List<u32>>,  // The waiting loops, and then the current one.
  creates: Int,           // How many steps in a row have been creates.
}

spec fn first_progress(corners: [u32], face: [u32; 3]) -> Progress {
  rim: List<u32> = [face[2], face[1], face[0]]
  Progress {
    corners,
    first_rim: rim,
    bits: [],
    order: [face[0], face[1], face[2]],
    open: [rim],
    creates: 0,
  }
}

spec fn Progress.rim(self) -> List<u32> { @open.last() else [] }

spec fn Progress.may_end_as(self, outcome: Outcome) -> Bool {
  outcome.corners == @corners
    and @order.is_prefix_of(outcome.order)
    and @bits.size <= 8 * outcome.bytes.size
    and (every at, bit in @bits { bit_at(outcome.bytes, at) == bit })
    and outcome.fills_all(@bits.size, @creates, @order.size, @open)
}

spec fn Progress.is_on_track(self) -> Bool {
  opaque

  // A loop of n vertices takes n - 2 faces to fill, and two more for each vertex that's inside it.
  claim if result { @bits.size + 3 * Int(@open.size > 0) <= 4 * @order.size - 9 }
  claim if result and @open.size == 0 { @bits.size == 4 * @order.size - 9 }

  (every rim in @open { rim.size >= 3 })
    and @bits.size + 3 * @open.sum(rim => rim.size - 2) == 4 * @order.size - 9
    and every outcome: Outcome {
      if @may_end_as(outcome) { outcome.fills_all(0, 0, 3, [@first_rim]) }
    }
}

spec fn bits_of(step: Step) -> List<Int> {
  match step {
    :create => [0]
    :split => [1, 0, 0]
    :right => [1, 0, 1]
    :left => [1, 1, 0]
    :end => [1, 1, 1]
  }
}

// `middle` is where a split's tip is on the rim.
spec fn Progress.allows(self, step: Step, tip: u32, middle: Int) -> Bool {
  rim = @rim()
  rim.size >= 3 and has_face(@corners, rim[rim.size - 1], rim[0], tip) and match step {
    :create => true
    :left => rim.size > 3 and tip == rim[rim.size - 2] and @creates == 0
    :right => rim.size > 3 and tip == rim[1]
    :split => 2 <= middle < rim.size - max(@creates + 1, 2) and tip == rim[middle]
    :end => rim.size == 3 and tip == rim[1]
  }
}

spec fn Progress.after(self, step: Step, tip: u32, middle: Int) -> Progress {
  require @allows(step, tip, middle)

  rim = @rim()
  Progress {
    ..self,
    bits: @bits + bits_of(step),
    order: if step is :create { @order + [tip] } else { @order },
    creates: if step is :create { @creates + 1 } else { 0 },
    open: @open[..@open.size - 1] + match step {
      :create => [rim + [tip]]
      :left => [rim[..rim.size - 1]]
      :right => [rim[1..]]
      :split => [rim[..middle + 1], rim[middle..]]
      :end => []
    },
  }
}

proof fn starts_on_track(corners: [u32], face: [u32; 3]) {
  claim first_progress(corners, face).is_on_track()
}

proof fn outcome_steps_back(now: Progress, step: Step, tip: u32, middle: Int, outcome: Outcome) {
  require now.allows(step, tip, middle), now.after(step, tip, middle).may_end_as(outcome)
  claim now.may_end_as(outcome)
}

proof fn stays_on_track(now: Progress, step: Step, tip: u32, middle: Int) {
  require now.is_on_track(), now.allows(step, tip, middle)

  spec later = now.after(step, tip, middle)
  claim later.is_on_track()

  prove every outcome: Outcome {
    if later.may_end_as(outcome) { now.may_end_as(outcome) }
  } by {
    outcome_steps_back(now, step, tip, middle, outcome)
  }
}

// Takes a step.
spec fn Progress.take_step(self, step: Step, tip: u32, middle: Int) -> Progress {
  require @is_on_track(), @allows(step, tip, middle)
  claim result.is_on_track()

  proof stays_on_track(self, step, tip, middle)

  @after(step, tip, middle)
}

spec fn Progress.is_after(self, first: Progress) -> Bool {
  @is_on_track()
    and @corners == first.corners
    and @first_rim == first.first_rim
    and first.order.is_prefix_of(@order)
}

spec fn Progress.has_written(self, codes: Codes, position: Int) -> Bool {
  position == @bits.size and codes.are(@bits)
}

spec fn Progress.has_met(self, order: [u32], count: Int, met: [u64], limit: Int) -> Bool {
  3 <= count <= order.size
    and @order == order[..count]
    and @order.all_distinct(vertex => vertex)
    and every vertex in @order { vertex < limit and is_marked(met, vertex) }
}

spec fn Progress.has_rim(self, rim: [u32], start: Int, stop: Int, limit: Int) -> Bool {
  0 <= start
    and start + 3 <= stop <= @order.size <= rim.size
    and @rim() == rim[start..stop]
    and every vertex in rim { vertex < limit }
}

// Whether the list has the waiting loops, below `start`. One that's a single face isn't kept.
spec fn Progress.has_waiting(self, rim: [u32], waiting: [(u32, u32)], start: Int) -> Bool {
  @open.size == waiting.size + 1 and every k, span in waiting {
    if span.1 == 0 {
      span.0 == 0
        and @open[k].size == 3
        and has_face(@corners, @open[k][2], @open[k][0], @open[k][1])
    } else {
      Int(span.0) + 3 <= span.1 <= min(start + 1, rim.size)
        and rim[span.0..span.1] == @open[k]
        and every j in 0..k { waiting[j].1 <= Int(span.0) + 1 }
    }
  }
}

spec fn is_marked(met: [u64], vertex: u32) -> Bool {
  met.get(vertex / 64) is some(word) and has_bit(word, vertex % 64)
}

spec fn Codes.bit(self, at: Int) -> Bool {
  has_bit(@words.get(at / 32) else 0, 63 - at % 32)
    or has_bit(@words.get(at / 32 - 1) else 0, 31 - at % 32)
}

// Whether these bits are written, and only zeros after them.
spec fn Codes.are(self, bits: [Int]) -> Bool {
  every at in 0..32 * @words.size { Int(@bit(at)) == (bits.get(at) else 0) }
}

proof fn halves_are_joined(word: u64, earlier: u64, byte: Int, bit: Int) {
  require 0 <= byte < 4, 0 <= bit < 8
  claim Int(u8.wrap((u32.wrap(word >> 32) | u32.wrap(earlier)) >> (24 - 8 * byte)) >> (7 - bit)) % 2
    == Int(has_bit(word, 63 - 8 * byte - bit) or has_bit(earlier, 31 - 8 * byte - bit)) by bits
}

// Whether a loop of the replay is this one of the walk's, with the vertices numbered in order.
spec fn Outcome.has_loop(self, whole: Loop, rim: [u32]) -> Bool {
  whole.bytes == @bytes
    and @fills(whole.at, whole.creates, whole.fresh, rim)
    and whole.rim.size == rim.size
    and every index, vertex in whole.rim { @order.get(vertex) == rim[index] }
}

proof fn faces_are_real(outcome: Outcome, whole: Loop, rim: [u32], decoded: [u32], face: Int) {
  require whole.is_in(decoded), outcome.has_loop(whole, rim), whole.face <= face < whole.face_end()
  decreases whole.filling().faces
  claim renumbered_face_is_in(decoded, outcome.order, face, outcome.corners)

  loops.step_is_in(whole, decoded)
  loops.step_is_sound(whole)
  if face == whole.face { return }
  if whole.step() is :split and face >= whole.other().face {
    faces_are_real(outcome, whole.other(), rim[..whole.middle() + 1], decoded, face)
  } else if whole.step() is :split {
    faces_are_real(outcome, whole.next(), rim[whole.middle()..], decoded, face)
  } else if whole.step() is :create {
    faces_are_real(outcome, whole.next(), rim + [outcome.order[whole.fresh]], decoded, face)
  } else if whole.step() is :left {
    faces_are_real(outcome, whole.next(), rim[..rim.size - 1], decoded, face)
  } else {
    faces_are_real(outcome, whole.next(), rim[1..], decoded, face)
  }
}

proof fn walk_is_finished(done: Progress, bytes: [u8], face_count: Int) {
  require done.is_on_track(),
    done.open.size == 0,
    face_count == 2 * done.order.size - 4,
    face_count <= max_faces
  require done.order.size >= 3, done.first_rim == [done.order[2], done.order[1], done.order[0]]
  require has_face(done.corners, done.order[0], done.order[1], done.order[2])
  require done.bits.size <= 8 * bytes.size, every at, bit in done.bits { bit_at(bytes, at) == bit }
  claim loops.close_up(bytes, face_count) and loops.corners_of(bytes).size == 3 * face_count
  claim every face in 0..face_count {
    renumbered_face_is_in(loops.corners_of(bytes), done.order, face, done.corners)
  }

  outcome = Outcome { corners: done.corners, bytes, order: done.order }
  prove done.may_end_as(outcome)
  unfold done.is_on_track()

  decoded = loops.corners_of(bytes)
  prove every face in 1..face_count {
    renumbered_face_is_in(decoded, done.order, face, done.corners)
  } by {
    faces_are_real(outcome, loops.first_loop(bytes), done.first_rim, decoded, face)
  }
}
