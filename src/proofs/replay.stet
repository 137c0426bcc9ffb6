// Why a replay writes the faces that loops.stet describes.
part of packed_steps

// Whether filling these loops, from the last one back, takes a replay from here to the end.
spec fn finish(steps: PackedSteps, open: [Loop], at: Int, face: Int, fresh: Int) -> Bool {
  decreases open.size

  top = open.last()
    else return face == steps.face_count and at == 2 * face - 1 and fresh == face / 2 + 2
  top.bytes == steps.bytes
    and top.is_in(steps.corners())
    and top.at == at
    and top.face == face
    and top.fresh == fresh
    and finish(steps, open[..open.size - 1], top.filling().end, top.face_end(), top.fresh_end())
}

proof fn finish_is_ahead(steps: PackedSteps, open: [Loop], at: Int, face: Int, fresh: Int) {
  require finish(steps, open, at, face, fresh)
  decreases open.size
  claim face + Int(open.size > 0) <= steps.face_count
    and (open.size > 0 or face == steps.face_count)
  claim at < 2 * steps.face_count and fresh <= steps.face_count / 2 + 2

  if open.last() is some(top) {
    finish_is_ahead(
      steps,
      open[..open.size - 1],
      top.filling().end,
      top.face_end(),
      top.fresh_end(),
    )
  }
}

spec fn after_step(open: [Loop]) -> List<Loop> {
  top = open.last() else return []
  open[..open.size - 1] + match top.step() {
    :end => []
    :split => [top.other(), top.next()]
    else => [top.next()]
  }
}

proof fn finish_steps_on(steps: PackedSteps, open: [Loop], at: Int, face: Int, fresh: Int) {
  require finish(steps, open, at, face, fresh), open.size > 0

  spec step = step_at(steps.bytes, at)
  claim finish(
    steps,
    after_step(open),
    at + loops.width_of(step),
    face + 1,
    fresh + Int(step is :create),
  )

  top = open[open.size - 1]
  loops.step_is_in(top, steps.corners())
  loops.step_is_sound(top)
}

// Whether this part of the list has the numerals of a loop's vertices.
spec fn holds(rim: [Numeral], start: Int, stop: Int, vertices: [u32]) -> Bool {
  0 <= start
    and start + 3 <= stop <= rim.size
    and stop - start == vertices.size
    and every at in start..stop { spells(rim[at], Int(vertices[at - start]) + 1) }
}

// Whether the list holds the first few loops, which end by `limit`. Each may share its last vertex
// with the next.
spec fn hold(rim: [Numeral], spans: [(u32, u32)], open: [Loop], limit: Int) -> Bool {
  spans.size <= open.size and every k in 0..spans.size {
    holds(rim, spans[k].0, spans[k].1, open[k].rim)
      and spans[k].1 <= limit
      and every j in 0..k { spans[j].1 <= Int(spans[k].0) + 1 }
  }
}

// Whether the list holds all the loops, of which the last is at `start..stop`.
spec fn hold_all(
  rim: [Numeral],
  waiting: [(u32, u32)],
  start: Int,
  stop: Int,
  open: [Loop],
) -> Bool {
  open.size == waiting.size + 1
    and holds(rim, start, stop, open[waiting.size].rim)
    and hold(rim, waiting, open, start + 1)
}
