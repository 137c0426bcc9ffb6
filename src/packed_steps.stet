// Checks and replays the spiral straight from its bits, without making a list of steps or faces.
// spiral.stet has the plain version, and explains the rim.
part proofs/packed_steps, proofs/replay

import cursor/bits { bit_at, shift_matches, word_matches }
import ./decimal { Numeral, spells }
import ./loops { Loop, filling, keeps_rule, left_sizes_from, step_at, step_with_code }
import ./mesh { max_faces }
import ./obj
import ./sphere
import ./spiral { Step }

// The codes of the steps, other than create, which is a single 0.
pub const split_code = 0b100
pub const right_code = 0b101
pub const left_code = 0b110
pub const end_code = 0b111

// Steps that are known to close up into a surface.
pub type PackedSteps {
  pub readonly bytes: List<u8>,  // These have `padding` after them.
  left_sizes: List<u32>,         // How many vertices each split's left loop has.
  pub readonly face_count: Size,
}
  claim loops.close_up(@bytes, @face_count) and @bytes.size == (2 * @face_count + 6) / 8 + padding
  claim @face_count <= max_faces
  claim @left_sizes.size == left_sizes_from(@bytes, 0).size
  claim every number, size in @left_sizes { size == left_sizes_from(@bytes, 0)[number] }

pub spec fn PackedSteps.corners(self) -> List<u32> { loops.corners_of(@bytes) }

const padding = 8

// At least the first 57 bits of the result are the ones at this position.
inline fn bits_at(bytes: [u8], position: Size) -> u64 {
  proved require position / 8 + 8 <= bytes.size
  claim never panics
  claim word_matches(result, bytes, position, 57)
  claim every width in 0..stride_bits + 1 {
    if loops.ends_at(bytes, position + width) { result <<% width == 0 }
  }

  word = bytes.load_be64(position >> 3)
  prove word_matches(word, bytes, 8 * (position >> 3), 64) by {
    word_has_bytes(bytes, position >> 3)
  }

  proof shift_matches(word, bytes, 8 * (position >> 3), 64, position & 7)
  prove every width in 0..stride_bits + 1 {
    if loops.ends_at(bytes, position + width) { (word <<% (position & 7)) <<% width == 0 }
  } by {
    zeros_are_shifted(word, bytes, 8 * (position >> 3), (position & 7) + width)
  }

  word <<% (position & 7)
}

// A loop's size isn't known until it ends as a triangle, so these count from the size it began at.
data Growth { now: Int = 0, least: Int = 0 }

inline fn Growth.add(edit self, change: Int) {
  @now += change
  @least = min(@least, @now)
}

// Most splits of a scan cut off a small right loop, and stay open until the walk is nearly over.
data OpenSplit { number: u32, creates_before: u32, now: i32, least: i32 }

// Returns none unless these are the steps of a surface with this many faces.
//
// Steps can close up and still use an edge twice. A vertex only gets a second edge to another if
// the same gate comes up again, and for that a step has to undo the creates just before it. So it's
// enough to refuse a left after a create, and a split whose left loop is within those creates.
pub fn PackedSteps.of(packed: [u8], face_count: Size) -> PackedSteps? {
  require 2 <= face_count <= max_faces, packed.size == (2 * face_count + 6) / 8
  claim never panics

  // Their faces would pass the check of a surface, and have only the vertices that the file has.
  claim if result is some(steps) {
    sphere.is_sphere(steps.corners())
      and every vertex in steps.corners() { vertex < face_count / 2 + 2 }
  }

  // The steps take 2F - 1 bits, and the rest of the last byte is zeros.
  claim if result is some(steps) {
    steps.face_count == face_count
      and steps.bytes == loops.padded(packed)
      and loops.ends_at(steps.bytes, 2 * face_count - 1)
  }

  // It accepts all such steps that keep the rule, up to half a billion of them.
  claim if are_acceptable(loops.padded(packed), face_count) { result is not none }

  var bytes = copy packed
  bytes.grow_by(padding, 0)
  bit_count = 2 * face_count - 1
  var left_sizes = List<u32>(), splits = List<OpenSplit>(), growth = Growth {}
  var position: Size = 0, bits = bits_at(bytes, 0), creates: Size = 0
  prove bytes == loops.padded(packed)
  spec is_acceptable = are_acceptable(bytes, face_count)
  spec var open: List<Place> = []
  while position < bit_count {
    spec place = Place { bytes, at: position, creates }

    invariant every split in splits { split.number < left_sizes.size }
    invariant word_matches(bits, bytes, position, 45) and (creates == 0 or place.step() is :create)
    invariant leads_to(loop_start(bytes, open), place, growth.now, growth.least)
    invariant are_open(bytes, splits, open) and are_known(bytes, left_sizes, splits)
    invariant has_splits_before(bytes, position, left_sizes.size)
    invariant creates <= position and if is_acceptable { all_keep_rule(bytes, open, bit_count) }

    prove if is_acceptable {
      place.keeps_rule() and loop_start(bytes, open).keeps_rule() and place.end() <= bit_count
    }

    stride = strides.by_bits[bits >> (64 - stride_bits)]
    proof word_is_at(bits, place)
    prove is_at(Int(bits >> (64 - stride_bits)), place)
    prove stride.is_right_at(place)
    proof shift_matches(bits_at(bytes, position), bytes, position, 57, stride.width)
    bits = bits_at(bytes, position) <<% stride.width  // This load needn't wait for the table's.
    position += stride.width
    growth.least = min(growth.least, growth.now + stride.least)
    growth.now += stride.change
    if stride.last is :plain {
      creates = 0
    } else if stride.last is :split {
      creates_before = stride.creates + if stride.width == stride.creates + 3 { creates } else { 0 }
      spec last_step = Place { bytes, at: position - 3, creates: creates_before }
      prove leads_to(loop_start(bytes, open), last_step, growth.now, growth.least)
      proof passes_step(bytes, position - 3, left_sizes.size)
      proof split_keeps_rule(last_step)

      spec open = open + [last_step]

      splits.push(OpenSplit {
        number: u32(left_sizes.size),
        creates_before: try u32.of(creates_before),
        now: try i32.of(growth.now),
        least: try i32.of(growth.least),
      })

      left_sizes.push(0)
      (growth, creates) = (Growth {}, 0)
    } else if stride.last is :end {
      size = 3 - growth.now
      spec start = loop_start(bytes, open)
      spec last_step = Place {
        bytes,
        at: position - 3,
        creates: stride.creates + if stride.width == stride.creates + 3 { creates } else { 0 },
      }

      prove last_step.keeps_rule() and last_step.size() == 3 and last_step.end() == position

      // The loop ends as a triangle, and was never smaller than one.
      if growth.least < growth.now { return none }
      prove start.keeps_rule() and start.size() == size and start.end() == position
      proof passes_step(bytes, position - 3, left_sizes.size)
      split = splits.pop() else {
        is_whole = size == 3 and position == bit_count and bits == 0
        proof if is_whole {
          zeros_have_no_split(bytes, position)
          loops.rule_makes_sphere(bytes, face_count)
        }

        return if is_whole { PackedSteps { bytes, left_sizes, face_count } } else { none }
      }

      proof split_keeps_rule(open[open.size - 1])
      prove if is_acceptable {
        loop_start(bytes, open[..open.size - 1]).keeps_rule() and open[open.size - 1].keeps_rule()
      }

      if size <= Int(split.creates_before) + 1 { return none }
      spec earlier = open
      spec open = open[..open.size - 1]

      proof split_closes(loop_start(bytes, open), split, earlier[open.size])
      left_sizes[split.number] = try u32.of(size)
      (growth, creates) = (Growth { now: split.now, least: split.least }, 0)
      growth.add(1 - size)  // Both loops have the tip.
    } else if stride.last is :create {
      creates += 1
    } else {
      return none
    }
  }

  none
}

// A table takes several steps at once. A stride is as many as some bits begin with, up to the first
// split or end. It leaves out the creates at its end, so that they're seen with the step after
// them. If that leaves nothing, it's one create.
data Stride {
  width: u8 where 1 <= it <= stride_bits,
  change: i8,
  least: i8,
  creates: u8 where it <= stride_bits,  // How many come just before its last step.
  last: Last,
}

// A plain step is a left or a right.
type Last = plain | split | end | create | left_after_create

const stride_bits = 12
const strides = Strides.new()

type Strides { by_bits: List<Stride> } where by_bits.size == 1 << stride_bits
  claim every bits, stride in @by_bits { stride == stride_of(bits) }

fn Strides.new() -> Strides {
  Strides { by_bits: List.filled_by(1 << stride_bits, bits => stride_of(bits)) }
}

// The three bits that come after the first `width` of a stride's worth.
fn code_in(bits: Int, width: Int) -> Int {
  require 0 <= width <= stride_bits - 3

  (bits >> (stride_bits - width - 3)) & 7
}

fn stride_of(bits: Int) -> Stride {
  claim every place: Place {
    if is_at(bits, place) { result.is_right_at(place) }
  }

  var stride = Stride { width: 1, change: 1, least: 0, creates: 0, last: :create }
  var growth = Growth {}, width = 0, creates: u8 = 0
  while width + 3 <= stride_bits and stride.last is :create | :plain {
    invariant if stride.last is :create {
      stride.width == 1 and stride.change == 1 and stride.least == 0
    }

    invariant if stride.last is :create {
      every k in 0..min(width, 2) { code_in(bits, k) < split_code }
    }

    invariant every place: Place {
      if is_at(bits, place) and stride.last is :create | :plain {
        runs_to(place, place.after(width, creates), growth.now, growth.least)
      }
    }

    invariant every place: Place {
      if is_at(bits, place) and stride.last is not :create { stride.is_right_at(place) }
    }

    code = code_in(bits, width)
    prove every place: Place {
      if is_at(bits, place) { place.after(width, creates).step() == step_with_code(code) }
    }

    if code < split_code {
      growth.add(1)
      (width, creates) = (width + 1, creates + 1)
      continue
    }

    last: Last = match code {
      packed_steps.split_code => :split
      packed_steps.end_code => :end
      packed_steps.left_code if creates > 0 => :left_after_create
      else => :plain
    }

    prove every place: Place {
      if is_at(bits, place) and last is :plain {
        runs_to(place, place.after(width + 3, 0), growth.now - 1, min(growth.least, growth.now - 1))
      }
    } by {
      plain_step_runs_on(place, place.after(width, creates), growth.now, growth.least)
    }

    if last is :plain { growth.add(-1) }
    width += 3
    stride = Stride {
      width: u8(width),
      change: i8(growth.now),
      least: i8(growth.least),
      creates,
      last,
    }

    creates = 0
  }

  stride
}

// A replay that's under way, which writes each face as a line of an OBJ file. The rim has each
// vertex's number as text, so that it's only put into digits once.
pub type Replay {
  rim: List<Numeral> = [decimal.numeral(3), decimal.numeral(2), decimal.numeral(1)],
  start: Size = 0,
  stop: Size = 3,
  waiting_loops: List<(u32, u32)> = [],
  loops_moved: Size = 0,  // This many of the waiting loops have been through `make_room`.
  position: Size = 0,
  splits_done: Size = 0,
  vertex_count: Size = 3,
  pub readonly faces_done: Size = 0,
  open: ProofOnly<List<Loop>> = proof_only([]),  // The waiting loops, and then the current one.
}

// Whether it has replayed some of these steps, and no others.
pub spec fn Replay.is_of(self, steps: PackedSteps) -> Bool {
  if @faces_done == 0 { return @is_new() }
  finish(steps, @open, @position, @faces_done, @vertex_count)
    and has_splits_before(steps.bytes, @position, @splits_done)
    and @stop <= @vertex_count <= @faces_done + 2
    and @loops_moved <= @waiting_loops.size
    and (@open.size == 0 or hold_all(@rim, @waiting_loops, @start, @stop, @open))
}

pub spec fn Replay.is_new(self) -> Bool {
  holds(@rim, @start, @stop, [2, 1, 0])
    and (@start, @position, @splits_done, @vertex_count, @faces_done, @loops_moved)
      == (0, 0, 0, 3, 0, 0)
    and @waiting_loops.is_empty()
}

// Has a bit set for each code that's a create or a right.
const creates_and_right: u64 = 0b1111 | (1 << right_code)

pub fn Replay.new() -> Replay {
  claim result.is_new()

  Replay {}
}

pub fn Replay.is_done(self, steps: PackedSteps) -> Bool { @faces_done == steps.face_count }

// Returns the lines of up to `count` more faces.
pub simd fn Replay.next_lines(edit self, steps: PackedSteps, count: Size) -> List<u8> {
  require steps.face_count < decimal.max_numeral - 3
  proved require @is_of(steps)
  claim never panics
  claim @is_of(steps)

  // It writes the next faces that the steps describe, and at least one unless it's done.
  claim old @faces_done <= @faces_done <= steps.face_count
    and steps.corners().size == 3 * steps.face_count
  claim @faces_done > old @faces_done or count == 0 or @is_done(steps)
  claim result == obj.face_text(steps.corners(), old @faces_done, @faces_done)

  spec corners = steps.corners()
  proof loops.first_loop_is_in(steps.bytes, steps.face_count)

  // The first face isn't a step.
  if @faces_done == 0 {
    @faces_done = 1
    @open = proof_only([loops.first_loop(steps.bytes)])
    prove finish(steps, @open, 0, 1, 3)
    return obj.face_lines([0, 1, 2])
  }

  proof finish_is_ahead(steps, @open, @position, @faces_done, @vertex_count)
  faces = min(count, steps.face_count - @faces_done)
  if faces == 0 { return [] }
  @make_room(faces)
  prove @position < 2 * steps.face_count
    and steps.bytes.size == (2 * steps.face_count + 6) / 8 + padding
  numerals = decimal.numerals(@vertex_count + 1, faces)
  var lines = List.filled(faces * obj.longest_face_line + obj.line_room, u8(0))
  edit rim = @rim[..]
  bytes = steps.bytes[..]
  var start = @start, stop = @stop, position = @position, created: Size = 0, end: Size = 0
  var bits = bits_at(bytes, position)
  spec var open: List<Loop> = @open
  for done in 0..faces {
    invariant finish(steps, open, position, @faces_done + done, @vertex_count + created)
    invariant has_splits_before(bytes, position, @splits_done)
      and word_matches(bits, bytes, position, 54)
    invariant open.size == 0 or hold_all(rim, @waiting_loops, start, stop, open)
    invariant 0 <= start <= stop <= @vertex_count + created and stop + faces - done < rim.size
    invariant created <= done and @loops_moved <= @waiting_loops.size
    invariant end <= done * obj.longest_face_line
    invariant lines[..end] == obj.face_text(corners, @faces_done, @faces_done + done)

    spec face = @faces_done + done
    proof finish_is_ahead(steps, open, position, face, @vertex_count + created)
    spec top = open[open.size - 1]
    proof {
      loops.step_is_in(top, corners)
      loops.step_is_sound(top)
      loops.step_in_word(bits, bytes, position)
      passes_step(bytes, position, @splits_done)
      finish_steps_on(steps, open, position, face, @vertex_count + created)
      shift_matches(bits_at(bytes, position), bytes, position, 57, loops.width_of(top.step()))
    }

    spec open = after_step(open)
    code = bits >> 61
    width = 1 + 2 * Int(code >> 2)
    bits = bits_at(bytes, position) <<% width
    prove width == loops.width_of(top.step())
    position += width
    (left, right) = (rim[stop - 1], rim[start])
    var tip = rim[start + 1]
    prove spells(left, Int(top.left()) + 1) and spells(right, Int(top.right()) + 1)
    prove (((creates_and_right >> code) & 1) == 1) == (top.step() is :create | :right) by {
      cases code
    }

    if ((creates_and_right >> code) & 1) == 1 {
      // Which of these two it is can't be predicted, so they're done without a branch.
      is_right = Int(code >> 2)
      new = numerals[created]
      rim[stop] = new
      prove new ^ ((new ^ tip) & u64.wrap(-is_right))
        == if is_right == 1 { tip } else { new } by bits
      tip = new ^ ((new ^ tip) & u64.wrap(-is_right))
      (start, stop, created) = (start + is_right, stop + 1 - is_right, created + 1 - is_right)
      prove hold_all(rim, @waiting_loops, start, stop, open) by { cases is_right == 1 }
    } else {
      if code == left_code {
        stop -= 1
        tip = rim[stop - 1]
        prove hold_all(rim, @waiting_loops, start, stop, open)
      } else if code == split_code {
        left_start = stop - steps.left_sizes[@splits_done]
        prove left_start == start + top.middle()
        @splits_done += 1
        @waiting_loops.push((u32(start), u32(left_start + 1)))
        start = left_start
        tip = rim[start]
        prove hold_all(rim, @waiting_loops, start, stop, open)
      } else if @waiting_loops.pop() is some(waiting) {
        (start, stop) = (waiting.0, waiting.1)
        @loops_moved = min(@loops_moved, @waiting_loops.size)
        prove hold_all(rim, @waiting_loops, start, stop, open)
      }
    }

    prove spells(tip, Int(top.tip()) + 1)
    end = add_face_line(
      edit lines,
      end,
      left,
      right,
      tip,
      proof_only([top.left(), top.right(), top.tip()]),
    )
  }

  (@start, @stop, @position, @open) = (start, stop, position, proof_only(open))
  @faces_done += faces
  @vertex_count += created
  lines.truncate(end)
  lines
}

// Returns where the lines now end.
inline fn add_face_line(
  edit lines: [u8],
  end: Size,
  a: Numeral,
  b: Numeral,
  c: Numeral,
  face: ProofOnly<[u32; 3]>,
) -> Size {
  proved require end + obj.line_room <= lines.size
  proved require spells(a, Int(face[0]) + 1)
    and spells(b, Int(face[1]) + 1)
    and spells(c, Int(face[2]) + 1)
  claim end <= result <= end + obj.longest_face_line
  claim lines[..result] == (old lines)[..end] + obj.face_line(face[0], face[1], face[2])

  end + obj.store_face_line(edit lines[end..end + obj.line_room], a, b, c)
}

// Loops crawl up the list as they go. One that has moved by more than its length is moved back.
fn Replay.make_room(edit self, more: Size) {
  proved require hold_all(@rim, @waiting_loops, @start, @stop, @open)
  proved require @stop <= u32.max_value()
    and more <= max_faces
    and @loops_moved <= @waiting_loops.size
  claim never panics
  claim hold_all(@rim, @waiting_loops, @start, @stop, @open)
  claim @stop <= old @stop and @stop + more < @rim.size and @loops_moved <= @waiting_loops.size

  @waiting_loops.push((u32(@start), u32(@stop)))
  for index in @loops_moved..@waiting_loops.size {
    invariant @waiting_loops.size == @open.size and hold(@rim, @waiting_loops, @open, @stop)

    floor = if index > 0 { Int(@waiting_loops[index - 1].1) } else { 0 }
    (start, stop) = @waiting_loops[index]
    if start - floor > stop - start {
      @rim.copy_items(start, floor, stop - start)
      @waiting_loops[index] = (u32(floor), u32(floor + stop - start))
    }
  }

  (start, stop) = @waiting_loops.remove(@waiting_loops.size - 1)
  (@start, @stop, @loops_moved) = (start, stop, @waiting_loops.size)
  @rim.grow_to(@stop + more + 1, 0)
}
