// Checks and replays the spiral straight from its bits, without making a list of steps or faces.
// spiral.stet has the plain version, and explains the rim.
import ./decimal { Numeral }
import ./mesh { max_faces }
import ./obj

// The codes of the steps, other than create, which is a single 0.
pub const split_code = 0b100
pub const right_code = 0b101
pub const left_code = 0b110
pub const end_code = 0b111

// Steps that are known to close up into a surface.
pub type PackedSteps {
  bytes: List<u8>,        // These have `padding` after them.
  left_sizes: List<u32>,  // How many vertices each split's left loop has.
  pub readonly face_count: Size,
}

const padding = 8

// At least the first 57 bits of the result are the ones at this position.
inline fn bits_at(bytes: [u8], position: Size) -> u64 {
  bytes.load_be64(position >> 3) <<% (position & 7)
}

// A loop's size isn't known until it ends as a triangle, so these count from the size it began at.
data Growth { now: Int = 0, least: Int = 0 }

inline fn Growth.add(edit self, change: Int) {
  @now += change
  @least = min(@least, @now)
}

// Most splits of a scan cut off a small right loop, and stay open until the walk is nearly over.
data OpenSplit { number: u32, creates_before: u32, now: i32, least: i32 }

// Returns none unless these are the steps of a surface with this many faces.
//
// Steps can close up and still use an edge twice. A vertex only gets a second edge to another if
// the same gate comes up again, and for that a step has to undo the creates just before it. So it's
// enough to refuse a left after a create, and a split whose left loop is within those creates.
pub fn PackedSteps.of(packed: [u8], face_count: Size) -> PackedSteps? {
  require 2 <= face_count <= max_faces, packed.size == (2 * face_count + 6) / 8
  claim never panics

  var bytes = copy packed
  bytes.grow_by(padding, 0)
  bit_count = 2 * face_count - 1
  var left_sizes = List<u32>(), splits = List<OpenSplit>(), growth = Growth {}
  var position: Size = 0, bits = bits_at(bytes, 0), creates: Size = 0
  while position < bit_count {
    invariant every split in splits { split.number < left_sizes.size }

    stride = strides[bits >> (64 - stride_bits)]
    bits = bits_at(bytes, position) <<% stride.width  // This load needn't wait for the table's.
    position += stride.width
    growth.least = min(growth.least, growth.now + stride.least)
    growth.now += stride.change
    if stride.last is :plain {
      creates = 0
    } else if stride.last is :split {
      creates_before = stride.creates + if stride.width == stride.creates + 3 { creates } else { 0 }
      splits.push(OpenSplit {
        number: u32(left_sizes.size),
        creates_before: try u32.of(creates_before),
        now: try i32.of(growth.now),
        least: try i32.of(growth.least),
      })

      left_sizes.push(0)
      (growth, creates) = (Growth {}, 0)
    } else if stride.last is :end {
      // The loop ends as a triangle, and was never smaller than one.
      if growth.least < growth.now { return none }
      size = 3 - growth.now
      split = splits.pop() else {
        is_whole = size == 3 and position == bit_count and bits == 0
        return if is_whole { PackedSteps { bytes, left_sizes, face_count } } else { none }
      }

      if size <= Int(split.creates_before) + 1 { return none }
      left_sizes[split.number] = try u32.of(size)
      (growth, creates) = (Growth { now: split.now, least: split.least }, 0)
      growth.add(1 - size)  // Both loops have the tip.
    } else if stride.last is :create {
      creates += 1
    } else {
      return none
    }
  }

  none
}

// A table takes several steps at once. A stride is as many as some bits begin with, up to the first
// split or end. It leaves out the creates at its end, so that they're seen with the step after
// them. If that leaves nothing, it's one create.
data Stride {
  width: u8 where 1 <= it <= stride_bits,
  change: i8,
  least: i8,
  creates: u8 where it <= stride_bits,  // How many come just before its last step.
  last: Last,
}

// A plain step is a left or a right.
type Last = plain | split | end | create | left_after_create

const stride_bits = 12
const strides: List<Stride> = List.filled_by(1 << stride_bits, bits => stride_of(bits))

fn stride_of(bits: Int) -> Stride {
  var stride = Stride { width: 1, change: 1, least: 0, creates: 0, last: :create }
  var growth = Growth {}, width = 0, creates: u8 = 0
  while width + 3 <= stride_bits and stride.last is :create | :plain {
    code = (bits >> (stride_bits - width - 3)) & 7
    if code < split_code {
      growth.add(1)
      (width, creates) = (width + 1, creates + 1)
      continue
    }

    last: Last = match code {
      packed_steps.split_code => :split
      packed_steps.end_code => :end
      packed_steps.left_code if creates > 0 => :left_after_create
      else => :plain
    }

    if last is :plain { growth.add(-1) }
    width += 3
    stride = Stride {
      width: u8(width),
      change: i8(growth.now),
      least: i8(growth.least),
      creates,
      last,
    }

    creates = 0
  }

  stride
}

// A replay that's under way, which writes each face as a line of an OBJ file. The rim has each
// vertex's number as text, so that it's only put into digits once.
pub type Replay {
  rim: List<Numeral> = [decimal.numeral(3), decimal.numeral(2), decimal.numeral(1)],
  start: Size = 0,
  stop: Size = 3,
  waiting_loops: List<(u32, u32)> = [],
  loops_moved: Size = 0,  // This many of the waiting loops have been through `make_room`.
  position: Size = 0,
  splits_done: Size = 0,
  vertex_count: Size = 3,
  faces_done: Size = 0,
}

// Has a bit set for each code that's a create or a right.
const creates_and_right: u64 = 0b1111 | (1 << right_code)

pub fn Replay.new() -> Replay { Replay {} }

pub fn Replay.is_done(self, steps: PackedSteps) -> Bool { @faces_done == steps.face_count }

// Returns the lines of up to `count` more faces.
pub simd fn Replay.next_lines(edit self, steps: PackedSteps, count: Size) -> List<u8> {
  require steps.face_count < decimal.max_numeral - 3

  // The first face isn't a step.
  if @faces_done == 0 {
    @faces_done = 1
    return obj.face_lines([0, 1, 2])
  }

  faces = min(count, steps.face_count - @faces_done)
  @faces_done += faces
  @make_room(faces)
  numerals = decimal.numerals(@vertex_count + 1, faces)
  var lines = List.filled(faces * (3 * "{@vertex_count + faces}".size + 5) + obj.line_room, u8(0))
  edit rim = @rim[..]
  bytes = steps.bytes[..]
  var start = @start, stop = @stop, position = @position, created: Size = 0, end: Size = 0
  var bits = bits_at(bytes, position)
  for _ in 0..faces {
    code = bits >> 61
    width = 1 + 2 * Int(code >> 2)
    bits = bits_at(bytes, position) <<% width
    position += width
    (left, right) = (rim[stop - 1], rim[start])
    var tip = rim[start + 1]
    if ((creates_and_right >> code) & 1) == 1 {
      // Which of these two it is can't be predicted, so they're done without a branch.
      is_right = Int(code >> 2)
      new = numerals[created]
      rim[stop] = new
      tip = new ^ ((new ^ tip) & u64.wrap(-is_right))
      (start, stop, created) = (start + is_right, stop + 1 - is_right, created + 1 - is_right)
    } else {
      if code == left_code {
        stop -= 1
        tip = rim[stop - 1]
      } else if code == split_code {
        left_start = stop - steps.left_sizes[@splits_done]
        @splits_done += 1
        @waiting_loops.push((u32(start), u32(left_start + 1)))
        start = left_start
        tip = rim[start]
      } else if @waiting_loops.pop() is some(waiting) {
        (start, stop) = (waiting.0, waiting.1)
        @loops_moved = min(@loops_moved, @waiting_loops.size)
      }
    }

    end += obj.store_face_line(edit lines[end..end + obj.line_room], left, right, tip)
  }

  (@start, @stop, @position) = (start, stop, position)
  @vertex_count += created
  lines.truncate(end)
  lines
}

// Loops crawl up the list as they go. One that has moved by more than its length is moved back.
fn Replay.make_room(edit self, more: Size) {
  @waiting_loops.push((u32(@start), u32(@stop)))
  for index in @loops_moved..@waiting_loops.size {
    floor = if index > 0 { Int(@waiting_loops[index - 1].1) } else { 0 }
    (start, stop) = @waiting_loops[index]
    if start - floor > stop - start {
      @rim.copy_items(start, floor, stop - start)
      @waiting_loops[index] = (u32(floor), u32(floor + stop - start))
    }
  }

  (start, stop) = @waiting_loops.remove(@waiting_loops.size - 1)
  (@start, @stop, @loops_moved) = (start, stop, @waiting_loops.size)
  @rim.grow_to(@stop + more + 1, 0)
}
