// Checks and replays the spiral straight from its bits, without making a list of steps or faces.
// spiral.stet has the plain version, and explains the rim.
import ./mesh { max_faces }

// The codes of the steps, other than create, which is a single 0.
pub const split_code = 0b100
pub const right_code = 0b101
pub const left_code = 0b110
pub const end_code = 0b111

// Steps that are known to close up into a surface.
pub type PackedSteps {
  bytes: List<u8>,        // These have `padding` after them.
  left_sizes: List<u32>,  // How many vertices each split's left loop has.
  pub readonly face_count: Size,
}

const padding = 8

// At least the first 57 bits of the result are the ones at this position.
inline fn bits_at(bytes: [u8], position: Size) -> u64 {
  bytes.load_be64(position >> 3) <<% (position & 7)
}

// A loop's size isn't known until it ends as a triangle, so these count from the size it began at.
data Growth { now: Int = 0, least: Int = 0 }

inline fn Growth.add(edit self, change: Int) {
  @now += change
  @least = min(@least, @now)
}

data OpenSplit { number: Size, creates_before: Size, right_loop: Growth }

// Returns none unless these are the steps of a surface with this many faces.
//
// Steps can close up and still use an edge twice. A vertex only gets a second edge to another if
// the same gate comes up again, and for that a step has to undo the creates just before it. So it's
// enough to refuse a left after a create, and a split whose left loop is within those creates.
pub fn PackedSteps.of(packed: [u8], face_count: Size) -> PackedSteps? {
  require 2 <= face_count <= max_faces, packed.size == (2 * face_count + 6) / 8

  var bytes = copy packed
  bytes.grow_by(padding, 0)
  bit_count = 2 * face_count - 1
  var left_sizes = List<u32>(), splits = List<OpenSplit>(), growth = Growth {}
  var position: Size = 0, creates: Size = 0
  while position < bit_count {
    bits = bits_at(bytes, position)
    stride = strides[bits >> (64 - stride_bits)]
    if stride.width > 0 {
      growth.least = min(growth.least, growth.now + stride.least)
      growth.now += stride.change
      (position, creates) = (position + stride.width, 0)
      continue
    }

    code = bits >> 61
    if code < split_code {
      growth.now += 1
      (position, creates) = (position + 1, creates + 1)
      continue
    }

    position += 3
    if code == left_code {
      if creates > 0 { return none }
      growth.add(-1)
    } else if code == split_code {
      splits.push(OpenSplit {
        number: left_sizes.size,
        creates_before: creates,
        right_loop: growth,
      })

      left_sizes.push(0)
      growth = Growth {}
    } else {
      // The loop ends as a triangle, and was never smaller than one.
      if growth.least < growth.now { return none }
      size = 3 - growth.now
      split = splits.pop() else {
        is_whole = size == 3 and position == bit_count and (bits <<% 3) == 0
        return if is_whole { PackedSteps { bytes, left_sizes, face_count } } else { none }
      }

      if size <= split.creates_before + 1 { return none }
      left_sizes[split.number] = try u32.of(size)
      growth = split.right_loop
      growth.add(1 - size)  // Both loops have the tip.
    }

    creates = 0
  }

  none
}

// Nearly all steps are creates and rights, so a table takes several at once. A stride is as many of
// those as some bits begin with, up to the last right.
data Stride { width: u8 = 0, change: i8 = 0, least: i8 = 0, unused: u8 = 0 }

const stride_bits = 12
const strides: List<Stride> = List.filled_by(1 << stride_bits, bits => stride_of(bits))

fn stride_of(bits: Int) -> Stride {
  var stride = Stride {}, growth = Growth {}, width = 0
  while width + 3 <= stride_bits {
    code = (bits >> (stride_bits - width - 3)) & 7
    if code > right_code or code == split_code { break }
    growth.add(if code == right_code { -1 } else { 1 })
    width += if code == right_code { 3 } else { 1 }
    if code == right_code {
      stride = Stride { width: u8(width), change: i8(growth.now), least: i8(growth.least) }
    }
  }

  stride
}

// A replay that's under way. It keeps the rim, and nothing of the faces that it has returned.
pub type Replay {
  rim: List<u32> = [2, 1, 0],
  start: Size = 0,
  stop: Size = 3,
  waiting_loops: List<(Size, Size)> = [],
  position: Size = 0,
  splits_done: Size = 0,
  vertex_count: u32 = 3,
  faces_done: Size = 0,
}

pub fn Replay.new() -> Replay { Replay {} }

// Returns the corners of the next `count` faces, or of as many as are left.
pub fn Replay.next_faces(edit self, steps: PackedSteps, count: Size) -> List<u32> {
  var corners = List.filled(3 * min(count, steps.face_count - @faces_done), u32(0))
  var first = 0
  if @faces_done == 0 and corners.size > 0 {
    corners[..3].copy_from([0, 1, 2])
    first = 3
  }

  @faces_done += corners.size / 3
  @make_room(corners.size / 3)
  edit rim = @rim[..]
  bytes = steps.bytes[..]
  var start = @start, stop = @stop, position = @position, vertex_count = @vertex_count
  for corner in first..corners.size by 3 {
    code = bits_at(bytes, position) >> 61
    (left, right) = (rim[stop - 1], rim[start])
    var tip = vertex_count
    position += if code < split_code { 1 } else { 3 }
    if code < split_code {
      rim[stop] = tip
      (stop, vertex_count) = (stop + 1, vertex_count + 1)
    } else if code == right_code {
      start += 1
      tip = rim[start]
    } else if code == left_code {
      stop -= 1
      tip = rim[stop - 1]
    } else if code == split_code {
      left_start = stop - steps.left_sizes[@splits_done]
      @splits_done += 1
      @waiting_loops.push((start, left_start + 1))
      start = left_start
      tip = rim[start]
    } else {
      tip = rim[start + 1]
      if @waiting_loops.pop() is some(waiting) { (start, stop) = waiting }
    }

    corners[corner..corner + 3].copy_from([left, right, tip])
  }

  (@start, @stop, @position, @vertex_count) = (start, stop, position, vertex_count)
  corners
}

// The loop crawls up the list as it goes. Once it has moved by its own length, it's moved back.
fn Replay.make_room(edit self, more: Size) {
  floor = if @waiting_loops.last() is some((_, stop)) { stop } else { 0 }
  size = @stop - @start
  if @start - floor > size {
    @rim.copy_items(@start, floor, size)
    (@start, @stop) = (floor, floor + size)
  }

  @rim.grow_to(@stop + more, 0)
}
