// Quick, rough profiles of a piece at every turn. They never make a place on a page look worse than
// it is, so they rule out nearly all places, and pages.stet works out the few that are left.
import masks
import vectors { Vec2, vec2 }
import ./flat { Edge, Turn, greater, lesser, turn_count }

pub const column_width = 2.0

// How many square millimeters it's worth wasting to keep a piece's top one millimeter lower.
pub const height_cost = 100.0

// Heights are whole numbers of these, which fit 16 bits on the largest paper.
const units_per_millimeter = 64.0
type Height = i16 where it >= 0

// These are far more than the rounding errors across and up, as long as no edge is too steep.
const side_margin = 0.002
const margin = 0.03
const steepest = 50.0

// The piece's true profile is at least this wide and tall, and covers at least this much.
type Sketch { turn: Turn, height: F64, bottoms: List<Height>, sum_of_tops: F64, area: F64 }

// The turns at which a piece may fit, from the lowest to the tallest.
pub type Sketches { turns: List<Sketch> }

// One for each turn.
type Row = [F32; turn_count]

const cosines: Row = row_of(turn => flat.turned(vec2(1, 0), turn).x)
const sines: Row = row_of(turn => flat.turned(vec2(0, 1), turn).x)

fn row_of(value: fn(Turn) -> F64) -> Row {
  var row = [F32(0); turn_count]
  for turn in 0..turn_count { row[turn] = F32(value(turn)) }
  row
}

// An edge is drawn into this many columns at once.
const lanes = 16
const longest_stroke = column_width * F64(lanes - 2)

// `edges` are all of a piece's, and `outline` is any of them, going counterclockwise. The more of
// the piece's boundary that covers, the more places are ruled out.
pub simd fn Sketches.of(
  edges: [Edge],
  outline: [Edge],
  page_columns: Size,
  ceiling: F64,
) -> Sketches {
  // Small coordinates keep the errors small.
  zero = edges[0].from
  var lefts = [F32(0); turn_count]
  for edge in edges {
    (x, y) = (F32(edge.from.x - zero.x), F32(edge.from.y - zero.y))
    for turn in 0..turn_count {
      lefts[turn] = lesser(lefts[turn], x * cosines[turn] + y * sines[turn])
    }
  }

  // Each turn has a row of gaps below the piece, and then one of gaps above it.
  var boxes = Boxes { lefts }, size = 0
  for turn in 0..turn_count {
    boxes.bottoms[turn] = lefts[(turn + turn_count / 4) % turn_count]
    boxes.heights[turn] = -boxes.bottoms[turn] - lefts[(turn + 3 * turn_count / 4) % turn_count]
    width = F64(-lefts[turn] - lefts[(turn + turn_count / 2) % turn_count])
    boxes.widths[turn] = i32(whole_part(greater(width - side_margin, 0.0) / column_width) + 1)
    boxes.starts[turn] = i32(size)
    size += 2 * (Int(boxes.widths[turn]) + lanes)
  }

  var gaps = List.filled(size, F32(1000))
  for edge in outline {
    along = edge.to - edge.from
    strokes = whole_part(along.length() / longest_stroke) + 1
    for stroke in 0..strokes {
      from = edge.from - zero + along * (F64(stroke) / F64(strokes))
      draw(from.to_f32(), (from + along / F64(strokes)).to_f32(), boxes, edit gaps)
    }
  }

  var turns = List<Sketch>()
  for turn in 0..turn_count {
    (start, width) = (Int(boxes.starts[turn]), Int(boxes.widths[turn]))
    height = F64(boxes.heights[turn]) - margin
    if width > page_columns or height > ceiling { continue }

    bottoms = in_units(gaps[start..start + width], boxes.heights[turn])
    above = in_units(gaps[start + width + lanes..start + 2 * width + lanes], boxes.heights[turn])
    sum_of_tops = height * F64(width) - F64(total(above)) / units_per_millimeter
    area = (sum_of_tops - F64(total(bottoms)) / units_per_millimeter) * column_width
    turns.push(Sketch { turn, height, bottoms, sum_of_tops, area })
  }

  turns.sort_by(sketch => sketch.height)
  Sketches { turns }
}

data Boxes {
  lefts: Row,
  bottoms: Row = [0; turn_count],
  heights: Row = [0; turn_count],
  widths: [i32; turn_count] = [0; turn_count],  // In columns.
  starts: [i32; turn_count] = [0; turn_count],  // Where each turn's gaps are.
}

// Narrows the gaps to a short edge. One that runs to the right has the piece above it.
inline fn draw(from: Vec2<F32>, to: Vec2<F32>, boxes: Boxes, edit gaps: [F32]) {
  var rows = [0; turn_count], columns = [F32(0); turn_count], counts = [F32(0); turn_count]
  var firsts = [F32(0); turn_count], steps = [F32(0); turn_count], leasts = [F32(0); turn_count]
  for turn in 0..turn_count {
    (cosine, sine) = (cosines[turn], sines[turn])
    from_x = from.x * cosine + from.y * sine - boxes.lefts[turn]
    to_x = to.x * cosine + to.y * sine - boxes.lefts[turn]
    from_y = from.y * cosine - from.x * sine - boxes.bottoms[turn]
    to_y = to.y * cosine - to.x * sine - boxes.bottoms[turn]

    is_below = from_x < to_x
    (left, right) = (lesser(from_x, to_x), greater(from_x, to_x))
    left_gap = if is_below { from_y } else { boxes.heights[turn] - to_y }
    right_gap = if is_below { to_y } else { boxes.heights[turn] - from_y }
    slope = (right_gap - left_gap) / (right - left)
    first = ((left + side_margin) / column_width).floor()
    last = ((right - side_margin) / column_width).floor()

    // In each column, the gap is least at the side that the edge slopes down to.
    side = if slope < 0.0 { first + 1.0 } else { first }
    firsts[turn] = left_gap + slope * (side * column_width - left)
    steps[turn] = slope * column_width
    leasts[turn] = lesser(left_gap, right_gap)
    counts[turn] = if slope.abs() <= steepest { last - first + 1.0 } else { 0.0 }
    rows[turn] = if is_below { 0 } else { Int(boxes.widths[turn]) + lanes }
    columns[turn] = first
  }

  for turn in 0..turn_count {
    start = Int(boxes.starts[turn]) + rows[turn] + whole_part(F64(columns[turn]))
    edit row = gaps[start..start + lanes]
    var narrowed = [F32(0); lanes]
    for lane in 0..lanes {
      gap = greater(firsts[turn] + steps[turn] * F32(lane), leasts[turn])
      narrowed[lane] = if F32(lane) < counts[turn] { lesser(row[lane], gap) } else { row[lane] }
    }

    row.copy_from(narrowed)
  }
}

// Rounds up. A column that no edge was drawn in has a gap of the piece's whole height.
inline fn in_units(gaps: [F32], height: F32) -> List<Height> {
  gaps.map(
    gap => Height(whole_part(F64((lesser(gap, height) + margin) * units_per_millimeter + 1.0)))
  )
}

inline fn total(heights: [Height]) -> Int { heights.sum(height => Int(height)) }

inline fn whole_part(x: F64) -> Int {
  x.to_int(0, i16.max_value()) else panic("a piece is about the size of a page")
}

// A page's skyline, rounded down.
pub type Horizon {
  heights: List<Height>,  // These go on past the page's edge, so that any place can start a vector.
  sums: List<F64>,        // Of the true heights before each column.
  lowest: F64,
}

const places_at_once = 32

pub simd fn Horizon.of(skyline: [F64]) -> Horizon {
  var heights = skyline.map(height => Height(whole_part(height * units_per_millimeter)))
  lowest = F64(heights.min() else 0) / units_per_millimeter
  heights.grow_by(places_at_once, i16.max_value())
  var sums = List.filled(skyline.size + 1, 0.0), sum = 0.0
  for column, height in skyline {
    sum += height
    sums[column + 1] = sum
  }

  Horizon { heights, sums, lowest }
}

// A place where a piece may fit. It can't cost less than `least_cost` there.
pub data Place { turn: Turn, column: Size, least_cost: F64 }

// Returns the places whose least cost is within `slack` of the lowest, from the lowest up.
pub simd fn Sketches.places(self, horizon: Horizon, ceiling: F64, slack: F64) -> List<Place> {
  var places = List<Place>(), cutoff = F64.infinity()
  page_columns = horizon.sums.size - 1
  is_empty = horizon.sums[page_columns] == 0.0
  for sketch in @turns {
    if horizon.lowest + sketch.height > ceiling { break }

    width = sketch.bottoms.size

    // On an empty page all columns are alike, and the first wins a tie.
    columns = if is_empty { 1 } else { page_columns - width + 1 }
    for first in 0..columns by places_at_once {
      room = min(ceiling, (cutoff - sketch.area) / height_cost) - sketch.height
      if room < horizon.lowest { break }

      var lifts = [i16(0); places_at_once]
      limit = i16(whole_part(room * units_per_millimeter + 1.0))
      var fitting = lift_onto(horizon.heights[first..], sketch.bottoms, limit, edit lifts)
      while fitting != 0 {
        lane = masks.first_set_bit(fitting)
        fitting = masks.clear_first_set_bit(fitting)
        column = first + lane
        if column >= columns { break }

        lift = F64(lifts[lane]) / units_per_millimeter
        used_before = horizon.sums[column + width] - horizon.sums[column]
        used = (lift * F64(width) + sketch.sum_of_tops - used_before) * column_width
        least_cost = used + height_cost * (lift + sketch.height)
        if least_cost <= cutoff {
          places.push(Place { turn: sketch.turn, column, least_cost })
          if least_cost + slack < cutoff { cutoff = least_cost + slack }
        }
      }
    }
  }

  places.retain(place => place.least_cost <= cutoff)
  places.sort_by(place => place.least_cost)
  places
}

// Finds how high a piece comes to rest at each of some columns in a row, and returns a bit for each
// that's within the limit. It tries columns that are far apart first, since most places fail soon.
inline fn lift_onto(
  heights: [Height],
  bottoms: [Height],
  limit: i16,
  edit result: [i16; places_at_once],
) -> u64 {
  var lifts = [i16(0); places_at_once], fitting: u64 = 0
  for offset in [0, 4, 2, 6, 1, 5, 3, 7] {
    for index in offset..bottoms.size by 8 {
      below = heights[index..index + places_at_once]
      for lane in 0..places_at_once { lifts[lane] = max(lifts[lane], below[lane] - bottoms[index]) }
    }

    fitting = masks.bitmask_x32(lane => lifts[lane] <= limit)
    if fitting == 0 { return 0 }
  }

  result = lifts
  fitting
}
