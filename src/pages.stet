// Arranges pieces on pages. Each is dropped onto a page's skyline, as in Tetris, at whichever turn
// and place wastes the least, so that curved strips come to rest inside one another.
//
// The page lies on its left side while that's done, since a strip may be as long as the page is.
import vectors { vec2 }
import ./flat { Edge, Spot, Turn, greater, lesser, turn_count }
import ./sketches { Horizon, Sketches, column_width, height_cost }

// The least space between pieces, for the scissors.
pub const gap = column_width

// Only the latest few pages take more pieces, which keeps neighboring pieces close together.
const open_pages = 6

pub data Placement { page: Size, turn: Turn, offset: Spot }

// Takes a spot in the piece to its place in the page's area.
pub fn Placement.apply(self, spot: Spot) -> Spot { flat.turned(spot, @turn) + @offset }

pub type Pages { width: F64, height: F64, pages: List<Page> }

// The skyline is the height that's been used in each column.
type Page { skyline: List<F64>, horizon: Horizon }

pub fn Pages.new(area: Spot) -> Pages { Pages { width: area.y, height: area.x, pages: [] } }

pub fn Pages.count(self) -> Size { @pages.size }

// A piece that's no larger than this, at some turn, is sure to fit on an empty page.
pub fn largest_piece(area: Spot) -> Spot { area - vec2(flat.hair, column_width) }

// A connected piece, made ready for pages of some area. Making one doesn't depend on other pieces.
pub type Shape { edges: List<Edge>, sketches: Sketches }

// `edges` are those of all of the piece's polygons. `outline` has the ones on its boundary, and
// only affects how soon it's placed.
pub fn Shape.of(take edges: List<Edge>, outline: [Edge], area: Spot) -> Shape {
  sketches = Sketches.of(edges, outline, column_at(area.y), area.x)
  Shape { edges, sketches }
}

pub fn Pages.add(edit self, shape: Shape) -> Placement {
  var profiles = List<Profile>()
  for page in max(@pages.size - open_pages, 0)..@pages.size {
    if @drop(shape, page, edit profiles) is some(placement) { return placement }
  }

  skyline = List.filled(column_at(@width), 0.0)
  @pages.push(Page { horizon: Horizon.of(skyline), skyline })
  @drop(shape, @pages.size - 1, edit profiles) else panic("a piece is no larger than largest_piece")
}

data Landing { turn: Turn, column: Size, lift: F64, cost: F64 }

// `profiles` keeps those that have been needed so far.
fn Pages.drop(edit self, shape: Shape, page: Size, edit profiles: List<Profile>) -> Placement? {
  best = try best_landing(shape, @pages[page], @height, edit profiles)
  profile = profiles[find_profile(shape, best.turn, edit profiles)]
  edit skyline = @pages[page].skyline
  for index, top in profile.tops {
    column = best.column + index
    for near in max(column - 1, 0)..min(column + 2, skyline.size) {
      skyline[near] = greater(skyline[near], best.lift + top + gap)
    }
  }

  @pages[page].horizon = Horizon.of(@pages[page].skyline)

  // A quarter turn stands the page up again.
  offset = vec2(F64(best.column) * column_width, best.lift) - profile.origin
  turn = (best.turn + turn_count / 4) % turn_count
  Placement { page, turn, offset: vec2(offset.y, @width - offset.x) }
}

// A sketch's cost is seldom further than this below the true one.
const usual_slack = 200.0

// Returns the landing that costs least. Of two that cost the same, it has the lower turn or column.
fn best_landing(shape: Shape, page: Page, ceiling: F64, edit profiles: List<Profile>) -> Landing? {
  var best: Landing? = none
  for slack in [usual_slack, F64.infinity()] {
    places = shape.sketches.places(page.horizon, ceiling, slack)
    first = try places.first()
    for place in places {
      if best is some(known) and place.least_cost > known.cost { break }
      profile = profiles[find_profile(shape, place.turn, edit profiles)]
      landing = profile.land(page.skyline, place.column, ceiling) else continue
      if best is not some(known)
          or (landing.cost, landing.turn, landing.column) < (known.cost, known.turn, known.column) {
        best = landing
      }
    }

    // Otherwise, a place that was left out may be better.
    if best is some(known) and known.cost <= first.least_cost + slack { break }
  }

  best
}

fn find_profile(shape: Shape, turn: Turn, edit profiles: List<Profile>) -> Int {
  if profiles.find_where(profile => profile.turn == turn) is some(index) { return index }
  profiles.push(Profile.of(shape.edges, turn))
  profiles.size - 1
}

// The lowest and highest points of a turned piece in each column. They're measured from `origin`,
// which is the bottom left corner of the box around it.
type Profile {
  turn: Turn,
  origin: Spot,
  bottoms: List<F64>,
  tops: List<F64>,
  height: F64,
  sum_of_tops: F64,
}

fn Profile.land(self, skyline: [F64], column: Size, ceiling: F64) -> Landing? {
  width = @bottoms.size
  var lift = 0.0, used_before = 0.0
  for index, height in try skyline.slice(column, column + width) {
    lift = greater(lift, height - @bottoms[index])
    used_before += height
  }

  if lift + @height > ceiling { return none }
  used = (lift * F64(width) + @sum_of_tops - used_before) * column_width
  Landing { turn: @turn, column, lift, cost: used + height_cost * (lift + @height) }
}

simd fn Profile.of(edges: [Edge], turn: Turn) -> Profile {
  turned =
    edges.map(edge => Edge { from: flat.turned(edge.from, turn), to: flat.turned(edge.to, turn) })
  var origin = turned[0].from, far = origin
  for edge in turned {
    origin = vec2(lesser(origin.x, edge.from.x), lesser(origin.y, edge.from.y))
    far = vec2(greater(far.x, edge.from.x), greater(far.y, edge.from.y))
  }

  size = far - origin
  width = column_at(size.x) + 1
  var bottoms = List.filled(width, size.y), tops = List.filled(width, 0.0)

  // The same for where edges pass from each column to the next.
  var lows = List.filled(width + lanes, size.y), highs = List.filled(width + lanes, 0.0)
  for edge in turned {
    (from, to) = (edge.from - origin, edge.to - origin)
    (first, last) = (column_at(from.x), column_at(to.x))
    bottoms[first] = lesser(bottoms[first], from.y)
    tops[first] = greater(tops[first], from.y)
    for start in min(first, last)..max(first, last) by lanes {
      edit low = lows[start..start + lanes]
      edit high = highs[start..start + lanes]
      (next, count) = (F64(start + 1), F64(max(first, last) - start))
      for lane in 0..lanes {
        y = from.mix(to, ((next + F64(lane)) * column_width - from.x) / (to.x - from.x)).y
        low[lane] = if F64(lane) < count { lesser(low[lane], y) } else { low[lane] }
        high[lane] = if F64(lane) < count { greater(high[lane], y) } else { high[lane] }
      }
    }
  }

  for side in 0..2 {
    for column in 0..width - 1 {
      bottoms[column + side] = lesser(bottoms[column + side], lows[column])
      tops[column + side] = greater(tops[column + side], highs[column])
    }
  }

  Profile { turn, origin, bottoms, tops, height: size.y, sum_of_tops: tops.sum() }
}

const lanes = 8

inline fn column_at(x: F64) -> Size {
  (x / column_width).to_int(0, 1 << 32) else panic("a piece is about the size of a page")
}
