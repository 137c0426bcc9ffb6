// Arranging pieces with no thought for speed: every turn is tried at every column.
import vectors { vec2 }
import ./flat { Spot, Turn, turn_count }
import ./pages { Placement }

const column_width = 2.0
const gap = column_width
const open_pages = 6

// Each page has the height that's been used in each of its columns.
pub type PlainPages { width: F64, height: F64, skylines: List<List<F64>> }

pub fn PlainPages.new(area: Spot) -> PlainPages {
  PlainPages { width: area.y, height: area.x, skylines: [] }
}

// Places a piece, which is connected and is made of these polygons.
pub fn PlainPages.add(edit self, polygons: [List<Spot>]) -> Placement {
  profiles = List.filled_by(turn_count, turn => Profile.of(polygons, turn))
  for page in max(@skylines.size - open_pages, 0)..@skylines.size {
    if @drop(profiles, page) is some(placement) { return placement }
  }

  @skylines.push(List.filled(column_at(@width), 0.0))
  @drop(profiles, @skylines.size - 1) else panic("a piece is no larger than largest_piece")
}

data Landing { turn: Turn, column: Size, lift: F64, cost: F64 }

fn PlainPages.drop(edit self, profiles: [Profile], page: Size) -> Placement? {
  edit skyline = @skylines[page]
  best = try best_landing(profiles, skyline, @height)
  profile = profiles[best.turn]
  for index, top in profile.tops {
    column = best.column + index
    for near in max(column - 1, 0)..min(column + 2, skyline.size) {
      skyline[near] = max(skyline[near], best.lift + top + gap)
    }
  }

  // A quarter turn stands the page up again.
  offset = vec2(F64(best.column) * column_width, best.lift) - profile.origin
  turn = (best.turn + turn_count / 4) % turn_count
  Placement { page, turn, offset: vec2(offset.y, @width - offset.x) }
}

// How many square millimeters it's worth wasting to keep a piece's top one millimeter lower.
const height_cost = 100.0

fn best_landing(profiles: [Profile], skyline: [F64], ceiling: F64) -> Landing? {
  var best: Landing? = none
  for turn, profile in profiles {
    width = profile.bottoms.size
    for column in 0..skyline.size - width + 1 {
      var lift = 0.0, used_before = 0.0
      for index, height in skyline[column..column + width] {
        lift = max(lift, height - profile.bottoms[index])
        used_before += height
      }

      if lift + profile.height > ceiling { continue }
      used = (lift * F64(width) + profile.sum_of_tops - used_before) * column_width
      cost = used + height_cost * (lift + profile.height)
      if cost < (best?.cost else F64.infinity()) { best = Landing { turn, column, lift, cost } }
    }
  }

  best
}

// The lowest and highest points of a turned piece in each column. They're measured from `origin`,
// which is the bottom left corner of the box around it.
type Profile { origin: Spot, bottoms: List<F64>, tops: List<F64>, height: F64, sum_of_tops: F64 }

fn Profile.of(polygons: [List<Spot>], turn: Turn) -> Profile {
  turned = polygons.map(polygon => polygon.map(spot => flat.turned(spot, turn)))
  var origin = turned[0][0], far = origin
  for polygon in turned {
    for spot in polygon { (origin, far) = (origin.min(spot), far.max(spot)) }
  }

  size = far - origin
  var bottoms = List.filled(column_at(size.x) + 1, size.y), tops = List.filled(bottoms.size, 0.0)
  for polygon in turned {
    for index, spot in polygon {
      trace_edge(spot - origin, polygon[(index + 1) % polygon.size] - origin, (column, y) => {
        bottoms[column] = min(bottoms[column], y)
        tops[column] = max(tops[column], y)
      })
    }
  }

  Profile { origin, bottoms, tops, height: size.y, sum_of_tops: tops.sum() }
}

// Visits an edge's start, and each place where it passes from one column to the next.
fn trace_edge(from: Spot, to: Spot, visit: fn(Int, F64)) {
  (first, last) = (column_at(from.x), column_at(to.x))
  visit(first, from.y)
  for column in min(first, last)..max(first, last) {
    y = from.mix(to, (F64(column + 1) * column_width - from.x) / (to.x - from.x)).y
    visit(column, y)
    visit(column + 1, y)
  }
}

fn column_at(x: F64) -> Size {
  (x / column_width).floor().to_int(0, 1 << 32) else panic("a piece is about the size of a page")
}
