import ./helpers { area_of, shared_area }

const area: Spot = vec2(190, 269)

fn rectangle(size: Spot) -> List<Spot> { [vec2(0, 0), vec2(size.x, 0), size, vec2(0, size.y)] }

type Length = Int where 1 <= it <= 120

// Two triangles that meet at a corner, so that the piece has a hollow for others to fall into.
fn boomerang(a: Length, b: Length, c: Length) -> List<List<Spot>> {
  [
    [vec2(0, 0), vec2(F64(a), F64(c)), vec2(F64(a) / 2.0, F64(c))],
    [vec2(0, 0), vec2(F64(-b) / 4.0, F64(c)), vec2(F64(-b) / 2.0, F64(c))],
  ]
}

test "pieces stay on their pages, a gap apart" (sizes: List<(Length, Length, Length)>) {
  var pages = Pages.new(area), placed = List<(Size, List<Spot>)>()
  for (a, b, c) in sizes.first_items(25) {
    piece = boomerang(a, b, c)
    placement = pages.add(piece)
    expect placement.page < pages.count()
    polygons = piece.map(polygon => polygon.map(spot => placement.apply(spot)))
    for index, polygon in polygons {
      expect area_of(polygon).is_near(area_of(piece[index]), 1e-6)
      expect polygon.all(spot => -1e-9 < spot.x < area.x + 1e-9 and -1e-9 < spot.y < area.y + 1e-9)
      for (page, other) in placed {
        if page != placement.page { continue }
        for turn in 0..flat.turn_count by 6 {
          nudge = flat.turned(vec2(gap, 0), turn)
          expect shared_area(polygon.map(spot => spot + nudge), other) < 1e-6
        }
      }
    }

    for polygon in polygons { placed.push((placement.page, polygon)) }
  }
}

test "the largest piece fits at any turn, and takes a page of its own" {
  turn = each(0..turn_count)
  piece = [rectangle(largest_piece(area)).map(spot => flat.turned(spot, turn))]
  var pages = Pages.new(area)
  expect pages.add(piece).page == 0 and pages.add(piece).page == 1
}

test "a small piece goes back to a page that has room" {
  var pages = Pages.new(area)
  for _ in 0..2 { _ = pages.add([rectangle(vec2(180, 200))]) }
  expect pages.add([rectangle(vec2(50, 50))]).page == 0
}
