import ./helpers { area_of, shared_area }
import ./plain_pages { PlainPages }

const area: Spot = vec2(190, 269)

fn rectangle(size: Spot) -> List<Spot> { [vec2(0, 0), vec2(size.x, 0), size, vec2(0, size.y)] }

fn Pages.add_polygons(edit self, polygons: [List<Spot>]) -> Placement {
  var edges = List<Edge>()
  for polygon in polygons { flat.add_edges(polygon, edit edges) }
  @add(Shape.of(edges, edges, area))
}

type Length = Int where 1 <= it <= 120

// Two triangles that meet at a corner, so that the piece has a hollow for others to fall into.
fn boomerang(a: Length, b: Length, c: Length) -> List<List<Spot>> {
  [
    [vec2(0, 0), vec2(F64(a), F64(c)), vec2(F64(a) / 2.0, F64(c))],
    [vec2(0, 0), vec2(F64(-b) / 4.0, F64(c)), vec2(F64(-b) / 2.0, F64(c))],
  ]
}

test "pieces stay on their pages, a gap apart" (sizes: List<(Length, Length, Length)>) {
  var pages = Pages.new(area), placed = List<(Size, List<Spot>)>()
  for (a, b, c) in sizes.first_items(25) {
    piece = boomerang(a, b, c)
    placement = pages.add_polygons(piece)
    expect placement.page < pages.count()
    polygons = piece.map(polygon => polygon.map(spot => placement.apply(spot)))
    for index, polygon in polygons {
      expect area_of(polygon).is_near(area_of(piece[index]), 1e-6)
      expect polygon.all(spot => -1e-9 < spot.x < area.x + 1e-9 and -1e-9 < spot.y < area.y + 1e-9)
      for (page, other) in placed {
        if page != placement.page { continue }
        for turn in 0..flat.turn_count by 6 {
          nudge = flat.turned(vec2(gap, 0), turn)
          expect shared_area(polygon.map(spot => spot + nudge), other) < 1e-6
        }
      }
    }

    for polygon in polygons { placed.push((placement.page, polygon)) }
  }
}

test "the largest piece fits at any turn, and takes a page of its own" {
  turn = each(0..turn_count)
  piece = [rectangle(largest_piece(area)).map(spot => flat.turned(spot, turn))]
  var pages = Pages.new(area)
  expect pages.add_polygons(piece).page == 0 and pages.add_polygons(piece).page == 1
}

test "a small piece goes back to a page that has room" {
  var pages = Pages.new(area)
  for _ in 0..2 { _ = pages.add_polygons([rectangle(vec2(180, 200))]) }
  expect pages.add_polygons([rectangle(vec2(50, 50))]).page == 0
}

type Side = Int where 0 <= it <= 40

// Whole sizes make many ties, and put corners just on the sides of columns.
test "pieces land where the plain version puts them, however little outline they have" (
  sizes: List<(Side, Side, Length?, u8)>,
) {
  small: Spot = vec2(90, 110)
  var pages = Pages.new(small), plain = PlainPages.new(small)
  for (a, b, c, kept) in sizes.first_items(12) {
    piece = if c is some(height) {
      boomerang(a + 1, b + 1, height / 2 + 1)
    } else {
      [rectangle(vec2(F64(2 * a), F64(b)))].list()
    }

    var edges = List<Edge>()
    for polygon in piece { flat.add_edges(polygon, edit edges) }
    expect pages.add(Shape.of(edges, edges.first_items(kept % 16), small)) == plain.add(piece)
  }
}
