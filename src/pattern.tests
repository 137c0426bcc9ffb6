import vectors { vec3 }
import ./helpers { crumpled_mesh, pattern_of, peeled, polygons_of, shared_area }
import ./mesh { Mesh }
import ./plain_pages { PlainPages }
import ./samples

type Small = Int where 0 <= it <= 20

fn expect_printable(pattern: Pattern) {
  var polygons_on_page = List.filled(pattern.page_count, List<List<Spot>>())
  for piece, placement in pattern.placements {
    edit earlier = polygons_on_page[placement.page]
    for polygon in polygons_of(
      pattern.net.pieces[piece],
      pattern.net,
      pattern.stretches,
      pattern.seams,
    ) {
      placed = polygon.map(spot => placement.apply(spot))
      for spot in placed {
        expect margin - flat.hair < spot.x < pattern.paper.width - margin + flat.hair
        expect margin + footer_height - flat.hair
          < spot.y
          < pattern.paper.height - margin + flat.hair
      }

      expect earlier.all(other => shared_area(placed, other) < 0.2)
      earlier.push(placed)
    }
  }

  expect polygons_on_page.all(polygons => not polygons.is_empty())
}

test "nothing overlaps or leaves the page" (
  seed: Int,
  size: Small,
  paper: Paper,
  is_degenerate: Bool,
) {
  mesh = crumpled_mesh(seed, size, is_degenerate)
  expect_printable(pattern_of(mesh, paper, none) else return)
}

test "no sample overlaps itself or leaves the page, from tiny to as large as will fit" {
  shape = each(samples.Shape.all)
  if shape == :torus { return }
  peel = peeled(samples.make(shape, 2))
  for size in [1, 60] { expect_printable(make(peel, :letter, size)) }

  _ = make(peel, :a4, Int.max_value()) catch refusal {
    :too_large(size_that_fits) = refusal else panic("the sample has a size")
    expect_printable(make(peel, :a4, size_that_fits))
    return
  }

  expect false
}

test "a mesh that's all at one place is refused" {
  mesh = Mesh { ..samples.make(:tetrahedron, 1), points: List.filled(4, vec3(1, 2, 3)) }
  expect make(peeled(mesh), :a4, none) fails :no_size
}

test "strips lie side by side, so they don't take a page each" {
  made = make(peeled(samples.make(:sphere, 8)), :a4, none)
  expect made.net.pieces.size >= 3 * made.page_count
}

fn expect_plain_placements(made: Pattern) {
  corner: Spot = vec2(margin, margin + footer_height)
  var plain = PlainPages.new(vec2(made.paper.width - margin, made.paper.height - margin) - corner)
  for piece, faces in made.net.pieces {
    placement = plain.add(polygons_of(faces, made.net, made.stretches, made.seams))
    expect made.placements[piece] == Placement { ..placement, offset: placement.offset + corner }
  }
}

test "each sample's pieces land where the plain version puts them" {
  shape = each(samples.Shape.all)
  if shape == :torus { return }
  (paper, detail) = each((Paper.a4, 3), (Paper.a3, 1))
  expect_plain_placements(make(peeled(samples.make(shape, detail)), paper, none))
}

test "a crumpled mesh's pieces land where the plain version puts them" (
  seed: Int,
  size: Small,
  paper: Paper,
  is_degenerate: Bool,
) {
  mesh = crumpled_mesh(seed, size, is_degenerate)
  expect_plain_placements(pattern_of(mesh, paper, none) else return)
}
