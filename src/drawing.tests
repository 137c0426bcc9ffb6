import random
import vectors { vec3 }
import ./helpers {
  area_of, cone, crumpled_mesh, degenerate_mesh, mesh_of, pattern_of, peeled, random_sphere,
  ridge_with_fan, shared_area,
}
import ./mesh { Mesh }
import ./pattern { Paper }
import ./printed { box_of, expect_mirrored_inside, pages_of, solid_black, written }
import ./samples

type Length = Int where 1 <= it <= 100

type Percent = Int where 0 <= it <= 100

test "a face's numbers are inside it, each beside its part of an edge, and clear of each other" (
  base: Length,
  lean: i8,
  height: Length,
  number: u16,
  cuts: [List<Percent>; 3],
) {
  face: List<Spot> = [vec2(0, 0), vec2(F64(base), 0), vec2(F64(lean), F64(height))]
  printed_side = each(Side.all)
  triangle = face.map(spot => if printed_side == :inside { vec2(-spot.x, spot.y) } else { spot })
  counterclockwise = if printed_side == :inside { triangle.reversed() } else { copy triangle }
  var boxes = List<List<Spot>>()
  for side, percents in cuts {
    ends = Set.of(percents.first_items(3) + [0, 100]).keys().sorted().map(n => F64(n) / 100.0)
    (corner, edge) = (triangle[side], triangle[(side + 1) % 3] - triangle[side])
    for at in 1..ends.size {
      span = Span { edge: u32(side), from: ends[at - 1], to: ends[at] }
      label = edge_label(triangle, incircle(triangle), printed_side, span, number)
      box = box_of(label.start, label.across, number)
      expect shared_area(box, counterclockwise).is_near(area_of(box), 1e-9) and area_of(box) > 0.0
      expect box.all(spot => span.from < (spot - corner).dot(edge) / edge.dot(edge) < span.to)
      expect boxes.all(other => shared_area(box, other) < 1e-9)
      boxes.push(box)
    }
  }
}

fn has_tab(pattern: Pattern, number: u32?) -> Bool {
  pattern.seams.any(seam => seam.join is :cut(other, some(_)) and other == number)
}

test "a cube's pattern has each face, tab, number and fold once" {
  cube = pattern.make(peeled(samples.make(:cube, 1)), :a4, 30)
  file = written(cube)
  pairs = cube.seams.count(seam => seam.join is :cut(_, _)) / 2
  tabs = cube.seams.count(seam => seam.join is :cut(_, some(_)))
  expect file.count("1 0.9 0.74 rg") == 12
  expect file.count("0.88 0.88 0.88 rg") == tabs

  // A cube's 12 edges are mountains, and its 6 diagonals are level. Those that are cut have a fold
  // only where there's a tab. The key has one mountain and one valley.
  taped = cube.seams.filter(seam => seam.join is :cut(number, _) and not has_tab(cube, number))
  expect file.count("0.6 0.25 0 RG")
    == 12 - taped.count(seam => seam.crease.bend == :mountain) / 2 + 1
  expect file.count("0.9 0.78 0.6 RG") == 6 - taped.count(seam => seam.crease.bend == :level) / 2
  expect file.count("0.1 0.3 0.75 RG") == 1
  for number in 1..=pairs {
    expect file.lines().count(line => line.starts_with("0 0 0 rg") and line.contains("({number})"))
      == 2
  }

  expect file.contains("(Page 1 of 1, 30 mm model)")
    and List.filled_by(cube.net.pieces.size, piece => count_illegible(cube, piece)).sum() == 0
}

type Small = Int where 0 <= it <= 20

test "faces with no area are drawn, and every coordinate is finite" (seed: Int, size: Small) {
  made = pattern_of(degenerate_mesh(seed, size), :a4, none) else return
  file = written(made)
  expect file.count("1 0.9 0.74 rg") == 4 + 2 * size
  expect file.words().all(word => word.bytes.to_inf_or_nan() is none)
}

// Checks that the numbers are each printed twice, and returns how many sides of seams have none.
fn count_unnumbered(mesh: Mesh, size: Int) -> Int {
  made = pattern_of(mesh, :a3, size) else return 0
  numbers = written(made)
    .lines()
    .filter(line => line.starts_with("0 0 0 rg"))
    .filter_map(line => line.cut('(').1?.trim_suffix(") Tj ET").to_int())
  expect numbers.sorted() == List.filled_by(numbers.size.round_up(2), index => index / 2 + 1)

  unnumbered = made.seams.count(seam => seam.join is :cut(_, _)) - numbers.size
  expect unnumbered == made.seams.count(seam => seam.join is :cut(none, _))
  unnumbered
}

test "every number is printed twice, however thin the faces are" (seed: Int, size: Small) {
  var mesh = degenerate_mesh(seed, size), rng = random.new(seed)
  expect count_unnumbered(mesh, 100) == 0

  reach = F64(0.3).powi(5 + rng.below(7))
  for edit point in mesh.points { point += vec3(rng.float(), rng.float(), rng.float()) * reach }
  _ = count_unnumbered(mesh, 100)
}

test "every number is printed twice on a mesh that's squeezed, down to the smallest float" {
  share = F64(0.1).powi(each(0..=324))
  var mesh = degenerate_mesh(1, 12)
  for edit point in mesh.points { point = vec3(point.x * share, point.y * share, point.z) }
  _ = count_unnumbered(mesh, 100)
}

fn illegible_in(mesh: Mesh, size: Int) -> Int {
  made = pattern.make(peeled(mesh), :a3, size)
  List.filled_by(made.net.pieces.size, piece => count_illegible(made, piece)).sum()
}

test "in a crowd of slivers, a seam has a number on both sides or on neither, and is warned of" {
  expect count_unnumbered(cone(200, 0.03), 50) == 0 and illegible_in(cone(200, 0.03), 50) > 0

  crowd = ridge_with_fan(1000, 0.0)
  expect 0 < count_unnumbered(crowd, 50) == illegible_in(crowd, 50)
  expect illegible_in(ridge_with_fan(999, 0.0), 50) == 0
}

test "a pattern has a line to cut, and a mesh with a face that can be seen has a pattern" (
  seed: Int,
  size: Small,
) {
  var mesh = mesh_of(random_sphere(seed, size))
  (width, thickness) = (each(1.0, 1e-2, 1e-3, 1e-4, 0.0), each(1e-4, 0.0))
  for edit point in mesh.points { point = vec3(point.x, point.y * width, point.z * thickness) }
  made = pattern_of(mesh, :a4, 100) else return
  expect pages_of(written(made)).any(((marks, _)) => marks.any(mark => mark.style == solid_black))
}

test "with the print inside, a page is mirrored and its folds swapped, and its foot says so" (
  seed: Int,
  size: Small,
  paper: Paper,
  is_degenerate: Bool,
) {
  mesh = crumpled_mesh(seed, size, is_degenerate)
  expect_mirrored_inside(pattern_of(mesh, paper, none) else return)
}

test "with the print inside, pages with slivers and crowds are mirrored" {
  mesh = each(ridge_with_fan(4, 0.04), ridge_with_fan(1000, 0.0), cone(200, 0.03))
  expect_mirrored_inside(pattern.make(peeled(mesh), :a4, 50))
}

test "with the print inside, pages are mirrored even if there are more than are drawn at once" {
  pear = pattern.make(peeled(samples.make(:pear, 3)), :letter, 400)
  expect pear.page_count > pages_at_once
  expect_mirrored_inside(pear)
}
