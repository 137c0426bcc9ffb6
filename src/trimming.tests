// These tests read each tab back from the PDF, and lay it behind the finished model.
import math
import random
import vectors { vec3 }
import ./helpers {
  area_of, cut_each_way, is_sliver_at, mesh_of, pattern_of, peeled, random_sphere, ridge_with_fan,
  shared_area, thin_hull,
}
import ./mesh { Mesh, Point, next, previous }
import ./printed { expect_mirrored_inside, pages_of, written }
import ./samples
import ./scale { Proportions }
import ./slivers { Span }
import ./surface { Surface }

type Small = Int where 0 <= it <= 20

// A tab as it's printed, and as it was planned before any trimming. In both, x is the distance
// along the stretch that it's glued to, and y is how far it reaches. They start at the end of that
// stretch.
data DrawnTab { mate: Span, rim: List<Spot>, full: List<Spot> }

fn from_base(tab: [Spot]) -> List<Spot> {
  (start, along) = (tab[tab.size - 1], (tab[0] - tab[tab.size - 1]).normalize_or_zero())
  tab.map(spot => vec2(along.dot(spot - start), along.cross(spot - start)))
}

// Also checks that every planned tab is there.
fn drawn_tabs(made: Pattern) -> List<DrawnTab> {
  var tabs = List<DrawnTab>()
  for page, (marks, _) in pages_of(written(made)) {
    var drawn = marks.filter(mark => mark.style == "0.88 0.88 0.88").reversed()
    for piece, faces in made.net.pieces {
      if made.placements[piece].page != page { continue }
      for face in faces {
        for at in made.stretches.around(face) {
          :cut(_, some(shape)) = made.seams[at].join else continue
          (stretch, mark) = (made.stretches.all[at], drawn.pop() else panic("a tab is missing"))
          (mate, full) = (made.stretches.all[stretch.mate], tab_at(made.net, stretch, shape))
          tabs.push(DrawnTab { mate: mate.span, rim: from_base(mark.spots), full: from_base(full) })
        }
      }
    }

    expect drawn.is_empty()
  }

  tabs
}

test "a fin's tabs are just the parts that fit on its faces" {
  var fin = mesh_of([[0, 1, 2], [0, 2, 1]])
  fin.points = [vec3(0, 0, 0), vec3(100, 0, 0), vec3(50, 4, 0)]
  made = pattern.make(peeled(fin), :a4, 100)
  tabs = drawn_tabs(made)
  expect tabs.size == 2
  for tab in tabs {
    (corners, edge) = (made.net.triangle(tab.mate.edge / 3), Int(tab.mate.edge))
    face = from_base([corners[(edge + 1) % 3], corners[(edge + 2) % 3], corners[edge % 3]])
    expect area_of(tab.rim).is_near(shared_area(tab.full, face), 0.1)
    expect area_of(tab.rim).is_near(shared_area(tab.rim, face), 0.1)
  }
}

test "a plate's tabs are as deep as its thin sides, if that's where they're glued" {
  var plate = samples.make(:cube, 1)
  for edit point in plate.points { point = point.times(vec3(100, 60, 2)) }
  made = pattern.make(peeled(plate), :a4, 100)
  tabs = drawn_tabs(made)
  expect tabs.size >= 5
  for tab in tabs {
    is_on_side = area_of(made.net.triangle(tab.mate.edge / 3)) < 101.0
    depth = tab.rim.map(spot => spot.y).max() else panic("it has corners")

    // On a side's diagonal, the tab's own slope takes off a little more.
    if is_on_side { expect 1.9 < depth < 2.002 } else { expect depth > 3.0 }
  }
}

// Its points are in millimeters.
fn finished_model(mesh: Mesh, made: Pattern) -> Surface {
  peel = if made.was_inside_out { peeled(mesh).turned() } else { peeled(mesh) }
  proportions = Proportions.of(peel.surface.mesh) else panic("it has a pattern")
  Surface.of(Mesh { ..peel.surface.mesh, points: proportions.at(made.size) })
}

// An edge in space, with the directions along it and into its face.
data Axes { start: Point, along: Point, inward: Point, length: F64 }

fn axes_of(model: Surface, edge: u32) -> Axes {
  (points, corners) = (model.mesh.points, model.mesh.corners)
  (a, b, c) = (points[corners[edge]], points[corners[next(edge)]], points[corners[previous(edge)]])
  along = (b - a).normalize_or_zero()
  inward = along.cross(c - a).cross(along).normalize_or_zero()
  Axes { start: a, along, inward, length: (b - a).length() }
}

// How far an ant gets, up to 6 mm, if it walks straight on from `x` along an edge, and stops at a
// fin's edge or a ridge of over 80 degrees. It works in space, and knows nothing of slivers.
fn room_behind(model: Surface, first: u32, x: F64) -> F64 {
  var edge = first, walked = 0.0
  var place = axes_of(model, edge).start + axes_of(model, edge).along * x
  var way = axes_of(model, edge).inward
  while walked < 6.0 {
    exits = [next(edge), previous(edge)].filter_map(exit => {
      Axes { start, inward, .. } = axes_of(model, exit)
      if way.dot(inward) < 0.0 {
        ((start - place).dot(inward) / way.dot(inward), exit)
      } else {
        none
      }
    })

    (distance, exit) = exits.min_by(each => each.0) else panic("a face has a way out")
    (walked, place, edge) = (walked + distance, place + way * distance, model.twins[exit])
    (here, beyond) = (axes_of(model, exit), axes_of(model, edge))
    drop = beyond.inward.dot(here.inward.cross(here.along))
    bend = drop.atan2(-beyond.inward.dot(here.inward))
    if bend.to_degrees() > 80.0 or bend < 0.001 - math.pi { break }
    way = here.along * way.dot(here.along) - beyond.inward * way.dot(here.inward)
  }

  walked
}

fn depth_at(rim: [Spot], x: F64) -> F64 {
  at = rim.find_where(spot => spot.x < x) else panic("x is along the base")
  rim[at].mix(rim[at - 1], (x - rim[at].x) / (rim[at - 1].x - rim[at].x)).y
}

// Each tab reaches as far as it was planned to, or as far as there's room, whichever is less.
// Slivers have tests of their own.
fn expect_tabs_just_fit(mesh: Mesh, size: Int) {
  made = pattern.make(peeled(mesh), :a3, size)
  model = finished_model(mesh, made)
  for face in 0..model.mesh.face_count() {
    if is_sliver_at(model.mesh, face) { return }
  }

  for tab in drawn_tabs(made) {
    for step in 0..20 {
      x = tab.full[0].x * (F64(step) + 0.4142) / 20.0

      // The PDF is rounded, and a step in a tab's rim leans by a little.
      wanted = [x - 0.002, x + 0.002].map(near => {
        min(depth_at(tab.full, near), room_behind(model, tab.mate.edge, near))
      })

      expect wanted.any(depth => depth_at(tab.rim, x) < depth + 0.003)
      if tab.rim.all(spot => (spot.x - x).abs() > 0.05) {
        expect wanted.any(depth => depth_at(tab.rim, x) > depth - 0.003)
      }
    }
  }
}

test "a tab stops at a sharp ridge, and nowhere else" (seed: Int, size: Small) {
  var rng = random.new(seed)
  var mesh =
    each(mesh_of(random_sphere(seed, size)), samples.make(:sphere, 2), samples.make(:cube, 2))

  // A long face has a tab that reaches over several others.
  stretch = vec3(1.0, F64(0.05).pow(rng.float()), F64(0.02).pow(rng.float()))
  shake = 0.4 * rng.float()
  for edit point in mesh.points {
    point = (point + vec3(rng.float(), rng.float(), rng.float()) * shake).times(stretch)
  }

  expect_tabs_just_fit(mesh, 120)
}

// A prism on an outline that goes counterclockwise, and that can all be seen from its first corner.
fn prism(outline: [Spot], height: F64) -> Mesh {
  var mesh = Mesh {}
  count = outline.size
  for z in [height, 0.0] {
    mesh.points.extend(outline.map(spot => vec3(spot.x, spot.y, z)))
  }

  for a in 0..count {
    b = (a + 1) % count
    mesh.add_face(a, a + count, b + count)
    mesh.add_face(a, b + count, b)
    if a == 0 or b == 0 { continue }
    mesh.add_face(0, a, b)
    mesh.add_face(count, b + count, a + count)
  }

  mesh
}

fn notched_prism() -> Mesh {
  prism([vec2(50, 0), vec2(100, 0), vec2(100, 30), vec2(50, 1), vec2(0, 30), vec2(0, 0)], 9.0)
}

test "a tab stops at a ridge of just over 80 degrees but not just under, and goes round a notch" {
  bend = F64(each(79.9, 80.1)).to_radians()
  mesh = each(
    prism(
      [vec2(0, 0), vec2(2, 0), vec2(2.0 + 50.0 * bend.cos(), 50.0 * bend.sin()), vec2(-60, 50)],
      100.0,
    ),
    notched_prism(),
  )

  for cut in cut_each_way(mesh) { expect_tabs_just_fit(cut, 100) }
}

test "a ridge that starts under a tab, and runs straight away from its base, gets a slit" {
  var rib = mesh_of([
    [0, 1, 2],
    [0, 2, 3],
    [1, 4, 2],
    [2, 5, 3],
    [2, 4, 5],
    [3, 5, 4],
    [0, 3, 6],
    [3, 4, 6],
    [4, 1, 6],
    [1, 0, 6],
  ])
  rib.points = [
    vec3(0, 0, 0),
    vec3(100, 0, 0),
    vec3(50, 2, 0),
    vec3(45, 60, 0),
    vec3(55, 60, 0),
    vec3(50, 60, 20),
    vec3(50, 30, -60),
  ]
  var slit_count = 0
  for cut in cut_each_way(rib) {
    made = pattern.make(peeled(cut), :a3, 100)
    for tab in drawn_tabs(made) {
      if tab.full[0].x < 99.0 or area_of(made.net.triangle(tab.mate.edge / 3)) > 101.0 { continue }
      expect tab.rim.any(spot => (spot - vec2(50.0, 2.0)).length() < 0.003)
      expect area_of(tab.rim).is_near(area_of(tab.full), 0.2)
      slit_count += 1
    }
  }

  expect slit_count > 0
}

fn is_whole(tab: DrawnTab) -> Bool {
  tab.rim.size == 4 and [0, 1, 2, 3].all(at => (tab.rim[at] - tab.full[at]).length() < 0.003)
}

test "the pear's tabs are whole, and so are those on a ridge that has a crowd along it" {
  expect drawn_tabs(pattern.make(peeled(samples.make(:pear, 5)), :a4, none))
    .all(tab => is_whole(tab))
  for cut in cut_each_way(ridge_with_fan(4, 0.06)) {
    made = pattern.make(peeled(cut), :a3, 50)
    model = finished_model(cut, made)
    for tab in drawn_tabs(made) {
      Axes { start, along, inward, length } = axes_of(model, tab.mate.edge)

      // These are glued to the fan, or to the face that it lies flat with.
      if [start, start + along * length].all(end => end.y + end.z < 0.1) and inward.z > 0.9 {
        expect area_of(tab.rim) > 0.99 * area_of(tab.full)
      }
    }
  }
}

// Where a tab's corners are, if it lies in the plane of the face that it's glued to.
fn laid_flat(model: Surface, tab: DrawnTab) -> List<Point> {
  Axes { start, along, inward, length } = axes_of(model, tab.mate.edge)
  tab.rim.map(spot => start + along * (tab.mate.from * length + spot.x) + inward * spot.y)
}

test "a ridge that's rounded off by a crowd stops a tab" {
  var outline: List<Spot> = [vec2(-60, 0), vec2(0, 0)]
  for step in 0..=4 {
    angle = math.pi / 8.0 * F64(step)
    outline.push(vec2(0.04 * angle.cos() - 0.04, 1.96 + 0.04 * angle.sin()))
  }

  outline.push(vec2(-60, 2))
  for cut in cut_each_way(prism(outline, 100.0)) {
    made = pattern.make(peeled(cut), :a3, 100)
    model = finished_model(cut, made)
    for tab in drawn_tabs(made) {
      if axes_of(model, tab.mate.edge).inward.y > 0.999 {
        expect laid_flat(model, tab).all(place => place.y < 2.05)
      }
    }
  }
}

// For a convex model that lies flat.
fn is_within_rim(model: Surface, tab: DrawnTab) -> Bool {
  ways = List.filled_by(
    360,
    step => vec3(F64(step).to_radians().cos(), F64(step).to_radians().sin(), 0.0),
  )
  laid_flat(model, tab).all(place => {
    ways.all(way => model.mesh.points.any(point => point.dot(way) > place.dot(way) - 0.05))
  })
}

fn expect_no_tab_beyond_rim(seed: Int) {
  var rng = random.new(seed)
  (width, thickness) = (F64(0.01).pow(rng.float()), 0.0002 * F64(0.01).pow(rng.float()))
  mesh = thin_hull(edit rng, width, thickness)
  made = pattern_of(mesh, :a4, 100) else return
  model = finished_model(mesh, made)

  // A small hull is scaled up, and its rim may then be several gentle ridges, which a tab goes
  // round.
  if model.mesh.points.any(point => point.z > 0.04) { return }

  for tab in drawn_tabs(made) {
    // In a crowd, a rim that's right beside a seam is its fold, so the tab goes straight
    // round.
    folded_back = DrawnTab { ..tab, rim: tab.rim.map(spot => vec2(spot.x, -spot.y)) }
    expect is_within_rim(model, tab)
      or (is_sliver_at(model.mesh, tab.mate.edge / 3) and is_within_rim(model, folded_back))
  }
}

test "no tab shows beyond a flat shape's rim, even if that's made of slivers" (seed: Int) {
  expect_no_tab_beyond_rim(seed)
}

test "no tab gets past a tiny stretch, a needle's tip or a rim that's aslant" {
  expect_no_tab_beyond_rim(each(369367187497, 25769869311, 12337, 2490370, -398223591))
}

test "trimmed tabs are the same with the print inside" {
  made = cut_each_way(notched_prism()).map(cut => pattern.make(peeled(cut), :a4, 100))
  expect made.any(each => drawn_tabs(each).any(tab => tab.rim.size > 4))
  for each in made { expect_mirrored_inside(each) }
}
