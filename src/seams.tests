import vectors { vec2, vec3 }
import ./creases { Bend, creases_of }
import ./helpers {
  area_of, cut_each_way, degenerate_mesh, mesh_of, peeled, polygons_of, random_sphere,
  ridge_with_fan, shared_area,
}
import ./mesh { Mesh }
import ./samples
import ./solid { Solid }

type Small = Int where 0 <= it <= 60

// Checks every rule about seams, and returns them.
fn checked_seams(mesh: Mesh, scale: F64) -> List<Seam> {
  peel = peeled(mesh)
  points = peel.surface.mesh.points.map(point => point * scale)
  net = strips.unfold(peel, points, vec2(180, 260))
  solid = Solid { surface: peel.surface, points }
  stretches = Stretches.of(solid)
  seams = plan(stretches, creases_of(solid, stretches.all), net)

  var numbers = List<Int>()
  for index, stretch in stretches.all {
    (span, mate) = (stretch.span, stretches.all[stretch.mate].span)
    line = net.line_of(span)
    match (seams[index].join, seams[stretch.mate].join) {
      (:fold, :fold) => {
        expect net.pieces.any(faces => faces.has(span.edge / 3) and faces.has(mate.edge / 3))
        expect (line.from - net.line_of(mate).to).length() <= stretch.gap + hair
      }
      (:cut(some(number), tab), :cut(some(mate_number), mate_tab)) => {
        expect number == mate_number and (tab is none or mate_tab is none)
        if tab is some(shape) {
          spots = tab_at(net, stretch, shape)
          expect (spots[0] - line.from).length() <= 1.001 * stretch.gap
          expect (spots[3] - line.to).length() <= 1.001 * stretch.gap
          expect area_of(spots) > 1.0
        }

        numbers.push(number)
      }
      (:cut(none, none), :cut(none, none)) => expect (line.to - line.from).length() < 0.05
      else => expect false
    }
  }

  expect numbers.sorted() == List.filled_by(numbers.size, index => index / 2 + 1)
  for faces in net.pieces {
    polygons = polygons_of(faces, net, stretches, seams)
    for index in faces.size..polygons.size {
      for other in polygons[..index] { expect shared_area(polygons[index], other) < 0.1 }
    }
  }

  seams
}

fn count_bends(seams: [Seam]) -> List<Int> {
  Bend.all.map(bend => seams.count(seam => seam.crease.bend == bend) / 2)
}

test "matching edges share a number that no others have, and tabs overlap nothing" (
  seed: Int,
  size: Small,
) {
  _ = checked_seams(mesh_of(random_sphere(seed, size)), 90.0)
  _ = checked_seams(degenerate_mesh(seed, size), 90.0)
}

test "a tetrahedron has three folds and three tabs" {
  seams = checked_seams(samples.make(:tetrahedron, 1), 20.0)
  expect seams.count(seam => seam.join is :fold) == 2 * 3
  expect seams.count(seam => seam.join is :cut(_, some(_))) == 3
}

test "each seam still has a tab if slivers are left on both of its sides" {
  seams = checked_seams(each(cut_each_way(ridge_with_fan(4, 0.04))), 1.0)
  expect 2 * seams.count(seam => seam.join is :cut(_, some(_)))
    == seams.count(seam => seam.join is :cut(some(_), _))
}

test "ridges are mountains, hollows are valleys, and a square's diagonal is level" {
  expect count_bends(checked_seams(samples.make(:cube, 1), 50.0)) == [12, 0, 6]
  expect count_bends(checked_seams(samples.make(:star, 1), 30.0)) == [60, 30, 0]
}

test "a strip that meets itself around a flat vertex isn't cut there" {
  seams = checked_seams(samples.make(:cube, 4), 30.0)
  hinges = 12 * 16 - 1
  expect seams.count(seam => seam.join is :fold) > 2 * hinges
}

test "most seams of a round shape get a tab" {
  seams = checked_seams(samples.make(:pear, 4), 70.0)
  pairs = seams.count(seam => seam.join is :cut(_, _)) / 2
  expect seams.count(seam => seam.join is :cut(_, some(_))) > pairs * 9 / 10
}

test "a triangle that's printed on both sides is folded with the print outside" {
  var mesh = mesh_of([[0, 1, 2], [0, 2, 1]])
  mesh.points = [vec3(0, 0, 0), vec3(1, 2, 3), vec3(3, 1, 1)]
  expect count_bends(checked_seams(mesh, 40.0 / 3.0)) == [3, 0, 0]
}
