import vectors { vec3 }
import ./helpers { area_of, degenerate_mesh, mesh_of, peeled, random_sphere, shared_area }
import ./mesh { Mesh, next }
import ./samples

const page: Spot = vec2(180, 260)
type Small = Int where 0 <= it <= 60

// Unfolds the mesh at `scale` millimeters to its unit, and checks every rule about a net.
fn checked_net(mesh: Mesh, scale: F64, room: Spot = page) -> Net {
  peel = peeled(mesh)
  corners = peel.surface.mesh.corners
  points = peel.surface.mesh.points.map(point => point * scale)
  net = unfold(peel, points, room)

  expect net.pieces.flat_map(faces => copy faces).sorted()
    == List.filled_by(mesh.face_count(), face => u32(face))
  for edge, from in corners {
    end = next(u32(edge))
    true_length = (points[corners[end]] - points[from]).length()
    expect (net.spots[end] - net.spots[edge]).length().is_near(true_length, 1e-9)
  }

  for faces in net.pieces {
    expect fits_along_page(faces.flat_map(face => copy net.triangle(face)), room)
    for index, face in faces {
      expect area_of(net.triangle(face)) > -1e-9
      for earlier in faces[..index] {
        expect shared_area(net.triangle(face), net.triangle(earlier)) < hair * room.length()
      }

      // Each face after a piece's first shares a whole edge with one before it.
      twin = peel.surface.twins[3 * face]
      expect index == 0
        or (faces[..index].has(twin / 3)
          and net.spots[twin] == net.spots[3 * face + 1]
          and net.spots[next(twin)] == net.spots[3 * face])
    }
  }

  net
}

fn fits_along_page(spots: [Spot], room: Spot) -> Bool {
  widths = List.filled_by(flat.turn_count, turn => {
    (left, right) = flat.shadow(spots.map(spot => flat.turned(spot, turn)), vec2(1, 0))
    right - left
  })

  widths.any(width => width <= room.x + 1e-9) and widths.all(width => width <= room.y + 1e-9)
}

test "each sample unfolds" {
  shape = each(samples.Shape.all)
  if shape != :torus { _ = checked_net(samples.make(shape, each(1, 3)), 50.0) }
}

test "a crumpled mesh unfolds" (seed: Int, size: Small) {
  _ = checked_net(mesh_of(random_sphere(seed, size)), 90.0)
}

test "a mesh unfolds even if its faces have no area, or its edges no length" (
  seed: Int,
  size: Small,
) {
  _ = checked_net(degenerate_mesh(seed, size), 90.0)
}

test "a face beside an edge that's too short to square has its true lengths" {
  var mesh = mesh_of([[0, 1, 3], [0, 2, 1], [1, 2, 3], [2, 0, 3]])
  mesh.points = [vec3(0, 0, 0), vec3(2e-164, 0, 0), vec3(0, 1, 0), vec3(0, 0, 1)]
  _ = checked_net(mesh, 100.0)
}

test "a mesh unfolds however thin it's squeezed, down to the smallest float" {
  share = F64(0.1).powi(each(0..=324))
  for seed in 0..4 {
    var mesh = degenerate_mesh(seed, 12)
    for edit point in mesh.points { point = vec3(point.x * share, point.y * share, point.z) }
    _ = checked_net(mesh, 90.0)
  }
}

// Lays each piece's first face beside the face that the spiral came from, to see why it isn't
// there.
fn expect_needed_breaks(mesh: Mesh, scale: F64, room: Spot) {
  peel = peeled(mesh)
  points = peel.surface.mesh.points.map(point => point * scale)
  solid = Solid { surface: peel.surface, points }
  net = checked_net(mesh, scale, room)
  for faces in net.pieces[1..] {
    edge = peel.surface.twins[3 * faces[0]]
    (left, right) = (net.spots[next(edge)], net.spots[edge])
    triangle = [left, right, tip_beyond(left, right, solid.corners_of(faces[0]))]
    piece = net.pieces.first_where(other => other.has(edge / 3)) else panic("it's in some piece")
    expect piece.any(face => shared_area(net.triangle(face), triangle) > 1e-9)
      or not fits_along_page(piece.flat_map(face => copy net.triangle(face)) + triangle, room)
  }
}

test "a new piece is started only for an overlap or the page's edge" (seed: Int, size: Small) {
  expect_needed_breaks(mesh_of(random_sphere(seed, size)), 90.0, page)
}

test "a sample starts a new piece only where it has to, even on endless paper" {
  shape = each(samples.Shape.all)
  room: Spot = each(page, vec2(1e4, 1e4))
  if shape != :torus {
    expect_needed_breaks(samples.make(shape, each(1, 3)), 50.0, room)
  }
}

test "a face that's larger than the page is refused" {
  expect checked_net(samples.make(:tetrahedron, 1), 70.0).pieces.size == 4
  expect checked_net(samples.make(:tetrahedron, 1), 75.0) fails FaceTooLarge {}
}
