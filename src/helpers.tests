// Meshes for the tests of several modules.
import math { tau }
import random
import vectors { Vec2, vec3 }
import ./mesh { Mesh, Point, next }
import ./model { Model }
import ./pattern { Paper, Pattern }
import ./peel { Peel }
import ./scale { Proportions }
import ./seams { Seam }
import ./slivers { Span }
import ./stretches { Stretches }
import ./strips { Net }
import ./surface { Surface }
import ./tabs { tab_at }

pub type Face = [Int; 3]

pub const tetrahedron: List<Face> = [[0, 1, 2], [0, 3, 1], [1, 3, 2], [2, 3, 0]]

// Puts each vertex at a place of its own, in no particular shape.
pub fn mesh_of(faces: [Face]) -> Mesh {
  var mesh = Mesh {}, rng = random.new(faces.size)
  for face in faces { mesh.add_face(face[0], face[1], face[2]) }
  for _ in 0..=Int(mesh.corners.max() else 0) {
    mesh.points.push(vec3(rng.float(), rng.float(), rng.float()))
  }

  mesh
}

// Grows a tetrahedron by splitting faces and flipping edges, which can reach every triangulation of
// a sphere. Then it shuffles the faces, their first corners and the vertex numbers.
pub fn random_sphere(seed: Int, extra_vertices: Int) -> List<Face> {
  var rng = random.new(seed), faces = copy tetrahedron
  for vertex in 4..4 + extra_vertices {
    [a, b, c] = faces.swap_remove(rng.below(faces.size))
    faces.extend([[a, b, vertex], [b, c, vertex], [c, a, vertex]])
    for _ in 0..rng.below(5) { flip_edge(edit faces, rng.below(faces.size), rng.below(3)) }
  }

  var names = List.filled_by(4 + extra_vertices, vertex => vertex)
  rng.shuffle(edit names)
  rng.shuffle(edit faces)
  faces.map(face => turned([names[face[0]], names[face[1]], names[face[2]]], rng.below(3)))
}

pub fn turned(face: Face, first: Int) -> Face {
  [face[first], face[(first + 1) % 3], face[(first + 2) % 3]]
}

// Swaps the diagonal of two neighboring faces, unless the other diagonal is an edge already.
fn flip_edge(edit faces: List<Face>, index: Int, side: Int) {
  [a, b, c] = turned(faces[index], side)
  other = faces.find_where(face => face.has(a) and face.has(b) and not face.has(c))
    else panic("every edge has two faces")
  d = faces[other].sum() - a - b
  if faces.any(face => face.has(c) and face.has(d)) { return }
  faces[index] = [c, a, d]
  faces[other] = [d, b, c]
}

// A mesh's triangles by position, in a form that ignores the order of the faces, which corner comes
// first and how the vertices are numbered, but not which way a face faces.
pub fn triangles_of(mesh: Mesh) -> List<List<u64>> {
  var triangles = List<List<u64>>()
  for face in mesh.corners.chunks(3) {
    turns = List.filled_by(3, first => {
      var numbers = List<u64>()
      for corner in first..first + 3 {
        point = mesh.points[face[corner % 3]]
        numbers.extend([point.x, point.y, point.z].map(x => (x + 0.0).bits()))
      }

      numbers
    })

    triangles.push(turns.sorted()[0])
  }

  triangles.sorted()
}

// The area that two convex, counterclockwise polygons share. It clips one by the other, so it has
// nothing in common with the program's own test for overlap.
pub fn shared_area(a: [Vec2<F64>], b: [Vec2<F64>]) -> F64 {
  var inside = copy a
  for index, from in b {
    along = b[(index + 1) % b.size] - from
    var kept = List<Vec2<F64>>()
    for at, p in inside {
      q = inside[(at + 1) % inside.size]
      (p_side, q_side) = (along.cross(p - from), along.cross(q - from))
      if p_side >= 0.0 { kept.push(p) }
      if (p_side < 0.0) != (q_side < 0.0) { kept.push(p.mix(q, p_side / (p_side - q_side))) }
    }

    inside = kept
  }

  min(area_of(inside), area_of(b))
}

// This is negative if the polygon goes clockwise.
pub fn area_of(polygon: [Vec2<F64>]) -> F64 {
  var total = 0.0
  for at, spot in polygon { total += spot.cross(polygon[(at + 1) % polygon.size]) / 2.0 }
  total
}

pub fn peeled(mesh: Mesh) -> Peel { peel.decode(peel.encode(Surface.of(mesh))) }

pub fn point_on(mesh: Mesh, span: Span, share: F64) -> Point {
  (from, to) = (mesh.points[mesh.corners[span.edge]], mesh.points[mesh.corners[next(span.edge)]])
  from.mix(to, span.at(share))
}

// The mesh's points are taken to be in millimeters.
pub fn is_sliver_at(mesh: Mesh, face: Int) -> Bool {
  corners = mesh.corners.chunk(face, 3).map(vertex => mesh.points[vertex])
  slivers.is_sliver(corners[0], corners[1], corners[2])
}

// Gives each face a turn at being the first, which decides which edges are cut.
pub fn cut_each_way(mesh: Mesh) -> List<Mesh> {
  List.filled_by(mesh.face_count(), first => {
    var cut = copy mesh
    for corner in 0..3 { cut.corners.swap(corner, 3 * first + corner) }
    cut
  })
}

// Returns none if there's nothing to cut, and checks that the mesh then has only slivers.
pub fn pattern_of(mesh: Mesh, paper: Paper, size: Int?) -> Pattern? {
  pattern.make(peeled(mesh), paper, size) catch :no_size | :too_thin {
    scaled = Mesh { ..mesh, points: (try Proportions.of(mesh)).at(size else 100) }
    for face in 0..mesh.face_count() { expect is_sliver_at(scaled, face) }

    none
  }
}

// A random sphere whose vertices are on a coarse grid, so that many are in line or at the same
// place.
pub fn degenerate_mesh(seed: Int, extra_vertices: Int) -> Mesh {
  var mesh = mesh_of(random_sphere(seed, extra_vertices))
  for edit point in mesh.points { point = point.map(x => (x * 2.0).round() / 2.0) }
  mesh
}

pub fn crumpled_mesh(seed: Int, extra_vertices: Int, is_degenerate: Bool) -> Mesh {
  if is_degenerate {
    degenerate_mesh(seed, extra_vertices)
  } else {
    mesh_of(random_sphere(seed, extra_vertices))
  }
}

// A tetrahedron of 50 mm. Along its first edge is a fan of slivers, which is `width` wide in all.
pub fn ridge_with_fan(count: Int, width: F64) -> Mesh {
  var mesh = Mesh { points: [vec3(0, 0, 0), vec3(0, 50, 0), vec3(0, 0, 50), vec3(50, 0, 0)] }
  mesh.add_face(3, 0, 1)
  for last in 3..3 + count {
    mesh.points.push(vec3(50, 0, width * F64(last - 2) / F64(count)))
    mesh.add_face(0, last, last + 1)
    mesh.add_face(last + 1, last, 1)
  }

  mesh.add_face(0, 3 + count, 2)
  mesh.add_face(3 + count, 1, 2)
  mesh.add_face(0, 2, 1)
  mesh
}

// A cone that's 50 mm tall, whose rim has `count` edges of about `width`.
pub fn cone(count: Int, width: F64) -> Mesh {
  var mesh = Mesh { points: [vec3(0, 0, 0), vec3(0, 0, 50)] }
  for step in 0..count {
    angle = tau * F64(step) / F64(count)
    mesh.points.push(vec3(angle.cos(), angle.sin(), 0) * (F64(count) * width / tau))
    (here, ahead) = (2 + step, 2 + (step + 1) % count)
    mesh.add_face(here, ahead, 1)
    mesh.add_face(ahead, here, 0)
  }

  mesh
}

// The convex hull of points of which no four are in one plane.
fn hull_of(points: [Point]) -> Mesh {
  var mesh = Mesh { points: copy points }
  for a in 0..points.size {
    for b in a + 1..points.size {
      for c in a + 1..points.size {
        normal = (points[b] - points[a]).cross(points[c] - points[a])
        others = List.filled_by(points.size, d => d).filter(d => d != a and d != b and d != c)
        if others.all(d => normal.dot(points[d] - points[a]) < 0.0) { mesh.add_face(a, b, c) }
      }
    }
  }

  peeled(mesh).surface.mesh
}

// A convex shape in a box that's 1 long.
pub fn thin_hull(edit rng: random.Rng, width: F64, thickness: F64) -> Mesh {
  var points = List<Point>()
  for _ in 0..4 + rng.below(4) {
    // Two corners that are almost one above the other make a blunt edge.
    (x, y) = (rng.float(), width * rng.float())
    for _ in 0..=rng.below(2) {
      points.push(vec3(x + 1e-4 * rng.float(), y + 1e-4 * rng.float(), thickness * rng.float()))
    }
  }

  hull_of(points)
}

pub fn renamed(faces: [Face], rename: fn(Int) -> Int) -> List<Face> {
  faces.map(face => [rename(face[0]), rename(face[1]), rename(face[2])])
}

// The torus with the fewest vertices, which is seven.
pub fn small_torus() -> List<Face> {
  var faces = List<Face>()
  for v in 0..7 {
    faces.extend([[v, (v + 1) % 7, (v + 3) % 7], [v, (v + 3) % 7, (v + 2) % 7]])
  }

  faces
}

pub type Damage = remove(u8) | flip(u8) | repeat(u8) | merge(u8, u8) | tunnel(u8, u8)

pub fn damaged(before: [Face], damage: Damage, vertex_count: Int) -> List<Face> {
  var faces = copy before
  match damage {
    :remove(n) => _ = faces.remove(n % faces.size)
    :flip(n) => faces[n % faces.size].swap(0, 1)
    :repeat(n) => faces.push(faces[n % faces.size])
    :merge(a, b) =>
      faces = renamed(faces, v => if v == a % vertex_count { b % vertex_count } else { v })
    :tunnel(m, n) => {
      if faces.size < 2 { return faces }
      a = faces.remove(m % faces.size)
      b = faces.remove(n % faces.size)
      for k in 0..3 {
        (from, to) = (turned(a, k), turned(b, 2 - k))
        faces.extend([[from[0], from[1], to[1]], [to[0], to[1], from[1]]])
      }
    }
  }

  faces
}

// The polygons that make up a piece, which are its faces and then its tabs.
pub fn polygons_of(
  faces: [u32],
  net: Net,
  stretches: Stretches,
  planned: [Seam],
) -> List<List<Vec2<F64>>> {
  var polygons = faces.map(face => copy net.triangle(face))
  for face in faces {
    for at in stretches.around(face) {
      if planned[at].join is :cut(_, some(shape)) {
        polygons.push(tab_at(net, stretches.all[at], shape).list())
      }
    }
  }

  polygons
}

// Gives the faces the line numbers 101, 102 and so on.
pub fn model_of(points: [Point], polygons: [List<Int>]) -> Model {
  var made = Model { points: copy points }
  for index, polygon in polygons {
    made.corners.extend(polygon.map(vertex => u32(vertex)))
    made.end_face(made.corners.size - polygon.size, 101 + index)
  }

  made
}

// Joins some faces across an edge, where that's all they share and no other face is there.
pub fn joined(faces: [Face], seed: Int) -> List<List<Int>> {
  var rng = random.new(seed), polygons = faces.map(face => face.list())
  for _ in 0..rng.below(2 * faces.size + 1) {
    index = rng.below(polygons.size)
    one = starting_at(polygons[index], rng.below(polygons[index].size))
    if faces.count(face => face.has(one[0]) and face.has(one[1])) != 2 { continue }
    for other_index in 0..polygons.size {
      other = starting_at(polygons[other_index], polygons[other_index].find(one[1]) else continue)
      both = one[1..] + other[1..]
      if other[1] != one[0] or Set.of(both).size < both.size { continue }
      polygons[index] = both
      _ = polygons.remove(other_index)
      break
    }
  }

  polygons
}

fn starting_at(polygon: [Int], first: Int) -> List<Int> { polygon[first..] + polygon[..first] }
