// Shapes to try the tool on.
import math { tau }
import vectors { vec3 }
import ./mesh { Mesh, Point }

// The torus is here to be refused.
pub table Shape | usual_detail: Detail {
  tetrahedron   | 1
  cube          | 1
  star          | 1
  sphere        | 3
  pear          | 5
  torus         | 4
}

// How many parts each edge of the basic shape is cut into. The faces grow with its square.
pub type Detail = Int where 1 <= it <= 1000

pub fn make(shape: Shape, detail: Detail) -> Mesh {
  var mesh = match shape {
    :tetrahedron => subdivided(tetrahedron(), detail)
    :cube => subdivided(cube(), detail)
    :star => subdivided(star(), detail)
    :sphere => wrapped(detail, direction => direction)
    :pear => wrapped(detail, pear_skin)
    :torus => torus(detail)
  }

  // Modelling programs usually write six decimal places.
  for edit point in mesh.points { point = point.map(x => (x * 1e6).round() / 1e6 + 0.0) }
  mesh
}

fn tetrahedron() -> Mesh {
  Mesh {
    points: [vec3(1, 1, 1), vec3(1, -1, -1), vec3(-1, 1, -1), vec3(-1, -1, 1)],
    corners: [0, 1, 2, 0, 3, 1, 1, 3, 2, 2, 3, 0],
  }
}

fn cube() -> Mesh {
  var mesh = Mesh {}
  for bits in 0..8 {
    mesh.points.push(vec3(F64(bits & 1), F64((bits >> 1) & 1), F64(bits >> 2)))
  }

  sides = [[0, 2, 3, 1], [4, 5, 7, 6], [0, 1, 5, 4], [2, 6, 7, 3], [0, 4, 6, 2], [1, 3, 7, 5]]
  for side in sides { add_quad(edit mesh, side[0], side[1], side[2], side[3]) }
  mesh
}

fn add_quad(edit mesh: Mesh, a: Int, b: Int, c: Int, d: Int) {
  mesh.add_face(a, b, c)
  mesh.add_face(a, c, d)
}

// Two poles, and between them a ring of ten vertices that go up and down in turn.
fn icosahedron() -> Mesh {
  var mesh = Mesh {}
  (north, south) = (10, 11)
  height = F64(0.2).sqrt()
  for step in 0..10 {
    angle = tau * F64(step) / 10.0
    (second, third) = ((step + 1) % 10, (step + 2) % 10)
    is_up = step % 2 == 0
    mesh.points.push(
      vec3(2.0 * angle.cos(), 2.0 * angle.sin(), if is_up { 1 } else { -1 }) * height
    )
    if is_up {
      add_quad(edit mesh, step, second, third, north)
    } else {
      add_quad(edit mesh, step, south, third, second)
    }
  }

  mesh.points.extend([vec3(0, 0, 1), vec3(0, 0, -1)])
  mesh
}

// An icosahedron with a spike on each face.
fn star() -> Mesh {
  core = icosahedron()
  var mesh = Mesh { points: core.points }
  for face in core.corners.chunks(3) {
    for side in 0..3 {
      mesh.add_face(face[side], face[(side + 1) % 3], mesh.points.size)
    }

    mesh.points.push((core.points[face[0]] + core.points[face[1]] + core.points[face[2]]) * 0.8)
  }

  mesh
}

// A geodesic sphere, with each vertex moved to where `skin` puts its direction.
fn wrapped(detail: Detail, skin: fn(Point) -> Point) -> Mesh {
  var mesh = subdivided(icosahedron(), detail)
  for edit point in mesh.points { point = skin(point / point.length()) }
  mesh
}

fn pear_skin(direction: Point) -> Point {
  z = direction.z
  width = 0.8 - 0.24 * (3.5 * (z - 0.15)).tanh()
  dimple = 0.2 * (-12.0 * (z + 1.0)).exp()
  vec3(direction.x * width, direction.y * width, 1.3 * z + dimple)
}

fn torus(detail: Detail) -> Mesh {
  var mesh = Mesh {}
  (rings, sides) = (6 * detail, 3 * detail)
  for ring in 0..rings {
    for side in 0..sides {
      (around, across) = (tau * F64(ring) / F64(rings), tau * F64(side) / F64(sides))
      radius = 1.0 + 0.4 * across.cos()
      mesh.points.push(vec3(radius * around.cos(), radius * around.sin(), 0.4 * across.sin()))
      (here, ahead, above) = (ring * sides, (ring + 1) % rings * sides, (side + 1) % sides)
      add_quad(edit mesh, here + side, ahead + side, ahead + above, here + above)
    }
  }

  mesh
}

// Cuts each face into parts × parts smaller ones.
fn subdivided(base: Mesh, parts: Detail) -> Mesh {
  var mesh = Mesh {}

  // A new vertex is known by its share of each old one, so neighboring faces find the same one.
  var vertex_with_shares = Map<List<(u32, Int)>, Int>()
  for face in base.corners.chunks(3) {
    var above = List<Int>()
    for row in 0..=parts {
      var vertices = List<Int>()
      for column in 0..=row {
        all_shares = [(face[0], parts - row), (face[1], row - column), (face[2], column)]
        shares = all_shares.filter(((_, share)) => share > 0).sorted()
        vertex = if shares.size == 3 {
          mesh.points.size
        } else {
          vertex_with_shares.get_or_insert(shares, mesh.points.size)
        }

        if vertex == mesh.points.size {
          var sum: Point = vec3(0, 0, 0)
          for (old_vertex, share) in shares { sum += base.points[old_vertex] * F64(share) }
          mesh.points.push(sum / F64(parts))
        }

        vertices.push(vertex)
      }

      for column, top in above {
        mesh.add_face(top, vertices[column], vertices[column + 1])
        if column > 0 { mesh.add_face(above[column - 1], vertices[column], top) }
      }

      above = vertices
    }
  }

  mesh
}
