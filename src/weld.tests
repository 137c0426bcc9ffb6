import vectors { vec3 }
import ./helpers { model_of }

test "0 equals -0, and there's no tolerance" {
  points: List<Point> = [vec3(0, 0, 1), vec3(5e-324, 0, 1), vec3(-0.0, -0.0, 1), vec3(0, 1, 0)]
  expect first_at_each_place(points + [vec3(0, 0, 1.0 + F64.epsilon())]) == [0, 1, 0, 3, 4]
}

// Vertices 4 to 7 are at the places of 0 to 3.
const doubled: List<Point> = List.filled_by(8, vertex => vec3(F64(vertex % 4), 0.0, 0.0))

test "consecutive corners at one place count once, including the last and the first" {
  expect welded(model_of(doubled, [[4, 0, 1, 5, 5, 2, 3, 0, 4]])).corners == [0, 1, 2, 3]
  expect welded(model_of(doubled, [[0, 1, 4, 2]])).corners == [0, 1, 0, 2]
}

test "a face that's left with under three is dropped, and the others keep their numbers" {
  faces: List<List<Int>> = [[0, 4, 0], [0, 1, 6], [2, 1, 6], [0, 4, 1, 5], [2, 3, 7, 0]]
  after = welded(model_of(doubled, faces))
  expect after.corners == [0, 1, 2, 2, 3, 0]
  expect after.faces == [
    Face { start: 0, end: 3, number: 1, line_number: 102 },
    Face { start: 3, end: 6, number: 4, line_number: 105 },
  ]
}
