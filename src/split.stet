// Splits one polygon into triangles on its own corners, which are numbered from 0.
//
// If no triangle is turned over, each spot is covered as many times as the outline goes round it.
// So such a split is clean, unless the outline goes round something twice.
import ./dents { Dents }
import ./mesh { Point }
import ./outline { Contact, Grade, Outline, Triangle }
import ./split_search

// The first triangle starts with the polygon's first edge.
pub data Split { triangles: List<Triangle>, is_clean: Bool }

// `is_free` says whether two corners may be joined. Of two diagonals that cross, one has to be
// free. That's so on a sphere, where they would otherwise cross outside the polygon too.
pub fn Split.of(corners: [Point], is_free: fn(Int, Int) -> Bool) -> Split {
  require corners.size >= 4

  // A quad has only two splits, so they're just compared.
  shape = Outline.of(corners)
  if corners.size == 4 { return split_quad(shape, is_free(0, 2), is_free(1, 3)) }

  // Cutting off ears is quick, and is all that most polygons need.
  var rest = Remainder.of(corners.size)
  rest.cut_ears_at_repeats(corners, is_free)
  rest.cut_clean_ears(shape, is_free)

  // An outline that crosses itself has no clean split, even if its ears have all been cut off.
  contact = shape.contact()
  if contact == :crossing { return forced_split(rest, is_free) }
  if rest.is_empty() { return judged_split(take rest.ears, shape, contact) }

  // Ears can get stuck where the outline touches itself or a diagonal isn't free. The search starts
  // afresh and misses no split, but it's far slower.
  triangles = best_split(shape, is_free) else return forced_split(rest, is_free)
  judged_split(triangles, shape, contact)
}

// None of the triangles is turned over. So they can only overlap if the outline touches itself, as
// it does when it goes round twice.
fn judged_split(take triangles: List<Triangle>, shape: Outline, contact: Contact) -> Split {
  is_clean = contact == :apart or not shape.has_overlap(triangles)
  Split { triangles: from_first_edge(triangles), is_clean }
}

// The last resort, which cuts off whatever ears are left, however they look.
fn forced_split(take rest: Remainder, is_free: fn(Int, Int) -> Bool) -> Split {
  rest.cut_ears(is_free, _ => true)
  if not rest.is_empty() { panic("of two diagonals that cross, one is free") }
  Split { triangles: from_first_edge(take rest.ears), is_clean: false }
}

// Of the splits with nothing turned over, finds one whose worst triangle is best.
fn best_split(shape: Outline, is_free: fn(Int, Int) -> Bool) -> List<Triangle>? {
  corners = List.filled_by(shape.size(), corner => corner)
  blocks = corners.chunks(split_search.block_size).map(block => shape.bounds(block))
  var best: List<Triangle>? = none, to_beat = Grade.turned_over
  while to_beat != :facing {
    better = split_search.find(
      shape.size(),
      is_free,
      (a, block, c) => shape.is_all_turned_over(a, blocks[block], c),
      (a, b, c) => not to_beat.is_at_least(shape.grade(a, b, c)),
    ) else break

    to_beat = worst_grade(shape, better)
    best = better
  }

  best
}

fn split_quad(shape: Outline, is_first_free: Bool, is_second_free: Bool) -> Split {
  require is_first_free or is_second_free

  first: [Triangle; 2] = [[0, 1, 2], [0, 2, 3]]
  second: [Triangle; 2] = [[0, 1, 3], [1, 2, 3]]
  (first_grade, second_grade) = (worst_grade(shape, first), worst_grade(shape, second))
  takes_first = if is_first_free != is_second_free {
    is_first_free
  } else if first_grade != second_grade {
    first_grade.is_at_least(second_grade)
  } else {
    not shape.is_shorter(shape.distance(1, 3), shape.distance(0, 2))
  }

  (triangles, grade) = if takes_first { (first, first_grade) } else { (second, second_grade) }
  Split { triangles: triangles.list(), is_clean: grade != :turned_over }
}

fn worst_grade(shape: Outline, triangles: [Triangle]) -> Grade {
  var worst = Grade.facing
  for [a, b, c] in triangles {
    grade = shape.grade(a, b, c)
    if worst.is_at_least(grade) { worst = grade }
  }

  worst
}

fn from_first_edge(take triangles: List<Triangle>) -> List<Triangle> {
  at = triangles.find_where(each => each.has(0) and each.has(1))
    else panic("each edge has a triangle")
  triangles.swap(0, at)
  triangles[0].sort()
  triangles
}

// What's left of a polygon as *ears* are cut off, which are triangles on three corners in a row.
type Remainder {
  before: List<Int>,
  after: List<Int>,
  is_cut: List<Bool>,
  ears: List<Triangle> = [],
}

fn Remainder.of(size: Size) -> Remainder {
  Remainder {
    before: List.filled_by(size, corner => (corner + size - 1) % size),
    after: List.filled_by(size, corner => (corner + 1) % size),
    is_cut: List.filled(size, false),
  }
}

fn Remainder.is_empty(self) -> Bool { @ears.size == @after.size - 2 }

fn Remainder.ear_at(self, corner: Int) -> Triangle { [@before[corner], corner, @after[corner]] }

// Cuts off ears until none will do. One that won't is only tried again when it loses a neighbor.
fn Remainder.cut_ears(edit self, is_free: fn(Int, Int) -> Bool, will_do: fn(Triangle) -> Bool) {
  var waiting = Deque<Triangle>()
  for corner in 0..@after.size { waiting.push_back(@ear_at(corner)) }
  while not @is_empty() and waiting.pop_front() is some(ear) {
    [a, b, c] = ear
    if @is_cut[b] or ear != @ear_at(b) { continue }
    is_last = @after[c] == a
    if not (is_last or is_free(a, c)) or not will_do(ear) { continue }

    @ears.push(ear)
    (@after[a], @is_cut[b], @before[c]) = (c, true, a)
    waiting.push_back(@ear_at(a))
    waiting.push_back(@ear_at(c))
  }
}

// An edge with no length has a triangle with no area in any split, so cutting that off is no loss.
fn Remainder.cut_ears_at_repeats(edit self, corners: [Point], is_free: fn(Int, Int) -> Bool) {
  @cut_ears(is_free, ([a, b, c]) => corners[a] == corners[b] or corners[b] == corners[c])
}

// This leaves nothing if the outline never meets itself and every diagonal is free.
fn Remainder.cut_clean_ears(edit self, shape: Outline, is_free: fn(Int, Int) -> Bool) {
  corners = List.filled_by(shape.size(), corner => corner)
  not_convex = corners.filter(corner => not is_convex(shape, @ear_at(corner)))
  var dents = Dents.of(not_convex, shape, @is_cut)
  @cut_ears(is_free, ear => {
    is_clean = is_convex(shape, ear) and not dents.any_inside(ear, shape)
    if is_clean { dents.note_cut(ear[1]) }
    is_clean
  })
}

inline fn is_convex(shape: Outline, ear: Triangle) -> Bool {
  shape.side(ear[0], ear[1], ear[2]) > 0
}
