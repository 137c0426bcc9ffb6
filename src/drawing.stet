// Draws a pattern's pages.
import vectors { vec2 }
import ./flat { Spot, hair }
import ./pages { Placement }
import ./pattern { Pattern, margin }
import ./pdf { Canvas, Color, Pen }
import ./seams { Bend }

const face_color: Color = [1, 0.9, 0.74]
const tab_color: Color = [0.88, 0.88, 0.88]
const piece_number_color: Color = [0.85, 0.35, 0]
const ink: Color = [0, 0, 0]

const cut_pen = Pen { color: ink, width: 0.25 }

table fold_pen(bend: Bend) -> Pen {
  :mountain => Pen { color: [0.6, 0.25, 0], width: 0.15, dashes: [2, 0.7, 0.1, 0.7] }
  :valley   => Pen { color: [0.1, 0.3, 0.75], width: 0.15, dashes: [1, 1] }
  :level    => Pen { color: [0.9, 0.78, 0.6], width: 0.1 }
}

// Font sizes, in millimeters.
const largest_font = 3.0
const smallest_legible_font = 1.2
const footer_font = 2.8

pub fn write<E>(pattern: Pattern, add: fn([u8]) fails E) {
  var pieces_on_page = List.filled(pattern.page_count, List<Int>())
  for piece, placement in pattern.placements { pieces_on_page[placement.page].push(piece) }

  size = vec2(pattern.paper.width, pattern.paper.height)
  pdf.write(size, pattern.page_count, (page, edit canvas) => {
    for piece in pieces_on_page[page] { draw_piece(pattern, piece, edit canvas) }
    draw_footer(pattern, page, edit canvas)
  }, add)
}

fn draw_piece(pattern: Pattern, piece: Int, edit canvas: Canvas) {
  (faces, placement) = (pattern.net.pieces[piece], pattern.placements[piece])

  // All of the color goes down first, so that it covers no line.
  for index, polygon in seams.polygons_of(faces, pattern.net, pattern.seams) {
    canvas.fill(placed(polygon, placement), if index < faces.size { face_color } else { tab_color })
  }

  for face in faces {
    triangle = placed(pattern.net.triangle(face), placement)
    for side, seam in pattern.seams[3 * face..3 * face + 3] {
      line = [triangle[side], triangle[(side + 1) % 3]]
      match seam.join {
        // Both faces have the fold, and two sets of dashes would fill each other's gaps.
        :fold(twin) => if 3 * face + side < twin { canvas.stroke(line, fold_pen(seam.bend)) }
        :cut(number, tab) => {
          if tab is some(outline) { canvas.stroke(placed(outline, placement), cut_pen) }
          canvas.stroke(line, if tab is none { cut_pen } else { fold_pen(seam.bend) })
          label = edge_label(triangle, side, number) else continue
          canvas.write(digits(number), label.start, label.across, ink)
        }
      }
    }
  }

  roomiest = faces.max_by(face => incircle(pattern.net.triangle(face)).radius)
    else panic("a piece has a face")
  draw_piece_number(piece + 1, placed(pattern.net.triangle(roomiest), placement), edit canvas)
}

fn placed(spots: [Spot], placement: Placement) -> List<Spot> {
  spots.map(spot => placement.apply(spot))
}

// allow(slow-guard): it checks only a few digits.
fn digits(number: Int) -> pdf.Label { "{number}" }

data Circle { center: Spot, radius: F64 }

fn incircle(triangle: [Spot]) -> Circle {
  (a, b, c) = (triangle[0], triangle[1], triangle[2])
  (facing_a, facing_b, facing_c) = ((c - b).length(), (a - c).length(), (b - a).length())
  perimeter = facing_a + facing_b + facing_c
  if perimeter == 0.0 { return Circle { center: a, radius: 0.0 } }
  Circle {
    center: a + ((b - a) * facing_b + (c - a) * facing_c) / perimeter,
    radius: (b - a).cross(c - a).abs() / perimeter,
  }
}

// Edge numbers stay out of this share of a face's incircle, which is kept for the piece's number.
const middle_share = 0.4

// The length of `across` is the font's size.
data Lettering { start: Spot, across: Spot }

// Stands a number on its edge, inside the wedge between that edge and the face's center, where it
// can't touch another. Returns none if the face has no area to write in.
fn edge_label(triangle: [Spot], side: Int, number: Int) -> Lettering? {
  (from, to) = (triangle[side], triangle[(side + 1) % 3])
  circle = incircle(triangle)
  if circle.radius < hair { return none }

  // These three are shares of the font's size.
  lift = 0.2
  top = lift + pdf.digit_height
  width = pdf.digit_width * F64(digits(number).size)

  length = (to - from).length()
  size_in_wedge = length / (width + lift + length * top / circle.radius)
  size = min(min(largest_font, size_in_wedge), (1.0 - middle_share) * circle.radius / top)
  across = (to - from) * (size / length)
  top_middle = from.mix(to, 0.5).mix(circle.center, top * size / circle.radius)
  start = top_middle - across * (width / 2.0) - across.perpendicular() * pdf.digit_height
  Lettering { start, across }
}

// How many cut edges have a number that's missing, or too small to read.
pub fn count_illegible(pattern: Pattern) -> Int {
  var count = 0
  for edge, seam in pattern.seams {
    :cut(number, _) = seam.join else continue
    label = edge_label(pattern.net.triangle(edge / 3), edge % 3, number)
    count += Int(not (label is some(found) and found.across.length() >= smallest_legible_font))
  }

  count
}

fn draw_piece_number(number: Int, triangle: [Spot], edit canvas: Canvas) {
  circle = incircle(triangle)
  half_box = vec2(pdf.digit_width * F64(digits(number).size), pdf.digit_height) / 2.0
  size = min(2.0 * largest_font, middle_share * circle.radius / half_box.length())
  if size < hair { return }
  canvas.write(digits(number), circle.center - half_box * size, vec2(size, 0), piece_number_color)
}

// Has the page's number, a key to the lines, and a ruler to check the printer's scale by.
fn draw_footer(pattern: Pattern, page: Int, edit canvas: Canvas) {
  across = vec2(footer_font, 0)
  title = "Page {page + 1} of {pattern.page_count}, {pattern.size} mm model"
  canvas.write(title, vec2(margin, margin + 1.0), across, ink)

  var x = margin + 58.0
  y = margin + 2.0
  key = [("cut", cut_pen), ("mountain", fold_pen(:mountain)), ("valley", fold_pen(:valley))]
  for (name, pen) in key {
    canvas.stroke([vec2(x, y), vec2(x + 9.0, y)], pen)
    canvas.write(name, vec2(x + 10.0, y - 1.0), across, ink)
    x += 13.0 + 1.4 * F64(name.size)
  }

  end = pattern.paper.width - margin
  start = end - 50.0
  canvas.stroke(
    [vec2(start, y + 1.0), vec2(start, y - 2.0), vec2(end, y - 2.0), vec2(end, y + 1.0)],
    cut_pen,
  )
  canvas.write("50 mm", vec2(start + 21.0, y - 1.0), across, ink)
}
