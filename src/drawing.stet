// Draws a pattern's pages.
//
// A pattern is laid out as it's seen from outside the model. To put the print inside, each page is
// drawn as it would look from behind, so the cuts, tabs, numbers and pages can't differ.
import parallel
import vectors { vec2 }
import ./creases { Bend, Side }
import ./flat { Circle, Edge, Spot, greater, hair, incircle, lesser }
import ./output
import ./pages { Placement }
import ./pattern { Pattern, margin }
import ./pdf { Canvas, Document, Paint, Pen }
import ./slivers { Span }
import ./trimming { trimmed_tab }

const face_paint = Paint.of([1, 0.9, 0.74])
const tab_paint = Paint.of([0.88, 0.88, 0.88])
const piece_number_paint = Paint.of([0.85, 0.35, 0])
const ink = Paint.of([0, 0, 0])

const cut_pen = Pen.of([0, 0, 0], 0.25, [])
const mountain_pen = Pen.of([0.6, 0.25, 0], 0.15, [2, 0.7, 0.1, 0.7])
const valley_pen = Pen.of([0.1, 0.3, 0.75], 0.15, [1, 1])
const level_pen = Pen.of([0.9, 0.78, 0.6], 0.1, [])

fn fold_pen(bend: Bend) -> read Pen {
  match bend {
    :mountain => mountain_pen
    :valley => valley_pen
    :level => level_pen
  }
}

// Font sizes, in millimeters.
const largest_font = 3.0
const smallest_legible_font = 1.2
const footer_font = 2.8

// Gives out a pattern's PDF, drawing several pages at once.
pub type Drawing {
  pattern: read Pattern,
  printed_side: Side,
  pieces_on_page: List<List<Int>>,
  document: Document,
  pages_done: Size = 0,

  // How many sides of seams on those pages have a number that's missing, or too small to read.
  pub readonly illegible: Int = 0,
}

pub fn Drawing.of(pattern: read Pattern, printed_side: Side) -> Drawing {
  var pieces_on_page = List.filled(pattern.page_count, List<Int>())
  for piece, placement in pattern.placements { pieces_on_page[placement.page].push(piece) }
  document = Document.new(vec2(pattern.paper.width, pattern.paper.height))
  Drawing { pattern, printed_side, pieces_on_page, document }
}

const pages_at_once = 8
const usual_bytes_per_face = 400

pub Drawing is output.Source {
  fn next_batch(edit self) -> output.Batch? {
    (first, pattern, side, pieces_on_page) = (@pages_done, @pattern, @printed_side, @pieces_on_page)
    count = min(pages_at_once, pattern.page_count - first)
    if count == 0 { return none }

    drawn = parallel.filled_by(count, k => {
      pieces = pieces_on_page[first + k]
      canvas = draw_page(pattern, side, first + k, pieces)
      (canvas, pieces.sum(piece => count_illegible(pattern, piece)))
    })

    var batch = List<List<u8>>()
    if first == 0 { batch.push(@document.start(pattern.page_count)) }
    for (canvas, illegible) in take drawn {
      batch.append(@document.page(canvas))
      @illegible += illegible
    }

    if first + count == pattern.page_count { batch.push(@document.end()) }
    @pages_done += count
    batch
  }
}

fn draw_page(pattern: Pattern, side: Side, page: Int, pieces: [Int]) -> Canvas {
  faces = pieces.sum(piece => pattern.net.pieces[piece].size)
  var canvas = Canvas.new(usual_bytes_per_face * (faces + 10)), top = Canvas.layer()
  for piece in pieces { draw_piece(pattern, side, piece, edit canvas, edit top) }
  draw_footer(pattern, side, page, edit canvas)
  canvas
}

// Lines and numbers wait on `top` until all of the piece's color is down, so that it covers none.
fn draw_piece(pattern: Pattern, side: Side, piece: Int, edit canvas: Canvas, edit top: Canvas) {
  faces = pattern.net.pieces[piece]
  view = View { placement: pattern.placements[piece], side, page_width: pattern.paper.width }
  triangles = faces.map(face => view.triangle(pattern.net.triangle(face)))
  for triangle in triangles { canvas.fill(triangle, face_paint) }

  for index, face in faces {
    (triangle, circle) = (triangles[index], incircle(triangles[index]))
    for at in pattern.stretches.around(face) {
      (stretch, seam) = (pattern.stretches.all[at], pattern.seams[at])
      Edge { from, to } = stretch.span.on(triangle)
      (line, bend) = ([from, to], seam.crease.bend.seen_from(side))
      match seam.join {
        // Both faces have the fold, and two sets of dashes would fill each other's gaps.
        :fold => if at < stretch.mate { top.stroke(line, fold_pen(bend)) }
        :cut(_, none) => top.stroke(line, cut_pen)
        :cut(_, some(shape)) => {
          tab = view.tab(trimmed_tab(pattern, at, shape))
          canvas.fill(tab, tab_paint)
          top.stroke(tab, cut_pen)
          top.stroke(line, fold_pen(bend))
        }
      }

      if seam.join is :cut(some(number), _) {
        label = edge_label(triangle, circle, side, stretch.span, number)
        top.write_number(number, label.start, label.across, ink)
      }
    }
  }

  canvas.cover_with(edit top)

  // A face with no stretches is a sliver, and a piece of nothing else isn't cut out.
  visible = faces.filter(face => pattern.stretches.around(face).count() > 0)
  roomiest = visible.max_by(face => incircle(pattern.net.triangle(face)).radius) else return
  draw_piece_number(piece + 1, view.triangle(pattern.net.triangle(roomiest)), edit canvas)
}

// Takes a piece to where it's printed. From inside, its faces and tabs go clockwise.
data View { placement: Placement, side: Side, page_width: F64 }

// The left and right margins are the same, so a mirrored piece is still within them.
fn View.spot(self, spot: Spot) -> Spot {
  placed = @placement.apply(spot)
  if @side == :inside { vec2(@page_width - placed.x, placed.y) } else { placed }
}

fn View.triangle(self, spots: [Spot]) -> [Spot; 3] {
  [@spot(spots[0]), @spot(spots[1]), @spot(spots[2])]
}

fn View.tab(self, take tab: List<Spot>) -> List<Spot> {
  for edit spot in tab { spot = @spot(spot) }
  tab
}

fn digit_count(number: Int) -> Int { u64(max(number, 1)).ilog10() + 1 }

// Edge numbers stay out of this share of a face's incircle, which is kept for the piece's number.
const middle_share = 0.4

// The length of `across` is the font's size.
data Lettering { start: Spot, across: Spot }

// Stands a number on part of an edge, inside the wedge between that edge and the face's center,
// where it can't touch another. The face has to have some area.
fn edge_label(triangle: [Spot], circle: Circle, side: Side, span: Span, number: Int) -> Lettering {
  var from = triangle[span.edge % 3], to = triangle[(span.edge + 1) % 3]
  var share_before = span.from, share_after = 1.0 - span.to

  // From inside, the face is on the edge's right, so the number runs against the edge.
  if side == :inside {
    swap(edit from, edit to)
    swap(edit share_before, edit share_after)
  }

  // These five are shares of the font's size. The last two are how far the wedge's sides slope in.
  lift = 0.2
  top = lift + pdf.digit_height
  width = pdf.digit_width * F64(digit_count(number))
  length = (to - from).length()
  from_slope = (circle.center - from).dot(to - from) / length * top / circle.radius
  to_slope = length * top / circle.radius - from_slope

  // Each end of the number is held back by the wedge or by the span, whichever is nearer.
  (before, after) = (share_before * length, share_after * length)
  var size = lesser(largest_font, (1.0 - middle_share) * circle.radius / top)
  for (room, slopes) in [
    (length, length * top / circle.radius),
    (length - before, to_slope),
    (length - after, from_slope),
    (length - before - after, 0.0),
  ] {
    size = lesser(size, room / (width + lift + slopes))
  }

  shift = greater(before - from_slope * size, 0.0) - greater(after - to_slope * size, 0.0)
  across = (to - from) * (size / length)
  wedge_middle = from.mix(to, 0.5).mix(circle.center, top * size / circle.radius)
  top_middle = wedge_middle + (to - from) * (shift / length / 2.0)
  start = top_middle - across * (width / 2.0) - across.perpendicular() * pdf.digit_height
  Lettering { start, across }
}

// A number is as large from either side.
fn count_illegible(pattern: Pattern, piece: Int) -> Int {
  stretches = pattern.stretches.all
  var count = 0
  for face in pattern.net.pieces[piece] {
    triangle = pattern.net.triangle(face)
    circle = incircle(triangle)
    for at in pattern.stretches.around(face) {
      :cut(number, _) = pattern.seams[at].join else continue
      is_legible = number is some(printed)
        and edge_label(triangle, circle, :outside, stretches[at].span, printed).across.length()
          >= smallest_legible_font
      count += Int(stretches[at].needs_number() and not is_legible)
    }
  }

  count
}

fn draw_piece_number(number: Int, triangle: [Spot], edit canvas: Canvas) {
  circle = incircle(triangle)
  half_box = vec2(pdf.digit_width * F64(digit_count(number)), pdf.digit_height) / 2.0
  size = min(2.0 * largest_font, middle_share * circle.radius / half_box.length())
  if size < hair { return }
  canvas.write_number(number, circle.center - half_box * size, vec2(size, 0), piece_number_paint)
}

// Has the page's number, a key to the lines, and a ruler to check the printer's scale by.
fn draw_footer(pattern: Pattern, side: Side, page: Int, edit canvas: Canvas) {
  across = vec2(footer_font, 0)
  title = "Page {page + 1} of {pattern.page_count}, {pattern.size} mm model"
  canvas.write(title, vec2(margin, margin + 1.0), across, ink)

  // This has a line of its own, since a long title leaves no room beside it.
  if side == :inside {
    canvas.write("print inside", vec2(margin, margin + 4.5), across, ink)
  }

  var x = margin + 58.0
  y = margin + 2.0
  key = [("cut", cut_pen), ("mountain", mountain_pen), ("valley", valley_pen)]
  for (name, pen) in key {
    canvas.stroke([vec2(x, y), vec2(x + 9.0, y)], pen)
    canvas.write(name, vec2(x + 10.0, y - 1.0), across, ink)
    x += 13.0 + 1.4 * F64(name.size)
  }

  end = pattern.paper.width - margin
  start = end - 50.0
  canvas.stroke(
    [vec2(start, y + 1.0), vec2(start, y - 2.0), vec2(end, y - 2.0), vec2(end, y + 1.0)],
    cut_pen,
  )
  canvas.write("50 mm", vec2(start + 21.0, y - 1.0), across, ink)
}
