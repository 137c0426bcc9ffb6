// Reads a pattern's PDF back, for the tests of drawing and trimming.
import vectors { vec2 }
import ./creases { Side }
import ./drawing { Drawing }
import ./flat { Spot }
import ./pattern { Pattern }
import ./pdf

pub fn written(pattern: Pattern, side: Side = :outside) -> Text {
  var drawing = Drawing.of(pattern, side), file = List<u8>()
  while drawing.next_batch() is some(batch) { file.append(batch.flatten()) }
  file.into_text() else panic("it's all ASCII")
}

// The corners of a number. The length of `font` is its size, and it runs that way.
pub fn box_of(start: Spot, font: Spot, number: Int) -> List<Spot> {
  across = font * (pdf.digit_width * F64("{number}".size))
  up = font.perpendicular() * pdf.digit_height
  [start, start + across, start + across + up, start + up]
}

// One of a page's commands. Its spots are those of its path, or the corners of its number's box.
pub data Mark { style: Text, spots: List<Spot>, text: Text = "" }

fn spots_in(numbers: Str) -> List<Spot> {
  numbers.words().filter_map(word => word.to_float()).chunks(2).map(pair => vec2(pair[0], pair[1]))
}

fn mark_of(command: Str) -> Mark? {
  if command.cut_text("BT /F 1 Tf ") is (style, some(rest)) {
    (matrix, some(shown)) = rest.cut_text(" Tm (") else panic("a text has a place")
    [across, up, start] = spots_in(matrix) else panic("a matrix has six numbers")
    expect up == across.perpendicular()  // Otherwise it's mirror writing.
    text = shown.trim_suffix(") Tj ET")
    number = text.to_int() else return Mark { style, spots: [start], text }
    return Mark { style, spots: box_of(start, across, number), text }
  }

  (style, path) = command.cut_text(if command.ends_with(" S") { " 0 d " } else { " rg " })
  Mark { style, spots: spots_in(try path) }
}

// Returns the marks above the foot of each page, and those in it.
pub fn pages_of(file: Str) -> List<(List<Mark>, List<Mark>)> {
  file.split_text("endstream").list().filter(part => part.contains("stream")).map(page => {
    marks = page.lines().filter_map(command => mark_of(command))
    (marks.filter(mark => mark.spots[0].y > 17.9), marks.filter(mark => mark.spots[0].y <= 17.9))
  })
}

pub const solid_black = "0 0 0 RG 0.25 w []"
const brown_dash_dot = "0.6 0.25 0 RG 0.15 w [2 0.7 0.1 0.7]"
const blue_dashes = "0.1 0.3 0.75 RG 0.15 w [1 1]"

fn expect_seen_from_behind(mark: Mark, front: Mark, page_width: F64) {
  expect mark.text == front.text and mark.spots.size == front.spots.size
  expect mark.style
    == if front.style == brown_dash_dot {
      blue_dashes
    } else if front.style == blue_dashes {
      brown_dash_dot
    } else {
      front.style
    }

  // A number starts at the other end of its box, whose corners add up several roundings.
  rounding = if mark.text == "" { 0.0015 } else { 0.005 }
  for index, spot in mark.spots {
    other = front.spots[if mark.text == "" { index } else { [1, 0, 3, 2][index] }]
    expect (spot - vec2(page_width - other.x, other.y)).length() < rounding
  }
}

pub fn expect_mirrored_inside(made: Pattern) {
  (inside, outside) = (pages_of(written(made, :inside)), pages_of(written(made, :outside)))
  expect inside.size == outside.size == made.page_count
  for page, (marks, foot) in inside {
    (front_marks, front_foot) = outside[page]
    expect marks.size == front_marks.size > 0
    for index, mark in marks {
      expect_seen_from_behind(mark, front_marks[index], made.paper.width)
    }

    expect foot.filter(mark => mark.text != "print inside") == front_foot
    expect foot.size == front_foot.size + 1
  }
}
