// Writes as much of PDF as a pattern needs: lines, filled polygons and short texts, in millimeters.
import ./flat { Spot }

// Red, green and blue, each from 0 to 1.
pub type Color = [F64; 3]

// `dashes` has the lengths of the marks and gaps in turn, and is empty for a solid line.
pub data Pen { color: Color, width: F64, dashes: List<F64> = [] }

// These need no escapes.
pub type Label = Text
  where it.bytes.all(c => ' ' <= c <= '~' and c != '(' and c != ')' and c != '\\')

// Helvetica's measures, as shares of the font's size. Every PDF reader has that font.
pub const digit_width = 0.556
pub const digit_height = 0.72

pub type Canvas { commands: Text }

pub fn Canvas.fill(edit self, polygon: [Spot], color: Color) {
  @commands.add("{numbers(color)} rg ")
  @add_path(polygon)
  @commands.add("f\n")
}

pub fn Canvas.stroke(edit self, path: [Spot], pen: Pen) {
  @commands.add("{numbers(pen.color)} RG {pen.width} w [{numbers(pen.dashes)}] 0 d ")
  @add_path(path)
  @commands.add("S\n")
}

// The text starts at `start`, and runs along `across`, whose length is the font's size.
pub fn Canvas.write(edit self, label: Label, start: Spot, across: Spot, color: Color) {
  matrix = numbers([across.x, across.y, -across.y, across.x, start.x, start.y])
  @commands.add("{numbers(color)} rg BT /F 1 Tf {matrix} Tm ({label}) Tj ET\n")
}

fn Canvas.add_path(edit self, path: [Spot]) {
  for index, spot in path {
    @commands.add("{numbers([spot.x, spot.y])} {if index == 0 { "m" } else { "l" }} ")
  }
}

// PDF has no exponents. Three places are a thousandth of a millimeter.
fn numbers(values: [F64]) -> Text {
  values.map(value => (value.round_to(3) + 0.0).without_exponent()).join(" ")
}

const points_per_millimeter = 72.0 / 25.4

// Objects 1 to 3 are the catalog, the list of pages and the font. Then each page takes two.
fn page_object(page: Int) -> Int { 4 + 2 * page }

// Passes a document to `add` in pieces, so that only one page is in memory at a time.
pub fn write<E>(size: Spot, page_count: Size, draw: fn(Int, edit Canvas), add: fn([u8]) fails E) {
  var file = Objects {}
  add(file.header())

  // A pattern that's shrunk to fit the printer's margins no longer has its true lengths.
  add(file.next("<< /Type /Catalog /Pages 2 0 R /ViewerPreferences << /PrintScaling /None >> >>"))
  kids = List.filled_by(page_count, page => "{page_object(page)} 0 R").join("\n")
  add(file.next("<< /Type /Pages /Count {page_count} /Kids [{kids}] >>"))
  add(
    file.next("<< /Type /Font /Subtype /Type1 /BaseFont /Helvetica /Encoding /WinAnsiEncoding >>")
  )

  box = numbers([0, 0, size.x * points_per_millimeter, size.y * points_per_millimeter])
  for page in 0..page_count {
    add(
      file.next(
        "<< /Type /Page /Parent 2 0 R /MediaBox [{box}] /Resources << /Font << /F 3 0 R >> >> "
          + "/Contents {page_object(page) + 1} 0 R >>"
      )
    )

    scale = points_per_millimeter.to_fixed(8)
    var canvas = Canvas { commands: "{scale} 0 0 {scale} 0 0 cm 1 J 1 j\n" }
    draw(page, edit canvas)
    add(file.next("<< /Length {canvas.commands.size} >>\nstream\n{canvas.commands}\nendstream"))
  }

  add(file.trailer())
}

// Keeps track of where each object starts, for the index at the end of the file.
type Objects { offsets: List<Int> = [], written: Int = 0 }

fn Objects.header(edit self) -> Text {
  header = "%PDF-1.6\n"
  @written += header.size
  header
}

fn Objects.next(edit self, body: Str) -> Text {
  @offsets.push(@written)
  object = "{@offsets.size} 0 obj\n{body}\nendobj\n"
  @written += object.size
  object
}

fn Objects.trailer(self) -> Text {
  count = @offsets.size + 1
  var trailer = "xref\n0 {count}\n0000000000 65535 f \n"
  for offset in @offsets { trailer.add("{offset.zero_pad(10)} 00000 n \n") }
  trailer + "trailer\n<< /Size {count} /Root 1 0 R >>\nstartxref\n{@written}\n%%EOF\n"
}
