// Writes as much of PDF as a pattern needs: lines, filled polygons and short texts, in millimeters.
import ./decimal
import ./flat { Spot }

// Red, green and blue, each from 0 to 1.
pub type Color = [F64; 3]

// A style holds the commands that choose it, since a page repeats them thousands of times.
pub type Paint { commands: Text }
pub type Pen { commands: Text }

pub fn Paint.of(color: Color) -> Paint { Paint { commands: "{numbers(color)} rg " } }

// `dashes` has the lengths of the marks and gaps in turn, and is empty for a solid line.
pub fn Pen.of(color: Color, width: F64, dashes: [F64]) -> Pen {
  Pen { commands: "{numbers(color)} RG {width} w [{numbers(dashes)}] 0 d " }
}

// These need no escapes.
pub type Label = Text
  where it.bytes.all(c => ' ' <= c <= '~' and c != '(' and c != ')' and c != '\\')

// Helvetica's measures, as shares of the font's size. Every PDF reader has that font.
pub const digit_width = 0.556
pub const digit_height = 0.72

// The commands are `bytes[..end]`. Numbers are stored a word at a time, so there's room after them.
pub type Canvas { bytes: List<u8>, end: Size = 0 }

pub fn Canvas.new(expected_size: Size) -> Canvas {
  var canvas = Canvas { bytes: List.filled(expected_size, u8(0)) }
  canvas.add(page_setup)
  canvas
}

pub fn Canvas.layer() -> Canvas { Canvas { bytes: [] } }

// Moves all that's drawn on a layer to the top of this canvas.
pub fn Canvas.cover_with(edit self, edit layer: Canvas) {
  @add(layer.bytes[..layer.end])
  layer.end = 0
}

const points_per_millimeter = 72.0 / 25.4
const scale: Text = points_per_millimeter.to_fixed(8)
const page_setup: Text = "{scale} 0 0 {scale} 0 0 cm 1 J 1 j\n"

pub fn Canvas.fill(edit self, polygon: [Spot], paint: Paint) {
  @add(paint.commands)
  @add_path(polygon)
  @add("f\n")
}

pub fn Canvas.stroke(edit self, path: [Spot], pen: Pen) {
  @add(pen.commands)
  @add_path(path)
  @add("S\n")
}

// The text starts at `start`, and runs along `across`, whose length is the font's size.
pub fn Canvas.write(edit self, label: Label, start: Spot, across: Spot, paint: Paint) {
  @start_text(start, across, paint)
  @add(label)
  @add(") Tj ET\n")
}

pub fn Canvas.write_number(edit self, number: Size, start: Spot, across: Spot, paint: Paint) {
  // allow(slow-guard): it checks only a few digits.
  if number > decimal.max_numeral { return @write("{number}", start, across, paint) }
  @start_text(start, across, paint)
  @end += decimal.store_numeral(edit @room(8), 0, decimal.numeral(number))
  @add(") Tj ET\n")
}

fn Canvas.start_text(edit self, start: Spot, across: Spot, paint: Paint) {
  @add(paint.commands)
  @add("BT /F 1 Tf ")
  for value in [across.x, across.y, -across.y, across.x, start.x, start.y] { @add_number(value) }
  @add("Tm (")
}

fn Canvas.add_path(edit self, path: [Spot]) {
  for index, spot in path {
    @add_number(spot.x)
    @add_number(spot.y)
    if index == 0 { @add("m ") } else { @add("l ") }
  }
}

inline fn Canvas.room(edit self, size: Size) -> edit [u8] {
  if @end + size > @bytes.size { @bytes.grow_by(size + 8192, 0) }
  @bytes[@end..@end + size]
}

inline fn Canvas.add(edit self, text: [u8]) {
  @room(text.size).copy_from(text)
  @end += text.size
}

// Adds a space after it.
inline fn Canvas.add_number(edit self, value: F64) {
  edit room = @room(16)
  size = decimal.store_rounded(edit room, 0, value) else return @add(numbers([value]) + " ")
  room[size] = ' '
  @end += size + 1
}

// PDF has no exponents. Three places are a thousandth of a millimeter.
fn numbers(values: [F64]) -> Text {
  values.map(value => (value.round_to(3) + 0.0).without_exponent()).join(" ")
}

// Objects 1 to 3 are the catalog, the list of pages and the font. Then each page takes two.
fn page_object(page: Int) -> Int { 4 + 2 * page }

// Makes a file in pieces, so that only a few pages are in memory at a time. It keeps track of where
// each object starts, for the index at the end.
pub type Document { box: Text, offsets: List<Int> = [], written: Int = 0 }

pub fn Document.new(size: Spot) -> Document {
  Document { box: numbers([0, 0, size.x * points_per_millimeter, size.y * points_per_millimeter]) }
}

pub fn Document.start(edit self, page_count: Size) -> List<u8> {
  var text = "%PDF-1.6\n"
  @written += text.size

  // A pattern that's shrunk to fit the printer's margins no longer has its true lengths.
  text.add(
    @object("<< /Type /Catalog /Pages 2 0 R /ViewerPreferences << /PrintScaling /None >> >>")
  )
  kids = List.filled_by(page_count, page => "{page_object(page)} 0 R").join("\n")
  text.add(@object("<< /Type /Pages /Count {page_count} /Kids [{kids}] >>"))
  text.add(
    @object("<< /Type /Font /Subtype /Type1 /BaseFont /Helvetica /Encoding /WinAnsiEncoding >>")
  )
  text.into_bytes()
}

pub fn Document.page(edit self, take canvas: Canvas) -> List<List<u8>> {
  contents = @offsets.size + 2
  page = @object(
    "<< /Type /Page /Parent 2 0 R /MediaBox [{@box}] /Resources << /Font << /F 3 0 R >> >> "
      + "/Contents {contents} 0 R >>"
  )
  before = "{contents} 0 obj\n<< /Length {canvas.end} >>\nstream\n"
  canvas.add("\nendstream\nendobj\n")
  canvas.bytes.truncate(canvas.end)
  @offsets.push(@written)
  @written += before.size + canvas.end
  [(page + before).into_bytes(), take canvas.bytes]
}

fn Document.object(edit self, body: Str) -> Text {
  @offsets.push(@written)
  object = "{@offsets.size} 0 obj\n{body}\nendobj\n"
  @written += object.size
  object
}

pub fn Document.end(self) -> List<u8> {
  count = @offsets.size + 1
  var trailer = "xref\n0 {count}\n0000000000 65535 f \n"
  for offset in @offsets { trailer.add("{offset.zero_pad(10)} 00000 n \n") }
  trailer.add("trailer\n<< /Size {count} /Root 1 0 R >>\nstartxref\n{@written}\n%%EOF\n")
  trailer.into_bytes()
}
