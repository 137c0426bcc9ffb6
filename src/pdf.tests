import vectors { vec2 }

fn two_pages() -> Text {
  var document = Document.new(vec2(210, 297)), output = document.start(2)
  for page in 0..2 {
    var canvas = Canvas.new(0)
    canvas.fill([vec2(0, 0), vec2(10, 1e-9), vec2(-1e-9, 2.0 / 3.0)], Paint.of([1, 0.5, 0]))
    canvas.stroke([vec2(1, 2), vec2(3, 4)], Pen.of([0, 0, 0], 0.2, [2, 1]))
    canvas.write("page {page}", vec2(5, 6), vec2(0, 3), Paint.of([0, 0, 0]))
    output.append(document.page(canvas).flatten())
  }

  output.append(document.end())
  output.into_text() else panic("it's all ASCII")
}

fn number_after(text: Str, word: Str) -> Int {
  rest = text.cut_text(word).1 else panic("the word is there")
  rest.words().first()?.to_int() else panic("a number follows it")
}

test "a page's commands, worked by hand" {
  commands = """
    2.83464567 0 0 2.83464567 0 0 cm 1 J 1 j
    1 0.5 0 rg 0 0 m 10 0 l 0 0.667 l f
    0 0 0 RG 0.2 w [2 1] 0 d 1 2 m 3 4 l S
    0 0 0 rg BT /F 1 Tf 0 3 -3 0 5 6 Tm (page 1) Tj ET

    """
  expect two_pages()
    .contains("7 0 obj\n<< /Length {commands.size} >>\nstream\n{commands}\nendstream")
  expect two_pages().count("/MediaBox [0 0 595.276 841.89]") == 2
}

test "the index leads to every object" {
  file = two_pages()
  index = file[number_after(file, "startxref")..].lines()
  expect index[..2] == ["xref", "0 8"] and index[10] == "trailer"
  for object in 1..8 {
    entry = index[2 + object]
    expect entry.size + 1 == 20
    expect file[(entry[..10].to_int() else 0)..].starts_with("{object} 0 obj\n")
  }
}

test "numbers that are too long for the quick writers are still written" {
  var canvas = Canvas.new(0)
  canvas.write_number(123_456_789, vec2(1e22, -3e6), vec2(1, 0), Paint.of([0, 0, 0]))
  expect canvas.bytes[..canvas.end].ends_with(
    "1 0 0 1 10000000000000000000000 -3000000 Tm (123456789) Tj ET\n"
  )
}

test "a layer goes over all that's on the canvas, and is then empty" {
  triangle: [Spot; 3] = [vec2(0, 0), vec2(9, 0), vec2(0, 9)]
  (paint, pen) = (Paint.of([1, 1, 0]), Pen.of([0, 0, 0], 0.25, []))
  var layered = Canvas.new(0), top = Canvas.layer(), in_order = Canvas.new(0)
  for _ in 0..2 {
    top.stroke(triangle, pen)
    layered.fill(triangle, paint)
    layered.cover_with(edit top)

    in_order.fill(triangle, paint)
    in_order.stroke(triangle, pen)
  }

  expect layered.bytes[..layered.end] == in_order.bytes[..in_order.end]
}
