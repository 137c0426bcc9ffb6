const text = """
  solid facet endsolid
    facet normal 0 0 -1
      outer loop
        vertex 0 0 0
        vertex 3.000000e+00 0 0
        vertex 0 0.1 -2
      endloop
    endfacet
  endsolid
  """

fn binary(header: Str, last: F32 = -2.0) -> List<u8> {
  var file = copy header.pad_end(80).bytes
  file.put_le32(1)
  for _ in 0..3 { file.put_le32(u32.max_value()) }
  coordinates: [F32; 9] = [0, 0, 0, 3, 0, 0, 0, 0.1, last]
  for x in coordinates { file.put_le32(x.bits()) }
  file.put_le16(0x7c1f)
  file
}

test "text is read exactly, in either case, with any line ends and whatever its normals are" {
  input = each(
    text,
    text.upper_ascii(),
    "\u{feff}\n " + text.replace("\n", "\r\n") + " name\r\n\r\n",
    text.replace("0 0 -1", "nan -1.#IND inf"),
    text.replace("solid facet", "solid \u{1}"),
  )
  expect starts_like_one(input)
  expect parse(input).points == [vec3(0, 0, 0), vec3(3, 0, 0), vec3(0, 0.1, -2)]
}

test "several solids make one model" {
  expect parse("{text}\nsolid\nendsolid\n{text}").corners == [0, 1, 2, 3, 4, 5]
}

test "a binary file keeps its 32-bit values, whatever its header says" {
  input = binary(each("", "solid part", "solid\nendsolid"))
  expect parse(input).points == [vec3(0, 0, 0), vec3(3, 0, 0), vec3(0, 0.10000000149011612, -2)]
}

test "a file that's cut anywhere is refused" {
  whole = each(copy text.bytes, binary("solid part"), binary("\u{0}"))
  for size in 5..whole.size {
    expect starts_like_one(whole[..size])
    expect parse(whole[..size]) fails :cut_short
  }
}

test "a text file that's malformed is refused, with the line and what it needs there" {
  (from, to, line_number, wanted) = each(
    ("0.1", "nan", 6, "a finite number"),
    ("0.1", "-inf", 6, "a finite number"),
    ("0.1", "1e999", 6, "a finite number"),
    ("0.1", "", 7, "a finite number"),
    ("0.1", "0.1 5", 6, "`endloop`"),
    ("endloop", "vertex 1 1 1\nendloop", 7, "`endloop`"),
    ("vertex 0 0 0", "", 7, "`vertex`"),
    ("outer loop", "", 4, "`outer`"),
    ("\nendsolid", "\nendsolid\nmore\n", 10, "`solid`"),
  )
  _ = parse(text.replace(from, to)) catch problem {
    expect problem == :unexpected(line_number, wanted)
    return
  }

  expect false
}

test "a binary file is refused if it's too long, or has a coordinate that isn't finite" {
  expect parse(binary("solid") + [0]) fails :too_long
  expect parse(binary("", F32.from_bits(each(0x7f80_0000, 0xffc0_0000)))) fails :not_finite(0)
}
