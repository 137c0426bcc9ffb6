// These tests run the real main on a simulated machine.
import io
import sim
import server/scenarios {
  CommandResult, check_all_or_nothing, read_file, read_file_bytes, run_command, write_file,
}

// Whether these point outward or inward depends on where the four vertices are.
const tetrahedron_faces = "f 1 2 3\nf 1 4 2\nf 2 4 3\nf 3 4 1\n"

const tetrahedron = "v 1 1 1\nv 1 -1 -1\nv -1 1 -1\nv -1 -1 1\n" + tetrahedron_faces

fn with_tool(scene: fn()) {
  scenarios.run(main, autostart: false, files: [("in.obj", tetrahedron)], scene)
}

fn refusal(message: Str) -> CommandResult {
  CommandResult { exit_code: 1, stderr: "peel: {message}\n" }
}

// The command line, and a mesh of triangles.

test "sample prints or saves a shape" with scenarios {
  with_tool(() => {
    expect run_command("sample tetrahedron") == CommandResult { stdout: tetrahedron }
    expect run_command("sample tetrahedron -o out.obj") == CommandResult {}
    expect read_file("out.obj") == tetrahedron
    expect run_command("sample cube --detail 3").stdout.count("f ") == 12 * 9
  })
}

test "a wrong command line exits with 2, and output that can't be written with 3" with scenarios {
  with_tool(() => {
    for arguments in ["", "sample teapot", "sample cube --detail 0"] {
      expect run_command(arguments).exit_code == 2
    }

    expect run_command("sample cube -o no/out.obj")
      == CommandResult { exit_code: 3, stderr: "peel: \"no/out.obj\": no such file or folder\n" }
  })
}

// Any tetrahedron in these tests is decoded with these faces.
const peeled_tetrahedron = "f 1 2 3\nf 1 3 4\nf 4 3 2\nf 4 2 1\n"

test "a mesh is encoded and decoded" with scenarios {
  with_tool(() => {
    summary = "4 faces in 27 bytes, of which connectivity takes 1 (2.00 bits a face)\n"
    expect run_command("encode in.obj -o a.peel") == CommandResult { stderr: summary }
    expect run_command("encode - -o b.peel", input: tetrahedron)
      == CommandResult { stderr: summary }

    decoded = "v 1 1 1\nv 1 -1 -1\nv -1 1 -1\nv -1 -1 1\n" + peeled_tetrahedron
    expect run_command("decode a.peel") == CommandResult { stdout: decoded }
    expect run_command("decode b.peel -o out.obj") == CommandResult {}
    expect read_file("out.obj") == decoded
  })
}

test "input that's refused exits with 1, and leaves the output alone" with scenarios {
  with_tool(() => {
    write_file("out", "as it was")
    torus = run_command("sample torus").stdout
    for (input, message) in [
      (torus, "the mesh has 1 handle"),
      (
        tetrahedron.replace("f 1 2 3\n", ""),
        "the mesh has a hole, beside the edge from vertex 2 to vertex 1",
      ),
      (tetrahedron + "v 5 5 5\nv 6 5 5\nf 4 5 6\nf 4 6 5\n", "the mesh is pinched at vertex 4"),
      (tetrahedron + "f 1 2\n", "line 9: this face isn't a triangle"),
      (
        tetrahedron + "f 1 2 3 4\n",
        "more than two faces meet at the edge from vertex 1 to vertex 2",
      ),
      (tetrahedron + "f 1 2 3 4\nf 1 2 3 1\n", "face 6 uses the same vertex twice"),
    ] {
      expect run_command("encode - -o out", input: input) == refusal(message)
    }

    expect run_command("encode out -o other") == refusal("the mesh has no faces")
    expect run_command("decode in.obj -o out") == refusal("this isn't a .peel file")
    expect read_file("out") == "as it was"
  })
}

test "a handle, a pinched point and a short .peel file are refused, and nothing is written"
    with scenarios {
  ring = "v 3 -3 0\nv -3 3 0\nv -3 -3 1\nv 3 3 1\nv -1 -2 3\nv 1 2 3\nv 0 0 15\n"
    + "f 1 2 4\nf 1 4 3\nf 2 3 5\nf 2 5 4\nf 3 4 6\nf 3 6 5\nf 4 5 7\n"
    + "f 4 7 6\nf 5 6 1\nf 5 1 7\nf 6 7 2\nf 6 2 1\nf 7 1 3\nf 7 3 2\n"
  pinched = "v 0 0 0\nv 1 0 0\nv 0 1 0\nv 0 0 1\nv -1 0 0\nv 0 -1 0\nv 0 0 -1\n"
    + "f 1 3 2\nf 1 2 4\nf 2 3 4\nf 3 1 4\nf 1 5 6\nf 1 7 5\nf 5 7 6\nf 6 7 1\n"
  with_tool(() => {
    write_file("ring.obj", ring)
    expect run_command("encode ring.obj -o a.peel") == refusal("the mesh has 1 handle")
    expect run_command("encode - -o a.peel", input: pinched)
      == refusal("the mesh is pinched at vertex 1")
    expect read_file_bytes("a.peel") is none

    write_file("short.peel", "PEEL\u{1}\u{4}\u{0}\u{0}\u{0}^\u{0}\u{2}\u{2}\u{2}")
    expect run_command("decode short.peel") == refusal("the file is damaged or cut short")
  })
}

test "a missing input exits with 2, and so does one that would be overwritten" with scenarios {
  with_tool(() => {
    expect run_command("decode x")
      == CommandResult { exit_code: 2, stderr: "peel: \"x\": no such file or folder\n" }
    expect run_command("encode in.obj -o ./in.obj")
      == CommandResult { exit_code: 2, stderr: "peel: the output would replace the input\n" }
    expect read_file("in.obj") == tetrahedron
  })
}

// Models as they're exported: scans, polygons, split seams and STL.

// It has CR LF, colors, a vertex that no face uses, and faces that count back.
const scanned = "v 9 9 9\r\nv 0 0 0 0.5 0.5 0.5\r\nv 4.000 0 0 1 0 0\r\nv 0 3 0 0 1 0\r\n"
  + "v 0 0 25e-1 0 0 1\r\nf -4 -2 -3\r\nf -4 -3 -1\r\nf -3 -2 -1\r\nf -2 -4 -1\r\n"

test "only a scan's faces and positions are kept, and its pattern can't replace it" with scenarios {
  with_tool(() => {
    write_file("scan.obj", scanned)
    encoded = run_command("encode scan.obj -o scan.peel")
    expect encoded.exit_code == 0 and encoded.stdout == "" and encoded.stderr.starts_with("4 faces")

    stored = read_file_bytes("scan.peel")
    expect run_command("unfold scan.peel -o scan.peel")
      == CommandResult { exit_code: 2, stderr: "peel: the output would replace the input\n" }
    expect read_file_bytes("scan.peel") == stored
    expect run_command("decode scan.peel")
      == CommandResult { stdout: "v 0 0 0\nv 0 3 0\nv 4 0 0\nv 0 0 2.5\n" + peeled_tetrahedron }

    unfolded = run_command("unfold scan.peel -o scan.pdf --size 3")
    expect unfolded.exit_code == 0 and unfolded.stdout == "" and unfolded.stderr.contains("warning")
  })
}

// Encodes the input as a.peel. Returns the number of faces in the summary, and the lines after it.
fn notes_on(input: [u8], options: Str = "") -> (Int?, Text) {
  ran = run_command("encode - -o a.peel {options}", input: input)
  expect ran.exit_code == 0 and ran.stdout == ""
  (ran.stderr.cut(' ').0.to_int(), ran.stderr.cut('\n').1 else "no summary")
}

test "a dart is split by its longer diagonal, which is the one inside it" with scenarios {
  dart = "v -1 0 0\nv 0 1 0\nv 1 0 0\nv 0 6 0\nv 0 3 2\n"
    + "f 1 2 5\nf 2 3 5\nf 3 4 5\nf 4 1 5\nf 1 4 \\\n 3 2\n"
  with_tool(() => {
    expect notes_on(dart) == (6, "note: split 1 polygon\n")
    expect run_command("decode a.peel").stdout
      == "v -1 0 0\nv 0 1 0\nv 0 3 2\nv 0 6 0\nv 1 0 0\n"
        + "f 1 2 3\nf 1 3 4\nf 4 3 5\nf 5 3 2\nf 5 2 4\nf 4 2 1\n"
  })
}

const crossed_prism = "v 0 0 0\nv 4 4 0\nv 4 0 0\nv 0 1 0\nv 0 0 1\nv 4 4 1\nv 4 0 1\nv 0 1 1\n"
  + "f 1 2 6 5\nf 2 3 7 6\nf 3 4 8 7\nf 4 3 2 1\nf 4 1 5 8\nf 5 6 7 8\n"

test "polygons that cross themselves are split too, with a warning" with scenarios {
  bow = "v 0 0 0\nv 4 4 0\nv 4 0 0\nv 0 1 0\nv 2 1 3\n"
    + "f 4 3 2 1\nf 1 2 5\nf 2 3 5\nf 3 4 5\nf 4 1 5\n"
  with_tool(() => {
    expect notes_on(bow)
      == (
        6,
        "note: split 1 polygon\nwarning: couldn't split 1 polygon cleanly, starting at line 6\n",
      )
    expect notes_on(crossed_prism)
      == (
        12,
        "note: split 6 polygons\nwarning: couldn't split 2 polygons cleanly, starting at line 12\n",
      )
  })
}

const seam = "v 1 0 0\nv 0 0 3\nv -1 0 0\nv 0 -2 -2\nv 0 2 -2\nv 1 0 0\nv 0 0 3\nv -1 0 0\n"
  + "f 1 4 5\nf 4 3 5\nf 2 3 4 1\nf 8 7 6 5\n"

test "a split seam is refused with a hint, and welded before any splitting" with scenarios {
  with_tool(() => {
    expect run_command("encode - -o a.peel", input: seam)
      == refusal("the mesh has a hole, beside the edge from vertex 5 to vertex 1; try --weld")
    expect notes_on(seam, "--weld") == (6, "note: split 2 polygons\n")
    expect run_command("decode a.peel").stdout
      == "v 1 0 0\nv 0 -2 -2\nv 0 2 -2\nv 0 0 3\nv -1 0 0\n"
        + "f 1 2 3\nf 1 3 4\nf 4 3 5\nf 5 3 2\nf 5 2 1\nf 5 1 4\n"
  })
}

test "there's a hint just if welding would help, and a refusal has the file's numbers"
    with scenarios {
  with_tool(() => {
    expect run_command("encode - -o a.peel", input: tetrahedron + "f 1 2 2\n")
      == refusal("face 5 uses the same vertex twice; try --weld")

    pinched = "v 9 9 9\nv 9 9 9\nv 0 0 0\nv 1 0 0\nv 0 1 0\nf 3 4 5\nf 5 4 3\n"
      + "v 0 1 0\nv 5 5 5\nv 6 5 5\nf 6 7 8\nf 8 7 6\n"
    expect run_command("encode - -o a.peel", input: pinched)
      == refusal("the mesh is in several separate parts")
    expect run_command("encode - -o a.peel --weld", input: pinched)
      == refusal("the mesh is pinched at vertex 5")
    expect run_command("encode - -o a.peel --weld", input: "f 1 6 2\n" + seam + "f 1 2 6 3\n")
      == refusal("face 6 uses the same vertex twice")
  })
}

test "collapsed faces are noted first, and don't count as polygons" with scenarios {
  with_tool(() => {
    expect notes_on(tetrahedron, "--weld") == (4, "")
    expect notes_on("f 1 1 2 2\n" + tetrahedron.replace("f 1 2 3", "f 1 2 3 1"), "--weld")
      == (4, "note: dropped 1 collapsed face\n")
    expect notes_on(crossed_prism + "f 1 1 1\nf 1 2 1\n", "--weld").1
      == "note: dropped 2 collapsed faces\nnote: split 6 polygons\n"
        + "warning: couldn't split 2 polygons cleanly, starting at line 12\n"
  })
}

fn text_stl(facets: [[Str; 3]]) -> Text {
  var text = "solid wedge\n"
  for facet in facets {
    text.add("  facet normal 0 0 1\n    outer loop\n")
    for corner in facet { text.add("      vertex {corner}\n") }
    text.add("    endloop\n  endfacet\n")
  }

  text + "endsolid wedge\n"
}

const wedge: [[Str; 3]; 5] = [
  ["3 0 0", "0 0 0.1", "3.0 0 0"],
  ["0 0 0", "0 2.5 0", "3 0 0"],
  ["-0.0 0 0", "3.000000e+00 0 0", "0 0 1.0e-01"],
  ["3 0 0", "0 2.5 0", "0 0 0.1"],
  ["0 2.5 0", "0 0 0", "0 0 0.1"],
]

test "a text STL is welded, and peeled from its first facet that's kept" with scenarios {
  with_tool(() => {
    expect notes_on(text_stl(wedge), each("", "--weld")) == (4, "note: dropped 1 collapsed face\n")
    expect run_command("decode a.peel").stdout
      == "v 0 0 0\nv 0 2.5 0\nv 3 0 0\nv 0 0 0.1\n" + peeled_tetrahedron
  })
}

fn binary_stl(height: F32) -> List<u8> {
  points: [[F32; 3]; 4] = [[0, 0, 0], [0, 3, 0], [8, 0, 0], [0, 0, height]]
  var file = copy "solid binary".pad_end(80).bytes
  file.put_le32(4)
  for facet in [[0, 1, 2], [0, 2, 3], [2, 1, 3], [1, 0, 3]] {
    file.grow_by(12, 0)
    for vertex in facet {
      for x in points[vertex] { file.put_le32(x.bits()) }
    }

    file.grow_by(2, 0)
  }

  file
}

test "a binary STL may begin with `solid`, and is refused if it's cut short" with scenarios {
  file = binary_stl(2)
  with_tool(() => {
    write_file("binary.stl", file)
    expect run_command("encode binary.stl -o a.peel").stderr.contains("connectivity")
    expect run_command("decode a.peel").stdout
      == "v 0 0 0\nv 0 3 0\nv 8 0 0\nv 0 0 2\n" + peeled_tetrahedron
    expect notes_on(file) == (4, "")
    expect run_command("encode - -o a.peel", input: file[..file.size - 50])
      == refusal("the STL file is cut short")
  })
}

test "an STL's refusal names a line or coordinates, and never suggests welding" with scenarios {
  with_tool(() => {
    for (input, message) in [
      (
        text_stl(wedge[2..]),
        "the mesh has a hole, beside the edge from vertex (0, 2.5, 0) to vertex (0, 0, 0)",
      ),
      (text_stl(wedge[..1]), "the mesh has no faces"),
      (text_stl(wedge).replace("3.0 ", "nan "), "line 6: the STL file needs a finite number here"),
    ] {
      expect run_command("encode - -o a.peel", input: input) == refusal(message)
    }
  })
}

test "an OBJ that starts as an STL would is still an OBJ" with scenarios {
  start = each("solid part\n", "# \u{0}\n")
  with_tool(() => {
    expect notes_on(start + tetrahedron) == (4, "")
    expect notes_on(start + seam, "--weld") == (6, "note: split 2 polygons\n")
    expect run_command("encode - -o a.peel", input: start + "v 1\n" + tetrahedron)
      == refusal("line 2: a vertex needs three finite numbers")
  })
}

// Patterns.

test "unfold writes a pattern, and says if it's too large or too small" with scenarios {
  with_tool(() => {
    _ = run_command("encode in.obj -o a.peel")
    expect run_command("unfold a.peel -o a.pdf --size 40 --paper letter")
      == CommandResult { stderr: "1 piece on 1 page, for a model of 40 mm\n" }
    expect read_file("a.pdf")?.contains("/MediaBox [0 0 612 792]") == true

    expect run_command("unfold a.peel -o a.pdf --size 3").stderr
      .ends_with("warning: at this size, the number is too small to read on 6 edges\n")
    expect run_command("unfold a.peel -o a.pdf --size 500")
      == refusal("at that size a face is too large for the page, but at 126 mm all would fit")
    expect run_command("unfold a.peel -o a.pdf --size 0").exit_code == 2
    expect run_command("unfold in.obj -o a.pdf") == refusal("this isn't a .peel file")
  })
}

const turned_note = "note: the mesh is inside out, so its faces were turned to point outward\n"

test "unfold turns an inside-out mesh and says so, and decode doesn't" with scenarios {
  vertices = each(
    "v 0 0 0\nv 3 0 0\nv 0 2 0\nv 0 0 1\n",
    "v 1000000 1000000 1000000\nv 1000000.003 1000000 1000000\n"
      + "v 1000000 1000000.002 1000000\nv 1000000 1000000 1000000.001\n",
  )

  with_tool(() => {
    expect run_command("encode - -o a.peel", input: vertices + tetrahedron_faces).exit_code == 0
    expect run_command("decode a.peel") == CommandResult { stdout: vertices + peeled_tetrahedron }
    expect run_command("unfold a.peel -o a.pdf --size 60")
      == CommandResult { stderr: "1 piece on 1 page, for a model of 60 mm\n" + turned_note }

    // The note comes before any warning.
    expect run_command("unfold a.peel -o a.pdf --size 3").stderr
      .contains("mm\n{turned_note}warning")
  })
}

test "a face with no area leaves no number without a mate, and gets no warning" with scenarios {
  ridge = "v 0 0 0\nv 2 0 0\nv 0 2 0\nv 0 0 2\nv 1 0 0\n"
    + "f 1 3 2\nf 1 5 4\nf 5 2 4\nf 1 2 5\nf 2 3 4\nf 3 1 4\n"
  with_tool(() => {
    expect run_command("encode - -o a.peel", input: ridge).exit_code == 0
    expect run_command("unfold a.peel -o a.pdf --size 50")
      == CommandResult { stderr: "1 piece on 1 page, for a model of 50 mm\n" }
  })
}

const inside_note = "note: the printed side goes inside the model\n"

const roof = "v -1 -1 0\nv 1 -1 0\nv 1 1 0\nv -1 1 0\nv 0 0 2\n"
  + "f 1 2 5\nf 2 3 5\nf 3 4 5\nf 4 1 5\nf 4 3 2 1\n"

// Each of these is convex, so all of its folds are ridges.
test "--inside marks ridges and fins as valleys, and adds its note before any warning"
    with scenarios {
  inward = "v 1 1 1\nv 1 -1 -1\nv -1 1 -1\nv -1 -1 1\nf 1 3 2\nf 1 2 4\nf 1 4 3\nf 2 3 4\n"
  fin = "v -1 0 0\nv 1 0 0\nv 0 3 0\nf 1 2 3\nf 1 3 2\n"
  warning = "warning: at this size, the number is too small to read on 6 edges\n"
  (mesh, options, before, after) = each(
    (roof, "", "2 pieces on 2 pages, for a model of 100 mm\n", ""),
    (inward, "--size 40", "1 piece on 1 page, for a model of 40 mm\n{turned_note}", ""),
    (inward, "--size 3", "1 piece on 1 page, for a model of 3 mm\n{turned_note}", warning),
    (fin, "--size 60 --paper a3", "1 piece on 1 page, for a model of 60 mm\n", ""),
  )

  with_tool(() => {
    expect run_command("encode - -o a.peel", input: mesh).stderr.contains("faces")
    expect run_command("unfold a.peel -o out.pdf {options}")
      == CommandResult { stderr: before + after }
    expect run_command("unfold a.peel -o in.pdf {options} --inside")
      == CommandResult { stderr: before + inside_note + after }

    // Each page's key has one line of each kind.
    (mountain, valley) = ("0.6 0.25 0 RG", "0.1 0.3 0.75 RG")
    (some(outside), some(inside)) =
      (read_file("out.pdf"), read_file("in.pdf")) else panic("both were written")
    pages = outside.count("(Page ")
    expect inside.count(mountain) == pages < inside.count(valley) == outside.count(mountain)
    expect inside.count("(print inside)") == pages and not outside.contains("inside")
  })
}

const thin_wedge = "v 0 0 0\nv 100 0 0\nv 0 10 0.02\nv 100 10 0.02\nv 0 10 -0.02\nv 100 10 -0.02\n"
  + "f 1 2 4 3\nf 2 1 5 6\nf 3 4 6 5\nf 1 3 5\nf 2 6 4\n"

test "a thin wedge has no valley, or with --inside no mountain" with scenarios {
  thin_tetrahedron = "v 0 0 0\nv 100 0 0\nv 50 0 0.04\nv 50 10 0\n" + tetrahedron_faces
  mesh = each(thin_wedge, thin_tetrahedron)
  (options, wrong_pen) = each(("", "0.1 0.3 0.75 RG"), ("--inside", "0.6 0.25 0 RG"))
  with_tool(() => {
    expect run_command("encode - -o a.peel", input: mesh).stderr.contains("faces")
    ran = run_command("unfold a.peel -o a.pdf --size 100 {options}")
    expect ran.exit_code == 0 and ran.stdout == "" and ran.stderr.contains("model")

    // Each page's key has one line of each kind.
    file = read_file("a.pdf") else panic("it was written")
    expect file.count(wrong_pen) == file.count("(Page ")
  })
}

test "a pattern with nothing to cut is refused, and the output is left alone" with scenarios {
  line = "v 0 0 0\nv 1 0 0\nv 2 0 0\nv 3 0 0\nf 1 2 3\nf 1 4 2\nf 2 4 3\nf 1 3 4\n"
  hair = "v 0 0 0\nv 100 0 0\nv 50 0.01 0\nf 1 2 3\nf 1 3 2\n"
  point = "v 1 2 3\nv 1 2 3\nv 1 2 3\nf 1 2 3\nf 1 3 2\n"
  too_thin = "the model is too thin to cut out at this size"
  (mesh, options, message) = each(
    (line, "--size 60", too_thin),
    (line, "", too_thin),
    (hair, "--size 100 --inside", too_thin),
    (point, "", "all of the mesh's vertices are at the same place"),
  )

  with_tool(() => {
    write_file("a.pdf", "as it was")
    expect run_command("encode - -o a.peel", input: mesh).stderr.contains("faces")
    expect run_command("unfold a.peel -o a.pdf {options}") == refusal(message)
    expect read_file("a.pdf") == "as it was"
  })
}

test "--inside changes no refusal, and only unfold takes it" with scenarios {
  with_tool(() => {
    _ = run_command("encode - -o a.peel", input: roof)
    too_large = "unfold a.peel --paper letter --size 2000 -o a.pdf"
    expect run_command("{too_large} --inside")
      == run_command(too_large)
      == refusal("at that size a face is too large for the page, but at 130 mm all would fit")
    expect read_file("a.pdf") is none

    for command in ["sample cube", "encode in.obj -o b.peel", "decode a.peel"] {
      expect run_command("{command} --inside") is CommandResult { exit_code: 2, stdout: "", .. }
    }

    expect run_command("unfold --help").stdout.contains("--inside")
  })
}

// An input that's saved again during a run, and a run that fails as it saves its output.

// The tetrahedron at some scale, with a long comment among its vertices.
fn padded(scale: Int, comment_size: Size) -> Text {
  "v {scale} {scale} {scale}\nv {scale} -{scale} -{scale}\n#{"-".repeat(comment_size)}\n"
    + "v -{scale} {scale} -{scale}\nv -{scale} -{scale} {scale}\n"
    + tetrahedron_faces
}

const most_file_operations = 40

// Runs the command on the first version, and calls `save` just before one of its file operations,
// trying each from `first_operation` on. The command has to write what it would for one of the
// versions, or else stop and leave its output alone. Returns whether it wrote.
fn run_during_save(command: Str, versions: [List<u8>], first_operation: Int, save: fn()) -> Bool {
  outputs = versions.map(version => {
    expect run_command("{command} - -o whole", input: version).exit_code == 0
    read_file_bytes("whole")
  })

  write_file("in", versions[0])
  old_output = read_file_bytes("out")
  operation = each(first_operation..=most_file_operations)
  (ran, saved) = sim.pause_at_file_operation(
    operation,
    1m,
    () => run_command("{command} in -o out"),
    _ => save(),
  )

  if operation == most_file_operations { expect saved is none }
  if ran.exit_code == 0 {
    expect outputs.has(read_file_bytes("out"))
  } else {
    expect ran == CommandResult { exit_code: 2, stderr: "peel: {io.error("in", :changed)}\n" }
    expect read_file_bytes("out") == old_output
  }

  ran.exit_code == 0
}

type Change = written_over | renamed_over

// The save is over at once. If it's by a rename, the old file is still whole, so the run goes on.
fn expect_one_version(command: Str, before: [u8], after: [u8]) {
  change = each(Change.all)
  has_written = run_during_save(command, [before, after], 1, () => match change {
    :written_over => write_file("in", after)
    :renamed_over => scenarios.main_host()
      .run_function(() => io.save("in", after) catch _ { panic("the disk works") })
  })

  expect has_written or change == :written_over
}

// The save stops at `partial`, and stays there until the command has ended. Before the first file
// operation, that would look like any other file.
fn expect_no_partial_version(command: Str, before: [u8], partial: [u8]) {
  write_file("out", "as it was")
  _ = run_during_save(command, [before], 2, () => write_file("in", partial))
}

test "a mesh that's saved again while it's read isn't mixed with the old one" with scenarios {
  set_time_limit(120s)

  // A small file is one chunk, and a large one several.
  (size, growth) = (each(100, 1 << 20), each(0, -9, 9))
  with_tool(() => expect_one_version("encode", padded(1, size), padded(2, size + growth)))
}

test "a .peel file that's saved again while it's read isn't mixed with the old one" with scenarios {
  with_tool(() => {
    files = ["pear --detail 8", "sphere --detail 9"].map(shape => {
      _ = run_command("encode - -o a.peel", input: run_command("sample {shape}").stdout)
      read_file_bytes("a.peel") else panic("it was encoded")
    })

    first = each(0, 1)
    expect_one_version("decode", files[first], files[1 - first])
  })
}

test "encode --weld doesn't store a file that's half overwritten" with scenarios {
  set_time_limit(120s)
  (before, after) = (padded(1, 1 << 20), padded(2, 1 << 20))
  partial = after[..1000] + before[1000..]
  with_tool(() => expect_no_partial_version("encode --weld", before, partial))
}

fn texts(before: Str, after: Str) -> List<List<u8>> { [copy before.bytes, copy after.bytes] }

test "no command takes a save that's under way for a version, whatever the input" with scenarios {
  set_time_limit(120s)
  with_tool(() => {
    peels = [tetrahedron, padded(2, 0)].map(mesh => {
      _ = run_command("encode - -o a.peel", input: mesh)
      read_file_bytes("a.peel") else panic("it was encoded")
    })

    (command, versions) = each(
      ("encode", texts(padded(1, 100), padded(2, 100))),
      ("encode", texts(padded(1, 1 << 20), padded(2, 1 << 20))),
      ("encode", texts(roof, roof.replace("v -1 -1", "v -2 -2"))),
      ("encode --weld", texts(seam, seam.replace("v 1 0 0", "v 2 0 0"))),
      ("encode", texts(text_stl(wedge), text_stl(wedge).replace("2.5", "3.5"))),
      ("encode", [binary_stl(2), binary_stl(3)].list()),
      ("decode", peels),
      ("unfold", peels),
    )

    // The save has emptied the file, or has then written half, or has written half in place.
    (before, half) = (versions[0], versions[1][..versions[0].size / 2])
    expect_no_partial_version(command, before, each([], copy half, half + before[half.size..]))
  })
}

test "whatever fails, encode leaves its old output or the new one" with scenarios {
  with_tool(() => {
    _ = run_command("encode - -o a.peel", input: run_command("sample cube").stdout)
    check_all_or_nothing("encode in.obj -o a.peel", reads: ["decode a.peel"])
  })
}

test "whatever fails, decode leaves its old output or the new one" with scenarios {
  with_tool(() => {
    _ = run_command("encode - -o a.peel", input: run_command("sample cube").stdout)
    check_all_or_nothing("decode a.peel -o in.obj", reads: ["encode in.obj -o /dev/stdout"])
  })
}
