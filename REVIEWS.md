# Reviews

## 2027-01-07, at c1dec16

### Bugs, worst first

**1. The blunt edge of a thin wedge is folded the wrong way, with no warning.** This wedge is convex,
100 by 10 mm, and 0.04 mm thick at its back:

    v 0 0 0
    v 100 0 0
    v 0 10 0.02
    v 100 10 0.02
    v 0 10 -0.02
    v 100 10 -0.02
    f 1 2 4 3
    f 2 1 5 6
    f 3 4 6 5
    f 1 3 5
    f 2 6 4

Encode it, and run `unfold`, with and without `--inside`.
- *Right:* a convex shape has only ridges. So every fold is a mountain, or with `--inside` a valley.
- *Got:* the 100 mm fold along the back, which joins the two broad sides, is a valley, and with
  `--inside` a mountain. The other folds are right. Folding that line as it's marked hides the print,
  or with `--inside` shows it, against rule 8 in NOTES.md and the ticket. With 0.03 for 0.02, there's
  no valley. The tetrahedron (0, 0, 0), (100, 0, 0), (50, 0, 0.04), (50, 10, 0) has the same fault.

**2. With `--weld` or polygons, a file that's saved again during `encode` is stored as a mix of both
versions.** Write `sample pear --detail 224` with `%+.6f` coordinates, and a second version of the same
length with every x doubled. Start `encode --weld` on the first. Once it has had the file open for
2 ms, overwrite the file in place with the second: 5 MB, a pause of 0.5 s, and then the rest.
- *Right:* the old mesh, the new one, or exit code 2, by the last rule in NOTES.md. Without `--weld`,
  this file does get exit code 2.
- *Got:* exit code 0 and no warning, in 10 runs of 10, and a model that's neither version, with some
  vertices from each. A sphere of quads does the same without `--weld`. If the save empties the file
  first, as most do, both get exit code 1 and "the mesh has no faces", even with no pause.

**3. A long outline takes minutes to encode if it runs along y, and seconds along x.** With
n = 100,000, take the outline (0, -5), (n, -5), and then (n - i, i² mod 21) for each i from 0 to n, like
a plotted signal. Extrude it by 10 in z, with a polygon at each end and quads for walls. That's 400,008
triangles. Then turn it a quarter, so that (x, y) becomes (-y, x).
- *Right:* seconds either way, as SPEC.md asks for a million faces. It is ten times the largest polygon
  that README.md gives a time for.
- *Got:* 4 s as it is, and 237 s once it's turned. A square prism with 40,000 corners spaced evenly
  round each end takes 16 s, and one with 100,000 was stopped after 100 s.

### Known gaps, for the owner to decide
- **A tab can show by much more than a corner.** This is the open question in NOTES.md. On the
  two-sided fin (0, 0), (100, 0), (50, 4), both tabs reach 4.6 mm past the faces that they're glued to.
  It isn't only fins: 90 of the sample pear's 267 tabs reach past their faces, by up to 2.3 mm, and so
  do 5 of the 7 on a plate of 100 by 60 by 2 mm, by up to 4.9 mm. Those are inside the model, but can't
  lie flat until they're trimmed or bent. Nothing marks them.
- **A very thin mesh that's inside out isn't turned.** A square rod, 1,000 long and 0.7 across, is
  under the millionth that NOTES.md allows. At `--size 3000` it's 2 mm across and gets no note, so its
  print ends up on the wrong side, with or without `--inside`.

### What was tried, and found right
- Patterns, read back from the PDF by a separate checker, for lengths, overlaps, margins, missing lines
  and paired numbers: spheres, cylinders, cones, bevels, thin plates and isosurfaces, and 400 meshes
  with slivers, about half of them with `--inside`. 400 convex hulls with slivers had no valley. No
  page was seen by eye.
- 500 round trips of oddly written OBJ files, with coordinates from 1e-310 to 1e300. Both kinds of STL,
  whole and cut short, and `--weld`. About 4,000 small flat polygons, against exact arithmetic.
- 1,500 damaged .peel files with mended checksums. None crashed, and `decode` and `unfold` agreed.
- A million faces as a pear, a double cone and a thin tube. Pipes, links, a full disk, an output that's
  the input, and `--inside` with other options and commands.

## 2027-01-07, at cc12ee1

This looked where the review above didn't. The code is the same, so that review's bugs still stand.

### Bugs

**1. `decode` damages its own input if standard output is sent there.** It's minor, as it takes a slip
at the shell, and the model's OBJ text is then in the file.

    peel sample pear | peel encode - -o q.peel
    peel decode q.peel >> q.peel

- *Right:* exit code 2, "the output would replace the input", and q.peel left alone. NOTES.md says that
  an output file is refused if it's the input file. The same command with `-o /dev/stdout` is refused.
- *Got:* exit code 0 and no message. `decode` and `unfold` then refuse q.peel as "damaged or cut short".
  `decode - < q.peel >> q.peel` does the same, and `decode q.peel 1<> q.peel` overwrites the file.

### Known gaps, for the owner to decide
- **Rounding in the file can turn a fin into a valley, with no warning.** Take 16 corners spaced evenly
  round the unit circle from (1, 0), with z = x/3 + y/7, written with four decimals. Make a flat,
  two-sided disc of them: `f 1 2 … 16` and `f 16 … 2 1`. Three of the rim's 16 folds are valleys, or
  mountains with `--inside`, and the other 13 are right. A radius of 0.01 with six decimals does the
  same. The rounding is more than the 0.001 radians that NOTES.md allows a fin.
- **A plain cylinder with a polygon at each end gets numbers that can't be read.** With 32 sides, radius
  1 and height 2, 40 of its 144 numbers are too small, down to 0.3 mm, because the ends are split into
  thin triangles along the rim. There's a warning, but it stays at each size tried, up to 250 mm, and
  260 mm doesn't fit on A4. If the file has each end as a fan from its center, the smallest is 2.9 mm.
- **A polygon that's bridged to an inner outline is refused, though the shape is a sphere.** A square
  with a pyramid standing in its middle may be written as `f 1 2 3 4 1 5 8 7 6 5`. That gets "face 1
  uses the same vertex twice", as NOTES.md says. With four quads in its place, the mesh is accepted.
- **An OBJ that's saved as UTF-16 gets "the STL file is cut short".** So does a .peel file that's given
  to `encode`. That follows the rule for telling an STL, but points the user at the wrong thing.

### What was tried, and found right
- 20,000 small meshes of polygons, sound and damaged, with and without `--weld`, against a separate
  judge: the verdict, the counts, the hint, and that the flaw that's named is really there.
- 400 round trips of 32,000 faces, in files with faces before or among the vertices, negative numbers,
  unused vertices, CR LF and very long lines.
- 9,000 patterns of squashed, spiky or collapsed meshes. None crashed, each number was printed twice, and
  each PDF's index was right. Where it was checked, no edge of a face over 0.06 mm wide lacked its line.
- About 6,000 prisms and shapes of cubes, most of them tilted and with extra corners along their edges,
  with the folds traced back to the shape. No ridge or hollow had the wrong line. About 150 couldn't be
  traced. A few flat sides got a stray fold beside a very thin face, from rounding at six decimals.
- Six shapes at every `--size` under 700 on each paper, for the margins. 400 shapes of cubes, for overlaps
  and the 2 mm gap, and for the same bytes as before `--inside`. Two pages were drawn roughly, and seen.
- 60 million faces, 34 million vertices, a file of 4.4 GB, a million faces of nested triangles, and nine
  outlines of 10,000 corners, also tilted, spiked or two-sided. Each took under 10 s.
- One core, closed streams, standard input that's partly read, and two runs with the same output. A run
  that's interrupted keeps the old output, and leaves a hidden part file until the next one succeeds.
