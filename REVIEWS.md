# Reviews

## 2027-01-07, at c1dec16

### Bugs, worst first

**1. The blunt edge of a thin wedge is folded the wrong way, with no warning.** This wedge is convex,
100 by 10 mm, and 0.04 mm thick at its back:

    v 0 0 0
    v 100 0 0
    v 0 10 0.02
    v 100 10 0.02
    v 0 10 -0.02
    v 100 10 -0.02
    f 1 2 4 3
    f 2 1 5 6
    f 3 4 6 5
    f 1 3 5
    f 2 6 4

Encode it, and run `unfold`, with and without `--inside`.
- *Right:* a convex shape has only ridges. So every fold is a mountain, or with `--inside` a valley.
- *Got:* the 100 mm fold along the back, which joins the two broad sides, is a valley, and with
  `--inside` a mountain. The other folds are right. Folding that line as it's marked hides the print,
  or with `--inside` shows it, against rule 8 in NOTES.md and the ticket. With 0.03 for 0.02, there's
  no valley. The tetrahedron (0, 0, 0), (100, 0, 0), (50, 0, 0.04), (50, 10, 0) has the same fault.

**2. With `--weld` or polygons, a file that's saved again during `encode` is stored as a mix of both
versions.** Write `sample pear --detail 224` with `%+.6f` coordinates, and a second version of the same
length with every x doubled. Start `encode --weld` on the first. Once it has had the file open for
2 ms, overwrite the file in place with the second: 5 MB, a pause of 0.5 s, and then the rest.
- *Right:* the old mesh, the new one, or exit code 2, by the last rule in NOTES.md. Without `--weld`,
  this file does get exit code 2.
- *Got:* exit code 0 and no warning, in 10 runs of 10, and a model that's neither version, with some
  vertices from each. A sphere of quads does the same without `--weld`. If the save empties the file
  first, as most do, both get exit code 1 and "the mesh has no faces", even with no pause.

**3. A long outline takes minutes to encode if it runs along y, and seconds along x.** With
n = 100,000, take the outline (0, -5), (n, -5), and then (n - i, i² mod 21) for each i from 0 to n, like
a plotted signal. Extrude it by 10 in z, with a polygon at each end and quads for walls. That's 400,008
triangles. Then turn it a quarter, so that (x, y) becomes (-y, x).
- *Right:* seconds either way, as SPEC.md asks for a million faces. It is ten times the largest polygon
  that README.md gives a time for.
- *Got:* 4 s as it is, and 237 s once it's turned. A square prism with 40,000 corners spaced evenly
  round each end takes 16 s, and one with 100,000 was stopped after 100 s.

### Known gaps, for the owner to decide
- **A tab can show by much more than a corner.** This is the open question in NOTES.md. On the
  two-sided fin (0, 0), (100, 0), (50, 4), both tabs reach 4.6 mm past the faces that they're glued to.
  It isn't only fins: 90 of the sample pear's 267 tabs reach past their faces, by up to 2.3 mm, and so
  do 5 of the 7 on a plate of 100 by 60 by 2 mm, by up to 4.9 mm. Those are inside the model, but can't
  lie flat until they're trimmed or bent. Nothing marks them.
- **A very thin mesh that's inside out isn't turned.** A square rod, 1,000 long and 0.7 across, is
  under the millionth that NOTES.md allows. At `--size 3000` it's 2 mm across and gets no note, so its
  print ends up on the wrong side, with or without `--inside`.

### What was tried, and found right
- Patterns, read back from the PDF by a separate checker, for lengths, overlaps, margins, missing lines
  and paired numbers: spheres, cylinders, cones, bevels, thin plates and isosurfaces, and 400 meshes
  with slivers, about half of them with `--inside`. 400 convex hulls with slivers had no valley. No
  page was seen by eye.
- 500 round trips of oddly written OBJ files, with coordinates from 1e-310 to 1e300. Both kinds of STL,
  whole and cut short, and `--weld`. About 4,000 small flat polygons, against exact arithmetic.
- 1,500 damaged .peel files with mended checksums. None crashed, and `decode` and `unfold` agreed.
- A million faces as a pear, a double cone and a thin tube. Pipes, links, a full disk, an output that's
  the input, and `--inside` with other options and commands.
