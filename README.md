# peel

peel turns a 3D model into a paper pattern that you can print, cut out, fold and glue. It peels the
surface like an orange, lays the strips out on pages, and gives them fold lines, numbers and glue tabs.
It also stores the model in a small .peel file, from which you can get the same triangles back.

The model has to be one closed surface with no hole, handle or pinched point. So a pear will do, but a
doughnut won't. Patterns are meant for up to a few thousand faces, while a stored model may have millions.

## From a mesh to a pattern
These commands build the program, make a sample mesh, store it, and unfold it into a PDF:

    stet build -o peel
    ./peel sample pear -o pear.obj
    ./peel encode pear.obj -o pear.peel
    ./peel unfold pear.peel -o pear.pdf

The last one says `18 pieces on 6 pages, for a model of 197 mm`. Print pear.pdf, and follow the steps
under "Making the model". For a model of your own, give `encode` a Wavefront OBJ file, or a text or
binary STL file, in place of pear.obj. The other samples are `tetrahedron`, `cube`, `star`, `sphere`
and `torus`, which is refused for its handle.

You can choose the model's size in millimeters and the paper, which is `a4` unless you say `a3` or
`letter`. You can also hide the print inside the model, or get the mesh back as an OBJ file:

    ./peel unfold pear.peel -o small.pdf --size 150 --paper letter
    ./peel unfold pear.peel -o blank.pdf --inside
    ./peel decode pear.peel -o back.obj

The decoded mesh has the same triangles in exactly the same places, though its vertices are renumbered.
A file name of `-` reads standard input, as in this command, which stores a million faces:

    ./peel sample pear --detail 224 | ./peel encode - -o million.peel

The program exits with 1 if the input is refused, as when a model is too thin to cut out. It exits with
2 for a wrong command line, or a file that can't be read or is being saved, and with 3 if the output
can't be written.

## Taking a model as it's exported
- **Polygons are split into triangles** on their own corners, even if they're concave or warped. If
  one can't be covered exactly, as when its outline crosses itself, it's split anyway, with a warning.
- **`encode --weld` makes one vertex of all those at exactly the same place,** which closes an OBJ's
  texture seams. Faces that collapse are dropped. There's no tolerance: 0 equals -0, but vertices that
  differ in their last digit stay apart, and still leave a hole. If welding would get a refused file
  accepted, the message ends with `; try --weld`.
- **An STL is always welded.** It's told by its contents, and not by its name. A facet's front goes by
  the order of its corners, and its stored normal is ignored.

NOTES.md has the finer rules, for these and for patterns.

## Making the model
1. Print at 100%, and check the 50 mm ruler at the foot of the page. The printed side is the outside,
   unless you gave `--inside`. If the mesh is inside out, `unfold` turns its faces to point outward, and
   says so.
2. Cut along the black lines. Fold the brown dash-dot lines as mountains, and the blue dashed ones as
   valleys. The pale lines aren't folded. Faces that lie flat together, to within 0.001 radians, are
   taken to be a fin, whose edge is a mountain. So a slit of no width is marked as a mountain too, though
   it has to be folded as a valley.
3. Glue each edge to the one with the same number, starting from 1, with the gray tab behind. Read a
   number with its edge below it. If neither edge had room for a tab, tape them from behind. The
   orange numbers give the order of the pieces.

A tab that would cross a fin's edge, or a ridge that bends by more than 80°, is drawn already trimmed
to fit, so it may be shallow, pointed, notched or slit. Bend a tab round any other fold that it covers.

Faces under 0.05 mm wide, called slivers, need no cutting or gluing unless they add up to that width.
The faces on either side are joined to each other, so one edge may have several numbers, each beside
its own stretch.

### With the print inside
`unfold --inside` makes a model that shows the blank side of the paper. It has the same pieces, pages,
numbers and tabs, but each piece is mirrored, so don't mix the two sets of sheets. These say
`print inside` at the foot.

1. Cut and fold with the print facing you, by the same key: a mountain's crease points toward you, and
   a valley's away. The model's ridges and fins are now valleys, and its hollows are mountains, so the
   paper closes around its print. Fold each tab by its own line too. A slit of no width is marked as a
   valley, like a fin, though it has to be folded as a mountain.
2. **Put the glue on the blank side of the tab,** and not on the gray side. Press it onto the printed
   side of the face that has the same number, so that it ends up inside the model. Tape a seam that has
   no tab on the printed side too.
3. The numbers end up out of sight, and a tab may cover one, so find each pair before you glue it.

## Limits
- **A fin that rounding bends past 0.001 radians** may be folded the wrong way, and then its tabs aren't
  trimmed. A tilted, two-sided disc with four decimals is one. Export it with more digits.
- **An inside-out mesh that's too thin isn't turned,** so its print ends up on the wrong side. That's
  one whose volume is under a millionth of the cube of its size.
- **The numbers round a finely divided polygon** may be too small to read at any size, with a warning,
  as on the ends of a 32-sided cylinder. Export each end as a fan from its center.
- **A polygon that's bridged to an inner outline** is refused for using a vertex twice.
- **An OBJ in UTF-16** is refused as an STL that's cut short. Save it as UTF-8.
- **Standard output that's sent onto the input,** as in `decode a.peel >> a.peel`, isn't noticed, and
  damages the file.
- **Some outlines are still slow,** with a time that grows as the square of their corners. Speed, below,
  says which.
- **A save can't be noticed** if it began before the run and is paused for all of it, or if the file
  comes through a pipe, or by a standard input that's partly read or open for writing.

## Speed
These times are from four cores, with six decimals in each coordinate. An irregular mesh also has its faces
and vertices in no order. `slow/load.py FOLDER ./peel` measures them, and compares several builds.

| | Even mesh | Irregular mesh | Memory |
|---|---|---|---|
| Encode a million faces | 30 ms | 55 ms | 50 MB |
| Encode four million | 125 ms | 210 ms | 135 MB |
| Decode a million | 45 ms | 45 ms | under 20 MB |
| Decode four million | 125 ms | 150 ms | under 40 MB |
| Unfold 5,000 faces | 15 ms | 15 ms | 8 MB |

A million triangles from quads, from STL or with `--weld` take 0.5 to 1.5 s, and up to 550 MB. A prism
on an outline of 100,000 corners usually takes under a second, whichever way it's turned. These are slow:
- A polygon of 10,000 corners takes several seconds if it has a spike of no width or the diagonals that
  it needs are taken, and over 20 if it goes twice round the same outline.
- One of 100,000 takes 20 or 30 s if it's a star of long spikes, or has a long, narrow part that lies
  aslant with its corners exactly in line. It can take longer if it touches itself, as when it's rounded
  more coarsely than its corners are spaced.

## How a model is stored
`encode` spirals over the surface, in the manner of Edgebreaker, and records how each face meets those
before it. These *steps* take about two bits a face, and `unfold` replays them to lay out its strips.
The vertices' positions are kept in a section of their own. A million faces come to 251 KB of steps and
3 MB of positions. The top of src/peel.stet describes the format.

There's a fast encoder and decoder (src/encoder.stet, src/decoder.stet), and a plain pair
(src/peel.stet) that gives the same bytes. The plain pair says what's wrong with a refused file, reads
the file for `unfold`, and takes over for polygons, STL and `--weld`, and for rare input, such as a
mesh of over 33 million vertices.

## What's proved
Most of what's proved is about storing a mesh. Nearly everything about the pattern is only tested.

A *sphere* here is a mesh in one part, with no hole, handle or pinched point, whose faces all face the
same way. That goes by how the faces are joined, so a sphere may still touch or pass through itself.
src/sphere.stet defines a sphere, src/loops.stet defines the steps, and the longer proofs are in
src/proofs/.

- **No input crashes the reading:** scanning an OBJ or STL file, welding it, checking its shape, or
  unpacking a .peel file. Nor can the fast encoder crash while it packs the mesh, or `decode` while it
  makes its lines. Opening the input, splitting polygons, wording a refusal and running out of memory
  aren't covered.
- **Only spheres are accepted,** by `encode`, `decode` and `unfold`, and each face has three vertices
  that exist. `decode` checks just a rule on the steps, but any steps that keep it describe a sphere.
- **`encode` never refuses a sphere of triangles for its shape.** For polygons, that's only tested. An
  STL, or a mesh with `--weld`, is judged after welding, which can pinch a sphere that touches itself.
- **Welding and splitting add no vertex, and move none.** That welding joins just the vertices at the
  same place, and that each face then gets the right vertices, are only tested.
- **The fast pair loses no face.** The fast encoder's steps replay as just the faces that were scanned,
  facing the same way, with the vertices renumbered. The fast decoder's `f` lines have exactly those
  numbers. This says nothing of the vertices' positions. Nor does it cover polygons, STL, `--weld` or
  the faces that `unfold` reads, since those take the plain encoder or decoder.
- **The steps take 2F - 1 bits for F faces,** in the bytes that the fast encoder writes, and in those
  that either decoder accepts.
- **Turning an inside-out mesh doesn't mirror it.** Each face keeps its three vertices, in the opposite
  order, and no vertex moves. Telling that a mesh is inside out, and unfolding it, are only tested.
- **Seen from inside, mountains and valleys swap, and a level edge stays level.** Finding which way
  each edge bends, drawing its line, and so that `--inside` hides the print, are only tested.

## What's checked on every call
- A .peel file's checksum is checked whenever the file is read.
- The fast encoder checks as it walks that each step keeps the decoder's rule. If one doesn't, or
  anything else is in doubt, it leaves the mesh to the plain encoder. So the proofs would hold if it
  took no mesh at all, and it's only tested that it takes every sound one of an ordinary size.
- A model is judged before its polygons are split, so no diagonal has a say in that. The triangles are
  then checked to be a sphere too, and it panics if they aren't.
- The plain encoder checks that its steps describe a sphere in 2F - 1 bits, and panics if they don't.

## What's only tested
- **OBJ and STL files are read rightly,** and a damaged STL is refused.
- **A flat polygon's triangles cover just that polygon,** unless you're warned. Splitting doesn't crash,
  and never changes whether a mesh is accepted.
- **Collapsed faces are dropped,** and `encode`'s notes, warning and hint of `--weld` are right.
- **A stored mesh comes back whole.** `decode` accepts the file that `encode` wrote, and each vertex has
  exactly its own position. The plain pair loses no face either, so `unfold` gets the same faces as
  `decode`. Putting an output together and writing it doesn't crash.
- **A damaged .peel file is refused,** and each refusal names the right flaw.
- **An input is never replaced by the output,** or mixed with a version that's saved during a run.
- **The pattern glues into the mesh,** even if that was inside out, and making it doesn't crash. Each face
  is there once with its true lengths, and nothing overlaps or leaves the page. The numbers match, and
  each line is the cut or fold that the mesh calls for. Where slivers add up to 0.05 mm, the numbers are
  tested, but the lines only in that a convex shape has no valley.
- **No tab crosses a sharp ridge,** and none is trimmed more than it needs. Beside slivers, that's tested
  only on a few ridges and on flat convex shapes.
- **`--inside` hides the print,** and the model is still the mesh, and not its mirror image.

`stet prove` checks the proofs. `stet test --scripts` runs the tests, which are beside the code in src/,
and the scripts in test/, which try the built program.
