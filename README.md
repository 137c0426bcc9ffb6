# peel

Packs a closed triangle mesh's connectivity into two bits a face, in the manner of Edgebreaker, and
replays those bits to peel the model into paper strips that you can print, cut out and glue.

Build it with `stet build -o peel`, and then try:

    ./peel sample pear -o pear.obj          # or tetrahedron, cube, star, sphere or torus
    ./peel encode pear.obj -o pear.peel     # refuses holes, handles and pinched points
    ./peel decode pear.peel -o back.obj     # the same triangles, with the vertices renumbered
    ./peel unfold pear.peel -o pear.pdf     # 18 pieces on 6 pages, for a model of 197 mm
    ./peel unfold pear.peel -o small.pdf --size 150 --paper letter
    ./peel sample pear --detail 224 | ./peel encode - -o million.peel

Meshes are Wavefront OBJ files of triangles. The .peel format is described at the top of
src/peel.stet. It keeps positions exactly, in a section of their own. A million faces come to
251 KB of connectivity and 3 MB of positions.

It exits with 1 if the input is refused, 2 for a wrong command line or a file that can't be read,
and 3 if the output can't be written.

## Making the model
1. Print at 100%, and check the 50 mm ruler at the foot of the page. The printed side is the outside.
2. Cut along the black lines. Fold the brown dash-dot lines as mountains, and the blue dashed ones as
   valleys. The pale lines aren't folded.
3. Glue each edge to the one with the same number, starting from 1, with the gray tab behind. Read a
   number with its edge below it. If neither edge had room for a tab, tape them from behind. The
   orange numbers give the order of the pieces.

## Speed
These are from four cores, with six decimals in each coordinate. An irregular mesh also has its faces
and vertices in no order. `slow/load.py FOLDER ./peel` measures them, and compares several builds.

| | Even mesh | Irregular mesh | Memory |
|---|---|---|---|
| Encode a million faces | 30 ms | 55 ms | 50 MB |
| Encode four million | 125 ms | 210 ms | 135 MB |
| Decode a million | 45 ms | 45 ms | under 20 MB |
| Decode four million | 125 ms | 150 ms | under 40 MB |
| Unfold 5,000 faces | 15 ms | 15 ms | 8 MB |

There's a fast encoder and decoder (src/encoder.stet, src/decoder.stet), and a plain pair
(src/peel.stet) that gives the same bytes. The plain pair says what's wrong with a refused file, reads
the file for `unfold`, and takes over for rare input, such as a mesh of over 33 million vertices.

## What's proved
- No input can crash the code that reads an OBJ file's lines, or the code that checks a .peel file's
  checksum, steps and positions. That goes for both the fast code and the plain.
- Nor can it crash the plain decoder as it replays the steps and reads the positions. Every face that
  this or the plain OBJ reader returns has three vertices that exist.
- The codes of any steps that the plain decoder accepts add up to 2F - 1 bits for F faces.

## What's only tested
- **The rest of the fast encoder and decoder,** including that they don't crash: cutting a file into
  chunks, checking the mesh and walking it, and writing the output. On generated meshes, sound and
  damaged, they have to write the plain pair's bytes, and refuse just what it refuses.
- **The round trip,** on random triangulations, against a plain Edgebreaker, on every list of up to
  seven steps, and on two meshes of a million faces. So is that the encoder writes two bits a face.
- **Which meshes are refused,** against a plain definition of a sphere.
- **The pattern:** that each face is there once with its true lengths, that nothing overlaps or leaves
  the page, and that the numbers match. test/glue.py reads the PDF, folds and glues it, and compares
  the result with the mesh. Each piece has to land where a plain search of the page puts it.

Each time that a .peel file is read, its checksum is checked, and so is that it describes a surface.
`unfold` checks the rebuilt surface. `decode` checks a rule on the steps alone, which is tested
against that check, and against Tutte's count of triangulations.
