# peel

Packs a closed triangle mesh's connectivity into two bits a face, in the manner of Edgebreaker, and
replays those bits to peel the model into paper strips that you can print, cut out and glue.

Build it with `stet build -o peel`, and then try:

    ./peel sample pear -o pear.obj          # or tetrahedron, cube, star, sphere or torus
    ./peel encode pear.obj -o pear.peel     # refuses holes, handles and pinched points
    ./peel decode pear.peel -o back.obj     # the same triangles, with the vertices renumbered
    ./peel unfold pear.peel -o pear.pdf     # 18 pieces on 6 pages, for a model of 197 mm
    ./peel unfold pear.peel -o small.pdf --size 150 --paper letter
    ./peel sample pear --detail 224 | ./peel encode - -o million.peel

Meshes are Wavefront OBJ files of triangles. The .peel format is described at the top of
src/peel.stet. It keeps positions exactly, in a section of their own. A million faces take about
0.2 s to encode or decode, and come to 251 KB of connectivity and 3 MB of positions. A pattern of
5,000 faces takes about half a second.

It exits with 1 if the input is refused, 2 for a wrong command line or a file that can't be read,
and 3 if the output can't be written.

## Making the model
1. Print at 100%, and check the 50 mm ruler at the foot of the page. The printed side is the outside.
2. Cut along the black lines. Fold the brown dash-dot lines as mountains, and the blue dashed ones as
   valleys. The pale lines aren't folded.
3. Glue each edge to the one with the same number, starting from 1, with the gray tab behind. Read a
   number with its edge below it. If neither edge had room for a tab, tape them from behind. The
   orange numbers give the order of the pieces.

## What's proved
- No input can crash the OBJ reader, or the code that checks a .peel file, replays its bits and reads
  its positions. Every face that either one returns has three vertices that exist. The check that
  comes next, of whether those faces form a surface, is only tested.
- The codes of any steps that the decoder accepts add up to 2F - 1 bits for F faces. That the encoder
  writes such steps is only tested.

## What's only tested
- **The round trip,** on random triangulations, against a plain Edgebreaker, on every list of up to
  seven steps, and on two meshes of a million faces.
- **Which meshes are refused,** against a plain definition of a sphere.
- **The pattern:** that each face is there once with its true lengths, that nothing overlaps or leaves
  the page, and that the numbers match. test/glue.py reads the PDF, folds and glues it, and compares
  the result with the mesh.

Each time that a .peel file is read, its checksum is checked, and so is the rebuilt surface.
