# Notes

## Open questions about the spec
- **A short edge in a crowd of slivers,** such as on the rim of a finely divided cone, comes under two
  rules: a stretch under 0.05 mm needs no number, and a crowd is treated like other faces. The second
  is taken to win, so the edge is numbered and counts in the warning. Should the first?

## Rules that must always hold
1. I get back the triangles that I stored, in the same places and facing the same way.
2. A mesh with a hole, a handle or a pinched point is refused, and a sound one never is.
3. The connectivity takes about two bits a face, and a million faces take seconds either way.
4. A damaged file is refused. It never crashes the tool, or turns into some other shape.
5. Every face is in my pattern exactly once, with its true edge lengths, and never mirrored.
6. Nothing in my pattern overlaps anything else, or leaves the page.
7. Every number on an edge is printed exactly twice, on the two stretches that I glue together.
8. My finished model has its print outside, and is never the mirror image of my mesh.

## Other rules that a user would notice
- Positions are kept exactly, in a section of their own in the same file.
- A mesh in several separate parts is refused.
- Holes, handles and pinched points are judged by vertex numbers, and not by positions. Two vertices
  at the same place stay two vertices, and a surface that passes through itself is accepted.
- Only positions and faces are kept. Normals, textures, colors, groups and vertices that no face uses
  are dropped, and -0 may come back as 0.
- A mesh is also refused if it's empty, or has a face that isn't a triangle, a face that uses a vertex
  twice, an edge with more than two faces, or neighbors that face opposite ways.
- An OBJ line ends with LF or CR LF, and can't be continued with a backslash.
- Faces with no area are accepted. A mesh that's all at one place can be stored, but not unfolded.
- A face under 0.05 mm wide is a *sliver*. It's in the pattern with its true lengths, but has no line,
  number or tab. A piece of nothing else is counted, but has no orange number.
- Two wider faces that meet across slivers are neighbors along the *stretch* that they share. If the
  paper carries on there, it's one fold, drawn once. Otherwise it's a seam with its own number, and a
  tab on one side if there's room. So an edge may have several numbers.
- If slivers that are joined to the faces are all that's in a tab's way, it stands just beyond them,
  under 0.05 mm from its stretch.
- A stretch under 0.05 mm long has no number, and isn't warned of.
- Slivers side by side are a *crowd* if they add up to 0.05 mm anywhere along a stretch, or if there
  are 1,000. They're then cut, folded and given tabs like other faces, even along their short edges.
  A seam there is numbered on both sides, or on neither if one of its faces has no area to write in.
- A fold in a crowd is taken at its middle, from the first faces on either side that are wider or
  that reach 0.05 mm from it. It's drawn as level if 1,000 slivers come first.
- An edge under 0.001 mm long has no line or number.
- Two neighboring faces that lie flat together, to within 0.001 radians, are a fin, and are folded as
  a mountain.
- A face's front is the side from which its corners go counterclockwise, and that side is printed.
- A mesh is inside out if its signed volume is negative by more than a millionth of the cube of its
  size. `unfold` then turns every face, and says so in a note after the summary. No other mesh is
  turned, and `encode` and `decode` turn nothing.
- A file's units are ignored. Without `--size`, the model is large enough for its edges to average
  20 mm, and is at least 100 mm, unless its longest edge would then be wider than the page.
- A `--size` at which a face won't fit on the page is refused, with a size that would fit. One at
  which numbers are missing or under 1.2 mm gets a warning, which counts the sides of those seams.
- Pages have a 10 mm margin, and pieces are at least 2 mm apart. A piece leaves room for 5 mm tabs on
  every side, and counts as leaving the page once it's longer than the page, even if it would fit
  from corner to corner.
- Faces may touch in a piece, and an overlap of under 0.001 mm counts as touching.
- An output file is replaced whole or not at all, and is refused if it's the input file, whether that's
  named or given by `<`.
- An input file that's saved again during a run is read as either the old one or the new one, or else
  the run stops with exit code 2. A change is noticed by the file's size and time.
