# Notes

## Open questions about the spec
None.

## Rules that must always hold
1. I get back the triangles that I stored, in the same places and facing the same way. No vertex is added
   or moved, and unless I'm warned, a flat polygon's triangles cover exactly that polygon, facing its way.
2. A mesh with a hole, a handle or a pinched point is refused, and a sound one never is, however its
   polygons are split.
3. The connectivity takes about two bits a face, and a million faces take seconds either way.
4. A damaged file is refused. It never crashes the tool, or turns into some other shape.
5. The stored model is one that I saved, and never a mix of two.
6. Every face is in my pattern exactly once, with its true edge lengths. Neither a face nor my finished
   model is ever mirrored, as it's seen from outside.
7. Nothing in my pattern overlaps anything else, or leaves the page.
8. Every number on an edge is printed exactly twice, on the two stretches that I glue together.
9. If I follow the lines and numbers, no tab shows. The print is outside, or with `--inside` none of it
   shows. README.md lists the limits.

## Other rules that a user would notice

### Files
- An output file is replaced whole or not at all, and is refused if it's the input file, whether that's
  named or given by `<`.
- An input that's saved again during a run is read as the old version or the new one, or else the run
  stops, even if the save is only half done. A change is noticed by the file's size and time.
- An OBJ line ends with LF or CR LF. An `f` line that ends in a backslash, outside a comment, continues
  on the next, and messages give the line that the face starts on. But without `--weld`, a backslash
  straight after a third corner with a slash, as in `f 1/1 2/2 3/3\`, is passed over if the file is then
  a sound mesh of triangles.
- A file is an STL if it's the size that a binary one's count calls for. So is one that has no OBJ
  vertex, and either starts with `solid` or `facet` or has a control character in its first 84 bytes.
  Any other is an OBJ.
- An STL is refused, with the word `STL`, if it's cut short or malformed, has anything after its end or
  has a coordinate that isn't finite. Text may be in either case, and several solids make one mesh. A
  binary one's coordinates are kept as their 32-bit values.

### Meshes
- Only positions and faces are kept. Normals, textures, colors, groups and vertices that no face uses
  are dropped, and -0 may come back as 0.
- A face's front is the side from which its corners go counterclockwise. Faces keep their order, so the
  peel starts at the first that's kept, on its first edge.
- A mesh is also refused if it's empty or in several separate parts, or has a face that's written with
  under three corners, a face that uses a vertex twice, an edge with more than two faces, or neighbors
  that face opposite ways.
- Faces with no area are accepted. So are two vertices at one place, which stay two unless they're welded.
- Welding comes before any splitting. Consecutive corners that are then one vertex count once, even if
  they already were one. A face that's left with under three has *collapsed*.
- A refusal never blames a diagonal. It names an OBJ's vertices, faces and lines by the file's numbers,
  a welded vertex by the lowest of its numbers, and an STL's vertices by their coordinates.
- `encode`'s summary counts triangles. After it come a note of collapsed faces, a note of split polygons
  and a warning of those that weren't split cleanly, each only if there are any.

### Polygons
- A split is *clean* if, seen along the polygon's average normal, its triangles cover just the polygon,
  and none is turned over. An outline that only touches itself may have one. A polygon with no average
  normal has one only if none of its triangles has any area.
- A diagonal is never an edge of the mesh, or an earlier polygon's diagonal. Of the clean splits that
  remain, the one whose worst triangle is best is preferred. A triangle that's seen to have area is
  best, then one of a warped polygon that's seen edge on, and then one with no area at all. Other things
  being equal, a quad takes its shorter diagonal, or on a tie the one from its first corner.
- In splitting, a difference that's only the rounding of a 64-bit float counts as none, up to about a
  billionth of the polygon's size. So corners that are in line as decimals make no area.

### Sizes and pages
- A file's units are ignored. Without `--size`, the model is large enough for its edges to average
  20 mm, and is at least 100 mm, unless its longest edge would then be wider than the page.
- A `--size` at which a face won't fit on the page is refused, with a size that would fit. Failing that,
  a pattern with no cut line is refused, with `the model is too thin to cut out at this size`. A mesh
  that's all at one place can be stored, but not unfolded.
- Pages have a 10 mm margin, and pieces are at least 2 mm apart. A piece leaves room for 5 mm tabs on
  every side, and counts as leaving the page once it's longer than the page, even if it would fit
  from corner to corner.
- Faces may touch in a piece, and an overlap of under 0.001 mm counts as touching. An edge under
  0.001 mm long has no line or number.
- A mesh is inside out if its signed volume is negative. Only `unfold` turns one, with `--inside` too.
- Only `unfold` takes `--inside`. It mirrors each page's pieces from left to right, but numbers still
  read normally.
- After `unfold`'s summary come its note of a turned mesh, then `note: the printed side goes inside the
  model`, and then a warning if numbers are missing or under 1.2 mm, which counts the sides of those seams.

### Slivers
- A sliver is in the pattern with its true lengths, but has no line, number or tab. A piece of nothing
  else is counted, but has no orange number.
- Two wider faces that meet across slivers share a *stretch*. If the paper carries on there, it's one
  fold, drawn once. Otherwise it's a seam, with a tab on one side if there's room. A stretch under
  0.05 mm long has no number, and isn't warned of.
- A fold across slivers goes the way that the surface turns, even past half a turn. So a convex mesh has
  no valley, however thin it is, and the end of a slot that narrows toward its mouth is a valley.
- Slivers side by side are a *crowd* if they add up to 0.05 mm anywhere along a stretch, or if there
  are 1,000. They're then cut, folded, numbered and given tabs like other faces, even along edges under
  0.05 mm long, which count in the warning. But if one of a seam's faces has no area to write in,
  neither side is numbered.
- A fold in a crowd is taken at its middle, from the first faces on either side that are wider or
  that reach 0.05 mm from it. It's drawn as level if 1,000 slivers come first.

### Tabs
- The ridges that README.md says a tab is trimmed at are *sharp*. A tab is laid straight out from its
  seam, behind one face after another, and each part of it ends at the first sharp ridge that it meets.
  If one starts under the tab and runs away from the seam, the tab is slit from there.
- A trimmed tab is kept however small it is, and on the same side of its seam. The room for the whole
  tab is kept too, so no other tab or piece moves.
- Beside slivers, a tab fits to within 0.05 mm. If slivers that are joined to the faces are all that's in
  its way, it stands just beyond them, under 0.05 mm from its stretch.
- Across slivers, a ridge is sharp if the whole fold is, or if the slivers double back. In a crowd, it's
  sharp if its own faces or its fold say so, unless that's just the tab's own fold marked again.
