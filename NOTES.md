# Notes

## Open questions about the spec
None.

## Rules that must always hold
1. I get back the triangles that I stored, in the same places and facing the same way.
2. A mesh with a hole, a handle or a pinched point is refused, and a sound one never is.
3. The connectivity takes about two bits a face, and a million faces take seconds either way.
4. A damaged file is refused. It never crashes the tool, or turns into some other shape.
5. Every face is in my pattern exactly once, with its true edge lengths, and never mirrored as it's seen
   from the side of the paper that ends up outside.
6. Nothing in my pattern overlaps anything else, or leaves the page.
7. Every number on an edge is printed exactly twice, on the two stretches that I glue together.
8. My finished model is never the mirror image of my mesh. Its print is outside, unless I ask for
   `--inside`. If I follow the lines and numbers, no tab shows, and nor does any print with `--inside`.
   README.md lists the limits.
9. The stored model is one that I saved, and never a mix of two. No vertex is added or moved, and unless
   I'm warned, a flat polygon's triangles cover exactly that polygon, facing the same way.
10. Splitting polygons never gets a sound mesh refused, or a flawed one accepted.
11. Without `--weld`, a file that was accepted before polygons and STL were gives the same bytes and
    messages, just as fast.
12. A file or message that a change doesn't name stays as it was, and just as fast. That includes the
    sample pear's pattern, and the split of any polygon of up to 1,000 corners.

## Other rules that a user would notice
- Positions are kept exactly, in a section of their own in the same file.
- A mesh in several separate parts is refused.
- Holes, handles and pinched points are judged by vertex numbers, after any welding, and not by
  positions. Unless they're welded, two vertices at the same place stay two vertices. A surface that
  passes through itself is accepted.
- Only positions and faces are kept. Normals, textures, colors, groups and vertices that no face uses
  are dropped, and -0 may come back as 0.
- A mesh is also refused if it's empty, or has a face that's written with under three corners, a face
  that uses a vertex twice, an edge with more than two faces, or neighbors that face opposite ways.
- An OBJ line ends with LF or CR LF. An `f` line that ends in a backslash, outside a comment, continues
  on the next. Messages give the line that the face starts on.
- A backslash straight after a third corner with a slash, as in `f 1/1 2/2 3/3\`, is passed over if the
  file is then a sound mesh of triangles, unless `--weld` is given. In any other file the line continues.
- A polygon of n corners becomes n - 2 triangles on those corners. A split is *clean* if, seen along
  the polygon's average normal, its triangles cover just the polygon, and none is turned over.
- A diagonal is never an edge of the mesh, or an earlier polygon's diagonal. Of the clean splits that
  remain, one in which every triangle has area is preferred. Then a quad takes its shorter diagonal, or
  on a tie the one from its first corner. If none remains, any sound split is used, with a warning.
- A warped polygon's triangle that's seen edge on is worse than one that's seen to have area, and better
  than one with none at all. So a quad gives up its shorter diagonal to avoid one.
- An outline that crosses itself has no clean split, but one that only touches itself may. A polygon
  with no average normal is split cleanly only if none of its triangles has any area.
- In splitting, a difference that's only the rounding of a 64-bit float counts as none, up to about a
  billionth of the polygon's size. So corners that are in line as decimals make no area.
- Faces keep their order, so the peel starts at the first that's kept, on its first edge.
- A file is an STL if it's the size that a binary one's count calls for. So is one that has no OBJ
  vertex, and either starts with `solid` or `facet` or has a control character in its first 84 bytes.
  Any other is an OBJ.
- An STL is always welded. A facet's front goes by the order of its corners, and its normal isn't read.
  Coordinates are kept exactly, as the 32-bit values if it's binary.
- An STL is refused, with the word `STL`, if it's cut short or malformed, has anything after its end or
  has a coordinate that isn't finite. Text may be in either case, and several solids make one mesh.
- Welding makes one vertex of all those at exactly the same place, where 0 equals -0, before any
  splitting. Consecutive corners that are then one vertex count once, even if they already were one. A
  face that's left with under three has *collapsed*, and is dropped.
- If an OBJ is refused, and `--weld` would get it accepted, the message ends with `; try --weld`.
- A refusal never blames a diagonal. It names an OBJ's vertices, faces and lines by the file's numbers,
  a welded vertex by the lowest of its numbers, and an STL's vertices by their coordinates.
- `encode`'s summary counts triangles. After it come a note of collapsed faces, a note of split polygons
  and a warning of those that weren't split cleanly, each only if there are any.
- Faces with no area are accepted. A mesh that's all at one place can be stored, but not unfolded.
- A pattern that would have no cut line is refused, with `the model is too thin to cut out at this size`.
  A face that's too large for the page is reported first.
- A face under 0.05 mm wide is a *sliver*. It's in the pattern with its true lengths, but has no line,
  number or tab. A piece of nothing else is counted, but has no orange number.
- Two wider faces that meet across slivers are neighbors along the *stretch* that they share. If the
  paper carries on there, it's one fold, drawn once. Otherwise it's a seam with its own number, and a
  tab on one side if there's room. So an edge may have several numbers.
- If slivers that are joined to the faces are all that's in a tab's way, it stands just beyond them,
  under 0.05 mm from its stretch.
- A stretch under 0.05 mm long has no number, and isn't warned of.
- Slivers side by side are a *crowd* if they add up to 0.05 mm anywhere along a stretch, or if there
  are 1,000. They're then cut, folded and given tabs like other faces, even along their short edges.
  A seam there is numbered on both sides, or on neither if one of its faces has no area to write in.
  So an edge under 0.05 mm long in a crowd is numbered, and counts in the warning.
- A fold in a crowd is taken at its middle, from the first faces on either side that are wider or
  that reach 0.05 mm from it. It's drawn as level if 1,000 slivers come first.
- An edge under 0.001 mm long has no line or number.
- Two neighboring faces that lie flat together, to within 0.001 radians, are a fin, and are folded as
  a mountain, or as a valley with `--inside`.
- A fold across slivers goes the way that the surface turns, even past half a turn. So a convex mesh has
  no valley, however thin it is, and the end of a slot that narrows toward its mouth is a valley.
- A *sharp* ridge is a fin's edge, or bends by more than 80° from flat. A tab is laid straight out from
  its seam, behind one face after another, and is trimmed along the first sharp ridge that each part
  of it would cross. It may then be a triangle, or have a notch. It goes on over any other fold.
- If a sharp ridge starts under a tab and runs away from the seam, the tab is slit from there.
- A trimmed tab is kept however small it is, and on the same side of its seam. The room for the whole
  tab is kept too, so no other tab or piece moves. Beside slivers, it fits to within 0.05 mm.
- Across slivers, a ridge is sharp if the whole fold is, or if the slivers double back. In a crowd, it's
  sharp if its own faces or its fold say so, unless that's just the tab's own fold marked again.
- A face's front is the side from which its corners go counterclockwise. That side is printed, or with
  `--inside` the back is.
- With `--inside`, each page's pieces are those without it, mirrored from left to right, so the cuts,
  tabs, numbers and pages are the same. Numbers still read normally, with their edges below them.
- Folds are marked as they're seen from the printed side, also at a tab. So `--inside` swaps mountains
  and valleys, and leaves the pale lines and the key alone.
- With `--inside`, the foot of each page says `print inside`. `note: the printed side goes inside the
  model` comes after the summary and any other note, and before any warning. Only `unfold` takes the flag.
- A mesh is inside out if its signed volume is negative by more than a millionth of the cube of its
  size. `unfold` then turns every face, and says so in a note after the summary, with `--inside` too.
  No other mesh is turned, and `encode` and `decode` turn nothing.
- A file's units are ignored. Without `--size`, the model is large enough for its edges to average
  20 mm, and is at least 100 mm, unless its longest edge would then be wider than the page.
- A `--size` at which a face won't fit on the page is refused, with a size that would fit. One at
  which numbers are missing or under 1.2 mm gets a warning, which counts the sides of those seams.
- Pages have a 10 mm margin, and pieces are at least 2 mm apart. A piece leaves room for 5 mm tabs on
  every side, and counts as leaving the page once it's longer than the page, even if it would fit
  from corner to corner.
- Faces may touch in a piece, and an overlap of under 0.001 mm counts as touching.
- An output file is replaced whole or not at all, and is refused if it's the input file, whether that's
  named or given by `<`. Standard output isn't checked.
- An input file that's saved again during a run is read as either the old one or the new one, or else
  the run stops with exit code 2, even if the save is only half done. A change is noticed by the file's
  size and time, so a save that began before the run is only noticed if it goes on during it.
