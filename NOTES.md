# Notes

## Open questions about the spec
- **"Vertex positions are kept separately."** This is taken to mean a section of their own in the
  same file, so that the two halves can't be mixed up. They are kept exactly, since the decoded mesh
  has to have "the same triangles".
- **A mesh in several separate parts** is neither allowed nor refused by the spec. One spiral can't
  cover it, so it's refused.
- **Holes, handles and pinched points** are judged by vertex numbers, and not by positions. Two
  vertices at the same place stay two vertices, and a surface that passes through itself is accepted.

## Rules that must always hold
1. I get back the triangles that I stored, in the same places and facing the same way.
2. A mesh with a hole, a handle or a pinched point is refused, and a sound one never is.
3. The connectivity takes about two bits a face, and a million faces take seconds either way.
4. A damaged file is refused. It never crashes the tool, or turns into some other shape.
5. Every face is in my pattern exactly once, with its true edge lengths, and never mirrored.
6. Nothing in my pattern overlaps anything else, or leaves the page.
7. Each cut edge's number is on just one other edge, which is the one that it's glued to.
