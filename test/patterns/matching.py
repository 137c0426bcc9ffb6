"""Matches the paper with the mesh, and checks its lines, numbers and tabs."""
import collections
import itertools
import math

from .geometry import distance_along, following, is_near, point_along
from .mesh_model import NARROW
from .pdf_reader import ROUNDING, Edge


def lie_together(edge, other, slack=0):
    return edge.page == other.page and is_near(edge.line, other.line[::-1], slack)


def glued(paper):
    """Returns the edge that each is folded or glued to."""
    twins, numbered, folds = {}, collections.defaultdict(list), collections.defaultdict(list)
    for at, edge in enumerate(paper.edges):
        (numbered[edge.labels[0].number] if edge.labels else folds[edge.page]).append(at)
    for a, b in numbered.values():
        twins[a], twins[b] = b, a
    for on_page in folds.values():
        for at in on_page:
            [twins[at]] = [b for b in on_page if lie_together(paper.edges[at], paper.edges[b])]
    return twins


def match_by_gluing(paper, mesh):
    """Yields each way in which the glued paper is the mesh, as the mesh's edge for each of its own."""
    twins = glued(paper)
    for start in range(len(mesh.lengths)):
        matched, todo = {}, [(0, start)]
        while todo:
            p, m = todo.pop()
            if p not in matched:
                matched[p] = m
                todo += [(following(p), following(m)), (twins[p], mesh.twins[m])]
            if matched[p] != m or abs(math.dist(*paper.edges[p].line) - mesh.lengths[m]) > ROUNDING:
                break
        else:
            if len(set(matched.values())) == len(paper.edges) == len(mesh.lengths):
                yield matched


def match_by_lengths(paper, mesh):
    """The same, for a mesh whose wider faces all differ. A sliver has no numbers to glue it by."""
    matched, unused = {}, set(range(len(mesh.lengths)))
    for p in range(0, len(paper.edges), 3):
        lengths = [math.dist(*edge.line) for edge in paper.edges[p : p + 3]]
        turns = ([m, following(m), following(following(m))] for m in sorted(unused))
        fits = [t for t in turns if all(abs(mesh.lengths[m] - x) <= ROUNDING for m, x in zip(t, lengths))]
        faces = {turn[0] // 3 for turn in fits}
        assert len(faces) == 1 or faces and faces <= mesh.slivers, f"no one face has the lengths {lengths}"
        matched.update(zip(range(p, p + 3), fits[0]))
        unused -= set(fits[0])
    assert not unused
    return matched


def side_on_paper(edge, start, end):
    line = (point_along(edge.line, start), point_along(edge.line, end))
    beside = [label for label in edge.labels if start < distance_along(edge.line, label.middle) < end]
    return Edge(edge.page, line, beside)


def check_stretches(paper, mesh, matched, slack=0):
    """Each stretch is one fold, or else a seam with its own number, and nothing else is drawn.

    `slack` is how wide the slivers may be in all. Where they end is only known to within that.
    """
    edge_of = {m: paper.edges[p] for p, m in matched.items()}
    uses = collections.Counter(label.number for edge in paper.edges for label in edge.labels)
    assert uses == {str(n + 1): 2 for n in range(len(uses))}, "a number isn't printed exactly twice"

    wanted = [[(side, "cut") for t in tabs for side in zip(t, t[1:])] for tabs in paper.tabs]
    loose_tabs = list(map(list, paper.tabs))
    for stretch in mesh.stretches:
        one, other = (side_on_paper(edge_of[m], start, end) for m, start, end in stretch.sides)
        numbers = [[label.number for label in side.labels] for side in (one, other)]
        assert numbers[0] == numbers[1], f"{numbers[0]} is glued to {numbers[1]}"
        is_seam = not lie_together(one, other, slack)
        if slack and numbers[0]:
            # Thin slivers leave vertices that are all but flat, and a slit there is cut, however fine.
            apart = max(map(math.dist, one.line, other.line[::-1]))
            is_seam = one.page != other.page or apart > stretch.gap + math.hypot(0.001, 0.001)
        assert len(numbers[0]) == (is_seam and math.dist(*one.line) >= NARROW)
        if numbers[0]:
            del uses[numbers[0][0]]
        if not is_seam:
            wanted[one.page].append((one.line, stretch.bend))
            continue

        pens = []
        for side in (one, other):
            tab = next((t for t in loose_tabs[side.page] if is_near((t[0], t[-1]), side.line, slack)), None)
            if tab:
                loose_tabs[side.page].remove(tab)
            pens.append(stretch.bend if tab else "cut")
            wanted[side.page].append((side.line, pens[-1]))
        assert "cut" in pens, "a seam has two tabs"

    assert not uses, f"{uses} are on no seam"
    assert not any(loose_tabs), "a tab stands on no seam"
    for lines, drawn in zip(wanted, paper.lines):
        check_lines(lines, list(drawn), slack)


def check_lines(wanted, drawn, slack):
    """Each line that the mesh calls for is drawn once with its pen, and no other is drawn."""
    for line, pen in wanted:
        if math.dist(*line) >= slack:
            # The two sides of a fine slit are both within the slack, so an exact match comes first.
            ways = itertools.product([0, slack], [line, line[::-1]], drawn)
            found = next((d for by, way, d in ways if d[1] == pen and is_near(way, d[0], by)), None)
            assert found, f"{line} isn't drawn as {pen}"
            drawn.remove(found)
    assert all(math.dist(*line) < slack for line, _ in drawn), f"nothing calls for {drawn}"
