#!/usr/bin/env python3
"""Builds each model as a modeller would, from nothing but the PDF, and compares it with the mesh."""
import collections
import math
import os
import random
import re
import subprocess
from pathlib import Path

PROGRAM = os.environ["PROGRAM"]
FACE_COLOR, TAB_COLOR, INK = "1 0.9 0.74 rg", "0.88 0.88 0.88 rg", "0 0 0 rg"
PENS = {
    "0 0 0 RG 0.25 w [] 0 d": "cut",  # Black.
    "0.6 0.25 0 RG 0.15 w [2 0.7 0.1 0.7] 0 d": "mountain",  # Brown, dash-dot.
    "0.1 0.3 0.75 RG 0.15 w [1 1] 0 d": "valley",  # Blue, dashed.
    "0.9 0.78 0.6 RG 0.1 w [] 0 d": "level",  # Pale.
}
ROUNDING = 0.002  # Millimeters. The PDF has three decimal places.
LEAST_BEND = 0.002  # Radians.
FOOTER = 17.99  # The key and the ruler are below this.

# An edge of a face on the paper, with the number that stands on it, if any.
Edge = collections.namedtuple("Edge", "page line number has_tab")

# `lines` has each page's lines, with their pens.
Paper = collections.namedtuple("Paper", "edges lines tabs")


class Mesh(collections.namedtuple("Mesh", "lengths twins bends")):
    def has_area(self, edge):
        return has_area(self.lengths[edge - edge % 3 :][:3])


def run(*arguments):
    return subprocess.run([PROGRAM, *arguments], check=True, capture_output=True, text=True).stderr


def sides(polygon):
    return zip(polygon, polygon[1:] + polygon[:1])


def height_above(a, b, p):
    return ((b[0] - a[0]) * (p[1] - a[1]) - (b[1] - a[1]) * (p[0] - a[0])) / math.dist(a, b)


def is_beyond_an_edge(polygon, other):
    edges = [(a, b) for a, b in sides(polygon) if a != b]
    return any(all(height_above(a, b, p) < 0.02 for p in other) for a, b in edges)


def has_area(lengths):
    """The meshes here have no face that's merely thin."""
    return sum(lengths) - 2 * max(lengths) > 3 * ROUNDING


def lengths_of(polygon):
    return [math.dist(a, b) for a, b in sides(polygon)]


def is_near(line, other):
    return all(math.dist(p, q) < 0.004 for p, q in zip(line, other))


def read_page(commands):
    """Returns the faces, the tabs, the lines with their pens, and the numbers with their middles."""
    faces, tabs, lines, labels, key = [], [], [], [], []
    for command in commands.splitlines():
        path = [(float(x), float(y)) for x, y in re.findall(r"(\S+) (\S+) [ml] ", command)]
        if command.startswith(FACE_COLOR):
            faces.append(path)
        elif command.startswith(TAB_COLOR):
            tabs.append(path)
        elif command.endswith(" S"):
            pen = PENS[command[: command.index(" d ") + 2]]
            if path[0][1] > FOOTER:
                lines += [(line, pen) for line in zip(path, path[1:])]
        elif command.startswith(INK) and (text := re.search(r"Tf (.*) Tm \((\d+)\)", command)):
            a, b, c, d, x, y = map(float, text[1].split())
            half = 0.278 * len(text[2])
            labels.append((text[2], (x + a * half + c * 0.36, y + b * half + d * 0.36)))
        elif name := re.search(r"Tm \(([a-z]+)\)", command):
            key.append((name[1], pen))
    assert key == [(name, name) for name in ("cut", "mountain", "valley")]
    return faces, tabs, lines, labels


def read_paper(path):
    """Also checks that nothing is mirrored, overlaps anything else or leaves its page."""
    pdf = open(path).read()
    width, height = (float(n) * 25.4 / 72 for n in re.search(r"Box \[0 0 (.*?)\]", pdf)[1].split())
    paper = Paper([], [], [])
    for page, commands in enumerate(re.findall(r"stream\n(.*?)\nendstream", pdf, re.S)):
        faces, tabs, lines, labels = read_page(commands)
        polygons = faces + tabs
        for index, polygon in enumerate(polygons):
            assert all(9.99 < x < width - 9.99 and FOOTER < y < height - 9.99 for x, y in polygon)
            if polygon in tabs or has_area(lengths_of(polygon)):
                assert height_above(*polygon[:3]) > 0, "a face is mirrored"
            for other in polygons[:index]:
                assert is_beyond_an_edge(polygon, other) or is_beyond_an_edge(other, polygon)

        edges, numbers = [side for face in faces for side in sides(face)], {}
        for number, middle in labels:
            heights = [height_above(a, b, middle) if a != b else 0 for a, b in edges]
            [face] = [f for f in range(0, len(edges), 3) if min(heights[f : f + 3]) > 0]
            edge = min(range(face, face + 3), key=heights.__getitem__)
            assert edge not in numbers
            numbers[edge] = number

        bases = {(tab[0], tab[3]) for tab in tabs}
        assert bases <= set(edges)
        paper.edges.extend(Edge(page, e, numbers.get(at), e in bases) for at, e in enumerate(edges))
        paper.lines.append(lines)
        paper.tabs.append(tabs)
    return paper


def lie_together(edge, other):
    return edge.page == other.page and is_near(edge.line, other.line[::-1])


def glued(paper):
    """Returns the edge that each is folded or glued to."""
    twins, numbered, folds = {}, collections.defaultdict(list), collections.defaultdict(list)
    for at, edge in enumerate(paper.edges):
        (numbered[edge.number] if edge.number else folds[edge.page]).append(at)
    for a, b in numbered.values():
        twins[a], twins[b] = b, a
    for on_page in folds.values():
        for at in on_page:
            [twins[at]] = [b for b in on_page if lie_together(paper.edges[at], paper.edges[b])]
    return twins


def bend(a, b, tip, other_tip):
    """A mountain is where the other face drops behind the front of the face (a, b, tip)."""
    u, v, w = ([x - y for x, y in zip(point, a)] for point in (b, tip, other_tip))
    normal, other_normal = cross(u, v), cross(w, u)
    angle = math.atan2(math.hypot(*cross(normal, other_normal)), dot(normal, other_normal))
    return "level" if angle < LEAST_BEND else "mountain" if dot(normal, w) < 0 else "valley"


def cross(u, v):
    return [u[k - 2] * v[k - 1] - u[k - 1] * v[k - 2] for k in range(3)]


def dot(u, v):
    return sum(x * y for x, y in zip(u, v))


def following(edge):
    return edge - edge % 3 + (edge + 1) % 3


def read_mesh(path, size):
    rows = [line.split() for line in open(path)]
    points = [tuple(map(float, row[1:])) for row in rows if row[0] == "v"]
    edges = [side for row in rows if row[0] == "f" for side in sides([int(n) - 1 for n in row[1:]])]
    scale = size / max(max(axis) - min(axis) for axis in zip(*points))
    index_of = {edge: index for index, edge in enumerate(edges)}
    twins = [index_of[b, a] for a, b in edges]
    tips = [points[edges[following(at)][1]] for at in range(len(edges))]
    mesh = Mesh([scale * math.dist(points[a], points[b]) for a, b in edges], twins, [])
    lines = [(points[a], points[b]) for a, b in edges]

    def tip_beside(edge):
        """Where a face has no area, one that has lies along the same line, running the same way."""
        if mesh.has_area(edge):
            return tips[edge]
        [found] = [at for at, line in enumerate(lines) if mesh.has_area(at) and covers(line, lines[edge])]
        return tips[found]

    for at, (a, b) in enumerate(lines):
        mesh.bends.append("level" if a == b else bend(a, b, tip_beside(at), tip_beside(twins[at])))
    return mesh


def covers(line, other):
    """Whether a line runs through the middle of another, in the same direction."""
    middle = [(x + y) / 2 for x, y in zip(*other)]
    u, v = ([y - x for x, y in zip(*each)] for each in (line, other))
    return dot(u, v) > 0 and sum(math.dist(end, middle) for end in line) < math.dist(*line) + 1e-12


def match_by_gluing(paper, mesh):
    """Yields each way in which the glued paper is the mesh, as the mesh's edge for each of its own."""
    twins = glued(paper)
    for start in range(len(mesh.lengths)):
        matched, todo = {}, [(0, start)]
        while todo:
            p, m = todo.pop()
            if p not in matched:
                matched[p] = m
                todo += [(following(p), following(m)), (twins[p], mesh.twins[m])]
            if matched[p] != m or abs(math.dist(*paper.edges[p].line) - mesh.lengths[m]) > ROUNDING:
                break
        else:
            if len(set(matched.values())) == len(paper.edges) == len(mesh.lengths):
                yield matched


def match_by_lengths(paper, mesh):
    """The same, for a mesh whose faces all differ. One with no area has no numbers to glue it by."""
    matched = {}
    for p in range(0, len(paper.edges), 3):
        lengths = [math.dist(*edge.line) for edge in paper.edges[p : p + 3]]
        turns = ([m, following(m), following(following(m))] for m in range(len(mesh.lengths)))
        fits = [t for t in turns if all(abs(mesh.lengths[m] - x) <= ROUNDING for m, x in zip(t, lengths))]
        assert len({turn[0] // 3 for turn in fits}) == 1, f"no one face has the lengths {lengths}"
        matched.update(zip(range(p, p + 3), fits[0]))
    assert sorted(matched.values()) == list(range(len(mesh.lengths)))
    return matched


def check_numbers(paper, mesh, matched):
    """Returns how many cut edges have no number, which only those of a face with no area may."""
    edge_of = {m: paper.edges[p] for p, m in matched.items()}
    uses = collections.Counter(edge.number for edge in paper.edges)
    missing = 0
    for m, edge in edge_of.items():
        twin = edge_of[mesh.twins[m]]
        if lie_together(edge, twin):
            assert not edge.number and not twin.number
        elif not mesh.has_area(m):
            assert not edge.number
            missing += 1
        elif mesh.has_area(mesh.twins[m]):
            assert edge.number and edge.number == twin.number and uses[edge.number] == 2
        else:
            assert edge.number and uses[edge.number] == 1
    return missing


def check_lines(paper, mesh, matched):
    """Each line that the mesh calls for is drawn once with its pen, and no other is drawn."""
    edge_of = {m: paper.edges[p] for p, m in matched.items()}
    wanted = [[(side, "cut") for t in tabs for side in zip(t, t[1:])] for tabs in paper.tabs]
    for m, edge in edge_of.items():
        twin = edge_of[mesh.twins[m]]
        if not lie_together(edge, twin):
            assert not (edge.has_tab and twin.has_tab)
            wanted[edge.page].append((edge.line, mesh.bends[m] if edge.has_tab else "cut"))
        elif m < mesh.twins[m]:
            wanted[edge.page].append((edge.line, mesh.bends[m]))

    for lines, drawn in zip(wanted, map(list, paper.lines)):
        for line, pen in lines:
            same = (d for d in drawn if d[1] == pen)
            found = next((d for d in same if is_near(line, d[0]) or is_near(line[::-1], d[0])), None)
            assert found, f"{line} isn't drawn as {pen}"
            drawn.remove(found)
        assert not drawn, f"nothing calls for {drawn}"


def twist(path):
    """Wrings the shape, so that it differs from its mirror image."""
    lines = open(path).readlines()
    with open(path, "w") as file:
        for line in lines:
            if line.startswith("v"):
                x, y, z = map(float, line.split()[1:])
                cos, sin = math.cos(z / 2), math.sin(z / 2)
                line = f"v {x * cos - 0.8 * y * sin} {x * sin + 0.8 * y * cos} {z + x / 9}\n"
            file.write(line)


def inside_out(obj):
    return re.sub(r"f (\d+) (\d+)", r"f \2 \1", obj)


def flatten_faces(path, rng):
    """Makes every face differ, and then leaves some with no area, in each way that can happen."""
    rows = [line.split() for line in open(path)]
    points = [[float(x) + rng.uniform(-0.04, 0.04) for x in r[1:]] for r in rows if r[0] == "v"]
    faces = [[int(n) - 1 for n in row[1:]] for row in rows if row[0] == "f"]
    used = set()
    for kind in ["point"] + 3 * ["line", "spike"]:
        a, b, c = rng.choice([face for face in faces if not used & set(face)])
        used |= {v for face in faces if {a, b, c} & set(face) for v in face}
        if kind == "line":
            share = rng.uniform(0.3, 0.7)
            points[c] = [x + share * (y - x) for x, y in zip(points[a], points[b])]
        else:
            points[b] = points[a]
            points[c] = points[a] if kind == "point" else points[c]
    with open(path, "w") as file:
        file.writelines(f"v {x!r} {y!r} {z!r}\n" for x, y, z in points)
        file.writelines(f"f {a + 1} {b + 1} {c + 1}\n" for a, b, c in faces)


def unfold(name, *options, given=lambda obj: obj):
    """Returns the paper, the mesh of in.obj, and what the program said when it was `given` that."""
    Path("given.obj").write_text(given(Path("in.obj").read_text()))
    run("encode", "given.obj", "-o", "in.peel")
    summary = run("unfold", "in.peel", "-o", "out.pdf", *options)
    print(f"{name}: {summary}", end="")
    return read_paper("out.pdf"), read_mesh("in.obj", int(re.search(r"(\d+) mm", summary)[1])), summary


TURNED = "v 0 0 0\nv 3 0 0\nv 0 2 0\nv 0 0 1\nf 1 2 3\nf 1 4 2\nf 2 4 3\nf 3 4 1\n"
Path("in.obj").write_text(TURNED)
paper, _, _ = unfold("an inside-out tetrahedron", "--size", "60")
assert {pen for _, pen in paper.lines[0]} == {"cut", "mountain"}, "the print ends up inside"

RIDGE = "v 0 0 0\nv 2 0 0\nv 0 2 0\nv 0 0 2\nv 1 0 0\nf 1 3 2\nf 1 5 4\nf 5 2 4\nf 1 2 5\nf 2 3 4\nf 3 1 4\n"
Path("in.obj").write_text(RIDGE)
paper, _, summary = unfold("a ridge with a face of no area along it", "--size", "50")
uses = collections.Counter(edge.number for edge in paper.edges if edge.number)
assert set(uses.values()) == {2}, f"a number has no mate: {uses}"
assert "warning" not in summary

pens_used = set()
for shape, detail, is_twisted, options in [
    ("tetrahedron", 1, False, []),
    ("cube", 4, False, ["--paper", "letter"]),
    ("star", 3, True, ["--paper", "a3", "--size", "200"]),
    ("pear", 16, True, []),
]:
    run("sample", shape, "--detail", str(detail), "-o", "in.obj")
    if is_twisted:
        twist("in.obj")
    paper, mesh, summary = unfold(shape, *options)
    assert "warning" not in summary and "note" not in summary

    matched = next(match_by_gluing(paper, mesh))
    assert check_numbers(paper, mesh, matched) == 0
    check_lines(paper, mesh, matched)
    pens_used |= {pen for lines in paper.lines for _, pen in lines}

assert pens_used == set(PENS.values())

# However a mesh's faces point, the model is that shape with its print outside, and not its mirror image.
for shape, detail in [("tetrahedron", 2), ("cube", 2), ("star", 1), ("sphere", 2), ("pear", 3)]:
    run("sample", shape, "--detail", str(detail), "-o", "in.obj")
    twist("in.obj")
    paper, mesh, summary = unfold(f"an inside-out {shape}", given=inside_out)
    assert summary.splitlines()[1].startswith("note: the mesh is inside out")
    matched = next(match_by_gluing(paper, mesh), None)
    assert matched, "with its print outside, the paper isn't the mesh"
    assert check_numbers(paper, mesh, matched) == 0
    check_lines(paper, mesh, matched)

for seed in range(12):
    run("sample", "sphere", "--detail", "4", "-o", "in.obj")
    flatten_faces("in.obj", random.Random(seed))
    paper, mesh, summary = unfold(f"faces with no area, {seed}", "--size", "200")
    assert sum(not mesh.has_area(edge) for edge in range(0, len(mesh.lengths), 3)) == 4 + 3 + 3 * 2

    matched = match_by_lengths(paper, mesh)
    check_lines(paper, mesh, matched)
    assert f"too small to read on {check_numbers(paper, mesh, matched)} edges" in summary
