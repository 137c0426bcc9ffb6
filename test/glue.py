#!/usr/bin/env python3
"""Builds each model as a modeller would, from nothing but the PDF, and compares it with the mesh."""
import collections
import itertools
import math
import os
import random
import re
import subprocess
from pathlib import Path

PROGRAM = os.environ["PROGRAM"]
FACE_COLOR, TAB_COLOR, INK = "1 0.9 0.74 rg", "0.88 0.88 0.88 rg", "0 0 0 rg"
PENS = {
    "0 0 0 RG 0.25 w [] 0 d": "cut",  # Black.
    "0.6 0.25 0 RG 0.15 w [2 0.7 0.1 0.7] 0 d": "mountain",  # Brown, dash-dot.
    "0.1 0.3 0.75 RG 0.15 w [1 1] 0 d": "valley",  # Blue, dashed.
    "0.9 0.78 0.6 RG 0.1 w [] 0 d": "level",  # Pale.
}
ROUNDING = 0.002  # Millimeters. The PDF has three decimal places.
LEAST_BEND = 0.002  # Radians.
FOOTER = 17.99  # The key and the ruler are below this.
INSIDE_NOTE = "note: the printed side goes inside the model\n"

NARROW = 0.05  # A narrower face is a sliver, and a shorter stretch needs no number.

# An edge of a face on the paper, with the numbers that stand on it.
Edge = collections.namedtuple("Edge", "page line labels")
Label = collections.namedtuple("Label", "number middle size across")

# `lines` has each page's lines, with their pens.
Paper = collections.namedtuple("Paper", "edges lines tabs")

Mesh = collections.namedtuple("Mesh", "lengths twins slivers stretches")

# Where two faces that aren't slivers meet, at most `gap` apart. Each of the two sides is an edge of
# the mesh, and how far along it the stretch starts and ends.
Stretch = collections.namedtuple("Stretch", "sides gap bend")


def run(*arguments):
    return subprocess.run([PROGRAM, *arguments], check=True, capture_output=True, text=True).stderr


def sides(polygon):
    return zip(polygon, polygon[1:] + polygon[:1])


def height_above(a, b, p):
    return ((b[0] - a[0]) * (p[1] - a[1]) - (b[1] - a[1]) * (p[0] - a[0])) / math.dist(a, b)


def is_beyond_an_edge(polygon, other):
    edges = [(a, b) for a, b in sides(polygon) if a != b]
    return any(all(height_above(a, b, p) < 0.02 for p in other) for a, b in edges)


def has_area(lengths):
    """Whether the PDF is exact enough to show which way a face goes around."""
    return sum(lengths) - 2 * max(lengths) > 3 * ROUNDING


def lengths_of(polygon):
    return [math.dist(a, b) for a, b in sides(polygon)]


def is_near(line, other, slack=0):
    return all(math.dist(p, q) < 0.004 + slack for p, q in zip(line, other))


def minus(p, q):
    return [x - y for x, y in zip(p, q)]


def distance_along(line, point):
    return dot(minus(point, line[0]), minus(line[1], line[0])) / math.dist(*line)


def point_along(line, distance):
    return [x + (y - x) * distance / math.dist(*line) for x, y in zip(*line)]


def read_page(commands, is_inside):
    """Returns the faces, the tabs, the lines with their pens, and the numbers with their middles."""
    faces, tabs, lines, labels, key = [], [], [], [], []
    for command in commands.splitlines():
        path = [(float(x), float(y)) for x, y in re.findall(r"(\S+) (\S+) [ml] ", command)]
        if is_inside:
            path.reverse()  # Corners are written in the order that's counterclockwise from outside.
        if command.startswith(FACE_COLOR):
            faces.append(path)
        elif command.startswith(TAB_COLOR):
            tabs.append(path)
        elif command.endswith(" S"):
            pen = PENS[command[: command.index(" d ") + 2]]
            if path[0][1] > FOOTER:
                lines += [(line, pen) for line in zip(path, path[1:])]
        elif command.startswith(INK) and (text := re.search(r"Tf (.*) Tm \((\d+)\)", command)):
            a, b, c, d, x, y = map(float, text[1].split())
            half = 0.278 * len(text[2])
            middle = (x + a * half + c * 0.36, y + b * half + d * 0.36)
            assert (c, d) == (-b, a), "a number is in mirror writing"
            labels.append(Label(text[2], middle, math.hypot(a, b), (a, b)))
        elif name := re.search(r"Tm \(([a-z]+)\)", command):
            key.append((name[1], pen))
    assert key == [(name, name) for name in ("cut", "mountain", "valley")]
    assert commands.count("(print inside)") == is_inside
    return faces, tabs, lines, labels


def read_paper(path, is_inside):
    """Also checks that nothing is mirrored, overlaps anything else or leaves its page."""
    pdf = open(path).read()
    width, height = (float(n) * 25.4 / 72 for n in re.search(r"Box \[0 0 (.*?)\]", pdf)[1].split())
    paper = Paper([], [], [])
    for page, commands in enumerate(re.findall(r"stream\n(.*?)\nendstream", pdf, re.S)):
        faces, tabs, lines, labels = read_page(commands, is_inside)
        polygons = faces + tabs
        for index, polygon in enumerate(polygons):
            assert all(9.99 < x < width - 9.99 and FOOTER < y < height - 9.99 for x, y in polygon)
            if polygon in tabs or has_area(lengths_of(polygon)):
                assert height_above(*polygon[:3]) > 0, "a face is mirrored"
            for other in polygons[:index]:
                assert is_beyond_an_edge(polygon, other) or is_beyond_an_edge(other, polygon)

        edges = [Edge(page, side, []) for face in faces for side in sides(face)]
        for label in labels:
            heights = [height_above(a, b, label.middle) if a != b else 0 for _, (a, b), _ in edges]
            around = [range(f, f + 3) for f in range(0, len(edges), 3) if min(heights[f : f + 3]) > 0]
            assert len(around) == 1, f"{label} isn't inside one face"
            edge = edges[min(around[0], key=heights.__getitem__)]
            assert dot(label.across, minus(*edge.line)) < 0, f"{label} isn't read with its edge below it"
            edge.labels.append(label)

        paper.edges.extend(edges)
        paper.lines.append(lines)
        paper.tabs.append(tabs)
    return paper


def lie_together(edge, other, slack=0):
    return edge.page == other.page and is_near(edge.line, other.line[::-1], slack)


def glued(paper):
    """Returns the edge that each is folded or glued to."""
    twins, numbered, folds = {}, collections.defaultdict(list), collections.defaultdict(list)
    for at, edge in enumerate(paper.edges):
        (numbered[edge.labels[0].number] if edge.labels else folds[edge.page]).append(at)
    for a, b in numbered.values():
        twins[a], twins[b] = b, a
    for on_page in folds.values():
        for at in on_page:
            [twins[at]] = [b for b in on_page if lie_together(paper.edges[at], paper.edges[b])]
    return twins


def bend(a, b, tip, other_tip):
    """A mountain is where the other face drops behind the front of the face (a, b, tip)."""
    u, v, w = ([x - y for x, y in zip(point, a)] for point in (b, tip, other_tip))
    normal, other_normal = cross(u, v), cross(w, u)
    angle = math.atan2(math.hypot(*cross(normal, other_normal)), dot(normal, other_normal))
    return "level" if angle < LEAST_BEND else "mountain" if dot(normal, w) < 0 else "valley"


def cross(u, v):
    return [u[k - 2] * v[k - 1] - u[k - 1] * v[k - 2] for k in range(3)]


def dot(u, v):
    return sum(x * y for x, y in zip(u, v))


def following(edge):
    return edge - edge % 3 + (edge + 1) % 3


def read_obj(path):
    rows = [line.split() for line in open(path)]
    points = [tuple(map(float, row[1:])) for row in rows if row[0] == "v"]
    return points, [[int(n) - 1 for n in row[1:]] for row in rows if row[0] == "f"]


def write_obj(path, points, faces):
    with open(path, "w") as file:
        file.writelines(f"v {x!r} {y!r} {z!r}\n" for x, y, z in points)
        file.writelines(f"f {a + 1} {b + 1} {c + 1}\n" for a, b, c in faces)


def size_of(points):
    return max(max(axis) - min(axis) for axis in zip(*points))


def is_sliver(a, b, c):
    return math.hypot(*cross(minus(b, a), minus(c, a))) <= NARROW * max(lengths_of([a, b, c]))


def read_mesh(path, size, is_inside):
    """Returns the mesh with its faces' fronts on the side that should be printed."""
    points, faces = read_obj(path)
    if is_inside:
        faces = [face[::-1] for face in faces]
    scale = size / size_of(points)
    points = [[scale * x for x in point] for point in points]
    edges = [side for face in faces for side in sides(face)]
    index_of = {edge: index for index, edge in enumerate(edges)}
    twins = [index_of[b, a] for a, b in edges]
    lines = [(points[a], points[b]) for a, b in edges]
    slivers = {at for at, face in enumerate(faces) if is_sliver(*(points[v] for v in face))}

    # Which faces meet across slivers is found from where they are, and not by way of the slivers.
    wide = [at for at in range(len(edges)) if at // 3 not in slivers]
    pairs = [(at, twins[at]) for at in wide if at < twins[at] and twins[at] // 3 not in slivers]
    pairs += itertools.combinations([at for at in wide if twins[at] // 3 in slivers], 2)
    stretches = [stretch for pair in pairs if (stretch := shared_stretch(lines, *pair))]
    return Mesh([math.dist(*line) for line in lines], twins, slivers, stretches)


def shared_stretch(lines, edge, other):
    """Returns where two edges run side by side in opposite directions, if they do."""
    start = max(distance_along(lines[edge], lines[other][1]), 0)
    end = min(distance_along(lines[edge], lines[other][0]), math.dist(*lines[edge]))
    a, b = (point_along(lines[edge], distance) for distance in (start, end))
    other_start, other_end = (distance_along(lines[other], point) for point in (b, a))
    other_b, other_a = (point_along(lines[other], distance) for distance in (other_start, other_end))
    gap = max(math.dist(a, other_a), math.dist(b, other_b))
    if end - start > 0.001 and gap < NARROW:
        tip, other_tip = (lines[following(at)][1] for at in (edge, other))
        fold = bend(a, b, tip, minus(other_tip, minus(other_a, a)))
        return Stretch([(edge, start, end), (other, other_start, other_end)], gap, fold)


def match_by_gluing(paper, mesh):
    """Yields each way in which the glued paper is the mesh, as the mesh's edge for each of its own."""
    twins = glued(paper)
    for start in range(len(mesh.lengths)):
        matched, todo = {}, [(0, start)]
        while todo:
            p, m = todo.pop()
            if p not in matched:
                matched[p] = m
                todo += [(following(p), following(m)), (twins[p], mesh.twins[m])]
            if matched[p] != m or abs(math.dist(*paper.edges[p].line) - mesh.lengths[m]) > ROUNDING:
                break
        else:
            if len(set(matched.values())) == len(paper.edges) == len(mesh.lengths):
                yield matched


def match_by_lengths(paper, mesh):
    """The same, for a mesh whose wider faces all differ. A sliver has no numbers to glue it by."""
    matched, unused = {}, set(range(len(mesh.lengths)))
    for p in range(0, len(paper.edges), 3):
        lengths = [math.dist(*edge.line) for edge in paper.edges[p : p + 3]]
        turns = ([m, following(m), following(following(m))] for m in sorted(unused))
        fits = [t for t in turns if all(abs(mesh.lengths[m] - x) <= ROUNDING for m, x in zip(t, lengths))]
        faces = {turn[0] // 3 for turn in fits}
        assert len(faces) == 1 or faces and faces <= mesh.slivers, f"no one face has the lengths {lengths}"
        matched.update(zip(range(p, p + 3), fits[0]))
        unused -= set(fits[0])
    assert not unused
    return matched


def side_on_paper(edge, start, end):
    line = (point_along(edge.line, start), point_along(edge.line, end))
    beside = [label for label in edge.labels if start < distance_along(edge.line, label.middle) < end]
    return Edge(edge.page, line, beside)


def check_stretches(paper, mesh, matched, slack=0):
    """Each stretch is one fold, or else a seam with its own number, and nothing else is drawn.

    `slack` is how wide the slivers may be in all. Where they end is only known to within that.
    """
    edge_of = {m: paper.edges[p] for p, m in matched.items()}
    uses = collections.Counter(label.number for edge in paper.edges for label in edge.labels)
    assert uses == {str(n + 1): 2 for n in range(len(uses))}, "a number isn't printed exactly twice"

    wanted = [[(side, "cut") for t in tabs for side in zip(t, t[1:])] for tabs in paper.tabs]
    loose_tabs = list(map(list, paper.tabs))
    for stretch in mesh.stretches:
        one, other = (side_on_paper(edge_of[m], start, end) for m, start, end in stretch.sides)
        numbers = [[label.number for label in side.labels] for side in (one, other)]
        assert numbers[0] == numbers[1], f"{numbers[0]} is glued to {numbers[1]}"
        is_seam = not lie_together(one, other, slack)
        if slack and numbers[0]:
            # Thin slivers leave vertices that are all but flat, and a slit there is cut, however fine.
            apart = max(map(math.dist, one.line, other.line[::-1]))
            is_seam = one.page != other.page or apart > stretch.gap + math.hypot(0.001, 0.001)
        assert len(numbers[0]) == (is_seam and math.dist(*one.line) >= NARROW)
        if numbers[0]:
            del uses[numbers[0][0]]
        if not is_seam:
            wanted[one.page].append((one.line, stretch.bend))
            continue

        pens = []
        for side in (one, other):
            tab = next((t for t in loose_tabs[side.page] if is_near((t[0], t[-1]), side.line, slack)), None)
            if tab:
                loose_tabs[side.page].remove(tab)
            pens.append(stretch.bend if tab else "cut")
            wanted[side.page].append((side.line, pens[-1]))
        assert "cut" in pens, "a seam has two tabs"

    assert not uses, f"{uses} are on no seam"
    assert not any(loose_tabs), "a tab stands on no seam"
    for lines, drawn in zip(wanted, paper.lines):
        check_lines(lines, list(drawn), slack)


def check_lines(wanted, drawn, slack):
    """Each line that the mesh calls for is drawn once with its pen, and no other is drawn."""
    for line, pen in wanted:
        if math.dist(*line) >= slack:
            # The two sides of a fine slit are both within the slack, so an exact match comes first.
            ways = itertools.product([0, slack], [line, line[::-1]], drawn)
            found = next((d for by, way, d in ways if d[1] == pen and is_near(way, d[0], by)), None)
            assert found, f"{line} isn't drawn as {pen}"
            drawn.remove(found)
    assert all(math.dist(*line) < slack for line, _ in drawn), f"nothing calls for {drawn}"


def check_warning(paper, summary):
    small = sum(label.size < 1.2 for edge in paper.edges for label in edge.labels)
    assert re.findall(r"warning.* on (\d+) edge", summary) == ([str(small)] if small else [])


def twist(path):
    """Wrings the shape, so that it differs from its mirror image."""
    lines = open(path).readlines()
    with open(path, "w") as file:
        for line in lines:
            if line.startswith("v"):
                x, y, z = map(float, line.split()[1:])
                cos, sin = math.cos(z / 2), math.sin(z / 2)
                line = f"v {x * cos - 0.8 * y * sin} {x * sin + 0.8 * y * cos} {z + x / 9}\n"
            file.write(line)


def as_it_is(obj):
    return obj


def inside_out(obj):
    return re.sub(r"f (\d+) (\d+)", r"f \2 \1", obj)


def roughen(points, rng):
    """Makes every face differ."""
    return [[x + rng.uniform(-0.04, 0.04) for x in point] for point in points]


def flatten_faces(points, faces, rng):
    """Leaves some faces with no area, in each way that can happen."""
    used = set()
    for kind in ["point"] + 3 * ["line", "spike"]:
        a, b, c = rng.choice([face for face in faces if not used & set(face)])
        used |= {v for face in faces if {a, b, c} & set(face) for v in face}
        if kind == "line":
            share = rng.uniform(0.3, 0.7)
            points[c] = [x + share * (y - x) for x, y in zip(points[a], points[b])]
        else:
            points[b] = points[a]
            points[c] = points[a] if kind == "point" else points[c]


def add_slivers(points, faces, ends, rng, count, width):
    """Puts slivers along an edge: end to end, side by side, and inside each other.

    Each new vertex is `width` off the edge's line, where the model is 100 across.
    """
    unit = size_of(points) / 100
    line = [points[v] for v in ends]
    on_line = set(ends)

    # Some vertices are level with an earlier one, or too near it to leave room for a number.
    places = [math.dist(*line) * (tenth + rng.random() / 2) / 10 for tenth in rng.sample(range(1, 9), count)]
    places += [place + rng.choice([0, 0.02 * unit]) for place in places[1:2]]
    for place in places:
        off = cross(minus(*line), [rng.gauss(0, 1) for _ in range(3)])
        new = len(points)
        points.append([x + width * unit * y / math.hypot(*off) for x, y in zip(point_along(line, place), off)])
        choices = []
        for at, face in enumerate(faces):
            for a, b, c in (face[k:] + face[:k] for k in range(3)):
                if {a, b} <= on_line:
                    low, high = sorted(distance_along(line, points[v]) for v in (a, b))
                    if low + unit < place < high - unit or c in on_line:
                        choices.append((at, a, b, c))
        at, a, b, c = rng.choice(choices)
        faces[at : at + 1] = [[a, new, c], [new, b, c], [a, b, new]]
        on_line.add(new)


def sides_to_print(seed):
    """Trying every mesh both ways would take over a minute."""
    return [[], ["--inside"]] if seed < 4 else [[]]


def size_in(summary):
    return int(re.search(r"(\d+) mm", summary)[1])


def unfold(name, *options, given=as_it_is):
    """Returns the paper, the mesh of in.obj, and what the program said when it was `given` that."""
    Path("given.obj").write_text(given(Path("in.obj").read_text()))
    run("encode", "given.obj", "-o", "in.peel")
    summary = run("unfold", "in.peel", "-o", "out.pdf", *options)
    print(f"{name}: {summary}", end="")
    is_inside = "--inside" in options
    return read_paper("out.pdf", is_inside), read_mesh("in.obj", size_in(summary), is_inside), summary


TURNED = "v 0 0 0\nv 3 0 0\nv 0 2 0\nv 0 0 1\nf 1 2 3\nf 1 4 2\nf 2 4 3\nf 3 4 1\n"
Path("in.obj").write_text(TURNED)
paper, _, _ = unfold("an inside-out tetrahedron", "--size", "60")
assert {pen for _, pen in paper.lines[0]} == {"cut", "mountain"}, "the print ends up inside"

RIDGE = "v 0 0 0\nv 2 0 0\nv 0 2 0\nv 0 0 2\nv 1 0 0\nf 1 3 2\nf 1 5 4\nf 5 2 4\nf 1 2 5\nf 2 3 4\nf 3 1 4\n"
Path("in.obj").write_text(RIDGE)
paper, _, summary = unfold("a ridge with a face of no area along it", "--size", "50")
uses = collections.Counter(label.number for edge in paper.edges for label in edge.labels)
assert set(uses.values()) == {2}, f"a number has no mate: {uses}"
assert "warning" not in summary

pens_used = set()
for shape, detail, is_twisted, options in [
    ("tetrahedron", 1, False, []),
    ("cube", 4, False, ["--paper", "letter"]),
    ("star", 3, True, ["--paper", "a3", "--size", "200"]),
    ("pear", 16, True, []),
]:
    run("sample", shape, "--detail", str(detail), "-o", "in.obj")
    if is_twisted:
        twist("in.obj")
    paper, mesh, summary = unfold(shape, *options)
    assert "warning" not in summary and "note" not in summary

    check_stretches(paper, mesh, next(match_by_gluing(paper, mesh)))
    pens_used |= {pen for lines in paper.lines for _, pen in lines}

assert pens_used == set(PENS.values())

# However a mesh's faces point, the model is that shape with its print outside, and not its mirror image.
for shape, detail in [("tetrahedron", 2), ("cube", 2), ("star", 1), ("sphere", 2), ("pear", 3)]:
    run("sample", shape, "--detail", str(detail), "-o", "in.obj")
    twist("in.obj")
    paper, mesh, summary = unfold(f"an inside-out {shape}", given=inside_out)
    assert summary.splitlines()[1].startswith("note: the mesh is inside out")
    matched = next(match_by_gluing(paper, mesh), None)
    assert matched, "with its print outside, the paper isn't the mesh"
    check_stretches(paper, mesh, matched)

# With --inside, it's that shape with its print inside, and again not its mirror image.
pens_used = set()
for (shape, detail, options), given in itertools.product(
    [
        ("tetrahedron", 2, []),
        ("cube", 2, ["--paper", "letter"]),
        ("star", 2, ["--paper", "a3", "--size", "200"]),
        ("pear", 3, []),
    ],
    [as_it_is, inside_out],
):
    run("sample", shape, "--detail", str(detail), "-o", "in.obj")
    twist("in.obj")
    paper, mesh, summary = unfold(f"a {shape} with its print inside", "--inside", *options, given=given)
    assert summary == run("unfold", "in.peel", "-o", "outside.pdf", *options) + INSIDE_NOTE
    matched = next(match_by_gluing(paper, mesh), None)
    assert matched, "with its print inside, the paper isn't the mesh"
    check_stretches(paper, mesh, matched)
    outward = read_mesh("in.obj", size_in(summary), is_inside=False)
    assert not any(match_by_gluing(paper, outward)), "this shape can't tell inside from outside"
    pens_used |= {pen for lines in paper.lines for _, pen in lines}

assert pens_used == set(PENS.values())

run("sample", "sphere", "--detail", "4", "-o", "sphere.obj")
for seed in range(12):
    rng = random.Random(seed)
    points, faces = read_obj("sphere.obj")
    points = roughen(points, rng)
    flatten_faces(points, faces, rng)
    write_obj("in.obj", points, faces)
    for side in sides_to_print(seed):
        paper, mesh, summary = unfold(f"faces with no area, {seed}", "--size", "200", *side)
        assert len(mesh.slivers) == 4 + 3 + 3 * 2
        check_stretches(paper, mesh, match_by_lengths(paper, mesh))
        check_warning(paper, summary)

# The slivers that lie along one edge never add up to 0.05 mm. A third of the meshes are inside out too.
for seed, (count, width) in itertools.product(range(30), [(5, 0), (3, 0.004), (1, 0.045)]):
    rng = random.Random(seed)
    run("sample", ["sphere", "star"][seed % 2], "--detail", "1", "-o", "in.obj")
    points, faces = read_obj("in.obj")
    points = roughen(points, rng)
    for ends in rng.sample([(a, b) for face in faces for a, b in sides(face) if a < b], 5):
        add_slivers(points, faces, ends, rng, count, width)
    write_obj("in.obj", points, faces)
    given = inside_out if seed % 3 == 0 else as_it_is
    for side in sides_to_print(seed):
        paper, mesh, summary = unfold(f"slivers of {width} mm, {seed}", "--size", "100", *side, given=given)
        assert len(mesh.slivers) >= 5 * count
        check_stretches(paper, mesh, match_by_lengths(paper, mesh), NARROW if width else 0)
        check_warning(paper, summary)
