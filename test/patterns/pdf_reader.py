"""Reads a pattern's PDF, knowing nothing of its mesh."""
import collections
import math
import re

from .geometry import dot, height_above, lengths_of, minus, sides

FACE_COLOR, TAB_COLOR, INK = "1 0.9 0.74 rg", "0.88 0.88 0.88 rg", "0 0 0 rg"
PENS = {
    "0 0 0 RG 0.25 w [] 0 d": "cut",  # Black.
    "0.6 0.25 0 RG 0.15 w [2 0.7 0.1 0.7] 0 d": "mountain",  # Brown, dash-dot.
    "0.1 0.3 0.75 RG 0.15 w [1 1] 0 d": "valley",  # Blue, dashed.
    "0.9 0.78 0.6 RG 0.1 w [] 0 d": "level",  # Pale.
}
ROUNDING = 0.002  # Millimeters. The PDF has three decimal places.
FOOTER = 17.99  # The key and the ruler are below this.

# An edge of a face on the paper, with the numbers that stand on it.
Edge = collections.namedtuple("Edge", "page line labels")
Label = collections.namedtuple("Label", "number middle size across")

# `lines` has each page's lines, with their pens.
Paper = collections.namedtuple("Paper", "edges lines tabs")


def is_beyond_an_edge(polygon, other):
    edges = [(a, b) for a, b in sides(polygon) if a != b]
    return any(all(height_above(a, b, p) < 0.02 for p in other) for a, b in edges)


def has_area(lengths):
    """Whether the PDF is exact enough to show which way a face goes around."""
    return sum(lengths) - 2 * max(lengths) > 3 * ROUNDING


def read_page(commands, is_inside):
    """Returns the faces, the tabs, the lines with their pens, and the numbers with their middles."""
    faces, tabs, lines, labels, key = [], [], [], [], []
    for command in commands.splitlines():
        path = [(float(x), float(y)) for x, y in re.findall(r"(\S+) (\S+) [ml] ", command)]
        if is_inside:
            path.reverse()  # Corners are written in the order that's counterclockwise from outside.
        if command.startswith(FACE_COLOR):
            faces.append(path)
        elif command.startswith(TAB_COLOR):
            tabs.append(path)
        elif command.endswith(" S"):
            pen = PENS[command[: command.index(" d ") + 2]]
            if path[0][1] > FOOTER:
                lines += [(line, pen) for line in zip(path, path[1:])]
        elif command.startswith(INK) and (text := re.search(r"Tf (.*) Tm \((\d+)\)", command)):
            a, b, c, d, x, y = map(float, text[1].split())
            half = 0.278 * len(text[2])
            middle = (x + a * half + c * 0.36, y + b * half + d * 0.36)
            assert (c, d) == (-b, a), "a number is in mirror writing"
            labels.append(Label(text[2], middle, math.hypot(a, b), (a, b)))
        elif name := re.search(r"Tm \(([a-z]+)\)", command):
            key.append((name[1], pen))
    assert key == [(name, name) for name in ("cut", "mountain", "valley")]
    assert commands.count("(print inside)") == is_inside
    return faces, tabs, lines, labels


def read_paper(path, is_inside):
    """Also checks that nothing is mirrored, overlaps anything else or leaves its page."""
    pdf = open(path).read()
    width, height = (float(n) * 25.4 / 72 for n in re.search(r"Box \[0 0 (.*?)\]", pdf)[1].split())
    paper = Paper([], [], [])
    for page, commands in enumerate(re.findall(r"stream\n(.*?)\nendstream", pdf, re.S)):
        faces, tabs, lines, labels = read_page(commands, is_inside)
        polygons = faces + tabs
        for index, polygon in enumerate(polygons):
            assert all(9.99 < x < width - 9.99 and FOOTER < y < height - 9.99 for x, y in polygon)
            if polygon in tabs or has_area(lengths_of(polygon)):
                assert height_above(*polygon[:3]) > 0, "a face is mirrored"
            for other in polygons[:index]:
                assert is_beyond_an_edge(polygon, other) or is_beyond_an_edge(other, polygon)

        edges = [Edge(page, side, []) for face in faces for side in sides(face)]
        for label in labels:
            heights = [height_above(a, b, label.middle) if a != b else 0 for _, (a, b), _ in edges]
            around = [range(f, f + 3) for f in range(0, len(edges), 3) if min(heights[f : f + 3]) > 0]
            assert len(around) == 1, f"{label} isn't inside one face"
            edge = edges[min(around[0], key=heights.__getitem__)]
            assert dot(label.across, minus(*edge.line)) < 0, f"{label} isn't read with its edge below it"
            edge.labels.append(label)

        paper.edges.extend(edges)
        paper.lines.append(lines)
        paper.tabs.append(tabs)
    return paper
