#!/usr/bin/env python3
"""Builds each model as a modeller would, from nothing but the PDF, and compares it with the mesh."""
import collections
import math
import os
import re
import subprocess

PROGRAM = os.environ["PROGRAM"]
FACE_COLOR, TAB_COLOR, INK = "1 0.9 0.74 rg", "0.88 0.88 0.88 rg", "0 0 0 rg"
ROUNDING = 0.002  # Millimeters. The PDF has three decimal places.


def run(*arguments):
    return subprocess.run([PROGRAM, *arguments], check=True, capture_output=True, text=True).stderr


def sides(polygon):
    return zip(polygon, polygon[1:] + polygon[:1])


def height_above(a, b, p):
    return ((b[0] - a[0]) * (p[1] - a[1]) - (b[1] - a[1]) * (p[0] - a[0])) / math.dist(a, b)


def is_beyond_an_edge(polygon, other):
    return any(all(height_above(a, b, p) < 0.02 for p in other) for a, b in sides(polygon))


def read_page(commands):
    """Returns the faces, the tabs, the lines, and the edge numbers with their middles."""
    faces, tabs, lines, labels = [], [], set(), []
    for command in commands.splitlines():
        path = [(float(x), float(y)) for x, y in re.findall(r"(\S+) (\S+) [ml] ", command)]
        if command.startswith(FACE_COLOR):
            faces.append(path)
        elif command.startswith(TAB_COLOR):
            tabs.append(path)
        elif command.endswith(" S"):
            lines.update(zip(path, path[1:]))
        elif command.startswith(INK) and (text := re.search(r"Tf (.*) Tm \((\d+)\)", command)):
            a, b, c, d, x, y = map(float, text[1].split())
            half = 0.278 * len(text[2])
            labels.append((text[2], (x + a * half + c * 0.36, y + b * half + d * 0.36)))
    return faces, tabs, lines, labels


def paper_model(path):
    """Returns the length of each edge, and the edge that it's folded or glued to."""
    pdf = open(path).read()
    width, height = (float(n) * 25.4 / 72 for n in re.search(r"Box \[0 0 (.*?)\]", pdf)[1].split())
    lengths, twins, edges_numbered = [], {}, collections.defaultdict(list)
    for commands in re.findall(r"stream\n(.*?)\nendstream", pdf, re.S):
        faces, tabs, lines, labels = read_page(commands)
        polygons = faces + tabs
        for index, polygon in enumerate(polygons):
            assert all(9.99 < x < width - 9.99 and 17.99 < y < height - 9.99 for x, y in polygon)
            assert height_above(*polygon[:3]) > 0, "a face is mirrored"
            for other in polygons[:index]:
                assert is_beyond_an_edge(polygon, other) or is_beyond_an_edge(other, polygon)

        edges = [side for face in faces for side in sides(face)]
        assert all((a, b) in lines or is_near_any((b, a), lines) for a, b in edges)
        first = len(lengths)
        lengths += [math.dist(a, b) for a, b in edges]

        folds = set(range(len(edges)))
        for number, middle in labels:
            heights = [height_above(a, b, middle) for a, b in edges]
            [face] = [f for f in range(0, len(edges), 3) if min(heights[f : f + 3]) > 0]
            edge = min(range(face, face + 3), key=heights.__getitem__)
            edges_numbered[number].append(first + edge)
            folds.remove(edge)
        for edge in folds:
            [twin] = [other for other in folds if is_near_any(edges[edge][::-1], [edges[other]])]
            twins[first + edge] = first + twin

    for a, b in edges_numbered.values():
        twins[a], twins[b] = b, a
    return lengths, twins


def is_near_any(line, lines):
    return any(math.dist(line[0], a) < 0.004 and math.dist(line[1], b) < 0.004 for a, b in lines)


def mesh_model(path, size):
    """The same, for an OBJ file at the given size."""
    rows = [line.split() for line in open(path)]
    points = [tuple(map(float, row[1:])) for row in rows if row[0] == "v"]
    edges = [side for row in rows if row[0] == "f" for side in sides([int(n) - 1 for n in row[1:]])]
    scale = size / max(max(axis) - min(axis) for axis in zip(*points))
    index_of = {edge: index for index, edge in enumerate(edges)}
    lengths = [scale * math.dist(points[a], points[b]) for a, b in edges]
    return lengths, [index_of[b, a] for a, b in edges]


def matches_from(paper, mesh, start):
    """Whether the models are the same, if the paper's first edge is the mesh's edge `start`."""
    (paper_lengths, paper_twins), (mesh_lengths, mesh_twins) = paper, mesh
    matched, todo = {}, [(0, start)]
    while todo:
        p, m = todo.pop()
        if p not in matched:
            matched[p] = m
            todo += [(p - p % 3 + (p + 1) % 3, m - m % 3 + (m + 1) % 3)]
            todo += [(paper_twins[p], mesh_twins[m])]
        if matched[p] != m or abs(paper_lengths[p] - mesh_lengths[m]) > ROUNDING:
            return False
    return len(set(matched.values())) == len(paper_lengths) == len(mesh_lengths)


def twist(path):
    """Wrings the shape, so that it differs from its mirror image."""
    lines = open(path).readlines()
    with open(path, "w") as file:
        for line in lines:
            if line.startswith("v"):
                x, y, z = map(float, line.split()[1:])
                cos, sin = math.cos(z / 2), math.sin(z / 2)
                line = f"v {x * cos - 0.8 * y * sin} {x * sin + 0.8 * y * cos} {z + x / 9}\n"
            file.write(line)


for shape, detail, is_twisted, options in [
    ("tetrahedron", 1, False, []),
    ("cube", 4, False, ["--paper", "letter"]),
    ("star", 3, True, ["--paper", "a3", "--size", "200"]),
    ("pear", 16, True, []),
]:
    run("sample", shape, "--detail", str(detail), "-o", "in.obj")
    if is_twisted:
        twist("in.obj")
    run("encode", "in.obj", "-o", "in.peel")
    summary = run("unfold", "in.peel", "-o", "out.pdf", *options)
    print(f"{shape}: {summary}", end="")
    assert "warning" not in summary

    paper = paper_model("out.pdf")
    mesh = mesh_model("in.obj", int(re.search(r"(\d+) mm", summary)[1]))
    assert any(matches_from(paper, mesh, start) for start in range(len(mesh[0])))
