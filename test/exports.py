#!/usr/bin/env python3
"""Sends the largest polygons, STL files and split seams through the built program."""
import filecmp
import math
import os
import struct
import subprocess
import time

PROGRAM = os.environ["PROGRAM"]
MAX_SECONDS = 20


def encode(name, *options, notes=()):
    """Checks the time and the lines after the summary, and returns the name of the output."""
    start = time.monotonic()
    ran = subprocess.run(
        [PROGRAM, "encode", name, "-o", f"{name}.peel", *options], capture_output=True, text=True
    )
    seconds = time.monotonic() - start
    print(f"encode {name}: {seconds:.2f} s")
    assert ran.returncode == 0 and ran.stderr.splitlines()[1:] == list(notes), ran.stderr
    assert seconds < MAX_SECONDS
    return f"{name}.peel"


def decode(name):
    """The triangles, by position."""
    vertices, faces = [None], []
    for line in subprocess.check_output([PROGRAM, "decode", name], text=True).splitlines():
        kind, a, b, c = line.split()
        if kind == "v":
            vertices.append((float(a), float(b), float(c)))
        else:
            faces.append((vertices[int(a)], vertices[int(b)], vertices[int(c)]))
    return faces


def write_obj(name, points, faces):
    with open(name, "w") as file:
        file.writelines("v %d %d %d\n" % point for point in points)
        file.writelines(f"f {' '.join(str(vertex + 1) for vertex in face)}\n" for face in faces)


def check_box(side):
    """However a box of squares is exported, each square is stored as two triangles from its first corner."""
    number, quads = {}, []
    for axis in range(3):
        for level, turn in [(0, -1), (side, 1)]:
            for u in range(side):
                for v in range(side):
                    rim = [(u, v, level), (u + 1, v, level), (u + 1, v + 1, level), (u, v + 1, level)]
                    rim = [point[axis:] + point[:axis] for point in rim[::turn]]
                    quads.append([number.setdefault(point, len(number)) for point in rim])
    points = list(number)
    triangles = [each for a, b, c, d in quads for each in [(a, b, c), (a, c, d)]]
    assert len(triangles) >= 1_000_000

    write_obj("triangles.obj", points, triangles)
    write_obj("quads.obj", points, quads)
    write_obj(
        "seams.obj",
        [points[vertex] for quad in quads for vertex in quad],
        [range(4 * face, 4 * face + 4) for face in range(len(quads))],
    )
    with open("binary.stl", "wb") as file:
        packed = [struct.pack("<3f", *point) for point in points]
        file.write(b"solid box".ljust(80) + struct.pack("<I", len(triangles)))
        file.writelines(bytes(12) + packed[a] + packed[b] + packed[c] + bytes(2) for a, b, c in triangles)
    with open("text.stl", "w") as file:
        lines = ["vertex %e %e %e\n" % point for point in points]
        facet = "facet normal 0 0 0\nouter loop\n%s%s%sendloop\nendfacet\n"
        file.write("solid box\n")
        file.writelines(facet % (lines[a], lines[b], lines[c]) for a, b, c in triangles)
        file.write("endsolid box\n")

    wanted = encode("triangles.obj")
    split = [f"note: split {len(quads):,} polygons"]
    for made in [
        encode("quads.obj", notes=split),
        encode("seams.obj", "--weld", notes=split),
        encode("binary.stl"),
        encode("text.stl"),
    ]:
        assert filecmp.cmp(made, wanted, shallow=False), made


def doubled_area(rim):
    return sum(a[0] * b[1] - a[1] * b[0] for a, b in zip(rim, rim[1:] + rim[:1]))


def check_pyramid(name, outline, without_area=0):
    """The base's triangles add up to the polygon, and none is turned over, so they cover just it."""
    size = len(outline)
    assert size >= 10_000 and doubled_area(outline) > 0
    sides = [((corner + 1) % size, corner, size) for corner in range(size)]
    write_obj(name, [(x, y, 0) for x, y in outline] + [(0, 0, -1)], [range(size)] + sides)
    faces = decode(encode(name, notes=["note: split 1 polygon"]))
    areas = [doubled_area(face) for face in faces if all(z == 0 for _, _, z in face)]
    assert len(areas) == size - 2 and sum(areas) == doubled_area(outline)
    assert min(areas) >= 0 and areas.count(0) == without_area


def polar(radius, angle):
    return round(1e6 * radius * math.cos(angle)), round(1e6 * radius * math.sin(angle))


check_box(289)

teeth = [spot for y in range(0, 5000, 2) for spot in [(1, y), (99, y), (99, y + 1), (1, y + 1)]]
check_pyramid("comb.obj", teeth + [(0, 4999), (0, 0)])
star = [polar(1 + step % 2, step * math.tau / 10_000) for step in range(10_000)]
check_pyramid("star.obj", star)
outer, inner = ([polar(start + step / 100, step / 200) for step in range(5000)] for start in (14, 10))
spiral = outer + inner[::-1]
check_pyramid("spiral.obj", spiral)
check_pyramid("repeated.obj", spiral[:1] + spiral, without_area=1)
