#!/usr/bin/env python3
"""Sends meshes of a million faces through the built program, and compares what comes back."""
import filecmp
import os
import random
import subprocess
import time

PROGRAM = os.environ["PROGRAM"]
MAX_SECONDS = 10


def run(*arguments):
    start = time.monotonic()
    subprocess.run([PROGRAM, *arguments], check=True)
    seconds = time.monotonic() - start
    print(f"{' '.join(arguments)}: {seconds:.2f} s")
    assert seconds < MAX_SECONDS


def triangles(path, names):
    """The faces by position, each from its lowest corner. `names` gives each position a number."""
    vertices, faces = [None], []
    for line in open(path):
        kind, a, b, c = line.split()
        if kind == "v":
            vertices.append(names.setdefault((float(a), float(b), float(c)), len(names)))
        else:
            a, b, c = vertices[int(a)], vertices[int(b)], vertices[int(c)]
            faces.append(min(a << 48 | b << 24 | c, b << 48 | c << 24 | a, c << 48 | a << 24 | b))
    return sorted(faces)


def check_round_trip(name):
    run("encode", f"{name}.obj", "-o", f"{name}.peel")
    run("decode", f"{name}.peel", "-o", "back.obj")
    names = {}
    before = triangles(f"{name}.obj", names)
    assert len(before) >= 1_000_000
    assert triangles("back.obj", names) == before


run("sample", "pear", "--detail", "224", "-o", "pear.obj")
check_round_trip("pear")
assert os.path.getsize("pear.peel") < 4_000_000

# Vertices that no face uses change nothing, even where they take the others' numbers past a million.
unused = 700_000
with open("padded.obj", "w") as file:
    file.write("v 0.123456789 0 0\n" * unused)
    for line in open("pear.obj"):
        kind, *numbers = line.split()
        file.write(line if kind == "v" else f"f {' '.join(str(int(n) + unused) for n in numbers)}\n")
run("encode", "padded.obj", "-o", "padded.peel")
assert filecmp.cmp("padded.peel", "pear.peel", shallow=False)

# Two cones, base to base: half a million faces meet at each point, the faces are in no order, and
# the coordinates need all of a float's digits.
ring = 500_000
random.seed(1)
faces = []
for k in range(ring):
    a, b = 3 + k, 3 + (k + 1) % ring
    faces += [f"f 1 {a} {b}\n", f"f 2 {b} {a}\n"]
random.shuffle(faces)
with open("cones.obj", "w") as file:
    file.writelines(f"v {random.random()} {random.random()} {k}\n" for k in range(ring + 2))
    file.writelines(faces)
check_round_trip("cones")
