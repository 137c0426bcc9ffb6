#!/usr/bin/env python3
"""Times builds on the load that the tool is tuned for, and checks that they write the same bytes.

Usage: slow/load.py FOLDER PROGRAM...   The meshes are made in FOLDER, and kept for the next run.
"""
import filecmp
import multiprocessing
import os
import random
import statistics
import subprocess
import sys
import time

FOLDER, PROGRAMS = sys.argv[1], [os.path.abspath(program) for program in sys.argv[2:]]
ROUNDS = 7

# A pear has 20 × detail² faces.
MODELS = [("even-1m", 224), ("even-4m", 447), ("irregular-1m", 224), ("irregular-4m", 447)]
FIGURES = [("irregular-1k", 7), ("irregular-3k", 12), ("even-5k", 16)]


def flip_edges(faces, rng):
    """Swaps the diagonal of some pairs of faces, so that vertices have from 3 to about 12."""
    across = {}
    for a, b, c in faces:
        across[a, b], across[b, c], across[c, a] = c, a, b
    for a, b, _ in rng.sample(faces, len(faces) // 4):
        c, d = across.get((a, b)), across.get((b, a))
        if c is not None and (c, d) not in across:
            del across[a, b], across[b, a]
            across[c, a], across[a, d], across[d, c] = d, c, a
            across[d, b], across[b, c], across[c, d] = c, d, b
    return [(a, b, c) for (a, b), c in across.items() if a < b and a < c]


def make(name, detail):
    sample = [PROGRAMS[0], "sample", "pear", "--detail", str(detail)]
    rows = [line.split() for line in subprocess.check_output(sample, text=True).splitlines()]
    points = [tuple(map(float, row[1:])) for row in rows if row[0] == "v"]
    faces = [tuple(map(int, row[1:])) for row in rows if row[0] == "f"]
    if name.startswith("irregular"):
        rng = random.Random(detail)
        order = rng.sample(range(len(points)), len(points))
        number = {old + 1: new + 1 for new, old in enumerate(order)}
        points = [tuple(100 * x + rng.uniform(-10, 10) / detail for x in points[v]) for v in order]
        faces = [tuple(number[v] for v in face) for face in flip_edges(faces, rng)]
        rng.shuffle(faces)
    with open(f"{name}.obj", "w") as file:
        file.writelines("v %.6f %.6f %.6f\n" % point for point in points)
        file.writelines("f %d %d %d\n" % face for face in faces)


def measure(command, source, target):
    """Prints each program's median time and peak memory, and leaves its output at `target`."""
    runs = [[] for _ in PROGRAMS]
    for _ in range(ROUNDS):
        for index, program in enumerate(PROGRAMS):
            if os.path.exists(f"out{index}"):
                os.remove(f"out{index}")
            arguments = [program, command, source, "-o", f"out{index}"]
            start = time.monotonic()
            child = subprocess.Popen(arguments, stderr=subprocess.DEVNULL)
            _, status, usage = os.wait4(child.pid, 0)
            runs[index].append((1000 * (time.monotonic() - start), usage.ru_maxrss / 1024))
            assert status == 0 and filecmp.cmp("out0", f"out{index}", shallow=False)
    os.replace("out0", target)
    medians = [map(statistics.median, zip(*results)) for results in runs]
    print(f"{command} {source:18}", *(f"{ms:8.1f} ms {mb:4.0f} MB" for ms, mb in medians))


os.makedirs(FOLDER, exist_ok=True)
os.chdir(FOLDER)

# A child's peak memory is at least its parent's, which is why others make the meshes.
with multiprocessing.get_context("fork").Pool(2) as pool:
    pool.starmap(make, [mesh for mesh in MODELS + FIGURES if not os.path.exists(f"{mesh[0]}.obj")])

for name, _ in MODELS + FIGURES:
    measure("encode", f"{name}.obj", f"{name}.peel")
for name, _ in MODELS:
    measure("decode", f"{name}.peel", "back.obj")
for name, _ in FIGURES:
    measure("unfold", f"{name}.peel", "pattern.pdf")
