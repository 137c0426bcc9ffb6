#!/usr/bin/env python3
"""Encodes prisms on outlines of 100,000 corners, which has to be quick however they're turned."""
import math
import os
import random
import subprocess
import time

PROGRAM = os.environ["PROGRAM"]
MAX_SECONDS = 10
CORNERS = 100_000


def check_prism(name, outline, turn, digits="%r"):
    size = len(outline)
    with open("prism.obj", "w") as file:
        line = f"v {digits} {digits} {digits}\n"
        file.writelines(line % turn(x, y, z) for z in (10, 0) for x, y in outline)
        for end in [range(1, size + 1), range(2 * size, size, -1)]:
            file.write(f"f {' '.join(map(str, end))}\n")
        walls = ((a + 1, (a + 1) % size + 1) for a in range(size))
        file.writelines(f"f {a} {a + size} {b + size} {b}\n" for a, b in walls)

    start = time.monotonic()
    command = [PROGRAM, "encode", "prism.obj", "-o", "prism.peel"]
    ran = subprocess.run(command, check=True, capture_output=True, text=True, timeout=MAX_SECONDS)
    print(f"{name}: {time.monotonic() - start:.2f} s")
    assert ran.stderr.splitlines()[1:] == [f"note: split {size + 2:,} polygons"], ran.stderr


def turned_by(*angles):
    """Each turn is about z, and then the axes change places, so three can make any turn."""
    turns = [(math.cos(angle), math.sin(angle)) for angle in angles]

    def turn(x, y, z):
        for cos, sin in turns:
            x, y, z = x * sin + y * cos, z, x * cos - y * sin
        return x, y, z

    return turn


signal = [(0, -5), (CORNERS, -5)] + [(CORNERS - i, i * i % 21) for i in range(CORNERS + 1)]
side = CORNERS // 4
square = [(i, 0) for i in range(side)] + [(side, i) for i in range(side)]
square += [(side - x, side - y) for x, y in square]

for name, outline in [("signal", signal), ("square", square)]:
    check_prism(f"a {name} along x", outline, lambda x, y, z: (x, y, z))
    check_prism(f"a {name} along y", outline, lambda x, y, z: (-y, x, z))

# Rounding decides whether corners that are in line make tiny ears, so it's tried with and without.
rng = random.Random(1)
noise = signal[:2] + [(x, rng.randrange(21)) for x, _ in signal[2:]]
wave = [(0, -5000), (CORNERS, -5000)] + [(x, 3000 * math.sin(x / 3000)) for x, _ in signal[2:]]
for name, outline in [("signal", signal), ("square", square), ("noise", noise), ("wave", wave)]:
    check_prism(f"a {name} on the diagonal", outline, turned_by(math.pi / 4))
    for digits in ["%r", "%.6f"]:
        angles = [rng.uniform(0, math.tau) for _ in range(3)]
        check_prism(f"a {name} turned by {angles}", outline, turned_by(*angles), digits)
