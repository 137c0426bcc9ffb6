"""Changes the samples into meshes that are harder to unfold."""
import math
import re

from .geometry import cross, distance_along, minus, point_along
from .mesh_model import size_of


def write_obj(path, points, faces):
    with open(path, "w") as file:
        file.writelines(f"v {x!r} {y!r} {z!r}\n" for x, y, z in points)
        file.writelines(f"f {a + 1} {b + 1} {c + 1}\n" for a, b, c in faces)


def twist(path):
    """Wrings the shape, so that it differs from its mirror image."""
    lines = open(path).readlines()
    with open(path, "w") as file:
        for line in lines:
            if line.startswith("v"):
                x, y, z = map(float, line.split()[1:])
                cos, sin = math.cos(z / 2), math.sin(z / 2)
                line = f"v {x * cos - 0.8 * y * sin} {x * sin + 0.8 * y * cos} {z + x / 9}\n"
            file.write(line)


def as_it_is(obj):
    return obj


def inside_out(obj):
    return re.sub(r"f (\d+) (\d+)", r"f \2 \1", obj)


def roughen(points, rng):
    """Makes every face differ."""
    return [[x + rng.uniform(-0.04, 0.04) for x in point] for point in points]


def flatten_faces(points, faces, rng):
    """Leaves some faces with no area, in each way that can happen."""
    used = set()
    for kind in ["point"] + 3 * ["line", "spike"]:
        a, b, c = rng.choice([face for face in faces if not used & set(face)])
        used |= {v for face in faces if {a, b, c} & set(face) for v in face}
        if kind == "line":
            share = rng.uniform(0.3, 0.7)
            points[c] = [x + share * (y - x) for x, y in zip(points[a], points[b])]
        else:
            points[b] = points[a]
            points[c] = points[a] if kind == "point" else points[c]


def add_slivers(points, faces, ends, rng, count, width):
    """Puts slivers along an edge: end to end, side by side, and inside each other.

    Each new vertex is `width` off the edge's line, where the model is 100 across.
    """
    unit = size_of(points) / 100
    line = [points[v] for v in ends]
    on_line = set(ends)

    # Some vertices are level with an earlier one, or too near it to leave room for a number.
    places = [math.dist(*line) * (tenth + rng.random() / 2) / 10 for tenth in rng.sample(range(1, 9), count)]
    places += [place + rng.choice([0, 0.02 * unit]) for place in places[1:2]]
    for place in places:
        off = cross(minus(*line), [rng.gauss(0, 1) for _ in range(3)])
        new = len(points)
        points.append([x + width * unit * y / math.hypot(*off) for x, y in zip(point_along(line, place), off)])
        choices = []
        for at, face in enumerate(faces):
            for a, b, c in (face[k:] + face[:k] for k in range(3)):
                if {a, b} <= on_line:
                    low, high = sorted(distance_along(line, points[v]) for v in (a, b))
                    if low + unit < place < high - unit or c in on_line:
                        choices.append((at, a, b, c))
        at, a, b, c = rng.choice(choices)
        faces[at : at + 1] = [[a, new, c], [new, b, c], [a, b, new]]
        on_line.add(new)
