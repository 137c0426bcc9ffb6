"""Works out from a mesh alone what its pattern has to show."""
import collections
import itertools
import math

from .geometry import cross, distance_along, dot, following, lengths_of, minus, point_along, sides

LEAST_BEND = 0.002  # Radians.
NARROW = 0.05  # A narrower face is a sliver, and a shorter stretch needs no number.

Mesh = collections.namedtuple("Mesh", "lengths twins slivers stretches")

# Where two faces that aren't slivers meet, at most `gap` apart. Each of the two sides is an edge of
# the mesh, and how far along it the stretch starts and ends.
Stretch = collections.namedtuple("Stretch", "sides gap bend")


def read_obj(path):
    rows = [line.split() for line in open(path)]
    points = [tuple(map(float, row[1:])) for row in rows if row[0] == "v"]
    return points, [[int(n) - 1 for n in row[1:]] for row in rows if row[0] == "f"]


def size_of(points):
    return max(max(axis) - min(axis) for axis in zip(*points))


def is_sliver(a, b, c):
    return math.hypot(*cross(minus(b, a), minus(c, a))) <= NARROW * max(lengths_of([a, b, c]))


def bend(a, b, tip, other_tip):
    """A mountain is where the other face drops behind the front of the face (a, b, tip)."""
    u, v, w = ([x - y for x, y in zip(point, a)] for point in (b, tip, other_tip))
    normal, other_normal = cross(u, v), cross(w, u)
    angle = math.atan2(math.hypot(*cross(normal, other_normal)), dot(normal, other_normal))
    return "level" if angle < LEAST_BEND else "mountain" if dot(normal, w) < 0 else "valley"


def read_mesh(path, size, is_inside):
    """Returns the mesh with its faces' fronts on the side that should be printed."""
    points, faces = read_obj(path)
    if is_inside:
        faces = [face[::-1] for face in faces]
    scale = size / size_of(points)
    points = [[scale * x for x in point] for point in points]
    edges = [side for face in faces for side in sides(face)]
    index_of = {edge: index for index, edge in enumerate(edges)}
    twins = [index_of[b, a] for a, b in edges]
    lines = [(points[a], points[b]) for a, b in edges]
    slivers = {at for at, face in enumerate(faces) if is_sliver(*(points[v] for v in face))}

    # Which faces meet across slivers is found from where they are, and not by way of the slivers.
    wide = [at for at in range(len(edges)) if at // 3 not in slivers]
    pairs = [(at, twins[at]) for at in wide if at < twins[at] and twins[at] // 3 not in slivers]
    pairs += itertools.combinations([at for at in wide if twins[at] // 3 in slivers], 2)
    stretches = [stretch for pair in pairs if (stretch := shared_stretch(lines, *pair))]
    return Mesh([math.dist(*line) for line in lines], twins, slivers, stretches)


def shared_stretch(lines, edge, other):
    """Returns where two edges run side by side in opposite directions, if they do."""
    start = max(distance_along(lines[edge], lines[other][1]), 0)
    end = min(distance_along(lines[edge], lines[other][0]), math.dist(*lines[edge]))
    a, b = (point_along(lines[edge], distance) for distance in (start, end))
    other_start, other_end = (distance_along(lines[other], point) for point in (b, a))
    other_b, other_a = (point_along(lines[other], distance) for distance in (other_start, other_end))
    gap = max(math.dist(a, other_a), math.dist(b, other_b))
    if end - start > 0.001 and gap < NARROW:
        tip, other_tip = (lines[following(at)][1] for at in (edge, other))
        fold = bend(a, b, tip, minus(other_tip, minus(other_a, a)))
        return Stretch([(edge, start, end), (other, other_start, other_end)], gap, fold)
