"""Points, lines and polygons, on the paper and in space."""
import math


def minus(p, q):
    return [x - y for x, y in zip(p, q)]


def dot(u, v):
    return sum(x * y for x, y in zip(u, v))


def cross(u, v):
    return [u[k - 2] * v[k - 1] - u[k - 1] * v[k - 2] for k in range(3)]


def sides(polygon):
    return zip(polygon, polygon[1:] + polygon[:1])


def lengths_of(polygon):
    return [math.dist(a, b) for a, b in sides(polygon)]


def following(edge):
    """The next edge of the same face, where each face has three in a row."""
    return edge - edge % 3 + (edge + 1) % 3


def height_above(a, b, p):
    return ((b[0] - a[0]) * (p[1] - a[1]) - (b[1] - a[1]) * (p[0] - a[0])) / math.dist(a, b)


def distance_along(line, point):
    return dot(minus(point, line[0]), minus(line[1], line[0])) / math.dist(*line)


def point_along(line, distance):
    return [x + (y - x) * distance / math.dist(*line) for x, y in zip(*line)]


def is_near(line, other, slack=0):
    return all(math.dist(p, q) < 0.004 + slack for p, q in zip(line, other))
