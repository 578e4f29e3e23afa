"""A simulation of the tanker that shares nothing with the program. Keep it that way.

It drives a plan by integrating the bodies' angles, and measures clearance from corners and sides.
"""
import cmath
import math

STEP = 0.05
SUBSTEPS = 20
TOLERANCE = 0.003  # metres that this and the program may differ by


def statements(text):
    for line in text.splitlines():
        head, _, values = line.partition("#")[0].partition(":")
        if head.strip():
            points = [complex(*map(float, word.split(","))) for word in values.split() if "," in word]
            words = [word for word in values.split() if "," not in word]
            yield head.split()[0], points, dict(zip(words[::2], map(float, words[1::2])))


def read_vehicle(text):
    bodies = []
    for kind, _, numbers in statements(text):
        if kind == "hose":
            hose = dict(numbers, body=len(bodies) - 1)
        else:
            bodies.append(dict(numbers, nose=numbers["wheelbase"] + numbers["front"]))
    return bodies, hose


def read_farm(text):
    lines, buildings, exits = [], [], []
    for kind, points, numbers in statements(text):
        if kind == "start":
            start, angle = points[0], math.radians(90 - numbers["bearing"])
        elif kind == "collect":
            target = points[0]
        elif kind == "exit":
            exits.append(list(zip(points, points[1:] + points[:1])))
        else:
            points += points[:1] if kind in ("building", "post") else []
            lines += [(a, b, numbers.get("radius", 0)) for a, b in zip(points, points[1:])]
            if kind == "building":
                buildings.append(list(zip(points, points[1:])))
    return start, angle, target, lines, buildings, exits


def unit(angle):
    return complex(math.cos(angle), math.sin(angle))


def frames(bodies, axle, angles):
    """Returns each body's rear axle and heading."""
    placed = [(axle, unit(angles[0]))]
    for body, angle in zip(bodies[1:], angles[1:]):
        coupling = placed[-1][0] - body["hitch"] * placed[-1][1]
        placed.append((coupling - body["wheelbase"] * unit(angle), unit(angle)))
    return placed


def drive(bodies, start, angle, steerings):
    """Yields the bodies' frames at the start, and after a step at each steering angle."""
    axle, angles, length = start - bodies[0]["nose"] * unit(angle), [angle] * len(bodies), STEP / SUBSTEPS
    yield frames(bodies, axle, angles)
    for steering in steerings:
        for _ in range(SUBSTEPS):
            speed, turns = length, [length * math.tan(math.radians(steering)) / bodies[0]["wheelbase"]]
            for i, body in enumerate(bodies[1:], 1):
                fold = angles[i - 1] - angles[i]
                assert abs(math.degrees(fold)) <= body["fold"] + 0.05, "it jackknifes"
                coupling = complex(speed, -body["hitch"] * turns[-1]) * unit(fold)
                speed = coupling.real
                turns.append(coupling.imag / body["wheelbase"])
            axle += length * unit(angles[0] + turns[0] / 2)
            angles = [angle + turn for angle, turn in zip(angles, turns)]
        yield frames(bodies, axle, angles)


def to_line(place, a, b):
    share = 0 if a == b else min(1, max(0, ((place - a) / (b - a)).real))
    return abs(place - a - share * (b - a))


def side(place, a, b):
    return ((b - a).conjugate() * (place - a)).imag


def corners_of(body, frame):
    half = body["width"] / 2
    offsets = [(body["nose"], half), (-body["rear"], half), (-body["rear"], -half), (body["nose"], -half)]
    return [frame[0] + frame[1] * complex(*offset) for offset in offsets]


def is_around(sides, place):
    return abs(sum(cmath.phase((b - place) / (a - place)) for a, b in sides)) > math.pi


def is_out(bodies, pose, exits):
    corners = [corner for pair in zip(bodies, pose) for corner in corners_of(*pair)]
    return any(
        all(is_around(sides, corner) or any(to_line(corner, *side) <= TOLERANCE for side in sides) for corner in corners)
        for sides in exits)


def distance(body, frame, a, b):
    corners = corners_of(body, frame)
    sides = list(zip(corners, corners[1:] + corners[:1]))
    is_inside = all(side(a, c, d) > 0 for c, d in sides)
    if is_inside or any(side(a, c, d) * side(b, c, d) < 0 > side(c, a, b) * side(d, a, b) for c, d in sides):
        return 0
    return min(min(to_line(c, a, b), to_line(a, c, d), to_line(b, c, d)) for c, d in sides)


def is_blocked(outlet, target, buildings):
    if abs(outlet - target) <= 0.5:
        return False
    end = target + 0.5 * (outlet - target) / abs(outlet - target)
    return any(
        is_around(walls, end)
        or any(side(a, outlet, end) * side(b, outlet, end) <= 0 >= side(outlet, a, b) * side(end, a, b) for a, b in walls)
        for walls in buildings)


def is_within(body, frame, place, spare):
    local = (place - frame[0]) / frame[1]
    return -body["rear"] - spare < local.real < body["nose"] + spare and abs(local.imag) < body["width"] / 2 + spare
