#!/usr/bin/env python3
"""Drives each plan that the built program prints again in simulation.py, and checks its report by that."""
import math
import re

from simulation import STEP, TOLERANCE, distance, drive, is_blocked, is_out, is_within, read_farm, read_vehicle, to_line
from tool import DRAWBAR, SEMI, example, run

MARGIN = 0.25


def check(vehicle, farm_text, should_pass, north_of=-math.inf):
    """Runs the program, checks its report, and returns the report."""
    report = run(farm_text, "--plan", vehicle=vehicle, exit_code=0 if should_pass else 1)

    bodies, hose = read_vehicle(vehicle)
    start, angle, target, lines, buildings, exits = read_farm(farm_text)
    plan = [float(degrees) for degrees in re.findall(r" m to +\S+ m +(\S+)\n", report)]
    assert max(map(abs, plan)) <= bodies[0]["lock"]

    # Each post's new position has to leave the margin at every step.
    moved = []
    for places in re.findall(r" at (\S+), by \S+ m, to ([-\d.]+,[-\d.]+)", report):
        old, new = (complex(*map(float, place.split(","))) for place in places)
        moved.append((new, min((abs(a - old), radius) for a, b, radius in lines if a == b)[1]))

    # The stop and the end are found again here. Within the tolerance, they may be a few steps off.
    tightest, stops, has_surely_stopped = math.inf, [], False
    for steps, pose in enumerate(drive(bodies, start, angle, [s for s in plan for _ in range(40)])):
        for body, frame in zip(bodies, pose):
            near = [line for line in lines if to_line(frame[0], *line[:2]) < 12]
            tightest = min([tightest] + [distance(body, frame, a, b) - radius for a, b, radius in near])
            assert all(distance(body, frame, new, new) - radius >= MARGIN - TOLERANCE for new, radius in moved)
        axle, heading = pose[hose["body"]]
        outlet = axle + heading * complex(bodies[hose["body"]]["nose"] - hose["back"], hose["left"])
        short_by = abs(outlet - target) - hose["length"]
        if not has_surely_stopped and short_by <= TOLERANCE:
            blocked = [is_blocked(outlet + TOLERANCE * way, target, buildings) for way in (1, 1j, -1, -1j)]
            has_surely_stopped = short_by < -TOLERANCE and not any(blocked)
            if not all(blocked):
                stops.append(steps * STEP)
                assert outlet.imag > north_of
        if stops and (not exits or is_out(bodies, pose, exits)):
            break
    else:
        raise AssertionError("it never gets out" if stops else "the hose never reaches")
    assert abs(steps * STEP - float(re.search(r"(\S+) m long", report)[1])) <= 0.2
    if exits:
        # A path may only graze the hose's reach, so that several steps are too close to call.
        way_in, way_out = map(float, re.search(r"stops after (\S+) m, .* after (\S+) m more", report).groups())
        assert any(abs(stop - way_in) <= 0.051 for stop in stops) and abs(way_in + way_out - steps * STEP) <= 0.2

    if should_pass:
        reported = float(re.search(r"Tightest clearance: (\S+) m", report)[1])
        assert tightest > 0 and reported - TOLERANCE <= tightest < reported + 0.01 + TOLERANCE, tightest
    else:
        assert tightest <= 0 and "isn't proof that none exists" in report
    return report


def with_posts_moved(farm_text, report):
    """Types each new position into the drawing."""
    for name, position in re.findall(r"\d\. (.*) at \S+ by \S+ m, to ([-\d.]+,[-\d.]+)", report):
        farm_text = re.sub(rf"post {name}: \S+", f"post {name}: {position}", farm_text)
    return farm_text


def corridor(vehicle, plan, spare):
    """Draws posts as close as `spare` to where a known plan goes, so that a path has to exist."""
    bodies, hose = read_vehicle(vehicle)
    poses = list(drive(bodies, 0j, 0, [s for s in plan for _ in range(40)]))
    drawing = ["start: 0,0 bearing 90", "edge: -60,-90 90,-90 90,90 -60,90 -60,-90"]
    for left in (1j, -1j):
        for i in range(0, len(poses), 20):
            (axle, heading), near = poses[i][0], poses[max(0, i - 200):i + 400:2]
            place = axle + heading * left * 1.25
            while any(is_within(*pair, place, spare) for pose in near for pair in zip(bodies, pose)):
                place += heading * left * 0.02
            drawing.append(f"post: {place.real},{place.imag} radius 0")
    axle, heading = poses[-1][hose["body"]]
    target = axle + heading * (bodies[hose["body"]]["nose"] - hose["back"] + 4)
    return "\n".join(drawing + [f"collect: {target.real},{target.imag}"])


hillside = example("hillside.farm")
old_gate = example("old-gate.farm")
check(SEMI, hillside, should_pass=True)
check(DRAWBAR, hillside, should_pass=True)

# Moving the gateposts back as the report says lets each tanker through.
for vehicle in (SEMI, DRAWBAR):
    report = check(vehicle, old_gate, should_pass=False)
    by = {post: float(metres) for post, metres in re.findall(r"(\w+) gatepost at \S+ by (\S+) m", report)}
    widened = old_gate.replace("-1.75,4", f"{-1.75 - by['west']},4").replace(" 1.75,4", f" {1.75 + by['east']},4")
    check(vehicle, widened, should_pass=True)

# The search finds its way along an S-bend that has only about 6 cm to spare on each side.
for vehicle in (SEMI, DRAWBAR):
    check(vehicle, corridor(vehicle, [0, 0] + [28] * 5 + [0] * 3 + [-33] * 5 + [0] * 7, 0.06), should_pass=True)

# The hatch is on the dairy's far side, so the tanker has to drive past it and round into the yard.
far_hatch = """
    start: -30,-3 bearing 90
    collect: 0,3.5
    edge road: 20,0 -50,0 -50,-6 45,-6 45,0
    edge yard: 45,0 45,25 -20,25 -20,0.5 20,0.5 20,0
    building dairy: -8,0.5 8,0.5 8,3.5 -8,3.5
    """
for vehicle in (SEMI, DRAWBAR):
    check(vehicle, far_hatch, should_pass=True, north_of=3.5)

# A gap that's too narrow on that way is listed for widening.
rails = "fence north rail: 16,0 16,-1.9\nfence south rail: 16,-4.1 16,-6"
report = check(SEMI, far_hatch + rails, should_pass=False, north_of=3.5)
assert sorted(re.findall(r"\d\. (\w+) rail at .* \(struck\)", report)) == ["north", "south"]

# With an exit, the whole visit is checked: round a loop, and round in a yard and back down a lane.
dairy_loop = example("dairy-loop.farm")
check(SEMI, dairy_loop, should_pass=True)
check(SEMI, hillside + "exit: -41,1 -41,-7 -16,-7 -16,1", should_pass=True)
check(DRAWBAR, far_hatch.replace("45,25 -20,25", "45,35 -20,35") + "exit: -51,1 -51,-7 -25,-7 -25,1", should_pass=True, north_of=3.5)

# A gate that's passed twice is listed once, and moving it as the report says lets the tanker in and out.
narrow = dairy_loop.replace("-9,-1.2", "-9,-1.7").replace("-9,-4.4", "-9,-4.3")
report = check(SEMI, narrow, should_pass=False)
moves = re.findall(r"(\w+) gatepost at \S+ by (\S+) m, to \S+ \(struck\), both ways\n", report)
assert sorted(post for post, _ in moves) == ["north", "south"] and "A way in" not in report
by = {post: float(metres) for post, metres in moves}
widened = narrow.replace("-9,-1.7", f"-9,{-1.7 + by['north']}").replace("-9,-4.3", f"-9,{-4.3 - by['south']}")
check(SEMI, widened, should_pass=True)
check(SEMI, with_posts_moved(narrow, report), should_pass=True)

# A lane that's 1.9 km long has a narrow gate at its far end, where any drift would have built up.
check(SEMI, """
    start: 0,0 bearing 25
    collect: 800.26,1723.25
    edge lane: -10.26,-17.28 809.61,1740.96 813.24,1739.27 -6.64,-18.97 -10.26,-17.28
    post left: 788.71,1695.54 radius 0.15
    post right: 791.88,1694.06 radius 0.15
    """, should_pass=True)
