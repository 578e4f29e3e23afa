#!/usr/bin/env python3
"""Times a dairy's round of 20 surveyed farms, and checks that several builds give the same answers.

    slow/round.py FOLDER PROGRAM...

It draws the farms in FOLDER. Each is checked with both tankers, and the five with the least room at
the gate or in the lane are checked again with --effort 3.
"""
import cmath
import hashlib
import math
import os
import random
import subprocess
import sys
import time
from pathlib import Path

EXAMPLES = Path(__file__).resolve().parent.parent / "examples"


def lane_middle(rng, length):
    """Returns a place and a heading every 10 cm. The lane leaves the road northwards."""
    waves = [(rng.uniform(0.15, 0.45), rng.uniform(70, 220), rng.uniform(0, 6.3)) for _ in range(3)]
    place, middle = 5j, []
    for i in range(int(length * 10) + 1):
        along = i / 10
        swing = sum(size * math.sin(math.tau * along / period + phase) for size, period, phase in waves)
        heading = 1j * cmath.exp(1j * swing * min(1, along / 30) ** 2)
        middle.append((place, heading))
        place += heading / 10
    return middle


def draw_farm(rng):
    """Returns the width of the farm's narrowest place, and its drawing."""
    road, gate, width = rng.uniform(6, 8), rng.uniform(3.4, 5.6), rng.uniform(4, 6)
    length, spacing = rng.uniform(50, 800), rng.uniform(0.5, 3)
    origin = complex(rng.uniform(2e5, 6e5), rng.uniform(1e5, 9e5))
    bearing = rng.uniform(0, 360)
    middle = lane_middle(rng, length)

    def points(*places):
        on_map = [origin + place * cmath.exp(1j * math.radians(90 - bearing)) for place in places]
        return " ".join(f"{place.real:.2f},{place.imag:.2f}" for place in on_map)

    def beside(i, left):
        return middle[i][0] + middle[i][1] * 1j * left

    def in_yard(*places):
        return [middle[-1][0] + middle[-1][1] * place for place in places]

    surveyed = [*range(0, len(middle) - 5, round(spacing * 10)), len(middle) - 1]
    left, right = ([beside(i, side * width / 2 + rng.gauss(0, 0.03)) for i in surveyed] for side in (1, -1))
    lines = [
        f"start: {points(complex(-22, -road / 2))} bearing {bearing:.1f}",
        f"collect: {points(*in_yard(22 + 8j))}",
        f"edge far verge: {points(-50, complex(-50, -road), complex(30, -road), 30)}",
        f"edge near splay: {points(-50, -11, complex(-width / 2 - 2.5, 1.8), left[0])}",
        f"edge far splay: {points(30, 7, right[0])}",
        f"edge lane left: {points(*left)}",
        f"edge lane right: {points(*right)}",
        f"edge yard: {points(left[-1], *in_yard(1 + 15j, 30 + 15j, 30 - 15j, 1 - 15j), right[-1])}",
        f"post left gatepost: {points(beside(5, gate / 2 + 0.15))} radius 0.15",
        f"post right gatepost: {points(beside(5, -gate / 2 - 0.15))} radius 0.15",
        f"building dairy: {points(*in_yard(15 + 8j, 29 + 8j, 29 + 14j, 15 + 14j))}",
        f"fence pen: {points(*in_yard(20 - 15j, 20 - 8j, 30 - 8j))}",
    ]
    for i in range(400, len(middle), 400):
        lines.append(f"post post at {i // 10} m: {points(beside(i, rng.choice((1, -1)) * width / 2))} radius 0.1")
    return min(gate, width), "\n".join(lines) + "\n"


def draw_round(folder):
    """Returns the arguments of each run."""
    rng, farms = random.Random(1), []
    for number in range(20):
        narrowest, drawing = draw_farm(rng)
        (folder / f"{number}.farm").write_text(drawing)
        farms.append((narrowest, folder / f"{number}.farm"))
    visits = [(farm, "1") for _, farm in farms] + [(farm, "3") for _, farm in sorted(farms)[:5]]
    vehicles = [EXAMPLES / "semi.vehicle", EXAMPLES / "drawbar.vehicle"]
    return [[vehicle, farm, "--effort", effort] for farm, effort in visits for vehicle in vehicles]


def run(program, arguments, picture):
    """Returns what the run gave, its seconds, its seconds of processor time, and its peak MB."""
    began = time.monotonic()
    child = subprocess.Popen([program, *arguments, "--svg", picture], stdout=subprocess.PIPE)
    report = child.stdout.read()
    _, status, usage = os.wait4(child.pid, 0)
    seconds = time.monotonic() - began
    code = os.waitstatus_to_exitcode(status)
    assert code in (0, 1), f"{program} exited with {code} on {arguments}"

    # A child's peak starts at this script's size, so the answers themselves aren't kept.
    digest = hashlib.sha256(report + picture.read_bytes()).digest()
    return (code, digest), seconds, usage.ru_utime + usage.ru_stime, usage.ru_maxrss / 1024


folder, programs = Path(sys.argv[1]), sys.argv[2:]
folder.mkdir(exist_ok=True)
rows = []
for arguments in draw_round(folder):
    rows.append([run(program, arguments, folder / "path.svg") for program in programs])
    assert all(ran[0] == rows[-1][0][0] for ran in rows[-1]), f"the answers differ on {arguments}"

for program, runs in zip(programs, zip(*rows)):
    answers, seconds, processor, memory = zip(*runs)
    failures = sum(code for code, _ in answers[:40])
    print(f"{program}: {sum(seconds):.2f} s, {sum(processor):.1f} s of processor time, {max(memory):.0f} MB at most,"
          f" no path in {failures} of the first 40 runs")
