#!/usr/bin/env python3
"""Checks the built program's widening between the way in and the way out, and its numbers on the maps."""
import re
from pathlib import Path

from tool import run


def in_divided_lane(obstacle, *options, verge=-7.6, rail=-4, exit_side=-8):
    """Returns the obstacle's lines of widening. The tanker comes in to its north, and leaves to its south."""
    report = run(f"""
        start: -30,-3 bearing 90
        collect: 24,5
        edge lane: -8,0 -60,0 -60,{verge} -8,{verge}
        edge yard: -8,{verge} 5,-24 45,-24 45,15 5,15 -8,0
        building dairy: 20,-5 28,-5 28,5 20,5
        {obstacle}
        fence rail: -45,0 -45,{rail}
        exit out lane: -61,{exit_side} -40,{exit_side} -40,-4.5 -61,-4.5
        """, *options)
    return re.findall(r"\d\. ((?:pillar|centre post) at .*)", report)


for pillar in ("building pillar: -33.3,-4.35 -32.7,-4.35 -32.7,-4.85 -33.3,-4.85", "fence pillar: -33,-4.35 -33,-4.85"):
    sides = [re.fullmatch(r"pillar at \S+,(\S+), by (\S+) m, (.*)", line).groups() for line in in_divided_lane(pillar)]
    assert sorted(sides) == [("-4.4", "0.16", "on the way in"), ("-4.9", "0.16", "on the way out")], sides

# A post that needs 5 cm isn't sent across the way out.
[line] = in_divided_lane("post centre post: -33,-4.45 radius 0.15", "--margin", "0.1", verge=-7.7)
assert line == "centre post at -33.0,-4.5, by 0.06 m, to -33.00,-4.51, on the way in", line

# Here no position with one decimal leaves the margin, for metres along the lane.
assert in_divided_lane("post centre post: -33,-4.5 radius 0.15", verge=-8.15, rail=-3, exit_side=-9) == [
    "centre post at -33.0,-4.5, by 0.16 m, to -33.00,-4.66, on the way in",
]


def check_numbers(count, drawing, *options, exit_code):
    report = run("start: 0,0 bearing 90\ncollect: 60,0\n" + drawing, "--svg", "map.svg", *options, exit_code=exit_code)
    numbers = [str(i + 1) for i in range(count)]
    assert re.findall(r"^ +(\d+)\. ", report, re.MULTILINE) == numbers
    assert sorted(re.findall(r"\d", report.partition("S start")[0])) == numbers
    picture = Path("map.svg").read_text()
    width, height = map(float, re.search(r"<rect width=.([\d.]+). height=.([\d.]+)", picture).groups())
    badges = re.findall(r"<text x=.([-\d.]+). y=.([-\d.]+)[^>]*>(\d+)<", picture)
    assert sorted(n for x, y, n in badges if 9 <= float(x) <= width - 9 and 9 <= float(y) <= height - 9) == numbers


# These places are over 5 m from the path.
check_numbers(2, "edge yard: -20,-2 80,-2 80,14 -20,14 -20,-2\npost slurry tank: 30,6.5 radius 6", exit_code=1)
check_numbers(3, "edge yard: -20,-8 80,-8 80,8 -20,8 -20,-8", "--margin", "7", exit_code=0)
