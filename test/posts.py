#!/usr/bin/env python3
"""Checks the new positions that the built program gives. test/replay.py checks that they're clear."""
import re
from pathlib import Path

from tool import run

ROADSIDE = """
    start: 14,-3 bearing 90
    collect: 0,0.5
    edge road: -50,0 -50,-6 60,-6 60,0 -50,0
    building dairy: -8,0.5 8,0.5 8,3.5 -8,3.5
    """
POLE = "post pole: 5,-1.5 radius 0.15\n"


def listed(drawing, *options, exit_code=0):
    """Returns the lines of widening, which have to be the same in the report and the picture."""
    report = run(drawing, "--svg", "farm.svg", *options, exit_code=exit_code)
    lines = re.findall(r"^ +\d+\. (.*)$", report, re.MULTILINE)
    assert lines == re.findall(r"> +\d+\. (.*)</text>", Path("farm.svg").read_text())
    return lines


assert listed(ROADSIDE + POLE) == ["pole at 5.0,-1.5, by 0.18 m, to 5.0,-1.3"]
assert listed(ROADSIDE + POLE, "--margin", "0.55") == ["pole at 5.0,-1.5, by 0.48 m, to 5.0,-1.0"]

# It moves straight out from the truck's corner.
assert listed(ROADSIDE + "post strainer: 14.18,-1.51 radius 0.205") == ["strainer at 14.2,-1.5, by 0.16 m, to 14.3,-1.4"]

assert listed("""
    start: 412014,5800997 bearing 90
    collect: 412000,5801000.5
    edge road: 411950,5801000 411950,5800994 412060,5800994 412060,5801000 411950,5801000
    post pole: 412005,5800995.5 radius 0.15
    """) == ["pole at 412005.0,5800995.5, by 0.18 m, to 412005.0,5800995.3"]

# Only a post that has its name to itself gets a position.
assert listed(ROADSIDE + """
    fence rail: 2,0 2,-1.6
    post bollards: 3,-4.5 radius 0.15
    post bollards: 40,-5.5 radius 0.15
    post gate: 7,-1.4 radius 0.15
    fence gate: 7,-1.4 7,0
    """) == ["bollards at 3.0,-4.5, by 0.18 m", "rail at 2.0,-1.6, by 0.13 m", "gate at 7.0,-1.4, by 0.08 m"]
assert listed(ROADSIDE + "post: 5,-1.5 radius 0.15") == ["post on line 6 at 5.0,-1.5, by 0.18 m, to 5.0,-1.3"]

# The way in or out, and a strike, come after it.
assert listed(ROADSIDE + POLE + "exit road: -50,0 -50,-6 60,-6 60,0") == [
    "pole at 5.0,-1.5, by 0.18 m, to 5.0,-1.3, on the way in",
]
assert listed(ROADSIDE.replace("14,-3", "-30,-3") + """
    post north gatepost: 20,-1.7 radius 0.15
    post south gatepost: 20,-4.3 radius 0.15
    exit east road: 30,-7 61,-7 61,1 30,1
    """, exit_code=1) == [
    "north gatepost at 20.0,-1.7, by 0.38 m, to 20.0,-1.3 (struck), on the way out",
    "south gatepost at 20.0,-4.3, by 0.38 m, to 20.0,-4.7 (struck), on the way out",
]

# It may be off the track, and here it's inside the dairy.
assert "pole at 5.0,-1.5, by 2.48 m, to 5.0,1.0" in listed(ROADSIDE + POLE, "--margin", "2.55")

# Plain rounding would tell the fencer to leave this one where it is.
assert listed(ROADSIDE + "post pole: 5,-1.4 radius 0.1") == ["pole at 5.0,-1.4, by 0.03 m, to 5.0,-1.3"]
assert listed(ROADSIDE + "post pole: 5.0,-1.3 radius 0.1") == []

# The move ends 0.055 m from the nearest position with one decimal that leaves the margin.
assert listed(ROADSIDE + POLE, "--margin", "0.12") == ["pole at 5.0,-1.5, by 0.05 m, to 5.0,-1.4"]
