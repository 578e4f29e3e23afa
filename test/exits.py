#!/usr/bin/env python3
"""Runs the built program on farms with exits. test/replay.py checks such paths step by step."""
import os
import re
import xml.dom.minidom

from tool import SEMI, run

WIDE_TRAILER = """
    truck: wheelbase 5 front 1.5 rear 2 width 2.3 lock 40
    hose: length 4 back 2 left 0
    trailer: wheelbase 6 front -2.2 rear 3 width 2.6 hitch 1.5 fold 70
    """
ROADSIDE = """
    collect: 0,0.5
    edge road: -50,0 -50,-6 60,-6 60,0 -50,0
    building dairy: -8,0.5 8,0.5 8,3.5 -8,3.5
    """
YARD = "edge track: -50,0 -50,-6 -8,-6 5,-21 45,-21 45,15 5,15 -8,0 -50,0\n"
WEST = "exit west road: -51,-7 -28,-7 -28,1 -51,1\n"
EAST = "exit east road: 30,-7 61,-7 61,1 30,1\n"

PASS = "\nPASS: this path keeps clear all the way, stops within hose reach, and gets out.\n"
NO_CLEAR_WAY_OUT = """
No passing path was found.
That isn't proof that none exists: the search tries many plans, but not every one.
A way in was found, but no clear way out.
"""


def visit(start, drawing, exit_code, *options, vehicle=SEMI):
    """The headline has to say that it gets out just if it passes with an exit."""
    report = run(f"start: {start} bearing 90\n{drawing}", *options, vehicle=vehicle, exit_code=exit_code)
    assert (PASS in report) == (exit_code == 0 and "exit" in drawing)
    return report


def places(report):
    return sorted(re.findall(r"\d\. (.*) at \S+ by \S+ m(.*)\n", report))


# A dead end shows the path that the farm gets without its exit.
report = visit("-30,-3", ROADSIDE + WEST, 1, "--plan", "--margin", "2")
assert NO_CLEAR_WAY_OUT + "\nNo plan got out.\n" in report and "out by" not in report
inward = visit("-30,-3", ROADSIDE, 0, "--plan", "--margin", "2")
assert report.partition("Steering plan")[2] == inward.partition("Steering plan")[2] != ""
assert places(report) == [(name, rest + ", on the way in") for name, rest in places(inward)] != []
assert NO_CLEAR_WAY_OUT + "\nNo plan got out.\n" in visit("-30,-3", ROADSIDE + WEST, 1)

# It turns round in the yard, or drives round the dairy.
assert "out by west road" in visit("-30,-3", f"collect: 26,15\n{YARD}building dairy: 20,15 32,15 32,21 20,21\n{WEST}", 0)
loop = f"collect: 24,5\n{YARD}building dairy: 20,-5 28,-5 28,5 20,5\n{WEST}"
report = visit("-30,-3", loop, 0, "--svg", "farm.svg")
assert "out by west road" in report and "H" in report.partition("S start")[0]
xml.dom.minidom.parse("farm.svg")

# The roomier way in is a dead end, so it takes the 4 m lane.
assert "out by east road" in visit("-55,-3", """
    collect: 0,2.5
    edge track: -80,-6 16,-6 16,0 -12,0 -12,6 70,6 70,10 -30,10 -50,0 -80,0 -80,-6
    exit east road: 40,5 71,5 71,11 40,11
    """, 0, "--cross-check")

# There's a 2.2 m gap after the stop.
rails = "fence north rail: 20,0 20,-1.9\nfence south rail: 20,-4.1 20,-6\n"
report = visit("-30,-3", ROADSIDE + rails + WEST + EAST, 1, "--cross-check")
assert NO_CLEAR_WAY_OUT in report and "out by east road" in report and "No plan got out" not in report
assert places(report) == [(f"{side} rail", " (struck), on the way out") for side in ("north", "south")]
assert re.search(r"%.* north rail\n", report) and re.search(r"%.* south rail\n", report)

# The truck fits a 2.45 m gap, and its trailer gets there only after the stop.
rails = "fence north rail: -6,0 -6,-1.775\nfence south rail: -6,-4.225 -6,-6\n"
report = visit("-25,-3", ROADSIDE + rails + EAST, 1, vehicle=WIDE_TRAILER)
assert NO_CLEAR_WAY_OUT in report
assert places(report) == [(f"{side} rail", " (struck), both ways") for side in ("north", "south")]

# It starts in reach, and inside the exit.
report = visit("14,-2", ROADSIDE + "exit road: -50,0 -50,-6 60,-6 60,0", 0)
assert "6 m hose.\nIt stops after 0.0 m, and is out by road after 0.0 m more.\n" in report

assert visit("-30,-3", ROADSIDE + "exit highway: 30,-6 30,0", 2) == "tanker-check: farm:6: exit highway needs at least 3 points\n"

# The way out leads away from the exit, and a gate that's just too narrow leads straight to another.
assert "out by north road" in visit("-30,-3", """
    collect: 30,30
    edge: -60,0 -60,-6 0,-6 0,-30 12,-30 12,-70 20,-70 20,-30 60,-30 60,-3 90,-3 90,55 -60,55
    edge: -60,55 -60,49 74,49 84,39 84,13 74,3 60,3 60,30 0,30 0,0 -60,0
    fence: 12,-30 15,-30
    fence: 17.45,-30 20,-30
    exit south road: 11,-32 21,-32 21,-71 11,-71
    exit north road: -61,48 -28,48 -28,56 -61,56
    """, 0)

# The dairy is down a lane beyond a big yard, and the only place to turn is further on.
assert "out by west road" in visit("-30,-3", f"""
    collect: 180,-4
    edge: -60,0 -60,-6 0,-6 0,-75 150,-75 150,-3 210,-3 215,-18 250,-18
    edge: 250,-18 250,18 215,18 210,3 150,3 150,75 0,75 0,0 -60,0
    {WEST}
    """, 0)

# Attempts run side by side, and the report is the same on one core.
report = visit("-30,-3", loop, 0, "--effort", "2")
os.environ["STET_CORES"] = "1"
assert visit("-30,-3", loop, 0, "--effort", "2") == report
