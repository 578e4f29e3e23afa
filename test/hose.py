#!/usr/bin/env python3
"""Runs the built program on farms where a building stands between the road and the collection point."""
import os
import subprocess
from pathlib import Path

VEHICLE = Path(__file__).resolve().parent.parent / "examples" / "semi.vehicle"
ROAD = "edge road: -50,0 -50,-6 40,-6 40,0 -50,0\n"
DAIRY = "building dairy: -8,0.5 8,0.5 8,3.5 -8,3.5\n"
SHED = "building shed: -8,0.5 8,0.5 8,2.5 -8,2.5\n"
PEN = "fence pen: -8,0.5 8,0.5 8,2.5 -8,2.5 -8,0.5\npost pole: 0,1.5 radius 0.2\n"

PASSES_AT_ONCE = """
S start   C collection point   # obstacle   . truck   : trailer only
Numbers mark places to widen. North is up, and a column is 0.3 m.

PASS: this path keeps clear all the way, and stops within hose reach.

The best path found is 0.0 m long.
It steers up to 0.0 degrees, of the 40.0 allowed.
It stops with the outlet {} m from the collection point, for a 6 m hose.
Tightest clearance: 0.72 m, between the trailer and road at 10.5,0.0.

This path has 0.25 m to spare everywhere.

Of 0 steering plans tried, none struck anything.
"""


def run(start, collect, drawing, exit_code, *options):
    Path("farm").write_text(f"start: {start} bearing 90\ncollect: {collect}\n{ROAD}{drawing}")
    ran = subprocess.run([os.environ["PROGRAM"], VEHICLE, "farm", *options], capture_output=True, text=True)
    assert ran.returncode == exit_code, ran.stdout + ran.stderr
    return ran.stdout


# The hose is long enough from the road, but there's no way round to the hatch.
assert "6 m hose.\nThe hose is blocked by dairy.\n" in run("-30,-3", "0,3.5", DAIRY, 1, "--cross-check")
assert "6 m hose.\nThe hose is blocked by shed.\n" in run("14,-2", "0,3.5", SHED, 1, "--svg", "farm.svg")
assert ">The hose is blocked by shed.<" in Path("farm.svg").read_text()

# The hatch faces the road.
assert "blocked" not in run("-30,-3", "0,0.5", DAIRY, 0)
assert run("14,-2", "0,0.7", DAIRY, 0) == """\
###########################################
                                          #
                                          #
                                          #
                                          #
#################C#########################
##############################################################################
                ::::::::::::::::::::::::::....................
                ::::::::::::::::::::::::::....................
                ::::::::::::::::::::::::::...................S
                ::::::::::::::::::::::::::....................
                ::::::::::::::::::::::::::....................



##############################################################################
""" + PASSES_AT_ONCE.format("2.70")

# The hose crosses an edge, a fence and a post.
assert run("14,-2", "0,3.5", PEN, 0) == """\
                 C
###########################################
                ##                        #
                ##                        #
###########################################
##############################################################################
                ::::::::::::::::::::::::::....................
                ::::::::::::::::::::::::::....................
                ::::::::::::::::::::::::::...................S
                ::::::::::::::::::::::::::....................
                ::::::::::::::::::::::::::....................




##############################################################################
""" + PASSES_AT_ONCE.format("5.50")
