#!/usr/bin/env python3
"""Runs the built program on farms where a building stands between the road and the collection point."""
from pathlib import Path

from tool import run

ROAD = "edge road: -50,0 -50,-6 40,-6 40,0 -50,0\n"
DAIRY = "building dairy: -8,0.5 8,0.5 8,3.5 -8,3.5\n"
SHED = "building shed: -8,0.5 8,0.5 8,2.5 -8,2.5\n"
PEN = "fence pen: -8,0.5 8,0.5 8,2.5 -8,2.5 -8,0.5\npost pole: 0,1.5 radius 0.2\n"

PASSES_AT_ONCE = """
S start   C collection point   # obstacle   . truck   : trailer only
Numbers mark places to widen. North is up, and a column is 0.3 m.

PASS: this path keeps clear all the way, and stops within hose reach.

The best path found is 0.0 m long.
It steers up to 0.0 degrees, of the 40.0 allowed.
It stops with the outlet {} m from the collection point, for a 6 m hose.
Tightest clearance: 0.72 m, between the trailer and road at 10.5,0.0.

This path has 0.25 m to spare everywhere.

Of 0 steering plans tried, none struck anything.
"""


def roadside(start, collect, drawing):
    return f"start: {start} bearing 90\ncollect: {collect}\n{ROAD}{drawing}"


# The hose is long enough from the road, but there's no way round to the hatch.
assert "6 m hose.\nThe hose is blocked by dairy.\n" in run(roadside("-30,-3", "0,3.5", DAIRY), "--cross-check", exit_code=1)
assert "6 m hose.\nThe hose is blocked by shed.\n" in run(roadside("14,-2", "0,3.5", SHED), "--svg", "farm.svg", exit_code=1)
assert ">The hose is blocked by shed.<" in Path("farm.svg").read_text()

# The hatch faces the road.
assert "blocked" not in run(roadside("-30,-3", "0,0.5", DAIRY))
assert run(roadside("14,-2", "0,0.7", DAIRY)) == """\
###########################################
                                          #
                                          #
                                          #
                                          #
#################C#########################
##############################################################################
                ::::::::::::::::::::::::::....................
                ::::::::::::::::::::::::::....................
                ::::::::::::::::::::::::::...................S
                ::::::::::::::::::::::::::....................
                ::::::::::::::::::::::::::....................



##############################################################################
""" + PASSES_AT_ONCE.format("2.70")

# The hose crosses an edge, a fence and a post.
assert run(roadside("14,-2", "0,3.5", PEN)) == """\
                 C
###########################################
                ##                        #
                ##                        #
###########################################
##############################################################################
                ::::::::::::::::::::::::::....................
                ::::::::::::::::::::::::::....................
                ::::::::::::::::::::::::::...................S
                ::::::::::::::::::::::::::....................
                ::::::::::::::::::::::::::....................




##############################################################################
""" + PASSES_AT_ONCE.format("5.50")
