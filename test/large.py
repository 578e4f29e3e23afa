#!/usr/bin/env python3
"""Runs the built program on drawings that are as large as it allows.

An argument sets the metres between the winding track's points, which is 5 by default.
"""
import math
import sys
import time

from tool import DRAWBAR, run


def timed(title, drawing, exit_code, vehicle=DRAWBAR):
    began = time.monotonic()
    report = run("start: 0,0 bearing 90\n" + drawing, "--svg", "farm.svg", vehicle=vehicle, exit_code=exit_code)
    print(f"{title}: {time.monotonic() - began:.0f} s")
    return report


def winding_track(spacing):
    """It's 4.4 m wide, and over 2 km long."""
    left, right = [], []
    for i in range(int(2000 / spacing)):
        x = i * spacing - 25
        phase = max(x, 0) / 25
        across = complex(-0.6 * math.sin(phase), 1)
        for side, sign in ((left, 2.2), (right, -2.2)):
            place = complex(x, 15 - 15 * math.cos(phase)) + sign * across / abs(across)
            side.append(f"{place.real:.3f},{place.imag:.3f}")
    return f"""
        collect: {left[-1]}
        edge left: {" ".join(left)}
        edge right: {" ".join([left[0]] + right + [left[-1]])}
        """


spacing = float(sys.argv[1]) if len(sys.argv) > 1 else 5
assert "0.25 m to spare everywhere" in timed("a winding track", winding_track(spacing), 0)

# It stops at the start, so the whole track is the way out.
way_out = "collect: 0,0\nexit: 1900,-99 1990,-99 1990,99 1900,99\n" + winding_track(spacing).split("\n", 2)[2]
assert "and gets out" in timed("a winding way out", way_out, 0)

# The search has to give up by itself, long before it has covered the field.
report = timed("a fenced point in a huge field", """
    collect: 1000,1000
    edge: -1400,-1400 1400,-1400 1400,1400 -1400,1400 -1400,-1400
    fence: 980,980 1020,980 1020,1020 980,1020 980,980
    """, 1)
assert "isn't proof that none exists" in report

# So it does on the way out, here with a finely drawn exit that lies all round the field, just outside it.
ring = [(1990, i) for i in range(601)] + [(1985, i) for i in range(600, -1, -1)]
ring = [f"{radius * math.cos(i * math.tau / 600):.3f},{radius * math.sin(i * math.tau / 600):.3f}" for radius, i in ring]
report = timed("an exit beyond a huge field", f"""
    collect: 1000,1000
    edge: -1400,-1400 1400,-1400 1400,1400 -1400,1400 -1400,-1400
    exit: {" ".join(ring)}
    """, 1)
assert "isn't proof that none exists" in report and "No plan got out." in report

# The longest hose is long enough almost from the start, and blocked until the tanker is round the shed.
wall = [f"{80 + 20 * math.cos(i * math.tau / 600):.3f},{20 * math.sin(i * math.tau / 600):.3f}" for i in range(600)]
timed("a long hose behind a finely drawn shed", f"""
    collect: 100,0
    edge: -30,-30 130,-30 130,30 -30,30 -30,-30
    building: {" ".join(wall)}
    """, 0, DRAWBAR.replace("length 6", "length 100"))
