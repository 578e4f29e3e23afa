# Notes

## Open questions about the spec
- **May the tanker reverse, and must it get out again?** The spec names neither. A path goes
  forwards only, and ends at the first step where the hose reaches. If the outlet is on the truck,
  the trailer may then still be in a gateway.
- **May a body overhang the edge of the track?** The spec says that every body stays clear, so it
  may not. Where overhang is fine, draw the edge further out.
- **Is hose reach measured around obstacles?** It's taken as a straight line from the outlet, since
  a hose can go over a fence or through a hatch. So a path can pass by stopping behind the dairy,
  and the picture draws the hose to show that.
- **Does the steering limit cover how fast the wheels turn?** It's taken as an angle only. The
  driver may set the wheels afresh every 2 m.
- **Should a pass need a few centimetres to spare?** The spec asks for clearance at every step, so
  it's measured at each 5 cm of the truck's rear axle, and any gap passes. A corner can come closer
  between steps: passes with 1 cm or less have clipped a sharp obstacle by 1 cm. Measuring between
  steps, or asking for 5 cm, would fail those paths.
- **Must the search find its way across open paddocks?** It heads for the collection point, and gives
  up after a fixed number of plans. In a field of 70 m by 90 m, the drawbar tanker finds no way to a
  6 m gate that's 50 m off its line, even with `--effort 3`. The spec allows a miss. Steering the
  search by the distance around obstacles should find it, but would change the path on most farms.

## Rules that must always hold
1. A path that's said to pass never touches anything, with any part of the tanker, at any step.
2. A path that's said to pass never steers past the lock, or folds a trailer past its limit.
3. A path that's said to pass stops where the hose reaches the collection point.
4. The tightest clearance that I'm told is the smallest gap anywhere along the path that's drawn.
5. The obstacle that's blamed for a failed path is the one that a plain version strikes first.
6. When no path is found, I'm never told that none exists.
7. If I move an obstacle back as far as I'm told, the path that's drawn has its margin there.

## Other rules
- Touching counts as a strike. The margin decides what's listed for widening, and not what passes.
- The best path is the one found with the most room at its tightest place, even by a longer way.
  Room beyond 1 m, or beyond a larger margin, earns nothing. It may give up millimetres there for
  more room elsewhere, or for smoother steering.
- With a margin over 1 m, a farm that passes is searched a second time, for a roomier path. Both
  searches' plans are counted.
- If no path passes, the one that's shown may run over obstacles by up to 40% of the smallest body's
  width or length. If even that doesn't get there, it's the clear path that came nearest, and no
  widening is listed.
- The widening is for the path that's shown. Another path might need less, or need it elsewhere.
- A place's widening is the shortest move, in any direction, that leaves the whole swept path its
  margin. Inside a tight turn that can be more than the margin less the clearance.
- Clearances are rounded down to a centimetre, and widening up.
- A failed path is counted once, for the first obstacle that it strikes. If it strikes two in one
  step, the one that was named first in the drawing is blamed. The five most struck are listed.
- The counts are of tries. If the search tries the same plan again, it's counted again.
- A tanker that starts off the track, or touching something, is a mistake in the drawing.
- A dimension that no road vehicle could have is refused, with the range that's allowed. The lock is
  rounded down to a tenth of a degree.
- The same files and options always give the same report.
- `--svg` never replaces one of the input files.
