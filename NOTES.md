# Notes

## Rules that must always hold
Clearance is measured at the steps, and these rules cover the way out as well as the way in.

1. A path that's said to pass never touches anything, with any body of the tanker, at any step.
2. A path that's said to pass never steers past the lock, or folds a trailer past its limit.
3. A path that's said to pass stops where the hose reaches the collection point without going
   through a building. With an exit drawn, it afterwards gets out.
4. The tightest clearance that I'm told is the smallest gap at any step of the path that's drawn.
5. The obstacle that's blamed for a failed path is the one that a plain version strikes first, also
   when the path drove on past a place where the hose was blocked.
6. When no path is found, or no way out, I'm never told that none exists.
7. If I do what the widening list says, the path that's drawn has its margin. That goes for a post's
   new position too, as it's printed.
8. Every listed post that has its name to itself is given a new position, and nothing else is. That
   position is never over 0.15 m further away than the post's listed distance.
9. A passing plan, driven as printed, has the clearance, stop and exit that I'm told, to within 1 cm,
   however long it is.

## Other rules
- A tanker that starts off the track, or touching something, is a mistake in the drawing.
- A dimension that no road vehicle could have is refused, with the range that's allowed.
- Buildings or exits that share a name are each judged by their own outline. An exit has nothing to
  do with an obstacle that has its name, so it's first-named only by its place among the exits.
- About half a millimetre is put down to rounding: a hose that near a wall touches it, and a hatch may
  be that much over 0.25 m inside.
- The lock is an angle, and not a rate, so the wheels may be set to anything within it every 2 m.
  It's rounded down to a tenth of a degree.
- Touching counts as a strike, and any gap passes. No body may overhang an edge, so where overhang is
  fine, draw the edge further out.
- The best path is the one found with the most room at its tightest place, even by a longer way.
  Room beyond 1 m, or beyond a larger margin, earns nothing. It may give up millimetres there for
  more room elsewhere, or for smoother steering.
- The way out keeps what room it can, even where the way in was tighter. That can add a loop in a yard.
- With a margin over 1 m, a farm whose path is clear is searched a second time, for a roomier one.
- If no path passes, the one that's shown may run over obstacles by up to 40% of the smallest body's
  width or length. If even that doesn't get there, it's the clear path that came nearest, with no stop
  to mark and no widening.
- Any place's widening is the shortest move, in any direction, that leaves the whole swept path its
  margin. Inside a tight turn that can be more than the margin less the clearance. With a margin under
  0.25 m, a fence, wall or edge may be listed by up to 3 cm more, to keep it out of the notches that a
  corner leaves between steps. Where a notch is deeper, as outside a turn near full lock with almost no
  margin, it may be listed by up to that depth more.
- A place is listed with the ways on which any part of it lacks the margin. After "No plan got out.",
  each is "on the way in".
- Sides are opposite if they'd be cut back towards each other, in directions over 122 degrees apart. So
  the walls of a bay around the tanker are one place. Posts that share a name can have sides too.
- The counts are of tries, in all of a run's searches, so a plan that's tried again is counted again.
  The five most struck obstacles are listed.
- A distance along the path has two decimals where one would round it, as in 59.15 m.
- Both pictures take in all of every listed place. The SVG also takes in at least the nearest part of
  every exit, and has each number wholly on its map, even if numbers then overlap.
- In the sketch, a number moves to the nearest free character if another number has its place, and so
  does H for any mark. Places after the ninth are marked with a !.
- The same files and options always give the same report.
- `--svg` never replaces one of the input files.
