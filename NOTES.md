# Notes

## Open questions about the spec
Should clearance be measured between steps too? The 1 cm of rule 9 is taken to be at the steps, as the
spec's other rules are. Between two, a corner that passes within about 6 cm can come over 1 cm closer.

If only part of a long, thin fence lacks the margin, should its move be for the whole fence? It's for
the listed stretch, moved as one, since a whole edge or a long fence could be sent any distance.

## Rules that must always hold
1. A path that's said to pass never touches anything, with any part of the tanker, at any step.
2. A path that's said to pass never steers past the lock, or folds a trailer past its limit.
3. A path that's said to pass stops where the hose reaches the collection point without going
   through a building. With an exit drawn, it afterwards gets out, and rules 1 and 2 hold at every
   step of both ways.
4. The tightest clearance that I'm told is the smallest gap anywhere along the path that's drawn.
5. The obstacle that's blamed for a failed path is the one that a plain version strikes first, also
   when the path drove on past a place where the hose was blocked.
6. When no path is found, or no way out, I'm never told that none exists.
7. If I do what the widening list says, the path that's drawn has its margin, both ways. That goes
   for a post's new position too, as it's printed.
8. Every listed post that has its name to itself is given a new position, and nothing else is.
9. A passing plan, driven as printed, has the clearance, stop and exit that I'm told, to within 1 cm,
   however long it is.
10. A post's new position is never over 0.15 m further away than its listed distance.

## Other rules
- The hose is one straight line. A building that it touches or is inside blocks it, apart from its
  last 0.5 m. A path, even one that strikes, stops at the first step where the hose reaches unblocked.
  With no exit it ends there, so if the outlet is on the truck, the trailer may still be in a gateway.
- A collection point that's inside a building, over 0.25 m from each of its walls, is a mistake.
  Outlines that share a name are each judged by their own walls.
- About half a millimetre is put down to rounding: a hose that near a wall touches it, and a hatch may
  be that much over 0.25 m inside.
- A path that ends within the hose's length, but blocked, names the first-named building in the way.
- With an exit, a path drives on from the stop, forwards only. It ends at the first step, at the stop
  or later, where every corner of every body is inside one exit's outline.
- Exits that share a name are each judged by their own outline. A tie goes to the name that's first
  among the exits. An exit that has an obstacle's name has nothing to do with that obstacle.
- If no plan gets out, the path and widening are those that the farm gets without its exits, and each
  place is "on the way in". If that path falls short, there's no stop to mark.
- A place to widen is listed once, however often it's passed, with the ways on which any part of it
  lacks the margin. The stop belongs to the way in.
- No body may overhang an edge. Where overhang is fine, draw the edge further out.
- The lock is an angle, and not a rate. The driver may set the wheels afresh every 2 m.
- Clearance is measured at each step, which is 5 cm of the truck's rear axle, and any gap passes. The
  margin is what warns of a close one.
- Touching counts as a strike. The margin decides what's listed for widening, and not what passes.
- The best path is the one found with the most room at its tightest place, even by a longer way.
  Room beyond 1 m, or beyond a larger margin, earns nothing. It may give up millimetres there for
  more room elsewhere, or for smoother steering.
- With a margin over 1 m, a farm whose path is clear is searched a second time, for a roomier one.
  Both searches' plans are counted. So are those of the search for a way in, on a farm with an exit.
- The way out keeps what room it can, even where the way in was tighter. That can add a loop in a yard.
- If no path passes, the one that's shown may run over obstacles by up to 40% of the smallest body's
  width or length. If even that doesn't get there, it's the clear path that came nearest, and no
  widening is listed.
- The widening is for the path that's shown. Another path might need less, or need it elsewhere.
- A place's widening is the shortest move, in any direction, that leaves the whole swept path its
  margin. Inside a tight turn that can be more than the margin less the clearance.
- With a margin under 0.25 m, a fence, wall or edge may be listed by up to 3 cm more than that, to keep
  it out of the notches that a corner leaves between steps.
- Sides are opposite if they'd be cut back towards each other, in directions over 120 degrees apart. So
  the walls of a bay around the tanker are one place. Posts that share a name can have sides too.
- A post's position is chosen from where its move ends once that's rounded up, as it's listed.
- A distance along the path has two decimals where one would round it, as in 59.15 m.
- Clearances are rounded down to a centimetre, and widening up.
- A failed path is counted once, for the first obstacle that it strikes. If it strikes two in one
  step, the one that was named first in the drawing is blamed. The five most struck are listed.
- The counts are of tries. If the search tries the same plan again, it's counted again.
- A tanker that starts off the track, or touching something, is a mistake in the drawing.
- A dimension that no road vehicle could have is refused, with the range that's allowed. The lock is
  rounded down to a tenth of a degree.
- The same files and options always give the same report.
- Both pictures take in all of every listed place. The SVG also takes in at least the nearest part of
  every exit, and has each number wholly on its map, even if numbers then overlap.
- In the sketch, a number moves to the nearest free character if another number has its place, and so
  does H for any mark. Places after the ninth are marked with a !.
- `--svg` never replaces one of the input files.
