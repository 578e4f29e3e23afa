# Notes

## Open questions about the spec
- **May the tanker reverse, and must it get out again?** The spec names neither. A path goes
  forwards only, and ends at the collection point.
- **May a body overhang the edge of the track?** The spec says that every body stays clear, so it
  may not. Where overhang is fine, draw the edge further out.
- **Is hose reach measured around obstacles?** It's taken as a straight line from the outlet, since
  a hose can go over a fence or through a hatch.
- **Does the steering limit cover how fast the wheels turn?** It's taken as an angle only. The
  driver may set the wheels afresh every 2 m.

## Rules that must always hold
1. A path that's said to pass never touches anything, with any part of the tanker, at any step.
2. A path that's said to pass never steers past the lock, or folds a trailer past its limit.
3. A path that's said to pass stops where the hose reaches the collection point.
4. The tightest clearance that I'm told is the smallest gap anywhere along the path that's drawn.
5. The obstacle that's blamed for a failed path is the one that a plain version strikes first.
6. When no path is found, I'm never told that none exists.
