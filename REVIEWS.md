# Reviews

## 2027-01-08, at a4bc3e4
Two bugs, both in the widening of something that stands between the way in and the way out. I saw no
wrong verdict, panic or lost file.

**Tried:**
- 400 random farms, about half with an exit, with one to three bodies of usual and odd sizes, map grid
  coordinates, any bearing, and margins from 0 to 10. A separate simulation drove each printed plan,
  and found no pass's clearance overstated, and no new position inside its margin. Every SVG parsed.
  I rendered none.
- A byte order mark, a drawing or some of its lines pasted twice, a farm from a pipe, and `--svg` to a
  link to an input, to a missing folder and to standard output.
- A 2 km lane with a point every 20 cm, which took 14 s, or 60 s with `--margin 10`.
- The gaps that are listed for the owner below.

Unless it says otherwise, each case is run with examples/semi.vehicle. This is the *divided lane*,
where the tanker comes in on the north side and leaves on the south:

    start: -30,-3 bearing 90
    collect: 24,5
    edge lane: -8,0 -60,0 -60,-7.6 -8,-7.6
    edge yard: -8,-7.6 5,-24 45,-24 45,15 5,15 -8,0
    building dairy: 20,-5 28,-5 28,5 20,5
    building pillar: -33.3,-4.35 -32.7,-4.35 -32.7,-4.85 -33.3,-4.85
    fence rail: -45,0 -45,-4
    exit out lane: -61,-8 -40,-8 -40,-4.5 -61,-4.5

### Bug 1: a building or fence between the two ways is given a move that puts it in the path
**Input:** the divided lane, with no options.

**Right answer:** a move after which the path has its 0.25 m, both ways. NOTES.md's rule 7 says so,
and README.md says that a place that's passed twice gets "a move that's enough for both". The path
passes about 0.1 m from each side of the pillar, so it has to move about 3 m, or else the report has
to say that it must be made narrower. Drawn as a post of the same width, it's told to move 3.43 m.

**What it did:** it passed, and listed the pillar just once:

       1. pillar at -33.3,-4.4, by 0.16 m, both ways

I moved the pillar 0.16 m in each of 72 directions, against the printed plan. The best left 0.09 m,
as before, and due north or south the tanker hits it. Redrawn 0.16 m south, the farm no longer passes.
Moving only the wall that's named leaves the other at 0.1 m. `fence pillar: -33,-4.35 -33,-4.85` gets
the same 0.16 m, with the same result against its plan.

### Bug 2: with a margin under 0.25 m, a post that needs 5 cm is told to move 3.2 m
**Input:** the divided lane with each `-7.6` changed to `-7.7`, the pillar's line replaced by
`post centre post: -33,-4.45 radius 0.15`, and `--margin 0.1`.

**Right answer:** by 0.05 or 0.06 m, southwards. NOTES.md says that a place's widening is the shortest
move that leaves the whole swept path its margin. At -33,-4.51 the post is 0.11 m from the printed
plan at its closest, counting both ways.

**What it did:** it sent the post across the way out, and onto the lane's edge:

       1. centre post at -33.0,-4.5, by 3.20 m, to -33.0,-7.7, on the way in

### For the owner to decide
README.md or NOTES.md allows each of these, but they could hurt a user.

1. **Should a farm with no exit pass if the trailer can't fit its gate?** This gets PASS, and "by
   0.16 m" for each post, though the gate is 2.5 m wide and the trailer 2.6 m. The path ends before
   the trailer gets there, and the report doesn't say so.

       truck: wheelbase 5 front 1.5 rear 2 width 2.3 lock 40
       hose: length 4 back 2 left 0
       trailer: wheelbase 6 front -2.2 rear 3 width 2.6 hitch 1.5 fold 70

       start: -30,-3 bearing 90
       collect: 3,0
       edge road: -60,0 -60,-6 60,-6 60,0 -60,0
       post north: -4,-1.6 radius 0.15
       post south: -4,-4.4 radius 0.15

2. **Is it acceptable to miss a 20 m opening across a paddock?** This finds no passing path, and says
   to widen the 2 m gap at 50,0 by over 1 m. The tanker could drive round the fence's east end.

       start: 20,20 bearing 90
       collect: 20,-20
       edge paddock: 0,-40 300,-40 300,40 0,40 0,-40
       fence west: 0,0 50,0
       fence east: 52,0 280,0

3. **Should a post's position be metres from where its listed move ends?** Take bug 2's farm, with
   `-8.15` for `-7.7`, the post at -33,-4.5, the rail ending at -45,-3, the exit's `-8`s at `-9`, and
   the default margin. It gets "centre post at -33.0,-4.5, by 0.16 m, to -29.8,-4.6", which is 3.2 m
   along the lane, with no warning. The ticket asks for where the listed move ends. That's about
   -33.0,-4.7, and redrawn there, the farm has its margin everywhere. This bears on the open question
   in NOTES.md.
4. **Should the widening be only for the path that's shown?** The same farm with `-8.1`, and the rail
   ending at -45,-4, gets "by 3.38 m, to -29.6,-4.5". Redrawn just 0.2 m south, it has its margin
   everywhere, by a slightly different way out.
5. **Should a path pass if it touches between two steps?** In examples/old-gate.farm, give the posts a
   radius of 0.05. It passes with "under 0.01 m". Driven in 5 mm steps, the plan runs about 1 mm into
   the east post. The most that I saw lost between steps was 1 cm. README.md warns of this, but the
   report doesn't.

## 2027-01-08, at c45db5d
A second look at the same code, so the bugs above still stand. I found two more: a wrong pass on a very
long lane, and a number that's missing from the SVG. I saw no panic.

**Tried:**
- 240 random yards with buildings, fences and posts, most with an exit. A separate simulation agreed
  with the stop, getting out, "A way in was found" wherever the shown way in was clear, and, to about
  5 cm, which obstacles are listed, "(struck)" and the way in or out. On 14 of them, shifting a whole
  building, fence or edge by its listed move left it short of the margin, as in bug 1 above, and on
  some it was passed only one way. I didn't check cutting back just the listed stretch.
- `--cross-check` on 55 of those, with the same reports. `--effort 2` on most of them, which never lost
  a pass. One core against four on three farms, with the same reports.
- Lanes of 100 m to 1.9 km on many bearings, hairpins, and a tight gate before a long lane.
- A drawing cut short at every fifth byte, a path of no length, a hatch that's out of reach, an exit
  that's too small, a finely drawn round yard, and odd margins. I read the SVGs' coordinates, but
  rendered none.

Unless it says otherwise, each case is run with examples/semi.vehicle.

### Bug 3: on a long lane, a plan that passes with 0.32 m to spare runs over a gatepost
**Input:** this straight lane, 1.9 km long, with `--plan`:

    start: 0,0 bearing 25
    collect: 800.26,1723.25
    edge lane: -10.26,-17.28 809.61,1740.96 813.24,1739.27 -6.64,-18.97 -10.26,-17.28
    post left: 788.71,1695.54 radius 0.15
    post right: 791.88,1694.06 radius 0.15

**Right answer:** a plan that keeps clear, with the clearance that's reported (NOTES.md's rules 1 and
4). README.md allows points up to 2 km from the start. It gives 0.2 mm for one step, but doesn't say
that this builds up, and warns only about a pass with a few centimetres of room.

**What it did:**

    PASS: this path keeps clear all the way, and stops within hose reach.
    Tightest clearance: 0.32 m, between the trailer and left at 788.7,1695.5.
    This path has 0.25 m to spare everywhere.

Driven by test/replay.py's `drive`, the printed plan comes to the gate 0.50 m left of its middle, and
the truck strikes the left post after 1,870 m. Exact arcs, one for each 2 m, agree. The farm does have
a clear path, so what's wrong is the plan, and the clearance that's claimed for it.

The same lane on other bearings, and at other lengths:

| Length | Bearings tried | Most that the clearance was overstated |
|-|-|-|
| 800 m | 12 | 0.02 m |
| 1.4 km | 10 | 0.10 m |
| 1.9 km | 11 others | 0.28 m, and 0.03 m or more on eight of them |

### Bug 4: the SVG leaves out the number of a place to widen
**Input:** this, with `--svg`:

    start: 0,0 bearing 90
    collect: 60,0
    edge yard: -20,-2 80,-2 80,14 -20,14 -20,-2
    post slurry tank: 30,6.5 radius 6

**Right answer:** both listed places are numbered on the map, since SPEC.md says that the command shows
where the track needs widening.

**What it did:** the caption lists "1. slurry tank at 30.0,6.5, by 0.35 m, to 30.0,6.9 (struck)", but
the 1 is drawn at y = -16, above the top of the picture. Only the 2 can be seen. Wide margins do it
too. Without the tank, with the yard's sides at -8 and 8, and `--margin 7`, none of the three listed
places is on the SVG's map or in the sketch.

### More for the owner to decide
6. **Should closing a gap make a farm pass?** Add `exit out: 60,-41 100,-41 100,-10 60,-10` to the
   paddock in question 2. No passing path is found, even with `--effort 3`, and it says to widen the
   2 m gap. Close the gap, with `50,0` for `52,0`, and it passes, round the fence's east end. So with
   an exit the search can find that way, but not while there's a gap that's too narrow.
7. **Is it acceptable to miss a way along a track that has its edges drawn?** README.md warns only of
   paddocks. This empty hairpin, 15 m wide, gets "No plan got there", even with `--effort 3`. With
   300 and 320 for 500 and 520, it passes.

       start: 0,-7.5 bearing 90
       collect: 0,39
       edge: -30,0 500,0 500,20 -20,20 -20,35 520,35 520,-15 -30,-15 -30,0

8. **Should a straight lane that's 6 m wide be listed for widening?** This passes, but lists 11 places,
   first "at 283.9,26.0, by 0.05 m, along about 20 m". The path runs close to one side of the straight
   there, though the middle would leave 1.7 m.

       start: 0,-3 bearing 90
       collect: 0,30
       edge: -30,0 1800,0 1800,20 -20,20 -20,26 1815,26 1815,-7 -30,-7 -30,0

9. **Is a drawbar part of the tanker?** Rule 1 says "any part", but only bodies are measured. With
   examples/drawbar.vehicle, this passes with a fence right across the road, between truck and dolly.

       start: 0,0 bearing 90
       collect: 4,1.25
       edge road: -30,3 30,3 30,-3 -30,-3 -30,3
       fence shut gate: -9,3 -9,-3

10. **Should an exit that can't hold the tanker be a mistake in the drawing?** In
    examples/dairy-loop.farm, change the exit's `-28`s to `-40`. It gets "A way in was found, but no
    clear way out", with no hint that the exit's size is at fault, and not the farm.
