// Tells apart the sides of a place to widen. Cutting back one side of a pillar does nothing for the
// other, so each is a place of its own, unless the pillar is too thin to be cut back at all.
import ./geometry { Point, Segment, relative_to }
import ./spots { Spot, square_index }
import ./sweep { Move, Sweep }

// Directions are opposite if they're over 120 degrees apart.
const opposite_cosine = -0.53

// Two points are on opposite sides only if each is within this many metres of being straight behind
// the other. That takes in a fence that slants from one way across to the other.
const most_stagger = 3.0

// In metres. It covers the notches that a corner leaves between steps.
const slack = 0.05

// No body is narrower than this many metres.
const narrowest_body = 1.0

// A move's room is measured at this many points along it.
const checks_per_move = 8

// A spot, with the piece of its barrier that it stands for, and the shortest move that frees it.
pub data Probe { spot: Spot, piece: Segment, move: Move }

fn Probe.landing(self) -> Point { @spot.at + @move.direction * @move.metres }

fn Probe.opposes(self, other: Probe) -> Bool {
  @move.direction.dot(other.move.direction) < opposite_cosine
}

// The two verges of a lane move in opposite directions too, but away from each other.
fn Probe.backs_onto(self, other: Probe) -> Bool {
  to_other = relative_to(@move.direction, other.spot.at - @spot.at)
  @opposes(other) and to_other.x > -slack and to_other.y.abs() < most_stagger
}

// Says whether its move crosses the path, or runs along between two passes, and doesn't just back
// away from them.
fn Probe.is_hemmed_in(self, swept: Sweep, room: F32) -> Bool {
  gap = swept.gap_to(Segment.post(@spot.at, @piece.radius), room)
  if @move.metres < room - gap + slack { return false }
  for i in 1..=checks_per_move {
    metres = @move.metres * F32(i) / checks_per_move
    moved = Segment.post(@spot.at + @move.direction * metres, @piece.radius)
    if swept.gap_to(moved, room) < gap + metres / 2.0 - slack { return true }
  }

  false
}

// Says whether cutting the stretch back as far as this probe needs would leave nothing of it.
fn Probe.outruns(self, stretch: [Probe]) -> Bool {
  stretch.all(other => {
    Segment { middle, direction, half_length, .. } = other.piece
    (middle - @landing()).dot(@move.direction) + half_length * direction.dot(@move.direction).abs()
      < 0.0
  })
}

// Says whether the next point along a barrier leaves the swept ground by its other side.
fn Probe.parts_from(self, next: Probe) -> Bool {
  (next.spot.at - @spot.at).length() <= @piece.half_length + next.piece.half_length
    and @opposes(next)
    and (next.landing() - @landing()).length() > narrowest_body
}

// Says whether a stretch has to move as one. Its probes are in order along each barrier.
pub fn is_too_thin(stretch: [Probe], swept: Sweep, room: F32) -> Bool {
  for i in 1..stretch.size {
    if stretch[i - 1].parts_from(stretch[i]) { return true }
  }

  stretch.any(probe => probe.is_hemmed_in(swept, room) and probe.outruns(stretch))
}

fn halves(vector: Point) -> (Int, Int) { (square_index(vector.x), square_index(vector.y)) }

// Keeps a probe or two for every half metre, so that a finely drawn stretch has few pairs to try.
fn sparse(stretch: [Probe]) -> List<Probe> {
  Map.of(stretch, probe => ((halves(probe.spot.at), halves(probe.move.direction)), probe)).values()
}

// Sorts a stretch's probes into groups, none of which has two opposite sides.
pub fn split(stretch: [Probe]) -> List<List<Probe>> {
  few = sparse(stretch).sorted_by(probe => probe.spot.gap)
  worst = few.first_where(probe => few.any(other => probe.backs_onto(other))) else return [stretch]
  split(stretch.filter(probe => not worst.opposes(probe)))
    + split(stretch.filter(probe => worst.opposes(probe)))
}
