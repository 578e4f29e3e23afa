// Tells apart the sides of a place to widen. Cutting back one side of a pillar does nothing for the
// other, so each is a place of its own, unless the pillar is too thin to be cut back at all.
import parallel
import ./farm { Obstacle }
import ./geometry { Point, Segment, relative_to }
import ./margins { metres_of_move, room_after_move }
import ./places { Pinch, is_listed, joined, worst_first }
import ./probes { Probe, Sweeps, probe_at }
import ./spots { Spots, Square, mark, square_of }
import ./sweep { Sweep }

// Directions are opposite if they're over 122 degrees apart.
const opposite_cosine = -0.53

// Two points are on opposite sides only if each is within this many metres of being straight behind
// the other. That takes in a fence that slants from one way across to the other.
const most_stagger = 3.0

// In metres. It covers the notches that a corner leaves between steps.
const slack = 0.05

// No body is narrower than this many metres.
const narrowest_body = 1.0

// A move's room is measured at this many points along it.
const checks_per_move = 8

fn landing(probe: Probe) -> Point { probe.spot.at + probe.move.direction * probe.move.metres }

fn opposes(probe: Probe, other: Probe) -> Bool {
  probe.move.direction.dot(other.move.direction) < opposite_cosine
}

// The two verges of a lane move in opposite directions too, but away from each other.
fn backs_onto(probe: Probe, other: Probe) -> Bool {
  to_other = relative_to(probe.move.direction, other.spot.at - probe.spot.at)
  opposes(probe, other) and to_other.x > -slack and to_other.y.abs() < most_stagger
}

// Says whether a probe's move crosses the path, or runs along between two passes, and doesn't just
// back away from them.
fn is_hemmed_in(probe: Probe, swept: Sweep, room: F32) -> Bool {
  gap = swept.gap_to(Segment.post(probe.spot.at, probe.piece.radius), room)
  if probe.move.metres < room - gap + slack { return false }
  for i in 1..=checks_per_move {
    metres = probe.move.metres * F32(i) / checks_per_move
    moved = Segment.post(probe.spot.at + probe.move.direction * metres, probe.piece.radius)
    if swept.gap_to(moved, room) < gap + metres / 2.0 - slack { return true }
  }

  false
}

// Says whether cutting the stretch back as far as this probe needs would leave nothing of it.
fn outruns(probe: Probe, stretch: [Probe]) -> Bool {
  stretch.all(other => {
    Segment { middle, direction, half_length, .. } = other.piece
    (middle - landing(probe)).dot(probe.move.direction)
        + half_length * direction.dot(probe.move.direction).abs()
      < 0.0
  })
}

// Says whether the next point along a barrier leaves the swept ground by its other side.
fn parts_from(probe: Probe, next: Probe) -> Bool {
  (next.spot.at - probe.spot.at).length() <= probe.piece.half_length + next.piece.half_length
    and opposes(probe, next)
    and (landing(next) - landing(probe)).length() > narrowest_body
}

// Says whether a stretch has to move as one. Its probes are in order along each barrier.
fn is_too_thin(stretch: [Probe], swept: Sweep, room: F32) -> Bool {
  for i in 1..stretch.size {
    if parts_from(stretch[i - 1], stretch[i]) { return true }
  }

  stretch.any(probe => is_hemmed_in(probe, swept, room) and outruns(probe, stretch))
}

// Cuts the compass into twelve sectors of 30 degrees, by where each part of a unit vector passes a
// multiple of a half.
fn sector_of(direction: Point) -> (Int, Int) {
  halves = (direction * 2.0).map(part => part.floor())
  (halves.x.to_int() else panic("it's finite"), halves.y.to_int() else panic("it's finite"))
}

// Keeps one probe for each square and sector, so that a finely drawn stretch has few pairs to try.
fn sparse(stretch: [Probe]) -> List<Probe> {
  Map
    .of(stretch, probe => ((square_of(probe.spot.at), sector_of(probe.move.direction)), probe))
    .values()
}

// Sorts a stretch's probes into groups, none of which has two opposite sides.
fn split(stretch: [Probe]) -> List<List<Probe>> {
  few = sparse(stretch).sorted_by(probe => -probe.spot.metres_to_move)
  worst = few.first_where(probe => few.any(other => backs_onto(probe, other))) else return [stretch]
  split(stretch.filter(probe => not opposes(worst, probe)))
    + split(stretch.filter(probe => opposes(worst, probe)))
}

// A float can't be in a Set, but its bits can. They match exactly, since a spot that came from a
// probe has a copy of that probe's point.
fn key_of(at: Point) -> (u32, u32) { (at.x.bits(), at.y.bits()) }

// Probes a place's other spots, since a side may be too close only between the points so far.
fn probe_the_rest(pinch: Pinch, probes: [Probe], swept: Sweeps, margin: F32) -> List<Probe> {
  probed = Set.of(probes.map(probe => key_of(probe.spot.at)))
  pinch.spots
    .filter(at => not probed.has(key_of(at)))
    .filter_map(at => probe_at(at, Segment.post(at, 0.0), swept, margin))
}

// Joins one side's probes into places.
fn places_of(side: [Probe], obstacle: Obstacle) -> List<Pinch> {
  claim every pinch in result { pinch.obstacle == obstacle }

  var spots = Spots()
  for probe in side { mark(edit spots, obstacle, probe.spot) }
  joined(spots)
}

// Lists each side of a place by itself, or else gives it the move that clears all of it at once.
fn by_side(pinch: Pinch, take probes: List<Probe>, swept: Sweeps, margin: F32) -> List<Pinch> {
  claim is_listed(result, pinch.obstacle, pinch.worst.metres_to_move)

  probes.append(probe_the_rest(pinch, probes, swept, margin))
  if probes.size < 2 { return [pinch] }
  room = room_after_move(margin)
  if is_too_thin(probes, swept.whole, room) {
    move = swept.whole.move_clear(probes.map(probe => probe.piece), room)
    return [pinch.moved_at_least(metres_of_move(move, margin))]
  }

  groups = split(probes)
  if groups.size == 1 { return [pinch] }
  parts = worst_first(groups.flat_map(side => places_of(side, pinch.obstacle)))

  // A barrier can be deeper in a body than any one of its points is.
  [parts[0].moved_at_least(pinch.worst.metres_to_move)] + parts[1..]
}

// Hands each place the probes that lie in it, and lists it by its sides.
pub fn all_by_side(
  whole: [Pinch],
  probes: [(Obstacle, Probe)],
  swept: Sweeps,
  margin: F32,
) -> List<Pinch> {
  claim every pinch in whole {
    is_listed(result, pinch.obstacle, pinch.worst.metres_to_move)
  }

  var owners = Map<Square, Size>(), owned = List.filled(whole.size, List<Probe>())
  for i, pinch in whole {
    for at in pinch.spots { owners[Square.of(pinch.obstacle, at)] = i }
  }

  for (obstacle, probe) in probes {
    owned[owners.get(Square.of(obstacle, probe.spot.at)) else panic("it was marked")].push(probe)
  }

  parallel.filled_by(whole.size, i => by_side(whole[i], owned[i], swept, margin)).flatten()
}
