// Finds the places along a route that leave less than a margin to spare.
import parallel
import ./course { Course }
import ./farm { Obstacle }
import ./geometry { Point, Segment }
import ./margins { is_too_close, room_after_move }
import ./places { Pinch, is_listed, joined, worst_first }
import ./route { Route, gap_between }
import ./sides { Probe }
import ./spots { Spot, Spots, Square, Ways, mark, mark_tightest, spots_on, square_size }
import ./sweep { Move, Sweep }

// A corner leaves notches between its steps, up to this many metres deep. They hardly show in the
// ground that has `smooth_room` to spare.
const deepest_notch = 0.03
const smooth_room = 0.25

// A segment's worst point is found to within this many metres.
const finest_stride = 0.005

type Sweeps { whole: Sweep, inward: Sweep, outward: Sweep }

// Returns the move of one point of a wall, a fence or an edge.
fn cut_back(swept: Sweep, tip: Segment, room: F32) -> Move {
  move = swept.move_clear([tip], room)
  if room >= smooth_room { return move }

  // The point may fit in a notch, but the fence that it's on can't follow it.
  smooth = swept.move_clear([tip], smooth_room)
  metres = smooth.metres - (smooth_room - room)
  if metres < move.metres + deepest_notch { Move { ..smooth, metres } } else { move }
}

// Probes this point of a piece, if it's too close.
fn probe_at(at: Point, piece: Segment, swept: Sweeps, margin: F32) -> Probe? {
  (post, room) = (Segment.post(at, piece.radius), room_after_move(margin))
  (gap_in, gap_out) = (swept.inward.gap_to(post, room), swept.outward.gap_to(post, room))
  ways: Ways = match (is_too_close(gap_in, margin), is_too_close(gap_out, margin)) {
    (true, true) => :both
    (true, false) => :way_in
    (false, true) => :way_out
    (false, false) => return none
  }

  // A move away from one way could be towards the other, so it has to leave both at once.
  move = if piece.half_length > 0.0 {
    cut_back(swept.whole, post, room)
  } else {
    swept.whole.move_clear([post], room)
  }

  spot = Spot { at, gap: room - move.metres, is_struck: min(gap_in, gap_out) <= 0.0, ways }
  Probe { spot, piece, move }
}

// Tries points all along a segment, and then closes in on the worst, which may lie between them.
fn probes_on(segment: Segment, swept: Sweeps, margin: F32) -> List<Probe> {
  count = (2.0 * segment.half_length / square_size).ceil().to_int() else panic("it's finite")
  var stride = segment.direction * (segment.half_length / F32(max(count, 1)))
  points = List.filled_by(2 * count + 1, i => segment.middle + stride * F32(i - count))
  probes = points.filter_map(at => {
    piece = Segment.between(segment.nearest_to(at - stride), segment.nearest_to(at + stride))
    probe_at(at, Segment { ..piece, radius: segment.radius }, swept, margin)
  })

  var worst = probes.min_by(probe => probe.spot.gap) else return []
  while stride.length() > finest_stride {
    stride = stride / 2.0
    for near in [worst.spot.at - stride, worst.spot.at + stride] {
      probe = probe_at(segment.nearest_to(near), worst.piece, swept, margin) else continue
      if probe.spot.gap < worst.spot.gap { worst = probe }
    }
  }

  if count == 0 { probes } else { probes + [worst] }
}

// Finds how far each point of the barriers has to move to be clear of every step at once.
fn probe_all(route: Route, swept: Sweeps, margin: F32) -> List<(Obstacle, Probe)> {
  close = route.gaps.filter(gap => is_too_close(gap.metres, margin))
  parallel
    .map(close, gap => {
      probes_on(gap.barrier.segment, swept, margin).map(probe => (gap.barrier.obstacle, probe))
    })
    .flatten()
}

// Lists each side of a place by itself, or else gives it the move that clears all of it at once.
fn by_side(pinch: Pinch, take probes: List<Probe>, swept: Sweeps, margin: F32) -> List<Pinch> {
  claim is_listed(result, pinch.obstacle, pinch.worst.gap)

  // A side may be too close only between the points that were probed.
  probed = Set.of(probes.map(probe => (probe.spot.at.x.bits(), probe.spot.at.y.bits())))
  for at in pinch.spots {
    if probed.has((at.x.bits(), at.y.bits())) { continue }
    probes.push(probe_at(at, Segment.post(at, 0.0), swept, margin) else continue)
  }

  if probes.size < 2 { return [pinch] }
  room = room_after_move(margin)
  if sides.is_too_thin(probes, swept.whole, room) {
    move = swept.whole.move_clear(probes.map(probe => probe.piece), room)
    return [pinch.no_better_than(room - move.metres)]
  }

  groups = sides.split(probes)
  if groups.size == 1 { return [pinch] }
  parts = worst_first(groups.flat_map(side => {
    var spots = Spots()
    for probe in side { mark(edit spots, pinch.obstacle, probe.spot) }
    joined(spots)
  }))

  // A barrier can be deeper in a body than any one of its points is.
  worst = Pinch { ..parts[0], obstacle: pinch.obstacle }.no_better_than(pinch.worst.gap)
  [worst] + parts[1..]
}

fn all_by_side(
  whole: [Pinch],
  probes: [(Obstacle, Probe)],
  swept: Sweeps,
  margin: F32,
) -> List<Pinch> {
  claim every pinch in whole { is_listed(result, pinch.obstacle, pinch.worst.gap) }

  var owners = Map<Square, Size>(), owned = List.filled(whole.size, List<Probe>())
  for i, pinch in whole {
    for at in pinch.spots { owners[Square.of(pinch.obstacle, at)] = i }
  }

  for (obstacle, probe) in probes {
    owned[owners.get(Square.of(obstacle, probe.spot.at)) else panic("it was marked")].push(probe)
  }

  parallel.filled_by(whole.size, i => by_side(whole[i], owned[i], swept, margin)).flatten()
}

// Returns every place that the route touches, or passes closer than the margin, worst first.
pub fn pinches(course: Course, route: Route, margin: F32) -> List<Pinch> {
  proved require route.is_measured_on(course)

  // An obstacle that's too close at any step is listed, and its gap isn't overstated.
  claim every pose in route.poses {
    every body in 0..course.vehicle.bodies.size {
      every barrier in course.farm.barriers {
        gap = gap_between(course, pose, body, barrier)
        if gap <= 0.0 or gap < margin { is_listed(result, barrier.obstacle, gap) }
      }
    }
  }

  claim result.is_empty() == (route.tightest.metres > 0.0 and not (route.tightest.metres < margin))
  claim every i in 1..result.size { result[i - 1].worst.gap <= result[i].worst.gap }

  if not is_too_close(route.tightest.metres, margin) { return [] }
  var spots = spots_on(course, route, margin)
  swept = Sweeps {
    whole: Sweep.new(course.vehicle, route.poses),
    inward: Sweep.new(course.vehicle, route.way_in()),
    outward: Sweep.new(course.vehicle, route.way_out()),
  }

  probes = probe_all(route, swept, margin)
  for (obstacle, probe) in probes { mark(edit spots, obstacle, probe.spot) }
  mark_tightest(edit spots, course, route, margin)
  found = all_by_side(joined(spots), probes, swept, margin)
  prove every gap in route.gaps {
    if is_too_close(gap.metres, margin) { is_listed(found, gap.barrier.obstacle, gap.metres) }
  }

  worst_first(found)
}
