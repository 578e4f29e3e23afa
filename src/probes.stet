// Finds how far each point of an obstacle has to move to be clear of every step of a route at once.
// That can be further than it's short of the margin at any one step.
import parallel
import ./farm { Obstacle }
import ./geometry { Point, Segment }
import ./margins { is_too_close, metres_of_move, room_after_move }
import ./route { Route }
import ./spots { Spot, Ways, square_size }
import ./sweep { Move, Sweep }
import ./vehicle { Vehicle }

// A corner leaves notches between its steps, up to this many metres deep. They hardly show in the
// ground that has `smooth_room` to spare.
const deepest_notch = 0.03
const smooth_room = 0.25

// A segment's worst point is found to within this many metres.
const finest_stride = 0.005

// A spot, with the piece of its barrier that it stands for, and the shortest move that frees it.
pub data Probe { spot: Spot, piece: Segment, move: Move }

// The ground that a route covers, and that each of its two ways does.
pub data Sweeps { whole: Sweep, inward: Sweep, outward: Sweep }

pub fn Sweeps.new(vehicle: Vehicle, route: Route) -> Sweeps {
  Sweeps {
    whole: Sweep.new(vehicle, route.poses),
    inward: Sweep.new(vehicle, route.way_in()),
    outward: Sweep.new(vehicle, route.way_out()),
  }
}

// Returns the move of one point of a wall, a fence or an edge.
fn cut_back(swept: Sweep, tip: Segment, room: F32) -> Move {
  move = swept.move_clear([tip], room)
  if room >= smooth_room { return move }

  // The point may fit in a notch, but the fence that it's on can't follow it.
  smooth = swept.move_clear([tip], smooth_room)
  metres = smooth.metres - (smooth_room - room)
  if metres < move.metres + deepest_notch { Move { ..smooth, metres } } else { move }
}

// Probes this point of a piece, if it's too close.
pub fn probe_at(at: Point, piece: Segment, swept: Sweeps, margin: F32) -> Probe? {
  (post, room) = (Segment.post(at, piece.radius), room_after_move(margin))
  (gap_in, gap_out) = (swept.inward.gap_to(post, room), swept.outward.gap_to(post, room))
  ways: Ways = match (is_too_close(gap_in, margin), is_too_close(gap_out, margin)) {
    (true, true) => :both
    (true, false) => :way_in
    (false, true) => :way_out
    (false, false) => return none
  }

  // A move away from one way could be towards the other, so it has to leave both at once.
  move = if piece.half_length > 0.0 {
    cut_back(swept.whole, post, room)
  } else {
    swept.whole.move_clear([post], room)
  }

  spot = Spot {
    at,
    metres_to_move: metres_of_move(move, margin),
    is_struck: min(gap_in, gap_out) <= 0.0,
    ways,
  }

  Probe { spot, piece, move }
}

// Tries points all along a segment, and then closes in on the worst, which may lie between them.
fn probes_on(segment: Segment, swept: Sweeps, margin: F32) -> List<Probe> {
  count = (2.0 * segment.half_length / square_size).ceil().to_int() else panic("it's finite")
  var stride = segment.direction * (segment.half_length / F32(max(count, 1)))
  points = List.filled_by(2 * count + 1, i => segment.middle + stride * F32(i - count))
  probes = points.filter_map(at => {
    piece = Segment.between(segment.nearest_to(at - stride), segment.nearest_to(at + stride))
    probe_at(at, Segment { ..piece, radius: segment.radius }, swept, margin)
  })

  var worst = probes.max_by(probe => probe.spot.metres_to_move) else return []
  while stride.length() > finest_stride {
    stride = stride / 2.0
    for near in [worst.spot.at - stride, worst.spot.at + stride] {
      probe = probe_at(segment.nearest_to(near), worst.piece, swept, margin) else continue
      if probe.spot.metres_to_move > worst.spot.metres_to_move { worst = probe }
    }
  }

  if count == 0 { probes } else { probes + [worst] }
}

// Probes each barrier that's too close at some step.
pub fn probe_all(route: Route, swept: Sweeps, margin: F32) -> List<(Obstacle, Probe)> {
  close = route.gaps.filter(gap => is_too_close(gap.metres, margin))
  parallel
    .map(close, gap => {
      probes_on(gap.barrier.segment, swept, margin).map(probe => (gap.barrier.obstacle, probe))
    })
    .flatten()
}
