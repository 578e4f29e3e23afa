// Finds how far each point of an obstacle has to move to be clear of every step of a route at once.
// That can be further than it's short of the margin at any one step.
import parallel
import ./farm { Obstacle }
import ./geometry { Point, Segment }
import ./margins { is_too_close, metres_of_move, room_after_move }
import ./places { Pinch, is_listed }
import ./route { Route }
import ./spots { Spot, Square, Ways, square_size }
import ./sweep { Move, Sweep }
import ./vehicle { Vehicle }

// A corner leaves notches between its steps, usually under this many metres deep. They hardly show
// in the ground that has `smooth_room` to spare.
const usual_notch = 0.03
const smooth_room = 0.25

// A segment's worst point is found to within this many metres.
const finest_stride = 0.005

// A spot, with the piece of its barrier that it stands for, and the shortest move that frees it. If
// that ends in a deep notch, the piece needs `past_notch` instead.
pub data Probe { spot: Spot, piece: Segment, move: Move, past_notch: Move? }

// The ground that a route covers, and that each of its two ways does.
pub data Sweeps { whole: Sweep, inward: Sweep, outward: Sweep }

pub fn Sweeps.new(vehicle: Vehicle, route: Route) -> Sweeps {
  Sweeps {
    whole: Sweep.new(vehicle, route.poses),
    inward: Sweep.new(vehicle, route.way_in()),
    outward: Sweep.new(vehicle, route.way_out()),
  }
}

// Returns how deep a notch can be at this place. It's a right angle with a corner's stride across
// its mouth, so it's up to half that deep, and the room fills in 0.4 of its own size.
fn notch_depth(swept: Sweep, place: Point, room: F32) -> F32 {
  swept.corner_stride_at(place, room) / 2.0 - 0.4 * room
}

// Returns the move of one point of a wall, a fence or an edge. If that ends in a notch that's
// deeper than usual, it also returns the move that gets past the notch.
fn cut_back(swept: Sweep, tip: Segment, room: F32) -> (Move, Move?) {
  move = swept.move_clear([tip], room)
  if room >= smooth_room { return (move, none) }

  // The point may fit in a notch, but the fence that it's on can't follow it.
  wide = swept.move_clear([tip], smooth_room)
  smooth = Move { ..wide, metres: wide.metres - (smooth_room - room) }
  if smooth.metres < move.metres + usual_notch { return (smooth, none) }
  depth = notch_depth(swept, tip.middle + move.direction * move.metres, room)
  (move, if smooth.metres < move.metres + depth { smooth } else { none })
}

// Probes this point of a piece, if it's too close.
pub fn probe_at(at: Point, piece: Segment, swept: Sweeps, margin: F32) -> Probe? {
  (post, room) = (Segment.post(at, piece.radius), room_after_move(margin))
  (gap_in, gap_out) = (swept.inward.gap_to(post, room), swept.outward.gap_to(post, room))
  ways: Ways = match (is_too_close(gap_in, margin), is_too_close(gap_out, margin)) {
    (true, true) => :both
    (true, false) => :way_in
    (false, true) => :way_out
    (false, false) => return none
  }

  // A move away from one way could be towards the other, so it has to leave both at once.
  (move, past_notch): (Move, Move?) = if piece.half_length > 0.0 {
    cut_back(swept.whole, post, room)
  } else {
    (swept.whole.move_clear([post], room), none)
  }

  spot = Spot {
    at,
    metres_to_move: metres_of_move(move, margin),
    is_struck: min(gap_in, gap_out) <= 0.0,
    ways,
  }

  Probe { spot, piece, move, past_notch }
}

// Tries points all along a segment, and then closes in on the worst, which may lie between them.
fn probes_on(segment: Segment, swept: Sweeps, margin: F32) -> List<Probe> {
  count = (2.0 * segment.half_length / square_size).ceil().to_int() else panic("it's finite")
  var stride = segment.direction * (segment.half_length / F32(max(count, 1)))
  points = List.filled_by(2 * count + 1, i => segment.middle + stride * F32(i - count))
  probes = points.filter_map(at => {
    piece = Segment.between(segment.nearest_to(at - stride), segment.nearest_to(at + stride))
    probe_at(at, Segment { ..piece, radius: segment.radius }, swept, margin)
  })

  var worst = probes.max_by(probe => probe.spot.metres_to_move) else return []
  while stride.length() > finest_stride {
    stride = stride / 2.0
    for near in [worst.spot.at - stride, worst.spot.at + stride] {
      probe = probe_at(segment.nearest_to(near), worst.piece, swept, margin) else continue
      if probe.spot.metres_to_move > worst.spot.metres_to_move { worst = probe }
    }
  }

  if count == 0 { probes } else { probes + [worst] }
}

// Probes each barrier that's too close at some step.
pub fn probe_all(route: Route, swept: Sweeps, margin: F32) -> List<(Obstacle, Probe)> {
  close = route.gaps.filter(gap => is_too_close(gap.metres, margin))
  parallel
    .map(close, gap => {
      probes_on(gap.barrier.segment, swept, margin).map(probe => (gap.barrier.obstacle, probe))
    })
    .flatten()
}

// Raises the move of each place that would otherwise be left in a deep notch.
pub fn past_deep_notches(found: [Pinch], probes: [(Obstacle, Probe)], margin: F32) -> List<Pinch> {
  claim every pinch in found {
    is_listed(result, pinch.obstacle, pinch.worst.metres_to_move)
  }

  var needs = Map<Square, F64>()
  for (obstacle, probe) in probes {
    metres = metres_of_move(probe.past_notch else continue, margin)
    edit most = needs.get_or_insert(Square.of(obstacle, probe.spot.at), metres)
    most = max(most, metres)
  }

  found.map(pinch => {
    needed = pinch.spots.filter_map(at => needs.get(Square.of(pinch.obstacle, at))).max() else 0.0
    if needed * 100.0 > F64(pinch.centimetres_to_move()) {
      pinch.moved_at_least(needed)
    } else {
      pinch
    }
  })
}
