// Finds the places along a route that leave less than a margin to spare.
import parallel
import ./course { Course }
import ./farm { Barrier, Decimals, Obstacle }
import ./geometry { Point, Rectangle, Segment, centimetres_down, clearance, contact, relative_to }
import ./motion { outline }
import ./nearby { Bounds }
import ./route { Route, gap_between }
import ./sides { Probe }
import ./sweep { Move, Sweep }

// Spots on one obstacle are one place if they're in neighbouring squares of this size, in metres.
const square_size = 0.5

const steps_per_job = 256

// A corner leaves notches between its steps, up to this many metres deep. They hardly show in the
// ground that has `smooth_room` to spare.
const deepest_notch = 0.03
const smooth_room = 0.25

// A segment's worst point is found to within this many metres.
const finest_stride = 0.005

// When a route is too close to a place. The stop belongs to the way in.
pub type Ways = way_in | way_out | both

// A point on an obstacle, and the room that the route leaves there. The obstacle has to move back
// by as much as `gap` is under the margin.
pub data Spot { at: Point, gap: F32, is_struck: Bool, ways: Ways } where not gap.is_nan()

// Where a post should go, once that's printed with this many decimals.
pub data Position { place: Point, decimals: Decimals }

// A stretch of one obstacle that's too close. `posts.with_positions` fills in `position`.
pub data Pinch { obstacle: Obstacle, worst: Spot, spots: List<Point>, position: Position? = none }

type Square { obstacle: Obstacle, column: Int, row: Int }

type Sweeps { whole: Sweep, inward: Sweep, outward: Sweep }

type Spots = Map<Square, Spot>

// A touch is too close even with no margin.
pub fn is_too_close(gap: F32, margin: F32) -> Bool { gap <= 0.0 or gap < margin }

pub fn room_after_move(margin: F32) -> F32 { max(margin, F32.epsilon()) }

// The obstacle is listed, with a gap as small as this one.
pub spec fn is_listed(found: [Pinch], obstacle: Obstacle, gap: F32) -> Bool {
  any pinch in found { pinch.obstacle == obstacle and pinch.worst.gap <= gap }
}

spec fn is_marked(spots: Spots, obstacle: Obstacle, gap: F32) -> Bool {
  any square, spot in spots { square.obstacle == obstacle and spot.gap <= gap }
}

// `after` is what's left of `before`, and each spot that has gone is part of this place.
spec fn Pinch.covers(self, before: Spots, after: Spots) -> Bool {
  (every square, _ in after { before.has(square) }) and every square, spot in before {
    (after.get(square) is some(same) and same.gap == spot.gap)
      or (square.obstacle == @obstacle and @worst.gap <= spot.gap)
  }
}

// The distance from one end of the stretch to the other, roughly.
pub fn Pinch.length(self) -> F32 {
  var bounds = Bounds { low: @worst.at, high: @worst.at }
  for spot in @spots { bounds = bounds.joined(Bounds { low: spot, high: spot }) }
  (bounds.high - bounds.low).length()
}

// The move that's listed. It's rounded up, and past a mere touch.
pub fn Pinch.centimetres_to_move(self, margin: F32) -> Int {
  // In F32, the difference could round down past a whole centimetre.
  centimetres_down(F64(margin) - F64(@worst.gap)) + 1
}

// Raises the listed move, if that gap needs a longer one.
pub fn Pinch.no_better_than(self, gap: F32) -> Pinch {
  Pinch { ..self, worst: Spot { ..@worst, gap: min(@worst.gap, gap) } }
}

// Returns the worse of the two, which counts as struck if either is, and has the ways of both.
fn Spot.merged(self, other: Spot) -> Spot {
  worse = if other.gap < @gap { other } else { self }
  Spot {
    ..worse,
    is_struck: @is_struck or other.is_struck,
    ways: if @ways == other.ways { @ways } else { :both },
  }
}

fn way_at(route: Route, step: Size) -> Ways {
  if step < route.way_in().size { :way_in } else { :way_out }
}

pub fn square_index(metres: F32) -> Int {
  (metres / square_size).floor().to_int() else panic("a point is always finite")
}

fn Square.of(obstacle: Obstacle, at: Point) -> Square {
  Square { obstacle, column: square_index(at.x), row: square_index(at.y) }
}

fn mark(edit spots: Spots, obstacle: Obstacle, spot: Spot) {
  claim is_marked(spots, obstacle, spot.gap)
  claim every square, before in old spots {
    spots.get(square) is some(after) and after.gap <= before.gap
  }

  square = Square.of(obstacle, spot.at)
  edit worst = spots.get_or_insert(square, spot)
  worst = worst.merged(spot)
}

// Says whether a segment comes between a corner and the line down the middle of its body.
fn cuts_off(body: Rectangle, corner: Point, segment: Segment) -> Bool {
  ahead = relative_to(body.heading, corner - body.centre).x
  inner = body.centre + body.heading * max(ahead.abs() - body.half_width, 0.0).copysign(ahead)
  diagonal = Segment.between(inner, corner)
  line = Rectangle {
    centre: diagonal.middle,
    heading: diagonal.direction,
    half_length: diagonal.half_length,
    half_width: 0.001,  // so that it can't slip between two segments that join
  }

  segment.radius == 0.0 and segment.half_length > 0.0 and clearance(line, segment) <= 0.0
}

// Returns how far the barriers would have to go ahead, back or aside to be past a body.
fn depth_in(body: Rectangle, barriers: [Barrier]) -> F32 {
  ends = barriers.flat_map(barrier => {
    Segment { middle, direction, half_length, .. } = barrier.segment
    [-half_length, half_length].map(
      along => relative_to(body.heading, middle + direction * along - body.centre)
    )
  })

  var bounds = Bounds.of_point(ends[0])
  for end in ends { bounds = bounds.joined(Bounds.of_point(end)) }
  reach = bounds.high.min(-bounds.low)
  min(body.half_length + reach.x, body.half_width + reach.y)
}

// A corner may be further over a curve than over any one of the short segments that draw it. But
// once it has swept past a fence's end, that end needs only to be drawn out of the body.
fn mark_corners(edit spots: Spots, body: Rectangle, struck: [Barrier], ways: Ways) {
  for corner in body.corners() {
    crossed = struck.first_where(barrier => cuts_off(body, corner, barrier.segment)) else continue
    own = struck.filter(barrier => barrier.obstacle == crossed.obstacle)
    nearest = own
        .map(barrier => barrier.segment.nearest_to(corner))
        .min_by(place => (place - corner).length())
      else panic("the crossed barrier is among them")
    gap = -min((nearest - corner).length(), depth_in(body, own))
    mark(edit spots, crossed.obstacle, Spot { at: nearest, gap, is_struck: true, ways })
  }
}

fn mark_body(edit spots: Spots, course: Course, body: Rectangle, margin: F32, ways: Ways) {
  var struck = List<Barrier>()
  course.index.each_near(Bounds.of_rectangle(body).grown(margin + square_size), barrier => {
    gap = clearance(body, barrier.segment)
    if gap <= 0.0 { struck.push(barrier) }
    if is_too_close(gap, margin) {
      at = contact(body, barrier.segment)
      mark(edit spots, barrier.obstacle, Spot { at, gap, is_struck: gap <= 0.0, ways })
    }
  })

  mark_corners(edit spots, body, struck, ways)
}

// Looks at one job's steps, from `first` on.
fn spots_along(course: Course, route: Route, first: Size, margin: F32) -> Spots {
  var spots = Spots()
  for step in first..min(first + steps_per_job, route.poses.size) {
    for i, body in course.vehicle.bodies {
      mark_body(
        edit spots,
        course,
        outline(body, route.poses[step][i]),
        margin,
        way_at(route, step),
      )
    }
  }

  spots
}

// Returns the move of one point of a wall, a fence or an edge.
fn cut_back(swept: Sweep, tip: Segment, room: F32) -> Move {
  move = swept.move_clear([tip], room)
  if room >= smooth_room { return move }

  // The point may fit in a notch, but the fence that it's on can't follow it.
  smooth = swept.move_clear([tip], smooth_room)
  metres = smooth.metres - (smooth_room - room)
  if metres < move.metres + deepest_notch { Move { ..smooth, metres } } else { move }
}

// Probes this point of a piece, if it's too close.
fn probe_at(at: Point, piece: Segment, swept: Sweeps, margin: F32) -> Probe? {
  (post, room) = (Segment.post(at, piece.radius), room_after_move(margin))
  (gap_in, gap_out) = (swept.inward.gap_to(post, room), swept.outward.gap_to(post, room))
  ways: Ways = match (is_too_close(gap_in, margin), is_too_close(gap_out, margin)) {
    (true, true) => :both
    (true, false) => :way_in
    (false, true) => :way_out
    (false, false) => return none
  }

  // A move away from one way could be towards the other, so it has to leave both at once.
  move = if piece.half_length > 0.0 {
    cut_back(swept.whole, post, room)
  } else {
    swept.whole.move_clear([post], room)
  }

  spot = Spot { at, gap: room - move.metres, is_struck: min(gap_in, gap_out) <= 0.0, ways }
  Probe { spot, piece, move }
}

// Tries points all along a segment, and then closes in on the worst, which may lie between them.
fn probes_on(segment: Segment, swept: Sweeps, margin: F32) -> List<Probe> {
  count = (2.0 * segment.half_length / square_size).ceil().to_int() else panic("it's finite")
  var stride = segment.direction * (segment.half_length / F32(max(count, 1)))
  points = List.filled_by(2 * count + 1, i => segment.middle + stride * F32(i - count))
  probes = points.filter_map(at => {
    piece = Segment.between(segment.nearest_to(at - stride), segment.nearest_to(at + stride))
    probe_at(at, Segment { ..piece, radius: segment.radius }, swept, margin)
  })

  var worst = probes.min_by(probe => probe.spot.gap) else return []
  while stride.length() > finest_stride {
    stride = stride / 2.0
    for near in [worst.spot.at - stride, worst.spot.at + stride] {
      probe = probe_at(segment.nearest_to(near), worst.piece, swept, margin) else continue
      if probe.spot.gap < worst.spot.gap { worst = probe }
    }
  }

  if count == 0 { probes } else { probes + [worst] }
}

// Finds how far each point of the barriers has to move to be clear of every step at once.
fn probe_all(route: Route, swept: Sweeps, margin: F32) -> List<(Obstacle, Probe)> {
  close = route.gaps.filter(gap => is_too_close(gap.metres, margin))
  parallel
    .map(close, gap => {
      probes_on(gap.barrier.segment, swept, margin).map(probe => (gap.barrier.obstacle, probe))
    })
    .flatten()
}

// The nine squares that it's in the middle of.
fn Square.neighbours(self) -> List<Square> {
  List.filled_by(9, i => Square { ..self, column: @column + i / 3 - 1, row: @row + i % 3 - 1 })
}

// Removes the spot in this square, and all that are joined to it.
fn take_pinch(edit spots: Spots, first: Square) -> Pinch? {
  claim not spots.has(first)
  claim if result is some(pinch) {
    pinch.covers(old spots, spots)
  } else {
    identical(spots, old spots)
  }

  var pinch = Pinch { obstacle: first.obstacle, worst: try spots.get(first), spots: [] }
  var pending: List<Square> = [first]
  while not pending.is_empty() {
    invariant pinch.covers(old spots, spots) and (pending == [first] or not spots.has(first))
    invariant every square in pending { square.obstacle == pinch.obstacle }

    square = pending.remove(pending.size - 1)
    spot = spots.swap_remove(square) else continue
    pinch.spots.push(spot.at)
    pinch.worst = pinch.worst.merged(spot)
    pending.extend(square.neighbours())
  }

  pinch
}

// Joins the spots into places.
fn joined(take spots: Spots) -> List<Pinch> {
  claim every square, spot in old spots { is_listed(result, square.obstacle, spot.gap) }

  var found = List<Pinch>()
  squares = spots.keys()
  for square in squares {
    invariant every key, spot in old spots {
      (spots.get(key) is some(same) and same.gap == spot.gap)
        or is_listed(found, key.obstacle, spot.gap)
    }

    if take_pinch(edit spots, square) is some(pinch) { found.push(pinch) }
  }

  found
}

// Lists each side of a place by itself, or else gives it the move that clears all of it at once.
fn by_side(pinch: Pinch, take probes: List<Probe>, swept: Sweeps, margin: F32) -> List<Pinch> {
  claim is_listed(result, pinch.obstacle, pinch.worst.gap)

  // A side may be too close only between the points that were probed.
  probed = Set.of(probes.map(probe => (probe.spot.at.x.bits(), probe.spot.at.y.bits())))
  for at in pinch.spots {
    if probed.has((at.x.bits(), at.y.bits())) { continue }
    probes.push(probe_at(at, Segment.post(at, 0.0), swept, margin) else continue)
  }

  if probes.size < 2 { return [pinch] }
  room = room_after_move(margin)
  if sides.is_too_thin(probes, swept.whole, room) {
    move = swept.whole.move_clear(probes.map(probe => probe.piece), room)
    return [pinch.no_better_than(room - move.metres)]
  }

  groups = sides.split(probes)
  if groups.size == 1 { return [pinch] }
  parts = worst_first(groups.flat_map(side => {
    var spots = Spots()
    for probe in side { mark(edit spots, pinch.obstacle, probe.spot) }
    joined(spots)
  }))

  // A barrier can be deeper in a body than any one of its points is.
  worst = Pinch { ..parts[0], obstacle: pinch.obstacle }.no_better_than(pinch.worst.gap)
  [worst] + parts[1..]
}

fn all_by_side(
  whole: [Pinch],
  probes: [(Obstacle, Probe)],
  swept: Sweeps,
  margin: F32,
) -> List<Pinch> {
  claim every pinch in whole { is_listed(result, pinch.obstacle, pinch.worst.gap) }

  var owners = Map<Square, Size>(), owned = List.filled(whole.size, List<Probe>())
  for i, pinch in whole {
    for at in pinch.spots { owners[Square.of(pinch.obstacle, at)] = i }
  }

  for (obstacle, probe) in probes {
    owned[owners.get(Square.of(obstacle, probe.spot.at)) else panic("it was marked")].push(probe)
  }

  parallel.filled_by(whole.size, i => by_side(whole[i], owned[i], swept, margin)).flatten()
}

pub fn worst_first(found: [Pinch]) -> List<Pinch> {
  claim is_permutation(result, found)
  claim every pinch in found { is_listed(result, pinch.obstacle, pinch.worst.gap) }
  claim every i in 1..result.size { result[i - 1].worst.gap <= result[i].worst.gap }

  found.sorted_by(pinch => pinch.worst.gap)
}

// Marks where each barrier is tightest. The index has found those spots already, but with this the
// list's claims don't rest on the index.
fn mark_tightest(edit spots: Spots, course: Course, route: Route, margin: F32) {
  claim every gap in route.gaps {
    if is_too_close(gap.metres, margin) { is_marked(spots, gap.barrier.obstacle, gap.metres) }
  }

  for i, gap in route.gaps {
    invariant every done in route.gaps[..i] {
      if is_too_close(done.metres, margin) { is_marked(spots, done.barrier.obstacle, done.metres) }
    }

    if not is_too_close(gap.metres, margin) { continue }
    mark(edit spots, gap.barrier.obstacle, Spot {
      at: route.place_of(course, gap),
      gap: gap.metres,
      is_struck: gap.metres <= 0.0,
      ways: way_at(route, gap.step),
    })
  }
}

// Returns every place that the route touches, or passes closer than the margin, worst first.
pub fn pinches(course: Course, route: Route, margin: F32) -> List<Pinch> {
  proved require route.is_measured_on(course)

  // An obstacle that's too close at any step is listed, and its gap isn't overstated.
  claim every pose in route.poses {
    every body in 0..course.vehicle.bodies.size {
      every barrier in course.farm.barriers {
        gap = gap_between(course, pose, body, barrier)
        if gap <= 0.0 or gap < margin { is_listed(result, barrier.obstacle, gap) }
      }
    }
  }

  claim result.is_empty() == (route.tightest.metres > 0.0 and not (route.tightest.metres < margin))
  claim every i in 1..result.size { result[i - 1].worst.gap <= result[i].worst.gap }

  if not is_too_close(route.tightest.metres, margin) { return [] }
  var spots = Spots()
  for stretch in parallel.filled_by(
    route.poses.size.ceil_div(steps_per_job),
    job => spots_along(course, route, job * steps_per_job, margin),
  ) {
    for square, spot in stretch { mark(edit spots, square.obstacle, spot) }
  }

  swept = Sweeps {
    whole: Sweep.new(course.vehicle, route.poses),
    inward: Sweep.new(course.vehicle, route.way_in()),
    outward: Sweep.new(course.vehicle, route.way_out()),
  }

  probes = probe_all(route, swept, margin)
  for (obstacle, probe) in probes { mark(edit spots, obstacle, probe.spot) }
  mark_tightest(edit spots, course, route, margin)
  found = all_by_side(joined(spots), probes, swept, margin)
  prove every gap in route.gaps {
    if is_too_close(gap.metres, margin) { is_listed(found, gap.barrier.obstacle, gap.metres) }
  }

  worst_first(found)
}
