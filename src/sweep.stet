// The ground that a whole route covers. An obstacle can lie deeper in that than it ever does in one
// body, as when a turning truck's corner swings out beyond a post.
import math { tau }
import ./geometry { Point, Rectangle, Segment, clearance, point }
import ./motion { Pose, outline }
import ./nearby { Bounds }
import ./vehicle { Vehicle }

const steps_per_run = 128

const direction_count = 72

// The best direction is within 2.5 degrees of straight out from an edge. So the shortest move is at
// least this share of that direction's, which is the angle's cosine, unless it ends in a sliver.
const least_share = 0.999

const directions = List.filled_by(direction_count, i => {
  angle = tau * F64(i) / direction_count
  point(F32(angle.cos()), F32(angle.sin()))
})

// An obstacle moves at least this many metres at a time.
const least_move = 5e-5

const still = point(0.0, 0.0)
const hair = 0.001  // in metres

// Clear ground between the directions is looked for at points this many metres apart.
const pocket_spacing = 0.002

// One body's outlines at steps that follow each other.
type Run { bounds: Bounds, outlines: List<Rectangle> }

pub type Sweep { runs: List<Run> }

// `direction` is a unit vector, or zero if there's no need to move.
pub data Move { direction: Point, metres: F32 }

fn Run.new(take outlines: List<Rectangle>) -> Run {
  bounds = Bounds.around(outlines.size, i => Bounds.of_rectangle(outlines[i]))
  Run { bounds, outlines }
}

pub fn Sweep.new(vehicle: Vehicle, poses: [Pose]) -> Sweep {
  var runs = List<Run>()
  for i, body in vehicle.bodies {
    for steps in poses.chunks(steps_per_run) {
      runs.push(Run.new(steps.map(pose => outline(body, pose[i]))))
    }
  }

  Sweep { runs }
}

// Returns the outline that leaves a post the least clearance, if that's under `room`.
fn Sweep.nearest(self, post: Segment, room: F32) -> Rectangle? {
  region = Bounds.of_segment(post).grown(room)
  var nearest: Rectangle? = none, least = room
  for run in @runs {
    if not run.bounds.overlaps(region) { continue }
    for body in run.outlines {
      gap = clearance(body, post)
      if gap < least { (nearest, least) = (body, gap) }
    }
  }

  nearest
}

// Returns a post's least clearance, up to `room`.
pub fn Sweep.gap_to(self, post: Segment, room: F32) -> F32 {
  clearance(@nearest(post, room) else return room, post)
}

// Returns the furthest that a corner travels in one step as it passes this place, or 0 if none
// does.
pub fn Sweep.corner_stride_at(self, place: Point, room: F32) -> F32 {
  var longest: F32 = 0.0
  for run in @runs {
    if not run.bounds.overlaps(Bounds.of_point(place).grown(room)) { continue }
    for i in 1..run.outlines.size {
      before = run.outlines[i - 1].corners()
      for k, corner in run.outlines[i].corners() {
        stride = (corner - before[k]).length()
        if (corner - place).length() <= stride + room { longest = max(longest, stride) }
      }
    }
  }

  longest
}

// An outline that leaves one piece of an obstacle too little room.
type Clash { body: Rectangle, piece: Segment }

fn shifted(piece: Segment, shift: Point) -> Segment {
  Segment { ..piece, middle: piece.middle + shift }
}

fn Clash.gap_after(self, shift: Point) -> F32 { clearance(@body, shifted(@piece, shift)) }

// Almost any direction frees a piece that lacks only a hair of room, so that goes straight out.
fn Clash.last_move(self, direction: Point, metres: F32) -> Move {
  if metres > hair { return Move { direction, metres } }
  straight_out =
    directions.max_by(each => @gap_after(each * (10.0 * hair))) else panic("there are directions")
  Move { direction: straight_out, metres }
}

// A piece that clashes goes to the front, since it's likely to after the next shift too.
fn Sweep.clash_after(self, shift: Point, edit pieces: [Segment], room: F32) -> Clash? {
  for i in 0..pieces.size {
    body = @nearest(shifted(pieces[i], shift), room) else continue
    pieces[..=i].rotate_right(1)
    return Clash { body, piece: pieces[0] }
  }

  none
}

// It always follows the direction that has gone least far, so the first to get clear is the
// shortest. Moving by just what one outline lacks can't skip a place that's clear.
fn Sweep.move_along_directions(self, first: Clash, edit pieces: [Segment], room: F32) -> Move {
  var clash = first, distances = [F32(0.0); direction_count]
  loop {
    i = distances.find_min_by(distance => distance) else panic("there are directions")
    shift = directions[i] * distances[i]
    if clash.gap_after(shift) >= room {
      clash = @clash_after(shift, edit pieces, room)
        else return clash.last_move(directions[i], distances[i])
    }

    distances[i] += room - clash.gap_after(shift) + max(least_move, distances[i] * F32.epsilon())
  }
}

// A square grid of shifts. `nearest` is the shortest of them.
pub data Grid { nearest: Point, spacing: F32 }

fn Grid.shift(self, counts: Point) -> Point { @nearest + counts * @spacing }

// Part of a grid, counted in whole spacings, and the length of its shortest shift.
type Patch { bounds: Bounds, metres: F32 }

fn Grid.patch(self, low: Point, high: Point) -> Patch {
  Patch { bounds: Bounds { low, high }, metres: @shift(still.max(low).min(high)).length() }
}

fn is_nearer(a: Patch, b: Patch) -> Bool { a.metres < b.metres }

// The shifts that a clash rules out form a convex shape, so it's enough to try the corners.
fn Clash.rules_out(self, grid: Grid, patch: Patch, room: F32) -> Bool {
  Bounds { low, high } = patch.bounds
  [low, high, point(low.x, high.y), point(high.x, low.y)].all(
    corner => @gap_after(grid.shift(corner)) < room
  )
}

// Returns the grid's shortest shift that leaves the pieces this much room, and is accepted, if
// that's under `limit`.
pub fn Sweep.shortest_on(
  self,
  grid: Grid,
  take pieces: List<Segment>,
  room: F32,
  limit: F32,
  accepts: pure fn(Point) -> Bool,
) -> Point? {
  claim if result is some(shift) { accepts(shift) }

  reach = (limit / grid.spacing).ceil() + 1.0
  var patches = Heap<Patch>(), known = List<Clash>()
  patches.push(grid.patch(point(-reach, -reach), point(reach, reach)), is_nearer)
  while patches.pop(is_nearer) is some(patch) and patch.metres < limit {
    if known.any(clash => clash.rules_out(grid, patch, room)) { continue }
    Bounds { low, high } = patch.bounds
    middle = ((low + high) / 2.0).map(count => count.floor())
    shift = grid.shift(middle)
    if known.all(clash => clash.gap_after(shift) >= room)
        and @clash_after(shift, edit pieces, room) is some(found) {
      known.push(found)
      if found.rules_out(grid, patch, room) { continue }
    }

    if low == high {
      if accepts(shift) { return shift }
    } else if high.x - low.x > high.y - low.y {
      patches.push(grid.patch(low, point(middle.x, high.y)), is_nearer)
      patches.push(grid.patch(point(middle.x + 1.0, low.y), high), is_nearer)
    } else {
      patches.push(grid.patch(low, point(high.x, middle.y)), is_nearer)
      patches.push(grid.patch(point(low.x, middle.y + 1.0), high), is_nearer)
    }
  }

  none
}

// Returns the shortest move of these pieces, as one, after which every outline leaves them this
// much room.
pub fn Sweep.move_clear(self, take pieces: List<Segment>, room: F32) -> Move {
  clash = @clash_after(still, edit pieces, room) else return Move { direction: still, metres: 0.0 }
  move = @move_along_directions(clash, edit pieces, room)

  // The grid is searched only for a move that's shorter by more than either search's coarseness.
  limit = least_share * move.metres - pocket_spacing
  if limit <= room - clash.gap_after(still) { return move }

  // Where two passes part, the clear ground begins as a sliver that every direction may miss.
  grid = Grid { nearest: still, spacing: pocket_spacing }
  shift = @shortest_on(grid, pieces, room, limit, _ => true) else return move
  Move { direction: shift.normalize_or_zero(), metres: shift.length() }
}
