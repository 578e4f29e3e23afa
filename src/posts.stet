// Works out where each post that's too close to a route should go.
import parallel
import ./course { Course }
import ./farm { Barrier, Farm, Shape, rounding }
import ./geometry { Point, Segment, point }
import ./margins { is_too_close, metres_to_reach, room_after_move }
import ./motion { Pose }
import ./places { Pinch, Position, is_listed, is_worst_first, worst_first }
import ./route { Route, are_rows_of, gap_between, rows_of, tightest_to }
import ./rows { Poses }
import ./sweep { Grid, Sweep }

// Places that are written with one decimal are this many metres apart.
const grid_spacing = 0.1

// A position counts as where a move ends if it's within this many metres of there.
const near_enough = 0.15

// In metres. Any post is clear of any route after going this far.
const beyond_any_route = 5000.0

// A route's steps, in the forms that they're measured in.
type Steps { poses: List<Pose>, rows: List<Poses>, swept: Sweep }
  claim @poses.size > 0 and are_rows_of(@rows, @poses, @poses.size)

fn Steps.new(course: Course, poses: [Pose]) -> Steps {
  require poses.size > 0

  Steps { poses, rows: rows_of(poses), swept: Sweep.new(course.vehicle, poses) }
}

// Returns the post as it would be if this position were printed, and typed into the drawing.
fn redrawn(farm: Farm, post: Shape, position: Position) -> Barrier {
  centre = farm.as_described(position.place, position.decimals)
  Barrier { segment: Segment.post(centre, post.radius), obstacle: post.obstacle }
}

// No body touches the barrier at any step, or comes closer than the margin.
spec fn has_margin(course: Course, poses: [Pose], barrier: Barrier, margin: F32) -> Bool {
  every step in 0..poses.size {
    every body in 0..course.vehicle.bodies.size {
      gap = gap_between(course, poses[step], body, barrier)
      gap > 0.0 and not (gap < margin)
    }
  }
}

fn Steps.leave_margin(self, course: Course, post: Shape, position: Position, margin: F32) -> Bool {
  claim result == has_margin(course, @poses, redrawn(course.farm, post, position), margin)

  tightest = tightest_to(course, @poses, @rows, redrawn(course.farm, post, position))
  not is_too_close(tightest.metres, margin)
}

// Returns the eight places with one decimal that are around this one.
fn ring(centre: Point) -> List<Point> {
  [point(grid_spacing, -grid_spacing), point(grid_spacing, 0.0)].flat_map(out => {
    [centre + out, centre + out.perpendicular(), centre - out, centre - out.perpendicular()]
  })
}

// Returns the nearest position with one decimal that leaves the margin, if it's near enough, or
// else the nearest with two. That's far off only if the target is in a sliver of clear ground.
fn Steps.printable_near(self, course: Course, post: Shape, target: Point, margin: F32) -> Position {
  claim has_margin(course, @poses, redrawn(course.farm, post, result), margin)
  spec plain = Position { place: target, decimals: 1 }
  claim if has_margin(course, @poses, redrawn(course.farm, post, plain), margin) {
    identical(result, plain)
  }

  rounded = Position { place: target, decimals: 1 }
  if @leave_margin(course, post, rounded, margin) { return rounded }
  around = ring(course.farm.as_described(target, 1))
  for place in around.sorted_by(place => (place - target).length()) {
    if (place - target).length() > near_enough { break }
    position = Position { place, decimals: 1 }
    if @leave_margin(course, post, position, margin) { return position }
  }

  // The sweep rounds differently, so it's left to rule out only what's plainly too close.
  shift = @swept.shortest_on(
    Grid { nearest: course.farm.as_described(target, 2) - target, spacing: grid_spacing / 10.0 },
    [Segment.post(target, post.radius)],
    margin - rounding,
    beyond_any_route,
    by => @leave_margin(course, post, Position { place: target + by, decimals: 2 }, margin),
  ) else panic("there's clear ground beyond the route")
  Position { place: target + shift, decimals: 2 }
}

// Returns where the listed move takes a post's centre.
fn moved_centre(swept: Sweep, post: Shape, pinch: Pinch, margin: F32) -> Point {
  centre = post.points[0]
  move = swept.move_clear([Segment.post(centre, post.radius)], room_after_move(margin))
  centre + move.direction * (F32(pinch.centimetres_to_move()) / 100.0)
}

// It has a position just if it's a post with its own name. A post that's put just where the report
// says leaves the whole route its margin.
pub spec fn is_placed(course: Course, poses: [Pose], pinch: Pinch, margin: F32) -> Bool {
  (pinch.position is not none) == course.farm.is_lone_post(pinch.obstacle)
    and if pinch.position is some(position) {
      course.farm.lone_post(pinch.obstacle) is some(post)
        and has_margin(course, poses, redrawn(course.farm, post, position), margin)
    }
}

fn Steps.with_position(self, course: Course, pinch: Pinch, margin: F32) -> Pinch {
  claim is_placed(course, @poses, result, margin)
  claim result.obstacle == pinch.obstacle
    and result.worst.metres_to_move >= pinch.worst.metres_to_move

  post = course.farm.lone_post(pinch.obstacle) else return Pinch { ..pinch, position: none }
  target = moved_centre(@swept, post, pinch, margin)
  position = @printable_near(course, post, target, margin)
  placed = Pinch { ..pinch, position }
  centre = course.farm.as_described(position.place, position.decimals)
  if (centre - target).length() <= near_enough { return placed }
  placed.moved_at_least(metres_to_reach((centre - post.points[0]).length(), margin))
}

// Gives a new position to each post that has its own name. That may raise its listed move.
pub fn with_positions(course: Course, route: Route, pinches: [Pinch], margin: F32) -> List<Pinch> {
  claim result.size == pinches.size
  claim every pinch in pinches {
    is_listed(result, pinch.obstacle, pinch.worst.metres_to_move)
  }

  claim is_worst_first(result)
  claim every pinch in result { is_placed(course, route.poses, pinch, margin) }

  if pinches.is_empty() { return [] }
  steps = Steps.new(course, route.poses)
  worst_first(parallel.map(pinches, pinch => steps.with_position(course, pinch, margin)))
}
