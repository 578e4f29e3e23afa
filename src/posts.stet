// Works out where each post that's too close to a route should go.
import parallel
import ./course { Course }
import ./farm { Barrier, Farm, Shape }
import ./geometry { Point, Segment, point }
import ./motion { Pose }
import ./route { Gap, Route, are_rows_of, gap_between, rows_of, tightest_to }
import ./rows { Poses }
import ./sweep { Sweep }
import ./widening { Pinch, is_too_close, room_after_move }

// Places that are written with one decimal are this many metres apart.
const grid_spacing = 0.1

// A route's steps, in the forms that they're measured in.
type Steps { poses: List<Pose>, rows: List<Poses>, swept: Sweep }
  claim @poses.size > 0 and are_rows_of(@rows, @poses, @poses.size)

fn Steps.new(course: Course, poses: [Pose]) -> Steps {
  require poses.size > 0

  Steps { poses, rows: rows_of(poses), swept: Sweep.new(course.vehicle, poses) }
}

// Returns the post as it would be if this place were printed, and typed into the drawing.
fn redrawn(farm: Farm, post: Shape, place: Point) -> Barrier {
  Barrier { segment: Segment.post(farm.as_described(place), post.radius), obstacle: post.obstacle }
}

// No body touches the barrier at any step, or comes closer than the margin.
spec fn has_margin(course: Course, poses: [Pose], barrier: Barrier, margin: F32) -> Bool {
  every step in 0..poses.size {
    every body in 0..course.vehicle.bodies.size {
      gap = gap_between(course, poses[step], body, barrier)
      gap > 0.0 and not (gap < margin)
    }
  }
}

// `in_the_way` has the gaps that ruled out places nearby, whose steps are worth trying first.
fn Steps.leave_margin(
  self,
  course: Course,
  barrier: Barrier,
  margin: F32,
  edit in_the_way: List<Gap>,
) -> Bool {
  claim result == has_margin(course, @poses, barrier, margin)

  for gap in in_the_way {
    if is_too_close(gap_between(course, @poses[gap.step], gap.body, barrier), margin) {
      return false
    }
  }

  tightest = tightest_to(course, @poses, @rows, barrier)
  if not is_too_close(tightest.metres, margin) { return true }
  in_the_way.push(tightest)
  false
}

// Returns the grid's points on the square that's `size` points out from a centre.
fn ring(centre: Point, size: Int) -> List<Point> {
  List.filled_by(2 * size, i => point(F32(size), F32(i - size)) * grid_spacing).flat_map(out => {
    [centre + out, centre + out.perpendicular(), centre - out, centre - out.perpendicular()]
  })
}

// Printing rounds a place, which may take it back inside the margin. If so, this returns the
// nearest point of the grid that's clear. That's far off only if the target is in a sliver of clear
// ground.
fn Steps.printable_near(self, course: Course, post: Shape, target: Point, margin: F32) -> Point {
  claim has_margin(course, @poses, redrawn(course.farm, post, result), margin)
  claim if has_margin(course, @poses, redrawn(course.farm, post, target), margin) {
    identical(result, target)
  }

  var in_the_way = List<Gap>()
  if @leave_margin(course, redrawn(course.farm, post, target), margin, edit in_the_way) {
    return target
  }

  var nearest: Point? = none, least = F32.infinity(), size = 1
  loop {
    places = ring(course.farm.as_described(target), size)
    for place in places.sorted_by(place => (place - target).length()) {
      if (place - target).length() >= least { break }
      if @leave_margin(course, redrawn(course.farm, post, place), margin, edit in_the_way) {
        (nearest, least) = (place, (place - target).length())
      }
    }

    // The target is within half a spacing of the centre, so no later ring comes nearer than this.
    if nearest is some(place) and least <= (F32(size) + 0.5) * grid_spacing { return place }
    size += 1
  }
}

// Returns where the listed move takes a post's centre.
fn moved_centre(swept: Sweep, post: Shape, pinch: Pinch, margin: F32) -> Point {
  centre = post.points[0]
  move = swept.move_clear([Segment.post(centre, post.radius)], room_after_move(margin))
  centre + move.direction * (F32(pinch.centimetres_to_move(margin)) / 100.0)
}

// Returns a new position for each place to widen, or none unless it's a post with its own name.
pub fn new_positions(course: Course, route: Route, pinches: [Pinch], margin: F32) -> List<Point?> {
  claim result.size == pinches.size
  claim every i, pinch in pinches {
    (result[i] is not none) == course.farm.is_lone_post(pinch.obstacle)
  }

  // A post that's put just where the report says leaves the whole route its margin.
  claim every i, pinch in pinches {
    if result[i] is some(place) {
      course.farm.lone_post(pinch.obstacle) is some(post)
        and has_margin(course, route.poses, redrawn(course.farm, post, place), margin)
    }
  }

  if pinches.is_empty() { return [] }
  steps = Steps.new(course, route.poses)
  parallel.map(pinches, pinch => {
    post = try course.farm.lone_post(pinch.obstacle)
    steps.printable_near(course, post, moved_centre(steps.swept, post, pinch, margin), margin)
  })
}
