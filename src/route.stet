// Drives one whole plan by the plain formulas, and judges it against every barrier. The search only
// proposes a plan, and all that the user is told about that plan comes from here.
part specs/route

import parallel
import ./course { Course, leg_steps }
import ./farm { Barrier }
import ./geometry { Point, Segment, clearance, contact }
import ./hose { misses_every_wall }
import ./motion { Arc, FinePose, Pose, advance, hose_outlet, is_jackknifed, outline, rounded }
import ./rows { Frames, Poses, Row, blank_frames, lane_count, lanes_below, pose_in, row_of }
import ./vehicle { Body, Steering, max_bodies }

// The steering angle for each leg in turn.
pub type Plan = List<Steering>

// The gap between one body and one barrier. Step 0 is the start.
pub data Gap { metres: F32, step: Size, body: Size, barrier: Barrier }

pub type Verdict =
  | passes
  | strikes      // It gets there, and out if there's an exit, but touches something on the way.
  | stays_in     // It gets there, but not out.
  | falls_short  // It doesn't get there.

pub type Route {
  pub readonly plan: Plan,
  pub readonly poses: List<Pose>,  // at the start, and after each step
  pub readonly stop: Size?,        // the first step where the hose reaches
  pub readonly exit: Size?,        // the one that it's out by, as a position in the farm's
  pub readonly gaps: List<Gap>,    // the tightest for each of the farm's barriers in turn
  pub readonly tightest: Gap,
  pub readonly verdict: Verdict,
}

pub fn gap_between(course: Course, pose: Pose, body: Size, barrier: Barrier) -> F32 {
  require body < course.vehicle.bodies.size

  clearance(outline(course.vehicle.bodies[body], pose[body]), barrier.segment)
}

pub fn tightest_in(course: Course, pose: Pose, step: Size) -> Gap {
  claim keeps_away(course, pose, result.metres)
  claim is_gap_in(course, pose, result) and result.step == step

  first = course.farm.barriers[0]
  var tightest = Gap { metres: gap_between(course, pose, 0, first), step, body: 0, barrier: first }
  for body in 0..course.vehicle.bodies.size {
    for barrier in course.farm.barriers {
      metres = gap_between(course, pose, body, barrier)
      if metres.is_nan() { panic("every length was checked as it was read") }
      if metres < tightest.metres { tightest = Gap { metres, step, body, barrier } }
    }
  }

  tightest
}

pub fn rows_of(poses: [Pose]) -> List<Poses> {
  claim are_rows_of(result, poses, poses.size)

  var rows = List.filled(poses.size.ceil_div(lane_count), [blank_frames; max_bodies])
  for step, pose in poses {
    edit row = rows[step / lane_count]
    for body in 0..max_bodies { row[body].set(step % lane_count, pose[body]) }
  }

  rows
}

// This is the plain formula, which the compiler can run in every lane at once.
inline fn gaps_in(body: Body, frames: Frames, segment: Segment) -> Row {
  claim every k in 0..lane_count {
    identical(result[k], clearance(outline(body, frames.lane(k)), segment))
  }

  var gaps = row_of(0.0)
  for k in 0..lane_count { gaps[k] = clearance(outline(body, frames.lane(k)), segment) }
  gaps
}

// A tie goes to the earlier step, and then to the body that's nearer the front.
fn Gap.lower_to(edit self, other: Gap) {
  claim identical(self, other) or identical(self, old self)
  claim @metres <= other.metres and @metres <= old @metres

  if @metres.is_nan() or other.metres.is_nan() { panic("every length was checked as it was read") }
  is_sooner = (other.step, other.body) < (@step, @body)
  if other.metres < @metres or (other.metres == @metres and is_sooner) { self = other }
}

// Lowers the gap to one body's least in the sixteen steps from `first`.
inline fn Gap.lower_to_row(
  edit self,
  course: Course,
  poses: [Pose],
  first: Size,
  body: Size,
  gaps: Row,
) {
  proved require body < course.vehicle.bodies.size and first < poses.size
  proved require every k in 0..min(lane_count, poses.size - first) {
    identical(gaps[k], gap_between(course, poses[first + k], body, @barrier))
  }

  proved require is_tightest_to(course, poses, @barrier, self, first)

  claim is_tightest_to(course, poses, old @barrier, self, first) and @metres <= old @metres
  claim every step in first..min(first + lane_count, poses.size) {
    gap_between(course, poses[step], body, @barrier) >= @metres
  }

  if lanes_below(row_of(@metres), gaps) == 0xffff { return }
  for k in 0..min(lane_count, poses.size - first) {
    @lower_to(Gap { metres: gaps[k], step: first + k, body, barrier: @barrier })
  }
}

// Measures every body at every step.
pub simd fn tightest_to(course: Course, poses: [Pose], rows: [Poses], barrier: Barrier) -> Gap {
  proved require poses.size > 0 and are_rows_of(rows, poses, poses.size)

  claim is_tightest_to(course, poses, barrier, result, poses.size)

  var tightest = Gap {
    metres: gap_between(course, poses[0], 0, barrier),
    step: 0,
    body: 0,
    barrier,
  }

  if tightest.metres.is_nan() { panic("every length was checked as it was read") }
  for i, row in rows {
    first = i * lane_count

    for body in 0..course.vehicle.bodies.size {
      invariant is_tightest_to(course, poses, barrier, tightest, first)
      invariant every done in 0..body {
        every step in first..min(first + lane_count, poses.size) {
          gap_between(course, poses[step], done, barrier) >= tightest.metres
        }
      }

      gaps = gaps_in(course.vehicle.bodies[body], row[body], barrier.segment)
      tightest.lower_to_row(course, poses, first, body, gaps)
    }
  }

  tightest
}

fn least(gaps: [Gap]) -> Gap {
  claim any gap in gaps { identical(gap, result) }
  claim every gap in gaps { gap.metres >= result.metres }

  var tightest = gaps[0]
  for gap in gaps { tightest.lower_to(gap) }
  tightest
}

// Returns the start, and the pose after each step until the visit ends or the plan runs out. Then
// comes the step at which it stops.
fn follow(course: Course, plan: [Steering]) -> (List<Pose>, Size?) {
  proved require every steering in plan { course.vehicle.can_steer(steering) }

  claim follows(course, plan, result.0) and is_the_stop(course, result.0, result.1)
  claim ends_in_time(course, plan, result.0, result.1)

  var fine = course.start, pose = rounded(fine), poses: List<Pose> = [pose]
  var stop: Size? = if course.hose_reaches(pose) { 0 } else { none }
  for step in 0..plan.size * leg_steps {
    invariant poses.size == step + 1 and identical(poses[step], pose)
    invariant identical(fine, planned(course, plan, step)) and follows(course, plan, poses)

    // The stop so far is the right one, and the visit wasn't finished at any earlier step.
    invariant is_the_stop(course, poses, stop)
    invariant every earlier in 0..step { not is_finished(course, poses[earlier], earlier, stop) }

    if stop is not none and course.can_end_at(pose) { break }
    fine = advance(course.vehicle, fine, course.arc(plan[step / leg_steps]))
    pose = rounded(fine)
    poses.push(pose)
    if stop is none and course.hose_reaches(pose) { stop = step + 1 }
  }

  (poses, stop)
}

pub fn Route.drive(course: Course, take plan: Plan) -> Route {
  proved require every steering in plan { course.vehicle.can_steer(steering) }

  // The route starts at the start, and each step follows the plan, within the steering lock.
  claim identical(result.plan, old plan) and follows(course, result.plan, result.poses)
  claim every steering in result.plan { course.vehicle.can_steer(steering) }
  claim is_the_stop(course, result.poses, result.stop)
  claim ends_in_time(course, result.plan, result.poses, result.stop)
  claim result.exit == if result.stop is none { none } else { course.exit_around(result.end()) }

  claim (result.verdict is :passes) == is_good_visit(course, result.poses)

  // A pass never has its hose through a wall.
  claim if result.verdict is :passes {
    misses_every_wall(
      course.farm.shapes,
      hose_outlet(course.vehicle, result.at_stop()),
      course.farm.collection_point,
    )
  }

  // A touch alone never makes it fall short, which would leave it with no list of where to widen.
  claim (result.verdict is :falls_short)
    == ((any pose in result.poses { is_jackknifed(course.vehicle, pose) })
      or not any pose in result.poses { course.hose_reaches(pose) })
  claim (result.verdict is :stays_in)
    == (result.verdict is not :falls_short and not course.can_end_at(result.end()))

  // Its tightest clearance is a real one, and none is smaller.
  claim is_gap_in(course, result.poses[result.tightest.step], result.tightest)
  claim every pose in result.poses { keeps_away(course, pose, result.tightest.metres) }
  claim result.is_measured_on(course)

  vehicle = course.vehicle
  (poses, stop) = follow(course, plan)
  rows = rows_of(poses)
  gaps = parallel.map(course.farm.barriers, barrier => tightest_to(course, poses, rows, barrier))
  tightest = least(gaps)
  end = poses[poses.size - 1]
  exit = if stop is none { none } else { course.exit_around(end) }
  verdict: Verdict = if stop is none or poses.any(pose => is_jackknifed(vehicle, pose)) {
    :falls_short
  } else if not course.can_end_at(end) {
    :stays_in
  } else if tightest.metres > 0.0 {
    :passes
  } else {
    :strikes
  }

  Route { plan, poses, stop, exit, gaps, tightest, verdict }
}

// Takes a route that was driven without the farm's exits, and so is only a way in.
pub fn Route.as_way_in(take self) -> Route {
  Route { ..self, verdict: if @verdict is :falls_short { :falls_short } else { :stays_in } }
}

pub fn Route.end(self) -> Pose { @poses[@poses.size - 1] }

// The way in includes the stop, and is the whole route if there's none.
pub fn Route.way_in(self) -> [Pose] { @poses[..=(@stop else @poses.size - 1)] }

pub fn Route.way_out(self) -> [Pose] { @poses[@way_in().size..] }

// A route that falls short stops at its end.
pub fn Route.at_stop(self) -> Pose { @poses[@way_in().size - 1] }

// Returns the point on the gap's barrier that its body comes nearest to.
pub fn Route.place_of(self, course: Course, gap: Gap) -> Point {
  contact(outline(course.vehicle.bodies[gap.body], @poses[gap.step][gap.body]), gap.barrier.segment)
}
