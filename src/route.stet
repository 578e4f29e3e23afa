// Drives one whole plan without vectors, and judges it. The search only proposes a plan, and all
// that the user is told about that plan comes from here.
import parallel
import ./course { Course, leg_steps }
import ./farm { Barrier }
import ./geometry { clearance }
import ./motion { Pose, advance, hose_reaches, is_jackknifed, outline }
import ./nearby { Bounds }
import ./vehicle { Steering }

const steps_per_job = 256

// Barriers are skipped by boxes that are rounded differently, so those get this much to spare. It's
// over 10 times the rounding of a coordinate at the edge of the largest drawing.
const rounding_allowance = 0.002

// The steering angle for each leg in turn.
pub type Plan = List<Steering>

// The gap between one body and one barrier. Step 0 is the start.
pub data Gap { metres: F32, step: Size, body: Size, barrier: Barrier }

pub type Verdict =
  | passes
  | strikes      // It gets there, but touches something on the way.
  | falls_short  // It doesn't get there.

pub type Route {
  pub readonly plan: Plan,
  pub readonly poses: List<Pose>,  // at the start, and after each step
  pub readonly tightest: Gap,
  pub readonly verdict: Verdict,
}

fn gap_between(course: Course, pose: Pose, body: Size, barrier: Barrier) -> F32 {
  require body < course.vehicle.bodies.size

  clearance(outline(course.vehicle.bodies[body], pose[body]), barrier.segment)
}

// No body in this pose is nearer than `metres` to any barrier.
spec fn keeps_away(course: Course, pose: Pose, metres: F32) -> Bool {
  every body in 0..course.vehicle.bodies.size {
    every barrier in course.farm.barriers { gap_between(course, pose, body, barrier) >= metres }
  }
}

spec fn follows(course: Course, plan: [Steering], poses: [Pose]) -> Bool {
  1 <= poses.size <= plan.size * leg_steps + 1
    and identical(poses[0], course.start)
    and every step in 0..poses.size - 1 {
      identical(
        poses[step + 1],
        advance(course.vehicle, poses[step], course.arc(plan[step / leg_steps])),
      )
    }
}

// The gap is a real one, between a body in this pose and one of the farm's barriers.
spec fn is_gap_in(course: Course, pose: Pose, gap: Gap) -> Bool {
  gap.body < course.vehicle.bodies.size
    and (any barrier in course.farm.barriers { identical(barrier, gap.barrier) })
    and gap.metres == gap_between(course, pose, gap.body, gap.barrier)
}

pub fn tightest_in(course: Course, pose: Pose, step: Size) -> Gap {
  claim keeps_away(course, pose, result.metres)
  claim is_gap_in(course, pose, result) and result.step == step

  first = course.farm.barriers[0]
  var tightest = Gap { metres: gap_between(course, pose, 0, first), step, body: 0, barrier: first }
  for body in 0..course.vehicle.bodies.size {
    for barrier in course.farm.barriers {
      metres = gap_between(course, pose, body, barrier)
      if metres.is_nan() { panic("every length was checked as it was read") }
      if metres < tightest.metres { tightest = Gap { metres, step, body, barrier } }
    }
  }

  tightest
}

// Returns the least gap in these poses and its first step, unless none is below `ceiling`.
fn least_gap(course: Course, poses: [Pose], first_step: Size, ceiling: F32) -> (F32, Size) {
  var least = (ceiling, Size(0))
  for step, pose in poses {
    for i, body in course.vehicle.bodies {
      rectangle = outline(body, pose[i])
      region = Bounds.of_rectangle(rectangle).grown(max(least.0, 0.0) + rounding_allowance)
      course.index.each_near(region, barrier => {
        metres = clearance(rectangle, barrier.segment)
        if metres < least.0 { least = (metres, first_step + step) }
      })
    }
  }

  least
}

// The index picks out the tightest step, and that pose is then measured against every barrier.
fn tightest_along(course: Course, poses: [Pose]) -> Gap {
  require not poses.is_empty()

  claim result.step < poses.size and is_gap_in(course, poses[result.step], result)
  claim keeps_away(course, poses[result.step], result.metres)

  at_start = tightest_in(course, poses[0], 0).metres
  gaps = parallel.filled_by(poses.size.ceil_div(steps_per_job), job => {
    first = job * steps_per_job
    least_gap(course, poses[first..].first_items(steps_per_job), first, at_start)
  })

  (_, step) = gaps.min() else panic("there's a start")
  tightest_in(course, poses[step], step)
}

// Returns the start, and the pose after each step until the hose reaches or the plan runs out.
fn follow(course: Course, plan: [Steering]) -> List<Pose> {
  require plan.all(steering => steering.abs() <= course.vehicle.lock)

  claim follows(course, plan, result)

  var pose = course.start, poses: List<Pose> = [pose]
  for step in 0..plan.size * leg_steps {
    if hose_reaches(course.vehicle, pose, course.farm.collection_point) { break }
    pose = advance(course.vehicle, pose, course.arc(plan[step / leg_steps]))
    poses.push(pose)
  }

  poses
}

pub fn Route.drive(course: Course, take plan: Plan) -> Route {
  require plan.all(steering => steering.abs() <= course.vehicle.lock)

  // The route starts at the start, and each step follows the plan, within the steering lock.
  claim identical(result.plan, old plan) and follows(course, result.plan, result.poses)
  claim every steering in result.plan { steering.abs() <= course.vehicle.lock }

  // It passes just when its tightest clearance is above 0, it never jackknifes, and it ends within
  // the hose's reach.
  claim (result.verdict is :passes)
    == (result.tightest.metres > 0.0
      and (every pose in result.poses { not is_jackknifed(course.vehicle, pose) })
      and hose_reaches(course.vehicle, result.end(), course.farm.collection_point))

  // That clearance is a real one, and the smallest in its step. That no other step has a smaller
  // one rests on the index, and is only tested.
  claim is_gap_in(course, result.poses[result.tightest.step], result.tightest)
  claim keeps_away(course, result.poses[result.tightest.step], result.tightest.metres)

  vehicle = course.vehicle
  poses = follow(course, plan)
  tightest = tightest_along(course, poses)
  gets_there = hose_reaches(vehicle, poses[poses.size - 1], course.farm.collection_point)
    and not poses.any(pose => is_jackknifed(vehicle, pose))
  verdict: Verdict = if not gets_there {
    :falls_short
  } else if tightest.metres > 0.0 {
    :passes
  } else {
    :strikes
  }

  Route { plan, poses, tightest, verdict }
}

pub fn Route.end(self) -> Pose { @poses[@poses.size - 1] }
