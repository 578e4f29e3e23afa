// Drives one whole plan without vectors, and judges it. The search only proposes a plan, and all
// that the user is told about that plan comes from here.
import parallel
import ./course { Course, leg_steps }
import ./farm { Barrier }
import ./geometry { clearance }
import ./motion { Pose, advance, hose_reaches, is_jackknifed, outline }
import ./vehicle { Steering }

// The steering angle for each leg in turn.
pub type Plan = List<Steering>

// The gap between one body and one barrier. Step 0 is the start.
pub data Gap { metres: F32, step: Size, body: Size, barrier: Barrier }

pub type Verdict =
  | passes
  | strikes      // It gets there, but touches something on the way.
  | falls_short  // It doesn't get there.

pub type Route {
  pub readonly plan: Plan,
  pub readonly poses: List<Pose>,  // at the start, and after each step
  pub readonly tightest: Gap,
  pub readonly verdict: Verdict,
}

fn gap_between(course: Course, pose: Pose, body: Size, barrier: Barrier) -> F32 {
  require body < course.vehicle.bodies.size

  clearance(outline(course.vehicle.bodies[body], pose[body]), barrier.segment)
}

// No body in this pose is nearer than `metres` to any barrier.
spec fn keeps_away(course: Course, pose: Pose, metres: F32) -> Bool {
  every body in 0..course.vehicle.bodies.size {
    every barrier in course.farm.barriers { gap_between(course, pose, body, barrier) >= metres }
  }
}

spec fn is_clear(course: Course, pose: Pose) -> Bool {
  every body in 0..course.vehicle.bodies.size {
    every barrier in course.farm.barriers { gap_between(course, pose, body, barrier) > 0.0 }
  }
}

spec fn follows(course: Course, plan: [Steering], poses: [Pose]) -> Bool {
  1 <= poses.size <= plan.size * leg_steps + 1
    and identical(poses[0], course.start)
    and every step in 0..poses.size - 1 {
      course.vehicle.can_steer(plan[step / leg_steps])
        and identical(
          poses[step + 1],
          advance(course.vehicle, poses[step], course.arc(plan[step / leg_steps])),
        )
    }
}

// The gap is a real one, between a body in this pose and one of the farm's barriers.
spec fn is_gap_in(course: Course, pose: Pose, gap: Gap) -> Bool {
  gap.body < course.vehicle.bodies.size
    and (any barrier in course.farm.barriers { identical(barrier, gap.barrier) })
    and gap.metres == gap_between(course, pose, gap.body, gap.barrier)
}

pub fn tightest_in(course: Course, pose: Pose, step: Size) -> Gap {
  claim keeps_away(course, pose, result.metres)
  claim is_gap_in(course, pose, result) and result.step == step

  first = course.farm.barriers[0]
  var tightest = Gap { metres: gap_between(course, pose, 0, first), step, body: 0, barrier: first }
  for body in 0..course.vehicle.bodies.size {
    for barrier in course.farm.barriers {
      metres = gap_between(course, pose, body, barrier)
      if metres.is_nan() { panic("every length was checked as it was read") }
      if metres < tightest.metres { tightest = Gap { metres, step, body, barrier } }
    }
  }

  tightest
}

fn tightest_along(course: Course, poses: [Pose]) -> Gap {
  claim every pose in poses { keeps_away(course, pose, result.metres) }
  claim result.step < poses.size and is_gap_in(course, poses[result.step], result)

  gaps = parallel.filled_by(poses.size, step => tightest_in(course, poses[step], step))
  var tightest = gaps[0]
  for gap in gaps {
    if gap.metres < tightest.metres { tightest = gap }
  }

  tightest
}

// Returns the start, and the pose after each step until the hose reaches or the plan runs out.
fn follow(course: Course, plan: [Steering]) -> List<Pose> {
  proved require every steering in plan { course.vehicle.can_steer(steering) }

  claim follows(course, plan, result)

  var pose = course.start, poses: List<Pose> = [pose]
  for step in 0..plan.size * leg_steps {
    if hose_reaches(course.vehicle, pose, course.farm.collection_point) { break }
    pose = advance(course.vehicle, pose, course.arc(plan[step / leg_steps]))
    poses.push(pose)
  }

  poses
}

pub fn Route.drive(course: Course, take plan: Plan) -> Route {
  proved require every steering in plan { course.vehicle.can_steer(steering) }

  // The route starts at the start, and each step follows the plan, within the steering lock.
  claim identical(result.plan, old plan) and follows(course, result.plan, result.poses)
  claim every steering in result.plan { course.vehicle.can_steer(steering) }

  // It passes just when it touches nothing, never jackknifes, and ends within the hose's reach.
  claim (result.verdict is :passes)
    == ((every pose in result.poses {
      is_clear(course, pose) and not is_jackknifed(course.vehicle, pose)
    }) and hose_reaches(course.vehicle, result.end(), course.farm.collection_point))

  // Its tightest clearance is a real one, and none is smaller.
  claim is_gap_in(course, result.poses[result.tightest.step], result.tightest)
  claim every pose in result.poses { keeps_away(course, pose, result.tightest.metres) }

  vehicle = course.vehicle
  poses = follow(course, plan)
  tightest = tightest_along(course, poses)
  gets_there = hose_reaches(vehicle, poses[poses.size - 1], course.farm.collection_point)
    and not poses.any(pose => is_jackknifed(vehicle, pose))
  verdict: Verdict = if not gets_there {
    :falls_short
  } else if tightest.metres > 0.0 {
    :passes
  } else {
    :strikes
  }

  Route { plan, poses, tightest, verdict }
}

pub fn Route.end(self) -> Pose { @poses[@poses.size - 1] }
