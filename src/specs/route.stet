// The terms that a route's claims are written in.
part of route

// No body in this pose is nearer than `metres` to any barrier.
spec fn keeps_away(course: Course, pose: Pose, metres: F32) -> Bool {
  every body in 0..course.vehicle.bodies.size {
    every barrier in course.farm.barriers { gap_between(course, pose, body, barrier) >= metres }
  }
}

spec fn is_clear(course: Course, pose: Pose) -> Bool {
  every body in 0..course.vehicle.bodies.size {
    every barrier in course.farm.barriers { gap_between(course, pose, body, barrier) > 0.0 }
  }
}

// Where the plan has taken the tanker after this many steps.
spec fn planned(course: Course, plan: [Steering], steps: Int) -> FinePose {
  if not (0 < steps <= plan.size * leg_steps) { return course.start }
  arc = Arc.of(course.vehicle, plan[(steps - 1) / leg_steps])
  advance(course.vehicle, planned(course, plan, steps - 1), arc)
}

spec fn follows(course: Course, plan: [Steering], poses: [Pose]) -> Bool {
  1 <= poses.size <= plan.size * leg_steps + 1
    and (every steering in plan { course.vehicle.can_steer(steering) })
    and every step, pose in poses { identical(pose, rounded(planned(course, plan, step))) }
}

// It's the first step where the hose reaches, or none if there's no such step.
spec fn is_the_stop(course: Course, poses: [Pose], stop: Size?) -> Bool {
  (if stop is some(first) { first < poses.size and course.hose_reaches(poses[first]) })
    and every step, pose in poses {
      if course.hose_reaches(pose) { stop is some(first) and first <= step }
    }
}

spec fn is_finished(course: Course, pose: Pose, step: Int, stop: Size?) -> Bool {
  stop is some(first) and first <= step and course.can_end_at(pose)
}

// It goes on just until it has finished or the plan runs out.
spec fn ends_in_time(course: Course, plan: [Steering], poses: [Pose], stop: Size?) -> Bool {
  every step, pose in poses {
    (step == poses.size - 1)
      == (is_finished(course, pose, step, stop) or step == plan.size * leg_steps)
  }
}

// It touches nothing, never jackknifes, and comes within the hose's reach. If there's an exit, it
// ends inside one.
pub spec fn is_good_visit(course: Course, poses: [Pose]) -> Bool {
  (every pose in poses {
    is_clear(course, pose) and not is_jackknifed(course.vehicle, pose)
  })
    and (any pose in poses { course.hose_reaches(pose) })
    and (course.farm.exits.is_empty()
      or any exit in course.farm.exits { exit.holds(course.vehicle, poses[poses.size - 1]) })
}

// The gap is a real one, between a body in this pose and one of the farm's barriers.
spec fn is_gap_in(course: Course, pose: Pose, gap: Gap) -> Bool {
  gap.body < course.vehicle.bodies.size
    and (any barrier in course.farm.barriers { identical(barrier, gap.barrier) })
    and gap.metres == gap_between(course, pose, gap.body, gap.barrier)
}

// The gap is a real one to this barrier, and no body comes nearer to it before step `end`.
pub spec fn is_tightest_to(
  course: Course,
  poses: [Pose],
  barrier: Barrier,
  gap: Gap,
  end: Int,
) -> Bool {
  gap.step < poses.size
    and gap.body < course.vehicle.bodies.size
    and identical(gap.barrier, barrier)
    and gap.metres == gap_between(course, poses[gap.step], gap.body, barrier)
    and every step in 0..min(end, poses.size) {
      every body in 0..course.vehicle.bodies.size {
        gap_between(course, poses[step], body, barrier) >= gap.metres
      }
    }
}

// Row i has the poses from step 16 i on, one in each lane.
pub spec fn are_rows_of(rows: [Poses], poses: [Pose], end: Int) -> Bool {
  rows.size == poses.size.ceil_div(lane_count) and every step in 0..min(end, poses.size) {
    identical(pose_in(rows[step / lane_count], step % lane_count), poses[step])
  }
}

// Its gaps are the true ones on this course.
pub spec fn Route.is_measured_on(self, course: Course) -> Bool {
  @gaps.size == course.farm.barriers.size
    and (every i, barrier in course.farm.barriers {
      is_tightest_to(course, @poses, barrier, @gaps[i], @poses.size)
    })
    and (any gap in @gaps { identical(gap, @tightest) })
    and every gap in @gaps { gap.metres >= @tightest.metres }
}
