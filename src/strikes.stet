// Says what a leg's first strike is. The plain version and the vector code are both held to this.
import ./course { Course, Leg, Outset, Strike, leg_steps }
import ./farm { Barrier, Obstacle }
import ./geometry { clearance }
import ./motion { Arc, Pose, after_steps, fine_after, is_jackknifed, outline }
import ./vehicle { Steering }

pub spec fn is_touching(course: Course, pose: Pose, body: Size, barrier: Barrier) -> Bool {
  body < course.vehicle.bodies.size
    and clearance(outline(course.vehicle.bodies[body], pose[body]), barrier.segment) <= 0.0
}

pub spec fn touches(course: Course, pose: Pose, obstacle: Obstacle) -> Bool {
  any body in 0..course.vehicle.bodies.size {
    any barrier in course.farm.barriers {
      barrier.obstacle == obstacle and is_touching(course, pose, body, barrier)
    }
  }
}

pub spec fn has_stopped_by(course: Course, from: Outset, arc: Arc, step: Int) -> Bool {
  from.has_stopped or any earlier in 1..=step {
    course.hose_reaches(after_steps(course.vehicle, from.pose, arc, earlier))
  }
}

pub spec fn must_end(course: Course, from: Outset, arc: Arc, step: Int) -> Bool {
  if step < 0 { return false }
  pose = after_steps(course.vehicle, from.pose, arc, step)
  is_jackknifed(course.vehicle, pose)
    or (has_stopped_by(course, from, arc, step) and course.can_end_at(pose))
}

// The leg hasn't ended before this step. Steps count from 1.
pub spec fn takes_step(course: Course, from: Outset, arc: Arc, step: Int) -> Bool {
  1 <= step <= leg_steps and every earlier in 1..step { not must_end(course, from, arc, earlier) }
}

pub spec fn hits(course: Course, from: Outset, arc: Arc, step: Int, obstacle: Obstacle) -> Bool {
  takes_step(course, from, arc, step)
    and touches(course, after_steps(course.vehicle, from.pose, arc, step), obstacle)
}

// The strike is a real one, and nothing is hit sooner, or in the same step but named earlier in the
// drawing. If it's none, nothing is hit at all.
pub spec fn is_first_strike(course: Course, from: Outset, arc: Arc, strike: Strike?) -> Bool {
  (if strike is some(first) { hits(course, from, arc, first.step, first.obstacle) })
    and every step in 1..=leg_steps {
      every other: Obstacle {
        if hits(course, from, arc, step, other) {
          strike is some(first)
            and (first.step < step or (first.step == step and first.obstacle <= other))
        }
      }
    }
}

// The first thing that a leg at this angle strikes is this obstacle.
pub spec fn blames(course: Course, from: Outset, steering: Steering, obstacle: Obstacle) -> Bool {
  course.vehicle.can_steer(steering) and any step in 1..=leg_steps {
    is_first_strike(course, from, course.arc(steering), Strike { step, obstacle })
  }
}

// The leg ends at the first step where it has to, or else at its last, and says why.
pub spec fn ends_rightly(course: Course, from: Outset, arc: Arc, leg: Leg) -> Bool {
  any step in 1..=leg_steps {
    takes_step(course, from, arc, step)
      and match leg.ending {
        :drives_on(pose) => identical(pose, fine_after(course.vehicle, from.pose, arc, step))
        :finished(pose) | :jackknifed(pose) =>
          identical(pose, after_steps(course.vehicle, from.pose, arc, step))
      }
      and (leg.ending is :jackknifed(_))
        == is_jackknifed(course.vehicle, after_steps(course.vehicle, from.pose, arc, step))
      and leg.has_stopped == has_stopped_by(course, from, arc, step)
      and (leg.ending is not :drives_on(_)) == must_end(course, from, arc, step)
      and (step == leg_steps or leg.ending is not :drives_on(_))
  }
}

// So two versions that both find the first strike blame the same obstacle.
pub proof fn there_is_one_first_strike(
  course: Course,
  from: Outset,
  arc: Arc,
  a: Strike?,
  b: Strike?,
) {
  require is_first_strike(course, from, arc, a), is_first_strike(course, from, arc, b)

  claim a == b
}

pub proof fn only_the_first_is_blamed(
  course: Course,
  from: Outset,
  steering: Steering,
  strike: Strike?,
) {
  require course.vehicle.can_steer(steering)
  require is_first_strike(course, from, course.arc(steering), strike)

  claim every obstacle: Obstacle {
    blames(course, from, steering, obstacle)
      == (strike is some(first) and first.obstacle == obstacle)
  }
}
