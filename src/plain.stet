// The plain version of the simulation: one plan at a time, against every obstacle at every step.
// The vector code is checked against it, so keep the two apart, however alike they look.
import ./course { Course, Leg, Outset, Strike, leg_steps }
import ./farm { Obstacle }
import ./geometry { clearance }
import ./motion { Pose, advance, fine_after, is_jackknifed, outline, rounded, widened }
import ./strikes {
  ends_rightly, has_stopped_by, hits, must_end, is_first_strike, is_touching, takes_step, touches,
}
import ./vehicle { Steering }

// Lists the obstacles that a pose touches, and lowers `tightest` to its least gap.
fn measure(course: Course, pose: Pose, edit tightest: F32) -> List<Obstacle> {
  claim every obstacle in result { touches(course, pose, obstacle) }
  claim every obstacle: Obstacle {
    if touches(course, pose, obstacle) { result.has(obstacle) }
  }

  var touched = List<Obstacle>()
  for i, body in course.vehicle.bodies {
    rectangle = outline(body, pose[i])
    for barrier in course.farm.barriers {
      invariant every done in 0..i {
        every other in course.farm.barriers {
          if is_touching(course, pose, done, other) { touched.has(other.obstacle) }
        }
      }

      gap = clearance(rectangle, barrier.segment)
      tightest = min(tightest, gap)
      if gap <= 0.0 { touched.push(barrier.obstacle) }
    }
  }

  touched
}

pub fn drive_leg(course: Course, from: Outset, steering: Steering) -> Leg {
  proved require course.vehicle.can_steer(steering)

  claim is_first_strike(course, from, course.arc(steering), result.strike)
  claim ends_rightly(course, from, course.arc(steering), result)

  (vehicle, arc) = (course.vehicle, course.arc(steering))
  var leg = Leg {
    end_pose: from.pose,
    has_stopped: from.has_stopped,
    ending: :drives_on,
    tightest: course.ample_clearance,
    strike: none,
  }

  for step in 1..leg_steps + 1 {
    invariant identical(leg.end_pose, fine_after(vehicle, from.pose, arc, step - 1))
    invariant takes_step(course, from, arc, min(step, leg_steps))
    invariant leg.ending is :drives_on and (step == 1 or not must_end(course, from, arc, step - 1))
    invariant leg.has_stopped == has_stopped_by(course, from, arc, step - 1)
    invariant if leg.strike is some(first) {
      first.step < step and is_first_strike(course, from, arc, first)
    }

    invariant if leg.strike is none {
      every earlier in 1..step {
        every other: Obstacle { not hits(course, from, arc, earlier, other) }
      }
    }

    leg.end_pose = advance(vehicle, leg.end_pose, arc)
    prove identical(leg.end_pose, fine_after(vehicle, from.pose, arc, step))
    pose = rounded(leg.end_pose)
    touched = measure(course, pose, edit leg.tightest)
    if leg.strike is none and touched.min() is some(obstacle) {
      leg.strike = Strike { step, obstacle }
      prove is_first_strike(course, from, arc, leg.strike)
    }

    if course.hose_reaches(pose) { leg.has_stopped = true }
    if is_jackknifed(vehicle, pose) {
      return Leg { ..leg, end_pose: widened(pose), ending: :jackknifed }
    }

    if leg.has_stopped and course.can_end_at(pose) {
      return Leg { ..leg, end_pose: widened(pose), ending: :finished }
    }
  }

  leg
}
