// The plain version of the simulation: one plan at a time, against every obstacle at every step.
// The vector code is checked against it, so keep the two apart, however alike they look.
import ./course { Course, Leg, Outset, Strike, leg_steps }
import ./farm { Obstacle }
import ./geometry { clearance }
import ./motion { Pose, advance, fine_after, is_jackknifed, outline, rounded }
import ./strikes {
  ends_rightly, has_stopped_by, hits, must_end, is_first_strike, is_touching, takes_step, touches,
}
import ./vehicle { Steering }

// Lists the obstacles that a pose touches, and lowers `tightest` to its least gap.
fn measure(course: Course, pose: Pose, edit tightest: F32) -> List<Obstacle> {
  claim every obstacle in result { touches(course, pose, obstacle) }
  claim every obstacle: Obstacle {
    if touches(course, pose, obstacle) { result.has(obstacle) }
  }

  var touched = List<Obstacle>()
  for i, body in course.vehicle.bodies {
    rectangle = outline(body, pose[i])
    for barrier in course.farm.barriers {
      invariant every done in 0..i {
        every other in course.farm.barriers {
          if is_touching(course, pose, done, other) { touched.has(other.obstacle) }
        }
      }

      gap = clearance(rectangle, barrier.segment)
      tightest = min(tightest, gap)
      if gap <= 0.0 { touched.push(barrier.obstacle) }
    }
  }

  touched
}

pub fn drive_leg(course: Course, from: Outset, steering: Steering) -> Leg {
  proved require course.vehicle.can_steer(steering)

  claim is_first_strike(course, from, course.arc(steering), result.strike)
  claim ends_rightly(course, from, course.arc(steering), result)

  (vehicle, arc) = (course.vehicle, course.arc(steering))
  var fine = from.pose, has_stopped = from.has_stopped
  var tightest = course.ample_clearance, strike: Strike? = none
  for step in 1..leg_steps + 1 {
    invariant identical(fine, fine_after(vehicle, from.pose, arc, step - 1))
    invariant takes_step(course, from, arc, min(step, leg_steps))
    invariant step == 1 or not must_end(course, from, arc, step - 1)
    invariant has_stopped == has_stopped_by(course, from, arc, step - 1)
    invariant if strike is some(first) {
      first.step < step and is_first_strike(course, from, arc, first)
    }

    invariant if strike is none {
      every earlier in 1..step {
        every other: Obstacle { not hits(course, from, arc, earlier, other) }
      }
    }

    fine = advance(vehicle, fine, arc)
    prove identical(fine, fine_after(vehicle, from.pose, arc, step))
    pose = rounded(fine)
    touched = measure(course, pose, edit tightest)
    if strike is none and touched.min() is some(obstacle) {
      strike = Strike { step, obstacle }
      prove is_first_strike(course, from, arc, strike)
    }

    if course.hose_reaches(pose) { has_stopped = true }
    if is_jackknifed(vehicle, pose) {
      return Leg { ending: :jackknifed(pose), has_stopped, tightest, strike }
    }

    if has_stopped and course.can_end_at(pose) {
      return Leg { ending: :finished(pose), has_stopped, tightest, strike }
    }
  }

  Leg { ending: :drives_on(fine), has_stopped, tightest, strike }
}
