// The plain version of the simulation: one plan at a time, against every obstacle at every step.
// The vector code is checked against it, so keep the two apart, however alike they look.
import ./course { Course, Leg, Strike, leg_steps }
import ./farm { Obstacle }
import ./geometry { clearance }
import ./motion { Pose, advance, hose_reaches, is_jackknifed, outline }
import ./vehicle { Steering }

pub fn drive_leg(course: Course, from: Pose, steering: Steering) -> Leg {
  vehicle = course.vehicle
  var leg = Leg {
    end_pose: from,
    ending: :drives_on,
    tightest: course.ample_clearance,
    strike: none,
  }

  for step in 1..=leg_steps {
    leg.end_pose = advance(vehicle, leg.end_pose, course.arc(steering))

    var touched = List<Obstacle>()
    for i, body in vehicle.bodies {
      rectangle = outline(body, leg.end_pose[i])
      for barrier in course.farm.barriers {
        gap = clearance(rectangle, barrier.segment)
        leg.tightest = min(leg.tightest, gap)
        if gap <= 0.0 { touched.push(barrier.obstacle) }
      }
    }

    if leg.strike is none and touched.min() is some(obstacle) {
      leg.strike = Strike { step, obstacle }
    }

    if is_jackknifed(vehicle, leg.end_pose) { return Leg { ..leg, ending: :jackknifed } }
    if hose_reaches(vehicle, leg.end_pose, course.farm.collection_point) {
      return Leg { ..leg, ending: :arrived }
    }
  }

  leg
}
