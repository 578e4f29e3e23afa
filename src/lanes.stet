// The vector version of the simulation: each lane drives one leg of a different steering plan.
//
// Every formula rounds just as the plain version's does, so the answers are the same to the last
// bit. Reordering a sum in only one of the two would break that.
import ./contacts { Suspect }
import ./course { Course, Leg, Strike, leg_steps }
import ./geometry { point }
import ./motion { Frame, Pose }
import ./rows { Frames, StepRow, Trail, lane_count, never_step, row_of }
import ./vehicle { Body, Steering, max_bodies }

// Working space, which is too large to clear for each leg.
pub type Scratch { trails: [Trail; max_bodies], suspects: List<Suspect> = [] }

pub fn Scratch.new() -> Scratch {
  blank = Frames.all(Frame { axle: point(0.0, 0.0), heading: point(0.0, 0.0) })
  Scratch { trails: [[blank; leg_steps]; max_bodies] }
}

simd fn steer(course: Course, from: Frame, steerings: [Steering; lane_count], edit trail: Trail) {
  var ahead = row_of(0.0), left = row_of(0.0), cosine = row_of(0.0), sine = row_of(0.0)
  for k, steering in steerings {
    arc = course.arc(steering)
    (ahead[k], left[k], cosine[k], sine[k]) = (arc.ahead, arc.left, arc.turn_cosine, arc.turn_sine)
  }

  var now = Frames.all(from)
  for step in 0..leg_steps {
    for k in 0..lane_count {
      (hx, hy) = (now.heading_x[k], now.heading_y[k])
      now.x[k] += hx * ahead[k] - hy * left[k]
      now.y[k] += hy * ahead[k] + hx * left[k]
      (turned_x, turned_y) = (hx * cosine[k] - hy * sine[k], hy * cosine[k] + hx * sine[k])
      correction = 1.5 - 0.5 * (turned_x * turned_x + turned_y * turned_y)
      now.heading_x[k] = turned_x * correction
      now.heading_y[k] = turned_y * correction
    }

    trail[step] = now
  }
}

// Also lowers each lane's `fold_step` to the first at which this trailer is jackknifed.
simd fn tow(trailer: Body, from: Frame, towers: Trail, edit trail: Trail, edit fold_step: StepRow) {
  var now = Frames.all(from), folded = fold_step
  for step in 0..leg_steps {
    tower = towers[step]
    for k in 0..lane_count {
      coupling_x = tower.x[k] - tower.heading_x[k] * trailer.hitch_behind
      coupling_y = tower.y[k] - tower.heading_y[k] * trailer.hitch_behind
      (pull_x, pull_y) = (coupling_x - now.x[k], coupling_y - now.y[k])
      travel = pull_x * now.heading_x[k] + pull_y * now.heading_y[k] - trailer.wheelbase
      aim_x = pull_x - now.heading_x[k] * (0.5 * travel)
      aim_y = pull_y - now.heading_y[k] * (0.5 * travel)
      scale = 1.0 / (aim_x * aim_x + aim_y * aim_y).sqrt()
      (hx, hy) = (aim_x * scale, aim_y * scale)
      now.x[k] = coupling_x - hx * trailer.wheelbase
      now.y[k] = coupling_y - hy * trailer.wheelbase
      now.heading_x[k] = hx
      now.heading_y[k] = hy
      is_folded = tower.heading_x[k] * hx + tower.heading_y[k] * hy < trailer.fold_cosine
      folded[k] = min(folded[k], if is_folded { u32(step) } else { never_step })
    }

    trail[step] = now
  }

  fold_step = folded
}

// Returns the first step at which the hose reaches in each lane.
simd fn arrival_steps(course: Course, trail: Trail) -> StepRow {
  hose = course.vehicle.hose
  target = course.farm.collection_point
  var arrived = [never_step; lane_count]
  for step in 0..leg_steps {
    now = trail[step]
    for k in 0..lane_count {
      (hx, hy) = (now.heading_x[k], now.heading_y[k])
      gap_x = now.x[k] + (hx * hose.ahead - hy * hose.left) - target.x
      gap_y = now.y[k] + (hy * hose.ahead + hx * hose.left) - target.y
      reaches = gap_x * gap_x + gap_y * gap_y <= hose.length * hose.length
      arrived[k] = min(arrived[k], if reaches { u32(step) } else { never_step })
    }
  }

  arrived
}

// Drives one leg from a pose, with a different steering angle in each lane.
pub fn drive_legs(
  course: Course,
  from: Pose,
  steerings: [Steering; lane_count],
  edit scratch: Scratch,
) -> [Leg; lane_count] {
  bodies = course.vehicle.bodies
  var fold_step = [never_step; lane_count]
  steer(course, from[0], steerings, edit scratch.trails[0])
  for i in 1..bodies.size {
    tow(bodies[i], from[i], scratch.trails[i - 1], edit scratch.trails[i], edit fold_step)
  }

  arrival_step = arrival_steps(course, scratch.trails[course.vehicle.hose.body])
  var last_step = [never_step - 1; lane_count]
  for k in 0..lane_count {
    last_step[k] = min(last_step[k], min(fold_step[k], arrival_step[k]))
  }

  met = contacts.find(course, scratch.trails, last_step, edit scratch.suspects)

  var legs = [Leg { end_pose: from, ending: :drives_on, tightest: 0.0, strike: none }; lane_count]
  for k, edit leg in legs {
    for i in 0..bodies.size {
      end = scratch.trails[i][last_step[k]]
      leg.end_pose[i] = Frame {
        axle: point(end.x[k], end.y[k]),
        heading: point(end.heading_x[k], end.heading_y[k]),
      }
    }

    if arrival_step[k] == last_step[k] { leg.ending = :arrived }
    if fold_step[k] == last_step[k] { leg.ending = :jackknifed }
    leg.tightest = met.tightest[k]
    if met.strike_step[k] != never_step {
      leg.strike = Strike { step: Int(met.strike_step[k]) + 1, obstacle: met.obstacle[k] }
    }
  }

  legs
}
