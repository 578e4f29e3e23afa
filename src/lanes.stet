// The vector version of the simulation: each lane drives one leg of a different steering plan.
//
// Every formula rounds just as the plain version's does, so the answers are the same to the last
// bit. Reordering a sum in only one of the two would break that.
import ./contacts { Contacts, Finder }
import ./course { Course, Leg, Strike, leg_steps }
import ./motion { Pose }
import ./passage { could_arrive, could_fold }
import ./rigs { Rig, record_leg }
import ./rows { Lane, Row, StepRow, Trail, blank_frames, lane_count, never_step }
import ./vehicle { Steering, max_bodies }

// Two rigs nearly keep the divider busy, and their trails nearly fit the fastest cache.
const batch_size = 2

// A leg to drive. It reports any larger clearance as `ceiling`.
pub data Trial { from: Pose, steering: Steering, ceiling: F32 }

// Working space, which is too large to clear for each leg. A list of rows keeps each in one cache
// line.
pub type Driver {
  rigs: List<Rig> = List.filled(batch_size, Rig.new()),
  trails: List<Trail> = List.filled(batch_size, [[blank_frames; max_bodies]; leg_steps]),
  ceilings: List<Row> = List.filled(batch_size, [0.0; lane_count]),
  finder: Finder = Finder.new(),
}

pub fn Driver.new() -> Driver { Driver {} }

// How each lane's leg went. The steps are the first at which each thing happens.
type Outcomes { contacts: Contacts, fold_step: StepRow, arrival_step: StepRow, last_step: StepRow }

inline fn fold_steps(course: Course, trail: Trail) -> StepRow {
  var folded = [never_step; lane_count]
  for i in 1..course.vehicle.bodies.size {
    limit = course.vehicle.bodies[i].fold_cosine
    for step in 0..leg_steps {
      (tower, towed) = (trail[step][i - 1], trail[step][i])
      for k in 0..lane_count {
        cosine = tower.heading_x[k] * towed.heading_x[k] + tower.heading_y[k] * towed.heading_y[k]
        folded[k] = min(folded[k], if cosine < limit { u32(step) } else { never_step })
      }
    }
  }

  folded
}

inline fn arrival_steps(course: Course, trail: Trail) -> StepRow {
  hose = course.vehicle.hose
  target = course.farm.collection_point
  var arrived = [never_step; lane_count]
  for step in 0..leg_steps {
    now = trail[step][hose.body]
    for k in 0..lane_count {
      (hx, hy) = (now.heading_x[k], now.heading_y[k])
      gap_x = now.x[k] + (hx * hose.ahead - hy * hose.left) - target.x
      gap_y = now.y[k] + (hy * hose.ahead + hx * hose.left) - target.y
      reaches = gap_x * gap_x + gap_y * gap_y <= hose.length * hose.length
      arrived[k] = min(arrived[k], if reaches { u32(step) } else { never_step })
    }
  }

  arrived
}

simd fn Driver.outcomes(edit self, course: Course, rig: Size) -> Outcomes {
  trail = @trails[rig]
  @finder.trace(course.vehicle, @rigs[rig], trail)
  var fold_step = [never_step; lane_count], arrival_step = [never_step; lane_count]
  if could_fold(course.vehicle, @finder.whole) != 0 { fold_step = fold_steps(course, trail) }
  if could_arrive(course.vehicle, @finder.whole, course.farm.collection_point) != 0 {
    arrival_step = arrival_steps(course, trail)
  }

  var last_step = [never_step - 1; lane_count]
  for k in 0..lane_count {
    last_step[k] = min(last_step[k], min(fold_step[k], arrival_step[k]))
  }

  contacts = @finder.find(course, trail, last_step, @ceilings[rig])
  Outcomes { contacts, fold_step, arrival_step, last_step }
}

inline fn Outcomes.leg(self, trail: Trail, k: Lane, from: Pose, body_count: Size) -> Leg {
  var leg = Leg {
    end_pose: from,
    ending: :drives_on,
    tightest: @contacts.tightest[k],
    strike: none,
  }

  for i in 0..body_count { leg.end_pose[i] = trail[@last_step[k]][i].lane(k) }
  if @arrival_step[k] == @last_step[k] { leg.ending = :arrived }
  if @fold_step[k] == @last_step[k] { leg.ending = :jackknifed }
  if @contacts.strike_step[k] != never_step {
    leg.strike = Strike { step: Int(@contacts.strike_step[k]) + 1, obstacle: @contacts.obstacle[k] }
  }

  leg
}

// Drives `count` trials, and passes on each one's position and leg, in order. It's quickest if each
// run of sixteen start close together.
pub inline fn Driver.drive(
  edit self,
  course: Course,
  count: Size,
  trial_at: fn(Size) -> Trial,
  finish: fn(Size, Leg),
) {
  for first in 0..count by batch_size * lane_count {
    rig_count = min((count - first).ceil_div(lane_count), batch_size)
    for i in 0..rig_count {
      for k in 0..lane_count {
        // Spare lanes repeat the last trial.
        trial = trial_at(min(first + i * lane_count + k, count - 1))
        @rigs[i].place(k, trial.from)
        @rigs[i].steer(k, course.arc(trial.steering))
        @ceilings[i][k] = trial.ceiling
      }
    }

    record_leg(course.vehicle, edit @rigs[..rig_count], edit @trails)
    for i in 0..rig_count {
      outcomes = @outcomes(course, i)
      for k in 0..min(lane_count, count - first - i * lane_count) {
        at = first + i * lane_count + k
        finish(at, outcomes.leg(@trails[i], k, trial_at(at).from, course.vehicle.bodies.size))
      }
    }
  }
}
