// The vector version of the simulation: each lane drives one leg of a different steering plan.
//
// Every formula rounds just as the plain version's does, so the answers are the same to the last
// bit. Reordering a sum in only one of the two would break that.
part specs/lanes

import ./contacts { Contacts, Finder, has_gaps, is_touch, same_barriers }
import ./course { Course, Ending, Leg, Outset, Strike, leg_steps }
import ./farm { Obstacle }
import ./geometry { Point, point }
import ./hose { Hint, is_blocked }
import ./motion { Arc, FinePose, after_steps, fine_after, is_jackknifed, rounded }
import ./passage { could_arrive, could_fold }
import ./rigs { Rig, record_leg }
import ./rows {
  FinePoses, Lane, Poses, Row, StepRow, Trail, blank_frames, fine_pose_in, lane_count, never_step,
  pose_in,
}
import ./strikes {
  ends_rightly, hits, is_first_strike, is_touching, must_end, has_stopped_by, takes_step, touches,
}
import ./vehicle { Steering, max_bodies }

// Two rigs nearly keep the divider busy, and their trails nearly fit the fastest cache.
const batch_size = 2

// A leg to drive. It reports any larger clearance as `ceiling`.
pub data Trial { from: Outset, steering: Steering, ceiling: F32 }

// The leg has the plain version's first strike and its end, and is clear just when it has no
// strike.
pub spec fn Trial.gives(self, course: Course, leg: Leg) -> Bool {
  course.vehicle.can_steer(@steering)
    and is_first_strike(course, @from, course.arc(@steering), leg.strike)
    and ends_rightly(course, @from, course.arc(@steering), leg)
    and if @ceiling > 0.0 { (leg.tightest > 0.0) == (leg.strike is none) }
}

// Working space, which is too large to clear for each leg. A list of rows keeps each in one cache
// line.
pub type Driver {
  pub readonly legs: List<Leg> = [],

  // Whether the bounds told the truth about each of those legs. Only tests show that they always
  // do.
  pub readonly bounds_held: ProofOnly<Bool> = proof_only(true),
  rigs: List<Rig> = List.filled(batch_size, Rig.new()),
  trails: List<Trail> = List.filled(batch_size, [[blank_frames; max_bodies]; leg_steps]),
  ceilings: List<Row> = List.filled(batch_size, [0.0; lane_count]),
  finder: Finder = Finder.new(),
}

pub fn Driver.new() -> Driver { Driver {} }

// How each lane's leg went. The steps are the first at which each thing happens, and a lane that
// had stopped before the leg counts as stopping at step 0.
type Outcomes {
  contacts: Contacts,
  fold_step: StepRow,
  stopped: Stopped,
  stop_step: StepRow,
  finish_step: StepRow,
  last_step: StepRow,
}

// Whether each lane had stopped before the leg.
type Stopped = [Bool; lane_count]

inline fn fold_steps(course: Course, trail: Trail) -> StepRow {
  claim every k in 0..lane_count {
    is_first_fold(course, trail, k, result[k], course.vehicle.bodies.size, 0)
  }

  var folded = [never_step; lane_count]
  for i in 1..course.vehicle.bodies.size {
    limit = course.vehicle.bodies[i].fold_cosine
    for step in 0..leg_steps {
      invariant every k in 0..lane_count { is_first_fold(course, trail, k, folded[k], i, step) }

      (tower, towed) = (trail[step][i - 1], trail[step][i])
      for k in 0..lane_count {
        invariant every j in 0..lane_count {
          is_first_fold(course, trail, j, folded[j], i, if j < k { step + 1 } else { step })
        }

        cosine = tower.heading_x[k] * towed.heading_x[k] + tower.heading_y[k] * towed.heading_y[k]
        folded[k] = min(folded[k], if cosine < limit { u32(step) } else { never_step })
      }
    }
  }

  folded
}

inline fn outlet_in(course: Course, poses: Poses, k: Lane) -> Point {
  hose = course.vehicle.hose
  now = poses[hose.body]
  (hx, hy) = (now.heading_x[k], now.heading_y[k])
  point(
    now.x[k] + (hx * hose.ahead - hy * hose.left),
    now.y[k] + (hy * hose.ahead + hx * hose.left),
  )
}

inline fn is_within_length(course: Course, outlet: Point) -> Bool {
  (gap, length) = (outlet - course.farm.collection_point, course.vehicle.hose.length)
  gap.x * gap.x + gap.y * gap.y <= length * length
}

// Returns the first step at which each lane's hose is long enough.
inline fn steps_within_length(course: Course, trail: Trail) -> StepRow {
  claim every k in 0..lane_count {
    every at in 0..result[k] { not arrives(course, trail, k, at) }
  }

  var first = [never_step; lane_count]
  for step in 0..leg_steps {
    invariant every k in 0..lane_count {
      every at in 0..min(first[k], step) { not arrives(course, trail, k, at) }
    }

    for k in 0..lane_count {
      is_within = is_within_length(course, outlet_in(course, trail[step], k))
      first[k] = min(first[k], if is_within { u32(step) } else { never_step })
    }
  }

  first
}

// Few lanes get within the hose's length, so they look for buildings one at a time.
fn first_arrival(course: Course, trail: Trail, k: Lane, earliest: u32, edit hint: Hint?) -> u32 {
  proved require every at in 0..earliest { not arrives(course, trail, k, at) }

  claim is_first_arrival(course, trail, k, result)

  for step in earliest..never_step {
    outlet = outlet_in(course, trail[step], k)
    if is_within_length(course, outlet)
        and not is_blocked(course.buildings, outlet, course.farm.collection_point, edit hint) {
      return step
    }
  }

  never_step
}

inline fn arrival_steps(course: Course, trail: Trail) -> StepRow {
  claim every k in 0..lane_count { is_first_arrival(course, trail, k, result[k]) }

  earliest = steps_within_length(course, trail)
  var arrived = [never_step; lane_count], hint: Hint? = none
  for k in 0..lane_count {
    arrived[k] = first_arrival(course, trail, k, earliest[k], edit hint)
  }

  arrived
}

// Few lanes have stopped and are near where they can end, so they too are looked at one at a time.
fn first_finish(course: Course, trail: Trail, k: Lane, stop: u32) -> u32 {
  claim if is_end_foreseen(course, trail, k) { is_first_finish(course, trail, k, stop, result) }

  if not course.could_end_near(pose_in(trail[0], k)) { return never_step }
  for step in stop..never_step {
    if course.can_end_at(pose_in(trail[step], k)) { return step }
  }

  never_step
}

inline fn finish_steps(course: Course, trail: Trail, stop_step: StepRow) -> StepRow {
  proved require every step in stop_step { step <= never_step }

  claim every k in 0..lane_count {
    if is_end_foreseen(course, trail, k) {
      is_first_finish(course, trail, k, stop_step[k], result[k])
    }
  }

  var finished = [never_step; lane_count]
  for k in 0..lane_count {
    if stop_step[k] < never_step { finished[k] = first_finish(course, trail, k, stop_step[k]) }
  }

  finished
}

simd fn Driver.outcomes(edit self, course: Course, rig: Size, stopped: Stopped) -> Outcomes {
  claim if @bounds_hold(course, rig) { result.are_right(course, @trails[rig], @ceilings[rig]) }
  claim identical(result.stopped, stopped)

  trail = @trails[rig]
  @finder.trace(course.vehicle, @rigs[rig], trail)
  var fold_step = [never_step; lane_count], stop_step = [never_step; lane_count]
  if could_fold(course.vehicle, @finder.whole) != 0 { fold_step = fold_steps(course, trail) }
  if could_arrive(course.vehicle, @finder.whole, course.farm.collection_point) != 0
      and stopped.has(false) {
    stop_step = arrival_steps(course, trail)
  }

  for k in 0..lane_count {
    stop_step[k] = if stopped[k] { 0 } else { stop_step[k] }
  }

  finish_step = finish_steps(course, trail, stop_step)
  var last_step = [never_step - 1; lane_count]
  for k in 0..lane_count {
    last_step[k] = min(last_step[k], min(fold_step[k], finish_step[k]))
  }

  contacts = @finder.find(course, trail, last_step, @ceilings[rig])
  Outcomes { contacts, fold_step, stopped, stop_step, finish_step, last_step }
}

inline fn Outcomes.drives_on(self, k: Lane) -> Bool {
  @fold_step[k] != @last_step[k] and @finish_step[k] != @last_step[k]
}

// Says how and where a lane ends that doesn't drive on. `onward` is where the lanes are after all
// their steps, and gives the frames past the last body, which never change and aren't in the trail.
// Few lanes halt. As a `simd fn` it stays out of the loop that calls it, which is then quicker.
simd fn Outcomes.halt(self, course: Course, trail: Trail, k: Lane, onward: FinePoses) -> Ending {
  var end = rounded(fine_pose_in(onward, k))
  for i in 0..course.vehicle.bodies.size { end[i] = trail[@last_step[k]][i].lane(k) }
  if @fold_step[k] == @last_step[k] { :jackknifed(end) } else { :finished(end) }
}

inline fn Outcomes.leg(self, k: Lane, ending: Ending) -> Leg {
  step = @contacts.strike_step[k]
  Leg {
    ending,
    has_stopped: @stop_step[k] <= @last_step[k],
    tightest: @contacts.tightest[k],
    strike: if step == never_step {
      none
    } else {
      Strike { step: Int(step) + 1, obstacle: @contacts.obstacle[k] }
    },
  }
}

// Puts one of the first trials in each lane. Spare lanes repeat the last trial.
inline fn load(edit rig: Rig, edit ceilings: Row, course: Course, trials: [Trial]) {
  proved require every trial in trials { course.vehicle.can_steer(trial.steering) }

  claim every k in 0..min(lane_count, trials.size) { trials[k].is_set(course, rig, ceilings, k) }

  for k in 0..lane_count {
    invariant every j in 0..min(k, trials.size) { trials[j].is_set(course, rig, ceilings, j) }

    trial = trials[min(k, trials.size - 1)]
    rig.place(k, trial.from.pose)
    rig.steer(k, course.arc(trial.steering))
    ceilings[k] = trial.ceiling
  }
}

// Each leg so far is the one that its trial should give, unless a bound has failed.
pub spec fn Driver.has_driven(self, course: Course, trials: [Trial]) -> Bool {
  @legs.size <= trials.size
    and if @bounds_held {
      every n, leg in @legs { trials[n].gives(course, leg) }
    }
}

// Adds the legs of a rig that has just been driven.
inline fn Driver.unload(edit self, course: Course, rig: Size, trials: [Trial]) {
  proved require @has_driven(course, trials)
    and rig < @rigs.size
    and rig < @trails.size
    and rig < @ceilings.size
  proved require every k in 0..min(lane_count, trials.size - @legs.size) {
    trials[@legs.size + k].is_in(
      course,
      @trails[rig],
      @ceilings[rig],
      k,
      fine_pose_in(@rigs[rig].poses, k),
    )
  }

  claim @has_driven(course, trials) and @legs.size == min(old @legs.size + lane_count, trials.size)
  claim @bounds_held == (old @bounds_held and @bounds_hold(course, rig))

  first = @legs.size
  var stopped: Stopped = [false; lane_count]
  for k in 0..min(lane_count, trials.size - first) {
    stopped[k] = trials[first + k].from.has_stopped
  }

  outcomes = @outcomes(course, rig, stopped)
  @bounds_held = proof_only(@bounds_held and @bounds_hold(course, rig))
  for k in 0..min(lane_count, trials.size - first) {
    invariant @has_driven(course, trials) and @legs.size == first + k

    onward = @rigs[rig].poses
    proof if @bounds_held {
      gives_the_right_leg(
        course,
        outcomes,
        @trails[rig],
        @ceilings[rig],
        k,
        trials[first + k],
        onward,
      )
    }

    // The two pushes are for speed. With one, every ending is copied once more on its way.
    if outcomes.drives_on(k) {
      @legs.push(outcomes.leg(k, :drives_on(fine_pose_in(onward, k))))
    } else {
      @legs.push(outcomes.leg(k, outcomes.halt(course, @trails[rig], k, onward)))
    }
  }
}

// Drives as many of the trials that are left as the rigs can hold.
fn Driver.drive_batch(edit self, course: Course, trials: [Trial]) {
  proved require every trial in trials { course.vehicle.can_steer(trial.steering) }
  proved require @has_driven(course, trials)

  claim @has_driven(course, trials)

  first = @legs.size
  rig_count = min((trials.size - first).ceil_div(lane_count), batch_size)
  for i in 0..rig_count {
    invariant every j in 0..i {
      j < @rigs.size
        and j < @ceilings.size
        and every k in 0..min(lane_count, trials.size - first - j * lane_count) {
          trials[first + j * lane_count + k].is_set(course, @rigs[j], @ceilings[j], k)
        }
    }

    load(edit @rigs[i], edit @ceilings[i], course, trials[first + i * lane_count..])
  }

  record_leg(course.vehicle, edit @rigs[..rig_count], edit @trails)

  for i in 0..rig_count {
    invariant @has_driven(course, trials) and @legs.size == min(first + i * lane_count, trials.size)

    @unload(course, i, trials)
  }
}

// Drives the trials, and leaves their legs in `legs`. It's quickest if each run of sixteen start
// close together.
pub fn Driver.drive(edit self, course: Course, trials: [Trial]) {
  proved require every trial in trials { course.vehicle.can_steer(trial.steering) }

  claim @legs.size == trials.size
  claim if @bounds_held {
    every n, trial in trials { trial.gives(course, @legs[n]) }
  }

  @legs.clear()
  @bounds_held = proof_only(true)
  while @legs.size < trials.size { @drive_batch(course, trials) }
}
