// The terms that lanes' claims are written in, and their lemmas.
part of lanes

spec fn folds(course: Course, trail: Trail, k: Lane, at: Int) -> Bool {
  0 <= at < leg_steps and is_jackknifed(course.vehicle, pose_in(trail[at], k))
}

spec fn arrives(course: Course, trail: Trail, k: Lane, at: Int) -> Bool {
  0 <= at < leg_steps and course.hose_reaches(pose_in(trail[at], k))
}

spec fn folds_at(course: Course, trail: Trail, k: Lane, at: Int, i: Int) -> Bool {
  0 <= at < leg_steps
    and 1 <= i < course.vehicle.bodies.size
    and trail[at][i - 1].lane(k).heading.dot(trail[at][i].lane(k).heading)
      < course.vehicle.bodies[i].fold_cosine
}

// Counts the trailers before `end_body`, and that one before `end_step`.
spec fn is_first_fold(
  course: Course,
  trail: Trail,
  k: Lane,
  step: Int,
  end_body: Int,
  end_step: Int,
) -> Bool {
  (step == never_step or any i in 1..max_bodies { folds_at(course, trail, k, step, i) })
    and every at in 0..step {
      every i in 1..max_bodies {
        if i < end_body or (i == end_body and at < end_step) {
          not folds_at(course, trail, k, at, i)
        }
      }
    }
}

spec fn is_first_arrival(course: Course, trail: Trail, k: Lane, step: Int) -> Bool {
  (step == never_step or arrives(course, trail, k, step))
    and every at in 0..step { not arrives(course, trail, k, at) }
}

spec fn can_end(course: Course, trail: Trail, k: Lane, at: Int) -> Bool {
  0 <= at < leg_steps and course.can_end_at(pose_in(trail[at], k))
}

spec fn is_first_finish(course: Course, trail: Trail, k: Lane, stop: Int, step: Int) -> Bool {
  (step == never_step or (stop <= step and can_end(course, trail, k, step)))
    and every at in stop..step { not can_end(course, trail, k, at) }
}

spec fn is_end_foreseen(course: Course, trail: Trail, k: Lane) -> Bool {
  every at in 0..leg_steps {
    if can_end(course, trail, k, at) { course.could_end_near(pose_in(trail[0], k)) }
  }
}

// All that the proof takes on trust about a rig that has just been driven: the bounds missed no
// touch, no fold, no arrival and no exit, and no gap was a NaN.
spec fn Driver.bounds_hold(self, course: Course, rig: Size) -> Bool {
  rig < @trails.size and @finder.bounds_held(course, @trails[rig]) and every k in 0..lane_count {
    is_end_foreseen(course, @trails[rig], k) and every at in 0..leg_steps {
      has_gaps(course, pose_in(@trails[rig][at], k))
        and (if folds(course, @trails[rig], k, at) {
          could_fold(course.vehicle, @finder.whole) != 0
        })
        and if arrives(course, @trails[rig], k, at) {
          could_arrive(course.vehicle, @finder.whole, course.farm.collection_point) != 0
        }
    }
  }
}

spec fn Outcomes.are_right(self, course: Course, trail: Trail, ceilings: Row) -> Bool {
  @contacts.are_real(course, trail, @last_step, ceilings)
    and @contacts.are_first(course, trail, @last_step)
    and every k in 0..lane_count {
      is_first_fold(course, trail, k, @fold_step[k], course.vehicle.bodies.size, 0)
        and (if @stopped[k] {
          @stop_step[k] == 0
        } else {
          is_first_arrival(course, trail, k, @stop_step[k])
        })
        and is_first_finish(course, trail, k, @stop_step[k], @finish_step[k])
        and @last_step[k] == min(leg_steps - 1, min(@fold_step[k], @finish_step[k]))
        and every at in 0..leg_steps { has_gaps(course, pose_in(trail[at], k)) }
    }
}

// Lane k of the trail is where the plain version would be after each step.
spec fn is_trail_of(course: Course, trail: Trail, k: Lane, from: Outset, arc: Arc) -> Bool {
  every at in 0..leg_steps {
    every body in 0..course.vehicle.bodies.size {
      identical(trail[at][body].lane(k), after_steps(course.vehicle, from.pose, arc, at + 1)[body])
    }
  }
}

// Lane k's step `at` has the plain version's fold, reach, exit and touches.
proof fn same_step(course: Course, trail: Trail, k: Lane, from: Outset, arc: Arc, at: Int) {
  require 0 <= at < leg_steps,
    is_trail_of(course, trail, k, from, arc),
    has_gaps(course, pose_in(trail[at], k))

  spec pose = after_steps(course.vehicle, from.pose, arc, at + 1)
  claim is_jackknifed(course.vehicle, pose)
    == any i in 1..max_bodies { folds_at(course, trail, k, at, i) }
  claim course.hose_reaches(pose) == arrives(course, trail, k, at)
  claim course.can_end_at(pose) == can_end(course, trail, k, at)
  claim every body in 0..course.vehicle.bodies.size {
    every position, barrier in course.blocks.barriers {
      is_touch(course, trail[at], k, body, position) == is_touching(course, pose, body, barrier)
    }
  }
}

proof fn same_obstacles(
  course: Course,
  trail: Trail,
  k: Lane,
  from: Outset,
  arc: Arc,
  at: Int,
  obstacle: Obstacle,
) {
  require 0 <= at < leg_steps,
    is_trail_of(course, trail, k, from, arc),
    has_gaps(course, pose_in(trail[at], k))

  claim touches(course, after_steps(course.vehicle, from.pose, arc, at + 1), obstacle)
    == any body in 0..max_bodies {
      any position, barrier in course.blocks.barriers {
        barrier.obstacle == obstacle and is_touch(course, trail[at], k, body, position)
      }
    }

  same_step(course, trail, k, from, arc, at)
  same_barriers(course)
}

spec fn Outcomes.strike(self, k: Lane) -> Strike? {
  step = @contacts.strike_step[k]
  if step == never_step {
    none
  } else {
    Strike { step: Int(step) + 1, obstacle: @contacts.obstacle[k] }
  }
}

proof fn stops_the_same(
  course: Course,
  outcomes: Outcomes,
  trail: Trail,
  ceilings: Row,
  k: Lane,
  from: Outset,
  arc: Arc,
  step: Int,
) {
  require outcomes.are_right(course, trail, ceilings), is_trail_of(course, trail, k, from, arc)
  require outcomes.stopped[k] == from.has_stopped, 1 <= step <= leg_steps

  claim has_stopped_by(course, from, arc, step) == (outcomes.stop_step[k] < step)

  prove every earlier in 1..=step {
    course.hose_reaches(after_steps(course.vehicle, from.pose, arc, earlier))
      == arrives(course, trail, k, earlier - 1)
  } by {
    same_step(course, trail, k, from, arc, earlier - 1)
  }
}

proof fn takes_the_same_steps(
  course: Course,
  outcomes: Outcomes,
  trail: Trail,
  ceilings: Row,
  k: Lane,
  from: Outset,
  arc: Arc,
) {
  require outcomes.are_right(course, trail, ceilings), is_trail_of(course, trail, k, from, arc)
  require outcomes.stopped[k] == from.has_stopped

  claim every step in 1..=leg_steps {
    takes_step(course, from, arc, step) == (step <= outcomes.last_step[k] + 1)
  }

  spec stop = min(outcomes.fold_step[k], outcomes.finish_step[k])
  prove every step in 1..=leg_steps {
    if step <= stop + 1 { must_end(course, from, arc, step) == (step == stop + 1) }
  } by {
    same_step(course, trail, k, from, arc, step - 1)
    stops_the_same(course, outcomes, trail, ceilings, k, from, arc, step)
  }

  prove stop >= leg_steps or must_end(course, from, arc, stop + 1)
}

proof fn strikes_the_same(
  course: Course,
  outcomes: Outcomes,
  trail: Trail,
  ceilings: Row,
  k: Lane,
  from: Outset,
  arc: Arc,
) {
  require outcomes.are_right(course, trail, ceilings), is_trail_of(course, trail, k, from, arc)
  require outcomes.stopped[k] == from.has_stopped

  claim is_first_strike(course, from, arc, outcomes.strike(k))

  takes_the_same_steps(course, outcomes, trail, ceilings, k, from, arc)
  spec at = outcomes.contacts.strike_step[k]
  if at < never_step {
    same_obstacles(course, trail, k, from, arc, at, outcomes.contacts.obstacle[k])
  }

  prove every step in 1..=leg_steps {
    every other: Obstacle {
      if hits(course, from, arc, step, other) { outcomes.contacts.is_no_later(k, step - 1, other) }
    }
  } by {
    same_obstacles(course, trail, k, from, arc, step - 1, other)
  }
}

spec fn Trial.is_in(
  self,
  course: Course,
  trail: Trail,
  ceilings: Row,
  k: Lane,
  onward: FinePose,
) -> Bool {
  course.vehicle.can_steer(@steering)
    and identical(ceilings[k], @ceiling)
    and is_trail_of(course, trail, k, @from, course.arc(@steering))
    and identical(onward, fine_after(course.vehicle, @from.pose, course.arc(@steering), leg_steps))
}

proof fn gives_the_right_leg(
  course: Course,
  outcomes: Outcomes,
  trail: Trail,
  ceilings: Row,
  k: Lane,
  trial: Trial,
  onward: FinePoses,
) {
  require outcomes.are_right(course, trail, ceilings),
    trial.is_in(course, trail, ceilings, k, fine_pose_in(onward, k))
  require outcomes.stopped[k] == trial.from.has_stopped

  claim if outcomes.drives_on(k) {
    trial.gives(course, outcomes.leg(k, :drives_on(fine_pose_in(onward, k))))
  } else {
    trial.gives(course, outcomes.leg(k, outcomes.halt(course, trail, k, onward)))
  }

  spec arc = course.arc(trial.steering)
  spec last = outcomes.last_step[k]
  prove outcomes.halt(course, trail, k, onward) is :finished(end) | :jackknifed(end)
    and identical(end, after_steps(course.vehicle, trial.from.pose, arc, last + 1))
  strikes_the_same(course, outcomes, trail, ceilings, k, trial.from, arc)
  takes_the_same_steps(course, outcomes, trail, ceilings, k, trial.from, arc)
  same_step(course, trail, k, trial.from, arc, last)
  stops_the_same(course, outcomes, trail, ceilings, k, trial.from, arc, last + 1)
  prove takes_step(course, trial.from, arc, last + 1)
}

spec fn Trial.is_set(self, course: Course, rig: Rig, ceilings: Row, k: Lane) -> Bool {
  course.vehicle.can_steer(@steering)
    and identical(ceilings[k], @ceiling)
    and identical(fine_pose_in(rig.poses, k), @from.pose)
    and identical(rig.arc(k), course.arc(@steering))
}
