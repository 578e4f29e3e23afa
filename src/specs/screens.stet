// The terms that screens' claims are written in, and their lemmas.
part of screens

// Each child so far that fails is in one of the two lists, and just once. If it's in `struck`,
// that's for the obstacle that the plain version blames.
pub spec fn Screen.has_sorted(self, course: Course, layer: Layer, end_child: Int) -> Bool {
  @first_child <= end_child
    and (every child in @may_strike { layer.was_clean(child) })
    and if @bounds_held {
      every obstacle: Obstacle {
        @struck.count_of(obstacle)
            + @may_strike.count(child => layer.fails_on(course, child, obstacle))
          == layer.failures_on(course, @first_child, end_child, obstacle)
      }
    }
}

spec fn has_touch(course: Course, poses: Poses, k: Lane) -> Bool {
  any body in 0..max_bodies {
    any barrier in 0..course.blocks.barriers.size { is_touch(course, poses, k, body, barrier) }
  }
}

spec fn is_child(course: Course, layer: Layer, child: Int) -> Bool {
  0 <= child < layer.branches.size * lane_count
    and course.vehicle.can_steer(layer.steering_of(child))
}

// Where the plain version has the child after this many steps.
spec fn pose_of(course: Course, layer: Layer, child: Int, steps: Int) -> Pose {
  if not is_child(course, layer, child) { return rounded(course.start) }
  after_steps(
    course.vehicle,
    layer.branches[child / lane_count].pose,
    course.arc(layer.steering_of(child)),
    steps,
  )
}

spec fn is_steered(rig: Rig, course: Course, layer: Layer, parent: Int, k: Lane) -> Bool {
  is_child(course, layer, parent * lane_count + k)
    and identical(rig.arc(k), course.arc(layer.steering_of(parent * lane_count + k)))
}

spec fn is_loaded(rig: Rig, course: Course, layer: Layer, parent: Int) -> Bool {
  0 <= parent < layer.branches.size and every k in 0..lane_count {
    identical(fine_pose_in(rig.poses, k), layer.branches[parent].pose)
      and is_steered(rig, course, layer, parent, k)
  }
}

// These are the poses of the parent's children, after the leg's first step and its last.
spec fn are_children(
  course: Course,
  layer: Layer,
  parent: Int,
  firsts: Poses,
  lasts: Poses,
) -> Bool {
  every k in 0..lane_count {
    is_child(course, layer, parent * lane_count + k)
      and every body in 0..course.vehicle.bodies.size {
        identical(firsts[body].lane(k), pose_of(course, layer, parent * lane_count + k, 1)[body])
          and identical(
            lasts[body].lane(k),
            pose_of(course, layer, parent * lane_count + k, leg_steps)[body],
          )
      }
  }
}

// All that the proof takes on trust about a child of a clean parent: the bounds missed no touch, no
// fold, no arrival and no exit, and no gap was a NaN.
spec fn bounds_hold(
  course: Course,
  layer: Layer,
  child: Int,
  passages: Passages,
  found: Floors,
) -> Bool {
  if not (0 <= child < layer.branches.size * lane_count) { return false }
  k = child % lane_count
  every step in 1..=leg_steps {
    pose = pose_of(course, layer, child, step)
    step_is_bounded(course, pose, passages, found, k)
      and if course.can_end_at(pose) {
        course.could_end_near(rounded(layer.branches[child / lane_count].pose))
      }
  }
}

spec fn step_is_bounded(
  course: Course,
  pose: Pose,
  passages: Passages,
  found: Floors,
  k: Lane,
) -> Bool {
  target = course.farm.collection_point
  has_gaps(course, pose)
    and (if is_jackknifed(course.vehicle, pose) {
      has_lane(could_fold(course.vehicle, passages), k)
    })
    and (if hose_is_long_enough(course.vehicle, pose, target) {
      could_arrive(course.vehicle, passages, target) != 0
    })
    and every barrier in course.farm.barriers {
      every body in 0..course.vehicle.bodies.size {
        if is_touching(course, pose, body, barrier) {
          found.gap[k] < hair and found.lowest[k] <= barrier.obstacle <= found.highest[k]
        }
      }
    }
}

spec fn is_judged_rightly(
  course: Course,
  layer: Layer,
  child: Int,
  found: Floors,
  ceilings: Row,
  folding: Lanes,
) -> Bool {
  if child < 0 { return false }
  k = child % lane_count
  every obstacle: Obstacle {
    (if layer.fails_on(course, child, obstacle) { found.gap[k] < hair })
      and if found.is_sure(ceilings, folding, k) {
        layer.fails_on(course, child, obstacle) == (obstacle == found.lowest[k])
      }
  }
}

proof fn touch_is_real(course: Course, poses: Poses, k: Lane, pose: Pose) {
  require has_touch(course, poses, k), has_gaps(course, pose)
  require every body in 0..course.vehicle.bodies.size { identical(poses[body].lane(k), pose[body]) }

  claim any barrier in course.farm.barriers { touches(course, pose, barrier.obstacle) }
}

proof fn lone_obstacle_is_blamed(
  course: Course,
  from: Outset,
  steering: Steering,
  step: Int,
  obstacle: Obstacle,
) {
  require course.vehicle.can_steer(steering)
  require hits(course, from, course.arc(steering), step, obstacle)
  require every at in 1..=leg_steps {
    every other: Obstacle {
      if hits(course, from, course.arc(steering), at, other) { other == obstacle }
    }
  }

  decreases step

  claim blames(course, from, steering, obstacle)

  spec arc = course.arc(steering)
  if range_list(1, step).first_where(at => hits(course, from, arc, at, obstacle)) is some(earlier) {
    lone_obstacle_is_blamed(course, from, steering, earlier, obstacle)
  } else {
    prove every at in 1..step {
      range_list(1, step)[at - 1] == at and not hits(course, from, arc, at, obstacle)
    }
  }
}

proof fn child_is_judged_rightly(
  course: Course,
  layer: Layer,
  parent: Size,
  k: Lane,
  passages: Passages,
  found: Floors,
  ceilings: Row,
  firsts: Poses,
  lasts: Poses,
) {
  require layer.was_clean(parent * lane_count), are_children(course, layer, parent, firsts, lasts)
  require bounds_hold(course, layer, parent * lane_count + k, passages, found)
  require not could_reach_goal(course, layer.branches[parent], passages)
  require if ceilings[k] <= 0.0 { has_touch(course, firsts, k) or has_touch(course, lasts, k) }

  claim is_judged_rightly(
    course,
    layer,
    parent * lane_count + k,
    found,
    ceilings,
    could_fold(course.vehicle, passages),
  )

  spec child = parent * lane_count + k
  spec from = layer.branches[parent].outset()
  spec steering = layer.steering_of(child)
  spec arc = course.arc(steering)
  prove every step in 1..=leg_steps {
    step_is_bounded(course, after_steps(course.vehicle, from.pose, arc, step), passages, found, k)
  }

  prove every step in 1..=leg_steps {
    every other: Obstacle {
      if hits(course, from, arc, step, other) {
        found.gap[k] < hair and found.lowest[k] <= other <= found.highest[k]
      }
    }
  }

  prove every other: Obstacle {
    if layer.fails_on(course, child, other) {
      found.gap[k] < hair and found.lowest[k] <= other <= found.highest[k]
    }
  }

  if found.is_sure(ceilings, could_fold(course.vehicle, passages), k) {
    spec step = if has_touch(course, firsts, k) { 1 } else { leg_steps }
    spec pose = after_steps(course.vehicle, from.pose, arc, step)
    prove step_is_bounded(course, pose, passages, found, k)
    touch_is_real(course, if step == 1 { firsts } else { lasts }, k, pose)
    lone_obstacle_is_blamed(course, from, steering, step, found.lowest[k])
  }
}
