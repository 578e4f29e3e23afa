// The terms that contacts' claims are written in.
part of contacts

// The lane's number is the plain version's, unless that's a NaN.
spec fn is_same(plain: F32, lane: F32) -> Bool { plain.is_nan() or plain == lane }

spec fn is_size_of(rectangle: Rectangle, body: Body) -> Bool {
  identical(rectangle.half_length, body.half_length)
    and identical(rectangle.half_width, body.half_width)
}

spec fn plain_clearance(body: Body, frame: Frame, segment: Segment) -> F32 {
  geometry.clearance(outline(body, frame), segment)
}

// In lane k, this body touches the barrier at this position in the blocks.
pub spec fn is_touch(course: Course, poses: Poses, k: Lane, body: Int, barrier: Int) -> Bool {
  0 <= body < course.vehicle.bodies.size
    and 0 <= barrier < course.blocks.barriers.size
    and clearance(
      course.vehicle.bodies[body],
      poses[body],
      k,
      course.blocks.barriers[barrier].segment,
    ) <= 0.0
}

// Each lane's strike is one that happens, by that lane's last step. It has one just when its
// clearance has fallen to 0, unless its ceiling was that low already.
pub spec fn Contacts.are_real(
  self,
  course: Course,
  trail: Trail,
  last_step: StepRow,
  ceilings: Row,
) -> Bool {
  every k in 0..lane_count {
    @strike_step[k] <= never_step
      and (if ceilings[k] > 0.0 { (@tightest[k] > 0.0) == (@strike_step[k] == never_step) })
      and if @strike_step[k] < never_step {
        @strike_step[k] <= last_step[k] and any body in 0..max_bodies {
          any barrier in 0..course.blocks.barriers.size {
            is_touch(course, trail[@strike_step[k]], k, body, barrier)
              and course.blocks.barriers[barrier].obstacle == @obstacle[k]
          }
        }
      }
  }
}

// Lane k's strike is this one, or takes the blame before it.
pub spec fn Contacts.is_no_later(self, k: Lane, step: Int, obstacle: Obstacle) -> Bool {
  @strike_step[k] < step or (@strike_step[k] == step and @obstacle[k] <= obstacle)
}

// No lane touches anything that should take the blame before its strike.
pub spec fn Contacts.are_first(self, course: Course, trail: Trail, last_step: StepRow) -> Bool {
  every k in 0..lane_count {
    every at in 0..leg_steps {
      every body in 0..max_bodies {
        every barrier in 0..course.blocks.barriers.size {
          if at <= last_step[k] and is_touch(course, trail[at], k, body, barrier) {
            @is_no_later(k, at, course.blocks.barriers[barrier].obstacle)
          }
        }
      }
    }
  }
}

spec fn Contacts.keeps(self, earlier: Contacts) -> Bool {
  every k in 0..lane_count { @is_no_later(k, earlier.strike_step[k], earlier.obstacle[k]) }
}

// What the bounds are trusted for: at each touch, the barrier is a suspect, and both its bound for
// the leg and its bound for that stretch are below 0.
pub spec fn Finder.bounds_held(self, course: Course, trail: Trail) -> Bool {
  every k in 0..lane_count {
    every at in 0..leg_steps {
      every body in 0..max_bodies {
        every barrier in 0..course.blocks.barriers.size {
          if is_touch(course, trail[at], k, body, barrier) {
            any suspect in @suspects {
              suspect.body == body
                and suspect.barrier == barrier
                and is_flagged(course, @stretches, suspect, k, at)
            }
          }
        }
      }
    }
  }
}

spec fn is_flagged(
  course: Course,
  stretches: Stretches,
  suspect: Suspect,
  k: Lane,
  at: Int,
) -> Bool {
  0 <= at < leg_steps
    and is_known(course, suspect)
    and suspect.bound[k] < 0.0
    and suspect.bounds_by_stretch(course, stretches)[at / stretch_steps][k] < 0.0
}

spec fn is_known(course: Course, suspect: Suspect) -> Bool {
  suspect.body < course.vehicle.bodies.size and suspect.barrier < course.blocks.barriers.size
}

// No touch of this suspect before step `end` that its bounds allow for is missed.
spec fn Contacts.cover(
  self,
  course: Course,
  trail: Trail,
  last_step: StepRow,
  stretches: Stretches,
  suspect: Suspect,
  end: Int,
) -> Bool {
  every k in 0..lane_count {
    every at in 0..min(end, leg_steps) {
      if at <= last_step[k]
          and is_touch(course, trail[at], k, suspect.body, suspect.barrier)
          and is_flagged(course, stretches, suspect, k, at) {
        @is_no_later(k, at, course.blocks.barriers[suspect.barrier].obstacle)
      }
    }
  }
}

// No gap in this pose is a NaN.
pub spec fn has_gaps(course: Course, pose: Pose) -> Bool {
  every i, body in course.vehicle.bodies {
    every barrier in course.blocks.barriers {
      not plain_clearance(body, pose[i], barrier.segment).is_nan()
    }
  }
}

pub proof fn same_barriers(course: Course) {
  claim every barrier in course.farm.barriers {
    any other in course.blocks.barriers { identical(other, barrier) }
  }

  claim every barrier in course.blocks.barriers {
    any other in course.farm.barriers { identical(other, barrier) }
  }
}
