// The terms that plans' claims are written in.
part of plans

pub spec fn Tally.blamed_on(self, obstacle: Obstacle) -> Int { @first_strikes.get(obstacle) else 0 }

// The plan was clean, and at this angle the plain version's first strike is on this obstacle.
pub spec fn Branch.fails_on(self, course: Course, steering: Steering, obstacle: Obstacle) -> Bool {
  @standing.is_clean() and blames(course, @outset(), steering, obstacle)
}

pub spec fn Fork.failures_on(self, course: Course, obstacle: Obstacle) -> Int {
  range_list(0, lane_count)
    .count(k => 0 <= k < lane_count and @branch.fails_on(course, @steerings[k], obstacle))
}

spec fn Job.has_counted(self, course: Course, forks: [Fork]) -> Bool {
  if @driver.bounds_held {
    every obstacle: Obstacle {
      @struck.count_of(obstacle) == forks.sum(fork => fork.failures_on(course, obstacle))
    }
  }
}

// Whether the bounds told the truth in the last call of `grow`.
pub spec fn Tree.bounds_held(self) -> Bool {
  every job in @jobs { job.driver.bounds_held }
}

spec fn share(forks: [Fork], job: Int) -> [Fork] {
  if 0 <= job < job_count {
    forks[forks.size * job / job_count..forks.size * (job + 1) / job_count]
  } else {
    []
  }
}

pub spec fn Branch.is_within_lock(self, course: Course) -> Bool {
  course.vehicle.can_steer(@steering)
}

pub spec fn are_within_lock(course: Course, branches: [Branch]) -> Bool {
  every branch in branches { branch.is_within_lock(course) }
}

pub spec fn Fork.is_within_lock(self, course: Course) -> Bool {
  @branch.is_within_lock(course)
    and every steering in @steerings { course.vehicle.can_steer(steering) }
}

pub spec fn Spread.is_within_lock(self, course: Course) -> Bool {
  course.vehicle.can_steer(@first)
    and course.vehicle.can_steer(@low)
    and course.vehicle.can_steer(@low + @width - 1)
}

pub spec fn Tree.is_for(self, course: Course) -> Bool { @lock == course.vehicle.lock }

// Each answer is what `choose` says of some plan that's within the lock.
pub spec fn are_chosen<T: Plain>(course: Course, answers: [T], choose: fn(Branch) -> T?) -> Bool {
  every answer in answers {
    any child: Branch {
      child.is_within_lock(course) and choose(child) is some(same) and identical(same, answer)
    }
  }
}

// It has finished if the other has, and it's clean if the other is.
pub spec fn Branch.is_no_worse(self, other: Branch) -> Bool {
  (if other.is_finished { @is_finished }) and if other.standing.is_clean() { @standing.is_clean() }
}
