// The terms that claims about a layer are written in.
part of layers

pub spec fn Layer.steering_of(self, child: Int) -> Steering {
  if 0 <= child < @branches.size * lane_count {
    @spread.steering(@jitters[child / lane_count], child % lane_count)
  } else {
    0
  }
}

pub spec fn Layer.was_clean(self, child: Int) -> Bool {
  0 <= child < @branches.size * lane_count and @branches[child / lane_count].standing.is_clean()
}

// The plain version blames this obstacle for this child, whose number is 16 times its parent's,
// plus its lane.
pub spec fn Layer.fails_on(self, course: Course, child: Int, obstacle: Obstacle) -> Bool {
  0 <= child < @branches.size * lane_count
    and @branches[child / lane_count].fails_on(course, @steering_of(child), obstacle)
}

// How many of the children from `first` up to `end` it blames the obstacle for.
pub spec fn Layer.failures_on(
  self,
  course: Course,
  first: Int,
  end: Int,
  obstacle: Obstacle,
) -> Int {
  range_list(first, end).count(child => @fails_on(course, child, obstacle))
}

// The tally has gained each child as a plan, and each failure once, for the obstacle that's blamed.
pub spec fn Layer.is_tallied(self, course: Course, before: Tally, after: Tally) -> Bool {
  after.plans == before.plans + @branches.size * lane_count and every obstacle: Obstacle {
    after.blamed_on(obstacle)
      == before.blamed_on(obstacle) + @failures_on(course, 0, @branches.size * lane_count, obstacle)
  }
}

spec fn Layer.has_forks(self, forks: [Fork]) -> Bool {
  forks.size <= @branches.size and every i, fork in forks {
    identical(fork.branch, @branches[i])
      and every k in 0..lane_count { fork.steerings[k] == @spread.steering(@jitters[i], k) }
  }
}

proof fn forks_fail_alike(course: Course, layer: Layer, forks: [Fork], obstacle: Obstacle) {
  require layer.has_forks(forks)

  claim forks.sum(fork => fork.failures_on(course, obstacle))
    == layer.failures_on(course, 0, forks.size * lane_count, obstacle)

  if forks.size > 0 {
    spec last = forks.size - 1
    forks_fail_alike(course, layer, forks[..last], obstacle)
    prove every end in 0..=lane_count {
      range_list(0, end).count(
        k => 0 <= k < lane_count
          and forks[last].branch.fails_on(course, forks[last].steerings[k], obstacle)
      ) == layer.failures_on(course, last * lane_count, last * lane_count + end, obstacle)
    }

    prove forks[last].failures_on(course, obstacle)
      == layer.failures_on(course, last * lane_count, forks.size * lane_count, obstacle)
  }
}

pub spec fn Layer.is_within_lock(self, course: Course) -> Bool {
  @spread.is_within_lock(course) and are_within_lock(course, @branches)
}
