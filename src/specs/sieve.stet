// The terms that the sieve's claims are written in.
part of sieve

// Whether the bounds told the truth in the last layer that was sifted.
pub spec fn Sieve.bounds_held(self) -> Bool {
  (every screen in @screens { screen.bounds_held })
    and every judge in @judges { judge.bounds_held() }
}

spec fn has_its_share(screen: Screen, course: Course, layer: Layer, i: Int) -> Bool {
  0 <= i < screen_count
    and screen.first_child == first_parent(layer.branches.size, i) * lane_count
    and screen.has_sorted(course, layer, first_parent(layer.branches.size, i + 1) * lane_count)
}

// Each failure among the children of the parents before `end` is either tallied or listed.
spec fn are_accounted_for(
  course: Course,
  layer: Layer,
  before: Tally,
  after: Tally,
  listed: [Child],
  end: Int,
) -> Bool {
  every obstacle: Obstacle {
    after.blamed_on(obstacle) + listed.count(child => layer.fails_on(course, child, obstacle))
      == before.blamed_on(obstacle) + layer.failures_on(course, 0, end * lane_count, obstacle)
  }
}

spec fn are_counted(
  course: Course,
  layer: Layer,
  before: Tally,
  after: Tally,
  children: [Child],
) -> Bool {
  every obstacle: Obstacle {
    after.blamed_on(obstacle)
      == before.blamed_on(obstacle)
        + children.count(child => layer.fails_on(course, child, obstacle))
  }
}
