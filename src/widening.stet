// Finds the places along a route that leave less than a margin to spare.
part specs/widening

import ./course { Course }
import ./margins { is_too_close, shortfall }
import ./places { Pinch, is_listed, is_worst_first, joined, worst_first }
import ./posts { is_placed, with_positions }
import ./probes { Sweeps, past_deep_notches, probe_all }
import ./route { Route, gap_between }
import ./sides { all_by_side }
import ./spots { mark, mark_tightest, spots_on }

// Finds each place and its shortest move, before any post is given a position.
fn find_places(course: Course, route: Route, margin: F32) -> List<Pinch> {
  proved require route.is_measured_on(course)

  claim misses_nothing(result, course, route, margin)
  claim result.is_empty() == (route.tightest.metres > 0.0 and not (route.tightest.metres < margin))

  if not is_too_close(route.tightest.metres, margin) { return [] }
  var spots = spots_on(course, route, margin)
  swept = Sweeps.new(course.vehicle, route)
  probes = probe_all(route, swept, margin)
  for (obstacle, probe) in probes { mark(edit spots, obstacle, probe.spot) }
  mark_tightest(edit spots, course, route, margin)
  by_side = all_by_side(joined(spots), probes, swept, margin)
  found = worst_first(past_deep_notches(by_side, probes, margin))
  proof tightest_gaps_are_enough(found, course, route, margin)
  found
}

// Returns every place that the route touches, or passes closer than the margin, worst first. Each
// post that has its name to itself has its new position.
pub fn pinches(course: Course, route: Route, margin: F32) -> List<Pinch> {
  proved require route.is_measured_on(course)

  claim misses_nothing(result, course, route, margin)
  claim result.is_empty() == (route.tightest.metres > 0.0 and not (route.tightest.metres < margin))
  claim is_worst_first(result)
  claim every pinch in result { is_placed(course, route.poses, pinch, margin) }

  with_positions(course, route, find_places(course, route, margin), margin)
}
