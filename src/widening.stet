// Finds the places along a route that leave less than a margin to spare.
import ./course { Course }
import ./margins { is_too_close }
import ./places { Pinch, is_listed, joined, worst_first }
import ./posts { is_placed, with_positions }
import ./probes { Sweeps, probe_all }
import ./route { Route, gap_between }
import ./sides { all_by_side }
import ./spots { mark, mark_tightest, spots_on }

// An obstacle that's too close at any step is listed, and its gap isn't overstated.
spec fn misses_nothing(found: [Pinch], course: Course, route: Route, margin: F32) -> Bool {
  every pose in route.poses {
    every body in 0..course.vehicle.bodies.size {
      every barrier in course.farm.barriers {
        gap = gap_between(course, pose, body, barrier)
        if gap <= 0.0 or gap < margin { is_listed(found, barrier.obstacle, gap) }
      }
    }
  }
}

// Finds each place and its shortest move, before any post is given a position.
fn find_places(course: Course, route: Route, margin: F32) -> List<Pinch> {
  proved require route.is_measured_on(course)

  claim misses_nothing(result, course, route, margin)
  claim result.is_empty() == (route.tightest.metres > 0.0 and not (route.tightest.metres < margin))

  if not is_too_close(route.tightest.metres, margin) { return [] }
  var spots = spots_on(course, route, margin)
  swept = Sweeps.new(course.vehicle, route)
  probes = probe_all(route, swept, margin)
  for (obstacle, probe) in probes { mark(edit spots, obstacle, probe.spot) }
  mark_tightest(edit spots, course, route, margin)
  found = all_by_side(joined(spots), probes, swept, margin)
  prove every gap in route.gaps {
    if is_too_close(gap.metres, margin) { is_listed(found, gap.barrier.obstacle, gap.metres) }
  }

  worst_first(found)
}

// Returns every place that the route touches, or passes closer than the margin, worst first. Each
// post that has its name to itself has its new position.
pub fn pinches(course: Course, route: Route, margin: F32) -> List<Pinch> {
  proved require route.is_measured_on(course)

  claim misses_nothing(result, course, route, margin)
  claim result.is_empty() == (route.tightest.metres > 0.0 and not (route.tightest.metres < margin))
  claim every i in 1..result.size { result[i - 1].worst.gap <= result[i].worst.gap }
  claim every pinch in result { is_placed(course, route.poses, pinch, margin) }

  with_positions(course, route, find_places(course, route, margin), margin)
}
