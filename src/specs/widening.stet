// The term that widening's claims are written in, and its lemmas.
part of widening

// An obstacle that's too close at any step is listed, with a move of at least what it lacks.
spec fn misses_nothing(found: [Pinch], course: Course, route: Route, margin: F32) -> Bool {
  every pose in route.poses {
    every body in 0..course.vehicle.bodies.size {
      every barrier in course.farm.barriers {
        gap = gap_between(course, pose, body, barrier)
        if gap <= 0.0 or gap < margin { is_listed(found, barrier.obstacle, F64(margin) - F64(gap)) }
      }
    }
  }
}

proof fn tightest_gaps_are_enough(found: [Pinch], course: Course, route: Route, margin: F32) {
  require route.is_measured_on(course)
  require every gap in route.gaps {
    if is_too_close(gap.metres, margin) {
      is_listed(found, gap.barrier.obstacle, shortfall(gap.metres, margin))
    }
  }

  claim misses_nothing(found, course, route, margin)

  prove every pose in route.poses {
    every body in 0..course.vehicle.bodies.size {
      every i, barrier in course.farm.barriers {
        gap = gap_between(course, pose, body, barrier)
        if gap <= 0.0 or gap < margin { is_listed(found, barrier.obstacle, F64(margin) - F64(gap)) }
      }
    }
  } by {
    a_tighter_gap_lacks_more(route.gaps[i].metres, gap_between(course, pose, body, barrier), margin)
  }
}

proof fn a_tighter_gap_lacks_more(tighter: F32, gap: F32, margin: F32) {
  claim if tighter <= gap
      and is_too_close(gap, margin)
      and not shortfall(tighter, margin).is_nan() {
    shortfall(tighter, margin) >= F64(margin) - F64(gap)
  } by {
    cases tighter.is_finite() and gap.is_finite() and margin.is_finite()
  }
}
