// The second stage of the search, which tries plans that stay close to the best one so far, in a
// band that narrows with each pass.
import random
import ./course { Course, leg_steps }
import ./layers { Cells, Layer, drift_length }
import ./motion { Pose, advance, rounded, step_length }
import ./plans { Branch, Spread, Tree, are_within_lock }
import ./ranking { Ranking }
import ./sieve { Sieve }
import ./route { Plan }
import ./vehicle { Steering }

// Each band is how far one pass may stray from the best plan, in metres. `strain_per_metre` is what
// more room at the tightest place is worth.
type Aim { bands: List<F32>, strain_per_metre: F32 }

// A centimetre can decide whether a path passes, so at first little else counts.
const most_room = Aim {
  bands: [2.0, 1.0, 1.0, 1.0, 0.5, 0.5, 0.25, 0.25, 0.12, 0.12, 0.06, 0.03, 0.015],
  strain_per_metre: 20_000.0,
}

// If it strikes all the same, a centimetre at a gate isn't worth digging out a whole verge.
const least_digging = Aim { bands: [0.5, 0.25, 0.25, 0.12, 0.06], strain_per_metre: 1000.0 }

// A plan may stop or finish this many legs later than the best one.
const spare_legs = 2

// What the best plan does in one leg.
type Guide { steering: Steering, end_pose: Pose, has_stopped: Bool }

fn Aim.ranking(self, course: Course) -> Ranking {
  Ranking { strain_per_metre: @strain_per_metre, enough: course.ample_clearance }
}

// Compares two refined plans.
pub fn is_better(course: Course, a: Branch, b: Branch) -> Bool {
  ranking = if a.standing.is_clean() {
    most_room.ranking(course)
  } else {
    least_digging.ranking(course)
  }

  ranking.prefers(a.standing, b.standing)
}

fn guides(course: Course, plan: Plan) -> List<Guide> {
  proved require every steering in plan { course.vehicle.can_steer(steering) }

  claim every guide in result { course.vehicle.can_steer(guide.steering) }

  var pose = course.start, has_stopped = course.hose_reaches(rounded(pose)), all = List<Guide>()
  for leg in 0..plan.size + spare_legs {
    steering = plan[min(leg, plan.size - 1)]
    for _ in 0..leg_steps {
      pose = advance(course.vehicle, pose, course.arc(steering))
      has_stopped = has_stopped or course.hose_reaches(rounded(pose))
    }

    all.push(Guide { steering, end_pose: rounded(pose), has_stopped })
  }

  all
}

// Tries the guide's angle, and others near enough to it that the leg could end inside the band.
fn spread_near(course: Course, guide: Guide, band: F32) -> Spread {
  proved require course.vehicle.can_steer(guide.steering)

  claim result.is_within_lock(course)

  lock = course.vehicle.lock
  curvature = band / drift_length / (leg_steps * step_length)
  tenths = (curvature * F32(course.vehicle.bodies[0].wheelbase)).atan().to_degrees() * 10.0
  leeway = tenths.ceil().to_int(0, 900) else panic("an arctangent is under 90 degrees")
  (low, high) = (max(guide.steering - leeway, -lock), min(guide.steering + leeway, lock))
  Spread { first: guide.steering, low, width: high - low + 1 }
}

// Goes along the band a leg at a time, and keeps the best plan in each cell. Returns the best plan
// that finishes, which may still be `best`.
fn improve(
  course: Course,
  best: Branch,
  ranking: Ranking,
  band: F32,
  cells: Cells,
  edit tree: Tree,
  edit sieve: Sieve,
  edit rng: random.Rng,
) -> Branch {
  proved require tree.is_for(course) and best.is_within_lock(course)

  claim result.is_no_worse(best)
  claim result.is_within_lock(course)

  // Before the tightest place, room beyond what this pass could win there isn't worth a swerve.
  on_the_way = Ranking { ..ranking, enough: best.standing.tightest + band }
  var winner = tree.prune(best), branches: List<Branch> = [Branch.root(course)]
  var kept = List<Branch>(), jitters = List<u16>()
  all = guides(course, tree.plan(winner))
  for leg, guide in all {
    if leg > spare_legs and all[leg - spare_legs - 1].has_stopped {
      branches.retain(branch => branch.has_stopped)
    }

    if branches.is_empty() { break }
    spread = spread_near(course, guide, band)
    jitters.clear()
    for _ in branches { jitters.push(u16(rng.below(spread.width))) }
    layer = Layer {
      branches,
      jitters,
      spread,
      guide: guide.end_pose,
      band,
      cells,
      ranking,
      on_the_way,
    }

    sieve.grow(course, layer, edit winner, edit tree, edit kept)
    swap(edit branches, edit kept)
  }

  winner
}

// Returns the best plan that it finds near `found`. The band is cut into `cells`
// cells on each side of the best plan.
pub fn refine(
  course: Course,
  found: Branch,
  cells: Cells,
  edit tree: Tree,
  edit rng: random.Rng,
) -> Branch {
  require found.is_finished
  proved require tree.is_for(course) and found.is_within_lock(course)

  claim result.is_within_lock(course)
  claim result.is_finished

  // A plan that passes is never traded for one that doesn't.
  claim if found.standing.is_clean() { result.standing.is_clean() }

  if found.legs == 0 { return found }
  var best = found, sieve = Sieve.new()
  for band in most_room.bands {
    best =
      improve(course, best, most_room.ranking(course), band, cells, edit tree, edit sieve, edit rng)
  }

  if best.standing.is_clean() { return best }
  for band in least_digging.bands {
    best = improve(
      course,
      best,
      least_digging.ranking(course),
      band,
      cells,
      edit tree,
      edit sieve,
      edit rng,
    )
  }

  best
}
