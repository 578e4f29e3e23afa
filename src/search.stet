// Looks for the best steering plan. It tries very many, but never all of them.
import parallel
import random
import ./course { Course }
import ./explore { distance_to_collect, explore }
import ./farm { Obstacle }
import ./motion { rounded }
import ./plans { Branch, Tally, Tree }
import ./refine { is_better, refine }
import ./route { Plan, Route, is_good_visit }

// The metres that a path may give up at its tightest place, for more room elsewhere.
const most_given_up = 0.01

pub type Effort = Int where 1 <= it <= 10

// Each attempt starts afresh, and looks more closely than the one before.
pub data Settings {
  attempts: Effort = 1,
  budget: Int = 100_000,  // for each grade that the first attempt explores
  cells: Int = 4,         // across each half of the band that it refines in
  is_cross_checked: Bool = false,
}

// `has_way_in` says whether any path was found that's clear as far as its stop.
pub data Findings { best: Route, tally: Tally, has_way_in: Bool }

fn is_preferred(course: Course, a: Branch, b: Branch) -> Bool {
  match (a.is_finished, b.is_finished) {
    (true, true) => is_better(course, a, b)
    (false, false) => distance_to_collect(course, a) < distance_to_collect(course, b)
    (has_finished, _) => has_finished
  }
}

type Attempt { found: Branch, plan: Plan, tally: Tally }

fn attempt(course: Course, way_in: Plan, settings: Settings, number: Int) -> Attempt {
  proved require every steering in way_in { course.vehicle.can_steer(steering) }

  claim every steering in result.plan { course.vehicle.can_steer(steering) }

  var tree = Tree.new(course, settings.is_cross_checked), rng = random.new(number)
  var found =
    explore(course, way_in, F32(number).cbrt(), settings.budget * number, edit tree, edit rng)
  if found.is_finished {
    found = refine(course, found, settings.cells + number / 2, edit tree, edit rng)
  }

  Attempt { found, plan: tree.plan(found), tally: tree.tally }
}

fn make_attempts(course: Course, way_in: Plan, settings: Settings) -> List<Attempt> {
  proved require every steering in way_in { course.vehicle.can_steer(steering) }

  claim result.size == settings.attempts
  claim every made in result {
    every steering in made.plan { course.vehicle.can_steer(steering) }
  }

  claim every i, made in result { identical(made, attempt(course, way_in, settings, i + 1)) }

  // Attempts keep the cores busier side by side, but a lone one's loops run best at the top level.
  if settings.attempts == 1 { return [attempt(course, way_in, settings, 1)] }
  parallel.filled_by(settings.attempts, i => attempt(course, way_in, settings, i + 1))
}

// Makes each attempt, and replays the best plan. They may follow any part of `way_in`.
fn best_attempt(course: Course, way_in: Plan, settings: Settings) -> (Route, Tally) {
  proved require every steering in way_in { course.vehicle.can_steer(steering) }

  claim result.0.is_measured_on(course)
  claim (result.0.verdict is :passes) == is_good_visit(course, result.0.poses)
  claim every steering in result.0.plan { course.vehicle.can_steer(steering) }

  // Each attempt's failed plans are counted once.
  spec all = make_attempts(course, way_in, settings)
  claim every obstacle: Obstacle {
    result.1.blamed_on(obstacle) == all.sum(made => made.tally.blamed_on(obstacle))
  }

  var best = Branch.root(course), plan = Plan(), tally = Tally.new(course)
  attempts = make_attempts(course, way_in, settings)
  for done, made in attempts {
    invariant every obstacle: Obstacle {
      tally.blamed_on(obstacle) == attempts[..done].sum(each => each.tally.blamed_on(obstacle))
    }

    tally.add(made.tally)
    if is_preferred(course, made.found, best) { (best, plan) = (made.found, made.plan) }
  }

  replayed = Route.drive(course, plan)
  if replayed.end() != rounded(best.pose)
      or min(replayed.tightest.metres, course.ample_clearance) != best.standing.tightest {
    panic("the best plan's lanes disagree with the plain version")
  }

  (replayed, tally)
}

// Looks for a way in, and then for a whole visit if there's an exit. The findings depend only on
// the arguments, and not on the processor or its number of cores.
pub fn search(course: Course, settings: Settings) -> Findings {
  claim result.best.is_measured_on(course)
  claim every steering in result.best.plan { course.vehicle.can_steer(steering) }
  claim if result.best.verdict is :passes { is_good_visit(course, result.best.poses) }

  // A farm that passes without its exits always has its way in found.
  spec alone = best_attempt(course.without_exits(), [], settings)
  claim if alone.0.verdict is :passes { result.has_way_in }
  claim if course.farm.exits.is_empty() {
    identical(result.best, alone.0) and identical(result.tally, alone.1)
  }

  inward_course = course.without_exits()
  (inward, inward_tally) = best_attempt(inward_course, [], settings)
  if not course.needs_way_out() {
    return Findings { has_way_in: inward.verdict is :passes, best: inward, tally: inward_tally }
  }

  (visit, visit_tally) = best_attempt(course, inward.plan, settings)
  var tally = inward_tally
  tally.add(visit_tally)
  Findings {
    has_way_in: inward.verdict is :passes
      or Route.drive(inward_course, visit.plan).verdict is :passes,
    best: if visit.verdict is :passes | :strikes { visit } else { inward.as_way_in() },
    tally,
  }
}

// A margin that's more than the course calls ample gets a second search, once the path that's
// shown is clear. That one is coarser, and may miss a tight way through.
pub fn for_margin(course: Course, settings: Settings, margin: F32) -> Findings {
  claim result.best.is_measured_on(course)
  claim every steering in result.best.plan { course.vehicle.can_steer(steering) }

  // A way in alone is never passed off as a whole visit.
  claim if result.best.verdict is :passes { is_good_visit(course, result.best.poses) }
  claim result.has_way_in == search(course, settings).has_way_in

  // The margin never decides what passes.
  claim result.best.verdict == search(course, settings).best.verdict

  var findings = search(course, settings)
  stays_in = findings.best.verdict is :stays_in
  is_clear = findings.best.verdict is :passes or (stays_in and findings.best.tightest.metres > 0.0)
  if not is_clear or margin <= course.ample_clearance { return findings }

  searched = if stays_in { course.without_exits() } else { course }
  second = search(searched.with_ample_clearance(margin), settings)
  findings.tally.add(second.tally)
  roomy = Route.drive(searched, second.best.plan)
  if roomy.verdict is :passes
      and roomy.tightest.metres > findings.best.tightest.metres - most_given_up {
    findings.best = if stays_in { roomy.as_way_in() } else { roomy }
  }

  findings
}
