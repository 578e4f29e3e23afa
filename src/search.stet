// Looks for the best steering plan. It tries very many, but never all of them.
import parallel
import random
import ./course { Course }
import ./explore { distance_left, explore }
import ./farm { Obstacle }
import ./plans { Branch, Tally, Tree }
import ./refine { is_better, refine }
import ./route { Plan, Route }

// The metres that a path may give up at its tightest place, for more room elsewhere.
const most_given_up = 0.01

pub type Effort = Int where 1 <= it <= 10

// Each attempt starts afresh, and looks more closely than the one before.
pub data Settings {
  attempts: Effort = 1,
  budget: Int = 100_000,  // for each grade that the first attempt explores
  cells: Int = 4,         // across each half of the band that it refines in
  is_cross_checked: Bool = false,
}

pub data Findings { best: Route, tally: Tally }

fn is_preferred(course: Course, a: Branch, b: Branch) -> Bool {
  match (a.ending is :finished, b.ending is :finished) {
    (true, true) => is_better(course, a, b)
    (false, false) => distance_left(course, a) < distance_left(course, b)
    (has_finished, _) => has_finished
  }
}

type Attempt { found: Branch, plan: Plan, tally: Tally }

fn attempt(course: Course, settings: Settings, number: Int) -> Attempt {
  claim every steering in result.plan { course.vehicle.can_steer(steering) }

  var tree = Tree.new(course, settings.is_cross_checked), rng = random.new(number)
  var found = explore(course, F32(number).cbrt(), settings.budget * number, edit tree, edit rng)
  if found.ending is :finished {
    found = refine(course, found, settings.cells + number / 2, edit tree, edit rng)
  }

  Attempt { found, plan: tree.plan(found), tally: tree.tally }
}

// The findings depend only on the arguments, and not on the processor or its number of cores.
pub fn search(course: Course, settings: Settings) -> Findings {
  claim result.best.is_measured_on(course)
  claim every steering in result.best.plan { course.vehicle.can_steer(steering) }

  // Each attempt's failed plans are counted once.
  claim every obstacle: Obstacle {
    result.tally.blamed_on(obstacle) == range_list(0, settings.attempts)
      .sum(i => attempt(course, settings, i + 1).tally.blamed_on(obstacle))
  }

  var best = Branch.root(course), plan = Plan(), tally = Tally.new(course)

  // Attempts keep the cores busier side by side, but a lone one's loops run best at the top level.
  attempts: List<Attempt> = if settings.attempts == 1 {
    [attempt(course, settings, 1)]
  } else {
    parallel.filled_by(settings.attempts, i => attempt(course, settings, i + 1))
  }

  for done, made in attempts {
    invariant every obstacle: Obstacle {
      tally.blamed_on(obstacle)
        == range_list(0, done).sum(i => attempt(course, settings, i + 1).tally.blamed_on(obstacle))
    }

    tally.add(made.tally)
    if is_preferred(course, made.found, best) { (best, plan) = (made.found, made.plan) }
  }

  replayed = Route.drive(course, plan)
  if replayed.end() != best.pose
      or min(replayed.tightest.metres, course.ample_clearance) != best.standing.tightest {
    panic("the best plan's lanes disagree with the plain version")
  }

  Findings { best: replayed, tally }
}

// A margin that's more than the course calls ample gets a second search, once a path has passed.
// That one is coarser, and may miss a tight way through.
pub fn for_margin(course: Course, settings: Settings, margin: F32) -> Findings {
  claim result.best.is_measured_on(course)

  // The margin never decides what passes.
  claim result.best.verdict == search(course, settings).best.verdict

  var findings = search(course, settings)
  if findings.best.verdict is not :passes or margin <= course.ample_clearance { return findings }

  second = search(course.with_ample_clearance(margin), settings)
  findings.tally.add(second.tally)
  roomy = Route.drive(course, second.best.plan)
  if roomy.verdict is :passes
      and roomy.tightest.metres > findings.best.tightest.metres - most_given_up {
    findings.best = roomy
  }

  findings
}
