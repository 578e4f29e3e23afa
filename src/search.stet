// Looks for the best steering plan. It tries very many, but never all of them.
import random
import ./course { Course }
import ./explore { distance_left, explore }
import ./plans { Branch, Tally, Tree }
import ./refine { is_better, refine }
import ./route { Route }

pub type Effort = Int where 1 <= it <= 10

// Each attempt starts afresh, and looks more closely than the one before.
pub data Settings {
  attempts: Effort = 1,
  budget: Int = 100_000,  // for each grade that the first attempt explores
  cells: Int = 4,         // across each half of the band that it refines in
  is_cross_checked: Bool = false,
}

pub data Findings { best: Route, tally: Tally }

fn is_preferred(course: Course, a: Branch, b: Branch) -> Bool {
  match (a.ending is :arrived, b.ending is :arrived) {
    (true, true) => is_better(course, a, b)
    (false, false) => distance_left(course, a) < distance_left(course, b)
    (has_arrived, _) => has_arrived
  }
}

// The findings depend only on the arguments, and not on the processor or its number of cores.
pub fn search(course: Course, settings: Settings) -> Findings {
  var best = Branch.root(course), plan = route.Plan(), tally = Tally.new(course)
  for attempt in 1..=settings.attempts {
    var tree = Tree.new(course, settings.is_cross_checked), rng = random.new(attempt)
    var found = explore(course, F32(attempt).cbrt(), settings.budget * attempt, edit tree, edit rng)
    if found.ending is :arrived {
      found = refine(course, found, settings.cells + attempt / 2, edit tree, edit rng)
    }

    tally.add(tree.tally)
    if is_preferred(course, found, best) { (best, plan) = (found, tree.plan(found)) }
  }

  // allow(slow-guard): this checks the steering lock, once for the whole search
  replayed = Route.drive(course, plan)
  if replayed.end() != best.pose
      or min(replayed.tightest.metres, course.ample_clearance) != best.standing.tightest {
    panic("the best plan's lanes disagree with the plain version")
  }

  Findings { best: replayed, tally }
}
