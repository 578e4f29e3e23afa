// The second stage of the search, which tries plans that stay close to the best one so far, in a
// band that narrows with each pass.
import random
import ./course { Course, leg_steps }
import ./geometry { relative_to }
import ./motion { Pose, advance, step_length }
import ./plans { Branch, Fork, Tree, spread }
import ./route { Plan }
import ./vehicle { Steering }

// Each band is how far one pass may stray from the best plan, in metres. `strain_per_metre` is what
// more room at the tightest place is worth.
type Aim { bands: List<F32>, strain_per_metre: F32 }

// A centimetre can decide whether a path passes, so at first little else counts.
const most_room = Aim {
  bands: [2.0, 1.0, 1.0, 1.0, 0.5, 0.5, 0.25, 0.25, 0.12, 0.12, 0.06, 0.03, 0.015],
  strain_per_metre: 20_000.0,
}

// If it strikes all the same, a centimetre at a gate isn't worth digging out a whole verge.
const least_digging = Aim { bands: [0.5, 0.25, 0.25, 0.12, 0.06], strain_per_metre: 1000.0 }

// A plan may turn off the best one's heading by enough to leave the band in this many metres.
const drift_length = 4.0

// A plan may arrive this many legs later than the best one.
const spare_legs = 2

// What the best plan does in one leg.
type Guide { steering: Steering, end_pose: Pose }

// How far a plan is off the guide: the truck's axle, its heading, and the last body's axle.
type Cell = [i16; 3]

// Clearance beyond `enough` earns nothing.
type Ranking { strain_per_metre: F32, enough: F32 }

fn Ranking.score(self, branch: Branch) -> F32 {
  @strain_per_metre * min(branch.tightest, @enough) - branch.strain
}

// A plan that touches nothing beats any plan that does.
fn Ranking.prefers(self, a: Branch, b: Branch) -> Bool {
  if a.is_clean() != b.is_clean() { a.is_clean() } else { @score(a) > @score(b) }
}

fn Aim.ranking(self, course: Course) -> Ranking {
  Ranking { strain_per_metre: @strain_per_metre, enough: course.ample_clearance }
}

// Compares two refined plans.
pub fn is_better(course: Course, a: Branch, b: Branch) -> Bool {
  ranking = if a.is_clean() { most_room.ranking(course) } else { least_digging.ranking(course) }
  ranking.prefers(a, b)
}

fn guides(course: Course, plan: Plan) -> List<Guide> {
  var pose = course.start, all = List<Guide>()
  for leg in 0..plan.size + spare_legs {
    steering = plan[min(leg, plan.size - 1)]
    for _ in 0..leg_steps { pose = advance(course.vehicle, pose, course.arc(steering)) }
    all.push(Guide { steering, end_pose: pose })
  }

  all
}

// Returns none if the pose has left the band.
fn cell_of(course: Course, pose: Pose, guide: Pose, band: F32, cells: Int) -> Cell? {
  last = course.vehicle.bodies.size - 1
  aside = relative_to(guide[0].heading, pose[0].axle - guide[0].axle).y
  drift = relative_to(guide[0].heading, pose[0].heading).y * drift_length
  last_aside = relative_to(guide[last].heading, pose[last].axle - guide[last].axle).y
  scale = F32(cells) / band
  [
    try slot(aside * scale, cells),
    try slot(drift * scale, cells),
    try slot(last_aside * scale, cells),
  ]
}

fn slot(value: F32, cells: Int) -> i16? { i16(try value.round_half_even().to_int(-cells, cells)) }

// Tries the guide's angle, and others near enough to it that the leg could end inside the band.
fn fork_near(
  course: Course,
  branch: Branch,
  guide: Guide,
  band: F32,
  edit rng: random.Rng,
) -> Fork {
  lock = course.vehicle.lock
  curvature = band / drift_length / (leg_steps * step_length)
  tenths = (curvature * course.vehicle.bodies[0].wheelbase).atan().to_degrees() * 10.0
  leeway = tenths.ceil().to_int(0, 900) else panic("an arctangent is under 90 degrees")
  (low, high) = (max(guide.steering - leeway, -lock), min(guide.steering + leeway, lock))
  Fork { branch, steerings: spread(edit rng, [guide.steering], low, high) }
}

// Goes along the band a leg at a time, and keeps the best plan in each cell. Returns the best plan
// that arrives, which may still be `best`.
fn improve(
  course: Course,
  best: Branch,
  ranking: Ranking,
  band: F32,
  cells: Int,
  edit tree: Tree,
  edit rng: random.Rng,
) -> Branch {
  // Before the tightest place, room beyond what this pass could win there isn't worth a swerve.
  on_the_way = Ranking { ..ranking, enough: best.tightest + band }
  var winner = best, branches: List<Branch> = [Branch.root(course)]
  for guide in guides(course, tree.plan(best)) {
    forks = branches.map(branch => fork_near(course, branch, guide, band, edit rng))
    var kept = Map<Cell, Branch>()
    tree.grow(course, forks, child => {
      // A plan's score only falls as it goes on, so one that's behind now can never win.
      if not ranking.prefers(child, winner) { return }
      if child.ending is :arrived {
        winner = child
      } else if cell_of(course, child.pose, guide.end_pose, band, cells) is some(cell) {
        edit holder = kept.get_or_insert(cell, child)
        if on_the_way.prefers(child, holder) { holder = child }
      }
    })

    branches = kept.values()
  }

  winner
}

// Returns the best plan that it finds near `found`. The band is cut into `cells`
// cells on each side of the best plan.
pub fn refine(
  course: Course,
  found: Branch,
  cells: Int,
  edit tree: Tree,
  edit rng: random.Rng,
) -> Branch {
  require found.ending is :arrived

  claim result.ending is :arrived

  // A plan that passes is never traded for one that doesn't.
  claim if found.is_clean() { result.is_clean() }

  if found.legs == 0 { return found }
  var best = found
  for band in most_room.bands {
    best = improve(course, best, most_room.ranking(course), band, cells, edit tree, edit rng)
  }

  if best.is_clean() { return best }
  for band in least_digging.bands {
    best = improve(course, best, least_digging.ranking(course), band, cells, edit tree, edit rng)
  }

  best
}
