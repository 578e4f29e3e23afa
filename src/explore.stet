// The first stage of the search, which looks all over the track for a way to the collection point,
// and then to an exit if there is one.
//
// It sorts plans into grades by their tightest clearance, and follows the best grade first, so it
// only tries a narrow way once the roomy ones have run out. The lowest grades overlap obstacles.
import random
import ./chart { Chart }
import ./course { Course, leg_steps }
import ./geometry { relative_to }
import ./motion { hose_outlet, rounded, step_length }
import ./plans { Branch, Fork, Tree, are_within_lock, spread }
import ./vehicle { Steering }
import ./visited { Cell, Grades }

// There are this many grades of overlap, as many again of clearance, and one for ample clearance.
const grades_each_way = 10
const grade_count = 2 * grades_each_way + 1

// How many plans are extended at a time. More would keep the cores busier, but waste more work.
const forks_per_round = 256

// The lower grades are first weeded when there are this many plans waiting.
const first_weeding = 1024

// How much the way that's left counts, against the way that's been driven.
const eagerness = 1.5

type Grade = Int where 0 <= it < grade_count

// The highest effort's is just over 2.
type Fineness = F32 where 0.0 < it <= 3.0

// A position in the frontier's `plans`.
type Slot = u32

type Waiting { priority: F32, slot: Slot }

// A new plan. Its distance to the collection point is infinite if it has touched anything.
type Sighting { branch: Branch, cell: Cell, grade: u8, clean_distance: F32 }

type Frontier {
  fineness: Fineness,
  chart: Chart?,                   // for a farm with an exit
  grade: Grade = grade_count - 1,  // the one that's being followed
  plans: List<Branch> = [],
  free_slots: List<Slot> = [],
  next_weeding: Size = first_weeding,
  inbound: Heap<Waiting> = Heap(),
  outbound: Heap<Waiting> = Heap(),  // the plans that have stopped
  lower_grades: List<List<(Cell, Slot)>> = List.filled(grade_count, []),
  best_grades: Grades = Grades.new(),
  finisher: Sighting? = none,
  nearest: Branch,  // to the collection point, of the plans that touch nothing
  nearest_distance: F32,
}

spec fn Frontier.is_within_lock(self, course: Course) -> Bool {
  are_within_lock(course, @plans)
    and @nearest.is_within_lock(course)
    and if @finisher is some(best) { best.branch.is_within_lock(course) }
}

fn is_sooner(a: Waiting, b: Waiting) -> Bool { a.priority < b.priority }

fn grade_of(course: Course, tightest: F32) -> Grade {
  if tightest >= course.ample_clearance {
    grade_count - 1
  } else if tightest > 0.0 {
    grades_each_way + grades_into(tightest / course.ample_clearance)
  } else {
    // The grades are finest near a touch, since refining may yet make those plans clean.
    grades_into(1.0 - (-tightest / course.deepest_overlap).sqrt())
  }
}

// Cuts the shares from 0 to 1 into equal ranges.
fn grades_into(share: F32) -> Int {
  (share * grades_each_way).floor().to_int_clamped(0, grades_each_way - 1)
}

// So the search doesn't settle for a plan that strikes until it has followed the clean ones.
pub proof fn clean_plans_go_first(course: Course, clean: F32, struck: F32) {
  require clean > 0.0, struck <= 0.0

  claim grade_of(course, clean) > grade_of(course, struck)
}

// The straight line from the outlet to the collection point. It's 0 once the tanker has stopped.
pub fn distance_to_collect(course: Course, branch: Branch) -> F32 {
  if branch.has_stopped { return 0.0 }
  (hose_outlet(course.vehicle, rounded(branch.pose)) - course.farm.collection_point).length()
}

// Guesses how many metres the whole visit still has to go. If it ends at the stop, there's no
// chart, and the guess is the straight line.
fn Frontier.guess_to_finish(self, course: Course, branch: Branch) -> F32 {
  chart = @chart else return distance_to_collect(course, branch)
  if branch.has_stopped {
    chart.way_out(course, branch.pose[course.vehicle.bodies.size - 1].rounded().axle)
  } else {
    chart.way_in_and_out(course, hose_outlet(course.vehicle, rounded(branch.pose)))
  }
}

// Poses in one cell are alike, so only the first plan to reach it in each grade is followed. At a
// fineness of 1, a cell near an obstacle spans 0.5 m, about 7 degrees of the truck's heading and 12
// of each fold. In the open it's twice that.
inline fn cell_of(course: Course, branch: Branch, fineness: Fineness) -> Cell {
  is_in_open = branch.legs > 0 and branch.leg_clearance >= course.ample_clearance
  scale = if is_in_open { fineness } else { 2.0 * fineness }
  pose = rounded(branch.pose)
  truck = pose[0]
  var cell = 2 * u64(branch.has_stopped) + u64(is_in_open)
  cell = with_slot(with_slot(cell, truck.axle.x * scale, 16), truck.axle.y * scale, 16)
  cell =
    with_slot(with_slot(cell, truck.heading.x * 4.0 * scale, 6), truck.heading.y * 4.0 * scale, 6)
  for i in 1..course.vehicle.bodies.size {
    fold = relative_to(pose[i - 1].heading, pose[i].heading).y
    cell = with_slot(cell, fold * 2.5 * scale, 6)
  }

  cell
}

// Adds the nearest whole number to a cell, in this many more bits.
inline fn with_slot(cell: u64, value: F32, bits: Int) -> u64 {
  half = 1 << (bits - 1)
  slot = value.round_half_even().to_int(-half, half - 1) else panic("a pose stays on the drawing")
  (cell << bits) | u64(slot + half)
}

fn Frontier.enqueue(edit self, course: Course, slot: Slot) {
  branch = @plans[slot]
  driven = F32(Int(branch.legs) * leg_steps) * step_length
  priority = driven + eagerness * @guess_to_finish(course, branch)
  edit queue = if branch.has_stopped { @outbound } else { @inbound }
  queue.push(Waiting { priority, slot }, is_sooner)
}

// Returns none if `add` could have no use for a plan, now or after adding others. That goes for
// most plans, and every core can do this at once.
inline fn Frontier.sight(self, course: Course, branch: Branch) -> Sighting? {
  claim if result is some(found) { identical(found.branch, branch) }

  // Its parent's grade was no lower than the one that's being followed, so only its last leg
  // counts.
  sighting = Sighting {
    branch,
    cell: cell_of(course, branch, @fineness),
    grade: u8(min(grade_of(course, branch.leg_clearance), @grade)),
    clean_distance: if branch.standing.is_clean() {
      distance_to_collect(course, branch)
    } else {
      F32.infinity()
    },
  }

  is_wanted = branch.is_finished
    or sighting.clean_distance < @nearest_distance
    or @best_grades.get(sighting.cell) < sighting.grade
  if is_wanted { sighting } else { none }
}

// Drops a grade's plans that a better one has overtaken.
fn Frontier.weed(edit self, grade: Grade) {
  @lower_grades[grade].retain(((cell, slot)) => {
    is_best = @best_grades.get(cell) == grade
    if not is_best { @free_slots.push(slot) }
    is_best
  })
}

fn Frontier.store(edit self, branch: Branch) -> Slot {
  claim every plan in @plans {
    identical(plan, branch) or any other in old @plans { identical(plan, other) }
  }

  if @free_slots.is_empty() and @plans.size >= @next_weeding {
    for grade in 0..@grade { @weed(grade) }
    @next_weeding = (@plans.size - @free_slots.size) * 3 / 2
  }

  if @free_slots.pop() is some(slot) {
    @plans[slot] = branch
    return slot
  }

  @plans.push(branch)
  u32(@plans.size - 1)
}

fn Frontier.add(edit self, course: Course, sighting: Sighting) {
  proved require @is_within_lock(course) and sighting.branch.is_within_lock(course)

  claim @is_within_lock(course)

  Sighting { branch, cell, grade, clean_distance } = sighting
  if branch.is_finished {
    if @finisher is some(best)
        and (best.grade, best.branch.standing.tightest) >= (grade, branch.standing.tightest) {
      return
    }

    @finisher = sighting
    return
  }

  if clean_distance < @nearest_distance { (@nearest, @nearest_distance) = (branch, clean_distance) }
  if not @best_grades.raise(cell, grade) { return }
  slot = @store(branch)
  if grade == @grade { @enqueue(course, slot) } else { @lower_grades[grade].push((cell, slot)) }
}

fn Frontier.add_all(edit self, course: Course, sightings: [Sighting]) {
  proved require @is_within_lock(course)
  proved require every sighting in sightings { sighting.branch.is_within_lock(course) }

  claim @is_within_lock(course)

  for sighting in sightings { @best_grades.prefetch(sighting.cell) }
  for sighting in sightings { @add(course, sighting) }
}

fn Frontier.open(edit self, course: Course, grade: Grade) {
  @grade = grade
  @weed(grade)
  for (_, slot) in replace(edit @lower_grades[grade], []) { @enqueue(course, slot) }
}

fn Frontier.is_done(self) -> Bool { @finisher is some(best) and best.grade >= @grade }

// Puts each part of a way in, short of its stop, in the top grade. No visit has a roomier way in,
// so what's left to choose is the rest. Else a tight gate would excuse a close shave anywhere after
// it.
fn Frontier.lead_in(
  edit self,
  course: Course,
  way_in: [Steering],
  edit tree: Tree,
  edit rng: random.Rng,
) {
  proved require @is_within_lock(course) and tree.is_for(course)
  proved require every steering in way_in { course.vehicle.can_steer(steering) }

  claim @is_within_lock(course)

  lock = course.vehicle.lock
  var branch = Branch.root(course), children = List<List<Branch>>()
  for steering in way_in {
    fork = Fork { branch, steerings: spread(edit rng, [steering], -lock, lock) }
    tree.grow(course, [fork], edit children, child => child)
    branch = children.flatten().first_where(child => child.steering == steering) else return
    excused = if branch.has_stopped {
      branch
    } else {
      Branch { ..branch, leg_clearance: course.ample_clearance }
    }

    if @sight(course, excused) is some(sighting) { @add(course, sighting) }
  }
}

fn Frontier.has_waiting(self) -> Bool { not @inbound.is_empty() or not @outbound.is_empty() }

// The two queues take turns, so that a big yard on one side of the stop can't hold up the other.
fn Frontier.dequeue(edit self, turn: Size) -> Waiting? {
  is_outbound = @inbound.is_empty() or (turn % 2 == 1 and not @outbound.is_empty())
  if is_outbound { @outbound.pop(is_sooner) } else { @inbound.pop(is_sooner) }
}

fn Frontier.next_forks(edit self, course: Course, edit rng: random.Rng) -> List<Fork> {
  proved require @is_within_lock(course)

  claim every fork in result { fork.is_within_lock(course) }

  lock = course.vehicle.lock
  var forks = List<Fork>()
  while forks.size < forks_per_round and @dequeue(forks.size) is some(waiting) {
    @free_slots.push(waiting.slot)
    forks.push(Fork {
      branch: @plans[waiting.slot],
      steerings: spread(edit rng, [0, lock, -lock], -lock, lock),
    })
  }

  forks
}

// Extends the forks, and adds their children. `sightings` is working space.
fn Frontier.grow(
  edit self,
  course: Course,
  forks: [Fork],
  edit tree: Tree,
  edit sightings: List<List<Sighting>>,
) {
  proved require @is_within_lock(course) and tree.is_for(course)
  proved require every fork in forks { fork.is_within_lock(course) }

  claim @is_within_lock(course)

  tree.grow(course, forks, edit sightings, child => @sight(course, child))
  for batch in sightings { @add_all(course, batch) }
}

// Returns the roomiest plan that was found to finish, or else the clean one that came nearest. It
// moves on from a grade after extending about `budget` plans in it. Room that's lacking along
// `way_in` isn't held against a plan.
pub fn explore(
  course: Course,
  way_in: [Steering],
  fineness: Fineness,
  budget: Int,
  edit tree: Tree,
  edit rng: random.Rng,
) -> Branch {
  proved require tree.is_for(course)
  proved require every steering in way_in { course.vehicle.can_steer(steering) }

  claim result.is_within_lock(course)

  root = Branch.root(course)
  chart = if course.needs_way_out() { Chart.new(course) } else { none }
  var frontier = Frontier {
    fineness,
    chart,
    nearest: root,
    nearest_distance: distance_to_collect(course, root),
  }

  var sightings = List<List<Sighting>>()
  frontier.add(course, frontier.sight(course, root) else panic("no cell has been reached"))
  frontier.lead_in(course, way_in, edit tree, edit rng)
  for grade in reverse 0..grade_count {
    frontier.open(course, grade)
    var spent = 0
    while spent < budget and frontier.has_waiting() and not frontier.is_done() {
      forks = frontier.next_forks(course, edit rng)
      spent += forks.size
      frontier.grow(course, forks, edit tree, edit sightings)
    }

    if frontier.is_done() { break }
  }

  frontier.finisher?.branch else frontier.nearest
}
