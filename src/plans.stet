// The steering plans that a search has tried. They form a tree, since each is an earlier plan with
// one more leg, so only that leg has to be driven.
part specs/plans

import masks
import parallel
import random
import ./course { Course, Leg, Outset }
import ./farm { Obstacle }
import ./ranking { Standing }
import ./lanes { Driver, Trial }
import ./motion { FinePose, rounded, to_fine }
import ./plain
import ./route { Plan, tightest_in }
import ./rows { Lane, Lanes, lane_count }
import ./strikes { blames, only_the_first_is_blamed }
import ./vehicle { Steering }

const job_count = 8

// One plan, and where it has got to.
pub data Branch {
  pose: FinePose,
  standing: Standing,
  leg_clearance: F32,  // in its last leg, or at the start if it has none
  legs: u32 = 0,
  parent: u32 = 0,    // its plan before its last leg, in the tree's links
  steering: i16 = 0,  // in that leg
  has_stopped: Bool = false,
  is_finished: Bool = false,  // If so, it's never driven on, and its pose has been rounded.
}

// The first lane's angle, and the range that the others are spread over.
pub data Spread { first: Steering, low: Steering, width: Width } where low + width - 1 <= 600

type Width = Int where 1 <= it <= 1201

// A plan to extend, and the steering to try next in each lane.
pub data Fork { branch: Branch, steerings: [Steering; lane_count] }

// What became of the plans. One that has struck something may be driven on, to see how much room it
// lacks, but only its first strike is counted.
pub data Tally { plans: Int = 0, first_strikes: List<Int> }

type Link { parent: u32, steering: i16 }

type Job { driver: Driver = Driver.new(), struck: List<Obstacle> = [] }

pub type Tree {
  links: List<Link> = [],
  jobs: List<Job> = List.filled_by(job_count, _ => Job {}),
  pub readonly is_cross_checked: Bool,
  pub tally: Tally,
  pub readonly lock: ProofOnly<Steering>,
}
  claim every link in @links { -@lock <= link.steering <= @lock }
  claim @jobs.size == job_count

pub fn Tally.new(course: Course) -> Tally {
  Tally { first_strikes: List.filled(course.farm.names.size, 0) }
}

pub fn Tally.add(edit self, other: Tally) {
  require other.first_strikes.size == @first_strikes.size

  claim @plans == old @plans + other.plans and @first_strikes.size == other.first_strikes.size
  claim every obstacle, count in @first_strikes {
    count == (old @first_strikes)[obstacle] + other.first_strikes[obstacle]
  }

  @plans += other.plans
  for obstacle, count in other.first_strikes { @first_strikes[obstacle] += count }
}

pub fn Tally.add_strikes(edit self, struck: [Obstacle]) {
  claim @plans == old @plans and @first_strikes.size == old @first_strikes.size
  claim every obstacle: Obstacle {
    @blamed_on(obstacle) == (old self).blamed_on(obstacle) + struck.count_of(obstacle)
  }

  for obstacle in struck { @first_strikes[obstacle] += 1 }
}

// With `is_cross_checked`, every leg is driven again by the plain version, which has to agree.
pub fn Tree.new(course: Course, is_cross_checked: Bool) -> Tree {
  claim result.is_for(course)

  Tree { is_cross_checked, tally: Tally.new(course), lock: proof_only(course.vehicle.lock) }
}

// The plan with no legs.
pub fn Branch.root(course: Course) -> Branch {
  claim result.steering == 0

  start = rounded(course.start)
  tightest = min(tightest_in(course, start, 0).metres, course.ample_clearance)
  has_stopped = course.hose_reaches(start)
  Branch {
    pose: course.start,
    has_stopped,
    is_finished: has_stopped and course.can_end_at(start),
    standing: Standing { tightest },
    leg_clearance: tightest,
  }
}

pub inline fn Branch.outset(self) -> Outset { Outset { pose: @pose, has_stopped: @has_stopped } }

// Adds a leg, unless the plan isn't worth keeping: it has jackknifed, or run deeper into an
// obstacle than widening could mend.
pub inline fn Branch.extended(
  self,
  course: Course,
  steering: Steering,
  leg: Leg,
  parent: u32,
) -> Branch? {
  // A plan that has touched something is never clean again, so none of its later strikes count.
  claim if result is some(child) and not @standing.tightest.is_nan() {
    child.standing.is_clean() == (@standing.is_clean() and leg.tightest > 0.0)
  }

  claim if result is some(child) {
    (if leg.ending is :drives_on(end) { identical(child.pose, end) })
      and (if leg.ending is :finished(end) { identical(child.pose, to_fine(end)) })
      and child.has_stopped == leg.has_stopped
      and child.steering == steering
  }

  if leg.tightest < -course.deepest_overlap { return none }
  pose = match leg.ending {
    :drives_on(end) => end
    :finished(end) => to_fine(end)
    :jackknifed(_) => return none
  }

  Branch {
    pose,
    standing: @standing.after(course, leg.tightest, F32(steering - @steering)),
    legs: @legs + 1,
    parent,
    steering: i16(steering),
    has_stopped: leg.has_stopped,
    is_finished: leg.ending is :finished(_),
    leg_clearance: leg.tightest,
  }
}

// Spreads `count` angles evenly over a width, and returns how far along it angle `i` is. A jitter
// is below the width, and shifts them all. It's in u32 so that sixteen lanes fit one vector.
inline fn spread_offset(i: u32, count: u32, width: u32, jitter: u32) -> u32 {
  (i * width + jitter) / count
}

// The jitter shifts all the lanes but the first.
pub inline fn Spread.steering(self, jitter: u16, k: Lane) -> i32 {
  claim if jitter < @width { result == @first or @low <= result < @low + @width }

  offset = spread_offset(u32(max(k, 1) - 1), lane_count - 1, u32(@width), u32(jitter))
  if k == 0 { i32(@first) } else { i32(@low) + i32(offset) }
}

pub inline fn Spread.steerings(self, jitter: u16) -> [Steering; lane_count] {
  claim every k in 0..lane_count { result[k] == @steering(jitter, k) }

  var steerings: [Steering; lane_count] = [0; lane_count]
  for k in 0..lane_count { steerings[k] = @steering(jitter, k) }
  steerings
}

// Returns the lanes that have the same angle as an earlier one.
pub inline fn Spread.repeats(self, jitter: u16) -> Lanes {
  steerings = @steerings(jitter)
  masks.bitmask_x16(k => k > 0 and (steerings[k] == @first or steerings[k] == steerings[k - 1]))
}

// Fills the lanes with `first`, and then with angles that are spread from `low` to `high`.
pub fn spread(
  edit rng: random.Rng,
  first: [Steering],
  low: Steering,
  high: Steering,
) -> [Steering; lane_count] {
  require first.size < lane_count, low <= high

  claim every k, steering in result {
    if k < first.size { steering == first[k] } else { low <= steering <= high }
  }

  var steerings: [Steering; lane_count] = [0; lane_count]
  steerings[..first.size].copy_from(first)
  (count, width) = (lane_count - first.size, high - low + 1)
  jitter = rng.below(width)
  for k in 0..count {
    steerings[first.size + k] = low + spread_offset(u32(k), u32(count), u32(width), u32(jitter))
  }

  steerings
}

inline fn Fork.trial(self, course: Course, k: Lane) -> Trial {
  Trial { from: @branch.outset(), steering: @steerings[k], ceiling: course.ample_clearance }
}

// Drives every child of the forks, and lists the first strikes of those that were clean till now.
fn Job.drive(edit self, course: Course, forks: [Fork]) {
  proved require every fork in forks { fork.is_within_lock(course) }

  claim @driver.legs.size == forks.size * lane_count
  claim if @driver.bounds_held {
    every n, leg in @driver.legs {
      forks[n / lane_count].trial(course, n % lane_count).gives(course, leg)
    }
  }

  claim @has_counted(course, forks)

  @driver.drive(
    course,
    List.filled_by(
      forks.size * lane_count,
      n => forks[n / lane_count].trial(course, n % lane_count),
    ),
  )
  @struck.clear()
  for i, fork in forks {
    invariant if @driver.bounds_held {
      every obstacle: Obstacle {
        @struck.count_of(obstacle) == forks[..i].sum(done => done.failures_on(course, obstacle))
      }
    }

    legs = @driver.legs[i * lane_count..(i + 1) * lane_count]

    fork.list_strikes(course, legs, edit @struck)
  }
}

inline fn Fork.list_strikes(self, course: Course, legs: [Leg], edit struck: List<Obstacle>) {
  require legs.size == lane_count

  spec are_right = every k in 0..lane_count { @trial(course, k).gives(course, legs[k]) }
  claim if are_right {
    every obstacle: Obstacle {
      struck.count_of(obstacle) == (old struck).count_of(obstacle) + @failures_on(course, obstacle)
    }
  }

  for k, leg in legs {
    invariant if are_right {
      every obstacle: Obstacle {
        struck.count_of(obstacle)
          == (old struck).count_of(obstacle) + range_list(0, k)
            .count(j => 0 <= j < lane_count and @branch.fails_on(course, @steerings[j], obstacle))
      }
    }

    prove if are_right {
      every obstacle: Obstacle {
        blames(course, @branch.outset(), @steerings[k], obstacle)
          == (leg.strike is some(first) and first.obstacle == obstacle)
      }
    } by {
      only_the_first_is_blamed(course, @branch.outset(), @steerings[k], leg.strike)
    }

    if @branch.standing.is_clean() and leg.strike is some(strike) { struck.push(strike.obstacle) }
  }
}

fn cross_check(course: Course, trial: Trial, leg: Leg) {
  proved require course.vehicle.can_steer(trial.steering)

  if leg != plain.drive_leg(course, trial.from, trial.steering) {
    panic("a vector lane disagrees with the plain version")
  }
}

pub fn Tree.link_count(self) -> Size { @links.size }

// Records a plan that's being extended, so that its children can refer to it.
pub inline fn Tree.link(edit self, branch: Branch) {
  proved require -@lock <= branch.steering <= @lock

  @links.push(Link { parent: branch.parent, steering: branch.steering })
}

// Extends each fork's plan in every lane, on all cores. Each new plan that's worth keeping is
// passed to `choose`, whose answers go in `chosen`, in the order of the forks and their lanes.
pub inline fn Tree.grow<T: Plain>(
  edit self,
  course: Course,
  forks: [Fork],
  edit chosen: List<List<T>>,
  choose: pure fn(Branch) -> T?,
) {
  proved require @is_for(course) and every fork in forks { fork.is_within_lock(course) }

  claim every answers in chosen { are_chosen(course, answers, choose) }

  // Every child is counted as a plan, and each that fails is counted once, for its first strike.
  claim @tally.plans == old @tally.plans + forks.size * lane_count
  claim if @bounds_held() {
    every obstacle: Obstacle {
      @tally.blamed_on(obstacle)
        == (old @tally).blamed_on(obstacle) + forks.sum(fork => fork.failures_on(course, obstacle))
    }
  }

  (first_link, is_cross_checked) = (@links.size, @is_cross_checked)
  chosen.truncate(job_count)
  chosen.grow_to(job_count, [])
  edit jobs = @jobs[..]
  parallel.each_index(job_count, i => {
    invariant every done in 0..i { are_chosen(course, chosen[done], choose) }

    edit job = jobs[i]
    edit own_chosen = chosen[i]
    first = forks.size * i / job_count
    own = forks[first..forks.size * (i + 1) / job_count]
    job.drive(course, own)

    // Lists that lie side by side would share a cache line between the cores.
    var answers = replace(edit own_chosen, [])
    answers.clear()
    for n, leg in job.driver.legs {
      (fork, k) = (own[n / lane_count], n % lane_count)
      if is_cross_checked { cross_check(course, fork.trial(course, k), leg) }
      parent = u32(first_link + first + n / lane_count)
      child = fork.branch.extended(course, fork.steerings[k], leg, parent) else continue
      if choose(child) is some(answer) { answers.push(answer) }
    }

    own_chosen = answers
  })

  @count(course, forks)
  for fork in forks { @link(fork.branch) }
}

// Adds the jobs' counts to the tally.
fn Tree.count(edit self, course: Course, forks: [Fork]) {
  proved require every i, job in @jobs { job.has_counted(course, share(forks, i)) }

  claim @tally.plans == old @tally.plans + forks.size * lane_count
  claim if @bounds_held() {
    every obstacle: Obstacle {
      @tally.blamed_on(obstacle)
        == (old @tally).blamed_on(obstacle) + forks.sum(fork => fork.failures_on(course, obstacle))
    }
  }

  @tally.plans += forks.size * lane_count
  for i, job in @jobs {
    invariant if @bounds_held() {
      every obstacle: Obstacle {
        @tally.blamed_on(obstacle)
          == (old @tally).blamed_on(obstacle)
            + forks[..forks.size * i / job_count].sum(fork => fork.failures_on(course, obstacle))
      }
    }

    @tally.add_strikes(job.struck)
  }
}

// Forgets every plan but this one, and returns it with its new link.
pub fn Tree.prune(edit self, branch: Branch) -> Branch {
  proved require -@lock <= branch.steering <= @lock

  claim -@lock <= result.steering <= @lock
  claim result.is_finished == branch.is_finished and identical(result.standing, branch.standing)

  plan = @plan(branch)
  @links.clear()

  // The first link is the root's, which has no steering.
  var pruned = Branch { ..branch, parent: 0, steering: 0 }
  for steering in plan {
    @link(pruned)
    pruned = Branch { ..branch, parent: u32(@links.size - 1), steering: i16(steering) }
  }

  pruned
}

// Returns the whole plan of a branch that this tree grew.
pub fn Tree.plan(self, branch: Branch) -> Plan {
  claim if -@lock <= branch.steering <= @lock {
    every steering in result { -@lock <= steering <= @lock }
  }

  var plan = Plan(), link = Link { parent: branch.parent, steering: branch.steering }
  for _ in 0..branch.legs {
    plan.push(link.steering)
    link = @links[link.parent]
  }

  plan.reverse()
  plan
}
