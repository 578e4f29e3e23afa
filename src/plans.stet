// The steering plans that a search has tried. They form a tree, since each is an earlier plan with
// one more leg, so only that leg has to be driven.
import random
import ./course { Course, Ending, Leg }
import ./lanes { Driver, Trial }
import ./motion { Pose, hose_reaches }
import ./plain
import ./route { Plan, tightest_in }
import ./rows { Lane, lane_count }
import ./vehicle { Steering }

const job_count = 8

// One plan, and where it has got to.
pub data Branch {
  pose: Pose,
  ending: Ending = :drives_on,
  legs: Size = 0,
  tightest: F32,             // over the whole plan, up to an ample clearance
  strain: F32 = 0.0,         // grows with close shaves and with work at the wheel
  is_in_open: Bool = false,  // whether its last leg had ample clearance
  steering: Steering = 0,    // in its last leg
  parent: Size = 0,          // its plan before that leg, in the tree's links
}

// A plan to extend, and the steering to try next in each lane.
pub data Fork { branch: Branch, steerings: [Steering; lane_count] }

// What became of the plans. One that has struck something may be driven on, to see how much room it
// lacks, but only its first strike is counted.
pub data Tally { plans: Int = 0, first_strikes: List<Int> }

type Link { parent: Size, steering: Steering }

type Job { driver: Driver = Driver.new(), legs: List<Leg> = [] }

pub type Tree {
  links: List<Link> = [],
  jobs: List<Job> = List.filled_by(job_count, _ => Job {}),
  is_cross_checked: Bool,
  pub readonly tally: Tally,
}

pub fn Tally.new(course: Course) -> Tally {
  Tally { first_strikes: List.filled(course.farm.names.size, 0) }
}

pub fn Tally.add(edit self, other: Tally) {
  @plans += other.plans
  for obstacle, count in other.first_strikes { @first_strikes[obstacle] += count }
}

// With `is_cross_checked`, every leg is driven again by the plain version, which has to agree.
pub fn Tree.new(course: Course, is_cross_checked: Bool) -> Tree {
  Tree { is_cross_checked, tally: Tally.new(course) }
}

// The plan with no legs.
pub fn Branch.root(course: Course) -> Branch {
  is_there = hose_reaches(course.vehicle, course.start, course.farm.collection_point)
  Branch {
    pose: course.start,
    ending: if is_there { :arrived } else { :drives_on },
    tightest: min(tightest_in(course, course.start, 0).metres, course.ample_clearance),
  }
}

pub fn Branch.is_clean(self) -> Bool { @tightest > 0.0 }

// The fourth power makes one close shave cost more than a long stretch that's merely narrow.
fn leg_strain(course: Course, leg: Leg, wheel_turn: Int) -> F32 {
  crowding = 1.0 - leg.tightest / course.ample_clearance
  effort = F32(wheel_turn) / F32(course.vehicle.lock)
  20.0 * (crowding * crowding) * (crowding * crowding) + effort * effort
}

// Fills the lanes with `first`, and then with angles that are spread from `low` to `high`.
pub fn spread(
  edit rng: random.Rng,
  first: [Steering],
  low: Steering,
  high: Steering,
) -> [Steering; lane_count] {
  require first.size < lane_count, low <= high

  var steerings: [Steering; lane_count] = [0; lane_count]
  steerings[..first.size].copy_from(first)
  (count, width) = (lane_count - first.size, high - low + 1)
  jitter = rng.below(width)
  for k in 0..count {
    steerings[first.size + k] = low + (k * width + jitter) / count
  }

  steerings
}

inline fn Fork.trial(self, course: Course, k: Lane) -> Trial {
  Trial { from: @branch.pose, steering: @steerings[k], ceiling: course.ample_clearance }
}

fn cross_check(course: Course, trial: Trial, leg: Leg) {
  if leg != plain.drive_leg(course, trial.from, trial.steering) {
    panic("a vector lane disagrees with the plain version")
  }
}

// Drives every lane of every fork, on all cores.
fn Tree.drive_all(edit self, course: Course, forks: [Fork]) {
  is_cross_checked = @is_cross_checked
  @jobs.parallel_each((i, edit job) => {
    own = forks[forks.size * i / job_count..forks.size * (i + 1) / job_count]
    job.legs.clear()
    job.driver.drive(
      course,
      own.size * lane_count,
      n => own[n / lane_count].trial(course, n % lane_count),
      (n, leg) => {
        if is_cross_checked {
          cross_check(course, own[n / lane_count].trial(course, n % lane_count), leg)
        }

        job.legs.push(leg)
      },
    )
  })
}

// Extends each fork's plan in every lane, and passes on the new plans that are worth keeping: those
// that haven't jackknifed, or run deeper into an obstacle than widening could mend.
pub inline fn Tree.grow(edit self, course: Course, forks: [Fork], keep: fn(Branch)) {
  deepest = course.deepest_overlap
  @drive_all(course, forks)
  var next: Size = 0
  for job in @jobs {
    for legs in job.legs.chunks(lane_count) {
      Fork { branch, steerings } = forks[next]
      next += 1
      parent = @links.size
      @links.push(Link { parent: branch.parent, steering: branch.steering })
      @tally.plans += lane_count

      for k, leg in legs {
        if branch.is_clean() and leg.strike is some(strike) {
          @tally.first_strikes[strike.obstacle] += 1
        }

        if leg.ending is :jackknifed or leg.tightest < -deepest { continue }
        keep(Branch {
          pose: leg.end_pose,
          ending: leg.ending,
          legs: branch.legs + 1,
          tightest: min(branch.tightest, leg.tightest),
          strain: branch.strain + leg_strain(course, leg, steerings[k] - branch.steering),
          is_in_open: leg.tightest >= course.ample_clearance,
          steering: steerings[k],
          parent,
        })
      }
    }
  }
}

// Returns the whole plan of a branch that this tree grew.
pub fn Tree.plan(self, branch: Branch) -> Plan {
  var plan = Plan(), link = Link { parent: branch.parent, steering: branch.steering }
  for _ in 0..branch.legs {
    plan.push(link.steering)
    link = @links[link.parent]
  }

  plan.reverse()
  plan
}
