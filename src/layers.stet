// One leg of a pass along the band: the plans to extend, and the rules for which of their children
// are kept. `Layer.grow` applies those rules to every child, and the sieve gets the same result
// faster.
part specs/layers

import ./course { Course }
import ./farm { Obstacle }
import ./geometry { relative_to }
import ./motion { Frame, Pose, rounded }
import ./plans { Branch, Fork, Spread, Tally, Tree, are_within_lock }
import ./ranking { Ranking, Standing }
import ./rows { lane_count }
import ./vehicle { Steering }

// A plan may turn off the best one's heading by enough to leave the band in this many metres.
pub const drift_length = 4.0

// The most cells on each side of the guide, which the highest effort uses.
pub type Cells = Int where 1 <= it <= 9

// How far a plan is off the guide, in cells: the truck's axle, its heading, and the last body's
// axle.
type Cell = [i16; 3]

pub data Layer {
  branches: [Branch],
  jitters: [u16],  // for each branch's spread
  spread: Spread,
  guide: Pose,  // where the best plan is after this leg
  band: F32,
  cells: Cells,
  ranking: Ranking,     // a child has to beat the winner by this
  on_the_way: Ranking,  // and the others in its cell by this
} where jitters.size == branches.size, jitters.all(jitter => jitter < spread.width)

// Returns the three offsets that choose a cell, in cells.
pub inline fn Layer.offsets(self, truck: Frame, last: Frame, guide_last: Frame) -> (F32, F32, F32) {
  scale = F32(@cells) / @band
  (
    relative_to(@guide[0].heading, truck.axle - @guide[0].axle).y * scale,
    relative_to(@guide[0].heading, truck.heading).y * drift_length * scale,
    relative_to(guide_last.heading, last.axle - guide_last.axle).y * scale,
  )
}

// Returns none if the pose has left the band.
fn Layer.cell_of(self, course: Course, pose: Pose) -> Cell? {
  last = course.vehicle.bodies.size - 1
  (aside, drift, last_aside) = @offsets(pose[0], pose[last], @guide[last])
  [try slot(aside, @cells), try slot(drift, @cells), try slot(last_aside, @cells)]
}

fn slot(value: F32, cells: Cells) -> i16? { i16(try value.round_half_even().to_int(-cells, cells)) }

// Returns the best child in each cell, in the order that the cells were reached. Those that have
// stopped have cells of their own, or a plan that dodged the hose's reach could oust them. A child
// that finishes may become the winner.
pub fn Layer.grow(self, course: Course, edit winner: Branch, edit tree: Tree) -> List<Branch> {
  proved require @is_within_lock(course) and tree.is_for(course) and winner.is_within_lock(course)

  claim winner.is_no_worse(old winner)
  claim winner.is_within_lock(course) and are_within_lock(course, result)

  claim if tree.bounds_held() { @is_tallied(course, old tree.tally, tree.tally) }

  forks = List.filled_by(@branches.size, i => Fork {
    branch: @branches[i],
    steerings: @spread.steerings(@jitters[i]),
  })

  prove every obstacle: Obstacle {
    forks.sum(fork => fork.failures_on(course, obstacle))
      == @failures_on(course, 0, forks.size * lane_count, obstacle)
  } by {
    forks_fail_alike(course, self, forks, obstacle)
  }

  var children = List<List<Branch>>(), kept = Map<(Bool, Cell), Branch>()

  // A plan's score only falls as it goes on, so one that's behind now can never win.
  tree.grow(
    course,
    forks,
    edit children,
    child => if @ranking.prefers(child.standing, winner.standing) { child } else { none },
  )
  for batch in children {
    invariant every _, held in kept { held.is_within_lock(course) }

    for child in batch {
      if not @ranking.prefers(child.standing, winner.standing) { continue }
      if child.is_finished {
        winner = child
      } else if @cell_of(course, rounded(child.pose)) is some(cell) {
        edit holder = kept.get_or_insert((child.has_stopped, cell), child)
        if @on_the_way.prefers(child.standing, holder.standing) { holder = child }
      }
    }
  }

  kept.values()
}
