// A tanker on a farm, and what can come of driving it for one leg of a steering plan.
import ./blocks { Blocks }
import ./farm { Farm, Obstacle }
import ./geometry { clearance, point }
import ./hose {
  Building, are_buildings_in, blocker, buildings_in, misses_every_wall,
  unblocked_hose_misses_every_wall,
}
import ./motion {
  Arc, FinePose, Pose, hose_is_long_enough, hose_outlet, lined_up, outline, step_length,
}
import ./nearby { Index }
import ./statements { Mistake }
import ./vehicle { Steering, Vehicle }

// A steering plan holds the wheels at one angle for each leg, which is 2 m long.
pub const leg_steps = 40

pub type Course {
  pub readonly vehicle: Vehicle,
  pub readonly farm: Farm,
  pub readonly index: Index,
  pub readonly blocks: Blocks,
  pub readonly buildings: List<Building>,
  pub readonly start: FinePose,

  // A leg reports any larger clearance as this one, so obstacles further off can be skipped.
  pub readonly ample_clearance: F32,

  // How far a body may run into an obstacle while we look for where to widen. It's under half of
  // any body's width or length, since at that depth a body could slip through to the far side of a
  // fence.
  pub readonly deepest_overlap: F32,
  arcs: List<Arc>,  // from full right lock to full left
}
  claim @ample_clearance > 0.0
  claim is_permutation(@blocks.barriers, @farm.barriers)
  claim are_buildings_in(@buildings, @farm.shapes)
  claim @arcs.size == 2 * @vehicle.lock + 1
  claim every i, arc in @arcs { identical(arc, Arc.of(@vehicle, i - @vehicle.lock)) }

// The first time that a body touches an obstacle. If several are touched in one step, it's the one
// that was named first in the drawing. Steps count from 1.
pub data Strike { step: Int, obstacle: Obstacle }

// How a leg ends, and where. Only one that drives on needs a fine pose. The vector code couldn't
// give one for the others, since it keeps just the rounded poses from part way through a leg.
pub type Ending = drives_on(FinePose) | finished(Pose) | jackknifed(Pose)

// Where a leg begins, and whether the hose has reached by then.
pub data Outset { pose: FinePose, has_stopped: Bool = false }

// A leg goes on through a strike, so that we can learn how much room was missing. It ends early
// when the visit is finished or a trailer jackknifes. With an exit, the stop may come part way
// through it.
pub data Leg { ending: Ending, has_stopped: Bool, tightest: F32, strike: Strike? }

// Fails unless the whole tanker starts on the track, and clear of everything.
pub fn Course.new(take vehicle: Vehicle, take farm: Farm, ample_clearance: F32) -> Course {
  require ample_clearance > 0.0

  start = lined_up(vehicle, point(0.0, 0.0), farm.start_heading)
  for i, body in vehicle.bodies {
    rectangle = outline(body, start[i].rounded())
    if farm.barriers.first_where(b => clearance(rectangle, b.segment) <= 0.0) is some(barrier) {
      fail Mistake {
        message: "at the start, the {body.name} touches {farm.names[barrier.obstacle]}",
      }
    }

    if not farm.is_on_track(rectangle.centre) {
      fail Mistake { message: "at the start, the {body.name} is off the track" }
    }
  }

  arcs = List.filled_by(2 * vehicle.lock + 1, i => Arc.of(vehicle, i - vehicle.lock))
  Course {
    deepest_overlap: deepest_overlap(vehicle),
    vehicle,
    index: Index.new(farm.barriers),
    blocks: Blocks.new(farm.barriers),
    buildings: buildings_in(farm.shapes),
    farm,
    start,
    ample_clearance,
    arcs,
  }
}

pub fn Course.with_ample_clearance(self, ample_clearance: F32) -> Course {
  require ample_clearance > 0.0

  Course { ..self, ample_clearance }
}

// With an exit, a visit goes on from the stop until it's out. With none, it ends at the stop.
pub fn Course.needs_way_out(self) -> Bool { not @farm.exits.is_empty() }

pub fn Course.without_exits(self) -> Course { Course { ..self, farm: Farm { ..@farm, exits: [] } } }

pub fn Course.arc(self, steering: Steering) -> Arc {
  // Every leg that's driven gets its arc here, so no plan that's even tried is past the lock.
  proved require @vehicle.can_steer(steering)

  claim identical(result, Arc.of(@vehicle, steering))

  @arcs[steering + @vehicle.lock]
}

pub fn Course.hose_blocker(self, pose: Pose) -> Obstacle? {
  blocker(@buildings, hose_outlet(@vehicle, pose), @farm.collection_point)
}

// Says whether the tanker can stop here: the hose is long enough, and no building is in its way.
pub fn Course.hose_reaches(self, pose: Pose) -> Bool {
  spec outlet = hose_outlet(@vehicle, pose)
  claim if result {
    misses_every_wall(@farm.shapes, outlet, @farm.collection_point)
  } by {
    unblocked_hose_misses_every_wall(@buildings, @farm.shapes, outlet, @farm.collection_point)
  }

  // Nothing but a building stops a hose that's long enough.
  spec is_long_enough = hose_is_long_enough(@vehicle, pose, @farm.collection_point)
  claim if result { is_long_enough }
  claim if is_long_enough and not result {
    any shape in @farm.shapes { shape.kind is :building }
  }

  hose_is_long_enough(@vehicle, pose, @farm.collection_point) and @hose_blocker(pose) is none
}

// Returns the position of the first-named exit that the whole tanker is inside.
pub fn Course.exit_around(self, pose: Pose) -> Size? {
  claim if result is some(first) {
    first < @farm.exits.size and @farm.exits[first].holds(@vehicle, pose)
  }

  claim every i, exit in @farm.exits {
    if exit.holds(@vehicle, pose) { result is some(first) and first <= i }
  }

  @farm.exits.find_where(exit => exit.holds(@vehicle, pose))
}

// Says whether a path ends here, once it has stopped.
pub fn Course.can_end_at(self, pose: Pose) -> Bool {
  not @needs_way_out() or @exit_around(pose) is not none
}

// A quick look, which is false only if the path can't end within a leg of this pose.
pub fn Course.could_end_near(self, pose: Pose) -> Bool {
  // The truck's rear corners have to be inside, and they stay this close to its axle. The spare
  // step is for rounding.
  truck = @vehicle.bodies[0]
  to_corner = point(truck.half_length - truck.centre_ahead, truck.half_width).length()
  reach = (leg_steps + 1) * step_length + to_corner
  not @needs_way_out() or @farm.exits.any(exit => exit.is_within(reach, pose[0].axle))
}

fn deepest_overlap(vehicle: Vehicle) -> F32 {
  var to_middle = F32.infinity()
  for body in vehicle.bodies {
    to_middle = min(to_middle, min(body.half_width, body.half_length))
  }

  0.8 * to_middle
}
