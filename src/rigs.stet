// Moves sixteen tankers at once, one in each lane, a step at a time.
//
// Every formula rounds just as motion's does, so the poses are the same to the last bit. A fused
// multiply-add stands in only where the product is a halving, which doesn't round.
import ./course { leg_steps }
import ./motion { Arc, Pose }
import ./rows { Frames, Lane, Poses, Row, Trail, blank_frames, lane_count, row_of }
import ./vehicle { Body, Vehicle, max_bodies }

// Each step of a trailer waits for a square root and a division. With this many rigs taking turns,
// the divider is never idle.
pub const batch_size = 4

// A trailer in the middle of a step. Its new heading is `aim` times `scale`.
type Tow { coupling_x: Row, coupling_y: Row, aim_x: Row, aim_y: Row, scale: Row }

type Arcs { ahead: Row, left: Row, cosine: Row, sine: Row }

// A tanker in each lane, with its wheels set for one leg.
pub type Rig {
  pub readonly poses: Poses = [blank_frames; max_bodies],

  // For each trailer, the sum of its heading's squared changes, from the first step on.
  pub readonly swerves: [Row; max_bodies] = [row_of(0.0); max_bodies],
  arcs: Arcs,
  tow: Tow,
}

pub fn Rig.new() -> Rig {
  zeros = row_of(0.0)
  Rig {
    arcs: Arcs { ahead: zeros, left: zeros, cosine: zeros, sine: zeros },
    tow: Tow { coupling_x: zeros, coupling_y: zeros, aim_x: zeros, aim_y: zeros, scale: zeros },
  }
}

pub inline fn Rig.place_all(edit self, pose: Pose) {
  for i in 0..max_bodies { @poses[i] = Frames.all(pose[i]) }
}

pub inline fn Rig.place(edit self, k: Lane, pose: Pose) {
  for i in 0..max_bodies { @poses[i].set(k, pose[i]) }
}

pub inline fn Rig.steer(edit self, k: Lane, arc: Arc) {
  @arcs.ahead[k] = arc.ahead
  @arcs.left[k] = arc.left
  @arcs.cosine[k] = arc.turn_cosine
  @arcs.sine[k] = arc.turn_sine
}

// The sine of the angle that the truck turns through in a step.
pub inline fn Rig.turn(self, k: Lane) -> F32 { @arcs.sine[k] }

inline fn Rig.move_truck(edit self) {
  edit now = @poses[0]
  for k in 0..lane_count {
    (hx, hy) = (now.heading_x[k], now.heading_y[k])
    now.x[k] += hx * @arcs.ahead[k] - hy * @arcs.left[k]
    now.y[k] += hy * @arcs.ahead[k] + hx * @arcs.left[k]
    turned_x = hx * @arcs.cosine[k] - hy * @arcs.sine[k]
    turned_y = hy * @arcs.cosine[k] + hx * @arcs.sine[k]
    correction = (turned_x * turned_x + turned_y * turned_y).mul_add(-0.5, 1.5)
    now.heading_x[k] = turned_x * correction
    now.heading_y[k] = turned_y * correction
  }
}

type Trailer = Int where 1 <= it < max_bodies

// The first half of a trailer's step, which ends with the slow operations.
inline fn Rig.pull(edit self, i: Trailer, wheelbase: F32, hitch_behind: F32) {
  for k in 0..lane_count {
    (tower, now) = (@poses[i - 1].lane(k), @poses[i].lane(k))
    coupling_x = tower.axle.x - tower.heading.x * hitch_behind
    coupling_y = tower.axle.y - tower.heading.y * hitch_behind
    (pull_x, pull_y) = (coupling_x - now.axle.x, coupling_y - now.axle.y)
    travel = pull_x * now.heading.x + pull_y * now.heading.y - wheelbase
    aim_x = (now.heading.x * travel).mul_add(-0.5, pull_x)
    aim_y = (now.heading.y * travel).mul_add(-0.5, pull_y)
    @tow.coupling_x[k] = coupling_x
    @tow.coupling_y[k] = coupling_y
    @tow.aim_x[k] = aim_x
    @tow.aim_y[k] = aim_y
    @tow.scale[k] = 1.0 / (aim_x * aim_x + aim_y * aim_y).sqrt()
  }
}

inline fn Rig.follow(edit self, i: Trailer, wheelbase: F32) {
  for k in 0..lane_count {
    (hx, hy) = (@tow.aim_x[k] * @tow.scale[k], @tow.aim_y[k] * @tow.scale[k])
    (turn_x, turn_y) = (hx - @poses[i].heading_x[k], hy - @poses[i].heading_y[k])
    @swerves[i][k] = turn_x.mul_add(turn_x, turn_y.mul_add(turn_y, @swerves[i][k]))
    @poses[i].x[k] = @tow.coupling_x[k] - hx * wheelbase
    @poses[i].y[k] = @tow.coupling_y[k] - hy * wheelbase
    @poses[i].heading_x[k] = hx
    @poses[i].heading_y[k] = hy
  }
}

// Calls `moved` with each rig's position once it has taken the step.
inline fn step(bodies: [Body], edit rigs: [Rig], moved: fn(Int, Rig)) {
  match bodies {
    [_, dolly, trailer] => {
      for edit rig in rigs {
        rig.move_truck()
        rig.pull(1, dolly.wheelbase, dolly.hitch_behind)
      }

      for edit rig in rigs {
        rig.follow(1, dolly.wheelbase)
        rig.pull(2, trailer.wheelbase, trailer.hitch_behind)
      }

      for i, edit rig in rigs {
        rig.follow(2, trailer.wheelbase)
        moved(i, rig)
      }
    }
    [_, trailer] => {
      for edit rig in rigs {
        rig.move_truck()
        rig.pull(1, trailer.wheelbase, trailer.hitch_behind)
      }

      for i, edit rig in rigs {
        rig.follow(1, trailer.wheelbase)
        moved(i, rig)
      }
    }
    else => for i, edit rig in rigs {
      rig.move_truck()
      moved(i, rig)
    }
  }
}

// Drives each rig for a whole leg, and keeps its poses after every step.
pub simd fn record_leg(vehicle: Vehicle, edit rigs: [Rig], edit trails: [Trail]) {
  count = vehicle.bodies.size
  for at in 0..leg_steps {
    step(vehicle.bodies, edit rigs, (i, rig) => {
      for body in 0..max_bodies {
        if body < count { trails[i][at][body] = rig.poses[body] }
      }
    })
  }
}

// Drives each rig for a whole leg, and keeps only its poses after the first step.
pub simd fn skim_leg(vehicle: Vehicle, edit rigs: [Rig], edit firsts: [Poses]) {
  step(vehicle.bodies, edit rigs, (i, rig) => { firsts[i] = rig.poses })
  for edit rig in rigs { rig.swerves = [row_of(0.0); max_bodies] }
  for _ in 1..leg_steps {
    step(vehicle.bodies, edit rigs, (_, _) => {})
  }
}
