// Moves sixteen tankers at once, one in each lane, a step at a time.
//
// Every formula rounds just as motion's does, so the poses are the same to the last bit.
import ./course { leg_steps }
import ./geometry { FinePoint }
import ./motion {
  Arc, FineFrame, FinePose, after_steps, after_substeps, creep, fine_after, rounded,
}
import ./rows {
  FineFrames, FinePoses, FineRow, Lane, Poses, Row, Trail, blank_frames, fine_pose_in, lane_count,
  row_of,
}
import ./vehicle { Body, Vehicle, max_bodies }

// Each step of a trailer waits for a square root and a division. With this many rigs taking turns,
// the divider is never idle.
pub const batch_size = 4

// A trailer in the middle of a step. Its new heading is `aim` times `scale`.
type Tow { coupling_x: FineRow, coupling_y: FineRow, aim_x: FineRow, aim_y: FineRow, scale: Row }

type Arcs { ahead: FineRow, left: FineRow, cosine: FineRow, sine: FineRow }

// A tanker in each lane, with its wheels set for one leg.
pub type Rig {
  pub readonly poses: FinePoses,

  // A skim leaves these: the rounded poses, and for each trailer, the sum of its rounded heading's
  // squared changes, from the first step on.
  pub readonly lasts: Poses = [blank_frames; max_bodies],
  pub readonly swerves: [Row; max_bodies] = [row_of(0.0); max_bodies],
  arcs: Arcs,
  tow: Tow,
}

pub fn Rig.new() -> Rig {
  zeros = [0.0; lane_count]
  Rig {
    poses: [FineFrames { x: zeros, y: zeros, heading_x: zeros, heading_y: zeros }; max_bodies],
    arcs: Arcs { ahead: zeros, left: zeros, cosine: zeros, sine: zeros },
    tow: Tow {
      coupling_x: zeros,
      coupling_y: zeros,
      aim_x: zeros,
      aim_y: zeros,
      scale: row_of(0.0),
    },
  }
}

pub inline fn Rig.place_all(edit self, pose: FinePose) {
  claim every k in 0..lane_count { identical(fine_pose_in(@poses, k), pose) }

  for i in 0..max_bodies { @poses[i] = FineFrames.all(pose[i]) }
}

pub inline fn Rig.place(edit self, k: Lane, pose: FinePose) {
  for i in 0..max_bodies { @poses[i].set(k, pose[i]) }
}

pub inline fn Rig.steer(edit self, k: Lane, arc: Arc) {
  @arcs.ahead[k] = arc.ahead
  @arcs.left[k] = arc.left
  @arcs.cosine[k] = arc.turn_cosine
  @arcs.sine[k] = arc.turn_sine
}

// The sine of the angle that the truck turns through in a substep.
pub inline fn Rig.turn(self, k: Lane) -> F32 { F32(@arcs.sine[k]) }

pub spec fn Rig.arc(self, k: Lane) -> Arc {
  Arc {
    ahead: @arcs.ahead[k],
    left: @arcs.left[k],
    turn_cosine: @arcs.cosine[k],
    turn_sine: @arcs.sine[k],
  }
}

// Each lane is where the plain version would be, this many steps after `start`.
pub spec fn Rig.is_after(self, vehicle: Vehicle, start: Rig, steps: Int) -> Bool {
  identical(@arcs, start.arcs) and every k in 0..lane_count {
    identical(
      fine_pose_in(@poses, k),
      fine_after(vehicle, fine_pose_in(start.poses, k), start.arc(k), steps),
    )
  }
}

spec fn Rig.has_crept(self, vehicle: Vehicle, start: Rig, substeps: Int) -> Bool {
  identical(@arcs, start.arcs) and every k in 0..lane_count {
    identical(
      fine_pose_in(@poses, k),
      after_substeps(vehicle, fine_pose_in(start.poses, k), start.arc(k), substeps),
    )
  }
}

// This many steps on, the plain version has each lane's bodies just where `poses` does.
pub spec fn Rig.leads_to(self, vehicle: Vehicle, steps: Int, poses: Poses) -> Bool {
  every k in 0..lane_count {
    every body in 0..vehicle.bodies.size {
      identical(
        poses[body].lane(k),
        after_steps(vehicle, fine_pose_in(@poses, k), @arc(k), steps)[body],
      )
    }
  }
}

inline fn Rig.move_truck(edit self) {
  claim every k in 0..lane_count {
    identical(@poses[0].lane(k), (old self).poses[0].lane(k).steered(@arc(k)))
  }

  claim identical(@poses[1], old @poses[1]) and identical(@poses[2], old @poses[2])

  edit now = @poses[0]
  for k in 0..lane_count {
    (hx, hy) = (now.heading_x[k], now.heading_y[k])
    now.x[k] += hx * @arcs.ahead[k] - hy * @arcs.left[k]
    now.y[k] += hy * @arcs.ahead[k] + hx * @arcs.left[k]
    turned_x = hx * @arcs.cosine[k] - hy * @arcs.sine[k]
    turned_y = hy * @arcs.cosine[k] + hx * @arcs.sine[k]
    correction = 1.5 - 0.5 * (turned_x * turned_x + turned_y * turned_y)
    now.heading_x[k] = turned_x * correction
    now.heading_y[k] = turned_y * correction
  }
}

type Trailer = Int where 1 <= it < max_bodies

// Where the trailer will be once its step is finished.
spec fn Tow.frame(self, k: Lane, wheelbase: F64) -> FineFrame {
  heading = FinePoint { x: @aim_x[k], y: @aim_y[k] } * F64(@scale[k])
  FineFrame {
    axle: FinePoint { x: @coupling_x[k], y: @coupling_y[k] } - heading * wheelbase,
    heading,
  }
}

// The first half of a trailer's step, which ends with the slow operations.
inline fn Rig.pull(edit self, i: Trailer, trailer: Body) {
  claim every k in 0..lane_count {
    identical(
      @tow.frame(k, trailer.wheelbase),
      @poses[i].lane(k).towed(trailer, @poses[i - 1].lane(k)),
    )
  }

  Body { wheelbase, hitch_behind, .. } = trailer
  for k in 0..lane_count {
    (tower, now) = (@poses[i - 1].lane(k), @poses[i].lane(k))
    coupling_x = tower.axle.x - tower.heading.x * hitch_behind
    coupling_y = tower.axle.y - tower.heading.y * hitch_behind
    (pull_x, pull_y) = (coupling_x - now.axle.x, coupling_y - now.axle.y)
    travel = pull_x * now.heading.x + pull_y * now.heading.y - wheelbase
    aim_x = pull_x - now.heading.x * (0.5 * travel)
    aim_y = pull_y - now.heading.y * (0.5 * travel)
    @tow.coupling_x[k] = coupling_x
    @tow.coupling_y[k] = coupling_y
    @tow.aim_x[k] = aim_x
    @tow.aim_y[k] = aim_y
    @tow.scale[k] = (1.0 / F32(aim_x * aim_x + aim_y * aim_y)).sqrt()
  }
}

inline fn Rig.follow(edit self, i: Trailer, wheelbase: F64) {
  claim every k in 0..lane_count { identical(@poses[i].lane(k), @tow.frame(k, wheelbase)) }
  claim every other in 0..max_bodies { other == i or identical(@poses[other], (old @poses)[other]) }

  for k in 0..lane_count {
    (hx, hy) = (@tow.aim_x[k] * F64(@tow.scale[k]), @tow.aim_y[k] * F64(@tow.scale[k]))
    @poses[i].x[k] = @tow.coupling_x[k] - hx * wheelbase
    @poses[i].y[k] = @tow.coupling_y[k] - hy * wheelbase
    @poses[i].heading_x[k] = hx
    @poses[i].heading_y[k] = hy
  }
}

// The bodies before body `i` have taken their substep, and the others haven't.
spec fn has_moved(vehicle: Vehicle, before: Rig, now: Rig, i: Int) -> Bool {
  identical(now.arcs, before.arcs) and every k in 0..lane_count {
    every body in 0..max_bodies {
      identical(
        now.poses[body].lane(k),
        if body < i {
          creep(vehicle, fine_pose_in(before.poses, k), before.arc(k))[body]
        } else {
          before.poses[body].lane(k)
        },
      )
    }
  }
}

spec fn is_pulling(vehicle: Vehicle, before: Rig, now: Rig, i: Trailer) -> Bool {
  i < vehicle.bodies.size and has_moved(vehicle, before, now, i) and every k in 0..lane_count {
    identical(
      now.tow.frame(k, vehicle.bodies[i].wheelbase),
      creep(vehicle, fine_pose_in(before.poses, k), before.arc(k))[i],
    )
  }
}

inline fn substep(vehicle: Vehicle, edit rigs: [Rig]) {
  claim every i, before in old rigs { has_moved(vehicle, before, rigs[i], max_bodies) }

  match vehicle.bodies {
    [_, dolly, trailer] => {
      for edit rig in rigs {
        rig.move_truck()
        rig.pull(1, dolly)
      }

      prove every i, before in old rigs { is_pulling(vehicle, before, rigs[i], 1) }
      for edit rig in rigs {
        rig.follow(1, dolly.wheelbase)
        rig.pull(2, trailer)
      }

      prove every i, before in old rigs { is_pulling(vehicle, before, rigs[i], 2) }
      for edit rig in rigs { rig.follow(2, trailer.wheelbase) }
    }
    [_, trailer] => {
      for edit rig in rigs {
        rig.move_truck()
        rig.pull(1, trailer)
      }

      prove every i, before in old rigs { is_pulling(vehicle, before, rigs[i], 1) }
      for edit rig in rigs { rig.follow(1, trailer.wheelbase) }
    }
    else => for edit rig in rigs { rig.move_truck() }
  }
}

inline fn step(vehicle: Vehicle, edit rigs: [Rig]) {
  claim every i, before in old rigs { rigs[i].has_crept(vehicle, before, vehicle.substeps) }

  for done in 0..vehicle.substeps {
    invariant every i, before in old rigs { rigs[i].has_crept(vehicle, before, done) }

    substep(vehicle, edit rigs)
  }
}

inline fn round_into(edit poses: Poses, vehicle: Vehicle, fine: FinePoses) {
  claim every k in 0..lane_count {
    every body in 0..vehicle.bodies.size {
      identical(poses[body].lane(k), rounded(fine_pose_in(fine, k))[body])
    }
  }

  for body in 0..max_bodies {
    if body < vehicle.bodies.size { poses[body] = fine[body].rounded() }
  }
}

// Drives each rig for a whole leg, and keeps its poses after every step.
pub simd fn record_leg(vehicle: Vehicle, edit rigs: [Rig], edit trails: [Trail]) {
  require rigs.size <= trails.size

  claim every i, start in old rigs {
    every at in 0..leg_steps { start.leads_to(vehicle, at + 1, trails[i][at]) }
  }

  claim every i, start in old rigs { rigs[i].is_after(vehicle, start, leg_steps) }

  for at in 0..leg_steps {
    invariant every i, start in old rigs {
      every done in 0..at { start.leads_to(vehicle, done + 1, trails[i][done]) }
    }

    step(vehicle, edit rigs)
    prove every i, start in old rigs { rigs[i].is_after(vehicle, start, at + 1) }
    for i, rig in rigs {
      invariant every j, start in old rigs {
        every done in 0..(if j < i { at + 1 } else { at }) {
          start.leads_to(vehicle, done + 1, trails[j][done])
        }
      }

      round_into(edit trails[i][at], vehicle, rig.poses)
    }
  }
}

inline fn Rig.add_swerves(edit self, vehicle: Vehicle) {
  for i in 1..vehicle.bodies.size {
    for k in 0..lane_count {
      (hx, hy) = (F32(@poses[i].heading_x[k]), F32(@poses[i].heading_y[k]))
      (turn_x, turn_y) = (hx - @lasts[i].heading_x[k], hy - @lasts[i].heading_y[k])
      @swerves[i][k] = turn_x.mul_add(turn_x, turn_y.mul_add(turn_y, @swerves[i][k]))
      @lasts[i].heading_x[k] = hx
      @lasts[i].heading_y[k] = hy
    }
  }
}

// Drives each rig for a whole leg, and keeps only its poses after the first step and the last.
pub simd fn skim_leg(vehicle: Vehicle, edit rigs: [Rig], edit firsts: [Poses]) {
  require rigs.size <= firsts.size

  claim every i, start in old rigs {
    start.leads_to(vehicle, 1, firsts[i]) and start.leads_to(vehicle, leg_steps, rigs[i].lasts)
  }

  step(vehicle, edit rigs)
  for i, edit rig in rigs {
    round_into(edit rig.lasts, vehicle, rig.poses)
    firsts[i] = rig.lasts
    rig.swerves = [row_of(0.0); max_bodies]
  }

  for at in 1..leg_steps {
    invariant every i, start in old rigs { rigs[i].is_after(vehicle, start, at) }

    step(vehicle, edit rigs)
    for edit rig in rigs { rig.add_swerves(vehicle) }
  }

  for edit rig in rigs { round_into(edit rig.lasts, vehicle, rig.poses) }
}
