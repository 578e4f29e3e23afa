// Moves sixteen tankers at once, one in each lane, a step at a time.
//
// Every formula rounds just as motion's does, so the poses are the same to the last bit.
import ./course { leg_steps }
import ./motion {
  Arc, FineFrame, FinePose, after_steps, after_substeps, creep, fine_after, rounded,
}
import ./rows {
  FineFrames, FinePoses, FineRow, Lane, Poses, Row, Trail, blank_frames, fine_pose_in, lane_count,
  row_of,
}
import ./vehicle { Body, Vehicle, max_bodies }

// Each step of a trailer waits for a square root and a division. With this many rigs taking turns,
// the processor has other work meanwhile.
pub const batch_size = 4

type Arcs { ahead: FineRow, left: FineRow, cosine: FineRow, sine: FineRow }

// A tanker in each lane, with its wheels set for one leg.
pub type Rig {
  pub readonly poses: FinePoses,

  // A skim leaves these: the rounded poses, and for each trailer, the sum of its rounded heading's
  // squared changes, from the first step on.
  pub readonly lasts: Poses = [blank_frames; max_bodies],
  pub readonly swerves: [Row; max_bodies] = [row_of(0.0); max_bodies],
  arcs: Arcs,
}

pub fn Rig.new() -> Rig {
  zeros = [0.0; lane_count]
  Rig {
    poses: [FineFrames { x: zeros, y: zeros, heading_x: zeros, heading_y: zeros }; max_bodies],
    arcs: Arcs { ahead: zeros, left: zeros, cosine: zeros, sine: zeros },
  }
}

pub inline fn Rig.place_all(edit self, pose: FinePose) {
  claim every k in 0..lane_count { identical(fine_pose_in(@poses, k), pose) }

  for i in 0..max_bodies { @poses[i] = FineFrames.all(pose[i]) }
}

pub inline fn Rig.place(edit self, k: Lane, pose: FinePose) {
  for i in 0..max_bodies { @poses[i].set(k, pose[i]) }
}

pub inline fn Rig.steer(edit self, k: Lane, arc: Arc) {
  @arcs.ahead[k] = arc.ahead
  @arcs.left[k] = arc.left
  @arcs.cosine[k] = arc.turn_cosine
  @arcs.sine[k] = arc.turn_sine
}

// The sine of the angle that the truck turns through in a substep.
pub inline fn Rig.turn(self, k: Lane) -> F32 { F32(@arcs.sine[k]) }

pub spec fn Rig.arc(self, k: Lane) -> Arc {
  Arc {
    ahead: @arcs.ahead[k],
    left: @arcs.left[k],
    turn_cosine: @arcs.cosine[k],
    turn_sine: @arcs.sine[k],
  }
}

// Each lane is where the plain version would be, this many steps after `start`.
pub spec fn Rig.is_after(self, vehicle: Vehicle, start: Rig, steps: Int) -> Bool {
  identical(@arcs, start.arcs) and every k in 0..lane_count {
    identical(
      fine_pose_in(@poses, k),
      fine_after(vehicle, fine_pose_in(start.poses, k), start.arc(k), steps),
    )
  }
}

spec fn Rig.has_crept(self, vehicle: Vehicle, start: Rig, substeps: Int) -> Bool {
  identical(@arcs, start.arcs) and every k in 0..lane_count {
    identical(
      fine_pose_in(@poses, k),
      after_substeps(vehicle, fine_pose_in(start.poses, k), start.arc(k), substeps),
    )
  }
}

// This many steps on, the plain version has each lane's bodies just where `poses` does.
pub spec fn Rig.leads_to(self, vehicle: Vehicle, steps: Int, poses: Poses) -> Bool {
  every k in 0..lane_count {
    every body in 0..vehicle.bodies.size {
      identical(
        poses[body].lane(k),
        after_steps(vehicle, fine_pose_in(@poses, k), @arc(k), steps)[body],
      )
    }
  }
}

inline fn Rig.move_truck(edit self) {
  claim every k in 0..lane_count {
    identical(@poses[0].lane(k), (old self).poses[0].lane(k).steered(@arc(k)))
  }

  claim identical(@poses[1], old @poses[1]) and identical(@poses[2], old @poses[2])

  edit now = @poses[0]
  for k in 0..lane_count {
    (hx, hy) = (now.heading_x[k], now.heading_y[k])
    now.x[k] = (-hy).mul_add(@arcs.left[k], hx.mul_add(@arcs.ahead[k], now.x[k]))
    now.y[k] = hx.mul_add(@arcs.left[k], hy.mul_add(@arcs.ahead[k], now.y[k]))
    turned_x = (-hy).mul_add(@arcs.sine[k], hx * @arcs.cosine[k])
    turned_y = hx.mul_add(@arcs.sine[k], hy * @arcs.cosine[k])
    correction = turned_x.mul_add(turned_x, turned_y * turned_y).mul_add(-0.5, 1.5)
    now.heading_x[k] = turned_x * correction
    now.heading_y[k] = turned_y * correction
  }
}

type Trailer = Int where 1 <= it < max_bodies

inline fn Rig.tow(edit self, i: Trailer, trailer: Body) {
  claim every k in 0..lane_count {
    identical(@poses[i].lane(k), (old self).poses[i].lane(k).towed(trailer, @poses[i - 1].lane(k)))
  }

  claim every other in 0..max_bodies { other == i or identical(@poses[other], (old @poses)[other]) }

  Body { wheelbase, hitch_behind, .. } = trailer
  for k in 0..lane_count {
    (tower, now) = (@poses[i - 1].lane(k), @poses[i].lane(k))
    coupling_x = tower.heading.x.mul_add(-hitch_behind, tower.axle.x)
    coupling_y = tower.heading.y.mul_add(-hitch_behind, tower.axle.y)
    (pull_x, pull_y) = (coupling_x - now.axle.x, coupling_y - now.axle.y)
    half_travel =
      pull_x.mul_add(now.heading.x, pull_y * now.heading.y).mul_add(0.5, -0.5 * wheelbase)
    aim_x = now.heading.x.mul_add(-half_travel, pull_x)
    aim_y = now.heading.y.mul_add(-half_travel, pull_y)
    scale = F64((1.0 / F32(aim_x.mul_add(aim_x, aim_y * aim_y))).sqrt())
    (hx, hy) = (aim_x * scale, aim_y * scale)
    @poses[i].x[k] = hx.mul_add(-wheelbase, coupling_x)
    @poses[i].y[k] = hy.mul_add(-wheelbase, coupling_y)
    @poses[i].heading_x[k] = hx
    @poses[i].heading_y[k] = hy
  }
}

// The bodies before body `i` have taken their substep, and the others haven't.
spec fn has_moved(vehicle: Vehicle, before: Rig, now: Rig, i: Int) -> Bool {
  identical(now.arcs, before.arcs) and every k in 0..lane_count {
    every body in 0..max_bodies {
      identical(
        now.poses[body].lane(k),
        if body < i {
          creep(vehicle, fine_pose_in(before.poses, k), before.arc(k))[body]
        } else {
          before.poses[body].lane(k)
        },
      )
    }
  }
}

inline fn substep(vehicle: Vehicle, edit rigs: [Rig]) {
  claim every i, before in old rigs { has_moved(vehicle, before, rigs[i], max_bodies) }

  for edit rig in rigs { rig.move_truck() }
  prove every i, before in old rigs { has_moved(vehicle, before, rigs[i], 1) }
  if vehicle.bodies.size < 2 { return }
  for edit rig in rigs { rig.tow(1, vehicle.bodies[1]) }
  prove every i, before in old rigs { has_moved(vehicle, before, rigs[i], 2) }
  if vehicle.bodies.size < 3 { return }
  for edit rig in rigs { rig.tow(2, vehicle.bodies[2]) }
}

inline fn step(vehicle: Vehicle, edit rigs: [Rig]) {
  claim every i, before in old rigs { rigs[i].has_crept(vehicle, before, vehicle.substeps) }

  for done in 0..vehicle.substeps {
    invariant every i, before in old rigs { rigs[i].has_crept(vehicle, before, done) }

    substep(vehicle, edit rigs)
  }
}

inline fn round_into(edit poses: Poses, vehicle: Vehicle, fine: FinePoses) {
  claim every k in 0..lane_count {
    every body in 0..vehicle.bodies.size {
      identical(poses[body].lane(k), rounded(fine_pose_in(fine, k))[body])
    }
  }

  for body in 0..max_bodies {
    if body < vehicle.bodies.size { poses[body] = fine[body].rounded() }
  }
}

// Drives each rig for a whole leg, and keeps its poses after every step.
pub simd fn record_leg(vehicle: Vehicle, edit rigs: [Rig], edit trails: [Trail]) {
  require rigs.size <= trails.size

  claim every i, start in old rigs {
    every at in 0..leg_steps { start.leads_to(vehicle, at + 1, trails[i][at]) }
  }

  claim every i, start in old rigs { rigs[i].is_after(vehicle, start, leg_steps) }

  for at in 0..leg_steps {
    step(vehicle, edit rigs)
    prove every i, start in old rigs { rigs[i].is_after(vehicle, start, at + 1) }
    for i, rig in rigs {
      invariant every j, start in old rigs {
        every done in 0..(if j < i { at + 1 } else { at }) {
          start.leads_to(vehicle, done + 1, trails[j][done])
        }
      }

      round_into(edit trails[i][at], vehicle, rig.poses)
    }
  }
}

inline fn Rig.add_swerves(edit self, vehicle: Vehicle) {
  for i in 1..vehicle.bodies.size {
    for k in 0..lane_count {
      (hx, hy) = (F32(@poses[i].heading_x[k]), F32(@poses[i].heading_y[k]))
      (turn_x, turn_y) = (hx - @lasts[i].heading_x[k], hy - @lasts[i].heading_y[k])
      @swerves[i][k] = turn_x.mul_add(turn_x, turn_y.mul_add(turn_y, @swerves[i][k]))
      @lasts[i].heading_x[k] = hx
      @lasts[i].heading_y[k] = hy
    }
  }
}

// Drives each rig for a whole leg, and keeps only its poses after the first step and the last.
pub simd fn skim_leg(vehicle: Vehicle, edit rigs: [Rig], edit firsts: [Poses]) {
  require rigs.size <= firsts.size

  claim every i, start in old rigs {
    start.leads_to(vehicle, 1, firsts[i]) and start.leads_to(vehicle, leg_steps, rigs[i].lasts)
  }

  step(vehicle, edit rigs)
  for i, edit rig in rigs {
    round_into(edit rig.lasts, vehicle, rig.poses)
    firsts[i] = rig.lasts
    rig.swerves = [row_of(0.0); max_bodies]
  }

  for at in 1..leg_steps {
    invariant every i, start in old rigs { rigs[i].is_after(vehicle, start, at) }

    step(vehicle, edit rigs)
    for edit rig in rigs { rig.add_swerves(vehicle) }
  }

  for edit rig in rigs { round_into(edit rig.lasts, vehicle, rig.poses) }
}
