// How the linked bodies move. At a crawl no wheel slips sideways, so speed and weight play no part.
part specs/motion, proofs/rounding

import ./geometry {
  FinePoint, Point, Rectangle, is_unit, length_of, nudging_changes_little, offset,
}
import ./vehicle { Body, Hose, Steering, Vehicle, max_bodies }

// How far the truck's rear axle moves in a step, in metres.
pub const step_length = 0.05

// Where one body is: the middle of its rear axle, and a unit vector along it.
pub data Frame { axle: Point, heading: Point }

// Where every body is. The frames past the vehicle's last body mean nothing, and never change.
pub type Pose = [Frame; max_bodies]

// Each step goes on from a fine pose. What's measured is that pose rounded, which is never driven
// on, so its error doesn't grow with the path's length.
pub data FineFrame { axle: FinePoint, heading: FinePoint }
pub type FinePose = [FineFrame; max_bodies]

pub fn FineFrame.rounded(self) -> Frame {
  claim if @is_in_range() { result.is_in_range() and is_rounding_of(self, result) }

  Frame { axle: @axle.to_f32(), heading: @heading.to_f32() }
}

pub fn rounded(pose: FinePose) -> Pose { [pose[0].rounded(), pose[1].rounded(), pose[2].rounded()] }

// It only changes the type, and doesn't bring back what was rounded off.
pub fn Frame.to_fine(self) -> FineFrame {
  FineFrame { axle: @axle.to_f64(), heading: @heading.to_f64() }
}

pub fn to_fine(pose: Pose) -> FinePose { [pose[0].to_fine(), pose[1].to_fine(), pose[2].to_fine()] }

// One substep of the truck along a circle, as seen from its own frame.
pub data Arc { ahead: F64, left: F64, turn_cosine: F64, turn_sine: F64 }

pub fn Arc.of(vehicle: Vehicle, steering: Steering) -> Arc {
  length = step_length / F64(vehicle.substeps)
  if steering == 0 {
    return Arc { ahead: length, left: 0.0, turn_cosine: 1.0, turn_sine: 0.0 }
  }

  radius = vehicle.bodies[0].wheelbase / (F64(steering) / 10.0).to_radians().tan()
  turn = length / radius
  Arc {
    ahead: radius * turn.sin(),
    left: radius * (1.0 - turn.cos()),
    turn_cosine: turn.cos(),
    turn_sine: turn.sin(),
  }
}

// Returns the pose with the bodies in line, and the middle of the truck's front at `bumper`.
pub fn lined_up(vehicle: Vehicle, bumper: Point, direction: Point) -> FinePose {
  (truck, heading) = (vehicle.bodies[0], direction.to_f64())
  axle = bumper.to_f64() - heading * F64(truck.centre_ahead + truck.half_length)
  var pose = [FineFrame { axle, heading }; max_bodies]
  for i in 1..vehicle.bodies.size {
    trailer = vehicle.bodies[i]
    pose[i].axle = pose[i - 1].axle - heading * (trailer.hitch_behind + trailer.wheelbase)
  }

  pose
}

inline fn plus(origin: FinePoint, vector: FinePoint, times: F64) -> FinePoint {
  FinePoint { x: vector.x.mul_add(times, origin.x), y: vector.y.mul_add(times, origin.y) }
}

inline fn dot(a: FinePoint, b: FinePoint) -> F64 { a.x.mul_add(b.x, a.y * b.y) }

pub fn FineFrame.steered(self, arc: Arc) -> FineFrame {
  claim if @is_in_range() and arc.is_step() { is_steered(self, arc, result) }

  left = @heading.perpendicular()
  turned = plus(@heading * arc.turn_cosine, left, arc.turn_sine)

  // One Newton step keeps the heading's length at 1, which rounding would let drift.
  correction = dot(turned, turned).mul_add(-0.5, 1.5)
  proof if @is_in_range() and arc.is_step() {
    (hx, hy, c, s) = (@heading.x, @heading.y, arc.turn_cosine, arc.turn_sine)
    turn_keeps_a_unit(@heading, c, s)
    correction_restores_a_unit(turned)
    correction_keeps_the_direction(turned, correction, hx * c - hy * s, hy * c + hx * s)
  }

  FineFrame {
    axle: plus(plus(@axle, @heading, arc.ahead), left, arc.left),
    heading: turned * correction,
  }
}

// Follows the towing body to its new frame. The axle moves along the mean of the old and new
// headings. Just pointing it at the coupling would misplace it by centimetres in a tight turn.
pub fn FineFrame.towed(self, trailer: Body, tower: FineFrame) -> FineFrame {
  // The trailer stays on its hitch, and its heading stays a unit vector.
  claim if @can_follow(trailer, tower) {
    is_hitched(result, trailer, tower, 1e-9) and is_fine_unit(result.heading, 5e-7)
  }

  coupling = plus(tower.axle, tower.heading, -trailer.hitch_behind)
  pull = coupling - @axle
  half_travel = dot(pull, @heading).mul_add(0.5, -0.5 * trailer.wheelbase)
  aim = plus(pull, @heading, -half_travel)

  // An F32's square root and division are much quicker, and can't change the direction.
  heading = aim * F64((1.0 / F32(dot(aim, aim))).sqrt())
  proof if @can_follow(trailer, tower) {
    (wheelbase, hitch) = (trailer.wheelbase, trailer.hitch_behind)
    aim_is_long(@heading, pull, wheelbase)
    scaling_makes_a_unit(aim)
    axle_is_on_the_hitch(heading.x, wheelbase, tower.axle.x, tower.heading.x, hitch)
    axle_is_on_the_hitch(heading.y, wheelbase, tower.axle.y, tower.heading.y, hitch)
  }

  FineFrame { axle: plus(coupling, heading, -trailer.wheelbase), heading }
}

// Returns the pose one substep later.
pub fn creep(vehicle: Vehicle, pose: FinePose, arc: Arc) -> FinePose {
  claim identical(result[0], pose[0].steered(arc))
  claim every i in 1..max_bodies {
    identical(
      result[i],
      if i < vehicle.bodies.size {
        pose[i].towed(vehicle.bodies[i], result[i - 1])
      } else {
        pose[i]
      },
    )
  }

  var next = pose
  next[0] = pose[0].steered(arc)
  for i in 1..vehicle.bodies.size { next[i] = pose[i].towed(vehicle.bodies[i], next[i - 1]) }
  next
}

// Returns the pose one step later.
pub fn advance(vehicle: Vehicle, pose: FinePose, arc: Arc) -> FinePose {
  claim identical(result, after_substeps(vehicle, pose, arc, vehicle.substeps))

  var next = pose
  for done in 0..vehicle.substeps {
    invariant identical(next, after_substeps(vehicle, pose, arc, done))

    next = creep(vehicle, next, arc)
  }

  next
}

pub fn outline(body: Body, frame: Frame) -> Rectangle {
  // What's measured is the whole body, within 0.2 mm of where its axle puts it.
  claim identical(result.half_length, body.half_length)
    and identical(result.half_width, body.half_width)
    and identical(result.heading, frame.heading)
  claim if frame.is_in_range() and body.centre_ahead.abs() <= 20.0 {
    (F64(result.centre.x) - frame.east(body.centre_ahead, 0.0)).abs() <= 2e-4
      and (F64(result.centre.y) - frame.north(body.centre_ahead, 0.0)).abs() <= 2e-4
  }

  Rectangle {
    centre: frame.axle + frame.heading * body.centre_ahead,
    heading: frame.heading,
    half_length: body.half_length,
    half_width: body.half_width,
  }
}

// Says whether a trailer has folded past its limit, where it would hit the body that tows it.
pub fn is_jackknifed(vehicle: Vehicle, pose: Pose) -> Bool {
  claim result == any i in 1..vehicle.bodies.size {
    pose[i - 1].heading.dot(pose[i].heading) < vehicle.bodies[i].fold_cosine
  }

  // Rounding moves no fold's cosine by a millionth.
  claim every i in 1..vehicle.bodies.size {
    if folds_are_in_range(vehicle, pose) and not result {
      fold_of(pose[i - 1], pose[i]) >= F64(vehicle.bodies[i].fold_cosine) - 1e-6
    }
  } by {
    if folds_are_in_range(vehicle, pose) {
      fold_rounds_little(pose[i - 1], pose[i], vehicle.bodies[i].fold_cosine)
    }
  }

  for i in 1..vehicle.bodies.size {
    (tower, towed) = (pose[i - 1].heading, pose[i].heading)
    if tower.x * towed.x + tower.y * towed.y < vehicle.bodies[i].fold_cosine { return true }
  }

  false
}

pub fn hose_outlet(vehicle: Vehicle, pose: Pose) -> Point {
  frame = pose[vehicle.hose.body]
  offset(frame.axle, frame.heading, vehicle.hose.ahead, vehicle.hose.left)
}

pub fn hose_is_long_enough(vehicle: Vehicle, pose: Pose, target: Point) -> Bool {
  // It says whether the outlet is within the hose's length, unless that's a matter of 2 mm.
  spec hose = vehicle.hose
  claim if hose_is_in_range(hose, pose[hose.body], target) {
    span = hose_span(hose, pose[hose.body], target)
    if result { span <= F64(hose.length) + 0.002 } else { span >= F64(hose.length) - 0.002 }
  } by {
    reach_is_the_span(hose, pose[hose.body], target)
  }

  gap = hose_outlet(vehicle, pose) - target
  gap.x * gap.x + gap.y * gap.y <= vehicle.hose.length * vehicle.hose.length
}
