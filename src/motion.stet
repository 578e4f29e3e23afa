// How the linked bodies move. At a crawl no wheel slips sideways, so speed and weight play no part.
part specs/motion, proofs/rounding

import ./geometry { Point, Rectangle, along, is_unit, length_of, nudging_changes_little, offset }
import ./vehicle { Body, Hose, Steering, Vehicle, max_bodies }

// How far the truck's rear axle moves in a step, in metres.
pub const step_length = 0.05

// Where one body is: the middle of its rear axle, and a unit vector along it.
pub data Frame { axle: Point, heading: Point }

// Where every body is. The frames past the vehicle's last body mean nothing, and never change.
pub type Pose = [Frame; max_bodies]

// One step of the truck along a circle, as seen from its own frame.
pub data Arc { ahead: F32, left: F32, turn_cosine: F32, turn_sine: F32 }

pub fn Arc.of(truck: Body, steering: Steering) -> Arc {
  if steering == 0 {
    return Arc { ahead: step_length, left: 0.0, turn_cosine: 1.0, turn_sine: 0.0 }
  }

  radius = F64(truck.wheelbase) / (F64(steering) / 10.0).to_radians().tan()
  turn = step_length / radius
  Arc {
    ahead: F32(radius * turn.sin()),
    left: F32(radius * (1.0 - turn.cos())),
    turn_cosine: F32(turn.cos()),
    turn_sine: F32(turn.sin()),
  }
}

// Returns the pose with the bodies in line, and the middle of the truck's front at `bumper`.
pub fn lined_up(vehicle: Vehicle, bumper: Point, heading: Point) -> Pose {
  truck = vehicle.bodies[0]
  axle = bumper - heading * (truck.centre_ahead + truck.half_length)
  var pose = [Frame { axle, heading }; max_bodies]
  for i in 1..vehicle.bodies.size {
    trailer = vehicle.bodies[i]
    pose[i].axle = pose[i - 1].axle - heading * (trailer.hitch_behind + trailer.wheelbase)
  }

  pose
}

pub fn Frame.steered(self, arc: Arc) -> Frame {
  claim if @is_in_range() and arc.is_step() { is_steered(self, arc, result) }

  turned = along(@heading, arc.turn_cosine, arc.turn_sine)

  // One Newton step keeps the heading's length at 1, which rounding would let drift.
  correction = 1.5 - 0.5 * (turned.x * turned.x + turned.y * turned.y)
  proof if @is_in_range() and arc.is_step() {
    heading_turns(@heading, arc.turn_cosine, arc.turn_sine)
  }

  Frame { axle: offset(@axle, @heading, arc.ahead, arc.left), heading: turned * correction }
}

// Follows the towing body to its new frame. The axle moves along the mean of the old and new
// headings. Just pointing it at the coupling would misplace it by centimetres in a tight turn.
pub fn Frame.towed(self, trailer: Body, tower: Frame) -> Frame {
  // The trailer stays on its hitch, to 1 mm, and its heading stays a unit vector.
  claim if @can_follow(trailer, tower) {
    is_hitched(result, trailer, tower, 0.001) and is_unit(result.heading, 1e-6)
  }

  coupling = tower.axle - tower.heading * trailer.hitch_behind
  pull = coupling - @axle
  travel = pull.x * @heading.x + pull.y * @heading.y - trailer.wheelbase
  aim = pull - @heading * (0.5 * travel)
  heading = aim * (1.0 / (aim.x * aim.x + aim.y * aim.y).sqrt())
  proof if @can_follow(trailer, tower) {
    (wheelbase, hitch) = (trailer.wheelbase, trailer.hitch_behind)
    pull_is_near(@axle.x, @heading.x, wheelbase, tower.axle.x, tower.heading.x, hitch)
    aim_is_long(@heading, pull, wheelbase)
    scaling_makes_a_unit(aim)
    axle_is_on_the_hitch(heading.x, wheelbase, tower.axle.x, tower.heading.x, hitch)
    axle_is_on_the_hitch(heading.y, wheelbase, tower.axle.y, tower.heading.y, hitch)
  }

  Frame { axle: coupling - heading * trailer.wheelbase, heading }
}

// Returns the pose one step later.
pub fn advance(vehicle: Vehicle, pose: Pose, arc: Arc) -> Pose {
  claim identical(result[0], pose[0].steered(arc))
  claim every i in 1..max_bodies {
    identical(
      result[i],
      if i < vehicle.bodies.size {
        pose[i].towed(vehicle.bodies[i], result[i - 1])
      } else {
        pose[i]
      },
    )
  }

  var next = pose
  next[0] = pose[0].steered(arc)
  for i in 1..vehicle.bodies.size { next[i] = pose[i].towed(vehicle.bodies[i], next[i - 1]) }
  next
}

pub fn outline(body: Body, frame: Frame) -> Rectangle {
  // What's measured is the whole body, within 0.2 mm of where its axle puts it.
  claim identical(result.half_length, body.half_length)
    and identical(result.half_width, body.half_width)
    and identical(result.heading, frame.heading)
  claim if frame.is_in_range() and body.centre_ahead.abs() <= 20.0 {
    (F64(result.centre.x) - frame.east(body.centre_ahead, 0.0)).abs() <= 2e-4
      and (F64(result.centre.y) - frame.north(body.centre_ahead, 0.0)).abs() <= 2e-4
  }

  Rectangle {
    centre: frame.axle + frame.heading * body.centre_ahead,
    heading: frame.heading,
    half_length: body.half_length,
    half_width: body.half_width,
  }
}

// Says whether a trailer has folded past its limit, where it would hit the body that tows it.
pub fn is_jackknifed(vehicle: Vehicle, pose: Pose) -> Bool {
  claim result == any i in 1..vehicle.bodies.size {
    pose[i - 1].heading.dot(pose[i].heading) < vehicle.bodies[i].fold_cosine
  }

  // Rounding moves no fold's cosine by a millionth.
  claim every i in 1..vehicle.bodies.size {
    if folds_are_in_range(vehicle, pose) and not result {
      fold_of(pose[i - 1], pose[i]) >= F64(vehicle.bodies[i].fold_cosine) - 1e-6
    }
  } by {
    if folds_are_in_range(vehicle, pose) {
      fold_rounds_little(pose[i - 1], pose[i], vehicle.bodies[i].fold_cosine)
    }
  }

  for i in 1..vehicle.bodies.size {
    (tower, towed) = (pose[i - 1].heading, pose[i].heading)
    if tower.x * towed.x + tower.y * towed.y < vehicle.bodies[i].fold_cosine { return true }
  }

  false
}

pub fn hose_outlet(vehicle: Vehicle, pose: Pose) -> Point {
  frame = pose[vehicle.hose.body]
  offset(frame.axle, frame.heading, vehicle.hose.ahead, vehicle.hose.left)
}

pub fn hose_is_long_enough(vehicle: Vehicle, pose: Pose, target: Point) -> Bool {
  // It says whether the outlet is within the hose's length, unless that's a matter of 2 mm.
  spec hose = vehicle.hose
  claim if hose_is_in_range(hose, pose[hose.body], target) {
    span = hose_span(hose, pose[hose.body], target)
    if result { span <= F64(hose.length) + 0.002 } else { span >= F64(hose.length) - 0.002 }
  } by {
    reach_is_the_span(hose, pose[hose.body], target)
  }

  gap = hose_outlet(vehicle, pose) - target
  gap.x * gap.x + gap.y * gap.y <= vehicle.hose.length * vehicle.hose.length
}
