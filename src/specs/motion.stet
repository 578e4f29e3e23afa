// The terms that motion's claims are written in.
part of motion

pub spec fn after_steps(vehicle: Vehicle, from: Pose, arc: Arc, steps: Int) -> Pose {
  claim every i in vehicle.bodies.size..max_bodies { identical(result[i], from[i]) }

  if steps <= 0 {
    from
  } else {
    advance(vehicle, after_steps(vehicle, from, arc, steps - 1), arc)
  }
}

// It's within a body's length of the largest drawing, and its heading is a unit vector.
pub spec fn Frame.is_in_range(self) -> Bool {
  @axle.x.abs() <= 2200.0 and @axle.y.abs() <= 2200.0 and is_unit(@heading, 1e-6)
}

// Where a point of the body is, with no rounding to speak of.
spec fn Frame.east(self, ahead: F32, left: F32) -> F64 {
  F64(@axle.x) + F64(@heading.x) * F64(ahead) - F64(@heading.y) * F64(left)
}

spec fn Frame.north(self, ahead: F32, left: F32) -> F64 {
  F64(@axle.y) + F64(@heading.y) * F64(ahead) + F64(@heading.x) * F64(left)
}

// It's one step long, and its turn is a rotation.
pub spec fn Arc.is_step(self) -> Bool {
  0.0499 <= @ahead <= 0.0501
    and @left.abs() <= 0.003
    and is_unit(geometry.point(@turn_cosine, @turn_sine), 1e-6)
}

// The axle has gone along the arc, to 0.2 mm, and the heading has turned through it.
spec fn is_steered(from: Frame, arc: Arc, to: Frame) -> Bool {
  (hx, hy, cosine, sine) =
    (F64(from.heading.x), F64(from.heading.y), F64(arc.turn_cosine), F64(arc.turn_sine))
  (F64(to.axle.x) - from.east(arc.ahead, arc.left)).abs() <= 2e-4
    and (F64(to.axle.y) - from.north(arc.ahead, arc.left)).abs() <= 2e-4
    and (F64(to.heading.x) - (hx * cosine - hy * sine)).abs() <= 3e-6
    and (F64(to.heading.y) - (hy * cosine + hx * sine)).abs() <= 3e-6
    and is_unit(to.heading, 1e-6)
}

// The trailer's coupling is within `metres` of its tower's hitch, on each axis.
spec fn is_hitched(frame: Frame, trailer: Body, tower: Frame, metres: F64) -> Bool {
  (length, behind) = (F64(trailer.wheelbase), F64(trailer.hitch_behind))
  (
    F64(frame.axle.x)
      + F64(frame.heading.x) * length
      - (F64(tower.axle.x) - F64(tower.heading.x) * behind)
  ).abs() <= metres
    and (
      F64(frame.axle.y)
        + F64(frame.heading.y) * length
        - (F64(tower.axle.y) - F64(tower.heading.y) * behind)
    ).abs() <= metres
}

// The hitch has moved by no more than 20 cm, which is four times the truck's step.
pub spec fn Frame.can_follow(self, trailer: Body, tower: Frame) -> Bool {
  @is_in_range()
    and tower.is_in_range()
    and 1.0 <= trailer.wheelbase <= 20.0
    and trailer.hitch_behind.abs() <= 10.0
    and is_hitched(self, trailer, tower, 0.2)
}

// How far the outlet is from the target.
spec fn hose_span(hose: Hose, frame: Frame, target: Point) -> F64 {
  length_of(
    frame.east(hose.ahead, hose.left) - F64(target.x),
    frame.north(hose.ahead, hose.left) - F64(target.y),
  )
}

pub spec fn hose_is_in_range(hose: Hose, frame: Frame, target: Point) -> Bool {
  frame.is_in_range()
    and target.x.abs() <= 2000.0
    and target.y.abs() <= 2000.0
    and hose.ahead.abs() <= 40.0
    and hose.left.abs() <= 2.5
    and 0.5 <= hose.length <= 100.0
}

// The cosine of the angle between two bodies.
spec fn fold_of(tower: Frame, towed: Frame) -> F64 {
  F64(tower.heading.x) * F64(towed.heading.x) + F64(tower.heading.y) * F64(towed.heading.y)
}

pub spec fn folds_are_in_range(vehicle: Vehicle, pose: Pose) -> Bool {
  every i, body in vehicle.bodies {
    is_unit(pose[i].heading, 1e-6) and body.fold_cosine.abs() <= 1.0
  }
}
