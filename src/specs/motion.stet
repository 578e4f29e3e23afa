// The terms that motion's claims are written in.
part of motion

pub spec fn after_substeps(vehicle: Vehicle, from: FinePose, arc: Arc, count: Int) -> FinePose {
  claim every i in vehicle.bodies.size..max_bodies { identical(result[i], from[i]) }

  if count <= 0 {
    from
  } else {
    creep(vehicle, after_substeps(vehicle, from, arc, count - 1), arc)
  }
}

pub spec fn fine_after(vehicle: Vehicle, from: FinePose, arc: Arc, steps: Int) -> FinePose {
  claim every i in vehicle.bodies.size..max_bodies { identical(result[i], from[i]) }

  if steps <= 0 {
    from
  } else {
    advance(vehicle, fine_after(vehicle, from, arc, steps - 1), arc)
  }
}

pub spec fn after_steps(vehicle: Vehicle, from: FinePose, arc: Arc, steps: Int) -> Pose {
  rounded(fine_after(vehicle, from, arc, steps))
}

spec fn is_fine_unit(vector: FinePoint, tolerance: F64) -> Bool {
  FinePoint { x, y } = vector
  x.abs() <= 1.0001 and y.abs() <= 1.0001 and (x * x + y * y - 1.0).abs() <= tolerance
}

pub spec fn FineFrame.is_in_range(self) -> Bool {
  @axle.x.abs() <= 2200.0 and @axle.y.abs() <= 2200.0 and is_fine_unit(@heading, 5e-7)
}

spec fn is_rounding_of(fine: FineFrame, frame: Frame) -> Bool {
  (F64(frame.axle.x) - fine.axle.x).abs() <= 2e-4
    and (F64(frame.axle.y) - fine.axle.y).abs() <= 2e-4
    and (F64(frame.heading.x) - fine.heading.x).abs() <= 1e-7
    and (F64(frame.heading.y) - fine.heading.y).abs() <= 1e-7
}

// It's within a body's length of the largest drawing, and its heading is a unit vector.
pub spec fn Frame.is_in_range(self) -> Bool {
  @axle.x.abs() <= 2200.0 and @axle.y.abs() <= 2200.0 and is_unit(@heading, 1e-6)
}

// Where a point of the body is, with no rounding to speak of.
spec fn Frame.east(self, ahead: F32, left: F32) -> F64 {
  F64(@axle.x) + F64(@heading.x) * F64(ahead) - F64(@heading.y) * F64(left)
}

spec fn Frame.north(self, ahead: F32, left: F32) -> F64 {
  F64(@axle.y) + F64(@heading.y) * F64(ahead) + F64(@heading.x) * F64(left)
}

// It's up to one step long, and its turn is a rotation.
pub spec fn Arc.is_step(self) -> Bool {
  0.0 <= @ahead <= 0.0501
    and @left.abs() <= 0.003
    and is_fine_unit(FinePoint { x: @turn_cosine, y: @turn_sine }, 5e-7)
}

// The axle has gone along the arc, to a nanometre. The heading has turned through it, to 1e-12
// radians.
spec fn is_steered(from: FineFrame, arc: Arc, to: FineFrame) -> Bool {
  (hx, hy) = (from.heading.x, from.heading.y)
  (x, y) = (hx * arc.turn_cosine - hy * arc.turn_sine, hy * arc.turn_cosine + hx * arc.turn_sine)
  (to.axle.x - (from.axle.x + hx * arc.ahead - hy * arc.left)).abs() <= 1e-9
    and (to.axle.y - (from.axle.y + hy * arc.ahead + hx * arc.left)).abs() <= 1e-9
    and (to.heading.x - x).abs() <= 3e-6
    and (to.heading.y - y).abs() <= 3e-6
    and (to.heading.x * y - to.heading.y * x).abs() <= 1e-12
    and is_fine_unit(to.heading, 5e-7)
}

// The trailer's coupling is within `metres` of its tower's hitch, on each axis.
spec fn is_hitched(frame: FineFrame, trailer: Body, tower: FineFrame, metres: F64) -> Bool {
  (length, behind) = (trailer.wheelbase, trailer.hitch_behind)
  (frame.axle.x + frame.heading.x * length - (tower.axle.x - tower.heading.x * behind)).abs()
      <= metres
    and (frame.axle.y + frame.heading.y * length - (tower.axle.y - tower.heading.y * behind)).abs()
      <= metres
}

// The hitch has moved by no more than 20 cm, which is four times the truck's step.
pub spec fn FineFrame.can_follow(self, trailer: Body, tower: FineFrame) -> Bool {
  @is_in_range()
    and tower.is_in_range()
    and 1.0 <= trailer.wheelbase <= 20.0
    and trailer.hitch_behind.abs() <= 10.0
    and is_hitched(self, trailer, tower, 0.2)
}

// How far the outlet is from the target.
spec fn hose_span(hose: Hose, frame: Frame, target: Point) -> F64 {
  length_of(
    frame.east(hose.ahead, hose.left) - F64(target.x),
    frame.north(hose.ahead, hose.left) - F64(target.y),
  )
}

pub spec fn hose_is_in_range(hose: Hose, frame: Frame, target: Point) -> Bool {
  frame.is_in_range()
    and target.x.abs() <= 2000.0
    and target.y.abs() <= 2000.0
    and hose.ahead.abs() <= 40.0
    and hose.left.abs() <= 2.5
    and 0.5 <= hose.length <= 100.0
}

// The cosine of the angle between two bodies.
spec fn fold_of(tower: Frame, towed: Frame) -> F64 {
  F64(tower.heading.x) * F64(towed.heading.x) + F64(tower.heading.y) * F64(towed.heading.y)
}

pub spec fn folds_are_in_range(vehicle: Vehicle, pose: Pose) -> Bool {
  every i, body in vehicle.bodies {
    is_unit(pose[i].heading, 1e-6) and body.fold_cosine.abs() <= 1.0
  }
}
