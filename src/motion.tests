import ./geometry { point }
import ./samples { Kind, tanker }
import ./textbook

// The truck's rear axle is at the origin, and it faces east.
fn start(vehicle: Vehicle) -> FinePose {
  truck = vehicle.bodies[0]
  lined_up(vehicle, point(truck.centre_ahead + truck.half_length, 0.0), point(1.0, 0.0))
}

fn driven(vehicle: Vehicle, steering: Steering, metres: Int) -> Pose {
  var pose = start(vehicle)
  arc = Arc.of(vehicle, steering)
  for _ in 0..metres * 20 { pose = advance(vehicle, pose, arc) }
  rounded(pose)
}

test "straight ahead, every body moves the same distance" {
  vehicle = tanker(each(Kind.all))
  for i in 0..vehicle.bodies.size {
    moved = driven(vehicle, 0, 10)[i].axle - start(vehicle)[i].rounded().axle
    expect moved.x.is_near(10.0, 0.001) and moved.y == 0.0
  }
}

test "on a circle, each trailer cuts inside by the amount that Pythagoras gives" {
  vehicle = tanker(each(Kind.all))
  steering = each(220, -150)
  var radius = vehicle.bodies[0].wheelbase / (F64(steering) / 10.0).to_radians().tan()
  centre = point(0.0, F32(radius))
  pose = driven(vehicle, steering, 300)
  for i, body in vehicle.bodies {
    if i > 0 {
      radius = (radius.powi(2) + body.hitch_behind.powi(2) - body.wheelbase.powi(2)).sqrt()
    }

    expect F64((pose[i].axle - centre).length()).is_near(radius.abs(), 0.002)
    expect pose[i].heading.length().is_near(1.0, 1e-6)
  }
}

test "a trailer that starts at an angle straightens along a tractrix" {
  vehicle = tanker(:semi)
  var pose = start(vehicle)
  heading = textbook.unit(1.0)
  pose[1] = FineFrame { axle: FinePoint { x: 0.5, y: 0.0 } - heading * 7.2, heading }
  for _ in 0..200 { pose = advance(vehicle, pose, Arc.of(vehicle, 0)) }
  expected = 2.0 * (F64(0.5).tan() * F64(-10.0 / 7.2).exp()).atan()
  expect pose[1].heading.y.atan2(pose[1].heading.x).is_near(expected, 1e-4)
}

test "a semi-trailer jackknifes if full lock is held" {
  vehicle = tanker(:semi)
  steering = each(400, -400)
  expect not is_jackknifed(vehicle, driven(vehicle, steering, 5))
  expect is_jackknifed(vehicle, driven(vehicle, steering, 20))
}

test "the hose reaches from its outlet, and no further than its length" {
  // This outlet is on the truck's left side, 2.6 m back from a front that's 6.7 m ahead.
  vehicle = tanker(:drawbar)
  expect hose_is_long_enough(vehicle, rounded(start(vehicle)), point(4.1, 7.24))
  expect not hose_is_long_enough(vehicle, rounded(start(vehicle)), point(4.1, 7.26))
  expect not hose_is_long_enough(vehicle, rounded(start(vehicle)), point(4.1, -4.76))

  // This one is 0.3 m from the back of the trailer.
  semi = tanker(:semi)
  expect (hose_outlet(semi, rounded(start(semi))) - point(-8.8, 0.0)).length() < 0.001
}

// The proofs can't follow sines and tangents, so this tries every angle.
test "each arc is a step along the circle that its steering gives" {
  truck = Body { ..tanker(:rigid).bodies[0], wheelbase: each(1.0, 3.8, 20.0) }
  vehicle = Vehicle { ..tanker(:rigid), bodies: [truck] }
  for steering in -600..=600 {
    arc = Arc.of(vehicle, steering)
    claim arc.is_step()
    turn = step_length * (F64(steering) / 10.0).to_radians().tan() / truck.wheelbase
    expect arc.turn_sine.atan2(arc.turn_cosine).is_near(turn, 1e-7)
    expect arc.left.atan2(arc.ahead).is_near(turn / 2.0, 1e-7)
  }
}

test "a real tanker stays within the range that the proofs cover" {
  vehicle = tanker(each(Kind.all))
  arc = Arc.of(vehicle, each(vehicle.lock, -150))
  var pose = lined_up(vehicle, point(1400.0, -1400.0), point(0.6, 0.8))
  for _ in 0..200 {
    next = advance(vehicle, pose, arc)
    claim pose[0].is_in_range() and folds_are_in_range(vehicle, rounded(pose))
    claim every i in 1..vehicle.bodies.size { pose[i].can_follow(vehicle.bodies[i], next[i - 1]) }
    claim hose_is_in_range(vehicle.hose, pose[vehicle.hose.body].rounded(), point(-1400.0, 1400.0))
    pose = next
  }
}

test "a usual tanker isn't slowed by substeps" { expect tanker(each(Kind.all)).substeps == 1 }
