import random
import ./motion { lined_up }
import ./plain
import ./samples { Kind, behind_a_shed, big_field, course_of, end_of, field, tanker, with_vehicle }

fn any_place(edit rng: random.Rng) -> Text {
  "{F64(rng.between(5, 140)) / 10.0},{F64(rng.between(-80, 80)) / 10.0}"
}

// A clutter in front of the tanker. Names repeat, and places are on a coarse grid, to make ties.
fn any_drawing(edit rng: random.Rng) -> Text {
  var drawing = "collect: {any_place(edit rng)}\n"
  for _ in 0..rng.between(1, 8) {
    name = "thing {rng.below(5)}"
    drawing += if rng.chance(0.5) {
      "post {name}: {any_place(edit rng)} radius 0.{rng.below(4)}\n"
    } else {
      "fence {name}: {any_place(edit rng)} {any_place(edit rng)}\n"
    }
  }

  drawing
}

fn spread(lock: Steering) -> [Steering; lane_count] {
  var steerings: [Steering; lane_count] = [0; lane_count]
  for k in 0..lane_count - 1 { steerings[k] = lock * (k - 7) / 7 }
  steerings[lane_count - 1] = 1
  steerings
}

fn drive_legs(
  course: Course,
  from: Outset,
  steerings: [Steering],
  edit driver: Driver,
) -> List<Leg> {
  driver.drive(course, steerings.map(steering => Trial {
    from,
    steering,
    ceiling: course.ample_clearance,
  }))

  driver.legs
}

// With no exit, a finished leg is driven on as if it hadn't stopped.
fn after(course: Course, leg: Leg) -> Outset {
  Outset { pose: end_of(leg), has_stopped: leg.has_stopped and not course.farm.exits.is_empty() }
}

// Compares every lane with the plain version, leg after leg, going on from the lane that `choose`
// names. Returns all the legs.
fn compare(course: Course, count: Int, choose: fn() -> Int) -> List<Leg> {
  var driver = Driver.new(), from = Outset { pose: course.start }, all = List<Leg>()
  steerings = spread(course.vehicle.lock)
  for _ in 0..count {
    legs = drive_legs(course, from, steerings, edit driver)
    for k, leg in legs { expect leg == plain.drive_leg(course, from, steerings[k]) }
    all.extend(legs)
    from = after(course, legs[choose()])
  }

  all
}

test "every lane matches the plain version on a cluttered farm" (kind: Kind, seed: u32) {
  var rng = random.new(seed)
  _ = compare(field(kind, any_drawing(edit rng)), 6, () => rng.below(lane_count))
}

test "lanes match through strikes, arrivals and jackknifes" {
  course = field(
    each(Kind.semi, :drawbar),
    "collect: 7,0\npost a: 1,2 radius 0.2\nfence b: 2,-9 2,-2\npost c: -6,3 radius 0",
  )
  legs = compare(course, 12, () => 14) + compare(course, 9, () => 7)  // full lock, and straight
  expect legs.any(leg => leg.ending is :drives_on(_))
  expect legs.any(leg => leg.ending is :finished(_))
  expect legs.any(leg => leg.ending is :jackknifed(_))
  expect legs.any(leg => leg.strike is none) and legs.any(leg => leg.strike is not none)
}

test "lanes match when they strike something while the hose is blocked" {
  legs = compare(field(:rigid, "{behind_a_shed}\npost stump: 0.52,0 radius 0"), 1, () => 7)
  expect legs[7].ending is :finished(_) and legs[7].strike == Strike { step: 11, obstacle: 1 }
}

// The hose is long, so that it's blocked for many legs, and often only just reaches a building.
test "lanes match among buildings, which they may drive through" (kind: Kind, seed: u32) {
  var rng = random.new(seed), vehicle = tanker(kind)
  vehicle.hose.length = F32(rng.between(1, 20))
  var drawing = any_drawing(edit rng)
  for _ in 0..rng.between(1, 4) {
    corners = List.filled_by(rng.between(3, 5), _ => any_place(edit rng))
    drawing += "building thing {rng.below(5)}: {corners.join(" ")}\n"
  }

  // The collection point may be deep in a building, which the program refuses.
  course = field(kind, drawing) catch _ { return }
  _ = compare(with_vehicle(course, vehicle), 6, () => rng.between(5, 9))
}

// The exits may be concave, or overlap.
fn any_visit(edit rng: random.Rng) -> Text {
  var drawing =
    "collect: {rng.between(-12, 9)},{rng.between(-4, 4)}\npost: {any_place(edit rng)} radius 0.2\n"
  for _ in 0..rng.between(1, 2) {
    back = List.filled_by(3, i => "{F64(rng.between(-200, 20)) / 10.0},{9 - 9 * i}")
    drawing += "exit: {back.join(" ")} 40,{-rng.between(1, 30)} 40,{rng.between(1, 30)}\n"
  }

  drawing
}

test "lanes match on the way out, with some in each rig yet to stop" (kind: Kind, seed: u32) {
  var rng = random.new(seed), driver = Driver.new()
  course = field(kind, any_visit(edit rng))
  legs = compare(course, 6, () => rng.between(5, 9))
  trials = rng.sample(legs, lane_count + 5).map(leg => Trial {
    from: Outset { pose: end_of(leg), has_stopped: rng.chance(0.5) },
    steering: rng.between(-400, 400),
    ceiling: 1.0,
  })

  driver.drive(course, trials)
  expect driver.legs == trials.map(trial => plain.drive_leg(course, trial.from, trial.steering))
  claim driver.bounds_hold(course, 1)
}

test "lanes match when they stop, strike and get out in one leg" {
  drawing = "collect: 3.48,0\npost: 1.02,0 radius 0\n{samples.exit_from(-4.52)}"
  leg = compare(field(:rigid, drawing), 1, () => 7)[7]
  expect leg.ending is :finished(_) and leg.strike == Strike { step: 21, obstacle: 0 }
  expect end_of(leg)[0].axle.x.is_near(-3.5, 1e-4)
}

test "a tie goes to the first obstacle in the drawing, whichever is looked at first" {
  (first, second) = each((1, -1), (-1, 1))
  posts = "post a: 0.52,{first} radius 0\npost b: 0.52,{second} radius 0"
  legs = compare(field(:rigid, "collect: 40,0\n{posts}"), 1, () => 7)
  expect legs[7].strike == Strike { step: 11, obstacle: 0 }
}

// Here rounding is at its worst, and many barriers are within a hair of being the nearest.
test "lanes match as they graze a finely drawn curve 2 km from the start" (kind: Kind, seed: u32) {
  var rng = random.new(seed)
  angle = rng.float() * 6.3
  (bumper, heading) = (point(1400.0, 1400.0), point(F32(angle.cos()), F32(angle.sin())))
  aside = 1.27 + 0.03 * rng.float32_pair().0
  curve = List.filled_by(40, i => {
    ahead = 0.25 * F32(i) - 6.0
    place = geometry.offset(bumper, heading, ahead, aside - 0.002 * max(ahead, 0.0).powi(3))
    "{place.x},{place.y}"
  })

  drawing = "edge: -30,-9 9,-9 9,9 -30,9 -30,-9\nfence a: {curve[..26].join(" ")}\nfence b: {curve[25..].join(" ")}"
  course = course_of(tanker(kind), "start: 0,0 bearing 90\ncollect: 0,0\n{drawing}")

  var driver = Driver.new(), steerings = spread(course.vehicle.lock)
  for edit steering in steerings { steering = rng.between(-15, 15) }
  from = Outset { pose: lined_up(course.vehicle, bumper, heading) }
  for k, leg in drive_legs(course, from, steerings, edit driver) {
    expect leg == plain.drive_leg(course, from, steerings[k])
  }
}

test "lanes match for any vehicle, when each has its own start and ceiling" (seed: u32) {
  var rng = random.new(seed)
  vehicle = samples.any_tanker(edit rng)

  // A trailer that's hitched far ahead may start on an obstacle, which the program refuses.
  course = big_field(vehicle, any_drawing(edit rng)) catch _ { return }

  // Each trial goes on from an earlier one, and the last rig is part full.
  var trials = List<Trial>(), expected = List<Leg>()
  for i in 0..lane_count + 5 {
    from = if i == 0 {
      Outset { pose: course.start }
    } else {
      after(course, expected[rng.between(i / 2, i - 1)])
    }

    steering = rng.between(-vehicle.lock, vehicle.lock) / rng.between(1, 9)
    ceiling = F32(rng.between(-10, 10)) / 10.0
    leg = plain.drive_leg(course, from, steering)
    trials.push(Trial { from, steering, ceiling })
    expected.push(Leg { ..leg, tightest: min(leg.tightest, ceiling) })
  }

  var driver = Driver.new()
  driver.drive(course, trials)
  expect driver.legs == expected
}

// This is the very condition that the proof of `Driver.drive` rests on.
test "the bounds hold for any vehicle on a cluttered farm" (seed: u32) {
  var rng = random.new(seed), driver = Driver.new()
  vehicle = samples.any_tanker(edit rng)
  course = big_field(vehicle, any_drawing(edit rng)) catch _ { return }
  var pose = course.start
  for _ in 0..3 {
    legs = drive_legs(course, Outset { pose }, spread(vehicle.lock), edit driver)
    pose = end_of(legs[rng.below(lane_count)])
    claim driver.bounds_hold(course, 0)
  }
}
