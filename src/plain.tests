import ./samples { behind_a_shed, end_of, exit_from, field }

fn first_leg(drawing: Str, has_stopped: Bool = false) -> Leg {
  course = field(:rigid, drawing)
  drive_leg(course, Outset { pose: course.start, has_stopped }, 0)
}

test "a clear leg goes 2 m, and reports its tightest clearance up to an ample one" {
  leg = first_leg("collect: 40,0\npost: 1,1.75 radius 0.1")
  expect leg.ending is :drives_on(_) and leg.strike is none
  expect end_of(leg)[0].axle.x.is_near(-3.0, 1e-4) and leg.tightest.is_near(0.4, 1e-4)
  expect first_leg("collect: 40,0").tightest == 1.0
}

test "the earliest strike is blamed, and the leg goes on to find the deepest" {
  leg = first_leg("collect: 40,0\npost far: 1.02,0.75 radius 0\npost near: 0.52,1.2 radius 0")
  expect leg.strike == Strike { step: 11, obstacle: 1 }
  expect leg.tightest.is_near(-0.5, 1e-4)
}

test "of two obstacles that are struck in one step, the first in the drawing is blamed" {
  leg = first_leg("collect: 40,0\npost a: 0.54,1 radius 0\npost b: 0.51,-1 radius 0")
  expect leg.strike == Strike { step: 11, obstacle: 0 }
}

test "a leg stops as soon as the hose reaches, short of what lies beyond" {
  leg = first_leg("collect: 3.98,0\nfence: 1.5,-5 1.5,5")
  expect leg.ending is :finished(_) and leg.strike is none and leg.tightest.is_near(0.5, 1e-4)
}

test "a leg drives on while the hose is blocked, and is blamed for what it strikes then" {
  leg = first_leg("{behind_a_shed}\npost stump: 0.52,0 radius 0")
  expect leg.ending is :finished(_) and end_of(leg)[0].axle.x.is_near(-3.95, 1e-4)
  expect leg.strike == Strike { step: 11, obstacle: 1 }
}

test "with an exit, a leg drives on through the stop, and is blamed for what it strikes then" {
  leg = first_leg("collect: 3.98,0\nfence: 1.52,-5 1.52,5\n{exit_from(9.0)}")
  expect leg.ending is :drives_on(_)
    and leg.has_stopped
    and leg.strike == Strike { step: 31, obstacle: 0 }
}

test "a leg ends in an exit only at the stop or after it" {
  exit = exit_from(-5.52)  // The truck is inside it after 0.5 m.
  expect first_leg("collect: 40,0\n{exit}").ending is :drives_on(_)
  (leg, metres) = each(
    (first_leg("collect: 40,0\n{exit}", true), 0.5),
    (first_leg("collect: 3.18,0\n{exit}"), 0.5),
    (first_leg("collect: 3.98,0\n{exit}"), 1.0),
  )
  expect leg.ending is :finished(_) and F64(end_of(leg)[0].axle.x).is_near(metres - 5.0, 1e-4)
}

test "the trailer flattens a post that the truck has cleared" {
  for (kind, is_struck) in [(samples.Kind.rigid, false), (samples.Kind.semi, true)] {
    course = field(kind, "collect: -40,0\npost gatepost: 0.5,7 radius 0.1")
    var pose = course.start, strikes = 0
    for _ in 0..12 {
      leg = drive_leg(course, Outset { pose }, 250)
      pose = end_of(leg)
      if leg.strike is not none { strikes += 1 }
    }

    expect (strikes > 0) == is_struck
  }
}
