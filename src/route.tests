import random
import ./course { Outset }
import ./plain
import ./samples { behind_a_shed, course_of, end_of, exit_from, field, stiff_semi, with_vehicle }
import ./textbook { Link, Place, Train }
import ./vehicle

fn straight(legs: Size) -> Plan { List.filled_by(legs, _ => 0) }

test "a clear run to within the hose's reach passes" {
  course = field(:rigid, "collect: 7.98,0\npost stump: 2,3 radius 0.25")
  route = Route.drive(course, straight(3))
  expect route.verdict == :passes and route.poses.size == 101
  expect route.tightest.metres.is_near(1.5, 1e-4) and route.tightest.barrier.obstacle == 0
}

test "a plan that ends too soon falls short" {
  expect Route.drive(field(:rigid, "collect: 7.98,0"), straight(2)).verdict == :falls_short
}

test "a tanker that starts within reach passes without moving" {
  route = Route.drive(field(:rigid, "collect: 1,0"), [])
  expect route.verdict == :passes and route.poses.size == 1
}

test "a tanker that starts with its hose blocked drives on to the first step where it isn't" {
  course = field(:rigid, behind_a_shed)
  expect Route.drive(course, []).verdict == :falls_short
  route = Route.drive(course, straight(2))
  expect route.verdict == :passes and route.poses.size == 22
}

test "a graze by the trailer alone is a strike" {
  // The truck is 2.5 m wide, and the trailer 2.55 m.
  route = Route.drive(field(:semi, "collect: 1,0\npost: 1,1.26 radius 0"), straight(5))
  expect route.verdict == :strikes and route.tightest.body == 1
  expect route.tightest.metres.is_near(-0.015, 1e-4)
}

test "a plan that jackknifes doesn't pass, though it's clear and the hose reaches" {
  course = field(:semi, "collect: 3,3")
  plan: Plan = [400] + straight(9)
  expect Route.drive(course, plan).verdict == :passes
  expect Route.drive(with_vehicle(course, stiff_semi(10)), plan).verdict == :falls_short
}

// The truck is 6 m long. Its hose reaches after 5 m, and it's out after 9 m.
fn with_a_way_out(drawing: Str) -> Course {
  field(:rigid, "collect: 7.98,0\n{exit_from(2.98)}\n{drawing}")
}

test "with an exit, a route drives on from the stop to the first step where it's out" {
  route = Route.drive(with_a_way_out(""), straight(9))
  expect route.verdict == :passes and route.stop == 100 and route.exit == 0
  expect route.way_in().size == 101 and route.way_out().size == 80
  expect route.at_stop() == route.poses[100]
}

test "a plan that ends between the stop and the exit doesn't pass" {
  route = Route.drive(with_a_way_out(""), straight(4))
  expect route.verdict == :stays_in and route.stop == 100 and route.exit is none
}

test "a touch on the way out stops a pass, even at the last step" {
  expect Route.drive(with_a_way_out("post: 9.02,0 radius 0"), straight(9)).verdict == :passes
  route = Route.drive(with_a_way_out("post: 8.98,0 radius 0"), straight(9))
  expect route.verdict == :strikes and route.tightest.step == 180
}

test "a jackknife on the way out stops a pass" {
  course = field(:semi, "collect: -10,0\n{exit_from(-8.0)}")
  plan: Plan = [400] + straight(9)
  expect Route.drive(course, plan).verdict == :passes
  expect Route.drive(with_vehicle(course, stiff_semi(10)), plan).verdict == :falls_short
}

test "being in an exit before the stop counts for nothing" {
  course = field(:rigid, "collect: 7.98,0\n{exit_from(-9.0, 4.98)}")
  route = Route.drive(course, straight(4))
  expect route.verdict == :stays_in and route.exit is none
  expect Route.drive(course, []).verdict == :falls_short and Route.drive(course, []).exit is none
}

test "a tanker that's inside an exit at the stop is out at once" {
  (collect, steps) = each((1.0, 0), (7.98, 100))
  route = Route.drive(field(:rigid, "collect: {collect},0\n{exit_from(-9.0)}"), straight(4))
  expect route.verdict == :passes and route.stop == steps and route.way_out().is_empty()
}

// The claims leave ties open. They go to the earliest step.
fn plain_tightest_along(course: Course, poses: [Pose]) -> Gap {
  var tightest = tightest_in(course, poses[0], 0)
  for step, pose in poses {
    gap = tightest_in(course, pose, step)
    if gap.metres < tightest.metres { tightest = gap }
  }

  tightest
}

// The posts are on a grid, so a straight path has ties.
test "the replay finds the plain version's tightest gap" (kind: samples.Kind, seed: u32) {
  var rng = random.new(seed), drawing = "collect: -40,0\n"
  for _ in 0..rng.below(12) {
    drawing += "post: {rng.between(1, 20)},{rng.between(-9, 9)} radius 0.{rng.below(3)}\n"
  }

  course = field(kind, drawing)
  sharpest = rng.below(3) * 100
  plan: Plan = List.filled_by(rng.below(15), _ => rng.between(-sharpest, sharpest))
  route = Route.drive(course, plan)
  expect route.tightest == plain_tightest_along(course, route.poses)
}

test "a touch at any one step stops a pass" {
  // Only the truck's front reaches the post, and only at the last step.
  steps = each(1, 255, 256, 257, 300)
  front = F64(steps) * 0.05
  course = field(:rigid, "collect: {front + 2.98},0\npost: {front - 0.02},0 radius 0")
  route = Route.drive(course, straight(8))
  expect route.verdict == :strikes and route.tightest.step == steps
}

test "a real route is within the range that the gap's proof covers" (
  kind: samples.Kind,
  seed: u32,
) {
  var rng = random.new(seed)
  course = field(
    kind,
    "collect: -40,0\nfence: 3,{rng.between(2, 9)} {rng.below(40)},17\npost: 9,1 radius 2",
  )
  route = Route.drive(course, List.filled_by(8, _ => rng.between(-300, 300)))
  claim every pose in route.poses {
    every i, body in course.vehicle.bodies {
      every barrier in course.farm.barriers {
        geometry.are_in_range(outline(body, pose[i]), barrier.segment)
      }
    }
  }
}

fn in_the_open(tanker: vehicle.Vehicle, bearing: Int) -> Course {
  drawing = "start: 0,0 bearing {bearing}\ncollect: 0,2000\nedge: -150,-150 150,-150 150,150 -150,150 -150,-150"
  course_of(tanker, drawing)
}

// Returns the furthest that any corner of the route is from where exact driving puts it, up to the
// first step that jackknifes or leaves the largest drawing.
fn drift(tanker: vehicle.Vehicle, bearing: Int, plan: Plan) -> F64 {
  route = Route.drive(in_the_open(tanker, bearing), plan)
  links = tanker.bodies.map(body => Link { wheelbase: body.wheelbase, hitch: body.hitch_behind })
  angle = F64(90 - bearing).to_radians()
  nose = F64(tanker.bodies[0].centre_ahead + tanker.bodies[0].half_length)
  var train = Train { axle: textbook.unit(angle) * -nose, angles: [angle; 3] }, furthest = 0.0
  for step, pose in route.poses[1..] {
    if is_jackknifed(tanker, pose) or train.axle.length() > 2000.0 { break }
    train.drive(links, F64(plan[step / leg_steps]) / 10.0, 0.05)
    for i, body in tanker.bodies {
      (axle, heading) = (train.axle_of(links, i), textbook.unit(train.angles[i]))
      for k, corner in outline(body, pose[i]).corners() {
        ahead = F64(body.centre_ahead) + F64(body.half_length) * [1.0, -1.0, -1.0, 1.0][k]
        left = F64(body.half_width) * [1.0, 1.0, -1.0, -1.0][k]
        exact = axle + Place { x: ahead, y: left }.rotate(heading)
        furthest = max(furthest, (corner.to_f64() - exact).length())
      }
    }
  }

  furthest
}

// The plans have straights, slow bends and tight circles, for up to 4 km.
test "however long a route is, every corner is within 1 mm of where its plan really takes it" (
  kind: samples.Kind,
  seed: u32,
) {
  set_time_limit(120s)
  var rng = random.new(seed), plan = Plan()
  for _ in 0..4 {
    sharpest = [0, 0, 3, 200][rng.below(4)]
    plan.grow_by(rng.below(500), rng.between(-sharpest, sharpest))
  }

  expect drift(samples.tanker(kind), rng.below(360), plan) < 0.001
}

test "a short trailer that's whipped round by a long hitch is where its plan really takes it" {
  whipped = vehicle.parse("""
    truck: wheelbase 2 front 1 rear 1 width 2 lock 45
    trailer: wheelbase 1 front 0 rear 6 width 2 hitch 6 fold 90
    hose: length 6 back 0 left 0
    """)
  expect drift(whipped, 90, [400, -400, 400, 0]) < 0.001
}

// It often steers from lock to lock, but leaves out the legs that would jackknife.
fn wild_plan(tanker: vehicle.Vehicle, edit rng: random.Rng) -> Plan {
  course = in_the_open(tanker, 0)
  var plan = Plan(), from = Outset { pose: course.start }
  for _ in 0..12 {
    steering = (rng.between(-2 * tanker.lock, 2 * tanker.lock) / rng.between(1, 3)).clamp(
      -tanker.lock,
      tanker.lock,
    )
    leg = plain.drive_leg(course, from, steering)
    if leg.ending is :jackknifed(_) { continue }
    plan.push(steering)
    from.pose = end_of(leg)
  }

  plan
}

test "every corner of any vehicle is within 1 mm of where a hard-steered plan really takes it" (
  seed: u32,
) {
  var rng = random.new(seed)
  tanker = samples.any_tanker(edit rng)
  expect drift(tanker, rng.below(360), wild_plan(tanker, edit rng)) < 0.001
}

test "with dimensions at the ends of their ranges, every corner is within 1 mm of exact driving" {
  var rng = random.new(each(0..5))
  rest = "front 20 rear 20 width 5"
  tanker = vehicle.parse("""
    truck: wheelbase 1 {rest} lock 60
    trailer: wheelbase {each(1, 10, 20)} {rest} hitch {each(-10, 10)} fold 90
    trailer: wheelbase {each(1, 20)} {rest} hitch {each(-10, 10)} fold 90
    hose: length 6 back 0 left 0
    """)
  expect drift(tanker, 0, wild_plan(tanker, edit rng) + [600]) < 0.001
}
