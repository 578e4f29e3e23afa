import random
import ./geometry { offset }
import ./motion { outline }
import ./route { Plan }
import ./samples { divided_lane, exit_from, field }
import ./widening { pinches }
import ./textbook

fn printed(course: Course, pinch: Pinch) -> Text {
  pinch.position.map(to => course.farm.describe(to.place, to.decimals)) else "none"
}

fn new_centre(course: Course, pinch: Pinch) -> Point {
  to = pinch.position else panic("expected a position")
  course.farm.as_described(to.place, to.decimals)
}

fn positions_on(plan: Plan, drawing: Str, margin: F32) -> List<Text> {
  course = field(:rigid, "collect: -40,0\n{drawing}")
  pinches(course, Route.drive(course, plan), margin).map(pinch => printed(course, pinch))
}

// The truck is 2.5 m wide, and its front goes straight from 0,0 to 6,0.
fn beside_straight(drawing: Str, margin: F32) -> List<Text> {
  positions_on([0, 0, 0], drawing, margin)
}

test beside_straight {
  "post: 3,1.4 radius 0.07", 0.25                              => ["3.0,1.6"]
  "post: 3,-0.2 radius 0.07", 0.25                             => ["3.0,-1.6"]
  "post: 5.9,0.3 radius 0.02", 0.25                            => ["6.3,0.3"]
  "post: 6.3,1.55 radius 0", 1.0                               => ["6.7,2.0"]
  "post: 3,1.4 radius 0.07\nbuilding: 2,1.55 4,1.55 3,9", 0.25 => ["3.0,1.6"]
  "post: 3,1.4 radius 0.07\nfence: 1,1 1,2", 0.25              => ["none", "3.0,1.6"]
  "post a: 3,1.4 radius 0.07\nexit a: 0,0 1,0 1,1", 0.25       => ["3.0,1.6"]
  "post: 3,1.6 radius 0.07", 0.25                              => []
}

test "rounding never leaves a post inside the margin, or touching" {
  // The listed moves end at about 3,1.63 and 3,-1.33.
  expect beside_straight("post: 3,1.6 radius 0.125", 0.25) == ["3.0,1.7"]
  expect beside_straight("post: 3,-1 radius 0.075", 0.0) == ["3.0,-1.4"]
  expect beside_straight("post: 3,1.5 radius 0.25", 0.0) == ["3.0,1.6"]
}

test "a position is rounded towards the path if that leaves the margin" {
  expect beside_straight("post: 3,1.25 radius 0", 0.25) == ["3.0,1.5"]
}

// The truck sweeps the ground from 3.517 m to 7.823 m around -5,4.767.
fn circle() -> Plan { List.filled_by(16, _ => 400) }

test "a position has two decimals if none with one is near enough" {
  expect positions_on(circle(), "post: -5,4.55 radius 3.2", 0.25) == ["-5.0,4.8"]
  expect positions_on(circle(), "post: -5,4.55 radius 3.25", 0.25) == ["-5.00,4.76"]
}

test "if no position is near enough, the listed move is raised, and the list stays in order" {
  course = field(:rigid, "collect: -40,0\npost: -5,4.55 radius 3.265\npost: -5,12 radius 0.1")
  [tank, other] =
    pinches(course, Route.drive(course, circle()), 0.25) else panic("expected two places")
  expect tank.obstacle == 0 and tank.position?.decimals == 2 and other.position?.decimals == 1
  centre = new_centre(course, tank)
  expect (centre - point(-5.0, 4.767)).length().is_near(7.823 + 3.265 + 0.25, 0.02)
  expect F32(tank.centimetres_to_move())
    .is_near((centre - tank.worst.at).length() * 100.0 + 0.45, 0.5)
}

test "a post that's redrawn as printed leaves the margin, and has moved about as far as listed" (
  kind: samples.Kind,
  seed: u32,
) {
  var rng = random.new(seed)
  turn = rng.between(-200, 200)
  plan: Plan = List.filled_by(7, _ => turn + rng.between(-100, 100))

  // It stops after 2 m and drives on. The post stands near where the truck's front passes.
  visit = "collect: {if kind is :rigid { 5 } else { -4 }},0\n{exit_from(40.0)}"
  open = field(kind, visit)
  truck = outline(open.vehicle.bodies[0], Route.drive(open, plan).poses[rng.between(40, 280)][0])
  centre =
    offset(truck.centre, truck.heading, truck.half_length, F32(rng.between(-180, 180)) / 100.0)
  radius = F64(rng.below(30)) / 100.0
  margin = F32([0.0, 0.1, 0.25, 1.0, 10.0][rng.below(5)])

  course = field(kind, "{visit}\npost: {centre.x},{centre.y} radius {radius}")
  route = Route.drive(course, plan)
  found = pinches(course, route, margin)
  if found.is_empty() { return }

  mended = field(kind, "{visit}\npost: {printed(course, found[0])} radius {radius}")
  expect pinches(mended, Route.drive(mended, plan), margin).is_empty()

  typed = mended.farm.shapes[0].points[0].to_f64()
  listed = F64(found[0].centimetres_to_move()) / 100.0
  expect (typed - centre.to_f64()).length().is_near(listed, 0.142)  // a grid square's diagonal
  for pose in route.poses {
    for i, body in course.vehicle.bodies {
      corners = outline(body, pose[i]).corners().map(corner => corner.to_f64())
      expect textbook.distance(corners, typed, typed) > max(radius + F64(margin) - 1e-4, 0.0)
    }
  }
}

test "no point of the grid that leaves the margin is nearer to the target" (seed: u32) {
  var rng = random.new(seed)
  course = field(:rigid, "collect: -40,0\npost: 9,9 radius 0.{rng.below(3)}")
  (post, poses) = (course.farm.shapes[0], Route.drive(course, [rng.between(-400, 400)]).poses)
  target = point(F32(3.0 * rng.float()), F32(1.0 + rng.float()))
  chosen = Steps.new(course, poses).printable_near(course, post, target, 0.25)
  least = (course.farm.as_described(chosen.place, chosen.decimals) - target).length()
  expect chosen.decimals == 2 or least <= 0.15
  for east in -200..500 {
    for north in -100..400 {
      place = point(F32(east), F32(north)) / 100.0
      has_one_decimal = east % 10 == 0 and north % 10 == 0
      if chosen.decimals == 1 and not has_one_decimal { continue }
      to_beat = if chosen.decimals == 2 and has_one_decimal { max(least, 0.15) } else { least }
      if (place - target).length() >= to_beat - 1e-5 { continue }
      barrier = Barrier { segment: Segment.post(place, post.radius), obstacle: 0 }
      expect poses.any(pose => gap_between(course, pose, 0, barrier) < 0.25)
    }
  }
}

test "in any sliver, a position is never over 0.15 m further than listed" (seed: u32) {
  set_time_limit(120s)
  var rng = random.new(seed)
  (margin, radius) = (F32([0.0, 0.1, 0.25, 0.5][rng.below(4)]), F64(rng.between(10, 30)) / 100.0)
  strip = 2.0 * (F64(margin) + radius) + [0.01, 0.1][rng.below(2)] * (rng.float() - 0.5)
  drawing = "post: {6.0 + 4.0 * rng.float()},{0.4 * (rng.float() - 0.5)} radius {radius}"
  (lane, route) = divided_lane(strip, drawing, rng.below(3))

  // The grid of printed positions may lie any way on the strip.
  start = lane.farm.start + textbook.Place { x: rng.float(), y: rng.float() }
  course = samples.course_on(lane.vehicle, Farm { ..lane.farm, start })
  moved = Route.drive(course, route.plan)
  [pinch] = pinches(course, moved, margin) else return
  metres = (new_centre(course, pinch) - pinch.worst.at).length()
  expect metres <= F32(pinch.centimetres_to_move() + 15) / 100.0 + 1e-5
}
