import random
import ./samples { behind_a_shed, field }
import ./vehicle

fn straight(legs: Size) -> Plan { List.filled_by(legs, _ => 0) }

test "a clear run to within the hose's reach passes" {
  course = field(:rigid, "collect: 7.98,0\npost stump: 2,3 radius 0.25")
  route = Route.drive(course, straight(3))
  expect route.verdict == :passes and route.poses.size == 101
  expect route.tightest.metres.is_near(1.5, 1e-4) and route.tightest.barrier.obstacle == 0
}

test "a plan that ends too soon falls short" {
  expect Route.drive(field(:rigid, "collect: 7.98,0"), straight(2)).verdict == :falls_short
}

test "a tanker that starts within reach passes without moving" {
  route = Route.drive(field(:rigid, "collect: 1,0"), [])
  expect route.verdict == :passes and route.poses.size == 1
}

test "a tanker that starts with its hose blocked drives on to the first step where it isn't" {
  course = field(:rigid, behind_a_shed)
  expect Route.drive(course, []).verdict == :falls_short
  route = Route.drive(course, straight(2))
  expect route.verdict == :passes and route.poses.size == 22
}

test "a graze by the trailer alone is a strike" {
  // The truck is 2.5 m wide, and the trailer 2.55 m.
  route = Route.drive(field(:semi, "collect: 1,0\npost: 1,1.26 radius 0"), straight(5))
  expect route.verdict == :strikes and route.tightest.body == 1
  expect route.tightest.metres.is_near(-0.015, 1e-4)
}

test "a plan that jackknifes doesn't pass, though it's clear and the hose reaches" {
  course = field(:semi, "collect: 3,3")
  plan: Plan = [400] + straight(9)
  expect Route.drive(course, plan).verdict == :passes

  stiff = vehicle.parse(samples.semi_text.replace("fold 80", "fold 10"))
  expect Route.drive(Course.new(stiff, course.farm, 1.0), plan).verdict == :falls_short
}

// The claims leave ties open. They go to the earliest step.
fn plain_tightest_along(course: Course, poses: [Pose]) -> Gap {
  var tightest = tightest_in(course, poses[0], 0)
  for step, pose in poses {
    gap = tightest_in(course, pose, step)
    if gap.metres < tightest.metres { tightest = gap }
  }

  tightest
}

// The posts are on a grid, so a straight path has ties.
test "the replay finds the plain version's tightest gap" (kind: samples.Kind, seed: u32) {
  var rng = random.new(seed), drawing = "collect: -40,0\n"
  for _ in 0..rng.below(12) {
    drawing += "post: {rng.between(1, 20)},{rng.between(-9, 9)} radius 0.{rng.below(3)}\n"
  }

  course = field(kind, drawing)
  sharpest = rng.below(3) * 100
  plan: Plan = List.filled_by(rng.below(15), _ => rng.between(-sharpest, sharpest))
  route = Route.drive(course, plan)
  expect route.tightest == plain_tightest_along(course, route.poses)
}

test "a touch at any one step stops a pass" {
  // Only the truck's front reaches the post, and only at the last step.
  steps = each(1, 255, 256, 257, 300)
  front = F64(steps) * 0.05
  course = field(:rigid, "collect: {front + 2.98},0\npost: {front - 0.02},0 radius 0")
  route = Route.drive(course, straight(8))
  expect route.verdict == :strikes and route.tightest.step == steps
}

test "a real route is within the range that the gap's proof covers" (
  kind: samples.Kind,
  seed: u32,
) {
  var rng = random.new(seed)
  course = field(
    kind,
    "collect: -40,0\nfence: 3,{rng.between(2, 9)} {rng.below(40)},17\npost: 9,1 radius 2",
  )
  route = Route.drive(course, List.filled_by(8, _ => rng.between(-300, 300)))
  claim every pose in route.poses {
    every i, body in course.vehicle.bodies {
      every barrier in course.farm.barriers {
        geometry.are_in_range(outline(body, pose[i]), barrier.segment)
      }
    }
  }
}
