import ./route { Route }
import ./samples { field, gate, lane }

fn explored(course: Course, budget: Int = 200) -> Route {
  var tree = Tree.new(course, false), rng = random.new(1)
  found = explore(course, [], 1.0, budget, edit tree, edit rng)
  Route.drive(course, tree.plan(found))
}

test "exploring finds a way through a gate" { expect explored(lane(gate(3.0))).verdict == :passes }

test "exploring steers round a post in the open, and keeps well clear" {
  route = explored(field(:rigid, "collect: 14,0\npost: 7,0 radius 0.2"), 2000)
  expect route.verdict == :passes and route.tightest.metres >= 1.0
}

test "a gate that's too narrow is driven through all the same" {
  expect explored(lane(gate(2.2))).verdict == :strikes
}

test "a fence across the lane leaves the nearest clean plan" {
  route = explored(lane("fence: 5,-2 5,2"))
  expect route.verdict == :falls_short and route.tightest.metres > 0.0 and route.plan.size == 2
}

test "a tanker that's already there isn't moved" {
  expect explored(field(:rigid, "collect: 1,0")).plan.is_empty()
}
