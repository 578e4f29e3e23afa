import ./route { Route }
import ./samples { field, with_vehicle }

fn straight_on(branch: Branch) -> Fork { Fork { branch, steerings: [0; lane_count] } }

fn children(edit tree: Tree, course: Course, forks: [Fork]) -> List<Branch> {
  var kept = List<List<Branch>>()
  tree.grow(course, forks, edit kept, child => child)
  kept.flatten()
}

test "a branch's plan, driven the plain way, ends where the branch does" (seed: u32) {
  course = field(:drawbar, "collect: -40,0\npost: 6,2.5 radius 0.1")
  var rng = random.new(seed)
  var tree = Tree.new(course, true)
  var branches: List<Branch> = [Branch.root(course)]
  for _ in 0..3 {
    forks = rng.sample(branches, 2)
      .map(branch => Fork { branch, steerings: spread(edit rng, [], -100, 100) })
    branches = children(edit tree, course, forks)
  }

  for branch in branches {
    route = Route.drive(course, tree.plan(branch))
    expect route.end() == rounded(branch.pose)
      and min(route.tightest.metres, 1.0) == branch.standing.tightest
  }
}

test "only a path's first strike is counted" {
  course = field(:rigid, "collect: 40,0\npost a: 3,1.2 radius 0\npost b: 5,-1.2 radius 0")
  var tree = Tree.new(course, false), branch = Branch.root(course)
  for _ in 0..4 {
    branch = children(edit tree, course, [straight_on(branch)])[0]
  }

  expect tree.tally == Tally { plans: 64, first_strikes: [16, 0, 0] }
  expect not branch.standing.is_clean()
}

test "no plan is driven on through a fence" {
  course = field(:rigid, "collect: 40,0\nfence: 1.5,-9 1.5,9")
  var tree = Tree.new(course, false)
  nosed_in = children(edit tree, course, [straight_on(Branch.root(course))])
  expect children(edit tree, course, [straight_on(nosed_in[0])]).is_empty()
}

test "a truck that's shorter than it's wide isn't driven on through a fence" {
  stubby =
    vehicle.parse("truck: wheelbase 1 front 0 rear 0 width 5 lock 9\nhose: length 1 back 0 left 0")
  course = with_vehicle(field(:rigid, "collect: 40,0\nfence: 0.5,-9 0.5,9"), stubby)
  var tree = Tree.new(course, false)
  expect children(edit tree, course, [straight_on(Branch.root(course))]).is_empty()
}

test "the lanes' angles stay in their range" (seed: u32, a: Steering, b: Steering) {
  var rng = random.new(seed)
  steerings = spread(edit rng, [a], min(a, b), max(a, b))
  expect steerings[0] == a and steerings.all(steering => min(a, b) <= steering <= max(a, b))
}

test "a pruned tree keeps one plan, and can be grown from" {
  course = field(:rigid, "collect: 40,0")
  var tree = Tree.new(course, false), branch = Branch.root(course), plan = Plan()
  for steering in [30, -20, 10].first_items(each(0, 1, 3)) {
    fork = Fork { branch, steerings: [steering; lane_count] }
    branch = children(edit tree, course, [straight_on(branch), fork])[lane_count]
    plan.push(steering)
  }

  pruned = tree.prune(branch)
  expect tree.plan(pruned) == plan and tree.link_count() == plan.size
  child = children(edit tree, course, [straight_on(pruned)])[0]
  expect tree.plan(child) == plan + [0]
}

test "a Spread has the angles that `spread` draws" (
  seed: u32,
  first: Steering,
  a: Steering,
  b: Steering,
) {
  var rng = random.new(seed), twin = random.new(seed)
  angles = Spread { first, low: min(a, b), width: (a - b).abs() + 1 }
  jitter = u16(twin.below(angles.width))
  steerings = spread(edit rng, [first], min(a, b), max(a, b))
  expect angles.steerings(jitter) == steerings

  // The two share their formula, so here it's written out again.
  for k in 1..lane_count {
    expect steerings[k] == angles.low + ((k - 1) * angles.width + Int(jitter)) / 15
  }

  for k, steering in steerings {
    expect rows.has_lane(angles.repeats(jitter), k) == steerings[..k].has(steering)
  }
}
