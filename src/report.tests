import ./geometry { point }
import ./margins { shortfall }
import ./samples { exit_from, field }
import ./spots { Spot }
import ./widening { pinches }

test room {
  0.259  => "0.25 m"
  0.004  => "under 0.01 m"
  0.0    => "0.00 m"
  -0.251 => "-0.26 m"
}

test in_metres {
  0    => "0.00 m"
  7    => "0.07 m"
  1230 => "12.30 m"
  -5   => "-0.05 m"
}

fn widening_for(gap: F32, margin: F32) -> Text {
  worst = Spot {
    at: point(0.0, 0.0),
    metres_to_move: shortfall(gap, margin),
    is_struck: gap <= 0.0,
    ways: :way_in,
  }

  widening(Pinch { obstacle: 0, worst, spots: [] })
}

test widening_for {
  0.104, 0.25 => "0.15 m"
  0.0, 0.0    => "0.01 m"  // past a mere touch
  -0.25, 0.25 => "0.51 m"
  -0.1, 0.25  => "0.36 m"  // As an F32, this gap is a hair deeper than 0.1 m.
}

test "a passing path's summary gives its length, steering, stop and clearance" {
  course = field(:rigid, "collect: 7.98,0\npost stump: 2,2 radius 0.245")
  expect summary(course, Route.drive(course, [0, 0, 0]), has_way_in: false) == """
    PASS: this path keeps clear all the way, and stops within hose reach.

    The best path found is 5.0 m long.
    It steers up to 0.0 degrees, of the 40.0 allowed.
    It stops with the outlet 2.98 m from the collection point, for a 3 m hose.
    Tightest clearance: 0.50 m, between the truck and stump at 2.0,2.0.

    """
}

test "a path that strikes or falls short is never called a pass, or a proof" {
  course = field(:rigid, "collect: 7.98,0\npost stump: 4.5,1 radius 0")
  struck = summary(course, Route.drive(course, [0, 0, 0]), has_way_in: false)
  short = summary(course, Route.drive(course, [-15]), has_way_in: false)
  for text in [struck, short] {
    expect text.starts_with("No passing path was found.\nThat isn't proof that none exists")
  }

  expect struck.contains("Tightest clearance: none, as the truck runs into stump at 4.5,1.0.")
  expect short.contains("came nearest is 2.0 m long.\nIt steers up to 1.5 degrees")
}

test "a whole visit's summary gives both ways, and the outlet's distance at the stop" {
  // At the exit the hose is long enough again, but the shed blocks it.
  shed = "building shed: 7.5,1.505 7.9,1.6 7.9,1.7 7.5,1.7"
  course = field(:rigid, "collect: 7.22,2.5\n{shed}\n{exit_from(2.98)}")
  route = Route.drive(course, [0, 0, 0, 0, 0])
  expect course.hose_blocker(route.end()) is not none
  expect summary(course, route, has_way_in: true) == """
    PASS: this path keeps clear all the way, stops within hose reach, and gets out.

    The best path found is 9.0 m long.
    It steers up to 0.0 degrees, of the 40.0 allowed.
    It stops with the outlet 2.98 m from the collection point, for a 3 m hose.
    It stops after 5.6 m, and is out by east road after 3.4 m more.
    Tightest clearance: 0.25 m, between the truck and shed at 7.5,1.5.

    """
  expect steering_plan(route).ends_with("8.0 m to    9.0 m    0.0\n")
}

test "a way in with no clear way out is never called a pass, or a proof" {
  course = field(:rigid, "collect: 7.98,0\npost stump: 7,1 radius 0\n{exit_from(2.98)}")
  struck = summary(course, Route.drive(course, [0, 0, 0, 0, 0]), has_way_in: true)
  stuck =
    summary(course, Route.drive(course.without_exits(), [0, 0, 0]).as_way_in(), has_way_in: true)
  warning = "No passing path was found.\n{caveat}\nA way in was found, but no clear way out.\n\n"
  expect struck.starts_with("{warning}The best path found runs over obstacles, and is 9.0 m long.")
  expect struck.contains("\nIt stops after 5.0 m, and is out by east road after 4.0 m more.\n")
  expect stuck.starts_with("{warning}No plan got out.\nThe best path found is 5.0 m long.")
  expect not stuck.contains("out by")

  short = summary(course, Route.drive(course, [0]), has_way_in: false)
  expect short.contains("{caveat}\n\nNo plan got out.\nNo plan got there")

  // The search for a whole visit may find a way in that the one without exits missed.
  expect summary(course, Route.drive(course, [0]), has_way_in: true)
    .contains("out.\nWithout the exits, no plan got there")
}

test "a building is said to block the hose only where the hose is long enough" {
  course = field(:rigid, samples.behind_a_shed)
  expect summary(course, Route.drive(course, []), has_way_in: false)
    .contains("for a 3 m hose.\nThe hose is blocked by shed.\nTightest clearance")
  expect not summary(course, Route.drive(course, [0]), has_way_in: false).contains("blocked")

  further = field(:rigid, samples.behind_a_shed.replace("2.7", "2.9"))
  expect not summary(further, Route.drive(further, []), has_way_in: false).contains("blocked")
}

fn listing(course: Course, route: Route) -> Text {
  where_to_widen(course, pinches(course, route, 0.25), 0.25)
}

test "each place to widen has an amount, which is rounded up" {
  course =
    field(:rigid, "collect: 8.98,0\npost stump: 5,1.149 radius 0\nfence rail: 1,-1.395 4,-1.395")
  route = Route.drive(course, [0, 0, 0])
  expect listing(course, route) == """
    To give this path 0.25 m to spare, move these back:
       1. stump at 5.0,1.1, by 0.36 m, to 5.0,1.5 (struck)
       2. rail at 1.0,-1.4, by 0.11 m, along about 3 m

    """
  expect where_to_widen(course, [], 0.25) == "This path has 0.25 m to spare everywhere.\n"
}

test "with an exit, each place says when it's too close" {
  // The truck's front is at 5,0 for the stop.
  posts = "post a: 3,1.305 radius 0\npost b: 8,-1.195 radius 0\npost c: -1.3,-1.355 radius 0"
  course = field(:rigid, "collect: 7.98,0\n{posts}\n{exit_from(2.98)}")
  expect listing(course, Route.drive(course, [0, 0, 0, 0, 0])) == """
    To give this path 0.25 m to spare, move these back:
       1. b at 8.0,-1.2, by 0.31 m, to 8.0,-1.5 (struck), on the way out
       2. a at 3.0,1.3, by 0.20 m, to 3.0,1.5, both ways
       3. c at -1.3,-1.4, by 0.15 m, to -1.3,-1.5, on the way in

    """
}

test "a post on the outside of a turn has to move back past the truck's corner" {
  // The truck turns about -5,6.928. Its corner is 9.585 m from there, and the post's face 8.74 m.
  course = field(:rigid, "collect: -40,0\npost gatepost: 3.89,6.928 radius 0.15")
  route = Route.drive(course, List.filled_by(7, _ => 300))
  expect pinches(course, route, 0.25).map(pinch => widening(pinch)) == ["1.10 m"]
}

test "the five obstacles that were struck most are listed, most first" {
  names: List<Text> = ["a", "b", "c", "d", "e", "f"]
  expect most_struck(names, Tally { plans: 9000, first_strikes: [1, 1500, 200, 200, 2, 97] }) == """
    Of 9,000 steering plans tried, 2,000 drove from a clear path into an obstacle:
       75.0%       1,500  b
       10.0%         200  c
       10.0%         200  d
        4.8%          97  f
        0.1%           2  e

    """
  expect most_struck(names[..2], Tally { plans: 16, first_strikes: [0, 3] }).lines().size == 2
  expect most_struck(names[..1], Tally { plans: 16, first_strikes: [0] })
    == "Of 16 steering plans tried, none struck anything.\n"
}

test "the plan's last leg ends where the tanker stops" {
  course = field(:rigid, "collect: 5.98,0")
  expect steering_plan(Route.drive(course, [1, -2])) == """
    Steering plan, in degrees with left positive:
         0.0 m to    2.0 m    0.1
         2.0 m to    3.0 m   -0.2

    """
}

test "a plan that ends after an odd number of steps says just where" {
  course = field(:rigid, "collect: 4.03,0")
  expect steering_plan(Route.drive(course, [0])).ends_with("0.0 m to   1.05 m    0.0\n")
}

type Centimetres = Int where -1_000_000 <= it <= 1_000_000

// The claims about rounding call in_metres, as the code does.
test "a printed length reads back as the same length" (centimetres: Centimetres) {
  expect in_metres(centimetres).strip_suffix(" m")?.to_float() == F64(centimetres) / 100.0
}

test "a printed distance along the path reads back as the same distance" (steps: u16) {
  expect driven(steps).strip_suffix(" m")?.to_float() == F64(steps) / 20.0
}
