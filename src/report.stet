// Puts a search's findings into words.
import ./course { Course, leg_steps }
import ./geometry { centimetres_down }
import ./motion { hose_is_long_enough, hose_outlet, step_length }
import ./places { Pinch }
import ./plans { Tally }
import ./route { Route, Verdict }
import ./spots { Ways }

const most_struck_count = 5

const passing_headline = "PASS: this path keeps clear all the way, and stops within hose reach."

const passing_visit_headline =
  "PASS: this path keeps clear all the way, stops within hose reach, and gets out."

const caveat = "That isn't proof that none exists: the search tries many plans, but not every one."

pub fn headline(verdict: Verdict, has_exit: Bool, has_way_in: Bool) -> Text {
  claim result.starts_with("PASS") == (verdict is :passes)
  claim verdict is :passes or result.contains("isn't proof that none exists")
  claim result.contains("A way in was found") == (has_way_in and verdict is not :passes)

  if verdict is :passes {
    return if has_exit { passing_visit_headline } else { passing_headline }
  }

  warning = "No passing path was found.\n" + caveat
  if has_way_in { warning + "\nA way in was found, but no clear way out." } else { warning }
}

fn in_metres(centimetres: Int) -> Text {
  size = centimetres.abs()
  "{if centimetres < 0 { "-" } else { "" }}{size / 100}.{(size % 100).zero_pad(2)} m"
}

// Rounds down to a centimetre, so that the room is never overstated.
pub fn room(metres: F32) -> Text {
  claim if 0.0 < metres < 0.01 {
    result == "under 0.01 m"
  } else {
    any printed: Int {
      result == in_metres(printed) and F64(printed) <= F64(metres) * 100.0 <= F64(printed + 1)
    }
  }

  if 0.0 < metres < 0.01 { "under 0.01 m" } else { in_metres(centimetres_down(F64(metres))) }
}

// It's exact, so that a plan can be driven as it's printed.
fn driven(steps: Int) -> Text {
  decimals = if steps % 2 == 0 { 1 } else { 2 }
  "{(F64(steps) * step_length).to_fixed(decimals)} m"
}

fn degrees(tenths: Int) -> Text { (F64(tenths) / 10.0).to_fixed(1) }

pub fn tightest_line(course: Course, route: Route) -> Text {
  claim if route.tightest.metres > 0.0 {
    result.starts_with("Tightest clearance: {room(route.tightest.metres)},")
  } else {
    result.starts_with("Tightest clearance: none,")
  }

  gap = route.tightest
  body = course.vehicle.bodies[gap.body]
  place = route.place_of(course, gap)
  name = course.farm.names[gap.barrier.obstacle]
  location = "at {course.farm.describe(place)}"
  if gap.metres > 0.0 {
    "Tightest clearance: {room(gap.metres)}, between the {body.name} and {name} {location}."
  } else {
    "Tightest clearance: none, as the {body.name} runs into {name} {location}."
  }
}

// It's empty unless the path stops within the hose's length, with a building in the way.
fn blocked_line(course: Course, route: Route) -> Text {
  if hose_is_long_enough(course.vehicle, route.at_stop(), course.farm.collection_point)
      and course.hose_blocker(route.at_stop()) is some(building) {
    "The hose is blocked by {course.farm.names[building]}.\n"
  } else {
    ""
  }
}

// It's empty unless the path gets out.
fn way_out_line(course: Course, route: Route) -> Text {
  name = course.farm.exits[route.exit else return ""].name
  "It stops after {driven(route.way_in().size - 1)}, and is out by {name} after {driven(route.way_out().size)} more.\n"
}

// It's empty unless the path had to get out, and doesn't.
fn no_way_out_line(course: Course, route: Route) -> Text {
  if course.needs_way_out() and route.exit is none { "No plan got out.\n" } else { "" }
}

// Says why a path that falls short is shown. It's from the search without the exits, so the one for
// a whole visit may still have found a way in.
fn fell_short_line(course: Course, route: Route, has_way_in: Bool) -> Text {
  if route.verdict is not :falls_short { return "" }
  no_plan = if has_way_in { "Without the exits, no plan" } else { "No plan" }
  "{no_plan} got there, even by running {room(course.deepest_overlap)} over obstacles.\n"
}

fn length_line(route: Route) -> Text {
  length = driven(route.poses.size - 1)
  if route.verdict is :falls_short {
    "The clear path that came nearest is {length} long.\n"
  } else if route.tightest.metres > 0.0 {
    "The best path found is {length} long.\n"
  } else {
    "The best path found runs over obstacles, and is {length} long.\n"
  }
}

fn steering_line(course: Course, route: Route) -> Text {
  sharpest = route.plan.map(steering => steering.abs()).max() else 0
  "It steers up to {degrees(sharpest)} degrees, of the {degrees(course.vehicle.lock)} allowed.\n"
}

fn outlet_line(course: Course, route: Route) -> Text {
  to_go = (hose_outlet(course.vehicle, route.at_stop()) - course.farm.collection_point).length()
  "It stops with the outlet {to_go.to_fixed(2)} m from the collection point, for a {course.vehicle.hose.length} m hose.\n"
}

// Says which path is shown, and how well it does. `has_way_in` is the search's finding.
pub fn summary(course: Course, route: Route, has_way_in: Bool) -> Text {
  claim result.starts_with(headline(route.verdict, not course.farm.exits.is_empty(), has_way_in))
    and result.contains(tightest_line(course, route))

  details = no_way_out_line(course, route)
    + fell_short_line(course, route, has_way_in)
    + length_line(route)
    + steering_line(course, route)
    + outlet_line(course, route)
    + way_out_line(course, route)
    + blocked_line(course, route)
  """
    {headline(route.verdict, course.needs_way_out(), has_way_in)}

    {details}{tightest_line(course, route)}

    """
}

// How far a place has to move back.
pub fn widening(pinch: Pinch) -> Text {
  spec lacking = pinch.worst.metres_to_move
  claim any printed: Int {
    result == in_metres(printed) and F64(printed - 1) <= lacking * 100.0 <= F64(printed)
  }

  in_metres(pinch.centimetres_to_move())
}

fn advice(course: Course, pinch: Pinch) -> Text {
  claim result.starts_with(course.farm.names[pinch.obstacle]) and result.ends_with(widening(pinch))

  place = course.farm.describe(pinch.worst.at)
  "{course.farm.names[pinch.obstacle]} at {place}, by {widening(pinch)}"
}

table when(ways: Ways) -> Str {
  :way_in  => ", on the way in"
  :way_out => ", on the way out"
  :both    => ", both ways"
}

fn destination(course: Course, pinch: Pinch) -> Text {
  if pinch.position is some(to) { ", to {course.farm.describe(to.place, to.decimals)}" } else { "" }
}

fn widening_line(course: Course, number: Int, pinch: Pinch) -> Text {
  claim result.contains(advice(course, pinch) + destination(course, pinch))

  stretch = if pinch.length() < 1.0 { "" } else { ", along about {pinch.length().to_fixed(0)} m" }
  struck = if pinch.worst.is_struck { " (struck)" } else { "" }
  ways = if course.needs_way_out() { when(pinch.worst.ways) } else { "" }
  "{"{number}".pad_start(4)}. {advice(course, pinch)}{destination(course, pinch)}{stretch}{struck}{ways}\n"
}

pub fn where_to_widen(course: Course, pinches: [Pinch], margin: F32) -> Text {
  claim result.starts_with("This path has") == pinches.is_empty()
  claim every i, pinch in pinches { result.contains(widening_line(course, i + 1, pinch)) }

  if pinches.is_empty() { return "This path has {margin} m to spare everywhere.\n" }

  var text = "To give this path {margin} m to spare, move these back:\n"
  for i, pinch in pinches {
    invariant every done in 0..i {
      text.contains(widening_line(course, done + 1, pinches[done]))
    }

    text += widening_line(course, i + 1, pinch)
  }

  text
}

// Ties are listed in the drawing's order.
pub fn most_struck(names: [Text], tally: Tally) -> Text {
  total = tally.first_strikes.sum()
  tried = "Of {tally.plans.with_commas()} steering plans tried"
  if total == 0 { return "{tried}, none struck anything.\n" }

  var text = "{tried}, {total.with_commas()} drove from a clear path into an obstacle:\n"
  ranked = List.filled_by(names.size, i => (tally.first_strikes[i], i)).sorted_by(pair => -pair.0)
  for (count, obstacle) in ranked.first_items(most_struck_count) {
    if count == 0 { break }
    share = (100.0 * F64(count) / F64(total)).to_fixed(1)
    text += "{share.pad_start(7)}%  {count.with_commas().pad_start(10)}  {names[obstacle]}\n"
  }

  text
}

pub fn steering_plan(route: Route) -> Text {
  var text = "Steering plan, in degrees with left positive:\n"
  for leg, steering in route.plan {
    (from, to) = (leg * leg_steps, min((leg + 1) * leg_steps, route.poses.size - 1))
    text += "{driven(from).pad_start(10)} to {driven(to).pad_start(8)}  {degrees(steering).pad_start(5)}\n"
  }

  text
}
