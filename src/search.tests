import ./motion { hose_outlet }
import ./samples { course_of, field, gate, lane, tanker }

const quick = Settings { budget: 200, cells: 2 }

test "the best path splits a gate's spare room evenly, or what it lacks" {
  set_time_limit(120s)
  width = each(2.9, 2.54, 2.46, 2.1)
  best = search(lane(gate(width)), quick).best
  expect F64(best.tightest.metres).is_near((width - 2.5) / 2.0, 0.005)
  expect best.verdict == if width > 2.5 { :passes } else { :strikes }
}

test "a second attempt tries more plans, and does no worse" {
  set_time_limit(120s)
  course = lane(gate(2.7))
  (once, twice) = (search(course, quick), search(course, Settings { ..quick, attempts: 2 }))
  expect twice.tally.plans > once.tally.plans
  expect twice.best.tightest.metres >= once.best.tightest.metres - 0.001
}

test "a blocked lane is blamed on what blocks it" {
  found = search(lane("fence shut gate: 1,-2 1,2"), Settings { ..quick, is_cross_checked: true })
  expect found.best.verdict == :falls_short and found.best.plan.is_empty()
  expect found.tally.first_strikes.find_max_by(count => count) == 0
}

test "if every first leg runs into a wall, each attempt counts its sixteen once" {
  attempts = each(1, 3)
  course = field(:rigid, "collect: 20,0\nfence wall: 0.2,-50 0.2,50")
  expect search(course, Settings { ..quick, attempts }).tally
    == Tally { plans: 16 * attempts, first_strikes: [16 * attempts, 0] }
}

test "a tanker that's already there passes at once" {
  found = search(field(:semi, "collect: -14,3"), quick)
  expect found.best.verdict == :passes and found.tally.plans == 0
}

test "a path that strikes goes on past a blocked hose too, as the plain version does" {
  set_time_limit(120s)
  drawing = "building shed: -3,1.8 3,1.8 3,2 -3,2\n{gate(2.4).replace(": 4,", ": 2,")}"
  text = samples.lane_text(drawing).replace("collect: 11,0", "collect: 2.7,2.7")
  course = course_of(tanker(:rigid), text)
  best = search(course, Settings { ..quick, is_cross_checked: true }).best
  expect best.verdict == :strikes and best.plan.size == 2

  // It stops within a step of the line from the collection point past the shed's corner.
  outlet = hose_outlet(course.vehicle, best.end())
  expect 0.0 < outlet.x - (2.7 + (2.7 - outlet.y) * 0.3 / 0.7) < 0.06
}

// A fence crosses a yard. One gateway is straight ahead of the truck, which is 2.5 m wide, and the
// other is off to the left.
fn two_gateways(ahead: F64, left: F64) -> Course {
  drawing = """
    start: 0,0 bearing 90
    collect: 22,0
    edge yard: -8,-2.5 24,-2.5 24,7 -8,7 -8,-2.5
    fence: 12,-2.5 12,{-ahead / 2.0}
    fence: 12,{ahead / 2.0} 12,{4.0 - left / 2.0}
    fence: 12,{4.0 + left / 2.0} 12,7
    """
  course_of(tanker(:rigid), drawing)
}

test "a gateway that's just too narrow doesn't hide one that's wide enough" {
  course = two_gateways(each(0.0, 2.45, 2.49), each(2.54, 2.6))
  expect search(course, Settings { cells: 2 }).best.verdict == :passes
}

test "a large margin gets a path with more room, and both searches are counted" {
  set_time_limit(120s)
  course = field(:rigid, "collect: 20,0\npost: 10,2 radius 0")
  settings = Settings { ..quick, budget: 2000 }
  (usual, roomy) = (for_margin(course, settings, 0.25), for_margin(course, settings, 2.0))
  expect usual.best.tightest.metres < 2.0 <= roomy.best.tightest.metres

  var tally = search(course.with_ample_clearance(2.0), settings).tally
  tally.add(usual.tally)
  expect roomy.tally == tally
}

// A road that's 6 m wide. The rigid tanker stops after 5 m, and can't turn round in it.
fn dead_end(drawing: Str) -> Course {
  text =
    samples.roadside_text("0,-3", "7.98,-3", "exit west road: -60,1 -60,-7 1,-7 1,1\n{drawing}")
  course_of(tanker(:rigid), text)
}

test "a dead end doesn't pass, and shows the path that it gets without its exits" {
  set_time_limit(120s)
  (course, margin) = (dead_end(""), each(F32(0.25), 1.5))
  (found, inward) =
    (for_margin(course, quick, margin), for_margin(course.without_exits(), quick, margin))
  expect found.has_way_in and found.best.verdict == :stays_in and found.best.exit is none
  expect found.best.poses == inward.best.poses and found.tally.plans > inward.tally.plans
}

test "a gate on the way out has its spare room split evenly too, and its strikes counted" {
  set_time_limit(120s)
  width = each(2.7, 2.3)
  text = samples.lane_text("{gate(width)}\n{samples.exit_from(5.0)}")
    .replace("collect: 11,0", "collect: 4,0")
  found = search(course_of(tanker(:rigid), text), Settings { ..quick, is_cross_checked: true })

  expect found.has_way_in and found.best.exit == 0 and found.tally.first_strikes[0] > 0
  expect found.best.verdict == if width > 2.5 { :passes } else { :strikes }
  expect F64(found.best.tightest.metres).is_near((width - 2.5) / 2.0, 0.01)
}

test "no way in is claimed where there's only one that strikes, or none" {
  set_time_limit(120s)
  (blockage, verdict) = each((gate(2.1), route.Verdict.strikes), ("fence: 4,-2 4,2", :falls_short))
  found = search(lane("{blockage}\n{samples.exit_from(0.0)}"), quick)
  expect found.best.verdict == verdict and not found.has_way_in
}

test "the best path turns round in an open field, and leaves the way that it came" {
  set_time_limit(120s)
  course = field(:rigid, "collect: 12,0\n{samples.exit_from(-60.0, 1.0)}")
  best = search(course, Settings { budget: 20_000, cells: 1 }).best
  expect best.verdict == :passes and best.way_out().any(pose => pose[0].heading.x < 0.0)
}
