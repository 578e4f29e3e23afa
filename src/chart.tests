import random
import ./samples { exit_from, field }

fn way_out_from(x: F32, y: F32, drawing: Str) -> F32 {
  course = field(:rigid, "collect: 0,20\n{exit_from(30.0)}\n{drawing}")
  Chart.new(course).way_out(course, point(x, y))
}

test "in the open, the way out is a straight line, and nothing is left inside an exit" {
  expect way_out_from(0.3, 7.7, "").is_near(29.7, 1.0) and way_out_from(40.0, 0.0, "") < 1.0
}

test "the way out goes round a fence, however that lies on the squares" {
  (south, north) = each((10.0, 10.0), (10.5, 10.5), (-5.0, 15.0))
  around = way_out_from(-6.0, -40.0, "fence: {south},-50 {north},40")
  expect 95.0 < around < 115.0
}

test "where no way is shown, a nearer place still comes first" {
  wall = "fence: 10,-50 10,50"
  expect cut_off < way_out_from(5.0, 0.0, wall) < way_out_from(0.0, 0.0, wall)
}

test "before the stop, the way goes by a place where the hose reaches" {
  course = field(:rigid, "collect: 0,20\n{exit_from(30.0)}")
  expect Chart.new(course).way_in_and_out(course, point(0.0, 0.0)).is_near(46.0, 2.0)

  // The hatch is on the shed's far side.
  shed = field(:rigid, "collect: 0,20\n{exit_from(30.0)}\nbuilding: -9,19 50,19 50,20 -9,20")
  expect Chart.new(shed).way_in_and_out(shed, point(0.0, 0.0)).is_near(64.0, 2.0)
}

test "a gap that's too narrow for the tanker is the way only if there's no other" (seed: u32) {
  var rng = random.new(seed)
  (east, south) = (10.0 + rng.float(), rng.float())
  fence = "fence: {east},-50 {east},{south}\nfence: {east},"
  expect way_out_from(0.0, 0.0, "{fence}{south + 2.55} {east},40") < 33.0
  expect 60.0 < way_out_from(0.0, 0.0, "{fence}{south + 2.45} {east},40") < 70.0
  expect narrow_toll < way_out_from(0.0, 0.0, "{fence}{south + 2.45} {east},50") < cut_off
}
