import random
import ./motion { rounded }
import ./samples { big_field, course_of, field, tanker }

test "the tanker has to start clear of everything" {
  expect field(:semi, "collect: 9,9\npost stump: -12,1.4 radius 0.1") succeeds
  expect field(:semi, "collect: 9,9\npost stump: -12,1.3 radius 0.1") fails Mistake {
    message: "at the start, the trailer touches stump",
    ..,
  }
}

test "the tanker has to start on the track" {
  expect field(:semi, "collect: 9,9\nbuilding barn: -20,-9 9,-9 9,9 -20,9") fails Mistake {
    message: "at the start, the truck is off the track",
    ..,
  }

  elsewhere = "start: 0,0 bearing 0\ncollect: 9,9\nedge: 5,5 9,5 9,9 5,5"
  expect course_of(tanker(:rigid), elsewhere) fails Mistake { .. }
}

// The semi's bodies run from -14.3,0 to 0,0, and the trailer is the wider, at 2.55 m.
fn exit_at_the_start(drawing: Str) -> Text? {
  course = field(:semi, "collect: 9,9\n{drawing}")
  course.farm.exits[try course.exit_around(rounded(course.start))].name
}

test "a tanker is inside an exit only if every corner of every body is" {
  expect exit_at_the_start("exit a: -14.31,-1.28 0.01,-1.28 0.01,1.28 -14.31,1.28") == "a"
  (west, east, north) = each((-14.29, 1.0, 2.0), (-15.0, -0.01, 2.0), (-15.0, 1.0, 1.27))
  expect exit_at_the_start("exit a: {west},-2 {east},-2 {east},{north} {west},{north}") is none
}

test "only the corners have to be inside an exit, so a notch may come between them" {
  expect exit_at_the_start("exit a: -15,-2 1,-2 1,2 -8,2 -9,-1 -10,2 -15,2") == "a"
  expect exit_at_the_start("exit a: -15,-2 1,-2 1,2 -13,2 -14.3,1 -15,2") is none
}

test "two exits' outlines don't add up to one, even if they share a name" {
  expect exit_at_the_start("exit a: -15,-2 -2,-2 -2,2 -15,2\nexit a: -7,-2 1,-2 1,2 -7,2") is none
}

test "the first-named exit wins a tie" {
  around = "-20,-9 9,-9 9,9 -20,9"
  expect exit_at_the_start("exit b: {around}\nexit a: {around}") == "b"
  expect exit_at_the_start("exit a: 5,5 6,5 6,6\nexit b: {around}\nexit a: {around}") == "a"
}

test "an exit never blocks the hose" {
  course = field(:rigid, "collect: 2,0\nexit: 0.5,-9 9,-9 9,9 0.5,9")
  expect course.hose_reaches(rounded(course.start))
}

// The exit covers little but the corners, so the truck's axle is far outside it.
test "the quick look never misses an exit that a leg ends in" (seed: u32) {
  var rng = random.new(seed)
  vehicle = samples.any_tanker(edit rng)
  open = big_field(vehicle, "collect: 0,0")
  arc = open.arc(rng.between(-vehicle.lock, vehicle.lock))
  var pose = open.start, points = List<Text>()
  for _ in 0..leg_steps { pose = motion.advance(vehicle, pose, arc) }

  // A spike runs out to each corner from a hub that's far ahead.
  for i, body in vehicle.bodies {
    for corner in outline(body, pose[i].rounded()).corners() {
      points.push("900,0 {corner.x - 0.01},{corner.y + 0.002} {corner.x - 0.01},{corner.y - 0.002}")
    }
  }

  course = big_field(vehicle, "collect: 0,0\nexit: {points.join(" ")}")
  expect course.could_end_near(rounded(course.start))
  expect not course.could_end_near(rounded(lined_up(vehicle, point(-99.0, 0.0), point(1.0, 0.0))))
}
