import random
import ./geometry { Segment, clearance, contact, offset, point }
import ./motion { outline }
import ./route { Plan }
import ./samples { divided_lane, exit_from, field }
import ./spots { Ways }
import ./sweep { Sweep }
import ./textbook { Place }

// These tests stop at `find_places`, since a post's position may raise its move past the shortest.
// posts.tests covers the rest of `pinches`.

// The truck is 2.5 m wide, and its front goes straight from 0,0 to 20,0.
fn along_straight(drawing: Str, margin: F32) -> List<Pinch> {
  course = field(:rigid, "collect: 22.98,0\n{drawing}")
  find_places(course, Route.drive(course, List.filled_by(10, _ => 0)), margin)
}

test "places under the margin are listed, worst first" {
  found = along_straight(
    "post near: 4,1.45 radius 0.1\npost struck: 8,-1.15 radius 0.1\npost clear: 12,1.7 radius 0.1",
    0.25,
  )
  expect found.map(pinch => (pinch.obstacle, pinch.worst.at))
    == [(1, point(8.0, -1.15)), (0, point(4.0, 1.45))]
  expect found[0].worst.metres_to_move.is_near(0.45, 1e-4)
    and found[1].worst.metres_to_move.is_near(0.15, 1e-4)
}

test "with no margin, a touch is still listed" {
  expect along_straight("post: 4,1.3 radius 0\nfence: 8,1.25 9,1.25", 0.0)
      .map(pinch => pinch.obstacle)
    == [1]
}

test "one obstacle can pinch in several places, each with its own length" {
  found = along_straight("fence: 2,3 2,1.35 8,1.35 8,3 15,3 16,1.15 17,3", 0.25)
  expect found.size == 2
  expect found[0].worst.metres_to_move.is_near(0.35, 1e-4) and found[0].length() < 0.5
  expect found[1].worst.metres_to_move.is_near(0.15, 1e-4) and found[1].length().is_near(6.0, 0.5)
}

test "an overlap is as deep whether its fence is drawn in one piece or many" {
  // The front left corner ends at 20,1.25, which is 0.707 m over the line x + y = 20.25.
  pieces = each(1, 60)
  points = List.filled_by(pieces + 1, i => {
    along = 3.0 * F64(i) / F64(pieces)
    "{18.0 + along},{2.25 - along}"
  })

  expect along_straight("fence: {points.join(" ")}", 0.0)[0].worst.metres_to_move
    .is_near(0.707, 0.001)
}

// The claims say which obstacles are listed. This says where on them.
test "every close shave is in a listed place, and every place is too close" (
  kind: samples.Kind,
  seed: u32,
) {
  var rng = random.new(seed)
  verge = List.filled_by(6, i => "{2 * i + 1},{F64(rng.between(11, 22)) / 10.0}")
  course =
    field(kind, "collect: -40,0\nfence: {verge.join(" ")}\npost: 6,-1.6 radius 0.{rng.below(4)}")
  route = Route.drive(course, List.filled_by(6, _ => rng.between(-40, 40)))
  margin = F32(rng.below(8)) / 10.0
  found = find_places(course, route, margin)
  expect found.all(
    pinch => pinch.worst.metres_to_move >= F64(margin) or pinch.worst.metres_to_move > 0.0
  )
  for pose in route.poses {
    for i, body in course.vehicle.bodies {
      rectangle = outline(body, pose[i])
      for barrier in course.farm.barriers {
        gap = clearance(rectangle, barrier.segment)
        if gap > 0.0 and gap >= margin { continue }
        place = contact(rectangle, barrier.segment)
        expect found.any(pinch => {
          pinch.obstacle == barrier.obstacle
            and pinch.worst.metres_to_move >= F64(margin) - F64(gap)
            and pinch.spots.any(spot => (spot - place).length() < 0.71)
        })
      }
    }
  }
}

// Says whether a point that's moved this far, in some direction, leaves every body this much room.
fn can_move_clear(
  swept: [List<Place>],
  from: Place,
  metres: F64,
  room: F64,
  per_degree: Int,
) -> Bool {
  for i in 0..360 * per_degree {
    angle = (F64(i * 137) / F64(per_degree)).to_radians()  // This order finds a good one soon.
    to = from + Place { x: angle.cos(), y: angle.sin() } * metres
    if swept.all(corners => textbook.distance(corners, to, to) > room) { return true }
  }

  false
}

fn check_widening(kind: samples.Kind, seed: u32) {
  var rng = random.new(seed)
  open = field(kind, "collect: -40,0")
  turn = rng.between(-300, 300)
  plan: Plan = List.filled_by(7, _ => turn + rng.between(-100, 100))
  poses = Route.drive(open, plan).poses

  // A post, or the end of a fence, stands near where a front corner of the truck passes.
  truck = outline(open.vehicle.bodies[0], poses[rng.between(120, 280)][0])
  side: F32 = if rng.chance(0.5) { 1.0 } else { -1.0 }
  aside = F32(rng.between(7, 18)) / 10.0
  tip = offset(truck.centre, truck.heading, truck.half_length, side * aside)
  end = offset(tip, truck.heading, F32(rng.between(-3, 3)), side * F32(rng.below(3)))
  shape = if rng.chance(0.4) {
    "post: {tip.x},{tip.y} radius 0.{rng.below(4)}"
  } else {
    "fence: {tip.x},{tip.y} {end.x},{end.y}"
  }

  course = field(kind, "collect: -40,0\n{shape}")
  margin = F32([0.0, 0.1, 0.25, 1.0, 3.0][rng.below(5)])
  check_first_obstacle(course, Route.drive(course, plan), margin, edit rng)
}

fn check_first_obstacle(course: Course, route: Route, margin: F32, edit rng: random.Rng) {
  found = find_places(course, route, margin)

  // The report rounds it up, past a mere touch.
  lacking = found.first().map(pinch => pinch.worst.metres_to_move) else 0.0
  printed = ((lacking * 100.0).floor() + 1.0) / 100.0
  var swept = List<List<Place>>()
  for i, body in course.vehicle.bodies {
    for pose in route.poses {
      swept.push(outline(body, pose[i]).corners().map(at => at.to_f64()))
    }
  }

  rng.shuffle(edit swept)  // so that a bad direction is soon ruled out
  Segment { middle, direction, half_length, radius } = course.farm.barriers[0].segment

  // With no room and no size, an obstacle may end in a notch that lies between two whole degrees.
  per_degree = if half_length == 0.0 and margin + radius == 0.0 { 10 } else { 1 }
  for thirds in -3..=3 {
    place = middle + direction * (half_length * F32(thirds) / 3.0)
    expect can_move_clear(swept, place.to_f64(), printed + 0.005, F64(margin + radius), per_degree)
  }
}

test "an obstacle that's moved back as listed leaves the whole path its margin" (
  kind: samples.Kind,
  seed: u32,
) {
  set_time_limit(120s)
  check_widening(kind, seed)
}

test "a fence that reaches past the middle of the swept ground is moved far enough" {
  check_widening(:rigid, 39)
  check_widening(:semi, 664)
}

test "a post in the middle of a turning circle isn't struck, but may have to leave it" {
  // The truck sweeps the ground from 3.517 m to 7.823 m around this post.
  course = field(:rigid, "collect: -40,0\npost: -5,4.767 radius 0")
  [pinch] = find_places(course, Route.drive(course, List.filled_by(16, _ => 400)), 4.0)
    else panic("expected one place")
  expect not pinch.worst.is_struck and pinch.worst.metres_to_move.is_near(7.823 + 4.0, 0.002)
}

test "a place covers all of a wall that's too close, and not just its nearest point" {
  course = field(:rigid, "collect: 1,0\nfence wall: -20,1.35 20,1.35")
  [pinch] = find_places(course, Route.drive(course, []), 0.25) else panic("expected one place")
  expect pinch.length().is_near(6.4, 0.5)
}

test "the stop belongs to the way in, and the step after it to the way out" {
  // The truck stops with its tail at -1,0. Each post is 0.2 m from its side.
  (east, ways) = each((-1.12, Ways.way_in), (-1.08, :both), (5.12, :both), (5.18, :way_out))
  course = field(:rigid, "collect: 7.98,0\npost: {east},1.45 radius 0\n{exit_from(2.98)}")
  expect find_places(course, Route.drive(course, [0, 0, 0, 0, 0]), 0.25)
      .map(pinch => pinch.worst.ways)
    == [ways]
}

// The truck stops after 12 m, and then drives a full circle and on, a little to one side of its way
// in.
fn looping_plan(edit rng: random.Rng) -> Plan {
  List.filled_by(26, leg => if 6 <= leg < 22 { 381 + rng.between(-15, 15) } else { 0 })
}

// A post or a fence stands close to ground that both ways cover.
fn passed_twice(edit rng: random.Rng) -> Course {
  (east, south) = (F64(rng.between(30, 110)) / 10.0, F64(rng.between(-18, -8)) / 10.0)
  shape = if rng.chance(0.5) {
    "post: {east},{south} radius 0.{rng.below(3)}"
  } else {
    "fence: {east},{south} {east + F64(rng.between(-2, 2))},{south - F64(rng.below(2))}"
  }

  field(:rigid, "collect: 14.98,0\n{shape}\n{exit_from(40.0)}")
}

test "a place that's passed twice is listed once, with the ways that lack the margin" (seed: u32) {
  var rng = random.new(seed)
  course = passed_twice(edit rng)
  (route, margin) = (Route.drive(course, looping_plan(edit rng)), F32(rng.below(6)) / 10.0)
  is_close = [route.poses[..=240], route.poses[241..]].map(poses => {
    poses.any(pose => is_too_close(gap_between(course, pose, 0, course.farm.barriers[0]), margin))
  })

  found = find_places(course, route, margin).map(pinch => pinch.worst.ways)
  expect found.any(ways => ways is not :way_out) == is_close[0]
  expect found.any(ways => ways is not :way_in) == is_close[1]
  expect found.size <= 1 or course.farm.shapes[0].kind is :fence
}

fn check_passed_twice(seed: u32) {
  var rng = random.new(seed)
  course = passed_twice(edit rng)
  route = Route.drive(course, looping_plan(edit rng))
  check_first_obstacle(course, route, F32([0.0, 0.25, 1.0][rng.below(3)]), edit rng)
}

test "moving a place that's passed twice as listed leaves the margin both ways" (seed: u32) {
  set_time_limit(120s)
  check_passed_twice(seed)
}

test "with no margin, a mere point may be moved into a notch" { check_passed_twice(4239) }

test "with no margin, a fence outside a tight turn is moved past the corner's notches" {
  check_passed_twice(4159371790)

  // That seed's fence, moved south as a whole. Its end alone would fit in a notch after 1.46 m.
  var rng = random.new(4159371790)
  course = passed_twice(edit rng)
  route = Route.drive(course, looping_plan(edit rng))
  [pinch] = find_places(course, route, 0.0) else panic("expected one place")
  shift = textbook.unit(F64(-86.0).to_radians()) * (F64(pinch.centimetres_to_move()) / 100.0)
  ends = course.farm.shapes[0].points.map(end => end.to_f64() + shift)
  for pose in route.poses {
    corners = outline(course.vehicle.bodies[0], pose[0]).corners().map(at => at.to_f64())
    expect textbook.distance(corners, ends[0], ends[1]) > 0.0
  }

  expect pinch.centimetres_to_move() == 150
}

test "a post between the two ways can't just be moved from one towards the other" {
  // The truck's sides pass 3.5 m from the post, on its way east and again as it comes back.
  course = field(:rigid, "collect: 32.98,0\npost: 14,4.75 radius 0\n{exit_from(45.0)}")
  plan: Plan =
    List.filled_by(15, _ => 0) + List.filled_by(7, _ => 400) + [221] + List.filled_by(15, _ => 0)
  [pinch] = find_places(course, Route.drive(course, plan), 3.7) else panic("expected one place")
  expect pinch.worst.ways == :both and pinch.worst.metres_to_move.is_near(4.75 + 1.25 + 3.7, 0.02)
}

// Returns each place's way and its listed centimetres, from south to north.
fn in_strip(strip: F64, drawing: Str, margin: F32) -> List<(Ways, Int)> {
  (course, route) = divided_lane(strip, drawing)
  find_places(course, route, margin)
    .sorted_by(pinch => pinch.worst.at.y)
    .map(pinch => (pinch.worst.ways, pinch.centimetres_to_move()))
}

test "an obstacle that lacks the margin on two opposite sides is listed for each" {
  pillar = each(
    "building: 0,-0.25 0.6,-0.25 0.6,0.2 0,0.2",
    "edge: 0,-0.25 0.6,-0.25 0.6,0.2 0,0.2 0,-0.25",
    "fence: 0,-0.25 0,0.2",
    "post pair: 0,-0.2 radius 0.05\npost pair: 0,0.15 radius 0.05",
  )
  expect in_strip(0.69, pillar, 0.25) == [(:way_in, 16), (:way_out, 11)]
}

test "an obstacle that's too thin to cut back is moved clear of the whole path" {
  // The far side of the way out is at y = 3.475.
  expect in_strip(0.69, "building: 0,-0.2 0.6,-0.2 0.6,0.25 0,0.25", 0.4) == [(:both, 408)]
}

// Between straight ways, the right answer follows from how far north and south a shape reaches.
fn check_between_ways(seed: u32, margins: [F64] = [0.25, 0.4, 1.0]) {
  var rng = random.new(seed)
  (strip, margin) = (F64(rng.between(1, 20)) / 10.0 + 0.03, margins[rng.below(margins.size)])

  // The corners lie on an ellipse, which may reach into both ways.
  (long, wide, turn) =
    (0.1 + 2.0 * rng.float(), rng.float() * (strip / 2.0 + 0.3), 6.3 * rng.float())
  count = rng.between(2, 6)
  corners = List.filled_by(count, i => {
    textbook.unit(turn + 6.28 * F64(i) / F64(count)).times(Place { x: long, y: wide })
  })

  points = corners.map(corner => "{corner.x},{corner.y}").join(" ")
  found = in_strip(strip, "{if count == 2 { "fence" } else { "building" }}: {points}", F32(margin))
  norths = corners.map(corner => corner.y).sorted()
  (south, north, clear) = (-norths[0], norths[count - 1], strip / 2.0 - margin)
  var expected: List<(Ways, F64)> = [(:way_in, south - clear), (:way_out, north - clear)]
  if clear < 0.0 {
    expected = [(:both, min(south, north) + 2.0 * samples.hairpin_radius - clear)]
  }

  expected.retain(((_, metres)) => metres > 0.0)
  expect found.map(((ways, _)) => ways) == expected.map(((ways, _)) => ways)
  for i, (_, centimetres) in found {
    expect -1e-4 < F64(centimetres) / 100.0 - expected[i].1 < 0.0102
  }
}

test "between two ways, each side is cut back just enough, or else it all moves out" (seed: u32) {
  set_time_limit(120s)
  check_between_ways(seed, [0.0, 0.05, 0.1, 0.25, 0.4, 1.0])
}

test "a fence that slants gently from one way to the other gets the right moves" {
  check_between_ways(2421351792)
}

test "a wall between two ways gets the right moves when part of it lacks only a hair" {
  check_between_ways(3145751)
}

test "a tip between two ways gets the right move when a corner strikes it and sweeps past" {
  check_between_ways(5664)
}

test "with a small margin, a post between two ways needs only a small move" {
  expect in_strip(0.51, "post: 0,-0.05 radius 0.15", 0.1) == [(:way_in, 5)]
  expect in_strip(0.31, "post: 0,-0.05 radius 0.15", 0.0) == [(:way_in, 5)]
}

test "at any margin, no shorter move than a post's listed one leaves that margin" (seed: u32) {
  set_time_limit(120s)
  var rng = random.new(seed)
  (margin, radius) = (F32([0.0, 0.05, 0.1, 0.25, 0.5][rng.below(5)]), F32(rng.between(1, 3)) / 10.0)
  strip = 2.0 * F64(margin + radius) + 0.2 * (rng.float() - 0.75)
  drawn = point(F32(6.0 + 3.0 * rng.float()), F32(0.4 * (rng.float() - 0.5)))
  (course, route) = divided_lane(strip, "post: {drawn.x},{drawn.y} radius {radius}", rng.below(5))
  [pinch] = find_places(course, route, margin) else return

  // The outlines that rule out one place are likely to rule out the next.
  var outlines = route.poses.map(pose => outline(course.vehicle.bodies[0], pose[0]))
  shorter = pinch.centimetres_to_move() - 2
  for north in -shorter..=shorter {
    for east in -shorter..=shorter by 5 {
      if east * east + north * north > shorter * shorter { continue }
      moved = Segment.post(pinch.worst.at + point(F32(east), F32(north)) / 100.0, radius)
      i = outlines.find_where(body => clearance(body, moved) < margin + 0.001)
        else panic("{east},{north} cm is enough, but {shorter + 2} are listed")
      outlines[..=i].rotate_right(1)
    }
  }
}

fn check_every_point(seed: u32) {
  var rng = random.new(seed)
  corners =
    List.filled_by(rng.between(2, 3), _ => "{18.0 * rng.float()},{1.3 + 11.0 * rng.float()}")
  course = field(:rigid, "collect: 14.98,0\nfence: {corners.join(" ")}\n{exit_from(40.0)}")
  (route, margin) =
    (Route.drive(course, looping_plan(edit rng)), F32([0.1, 0.25, 1.0][rng.below(3)]))
  (found, swept) = (find_places(course, route, margin), Sweep.new(course.vehicle, route.poses))
  for barrier in course.farm.barriers[..corners.size - 1] {
    for i in -100..=100 {
      at = barrier.segment.middle
        + barrier.segment.direction * (barrier.segment.half_length * F32(i) / 100.0)
      needed = swept.move_clear([Segment.post(at, 0.0)], margin).metres
      expect needed == 0.0 or found.any(pinch => {
        F32(pinch.centimetres_to_move()) / 100.0 > needed - 0.005
          and pinch.spots.any(spot => (spot - at).length() < 1.0)
      })
    }
  }
}

test "each point of a long fence by a loop is in a place whose distance is enough for it" (
  seed: u32,
) {
  set_time_limit(120s)
  check_every_point(seed)
}
