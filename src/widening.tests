import random
import ./geometry { point }
import ./samples { field }

// The truck is 2.5 m wide, and its front goes straight from 0,0 to 20,0.
fn along_straight(drawing: Str, margin: F32) -> List<Pinch> {
  course = field(:rigid, "collect: 22.98,0\n{drawing}")
  pinches(course, Route.drive(course, List.filled_by(10, _ => 0)), margin)
}

test "places under the margin are listed, worst first" {
  found = along_straight(
    "post near: 4,1.45 radius 0.1\npost struck: 8,-1.15 radius 0.1\npost clear: 12,1.7 radius 0.1",
    0.25,
  )
  expect found.map(pinch => (pinch.obstacle, pinch.worst.at))
    == [(1, point(8.0, -1.15)), (0, point(4.0, 1.45))]
  expect found[0].worst.gap.is_near(-0.2, 1e-4) and found[1].worst.gap.is_near(0.1, 1e-4)
}

test "with no margin, a touch is still listed" {
  expect along_straight("post: 4,1.3 radius 0\nfence: 8,1.25 9,1.25", 0.0)
      .map(pinch => pinch.obstacle)
    == [1]
}

test "one obstacle can pinch in several places, each with its own length" {
  found = along_straight("fence: 2,3 2,1.35 8,1.35 8,3 15,3 16,1.15 17,3", 0.25)
  expect found.size == 2
  expect found[0].worst.gap.is_near(-0.1, 1e-4) and found[0].length() < 0.5
  expect found[1].worst.gap.is_near(0.1, 1e-4) and found[1].length().is_near(6.0, 0.5)
}

test "an overlap is as deep whether its fence is drawn in one piece or many" {
  // The front left corner ends at 20,1.25, which is 0.707 m over the line x + y = 20.25.
  pieces = each(1, 60)
  points = List.filled_by(pieces + 1, i => {
    along = 3.0 * F64(i) / F64(pieces)
    "{18.0 + along},{2.25 - along}"
  })

  expect along_straight("fence: {points.join(" ")}", 0.0)[0].worst.gap.is_near(-0.707, 0.001)
}

// The claims say which obstacles are listed. This says where on them.
test "every close shave is in a listed place, and every place is too close" (
  kind: samples.Kind,
  seed: u32,
) {
  var rng = random.new(seed)
  verge = List.filled_by(6, i => "{2 * i + 1},{F64(rng.between(11, 22)) / 10.0}")
  course =
    field(kind, "collect: -40,0\nfence: {verge.join(" ")}\npost: 6,-1.6 radius 0.{rng.below(4)}")
  route = Route.drive(course, List.filled_by(6, _ => rng.between(-40, 40)))
  margin = F32(rng.below(8)) / 10.0
  found = pinches(course, route, margin)
  expect found.all(pinch => pinch.worst.gap <= 0.0 or pinch.worst.gap < margin)
  for pose in route.poses {
    for i, body in course.vehicle.bodies {
      rectangle = outline(body, pose[i])
      for barrier in course.farm.barriers {
        gap = clearance(rectangle, barrier.segment)
        if gap > 0.0 and gap >= margin { continue }
        place = contact(rectangle, barrier.segment)
        expect found.any(pinch => {
          pinch.obstacle == barrier.obstacle
            and pinch.worst.gap <= gap
            and pinch.spots.any(spot => (spot - place).length() < 0.71)
        })
      }
    }
  }
}
