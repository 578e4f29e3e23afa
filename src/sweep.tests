import ./route { Route }
import ./samples { field }

test "the shortest move is straight out from the nearest side or corner" {
  // The truck is 2.5 m wide, and its front goes from 0,0 to 4,0.
  (at, direction, metres) = each(
    (point(1.0, 1.35), point(0.0, 1.0), 0.25),
    (point(1.0, -1.0), point(0.0, -1.0), 0.6),
    (point(3.9, 0.2), point(1.0, 0.0), 0.45),
    (point(4.1, 1.35), point(0.7071, 0.7071), 0.2086),
  )
  course = field(:rigid, "collect: -40,0")
  swept = Sweep.new(course.vehicle, Route.drive(course, [0, 0]).poses)
  move = swept.move_clear([Segment.post(at, 0.1)], 0.25)
  expect (move.direction - direction).length() < 1e-3 and F64(move.metres).is_near(metres, 1e-3)
}
