import ./textbook

// It's 8 m by 2 m, and faces east from the origin.
const body = Rectangle {
  centre: point(0.0, 0.0),
  heading: point(1.0, 0.0),
  half_length: 4.0,
  half_width: 1.0,
}

fn gap_to_fence(x1: F32, y1: F32, x2: F32, y2: F32) -> Text {
  clearance(body, Segment.between(point(x1, y1), point(x2, y2))).to_fixed(3)
}

test gap_to_fence {
  -9.0, 3.0, 9.0, 3.0 => "2.000"   // alongside
  7.0, 5.0, 9.0, 9.0  => "5.000"   // its end is off a corner
  4.0, 3.0, 6.0, 1.0  => "1.414"   // its side is off a corner
  6.0, 0.0, 9.0, 0.0  => "2.000"   // in line with the body
  -9.0, 1.0, 9.0, 1.0 => "0.000"   // touching
  0.0, 0.75, 0.0, 9.0 => "-0.250"  // poking into the side
  1.0, -9.0, 1.0, 9.0 => "-3.000"  // right through, with neither end inside
  0.0, 0.0, 0.5, 0.0  => "-1.000"  // wholly inside
  2.0, 2.0, 2.0, 2.0  => "1.000"   // with no length
}

expect clearance(body, Segment.post(point(7.0, 5.0), 0.5)) == 4.5
expect clearance(body, Segment.post(point(0.0, 1.25), 0.5)) == -0.25

type Decimetres = Int where -100 <= it <= 100
type Spot = (Decimetres, Decimetres)

fn at(spot: Spot) -> Point { point(F32(spot.0) / 10.0, F32(spot.1) / 10.0) }

test "clearance agrees with textbook geometry" (centre: Spot, start: Spot, end: Spot) {
  for degrees in 0..360 by 5 {
    angle = F32(degrees).to_radians()
    turned = Rectangle { ..body, centre: at(centre), heading: point(angle.cos(), angle.sin()) }
    corners = turned.corners().map(corner => corner.to_f64())
    expected = textbook.distance(corners, at(start).to_f64(), at(end).to_f64())
    found = clearance(turned, Segment.between(at(start), at(end)))
    expect F64(max(found, 0.0)).is_near(expected, 1e-4)
  }
}

expect contact(body, Segment.between(point(7.0, 5.0), point(7.0, 9.0))) == point(7.0, 5.0)

expect (contact(body, Segment.between(point(4.0, 3.0), point(6.0, 1.0))) - point(5.0, 2.0)).length()
  < 1e-5

// Rounding can leave a hair's gap across the body, and none across the fence.
test "a fence that runs along a body's side is never far from it" {
  for tenths in 1..100 {
    angle = (F64(tenths) / 10.0).to_radians()
    turned = Rectangle { ..body, heading: point(F32(angle.cos()), F32(angle.sin())) }
    for behind in 10..20 {
      start = offset(turned.centre, turned.heading, -F32(behind), 1.0)
      end = offset(turned.centre, turned.heading, 46.0, 1.0)
      expect clearance(turned, Segment.between(start, end)).abs() < 0.001
    }
  }
}

// The claim leaves out points that are this close.
test "a segment between points that all but coincide still has a direction" {
  end = point(each(0.0, 1e-44, -1e-30, 0.0009), each(0.0, -1e-44, 1e-20))
  segment = Segment.between(point(0.0, 0.0), end)
  expect segment.direction.length().is_near(1.0, 5e-7)
  expect segment.middle.length() < 0.0005 and segment.half_length < 0.0005
}
