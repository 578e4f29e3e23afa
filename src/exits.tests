import math { pi }
import random
import ./geometry { point }
import ./textbook

// Each corner is at its own bearing from the middle, so the outline may be concave but never
// crosses itself.
fn any_exit(edit rng: random.Rng, middle: Point) -> Exit {
  count = if rng.chance(0.5) { rng.between(3, 12) } else { rng.between(30, 100) }
  Exit.new("any", List.filled_by(count, i => {
    angle = 2.0 * pi * (F64(i) + rng.float() / 3.0) / F64(count)
    middle + point(F32(angle.cos()), F32(angle.sin())) * F32(rng.between(2, 30))
  }))
}

// The angle that an outline turns through, as seen from a place.
fn winding(points: [Point], place: Point) -> F64 {
  var total = 0.0
  for i in 1..points.size {
    (a, b) = ((points[i - 1] - place).to_f64(), (points[i] - place).to_f64())
    total += a.cross(b).atan2(a.dot(b))
  }

  total
}

test "a place is inside just when the outline winds round it" (seed: u32) {
  var rng = random.new(seed)
  middle = point(F32(rng.between(-1400, 1400)), F32(rng.between(-1400, 1400)))
  exit = any_exit(edit rng, middle)
  for _ in 0..50 {
    // Many places are level with a corner.
    north = if rng.chance(0.3) {
      exit.points[rng.below(exit.points.size)].y
    } else {
      middle.y + F32(rng.between(-30, 30))
    }

    place = point(middle.x + F32(rng.between(-30, 30)), north)
    expect [
      point(0.0, 0.0),
      point(0.001, 0.0),
      point(-0.001, 0.0),
      point(0.0, 0.001),
      point(0.0, -0.001),
    ].any(rounding => exit.is_around(place) == (winding(exit.points, place + rounding).abs() > pi))
  }
}

test "the distance is to the nearest side, or nothing from inside" (seed: u32) {
  var rng = random.new(seed)
  exit = any_exit(edit rng, point(0.0, 0.0))
  place = point(F32(rng.between(-50, 50)), F32(rng.between(-50, 50)))
  to_sides = List.filled_by(exit.points.size - 1, i => {
    textbook.distance_to_line(place.to_f64(), exit.points[i].to_f64(), exit.points[i + 1].to_f64())
  })

  metres = if exit.is_around(place) { 0.0 } else { to_sides.min() else panic("there are sides") }
  expect F64(exit.distance_from(place)).is_near(metres, 1e-4)
  expect exit.is_within(F32(metres) + 0.001, place)
  expect metres < 0.001 or not exit.is_within(F32(metres) - 0.001, place)
}
