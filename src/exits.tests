import math { pi }
import random
import ./geometry { point }

// Each corner is at its own bearing from the middle, so the outline may be concave but never
// crosses itself.
fn any_exit(edit rng: random.Rng, middle: Point) -> Exit {
  count = rng.between(3, 12)
  Exit.new("any", List.filled_by(count, i => {
    angle = 2.0 * pi * (F64(i) + rng.float() / 3.0) / F64(count)
    middle + point(F32(angle.cos()), F32(angle.sin())) * F32(rng.between(2, 30))
  }))
}

// The angle that an outline turns through, as seen from a place.
fn winding(points: [Point], place: Point) -> F64 {
  var total = 0.0
  for i in 1..points.size {
    (a, b) = ((points[i - 1] - place).to_f64(), (points[i] - place).to_f64())
    total += a.cross(b).atan2(a.dot(b))
  }

  total
}

test "a place is inside just when the outline winds round it" (seed: u32) {
  var rng = random.new(seed)
  middle = point(F32(rng.between(-1400, 1400)), F32(rng.between(-1400, 1400)))
  exit = any_exit(edit rng, middle)
  for _ in 0..50 {
    // Many places are level with a corner.
    north = if rng.chance(0.3) {
      exit.points[rng.below(3)].y
    } else {
      middle.y + F32(rng.between(-30, 30))
    }

    place = point(middle.x + F32(rng.between(-30, 30)), north)
    expect [
      point(0.0, 0.0),
      point(0.001, 0.0),
      point(-0.001, 0.0),
      point(0.0, 0.001),
      point(0.0, -0.001),
    ].any(rounding => exit.is_around(place) == (winding(exit.points, place + rounding).abs() > pi))
  }
}
