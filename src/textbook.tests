// Geometry and driving done the slow and obvious way, in F64. It calls nothing of the program's.
import vectors { Vec2 }

pub type Place = Vec2<F64>

pub fn distance_to_line(place: Place, start: Place, end: Place) -> F64 {
  span = end - start
  if span.length() == 0.0 { return (place - start).length() }
  share = ((place - start).dot(span) / span.length_squared()).clamp(0.0, 1.0)
  (place - (start + span * share)).length()
}

fn side_of(place: Place, start: Place, end: Place) -> F64 { (end - start).cross(place - start) }

// Returns the distance from a line to a rectangle whose corners go anticlockwise, or 0 if they
// meet.
pub fn distance(corners: [Place], start: Place, end: Place) -> F64 {
  var nearest = F64.infinity(), is_inside = true
  for i, a in corners {
    b = corners[(i + 1) % corners.size]
    is_inside = is_inside and side_of(start, a, b) > 0.0
    if side_of(start, a, b) * side_of(end, a, b) < 0.0
        and side_of(a, start, end) * side_of(b, start, end) < 0.0 {
      return 0.0
    }

    nearest = min(nearest, distance_to_line(a, start, end))
    nearest = min(nearest, min(distance_to_line(start, a, b), distance_to_line(end, a, b)))
  }

  if is_inside { 0.0 } else { nearest }
}

// A body's wheelbase, and how far its coupling is behind its tower's axle.
pub data Link { wheelbase: F64, hitch: F64 }

// The truck's rear axle, and each body's angle from east.
pub data Train { axle: Place, angles: [F64; 3] }

pub fn unit(angle: F64) -> Place { Place { x: angle.cos(), y: angle.sin() } }

// Returns each body's radians for a metre of the truck's, if no wheel slips sideways.
fn turning(links: [Link], curvature: F64, angles: [F64; 3]) -> [F64; 3] {
  var rates = [curvature, 0.0, 0.0], speed = 1.0
  for i in 1..links.size {
    hitch = Place { x: speed, y: -links[i].hitch * rates[i - 1] }
    pull = hitch.rotate(unit(angles[i - 1] - angles[i]))
    (speed, rates[i]) = (pull.x, pull.y / links[i].wheelbase)
  }

  rates
}

fn turned(angles: [F64; 3], rates: [F64; 3], metres: F64) -> [F64; 3] {
  [angles[0] + rates[0] * metres, angles[1] + rates[1] * metres, angles[2] + rates[2] * metres]
}

// The truck goes by an exact arc, and the trailers by Runge and Kutta's method.
pub fn Train.drive(edit self, links: [Link], degrees: F64, metres: F64) {
  curvature = degrees.to_radians().tan() / links[0].wheelbase
  half_turn = curvature * metres / 2.0
  chord = if half_turn == 0.0 { metres } else { metres * half_turn.sin() / half_turn }
  @axle += unit(@angles[0] + half_turn) * chord

  var left = metres
  while left > 0.0 {
    a = turning(links, curvature, @angles)
    stride = min(left, 0.02 / a.sum(rate => rate.abs()))
    b = turning(links, curvature, turned(@angles, a, stride / 2.0))
    c = turning(links, curvature, turned(@angles, b, stride / 2.0))
    d = turning(links, curvature, turned(@angles, c, stride))
    for i in 0..3 {
      @angles[i] += (a[i] + 2.0 * (b[i] + c[i]) + d[i]) * stride / 6.0
    }

    left -= stride
  }
}

// Returns the middle of a body's rear axle.
pub fn Train.axle_of(self, links: [Link], body: Size) -> Place {
  var axle = @axle
  for i in 1..=body {
    axle -= unit(@angles[i - 1]) * links[i].hitch + unit(@angles[i]) * links[i].wheelbase
  }

  axle
}
