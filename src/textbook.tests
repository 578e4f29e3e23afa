// Geometry done the slow and obvious way, in F64. It calls nothing of the program's.
import vectors { Vec2 }

pub type Place = Vec2<F64>

pub fn distance_to_line(place: Place, start: Place, end: Place) -> F64 {
  span = end - start
  if span.length() == 0.0 { return (place - start).length() }
  share = ((place - start).dot(span) / span.length_squared()).clamp(0.0, 1.0)
  (place - (start + span * share)).length()
}

fn side_of(place: Place, start: Place, end: Place) -> F64 { (end - start).cross(place - start) }

// Returns the distance from a line to a rectangle whose corners go anticlockwise, or 0 if they
// meet.
pub fn distance(corners: [Place], start: Place, end: Place) -> F64 {
  var nearest = F64.infinity(), is_inside = true
  for i, a in corners {
    b = corners[(i + 1) % corners.size]
    is_inside = is_inside and side_of(start, a, b) > 0.0
    if side_of(start, a, b) * side_of(end, a, b) < 0.0
        and side_of(a, start, end) * side_of(b, start, end) < 0.0 {
      return 0.0
    }

    nearest = min(nearest, distance_to_line(a, start, end))
    nearest = min(nearest, min(distance_to_line(start, a, b), distance_to_line(end, a, b)))
  }

  if is_inside { 0.0 } else { nearest }
}
