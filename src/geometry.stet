// Flat shapes, and the gap between a body and an obstacle. Lengths are in metres.
part specs/geometry, proofs/clearance, proofs/segments

import vectors { Vec2 }

// In metres. It's far beyond any drawing.
const longest_length = 1e6

// x runs east and y runs north. It's F32 so that a vector holds twice as many lanes.
pub type Point = Vec2<F32>

// For the tanker's place while it's driven, where an F32's rounding would build up step by step.
pub type FinePoint = Vec2<F64>

pub fn point(x: F32, y: F32) -> Point { Vec2 { x, y } }

pub fn centimetres_down(metres: F64) -> Int {
  require metres.abs() <= longest_length

  claim F64(result) <= metres * 100.0 <= F64(result + 1)

  (metres * 100.0).floor().to_int() else panic("it's finite")
}

// A body as seen from above. `heading` is a unit vector along its length.
pub data Rectangle { centre: Point, heading: Point, half_length: F32, half_width: F32 }

// A straight piece of an obstacle, which covers everything within `radius` of its line. A post is a
// segment with no length. `direction` is a unit vector.
pub data Segment { middle: Point, direction: Point, half_length: F32, radius: F32 }

pub fn Segment.between(start: Point, end: Point) -> Segment {
  // It goes all the way between the drawn points, to 2 mm.
  claim if are_drawn_apart(start, end) {
    is_unit(result.direction, 1e-6)
      and result.is_at(-F64(result.half_length), start)
      and result.is_at(F64(result.half_length), end)
  }

  span = end - start
  proof if are_drawn_apart(start, end) {
    direction = span.to_f64().normalize()?.to_f32() else point(1.0, 0.0)
    direction_is_along(span)
    span_keeps_its_length(span)
    ends_are_reached(start.x, end.x, direction.x, span.length(), span.to_f64().length())
    ends_are_reached(start.y, end.y, direction.y, span.length(), span.to_f64().length())
  }

  Segment {
    middle: (start + end) / 2.0,
    // A segment with no length may point any way.
    direction: span.to_f64().normalize()?.to_f32() else point(1.0, 0.0),
    half_length: span.length() / 2.0,
    radius: 0.0,
  }
}

pub fn Segment.post(centre: Point, radius: F32) -> Segment {
  Segment { ..Segment.between(centre, centre), radius }
}

// Returns the vector that goes `ahead` along a heading, and `left` across it.
pub fn along(heading: Point, ahead: F32, left: F32) -> Point {
  point(heading.x * ahead - heading.y * left, heading.y * ahead + heading.x * left)
}

// Returns the point that's `ahead` along a heading from `origin`, and `left` across it.
pub fn offset(origin: Point, heading: Point, ahead: F32, left: F32) -> Point {
  origin + along(heading, ahead, left)
}

// Splits a vector into its parts along a heading (x) and to the left of it (y).
pub fn relative_to(heading: Point, vector: Point) -> Point {
  point(vector.x * heading.x + vector.y * heading.y, vector.y * heading.x - vector.x * heading.y)
}

// Counts how often the lines through these points cross a ray that runs east from a place.
pub fn crossings(points: [Point], place: Point) -> Int {
  var count = 0
  for i in 1..points.size {
    (a, b) = (points[i - 1], points[i])
    if (a.y > place.y) == (b.y > place.y) { continue }
    if a.x + (b.x - a.x) * (place.y - a.y) / (b.y - a.y) > place.x { count += 1 }
  }

  count
}

// Returns the corners in order around the rectangle, starting at the front left.
pub fn Rectangle.corners(self) -> [Point; 4] {
  [
    offset(@centre, @heading, @half_length, @half_width),
    offset(@centre, @heading, -@half_length, @half_width),
    offset(@centre, @heading, -@half_length, -@half_width),
    offset(@centre, @heading, @half_length, -@half_width),
  ]
}

// Returns the squared distance to a point that's given in the rectangle's own frame.
pub fn Rectangle.squared_distance(self, local: Point) -> F32 {
  ahead = max(local.x.abs() - @half_length, 0.0)
  aside = max(local.y.abs() - @half_width, 0.0)
  ahead * ahead + aside * aside
}

// The clearance from a line that's given in the rectangle's own frame.
pub inline fn Rectangle.gap_to(self, middle: Point, direction: Point, reach: F32) -> F32 {
  half = direction * reach

  // They're apart just when there's a gap along the body, across it, or across the segment.
  line_offset = middle.x * direction.y - middle.y * direction.x
  gap_ahead = middle.x.abs() - @half_length - half.x.abs()
  gap_aside = middle.y.abs() - @half_width - half.y.abs()
  gap_to_line =
    line_offset.abs() - (@half_length * direction.y.abs() + @half_width * direction.x.abs())
  widest_gap = max(max(gap_ahead, gap_aside), gap_to_line)
  if widest_gap <= 0.0 or widest_gap.is_nan() { return widest_gap }

  // The nearest points are a corner and the segment's side, or else one of the segment's ends.
  corner = point(
    if line_offset * direction.y < 0.0 { -@half_length } else { @half_length },
    if line_offset * direction.x < 0.0 { @half_width } else { -@half_width },
  )
  corner_along = (corner.x - middle.x) * direction.x + (corner.y - middle.y) * direction.y
  faces_corner = corner_along.abs() <= reach
  if faces_corner and gap_to_line > 0.0 { return gap_to_line }

  // If the segment grazes a side, rounding may put the corner over its line, with both ends far
  // off.
  to_ends = min(@squared_distance(middle + half), @squared_distance(middle - half)).sqrt()
  if faces_corner { min(gap_to_line.abs(), to_ends) } else { to_ends }
}

// Returns the distance between a body and a segment. If they overlap, it's negative, and says how
// far they'd have to move to part.
pub fn clearance(body: Rectangle, segment: Segment) -> F32 {
  // No point of the body is nearer than this to any point of the segment, give or take 1 cm of
  // rounding.
  claim every pair: Pair {
    if are_in_range(body, segment) and pair.is_on(body, segment) {
      F64(result) <= pair.distance(body, segment) - F64(segment.radius) + 0.01
    }
  } by {
    if are_in_range(body, segment) and pair.is_on(body, segment) {
      clearance_is_never_overstated(body, segment, pair)
    }
  }

  middle = relative_to(body.heading, segment.middle - body.centre)
  direction = relative_to(body.heading, segment.direction)
  body.gap_to(middle, direction, segment.half_length) - segment.radius
}

pub fn Segment.nearest_to(self, place: Point) -> Point {
  @middle + @direction * (place - @middle).dot(@direction).clamp(-@half_length, @half_length)
}

// Returns the point on the segment's line that a body comes nearest to, or runs furthest over.
pub fn contact(body: Rectangle, segment: Segment) -> Point {
  half = segment.direction * segment.half_length
  var candidates = body.corners().map(corner => segment.nearest_to(corner))
  candidates.extend([segment.middle - half, segment.middle + half, segment.nearest_to(body.centre)])
  candidates.min_by(place => clearance(body, Segment.post(place, 0.0)))
    else panic("there are seven")
}
