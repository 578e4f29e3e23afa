// The terms that geometry's claims are written in. They're in F64, whose rounding is too small to
// matter.
part of geometry

pub spec fn length_of(x: F64, y: F64) -> F64 {
  opaque

  claim if x.abs() <= 2000.0 and y.abs() <= 2000.0 { 0.0 <= result <= 2830.0 }

  (x * x + y * y).sqrt()
}

// Its squared length is this close to 1.
pub spec fn is_unit(vector: Point, tolerance: F64) -> Bool {
  (x, y) = (F64(vector.x), F64(vector.y))
  x.abs() <= 1.001 and y.abs() <= 1.001 and (x * x + y * y - 1.0).abs() <= tolerance
}

// Both are within the largest drawing, and they're at least 1 mm apart on one axis.
spec fn are_drawn_apart(start: Point, end: Point) -> Bool {
  start.x.abs() <= 2000.0
    and start.y.abs() <= 2000.0
    and end.x.abs() <= 2000.0
    and end.y.abs() <= 2000.0
    and ((end.x - start.x).abs() >= 0.001 or (end.y - start.y).abs() >= 0.001)
}

// Its point that's `ahead` of its middle is within 2 mm of the place, on each axis.
spec fn Segment.is_at(self, ahead: F64, place: Point) -> Bool {
  (F64(@middle.x) + F64(@direction.x) * ahead - F64(place.x)).abs() <= 0.002
    and (F64(@middle.y) + F64(@direction.y) * ahead - F64(place.y)).abs() <= 0.002
}

// A point of a body, from its centre, and a point of a segment's line, from its middle.
pub spec data Pair { ahead: F64, left: F64, along: F64 }

// The sizes that the proof covers: any body that's allowed, and a segment up to 200 m long whose
// middle is within 100 m of the body's.
pub spec fn are_in_range(body: Rectangle, segment: Segment) -> Bool {
  0.5 <= body.half_length <= 30.0
    and 0.5 <= body.half_width <= 2.5
    and 0.0 <= segment.half_length <= 100.0
    and 0.0 <= segment.radius <= 100.0
    and is_unit(body.heading, 1e-6)
    and is_unit(segment.direction, 1e-6)
    and body.centre.x.abs() <= 1e4
    and body.centre.y.abs() <= 1e4
    and segment.middle.x.abs() <= 1e4
    and segment.middle.y.abs() <= 1e4
    and (F64(segment.middle.x) - F64(body.centre.x)).abs() <= 100.0
    and (F64(segment.middle.y) - F64(body.centre.y)).abs() <= 100.0
}

pub spec fn Pair.is_on(self, body: Rectangle, segment: Segment) -> Bool {
  @ahead.abs() <= F64(body.half_length)
    and @left.abs() <= F64(body.half_width)
    and @along.abs() <= F64(segment.half_length)
}

// The distance between the two points, on the farm's own axes.
pub spec fn Pair.distance(self, body: Rectangle, segment: Segment) -> F64 {
  (hx, hy) = (F64(body.heading.x), F64(body.heading.y))
  length_of(
    F64(segment.middle.x)
      - F64(body.centre.x)
      + @along * F64(segment.direction.x)
      - (@ahead * hx - @left * hy),
    F64(segment.middle.y)
      - F64(body.centre.y)
      + @along * F64(segment.direction.y)
      - (@ahead * hy + @left * hx),
  )
}
