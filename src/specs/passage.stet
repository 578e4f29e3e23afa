// The terms that the bounds' claims are written in.
part of passage

pub spec fn Passage.is_bent(self, k: Lane) -> Bool {
  identical(point(@bend_ahead[k], @bend_aside[k]), bend_between(@first.lane(k), @last.lane(k)))
}

// A share of the way through a glide, and a point of a segment, from its middle.
spec data Instant { share: F64, along: F64 }

spec fn Instant.is_of(self, segment: Segment) -> Bool {
  0.0 <= @share <= 1.0 and @along.abs() <= F64(segment.half_length)
}

spec fn mixed(from: F64, to: F64, share: F64) -> F64 { from + share * (to - from) }

spec fn is_close(frame: Frame, segment: Segment) -> Bool {
  is_unit(frame.heading, 1e-6)
    and frame.axle.x.abs() <= 1e4
    and frame.axle.y.abs() <= 1e4
    and (F64(segment.middle.x) - F64(frame.axle.x)).abs() <= 100.0
    and (F64(segment.middle.y) - F64(frame.axle.y)).abs() <= 100.0
}

// The sizes that the proof covers, as for the gap itself. An envelope may be larger than any body.
spec fn Glide.is_in_range(self, segment: Segment) -> Bool {
  identical(@bend, bend_between(@first, @last))
    and is_close(@first, segment)
    and is_close(@last, segment)
    and 0.0 <= @half_length <= 100.0
    and 0.0 <= @half_width <= 100.0
    and segment.middle.x.abs() <= 1e4
    and segment.middle.y.abs() <= 1e4
    and is_unit(segment.direction, 1e-6)
    and 0.0 <= segment.half_length <= 100.0
    and 0.0 <= segment.radius <= 100.0
}

// A frame and a segment's line in F64. x and y go from the rectangle's centre to the segment's
// middle.
spec data View { x: F64, y: F64, hx: F64, hy: F64, dx: F64, dy: F64 }

spec fn view(frame: Frame, segment: Segment) -> View {
  View {
    x: F64(segment.middle.x) - F64(frame.axle.x),
    y: F64(segment.middle.y) - F64(frame.axle.y),
    hx: F64(frame.heading.x),
    hy: F64(frame.heading.y),
    dx: F64(segment.direction.x),
    dy: F64(segment.direction.y),
  }
}

spec fn View.towards(self, to: View, share: F64) -> View {
  View {
    ..self,
    x: mixed(@x, to.x, share),
    y: mixed(@y, to.y, share),
    hx: mixed(@hx, to.hx, share),
    hy: mixed(@hy, to.hy, share),
  }
}

// Where a point of the segment is, ahead of the rectangle's centre and to its left.
spec fn View.ahead(self, along: F64) -> F64 {
  @hx * @x + @hy * @y + along * (@hx * @dx + @hy * @dy)
}

spec fn View.left(self, along: F64) -> F64 { @hx * @y - @hy * @x + along * (@hx * @dy - @hy * @dx) }

// How far the rectangle is clear of the segment's line.
spec fn View.to_line(self, long: F64, wide: F64) -> F64 {
  (@dx * @y - @dy * @x).abs()
    - ((@hx * @dy - @hy * @dx).abs() * long + (@hx * @dx + @hy * @dy).abs() * wide)
}

spec fn Glide.widest_gap(self, segment: Segment, instant: Instant) -> F64 {
  now = view(@first, segment).towards(view(@last, segment), instant.share)
  (long, wide) = (F64(@half_length), F64(@half_width))
  max(
    max(now.ahead(instant.along).abs() - long, now.left(instant.along).abs() - wide),
    now.to_line(long, wide),
  )
}
