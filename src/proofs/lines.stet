// Why two lines that aren't said to touch have no point in common.
part of hose

proof fn side_is_mixed(line: Line, other: Line, share: F64) {
  require line.is_in_range(), other.is_in_range(), 0.0 <= share <= 1.0

  (first, last) = (line.side_of(other.from), line.side_of(other.to))
  claim first.abs() <= 5e7 and last.abs() <= 5e7
  claim (line.side_of(other.at(share)) - (first + (last - first) * share)).abs() <= 2e-7
}

proof fn own_side_is_zero(line: Line, share: F64) {
  require line.is_in_range(), 0.0 <= share <= 1.0

  claim line.side_of(line.at(share)).abs() <= 1e-7
}

proof fn product_is_small(span: F64, shift: F64, size: F64) {
  require span.abs() <= size, 0.0 <= size <= 4601.0, shift.abs() <= 1.005e-4

  claim (span * shift).abs() <= 1.01e-4 * size + 1e-9
}

proof fn near_sides_are_alike(line: Line, a: Place, b: Place, size: F64) {
  require line.is_in_range(),
    a.x.abs() <= 2301.0,
    a.y.abs() <= 2301.0,
    b.x.abs() <= 2301.0,
    b.y.abs() <= 2301.0
  require (line.to.x - line.from.x).abs() <= size,
    (line.to.y - line.from.y).abs() <= size,
    0.0 <= size <= 4601.0
  require not are_apart(a, b)

  claim (line.side_of(a) - line.side_of(b)).abs() <= 2.1e-4 * size + 1e-7

  product_is_small(line.to.x - line.from.x, a.y - b.y, size)
  product_is_small(line.to.y - line.from.y, a.x - b.x, size)
}

proof fn point_is_in_box(line: Line, share: F64) {
  require line.is_in_range(), 0.0 <= share <= 1.0

  place = line.at(share)
  claim min(line.from.x, line.to.x) - 1e-7 <= place.x <= max(line.from.x, line.to.x) + 1e-7
  claim min(line.from.y, line.to.y) - 1e-7 <= place.y <= max(line.from.y, line.to.y) + 1e-7
  claim place.x.abs() <= 2301.0 and place.y.abs() <= 2301.0
}

proof fn one_side_is_far(first: F64, last: F64, share: F64, side: F64, own: F64, size: F64) {
  require first.abs() <= 5e7, last.abs() <= 5e7, 0.0 <= share <= 1.0, 0.01 <= size <= 4601.0
  require side.abs() <= 5e7,
    (side - (first + (last - first) * share)).abs() <= 2e-7,
    own.abs() <= 1e-7
  require (first > rounding * size and last > rounding * size)
    or (first < -(rounding * size) and last < -(rounding * size))

  claim (own - side).abs() > 2.1e-4 * size + 1e-7

  mixture = first + (last - first) * share
  if first > 0.0 {
    prove min(first, last) >= 4.99e-4 * size
    prove mixture >= 4.8e-4 * size
    prove side >= 4.5e-4 * size
  } else {
    prove max(first, last) <= -4.99e-4 * size
    prove mixture <= -4.8e-4 * size
    prove side <= -4.5e-4 * size
  }
}

proof fn outside_is_apart(start: F64, end: F64, a: F64, b: F64, own: F64, other: F64) {
  require start.abs() <= 2300.0, end.abs() <= 2300.0, a.abs() <= 2300.0, b.abs() <= 2300.0
  require own.abs() <= 2301.0, min(start, end) - 1e-7 <= own <= max(start, end) + 1e-7
  require other.abs() <= 2301.0, min(a, b) - 1e-7 <= other <= max(a, b) + 1e-7

  claim if is_outside(start, end, a, b) { own - other > 1e-4 or other - own > 1e-4 }
}

proof fn passing_by_is_apart(line: Line, other: Line, own: F64, share: F64) {
  require line.is_in_range(), other.is_in_range(), 0.0 <= own <= 1.0, 0.0 <= share <= 1.0
  require line.passes_by(other)

  claim are_apart(line.at(own), other.at(share))

  size = max((line.to - line.from).max_abs_component(), short_length)
  point_is_in_box(line, own)
  point_is_in_box(other, share)
  own_side_is_zero(line, own)
  side_is_mixed(line, other, share)
  (first, last) = (line.side_of(other.from), line.side_of(other.to))
  one_side_is_far(
    first,
    last,
    share,
    line.side_of(other.at(share)),
    line.side_of(line.at(own)),
    size,
  )
  if not are_apart(line.at(own), other.at(share)) {
    near_sides_are_alike(line, line.at(own), other.at(share), size)
  }
}

proof fn no_touch_is_missed(line: Line, other: Line, shares: Shares) {
  require line.is_in_range(), other.is_in_range(), shares.are_in_range()
  require line.passes_by(other) or other.passes_by(line) or line.is_away_from(other)

  claim are_apart(line.at(shares.own), other.at(shares.other))

  point_is_in_box(line, shares.own)
  point_is_in_box(other, shares.other)

  // There's a case for each way that `touches` can rule a touch out.
  if line.passes_by(other) {
    passing_by_is_apart(line, other, shares.own, shares.other)
  } else if other.passes_by(line) {
    passing_by_is_apart(other, line, shares.other, shares.own)
  } else {
    (a, b) = (line.at(shares.own), other.at(shares.other))
    outside_is_apart(line.from.x, line.to.x, other.from.x, other.to.x, a.x, b.x)
    outside_is_apart(line.from.y, line.to.y, other.from.y, other.to.y, a.y, b.y)
  }
}

proof fn lines_miss(line: Line, other: Line) {
  claim line.touches(other) or line.misses(other)

  prove every shares: Shares {
    if not line.touches(other)
        and line.is_in_range()
        and other.is_in_range()
        and shares.are_in_range() {
      are_apart(line.at(shares.own), other.at(shares.other))
    }
  } by {
    no_touch_is_missed(line, other, shares)
  }
}

pub proof fn unblocked_hose_misses_every_wall(
  buildings: [Building],
  shapes: [Shape],
  outlet: Point,
  target: Point,
) {
  require are_buildings_in(buildings, shapes)

  claim if blocker(buildings, outlet, target) is none { misses_every_wall(shapes, outlet, target) }

  if outdoor_part(outlet, target) is some(hose) {
    prove every wall: Line { hose.touches(wall) or hose.misses(wall) } by { lines_miss(hose, wall) }
  }
}
