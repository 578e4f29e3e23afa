// Why a glide's bound holds all the way, when only its ends are tested.
part of passage

spec fn View.is_in_range(self) -> Bool {
  @x.abs() <= 100.0
    and @y.abs() <= 100.0
    and @hx.abs() <= 1.001
    and @hy.abs() <= 1.001
    and @dx.abs() <= 1.001
    and @dy.abs() <= 1.001
}

spec fn are_ends(from: View, to: View) -> Bool {
  from.is_in_range() and to.is_in_range() and from.dx == to.dx and from.dy == to.dy
}

// A product of two straight motions bows by a quarter of the product of their changes, at most.
proof fn bow_is_a_quarter(share: F64, change: F64) {
  require 0.0 <= share <= 1.0, change.abs() <= 1000.0

  claim (share * (1.0 - share) * change).abs() <= 0.25 * change.abs() + 1e-8

  prove (share - 0.5) * (share - 0.5) >= 0.0
}

proof fn points_bow(from: View, to: View, share: F64, along: F64) {
  require are_ends(from, to), 0.0 <= share <= 1.0, along.abs() <= 100.0

  now = from.towards(to, share)
  claim now.ahead(along).abs() <= 5000.0 and now.left(along).abs() <= 5000.0
  claim (
    now.ahead(along)
      - mixed(from.ahead(along), to.ahead(along), share)
      - share * (1.0 - share) * bow_ahead(from, to)
  ).abs() <= 1e-8
  claim (
    now.left(along)
      - mixed(from.left(along), to.left(along), share)
      - share * (1.0 - share) * bow_left(from, to)
  ).abs() <= 1e-8
}

// The extent takes in this value, give or take its rounding.
spec fn Extent.holds(self, value: F64) -> Bool {
  @above.abs() <= 1000.0
    and @below.abs() <= 1000.0
    and value.abs() <= 1000.0
    and F64(@above) <= value + 2e-4
    and F64(@below) <= -value + 2e-4
}

proof fn mixture_is_above(from: F64, to: F64, share: F64, floor: F64) {
  require from.abs() <= 1001.0, to.abs() <= 1001.0, floor.abs() <= 1001.0, 0.0 <= share <= 1.0
  require floor <= from + 2.05e-4, floor <= to + 2.05e-4

  claim floor <= mixed(from, to, share) + 2.1e-4
}

proof fn mixture_is_clear(first: Extent, last: Extent, from: F64, to: F64, share: F64) {
  require first.holds(from), last.holds(to), 0.0 <= share <= 1.0

  claim first.gap_with(last).abs() <= 1000.0
  claim F64(first.gap_with(last)) <= mixed(from, to, share).abs() + 2.2e-4

  mixture_is_above(from, to, share, F64(lesser(first.above, last.above)))
  mixture_is_above(-from, -to, share, F64(lesser(first.below, last.below)))
  prove (mixed(-from, -to, share) + mixed(from, to, share)).abs() <= 1e-9
}

proof fn side_is_clear(gap: F32, side: F32, bend: F32, straight: F64, bow: F64, now: F64) {
  require gap.abs() <= 1000.0, 0.0 <= side <= 100.0, 0.0 <= bend <= 210.0
  require straight.abs() <= 4000.0, bow.abs() <= 1000.0, now.abs() <= 5000.0
  require F64(gap) <= straight.abs() + 2.2e-4,
    bow.abs() <= F64(bend) + 1e-4,
    (now - straight - bow).abs() <= 1e-8

  claim (gap - (side + bend)).abs() <= 1400.0
  claim F64(gap - (side + bend)) <= now.abs() - F64(side) + 5e-4 by { cases straight >= 0.0 }
}

proof fn extent_holds(
  middle: F32,
  half: F32,
  exact_middle: F64,
  slope: F64,
  along: F64,
  reach: F64,
) {
  require exact_middle.abs() <= 201.0,
    slope.abs() <= 2.01,
    along.abs() <= reach,
    0.0 <= reach <= 100.0
  require (F64(middle) - exact_middle).abs() <= 6e-5,
    (F64(half) - slope.abs() * reach).abs() <= 6e-5

  claim Extent.around(middle, half).holds(exact_middle + along * slope)
}

proof fn products_round_little(a: Point, b: Point, ax: F64, ay: F64, bx: F64, by: F64) {
  require ax.abs() <= 1.001, ay.abs() <= 1.001, bx.abs() <= 100.0, by.abs() <= 100.0
  require F64(a.x) == ax,
    F64(a.y) == ay,
    (F64(b.x) - bx).abs() <= 6.1e-6,
    (F64(b.y) - by).abs() <= 6.1e-6

  claim (F64(dot(a, b)) - (ax * bx + ay * by)).abs() <= 6e-5
  claim (F64(cross(a, b)) - (ax * by - ay * bx)).abs() <= 6e-5

  prove b.x.abs() <= 100.1 and b.y.abs() <= 100.1
  prove ((F64(b.x) - bx) * ax).abs() <= 6.2e-6 and ((F64(b.x) - bx) * ay).abs() <= 6.2e-6
  prove ((F64(b.y) - by) * ax).abs() <= 6.2e-6 and ((F64(b.y) - by) * ay).abs() <= 6.2e-6
}

proof fn size_rounds_little(rounded: F32, exact: F64, size: F32) {
  require exact.abs() <= 2.01, (F64(rounded) - exact).abs() <= 2e-7, 0.0 <= size <= 100.0

  claim rounded.abs() <= 2.02
    and (F64(rounded.abs()) * F64(size) - exact.abs() * F64(size)).abs() <= 2.2e-5
  claim (F64(rounded.abs() * size) - exact.abs() * F64(size)).abs() <= 6e-5

  prove (F64(rounded.abs()) - exact.abs()).abs() <= 2.1e-7 by {
    cases rounded >= 0.0
    cases exact >= 0.0
  }
}

// The rectangle's extent across the segment takes in its point that's this far `ahead` and `left`.
spec fn View.across(self, ahead: F64, left: F64) -> F64 {
  @dx * @y - @dy * @x + ahead * (@hx * @dy - @hy * @dx) + left * (@hx * @dx + @hy * @dy)
}

proof fn line_extent_holds(
  middle: F32,
  across: F32,
  along: F32,
  long: F32,
  wide: F32,
  exact_middle: F64,
  exact_across: F64,
  exact_along: F64,
  ahead: F64,
  left: F64,
) {
  require exact_middle.abs() <= 201.0, exact_across.abs() <= 2.01, exact_along.abs() <= 2.01
  require 0.0 <= long <= 100.0,
    0.0 <= wide <= 100.0,
    ahead.abs() <= F64(long),
    left.abs() <= F64(wide)
  require (F64(middle) - exact_middle).abs() <= 6e-5,
    (F64(across) - exact_across).abs() <= 2e-7,
    (F64(along) - exact_along).abs() <= 2e-7

  half = across.abs().mul_add(long, along.abs() * wide)
  claim Extent.around(middle, half).holds(exact_middle + ahead * exact_across + left * exact_along)

  size_rounds_little(across, exact_across, long)
  size_rounds_little(along, exact_along, wide)
  product_is_within(ahead, exact_across, F64(long))
  product_is_within(left, exact_along, F64(wide))
  prove middle.abs() <= 202.0 and 0.0 <= half <= 405.0
  prove (F64(half) - (exact_across.abs() * F64(long) + exact_along.abs() * F64(wide))).abs() <= 9e-5
}

proof fn product_is_within(along: F64, slope: F64, reach: F64) {
  require slope.abs() <= 2.01, along.abs() <= reach, 0.0 <= reach <= 100.0

  claim (along * slope).abs() <= slope.abs() * reach + 1e-9
}

proof fn extents_hold(
  glide: Glide,
  frame: Frame,
  segment: Segment,
  along: F64,
  ahead: F64,
  left: F64,
) {
  require glide.is_in_range(segment),
    is_close(frame, segment),
    along.abs() <= F64(segment.half_length)
  require ahead.abs() <= F64(glide.half_length), left.abs() <= F64(glide.half_width)

  seen = view(frame, segment)
  extents = glide.extents(frame, segment)
  claim extents.0.holds(seen.ahead(along))
    and extents.1.holds(seen.left(along))
    and extents.2.holds(seen.across(ahead, left))

  to_middle = segment.middle - frame.axle
  offset_rounds_little(segment.middle.x, frame.axle.x)
  offset_rounds_little(segment.middle.y, frame.axle.y)
  products_round_little(frame.heading, to_middle, seen.hx, seen.hy, seen.x, seen.y)
  products_round_little(segment.direction, to_middle, seen.dx, seen.dy, seen.x, seen.y)
  (cosine, sine) = (dot(frame.heading, segment.direction), cross(frame.heading, segment.direction))
  (exact_cosine, exact_sine) =
    (seen.hx * seen.dx + seen.hy * seen.dy, seen.hx * seen.dy - seen.hy * seen.dx)
  angles_round_little(frame.heading, segment.direction)
  size_rounds_little(cosine, exact_cosine, segment.half_length)
  size_rounds_little(sine, exact_sine, segment.half_length)
  reach = F64(segment.half_length)
  extent_holds(
    dot(frame.heading, to_middle),
    cosine.abs() * segment.half_length,
    seen.hx * seen.x + seen.hy * seen.y,
    exact_cosine,
    along,
    reach,
  )
  extent_holds(
    cross(frame.heading, to_middle),
    sine.abs() * segment.half_length,
    seen.hx * seen.y - seen.hy * seen.x,
    exact_sine,
    along,
    reach,
  )
  line_extent_holds(
    cross(segment.direction, to_middle),
    sine,
    cosine,
    glide.half_length,
    glide.half_width,
    seen.dx * seen.y - seen.dy * seen.x,
    exact_sine,
    exact_cosine,
    ahead,
    left,
  )
}

proof fn offset_rounds_little(a: F32, b: F32) {
  require a.abs() <= 1e4, b.abs() <= 1e4, (F64(a) - F64(b)).abs() <= 100.0

  claim (F64(a - b) - (F64(a) - F64(b))).abs() <= 6.1e-6 by { cases a - b >= 0.0 }
}

proof fn angles_round_little(a: Point, b: Point) {
  require is_unit(a, 1e-6), is_unit(b, 1e-6)

  (ax, ay, bx, by) = (F64(a.x), F64(a.y), F64(b.x), F64(b.y))
  claim (ax * bx + ay * by).abs() <= 2.01 and (ax * by - ay * bx).abs() <= 2.01
  claim (F64(dot(a, b)) - (ax * bx + ay * by)).abs() <= 2e-7
    and (F64(cross(a, b)) - (ax * by - ay * bx)).abs() <= 2e-7
}

// The changes of heading and of place, multiplied along the heading and across it.
spec fn bow_ahead(from: View, to: View) -> F64 {
  (to.hx - from.hx) * (from.x - to.x) + (to.hy - from.hy) * (from.y - to.y)
}

spec fn bow_left(from: View, to: View) -> F64 {
  (to.hx - from.hx) * (from.y - to.y) - (to.hy - from.hy) * (from.x - to.x)
}

proof fn changes_round_little(turn: Point, travel: Point, tx: F64, ty: F64, x: F64, y: F64) {
  require tx.abs() <= 2.01, ty.abs() <= 2.01, x.abs() <= 200.1, y.abs() <= 200.1
  require (F64(turn.x) - tx).abs() <= 1.3e-7, (F64(turn.y) - ty).abs() <= 1.3e-7
  require (F64(travel.x) - x).abs() <= 1.3e-5, (F64(travel.y) - y).abs() <= 1.3e-5

  claim (F64(dot(turn, travel)) - (tx * x + ty * y)).abs() <= 3e-4
  claim (F64(cross(turn, travel)) - (tx * y - ty * x)).abs() <= 3e-4

  prove turn.x.abs() <= 2.02
    and turn.y.abs() <= 2.02
    and travel.x.abs() <= 200.2
    and travel.y.abs() <= 200.2

  product_rounds_little(F64(turn.x), F64(travel.x), tx, x)
  product_rounds_little(F64(turn.x), F64(travel.y), tx, y)
  product_rounds_little(F64(turn.y), F64(travel.x), ty, x)
  product_rounds_little(F64(turn.y), F64(travel.y), ty, y)
}

proof fn product_rounds_little(a: F64, b: F64, exact_a: F64, exact_b: F64) {
  require a.abs() <= 2.03, exact_a.abs() <= 2.01, b.abs() <= 200.3, exact_b.abs() <= 200.1
  require (a - exact_a).abs() <= 1.3e-7, (b - exact_b).abs() <= 1.3e-5

  claim (a * b - exact_a * exact_b).abs() <= 6e-5
}

proof fn quarter_covers_the_bow(rounded: F32, change: F64, share: F64) {
  require change.abs() <= 810.0, (F64(rounded) - change).abs() <= 3e-4, 0.0 <= share <= 1.0

  claim 0.0 <= 0.25 * rounded.abs() <= 210.0 and (share * (1.0 - share) * change).abs() <= 1000.0
  claim (share * (1.0 - share) * change).abs() <= F64(0.25 * rounded.abs()) + 1e-4

  bow_is_a_quarter(share, change)
}

proof fn travel_rounds_little(middle: F32, from: F32, to: F32) {
  require middle.abs() <= 1e4, from.abs() <= 1e4, to.abs() <= 1e4
  require (F64(middle) - F64(from)).abs() <= 100.0, (F64(middle) - F64(to)).abs() <= 100.0

  claim (F64(to - from) - ((F64(middle) - F64(from)) - (F64(middle) - F64(to)))).abs()
      <= 1.3e-5 by {
    cases to - from >= 0.0
  }
}

proof fn bend_covers_the_bow(first: Frame, last: Frame, segment: Segment, share: F64) {
  require is_close(first, segment), is_close(last, segment), 0.0 <= share <= 1.0
  require segment.middle.x.abs() <= 1e4, segment.middle.y.abs() <= 1e4

  (from, to, bend) = (view(first, segment), view(last, segment), bend_between(first, last))
  claim is_covered(share * (1.0 - share) * bow_ahead(from, to), bend.x)
  claim is_covered(share * (1.0 - share) * bow_left(from, to), bend.y)

  (turn, travel) = (last.heading - first.heading, last.axle - first.axle)
  travel_rounds_little(segment.middle.x, first.axle.x, last.axle.x)
  travel_rounds_little(segment.middle.y, first.axle.y, last.axle.y)
  changes_round_little(turn, travel, to.hx - from.hx, to.hy - from.hy, from.x - to.x, from.y - to.y)
  quarter_covers_the_bow(dot(turn, travel), bow_ahead(from, to), share)
  quarter_covers_the_bow(cross(turn, travel), bow_left(from, to), share)
}

spec fn is_covered(bow: F64, bend: F32) -> Bool {
  0.0 <= bend <= 210.0 and bow.abs() <= 1000.0 and bow.abs() <= F64(bend) + 1e-4
}

// The gap is no more than the exact one, but for rounding.
spec fn is_under(gap: F32, exact: F64) -> Bool {
  gap.abs() <= 1400.0 and exact.abs() <= 6000.0 and F64(gap) <= exact + 5e-4
}

proof fn axis_is_clear(
  first: Extent,
  last: Extent,
  from: F64,
  to: F64,
  share: F64,
  side: F32,
  bend: F32,
  bow: F64,
  now: F64,
) {
  require first.holds(from),
    last.holds(to),
    0.0 <= share <= 1.0,
    0.0 <= side <= 100.0,
    is_covered(bow, bend)
  require now.abs() <= 5000.0, (now - mixed(from, to, share) - bow).abs() <= 1e-8

  claim is_under(first.gap_with(last) - (side + bend), now.abs() - F64(side))

  mixture_is_clear(first, last, from, to, share)
  side_is_clear(first.gap_with(last), side, bend, mixed(from, to, share), bow, now)
}

proof fn across_is_straight(from: View, to: View, share: F64, ahead: F64, left: F64) {
  require are_ends(from, to), 0.0 <= share <= 1.0, ahead.abs() <= 100.0, left.abs() <= 100.0

  claim (
    from.towards(to, share).across(ahead, left)
      - mixed(from.across(ahead, left), to.across(ahead, left), share)
  ).abs() <= 1e-8
}

// The corner that's furthest over the line one way. The opposite one is furthest the other way.
spec fn View.corner(self, long: F64, wide: F64) -> (F64, F64) {
  (
    if @hx * @dy - @hy * @dx < 0.0 { long } else { -long },
    if @hx * @dx + @hy * @dy < 0.0 { wide } else { -wide },
  )
}

proof fn corners_are_furthest(now: View, long: F64, wide: F64) {
  require now.x.abs() <= 301.0, now.y.abs() <= 301.0, now.hx.abs() <= 3.1, now.hy.abs() <= 3.1
  require now.dx.abs() <= 1.001, now.dy.abs() <= 1.001, 0.0 <= long <= 100.0, 0.0 <= wide <= 100.0

  (ahead, left) = (now.corner(long, wide).0, now.corner(long, wide).1)
  claim now.to_line(long, wide).abs() <= 2000.0
  claim now.across(ahead, left).abs() <= 2000.0 and now.across(-ahead, -left).abs() <= 2000.0
  claim now.across(ahead, left) <= now.to_line(long, wide) + 1e-8
  claim -now.across(-ahead, -left) <= now.to_line(long, wide) + 1e-8

  signs_pick_corners(
    now.dx * now.y - now.dy * now.x,
    now.hx * now.dy - now.hy * now.dx,
    now.hx * now.dx + now.hy * now.dy,
    long,
    wide,
  )
}

proof fn signs_pick_corners(middle: F64, sine: F64, cosine: F64, long: F64, wide: F64) {
  require middle.abs() <= 610.0,
    sine.abs() <= 6.3,
    cosine.abs() <= 6.3,
    0.0 <= long <= 100.0,
    0.0 <= wide <= 100.0

  ahead = if sine < 0.0 { long } else { -long }
  left = if cosine < 0.0 { wide } else { -wide }
  gap = middle.abs() - (sine.abs() * long + cosine.abs() * wide)
  claim middle + ahead * sine + left * cosine <= gap + 1e-8
    and -(middle + -ahead * sine + -left * cosine) <= gap + 1e-8
}

proof fn line_is_clear(
  first: Extent,
  last: Extent,
  low: (F64, F64),
  high: (F64, F64),
  share: F64,
  now_low: F64,
  now_high: F64,
  gap: F64,
) {
  require first.holds(low.0),
    last.holds(low.1),
    first.holds(high.0),
    last.holds(high.1),
    0.0 <= share <= 1.0
  require gap.abs() <= 2000.0,
    now_low.abs() <= 2000.0,
    now_high.abs() <= 2000.0,
    now_low <= gap + 1e-8,
    -now_high <= gap + 1e-8
  require (now_low - mixed(low.0, low.1, share)).abs() <= 1e-8,
    (now_high - mixed(high.0, high.1, share)).abs() <= 1e-8

  claim is_under(first.gap_with(last), gap)

  mixture_is_above(low.0, low.1, share, F64(lesser(first.above, last.above)))
  mixture_is_above(-high.0, -high.1, share, F64(lesser(first.below, last.below)))
  prove (mixed(-high.0, -high.1, share) + mixed(high.0, high.1, share)).abs() <= 1e-9
  prove F64(lesser(first.above, last.above)) <= gap + 5e-4
  prove F64(lesser(first.below, last.below)) <= gap + 5e-4
}

proof fn widest_is_under(
  a: F32,
  b: F32,
  c: F32,
  exact_a: F64,
  exact_b: F64,
  exact_c: F64,
  radius: F32,
  rounding: F32,
) {
  require is_under(a, exact_a),
    is_under(b, exact_b),
    is_under(c, exact_c),
    0.0 <= radius <= 100.0,
    0.0 <= rounding <= 1.0

  (widest, exact) = (greater(greater(a, b), c), max(max(exact_a, exact_b), exact_c))
  claim F64(widest - (radius + rounding)) <= exact - F64(radius) + 0.001

  prove widest.abs() <= 1400.0 and exact.abs() <= 6000.0
  prove F64(widest) <= exact + 6e-4
}

proof fn bound_holds(glide: Glide, segment: Segment, instant: Instant) {
  require glide.is_in_range(segment), instant.is_of(segment)

  (first, last) = (glide.extents(glide.first, segment), glide.extents(glide.last, segment))
  claim F64(glide.bound_between(first, last, segment))
    <= glide.widest_gap(segment, instant) - F64(segment.radius) + 0.001

  (share, along, long, wide) =
    (instant.share, instant.along, F64(glide.half_length), F64(glide.half_width))
  (from, to) = (view(glide.first, segment), view(glide.last, segment))
  now = from.towards(to, share)
  (ahead, left) = now.corner(long, wide)
  extents_hold(glide, glide.first, segment, along, ahead, left)
  extents_hold(glide, glide.last, segment, along, ahead, left)
  extents_hold(glide, glide.first, segment, along, -ahead, -left)
  extents_hold(glide, glide.last, segment, along, -ahead, -left)

  points_bow(from, to, share, along)
  bend_covers_the_bow(glide.first, glide.last, segment, share)
  weight = share * (1.0 - share)
  axis_is_clear(
    first.0,
    last.0,
    from.ahead(along),
    to.ahead(along),
    share,
    glide.half_length,
    glide.bend.x,
    weight * bow_ahead(from, to),
    now.ahead(along),
  )
  axis_is_clear(
    first.1,
    last.1,
    from.left(along),
    to.left(along),
    share,
    glide.half_width,
    glide.bend.y,
    weight * bow_left(from, to),
    now.left(along),
  )

  corners_are_furthest(now, long, wide)
  across_is_straight(from, to, share, ahead, left)
  across_is_straight(from, to, share, -ahead, -left)
  line_is_clear(
    first.2,
    last.2,
    (from.across(ahead, left), to.across(ahead, left)),
    (from.across(-ahead, -left), to.across(-ahead, -left)),
    share,
    now.across(ahead, left),
    now.across(-ahead, -left),
    now.to_line(long, wide),
  )

  widest_is_under(
    first.0.gap_with(last.0) - (glide.half_length + glide.bend.x),
    first.1.gap_with(last.1) - (glide.half_width + glide.bend.y),
    first.2.gap_with(last.2),
    now.ahead(along).abs() - long,
    now.left(along).abs() - wide,
    now.to_line(long, wide),
    segment.radius,
    16.0 * epsilon * (segment.half_length + segment.radius + vehicle_reach / 2.0),
  )
}
