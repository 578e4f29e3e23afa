// Why `clearance` never overstates a gap.
//
// The segment's line is never further than a pair of points. Where the formula takes an end
// instead, some point of the body is as near to the line beyond that end, and distance is convex on
// the way there. That's argued in F64, about a Scene. The later lemmas allow for the formula's
// rounding in F32.
part of geometry

// A segment's line, in the frame of a body that's `long` and `wide` on each side of its centre.
spec data Scene { long: F64, wide: F64, x: F64, y: F64, ux: F64, uy: F64, reach: F64 }

spec fn Rectangle.scene(self, middle: Point, direction: Point, reach: F32) -> Scene {
  Scene {
    long: F64(@half_length),
    wide: F64(@half_width),
    x: F64(middle.x),
    y: F64(middle.y),
    ux: F64(direction.x),
    uy: F64(direction.y),
    reach: F64(reach),
  }
}

spec fn Scene.is_in_range(self) -> Bool {
  0.5 <= @long <= 30.0
    and 0.5 <= @wide <= 2.5
    and @x.abs() <= 205.0
    and @y.abs() <= 205.0
    and @ux.abs() <= 1.001
    and @uy.abs() <= 1.001
    and (@ux * @ux + @uy * @uy - 1.0).abs() <= 3e-6
    and 0.0 <= @reach <= 100.0
}

spec fn Scene.holds(self, ahead: F64, left: F64) -> Bool {
  ahead.abs() <= @long and left.abs() <= @wide
}

spec fn Scene.has(self, pair: Pair) -> Bool {
  @holds(pair.ahead, pair.left) and pair.along.abs() <= @reach
}

spec fn Scene.distance(self, ahead: F64, left: F64, along: F64) -> F64 {
  opaque

  claim if @is_in_range() and @holds(ahead, left) and along.abs() <= 450.0 {
    0.0 <= result <= 2830.0
  }

  length_of(@x + along * @ux - ahead, @y + along * @uy - left)
}

// From the body to a point of the line.
spec fn Scene.to_body(self, along: F64) -> F64 {
  opaque

  claim if @is_in_range() and along.abs() <= 450.0 { 0.0 <= result <= 2830.0 }

  length_of(max((@x + along * @ux).abs() - @long, 0.0), max((@y + along * @uy).abs() - @wide, 0.0))
}

spec fn Scene.to_ends(self) -> F64 { min(@to_body(@reach), @to_body(-@reach)) }

// How far a point of the body is to one side of the line, and how far along it.
spec fn Scene.across(self, ahead: F64, left: F64) -> F64 {
  opaque

  claim if @is_in_range() and @holds(ahead, left) { result.abs() <= 445.0 }

  (@x - ahead) * @uy - (@y - left) * @ux
}

spec fn Scene.along(self, ahead: F64, left: F64) -> F64 {
  opaque

  claim if @is_in_range() and @holds(ahead, left) { result.abs() <= 445.0 }

  (ahead - @x) * @ux + (left - @y) * @uy
}

spec fn Scene.to_line(self) -> F64 {
  opaque

  claim if @is_in_range() { -33.0 <= result <= 411.0 }

  (@x * @uy - @y * @ux).abs() - (@long * @uy.abs() + @wide * @ux.abs())
}

proof fn length_is_at_most(x: F64, y: F64, limit: F64) {
  require x.abs() <= 2000.0,
    y.abs() <= 2000.0,
    0.0 <= limit <= 3000.0,
    x * x + y * y <= limit * limit

  claim length_of(x, y) <= limit + 1e-9
}

proof fn length_squared(x: F64, y: F64) {
  require x.abs() <= 2000.0, y.abs() <= 2000.0

  claim 0.0 <= length_of(x, y) <= 2830.0
  claim (length_of(x, y) * length_of(x, y) - (x * x + y * y)).abs() <= 1e-8
  claim x.abs() <= length_of(x, y) + 1e-9 and y.abs() <= length_of(x, y) + 1e-9
}

proof fn root_keeps_order(value: F64, limit: F64) {
  require value.abs() <= 2000.0, 0.0 <= limit <= 2000.0, value * value <= limit * limit + 1e-7

  claim value.abs() <= limit + 4e-4

  beyond = limit + 3.9e-4
  prove if value.abs() >= beyond { value.abs() * value.abs() >= beyond * beyond }
}

// A mixture of two numbers is no larger than both.
proof fn mixing_stays_within(from: F64, to: F64, share: F64, limit: F64) {
  require limit <= 1000.0, from.abs() <= limit, to.abs() <= limit, 0.0 <= share <= 1.0

  claim (from + share * (to - from)).abs() <= limit + 1e-9
}

proof fn mixing_is_linear(
  origin: F64,
  slope: F64,
  near: F64,
  far: F64,
  near_shift: F64,
  far_shift: F64,
  share: F64,
  along: F64,
) {
  require origin.abs() <= 205.0, slope.abs() <= 1.001, near.abs() <= 450.0, far.abs() <= 450.0
  require near_shift.abs() <= 30.0,
    far_shift.abs() <= 30.0,
    0.0 <= share <= 1.0,
    along.abs() <= 100.0
  require (near + share * (far - near) - along).abs() <= 1e-8

  from = origin + near * slope - near_shift
  to = origin + far * slope - far_shift
  claim (
    origin
      + along * slope
      - (near_shift + share * (far_shift - near_shift))
      - (from + share * (to - from))
  ).abs() <= 1e-7
}

pub proof fn nudging_changes_little(x: F64, y: F64, near_x: F64, near_y: F64, nudge: F64) {
  require x.abs() <= 1000.0, y.abs() <= 1000.0, near_x.abs() <= 1000.0, near_y.abs() <= 1000.0
  require 0.0 <= nudge <= 0.01, (x - near_x).abs() <= nudge, (y - near_y).abs() <= nudge

  claim length_of(x, y) <= length_of(near_x, near_y) + 2.0 * nudge + 2e-4

  near = length_of(near_x, near_y)
  length_squared(near_x, near_y)
  dx = x - near_x
  dy = y - near_y
  prove dx * near_x <= nudge * near + 1e-9 and dy * near_y <= nudge * near + 1e-9
}

proof fn length_is_convex(x: F64, y: F64, far_x: F64, far_y: F64, share: F64, limit: F64) {
  require x.abs() <= 700.0, y.abs() <= 700.0, far_x.abs() <= 700.0, far_y.abs() <= 700.0
  require 0.0 <= share <= 1.0,
    0.0 <= limit <= 1000.0,
    length_of(x, y) <= limit,
    length_of(far_x, far_y) <= limit

  claim length_of(x + share * (far_x - x), y + share * (far_y - y)) <= limit + 3e-4

  length_squared(x, y)
  length_squared(far_x, far_y)
  near = x * x + y * y
  far = far_x * far_x + far_y * far_y
  between = (far_x - x) * (far_x - x) + (far_y - y) * (far_y - y)
  mixed_x = x + share * (far_x - x)
  mixed_y = y + share * (far_y - y)
  prove near <= limit * limit + 2e-8 and far <= limit * limit + 2e-8
  prove (1.0 - share) * near + share * far <= limit * limit + 3e-8
  prove share * (1.0 - share) * between >= 0.0
  prove mixed_x * mixed_x + mixed_y * mixed_y
    <= (1.0 - share) * near + share * far - share * (1.0 - share) * between + 2e-8
  length_is_at_most(mixed_x, mixed_y, limit + 2.9e-4)
}

proof fn no_pair_is_nearer_than_the_line(scene: Scene, pair: Pair) {
  require scene.is_in_range(), scene.has(pair)

  claim scene.to_line() <= scene.distance(pair.ahead, pair.left, pair.along) + 0.0015

  x = scene.x + pair.along * scene.ux - pair.ahead
  y = scene.y + pair.along * scene.uy - pair.left
  across = x * scene.uy - y * scene.ux
  along = x * scene.ux + y * scene.uy
  length = length_of(x, y)
  prove (across - scene.across(pair.ahead, pair.left)).abs() <= 1e-9
  prove scene.to_line() <= across.abs() + 1e-8
  length_squared(x, y)
  prove length <= 480.0
  prove (
    across * across + along * along - (x * x + y * y) * (scene.ux * scene.ux + scene.uy * scene.uy)
  ).abs() <= 1e-8
  prove across * across <= (x * x + y * y) * 1.0000031 + 2e-8
  limit = length * 1.0000016
  prove across * across <= limit * limit + 1e-7
  root_keeps_order(across, limit)
}

proof fn foot_is_straight_across(scene: Scene, ahead: F64, left: F64) {
  require scene.is_in_range(), scene.holds(ahead, left)

  along = scene.along(ahead, left)
  across = scene.across(ahead, left)
  claim (scene.x + along * scene.ux - ahead - across * scene.uy).abs() <= 7.1e-4
  claim (scene.y + along * scene.uy - left + across * scene.ux).abs() <= 7.1e-4
  claim scene.distance(ahead, left, along) <= across.abs() + 0.0025

  slack = 1.0 - (scene.ux * scene.ux + scene.uy * scene.uy)
  x = scene.x + along * scene.ux - ahead
  y = scene.y + along * scene.uy - left
  prove ((scene.x - ahead) * slack).abs() <= 7.06e-4 and ((scene.y - left) * slack).abs() <= 7.06e-4
  prove (x - across * scene.uy - (scene.x - ahead) * slack).abs() <= 1e-8
  prove (y + across * scene.ux - (scene.y - left) * slack).abs() <= 1e-8
  prove across.abs() <= 445.0
  nudging_changes_little(x, y, across * scene.uy, -across * scene.ux, 7.1e-4)
  limit = across.abs() * 1.0000016 + 1e-4
  prove (across * scene.uy) * (across * scene.uy) + (-across * scene.ux) * (-across * scene.ux)
    <= across * across * 1.0000031 + 1e-9
  length_is_at_most(across * scene.uy, -across * scene.ux, limit)
  prove length_of(across * scene.uy, -across * scene.ux) <= across.abs() + 8.2e-4
  prove length_of(x, y) <= across.abs() + 0.0025
}

proof fn no_point_is_nearer_than_the_body(scene: Scene, ahead: F64, left: F64, along: F64) {
  require scene.is_in_range(), scene.holds(ahead, left), along.abs() <= 101.0

  claim scene.to_body(along) <= scene.distance(ahead, left, along) + 2e-4

  x = scene.x + along * scene.ux
  y = scene.y + along * scene.uy
  beyond = max(x.abs() - scene.long, 0.0)
  beside = max(y.abs() - scene.wide, 0.0)
  prove beyond <= (x - ahead).abs() + 1e-12 and beside <= (y - left).abs() + 1e-12
  prove beyond * beyond <= (x - ahead) * (x - ahead) + 1e-9
  prove beside * beside <= (y - left) * (y - left) + 1e-9
  length_squared(x - ahead, y - left)
  length_is_at_most(beyond, beside, length_of(x - ahead, y - left) + 1.9e-4)
}

// Two steps of a chain of bounds.
proof fn slack_adds_up(a: F64, b: F64, c: F64, first: F64, second: F64, total: F64) {
  require 0.0 <= a <= 3000.0, 0.0 <= b <= 3000.0, 0.0 <= c <= 3000.0
  require 0.0 <= first <= 1.0, 0.0 <= second <= 1.0, first + second + 1e-9 <= total <= 3.0
  require a <= b + first, b <= c + second

  claim a <= c + total
}

proof fn body_is_within(
  scene: Scene,
  ahead: F64,
  left: F64,
  along: F64,
  x: F64,
  y: F64,
  limit: F64,
) {
  require scene.is_in_range(),
    scene.holds(ahead, left),
    along.abs() <= 100.0,
    0.0 <= limit <= 1000.0
  require x.abs() <= 1000.0, y.abs() <= 1000.0, length_of(x, y) <= limit + 3e-4

  (own_x, own_y) = (scene.x + along * scene.ux - ahead, scene.y + along * scene.uy - left)

  require (own_x - x).abs() <= 1.3e-4, (own_y - y).abs() <= 1.3e-4

  claim scene.to_body(along) <= limit + 0.001

  nudging_changes_little(own_x, own_y, x, y, 1.3e-4)
  no_point_is_nearer_than_the_body(scene, ahead, left, along)
  distance = length_of(own_x, own_y)
  prove distance == scene.distance(ahead, left, along)
  prove 0.0 <= distance <= 2830.0 and 0.0 <= length_of(x, y) <= 2830.0
  prove distance <= length_of(x, y) + 4.7e-4
  slack_adds_up(distance, length_of(x, y), limit, 4.7e-4, 3e-4, 7.8e-4)
  slack_adds_up(scene.to_body(along), distance, limit, 2e-4, 7.8e-4, 0.001)
}

proof fn swapping_changes_little(origin: F64, shift: F64, near_shift: F64, near: F64) {
  require origin.abs() <= 400.0, shift.abs() <= 31.0, near_shift.abs() <= 31.0, near.abs() <= 1000.0
  require (near_shift - shift).abs() <= 2e-9, (origin - shift - near).abs() <= 1e-7

  claim (origin - near_shift - near).abs() <= 1.3e-4
}

// On the way from one pair to another, the distance is never more than at both.
proof fn pair_between(scene: Scene, near: Pair, far: Pair, along: F64, limit: F64) {
  require scene.is_in_range(),
    scene.has(near),
    scene.holds(far.ahead, far.left),
    far.along.abs() <= 450.0
  require near.along <= along <= far.along or far.along <= along <= near.along
  require along.abs() <= 100.0, (far.along - near.along).abs() >= 1e-5, 0.0 <= limit <= 1000.0
  require scene.distance(near.ahead, near.left, near.along) <= limit
  require scene.distance(far.ahead, far.left, far.along) <= limit

  claim scene.to_body(along) <= limit + 0.001

  share = ((along - near.along) / (far.along - near.along)).clamp(0.0, 1.0)
  prove (near.along + share * (far.along - near.along) - along).abs() <= 1e-8
  ahead = near.ahead + share * (far.ahead - near.ahead)
  left = near.left + share * (far.left - near.left)
  mixing_stays_within(near.ahead, far.ahead, share, scene.long)
  mixing_stays_within(near.left, far.left, share, scene.wide)
  (x, y) =
    (scene.x + near.along * scene.ux - near.ahead, scene.y + near.along * scene.uy - near.left)
  (far_x, far_y) =
    (scene.x + far.along * scene.ux - far.ahead, scene.y + far.along * scene.uy - far.left)
  length_is_convex(x, y, far_x, far_y, share, limit)
  (inside_ahead, inside_left) =
    (ahead.clamp(-scene.long, scene.long), left.clamp(-scene.wide, scene.wide))
  mixing_is_linear(scene.x, scene.ux, near.along, far.along, near.ahead, far.ahead, share, along)
  mixing_is_linear(scene.y, scene.uy, near.along, far.along, near.left, far.left, share, along)
  prove (inside_ahead - ahead).abs() <= 2e-9 and (inside_left - left).abs() <= 2e-9
  swapping_changes_little(scene.x + along * scene.ux, ahead, inside_ahead, x + share * (far_x - x))
  swapping_changes_little(scene.y + along * scene.uy, left, inside_left, y + share * (far_y - y))
  body_is_within(
    scene,
    inside_ahead,
    inside_left,
    along,
    x + share * (far_x - x),
    y + share * (far_y - y),
    limit,
  )
}

// If a point of the body is near the line beyond one end, no pair is much nearer than that end.
proof fn end_is_nearest(scene: Scene, pair: Pair, far: Pair, limit: F64) {
  require scene.is_in_range(),
    scene.has(pair),
    scene.holds(far.ahead, far.left),
    0.0 <= limit <= 1000.0
  require scene.reach - 1.2e-4 <= far.along.abs() <= 450.0
  require scene.distance(pair.ahead, pair.left, pair.along) <= limit
  require scene.distance(far.ahead, far.left, far.along) <= limit

  claim scene.to_ends() <= limit + 0.001

  end = if far.along < 0.0 { -scene.reach } else { scene.reach }
  if far.along.abs() >= scene.reach + 1e-4 {
    pair_between(scene, pair, far, end, limit)
  } else {
    prove (end - far.along).abs() <= 1.21e-4
    prove ((end - far.along) * scene.ux).abs() <= 1.25e-4
      and ((end - far.along) * scene.uy).abs() <= 1.25e-4
    (x, y) = (scene.x + far.along * scene.ux - far.ahead, scene.y + far.along * scene.uy - far.left)
    prove length_of(x, y) == scene.distance(far.ahead, far.left, far.along)
    body_is_within(scene, far.ahead, far.left, end, x, y, limit)
  }
}

// The segment is wholly beyond one of the body's sides, give or take a rounding.
spec fn Scene.is_beyond_a_side(self) -> Bool {
  @x.abs() - @long - (@ux * @reach).abs() >= -2e-4
    or @y.abs() - @wide - (@uy * @reach).abs() >= -2e-4
}

// A point where the line runs through the body, at least 2 mm inside it.
spec fn Scene.crossing(self) -> (F64, F64) {
  (long, wide) = (@long - 0.002, @wide - 0.002)
  share = ((@x * @uy - @y * @ux) / (long * @uy.abs() + wide * @ux.abs())).clamp(-1.0, 1.0)
  (share * (if @uy < 0.0 { -long } else { long }), share * (if @ux < 0.0 { wide } else { -wide }))
}

proof fn crossing_is_on_the_line(scene: Scene) {
  require scene.is_in_range(), scene.to_line() <= -0.0042

  (ahead, left) = (scene.crossing().0, scene.crossing().1)
  claim ahead.abs() <= scene.long - 0.0019 and left.abs() <= scene.wide - 0.0019
  claim scene.across(ahead, left).abs() <= 1e-6

  offset = scene.x * scene.uy - scene.y * scene.ux
  support = (scene.long - 0.002) * scene.uy.abs() + (scene.wide - 0.002) * scene.ux.abs()
  prove scene.ux.abs() >= 0.7 or scene.uy.abs() >= 0.7
  prove 0.3 <= support <= 33.0
  prove offset.abs() <= support - 1e-4
  share = offset / support
  prove share.abs() <= 1.0
  prove (share * support - offset).abs() <= 1e-9
  prove (ahead * scene.uy - left * scene.ux - share * support).abs() <= 1e-9
}

proof fn inside_is_not_beyond(
  origin: F64,
  slope: F64,
  side: F64,
  reach: F64,
  along: F64,
  inside: F64,
) {
  require origin.abs() <= 205.0, slope.abs() <= 1.001, 0.5 <= side <= 30.0, 0.0 <= reach <= 100.0
  require along.abs() <= 445.0, inside.abs() <= side - 0.0019
  require (origin + along * slope - inside).abs() <= 7.2e-4

  claim if origin.abs() - side - (slope * reach).abs() >= -2e-4 { along.abs() > reach } by {
    cases origin >= 0.0
  }

  prove if along.abs() <= reach { (along * slope).abs() <= (slope * reach).abs() + 1e-9 } by {
    cases slope >= 0.0
  }
}

proof fn crossing_is_past_an_end(scene: Scene, pair: Pair) {
  require scene.is_in_range(), scene.has(pair), scene.to_line() <= -0.0042, scene.is_beyond_a_side()

  claim scene.to_ends() <= scene.distance(pair.ahead, pair.left, pair.along) + 0.004

  (ahead, left) = scene.crossing()
  along = scene.along(ahead, left)
  crossing_is_on_the_line(scene)
  foot_is_straight_across(scene, ahead, left)
  across = scene.across(ahead, left)
  prove (across * scene.uy).abs() <= 2e-6 and (across * scene.ux).abs() <= 2e-6
  prove (scene.x + along * scene.ux - ahead).abs() <= 7.2e-4
  prove (scene.y + along * scene.uy - left).abs() <= 7.2e-4
  inside_is_not_beyond(scene.x, scene.ux, scene.long, scene.reach, along, ahead)
  inside_is_not_beyond(scene.y, scene.uy, scene.wide, scene.reach, along, left)
  prove scene.reach < along.abs()
  distance_is_in_range(scene, pair)
  distance = scene.distance(pair.ahead, pair.left, pair.along)
  slack_adds_up(scene.distance(ahead, left, along), across.abs(), distance, 0.0025, 1e-5, 0.0026)
  end_is_nearest(scene, pair, Pair { ahead, left, along }, distance + 0.0026)
  slack_adds_up(scene.to_ends(), distance + 0.0026, distance, 0.001, 0.0026, 0.004)
}

proof fn distance_is_in_range(scene: Scene, pair: Pair) {
  require scene.is_in_range(), scene.has(pair)

  claim 0.0 <= scene.distance(pair.ahead, pair.left, pair.along) <= 480.0
}

// The corner that's nearest to the line, or furthest over it.
spec fn Scene.is_facing(self, ahead: F64, left: F64) -> Bool {
  @holds(ahead, left) and @across(ahead, left).abs() <= @to_line().abs() + 1e-5
}

proof fn corner_is_past_an_end(scene: Scene, pair: Pair, ahead: F64, left: F64) {
  require scene.is_in_range(), scene.has(pair), scene.to_line() >= -0.0042
  require scene.is_facing(ahead, left), scene.along(ahead, left).abs() >= scene.reach - 1.2e-4

  claim scene.to_ends() <= scene.distance(pair.ahead, pair.left, pair.along) + 0.008

  along = scene.along(ahead, left)
  foot_is_straight_across(scene, ahead, left)
  no_pair_is_nearer_than_the_line(scene, pair)
  distance_is_in_range(scene, pair)
  (distance, across, to_line) = (
    scene.distance(pair.ahead, pair.left, pair.along),
    scene.across(ahead, left).abs(),
    scene.to_line().abs(),
  )
  prove to_line <= distance + 0.00421
  slack_adds_up(across, to_line, distance, 1e-5, 0.00421, 0.00423)
  slack_adds_up(scene.distance(ahead, left, along), across, distance, 0.0025, 0.00423, 0.0068)
  end_is_nearest(scene, pair, Pair { ahead, left, along }, distance + 0.0068)
  slack_adds_up(scene.to_ends(), distance + 0.0068, distance, 0.001, 0.0068, 0.008)
}

proof fn excess_rounds_little(rounded: F32, exact: F64, side: F32) {
  require exact.abs() <= 306.0, (F64(rounded) - exact).abs() <= 3e-5, 0.5 <= side <= 30.0

  claim 0.0 <= max(rounded.abs() - side, 0.0) <= 307.0
  claim (F64(max(rounded.abs() - side, 0.0)) - max(exact.abs() - F64(side), 0.0)).abs() <= 5e-5

  prove rounded.abs() <= 307.0
  prove (F64(rounded.abs()) - exact.abs()).abs() <= 3.01e-5 by {
    cases rounded >= 0.0
    cases exact >= 0.0
  }
}

proof fn end_rounds_little(
  body: Rectangle,
  middle: Point,
  direction: Point,
  reach: F32,
  end: Point,
  along: F64,
) {
  scene = body.scene(middle, direction, reach)

  require scene.is_in_range(), along.abs() <= 100.0
  require (F64(end.x) - (scene.x + along * scene.ux)).abs() <= 3e-5,
    (F64(end.y) - (scene.y + along * scene.uy)).abs() <= 3e-5

  claim 0.0 <= body.squared_distance(end) <= 2e5
  claim F64(body.squared_distance(end).sqrt()) <= scene.to_body(along) + 5e-4

  ahead = max(end.x.abs() - body.half_length, 0.0)
  aside = max(end.y.abs() - body.half_width, 0.0)
  beyond = max((scene.x + along * scene.ux).abs() - scene.long, 0.0)
  beside = max((scene.y + along * scene.uy).abs() - scene.wide, 0.0)
  excess_rounds_little(end.x, scene.x + along * scene.ux, body.half_length)
  excess_rounds_little(end.y, scene.y + along * scene.uy, body.half_width)
  nudging_changes_little(F64(ahead), F64(aside), beyond, beside, 5e-5)
  length_rounds_little(ahead, aside)
  (rounded, exact) = (length_of(F64(ahead), F64(aside)), length_of(beyond, beside))
  prove exact == scene.to_body(along)
  prove 0.0 <= rounded <= 2830.0 and 0.0 <= exact <= 2830.0
  prove rounded <= exact + 3.1e-4
  slack_adds_up(F64(body.squared_distance(end).sqrt()), rounded, exact, 1.5e-4, 3.1e-4, 5e-4)
}

proof fn length_rounds_little(x: F32, y: F32) {
  require x.abs() <= 310.0, y.abs() <= 310.0

  claim 0.0 <= (x * x + y * y).sqrt() <= 440.0
  claim F64((x * x + y * y).sqrt()) <= length_of(F64(x), F64(y)) + 1.5e-4
}

proof fn corner_is_facing(scene: Scene, ahead: F64, left: F64) {
  offset = scene.x * scene.uy - scene.y * scene.ux

  require scene.is_in_range(), ahead.abs() == scene.long, left.abs() == scene.wide
  require is_with(ahead, scene.uy, offset > 0.0), is_with(left, scene.ux, offset <= 0.0)

  claim scene.is_facing(ahead, left)

  product_has_the_sign(ahead, scene.uy, scene.long, offset > 0.0)
  product_has_the_sign(left, scene.ux, scene.wide, offset <= 0.0)
  prove (scene.across(ahead, left) - (offset - ahead * scene.uy + left * scene.ux)).abs() <= 1e-9
  support = scene.long * scene.uy.abs() + scene.wide * scene.ux.abs()
  if offset > 0.0 {
    prove (scene.across(ahead, left) - (offset - support)).abs() <= 1e-6
  } else {
    prove (scene.across(ahead, left) - (offset + support)).abs() <= 1e-6
  }
}

// The two have the same sign or the opposite, as `is_same` says, unless the slope is almost 0.
spec fn is_with(side: F64, slope: F64, is_same: Bool) -> Bool {
  if (side > 0.0) == is_same { slope >= -1e-9 } else { slope <= 1e-9 }
}

proof fn product_has_the_sign(side: F64, slope: F64, size: F64, is_same: Bool) {
  require 0.5 <= size <= 30.0,
    side.abs() == size,
    slope.abs() <= 1.001,
    is_with(side, slope, is_same)

  claim if is_same {
    (side * slope - size * slope.abs()).abs() <= 1e-7
  } else {
    (side * slope + size * slope.abs()).abs() <= 1e-7
  }
}

proof fn sign_survives_rounding(line_offset: F32, slope: F32) {
  require 0.2 <= line_offset.abs() <= 500.0, slope.abs() <= 1.002

  claim if (line_offset * slope < 0.0) == (line_offset > 0.0) {
    F64(slope) <= 1e-9
  } else {
    F64(slope) >= -1e-9
  }
}

proof fn signs_pick_the_corner(
  body: Rectangle,
  middle: Point,
  direction: Point,
  reach: F32,
  line_offset: F32,
  corner: Point,
) {
  scene = body.scene(middle, direction, reach)
  offset = scene.x * scene.uy - scene.y * scene.ux

  require scene.is_in_range(), scene.to_line() >= -0.0042, (F64(line_offset) - offset).abs() <= 1e-4
  require corner.x
    == if line_offset * direction.y < 0.0 { -body.half_length } else { body.half_length }
  require corner.y
    == if line_offset * direction.x < 0.0 { body.half_width } else { -body.half_width }

  claim scene.is_facing(F64(corner.x), F64(corner.y))

  prove scene.ux.abs() >= 0.7 or scene.uy.abs() >= 0.7
  prove 0.3 <= offset.abs() <= 420.0
  prove 0.2 <= line_offset.abs() <= 500.0 and (line_offset > 0.0) == (offset > 0.0)
  sign_survives_rounding(line_offset, direction.y)
  sign_survives_rounding(line_offset, direction.x)
  corner_is_facing(scene, F64(corner.x), F64(corner.y))
}

proof fn line_rounds_little(body: Rectangle, middle: Point, direction: Point, reach: F32) {
  scene = body.scene(middle, direction, reach)

  require scene.is_in_range()

  line_offset = middle.x * direction.y - middle.y * direction.x
  support = body.half_length * direction.y.abs() + body.half_width * direction.x.abs()
  claim (F64(line_offset) - (scene.x * scene.uy - scene.y * scene.ux)).abs() <= 1e-4
  claim (F64(line_offset.abs() - support) - scene.to_line()).abs() <= 2e-4

  prove (F64(line_offset) - (scene.x * scene.uy - scene.y * scene.ux)).abs() <= 1e-4
  prove (F64(support) - (scene.long * scene.uy.abs() + scene.wide * scene.ux.abs())).abs() <= 1e-5
  difference_rounds_little(
    line_offset,
    support,
    scene.x * scene.uy - scene.y * scene.ux,
    scene.long * scene.uy.abs() + scene.wide * scene.ux.abs(),
  )
}

proof fn difference_rounds_little(a: F32, b: F32, exact_a: F64, exact_b: F64) {
  require a.abs() <= 420.0,
    b.abs() <= 40.0,
    (F64(a) - exact_a).abs() <= 1e-4,
    (F64(b) - exact_b).abs() <= 1e-5
  require exact_a.abs() <= 420.0, exact_b.abs() <= 40.0

  claim (F64(a.abs() - b) - (exact_a.abs() - exact_b)).abs() <= 2e-4

  prove (F64(a.abs()) - exact_a.abs()).abs() <= 1.1e-4 by {
    cases a >= 0.0
    cases exact_a >= 0.0
  }
}

proof fn side_rounds_little(origin: F32, slope: F32, reach: F32, side: F32) {
  require F64(origin).abs() <= 205.0,
    F64(slope).abs() <= 1.001,
    0.0 <= F64(reach) <= 100.0,
    0.5 <= F64(side) <= 30.0

  gap = origin.abs() - side - (slope * reach).abs()
  claim -200.0 <= gap <= 210.0
  claim if gap > 0.0 {
    F64(origin).abs() - F64(side) - (F64(slope) * F64(reach)).abs() >= -2e-4
  }

  claim (F64(origin + slope * reach) - (F64(origin) + F64(reach) * F64(slope))).abs() <= 3e-5
  claim (F64(origin - slope * reach) - (F64(origin) + -F64(reach) * F64(slope))).abs() <= 3e-5
}

proof fn along_rounds_little(
  body: Rectangle,
  middle: Point,
  direction: Point,
  reach: F32,
  corner: Point,
) {
  scene = body.scene(middle, direction, reach)

  require scene.is_in_range(), scene.holds(F64(corner.x), F64(corner.y))

  corner_along = (corner.x - middle.x) * direction.x + (corner.y - middle.y) * direction.y
  claim corner_along.abs() <= reach
    or scene.along(F64(corner.x), F64(corner.y)).abs() >= scene.reach - 1.2e-4

  prove (F64(corner_along) - scene.along(F64(corner.x), F64(corner.y))).abs() <= 1.1e-4
}

proof fn ends_round_little(body: Rectangle, middle: Point, direction: Point, reach: F32) {
  scene = body.scene(middle, direction, reach)

  require scene.is_in_range()

  half = direction * reach
  (to_end, to_start) = (body.squared_distance(middle + half), body.squared_distance(middle - half))
  claim 0.0 <= min(to_end, to_start).sqrt() <= 450.0
  claim F64(min(to_end, to_start).sqrt()) <= scene.to_ends() + 6e-4

  side_rounds_little(middle.x, direction.x, reach, body.half_length)
  side_rounds_little(middle.y, direction.y, reach, body.half_width)
  end_rounds_little(body, middle, direction, reach, middle + half, scene.reach)
  end_rounds_little(body, middle, direction, reach, middle - half, -scene.reach)
  least_root_is_least(to_end, to_start)
  least = F64(min(to_end, to_start).sqrt())
  slack_adds_up(least, F64(to_end.sqrt()), scene.to_body(scene.reach), 6e-5, 5e-4, 6e-4)
  slack_adds_up(least, F64(to_start.sqrt()), scene.to_body(-scene.reach), 6e-5, 5e-4, 6e-4)
}

proof fn least_root_is_least(a: F32, b: F32) {
  require 0.0 <= a <= 2e5, 0.0 <= b <= 2e5

  claim 0.0 <= min(a, b).sqrt() <= 450.0
  claim F64(min(a, b).sqrt()) <= F64(a.sqrt()) + 6e-5
    and F64(min(a, b).sqrt()) <= F64(b.sqrt()) + 6e-5
}

proof fn gap_is_never_overstated(
  body: Rectangle,
  middle: Point,
  direction: Point,
  reach: F32,
  pair: Pair,
) {
  scene = body.scene(middle, direction, reach)

  require scene.is_in_range(), scene.has(pair)

  distance = scene.distance(pair.ahead, pair.left, pair.along)
  claim -500.0 <= body.gap_to(middle, direction, reach) <= 500.0
  claim F64(body.gap_to(middle, direction, reach)) <= distance + 0.0087

  // These are the formula's own steps, in F32.
  half = direction * reach
  line_offset = middle.x * direction.y - middle.y * direction.x
  gap_ahead = middle.x.abs() - body.half_length - half.x.abs()
  gap_aside = middle.y.abs() - body.half_width - half.y.abs()
  gap_to_line =
    line_offset.abs() - (body.half_length * direction.y.abs() + body.half_width * direction.x.abs())
  widest_gap = max(max(gap_ahead, gap_aside), gap_to_line)
  corner = point(
    if line_offset * direction.y < 0.0 { -body.half_length } else { body.half_length },
    if line_offset * direction.x < 0.0 { body.half_width } else { -body.half_width },
  )
  faces_corner =
    ((corner.x - middle.x) * direction.x + (corner.y - middle.y) * direction.y).abs() <= reach
  to_ends = min(body.squared_distance(middle + half), body.squared_distance(middle - half)).sqrt()

  line_rounds_little(body, middle, direction, reach)
  side_rounds_little(middle.x, direction.x, reach, body.half_length)
  side_rounds_little(middle.y, direction.y, reach, body.half_width)
  ends_round_little(body, middle, direction, reach)
  distance_is_in_range(scene, pair)
  no_pair_is_nearer_than_the_line(scene, pair)
  if widest_gap > 0.0 and scene.to_line() <= -0.0042 {
    line_bounds_the_gap(gap_to_line, scene.to_line(), distance)
    crossing_is_past_an_end(scene, pair)
    slack_adds_up(F64(to_ends), scene.to_ends(), distance, 6e-4, 0.004, 0.0087)
  } else if widest_gap > 0.0 and not faces_corner {
    signs_pick_the_corner(body, middle, direction, reach, line_offset, corner)
    along_rounds_little(body, middle, direction, reach, corner)
    corner_is_past_an_end(scene, pair, F64(corner.x), F64(corner.y))
    slack_adds_up(F64(to_ends), scene.to_ends(), distance, 6e-4, 0.008, 0.0087)
  }

  line_bounds_the_gap(gap_to_line, scene.to_line(), distance)
}

proof fn line_bounds_the_gap(rounded: F32, exact: F64, distance: F64) {
  require -33.0 <= exact <= 411.0, 0.0 <= distance <= 480.0
  require (F64(rounded) - exact).abs() <= 2e-4, exact <= distance + 0.0015

  claim -34.0 <= rounded <= 412.0 and 0.0 <= distance + 0.0087
  claim if exact <= -0.0042 { rounded < 0.0 } else { F64(rounded.abs()) <= distance + 0.0087 } by {
    cases rounded >= 0.0
  }
}

proof fn turning_keeps_length(x: F64, y: F64, heading: Point) {
  require x.abs() <= 240.0, y.abs() <= 240.0, is_unit(heading, 1e-6)

  (hx, hy) = (F64(heading.x), F64(heading.y))
  claim length_of(x * hx + y * hy, y * hx - x * hy) <= length_of(x, y) + 4e-4

  (ahead, left) = (x * hx + y * hy, y * hx - x * hy)
  length = length_of(x, y)
  length_squared(x, y)
  prove length <= 340.0
  prove (ahead * ahead + left * left - (x * x + y * y) * (hx * hx + hy * hy)).abs() <= 1e-8
  prove ahead * ahead + left * left <= (x * x + y * y) * 1.00000101 + 2e-8
  length_is_at_most(ahead, left, length * 1.00000051 + 2e-4)
}

proof fn turning_keeps_a_unit(heading: Point, direction: Point) {
  require is_unit(heading, 1e-6), is_unit(direction, 1e-6)

  local = relative_to(heading, direction)
  claim is_unit(local, 3e-6)
  claim is_turned(heading, F64(direction.x), F64(direction.y), F64(local.x), F64(local.y), 3e-7)

  (hx, hy, dx, dy) = (F64(heading.x), F64(heading.y), F64(direction.x), F64(direction.y))
  (ahead, left) = (dx * hx + dy * hy, dy * hx - dx * hy)
  prove (ahead * ahead + left * left - (dx * dx + dy * dy) * (hx * hx + hy * hy)).abs() <= 1e-12
  prove (ahead * ahead + left * left - 1.0).abs() <= 2.01e-6
  prove ahead.abs() <= 1.0001 and left.abs() <= 1.0001
  (x, y) = (F64(relative_to(heading, direction).x), F64(relative_to(heading, direction).y))
  prove (x - ahead).abs() <= 1.9e-7 and (y - left).abs() <= 1.9e-7
  prove (x * x - ahead * ahead).abs() <= 4e-7 and (y * y - left * left).abs() <= 4e-7
}

proof fn turning_rounds_little(heading: Point, middle: Point, centre: Point) {
  (x, y) = (F64(middle.x) - F64(centre.x), F64(middle.y) - F64(centre.y))

  require is_unit(heading, 1e-6), x.abs() <= 100.0, y.abs() <= 100.0
  require middle.x.abs() <= 1e4, middle.y.abs() <= 1e4, centre.x.abs() <= 1e4, centre.y.abs() <= 1e4

  local = relative_to(heading, middle - centre)
  claim F64(local.x).abs() <= 205.0 and F64(local.y).abs() <= 205.0
  claim is_turned(heading, x, y, F64(local.x), F64(local.y), 4e-5)

  prove (F64(middle.x - centre.x) - x).abs() <= 6.1e-6 by { cases middle.x - centre.x >= 0.0 }
  prove (F64(middle.y - centre.y) - y).abs() <= 6.1e-6 by { cases middle.y - centre.y >= 0.0 }
  turns_nearly(heading, middle - centre, x, y)
}

proof fn turns_nearly(heading: Point, vector: Point, x: F64, y: F64) {
  require is_unit(heading, 1e-6), x.abs() <= 100.0, y.abs() <= 100.0
  require (F64(vector.x) - x).abs() <= 6.1e-6, (F64(vector.y) - y).abs() <= 6.1e-6

  local = relative_to(heading, vector)
  claim F64(local.x).abs() <= 205.0 and F64(local.y).abs() <= 205.0
  claim is_turned(heading, x, y, F64(local.x), F64(local.y), 4e-5)

  (hx, hy) = (F64(heading.x), F64(heading.y))
  prove vector.x.abs() <= 100.1 and vector.y.abs() <= 100.1
  prove ((F64(vector.x) - x) * hx).abs() <= 6.2e-6 and ((F64(vector.x) - x) * hy).abs() <= 6.2e-6
  prove ((F64(vector.y) - y) * hx).abs() <= 6.2e-6 and ((F64(vector.y) - y) * hy).abs() <= 6.2e-6
}

// `ahead` and `left` are this close to the vector's parts along the heading and across it.
spec fn is_turned(heading: Point, x: F64, y: F64, ahead: F64, left: F64, tolerance: F64) -> Bool {
  (hx, hy) = (F64(heading.x), F64(heading.y))
  (ahead - (x * hx + y * hy)).abs() <= tolerance and (left - (y * hx - x * hy)).abs() <= tolerance
}

proof fn scene_keeps_distance(
  scene: Scene,
  pair: Pair,
  heading: Point,
  mx: F64,
  my: F64,
  dx: F64,
  dy: F64,
) {
  require scene.is_in_range(), scene.has(pair), is_unit(heading, 1e-6)
  require mx.abs() <= 100.0, my.abs() <= 100.0, dx.abs() <= 1.001, dy.abs() <= 1.001
  require is_turned(heading, mx, my, scene.x, scene.y, 4e-5),
    is_turned(heading, dx, dy, scene.ux, scene.uy, 3e-7)

  (hx, hy) = (F64(heading.x), F64(heading.y))
  x = mx + pair.along * dx - (pair.ahead * hx - pair.left * hy)
  y = my + pair.along * dy - (pair.ahead * hy + pair.left * hx)
  claim 0.0 <= length_of(x, y) <= 2830.0
  claim scene.distance(pair.ahead, pair.left, pair.along) <= length_of(x, y) + 0.001

  local_x = scene.x + pair.along * scene.ux - pair.ahead
  local_y = scene.y + pair.along * scene.uy - pair.left
  slack = hx * hx + hy * hy - 1.0
  prove (pair.ahead * slack).abs() <= 3.1e-5 and (pair.left * slack).abs() <= 3.1e-5
  prove (pair.along * (scene.ux - (dx * hx + dy * hy))).abs() <= 3.1e-5
  prove (pair.along * (scene.uy - (dy * hx - dx * hy))).abs() <= 3.1e-5
  prove (local_x - (x * hx + y * hy)).abs() <= 1.5e-4
  prove (local_y - (y * hx - x * hy)).abs() <= 1.5e-4
  nudging_changes_little(local_x, local_y, x * hx + y * hy, y * hx - x * hy, 1.5e-4)
  turning_keeps_length(x, y, heading)
}

proof fn clearance_is_never_overstated(body: Rectangle, segment: Segment, pair: Pair) {
  require are_in_range(body, segment), pair.is_on(body, segment)

  middle = relative_to(body.heading, segment.middle - body.centre)
  direction = relative_to(body.heading, segment.direction)
  gap = body.gap_to(middle, direction, segment.half_length)
  claim F64(gap - segment.radius) <= pair.distance(body, segment) - F64(segment.radius) + 0.01

  scene = body.scene(middle, direction, segment.half_length)
  (mx, my) =
    (F64(segment.middle.x) - F64(body.centre.x), F64(segment.middle.y) - F64(body.centre.y))
  turning_keeps_a_unit(body.heading, segment.direction)
  turning_rounds_little(body.heading, segment.middle, body.centre)
  gap_is_never_overstated(body, middle, direction, segment.half_length, pair)
  scene_keeps_distance(
    scene,
    pair,
    body.heading,
    mx,
    my,
    F64(segment.direction.x),
    F64(segment.direction.y),
  )
  radius_rounds_little(
    gap,
    segment.radius,
    scene.distance(pair.ahead, pair.left, pair.along),
    pair.distance(body, segment),
  )
}

proof fn radius_rounds_little(gap: F32, radius: F32, local: F64, distance: F64) {
  require -500.0 <= gap <= 500.0,
    0.0 <= radius <= 100.0,
    0.0 <= local <= 2830.0,
    0.0 <= distance <= 2830.0
  require F64(gap) <= local + 0.0087, local <= distance + 0.001

  claim F64(gap - radius) <= distance - F64(radius) + 0.01
}
