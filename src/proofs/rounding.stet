// Why rounding doesn't spoil a step, a fold or the hose's reach.
part of motion

proof fn correction_restores_a_unit(turned: Point) {
  require is_unit(turned, 3e-6)

  corrected = turned * (1.5 - 0.5 * (turned.x * turned.x + turned.y * turned.y))
  claim is_unit(corrected, 1e-6)
  claim (F64(corrected.x) - F64(turned.x)).abs() <= 2e-6
    and (F64(corrected.y) - F64(turned.y)).abs() <= 2e-6
}

proof fn squares_add_up(x: F64, y: F64, exact_x: F64, exact_y: F64) {
  require x.abs() <= 1.001, y.abs() <= 1.001, exact_x.abs() <= 1.0001, exact_y.abs() <= 1.0001
  require (exact_x * exact_x + exact_y * exact_y - 1.0).abs() <= 2.01e-6
  require (x * x - exact_x * exact_x).abs() <= 4e-7, (y * y - exact_y * exact_y).abs() <= 4e-7

  claim (x * x + y * y - 1.0).abs() <= 3e-6
}

proof fn turn_keeps_a_unit(heading: Point, cosine: F32, sine: F32) {
  require is_unit(heading, 1e-6), is_unit(geometry.point(cosine, sine), 1e-6)

  (hx, hy, c, s) = (F64(heading.x), F64(heading.y), F64(cosine), F64(sine))
  (x, y) = (F64(along(heading, cosine, sine).x), F64(along(heading, cosine, sine).y))
  (exact_x, exact_y) = (hx * c - hy * s, hy * c + hx * s)
  claim is_unit(along(heading, cosine, sine), 3e-6)
  claim (x - exact_x).abs() <= 1.9e-7 and (y - exact_y).abs() <= 1.9e-7

  prove (exact_x * exact_x + exact_y * exact_y - (c * c + s * s) * (hx * hx + hy * hy)).abs()
    <= 1e-12
  prove (exact_x * exact_x + exact_y * exact_y - 1.0).abs() <= 2.01e-6
  prove exact_x.abs() <= 1.0001 and exact_y.abs() <= 1.0001
  prove (x - exact_x).abs() <= 1.9e-7 and (y - exact_y).abs() <= 1.9e-7
  prove (x * x - exact_x * exact_x).abs() <= 4e-7 and (y * y - exact_y * exact_y).abs() <= 4e-7
  squares_add_up(x, y, exact_x, exact_y)
}

proof fn errors_add_up(rounded: F64, between: F64, exact: F64) {
  require rounded.abs() <= 2.1, between.abs() <= 2.1, exact.abs() <= 2.1
  require (rounded - between).abs() <= 2e-6, (between - exact).abs() <= 1.9e-7

  claim (rounded - exact).abs() <= 3e-6
}

proof fn heading_turns(heading: Point, cosine: F32, sine: F32) {
  require is_unit(heading, 1e-6), is_unit(geometry.point(cosine, sine), 1e-6)

  (hx, hy, c, s) = (F64(heading.x), F64(heading.y), F64(cosine), F64(sine))
  turned = along(heading, cosine, sine)
  corrected = turned * (1.5 - 0.5 * (turned.x * turned.x + turned.y * turned.y))
  claim is_unit(corrected, 1e-6)
  claim (F64(corrected.x) - (hx * c - hy * s)).abs() <= 3e-6
    and (F64(corrected.y) - (hy * c + hx * s)).abs() <= 3e-6

  turn_keeps_a_unit(heading, cosine, sine)
  correction_restores_a_unit(turned)
  errors_add_up(F64(corrected.x), F64(turned.x), hx * c - hy * s)
  errors_add_up(F64(corrected.y), F64(turned.y), hy * c + hx * s)
}

proof fn axle_is_on_the_hitch(heading: F32, wheelbase: F32, tower: F32, towards: F32, hitch: F32) {
  require tower.abs() <= 2200.0, 1.0 <= wheelbase <= 20.0, hitch.abs() <= 10.0
  require F64(heading).abs() <= 1.001, F64(towards).abs() <= 1.001

  axle = tower - towards * hitch - heading * wheelbase
  claim (F64(axle) + F64(heading) * F64(wheelbase) - (F64(tower) - F64(towards) * F64(hitch))).abs()
    <= 0.001
}

proof fn aim_is_long(heading: Point, pull: Point, wheelbase: F32) {
  (hx, hy, length) = (F64(heading.x), F64(heading.y), F64(wheelbase))

  require is_unit(heading, 1e-6), 1.0 <= wheelbase <= 20.0
  require (F64(pull.x) - hx * length).abs() <= 0.201, (F64(pull.y) - hy * length).abs() <= 0.201

  travel = pull.x * heading.x + pull.y * heading.y - wheelbase
  aim = pull - heading * (0.5 * travel)
  claim aim.x.abs() <= 30.0 and aim.y.abs() <= 30.0 and (aim.x.abs() >= 0.25 or aim.y.abs() >= 0.25)

  prove pull.x.abs() <= 20.3 and pull.y.abs() <= 20.3
  prove ((F64(pull.x) - hx * length) * hx).abs() <= 0.202
    and ((F64(pull.y) - hy * length) * hy).abs() <= 0.202
  prove ((hx * hx + hy * hy - 1.0) * length).abs() <= 3e-5
  prove travel.abs() <= 0.41
  prove (heading.x * (0.5 * travel)).abs() <= 0.21 and (heading.y * (0.5 * travel)).abs() <= 0.21
  prove hx.abs() >= 0.7 or hy.abs() >= 0.7
  stays_long(hx, length, pull.x, heading.x * (0.5 * travel))
  stays_long(hy, length, pull.y, heading.y * (0.5 * travel))
}

proof fn stays_long(part: F64, length: F64, pull: F32, back: F32) {
  require part.abs() <= 1.001, 1.0 <= length <= 20.0, pull.abs() <= 20.3, back.abs() <= 0.21
  require (F64(pull) - part * length).abs() <= 0.201

  claim (pull - back).abs() <= 30.0
  claim if part.abs() >= 0.7 { (pull - back).abs() >= 0.25 }
}

proof fn scaling_makes_a_unit(aim: Point) {
  require aim.x.abs() <= 30.0, aim.y.abs() <= 30.0, aim.x.abs() >= 0.25 or aim.y.abs() >= 0.25

  claim is_unit(aim * (1.0 / (aim.x * aim.x + aim.y * aim.y).sqrt()), 1e-6)

  prove aim.x * aim.x + aim.y * aim.y >= 0.06
}

proof fn pull_is_near(
  axle: F32,
  heading: F32,
  wheelbase: F32,
  tower: F32,
  towards: F32,
  hitch: F32,
) {
  require axle.abs() <= 2200.0,
    tower.abs() <= 2200.0,
    F64(heading).abs() <= 1.001,
    F64(towards).abs() <= 1.001
  require 1.0 <= wheelbase <= 20.0, hitch.abs() <= 10.0
  require (
    F64(axle) + F64(heading) * F64(wheelbase) - (F64(tower) - F64(towards) * F64(hitch))
  ).abs() <= 0.2001

  claim (F64(tower - towards * hitch - axle) - F64(heading) * F64(wheelbase)).abs() <= 0.201
}

proof fn reach_is_the_span(hose: Hose, frame: Frame, target: Point) {
  require hose_is_in_range(hose, frame, target)

  gap = offset(frame.axle, frame.heading, hose.ahead, hose.left) - target
  claim if gap.x * gap.x + gap.y * gap.y <= hose.length * hose.length {
    hose_span(hose, frame, target) <= F64(hose.length) + 0.002
  } else {
    hose_span(hose, frame, target) >= F64(hose.length) - 0.002
  }

  (x, y) = (
    frame.east(hose.ahead, hose.left) - F64(target.x),
    frame.north(hose.ahead, hose.left) - F64(target.y),
  )
  prove (F64(gap.x) - x).abs() <= 5e-4 and (F64(gap.y) - y).abs() <= 5e-4
  prove x.abs() <= 4300.0 and y.abs() <= 4300.0
  reach_rounds_little(gap.x, gap.y, x, y, hose.length)
}

proof fn reach_rounds_little(gap_x: F32, gap_y: F32, x: F64, y: F64, length: F32) {
  require x.abs() <= 4300.0, y.abs() <= 4300.0, 0.5 <= length <= 100.0
  require (F64(gap_x) - x).abs() <= 5e-4, (F64(gap_y) - y).abs() <= 5e-4

  claim if gap_x * gap_x + gap_y * gap_y <= length * length {
    length_of(x, y) <= F64(length) + 0.002
  } else {
    length_of(x, y) >= F64(length) - 0.002
  }

  if x.abs() <= 101.0 and y.abs() <= 101.0 {
    prove gap_x.abs() <= 102.0 and gap_y.abs() <= 102.0
    rounded = length_of(F64(gap_x), F64(gap_y))
    squares_compare_alike(gap_x, gap_y, length)
    nudging_changes_little(x, y, F64(gap_x), F64(gap_y), 5.1e-4)
    nudging_changes_little(F64(gap_x), F64(gap_y), x, y, 5e-4)
    prove 0.0 <= rounded <= 2830.0 and 0.0 <= length_of(x, y) <= 2830.0
  } else {
    far_is_out_of_reach(gap_x, gap_y, x, y)
    prove length * length <= 10_001.0
  }
}

proof fn squares_compare_alike(x: F32, y: F32, length: F32) {
  require x.abs() <= 102.0, y.abs() <= 102.0, 0.5 <= length <= 100.0

  claim if x * x + y * y <= length * length {
    length_of(F64(x), F64(y)) <= F64(length) + 5e-4
  } else {
    length_of(F64(x), F64(y)) >= F64(length) - 5e-4
  }
}

proof fn far_is_out_of_reach(gap_x: F32, gap_y: F32, x: F64, y: F64) {
  require x.abs() <= 4300.0, y.abs() <= 4300.0, x.abs() > 101.0 or y.abs() > 101.0
  require (F64(gap_x) - x).abs() <= 5e-4, (F64(gap_y) - y).abs() <= 5e-4

  claim gap_x * gap_x + gap_y * gap_y >= 10_100.0 and length_of(x, y) >= 100.0
}

proof fn fold_rounds_little(tower: Frame, towed: Frame, limit: F32) {
  require is_unit(tower.heading, 1e-6), is_unit(towed.heading, 1e-6), limit.abs() <= 1.0

  claim if tower.heading.dot(towed.heading) < limit {
    fold_of(tower, towed) <= F64(limit) + 1e-6
  } else {
    fold_of(tower, towed) >= F64(limit) - 1e-6
  }
}
