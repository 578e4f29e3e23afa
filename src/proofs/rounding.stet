// Why rounding doesn't spoil a step, a fold or the hose's reach.
part of motion

proof fn correction_restores_a_unit(turned: FinePoint) {
  require is_fine_unit(turned, 2e-6)

  correction = dot(turned, turned).mul_add(-0.5, 1.5)
  claim is_fine_unit(turned * correction, 5e-7) and (correction - 1.0).abs() <= 1.1e-6

  squared = turned.x * turned.x + turned.y * turned.y
  newton_converges(squared, correction)
}

proof fn newton_converges(squared: F64, correction: F64) {
  require (squared - 1.0).abs() <= 2e-6, (correction - 1.0).abs() <= 1.1e-6
  require (correction - (1.5 - 0.5 * squared)).abs() <= 1e-14

  claim (squared * correction * correction - 1.0).abs() <= 1e-7
}

proof fn correction_keeps_the_direction(turned: FinePoint, correction: F64, x: F64, y: F64) {
  require turned.x.abs() <= 1.0001, turned.y.abs() <= 1.0001, x.abs() <= 3.0, y.abs() <= 3.0
  require (correction - 1.0).abs() <= 1.1e-6,
    (turned.x - x).abs() <= 1e-14,
    (turned.y - y).abs() <= 1e-14

  to = turned * correction
  claim (to.x - x).abs() <= 3e-6
    and (to.y - y).abs() <= 3e-6
    and (to.x * y - to.y * x).abs() <= 1e-12
}

proof fn turn_keeps_a_unit(heading: FinePoint, c: F64, s: F64) {
  require is_fine_unit(heading, 5e-7), is_fine_unit(FinePoint { x: c, y: s }, 5e-7)

  (hx, hy) = (heading.x, heading.y)
  (x, y) = ((-hy).mul_add(s, hx * c), hx.mul_add(s, hy * c))
  claim is_fine_unit(FinePoint { x, y }, 2e-6)
}

proof fn axle_is_on_the_hitch(heading: F64, wheelbase: F64, tower: F64, towards: F64, hitch: F64) {
  require tower.abs() <= 2200.0, 1.0 <= wheelbase <= 20.0, hitch.abs() <= 10.0
  require heading.abs() <= 1.001, towards.abs() <= 1.001

  axle = heading.mul_add(-wheelbase, towards.mul_add(-hitch, tower))
  claim (axle + heading * wheelbase - (tower - towards * hitch)).abs() <= 1e-9
}

proof fn aim_is_long(heading: FinePoint, pull: FinePoint, length: F64) {
  (hx, hy) = (heading.x, heading.y)

  require is_fine_unit(heading, 5e-7), 1.0 <= length <= 20.0
  require (pull.x - hx * length).abs() <= 0.201, (pull.y - hy * length).abs() <= 0.201

  half_travel = dot(pull, heading).mul_add(0.5, -0.5 * length)
  aim = plus(pull, heading, -half_travel)
  claim aim.x.abs() <= 30.0 and aim.y.abs() <= 30.0 and (aim.x.abs() >= 0.25 or aim.y.abs() >= 0.25)

  prove pull.x.abs() <= 20.3 and pull.y.abs() <= 20.3
  prove ((pull.x - hx * length) * hx).abs() <= 0.202
    and ((pull.y - hy * length) * hy).abs() <= 0.202
  prove half_travel.abs() <= 0.205
}

proof fn scaling_makes_a_unit(aim: FinePoint) {
  require aim.x.abs() <= 30.0, aim.y.abs() <= 30.0, aim.x.abs() >= 0.25 or aim.y.abs() >= 0.25

  claim is_fine_unit(aim * F64((1.0 / F32(dot(aim, aim))).sqrt()), 5e-7)

  prove dot(aim, aim) >= 0.06
}

proof fn reach_is_the_span(hose: Hose, frame: Frame, target: Point) {
  require hose_is_in_range(hose, frame, target)

  gap = offset(frame.axle, frame.heading, hose.ahead, hose.left) - target
  claim if gap.x * gap.x + gap.y * gap.y <= hose.length * hose.length {
    hose_span(hose, frame, target) <= F64(hose.length) + 0.002
  } else {
    hose_span(hose, frame, target) >= F64(hose.length) - 0.002
  }

  (x, y) = (
    frame.east(hose.ahead, hose.left) - F64(target.x),
    frame.north(hose.ahead, hose.left) - F64(target.y),
  )
  prove (F64(gap.x) - x).abs() <= 5e-4 and (F64(gap.y) - y).abs() <= 5e-4
  prove x.abs() <= 4300.0 and y.abs() <= 4300.0
  reach_rounds_little(gap.x, gap.y, x, y, hose.length)
}

proof fn reach_rounds_little(gap_x: F32, gap_y: F32, x: F64, y: F64, length: F32) {
  require x.abs() <= 4300.0, y.abs() <= 4300.0, 0.5 <= length <= 100.0
  require (F64(gap_x) - x).abs() <= 5e-4, (F64(gap_y) - y).abs() <= 5e-4

  claim if gap_x * gap_x + gap_y * gap_y <= length * length {
    length_of(x, y) <= F64(length) + 0.002
  } else {
    length_of(x, y) >= F64(length) - 0.002
  }

  if x.abs() <= 101.0 and y.abs() <= 101.0 {
    prove gap_x.abs() <= 102.0 and gap_y.abs() <= 102.0
    rounded = length_of(F64(gap_x), F64(gap_y))
    squares_compare_alike(gap_x, gap_y, length)
    nudging_changes_little(x, y, F64(gap_x), F64(gap_y), 5.1e-4)
    nudging_changes_little(F64(gap_x), F64(gap_y), x, y, 5e-4)
    prove 0.0 <= rounded <= 2830.0 and 0.0 <= length_of(x, y) <= 2830.0
  } else {
    far_is_out_of_reach(gap_x, gap_y, x, y)
    prove length * length <= 10_001.0
  }
}

proof fn squares_compare_alike(x: F32, y: F32, length: F32) {
  require x.abs() <= 102.0, y.abs() <= 102.0, 0.5 <= length <= 100.0

  claim if x * x + y * y <= length * length {
    length_of(F64(x), F64(y)) <= F64(length) + 5e-4
  } else {
    length_of(F64(x), F64(y)) >= F64(length) - 5e-4
  }
}

proof fn far_is_out_of_reach(gap_x: F32, gap_y: F32, x: F64, y: F64) {
  require x.abs() <= 4300.0, y.abs() <= 4300.0, x.abs() > 101.0 or y.abs() > 101.0
  require (F64(gap_x) - x).abs() <= 5e-4, (F64(gap_y) - y).abs() <= 5e-4

  claim gap_x * gap_x + gap_y * gap_y >= 10_100.0 and length_of(x, y) >= 100.0
}

proof fn fold_rounds_little(tower: Frame, towed: Frame, limit: F32) {
  require is_unit(tower.heading, 1e-6), is_unit(towed.heading, 1e-6), limit.abs() <= 1.0

  claim if tower.heading.dot(towed.heading) < limit {
    fold_of(tower, towed) <= F64(limit) + 1e-6
  } else {
    fold_of(tower, towed) >= F64(limit) - 1e-6
  }
}
