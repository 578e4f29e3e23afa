// The vector version of the simulation: each lane drives one leg of a different steering plan.
//
// All the lanes set off from one pose, so they stay close together and share one short list of
// nearby obstacles. Every formula rounds just as the plain version's does, so the answers are the
// same to the last bit. Reordering a sum in only one of the two would break that.
import ./course { Course, Leg, Strike, leg_steps }
import ./farm { Obstacle }
import ./geometry { Rectangle, Segment, clearance, offset, point }
import ./motion { Frame, Pose }
import ./nearby { Bounds }
import ./vehicle { Body, Steering, max_bodies }

pub const lane_count = 16

// Obstacles are skipped by a distance that's rounded differently, so it gets this much to spare.
const rounding_allowance = 0.01

// Later than any step of a leg.
const never_step: u32 = leg_steps

type Row = [F32; lane_count]
type StepRow = [u32; lane_count]  // Steps count from 0 here.

// One body's frame in each lane.
type Frames { x: Row, y: Row, heading_x: Row, heading_y: Row }

// One body's frames after each step of a leg.
type Trail = [Frames; leg_steps]

// Working space, which is too large to clear for each leg.
pub type Scratch { trails: [Trail; max_bodies] }

// What each lane has met so far.
type Contacts { tightest: Row, strike_step: StepRow, obstacle: [Obstacle; lane_count] }

pub fn Scratch.new() -> Scratch {
  blank = Frames.all(Frame { axle: point(0.0, 0.0), heading: point(0.0, 0.0) })
  Scratch { trails: [[blank; leg_steps]; max_bodies] }
}

inline fn row_of(value: F32) -> Row { [value; lane_count] }

inline fn Frames.all(frame: Frame) -> Frames {
  Frames {
    x: row_of(frame.axle.x),
    y: row_of(frame.axle.y),
    heading_x: row_of(frame.heading.x),
    heading_y: row_of(frame.heading.y),
  }
}

// These are one instruction each, where min and max also have to look for NaNs.
inline fn lesser(a: F32, b: F32) -> F32 {
  if a < b { a } else { b }
}

inline fn greater(a: F32, b: F32) -> F32 {
  if a > b { a } else { b }
}

simd fn steer(course: Course, from: Frame, steerings: [Steering; lane_count], edit trail: Trail) {
  var ahead = row_of(0.0), left = row_of(0.0), cosine = row_of(0.0), sine = row_of(0.0)
  for k, steering in steerings {
    arc = course.arc(steering)
    (ahead[k], left[k], cosine[k], sine[k]) = (arc.ahead, arc.left, arc.turn_cosine, arc.turn_sine)
  }

  var now = Frames.all(from)
  for step in 0..leg_steps {
    for k in 0..lane_count {
      (hx, hy) = (now.heading_x[k], now.heading_y[k])
      now.x[k] += hx * ahead[k] - hy * left[k]
      now.y[k] += hy * ahead[k] + hx * left[k]
      (turned_x, turned_y) = (hx * cosine[k] - hy * sine[k], hy * cosine[k] + hx * sine[k])
      correction = 1.5 - 0.5 * (turned_x * turned_x + turned_y * turned_y)
      now.heading_x[k] = turned_x * correction
      now.heading_y[k] = turned_y * correction
    }

    trail[step] = now
  }
}

// Also lowers each lane's `fold_step` to the first at which this trailer is jackknifed.
simd fn tow(trailer: Body, from: Frame, towers: Trail, edit trail: Trail, edit fold_step: StepRow) {
  var now = Frames.all(from), folded = fold_step
  for step in 0..leg_steps {
    tower = towers[step]
    for k in 0..lane_count {
      coupling_x = tower.x[k] - tower.heading_x[k] * trailer.hitch_behind
      coupling_y = tower.y[k] - tower.heading_y[k] * trailer.hitch_behind
      (pull_x, pull_y) = (coupling_x - now.x[k], coupling_y - now.y[k])
      travel = pull_x * now.heading_x[k] + pull_y * now.heading_y[k] - trailer.wheelbase
      aim_x = pull_x - now.heading_x[k] * (0.5 * travel)
      aim_y = pull_y - now.heading_y[k] * (0.5 * travel)
      scale = 1.0 / (aim_x * aim_x + aim_y * aim_y).sqrt()
      (hx, hy) = (aim_x * scale, aim_y * scale)
      now.x[k] = coupling_x - hx * trailer.wheelbase
      now.y[k] = coupling_y - hy * trailer.wheelbase
      now.heading_x[k] = hx
      now.heading_y[k] = hy
      is_folded = tower.heading_x[k] * hx + tower.heading_y[k] * hy < trailer.fold_cosine
      folded[k] = min(folded[k], if is_folded { u32(step) } else { never_step })
    }

    trail[step] = now
  }

  fold_step = folded
}

// Returns the first step at which the hose reaches in each lane.
simd fn arrival_steps(course: Course, trail: Trail) -> StepRow {
  hose = course.vehicle.hose
  target = course.farm.collection_point
  var arrived = [never_step; lane_count]
  for step in 0..leg_steps {
    now = trail[step]
    for k in 0..lane_count {
      (hx, hy) = (now.heading_x[k], now.heading_y[k])
      gap_x = now.x[k] + (hx * hose.ahead - hy * hose.left) - target.x
      gap_y = now.y[k] + (hy * hose.ahead + hx * hose.left) - target.y
      reaches = gap_x * gap_x + gap_y * gap_y <= hose.length * hose.length
      arrived[k] = min(arrived[k], if reaches { u32(step) } else { never_step })
    }
  }

  arrived
}

// Returns a rectangle that holds the body in every lane and at every step.
simd fn envelope(body: Body, from: Frame, trail: Trail) -> Rectangle {
  (east, north) = (from.heading.x, from.heading.y)
  var front = row_of(-F32.infinity()), left = row_of(-F32.infinity())
  var back = row_of(F32.infinity()), right = row_of(F32.infinity())
  for step in 0..leg_steps {
    now = trail[step]
    for k in 0..lane_count {
      (dx, dy) = (now.x[k] - from.axle.x, now.y[k] - from.axle.y)
      cosine = now.heading_x[k] * east + now.heading_y[k] * north
      sine = now.heading_y[k] * east - now.heading_x[k] * north
      ahead = dx * east + dy * north + cosine * body.centre_ahead
      aside = dy * east - dx * north + sine * body.centre_ahead
      reach_ahead = cosine.abs() * body.half_length + sine.abs() * body.half_width
      reach_aside = sine.abs() * body.half_length + cosine.abs() * body.half_width
      front[k] = greater(front[k], ahead + reach_ahead)
      back[k] = lesser(back[k], ahead - reach_ahead)
      left[k] = greater(left[k], aside + reach_aside)
      right[k] = lesser(right[k], aside - reach_aside)
    }
  }

  var low = point(back[0], right[0]), high = point(front[0], left[0])
  for k in 1..lane_count {
    low = point(lesser(low.x, back[k]), lesser(low.y, right[k]))
    high = point(greater(high.x, front[k]), greater(high.y, left[k]))
  }

  Rectangle {
    centre: offset(from.axle, from.heading, (low.x + high.x) / 2.0, (low.y + high.y) / 2.0),
    heading: from.heading,
    half_length: (high.x - low.x) / 2.0,
    half_width: (high.y - low.y) / 2.0,
  }
}

// One lane's clearance, with no branches. geometry's `clearance` explains the method.
inline fn lane_clearance(body: Body, now: Frames, k: Int, segment: Segment) -> F32 {
  require 0 <= k < lane_count

  (hx, hy) = (now.heading_x[k], now.heading_y[k])
  dx = segment.middle.x - (now.x[k] + hx * body.centre_ahead)
  dy = segment.middle.y - (now.y[k] + hy * body.centre_ahead)
  (mx, my) = (dx * hx + dy * hy, dy * hx - dx * hy)
  ux = segment.direction.x * hx + segment.direction.y * hy
  uy = segment.direction.y * hx - segment.direction.x * hy
  (ex, ey) = (ux * segment.half_length, uy * segment.half_length)

  line_offset = mx * uy - my * ux
  gap_ahead = mx.abs() - body.half_length - ex.abs()
  gap_aside = my.abs() - body.half_width - ey.abs()
  gap_to_line = line_offset.abs() - (body.half_length * uy.abs() + body.half_width * ux.abs())
  widest_gap = greater(greater(gap_ahead, gap_aside), gap_to_line)

  corner_x = if line_offset * uy < 0.0 { -body.half_length } else { body.half_length }
  corner_y = if line_offset * ux < 0.0 { body.half_width } else { -body.half_width }
  corner_along = (corner_x - mx) * ux + (corner_y - my) * uy
  faces_corner = (gap_to_line > 0.0) & (corner_along.abs() <= segment.half_length)

  end_x = greater((mx + ex).abs() - body.half_length, 0.0)
  end_y = greater((my + ey).abs() - body.half_width, 0.0)
  start_x = greater((mx - ex).abs() - body.half_length, 0.0)
  start_y = greater((my - ey).abs() - body.half_width, 0.0)
  to_end = lesser(end_x * end_x + end_y * end_y, start_x * start_x + start_y * start_y).sqrt()

  distance = if faces_corner { gap_to_line } else { to_end }
  (if widest_gap <= 0.0 { widest_gap } else { distance }) - segment.radius
}

// Takes one body past one segment, in each lane as far as that lane's last step. The trail is a
// slice so that its loop isn't unrolled, which would overflow the processor's instruction cache.
simd fn Contacts.add(
  edit self,
  body: Body,
  trail: [Frames],
  last_step: StepRow,
  segment: Segment,
  obstacle: Obstacle,
) {
  var tightest = @tightest, struck = [never_step; lane_count]
  for step, now in trail {
    for k in 0..lane_count {
      measured = lane_clearance(body, now, k, segment)
      gap = if u32(step) <= last_step[k] { measured } else { F32.infinity() }
      tightest[k] = lesser(tightest[k], gap)
      struck[k] = min(struck[k], if gap <= 0.0 { u32(step) } else { never_step })
    }
  }

  @tightest = tightest
  for k in 0..lane_count {
    is_first =
      (struck[k] < @strike_step[k]) | ((struck[k] == @strike_step[k]) & (obstacle < @obstacle[k]))
    @obstacle[k] = if is_first { obstacle } else { @obstacle[k] }
    @strike_step[k] = min(@strike_step[k], struck[k])
  }
}

fn find_contacts(course: Course, from: Pose, scratch: Scratch, last_step: StepRow) -> Contacts {
  var contacts = Contacts {
    tightest: row_of(course.ample_clearance),
    strike_step: [never_step; lane_count],
    obstacle: [0; lane_count],
  }

  reach = course.ample_clearance + rounding_allowance
  for i, body in course.vehicle.bodies {
    swept = envelope(body, from[i], scratch.trails[i])
    course.index.each_near(Bounds.of_rectangle(swept).grown(reach), barrier => {
      if clearance(swept, barrier.segment) < reach {
        contacts.add(body, scratch.trails[i], last_step, barrier.segment, barrier.obstacle)
      }
    })
  }

  contacts
}

// Drives one leg from a pose, with a different steering angle in each lane.
pub fn drive_legs(
  course: Course,
  from: Pose,
  steerings: [Steering; lane_count],
  edit scratch: Scratch,
) -> [Leg; lane_count] {
  bodies = course.vehicle.bodies
  var fold_step = [never_step; lane_count]
  steer(course, from[0], steerings, edit scratch.trails[0])
  for i in 1..bodies.size {
    tow(bodies[i], from[i], scratch.trails[i - 1], edit scratch.trails[i], edit fold_step)
  }

  arrival_step = arrival_steps(course, scratch.trails[course.vehicle.hose.body])
  var last_step = [never_step - 1; lane_count]
  for k in 0..lane_count {
    last_step[k] = min(last_step[k], min(fold_step[k], arrival_step[k]))
  }

  contacts = find_contacts(course, from, scratch, last_step)

  var legs = [Leg { end_pose: from, ending: :drives_on, tightest: 0.0, strike: none }; lane_count]
  for k, edit leg in legs {
    for i in 0..bodies.size {
      end = scratch.trails[i][last_step[k]]
      leg.end_pose[i] = Frame {
        axle: point(end.x[k], end.y[k]),
        heading: point(end.heading_x[k], end.heading_y[k]),
      }
    }

    if arrival_step[k] == last_step[k] { leg.ending = :arrived }
    if fold_step[k] == last_step[k] { leg.ending = :jackknifed }
    leg.tightest = contacts.tightest[k]
    if contacts.strike_step[k] != never_step {
      leg.strike = Strike { step: Int(contacts.strike_step[k]) + 1, obstacle: contacts.obstacle[k] }
    }
  }

  legs
}
