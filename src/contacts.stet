// Finds each lane's tightest clearance and first strike in a leg, with the plain version's answers.
//
// Most barriers can't affect either, so it works inwards. A body's passage through the whole leg
// picks out the barriers nearby. Its passage through each stretch of a few steps then says how
// close each of those could be, and a stretch is only measured step by step if it could change an
// answer.
part specs/contacts

import ./course { Course, leg_steps }
import ./farm { Barrier, Obstacle }
import ./geometry { Point, Rectangle, Segment, point, relative_to }
import ./motion { Frame, Pose, outline }
import ./passage { Passage, Passages }
import ./rigs { Rig }
import ./rows {
  Frames, Lane, Poses, Row, StepRow, Trail, greater, lane_count, lanes_below, lesser, never_step,
  row_of,
}
import ./vehicle { Body, Vehicle, max_bodies }

const stretch_steps = 8
const stretch_count = leg_steps / stretch_steps
expect stretch_count * stretch_steps == leg_steps

// What each lane has met so far.
pub data Contacts { tightest: Row, strike_step: StepRow, obstacle: [Obstacle; lane_count] }

// A barrier that one body may come near, but in each lane no nearer than `bound`.
type Suspect { bound: Row, barrier: Size, body: Size, is_sampled: Bool = false }

// The suspect with the lowest bound in each lane.
type Likeliest { bound: Row, suspect: [u32; lane_count] }

type Stretches = [Passages; stretch_count]

// Working space, which is too large to clear for each leg.
pub type Finder {
  pub readonly whole: Passages = [Passage {}; max_bodies],
  stretches: Stretches = [[Passage {}; max_bodies]; stretch_count],
  suspects: List<Suspect> = [],
}

pub fn Finder.new() -> Finder { Finder {} }

inline fn squared_distance(body: Body, x: F32, y: F32) -> F32 {
  claim every rectangle: Rectangle {
    plain = rectangle.squared_distance(point(x, y))
    if is_size_of(rectangle, body) { plain.is_nan() or identical(plain, result) }
  }

  (ahead, aside) =
    (greater(x.abs() - body.half_length, 0.0), greater(y.abs() - body.half_width, 0.0))
  ahead * ahead + aside * aside
}

// geometry's `gap_to`, with no branches. The two differ only in how they take a least or a
// greatest.
inline fn gap_to(body: Body, middle: Point, direction: Point, reach: F32) -> F32 {
  claim every rectangle: Rectangle {
    if is_size_of(rectangle, body) { is_same(rectangle.gap_to(middle, direction, reach), result) }
  }

  (mx, my, ux, uy) = (middle.x, middle.y, direction.x, direction.y)
  (half_x, half_y) = (ux * reach, uy * reach)

  line_offset = mx * uy - my * ux
  gap_ahead = mx.abs() - body.half_length - half_x.abs()
  gap_aside = my.abs() - body.half_width - half_y.abs()
  gap_to_line = line_offset.abs() - (body.half_length * uy.abs() + body.half_width * ux.abs())
  widest_gap = greater(greater(gap_ahead, gap_aside), gap_to_line)

  corner_x = if line_offset * uy < 0.0 { -body.half_length } else { body.half_length }
  corner_y = if line_offset * ux < 0.0 { body.half_width } else { -body.half_width }
  corner_along = (corner_x - mx) * ux + (corner_y - my) * uy
  faces_corner = corner_along.abs() <= reach

  to_end = squared_distance(body, mx + half_x, my + half_y)
  to_start = squared_distance(body, mx - half_x, my - half_y)
  to_ends = lesser(to_end, to_start).sqrt()
  to_corner = if gap_to_line > 0.0 { gap_to_line } else { lesser(gap_to_line.abs(), to_ends) }
  distance = if faces_corner { to_corner } else { to_ends }
  gap = if widest_gap <= 0.0 { widest_gap } else { distance }

  prove every rectangle: Rectangle {
    if is_size_of(rectangle, body) { is_same(rectangle.gap_to(middle, direction, reach), gap) }
  } by {
    spec plain_end = rectangle.squared_distance(point(mx + half_x, my + half_y))
    spec plain_start = rectangle.squared_distance(point(mx - half_x, my - half_y))
    spec ends = min(plain_end, plain_start).sqrt()
    prove is_same(ends, to_ends)
  }

  gap
}

// geometry's `clearance` for one lane. It rounds just as that one does.
pub inline fn clearance(body: Body, now: Frames, k: Lane, segment: Segment) -> F32 {
  claim is_same(plain_clearance(body, now.lane(k), segment), result)

  (hx, hy) = (now.heading_x[k], now.heading_y[k])
  x = segment.middle.x - (now.x[k] + hx * body.centre_ahead)
  y = segment.middle.y - (now.y[k] + hy * body.centre_ahead)
  ux = segment.direction.x * hx + segment.direction.y * hy
  uy = segment.direction.y * hx - segment.direction.x * hy
  gap = gap_to(body, point(x * hx + y * hy, y * hx - x * hy), point(ux, uy), segment.half_length)

  spec rectangle = outline(body, now.lane(k))
  spec middle = relative_to(rectangle.heading, segment.middle - rectangle.centre)
  spec direction = relative_to(rectangle.heading, segment.direction)
  prove is_same(rectangle.gap_to(middle, direction, segment.half_length), gap)
  gap - segment.radius
}

inline fn Suspect.bounds_by_stretch(
  self,
  course: Course,
  stretches: Stretches,
) -> [Row; stretch_count] {
  require @body < course.vehicle.bodies.size, @barrier < course.blocks.barriers.size

  claim never panics

  segment = course.blocks.barriers[@barrier].segment
  passage.bounds_in_turn(stretches, @body, course.vehicle.bodies[@body], segment)
}

// Works out the bodies' passages along a trail. Call it before `find`.
pub simd fn Finder.trace(edit self, vehicle: Vehicle, rig: Rig, trail: Trail) {
  var all_swerves = [row_of(0.0); max_bodies]
  for i, edit passages in @stretches {
    (first, last) = (i * stretch_steps, min((i + 1) * stretch_steps, leg_steps - 1))
    var swerves = [row_of(0.0); max_bodies]
    for body in 1..vehicle.bodies.size {
      var sum = row_of(0.0)
      for at in first..last {
        for k in 0..lane_count {
          turn = trail[at + 1][body].lane(k).heading - trail[at][body].lane(k).heading
          sum[k] += turn.x.mul_add(turn.x, turn.y * turn.y)
        }
      }

      swerves[body] = sum
      for k in 0..lane_count { all_swerves[body][k] += sum[k] }
    }

    passage.trace(
      vehicle,
      rig,
      trail[first],
      trail[last],
      swerves,
      F32(last - first),
      edit passages,
    )
  }

  last = leg_steps - 1
  passage.trace(vehicle, rig, trail[0], trail[last], all_swerves, F32(last), edit @whole)
}

// Adds the barriers that a body could come nearer to than some lane's limit.
inline fn Finder.add_suspects(edit self, course: Course, limits: Row, edit likeliest: Likeliest) {
  for i, body in course.vehicle.bodies {
    @whole[i].each_near(body, course.blocks, limits, -course.deepest_overlap, barrier => {
      bound = @whole[i].bounds(body, course.blocks.barriers[barrier].segment)
      if lanes_below(bound, limits) == 0 { return }
      position = u32(@suspects.size)
      @suspects.push(Suspect { bound, barrier, body: i })
      for k in 0..lane_count {
        likeliest.suspect[k] = if bound[k] < likeliest.bound[k] {
          position
        } else {
          likeliest.suspect[k]
        }

        likeliest.bound[k] = lesser(bound[k], likeliest.bound[k])
      }
    })
  }
}

// Returns how near a barrier has to come, from this step on, to be each lane's tightest clearance
// or its first strike.
inline fn Contacts.limits(self, first_step: u32, floor: F32) -> Row {
  claim every k in 0..lane_count {
    if first_step <= @strike_step[k] { result[k] >= 0.0 }
  }

  var limits = row_of(0.0)
  for k in 0..lane_count {
    limits[k] = greater(@tightest[k], if first_step <= @strike_step[k] { 0.0 } else { floor })
  }

  limits
}

// Takes the body past the barrier for these steps, in each lane as far as that lane's last step.
inline fn Contacts.measure(
  edit self,
  course: Course,
  suspect: Suspect,
  trail: Trail,
  last_step: StepRow,
  from: Size,
  to: Size,
) {
  claim is_known(course, suspect) and @keeps(old self)
  claim every ceilings: Row {
    if (old self).are_real(course, trail, last_step, ceilings) {
      @are_real(course, trail, last_step, ceilings)
    }
  }

  claim every k in 0..lane_count {
    every at in from..min(to, leg_steps) {
      if at <= last_step[k] and is_touch(course, trail[at], k, suspect.body, suspect.barrier) {
        @is_no_later(k, at, course.blocks.barriers[suspect.barrier].obstacle)
      }
    }
  }

  body = course.vehicle.bodies[suspect.body]
  Barrier { segment, obstacle } = course.blocks.barriers[suspect.barrier]
  var tightest = @tightest, struck = [never_step; lane_count]
  for at in from..to {
    invariant every k in 0..lane_count {
      struck[k] <= never_step
        and (tightest[k] > 0.0) == (@tightest[k] > 0.0 and struck[k] == never_step)
        and if struck[k] < never_step {
          struck[k] <= last_step[k]
            and is_touch(course, trail[struck[k]], k, suspect.body, suspect.barrier)
        }
    }

    invariant every k in 0..lane_count {
      every done in from..min(at, leg_steps) {
        if done <= last_step[k]
            and is_touch(course, trail[done], k, suspect.body, suspect.barrier) {
          struck[k] <= done
        }
      }
    }

    (step, now) = (u32(at), trail[at][suspect.body])
    for k in 0..lane_count {
      measured = clearance(body, now, k, segment)
      gap = if step <= last_step[k] { measured } else { F32.infinity() }
      tightest[k] = lesser(gap, tightest[k])
      struck[k] = min(struck[k], if gap <= 0.0 { step } else { never_step })
    }
  }

  @tightest = tightest
  for k in 0..lane_count {
    wins_tie = (struck[k] == @strike_step[k]) & (obstacle < @obstacle[k])
    @obstacle[k] = if (struck[k] < @strike_step[k]) | wins_tie { obstacle } else { @obstacle[k] }
    @strike_step[k] = min(@strike_step[k], struck[k])
  }
}

// Measures each stretch in which the suspect could change some lane's answer.
inline fn Contacts.examine(
  edit self,
  course: Course,
  suspect: Suspect,
  stretches: Stretches,
  trail: Trail,
  last_step: StepRow,
) {
  claim @keeps(old self) and @cover(course, trail, last_step, stretches, suspect, leg_steps)
  claim every ceilings: Row {
    if (old self).are_real(course, trail, last_step, ceilings) {
      @are_real(course, trail, last_step, ceilings)
    }
  }

  floor = -course.deepest_overlap
  if lanes_below(suspect.bound, @limits(0, floor)) == 0 { return }
  for i, bound in suspect.bounds_by_stretch(course, stretches) {
    invariant @keeps(old self)
      and @cover(course, trail, last_step, stretches, suspect, i * stretch_steps)

    first = i * stretch_steps
    if lanes_below(bound, @limits(u32(first), floor)) != 0 {
      @measure(course, suspect, trail, last_step, first, first + stretch_steps)
    }
  }
}

// A lane reports any larger clearance as its ceiling, so a low one saves work.
pub simd fn Finder.find(
  edit self,
  course: Course,
  trail: Trail,
  last_step: StepRow,
  ceilings: Row,
) -> Contacts {
  claim result.are_real(course, trail, last_step, ceilings)
  claim if @bounds_held(course, trail) { result.are_first(course, trail, last_step) }

  floor = -course.deepest_overlap
  var contacts = Contacts {
    tightest: ceilings,
    strike_step: [never_step; lane_count],
    obstacle: [0; lane_count],
  }

  var likeliest = Likeliest { bound: row_of(F32.infinity()), suspect: [0; lane_count] }
  @suspects.clear()
  @add_suspects(course, contacts.limits(0, floor), edit likeliest)
  if @suspects.is_empty() { return contacts }

  // A gap is usually least at one end of the leg, so these rule out most of what's left.
  for position in likeliest.suspect {
    edit suspect = @suspects[position]
    if suspect.is_sampled { continue }
    suspect.is_sampled = true
    contacts.measure(course, suspect, trail, last_step, 0, 1)
    contacts.measure(course, suspect, trail, last_step, leg_steps - 1, leg_steps)
  }

  for i, suspect in @suspects {
    invariant every done in @suspects[..i] {
      contacts.cover(course, trail, last_step, @stretches, done, leg_steps)
    }

    contacts.examine(course, suspect, @stretches, trail, last_step)
  }

  contacts
}
