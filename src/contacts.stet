// Finds each lane's tightest clearance and first strike in a leg, with the plain version's answers.
//
// Most barriers can't affect either, so it works inwards. One rectangle around all the lanes picks
// out the barriers nearby. An outline around each lane's stretch of a few steps then says how close
// each of those could be, and a stretch is only measured step by step if it could change an answer.
import ./course { Course, leg_steps }
import ./farm { Barrier, Obstacle }
import ./geometry { Rectangle, Segment, clearance, offset, point }
import ./nearby { Bounds }
import ./rows { Frames, Row, StepRow, Trail, lane_count, never_step, row_of }
import ./vehicle { Body, max_bodies }

const stretch_steps = 8
const stretch_count = leg_steps / stretch_steps
expect stretch_count * stretch_steps == leg_steps

// Barriers are skipped by distances that are rounded differently, so those get this much to spare.
// It's over 10 times the rounding of a coordinate at the edge of the largest drawing.
const rounding_allowance = 0.002

// What each lane has met so far.
pub data Contacts { tightest: Row, strike_step: StepRow, obstacle: [Obstacle; lane_count] }

// A barrier that one body may come near in one stretch, but in each lane no nearer than `bound`.
pub type Suspect {
  bound: Row,
  barrier: Barrier,
  body: Size,
  first_step: Size,
  is_measured: Bool = false,
}

// The suspect with the lowest bound in each lane.
type Likeliest { bound: Row, suspect: [u32; lane_count] }

// One lane's rectangle.
type Outline { x: F32, y: F32, heading_x: F32, heading_y: F32, half_length: F32, half_width: F32 }

// An outline for each lane.
type Outlines { centres: Frames, half_length: Row, half_width: Row }

// A segment in an outline's own frame, and the gaps between them on the axes that could part them.
type View {
  middle: (F32, F32),
  direction: (F32, F32),
  line_offset: F32,
  gap_to_line: F32,
  widest_gap: F32,
}

type Lane = Int where 0 <= it < lane_count

// These are one instruction each, where min and max also have to look for NaNs.
inline fn lesser(a: F32, b: F32) -> F32 {
  if a < b { a } else { b }
}

inline fn greater(a: F32, b: F32) -> F32 {
  if a > b { a } else { b }
}

inline fn Outline.around(body: Body, now: Frames, k: Lane) -> Outline {
  Outline {
    x: now.x[k] + now.heading_x[k] * body.centre_ahead,
    y: now.y[k] + now.heading_y[k] * body.centre_ahead,
    heading_x: now.heading_x[k],
    heading_y: now.heading_y[k],
    half_length: body.half_length,
    half_width: body.half_width,
  }
}

inline fn Outlines.lane(self, k: Lane) -> Outline {
  Outline {
    x: @centres.x[k],
    y: @centres.y[k],
    heading_x: @centres.heading_x[k],
    heading_y: @centres.heading_y[k],
    half_length: @half_length[k],
    half_width: @half_width[k],
  }
}

// Splits a vector into its parts along the outline and to the left of it.
inline fn Outline.split(self, x: F32, y: F32) -> (F32, F32) {
  (x * @heading_x + y * @heading_y, y * @heading_x - x * @heading_y)
}

inline fn Outline.view(self, segment: Segment) -> View {
  (mx, my) = @split(segment.middle.x - @x, segment.middle.y - @y)
  (ux, uy) = @split(segment.direction.x, segment.direction.y)
  line_offset = mx * uy - my * ux
  gap_ahead = mx.abs() - @half_length - (ux * segment.half_length).abs()
  gap_aside = my.abs() - @half_width - (uy * segment.half_length).abs()
  gap_to_line = line_offset.abs() - (@half_length * uy.abs() + @half_width * ux.abs())
  widest_gap = greater(greater(gap_ahead, gap_aside), gap_to_line)
  View { middle: (mx, my), direction: (ux, uy), line_offset, gap_to_line, widest_gap }
}

inline fn Outline.squared_distance(self, x: F32, y: F32) -> F32 {
  (ahead, aside) = (greater(x.abs() - @half_length, 0.0), greater(y.abs() - @half_width, 0.0))
  ahead * ahead + aside * aside
}

// This has no branches. geometry's `clearance` explains the method.
inline fn Outline.clearance(self, segment: Segment) -> F32 {
  view = @view(segment)
  ((mx, my), (ux, uy)) = (view.middle, view.direction)
  corner_x = if view.line_offset * uy < 0.0 { -@half_length } else { @half_length }
  corner_y = if view.line_offset * ux < 0.0 { @half_width } else { -@half_width }
  corner_along = (corner_x - mx) * ux + (corner_y - my) * uy
  faces_corner = (view.gap_to_line > 0.0) & (corner_along.abs() <= segment.half_length)

  (half_x, half_y) = (ux * segment.half_length, uy * segment.half_length)
  to_end = @squared_distance(mx + half_x, my + half_y)
  to_start = @squared_distance(mx - half_x, my - half_y)
  to_nearer_end = lesser(to_end, to_start).sqrt()

  distance = if faces_corner { view.gap_to_line } else { to_nearer_end }
  (if view.widest_gap <= 0.0 { view.widest_gap } else { distance }) - segment.radius
}

// Returns, for each lane, an outline that holds the body at every step of a stretch.
inline fn enclose(body: Body, stretch: [Frames]) -> Outlines {
  middle = stretch[stretch.size / 2]
  var outlines = Outlines { centres: middle, half_length: row_of(0.0), half_width: row_of(0.0) }
  for k in 0..lane_count {
    outline = Outline.around(body, middle, k)
    (outlines.centres.x[k], outlines.centres.y[k]) = (outline.x, outline.y)
  }

  for now in stretch {
    for k in 0..lane_count {
      (outer, inner) = (outlines.lane(k), Outline.around(body, now, k))
      (ahead, aside) = outer.split(inner.x - outer.x, inner.y - outer.y)
      sine = outer.split(inner.heading_x, inner.heading_y).1.abs()
      outlines.half_length[k] =
        greater(outer.half_length, ahead.abs() + sine * body.half_width + body.half_length)
      outlines.half_width[k] =
        greater(outer.half_width, aside.abs() + sine * body.half_length + body.half_width)
    }
  }

  outlines
}

// Returns a rectangle that holds every lane of all the outlines.
inline fn envelope(stretches: [Outlines]) -> Rectangle {
  axes = stretches[0].lane(0)
  var front = row_of(-F32.infinity()), left = row_of(-F32.infinity())
  var back = row_of(F32.infinity()), right = row_of(F32.infinity())
  for outlines in stretches {
    for k in 0..lane_count {
      outline = outlines.lane(k)
      (ahead, aside) = axes.split(outline.x - axes.x, outline.y - axes.y)
      (cosine, sine) = axes.split(outline.heading_x, outline.heading_y)
      reach_ahead = cosine.abs() * outline.half_length + sine.abs() * outline.half_width
      reach_aside = sine.abs() * outline.half_length + cosine.abs() * outline.half_width
      front[k] = greater(front[k], ahead + reach_ahead)
      back[k] = lesser(back[k], ahead - reach_ahead)
      left[k] = greater(left[k], aside + reach_aside)
      right[k] = lesser(right[k], aside - reach_aside)
    }
  }

  var low = point(back[0], right[0]), high = point(front[0], left[0])
  for k in 1..lane_count {
    low = point(lesser(low.x, back[k]), lesser(low.y, right[k]))
    high = point(greater(high.x, front[k]), greater(high.y, left[k]))
  }

  (heading, middle, half) =
    (point(axes.heading_x, axes.heading_y), (low + high) / 2.0, (high - low) / 2.0)
  centre = offset(point(axes.x, axes.y), heading, middle.x, middle.y)
  Rectangle { centre, heading, half_length: half.x, half_width: half.y }
}

inline fn is_any_below(row: Row, limits: Row) -> Bool {
  var found: u32 = 0
  for k in 0..lane_count {
    found |= if row[k] < limits[k] { u32(1) << k } else { 0 }
  }

  found != 0
}

// Adds the barriers that one body may come within an ample clearance of.
simd fn add_suspects(
  course: Course,
  body: Size,
  trail: [Frames],
  edit suspects: List<Suspect>,
  edit likeliest: Likeliest,
) {
  var stretches = [Outlines {
    centres: trail[0],
    half_length: row_of(0.0),
    half_width: row_of(0.0),
  }; stretch_count]

  for i, edit outlines in stretches {
    outlines =
      enclose(course.vehicle.bodies[body], trail[i * stretch_steps..(i + 1) * stretch_steps])
  }

  swept = envelope(stretches)
  reach = course.ample_clearance + rounding_allowance
  course.index.each_near(Bounds.of_rectangle(swept).grown(reach), barrier => {
    if clearance(swept, barrier.segment) >= reach { return }
    for i, outlines in stretches {
      var bound = row_of(0.0)
      for k in 0..lane_count {
        bound[k] = outlines.lane(k).view(barrier.segment).widest_gap
          - (barrier.segment.radius + rounding_allowance)
      }

      if not is_any_below(bound, row_of(course.ample_clearance)) { continue }
      position = u32(suspects.size)
      suspects.push(Suspect { bound, barrier, body, first_step: i * stretch_steps })
      for k in 0..lane_count {
        likeliest.suspect[k] = if bound[k] < likeliest.bound[k] {
          position
        } else {
          likeliest.suspect[k]
        }

        likeliest.bound[k] = lesser(bound[k], likeliest.bound[k])
      }
    }
  })
}

// Says whether a suspect could be some lane's tightest clearance, or its first strike.
inline fn Contacts.could_change(self, suspect: Suspect) -> Bool {
  var limits = row_of(0.0)
  first_step = u32(suspect.first_step)
  for k in 0..lane_count {
    limits[k] = if first_step <= @strike_step[k] {
      greater(@tightest[k], 0.0)
    } else {
      @tightest[k]
    }
  }

  is_any_below(suspect.bound, limits)
}

// Takes the body past the suspect, in each lane as far as that lane's last step.
inline fn Contacts.measure(
  edit self,
  suspect: Suspect,
  body: Body,
  trail: [Frames],
  last_step: StepRow,
) {
  var tightest = @tightest, struck = [never_step; lane_count]
  for at in suspect.first_step..suspect.first_step + stretch_steps {
    (step, now) = (u32(at), trail[at])
    for k in 0..lane_count {
      measured = Outline.around(body, now, k).clearance(suspect.barrier.segment)
      gap = if step <= last_step[k] { measured } else { F32.infinity() }
      tightest[k] = lesser(tightest[k], gap)
      struck[k] = min(struck[k], if gap <= 0.0 { step } else { never_step })
    }
  }

  @tightest = tightest
  obstacle = suspect.barrier.obstacle
  for k in 0..lane_count {
    wins_tie = (struck[k] == @strike_step[k]) & (obstacle < @obstacle[k])
    @obstacle[k] = if (struck[k] < @strike_step[k]) | wins_tie { obstacle } else { @obstacle[k] }
    @strike_step[k] = min(@strike_step[k], struck[k])
  }
}

// `suspects` is only working space.
pub simd fn find(
  course: Course,
  trails: [Trail; max_bodies],
  last_step: StepRow,
  edit suspects: List<Suspect>,
) -> Contacts {
  bodies = course.vehicle.bodies
  var likeliest = Likeliest { bound: row_of(F32.infinity()), suspect: [0; lane_count] }
  suspects.clear()
  for body in 0..bodies.size {
    add_suspects(course, body, trails[body], edit suspects, edit likeliest)
  }

  var contacts = Contacts {
    tightest: row_of(course.ample_clearance),
    strike_step: [never_step; lane_count],
    obstacle: [0; lane_count],
  }

  if suspects.is_empty() { return contacts }

  // Each lane's likeliest suspect goes first, since it rules out most of the others.
  for turn in 0..lane_count + suspects.size {
    edit suspect =
      suspects[if turn < lane_count { Int(likeliest.suspect[turn]) } else { turn - lane_count }]
    if not suspect.is_measured and contacts.could_change(suspect) {
      contacts.measure(suspect, bodies[suspect.body], trails[suspect.body], last_step)
      suspect.is_measured = true
    }
  }

  contacts
}
