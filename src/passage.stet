// Says how near a body could come to a barrier over several steps, from its first and last frames.
//
// If a body's centre and heading went in straight lines from one frame to the other, a gap along
// any one axis would be least at an end, or nearly. So it's enough to test the ends, and to allow
// for the sag: how far any point of the real body strays from that straight motion. Nothing here
// has to round as the plain version does, since these are only bounds, and they allow for rounding.
part specs/passage, proofs/glide

import masks
import ./blocks { Blocks }
import ./geometry { Point, Segment, is_unit, point }
import ./motion { Frame, step_length }
import ./nearby { Bounds }
import ./rigs { Rig }
import ./rows {
  Frames, Lane, Lanes, Poses, Row, blank_frames, greater, greatest, lane_count, lesser, row_of,
}
import ./vehicle { Body, Vehicle, max_bodies }

// An F32's neighbours are no further from it than this share of its size.
const epsilon = 1.2e-7

// Every body stays within this many metres of the truck's rear axle.
const vehicle_reach = 100.0

// A rectangle whose centre and heading go in straight lines. The frames' axles are its centres.
// Seen from the rectangle, a fixed point strays from a straight line by `bend`, ahead and aside.
type Glide { first: Frame, last: Frame, half_length: F32, half_width: F32, bend: Point }

// One body's way through several steps, in each lane.
pub data Passage {
  first: Frames = blank_frames,  // with the body's centre in place of its axle
  last: Frames = blank_frames,
  bend_ahead: Row = row_of(0.0),
  bend_aside: Row = row_of(0.0),
  sag: Row = row_of(0.0),
  heading_sag: Row = row_of(0.0),
}

pub type Passages = [Passage; max_bodies]

inline fn dot(a: Point, b: Point) -> F32 { a.x.mul_add(b.x, a.y * b.y) }
inline fn cross(a: Point, b: Point) -> F32 { a.x.mul_add(b.y, -(a.y * b.x)) }

inline fn centred(body: Body, frame: Frame) -> Frame {
  Frame { ..frame, axle: frame.axle + frame.heading * body.centre_ahead }
}

// Seen from a glide between these frames, a fixed point strays from a straight line by this much.
inline fn bend_between(from: Frame, to: Frame) -> Point {
  (turn, travel) = (to.heading - from.heading, to.axle - from.axle)
  point(0.25 * dot(turn, travel).abs(), 0.25 * cross(turn, travel).abs())
}

// Sets one lane's ends, and the bend between them.
inline fn Passage.set_ends(edit self, k: Lane, from: Frame, to: Frame) {
  claim identical(@first.lane(k), from) and identical(@last.lane(k), to) and @is_bent(k)
  claim every other in 0..lane_count { other == k or @is_bent(other) == (old self).is_bent(other) }

  @first.set(k, from)
  @last.set(k, to)
  bend = bend_between(from, to)
  (@bend_ahead[k], @bend_aside[k]) = (bend.x, bend.y)
}

// Works out each body's passage from `first` to `last`, which are `steps` apart. `swerves` has the
// sum of each trailer's squared changes of heading in those steps.
pub inline fn trace(
  vehicle: Vehicle,
  rig: Rig,
  first: Poses,
  last: Poses,
  swerves: [Row; max_bodies],
  steps: F32,
  edit passages: Passages,
) {
  claim every i in 0..vehicle.bodies.size {
    every k in 0..lane_count { passages[i].is_bent(k) }
  }

  // A curve strays from its chord by up to this many times its second difference. The sine of a
  // step's turn is within 1% of its angle.
  bow = 1.01 * steps * steps / 8.0

  // A body's pivot is its coupling, or the truck's rear axle.
  var pivot_sag = row_of(0.0), rounding = row_of(0.0), heading_sag = row_of(0.0)
  for k in 0..lane_count {
    rounding[k] = epsilon * (greater(first[0].x[k].abs(), first[0].y[k].abs()) + vehicle_reach)
    turn = rig.turn(k) * F32(vehicle.substeps)
    pivot_sag[k] = turn.abs() * (bow * step_length) + 3.0 * rounding[k]
    heading_sag[k] = turn * turn * bow + 2.0 * epsilon
  }

  var pivot_ahead: F32 = 0.0
  for i, body in vehicle.bodies {
    if i > 0 {
      lever = (pivot_ahead + F32(body.hitch_behind)).abs()
      pivot_ahead = F32(body.wheelbase)
      for k in 0..lane_count {
        pivot_sag[k] += heading_sag[k] * lever + 3.0 * rounding[k]

        // By Cauchy and Schwarz, the variance of a heading's changes limits how far it strays.
        turn = last[i].lane(k).heading - first[i].lane(k).heading
        heading_sag[k] =
          (swerves[i][k] * (1.00001 * steps / 4.0) - dot(turn, turn) * 0.25).abs().sqrt()
      }
    }

    furthest = point((pivot_ahead - body.centre_ahead).abs() + body.half_length, body.half_width)
    radius = dot(furthest, furthest).sqrt()
    edit passage = passages[i]
    for k in 0..lane_count {
      invariant every done in 0..k { passage.is_bent(done) }

      passage.set_ends(k, centred(body, first[i].lane(k)), centred(body, last[i].lane(k)))
      passage.sag[k] = pivot_sag[k] + heading_sag[k] * radius
      passage.heading_sag[k] = heading_sag[k]
    }
  }
}

inline fn Passage.glide(self, body: Body, k: Lane) -> Glide {
  claim if @is_bent(k) {
    identical(result.bend, bend_between(result.first, result.last))
  }

  Glide {
    first: @first.lane(k),
    last: @last.lane(k),
    half_length: body.half_length,
    half_width: body.half_width,
    bend: point(@bend_ahead[k], @bend_aside[k]),
  }
}

// What one shape covers of an axis: how far it's clear of the other's middle, in each direction.
type Extent { above: F32, below: F32 }

inline fn Extent.around(middle: F32, half: F32) -> Extent {
  Extent { above: middle - half, below: middle.mul_add(-1.0, -half) }
}

// The distance from 0 to the span of both extents. It's negative if that includes 0.
inline fn Extent.gap_with(self, other: Extent) -> F32 {
  greater(lesser(@above, other.above), lesser(@below, other.below))
}

// The segment's extents ahead and aside, and the rectangle's across the segment.
type Extents = (Extent, Extent, Extent)

inline fn Glide.extents(self, frame: Frame, segment: Segment) -> Extents {
  to_middle = segment.middle - frame.axle
  along = dot(frame.heading, segment.direction).abs()
  across = cross(frame.heading, segment.direction).abs()
  (
    Extent.around(dot(frame.heading, to_middle), along * segment.half_length),
    Extent.around(cross(frame.heading, to_middle), across * segment.half_length),
    Extent.around(
      cross(segment.direction, to_middle),
      across.mul_add(@half_length, along * @half_width),
    ),
  )
}

// A bound on the clearance all the way, from the extents at the ends. It holds only while the
// segment is to one side of the rectangle's middle, so don't rely on one below minus the deepest
// overlap.
inline fn Glide.bound_between(self, from: Extents, to: Extents, segment: Segment) -> F32 {
  ahead = from.0.gap_with(to.0) - (@half_length + @bend.x)
  aside = from.1.gap_with(to.1) - (@half_width + @bend.y)
  rounding = 16.0 * epsilon * (segment.half_length + segment.radius + vehicle_reach / 2.0)
  greater(greater(ahead, aside), from.2.gap_with(to.2)) - (segment.radius + rounding)
}

inline fn Glide.bound(self, segment: Segment) -> F32 {
  // At every instant, each point of the segment is at least this far clear of the rectangle: ahead,
  // aside or across the segment. That's to within 1 mm of rounding.
  claim every instant: Instant {
    if @is_in_range(segment) and instant.is_of(segment) {
      F64(result) <= @widest_gap(segment, instant) - F64(segment.radius) + 0.001
    }
  } by {
    if @is_in_range(segment) and instant.is_of(segment) { bound_holds(self, segment, instant) }
  }

  @bound_between(@extents(@first, segment), @extents(@last, segment), segment)
}

// No lane's clearance is below its bound at any step, with the same proviso as a Glide's.
pub inline fn Passage.bounds(self, body: Body, segment: Segment) -> Row {
  var bounds = row_of(0.0)
  for k in 0..lane_count { bounds[k] = @glide(body, k).bound(segment) - @sag[k] }
  bounds
}

// The bounds for body `i` in passages that follow on from each other, and so share their ends.
pub inline fn bounds_in_turn<n>(
  passages: [Passages; n],
  i: Size,
  body: Body,
  segment: Segment,
) -> [Row; n] {
  var bounds = [row_of(0.0); n]
  for k in 0..lane_count {
    start = passages[0][i].glide(body, k)
    var from = start.extents(start.first, segment)
    for turn in 0..n {
      glide = passages[turn][i].glide(body, k)
      to = glide.extents(glide.last, segment)
      bounds[turn][k] = glide.bound_between(from, to, segment) - passages[turn][i].sag[k]
      from = to
    }
  }

  bounds
}

// How far a body reaches beyond the same body in another frame, ahead and aside.
inline fn excess(body: Body, own: Frame, axes: Frame) -> Point {
  shift = own.axle - axes.axle
  (shrink, swing) = (1.0 - dot(axes.heading, own.heading), cross(axes.heading, own.heading).abs())
  point(
    dot(axes.heading, shift).abs() + swing * body.half_width + shrink * body.half_length,
    cross(axes.heading, shift).abs() + swing * body.half_length + shrink * body.half_width,
  )
}

// Each lane's greater excess over the glide's frames, at the two ends.
inline fn Passage.excesses(self, body: Body, glide: Glide) -> (Row, Row) {
  var ahead = row_of(0.0), aside = row_of(0.0)
  for k in 0..lane_count {
    (from, to) =
      (excess(body, @first.lane(k), glide.first), excess(body, @last.lane(k), glide.last))
    ahead[k] = greater(from.x, to.x).abs()
    aside[k] = greater(from.y, to.y).abs()
  }

  (ahead, aside)
}

// A glide that holds any lane whose excess is within `extra`, give or take `shifting`. That's for a
// lane's place in the rectangle shifting while the rectangle turns.
type Envelope { glide: Glide, extra: Point, shifting: F32 }

// Returns the first lane's glide, grown by `scale` times what it takes to hold all the others.
inline fn Passage.envelope(self, body: Body, scale: F32) -> Envelope {
  first = @glide(body, 0)
  (ahead, aside) = @excesses(body, first)
  extra = point(greatest(ahead), greatest(aside)) * scale
  turn = first.last.heading - first.first.heading
  Envelope {
    glide: Glide {
      ..first,
      half_length: body.half_length + extra.x,
      half_width: body.half_width + extra.y,
    },
    extra,
    shifting: 0.5 * (turn.x.abs() + turn.y.abs()) * (extra.x + extra.y),
  }
}

inline fn Glide.bounds_at(self, frame: Frame) -> Bounds {
  (x, y) = (frame.heading.x.abs(), frame.heading.y.abs())
  reach = point(x * @half_length + y * @half_width, y * @half_length + x * @half_width)
  Bounds { low: frame.axle - reach, high: frame.axle + reach }
}

// Visits each barrier whose bound is below `reach`, and tests them a block at a time.
inline fn Glide.each_within(self, blocks: Blocks, reach: F32, visit: fn(Size)) {
  // The millimetres are for the rounding of the boxes' coordinates.
  (from, to) = (@bounds_at(@first), @bounds_at(@last))
  grown = greater(reach, 0.0) + 0.002
  region = Bounds {
    low: point(lesser(from.low.x, to.low.x) - grown, lesser(from.low.y, to.low.y) - grown),
    high: point(greater(from.high.x, to.high.x) + grown, greater(from.high.y, to.high.y) + grown),
  }

  blocks.each_chosen(
    region,
    block => masks.bitmask_x16(k => @bound(block.segment(k)) < reach),
    visit,
  )
}

// Visits each barrier that could come nearer than some lane's limit, and perhaps others. No limit
// may be below `floor`, which is minus the course's deepest overlap.
pub inline fn Passage.each_near(
  self,
  body: Body,
  blocks: Blocks,
  limits: Row,
  floor: F32,
  visit: fn(Size),
) {
  var above_floor = row_of(0.0)
  for k in 0..lane_count { above_floor[k] = limits[k] - floor + @sag[k] }
  all = @envelope(body, 1.0)
  all.glide.each_within(blocks, floor + greatest(above_floor) + all.shifting, visit)
}

// An envelope, and the room that it has all the way. Any passage inside it can skip the barriers.
pub type Corridor { envelope: Envelope, room: F32 }

// Returns a corridor with some space to spare around these lanes. It has no more room than `ample`.
pub inline fn Passage.corridor(self, body: Body, blocks: Blocks, ample: F32) -> Corridor {
  envelope = @envelope(body, 1.25)
  var room = ample
  envelope.glide.each_within(blocks, ample, at => {
    room = lesser(room, envelope.glide.bound(blocks.barriers[at].segment))
  })

  Corridor { envelope, room: room - envelope.shifting }
}

// Says whether the corridor shows that no lane's clearance is below its limit. The limits are as
// for `each_near`.
pub inline fn Corridor.clears(self, body: Body, passage: Passage, limits: Row) -> Bool {
  if masks.bitmask_x16(k => @room - passage.sag[k] < limits[k]) != 0 { return false }
  (ahead, aside) = passage.excesses(body, @envelope.glide)
  masks.bitmask_x16(k => (ahead[k] > @envelope.extra.x) | (aside[k] > @envelope.extra.y)) == 0
}

// Returns the lanes in which a trailer could jackknife on the way.
pub inline fn could_fold(vehicle: Vehicle, passages: Passages) -> Lanes {
  var lanes: Lanes = 0
  for i in 1..vehicle.bodies.size {
    (tower, towed) = (passages[i - 1], passages[i])
    limit = vehicle.bodies[i].fold_cosine + 16.0 * epsilon
    lanes |= masks.bitmask_x16(k => {
      (a, b) = (tower.first.lane(k).heading, tower.last.lane(k).heading)
      (c, d) = (towed.first.lane(k).heading, towed.last.lane(k).heading)
      bend = 0.25 * dot(b - a, d - c).abs()
      lesser(dot(a, c), dot(b, d)) - bend - tower.heading_sag[k] - towed.heading_sag[k] < limit
    })
  }

  lanes
}

// Returns the lanes in which the hose could reach on the way. An arrival is always at the stop, and
// never at an exit.
pub inline fn could_arrive(vehicle: Vehicle, passages: Passages, target: Point) -> Lanes {
  hose = vehicle.hose
  passage = passages[hose.body]
  ahead = hose.ahead - vehicle.bodies[hose.body].centre_ahead
  masks.bitmask_x16(k => {
    (first, last) = (passage.first.lane(k), passage.last.lane(k))
    from = geometry.offset(first.axle - target, first.heading, ahead, hose.left)
    to = geometry.offset(last.axle - target, last.heading, ahead, hose.left)

    // Along a straight line, a squared distance dips below its ends' by this much at most.
    dip = 0.25 * dot(to - from, to - from)
    reach = hose.length + passage.sag[k] + 0.002
    lesser(dot(from, from), dot(to, to)) - dip <= reach * reach
  })
}
