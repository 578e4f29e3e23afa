import random
import vectors { Vec2 }
import ./course { Course, leg_steps }
import ./contacts { Finder }
import ./farm { Barrier }
import ./motion {
  Arc, FinePose, Pose, advance, hose_is_long_enough, is_jackknifed, lined_up, outline, rounded,
}
import ./rigs { record_leg }
import ./samples { any_tanker, field }
import ./rows { FineFrames, Trail, has_lane, pose_in }
import ./vehicle { Steering }

fn any_offset(edit rng: random.Rng, reach: F32) -> Point {
  (x, y) = rng.float32_pair()
  point(x - 0.5, y - 0.5) * (2.0 * reach)
}

// Returns a pose after some steps at one angle. It's often far from the start, where rounding is at
// its worst.
fn any_bent_pose(
  vehicle: Vehicle,
  steering: Steering,
  steps: Int,
  edit rng: random.Rng,
) -> FinePose {
  heading = any_offset(edit rng, 1.0).normalize() else point(1.0, 0.0)
  var pose =
    lined_up(vehicle, any_offset(edit rng, if rng.chance(0.5) { 1400.0 } else { 9.0 }), heading)
  arc = Arc.of(vehicle, steering)
  for _ in 0..steps { pose = advance(vehicle, pose, arc) }
  pose
}

type Drive { vehicle: Vehicle, passages: Passages, trail: Trail }

// Drives one leg in every lane, all from the same pose.
fn drive_lanes(vehicle: Vehicle, start: FinePose, steering_in: fn(Lane) -> Steering) -> Drive {
  var rigs = [Rig.new()], trails = [[[blank_frames; max_bodies]; leg_steps]], finder = Finder.new()
  rigs[0].place_all(start)
  for k in 0..lane_count { rigs[0].steer(k, Arc.of(vehicle, steering_in(k))) }
  record_leg(vehicle, edit rigs, edit trails)
  finder.trace(vehicle, rigs[0], trails[0])
  Drive { vehicle, passages: finder.whole, trail: trails[0] }
}

test "no step of a leg breaks its passage's bounds" (seed: u32) {
  var rng = random.new(seed)
  vehicle = any_tanker(edit rng)
  (bend, steps) = (rng.between(-vehicle.lock, vehicle.lock), rng.below(60))
  start = any_bent_pose(vehicle, bend, steps, edit rng)
  drive = drive_lanes(vehicle, start, k => vehicle.lock * (k - 8).pow(3) / 512)
  target =
    motion.hose_outlet(vehicle, rounded(start)) + any_offset(edit rng, vehicle.hose.length + 2.0)
  (folding, arriving) =
    (could_fold(vehicle, drive.passages), could_arrive(vehicle, drive.passages, target))
  for i, body in vehicle.bodies {
    corner = outline(body, start[i].rounded()).corners()[rng.below(4)] + any_offset(edit rng, 2.0)
    segment = Segment.between(
      corner,
      corner + any_offset(edit rng, if rng.chance(0.3) { 50.0 } else { 1.0 }),
    )
    for k, bound in drive.passages[i].bounds(body, segment) {
      for poses in drive.trail {
        pose = pose_in(poses, k)
        expect bound < -min(body.half_width, body.half_length)
          or bound <= geometry.clearance(outline(body, pose[i]), segment)
        expect has_lane(folding, k) or not is_jackknifed(vehicle, pose)
        expect has_lane(arriving, k) or not hose_is_long_enough(vehicle, pose, target)
      }
    }
  }
}

// The tests from here on put each obstacle just where one part of a bound is all that finds it.

// Any vehicle from a bent pose. The lanes fan out widely, or hardly at all.
fn any_drive(edit rng: random.Rng) -> Drive {
  vehicle = if rng.chance(0.5) { any_tanker(edit rng) } else { samples.tanker(:drawbar) }
  (bend, steps) = (rng.between(-vehicle.lock, vehicle.lock) * rng.below(3) / 2, rng.below(100))
  start = any_bent_pose(vehicle, bend, steps, edit rng)
  width = vehicle.lock >> rng.below(8)
  middle = rng.between(width - vehicle.lock, vehicle.lock - width) * rng.below(3) / 2
  drive_lanes(vehicle, start, k => middle + width * (k - 8) / 8)
}

// Where a point of a rectangle is, in F64. The frame's axle is the rectangle's centre.
fn exactly(frame: Frame, ahead: F32, left: F32) -> Vec2<F64> {
  heading = frame.heading.to_f64()
  frame.axle.to_f64() + heading * F64(ahead) + Vec2 { x: -heading.y, y: heading.x } * F64(left)
}

fn Glide.place(self, step: Int, ahead: F32, left: F32) -> Vec2<F64> {
  (from, to) = (exactly(@first, ahead, left), exactly(@last, ahead, left))
  from + (to - from) * (F64(step) / F64(leg_steps - 1))
}

// A real body's sag happens to cover most of the bend too, so this leaves the sag out.
test "a glide's bound finds a post that it only just touches on the way" (seed: u32) {
  var rng = random.new(seed)
  drive = any_drive(edit rng)
  for i, body in drive.vehicle.bodies {
    for k in 0..lane_count {
      glide = drive.passages[i].glide(body, k)

      // A side comes nearest abreast of the axle.
      (long, wide) = (body.half_length, body.half_width)
      for ahead in [-body.centre_ahead, long, -long] {
        for left in [wide, -wide, 0.0] {
          post = Segment.post(glide.place(rng.between(15, 24), ahead, left).to_f32(), 0.0)

          // Rounding moves the post by up to 0.1 mm.
          expect glide.bound(post) < 1e-4
          claim glide.is_in_range(post)
        }
      }
    }
  }
}

test "no corner or heading strays from its glide by more than its sag" (seed: u32) {
  var rng = random.new(seed)
  drive = any_drive(edit rng)
  for i, body in drive.vehicle.bodies {
    passage = drive.passages[i]
    for k in 0..lane_count {
      glide = passage.glide(body, k)
      for step, poses in drive.trail {
        frame = centred(body, poses[i].lane(k))
        for ahead in [body.half_length, -body.half_length] {
          for left in [body.half_width, -body.half_width] {
            expect (exactly(frame, ahead, left) - glide.place(step, ahead, left)).length()
              <= F64(passage.sag[k])
          }
        }

        heading = glide.place(step, 1.0, 0.0) - glide.place(step, 0.0, 0.0)
        expect (frame.heading.to_f64() - heading).length() <= F64(passage.heading_sag[k]) + 1e-9
      }
    }
  }
}

test "each barrier that any lane only just touches is visited, and has a bound below 0" (
  seed: u32,
) {
  var rng = random.new(seed)
  drive = any_drive(edit rng)
  for i, body in drive.vehicle.bodies {
    var barriers = List<Barrier>(), lanes = List<Lane>()
    for _ in 0..200 {
      k = rng.below(lane_count)
      rectangle = outline(body, drive.trail[rng.below(leg_steps)][i].lane(k))
      ahead = if rng.chance(0.5) {
        -body.centre_ahead
      } else {
        body.half_length * F32(2 * rng.below(2) - 1)
      }

      place = geometry.offset(
        rectangle.centre,
        rectangle.heading,
        ahead,
        body.half_width * F32(2 * rng.below(2) - 1),
      )
      segment = if rng.chance(0.5) {
        Segment.post(place, 0.0)
      } else {
        span = rectangle.heading * F32(1 << rng.below(11))
        Segment.between(place - span, place + span)
      }

      if geometry.clearance(rectangle, segment) > 0.0 { continue }
      barriers.push(Barrier { segment, obstacle: u32(lanes.size) })
      lanes.push(k)
    }

    // A block of one has the tightest box.
    for barrier in barriers {
      var visits = 0
      drive.passages[i].each_near(body, Blocks.new([barrier]), row_of(0.0), -0.4, _ => {
        visits += 1
      })

      expect visits == 1
        and drive.passages[i].bounds(body, barrier.segment)[lanes[barrier.obstacle]] < 0.0
    }
  }
}

test "a fold or an arrival that only just happens is allowed for" (seed: u32) {
  var rng = random.new(seed)
  drive = any_drive(edit rng)
  for k in 0..lane_count {
    poses: List<Pose> = drive.trail.map(row => pose_in(row, k))
    for i in 1..drive.vehicle.bodies.size {
      var stiff = copy drive.vehicle
      for edit body in stiff.bodies { body.fold_cosine = -2.0 }
      sharpest = poses.map(pose => pose[i - 1].heading.dot(pose[i].heading)).min()
        else panic("a leg has steps")
      stiff.bodies[i].fold_cosine = sharpest + 1e-7
      expect has_lane(could_fold(stiff, drive.passages), k)
    }

    // The target is abreast of the outlet's track, on either side.
    at = rng.between(1, leg_steps - 2)
    outlet = motion.hose_outlet(drive.vehicle, poses[at])
    track = motion.hose_outlet(drive.vehicle, poses[at + 1])
      - motion.hose_outlet(drive.vehicle, poses[at - 1])
    for side in [F32(1.0), -1.0] {
      target = geometry.offset(
        outlet,
        track.normalize() else point(1.0, 0.0),
        0.0,
        side * drive.vehicle.hose.length,
      )
      if not poses.any(pose => hose_is_long_enough(drive.vehicle, pose, target)) { continue }
      expect has_lane(could_arrive(drive.vehicle, drive.passages, target), k)
    }
  }
}

test "an excess takes in every corner of the other frame" (seed: u32) {
  var rng = random.new(seed)
  body = any_tanker(edit rng).bodies[0]
  frames = List.filled_by(2, _ => Frame {
    axle: any_offset(edit rng, 2.0),
    heading: any_offset(edit rng, 1.0).normalize() else point(1.0, 0.0),
  })

  extra = excess(body, frames[0], frames[1])

  // The turn moves each point of the body by no more than the excess, ahead and aside.
  for ahead in [body.half_length, -body.half_length] {
    for left in [body.half_width, -body.half_width] {
      moved = (exactly(frames[0], ahead, left) - exactly(frames[1], ahead, left)).to_f32()
      local = geometry.relative_to(frames[1].heading, moved)
      expect local.x.abs() <= extra.x + 1e-4 and local.y.abs() <= extra.y + 1e-4
    }
  }
}

// The first lane turns on the spot, and the others slide straight past it.
test "an envelope and a corridor hold a lane that shifts as the first one turns" {
  truck = samples.tanker(:rigid).bodies[0]
  turn = each(F32(0.5), -0.5)
  from = Frame { axle: point(0.0, 0.0), heading: point(turn.cos(), -turn.sin()) }
  to = Frame { axle: point(0.0, 0.0), heading: point(turn.cos(), turn.sin()) }
  var passage = Passage { first: in_all_lanes(from), last: in_all_lanes(to) }
  slide = each(F32(3.0), -3.0)
  passage.first.set(1, Frame { ..from, axle: from.heading * slide })
  passage.last.set(1, Frame { ..to, axle: to.heading * -slide })
  envelope = passage.envelope(truck, 1.0)
  for step in 0..leg_steps {
    for left in [truck.half_width, -truck.half_width] {
      post = Segment.post(passage.glide(truck, 1).place(step, 0.0, left).to_f32(), 0.0)
      expect envelope.glide.bound(post) <= envelope.shifting
      blocks = Blocks.new([Barrier { segment: post, obstacle: 0 }])
      expect not passage.corridor(truck, blocks, 1.0).clears(truck, passage, row_of(1e-6))
    }
  }
}

fn in_all_lanes(frame: Frame) -> Frames { FineFrames.all(frame.to_fine()).rounded() }

test "a corridor's room has to cover a lane's sag" {
  course = field(:rigid, "collect: 40,0\nfence: -9,1.75 9,1.75")
  truck = course.vehicle.bodies[0]
  frames = in_all_lanes(centred(truck, course.start[0].rounded()))
  still = Passage { first: frames, last: frames }
  corridor = still.corridor(truck, course.blocks, 1.0)
  expect corridor.clears(truck, Passage { ..still, sag: row_of(0.09) }, row_of(0.4))
  expect not corridor.clears(truck, Passage { ..still, sag: row_of(0.11) }, row_of(0.4))
}

// Headings that glide are shortest half way, and so is the cosine between them.
test "a fold is allowed for half way through a glide" {
  var vehicle = samples.tanker(:semi)
  (from, to) = (
    Frame { axle: point(0.0, 0.0), heading: point(0.8, -0.6) },
    Frame { axle: point(0.0, 0.0), heading: point(0.8, 0.6) },
  )
  passages = [Passage { first: in_all_lanes(from), last: in_all_lanes(to) }; max_bodies]
  (cosine, lanes) = each((F32(0.65), u16(0xffff)), (0.63, 0))
  vehicle.bodies[1].fold_cosine = cosine
  expect could_fold(vehicle, passages) == lanes
}

test "passages that share their ends have the bounds that each has alone" (seed: u32) {
  var rng = random.new(seed)
  drive = any_drive(edit rng)
  body = drive.vehicle.bodies[0]
  there = drive.passages[0]
  back = Passage { ..there, first: there.last, last: there.first, sag: row_of(0.5) }
  near = there.first.lane(0).axle + any_offset(edit rng, 9.0)
  segment = Segment.between(near, near + any_offset(edit rng, 9.0))
  expect bounds_in_turn([[there; max_bodies], [back; max_bodies]], 0, body, segment)
    == [there.bounds(body, segment), back.bounds(body, segment)]
}

// Returns the first body's passage and trail, when each lane steers a little more than the last.
fn fan(course: Course, start: FinePose, steering: Int) -> (Passage, Trail) {
  drive = drive_lanes(course.vehicle, start, k => steering + 4 * k)
  (drive.passages[0], drive.trail)
}

test "a corridor only clears lanes that keep their distance" (seed: u32) {
  var rng = random.new(seed), cleared = 0
  course = field(:rigid, "collect: 40,0\nfence: -9,2.2 9,2.4\npost: 1.5,-2.3 radius 0.1")
  truck = course.vehicle.bodies[0]
  corridor = fan(course, course.start, -30).0.corridor(truck, course.blocks, 1.0)
  for i in 0..10 {
    shift = any_offset(edit rng, 0.004 * F32(i * i))
    start = lined_up(
      course.vehicle,
      if i % 2 == 0 { shift } else { point(0.0, shift.y) },
      point(1.0, 0.0),
    )
    (passage, trail) = fan(course, start, -30 + rng.between(-i * i, i * i) * rng.below(2))
    limit = if i == 0 { 0.1 } else { 0.5 + 0.3 * F32(rng.float()) }
    if not corridor.clears(truck, passage, row_of(limit)) { continue }
    cleared += 1
    for poses in trail {
      for k in 0..lane_count {
        body = outline(truck, poses[0].lane(k))
        expect course.farm.barriers.all(
          barrier => geometry.clearance(body, barrier.segment) >= limit
        )
      }
    }
  }

  expect cleared > 0
}

test "a corridor doesn't clear lanes that have left it" {
  course = field(:rigid, "collect: 40,0\nfence: -9,2.2 9,2.2\nfence: 3,-9 3,9")
  truck = course.vehicle.bodies[0]
  corridor = fan(course, course.start, 0).0.corridor(truck, course.blocks, 1.0)
  expect corridor.clears(truck, fan(course, course.start, 0).0, row_of(0.1))

  start = lined_up(course.vehicle, each(point(0.0, 0.9), point(0.9, 0.0)), point(1.0, 0.0))
  expect not corridor.clears(truck, fan(course, start, 0).0, row_of(0.1))
}
