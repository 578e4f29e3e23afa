import random
import ./course { Course, leg_steps }
import ./contacts { Finder }
import ./motion { Arc, Pose, advance, hose_reaches, is_jackknifed, lined_up, outline }
import ./rigs { record_leg }
import ./samples { any_tanker, field }
import ./rows { Trail }

fn any_offset(edit rng: random.Rng, reach: F32) -> Point {
  (x, y) = rng.float32_pair()
  point(x - 0.5, y - 0.5) * (2.0 * reach)
}

// Drives any vehicle from a bent pose, often far from the start, where rounding is at its worst.
test "no step of a leg breaks its passage's bounds" (seed: u32) {
  var rng = random.new(seed)
  vehicle = any_tanker(edit rng)
  heading = any_offset(edit rng, 1.0).normalize() else point(1.0, 0.0)
  var start =
    lined_up(vehicle, any_offset(edit rng, if rng.chance(0.5) { 1400.0 } else { 9.0 }), heading)
  bend = Arc.of(vehicle.bodies[0], rng.between(-vehicle.lock, vehicle.lock))
  for _ in 0..rng.below(60) { start = advance(vehicle, start, bend) }

  var rigs = [Rig.new()], trails = [[[blank_frames; max_bodies]; leg_steps]]
  rigs[0].place_all(start)
  for k in 0..lane_count {
    rigs[0].steer(k, Arc.of(vehicle.bodies[0], vehicle.lock * (k - 8).pow(3) / 512))
  }

  record_leg(vehicle, edit rigs, edit trails)

  var finder = Finder.new()
  finder.trace(vehicle, rigs[0], trails[0])
  target = motion.hose_outlet(vehicle, start) + any_offset(edit rng, vehicle.hose.length + 2.0)
  (folding, arriving) =
    (could_fold(vehicle, finder.whole), could_arrive(vehicle, finder.whole, target))
  for i, body in vehicle.bodies {
    corner = outline(body, start[i]).corners()[rng.below(4)] + any_offset(edit rng, 2.0)
    segment = Segment.between(
      corner,
      corner + any_offset(edit rng, if rng.chance(0.3) { 50.0 } else { 1.0 }),
    )
    for k, bound in finder.whole[i].bounds(body, segment) {
      for poses in trails[0] {
        pose: Pose = [poses[0].lane(k), poses[1].lane(k), poses[2].lane(k)]
        expect bound < -min(body.half_width, body.half_length)
          or bound <= geometry.clearance(outline(body, pose[i]), segment)
        expect (folding >> k) & 1 == 1 or not is_jackknifed(vehicle, pose)
        expect (arriving >> k) & 1 == 1 or not hose_reaches(vehicle, pose, target)
      }
    }
  }
}

// Returns the first body's passage and trail, when each lane steers a little more than the last.
fn fan(course: Course, start: Pose, steering: Int) -> (Passage, Trail) {
  var rigs = [Rig.new()], trails = [[[blank_frames; max_bodies]; leg_steps]], finder = Finder.new()
  rigs[0].place_all(start)
  for k in 0..lane_count { rigs[0].steer(k, course.arc(steering + 4 * k)) }
  record_leg(course.vehicle, edit rigs, edit trails)
  finder.trace(course.vehicle, rigs[0], trails[0])
  (finder.whole[0], trails[0])
}

test "a corridor only clears lanes that keep their distance" (seed: u32) {
  var rng = random.new(seed), cleared = 0
  course = field(:rigid, "collect: 40,0\nfence: -9,2.2 9,2.4\npost: 1.5,-2.3 radius 0.1")
  truck = course.vehicle.bodies[0]
  corridor = fan(course, course.start, -30).0.corridor(truck, course.blocks, 1.0)
  for i in 0..10 {
    shift = any_offset(edit rng, 0.004 * F32(i * i))
    start = lined_up(
      course.vehicle,
      if i % 2 == 0 { shift } else { point(0.0, shift.y) },
      point(1.0, 0.0),
    )
    (passage, trail) = fan(course, start, -30 + rng.between(-i * i, i * i) * rng.below(2))
    limit = if i == 0 { 0.1 } else { 0.5 + 0.3 * F32(rng.float()) }
    if not corridor.clears(truck, passage, row_of(limit)) { continue }
    cleared += 1
    for poses in trail {
      for k in 0..lane_count {
        body = outline(truck, poses[0].lane(k))
        expect course.farm.barriers.all(
          barrier => geometry.clearance(body, barrier.segment) >= limit
        )
      }
    }
  }

  expect cleared > 0
}

test "a corridor doesn't clear lanes that have left it" {
  course = field(:rigid, "collect: 40,0\nfence: -9,2.2 9,2.2\nfence: 3,-9 3,9")
  truck = course.vehicle.bodies[0]
  corridor = fan(course, course.start, 0).0.corridor(truck, course.blocks, 1.0)
  expect corridor.clears(truck, fan(course, course.start, 0).0, row_of(0.1))

  start = lined_up(course.vehicle, each(point(0.0, 0.9), point(0.9, 0.0)), point(1.0, 0.0))
  expect not corridor.clears(truck, fan(course, start, 0).0, row_of(0.1))
}
