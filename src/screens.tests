import random
import ./plans { Spread }
import ./ranking { Ranking }
import ./samples { any_lane, any_tanker, big_field }

// This is the very condition that the proof of `Screen.run` rests on.
test "the floors hold for any vehicle in a rough lane" (seed: u32) {
  var rng = random.new(seed), scout = Scout.new(), batch = Batch {}
  vehicle = any_tanker(edit rng)

  // A trailer that's hitched far ahead may start on a verge, which the program refuses.
  course = big_field(vehicle, any_lane(vehicle, edit rng)) catch _ { return }
  leeway = max(vehicle.lock >> rng.below(6), 1)
  ranking = Ranking { strain_per_metre: 1000.0, enough: 1.0 }
  branches = [Branch.root(course)]
  jitters = [u16(rng.below(leeway))]
  layer = Layer {
    branches,
    jitters,
    spread: Spread { first: 0, low: -leeway, width: 2 * leeway + 1 },
    guide: rounded(course.start),
    band: 1.0,
    cells: 1,
    ranking,
    on_the_way: ranking,
  }

  scout.ride(course, layer)
  batch.drive(course, layer, 0, 1)
  batch.trace(course, 0)
  found = floors(course, batch.passages, scout.corridors, row_of(hair))
  claim every child in 0..lane_count { bounds_hold(course, layer, child, batch.passages, found) }
}
