import random
import ./course { leg_steps }
import ./layers { Cells }
import ./motion { advance, rounded }
import ./plans { Spread }
import ./ranking { Ranking }
import ./samples { Kind, any_lane, any_tanker, big_field, stiff_semi, tanker, with_vehicle }
import ./vehicle { Vehicle }

// Goes along a band, and grows each layer both ways. Returns how many the sieve could be used for.
fn compare(
  course: Course,
  band: F32,
  winner_standing: Standing,
  edit rng: random.Rng,
  cells: Cells = 1,
) -> Int {
  lock = course.vehicle.lock
  var sieve = Sieve.new(), tree = Tree.new(course, false), guide = course.start, sifted = 0
  var branches: List<Branch> = [Branch.root(course)], kept = List<Branch>()
  var winner = Branch { ..branches[0], standing: winner_standing }
  ranking = Ranking {
    strain_per_metre: if rng.chance(0.5) { 20_000.0 } else { 1000.0 },
    enough: 1.0,
  }

  on_the_way = Ranking { ..ranking, enough: winner_standing.tightest + band }
  for _ in 0..3 {
    if branches.is_empty() { break }
    first = rng.between(-lock, lock) / 10
    for _ in 0..leg_steps { guide = advance(course.vehicle, guide, course.arc(first)) }
    leeway = (band * 300.0).to_int_clamped(1, lock - first.abs())
    spread = Spread { first, low: first - leeway, width: 2 * leeway + 1 }
    jitters = branches.map(_ => u16(rng.below(spread.width)))
    layer = Layer {
      branches,
      jitters,
      spread,
      guide: rounded(guide),
      band,
      cells,
      ranking,
      on_the_way,
    }

    sifted += Int(sieve.cross_check(course, layer, edit winner, edit tree, edit kept))
    swap(edit branches, edit kept)
  }

  sifted
}

fn compare_in_any_lane(vehicle: Vehicle, edit rng: random.Rng) {
  // A trailer that's hitched far ahead may start on a verge, which the program refuses.
  course = big_field(vehicle, any_lane(vehicle, edit rng)) catch _ { return }
  winner = Standing { tightest: F32(rng.between(-4, 6)) / 10.0, strain: F32(rng.below(9).pow(2)) }
  _ = compare(course, 2.0 / F32(1 << rng.below(8)), winner, edit rng)
}

test "the sieve keeps what the plain version does, in a rough lane" (kind: Kind, seed: u32) {
  var rng = random.new(seed)
  compare_in_any_lane(tanker(kind), edit rng)
}

test "the sieve keeps what the plain version does, for any vehicle" (seed: u32) {
  var rng = random.new(seed)
  compare_in_any_lane(any_tanker(edit rng), edit rng)
}

test "the sieve is used for each layer until a child could arrive" {
  (target, layers) = each((40, 3), (8, 2), (4, 0))
  var rng = random.new(1)
  course = samples.field(:rigid, "collect: {target},0\nfence: -9,1.9 19,1.9")
  expect compare(course, 0.25, Standing { tightest: -0.5, strain: 999.0 }, edit rng) == layers
}

// The bounds leave many children's fitness in doubt, so each cell's first has to be measured.
test "the sieve keeps the cells in order when children only just beat the winner" {
  var rng = random.new(each(1, 2, 3))
  course = samples.field(:semi, "collect: 40,0\nfence: -1,1.8 9,1.8\nfence: -1,-1.8 9,-1.8")
  expect compare(course, 0.25, Standing { tightest: 0.4, strain: 20.0 }, edit rng, cells: 2) == 3
}

test "the sieve drops the children that jackknife" {
  var rng = random.new(each(1, 2, 3))
  course = with_vehicle(samples.field(:semi, "collect: 40,0"), stiff_semi(2))
  expect compare(course, 0.5, Standing { tightest: 0.1, strain: 99.0 }, edit rng, cells: 2) == 3
}

test "after the stop, the sieve is used until a child could get out" {
  (west, layers) = each((40.0, 3), (1.0, 2), (-2.0, 0))
  var rng = random.new(1)
  course = samples.field(:rigid, "collect: 1,0\nfence: -9,1.9 19,1.9\n{samples.exit_from(west)}")
  expect compare(course, 0.25, Standing { tightest: -0.5, strain: 999.0 }, edit rng) == layers
}

test "the sieve isn't used while only some of the plans have stopped" {
  // The hose reaches just those that steer left in the first leg.
  var rng = random.new(1)
  course = samples.field(:rigid, "collect: 0.2,3.01\n{samples.exit_from(40.0)}")
  expect compare(course, 2.0, Standing { tightest: -0.5, strain: 999.0 }, edit rng, cells: 2) == 0
}

test "the sieve keeps what the plain version does on the way out" (kind: Kind, seed: u32) {
  var rng = random.new(seed)
  exit = samples.exit_from(F64(rng.between(-15, 9)))
  drawing =
    any_lane(tanker(kind), edit rng).replace("collect: 90,0", "collect: {rng.between(-9, 0)},0")
  course = big_field(tanker(kind), "{drawing}\n{exit}") catch _ { return }
  _ = compare(course, 0.5, Standing { tightest: -0.4, strain: 99.0 }, edit rng)
}
