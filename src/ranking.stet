// Says which of two plans is better, by its room at the tightest place and its strain.
import ./course { Course }
import ./rows { lesser }

// How a plan has done so far.
pub data Standing {
  tightest: F32,      // over the whole plan, up to an ample clearance
  strain: F32 = 0.0,  // grows with close shaves and with work at the wheel
}

// `strain_per_metre` is what more room at the tightest place is worth. Clearance beyond `enough`
// earns nothing.
pub data Ranking { strain_per_metre: F32, enough: F32 }

// What a leg with no clearance adds to the strain.
pub const touch_strain = 20.0

pub inline fn Standing.is_clean(self) -> Bool { @tightest > 0.0 }

// Adds a leg, in which the wheels were turned by `wheel_turn` tenths of a degree. The fourth power
// makes one close shave cost more than a long stretch that's merely narrow.
//
// More clearance never gives a worse standing, even by a rounding, so bounds on it carry over.
pub inline fn Standing.after(self, course: Course, clearance: F32, wheel_turn: F32) -> Standing {
  crowding = 1.0 - clearance / course.ample_clearance
  effort = wheel_turn / F32(course.vehicle.lock)
  Standing {
    tightest: lesser(@tightest, clearance),
    strain: @strain
      + (touch_strain * (crowding * crowding) * (crowding * crowding) + effort * effort),
  }
}

pub inline fn Ranking.score(self, standing: Standing) -> F32 {
  @strain_per_metre * lesser(standing.tightest, @enough) - standing.strain
}

// A plan that touches nothing beats any plan that does.
pub inline fn Ranking.prefers(self, a: Standing, b: Standing) -> Bool {
  (a.is_clean() & (not b.is_clean())) | ((a.is_clean() == b.is_clean()) & (@score(a) > @score(b)))
}
