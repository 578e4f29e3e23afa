// Joins neighbouring spots into the places that are listed for widening.
import ./farm { Decimals, Obstacle }
import ./geometry { Point, centimetres_down }
import ./nearby { Bounds }
import ./spots { Spot, Spots, Square }

// Where a post should go, once that's printed with this many decimals.
pub data Position { place: Point, decimals: Decimals }

// A stretch of one obstacle that's too close. Only a post that has its name to itself gets a
// position.
pub data Pinch { obstacle: Obstacle, worst: Spot, spots: List<Point>, position: Position? = none }

// The obstacle is listed, with a move that's at least this long.
pub spec fn is_listed(found: [Pinch], obstacle: Obstacle, metres: F64) -> Bool {
  any pinch in found {
    pinch.obstacle == obstacle and pinch.worst.metres_to_move >= metres
  }
}

pub spec fn is_worst_first(found: [Pinch]) -> Bool {
  every i in 1..found.size {
    found[i - 1].worst.metres_to_move >= found[i].worst.metres_to_move
  }
}

// `after` is what's left of `before`, and each spot that has gone is part of this place.
spec fn Pinch.covers(self, before: Spots, after: Spots) -> Bool {
  (every square, _ in after { before.has(square) }) and every square, spot in before {
    (after.get(square) is some(same) and same.metres_to_move == spot.metres_to_move)
      or (square.obstacle == @obstacle and @worst.metres_to_move >= spot.metres_to_move)
  }
}

// The distance from one end of the stretch to the other, roughly.
pub fn Pinch.length(self) -> F32 {
  bounds = Bounds.of_points(@spots)
  (bounds.high - bounds.low).length()
}

// The move that's listed. It's rounded up, and past a mere touch.
pub fn Pinch.centimetres_to_move(self) -> Int { centimetres_down(@worst.metres_to_move) + 1 }

// Raises the listed move, if it's shorter than this.
pub fn Pinch.moved_at_least(self, metres: F64) -> Pinch {
  Pinch { ..self, worst: Spot { ..@worst, metres_to_move: max(@worst.metres_to_move, metres) } }
}

// Removes the spot in this square, and all that are joined to it.
fn take_pinch(edit spots: Spots, first: Square) -> Pinch? {
  claim not spots.has(first)
  claim if result is some(pinch) {
    pinch.obstacle == first.obstacle and pinch.covers(old spots, spots)
  } else {
    identical(spots, old spots)
  }

  var pinch = Pinch { obstacle: first.obstacle, worst: try spots.get(first), spots: [] }
  var pending: List<Square> = [first]
  while not pending.is_empty() {
    invariant pinch.covers(old spots, spots) and (pending == [first] or not spots.has(first))
    invariant every square in pending { square.obstacle == pinch.obstacle }

    square = pending.remove(pending.size - 1)
    spot = spots.swap_remove(square) else continue
    pinch.spots.push(spot.at)
    pinch.worst = pinch.worst.merged(spot)
    pending.extend(square.neighbours())
  }

  pinch
}

// Joins the spots into places.
pub fn joined(take spots: Spots) -> List<Pinch> {
  claim every square, spot in old spots { is_listed(result, square.obstacle, spot.metres_to_move) }
  claim every pinch in result {
    any square, _ in old spots { square.obstacle == pinch.obstacle }
  }

  var found = List<Pinch>()
  squares = spots.keys()
  for square in squares {
    invariant every key, spot in old spots {
      (spots.get(key) is some(same) and same.metres_to_move == spot.metres_to_move)
        or is_listed(found, key.obstacle, spot.metres_to_move)
    }

    if take_pinch(edit spots, square) is some(pinch) { found.push(pinch) }
  }

  found
}

pub fn worst_first(found: [Pinch]) -> List<Pinch> {
  claim is_permutation(result, found)
  claim every pinch in found {
    is_listed(result, pinch.obstacle, pinch.worst.metres_to_move)
  }

  claim is_worst_first(result)

  found.sorted_by(pinch => -pinch.worst.metres_to_move)
}
