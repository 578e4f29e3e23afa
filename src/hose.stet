// Says which building, if any, is in the way of a straight hose.
part specs/hose, proofs/lines

import vectors { Vec2 }
import ./farm { Obstacle, Shape, rounding }
import ./geometry { Point }

// This many metres next to the collection point may be in a building, to go through its hatch.
const exempt_length = 0.5

// A line that's shorter than this many metres gets the allowance for rounding of one this long.
const short_length = 0.01

// It's F64, so that no hose can slip between two walls at their corner.
type Place = Vec2<F64>

// A wall, or a stretch of hose.
type Line { from: Place, to: Place }

// Returns the part of the hose that has to keep out of buildings, or none if it's all exempt.
fn outdoor_part(outlet: Point, target: Point) -> Line? {
  // It runs from the outlet to the point of the hose that's 0.5 m from the target.
  spec back = Line { from: target.to_f64(), to: outlet.to_f64() }
  spec metres = (back.to - back.from).length()
  claim (result is none) == (metres <= 0.5)
  claim if result is some(line) {
    identical(line, Line { from: back.to, to: back.at(0.5 / metres) })
  }

  (from, to) = (outlet.to_f64(), target.to_f64())
  length = (from - to).length()
  if length <= exempt_length { return none }
  Line { from, to: to + (from - to) * (exempt_length / length) }
}

// Says whether the other line is wholly east, west, north or south of this one.
fn Line.is_away_from(self, other: Line) -> Bool {
  is_outside(@from.x, @to.x, other.from.x, other.to.x)
    or is_outside(@from.y, @to.y, other.from.y, other.to.y)
}

// Says whether `a` and `b` are both below the span from `start` to `end`, or both above it.
fn is_outside(start: F64, end: F64, a: F64, b: F64) -> Bool {
  (low, high) = (min(start, end) - rounding, max(start, end) + rounding)
  (a < low and b < low) or (a > high and b > high)
}

// How far a place is to the line's left, times the line's length.
fn Line.side_of(self, place: Place) -> F64 { (@to - @from).cross(place - @from) }

// Says whether the other line is wholly to the left of this one, or wholly to the right. A line
// with no length has no sides.
fn Line.passes_by(self, other: Line) -> Bool {
  least = rounding * max((@to - @from).max_abs_component(), short_length)
  (first, last) = (@side_of(other.from), @side_of(other.to))
  (first > least and last > least) or (first < -least and last < -least)
}

// Lines that only a rounding keeps apart count as touching.
fn Line.touches(self, other: Line) -> Bool {
  not (@passes_by(other) or other.passes_by(self) or @is_away_from(other))
}

pub type Building {
  shape: Shape,
  walls: List<Line>,
  diagonal: Line,  // of the box around it
}
  claim @has_walls_of(@shape)
  claim every wall in @walls { @diagonal.boxes(wall.from) and @diagonal.boxes(wall.to) }

fn Building.new(shape: Shape) -> Building {
  corners = shape.points.map(corner => corner.to_f64())
  var low = corners[0], high = corners[0]
  for i, corner in corners {
    invariant if corners[0].is_finite() { low.is_finite() and high.is_finite() }
    invariant every done in 0..i { Line { from: low, to: high }.boxes(corners[done]) }

    if not corner.is_finite() { panic("every point was checked as it was read") }
    (low, high) = (low.min(corner), high.max(corner))
  }

  Building {
    shape,
    walls: List.filled_by(corners.size - 1, i => Line { from: corners[i], to: corners[i + 1] }),
    diagonal: Line { from: low, to: high },
  }
}

pub fn buildings_in(shapes: [Shape]) -> List<Building> {
  claim are_buildings_in(result, shapes)

  shapes.filter(shape => shape.kind is :building).map(Building.new)
}

// A hose that touches no wall is inside the building just when one of its ends is.
fn Building.blocks(self, hose: Line) -> Bool {
  claim every wall in @walls { result or not hose.touches(wall) }

  if hose.is_away_from(@diagonal) { return false }
  @walls.any(wall => hose.touches(wall)) or @shape.is_building_around(hose.from.to_f32())
}

// Returns the first-named building that's in the way of a hose from this outlet.
pub fn blocker(buildings: [Building], outlet: Point, target: Point) -> Obstacle? {
  spec hose = outdoor_part(outlet, target)
  claim if result is some(named) {
    hose is some(line)
      and any building in buildings { building.shape.obstacle == named and building.blocks(line) }
  }

  claim every building in buildings {
    if hose is some(line) and building.blocks(line) {
      result is some(named) and named <= building.shape.obstacle
    }
  }

  outdoors = try outdoor_part(outlet, target)
  var first: Obstacle? = none
  for building in buildings {
    name = building.shape.obstacle
    if building.blocks(outdoors) { first = min(first else name, name) }
  }

  first
}

// Where a hose was last blocked. One that has moved by a step is usually blocked close by.
pub type Hint { building: Size, wall: Size }

// Returns a wall that the hose touches, looking further and further from the one at `start`.
fn Building.touched_near(self, start: Size, hose: Line) -> Size? {
  for distance in 0..@walls.size {
    (after, before) = (start + distance, start - distance - 1)
    if after < @walls.size and hose.touches(@walls[after]) { return after }
    if before >= 0 and hose.touches(@walls[before]) { return before }
  }

  none
}

// Says whether there's a blocker. With the last call's hint, it seldom has to look at every wall.
pub fn is_blocked(buildings: [Building], outlet: Point, target: Point, edit hint: Hint?) -> Bool {
  claim result == (blocker(buildings, outlet, target) is not none)

  hose = outdoor_part(outlet, target) else return false
  if hint is some(last) and buildings[last.building].touched_near(last.wall, hose) is some(wall) {
    hint = Hint { ..last, wall }
    return true
  }

  building = buildings.find_where(each => each.blocks(hose)) else return false
  hint = Hint { building, wall: 0 }
  true
}
