// Says which building, if any, is in the way of a straight hose.
import vectors { Vec2 }
import ./farm { Farm, Obstacle, Shape, rounding }
import ./geometry { Point }

// This many metres next to the collection point may be in a building, to go through its hatch.
const exempt_length = 0.5

// It's F64, so that no hose can slip between two walls at their corner.
type Place = Vec2<F64>

// A wall, or a stretch of hose.
pub data Line { from: Place, to: Place }

// Returns the part of the hose that has to keep out of buildings, or none if it's all exempt.
pub fn outdoor_part(outlet: Point, target: Point) -> Line? {
  (from, to) = (outlet.to_f64(), target.to_f64())
  length = (from - to).length()
  if length <= exempt_length { return none }
  Line { from, to: to + (from - to) * (exempt_length / length) }
}

// Says whether the other line is wholly east or north of this one.
fn Line.is_short_of(self, other: Line) -> Bool {
  max(@from.x, @to.x) + rounding < min(other.from.x, other.to.x)
    or max(@from.y, @to.y) + rounding < min(other.from.y, other.to.y)
}

// How far a place is to the line's left, times the line's length.
fn Line.side_of(self, place: Place) -> F64 { (@to - @from).cross(place - @from) }

// Says whether the other line is wholly to the left of this one, or wholly to the right. A line
// with no length has no sides.
fn Line.passes_by(self, other: Line) -> Bool {
  least = rounding * max((@to - @from).max_abs_component(), rounding)
  (first, last) = (@side_of(other.from), @side_of(other.to))
  (first > least and last > least) or (first < -least and last < -least)
}

// Lines that only a rounding keeps apart count as touching.
pub fn Line.touches(self, other: Line) -> Bool {
  not (@passes_by(other) or other.passes_by(self) or @is_short_of(other) or other.is_short_of(self))
}

pub fn walls(shape: Shape) -> List<Line> {
  if shape.kind is not :building { return [] }
  List.filled_by(shape.points.size - 1, i => Line {
    from: shape.points[i].to_f64(),
    to: shape.points[i + 1].to_f64(),
  })
}

// Returns the first-named building that's in the way of a hose from this outlet. A hose that
// touches no wall is inside a building just when its outlet is.
pub fn blocker(farm: Farm, outlet: Point) -> Obstacle? {
  line = try outdoor_part(outlet, farm.collection_point)
  farm.shapes
    .filter_map(shape => {
      blocks = walls(shape).any(wall => line.touches(wall)) or shape.is_building_around(outlet)
      if blocks { shape.obstacle } else { none }
    })
    .min()
}
