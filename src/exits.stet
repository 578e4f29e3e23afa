// The outlines that a tanker may leave by. An exit is never an obstacle.
import ./geometry { Point, Segment, crossings }
import ./motion { Pose, outline }
import ./nearby { Bounds }
import ./vehicle { Vehicle }

pub type Exit {
  pub readonly name: Text,
  pub readonly points: List<Point>,  // The last repeats the first.
  sides: List<Segment>,
  bounds: Bounds,
}

pub fn Exit.new(name: Str, corners: [Point]) -> Exit {
  var bounds = Bounds.of_point(corners[0])
  for corner in corners { bounds = bounds.joined(Bounds.of_point(corner)) }
  points = corners + [corners[0]]
  sides = List.filled_by(corners.size, i => Segment.between(points[i], points[i + 1]))
  Exit { name, points, sides, bounds }
}

pub fn Exit.is_around(self, place: Point) -> Bool {
  @bounds.overlaps(Bounds.of_point(place)) and crossings(@points, place) % 2 == 1
}

// Returns the place itself if it's inside.
pub fn Exit.nearest_to(self, place: Point) -> Point {
  if @is_around(place) { return place }
  side = @sides.min_by(each => (each.nearest_to(place) - place).length_squared())
    else panic("there are three or more")
  side.nearest_to(place)
}

pub fn Exit.distance_from(self, place: Point) -> F32 { (@nearest_to(place) - place).length() }

pub fn Exit.is_within(self, metres: F32, place: Point) -> Bool {
  @bounds.grown(metres).overlaps(Bounds.of_point(place)) and @distance_from(place) <= metres
}

pub fn Exit.holds(self, vehicle: Vehicle, pose: Pose) -> Bool {
  claim result == every i, body in vehicle.bodies {
    every corner in outline(body, pose[i]).corners() { @is_around(corner) }
  }

  // The last body is usually the last one in.
  for i, body in reverse vehicle.bodies {
    if not outline(body, pose[i]).corners().all(corner => @is_around(corner)) { return false }
  }

  true
}
