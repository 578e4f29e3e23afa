// The outlines that a tanker may leave by. An exit is never an obstacle.
import ./geometry { Point, crossings }
import ./motion { Pose, outline }
import ./nearby { Bounds }
import ./vehicle { Vehicle }

pub type Exit {
  pub readonly name: Text,
  pub readonly points: List<Point>,  // The last repeats the first.
  bounds: Bounds,
}

pub fn Exit.new(name: Str, corners: [Point]) -> Exit {
  var bounds = Bounds.of_point(corners[0])
  for corner in corners { bounds = bounds.joined(Bounds.of_point(corner)) }
  Exit { name, points: corners + [corners[0]], bounds }
}

pub fn Exit.is_around(self, place: Point) -> Bool {
  @bounds.overlaps(Bounds.of_point(place)) and crossings(@points, place) % 2 == 1
}

pub fn Exit.holds(self, vehicle: Vehicle, pose: Pose) -> Bool {
  claim result == every i, body in vehicle.bodies {
    every corner in outline(body, pose[i]).corners() { @is_around(corner) }
  }

  // The last body is usually the last one in.
  for i, body in reverse vehicle.bodies {
    if not outline(body, pose[i]).corners().all(corner => @is_around(corner)) { return false }
  }

  true
}
