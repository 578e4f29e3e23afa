// The outlines that a tanker may leave by. An exit is never an obstacle.
import ./geometry { Point, Segment, crossings }
import ./motion { Pose, outline }
import ./nearby { Bounds }
import ./vehicle { Vehicle }

// An outline is cut into stretches of this many sides, so that most of a finely drawn one is
// skipped.
const stretch_sides = 32

type Stretch { points: List<Point>, sides: List<Segment>, bounds: Bounds }

pub type Exit {
  pub readonly name: Text,
  pub readonly points: List<Point>,  // The last repeats the first.
  stretches: List<Stretch>,
  bounds: Bounds,
}

fn Stretch.new(points: [Point]) -> Stretch {
  sides = List.filled_by(points.size - 1, i => Segment.between(points[i], points[i + 1]))
  Stretch { points, sides, bounds: Bounds.of_points(points) }
}

pub fn Exit.new(name: Str, corners: [Point]) -> Exit {
  points = corners + [corners[0]]
  stretches = List.filled_by(corners.size.ceil_div(stretch_sides), i => {
    Stretch.new(points[i * stretch_sides..].first_items(stretch_sides + 1))
  })

  Exit { name, points, stretches, bounds: Bounds.of_points(corners) }
}

pub fn Exit.is_around(self, place: Point) -> Bool {
  if not @bounds.overlaps(Bounds.of_point(place)) { return false }
  var is_inside = false
  for stretch in @stretches {
    is_level = stretch.bounds.low.y <= place.y <= stretch.bounds.high.y
    if is_level and crossings(stretch.points, place) % 2 == 1 { is_inside = not is_inside }
  }

  is_inside
}

// Returns the exit's nearest point, if that's nearer than `metres`. Inside, it's the place itself.
fn Exit.nearest_within(self, metres: F32, place: Point) -> Point? {
  if not @bounds.grown(metres).overlaps(Bounds.of_point(place)) { return none }
  if @is_around(place) { return place }
  var nearest: Point? = none, least = metres * metres
  for stretch in @stretches {
    in_box = place.max(stretch.bounds.low).min(stretch.bounds.high)
    if (in_box - place).length_squared() >= least { continue }
    for side in stretch.sides {
      on_side = side.nearest_to(place)
      squared = (on_side - place).length_squared()
      if squared < least { (nearest, least) = (on_side, squared) }
    }
  }

  nearest
}

pub fn Exit.is_within(self, metres: F32, place: Point) -> Bool {
  @nearest_within(metres, place) is not none
}

pub fn Exit.nearest_to(self, place: Point) -> Point {
  // Any corner puts a limit on how far to look.
  corner = @stretches
      .map(stretch => stretch.points[0])
      .min_by(first => (first - place).length_squared())
    else panic("there's a stretch")
  @nearest_within((corner - place).length(), place) else corner
}

pub fn Exit.distance_from(self, place: Point) -> F32 { (@nearest_to(place) - place).length() }

pub fn Exit.holds(self, vehicle: Vehicle, pose: Pose) -> Bool {
  claim result == every i, body in vehicle.bodies {
    every corner in outline(body, pose[i]).corners() { @is_around(corner) }
  }

  // The last body is usually the last one in.
  for i, body in reverse vehicle.bodies {
    if not outline(body, pose[i]).corners().all(corner => @is_around(corner)) { return false }
  }

  true
}
