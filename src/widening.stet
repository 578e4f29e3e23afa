// Finds the places along a route that leave less than a margin to spare.
import parallel
import ./course { Course }
import ./farm { Barrier, Obstacle }
import ./geometry { Point, Rectangle, Segment, clearance, contact, relative_to }
import ./motion { Pose, outline }
import ./nearby { Bounds }
import ./route { Route }

// Spots on one obstacle are one place if they're in neighbouring squares of this size, in metres.
const square_size = 0.5

const steps_per_job = 256

// A point on an obstacle, and the least clearance that the route leaves there.
pub data Spot { at: Point, gap: F32 }

// A stretch of one obstacle that's too close.
pub data Pinch { obstacle: Obstacle, worst: Spot, spots: List<Point> }

type Square { obstacle: Obstacle, column: Int, row: Int }

type Spots = Map<Square, Spot>

// The distance from one end of the stretch to the other, roughly.
pub fn Pinch.length(self) -> F32 {
  var bounds = Bounds { low: @worst.at, high: @worst.at }
  for spot in @spots { bounds = bounds.joined(Bounds { low: spot, high: spot }) }
  (bounds.high - bounds.low).length()
}

fn square_index(metres: F32) -> Int {
  (metres / square_size).floor().to_int() else panic("a point is always finite")
}

fn mark(edit spots: Spots, obstacle: Obstacle, spot: Spot) {
  square = Square { obstacle, column: square_index(spot.at.x), row: square_index(spot.at.y) }
  edit worst = spots.get_or_insert(square, spot)
  if spot.gap < worst.gap { worst = spot }
}

// Says whether a segment comes between a corner and the line down the middle of its body.
fn cuts_off(body: Rectangle, corner: Point, segment: Segment) -> Bool {
  ahead = relative_to(body.heading, corner - body.centre).x
  inner = body.centre + body.heading * max(ahead.abs() - body.half_width, 0.0).copysign(ahead)
  diagonal = Segment.between(inner, corner)
  line = Rectangle {
    centre: diagonal.middle,
    heading: diagonal.direction,
    half_length: diagonal.half_length,
    half_width: 0.001,  // so that it can't slip between two segments that join
  }

  segment.radius == 0.0 and segment.half_length > 0.0 and clearance(line, segment) <= 0.0
}

// A corner may be further over a curve than over any one of the short segments that draw it.
fn mark_corners(edit spots: Spots, body: Rectangle, struck: [Barrier]) {
  for corner in body.corners() {
    crossed = struck.first_where(barrier => cuts_off(body, corner, barrier.segment)) else continue
    nearest = struck
        .filter(barrier => barrier.obstacle == crossed.obstacle)
        .map(barrier => barrier.segment.nearest_to(corner))
        .min_by(place => (place - corner).length())
      else panic("the crossed barrier is among them")
    mark(edit spots, crossed.obstacle, Spot { at: nearest, gap: -(nearest - corner).length() })
  }
}

fn mark_body(edit spots: Spots, course: Course, body: Rectangle, margin: F32) {
  var struck = List<Barrier>()
  course.index.each_near(Bounds.of_rectangle(body).grown(margin + square_size), barrier => {
    gap = clearance(body, barrier.segment)
    if gap <= 0.0 { struck.push(barrier) }
    if gap <= 0.0 or gap < margin {
      mark(edit spots, barrier.obstacle, Spot { at: contact(body, barrier.segment), gap })
    }
  })

  mark_corners(edit spots, body, struck)
}

fn spots_along(course: Course, poses: [Pose], margin: F32) -> Spots {
  var spots = Spots()
  for pose in poses {
    for i, body in course.vehicle.bodies {
      mark_body(edit spots, course, outline(body, pose[i]), margin)
    }
  }

  spots
}

// Removes the spot in this square, and all that are joined to it.
fn take_pinch(edit spots: Spots, first: Square) -> Pinch? {
  var pinch = Pinch { obstacle: first.obstacle, worst: try spots.get(first), spots: [] }
  var pending: List<Square> = [first]
  while pending.pop() is some(square) {
    spot = spots.swap_remove(square) else continue
    pinch.spots.push(spot.at)
    if spot.gap < pinch.worst.gap { pinch.worst = spot }
    for column in square.column - 1..=square.column + 1 {
      for row in square.row - 1..=square.row + 1 { pending.push(Square { ..square, column, row }) }
    }
  }

  pinch
}

// Returns every place that the route touches, or passes closer than the margin, worst first.
pub fn pinches(course: Course, route: Route, margin: F32) -> List<Pinch> {
  var spots = Spots()
  for stretch in parallel.map(
    route.poses.chunks(steps_per_job).list(),
    poses => spots_along(course, poses, margin),
  ) {
    for square, spot in stretch { mark(edit spots, square.obstacle, spot) }
  }

  var found = List<Pinch>()
  for square in spots.keys() {
    if take_pinch(edit spots, square) is some(pinch) { found.push(pinch) }
  }

  found.sorted_by(pinch => pinch.worst.gap)
}
