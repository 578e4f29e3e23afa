// Marks the points on obstacles where a route is too close, and keeps the worst in each square.
import parallel
import ./course { Course }
import ./farm { Barrier, Obstacle }
import ./geometry { Point, Rectangle, Segment, clearance, contact, relative_to }
import ./margins { is_too_close, shortfall }
import ./motion { outline }
import ./nearby { Bounds }
import ./route { Route }

// Spots on one obstacle are one place if they're in neighbouring squares of this size, in metres.
pub const square_size = 0.5

const steps_per_job = 256

// When a route is too close to a place. The stop belongs to the way in.
pub type Ways = way_in | way_out | both

// A point on an obstacle, and how far it has to move back for the route to have its margin.
pub data Spot { at: Point, metres_to_move: F64, is_struck: Bool, ways: Ways }
  where not metres_to_move.is_nan()

pub data Square { obstacle: Obstacle, column: Int, row: Int }

pub type Spots = Map<Square, Spot>

// The obstacle has a spot with a move that's at least this long.
pub spec fn is_marked(spots: Spots, obstacle: Obstacle, metres: F64) -> Bool {
  any square, spot in spots {
    square.obstacle == obstacle and spot.metres_to_move >= metres
  }
}

// Returns the worse of the two, which counts as struck if either is, and has the ways of both.
pub fn Spot.merged(self, other: Spot) -> Spot {
  worse = if other.metres_to_move > @metres_to_move { other } else { self }
  Spot {
    ..worse,
    is_struck: @is_struck or other.is_struck,
    ways: if @ways == other.ways { @ways } else { :both },
  }
}

fn way_at(route: Route, step: Size) -> Ways {
  if step < route.way_in().size { :way_in } else { :way_out }
}

fn square_index(metres: F32) -> Int {
  (metres / square_size).floor().to_int() else panic("a point is always finite")
}

// Returns the column and row of the square that a point is in.
pub fn square_of(at: Point) -> (Int, Int) { (square_index(at.x), square_index(at.y)) }

pub fn Square.of(obstacle: Obstacle, at: Point) -> Square {
  (column, row) = square_of(at)
  Square { obstacle, column, row }
}

// The nine squares that it's in the middle of.
pub fn Square.neighbours(self) -> List<Square> {
  List.filled_by(9, i => Square { ..self, column: @column + i / 3 - 1, row: @row + i % 3 - 1 })
}

pub fn mark(edit spots: Spots, obstacle: Obstacle, spot: Spot) {
  claim is_marked(spots, obstacle, spot.metres_to_move)
  claim every square, before in old spots {
    spots.get(square) is some(after) and after.metres_to_move >= before.metres_to_move
  }

  square = Square.of(obstacle, spot.at)
  edit worst = spots.get_or_insert(square, spot)
  worst = worst.merged(spot)
}

// Says whether a segment comes between a corner and the line down the middle of its body.
fn cuts_off(body: Rectangle, corner: Point, segment: Segment) -> Bool {
  ahead = relative_to(body.heading, corner - body.centre).x
  inner = body.centre + body.heading * max(ahead.abs() - body.half_width, 0.0).copysign(ahead)
  diagonal = Segment.between(inner, corner)
  line = Rectangle {
    centre: diagonal.middle,
    heading: diagonal.direction,
    half_length: diagonal.half_length,
    half_width: 0.001,  // so that it can't slip between two segments that join
  }

  segment.radius == 0.0 and segment.half_length > 0.0 and clearance(line, segment) <= 0.0
}

// Returns how far the barriers would have to go ahead, back or aside to be past a body.
fn depth_in(body: Rectangle, barriers: [Barrier]) -> F32 {
  ends = barriers.flat_map(barrier => {
    Segment { middle, direction, half_length, .. } = barrier.segment
    [-half_length, half_length].map(
      along => relative_to(body.heading, middle + direction * along - body.centre)
    )
  })

  bounds = Bounds.of_points(ends)
  reach = bounds.high.min(-bounds.low)
  min(body.half_length + reach.x, body.half_width + reach.y)
}

// A corner may be further over a curve than over any one of the short segments that draw it. But
// once it has swept past a fence's end, that end needs only to be drawn out of the body.
fn mark_corners(edit spots: Spots, body: Rectangle, struck: [Barrier], margin: F32, ways: Ways) {
  for corner in body.corners() {
    crossed = struck.first_where(barrier => cuts_off(body, corner, barrier.segment)) else continue
    own = struck.filter(barrier => barrier.obstacle == crossed.obstacle)
    nearest = own
        .map(barrier => barrier.segment.nearest_to(corner))
        .min_by(place => (place - corner).length())
      else panic("the crossed barrier is among them")
    gap = -min((nearest - corner).length(), depth_in(body, own))
    metres_to_move = shortfall(gap, margin)
    mark(edit spots, crossed.obstacle, Spot { at: nearest, metres_to_move, is_struck: true, ways })
  }
}

fn mark_body(edit spots: Spots, course: Course, body: Rectangle, margin: F32, ways: Ways) {
  var struck = List<Barrier>()
  course.index.each_near(Bounds.of_rectangle(body).grown(margin + square_size), barrier => {
    gap = clearance(body, barrier.segment)
    if gap <= 0.0 { struck.push(barrier) }
    if is_too_close(gap, margin) {
      (at, metres_to_move) = (contact(body, barrier.segment), shortfall(gap, margin))
      mark(edit spots, barrier.obstacle, Spot { at, metres_to_move, is_struck: gap <= 0.0, ways })
    }
  })

  mark_corners(edit spots, body, struck, margin, ways)
}

// Looks at one job's steps, from `first` on.
fn spots_along(course: Course, route: Route, first: Size, margin: F32) -> Spots {
  var spots = Spots()
  for step in first..min(first + steps_per_job, route.poses.size) {
    for i, body in course.vehicle.bodies {
      mark_body(
        edit spots,
        course,
        outline(body, route.poses[step][i]),
        margin,
        way_at(route, step),
      )
    }
  }

  spots
}

// Finds where each body is too close at each step, on all cores.
pub fn spots_on(course: Course, route: Route, margin: F32) -> Spots {
  var spots = Spots()
  for stretch in parallel.filled_by(
    route.poses.size.ceil_div(steps_per_job),
    job => spots_along(course, route, job * steps_per_job, margin),
  ) {
    for square, spot in stretch { mark(edit spots, square.obstacle, spot) }
  }

  spots
}

// Marks where each barrier is tightest. The index has found those spots already, but with this the
// list's claims don't rest on the index.
pub fn mark_tightest(edit spots: Spots, course: Course, route: Route, margin: F32) {
  claim every gap in route.gaps {
    if is_too_close(gap.metres, margin) {
      is_marked(spots, gap.barrier.obstacle, shortfall(gap.metres, margin))
    }
  }

  for i, gap in route.gaps {
    invariant every done in route.gaps[..i] {
      if is_too_close(done.metres, margin) {
        is_marked(spots, done.barrier.obstacle, shortfall(done.metres, margin))
      }
    }

    if not is_too_close(gap.metres, margin) { continue }
    mark(edit spots, gap.barrier.obstacle, Spot {
      at: route.place_of(course, gap),
      metres_to_move: shortfall(gap.metres, margin),
      is_struck: gap.metres <= 0.0,
      ways: way_at(route, gap.step),
    })
  }
}
