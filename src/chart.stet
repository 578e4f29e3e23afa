// How far a visit still has to go from each square of the track, by a way that goes round the
// obstacles. It knows nothing of steering, so it only tells the search what to try first.
import graph { Search, Step }
import ./course { Course }
import ./geometry { Point, point }
import ./hose { is_blocked, Hint }
import ./nearby { Bounds }

// Squares are 1 m across, unless that would take more than about this many.
const most_squares = 1e6

// A square is shut if an obstacle is within this many squares' width of its middle. That's just
// over half its diagonal, so no move between open squares crosses a fence.
const shut_within = 0.71

// In metres. It's added to a straight line's length where the chart shows no way.
const cut_off = 10_000.0

type Grid { corner: Point, width: F32, columns: Size, rows: Size }

// Each list has the centimetres that are left from each square, where there's a way.
pub type Chart { grid: Grid, to_exit: List<u32?>, by_stop: List<u32?> }

fn Grid.over(course: Course) -> Grid {
  var bounds = Bounds.of_point(point(0.0, 0.0))
  for barrier in course.farm.barriers { bounds = bounds.joined(Bounds.of_segment(barrier.segment)) }
  size = bounds.high - bounds.low
  width = max((size.x * size.y / most_squares).sqrt(), 1.0)
  Grid {
    corner: bounds.low,
    width,
    columns: whole(size.x / width) + 2,
    rows: whole(size.y / width) + 2,
  }
}

fn whole(value: F32) -> Int {
  value.floor().to_int() else panic("a place is always finite")
}

fn Grid.square(self, column: Int, row: Int) -> Size? {
  if 0 <= column < @columns and 0 <= row < @rows { row * @columns + column } else { none }
}

fn Grid.middle(self, square: Size) -> Point {
  @corner + point(F32(square % @columns), F32(square / @columns)) * @width
}

fn is_open(course: Course, place: Point, room: F32) -> Bool {
  var has_room = true
  course.index.each_near(Bounds.of_point(place).grown(room), barrier => {
    segment = barrier.segment
    if (segment.nearest_to(place) - place).length() - segment.radius < room { has_room = false }
  })

  has_room
}

fn centimetres(metres: F32) -> Int { whole(100.0 * metres) }

// Spreads out from the goals, through open squares.
fn Grid.flood(self, open: [Bool], goals: [Step]) -> List<u32?> {
  var search = Search.new(open.size), left = List<u32?>.filled(open.size, none)
  (straight, slanting) = (centimetres(@width), centimetres(1.414 * @width))

  // allow(slow-guard): it's checked once for each flood.
  search.start(goals)
  while search.next() is some((square, cost)) {
    left[square] = u32(cost)
    for i in 0..9 {
      (east, north) = (i % 3 - 1, i / 3 - 1)
      to = @square(square % @columns + east, square / @columns + north) else continue
      if open[to] {
        _ = search.relax(Step {
          to,
          cost: u32(if east * north == 0 { straight } else { slanting }),
        })
      }
    }
  }

  left
}

// The metres that are left from a place, by the best of the four squares around it.
fn Grid.metres_left(self, left: [u32?], place: Point) -> F32? {
  at = (place - @corner) / @width
  var least: F32? = none
  for i in 0..4 {
    square = @square(whole(at.x) + i % 2, whole(at.y) + i / 2) else continue
    metres = F32(left[square] else continue) / 100.0 + (@middle(square) - place).length()
    least = min(least else metres, metres)
  }

  least
}

fn Grid.way_out(self, course: Course, to_exit: [u32?], place: Point) -> F32 {
  @metres_left(to_exit, place)
    else (cut_off + (course.farm.exits.map(exit => exit.distance_from(place)).min() else 0.0))
}

pub fn Chart.new(course: Course) -> Chart {
  grid = Grid.over(course)
  open = List.filled_by(
    grid.columns * grid.rows,
    square => is_open(course, grid.middle(square), shut_within * grid.width),
  )
  var exits = List<Step>(), stops = List<Step>(), hint: Hint? = none
  for square, is_free in open {
    if is_free and course.farm.exits.any(exit => exit.is_around(grid.middle(square))) {
      exits.push(Step { to: square, cost: 0 })
    }
  }

  to_exit = grid.flood(open, exits)
  target = course.farm.collection_point
  for square, is_free in open {
    place = grid.middle(square)
    if is_free
        and (place - target).length() <= course.vehicle.hose.length
        and not is_blocked(course.buildings, place, target, edit hint) {
      stops.push(Step { to: square, cost: u32(centimetres(grid.way_out(course, to_exit, place))) })
    }
  }

  by_stop = grid.flood(open, stops)
  Chart { grid, to_exit, by_stop }
}

// The metres from a place to an exit, once the tanker has stopped.
pub fn Chart.way_out(self, course: Course, place: Point) -> F32 {
  @grid.way_out(course, @to_exit, place)
}

// The metres from the hose's outlet to an exit, by way of a place where the hose reaches.
pub fn Chart.way_in_and_out(self, course: Course, outlet: Point) -> F32 {
  @grid.metres_left(@by_stop, outlet)
    else (3.0 * cut_off + (outlet - course.farm.collection_point).length())
}
