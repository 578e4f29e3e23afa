// How far a visit still has to go from each square of the track, by a way that goes round the
// obstacles. It knows nothing of steering, so it only tells the search what to try first.
import graph { Search, Step }
import parallel
import ./course { Course }
import ./geometry { Point, point }
import ./hose { is_blocked, Hint }
import ./nearby { Bounds }

// Squares are 1 m across, unless that would take more than about this many.
const most_squares = 1e6

// A square is shut if an obstacle is within this many squares' width of its middle. That's just
// over half its diagonal, so no move between open squares crosses a fence.
const shut_within = 0.71

// In metres. It's added to a straight line's length where the chart shows no way.
const cut_off = 100_000.0

// The metres that a narrow square counts for, so that a long way round is tried before a gap that
// the tanker can't fit.
const narrow_toll = 300.0

// A narrow square lies in a gap that's no wider than the tanker.
type Ground = open | narrow | shut

type Grid { corner: Point, width: F32, columns: Size, rows: Size }

// Each list has the metres that are left from each square, where there's a way.
pub type Chart { grid: Grid, to_exit: List<F32?>, by_stop: List<F32?> }

fn Grid.over(course: Course) -> Grid {
  bounds = Bounds.of_point(point(0.0, 0.0)).joined(Bounds.of_barriers(course.farm.barriers))
  size = bounds.high - bounds.low
  width = max((size.x * size.y / most_squares).sqrt(), 1.0)
  Grid {
    corner: bounds.low,
    width,
    columns: whole(size.x / width) + 2,
    rows: whole(size.y / width) + 2,
  }
}

fn whole(value: F32) -> Int {
  value.floor().to_int() else panic("a place is always finite")
}

fn Grid.square(self, column: Int, row: Int) -> Size? {
  if 0 <= column < @columns and 0 <= row < @rows { row * @columns + column } else { none }
}

fn Grid.middle(self, square: Size) -> Point {
  @corner + point(F32(square % @columns), F32(square / @columns)) * @width
}

fn Grid.ground(self, course: Course, square: Size) -> Ground {
  (place, room) = (@middle(square), shut_within * @width)
  tanker_width =
    2.0 * (course.vehicle.bodies.map(body => body.half_width).max() else panic("there's a truck"))

  // The way from the middle to the nearest point of each barrier nearby.
  var ways = List<Point>(), is_shut = false
  course.index.each_near(Bounds.of_point(place).grown(max(room, tanker_width)), barrier => {
    to_line = barrier.segment.nearest_to(place) - place
    metres = to_line.length() - barrier.segment.radius
    if metres < room { is_shut = true } else { ways.push(to_line * (metres / to_line.length())) }
  })

  if is_shut { return :shut }
  nearest = ways.min_by(way => way.length()) else return :open
  is_in_gap = ways.any(way => way.dot(nearest) < 0.0 and (way - nearest).length() <= tanker_width)
  if is_in_gap { :narrow } else { :open }
}

fn decimetres(metres: F32) -> u32 { u32(whole(10.0 * metres)) }

// Spreads out from the goals, and returns the metres that are left from each square that it
// reaches.
fn Grid.flood(self, grounds: [Ground], goals: [Step]) -> List<F32?> {
  var search = Search.new(grounds.size), left = List<F32?>.filled(grounds.size, none)
  (straight, slanting, toll) =
    (decimetres(@width), decimetres(1.414 * @width), decimetres(narrow_toll))

  // allow(slow-guard): it's checked once for each flood.
  search.start(goals)
  while search.next() is some((square, cost)) {
    left[square] = F32(cost) / 10.0
    for i in 0..9 {
      (east, north) = (i % 3 - 1, i / 3 - 1)
      to = @square(square % @columns + east, square / @columns + north) else continue
      if grounds[to] is :shut { continue }
      length = if east * north == 0 { straight } else { slanting }
      _ = search.relax(Step { to, cost: if grounds[to] is :narrow { toll } else { length } })
    }
  }

  left
}

// The metres that are left from a place, by the best of the four squares around it.
fn Grid.metres_left(self, left: [F32?], place: Point) -> F32? {
  at = (place - @corner) / @width
  var least: F32? = none
  for i in 0..4 {
    square = @square(whole(at.x) + i % 2, whole(at.y) + i / 2) else continue
    metres = (left[square] else continue) + (@middle(square) - place).length()
    least = min(least else metres, metres)
  }

  least
}

fn Grid.way_out(self, course: Course, to_exit: [F32?], place: Point) -> F32 {
  @metres_left(to_exit, place)
    else (cut_off + (course.farm.exits.map(exit => exit.distance_from(place)).min() else 0.0))
}

pub fn Chart.new(course: Course) -> Chart {
  grid = Grid.over(course)
  grounds = parallel.filled_by(grid.columns * grid.rows, square => grid.ground(course, square))
  var exits = List<Step>(), stops = List<Step>(), hint: Hint? = none
  for square, ground in grounds {
    if ground is not :shut and course.farm.exits.any(exit => exit.is_around(grid.middle(square))) {
      exits.push(Step { to: square, cost: 0 })
    }
  }

  to_exit = grid.flood(grounds, exits)
  target = course.farm.collection_point
  for square, ground in grounds {
    place = grid.middle(square)
    if ground is not :shut
        and (place - target).length() <= course.vehicle.hose.length
        and not is_blocked(course.buildings, place, target, edit hint) {
      stops.push(Step { to: square, cost: decimetres(grid.way_out(course, to_exit, place)) })
    }
  }

  by_stop = grid.flood(grounds, stops)
  Chart { grid, to_exit, by_stop }
}

// The metres from a place to an exit, once the tanker has stopped.
pub fn Chart.way_out(self, course: Course, place: Point) -> F32 {
  @grid.way_out(course, @to_exit, place)
}

// The metres from the hose's outlet to an exit, by way of a place where the hose reaches.
pub fn Chart.way_in_and_out(self, course: Course, outlet: Point) -> F32 {
  @grid.metres_left(@by_stop, outlet)
    else (3.0 * cut_off + (outlet - course.farm.collection_point).length())
}
