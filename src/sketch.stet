// Draws the farm and the swept path in characters, for a terminal.
import ./course { Course }
import ./farm { Barrier }
import ./geometry { Point, Rectangle, offset, point }
import ./motion { Pose, hose_outlet, outline }
import ./nearby { Bounds }
import ./places { Pinch }
import ./route { Route }

const max_columns = 78
const max_rows = 40

// Metres of the farm to show around the path.
pub const surround = 5.0

// A place that's within this many metres of the view's side could be lost to rounding.
const border = 0.01

// A character is about twice as tall as it's wide.
type Canvas { view: Bounds, column_width: F32, rows: List<List<u8>> }

// The part of the farm that's worth drawing: the swept path, the collection point and every place
// to widen.
pub fn view(course: Course, route: Route, pinches: [Pinch]) -> Bounds {
  bodies = course.vehicle.bodies
  swept = Bounds.around(route.poses.size, step => {
    Bounds.around(bodies.size, i => Bounds.of_rectangle(outline(bodies[i], route.poses[step][i])))
  })

  around_path = swept.joined(Bounds.of_point(course.farm.collection_point)).grown(surround)
  var shown = around_path
  for spot in pinches.flat_map(pinch => pinch.spots.map(at => Bounds.of_point(at))) {
    if not around_path.grown(-border).overlaps(spot) { shown = shown.joined(spot.grown(surround)) }
  }

  shown
}

// Returns the stop, if the pictures mark it. A path that needs no way out just ends there.
pub fn marked_stop(course: Course, route: Route) -> Pose? {
  if course.needs_way_out() and route.stop is not none { route.at_stop() } else { none }
}

fn Canvas.new(view: Bounds) -> Canvas {
  size = view.high - view.low
  column_width = max(size.x / max_columns, size.y / (2.0 * max_rows))
  columns = (size.x / column_width).ceil().to_int_clamped(1, max_columns)
  rows = (size.y / (2.0 * column_width)).ceil().to_int_clamped(1, max_rows)
  Canvas { view, column_width, rows: List.filled(rows, List.filled(columns, u8(' '))) }
}

// Returns a place's row and column, or none if it's out of view.
fn Canvas.cell_at(self, place: Point) -> (Size, Size)? {
  row = try ((@view.high.y - place.y) / (2.0 * @column_width)).floor().to_int(0, @rows.size - 1)
  (row, try ((place.x - @view.low.x) / @column_width).floor().to_int(0, @rows[row].size - 1))
}

fn Canvas.plot(edit self, place: Point, mark: u8) {
  if @cell_at(place) is some((row, column)) { @rows[row][column] = mark }
}

// On a long lane, one character may cover several marks. This one takes the nearest that's free.
fn Canvas.plot_beside_marks(edit self, place: Point, mark: u8) {
  (own_row, own_column) = @cell_at(place) else panic("the view takes in every mark")
  columns = @rows[0].size
  cells = List.filled_by(@rows.size * columns, i => (i / columns, i % columns))
  nearest = cells.min_by(((r, c)) => {
    (down, right) = (r - own_row, c - own_column)
    is_mark = @rows[r][c] is not ' ' | '.' | ':' | '#'
    (is_mark, @rows[r][c].is_digit(), right * right + 2 * down * down, -down)
  })

  (row, column) = nearest else panic("there's a character")
  @rows[row][column] = mark
}

// A number steps aside only for another.
fn Canvas.plot_number(edit self, place: Point, digit: u8) {
  if @cell_at(place) is some((row, column)) and @rows[row][column].is_digit() {
    @plot_beside_marks(place, digit)
  } else {
    @plot(place, digit)
  }
}

// Visits distances from -half to half, which are close enough that no character is missed.
fn sample(half: F32, column_width: F32, visit: fn(F32)) {
  count = (2.0 * half / column_width).ceil().to_int() else panic("a length is always finite")
  visit(0.0)
  for i in 1..=count {
    visit(half * F32(i) / F32(count))
    visit(-half * F32(i) / F32(count))
  }
}

fn Canvas.fill(edit self, body: Rectangle, mark: u8) {
  width = @column_width
  sample(body.half_length, width, ahead => {
    sample(
      body.half_width,
      width,
      left => @plot(offset(body.centre, body.heading, ahead, left), mark),
    )
  })
}

fn Canvas.trace(edit self, barrier: Barrier) {
  segment = barrier.segment
  width = @column_width
  sample(
    segment.half_length,
    width,
    along => @plot(segment.middle + segment.direction * along, '#'),
  )
  sample(segment.radius, width, east => {
    reach = max(segment.radius * segment.radius - east * east, 0.0).sqrt()
    sample(reach, width, north => @plot(segment.middle + point(east, north), '#'))
  })
}

pub fn draw(course: Course, route: Route, pinches: [Pinch]) -> Text {
  shown = view(course, route, pinches)
  var canvas = Canvas.new(shown)

  // The truck goes on top, so what's left of the trailers' mark is where they cut in.
  for i, body in reverse course.vehicle.bodies {
    for pose in route.poses {
      canvas.fill(outline(body, pose[i]), if i == 0 { '.' } else { ':' })
    }
  }

  course.index.each_near(shown, barrier => canvas.trace(barrier))
  canvas.plot(point(0.0, 0.0), 'S')
  canvas.plot(course.farm.collection_point, 'C')
  for pinch in pinches { canvas.plot(pinch.worst.at, '!') }
  for i, pinch in pinches.first_items(9) { canvas.plot_number(pinch.worst.at, u8(Int('1') + i)) }

  var stop_key = ""
  if marked_stop(course, route) is some(stop) {
    canvas.plot_beside_marks(hose_outlet(course.vehicle, stop), 'H')
    stop_key = "H the hose's outlet at the stop\n"
  }

  picture = canvas.rows.map(row => row.trim_end().utf8_lossy()).join("\n").trim_chars("\n")
  """
    {picture}

    S start   C collection point   # obstacle   . truck   : trailer only
    {stop_key}Numbers mark places to widen. North is up, and a column is {canvas.column_width.to_fixed(1)} m.

    """
}
