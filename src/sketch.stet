// Draws the farm and the swept path in characters, for a terminal.
import ./course { Course }
import ./farm { Barrier }
import ./geometry { Point, Rectangle, offset, point }
import ./motion { hose_outlet, outline }
import ./nearby { Bounds }
import ./route { Route }
import ./widening { Pinch }

const max_columns = 78
const max_rows = 40

// Metres of the farm to show around the path.
pub const surround = 5.0

// A character is about twice as tall as it's wide.
type Canvas { view: Bounds, column_width: F32, rows: List<List<u8>> }

// The part of the farm that's worth drawing: the swept path and the collection point.
pub fn view(course: Course, route: Route) -> Bounds {
  var bounds = Bounds { low: course.farm.collection_point, high: course.farm.collection_point }
  for pose in route.poses {
    for i, body in course.vehicle.bodies {
      bounds = bounds.joined(Bounds.of_rectangle(outline(body, pose[i])))
    }
  }

  bounds.grown(surround)
}

fn Canvas.new(view: Bounds) -> Canvas {
  size = view.high - view.low
  column_width = max(size.x / max_columns, size.y / (2.0 * max_rows))
  columns = (size.x / column_width).ceil().to_int_clamped(1, max_columns)
  rows = (size.y / (2.0 * column_width)).ceil().to_int_clamped(1, max_rows)
  Canvas { view, column_width, rows: List.filled(rows, List.filled(columns, u8(' '))) }
}

// Returns a place's row and column, or none if it's out of view.
fn Canvas.cell_at(self, place: Point) -> (Size, Size)? {
  row = try ((@view.high.y - place.y) / (2.0 * @column_width)).floor().to_int(0, @rows.size - 1)
  (row, try ((place.x - @view.low.x) / @column_width).floor().to_int(0, @rows[row].size - 1))
}

fn Canvas.plot(edit self, place: Point, mark: u8) {
  if @cell_at(place) is some((row, column)) { @rows[row][column] = mark }
}

// On a long lane, one character may cover several marks. This one steps aside if it can.
fn Canvas.plot_beside_marks(edit self, place: Point, mark: u8) {
  for step in [
    point(0.0, 0.0),
    point(-1.0, 0.0),
    point(1.0, 0.0),
    point(0.0, -2.0),
    point(0.0, 2.0),
  ] {
    (row, column) = @cell_at(place + step * @column_width) else continue
    if @rows[row][column] is ' ' | '.' | ':' | '#' {
      @rows[row][column] = mark
      return
    }
  }

  @plot(place, mark)
}

// Visits distances from -half to half, which are close enough that no character is missed.
fn sample(half: F32, column_width: F32, visit: fn(F32)) {
  count = (2.0 * half / column_width).ceil().to_int() else panic("a length is always finite")
  visit(0.0)
  for i in 1..=count {
    visit(half * F32(i) / F32(count))
    visit(-half * F32(i) / F32(count))
  }
}

fn Canvas.fill(edit self, body: Rectangle, mark: u8) {
  width = @column_width
  sample(body.half_length, width, ahead => {
    sample(
      body.half_width,
      width,
      left => @plot(offset(body.centre, body.heading, ahead, left), mark),
    )
  })
}

fn Canvas.trace(edit self, barrier: Barrier) {
  segment = barrier.segment
  width = @column_width
  sample(
    segment.half_length,
    width,
    along => @plot(segment.middle + segment.direction * along, '#'),
  )
  sample(segment.radius, width, east => {
    reach = max(segment.radius * segment.radius - east * east, 0.0).sqrt()
    sample(reach, width, north => @plot(segment.middle + point(east, north), '#'))
  })
}

pub fn draw(course: Course, route: Route, pinches: [Pinch]) -> Text {
  shown = view(course, route)
  var canvas = Canvas.new(shown)

  // The truck goes on top, so what's left of the trailers' mark is where they cut in.
  for i, body in reverse course.vehicle.bodies {
    for pose in route.poses {
      canvas.fill(outline(body, pose[i]), if i == 0 { '.' } else { ':' })
    }
  }

  course.index.each_near(shown, barrier => canvas.trace(barrier))
  canvas.plot(point(0.0, 0.0), 'S')
  canvas.plot(course.farm.collection_point, 'C')
  for i, pinch in reverse pinches {
    canvas.plot(pinch.worst.at, if i < 9 { u8(Int('1') + i) } else { '!' })
  }

  var stop_key = ""
  if not course.farm.exits.is_empty() and route.stop is not none {
    canvas.plot_beside_marks(hose_outlet(course.vehicle, route.at_stop()), 'H')
    stop_key = "H the hose's outlet at the stop\n"
  }

  picture = canvas.rows.map(row => row.trim_end().utf8_lossy()).join("\n").trim_chars("\n")
  """
    {picture}

    S start   C collection point   # obstacle   . truck   : trailer only
    {stop_key}Numbers mark places to widen. North is up, and a column is {canvas.column_width.to_fixed(1)} m.

    """
}
