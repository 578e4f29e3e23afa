// Draws the farm and the swept path to scale, as an SVG picture.
import markup
import ./course { Course }
import ./exits { Exit }
import ./farm { Farm, Shape }
import ./geometry { Point, point }
import ./motion { Pose, hose_outlet, outline }
import ./nearby { Bounds }
import ./places { Pinch }
import ./route { Route }
import ./sketch

// Sizes are in pixels.
const page_width = 1000.0
const min_map_height = 48.0  // It holds a number, and the scale bar.
const max_map_height = 1000.0
const line_height = 22.0
const badge_radius = 9.0
const digit_width = 8.0

// How many places a number may try before it's left to overlap another.
const max_label_steps = 4

// The swept area is drawn as the bodies' outlines at every few steps.
const sweep_steps = 2

// The whole tanker is outlined every 25 m.
const outline_steps = 500

const truck_colour = "#5b9bd5"
const trailer_colour = "#f2c14e"
const way_out_colour = "#d9569f"
const exit_colour = "#0b7a4b"
const hose_colour = "#6a3d9a"
const struck_colour = "#d62828"
const close_colour = "#e07000"

// Turns metres into pixels, whose y runs down the page.
type Page { top_left: Point, scale: F32, map_height: F32 }

fn Page.new(view: Bounds) -> Page {
  size = view.high - view.low
  scale = min(page_width / size.x, max_map_height / size.y)
  left = (view.low.x + view.high.x - page_width / scale) / 2.0
  height = (size.y * scale).ceil()
  padding = max(min_map_height - height, 0.0)
  Page {
    top_left: point(left, view.high.y + padding / 2.0 / scale),
    scale,
    map_height: height + padding,
  }
}

fn Page.x(self, place: Point) -> Text { ((place.x - @top_left.x) * @scale).to_fixed(2) }
fn Page.y(self, place: Point) -> Text { ((@top_left.y - place.y) * @scale).to_fixed(2) }

// Returns path data for a line through these points.
fn Page.line(self, points: [Point]) -> Text {
  "M" + points.map(place => "{@x(place)},{@y(place)}").join(" ")
}

fn Page.dot(self, centre: Point, radius: F32, colour: Str) -> Html {
  "<circle cx='{@x(centre)}' cy='{@y(centre)}' r='{radius.to_fixed(2)}' fill='{colour}'/>\n"
}

fn Page.badge(self, centre: Point, label: Str, colour: Str) -> Html {
  "{@dot(centre, badge_radius, colour)}<text x='{@x(centre)}' y='{@y(centre)}' dy='4' font-size='12' text-anchor='middle' fill='white'>{label}</text>\n"
}

// Each edge is closed through the start. Since the edges form loops, those extra lines cancel out.
fn Page.track(self, farm: Farm) -> Html {
  edges = farm.shapes.filter(shape => shape.kind is :edge)
  path = edges.map(edge => @line(edge.points + [point(0.0, 0.0)]) + "Z").join("")
  "<path d='{path}' fill='#f4f1ea' fill-rule='evenodd'/>\n"
}

fn Page.obstacle(self, shape: Shape, name: Str) -> Html {
  line = @line(shape.points)
  drawn: Html = match shape.kind {
    :edge => "<path d='{line}' fill='none' stroke='#55693f' stroke-width='1.5'/>"
    :fence => "<path d='{line}' fill='none' stroke='#6b4423' stroke-width='2'/>"
    :building => "<path d='{line}' fill='#a9a9a9' stroke='#444444' stroke-width='1.5'/>"
    :post => @dot(shape.points[0], max(shape.radius * @scale, 2.0), "#3b2412")
  }

  "<g><title>{name}</title>{drawn}</g>\n"
}

fn Page.body(self, course: Course, pose: Pose, i: Size) -> Text {
  @line(outline(course.vehicle.bodies[i], pose[i]).corners()) + "Z"
}

// Returns every `interval`th pose, counting back from the last, and the first one too.
fn sampled(all: [Pose], interval: Int) -> List<Pose> {
  var poses: List<Pose> = [all[0]]
  for back in 0..all.size - interval / 2 by interval { poses.push(all[all.size - 1 - back]) }
  poses
}

fn Page.tanker(self, course: Course, pose: Pose) -> Text {
  List.filled_by(course.vehicle.bodies.size, i => @body(course, pose, i)).join("")
}

// The truck's sweep goes on top, so what shows of the trailers' is where they cut in.
fn Page.sweep(self, course: Course, route: Route) -> List<Html> {
  var layers = List<Html>(), outlines = ""
  for i in reverse 0..course.vehicle.bodies.size {
    area = sampled(route.way_in(), sweep_steps).map(pose => @body(course, pose, i)).join("")
    layers.push("<path d='{area}' fill='{if i == 0 { truck_colour } else { trailer_colour }}'/>\n")
    outlines += sampled(route.poses, outline_steps).map(pose => @body(course, pose, i)).join("")
  }

  // The way in shows through the way out.
  if not route.way_out().is_empty() {
    area = sampled(route.way_out(), sweep_steps).map(pose => @tanker(course, pose)).join("")
    layers.push("<path d='{area}' fill='{way_out_colour}' fill-opacity='0.55'/>\n")
  }

  layers.push("<path d='{outlines}' fill='none' stroke='#16324f' stroke-width='1'/>\n")
  layers
}

fn Page.stop(self, course: Course, stop: Pose) -> Html {
  "<g><title>the tanker at the stop</title><path d='{@tanker(course, stop)}' fill='white' fill-opacity='0.6' stroke='{hose_colour}' stroke-width='2.5'/></g>\n"
}

// The point of an exit that's nearest to the route's end is always in view, and has its name.
fn shown_point(exit: Exit, route: Route) -> Point { exit.nearest_to(route.end()[0].axle) }

fn Page.exit(self, exit: Exit, route: Route) -> Html {
  label = shown_point(exit, route)
  anchor = if (label.x - @top_left.x) * @scale < page_width / 2.0 { "start" } else { "end" }
  """
    <g><title>{exit.name}</title><path d='{@line(exit.points)}' fill='{exit_colour}' fill-opacity='0.12' fill-rule='evenodd' stroke='{exit_colour}' stroke-width='2' stroke-dasharray='8 4'/></g>
    <text x='{@x(label)}' y='{@y(label)}' dy='4' font-size='14' font-weight='bold' text-anchor='{anchor}' fill='{exit_colour}' stroke='white' stroke-width='3' paint-order='stroke'>{exit.name}</text>

    """
}

fn Page.hose(self, course: Course, route: Route) -> Html {
  target = course.farm.collection_point
  reach = (course.vehicle.hose.length * @scale).to_fixed(2)
  line = if route.verdict is :falls_short {
    ""
  } else {
    @line([hose_outlet(course.vehicle, route.at_stop()), target])
  }

  """
    <circle cx='{@x(target)}' cy='{@y(target)}' r='{reach}' fill='none' stroke='{hose_colour}' stroke-dasharray='4 4'/>
    <path d='{line}' stroke='{hose_colour}' stroke-width='2'/>
    {@badge(target, "C", hose_colour)}
    """
}

// Returns the nearest point at which a number lies wholly on the map, with a pixel to spare.
fn Page.onto_map(self, spot: Point, number: Str) -> Point {
  half_width = max(badge_radius, F32(number.size) * digit_width / 2.0)
  inset = point(half_width + 1.0, badge_radius + 1.0)
  low = @top_left + point(inset.x, inset.y - @map_height) / @scale
  high = @top_left + point(page_width - inset.x, -inset.y) / @scale
  spot.max(low).min(high)
}

// A number stands off its place, away from the path and clear of the numbers before it.
fn Page.label_spot(self, place: Point, number: Str, route: Route, taken: [Point]) -> Point {
  nearest =
    route.poses.min_by(pose => (pose[0].axle - place).length()) else panic("there's a start")
  away = (place - nearest[0].axle).normalize() else point(1.0, 0.0)
  spacing = 2.2 * badge_radius / @scale
  for steps_out in 1..=max_label_steps {
    spot = @onto_map(place + away * (spacing * (F32(steps_out) + 0.3)), number)
    if taken.all(other => (other - spot).length() >= spacing) { return spot }
  }

  @onto_map(place + away * spacing, number)
}

fn Page.pinches(self, pinches: [Pinch], route: Route) -> List<Html> {
  var drawn = List<Html>(), labels = List<Point>()
  for i, pinch in pinches {
    colour = if pinch.worst.is_struck { struck_colour } else { close_colour }
    dots = pinch.spots.map(spot => @dot(spot, 2.5, colour))
    number = "{i + 1}"
    label = @label_spot(pinch.worst.at, number, route, labels)
    leader: Html = "<path d='{@line([pinch.worst.at, label])}' stroke='{colour}'/>"
    drawn.push("{dots}{leader}{@badge(label, number, colour)}")
    labels.push(label)
  }

  drawn.reversed()  // The worst go on top.
}

// Its length is a power of ten.
fn Page.scale_bar(self) -> Html {
  metres =
    F32(10.0).powi((300.0 / @scale).log10().floor().to_int() else panic("the scale is finite"))
  (end, y) = ((20.0 + metres * @scale).to_fixed(2), @map_height - 20.0)
  """
    <path d='M20,{y} {end},{y}' stroke='black' stroke-width='3'/>
    <text x='20' y='{y - 8.0}' font-size='14'>{metres} m</text>
    """
}

fn key(course: Course) -> Text {
  way_in = "Blue is swept by the truck, and yellow by a trailer only. S is the start, and C the collection point. North is up."
  way_out = "Pink is swept on the way out. Exits are dashed in green, and the tanker at the stop is outlined in purple."
  if course.needs_way_out() { "{way_in}\n{way_out}" } else { way_in }
}

// The caption goes below the map, so that the picture can be passed on without the report.
pub fn draw(course: Course, route: Route, pinches: [Pinch], caption: Str) -> Text {
  var view = sketch.view(course, route, pinches)
  for exit in course.farm.exits {
    view = view.joined(Bounds.of_point(shown_point(exit, route)).grown(sketch.surround))
  }

  page = Page.new(view)
  var map: List<Html> = [page.track(course.farm)] + page.sweep(course, route)
  for shape in course.farm.shapes {
    map.push(page.obstacle(shape, course.farm.names[shape.obstacle]))
  }

  for exit in course.farm.exits { map.push(page.exit(exit, route)) }
  if sketch.marked_stop(course, route) is some(stop) { map.push(page.stop(course, stop)) }
  map.push(page.hose(course, route))
  map.push(page.badge(point(0.0, 0.0), "S", "#16324f"))
  map.append(page.pinches(pinches, route))
  map.push(page.scale_bar())

  var words = List<Html>(), y = page.map_height + line_height / 2.0
  for line in "{caption}\n{key(course)}".lines() {
    y += if line.is_empty() { line_height / 2.0 } else { line_height }
    if not line.is_empty() {
      words.push("<text x='20' y='{y}' font-size='15'>{line}</text>\n")
    }
  }

  height = y + line_height
  picture: Html = """
    <svg xmlns='http://www.w3.org/2000/svg' viewBox='0 0 {page_width} {height}' font-family='sans-serif'>
    <rect width='{page_width}' height='{page.map_height}' fill='#cfe3b8'/>
    {map}
    <rect y='{page.map_height}' width='{page_width}' height='{height - page.map_height}' fill='white'/>
    {words}</svg>

    """
  picture.xml()
}
