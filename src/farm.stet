// A drawing of the farm: its track, what stands beside it, and where the tanker starts, stops and
// leaves.
import vectors { Vec2 }
import ./exits { Exit }
import ./geometry { Point, Segment, crossings }
import ./statements { Mistake, Statement }

// How far from the start a drawing may reach, in metres. Up to here an F32 is good to 0.1 mm.
const max_distance = 2000.0

// Lengths that were drawn the same may differ by this many metres, once they've been rounded.
pub const rounding = 0.0005

// How far inside a building's wall its hatch may be drawn, in metres.
const deepest_hatch = 0.25

// An edge bounds the track, and a building is a closed outline.
pub type Kind = edge | fence | building | post

// A position in a farm's `names`. All the shapes that have one name are one obstacle.
pub type Obstacle = u32

// A building's last point repeats its first.
pub data Shape { kind: Kind, obstacle: Obstacle, points: List<Point>, radius: F32 = 0.0 }

pub data Barrier { segment: Segment, obstacle: Obstacle }

// Points are measured from the start, so that a drawing may use map grid coordinates.
pub data Farm {
  start: Vec2<F64>,  // in the drawing's own coordinates
  start_heading: Point,
  collection_point: Point,
  names: List<Text>,
  shapes: List<Shape>,
  barriers: List<Barrier>,
  exits: List<Exit>,  // in the order that their names first appear
}

pub type Decimals = Int where 1 <= it <= 2

fn Farm.rounded(self, place: Point, decimals: Decimals) -> Vec2<F64> {
  // Adding 0 turns a -0 into 0.
  (@start + place.to_f64()).map(metres => metres.round_to(decimals) + 0.0)
}

// Returns a point in the drawing's own coordinates, as it's shown to the user.
pub fn Farm.describe(self, place: Point, decimals: Decimals = 1) -> Text {
  drawn = @rounded(place, decimals)
  "{drawn.x.to_fixed(decimals)},{drawn.y.to_fixed(decimals)}"
}

// Returns the point that's read if a place's description is typed into the drawing.
pub fn Farm.as_described(self, place: Point, decimals: Decimals) -> Point {
  (@rounded(place, decimals) - @start).to_f32()
}

pub spec fn Farm.is_lone_post(self, obstacle: Obstacle) -> Bool {
  @shapes.count(shape => shape.obstacle == obstacle) == 1 and every shape in @shapes {
    if shape.obstacle == obstacle { shape.kind is :post }
  }
}

// Returns the obstacle's shape, if it's a post that has its name to itself.
pub fn Farm.lone_post(self, obstacle: Obstacle) -> Shape? {
  claim (result is not none) == @is_lone_post(obstacle)
  claim if result is some(post) {
    post.obstacle == obstacle and any shape in @shapes { identical(shape, post) }
  }

  shape = try @shapes.first_where(shape => shape.obstacle == obstacle)
  if shape.kind is :post and @shapes.count(other => other.obstacle == obstacle) == 1 {
    shape
  } else {
    none
  }
}

pub fn Shape.is_building_around(self, place: Point) -> Bool {
  @kind is :building and crossings(@points, place) % 2 == 1
}

// Says whether a place is between the track's edges, and in no building.
pub fn Farm.is_on_track(self, place: Point) -> Bool {
  edge_crossings =
    @shapes.sum(shape => if shape.kind is :edge { crossings(shape.points, place) } else { 0 })
  edge_crossings % 2 == 1 and not @shapes.any(shape => shape.is_building_around(place))
}

fn Shape.segments(self) -> List<Segment> {
  if @kind is :post { return [Segment.post(@points[0], @radius)] }
  List.filled_by(@points.size - 1, i => Segment.between(@points[i], @points[i + 1]))
}

fn measured_from(start: Vec2<F64>, statement: Statement) -> List<Point> {
  statement.points.map(drawn => {
    if (drawn - start).length() > max_distance {
      fail statement.mistake("a point is over {max_distance} m from the start")
    }

    (drawn - start).to_f32()
  })
}

fn name_of(statement: Statement) -> Text {
  if statement.name.is_empty() {
    "{statement.kind} on line {statement.line_number}"
  } else {
    statement.name
  }
}

fn parse_exit(statement: Statement, start: Vec2<F64>) -> Exit {
  statement.allow_only([])
  if statement.points.size < 3 {
    named = if statement.name.is_empty() { "exit" } else { "exit {statement.name}" }
    fail statement.mistake("{named} needs at least 3 points")
  }

  Exit.new(name_of(statement), measured_from(start, statement))
}

fn parse_shape(statement: Statement, kind: Kind, start: Vec2<F64>, obstacle: Obstacle) -> Shape {
  var points = measured_from(start, statement)
  if kind is :post {
    statement.allow_only(["radius"])
    if points.size != 1 { fail statement.mistake("post takes one point") }
    return Shape { kind, obstacle, points, radius: F32(statement.number("radius", 0.0, 100.0)) }
  }

  statement.allow_only([])
  fewest = if kind is :building { 3 } else { 2 }
  if points.size < fewest {
    fail statement.mistake("{kind.name} needs at least {fewest} points")
  }

  if kind is :building { points.push(points[0]) }
  Shape { kind, obstacle, points }
}

// The edges must join up into closed loops, or a path could leave the track through a gap. They may
// come in any order and run either way, so it's enough that their ends pair up.
fn check_edges_close(all: [Statement]) {
  var loose_ends = Map<Text, Int>()
  for statement in all {
    if statement.kind != "edge" { continue }
    for end in [statement.points[0], statement.points[statement.points.size - 1]] {
      place = "{end.x + 0.0},{end.y + 0.0}"
      if loose_ends.swap_remove(place) is none { loose_ends[place] = statement.line_number }
    }
  }

  for place, line_number in loose_ends {
    fail Mistake { line_number, message: "the track is open: no other edge ends at {place}" }
  }
}

// Returns the first-named building that a place is too far inside to be its hatch.
fn buried_in(shapes: [Shape], place: Point) -> Obstacle? {
  shapes
    .filter_map(shape => {
      is_buried = shape.is_building_around(place)
        and shape.segments()
          .all(wall => (wall.nearest_to(place) - place).length() > deepest_hatch + rounding)
      if is_buried { shape.obstacle } else { none }
    })
    .min()
}

// Returns the one statement of a kind that marks a single point.
fn marker(all: [Statement], kind: Str, labels: [Str]) -> Statement {
  found = all.filter(statement => statement.kind == kind)
  if found.get(1) is some(second) { fail second.mistake("there's already a {kind} line") }
  only = found.first() else fail Mistake { message: "there's no {kind} line" }
  if only.points.size != 1 { fail only.mistake("{kind} takes one point") }
  only.allow_only(labels)
  only
}

pub fn parse(text: Str) -> Farm {
  all = statements.parse(text)
  start_line = marker(all, "start", ["bearing"])
  start = start_line.points[0]
  bearing = start_line.number("bearing", 0.0, 360.0).to_radians()
  collect_line = marker(all, "collect", [])
  collection_point = measured_from(start, collect_line)[0]

  var obstacles = Map<Text, Obstacle>(), shapes = List<Shape>()
  var exits_by_name = Map<Text, List<Exit>>()
  for statement in all {
    if statement.kind is "start" | "collect" { continue }
    name = name_of(statement)
    if statement.kind == "exit" {
      exits_by_name.get_or_insert(name, []).push(parse_exit(statement, start))
      continue
    }

    kind = Kind.from_name(statement.kind)
      else fail statement.mistake("expected start, collect, edge, fence, building, post or exit")
    obstacle = obstacles.get_or_insert(name, u32(obstacles.size))
    shapes.push(parse_shape(statement, kind, start, obstacle))
  }

  if not shapes.any(shape => shape.kind is :edge) {
    fail Mistake { message: "there's no edge line" }
  }

  check_edges_close(all)
  names = obstacles.keys()
  if buried_in(shapes, collection_point) is some(building) {
    fail collect_line.mistake(
      "the collection point is over {deepest_hatch} m inside {names[building]}: draw the point at the hatch"
    )
  }

  Farm {
    start,
    start_heading: Vec2 { x: F32(bearing.sin()), y: F32(bearing.cos()) },
    collection_point,
    names,
    barriers: shapes.flat_map(shape => {
      shape.segments().map(segment => Barrier { segment, obstacle: shape.obstacle })
    }),
    shapes,
    exits: exits_by_name.values().flatten(),
  }
}
