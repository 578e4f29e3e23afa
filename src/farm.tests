import random
import ./geometry { point }

const hillside: Str = embed "../examples/hillside.farm"

const markers = "start: 0,0 bearing 90\ncollect: 5,0\n"
const square = "edge: -9,-9 9,-9 9,9 -9,9 -9,-9\n"

test "a drawing with every kind of shape is read" {
  farm = parse(hillside)
  expect farm.names.size == 12 and farm.barriers.size == 36
  expect farm.collection_point == point(65.0, 55.0)
  expect farm.start_heading.x == 1.0 and farm.start_heading.y.is_near(0.0, 1e-9)
  expect farm.is_on_track(point(0.0, 0.0))
  expect not farm.is_on_track(point(0.0, 4.0))    // in a paddock
  expect not farm.is_on_track(point(53.0, 52.0))  // in the silo
}

test "map grid coordinates lose no precision" {
  farm = parse("""
    start: 1800000,5800000 bearing 0
    collect: 1800000.125,5800010.25
    edge: 1799990,5799990 1800010,5799990 1800000,5800020 1799990,5799990
    """)
  expect farm.collection_point == point(0.125, 10.25)
  expect farm.describe(point(-1.0, 2.26)) == "1799999.0,5800002.3"
}

test "shapes with one name are one obstacle, and one with no name is known by its line" {
  farm = parse(markers + square + "post gate: 1,1 radius 0\nfence gate: 1,1 2,2")
  expect farm.names == ["edge on line 3", "gate"]
  expect farm.barriers.map(barrier => barrier.obstacle) == [0, 0, 0, 0, 1, 1]
  expect farm.describe(point(-0.01, 0.0)) == "0.0,0.0"
}

test "an exit is named like other shapes, but is no obstacle, even if one has its name" {
  shapes = "post a: 1,1 radius 0\npost b: 2,2 radius 0\n"
  farm = parse("{markers}exit b: 0,-9 9,-9 9,9 0,9\n{square}{shapes}exit: 0,0 1,0 1,1")
  expect farm.exits.map(exit => exit.name) == ["b", "exit on line 7"]
  expect farm.names == ["edge on line 4", "a", "b"] and farm.shapes.size == 3
  expect farm.barriers.size == 6 and farm.is_on_track(point(5.0, 0.0))
}

test "a described place is read back from the drawing as just the same point" (seed: u32) {
  var rng = random.new(seed)
  (x, y) = (F64(rng.between(-999, 999)) / 100.0, 5_800_000.0 * rng.float())
  edge = "edge: {x},{y} {x},{y + 1.0} {x},{y}"
  drawing = "start: {x},{y} bearing 0\ncollect: {x},{y}\n{edge}\n"
  (farm, place) = (parse(drawing), point(F32(rng.float() - 0.5), F32(1900.0 * rng.float())))
  decimals = each(1, 2)
  expect parse("{drawing}post: {farm.describe(place, decimals)} radius 0").shapes[1].points
    == [farm.as_described(place, decimals)]
}

// Says whether the first of these shapes is a post that has its name to itself.
fn is_lone(shapes: Str) -> Bool { parse("{markers}{square}{shapes}").lone_post(1) is not none }

test is_lone {
  "post a: 1,1 radius 0\npost b: 1,1 radius 0" => true
  "post: 1,1 radius 0\npost: 2,2 radius 0"     => true
  "post a: 1,1 radius 0\nexit a: 0,0 1,0 1,1"  => true
  "post a: 1,1 radius 0\npost a: 1,1 radius 0" => false
  "post a: 1,1 radius 0\nfence a: 1,1 2,2"     => false
  "fence a: 1,1 2,2\npost a: 1,1 radius 0"     => false
  "fence a: 1,1 1,1"                           => false
}

test "a second loop of edges makes an island" {
  farm = parse(markers + square + "edge: 2,2 6,2 6,6\nedge: 2,2 2,6 6,6")
  expect farm.is_on_track(point(1.0, 4.0)) and not farm.is_on_track(point(4.0, 4.0))
}

fn complaint(text: Str) -> Text {
  _ = parse(text) catch mistake { return "{mistake.line_number else 0}: {mistake.message}" }
  "none"
}

test complaint {
  markers + square                              => "none"
  square                                        => "0: there's no start line"
  "start: 0,0 bearing 0"                        => "0: there's no collect line"
  "start: bearing 0"                            => "1: start takes one point"
  "start: 0,0 bearing -1"                       => "1: bearing must be from 0 to 360"
  markers                                       => "0: there's no edge line"
  markers + markers                             => "3: there's already a start line"
  markers + "edge: 0,0 1,1\nedge: 1,1 -0,0.5"   => "3: the track is open: no other edge ends at 0,0"
  markers + "edge: 0,0"                         => "3: edge needs at least 2 points"
  markers + "building: 0,0 1,1"                 => "3: building needs at least 3 points"
  markers + "post: radius 1"                    => "3: post takes one point"
  markers + "fence: 0,0 1,1 radius 1"           => "3: fence doesn't take radius"
  markers + "fence: 0,0 2000.1,0"               => "3: a point is over 2000 m from the start"
  markers + "fence: 0,0 1e308,1e308"            => "3: a point is over 2000 m from the start"
  "start: -1e308,0 bearing 0\ncollect: 1e308,0" => "2: a point is over 2000 m from the start"
  markers + "hedge: 0,0 1,1"                    => "3: expected start, collect, edge, fence, building, post or exit"
  markers + "exit highway: 0,0 1,1"             => "3: exit highway needs at least 3 points"
  markers + "exit:"                             => "3: exit needs at least 3 points"
  markers + "exit: 0,0 1,1 1,0 radius 1"        => "3: exit doesn't take radius"
  markers + "exit: 0,0 1,1 2000.1,0"            => "3: a point is over 2000 m from the start"
}

fn collecting_at(place: Str, drawing: Str) -> Text {
  complaint("start: 0,0 bearing 90\ncollect: {place}\n{square}{drawing}")
}

fn buried(name: Str) -> Text {
  "2: the collection point is over 0.25 m inside {name}: draw the point at the hatch"
}

test "a collection point may be up to 0.25 m inside a building" {
  dairy = "building dairy: 2,2 8,2 8,8 2,8"
  expect collecting_at(each("5,1", "5,2", "5,2.25", "2.25,5", "8,8"), dairy) == "none"
  expect collecting_at(each("5,2.251", "5,5", "7.7,7.7"), dairy) == buried("dairy")
  expect collecting_at("5,5", "fence pen: 2,2 8,2 8,8 2,8 2,2\npost vat: 5,5 radius 1") == "none"
}

test "a hatch is measured to the walls themselves, and not to their lines" {
  dairy = "building dairy: 2,2 8,2 8,5 5,5 5,8 2,8 2,2"
  expect collecting_at(each("4.85,4.85", "7,7"), dairy) == "none"
  expect collecting_at(each("4.8,4.8", "3.5,5"), dairy) == buried("dairy")
}

test "of the buildings that bury a collection point, the first-named is given" {
  drawing = "fence b: 0,1 1,1\nbuilding a: 2,2 8,2 8,8 2,8\nbuilding b: 4,4 8,4 8,8 4,8"
  expect collecting_at("5,5", drawing) == buried("b")
  expect collecting_at("5,4", drawing) == buried("a")
}

type Centimetres = Int where 1000 <= it <= 190_000

test "rounding never refuses a hatch that's drawn just 0.25 m inside" (north: Centimetres) {
  y = F64(north) / 100.0
  dairy = "building dairy: 0.1,{y} 9,{y} 9,{y + 9.0} 0.1,{y + 9.0}"
  expect collecting_at("4.3,{y + 0.25}", dairy) == "none"
  expect collecting_at("4.3,{y + 0.251}", dairy) == buried("dairy")
}
