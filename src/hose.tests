import random
import ./farm { Farm }
import ./geometry { point }
import ./textbook

fn drawn(collect: Str, drawing: Str) -> Farm {
  farm.parse(
    "start: 0,0 bearing 90\ncollect: {collect}\n{drawing}\nedge: -9,-1 9,-1 9,1 -9,1 -9,-1"
  )
}

fn name_of_blocker(site: Farm, x: F32, y: F32) -> Text {
  if blocker(buildings_in(site.shapes), point(x, y), site.collection_point) is some(building) {
    site.names[building]
  } else {
    "none"
  }
}

const dairy = "building dairy: 2,2 8,2 8,6 2,6"

fn by_the_dairy(collect: Str, x: F32, y: F32) -> Text {
  name_of_blocker(drawn(collect, dairy), x, y)
}

test by_the_dairy {
  "5,2", 5.0, 0.0     => "none"
  "5,6", 5.0, 0.0     => "dairy"
  "5,2.25", 5.0, 0.0  => "none"
  "5,2.25", 1.6, 0.25 => "none"   // 0.49 m of it is inside.
  "5,2.25", 1.4, 0.25 => "dairy"  // 0.51 m is.
  "5,2", 0.0, 2.0     => "dairy"  // along a wall
  "5,2", 0.0, 1.99    => "none"
  "2.4,2", 0.0, 2.0   => "none"   // along a wall for just 0.4 m
  "4,0", 0.0, 4.0     => "dairy"  // It grazes a corner.
  "4,0", 0.0, 3.99    => "none"
  "11,8", -1.0, 0.0   => "dairy"  // in at one corner, and out at another
  "5,2", 5.0, 4.0     => "dairy"  // wholly inside
  "5,2", 5.0, 2.5     => "none"   // wholly exempt
  "5,2", 5.0, 2.0     => "none"
  "5,1", 5.0, 0.0     => "none"  // The dairy is beyond the collection point,
  "5,0", 5.0, 1.0     => "none"  // or behind the outlet.
}

test "a hose may cross fences, posts and edges, even with a building's name" {
  site = drawn("0,9", "{dairy}\nfence dairy: -1,3 1,3 0,4 -1,3\npost dairy: 0,6 radius 1")
  expect name_of_blocker(site, 0.0, each(0.0, 3.5)) == "none"
}

test "of several buildings, the first-named is given, whichever is nearer or drawn first" {
  (a, b) = ("building a: -1,2 1,2 0,3", "building b: -1,5 1,5 0,6")
  expect name_of_blocker(drawn("0,9", "{a}\n{b}"), 0.0, 0.0) == "a"
  expect name_of_blocker(drawn("0,9", "{b}\n{a}"), 0.0, 0.0) == "b"
  expect name_of_blocker(drawn("0,9", "post b: 7,7 radius 0\n{a}\n{b}"), 0.0, 0.0) == "b"
}

test "a hose may go into a courtyard, and a repeated corner changes nothing" {
  site = drawn("5,5", "building dairy: 2,2 4,2 4,2 4,5 6,5 6,2 8,2 8,7 2,7 2,2")
  expect name_of_blocker(site, 4.0, 0.0) == "none" and name_of_blocker(site, 3.0, 0.0) == "dairy"
}

// Everything is on a grid, so that many hoses graze a corner or run along a wall. The grid is
// turned any way, and may be nearly 2 km from the start.
test "a hose is blocked just when the textbook has it meet the building" (seed: u32) {
  var rng = random.new(seed)
  angle = F64(rng.below(2)) * rng.float() * 6.3
  (origin, turn) = (F64(rng.below(3)) * 700.1, Vec2 { x: angle.cos(), y: angle.sin() })
  corners = [(-2, -1), (2, -1), (2, 1), (-2, 1)].map(((x, y)) => on_grid(origin, turn, x, y))
  building = "building: {corners.map(corner => "{corner.x},{corner.y}").join(" ")}"
  target = on_grid(origin, turn, rng.between(-4, 4), rng.between(1, 3))
  site = drawn("{target.x},{target.y}", building)
  buildings = buildings_in(site.shapes)
  var hint: Hint? = none
  for x in -4..=4 {
    for y in -3..=3 {
      outlet = on_grid(origin, turn, x, y)
      meets = (outlet - target).normalize() is some(away)
        and textbook.distance(corners, outlet, target + away * 0.5) < 1e-6
      expect (blocker(buildings, outlet.to_f32(), site.collection_point) is not none) == meets
      expect is_blocked(buildings, outlet.to_f32(), site.collection_point, edit hint) == meets
    }
  }
}

fn on_grid(origin: F64, turn: Place, x: Int, y: Int) -> Place {
  Vec2 { x: F64(x), y: F64(y) }.rotate(turn) + Vec2 { x: origin, y: origin }
}
