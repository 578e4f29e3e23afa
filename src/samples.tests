// Vehicles and farms that several modules' tests use.
import math { pi }
import random
import ./course { Course, Leg }
import ./farm { Farm }
import ./motion { FinePose, to_fine }
import ./route { Route }
import ./textbook { Place }
import ./vehicle { Vehicle }

pub const semi_text: Str = embed "../examples/semi.vehicle"
pub const drawbar_text: Str = embed "../examples/drawbar.vehicle"
pub const rigid_text = """
  truck: wheelbase 4 front 1 rear 1 width 2.5 lock 40
  hose: length 3 back 0 left 0
  """

pub type Kind = rigid | semi | drawbar

pub fn tanker(kind: Kind) -> Vehicle {
  vehicle.parse(match kind {
    :rigid => rigid_text
    :semi => semi_text
    :drawbar => drawbar_text
  })
}

// A semi-trailer that jackknifes at this many degrees.
pub fn stiff_semi(fold: Int) -> Vehicle {
  vehicle.parse(semi_text.replace("fold 80", "fold {fold}"))
}

// In every test, as in the program, a clearance of 1 m is ample.
pub fn course_on(take vehicle: Vehicle, take site: Farm) -> Course {
  Course.new(vehicle, site, 1.0)
}

pub fn course_of(take vehicle: Vehicle, text: Str) -> Course {
  course_on(vehicle, farm.parse(text))
}

pub fn with_vehicle(course: Course, take vehicle: Vehicle) -> Course {
  course_on(vehicle, course.farm)
}

// The tanker starts at the origin, facing east, in the middle of a field that's 100 m square.
pub fn field(kind: Kind, drawing: Str) -> Course {
  text = "start: 0,0 bearing 90\n{drawing}\nedge hedge: -50,-50 50,-50 50,50 -50,50 -50,-50"
  course_of(tanker(kind), text)
}

// The same in a field that's 198 m square, which holds any vehicle that's allowed.
pub fn big_field(take vehicle: Vehicle, drawing: Str) -> Course {
  course_of(vehicle, "start: 0,0 bearing 90\nedge: -99,-99 99,-99 99,99 -99,99 -99,-99\n{drawing}")
}

// A lane that's 3.4 m wide runs east, past whatever the drawing adds, until the hose reaches 8 m
// on.
pub fn lane_text(drawing: Str) -> Text {
  """
    start: 0,0 bearing 90
    collect: 11,0
    {drawing}
    edge north verge: -21,1.7 14,1.7
    edge south verge: 14,1.7 14,-1.7 -21,-1.7 -21,1.7
    """
}

pub fn lane(drawing: Str) -> Course { course_of(tanker(:rigid), lane_text(drawing)) }

// A road that's 6 m wide runs east, just south of whatever the drawing adds.
pub fn roadside_text(start: Str, collect: Str, drawing: Str) -> Text {
  """
    start: {start} bearing 90
    collect: {collect}
    edge road: -50,0 -50,-6 40,-6 40,0 -50,0
    {drawing}
    """
}

// The rigid tanker's hose is long enough from the start, but the shed blocks it for the first 1.02
// m.
pub const behind_a_shed = "collect: 1.02,2.7\nbuilding shed: -3,1.8 1.02,1.8 1.02,2 -3,2"

// Where a leg ends. Some tests drive on from there even if it has finished or jackknifed.
pub fn end_of(leg: Leg) -> FinePose {
  match leg.ending {
    :drives_on(pose) => pose
    :finished(pose) | :jackknifed(pose) => to_fine(pose)
  }
}

// An exit across the whole field, between two eastings.
pub fn exit_from(west: F64, east: F64 = 60.0, name: Str = "east road") -> Text {
  "exit {name}: {west},-60 {east},-60 {east},60 {west},60"
}

// At 45 degrees, a truck with this wheelbase turns right round in three legs.
pub const hairpin_radius = 6.0 / pi

// A truck goes east, stops, turns round and comes back. Its two ways leave a strip between them,
// whose middle is the line y = 0 from x = -10 to 10. The way in is to the south. With a `splay`, it
// turns that much less sharply, and the strip widens to the north-west.
pub fn divided_lane(strip: F64, drawing: Str, splay: Int = 0) -> (Course, Route) {
  truck = vehicle.parse("""
    truck: wheelbase {hairpin_radius} front 0 rear 0 width {2.0 * hairpin_radius - strip} lock 45
    hose: length 3 back 0 left 0
    """)
  text = """
    start: -10,{-hairpin_radius} bearing 90
    collect: 14.98,{-hairpin_radius}
    {drawing}
    edge hedge: -50,-50 50,-50 50,50 -50,50 -50,-50
    {exit_from(-60.0, -10.0)}
    """
  course = course_of(truck, text)
  (
    course,
    Route.drive(course, List.filled_by(26, leg => if 11 <= leg < 14 { 450 - splay } else { 0 })),
  )
}

// A straight drive of up to 1.9 km, past up to nine posts and fences of any size, near or far.
pub fn any_avenue(edit rng: random.Rng) -> (Course, Route) {
  (bearing, legs) = ([0, 90, 180, 270, rng.below(360)][rng.below(5)], [10, 40, 950][rng.below(3)])
  heading = textbook.unit(F64(90 - bearing).to_radians())
  var drawing =
    "start: 0,0 bearing {bearing}\ncollect: {beside(heading, F64(2 * legs) + 4.0, 0.0)}\nedge:"
  for (ahead, left) in [
    (-30.0, -30.0),
    (1950.0, -30.0),
    (1950.0, 30.0),
    (-30.0, 30.0),
    (-30.0, -30.0),
  ] {
    drawing += " {beside(heading, ahead, left)}"
  }

  for _ in 0..rng.between(1, 9) {
    (ahead, side) = (F64(2 * legs - rng.below(12)), if rng.chance(0.5) { 1.0 } else { -1.0 })
    (near, size) = (1.3 + 9.0 * rng.float().powi(3), 20.0 * rng.float().powi(6))
    far = beside(heading, ahead, side * (near + size))
    drawing += if rng.chance(0.5) {
      "\npost: {far} radius {size}"
    } else {
      "\nfence: {beside(heading, ahead, side * near)} {far}"
    }
  }

  course = course_of(tanker(:rigid), drawing)
  (course, Route.drive(course, List.filled_by(legs, _ => 0)))
}

fn beside(heading: Place, ahead: F64, left: F64) -> Text {
  place = Place { x: ahead, y: left }.rotate(heading)
  "{place.x},{place.y}"
}

// Two posts that stand this far apart across the lane, 10 cm north of its middle.
pub fn gate(width: F64) -> Text {
  "post north post: 4,{0.1 + width / 2.0} radius 0\npost south post: 4,{0.1 - width / 2.0} radius 0"
}

// Any vehicle that's allowed, with each dimension often at an end of its range.
pub fn any_tanker(edit rng: random.Rng) -> Vehicle {
  count = rng.between(1, 3)
  (carrier, lock) = (rng.below(count), any_size(edit rng, 1, 60))
  var text = ""
  for i in 0..count {
    (wheelbase, width) = (any_size(edit rng, 1, 20), any_size(edit rng, 1, 5))
    (front, rear) = (any_size(edit rng, 0, 4), any_size(edit rng, 0, 6))
    (hitch, fold) = (any_size(edit rng, -10, 10), any_size(edit rng, 1, 90))
    text += if i == 0 { "truck: lock {lock}" } else { "trailer: hitch {hitch} fold {fold}" }
    text += " wheelbase {wheelbase} front {front} rear {rear} width {width}\n"
    if i == carrier {
      text += "hose: length {any_size(edit rng, 1, 6)} back 0.5 left 0.5\n"
    }
  }

  vehicle.parse(text)
}

fn any_size(edit rng: random.Rng, low: Int, high: Int) -> F64 {
  F64((rng.between(12 * low - 2 * high, 12 * high - 2 * low)).clamp(10 * low, 10 * high)) / 10.0
}

// Rough verges for `big_field`, which close in on the tanker from 1 m ahead of it, and may pinch
// it.
pub fn any_lane(vehicle: Vehicle, edit rng: random.Rng) -> Text {
  var drawing = ""
  for side in [1.0, -1.0] {
    aside = F64(vehicle.bodies[0].half_width) + F64(rng.between(-1, 12)) / 10.0
    points = List.filled_by(7, i => "{i + 1},{side * (aside + F64(rng.below(4)) / 30.0)}")
    drawing += "fence verge {side}: {points.join(" ")}\n"
    drawing += "post: {rng.between(1, 6)},{side * aside} radius 0.{rng.below(2)}\n"
  }

  "{drawing}collect: {if rng.chance(0.2) { rng.between(0, 9) } else { 90 }},0"
}
