import random
import ./samples { field }
import ./widening { pinches }

test "a left turn is drawn with north up, and the trailer inside the truck" {
  course = field(:semi, "collect: 1,14\npost: -3,3.3 radius 0.1\nfence: -18,-3 60,-3")
  route = Route.drive(course, List.filled_by(7, _ => 250))
  lines = draw(course, route, pinches(course, route, 0.25)).lines().map(line => line.trim())
  expect lines[1] == ".C........"
  expect lines[15] == ":::1:::::..............."
  expect lines[19] == ":::::::::::::::::::::................S......"
  expect lines[23] == "#".repeat(75)
}

test "a long path still fits a terminal" {
  course = field(:rigid, "collect: 49,{each(0, 49, -1900)}")
  lines = draw(course, Route.drive(course, List.filled_by(20, _ => 0)), []).lines()
  expect lines.size <= max_rows + 3 and lines.all(line => line.size <= max_columns)
  expect lines[..lines.size - 2].any(line => line.has('C'))
}

test "with an exit, H marks the outlet at the stop" {
  // The view is 26 m wide, from 11 m west of the start, so a metre is 3 columns.
  course = field(:rigid, "collect: 8.08,0\n{samples.exit_from(3.98)}")
  route = Route.drive(course, [0, 0, 0, 0, 0])
  line =
    draw(course, route, []).lines().first_where(each => each.has('S')) else panic("there's a start")
  expect line.find('H') == 48 and line.find('C') == 57
  expect not draw(course.without_exits(), route, []).has('H')
  expect not draw(course, Route.drive(course, [0]), []).has('H')
}

test "H doesn't hide a mark that's in the same place" {
  course = field(:rigid, "collect: 2,0\n{samples.exit_from(-9.0)}")
  expect draw(course, Route.drive(course, []), []).contains("HS")
}

test "each of up to nine places has its number in the sketch" (seed: u32) {
  set_time_limit(120s)
  var rng = random.new(seed)
  (course, route) = samples.any_avenue(edit rng)
  found = pinches(course, route, F32(rng.between(1, 10)))
  picture = draw(course, route, found)
  for i in 0..found.size { expect picture.cut_text("S start").0.count("{i + 1}") == 1 }
}
