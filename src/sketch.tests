import ./samples { field }
import ./widening { pinches }

test "a left turn is drawn with north up, and the trailer inside the truck" {
  course = field(:semi, "collect: 1,14\npost: -3,3.3 radius 0.1\nfence: -18,-3 60,-3")
  route = Route.drive(course, List.filled_by(7, _ => 250))
  lines = draw(course, route, pinches(course, route, 0.25)).lines().map(line => line.trim())
  expect lines[1] == ".C........"
  expect lines[15] == ":::1:::::..............."
  expect lines[19] == ":::::::::::::::::::::................S......"
  expect lines[23] == "#".repeat(75)
}

test "a long path still fits a terminal" {
  course = field(:rigid, "collect: 49,{each(0, 49, -1900)}")
  lines = draw(course, Route.drive(course, List.filled_by(20, _ => 0)), []).lines()
  expect lines.size <= max_rows + 3 and lines.all(line => line.size <= max_columns)
  expect lines[..lines.size - 2].any(line => line.has('C'))
}
