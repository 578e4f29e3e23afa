import random
import ./samples { field }
import ./widening { pinches }

test "the picture is to scale, with north up" {
  // The view is 40 m wide, from 11 m west of the start, so a metre is 25 pixels.
  course = field(:rigid, "collect: 24,0\npost: 2,1.2 radius 0.2\nfence: 0,-4 10,-4")
  route = Route.drive(course, [0, 0])
  picture = draw(course, route, pinches(course, route, 0.25), "A caption")
  expect picture.contains("M275.00,256.25 525.00,256.25")                               // the fence
  expect picture.contains("M275.00,125.00 125.00,125.00 125.00,187.50 275.00,187.50Z")  // the start
  expect picture.contains("M375.00,125.00 225.00,125.00 225.00,187.50 375.00,187.50Z")  // the end
  expect picture.contains(struck_colour) and picture.contains(">A caption</text>")
}

test "a name can't put markup in the picture" {
  course =
    field(:drawbar, "collect: 1,0\nbuilding <script> & co: 5,5 6,5 6,6\nexit <script>: 5,5 6,5 6,6")
  picture = draw(course, Route.drive(course, []), [], "<script>")
  expect picture.contains("&lt;script&gt; &amp; co") and not picture.contains("<script>")
}

test "the picture shows the exits, the tanker at the stop, and the way out in its own colour" {
  // The far exit makes the view 40 m wide, from 11 m west of the start, so a metre is 25 pixels.
  exits = "exit near: 2.98,-4 12,-4 12,4 2.98,4\nexit far: 24,-4 90,-4 90,4 24,4"
  course = field(:rigid, "collect: 7.98,0\n{exits}")
  picture = draw(course, Route.drive(course, [0, 0, 0, 0, 0]), [], "")
  expect picture.contains("M875.00,256.25 2525.00,256.25 2525.00,56.25 875.00,56.25 875.00,256.25")
  expect picture.contains(">near</text>") and picture.contains(">far</text>")
  expect picture.lines().any(
    line => line.contains("at the stop</title>") and line.contains("M400.00,125.00 250.00,125.00")
  )
  expect picture.contains("M400.00,156.25 474.50,156.25")  // the hose

  end = "M500.00,125.00 350.00,125.00"
  expect picture.lines().any(line => line.contains(way_out_colour) and line.contains(end))
  expect not picture.lines().any(line => line.contains(truck_colour) and line.contains(end))
}

// Reads the number that was last given to an attribute.
fn last_value(markup: Str, attribute: Str) -> F64 {
  rest = markup.split_text(" {attribute}=").last() else panic("there's always a part")
  rest[1..].cut(rest[0]).0.to_float() else panic("expected a number")
}

test "every place's number lies wholly on the map, however long and thin that is" (seed: u32) {
  set_time_limit(120s)
  var rng = random.new(seed)
  (course, route) = samples.any_avenue(edit rng)
  found = pinches(course, route, F32(rng.between(1, 10)))
  picture = draw(course, route, found, "")
  height = last_value(picture.cut_text("/>").0, "height")
  for i in 0..found.size {
    (before, some(_)) = picture.cut_text(">{i + 1}</text>") else panic("a number is missing")
    expect 9.0 <= last_value(before, "x") <= 991.0
      and 9.0 <= last_value(before, "y") <= height - 9.0

    // So does the place, where the line to its number begins.
    leader = before.split_text("M").last() else panic("there's always a part")
    (x, some(y)) = leader.cut(' ').0.cut(',') else panic("expected a point")
    expect x.to_float() is some(across) and 0.0 < across < 1000.0
    expect y.to_float() is some(down) and 0.0 < down < height
  }
}
