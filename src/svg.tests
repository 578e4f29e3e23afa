import ./samples { field }
import ./widening { pinches }

test "the picture is to scale, with north up" {
  // The view is 40 m wide, from 11 m west of the start, so a metre is 25 pixels.
  course = field(:rigid, "collect: 24,0\npost: 2,1.2 radius 0.2\nfence: 0,-4 10,-4")
  route = Route.drive(course, [0, 0])
  picture = draw(course, route, pinches(course, route, 0.25), "A caption")
  expect picture.contains("M275.00,256.25 525.00,256.25")                               // the fence
  expect picture.contains("M275.00,125.00 125.00,125.00 125.00,187.50 275.00,187.50Z")  // the start
  expect picture.contains("M375.00,125.00 225.00,125.00 225.00,187.50 375.00,187.50Z")  // the end
  expect picture.contains(struck_colour) and picture.contains(">A caption</text>")
}

test "a name can't put markup in the picture" {
  course = field(:drawbar, "collect: 1,0\nbuilding <script> & co: 5,5 6,5 6,6")
  picture = draw(course, Route.drive(course, []), [], "<script>")
  expect picture.contains("&lt;script&gt; &amp; co") and not picture.contains("<script>")
}
