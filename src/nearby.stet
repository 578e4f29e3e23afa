// Finds the barriers near a place without looking at them all, by a tree of bounding boxes.
import ./farm { Barrier }
import ./geometry { Point, Rectangle, Segment, point }

const leaf_size = 4

// A box whose sides run east and north.
pub data Bounds { low: Point, high: Point }

pub fn Bounds.of_point(place: Point) -> Bounds { Bounds { low: place, high: place } }

pub fn Bounds.of_segment(segment: Segment) -> Bounds {
  reach = segment.direction.abs() * segment.half_length + point(segment.radius, segment.radius)
  Bounds { low: segment.middle - reach, high: segment.middle + reach }
}

pub fn Bounds.of_rectangle(rectangle: Rectangle) -> Bounds {
  along = rectangle.heading.abs()
  reach = along * rectangle.half_length + point(along.y, along.x) * rectangle.half_width
  Bounds { low: rectangle.centre - reach, high: rectangle.centre + reach }
}

pub fn Bounds.joined(self, other: Bounds) -> Bounds {
  Bounds { low: @low.min(other.low), high: @high.max(other.high) }
}

// Returns the smallest box that holds this many others.
pub inline fn Bounds.around(count: Size, box_at: fn(Size) -> Bounds) -> Bounds {
  require count > 0

  var bounds = box_at(0)
  for i in 1..count { bounds = bounds.joined(box_at(i)) }
  bounds
}

pub fn Bounds.of_points(points: [Point]) -> Bounds {
  Bounds.around(points.size, i => Bounds.of_point(points[i]))
}

pub fn Bounds.of_barriers(barriers: [Barrier]) -> Bounds {
  Bounds.around(barriers.size, i => Bounds.of_segment(barriers[i].segment))
}

pub fn Bounds.grown(self, by: F32) -> Bounds {
  Bounds { low: @low - point(by, by), high: @high + point(by, by) }
}

pub fn Bounds.overlaps(self, other: Bounds) -> Bool {
  @low.x <= other.high.x
    and other.low.x <= @high.x
    and @low.y <= other.high.y
    and other.low.y <= @high.y
}

// A node is followed by its descendants, so passing over `span` nodes skips them all. Only a leaf
// has barriers of its own, from `first` up to `end`.
type Node { bounds: Bounds, first: Size, end: Size, span: Span }

type Span = Size where it > 0

pub type Index { barriers: List<Barrier>, nodes: List<Node> = [] }

pub fn Index.new(take barriers: List<Barrier>) -> Index {
  var index = Index { barriers }
  if not index.barriers.is_empty() { index.add_tree(0, index.barriers.size) }
  index
}

// Splits the barriers in half along their longer extent, until few are left.
fn Index.add_tree(edit self, first: Size, end: Size) {
  bounds = Bounds.of_barriers(@barriers[first..end])
  at = @nodes.size
  @nodes.push(Node { bounds, first, end, span: 1 })
  if end - first <= leaf_size { return }

  extent = bounds.high - bounds.low
  axis = if extent.x > extent.y { 0 } else { 1 }
  @barriers[first..end].sort_by(barrier => barrier.segment.middle.component(axis))
  half = (first + end) / 2
  @add_tree(first, half)
  @add_tree(half, end)
  @nodes[at] = Node { bounds, first, end: first, span: @nodes.size - at }
}

// Visits once each barrier that reaches into the region, and perhaps some others close by.
pub inline fn Index.each_near(self, region: Bounds, visit: fn(Barrier)) {
  var at: Size = 0
  while at < @nodes.size {
    node = @nodes[at]
    if not node.bounds.overlaps(region) {
      at += node.span
      continue
    }

    for barrier in @barriers[node.first..node.end] { visit(barrier) }
    at += 1
  }
}
