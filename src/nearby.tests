import random
import ./geometry { clearance }

fn any_point(edit rng: random.Rng, spread: F32) -> Point {
  (x, y) = rng.float32_pair()
  point(x - 0.5, y - 0.5) * spread
}

// Each barrier's obstacle is its own position in the list.
fn any_barriers(edit rng: random.Rng, count: Size) -> List<Barrier> {
  List.filled_by(count, i => {
    start = any_point(edit rng, 100.0)
    segment = if i % 3 == 0 {
      Segment.post(start, F32(rng.float()) * 5.0)
    } else {
      Segment.between(start, start + any_point(edit rng, 30.0))
    }

    Barrier { segment, obstacle: u32(i) }
  })
}

fn visits(barriers: [Barrier], region: Bounds) -> List<Int> {
  var counts = List.filled(barriers.size, 0)
  Index.new(barriers).each_near(region, barrier => { counts[barrier.obstacle] += 1 })
  counts
}

test "every barrier within a distance of a body is visited once" (seed: u32, count: u8) {
  var rng = random.new(seed)
  barriers = any_barriers(edit rng, count)
  heading = any_point(edit rng, 1.0).normalize() else point(1.0, 0.0)
  body = Rectangle {
    centre: any_point(edit rng, 100.0),
    heading,
    half_length: 6.0,
    half_width: 2.0,
  }

  for i, times in visits(barriers, Bounds.of_rectangle(body).grown(3.0)) {
    expect times == 1 or (times == 0 and clearance(body, barriers[i].segment) > 2.999)
  }
}

test "most barriers of a large drawing aren't visited" {
  var rng = random.new(1)
  region = Bounds { low: point(0.0, 0.0), high: point(5.0, 5.0) }
  expect visits(any_barriers(edit rng, 2000), region).sum() < 200
}

test "the box round some points reaches just to the outermost" {
  points = [point(1.0, 5.0), point(4.0, 3.0), point(2.0, -1.0)]
  expect Bounds.of_points(points) == Bounds { low: point(1.0, -1.0), high: point(4.0, 5.0) }
  expect Bounds.of_points(points[..1]) == Bounds.of_point(points[0])
}
