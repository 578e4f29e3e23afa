import random

test "every barrier that reaches into a region is visited once" (seed: u32) {
  var rng = random.new(seed)

  // These sizes leave a block, and a group of blocks, part full.
  barriers = List.filled_by(each(1, 16, 17, 300), i => {
    (x, y) = rng.float32_pair()
    start = point(x, y) * 100.0
    Barrier { segment: Segment.between(start, start + point(3.0, -2.0)), obstacle: u32(i) }
  })

  blocks = Blocks.new(barriers)
  region = Bounds { low: point(20.0, 30.0), high: point(45.0, 40.0) }
  var visits = List.filled(barriers.size, 0)
  blocks.each_chosen(region, _ => 0xffff, at => { visits[blocks.barriers[at].obstacle] += 1 })
  for i, barrier in barriers {
    Bounds { low, high } = Bounds.of_segment(barrier.segment)
    is_apart = low.x > 45.0 or high.x < 20.0 or low.y > 40.0 or high.y < 30.0
    expect visits[i] == 1 or (visits[i] == 0 and is_apart)
  }

  expect barriers.size < 300 or visits.sum() < 200
}
