// The barriers, in blocks of sixteen neighbours, so that a whole block can be tested at once.
import masks
import ./farm { Barrier }
import ./geometry { Segment, point }
import ./nearby { Bounds }
import ./rows { Lane, Lanes, Row, each_lane, lane_count, row_of }

// A barrier in each lane. The last block may have lanes to spare.
pub type Block {
  middle_x: Row,
  middle_y: Row,
  direction_x: Row,
  direction_y: Row,
  half_length: Row,
  radius: Row,
}

// A box in each lane. A spare lane's is inside out, so that it overlaps nothing.
type Boxes { low_x: Row, low_y: Row, high_x: Row, high_y: Row }

// Lane k of `block_boxes[i]` holds block 16 i + k, and the same lane of `group_boxes[i]` holds all
// of `block_boxes[16 i + k]`.
pub type Blocks {
  pub readonly barriers: List<Barrier>,
  blocks: List<Block>,
  block_boxes: List<Boxes>,
  group_boxes: List<Boxes>,
}

fn Block.of(barriers: [Barrier]) -> Block {
  zeros = row_of(0.0)
  var block = Block {
    middle_x: zeros,
    middle_y: zeros,
    direction_x: zeros,
    direction_y: zeros,
    half_length: zeros,
    radius: zeros,
  }

  for k, barrier in barriers {
    Segment { middle, direction, half_length, radius } = barrier.segment
    (block.middle_x[k], block.middle_y[k]) = (middle.x, middle.y)
    (block.direction_x[k], block.direction_y[k]) = (direction.x, direction.y)
    (block.half_length[k], block.radius[k]) = (half_length, radius)
  }

  block
}

pub inline fn Block.segment(self, k: Lane) -> Segment {
  Segment {
    middle: point(@middle_x[k], @middle_y[k]),
    direction: point(@direction_x[k], @direction_y[k]),
    half_length: @half_length[k],
    radius: @radius[k],
  }
}

// Puts a box round each run of `run_size` barriers.
fn boxes_of(barriers: [Barrier], run_size: Size) -> List<Boxes> {
  barriers.chunks(run_size * lane_count).map(runs => {
    (above, below) = (row_of(F32.infinity()), row_of(-F32.infinity()))
    var boxes = Boxes { low_x: above, low_y: above, high_x: below, high_y: below }
    for k, run in runs.chunks(run_size).list() {
      Bounds { low, high } = Bounds.of_barriers(run)
      (boxes.low_x[k], boxes.low_y[k]) = (low.x, low.y)
      (boxes.high_x[k], boxes.high_y[k]) = (high.x, high.y)
    }

    boxes
  })
}

inline fn Boxes.overlapping(self, region: Bounds) -> Lanes {
  masks.bitmask_x16(k => {
    (@low_x[k] <= region.high.x)
      & (region.low.x <= @high_x[k])
      & (@low_y[k] <= region.high.y)
      & (region.low.y <= @high_y[k])
  })
}

// Splits the barriers along their longer extent, always between blocks, and between groups if it
// can.
fn arrange(edit barriers: [Barrier]) {
  claim is_permutation(barriers, old barriers)

  if barriers.size <= lane_count { return }

  bounds = Bounds.of_barriers(barriers)
  extent = bounds.high - bounds.low
  axis = if extent.x > extent.y { 0 } else { 1 }
  barriers.sort_by(barrier => barrier.segment.middle.component(axis))
  var half = lane_count
  while 2 * half < barriers.size { half *= 2 }
  arrange(edit barriers[..half])
  arrange(edit barriers[half..])
}

pub fn Blocks.new(take barriers: List<Barrier>) -> Blocks {
  claim is_permutation(result.barriers, old barriers)

  arrange(edit barriers)
  Blocks {
    blocks: barriers.chunks(lane_count).map(run => Block.of(run)),
    block_boxes: boxes_of(barriers, lane_count),
    group_boxes: boxes_of(barriers, lane_count * lane_count),
    barriers,
  }
}

// Visits the barriers that `choose` picks, from each block that reaches into the region. Each is
// given by its position in `barriers`.
pub inline fn Blocks.each_chosen(
  self,
  region: Bounds,
  choose: fn(Block) -> Lanes,
  visit: fn(Size),
) {
  for i, groups in @group_boxes {
    each_lane(groups.overlapping(region), j => {
      group = i * lane_count + j
      each_lane(@block_boxes[group].overlapping(region), k => {
        block = group * lane_count + k
        each_lane(choose(@blocks[block]), lane => {
          position = block * lane_count + lane
          if position < @barriers.size { visit(position) }
        })
      })
    })
  }
}
