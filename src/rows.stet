// The types of the vector code. A row holds one number for each lane, and fits one vector.
import masks
import ./course { leg_steps }
import ./geometry { FinePoint, point }
import ./motion { FineFrame, FinePose, Frame, Pose }
import ./vehicle { max_bodies }

pub const lane_count = 16

// Later than any step of a leg.
pub const never_step: u32 = leg_steps

pub type Lane = Int where 0 <= it < lane_count
pub type Row = [F32; lane_count]
pub type FineRow = [F64; lane_count]  // This one takes two vectors.
pub type StepRow = [u32; lane_count]  // Steps count from 0 here.

// Bit k stands for lane k.
pub type Lanes = u16

// One body's frame in each lane.
pub data Frames { x: Row, y: Row, heading_x: Row, heading_y: Row }
pub data FineFrames { x: FineRow, y: FineRow, heading_x: FineRow, heading_y: FineRow }

// A pose in each lane.
pub type Poses = [Frames; max_bodies]
pub type FinePoses = [FineFrames; max_bodies]

// The poses after each step of a leg.
pub type Trail = [Poses; leg_steps]

pub inline fn row_of(value: F32) -> Row { [value; lane_count] }

pub const blank_frames = Frames {
  x: row_of(0.0),
  y: row_of(0.0),
  heading_x: row_of(0.0),
  heading_y: row_of(0.0),
}

pub inline fn Frames.lane(self, k: Lane) -> Frame {
  Frame { axle: point(@x[k], @y[k]), heading: point(@heading_x[k], @heading_y[k]) }
}

pub inline fn pose_in(poses: Poses, k: Lane) -> Pose {
  [poses[0].lane(k), poses[1].lane(k), poses[2].lane(k)]
}

pub inline fn Frames.set(edit self, k: Lane, frame: Frame) {
  @x[k] = frame.axle.x
  @y[k] = frame.axle.y
  @heading_x[k] = frame.heading.x
  @heading_y[k] = frame.heading.y
}

// Without the multiplication, the compiler stores the row a lane at a time.
inline fn broadcast(value: F64) -> FineRow {
  var row = [value; lane_count]
  for k in 0..lane_count { row[k] *= 1.0 }
  row
}

pub inline fn FineFrames.all(frame: FineFrame) -> FineFrames {
  claim every k in 0..lane_count { identical(result.lane(k), frame) }

  FineFrames {
    x: broadcast(frame.axle.x),
    y: broadcast(frame.axle.y),
    heading_x: broadcast(frame.heading.x),
    heading_y: broadcast(frame.heading.y),
  }
}

pub inline fn FineFrames.lane(self, k: Lane) -> FineFrame {
  FineFrame {
    axle: FinePoint { x: @x[k], y: @y[k] },
    heading: FinePoint { x: @heading_x[k], y: @heading_y[k] },
  }
}

pub inline fn fine_pose_in(poses: FinePoses, k: Lane) -> FinePose {
  [poses[0].lane(k), poses[1].lane(k), poses[2].lane(k)]
}

pub inline fn FineFrames.set(edit self, k: Lane, frame: FineFrame) {
  @x[k] = frame.axle.x
  @y[k] = frame.axle.y
  @heading_x[k] = frame.heading.x
  @heading_y[k] = frame.heading.y
}

pub inline fn FineFrames.rounded(self) -> Frames {
  claim every k in 0..lane_count { identical(result.lane(k), @lane(k).rounded()) }

  var frames = blank_frames
  for k in 0..lane_count { frames.set(k, @lane(k).rounded()) }
  frames
}

// These are one instruction each, where min and max also have to look for NaNs.
pub inline fn lesser(a: F32, b: F32) -> F32 {
  if a < b { a } else { b }
}

pub inline fn greater(a: F32, b: F32) -> F32 {
  if a > b { a } else { b }
}

// No number in the row may be negative, since they're compared by their bits.
pub inline fn greatest(row: Row) -> F32 {
  var bits: u32 = 0
  for k in 0..lane_count { bits = max(bits, row[k].bits()) }
  F32.from_bits(bits)
}

pub inline fn has_lane(lanes: Lanes, k: Lane) -> Bool { (lanes >> k) & 1 == 1 }

pub inline fn lanes_below(row: Row, limits: Row) -> Lanes {
  claim every k in 0..lane_count { has_lane(result, k) == (row[k] < limits[k]) }

  masks.bitmask_x16(k => row[k] < limits[k])
}

pub inline fn each_lane(lanes: Lanes, visit: fn(Lane)) {
  var rest = lanes
  while rest != 0 {
    visit(rest.trailing_zeros())
    rest &= rest - 1
  }
}
