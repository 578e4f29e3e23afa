// The types of the vector code. A row holds one number for each lane, and fits one vector.
import ./course { leg_steps }
import ./motion { Frame }

pub const lane_count = 16

// Later than any step of a leg.
pub const never_step: u32 = leg_steps

pub type Row = [F32; lane_count]
pub type StepRow = [u32; lane_count]  // Steps count from 0 here.

// One body's frame in each lane.
pub data Frames { x: Row, y: Row, heading_x: Row, heading_y: Row }

// One body's frames after each step of a leg.
pub type Trail = [Frames; leg_steps]

pub inline fn row_of(value: F32) -> Row { [value; lane_count] }

pub inline fn Frames.all(frame: Frame) -> Frames {
  Frames {
    x: row_of(frame.axle.x),
    y: row_of(frame.axle.y),
    heading_x: row_of(frame.heading.x),
    heading_y: row_of(frame.heading.y),
  }
}
