// What a margin asks of the gap between a route and an obstacle.

// A touch is too close even with no margin.
pub fn is_too_close(gap: F32, margin: F32) -> Bool { gap <= 0.0 or gap < margin }

pub fn room_after_move(margin: F32) -> F32 { max(margin, F32.epsilon()) }
