// What a margin asks of a gap, and how far an obstacle has to move back to give it.
import ./farm { rounding }
import ./sweep { Move }

// A touch is too close even with no margin.
pub fn is_too_close(gap: F32, margin: F32) -> Bool { gap <= 0.0 or gap < margin }

// A move only has to leave this much room, and no more. With no margin, it's still a little above
// 0, or a move could end with the obstacle touching.
pub fn room_after_move(margin: F32) -> F32 { max(margin, F32.epsilon()) }

// Returns the metres that a gap is short of the margin. In F32, the difference could round down
// past a whole centimetre.
pub fn shortfall(gap: F32, margin: F32) -> F64 { F64(margin) - F64(gap) }

// These two return the length that they're given, rounded as the shortfall of a measured gap is.
// The last bit is kept that way on purpose. It decides which of two equal places is listed first,
// and whether a move of just 3.20 m is listed as that or as 3.21 m.
pub fn metres_of_move(move: Move, margin: F32) -> F64 {
  shortfall(room_after_move(margin) - move.metres, margin)
}

// This one takes off `rounding`, so that a whole number of centimetres isn't rounded up any
// further.
pub fn metres_to_reach(distance: F32, margin: F32) -> F64 {
  shortfall(margin - distance + rounding, margin)
}
