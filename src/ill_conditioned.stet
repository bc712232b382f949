// The failure that any step of the calculation gives when it can't trust its own numbers.

// The frame's sizes, stiffnesses or loads are too extreme for floats to give an answer.
pub data IllConditioned {}
