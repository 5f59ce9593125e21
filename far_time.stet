// Horizons and cuts can lie beyond the last time that a frame can have.

// Later than any frame, by more than any spread.
pub const end_of_time = Int.max_value()

// A time that may be later than any frame's, as a horizon can be.
pub type FarTime = Int where it >= 0
