// The units of time that the whole package shares. A tick can be any length, as long as every
// recorder and switch on a network counts the same one.

must not panic

// In nanoseconds, this is 146 years. It leaves room to add or subtract two times in an Int.
pub const max_time = (1 << 62) - 1

// A reading of a recorder's counter, or of a master's clock.
pub type Time = Int where 0 <= it <= max_time

// A length of time.
pub type Ticks = Int where 0 <= it <= max_time
