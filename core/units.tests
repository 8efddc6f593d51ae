// The tests take a tick to be a nanosecond, as the default settings do.

pub const second = 1_000_000_000
pub const millisecond = 1_000_000
