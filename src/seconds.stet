// Times and durations, which are all whole seconds.

// About 136 years. Some limit is needed, so that adding up a draft's durations can't overflow.
pub const max_seconds = 4_294_967_295

pub type Seconds = Int where 0 <= it <= max_seconds
