// One way that a draft might run. A timeline is a list with a Span for each of the draft's
// commands.

// When a command starts and ends, in seconds from the start of the day.
pub data Span { start: Int, end: Int }
