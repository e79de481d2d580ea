// One way that a draft might run. A timeline is a list with a Span for each of the draft's
// commands.

// When a command starts and ends, in seconds from the start of the day.
pub data Span { start: Int, end: Int }

// A moment in a timeline. A command is known by its position in the draft.
pub type Event = day_start | start(Size) | end(Size)

// Whether the event belongs to a draft that has this many commands.
pub fn Event.is_among(self, count: Size) -> Bool {
  match self {
    :day_start => true
    :start(at) | :end(at) => at < count
  }
}

pub fn Event.command(self) -> Size? {
  match self {
    :day_start => none
    :start(at) | :end(at) => at
  }
}

pub spec fn time(spans: [Span], event: Event) -> Int {
  match event {
    :start(at) if at < spans.size => spans[at].start
    :end(at) if at < spans.size => spans[at].end
    else => 0
  }
}

pub fn Event.time_in(self, spans: [Span]) -> Int {
  claim result == time(spans, self)

  match self {
    :day_start => 0
    :start(at) => spans[at].start
    :end(at) => spans[at].end
  }
}

// Returns the same times, on a clock that reads 0 at the second `zero`.
pub fn measured_from(spans: [Span], zero: Int) -> List<Span> {
  spans.map(span => Span { start: span.start - zero, end: span.end - zero })
}

// Whether nothing happens later in the first list of times than in the second.
pub spec fn is_no_later(first: [Span], second: [Span]) -> Bool {
  first.size == second.size and every at in 0..first.size {
    first[at].start <= second[at].start and first[at].end <= second[at].end
  }
}

// The same, with the times in each measured from one event.
pub spec fn is_no_later_from(anchor: Event, first: [Span], second: [Span]) -> Bool {
  shift = time(first, anchor) - time(second, anchor)
  first.size == second.size and shift >= 0 and every at in 0..first.size {
    first[at].start - shift <= second[at].start and first[at].end - shift <= second[at].end
  }
}

pub spec fn has_durations(spans: [Span], durations: [Int]) -> Bool {
  spans.size == durations.size
    and every at, span in spans { span.end - span.start == durations[at] }
}

pub spec fn are_over_by(spans: [Span], events: [Event], second: Int) -> Bool {
  every event in events { time(spans, event) <= second }
}
