// The form that every rule takes once it's applied to a command: a list of windows, at least one of
// which the command has to be in.

import ./timeline { Event, Span, time }

// `later` comes at least `gap` seconds after `earlier`. The gap may be negative.
pub data Limit { earlier: Event, later: Event, gap: Int = 0 }

pub const no_limit = Limit { earlier: :day_start, later: :day_start }

pub spec fn Limit.holds(self, spans: [Span]) -> Bool {
  time(spans, @later) - time(spans, @earlier) >= @gap
}

pub fn Limit.is_met(self, spans: [Span]) -> Bool {
  claim result == @holds(spans)

  @later.time_in(spans) - @earlier.time_in(spans) >= @gap
}

// Times are whole seconds, so breaking a limit is meeting another.
pub fn Limit.opposite(self) -> Limit { Limit { earlier: @later, later: @earlier, gap: 1 - @gap } }

// A command is in a window if it's neither too early nor too late.
pub data Window { opens: Limit = no_limit, closes: Limit = no_limit }

pub spec fn Window.holds(self, spans: [Span]) -> Bool {
  @opens.holds(spans) and @closes.holds(spans)
}

pub spec fn misses_all(windows: [Window], spans: [Span]) -> Bool {
  every window in windows { not window.holds(spans) }
}
