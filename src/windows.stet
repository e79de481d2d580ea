// The form that every rule takes once it's applied to a command: a list of windows, at least one of
// which the command has to be in.

import ./meaning { relates }
import ./rules { Delay, Relation }
import ./seconds { Seconds }
import ./timeline { Event, Span, time }

// `later` comes at least `gap` seconds after `earlier`. The gap may be negative.
pub data Limit { earlier: Event, later: Event, gap: Int = 0 }

pub const no_limit = Limit { earlier: :day_start, later: :day_start }

pub spec fn Limit.holds(self, spans: [Span]) -> Bool {
  time(spans, @later) - time(spans, @earlier) >= @gap
}

// Whether it holds even with its earlier event at its latest, and its later one at its earliest.
pub spec fn Limit.plainly_holds(self, earliest: [Span], latest: [Span]) -> Bool {
  time(earliest, @later) - time(latest, @earlier) >= @gap
}

pub fn Limit.is_met(self, spans: [Span]) -> Bool {
  claim result == @holds(spans)

  @later.time_in(spans) - @earlier.time_in(spans) >= @gap
}

// Times are whole seconds, so breaking a limit is meeting another.
pub fn Limit.opposite(self) -> Limit { Limit { earlier: @later, later: @earlier, gap: 1 - @gap } }

// A command is in a window if it's neither too early nor too late.
pub data Window { opens: Limit = no_limit, closes: Limit = no_limit }

pub spec fn Window.holds(self, spans: [Span]) -> Bool {
  @opens.holds(spans) and @closes.holds(spans)
}

pub fn Window.is_met(self, spans: [Span]) -> Bool {
  claim result == @holds(spans)

  @opens.is_met(spans) and @closes.is_met(spans)
}

pub spec fn misses_all(windows: [Window], spans: [Span]) -> Bool {
  every window in windows { not window.holds(spans) }
}

pub spec fn is_plainly_in_any(windows: [Window], earliest: [Span], latest: [Span]) -> Bool {
  any window in windows {
    window.opens.plainly_holds(earliest, latest) and window.closes.plainly_holds(earliest, latest)
  }
}

// The window in which one command has a relation to another.
pub fn related(relation: Relation, subject: Size, partner: Size) -> Window {
  claim every spans: List<Span> {
    if subject < spans.size and partner < spans.size {
      result.holds(spans) == relates(relation, spans[subject], spans[partner])
    }
  }

  claim every earliest: List<Span> {
    every latest: List<Span> {
      if max(subject, partner) < min(earliest.size, latest.size)
          and relates(relation, earliest[subject], latest[partner])
          and relates(relation, latest[subject], earliest[partner]) {
        result.opens.plainly_holds(earliest, latest)
          and result.closes.plainly_holds(earliest, latest)
      }
    }
  }

  match relation {
    :after(delay) => in_order(partner, subject, delay)
    :followed_by(delay) => in_order(subject, partner, delay)
    :during => Window {
      opens: Limit { earlier: :start(partner), later: :start(subject) },
      closes: Limit { earlier: :end(subject), later: :end(partner) },
    }
  }
}

// The window in which the second command starts after the first has ended.
pub fn in_order(first: Size, second: Size, delay: Delay) -> Window {
  opens = Limit { earlier: :end(first), later: :start(second), gap: delay.wait }
  within = delay.within else return Window { opens }
  Window { opens, closes: Limit { earlier: :start(second), later: :end(first), gap: -within } }
}

// The window in which a command runs entirely between two times of day.
pub fn between(subject: Size, opens: Seconds, closes: Seconds) -> Window {
  Window {
    opens: Limit { earlier: :day_start, later: :start(subject), gap: opens },
    closes: Limit { earlier: :end(subject), later: :day_start, gap: -closes },
  }
}
