// The form that a rule about timing takes once it's applied to a command: a list of windows, at
// least one of which a part of the command has to be in.

import ./meaning { is_timely }
import ./rules { Relation }
import ./timeline { Event, Span, time }

// The part of a command that a rule is about.
pub type Part = start(Size) | end(Size) | whole(Size)

pub fn Part.command(self) -> Size {
  match self {
    :start(at) | :end(at) | :whole(at) => at
  }
}

pub fn Part.first(self) -> Event {
  match self {
    :start(at) | :whole(at) => :start(at)
    :end(at) => :end(at)
  }
}

pub fn Part.last(self) -> Event {
  match self {
    :start(at) => :start(at)
    :end(at) | :whole(at) => :end(at)
  }
}

// The moment `offset` seconds after an event. The offset may be negative.
pub data Mark { event: Event, offset: Int = 0 }

spec fn Mark.time_in(self, spans: [Span]) -> Int { time(spans, @event) + @offset }

// A part is in a window if it's neither too early nor too late. A side that's none has no limit.
pub data Window { opens: Mark? = none, closes: Mark? = none }

pub spec fn Window.holds(self, part: Part, spans: [Span]) -> Bool {
  @plainly_holds(part, spans, spans)
}

// Whether it holds even if each event is as early or as late as suits it least.
pub spec fn Window.plainly_holds(self, part: Part, earliest: [Span], latest: [Span]) -> Bool {
  (if @opens is some(mark) { mark.time_in(latest) <= time(earliest, part.first()) })
    and if @closes is some(mark) { time(latest, part.last()) <= mark.time_in(earliest) }
}

pub spec fn misses_all(part: Part, windows: [Window], spans: [Span]) -> Bool {
  every window in windows { not window.holds(part, spans) }
}

pub spec fn is_plainly_in_any(
  part: Part,
  windows: [Window],
  earliest: [Span],
  latest: [Span],
) -> Bool {
  any window in windows { window.plainly_holds(part, earliest, latest) }
}

// The part of a command that has to have a relation to another command.
pub fn related_part(relation: Relation, subject: Size) -> Part {
  match relation {
    :after(_) => :start(subject)
    :followed_by(_) => :end(subject)
    :during => :whole(subject)
  }
}

// The window in which that part has the relation to a partner. If the partner loses a tie, it
// leaves out the seconds in which the two would only touch.
pub fn related(relation: Relation, partner: Size, loses_tie: Bool) -> Window {
  claim every subject: Size {
    every spans: List<Span> {
      if subject < spans.size and partner < spans.size {
        result.holds(related_part(relation, subject), spans)
          == is_timely(relation, loses_tie, spans[subject], spans[partner])
      }
    }
  }

  claim every subject: Size {
    every earliest: List<Span> {
      every latest: List<Span> {
        if max(subject, partner) < min(earliest.size, latest.size)
            and is_timely(relation, loses_tie, earliest[subject], latest[partner])
            and is_timely(relation, loses_tie, latest[subject], earliest[partner]) {
          result.plainly_holds(related_part(relation, subject), earliest, latest)
        }
      }
    }
  }

  inset = if loses_tie { 1 } else { 0 }
  match relation {
    :after(delay) => Window {
      opens: Mark { event: :end(partner), offset: max(delay.wait, inset) },
      closes: delay.within.map(most => Mark { event: :end(partner), offset: most }),
    }
    :followed_by(delay) => Window {
      opens: delay.within.map(most => Mark { event: :start(partner), offset: -most }),
      closes: Mark { event: :start(partner), offset: -max(delay.wait, inset) },
    }
    :during => Window {
      opens: Mark { event: :start(partner), offset: inset },
      closes: Mark { event: :end(partner), offset: -inset },
    }
  }
}
