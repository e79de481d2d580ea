// Searches for a timeline in which a part of a command misses all of some windows.
//
// Trying only the shortest and longest durations isn't enough, since a short drill may meet a short
// radio pass only if the drive before it takes a middling time. So the search measures all times
// from the part's first moment, and starts from the timeline in which everything is as late as it
// can be. If a window has opened even then, the only way to miss it is for it to close before the
// part is over. So there's never a choice to make: it moves that window back, along with whatever
// has to move with it, and looks again. A window that has closed stays closed, so each case but the
// last uses one up, and the size of a range costs nothing.

import ./gaps { Envelope, Lags }
import ./plan { Plan }
import ./timeline { Span, time }
import ./windows { Part, Window, is_plainly_in_any, misses_all }

pub type Outcome = found(List<Span>) | impossible | gave_up

// Gives up after looking at `max_cases` timelines.
pub fn find_example(envelope: Envelope, part: Part, windows: [Window], max_cases: Size) -> Outcome {
  // Most pairs of commands are far apart, and this settles them without working out a timeline.
  if windows.any(window => is_certain(envelope, part, window)) { return :impossible }

  var lags = envelope.lags(part.first())
  for _ in 0..max_cases {
    if look_at(edit lags, envelope.plan, part, windows) is some(outcome) { return outcome }
  }

  :gave_up
}

// Returns the outcome if this case settles it, and otherwise lowers the lags to the next case.
fn look_at(edit lags: Lags, plan: Plan, part: Part, windows: [Window]) -> Outcome? {
  length = longest(plan, part)
  met = windows.filter(window => has_opened(window, lags) and not has_closed(window, lags, length))
  if met.is_empty() { return :found(lags.timeline()) }

  for window in met {
    closes = window.closes else return :impossible
    lags.cap(closes.event, length - closes.offset - 1)
  }

  lags.tighten(plan)
  if lags.of(part.first()) < 0 or lags.of(part.last()) < length { :impossible } else { none }
}

fn longest(plan: Plan, part: Part) -> Int {
  if part is :whole(at) { plan.commands[at].longest } else { 0 }
}

fn has_opened(window: Window, lags: Lags) -> Bool {
  mark = window.opens else return true
  lags.of(mark.event) + mark.offset <= 0
}

// Whether the window closes before a part of this length is over.
fn has_closed(window: Window, lags: Lags, length: Int) -> Bool {
  mark = window.closes else return false
  lags.of(mark.event) + mark.offset < length
}

fn is_certain(envelope: Envelope, part: Part, window: Window) -> Bool {
  claim result == window.plainly_holds(part, envelope.earliest, envelope.latest)

  may_be_early = window.opens is some(mark)
    and part.first().time_in(envelope.earliest) < mark.event.time_in(envelope.latest) + mark.offset
  may_be_late = window.closes is some(mark)
    and part.last().time_in(envelope.latest) > mark.event.time_in(envelope.earliest) + mark.offset
  not may_be_early and not may_be_late
}
