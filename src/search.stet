// Searches for a timeline in which a part of a command misses all of some windows.
//
// Trying only the shortest and longest durations isn't enough, since a short drill may meet a short
// radio pass only if the drive before it takes a middling time. So the search measures all times
// from the part's first moment, and starts from the timeline in which everything is as late as it
// can be. If a window has opened even then, the only way to miss it is for it to close before the
// part is over. So there's never a choice to make: it moves that window back, along with whatever
// has to move with it, and looks again. A window that has closed stays closed, so each case but the
// last uses one up, and the size of a range costs nothing.

import ./envelope { Envelope }
import ./lags { Lags }
import ./pins { keeps_pins }
import ./plan { Plan }
import ./timeline { Span, is_no_later_from, time }
import ./windows { Part, Window, is_plainly_in_any, misses_all }

pub type Outcome = found(List<Span>) | impossible | gave_up

// Gives up after looking at `max_cases` timelines.
pub fn find_example(envelope: Envelope, part: Part, windows: [Window], max_cases: Size) -> Outcome {
  require part.command() < envelope.plan.commands.size
  claim if result is :found(spans) { is_latest(envelope.plan, part, windows, [], spans) }
  claim if result is :impossible {
    every spans: List<Span> { not is_example(envelope.plan, part, windows, spans) }
  }

  claim if is_plainly_in_any(part, windows, envelope.earliest, envelope.latest) {
    result is :impossible
  }

  claim if result is :gave_up {
    look_at.calls.size == max_cases and max_cases <= windows.size
  }

  // This settles a command that's well inside a window, without working out a timeline.
  if windows.any(window => is_certain(envelope, part, window)) { return :impossible }

  proof full_examples_suffice(envelope, part, windows)
  search_from(Lags(envelope, part.first()), envelope.plan, part, windows, max_cases)
}

// Takes a search up again, from tight lags that have gained some pins or caps. It never gives up.
pub fn resume(take lags: Lags, envelope: Envelope, part: Part, windows: [Window]) -> List<Span>? {
  proved require part.command() < envelope.plan.commands.size
    and are_from(lags, envelope.plan, part)
  claim if result is some(found) {
    is_latest_within(old lags, envelope.plan, part, windows, found)
  } else {
    every spans: List<Span> { not is_left(old lags, envelope.plan, part, windows, spans) }
  }

  if not has_room(lags, envelope.plan, part) { return none }
  match search_from(lags, envelope.plan, part, windows, windows.size + 1) {
    :found(spans) => spans
    :impossible => none
    :gave_up => panic("each case but the last uses a window up")
  }
}

fn search_from(
  take lags: Lags,
  plan: Plan,
  part: Part,
  windows: [Window],
  max_cases: Size,
) -> Outcome {
  proved require part.command() < plan.commands.size and is_case(lags, plan, part)
  claim match result {
    :found(spans) => is_latest_within(old lags, plan, part, windows, spans)
    :impossible => every spans: List<Span> { not is_left(old lags, plan, part, windows, spans) }
    :gave_up => look_at.calls.size == max_cases and max_cases <= windows.size
  }

  for count in 0..max_cases {
    invariant count <= count_closed(windows, lags, longest(plan, part))
    invariant every spans: List<Span> {
      if is_left(old lags, plan, part, windows, spans) { lags.hold_in(spans) }
    }

    if look_at(edit lags, plan, part, windows) is some(outcome) { return outcome }
  }

  :gave_up
}

// Returns the outcome if this case settles it, and otherwise lowers the lags to the next case.
fn look_at(edit lags: Lags, plan: Plan, part: Part, windows: [Window]) -> Outcome? {
  proved require part.command() < plan.commands.size and is_case(lags, plan, part)
  claim lags.pins == old lags.pins
  claim match result {
    some(:found(spans)) => is_latest_within(old lags, plan, part, windows, spans)
    some(:impossible) => every spans: List<Span> {
      not is_left(old lags, plan, part, windows, spans)
    }
    some(:gave_up) => false
    none => is_case(lags, plan, part)
      and count_closed(windows, lags, longest(plan, part))
        > count_closed(windows, old lags, longest(plan, part))
      and every spans: List<Span> {
        if is_left(old lags, plan, part, windows, spans) { lags.hold_in(spans) }
      }
  }

  length = length_of(part, plan)
  met = windows.filter(window => has_opened(window, lags) and not has_closed(window, lags, length))
  if met.is_empty() { return :found(lags.timeline()) }

  for count, window in met {
    invariant lags.are_within(old lags)
    invariant every done in 0..count { is_closed(met[done], lags, length) }
    invariant every spans: List<Span> {
      if is_left(old lags, plan, part, windows, spans) { lags.hold_in(spans) }
    }

    closes = window.closes else return :impossible
    lags.cap(closes.event, length - closes.offset - 1)
  }

  lags.tighten(plan)
  prove windows.has(met[0]) and is_closed(met[0], lags, length)
  proof more_are_closed(windows, old lags, lags, length, met[0])
  if has_room(lags, plan, part) { none } else { :impossible }
}

fn length_of(part: Part, plan: Plan) -> Int {
  if part is :whole(at) { plan.commands[at].longest } else { 0 }
}

// Whether some run within the lags has the part at its longest.
fn has_room(lags: Lags, plan: Plan, part: Part) -> Bool {
  lags.of(part.first()) >= 0 and lags.of(part.last()) >= length_of(part, plan)
}

fn has_opened(window: Window, lags: Lags) -> Bool {
  mark = window.opens else return true
  lags.of(mark.event) + mark.offset <= 0
}

// Whether the window closes before a part of this length is over.
fn has_closed(window: Window, lags: Lags, length: Int) -> Bool {
  mark = window.closes else return false
  lags.of(mark.event) + mark.offset < length
}

// Whether the earliest and latest times alone show that the part is in the window.
pub fn is_certain(envelope: Envelope, part: Part, window: Window) -> Bool {
  claim result == window.plainly_holds(part, envelope.earliest, envelope.latest)

  is_inside(part, window, envelope.earliest, envelope.latest)
}

// Whether the part misses every window in one timeline.
pub fn misses_all_in(spans: [Span], part: Part, windows: [Window]) -> Bool {
  claim result == misses_all(part, windows, spans)

  not windows.any(window => is_inside(part, window, spans, spans))
}

fn is_inside(part: Part, window: Window, earliest: [Span], latest: [Span]) -> Bool {
  claim result == window.plainly_holds(part, earliest, latest)

  may_be_early = window.opens is some(mark)
    and part.first().time_in(earliest) < mark.event.time_in(latest) + mark.offset
  may_be_late = window.closes is some(mark)
    and part.last().time_in(latest) > mark.event.time_in(earliest) + mark.offset
  not may_be_early and not may_be_late
}

// ## Why it works

pub spec fn is_example(plan: Plan, part: Part, windows: [Window], spans: [Span]) -> Bool {
  plan.allows(spans) and misses_all(part, windows, spans)
}

// The search only considers examples in which the part is as long as it can be.
pub spec fn is_full_example(
  plan: Plan,
  part: Part,
  windows: [Window],
  pins: [Int?],
  spans: [Span],
) -> Bool {
  is_example(plan, part, windows, spans)
    and keeps_pins(spans, pins)
    and time(spans, part.last()) - time(spans, part.first()) == longest(plan, part)
}

// Whether this is an example that keeps the pins, and no full one that does has anything later.
pub spec fn is_latest(
  plan: Plan,
  part: Part,
  windows: [Window],
  pins: [Int?],
  found: [Span],
) -> Bool {
  is_example(plan, part, windows, found) and keeps_pins(found, pins) and every spans: List<Span> {
    if is_full_example(plan, part, windows, pins, spans) {
      is_no_later_from(part.first(), spans, found)
    }
  }
}

// Whether this is a full example that's within the lags.
pub spec fn is_left(lags: Lags, plan: Plan, part: Part, windows: [Window], spans: [Span]) -> Bool {
  is_full_example(plan, part, windows, lags.pins, spans) and lags.hold_in(spans)
}

pub spec fn is_latest_within(
  lags: Lags,
  plan: Plan,
  part: Part,
  windows: [Window],
  found: [Span],
) -> Bool {
  is_example(plan, part, windows, found)
    and keeps_pins(found, lags.pins)
    and every spans: List<Span> {
      if is_left(lags, plan, part, windows, spans) { is_no_later_from(part.first(), spans, found) }
    }
}

spec fn longest(plan: Plan, part: Part) -> Int {
  if part is :whole(at) and at < plan.commands.size { plan.commands[at].longest } else { 0 }
}

// Lengthening a command leaves its start alone, and delays nothing by more than its own end. So it
// still misses each window that it missed.
proof fn full_examples_suffice(envelope: Envelope, part: Part, windows: [Window]) {
  require part.command() < envelope.plan.commands.size
  claim every spans: List<Span> {
    if is_example(envelope.plan, part, windows, spans) {
      any full: List<Span> { is_full_example(envelope.plan, part, windows, [], full) }
    }
  }

  prove every spans: List<Span> {
    if is_example(envelope.plan, part, windows, spans) {
      any full: List<Span> { is_full_example(envelope.plan, part, windows, [], full) }
    }
  } by {
    if part is :whole(at) {
      full = envelope.plan.lengthened(envelope.latest, spans, at)
      prove is_full_example(envelope.plan, part, windows, [], full)
    }
  }
}

// Whether the lags are measured from the part's first moment, and are themselves a timeline.
spec fn are_from(lags: Lags, plan: Plan, part: Part) -> Bool {
  lags.are_tight(plan) and lags.anchor == part.first() and lags.lag(part.first()) <= 0
}

// Whether that timeline also has the part at its longest.
spec fn is_case(lags: Lags, plan: Plan, part: Part) -> Bool {
  are_from(lags, plan, part)
    and lags.lag(part.first()) == 0
    and lags.lag(part.last()) == longest(plan, part)
}

spec fn is_closed(window: Window, lags: Lags, length: Int) -> Bool {
  window.closes is some(mark) and lags.lag(mark.event) + mark.offset < length
}

spec fn count_closed(windows: [Window], lags: Lags, length: Int) -> Int {
  windows.count(window => is_closed(window, lags, length))
}

proof fn more_are_closed(windows: [Window], before: Lags, after: Lags, length: Int, shut: Window) {
  require after.are_within(before)
  decreases windows.size
  claim count_closed(windows, after, length) >= count_closed(windows, before, length)
  claim if windows.has(shut)
      and is_closed(shut, after, length)
      and not is_closed(shut, before, length) {
    count_closed(windows, after, length) > count_closed(windows, before, length)
  }

  if windows.size > 0 {
    more_are_closed(windows[..windows.size - 1], before, after, length, shut)
  }
}
