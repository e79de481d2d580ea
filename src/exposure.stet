// Searches for a timeline in which a command is exposed to one change of a state: the change comes
// before the command is over, and no other has replaced it when the command starts to need the
// state.
//
// As in search.stet, times are measured from the command's start, everything begins as late as it
// can be, and there's never a choice to make. A change that's too late has to move back. A rival
// that has been made even then can't be put off, so it has to come no later than the change.

import ./changes { Change, Past }
import ./envelope { Envelope }
import ./lags { Lags }
import ./pins { keeps_pins }
import ./plan { Plan }
import ./seconds { Seconds }
import ./state_meaning { comes_before }
import ./timeline { Event, Span, are_over_by, is_no_later_from, time }

// A change that replaces those before it, if it's made at least `lead` seconds before a command
// starts.
pub data Rival { event: Event, lead: Seconds }

// A command that needs a state, and the changes that it heeds.
pub data Subject { command: Size, rivals: List<Rival> }

pub spec fn Subject.heeds(self, event: Event) -> Bool {
  any rival in @rivals { rival.event == event }
}

// Returns the changes that are made by the time it needs the state, in every run within the lags.
pub fn Subject.already_made(self, lags: Lags) -> List<Event> {
  claim every event: Event {
    result.has(event)
      == any rival in @rivals { rival.event == event and lags.lag(event) <= -rival.lead }
  }

  claim every rival in @rivals { rival.event.is_among(lags.spans.size) }

  var made = List<Event>()
  for rival in @rivals {
    if lags.of(rival.event) <= -rival.lead { made.push(rival.event) }
  }

  made
}

// Returns the first of these changes that the subject is exposed to in one timeline.
pub fn Subject.first_exposed(
  self,
  envelope: Envelope,
  spans: [Span],
  suspects: [Change],
) -> Change? {
  proved require envelope.plan.allows(spans) and @command < spans.size
  claim if result is some(change) {
    suspects.has(change) and @is_exposed(envelope.plan, spans, change.event)
  } else {
    every change in suspects { not @is_exposed(envelope.plan, spans, change.event) }
  }

  start = spans[@command].start
  made = @rivals
    .filter(rival => rival.event.time_in(spans) <= start - rival.lead)
    .map(rival => rival.event)
  last = made.reversed().max_by(event => event.time_in(spans)) else :day_start

  // This spares a pass through the draft for most changes that share the last one's second.
  replaced = Past(envelope, last)
  for suspect in suspects {
    is_exposed = last.time_in(spans) <= suspect.event.time_in(spans) <= last_second(spans[@command])
      and not replaced.has(suspect.event)
      and not changes.leads_to_any(envelope.plan, suspect.event, made)
    prove is_exposed == @is_exposed(envelope.plan, spans, suspect.event)
    if is_exposed { return suspect }
  }

  none
}

// Whether the change comes in time to matter, and hasn't been replaced when the state is needed.
pub spec fn Subject.is_exposed(self, plan: Plan, spans: [Span], change: Event) -> Bool {
  plan.allows(spans) and is_in_time(spans, @command, change) and every rival in @rivals {
    time(spans, rival.event) > time(spans, :start(@command)) - rival.lead
      or not comes_before(plan, spans, change, rival.event)
  }
}

// Whether this is such a run that keeps the pins, and no other has anything later.
pub spec fn Subject.is_latest(
  self,
  plan: Plan,
  found: [Span],
  change: Event,
  pins: [Int?],
) -> Bool {
  @is_exposed(plan, found, change) and keeps_pins(found, pins) and every spans: List<Span> {
    if @is_exposed(plan, spans, change) and keeps_pins(spans, pins) {
      is_no_later_from(:start(@command), spans, found)
    }
  }
}

pub spec fn is_in_time(spans: [Span], at: Size, event: Event) -> Bool {
  time(spans, event) <= max(time(spans, :start(at)), time(spans, :end(at)) - 1)
}

// Whether the lags are measured from a command's start, and are themselves a timeline.
pub spec fn are_from_start(lags: Lags, plan: Plan, at: Size) -> Bool {
  at < plan.commands.size
    and lags.are_tight(plan)
    and lags.anchor == :start(at)
    and lags.lag(:start(at)) <= 0
}

// The last second in which a change still matters to a command.
pub fn last_second(span: Span) -> Int { max(span.start, span.end - 1) }

// Whether an event never comes in time to matter to a command, whose start the lags are measured
// from.
pub fn is_always_too_late(plan: Plan, at: Size, lags: Lags, event: Event) -> Bool {
  proved require are_from_start(lags, plan, at) and lags.are_sound(plan)
  claim every spans: List<Span> {
    if result and plan.allows(spans) { not is_in_time(spans, at, event) }
  }

  deadline = last_second(lags.spans[at])
  if lags.of(event) <= deadline { return false }

  var hurried = copy lags
  hurried.cap(event, deadline)
  hurried.tighten(plan)
  hurried.of(:start(at)) < 0
}

// Returns the latest such timeline within the lags, which are measured from the subject's start.
pub fn find(envelope: Envelope, subject: Subject, take lags: Lags, change: Event) -> List<Span>? {
  proved require are_from_start(lags, envelope.plan, subject.command)
  proved require subject.heeds(change)
  claim if result is some(found) {
    subject.is_exposed(envelope.plan, found, change) and keeps_pins(found, old lags.pins)
  }

  claim every spans: List<Span> {
    if subject.is_exposed(envelope.plan, spans, change) and (old lags).hold_in(spans) {
      result is some(found) and is_no_later_from(:start(subject.command), spans, found)
    }
  }

  least = -envelope.latest[subject.command].start
  while lags.of(:start(subject.command)) >= 0 {
    decreases room_to_fall(subject.rivals, lags, least)
    invariant are_from_start(lags, envelope.plan, subject.command) and lags.pins == old lags.pins
    invariant every spans: List<Span> {
      if subject.is_exposed(envelope.plan, spans, change) and (old lags).hold_in(spans) {
        lags.hold_in(spans)
      }
    }

    spec before = lags
    deadline = last_second(lags.spans[subject.command])
    if lags.of(change) > deadline {
      lags.cap(change, deadline)
    } else {
      rivals = subject.already_made(lags)
      if changes.leads_to_any(envelope.plan, change, rivals) { return none }
      if rivals.all(rival => lags.of(rival) <= lags.of(change)) {
        found = lags.timeline()

        // Without this step, the proof takes a long search.
        prove every at in 0..found.size { envelope.plan.allows_span(found, at) }
        return found
      }

      prove every spans: List<Span> {
        if subject.is_exposed(envelope.plan, spans, change) and (old lags).hold_in(spans) {
          wins(envelope.plan, lags, change, rivals, least, spans)
        }
      }

      most = try latest_win(envelope, lags, change, rivals, least)
      lags.cap_all(rivals + [change], most)
    }

    prove any rival in subject.rivals {
      least <= before.lag(rival.event) and lags.lag(rival.event) < before.lag(rival.event)
    }

    lags.tighten(envelope.plan)
    proof room_shrinks(subject.rivals, before, lags, least)
  }

  none
}

// Returns the greatest lag, from `least` up, at which the change can come with no rival after it.
// Moving a rival back may drag the change back too, so chasing it could take a step for each second
// of a range. This halves the range instead.
fn latest_win(envelope: Envelope, lags: Lags, change: Event, rivals: [Event], least: Int) -> Int? {
  proved require lags.spans.size == envelope.plan.commands.size
  claim if result is some(most) { least <= most <= lags.lag(change) }
  claim every spans: List<Span> {
    not wins(
      envelope.plan,
      lags,
      change,
      rivals,
      if result is some(most) { most + 1 } else { least },
      spans,
    )
  }

  var low = least, high = lags.of(change)
  if high < low { return none }
  if can_win(envelope, lags, change, rivals, high) { return high }
  if not can_win(envelope, lags, change, rivals, low) { return none }

  while high - low > 1 {
    // A run that wins at one lag counts for each lower one too, so none wins from `high` up.
    invariant every spans: List<Span> { not wins(envelope.plan, lags, change, rivals, high, spans) }

    middle = low + (high - low) / 2
    if can_win(envelope, lags, change, rivals, middle) { low = middle } else { high = middle }
  }

  low
}

// It's false only if no run within the lags has the change at least this late, and no rival later.
fn can_win(envelope: Envelope, lags: Lags, change: Event, rivals: [Event], lag: Int) -> Bool {
  proved require lags.spans.size == envelope.plan.commands.size
  claim every spans: List<Span> {
    if wins(envelope.plan, lags, change, rivals, lag, spans) { result }
  }

  changes.can_outlast(lags.seen_from(change, lag), envelope, rivals)
}

// ## Why it works

spec fn wins(
  plan: Plan,
  lags: Lags,
  change: Event,
  rivals: [Event],
  lag: Int,
  spans: [Span],
) -> Bool {
  plan.allows(spans)
    and lags.hold_in(spans)
    and time(spans, change) - time(spans, lags.anchor) >= lag
    and are_over_by(spans, rivals, time(spans, change))
}

spec fn room_to_fall(rivals: [Rival], lags: Lags, least: Int) -> Int {
  claim result >= 0

  rivals.sum(rival => max(lags.lag(rival.event) - least + 1, 0))
}

proof fn room_shrinks(rivals: [Rival], before: Lags, after: Lags, least: Int) {
  require after.are_within(before)
  decreases rivals.size
  claim room_to_fall(rivals, after, least) <= room_to_fall(rivals, before, least)
  claim if (any rival in rivals {
    least <= before.lag(rival.event) and after.lag(rival.event) < before.lag(rival.event)
  }) {
    room_to_fall(rivals, after, least) < room_to_fall(rivals, before, least)
  }

  if rivals.size > 0 {
    room_shrinks(rivals[..rivals.size - 1], before, after, least)
  }
}
