// Searches for a timeline in which a command is exposed to one change of a state: the change comes
// before the command is over, and no other has replaced it when the command starts to need the
// state.
//
// As in search.stet, times are measured from the command's start, everything begins as late as it
// can be, and there's never a choice to make. A change that's too late has to move back. A rival
// that has been made even then can't be put off, so it has to come no later than the change.

import ./changes
import ./gaps { Envelope, Lags }
import ./plan { Plan }
import ./seconds { Seconds }
import ./timeline { Event, Span }

// A command that needs a state from `lead` seconds before its start, and the changes that it heeds.
pub data Subject { command: Size, lead: Seconds, heeded: List<Event> }

// Returns the changes that are made by the time it needs the state, in every run within the lags.
pub fn Subject.already_made(self, lags: Lags) -> List<Event> {
  @heeded.filter(event => lags.of(event) <= -@lead)
}

// The last second in which a change still matters to a command.
pub fn last_second(span: Span) -> Int { max(span.start, span.end - 1) }

// Whether an event never comes in time to matter to a command, whose start the lags are measured
// from.
pub fn is_always_too_late(plan: Plan, at: Size, lags: Lags, event: Event) -> Bool {
  deadline = last_second(lags.spans[at])
  if lags.of(event) <= deadline { return false }

  var hurried = copy lags
  hurried.cap(event, deadline)
  hurried.tighten(plan)
  hurried.of(:start(at)) < 0
}

// `lags` are measured from the subject's start.
pub fn find(envelope: Envelope, subject: Subject, take lags: Lags, change: Event) -> List<Span>? {
  least = -envelope.latest[subject.command].start
  while lags.of(:start(subject.command)) >= 0 {
    deadline = last_second(lags.spans[subject.command])
    if lags.of(change) > deadline {
      lags.cap(change, deadline)
    } else {
      rivals = subject.already_made(lags)
      if changes.leads_to_any(envelope.plan, change, rivals) { return none }
      if rivals.all(rival => lags.of(rival) <= lags.of(change)) { return lags.timeline() }
      most = try latest_win(envelope.plan, lags, change, rivals, least)
      lags.cap_all(rivals + [change], most)
    }

    lags.tighten(envelope.plan)
  }

  none
}

// Returns the greatest lag, from `least` up, at which the change can come with no rival after it.
// Moving a rival back may drag the change back too, so chasing it could take a step for each second
// of a range. This halves the range instead.
fn latest_win(plan: Plan, lags: Lags, change: Event, rivals: [Event], least: Int) -> Int? {
  var low = least, high = lags.of(change)
  if can_win(plan, lags, change, rivals, high) { return high }
  if not can_win(plan, lags, change, rivals, low) { return none }

  while high - low > 1 {
    middle = low + (high - low) / 2
    if can_win(plan, lags, change, rivals, middle) { low = middle } else { high = middle }
  }

  low
}

// It's false only if no run within the lags has the change at least this late, and no rival later.
fn can_win(plan: Plan, lags: Lags, change: Event, rivals: [Event], lag: Int) -> Bool {
  changes.can_outlast(lags.seen_from(change, lag), plan, rivals)
}
