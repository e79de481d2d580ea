// Searches for a timeline in which a command doesn't have the state that it needs.

import ./changes { Change, Past }
import ./exposure { Subject }
import ./gaps { Envelope, Lags }
import ./partners
import ./plan { Plan }
import ./rules { Condition }
import ./seconds { Seconds }
import ./setup { Setup }
import ./timeline { Event, Span }

// A condition, as it applies to one draft.
pub type Watch {
  lead: Seconds,
  // All that change the state, in running order.
  events: List<Event>,
  // The changes to a wrong value, in a list for each setter that has any.
  faults: List<List<Change>>,
}

pub fn Watch.new(condition: Condition, setup: Setup, plan: Plan) -> Watch {
  lists = changes.by_setter(setup, plan, condition.state)
  faults = lists.map(list => list.filter(change => not condition.allowed.has(change.value)))
  Watch {
    lead: condition.lead,
    events: lists.flat_map(list => list).map(change => change.event),
    faults: faults.filter(list => not list.is_empty()),
  }
}

// An example has no change to blame if the command only starts too early in the day.
pub type Outcome = found(List<Span>, Change?) | impossible | gave_up

// Each setter that could be to blame is a case. Gives up after looking at `max_cases` of them.
pub fn find_example(envelope: Envelope, watch: Watch, at: Size, max_cases: Size) -> Outcome {
  is_later = partners.mark_later(envelope.plan, at)
  heeded = watch.events.filter(event => is_heeded(event, at, is_later))
  subject = Subject { command: at, lead: watch.lead, heeded }
  lags = envelope.lags(:start(at))

  // Most changes need no search, since they're always replaced in time, or always come too late.
  made = subject.already_made(lags)
  replaced = Past(envelope, made.reversed().max_by(event => lags.of(event)) else :day_start)
  deadline = exposure.last_second(envelope.latest[at])
  var is_cleared = copy is_later

  var count: Size = 0
  for faults in watch.faults {
    suspects = faults.filter(fault => {
      is_heeded(fault.event, at, is_cleared)
        and not replaced.has(fault.event)
        and fault.event.time_in(envelope.earliest) <= deadline
    })

    if suspects.is_empty() { continue }
    if count == max_cases { return :gave_up }
    count += 1
    if look_at(suspects, envelope, subject, lags) is some(outcome) { return outcome }

    // Delays add up over a day, until the earliest times no longer show what comes too late.
    if suspects[0].event.command() is some(setter) {
      clear_if_too_late(edit is_cleared, envelope.plan, at, lags, setter)
    }
  }

  if lags.day_start > -watch.lead { :found(lags.timeline(), none) } else { :impossible }
}

fn is_heeded(event: Event, at: Size, is_ignored: [Bool]) -> Bool {
  setter = event.command() else return true
  setter != at and not is_ignored[setter]
}

// If a setter always ends too late to matter to a command, clears all that wait on it.
fn clear_if_too_late(edit is_cleared: [Bool], plan: Plan, at: Size, lags: Lags, setter: Size) {
  if not exposure.is_always_too_late(plan, at, lags, :end(setter)) { return }
  for other, is_later in partners.mark_later(plan, setter) {
    if is_later { is_cleared[other] = true }
  }
}

// Returns an example, if one of these changes can be to blame.
fn look_at(suspects: [Change], envelope: Envelope, subject: Subject, lags: Lags) -> Outcome? {
  for suspect in suspects {
    if exposure.find(envelope, subject, copy lags, suspect.event) is some(spans) {
      return :found(spans, suspect)
    }
  }

  none
}
