// Searches for a timeline in which a command doesn't have the state that it needs.

import ./changes { Change, Past, is_listed }
import ./envelope { Envelope }
import ./exposure { Subject, are_from_start, is_in_time }
import ./lags { Lags }
import ./meaning { has_no_departures, is_closer }
import ./pins { keeps_pins }
import ./plan { Plan }
import ./state_meaning { heeds }
import ./timeline { Event, Span, time }
import ./usual
import ./waits
import ./watch { Watch, is_heeded }

// An example has no change to blame if the command only starts too early in the day.
pub type Outcome = found(List<Span>, Change?) | impossible | gave_up

// Each setter that could be to blame is a case. Gives up after looking at `max_cases` of them
// without an example. Once it has one, it tries the usual day, and then goes on until it has one
// that's close to usual.
pub fn find_example(envelope: Envelope, watch: Watch, at: Size, max_cases: Size) -> Outcome {
  require at < envelope.plan.commands.size
  proved require watch.is_consistent()
  claim match result {
    :found(spans, some(change)) => watch.blames(envelope.plan, spans, at, change)
      and is_close(watch, envelope.plan, spans, at, change)
    :found(spans, none) => (watch.is_blameless(envelope.plan, at) or envelope.usual_day == spans)
      and (every change: Change { not watch.blames(envelope.plan, spans, at, change) })
      and envelope.plan.allows(spans)
      and spans[at].start < watch.lead
      and has_no_departures(envelope.plan, at, none, spans)
    :impossible => watch.is_blameless(envelope.plan, at) and every spans: List<Span> {
      if envelope.plan.allows(spans) { spans[at].start >= watch.lead }
    }
    :gave_up => look_at.calls.size == max_cases and max_cases < watch.faults.size
  }

  claim if result is :found(spans, _) and is_usually_broken(watch, envelope, at) {
    envelope.usual_day == spans
  }

  is_later = waits.mark_later(envelope.plan, at)
  subject = watch.subject(envelope.plan, at, is_later)
  lags = Lags(envelope, :start(at))

  // Most changes need no search, since they're always replaced in time, or always come too late.
  made = subject.already_made(lags)
  replaced = Past(envelope, made.reversed().max_by(event => lags.of(event)) else :day_start)
  deadline = exposure.last_second(envelope.latest[at])
  var is_cleared = copy is_later

  prove every change: Change {
    if is_listed(watch.faults, change) and heeds(envelope.plan, at, change.event) {
      subject.heeds(change.event)
    }
  }

  prove every spans: List<Span> {
    every event: Event {
      if subject.is_exposed(envelope.plan, spans, event) {
        not replaced.holds(event) and time(envelope.earliest, event) <= deadline
      }
    }
  }

  var count: Size = 0, first: Example? = none
  for number, faults in watch.faults {
    invariant look_at.calls.size == count and count <= number and count <= max_cases
    invariant are_cleared(is_cleared, envelope.plan, at)
    invariant every done in 0..number {
      every change in watch.faults[done] {
        every spans: List<Span> {
          if watch.blames(envelope.plan, spans, at, change) {
            first is not none
              and not has_no_departures(envelope.plan, at, change.event.command(), spans)
          }
        }
      }
    }

    invariant if first is some(Example { spans, change }) {
      watch.blames(envelope.plan, spans, at, change)
        and subject.is_latest(envelope.plan, spans, change.event, [])
    }

    suspects = faults.filter(fault => {
      is_heeded(fault.event, at, is_cleared)
        and not replaced.has(fault.event)
        and fault.event.time_in(envelope.earliest) <= deadline
    })

    prove every change in suspects {
      is_listed(watch.faults, change) and heeds(envelope.plan, at, change.event)
    }

    prove every change in faults {
      every spans: List<Span> {
        if watch.blames(envelope.plan, spans, at, change) { suspects.has(change) }
      }
    }

    if suspects.is_empty() { continue }
    setter = suspects[0].event.command()
    if first is none {
      if count == max_cases { return :gave_up }
      count += 1
      first = look_at(suspects, envelope, subject, lags)
      if first is some(example) {
        if envelope.plan.with_usual.is_empty() {
          prove if envelope.usual_day is some(day) {
            meaning.is_usual_day(envelope.plan, day)
              and meaning.is_usual_day(envelope.plan, example.spans)
          }

          return :found(example.spans, example.change)
        }

        if on_usual_day(envelope, watch, subject, is_later) is some(outcome) { return outcome }
      }
    }

    if first is not none {
      // Each setter involves other commands, so one may need departures where another needs none.
      pinned = usual.pin_all(copy lags, envelope.plan, at, setter)
      if expose(suspects, envelope, subject, pinned) is some(close) {
        prove close.change.event.command() == setter
        prove has_no_departures(envelope.plan, at, setter, close.spans)
        return :found(close.spans, close.change)
      }
    }

    // Delays add up over a day, until the earliest times no longer show what comes too late.
    if setter is some(last) {
      clear_if_too_late(edit is_cleared, envelope.plan, at, lags, last)
    }
  }

  if first is some(Example { spans, change }) {
    goal = usual.Goal.exposed(subject, change.event)
    closest = usual.closest(envelope, goal, spans, at, change.event.command())
    prove every run: List<Span> {
      watch.blames(envelope.plan, run, at, change) == goal.is_met(envelope.plan, run)
    }

    prove every run: List<Span> {
      every other: Change {
        not (watch.blames(envelope.plan, run, at, other)
          and has_no_departures(envelope.plan, at, other.event.command(), run))
      }
    }

    return :found(closest, change)
  }

  if lags.day_start <= -watch.lead { return :impossible }
  on_usual_day(envelope, watch, subject, is_later)
    else :found(usual.soonest(envelope, lags, at), none)
}

// Returns the usual day as an example, if it is one.
fn on_usual_day(envelope: Envelope, watch: Watch, subject: Subject, is_later: [Bool]) -> Outcome? {
  spec plan = envelope.plan
  proved require subject.command < plan.commands.size and watch.applies_to(plan, subject)
  proved require every other, is_marked in is_later {
    is_marked == plan.waits_on(other, subject.command)
  }

  claim match result {
    some(:found(spans, blamed)) => envelope.usual_day == spans
      and plan.allows(spans)
      and has_no_departures(plan, subject.command, blamed?.event.command(), spans)
      and if blamed is some(change) {
        watch.blames(plan, spans, subject.command, change)
      } else {
        spans[subject.command].start < watch.lead
          and every change: Change { not watch.blames(plan, spans, subject.command, change) }
      }
    some(_) => false
    none => not is_usually_broken(watch, envelope, subject.command)
  }

  day = try envelope.usual_day
  suspects = watch.faults.flat_map(
    list => list.filter(fault => is_heeded(fault.event, subject.command, is_later))
  )
  prove every change: Change {
    suspects.has(change)
      == (is_listed(watch.faults, change) and heeds(plan, subject.command, change.event))
  }

  blamed = subject.first_exposed(envelope, day, suspects)
  if blamed is none and day[subject.command].start >= watch.lead { return none }
  :found(day, blamed)
}

// If a setter always ends too late to matter to a command, clears all that wait on it.
fn clear_if_too_late(edit is_cleared: [Bool], plan: Plan, at: Size, lags: Lags, setter: Size) {
  proved require are_from_start(lags, plan, at) and lags.are_sound(plan)
  proved require are_cleared(is_cleared, plan, at)
  claim are_cleared(is_cleared, plan, at)

  if not exposure.is_always_too_late(plan, at, lags, :end(setter)) { return }
  prove every other in 0..plan.commands.size {
    every spans: List<Span> {
      if plan.allows(spans) and plan.waits_on(other, setter) {
        not is_in_time(spans, at, :start(other))
      }
    }
  } by {
    waits.waiting_shows_in_times(plan, spans, other)
  }

  for other, is_later in waits.mark_later(plan, setter) {
    if is_later { is_cleared[other] = true }
  }
}

type Example { spans: List<Span>, change: Change }

// One case of the search.
fn look_at(suspects: [Change], envelope: Envelope, subject: Subject, lags: Lags) -> Example? {
  proved require can_expose(suspects, envelope.plan, subject, lags)
  claim is_answer(result, suspects, envelope.plan, subject, lags.pins)

  expose(suspects, envelope, subject, lags)
}

// Returns an example within the lags, if one of these changes can be to blame.
fn expose(suspects: [Change], envelope: Envelope, subject: Subject, lags: Lags) -> Example? {
  proved require can_expose(suspects, envelope.plan, subject, lags)
  claim is_answer(result, suspects, envelope.plan, subject, lags.pins)

  for suspect in suspects {
    if exposure.find(envelope, subject, copy lags, suspect.event) is some(spans) {
      return Example { spans, change: suspect }
    }
  }

  none
}

// ## Why it works

// Whether no run is closer to usual with this change to blame, and the example has departures only
// if every run that has any change to blame does.
spec fn is_close(watch: Watch, plan: Plan, example: [Span], at: Size, change: Change) -> Bool {
  setter = change.event.command()
  (every run: List<Span> {
    if watch.blames(plan, run, at, change) { not is_closer(plan, at, setter, run, example) }
  })
    and (has_no_departures(plan, at, setter, example) or every run: List<Span> {
      every other: Change {
        not (watch.blames(plan, run, at, other)
          and has_no_departures(plan, at, other.event.command(), run))
      }
    })
}

spec fn can_expose(suspects: [Change], plan: Plan, subject: Subject, lags: Lags) -> Bool {
  are_from_start(lags, plan, subject.command)
    and (every suspect in suspects { subject.heeds(suspect.event) })
    and every spans: List<Span> {
      if plan.allows(spans) and keeps_pins(spans, lags.pins) { lags.hold_in(spans) }
    }
}

spec fn is_answer(
  example: Example?,
  suspects: [Change],
  plan: Plan,
  subject: Subject,
  pins: [Int?],
) -> Bool {
  match example {
    some(Example { spans, change }) =>
      suspects.has(change) and subject.is_latest(plan, spans, change.event, pins)
    none => every suspect in suspects {
      every spans: List<Span> {
        not (subject.is_exposed(plan, spans, suspect.event) and keeps_pins(spans, pins))
      }
    }
  }
}

spec fn is_usually_broken(watch: Watch, envelope: Envelope, at: Size) -> Bool {
  envelope.usual_day is some(day)
    and (time(day, :start(at)) < watch.lead
      or any change: Change { watch.blames(envelope.plan, day, at, change) })
}

// Whether the marked commands are all that wait on this one, and others that always start too late.
spec fn are_cleared(is_cleared: [Bool], plan: Plan, at: Size) -> Bool {
  is_cleared.size == plan.commands.size and every other in 0..plan.commands.size {
    if plan.waits_on(other, at) {
      is_cleared[other]
    } else {
      every spans: List<Span> {
        if is_cleared[other] and plan.allows(spans) { not is_in_time(spans, at, :start(other)) }
      }
    }
  }
}
