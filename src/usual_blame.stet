// Chooses the example for a command that's already flagged under an `only while` rule.
//
// Each setter involves other commands, so one may need departures from the usual durations where
// another needs none. The example may then blame another change than the one that was found first.

import ./changes { Change, is_listed }
import ./conditions { Breach }
import ./envelope { Envelope }
import ./inquiry { Inquiry }
import ./meaning { has_no_departures, is_closer }
import ./plan { Plan }
import ./state_meaning { heeds }
import ./timeline { Span, time }
import ./usual
import ./watch { Watch }

// An example has no change to blame if the command only starts too early in the day.
pub data Example { spans: List<Span>, blamed: Change? }

// Returns the example that's closest to usual. `first` and `blameless` are what the search found.
pub fn closest(
  edit inquiry: Inquiry,
  envelope: Envelope,
  watch: Watch,
  take first: Breach,
  blameless: Size,
) -> Example {
  spec plan = envelope.plan
  proved require inquiry.is_about(envelope, watch)
  proved require first.is_first(plan, watch, inquiry.subject, blameless)
  claim result.is_real(plan, watch, inquiry.subject.command)
  claim is_close(result, plan, watch, inquiry.subject.command)
  claim if is_usually_broken(envelope, watch, inquiry.subject.command) {
    envelope.usual_day == result.spans
  }

  // With no usual durations nothing can depart, and a usual day would be the draft's only run. So
  // the rest would only take time to come back to this example.
  if envelope.plan.with_usual.is_empty() {
    prove if envelope.usual_day is some(day) {
      meaning.is_usual_day(plan, day) and meaning.is_usual_day(plan, first.spans)
    }

    return Example { spans: first.spans, blamed: first.change }
  }

  if on_usual_day(inquiry, envelope, watch) is some(example) { return example }
  if without_departures(edit inquiry, envelope, watch, blameless) is some(example) {
    return example
  }

  // Every change needs some departures, so the first keeps the blame.
  at = inquiry.subject.command
  Breach { spans, change } = take first
  goal = usual.Goal.exposed(inquiry.subject, change.event)

  Example {
    spans: usual.closest(envelope, goal, spans, at, change.event.command()),
    blamed: change,
  }
}

// Returns the example for a command that never finds a wrong value, and only starts too early.
pub fn too_early(take inquiry: Inquiry, envelope: Envelope, watch: Watch) -> Example {
  spec plan = envelope.plan
  spec at = (old inquiry).subject.command
  proved require inquiry.is_about(envelope, watch)
  proved require watch.is_blameless(plan, at) and envelope.earliest[at].start < watch.lead
  claim result.is_real(plan, watch, at) and is_as_usual(result, plan, at)
  claim if is_usually_broken(envelope, watch, at) { envelope.usual_day == result.spans }

  if on_usual_day(inquiry, envelope, watch) is some(example) { return example }
  command = inquiry.subject.command
  Example { spans: usual.soonest(envelope, inquiry.into_lags(), command), blamed: none }
}

// Returns the usual day as an example, if it is one.
fn on_usual_day(inquiry: Inquiry, envelope: Envelope, watch: Watch) -> Example? {
  spec plan = envelope.plan
  spec at = inquiry.subject.command
  proved require inquiry.is_about(envelope, watch)
  claim if result is some(example) {
    envelope.usual_day == example.spans
      and example.is_real(plan, watch, at)
      and is_as_usual(example, plan, at)
  } else {
    not is_usually_broken(envelope, watch, at)
  }

  day = try envelope.usual_day
  var suspects = List<Change>()
  for number in 0..watch.faults.size {
    invariant every change in suspects {
      is_listed(watch.faults, change) and heeds(plan, at, change.event)
    }

    invariant every done in 0..number {
      every change in watch.faults[done] {
        if watch.blames(plan, day, at, change) { suspects.has(change) }
      }
    }

    suspects.append(inquiry.suspects(envelope, watch, number))
  }

  blamed = inquiry.subject.first_exposed(envelope, day, suspects)
  if blamed is none and day[inquiry.subject.command].start >= watch.lead { return none }
  Example { spans: day, blamed }
}

// Returns an example for the first setter that can be blamed with no departures at all.
fn without_departures(
  edit inquiry: Inquiry,
  envelope: Envelope,
  watch: Watch,
  blameless: Size,
) -> Example? {
  spec plan = envelope.plan
  spec at = (old inquiry).subject.command
  proved require inquiry.is_about(envelope, watch)
  proved require conditions.are_blameless(plan, watch, at, blameless)
  claim inquiry.is_about(envelope, watch)
  claim if result is some(example) {
    example.is_real(plan, watch, at) and is_as_usual(example, plan, at)
  } else {
    every change: Change { needs_departures(change, plan, watch, at) }
  }

  for number in blameless..watch.faults.size {
    invariant every done in 0..number {
      every change in watch.faults[done] { needs_departures(change, plan, watch, at) }
    }

    suspects = inquiry.suspects(envelope, watch, number)
    if suspects.is_empty() { continue }
    setter = suspects[0].event.command()
    pinned = usual.pin_all(copy inquiry.lags, envelope.plan, inquiry.subject.command, setter)
    if conditions.expose(suspects, envelope, inquiry.subject, pinned) is some(found) {
      return Example { spans: found.spans, blamed: found.change }
    }

    inquiry.clear_if_too_late(envelope, proof_only(watch), suspects[0])
  }

  none
}

// ## Why it works

// Whether it breaks the condition, and names a change to blame if it has any.
spec fn Example.is_real(self, plan: Plan, watch: Watch, at: Size) -> Bool {
  if @blamed is some(change) { return watch.blames(plan, @spans, at, change) }
  plan.allows(@spans)
    and time(@spans, :start(at)) < watch.lead
    and every change: Change { not watch.blames(plan, @spans, at, change) }
}

spec fn is_usually_broken(envelope: Envelope, watch: Watch, at: Size) -> Bool {
  envelope.usual_day is some(day)
    and (time(day, :start(at)) < watch.lead
      or any change: Change { watch.blames(envelope.plan, day, at, change) })
}

spec fn is_as_usual(example: Example, plan: Plan, at: Size) -> Bool {
  has_no_departures(plan, at, example.blamed?.event.command(), example.spans)
}

spec fn needs_departures(change: Change, plan: Plan, watch: Watch, at: Size) -> Bool {
  every run: List<Span> {
    not (watch.blames(plan, run, at, change)
      and has_no_departures(plan, at, change.event.command(), run))
  }
}

// Whether the example has no departures, or else every change needs some, and no run is closer to
// usual with the same one to blame.
spec fn is_close(example: Example, plan: Plan, watch: Watch, at: Size) -> Bool {
  if is_as_usual(example, plan, at) { return true }
  change = example.blamed else return false
  (every other: Change { needs_departures(other, plan, watch, at) }) and every run: List<Span> {
    if watch.blames(plan, run, at, change) {
      not is_closer(plan, at, change.event.command(), run, example.spans)
    }
  }
}
