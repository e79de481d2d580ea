// Searches for a timeline in which a command doesn't have the state that it needs.

import ./changes { Change, Past, has_one_setter, is_listed }
import ./envelope { Envelope }
import ./exposure { Rival, Subject, are_from_start, is_in_time }
import ./instants
import ./lags { Lags }
import ./meaning { has_no_departures, is_closer }
import ./pins { keeps_pins }
import ./plan { Plan }
import ./rules { Condition }
import ./seconds { Seconds }
import ./setup { Setup }
import ./state_meaning { has_wrong_value, heeds, is_to_blame, sets }
import ./timeline { Event, Span, time }
import ./usual
import ./waits

// A condition, as it applies to one draft.
pub type Watch {
  lead: Seconds,
  // All that change the state, in running order.
  steps: List<Step>,
  // The changes to a wrong value, in a list for each setter that has any.
  faults: List<List<Change>>,
}

// A change, and whether the condition allows the value that it sets.
data Step { event: Event, is_allowed: Bool }

pub spec fn Watch.stands_for(self, condition: Condition, setup: Setup, plan: Plan) -> Bool {
  @lead == condition.lead
    and @faults.size <= plan.commands.size + 1
    and (every list in @faults { has_one_setter(list) })
    and (every step: Step {
      @steps.has(step) == any value: Text {
        sets(setup, plan.commands, step.event, condition.state, value)
          and condition.allowed.has(value) == step.is_allowed
      }
    })
    and every change: Change {
      is_listed(@faults, change)
        == (sets(setup, plan.commands, change.event, condition.state, change.value)
          and not condition.allowed.has(change.value))
    }
}

pub fn Watch.new(condition: Condition, setup: Setup, plan: Plan) -> Watch {
  claim result.stands_for(condition, setup, plan)

  lists = changes.by_setter(setup, plan, condition.state)
  faults = lists.map(list => list.filter(change => not condition.allowed.has(change.value)))
  steps = lists
    .flat_map(list => list)
    .map(change => Step { event: change.event, is_allowed: condition.allowed.has(change.value) })

  Watch { lead: condition.lead, steps, faults: faults.filter(list => not list.is_empty()) }
}

// Returns the condition as it applies to one command. `is_later` marks those that wait on it.
fn Watch.subject(self, plan: Plan, at: Size, is_later: [Bool]) -> Subject {
  proved require at < plan.commands.size and is_later.size == plan.commands.size
  proved require every other, is_marked in is_later { is_marked == plan.waits_on(other, at) }
  claim result.command == at and @applies_to(plan, result)
  claim every step in @steps {
    if heeds(plan, at, step.event) { result.heeds(step.event) }
  }

  // A `for` already keeps any change in the command's own second from helping it.
  can_tie = plan.commands[at].is_instant() and @lead == 0
  is_earlier: List<Bool> = if can_tie { waits.mark_earlier(plan, at) } else { [] }
  var rivals = List<Rival>()
  rivals.reserve(@steps.size)
  for step in @steps {
    if not is_heeded(step.event, at, is_later) { continue }
    loses_tie =
      can_tie and step.is_allowed and instants.change_loses_tie(plan, step.event, is_earlier)
    rivals.push(Rival { event: step.event, lead: if loses_tie { 1 } else { @lead } })
  }

  prove every rival in rivals {
    heeds(plan, at, rival.event) and any step in @steps { rival == @rival(plan, at, step) }
  }

  prove every step in @steps {
    if heeds(plan, at, step.event) { rivals.has(@rival(plan, at, step)) }
  }

  Subject { command: at, rivals }
}

// An example has no change to blame if the command only starts too early in the day.
pub type Outcome = found(List<Span>, Change?) | impossible | gave_up

// Each setter that could be to blame is a case. Gives up after looking at `max_cases` of them
// without an example. Once it has one, it tries the usual day, and then goes on until it has one
// that's close to usual.
pub fn find_example(envelope: Envelope, watch: Watch, at: Size, max_cases: Size) -> Outcome {
  require at < envelope.plan.commands.size
  proved require every change: Change {
    if is_listed(watch.faults, change) {
      watch.steps.has(Step { event: change.event, is_allowed: false })
    }
  }

  proved require every list in watch.faults { has_one_setter(list) }
  claim match result {
    :found(spans, some(change)) => watch.blames(envelope.plan, spans, at, change)
      and watch.is_close(envelope.plan, spans, at, change)
    :found(spans, none) => (watch.is_blameless(envelope.plan, at) or envelope.usual_day == spans)
      and (every change: Change { not watch.blames(envelope.plan, spans, at, change) })
      and envelope.plan.allows(spans)
      and spans[at].start < watch.lead
      and has_no_departures(envelope.plan, at, none, spans)
    :impossible => watch.is_blameless(envelope.plan, at) and every spans: List<Span> {
      if envelope.plan.allows(spans) { spans[at].start >= watch.lead }
    }
    :gave_up => look_at.calls.size == max_cases and max_cases < watch.faults.size
  }

  claim if result is :found(spans, _) and watch.is_usually_broken(envelope, at) {
    envelope.usual_day == spans
  }

  is_later = waits.mark_later(envelope.plan, at)
  subject = watch.subject(envelope.plan, at, is_later)
  lags = Lags(envelope, :start(at))

  // Most changes need no search, since they're always replaced in time, or always come too late.
  made = subject.already_made(lags)
  replaced = Past(envelope, made.reversed().max_by(event => lags.of(event)) else :day_start)
  deadline = exposure.last_second(envelope.latest[at])
  var is_cleared = copy is_later

  prove every change: Change {
    if is_listed(watch.faults, change) and heeds(envelope.plan, at, change.event) {
      subject.heeds(change.event)
    }
  }

  prove every spans: List<Span> {
    every event: Event {
      if subject.is_exposed(envelope.plan, spans, event) {
        not replaced.holds(event) and time(envelope.earliest, event) <= deadline
      }
    }
  }

  var count: Size = 0, first: Example? = none
  for number, faults in watch.faults {
    invariant look_at.calls.size == count and count <= number and count <= max_cases
    invariant are_cleared(is_cleared, envelope.plan, at)
    invariant every done in 0..number {
      every change in watch.faults[done] {
        every spans: List<Span> {
          if watch.blames(envelope.plan, spans, at, change) {
            first is not none
              and not has_no_departures(envelope.plan, at, change.event.command(), spans)
          }
        }
      }
    }

    invariant if first is some(Example { spans, change }) {
      watch.blames(envelope.plan, spans, at, change)
        and subject.is_latest(envelope.plan, spans, change.event, [])
    }

    suspects = faults.filter(fault => {
      is_heeded(fault.event, at, is_cleared)
        and not replaced.has(fault.event)
        and fault.event.time_in(envelope.earliest) <= deadline
    })

    prove every change in suspects {
      is_listed(watch.faults, change) and heeds(envelope.plan, at, change.event)
    }

    prove every change in faults {
      every spans: List<Span> {
        if watch.blames(envelope.plan, spans, at, change) { suspects.has(change) }
      }
    }

    if suspects.is_empty() { continue }
    setter = suspects[0].event.command()
    if first is none {
      if count == max_cases { return :gave_up }
      count += 1
      first = look_at(suspects, envelope, subject, lags)
      if first is some(example) {
        if envelope.plan.with_usual.is_empty() {
          prove if envelope.usual_day is some(day) {
            meaning.is_usual_day(envelope.plan, day)
              and meaning.is_usual_day(envelope.plan, example.spans)
          }

          return :found(example.spans, example.change)
        }

        if on_usual_day(envelope, watch, subject, is_later) is some(outcome) { return outcome }
      }
    }

    if first is not none {
      // Each setter involves other commands, so one may need departures where another needs none.
      pinned = usual.pin_all(copy lags, envelope.plan, at, setter)
      if expose(suspects, envelope, subject, pinned) is some(close) {
        prove close.change.event.command() == setter
        prove has_no_departures(envelope.plan, at, setter, close.spans)
        return :found(close.spans, close.change)
      }
    }

    // Delays add up over a day, until the earliest times no longer show what comes too late.
    if setter is some(last) {
      clear_if_too_late(edit is_cleared, envelope.plan, at, lags, last)
    }
  }

  if first is some(Example { spans, change }) {
    goal = usual.Goal.exposed(subject, change.event)
    closest = usual.closest(envelope, goal, spans, at, change.event.command())
    prove every run: List<Span> {
      watch.blames(envelope.plan, run, at, change) == goal.is_met(envelope.plan, run)
    }

    prove every run: List<Span> {
      every other: Change {
        not (watch.blames(envelope.plan, run, at, other)
          and has_no_departures(envelope.plan, at, other.event.command(), run))
      }
    }

    return :found(closest, change)
  }

  if lags.day_start <= -watch.lead { return :impossible }
  on_usual_day(envelope, watch, subject, is_later)
    else :found(usual.soonest(envelope, lags, at), none)
}

// Returns the usual day as an example, if it is one.
fn on_usual_day(envelope: Envelope, watch: Watch, subject: Subject, is_later: [Bool]) -> Outcome? {
  spec plan = envelope.plan
  proved require subject.command < plan.commands.size and watch.applies_to(plan, subject)
  proved require every other, is_marked in is_later {
    is_marked == plan.waits_on(other, subject.command)
  }

  claim match result {
    some(:found(spans, blamed)) => envelope.usual_day == spans
      and plan.allows(spans)
      and has_no_departures(plan, subject.command, blamed?.event.command(), spans)
      and if blamed is some(change) {
        watch.blames(plan, spans, subject.command, change)
      } else {
        spans[subject.command].start < watch.lead
          and every change: Change { not watch.blames(plan, spans, subject.command, change) }
      }
    some(_) => false
    none => not watch.is_usually_broken(envelope, subject.command)
  }

  day = try envelope.usual_day
  suspects = watch.faults.flat_map(
    list => list.filter(fault => is_heeded(fault.event, subject.command, is_later))
  )
  prove every change: Change {
    suspects.has(change)
      == (is_listed(watch.faults, change) and heeds(plan, subject.command, change.event))
  }

  blamed = subject.first_exposed(envelope, day, suspects)
  if blamed is none and day[subject.command].start >= watch.lead { return none }
  :found(day, blamed)
}

fn is_heeded(event: Event, at: Size, is_ignored: [Bool]) -> Bool {
  setter = event.command() else return true
  setter != at and not is_ignored[setter]
}

// If a setter always ends too late to matter to a command, clears all that wait on it.
fn clear_if_too_late(edit is_cleared: [Bool], plan: Plan, at: Size, lags: Lags, setter: Size) {
  proved require are_from_start(lags, plan, at) and lags.are_sound(plan)
  proved require are_cleared(is_cleared, plan, at)
  claim are_cleared(is_cleared, plan, at)

  if not exposure.is_always_too_late(plan, at, lags, :end(setter)) { return }
  prove every other in 0..plan.commands.size {
    every spans: List<Span> {
      if plan.allows(spans) and plan.waits_on(other, setter) {
        not is_in_time(spans, at, :start(other))
      }
    }
  } by {
    waits.waiting_shows_in_times(plan, spans, other)
  }

  for other, is_later in waits.mark_later(plan, setter) {
    if is_later { is_cleared[other] = true }
  }
}

type Example { spans: List<Span>, change: Change }

// One case of the search.
fn look_at(suspects: [Change], envelope: Envelope, subject: Subject, lags: Lags) -> Example? {
  proved require can_expose(suspects, envelope.plan, subject, lags)
  claim is_answer(result, suspects, envelope.plan, subject, lags.pins)

  expose(suspects, envelope, subject, lags)
}

// Returns an example within the lags, if one of these changes can be to blame.
fn expose(suspects: [Change], envelope: Envelope, subject: Subject, lags: Lags) -> Example? {
  proved require can_expose(suspects, envelope.plan, subject, lags)
  claim is_answer(result, suspects, envelope.plan, subject, lags.pins)

  for suspect in suspects {
    if exposure.find(envelope, subject, copy lags, suspect.event) is some(spans) {
      return Example { spans, change: suspect }
    }
  }

  none
}

// ## Why it works

spec fn Watch.blames(self, plan: Plan, spans: [Span], at: Size, change: Change) -> Bool {
  plan.allows(spans)
    and is_listed(@faults, change)
    and heeds(plan, at, change.event)
    and is_in_time(spans, at, change.event)
    and every other: Event {
      not (@has_made(plan, spans, at, other)
        and state_meaning.comes_before(plan, spans, change.event, other))
    }
}

spec fn Watch.has_made(self, plan: Plan, spans: [Span], at: Size, event: Event) -> Bool {
  heeds(plan, at, event) and any step in @steps {
    step.event == event
      and time(spans, event) <= time(spans, :start(at)) - @rival(plan, at, step).lead
  }
}

// Whether a fault is to blame exactly when the subject heeds it and is exposed to it.
spec fn Watch.applies_to(self, plan: Plan, subject: Subject) -> Bool {
  every spans: List<Span> {
    every change: Change {
      @blames(plan, spans, subject.command, change)
        == (is_listed(@faults, change)
          and heeds(plan, subject.command, change.event)
          and subject.is_exposed(plan, spans, change.event))
    }
  }
}

spec fn Watch.rival(self, plan: Plan, at: Size, step: Step) -> Rival {
  loses_tie = @lead == 0 and step.is_allowed and state_meaning.loses_tie(plan, at, step.event)
  Rival { event: step.event, lead: if loses_tie { 1 } else { @lead } }
}

// Whether no run is closer to usual with this change to blame, and the example has departures only
// if every run that has any change to blame does.
spec fn Watch.is_close(self, plan: Plan, example: [Span], at: Size, change: Change) -> Bool {
  setter = change.event.command()
  (every run: List<Span> {
    if @blames(plan, run, at, change) { not is_closer(plan, at, setter, run, example) }
  })
    and (has_no_departures(plan, at, setter, example) or every run: List<Span> {
      every other: Change {
        not (@blames(plan, run, at, other)
          and has_no_departures(plan, at, other.event.command(), run))
      }
    })
}

spec fn can_expose(suspects: [Change], plan: Plan, subject: Subject, lags: Lags) -> Bool {
  are_from_start(lags, plan, subject.command)
    and (every suspect in suspects { subject.heeds(suspect.event) })
    and every spans: List<Span> {
      if plan.allows(spans) and keeps_pins(spans, lags.pins) { lags.hold_in(spans) }
    }
}

spec fn is_answer(
  example: Example?,
  suspects: [Change],
  plan: Plan,
  subject: Subject,
  pins: [Int?],
) -> Bool {
  match example {
    some(Example { spans, change }) =>
      suspects.has(change) and subject.is_latest(plan, spans, change.event, pins)
    none => every suspect in suspects {
      every spans: List<Span> {
        not (subject.is_exposed(plan, spans, suspect.event) and keeps_pins(spans, pins))
      }
    }
  }
}

spec fn Watch.is_blameless(self, plan: Plan, at: Size) -> Bool {
  every spans: List<Span> {
    every change: Change { not @blames(plan, spans, at, change) }
  }
}

spec fn Watch.is_usually_broken(self, envelope: Envelope, at: Size) -> Bool {
  envelope.usual_day is some(day)
    and (time(day, :start(at)) < @lead
      or any change: Change { @blames(envelope.plan, day, at, change) })
}

// Whether the marked commands are all that wait on this one, and others that always start too late.
spec fn are_cleared(is_cleared: [Bool], plan: Plan, at: Size) -> Bool {
  is_cleared.size == plan.commands.size and every other in 0..plan.commands.size {
    if plan.waits_on(other, at) {
      is_cleared[other]
    } else {
      every spans: List<Span> {
        if is_cleared[other] and plan.allows(spans) { not is_in_time(spans, at, :start(other)) }
      }
    }
  }
}

pub proof fn blames_rightly(
  watch: Watch,
  condition: Condition,
  setup: Setup,
  plan: Plan,
  at: Size,
) {
  require watch.stands_for(condition, setup, plan)
  claim every spans: List<Span> {
    every change: Change {
      watch.blames(plan, spans, at, change)
        == (plan.allows(spans)
          and is_to_blame(condition, setup, plan, spans, at, change.event, change.value))
    }
  }

  claim every spans: List<Span> {
    if watch.is_blameless(plan, at) and plan.allows(spans) {
      not has_wrong_value(condition, setup, plan, spans, at)
    }
  }

  prove every event: Event {
    every value: Text {
      if sets(setup, plan.commands, event, condition.state, value) {
        watch.steps.has(Step { event, is_allowed: condition.allowed.has(value) })
      }
    }
  }
}
