// Turns an `only while` rule's condition into the changes that a draft's commands have to heed.

import ./changes { Change, has_one_setter, is_listed }
import ./exposure { Rival, Subject, is_in_time }
import ./instants
import ./plan { Plan }
import ./rules { Condition }
import ./seconds { Seconds }
import ./setup { Setup }
import ./state_meaning { has_wrong_value, heeds, is_to_blame, sets }
import ./timeline { Event, Span, time }
import ./waits

// A condition, as it applies to one draft.
pub type Watch {
  pub readonly lead: Seconds,
  // All that change the state, in running order.
  steps: List<Step>,
  // The changes to a wrong value, in a list for each setter that has any.
  pub readonly faults: List<List<Change>>,
}

// A change, and whether the condition allows the value that it sets.
data Step { event: Event, is_allowed: Bool }

pub spec fn Watch.stands_for(self, condition: Condition, setup: Setup, plan: Plan) -> Bool {
  @lead == condition.lead
    and @faults.size <= plan.commands.size + 1
    and (every list in @faults { has_one_setter(list) })
    and (every step: Step {
      @steps.has(step) == any value: Text {
        sets(setup, plan.commands, step.event, condition.state, value)
          and condition.allowed.has(value) == step.is_allowed
      }
    })
    and every change: Change {
      is_listed(@faults, change)
        == (sets(setup, plan.commands, change.event, condition.state, change.value)
          and not condition.allowed.has(change.value))
    }
}

// Whether each list of faults has one setter, and each fault is among the steps.
pub spec fn Watch.is_consistent(self) -> Bool {
  (every list in @faults { has_one_setter(list) }) and every change: Change {
    if is_listed(@faults, change) { @steps.has(Step { event: change.event, is_allowed: false }) }
  }
}

pub fn Watch.new(condition: Condition, setup: Setup, plan: Plan) -> Watch {
  claim result.stands_for(condition, setup, plan)

  lists = changes.by_setter(setup, plan, condition.state)
  faults = lists.map(list => list.filter(change => not condition.allowed.has(change.value)))
  steps = lists
    .flat_map(list => list)
    .map(change => Step { event: change.event, is_allowed: condition.allowed.has(change.value) })

  Watch { lead: condition.lead, steps, faults: faults.filter(list => not list.is_empty()) }
}

// Returns the condition as it applies to one command. `is_later` marks those that wait on it.
pub fn Watch.subject(self, plan: Plan, at: Size, is_later: [Bool]) -> Subject {
  proved require at < plan.commands.size and is_later.size == plan.commands.size
  proved require every other, is_marked in is_later { is_marked == plan.waits_on(other, at) }
  claim result.command == at and @applies_to(plan, result)
  claim every step in @steps {
    if heeds(plan, at, step.event) { result.heeds(step.event) }
  }

  // A `for` already keeps any change in the command's own second from helping it.
  can_tie = plan.commands[at].is_instant() and @lead == 0
  is_earlier: List<Bool> = if can_tie { waits.mark_earlier(plan, at) } else { [] }
  var rivals = List<Rival>()
  rivals.reserve(@steps.size)
  for step in @steps {
    if not is_heeded(step.event, at, is_later) { continue }
    loses_tie =
      can_tie and step.is_allowed and instants.change_loses_tie(plan, step.event, is_earlier)
    rivals.push(Rival { event: step.event, lead: if loses_tie { 1 } else { @lead } })
  }

  prove every rival in rivals {
    heeds(plan, at, rival.event) and any step in @steps { rival == @rival(plan, at, step) }
  }

  prove every step in @steps {
    if heeds(plan, at, step.event) { rivals.has(@rival(plan, at, step)) }
  }

  Subject { command: at, rivals }
}

pub fn is_heeded(event: Event, at: Size, is_ignored: [Bool]) -> Bool {
  setter = event.command() else return true
  setter != at and not is_ignored[setter]
}

// ## Why it works

pub spec fn Watch.blames(self, plan: Plan, spans: [Span], at: Size, change: Change) -> Bool {
  plan.allows(spans)
    and is_listed(@faults, change)
    and heeds(plan, at, change.event)
    and is_in_time(spans, at, change.event)
    and every other: Event {
      not (@has_made(plan, spans, at, other)
        and state_meaning.comes_before(plan, spans, change.event, other))
    }
}

spec fn Watch.has_made(self, plan: Plan, spans: [Span], at: Size, event: Event) -> Bool {
  heeds(plan, at, event) and any step in @steps {
    step.event == event
      and time(spans, event) <= time(spans, :start(at)) - @rival(plan, at, step).lead
  }
}

// Whether a fault is to blame exactly when the subject heeds it and is exposed to it.
pub spec fn Watch.applies_to(self, plan: Plan, subject: Subject) -> Bool {
  every spans: List<Span> {
    every change: Change {
      @blames(plan, spans, subject.command, change)
        == (is_listed(@faults, change)
          and heeds(plan, subject.command, change.event)
          and subject.is_exposed(plan, spans, change.event))
    }
  }
}

spec fn Watch.rival(self, plan: Plan, at: Size, step: Step) -> Rival {
  loses_tie = @lead == 0 and step.is_allowed and state_meaning.loses_tie(plan, at, step.event)
  Rival { event: step.event, lead: if loses_tie { 1 } else { @lead } }
}

pub spec fn Watch.is_blameless(self, plan: Plan, at: Size) -> Bool {
  every spans: List<Span> {
    every change: Change { not @blames(plan, spans, at, change) }
  }
}

pub proof fn blames_rightly(
  watch: Watch,
  condition: Condition,
  setup: Setup,
  plan: Plan,
  at: Size,
) {
  require watch.stands_for(condition, setup, plan)
  claim every spans: List<Span> {
    every change: Change {
      watch.blames(plan, spans, at, change)
        == (plan.allows(spans)
          and is_to_blame(condition, setup, plan, spans, at, change.event, change.value))
    }
  }

  claim every spans: List<Span> {
    if watch.is_blameless(plan, at) and plan.allows(spans) {
      not has_wrong_value(condition, setup, plan, spans, at)
    }
  }

  prove every event: Event {
    every value: Text {
      if sets(setup, plan.commands, event, condition.state, value) {
        watch.steps.has(Step { event, is_allowed: condition.allowed.has(value) })
      }
    }
  }
}
