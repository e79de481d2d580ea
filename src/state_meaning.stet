// What it means for a state to have a value. The claims about states are stated in these terms, and
// the checker shares none of this code.

import ./draft { Command }
import ./plan { Plan }
import ./rules { Condition, Edge }
import ./setup { Setup }
import ./timeline { Event, Span, time }

// ## Changes

// Whether an event gives the state this value. The day's start may give it any starting value.
pub spec fn sets(setup: Setup, commands: [Command], event: Event, state: Str, value: Text) -> Bool {
  match event {
    :day_start => can_start_with(setup, state, value)
    :start(at) => at < commands.size and kind_sets(setup, commands[at].kind, :starts, state, value)
    :end(at) => at < commands.size and kind_sets(setup, commands[at].kind, :ends, state, value)
  }
}

pub spec fn can_start_with(setup: Setup, state: Str, value: Text) -> Bool {
  setup.states.first_where(declared => declared.name == state) is some(found)
    and found.values.has(value)
    and every entry in setup.start {
      if entry.name == state.bytes {
        any given in entry.values { given == value.bytes }
      }
    }
}

pub spec fn kind_sets(setup: Setup, kind: Str, edge: Edge, state: Str, value: Text) -> Bool {
  any setting in setup.settings {
    setting.state == state
      and setting.value == value
      and setting.edge == edge
      and setting.kinds.has(kind)
  }
}

pub spec fn is_change(setup: Setup, commands: [Command], event: Event, state: Str) -> Bool {
  any value: Text { sets(setup, commands, event, state, value) }
}

// ## Their order

// Whether one event has to come before another in this timeline. If neither has to, either may.
pub spec fn comes_before(plan: Plan, spans: [Span], first: Event, second: Event) -> Bool {
  time(spans, first) < time(spans, second) or leads_to(plan, first, second)
}

// Whether the draft puts one event before another, even when they share a second.
pub spec fn leads_to(plan: Plan, first: Event, second: Event) -> Bool {
  match (first, second) {
    (_, :day_start) => false
    (:day_start, _) => true
    (:start(earlier), :end(later)) => earlier == later or plan.waits_on(later, earlier)
    (:start(earlier) | :end(earlier), :start(later) | :end(later)) => plan.waits_on(later, earlier)
  }
}

// ## Breaking an `only while` rule

pub spec fn is_unmet(
  condition: Condition,
  setup: Setup,
  plan: Plan,
  spans: [Span],
  at: Size,
) -> Bool {
  time(spans, :start(at)) < condition.lead or has_wrong_value(condition, setup, plan, spans, at)
}

pub spec fn has_wrong_value(
  condition: Condition,
  setup: Setup,
  plan: Plan,
  spans: [Span],
  at: Size,
) -> Bool {
  any event: Event {
    any value: Text { is_to_blame(condition, setup, plan, spans, at, event, value) }
  }
}

// Whether the event sets a wrong value before the command is over, and no other change has to have
// replaced it by the time that the command needs the state.
pub spec fn is_to_blame(
  condition: Condition,
  setup: Setup,
  plan: Plan,
  spans: [Span],
  at: Size,
  event: Event,
  value: Text,
) -> Bool {
  start = time(spans, :start(at))
  sets(setup, plan.commands, event, condition.state, value)
    and not condition.allowed.has(value)
    and heeds(plan, at, event)
    and (time(spans, event) <= start or time(spans, event) < time(spans, :end(at)))
    and every other: Event {
      not (is_made(condition, setup, plan, spans, at, other)
        and comes_before(plan, spans, event, other))
    }
}

// Whether the event makes a change that the command doesn't ignore, by the time that it needs the
// state.
pub spec fn is_made(
  condition: Condition,
  setup: Setup,
  plan: Plan,
  spans: [Span],
  at: Size,
  event: Event,
) -> Bool {
  start = time(spans, :start(at))
  heeds(plan, at, event) and time(spans, event) <= start - condition.lead and any value: Text {
    sets(setup, plan.commands, event, condition.state, value)
      and not (condition.allowed.has(value)
        and time(spans, event) == start
        and loses_tie(plan, at, event))
  }
}

// A command ignores its own changes, and those of commands that wait on it.
pub spec fn heeds(plan: Plan, at: Size, event: Event) -> Bool {
  match event {
    :day_start => true
    :start(setter) | :end(setter) => setter != at and not plan.waits_on(setter, at)
  }
}

// Whether the command is an instant that ignores an allowed value which this event sets in its
// second.
pub spec fn loses_tie(plan: Plan, at: Size, event: Event) -> Bool {
  is_instant(plan, at) and match event {
    :day_start => false
    :start(setter) => not plan.waits_on(at, setter)
    :end(setter) => is_instant(plan, setter) and not plan.waits_on(at, setter)
  }
}

pub spec fn is_instant(plan: Plan, at: Int) -> Bool {
  0 <= at < plan.commands.size and plan.commands[at].longest == 0
}

// ## Ending values

pub spec fn can_end_with(setup: Setup, plan: Plan, state: Str, value: Text) -> Bool {
  any event: Event {
    sets(setup, plan.commands, event, state, value) and any spans: List<Span> {
      plan.allows(spans) and is_last_change(setup, plan, spans, event, state)
    }
  }
}

// Whether no change to the state has to come after this event.
pub spec fn is_last_change(
  setup: Setup,
  plan: Plan,
  spans: [Span],
  event: Event,
  state: Str,
) -> Bool {
  every other: Event {
    not (is_change(setup, plan.commands, other, state) and comes_before(plan, spans, event, other))
  }
}
