// Works out which values a state could have once every command has ended.

import ./changes { Change, Past }
import ./envelope { Envelope }
import ./lags { Lags }
import ./plan { Plan }
import ./rules { State }
import ./setup { Setup }
import ./state_meaning { can_end_with, comes_before, is_change, is_last_change, sets }
import ./timeline { Event, Span }

// Returns the state with just those values.
pub fn of(state: State, setup: Setup, envelope: Envelope) -> State {
  claim result.name == state.name
  claim result.values
    == state.values.filter(value => can_end_with(setup, envelope.plan, state.name, value))

  all = changes.by_setter(setup, envelope.plan, state.name).flat_map(list => list)
  events = all.map(change => change.event)
  prove every event: Event {
    every value: Text {
      all.has(Change { event, value })
        == sets(setup, envelope.plan.commands, event, state.name, value)
    }
  }

  prove every event: Event {
    events.has(event) == is_change(setup, envelope.plan.commands, event, state.name)
  }

  prove every event: Event {
    every spans: List<Span> {
      is_last(envelope.plan, spans, event, events)
        == is_last_change(setup, envelope.plan, spans, event, state.name)
    }
  }

  // Any one change rules out those that always come before it, and a late one rules out the most.
  late = events.reversed().max_by(event => event.time_in(envelope.latest)) else :day_start
  past = Past(envelope, late)
  left = all.filter(change => not past.has(change.event))

  prove every change in all {
    every spans: List<Span> {
      if envelope.plan.allows(spans) and is_last(envelope.plan, spans, change.event, events) {
        left.has(change)
      }
    }
  }

  var values = List<Text>()
  for count, value in state.values {
    invariant values
      == state.values[..count].filter(done => can_end_with(setup, envelope.plan, state.name, done))

    if left.any(change => change.value == value and can_be_last(envelope, change.event, events)) {
      values.push(value)
    }
  }

  State { name: state.name, values }
}

fn can_be_last(envelope: Envelope, event: Event, events: [Event]) -> Bool {
  claim result == any spans: List<Span> {
    envelope.plan.allows(spans) and is_last(envelope.plan, spans, event, events)
  }

  not changes.leads_to_any(envelope.plan, event, events)
    and changes.can_outlast(Lags(envelope, event), envelope, events)
}

spec fn is_last(plan: Plan, spans: [Span], event: Event, events: [Event]) -> Bool {
  every other in events { not comes_before(plan, spans, event, other) }
}
