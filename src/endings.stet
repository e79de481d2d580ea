// Works out which values a state could have once every command has ended.

import ./changes { Past }
import ./gaps { Envelope }
import ./rules { State }
import ./setup { Setup }
import ./timeline { Event }

// Returns the state with just those values.
pub fn of(state: State, setup: Setup, envelope: Envelope) -> State {
  all = changes.by_setter(setup, envelope.plan, state.name).flat_map(list => list)
  events = all.map(change => change.event)

  // Any one change rules out those that always come before it, and a late one rules out the most.
  late = events.reversed().max_by(event => event.time_in(envelope.latest)) else :day_start
  past = Past(envelope, late)
  left = all.filter(change => not past.has(change.event))

  var values = List<Text>()
  for value in state.values {
    if left.any(change => change.value == value and can_be_last(envelope, change.event, events)) {
      values.push(value)
    }
  }

  State { name: state.name, values }
}

fn can_be_last(envelope: Envelope, event: Event, events: [Event]) -> Bool {
  not changes.leads_to_any(envelope.plan, event, events)
    and changes.can_outlast(envelope.lags(event), envelope.plan, events)
}
