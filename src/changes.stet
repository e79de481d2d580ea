// The changes that a draft makes to one state, and the order that they come in.
//
// A starting value counts as a change too, which the day's start makes ahead of all the others.

import ./gaps { Envelope, Lags }
import ./partners
import ./plan { Plan }
import ./setup { Setup }
import ./timeline { Event }

pub data Change { event: Event, value: Text }

// Returns a list of changes for the day's start, and then one for each command, in running order.
pub fn by_setter(setup: Setup, plan: Plan, state: Str) -> List<List<Change>> {
  var lists: List<List<Change>> = [made_at(:day_start, setup.starting_values(state))]
  for at in plan.order {
    kind = plan.commands[at].kind
    at_start = made_at(:start(at), setup.values_set(state, kind, :starts))
    at_end = made_at(:end(at), setup.values_set(state, kind, :ends))
    lists.push(at_start + at_end)
  }

  lists
}

fn made_at(event: Event, values: [Text]) -> List<Change> {
  values.map(value => Change { event, value })
}

// Whether the draft puts any of the others after this event, even when they share a second.
pub fn leads_to_any(plan: Plan, first: Event, others: [Event]) -> Bool {
  at = first.command() else return others.any(other => other is not :day_start)
  is_later = partners.mark_later(plan, at)
  (first is :start(_) and others.has(:end(at)))
    or others.any(other => other.command() is some(later) and is_later[later])
}

// Whether some run within these lags has none of the others in a later second than the anchor.
pub fn can_outlast(take lags: Lags, plan: Plan, others: [Event]) -> Bool {
  lags.cap_all(others, 0)
  lags.tighten(plan)
  lags.of(lags.anchor) >= 0
}

// Events that come before a given one in every run.
pub type Past { lags: Lags, is_earlier: List<Bool> }

// Takes linear time.
pub fn Past.new(envelope: Envelope, last: Event) -> Past {
  is_earlier = if last.command() is some(at) {
    partners.mark_earlier(envelope.plan, at)
  } else {
    List.filled(envelope.plan.commands.size, false)
  }

  Past { lags: envelope.lags(last), is_earlier }
}

pub fn Past.has(self, event: Event) -> Bool {
  @lags.of(event) < 0 or match event {
    :day_start => @lags.anchor is not :day_start
    :start(at) => @is_earlier[at] or @lags.anchor == :end(at)
    :end(at) => @is_earlier[at]
  }
}
