// The changes that a draft makes to one state, and the order that they come in.
//
// A starting value counts as a change too, which the day's start makes ahead of all the others.

import ./envelope { Envelope }
import ./lags { Lags, tight_lags_are_reached }
import ./plan { Plan }
import ./setup { Setup }
import ./state_meaning { comes_before, leads_to, sets }
import ./timeline { Event, Span, are_over_by, time }
import ./waits

pub data Change { event: Event, value: Text }

// Returns a list of changes for the day's start, and then one for each command, in running order.
pub fn by_setter(setup: Setup, plan: Plan, state: Str) -> List<List<Change>> {
  claim result.size == plan.commands.size + 1 and every list in result { has_one_setter(list) }
  claim every change: Change {
    is_listed(result, change) == sets(setup, plan.commands, change.event, state, change.value)
  }

  var lists: List<List<Change>> = [made_at(:day_start, setup.starting_values(state))]
  for rank, at in plan.order {
    invariant every list in lists { has_one_setter(list) }
    invariant every change: Change {
      is_listed(lists, change)
        == (sets(setup, plan.commands, change.event, state, change.value)
          and if change.event.command() is some(setter) { plan.ranks[setter] < rank })
    }

    kind = plan.commands[at].kind
    at_start = made_at(:start(at), setup.values_set(state, kind, :starts))
    at_end = made_at(:end(at), setup.values_set(state, kind, :ends))
    lists.push(at_start + at_end)
  }

  lists
}

pub spec fn is_listed(lists: [List<Change>], change: Change) -> Bool {
  any list in lists { list.has(change) }
}

pub spec fn has_one_setter(list: [Change]) -> Bool {
  every change in list {
    every other in list { change.event.command() == other.event.command() }
  }
}

fn made_at(event: Event, values: [Text]) -> List<Change> {
  claim every change: Change {
    result.has(change) == (change.event == event and values.has(change.value))
  }

  values.map(value => Change { event, value })
}

// Whether the draft puts any of the others after this event, even when they share a second.
pub fn leads_to_any(plan: Plan, first: Event, others: [Event]) -> Bool {
  claim result == any other in others { leads_to(plan, first, other) }

  at = first.command() else return others.any(other => other is not :day_start)
  is_later = waits.mark_later(plan, at)
  (first is :start(_) and others.has(:end(at)))
    or others.any(other => other.command() is some(later) and is_later[later])
}

// Whether some run within these lags has none of the others in a later second than the anchor.
pub fn can_outlast(take lags: Lags, envelope: Envelope, others: [Event]) -> Bool {
  proved require lags.spans.size == envelope.plan.commands.size
  claim every spans: List<Span> {
    if envelope.plan.allows(spans)
        and (old lags).hold_in(spans)
        and are_over_by(spans, others, time(spans, old lags.anchor)) {
      result
    }
  }

  claim if result and (old lags).lag(old lags.anchor) <= 0 and (old lags).pins.is_empty() {
    any spans: List<Span> {
      envelope.plan.allows(spans) and are_over_by(spans, others, time(spans, old lags.anchor))
    }
  }

  lags.cap_all(others, 0)
  lags.tighten(envelope.plan)
  proof {
    if lags.pins.is_empty()
        and lags.anchor.is_among(lags.spans.size)
        and lags.lag(lags.anchor) == 0 {
      tight_lags_are_reached(envelope, lags)
    }
  }

  lags.of(lags.anchor) >= 0
}

// Events that come before a given one in every run.
pub type Past { lags: Lags, is_earlier: List<Bool> } where is_earlier.size == lags.spans.size

// Takes linear time.
pub fn Past.new(envelope: Envelope, last: Event) -> Past {
  claim every event: Event {
    every spans: List<Span> {
      if result.holds(event) and envelope.plan.allows(spans) {
        comes_before(envelope.plan, spans, event, last)
      }
    }
  }

  is_earlier = if last.command() is some(at) {
    waits.mark_earlier(envelope.plan, at)
  } else {
    List.filled(envelope.plan.commands.size, false)
  }

  Past { lags: Lags(envelope, last), is_earlier }
}

pub spec fn Past.holds(self, event: Event) -> Bool {
  event.is_among(@is_earlier.size) and @has(event)
}

pub fn Past.has(self, event: Event) -> Bool {
  @lags.of(event) < 0 or match event {
    :day_start => @lags.anchor is not :day_start
    :start(at) => @is_earlier[at] or @lags.anchor == :end(at)
    :end(at) => @is_earlier[at]
  }
}
