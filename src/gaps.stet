// The gaps that are possible between a plan's events.

import ./envelope { Envelope }
import ./lags { Lags }
import ./plan { Plan }
import ./timeline { Event, Span, time }

// The range of the seconds from one event to another. A negative number means that the second event
// comes first.
pub data Gap { least: Int, most: Int }

// Whether the plan can run with exactly this many seconds from one event to the other.
pub spec fn can_be_apart(plan: Plan, from: Event, to: Event, seconds: Int) -> Bool {
  any spans: List<Span> {
    plan.allows(spans) and time(spans, to) - time(spans, from) == seconds
  }
}

pub fn between(envelope: Envelope, from: Event, to: Event) -> Gap {
  require from.is_among(envelope.latest.size), to.is_among(envelope.latest.size)
  claim every spans: List<Span> {
    if envelope.plan.allows(spans) {
      result.least <= time(spans, to) - time(spans, from) <= result.most
    }
  }

  claim can_be_apart(envelope.plan, from, to, result.least)
    and can_be_apart(envelope.plan, from, to, result.most)

  Gap { least: -Lags(envelope, to).of(from), most: Lags(envelope, from).of(to) }
}
