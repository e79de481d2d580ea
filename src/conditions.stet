// Searches for a timeline in which a command doesn't have the state that it needs.
//
// This decides whether the command is flagged, so it never reads a usual duration.

import ./changes { Change }
import ./envelope { Envelope }
import ./exposure { Subject, are_from_start }
import ./inquiry { Inquiry }
import ./lags { Lags, tight_lags_are_reached }
import ./pins { keeps_pins }
import ./plan { Plan }
import ./timeline { Span }
import ./watch { Watch }

// A run, and a change that's to blame in it.
pub data Breach { spans: List<Span>, change: Change }

pub type Outcome =
  // A breach, and how many of the watch's setters were shown to be blameless before it.
  | found(Breach, Size)
  // No value is ever wrong, but the rule's `for` can reach back before second 0.
  | too_early
  | impossible
  | gave_up

// Each setter that could be to blame is a case. Gives up after looking at `max_cases` of them.
pub fn find_example(
  edit inquiry: Inquiry,
  envelope: Envelope,
  watch: Watch,
  max_cases: Size,
) -> Outcome {
  spec plan = envelope.plan
  spec at = (old inquiry).subject.command
  proved require inquiry.is_about(envelope, watch)
  claim inquiry.is_about(envelope, watch)
  claim match result {
    :found(breach, blameless) => breach.is_first(plan, watch, inquiry.subject, blameless)
    :too_early => watch.is_blameless(plan, at) and envelope.earliest[at].start < watch.lead
    :impossible => watch.is_blameless(plan, at) and every spans: List<Span> {
      if plan.allows(spans) { spans[at].start >= watch.lead }
    }
    :gave_up => look_at.calls.size == max_cases and max_cases < watch.faults.size
  }

  var count: Size = 0
  for number in 0..watch.faults.size {
    invariant look_at.calls.size == count and count <= number and count <= max_cases
    invariant inquiry.is_about(envelope, watch) and are_blameless(plan, watch, at, number)

    suspects = inquiry.suspects(envelope, watch, number)
    if suspects.is_empty() { continue }
    if count == max_cases { return :gave_up }
    count += 1
    if look_at(suspects, envelope, inquiry.subject, inquiry.lags) is some(breach) {
      return :found(breach, number)
    }

    inquiry.clear_if_too_late(envelope, proof_only(watch), suspects[0])
  }

  proof tight_lags_are_reached(envelope, inquiry.lags)
  if inquiry.lags.day_start > -watch.lead { :too_early } else { :impossible }
}

// One case of the search.
fn look_at(suspects: [Change], envelope: Envelope, subject: Subject, lags: Lags) -> Breach? {
  proved require can_expose(suspects, envelope.plan, subject, lags)
  claim is_answer(result, suspects, envelope.plan, subject, lags.pins)

  expose(suspects, envelope, subject, lags)
}

// Returns a breach within the lags, if one of these changes can be to blame.
pub fn expose(suspects: [Change], envelope: Envelope, subject: Subject, lags: Lags) -> Breach? {
  proved require can_expose(suspects, envelope.plan, subject, lags)
  claim is_answer(result, suspects, envelope.plan, subject, lags.pins)

  for suspect in suspects {
    if exposure.find(envelope, subject, copy lags, suspect.event) is some(spans) {
      return Breach { spans, change: suspect }
    }
  }

  none
}

// ## Why it works

// Whether it's the latest run with its change to blame, and the setters before it have none.
pub spec fn Breach.is_first(
  self,
  plan: Plan,
  watch: Watch,
  subject: Subject,
  blameless: Size,
) -> Bool {
  watch.blames(plan, @spans, subject.command, @change)
    and subject.is_latest(plan, @spans, @change.event, [])
    and are_blameless(plan, watch, subject.command, blameless)
}

// Whether none of the first `count` setters is to blame in any run.
pub spec fn are_blameless(plan: Plan, watch: Watch, at: Size, count: Int) -> Bool {
  count <= watch.faults.size and every number, faults in watch.faults {
    every change in faults {
      every spans: List<Span> {
        if number < count { not watch.blames(plan, spans, at, change) }
      }
    }
  }
}

spec fn can_expose(suspects: [Change], plan: Plan, subject: Subject, lags: Lags) -> Bool {
  are_from_start(lags, plan, subject.command)
    and (every suspect in suspects { subject.heeds(suspect.event) })
    and every spans: List<Span> {
      if plan.allows(spans) and keeps_pins(spans, lags.pins) { lags.hold_in(spans) }
    }
}

spec fn is_answer(
  breach: Breach?,
  suspects: [Change],
  plan: Plan,
  subject: Subject,
  pins: [Int?],
) -> Bool {
  match breach {
    some(Breach { spans, change }) =>
      suspects.has(change) and subject.is_latest(plan, spans, change.event, pins)
    none => every suspect in suspects {
      every spans: List<Span> {
        not (subject.is_exposed(plan, spans, suspect.event) and keeps_pins(spans, pins))
      }
    }
  }
}
