// Works out which commands the draft's order allows to serve a command.
//
// Times can't always tell, since commands that take no time share a second with those that they
// wait on, and with those that wait on them.

import ./gaps { Envelope }
import ./meaning { is_on_wrong_side, relates }
import ./plan { Plan }
import ./rules { Relation }
import ./search
import ./timeline { Span }
import ./windows

// Returns the candidates that aren't on the wrong side of the command. Takes linear time.
pub fn in_order(plan: Plan, relation: Relation, at: Size, candidates: [Size]) -> List<Size> {
  claim result.size <= candidates.size
  claim every partner: Size {
    result.has(partner)
      == (candidates.has(partner) and not is_on_wrong_side(plan, relation, at, partner))
  }

  match relation {
    :after(_) => without(candidates, mark_later(plan, at))
    :followed_by(_) => without(candidates, mark_earlier(plan, at))
    :during => without(without(candidates, mark_later(plan, at)), mark_earlier(plan, at))
  }
}

fn without(candidates: [Size], is_marked: [Bool]) -> List<Size> {
  candidates.filter(at => not is_marked[at])
}

// For each command, returns whether it waits on this one.
fn mark_later(plan: Plan, first: Size) -> List<Bool> {
  claim result.size == plan.commands.size
  claim every at, is_marked in result { is_marked == plan.waits_on(at, first) }

  var is_later = List.filled(plan.commands.size, false)
  for rank in plan.ranks[first] + 1..plan.order.size {
    at = plan.order[rank]
    is_later[at] = plan.prerequisites[at].any(other => other == first or is_later[other])
  }

  is_later
}

// For each command, returns whether this one waits on it.
fn mark_earlier(plan: Plan, last: Size) -> List<Bool> {
  claim result.size == plan.commands.size
  claim every at, is_marked in result { is_marked == plan.waits_on(last, at) }

  var is_earlier = List.filled(plan.commands.size, false)
  for rank in reverse 0..plan.ranks[last] + 1 {
    at = plan.order[rank]
    if at == last or is_earlier[at] {
      for other in plan.prerequisites[at] { is_earlier[other] = true }
    }
  }

  is_earlier
}

// Whether it takes no pass through the draft to see that a partner serves a command in every run.
pub fn plainly_serves(envelope: Envelope, relation: Relation, at: Size, partner: Size) -> Bool {
  require at < envelope.plan.commands.size, partner < envelope.plan.commands.size
  claim if result { not is_on_wrong_side(envelope.plan, relation, at, partner) }
  claim every spans: List<Span> {
    if result and envelope.plan.allows(spans) { relates(relation, spans[at], spans[partner]) }
  }

  part = windows.related_part(relation, at)
  search.is_certain(envelope, part, windows.related(relation, partner)) and not match relation {
    :after(_) => may_wait_on(envelope, partner, at)
    :followed_by(_) => may_wait_on(envelope, at, partner)
    :during => may_wait_on(envelope, partner, at) or may_wait_on(envelope, at, partner)
  }
}

fn may_wait_on(envelope: Envelope, at: Size, other: Size) -> Bool {
  claim if envelope.plan.waits_on(at, other) { result }

  envelope.plan.ranks[other] < envelope.plan.ranks[at]
    and envelope.latest[other].end <= envelope.latest[at].start
}
