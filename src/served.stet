// Clears the commands that one particular partner plainly serves, in every run.

import ./duties { is_rising }
import ./envelope { Envelope }
import ./instants
import ./meaning { is_on_wrong_side, is_other, is_timely }
import ./plan { Plan }
import ./rules { Delay, Kinds, Relation }
import ./search
import ./timeline { Span }
import ./waits
import ./windows

// Returns the subjects that aren't cleared. `others` are the commands that have one of the kinds.
pub fn left_in_doubt(
  envelope: Envelope,
  subjects: [Size],
  others: [Size],
  kinds: Kinds,
  relation: Relation,
) -> List<Size> {
  spec plan = envelope.plan
  proved require is_rising(subjects)
  proved require every other in others {
    other < plan.commands.size and kinds.has(plan.commands[other].kind)
  }

  claim is_rising(result) and every at in result { subjects.has(at) }
  claim every at in subjects {
    result.has(at) or is_always_served(plan, kinds, relation, at)
  }

  is_served = mark_served_instants(envelope, kinds, relation)
  subjects.filter(at => {
    not is_served[at]
      and not others.any(other => other != at and plainly_serves(envelope, relation, at, other))
  })
}

// Whether it takes no pass through the draft to see that a partner serves a command in every run.
fn plainly_serves(envelope: Envelope, relation: Relation, at: Size, partner: Size) -> Bool {
  require at < envelope.plan.commands.size, partner < envelope.plan.commands.size
  claim if result { always_serves(envelope.plan, relation, at, partner) }

  // Two instants are taken to be unordered. `mark_served_instants` deals with those that aren't.
  loses_tie = instants.partner_loses_tie(envelope.plan, relation, at, partner, is_ordered: false)
  window = windows.related(relation, partner, loses_tie)
  search.is_certain(envelope, windows.related_part(relation, at), window) and not match relation {
    :after(_) => may_wait_on(envelope, partner, at)
    :followed_by(_) => may_wait_on(envelope, at, partner)
    :during => may_wait_on(envelope, partner, at) or may_wait_on(envelope, at, partner)
  }
}

fn may_wait_on(envelope: Envelope, at: Size, other: Size) -> Bool {
  require at < envelope.plan.commands.size
  claim if envelope.plan.waits_on(at, other) { result }

  proof waits.waiting_shows_in_times(envelope.plan, envelope.latest, at)
  envelope.plan.ranks[other] < envelope.plan.ranks[at]
    and envelope.latest[other].end <= envelope.latest[at].start
}

// Marks instants that are served by a partner which the draft puts on the right side of them. Times
// can't show that two commands in one second are in order, and following the waits from each
// instant would take a pass through the draft. Here one pass does for them all.
fn mark_served_instants(envelope: Envelope, kinds: Kinds, relation: Relation) -> List<Bool> {
  claim result.size == envelope.plan.commands.size
  claim every at, is_marked in result {
    if is_marked { is_always_served(envelope.plan, kinds, relation, at) }
  }

  commands = envelope.plan.commands
  var is_served = List.filled(commands.size, false)
  if not commands.any(command => command.is_instant()) { return is_served }

  if relation is :after(delay) {
    for at, nearest in last_awaited(envelope, kinds) {
      if commands[at].is_instant() and nearest is some(partner) {
        is_served[at] = always_follows(envelope, partner, at, delay)
      }
    }
  } else if relation is :followed_by(delay) {
    for at, nearest in first_waiting(envelope, kinds) {
      if commands[at].is_instant() and nearest is some(partner) {
        is_served[at] = always_follows(envelope, at, partner, delay)
      }
    }
  }

  is_served
}

// Whether a command that waits on another plainly starts within the delay of that one's end.
fn always_follows(envelope: Envelope, first: Size, second: Size, delay: Delay) -> Bool {
  proved require envelope.plan.waits_on(second, first)
  claim every spans: List<Span> {
    if result and envelope.plan.allows(spans) {
      meaning.relates(:after(delay), spans[second], spans[first])
    }
  }

  prove every spans: List<Span> {
    if envelope.plan.allows(spans) { spans[first].end <= spans[second].start }
  } by {
    waits.waiting_shows_in_times(envelope.plan, spans, second)
  }

  most = envelope.latest[second].start - envelope.earliest[first].end
  delay.wait == 0 and most <= (delay.within else most)
}

// For each command, returns the one of these kinds that it waits on whose earliest end is the last.
fn last_awaited(envelope: Envelope, kinds: Kinds) -> List<Size?> {
  claim result.size == envelope.plan.commands.size
  claim every at, found in result {
    if found is some(partner) {
      envelope.plan.waits_on(at, partner) and kinds.has(envelope.plan.commands[partner].kind)
    }
  }

  plan = envelope.plan
  var nearest: List<Size?> = List.filled(plan.commands.size, none)
  for at in plan.order {
    for awaited in plan.prerequisites[at] {
      offered: Size? = if kinds.has(plan.commands[awaited].kind) {
        awaited
      } else {
        nearest[awaited]
      }

      partner = offered else continue
      if envelope.earliest[partner].end >= envelope.earliest[nearest[at] else partner].end {
        nearest[at] = partner
      }
    }
  }

  nearest
}

// For each command, returns the one of these kinds that waits on it whose latest start is the
// first.
fn first_waiting(envelope: Envelope, kinds: Kinds) -> List<Size?> {
  claim result.size == envelope.plan.commands.size
  claim every at, found in result {
    if found is some(partner) {
      envelope.plan.waits_on(partner, at) and kinds.has(envelope.plan.commands[partner].kind)
    }
  }

  plan = envelope.plan
  var nearest: List<Size?> = List.filled(plan.commands.size, none)
  for at in reverse plan.order {
    offered: Size? = if kinds.has(plan.commands[at].kind) { at } else { nearest[at] }
    partner = offered else continue
    proof waits.chains_end_in_a_direct_wait(plan, partner)
    for awaited in plan.prerequisites[at] {
      if envelope.latest[partner].start <= envelope.latest[nearest[awaited] else partner].start {
        nearest[awaited] = partner
      }
    }
  }

  nearest
}

// ## Why it works

pub spec fn is_always_served(plan: Plan, kinds: Kinds, relation: Relation, at: Size) -> Bool {
  any partner: Size {
    is_other(plan.commands, kinds, at, partner) and always_serves(plan, relation, at, partner)
  }
}

spec fn always_serves(plan: Plan, relation: Relation, at: Size, partner: Size) -> Bool {
  max(at, partner) < plan.commands.size
    and not is_on_wrong_side(plan, relation, at, partner)
    and every spans: List<Span> {
      if plan.allows(spans) {
        is_timely(
          relation,
          meaning.loses_tie(plan, relation, at, partner),
          spans[at],
          spans[partner],
        )
      }
    }
}
