// Works out which commands the draft's order allows to serve a command.
//
// Times can't always tell, since commands that take no time share a second with those that they
// wait on, and with those that wait on them.

import ./envelope { Envelope }
import ./meaning { is_on_wrong_side, is_timely, needs_gap }
import ./plan { Plan }
import ./rules { Relation }
import ./search
import ./timeline { Span }
import ./windows

// Returns the candidates that aren't on the wrong side of the command. Takes linear time.
pub fn in_order(plan: Plan, relation: Relation, at: Size, candidates: [Size]) -> List<Size> {
  claim result.size <= candidates.size
  claim every partner: Size {
    result.has(partner)
      == (candidates.has(partner) and not is_on_wrong_side(plan, relation, at, partner))
  }

  match relation {
    :after(_) => without(candidates, mark_later(plan, at))
    :followed_by(_) => without(candidates, mark_earlier(plan, at))
    :during => without(without(candidates, mark_later(plan, at)), mark_earlier(plan, at))
  }
}

fn without(candidates: [Size], is_marked: [Bool]) -> List<Size> {
  candidates.filter(at => not is_marked[at])
}

// For each command, returns whether it could only serve this one from another second.
pub fn mark_strict(plan: Plan, relation: Relation, at: Size) -> List<Bool> {
  require at < plan.commands.size
  claim result.size == plan.commands.size
  claim every partner, is_marked in result { is_marked == needs_gap(plan, relation, at, partner) }

  if not plan.commands[at].is_instant() { return List.filled(plan.commands.size, false) }
  is_in_order = match relation {
    :after(_) => mark_earlier(plan, at)
    :followed_by(_) => mark_later(plan, at)
    :during => return List.filled(plan.commands.size, true)
  }

  List.filled_by(
    plan.commands.size,
    other => plan.commands[other].is_instant() and not is_in_order[other],
  )
}

// For each command, returns whether it waits on this one.
pub fn mark_later(plan: Plan, first: Size) -> List<Bool> {
  claim result.size == plan.commands.size
  claim every at, is_marked in result { is_marked == plan.waits_on(at, first) }

  var is_later = List.filled(plan.commands.size, false)
  for rank in plan.ranks[first] + 1..plan.order.size {
    invariant every at, is_marked in is_later {
      is_marked == (plan.ranks[at] < rank and plan.waits_on(at, first))
    }

    at = plan.order[rank]
    is_later[at] = plan.prerequisites[at].any(other => other == first or is_later[other])
  }

  is_later
}

// For each command, returns whether this one waits on it.
pub fn mark_earlier(plan: Plan, last: Size) -> List<Bool> {
  require last < plan.commands.size
  claim result.size == plan.commands.size
  claim every at, is_marked in result { is_marked == plan.waits_on(last, at) }

  proof chains_end_in_a_direct_wait(plan, last)
  var is_earlier = List.filled(plan.commands.size, false)
  for rank in reverse 0..plan.ranks[last] + 1 {
    invariant every at, is_marked in is_earlier { is_marked == waits_through(plan, last, at, rank) }

    at = plan.order[rank]
    if at == last or is_earlier[at] {
      for count, other in plan.prerequisites[at] {
        invariant every each, is_marked in is_earlier {
          is_marked
            == (waits_through(plan, last, each, rank + 1)
              or plan.prerequisites[at][..count].has(each))
        }

        is_earlier[other] = true
      }
    }
  }

  is_earlier
}

// Whether it takes no pass through the draft to see that a partner serves a command in every run.
pub fn plainly_serves(envelope: Envelope, relation: Relation, at: Size, partner: Size) -> Bool {
  require at < envelope.plan.commands.size, partner < envelope.plan.commands.size
  claim if result { not is_on_wrong_side(envelope.plan, relation, at, partner) }
  claim every spans: List<Span> {
    if result and envelope.plan.allows(spans) {
      is_timely(
        relation,
        needs_gap(envelope.plan, relation, at, partner),
        spans[at],
        spans[partner],
      )
    }
  }

  // Two instants are taken to be unordered. instants.stet deals with those that aren't.
  commands = envelope.plan.commands
  is_strict = commands[at].is_instant() and (relation is :during or commands[partner].is_instant())
  window = windows.related(relation, partner, is_strict)
  search.is_certain(envelope, windows.related_part(relation, at), window) and not match relation {
    :after(_) => may_wait_on(envelope, partner, at)
    :followed_by(_) => may_wait_on(envelope, at, partner)
    :during => may_wait_on(envelope, partner, at) or may_wait_on(envelope, at, partner)
  }
}

fn may_wait_on(envelope: Envelope, at: Size, other: Size) -> Bool {
  require at < envelope.plan.commands.size
  claim if envelope.plan.waits_on(at, other) { result }

  proof waiting_shows_in_times(envelope.plan, envelope.latest, at)
  envelope.plan.ranks[other] < envelope.plan.ranks[at]
    and envelope.latest[other].end <= envelope.latest[at].start
}

// ## Why it works

// Whether `last` waits on a command by a chain whose final wait is made from this rank or above.
pub spec fn waits_through(plan: Plan, last: Int, at: Int, rank: Int) -> Bool {
  any link in 0..plan.commands.size {
    plan.ranks[link] >= rank
      and (link == last or plan.waits_on(last, link))
      and any awaited in plan.prerequisites[link] { awaited == at }
  }
}

pub proof fn chains_end_in_a_direct_wait(plan: Plan, last: Size) {
  require last < plan.commands.size
  decreases plan.ranks[last]
  claim every at in 0..plan.commands.size {
    plan.waits_on(last, at) == waits_through(plan, last, at, 0)
  }

  prove every awaited in plan.prerequisites[last] {
    every at in 0..plan.commands.size {
      plan.waits_on(awaited, at) == waits_through(plan, awaited, at, 0)
    }
  } by {
    chains_end_in_a_direct_wait(plan, awaited)
  }
}

pub proof fn waiting_shows_in_times(plan: Plan, spans: [Span], at: Size) {
  require plan.allows(spans), at < spans.size
  decreases plan.ranks[at]
  claim every other in 0..spans.size {
    if plan.waits_on(at, other) { spans[other].end <= spans[at].start }
  }

  prove every awaited in plan.prerequisites[at] {
    every other in 0..spans.size {
      if plan.waits_on(awaited, other) { spans[other].end <= spans[awaited].start }
    }
  } by {
    waiting_shows_in_times(plan, spans, awaited)
  }
}
