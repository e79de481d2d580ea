// Works out which commands the draft's order allows to serve a command.

import ./envelope { Envelope }
import ./meaning { is_on_wrong_side, is_timely, needs_gap }
import ./plan { Plan }
import ./rules { Relation }
import ./search
import ./timeline { Span }
import ./waits { mark_earlier, mark_later, waiting_shows_in_times }
import ./windows

// Returns the candidates that aren't on the wrong side of the command. Takes linear time.
pub fn in_order(plan: Plan, relation: Relation, at: Size, candidates: [Size]) -> List<Size> {
  claim result.size <= candidates.size
  claim every partner: Size {
    result.has(partner)
      == (candidates.has(partner) and not is_on_wrong_side(plan, relation, at, partner))
  }

  match relation {
    :after(_) => without(candidates, mark_later(plan, at))
    :followed_by(_) => without(candidates, mark_earlier(plan, at))
    :during => without(without(candidates, mark_later(plan, at)), mark_earlier(plan, at))
  }
}

fn without(candidates: [Size], is_marked: [Bool]) -> List<Size> {
  candidates.filter(at => not is_marked[at])
}

// For each command, returns whether it could only serve this one from another second.
pub fn mark_strict(plan: Plan, relation: Relation, at: Size) -> List<Bool> {
  require at < plan.commands.size
  claim result.size == plan.commands.size
  claim every partner, is_marked in result { is_marked == needs_gap(plan, relation, at, partner) }

  if not plan.commands[at].is_instant() { return List.filled(plan.commands.size, false) }
  is_in_order = match relation {
    :after(_) => mark_earlier(plan, at)
    :followed_by(_) => mark_later(plan, at)
    :during => return List.filled(plan.commands.size, true)
  }

  List.filled_by(
    plan.commands.size,
    other => plan.commands[other].is_instant() and not is_in_order[other],
  )
}

// Whether it takes no pass through the draft to see that a partner serves a command in every run.
pub fn plainly_serves(envelope: Envelope, relation: Relation, at: Size, partner: Size) -> Bool {
  require at < envelope.plan.commands.size, partner < envelope.plan.commands.size
  claim if result { not is_on_wrong_side(envelope.plan, relation, at, partner) }
  claim every spans: List<Span> {
    if result and envelope.plan.allows(spans) {
      is_timely(
        relation,
        needs_gap(envelope.plan, relation, at, partner),
        spans[at],
        spans[partner],
      )
    }
  }

  // Two instants are taken to be unordered. instants.stet deals with those that aren't.
  commands = envelope.plan.commands
  is_strict = commands[at].is_instant() and (relation is :during or commands[partner].is_instant())
  window = windows.related(relation, partner, is_strict)
  search.is_certain(envelope, windows.related_part(relation, at), window) and not match relation {
    :after(_) => may_wait_on(envelope, partner, at)
    :followed_by(_) => may_wait_on(envelope, at, partner)
    :during => may_wait_on(envelope, partner, at) or may_wait_on(envelope, at, partner)
  }
}

fn may_wait_on(envelope: Envelope, at: Size, other: Size) -> Bool {
  require at < envelope.plan.commands.size
  claim if envelope.plan.waits_on(at, other) { result }

  proof waiting_shows_in_times(envelope.plan, envelope.latest, at)
  envelope.plan.ranks[other] < envelope.plan.ranks[at]
    and envelope.latest[other].end <= envelope.latest[at].start
}
