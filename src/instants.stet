// What an instant can't count on within its own second.
//
// A partner or a change that comes in that second ties with the instant. Unless the draft puts the
// two in the order that's needed, it may lose the tie, and then it only counts from another second.

import ./meaning
import ./plan { Plan }
import ./rules { Relation }
import ./timeline { Event }
import ./waits

// Whether a partner can only serve the command from another second. `is_ordered` says whether the
// draft puts it on the side where it's needed.
pub fn partner_loses_tie(
  plan: Plan,
  relation: Relation,
  at: Size,
  partner: Size,
  is_ordered: Bool,
) -> Bool {
  plan.commands[at].is_instant()
    and (relation is :during or plan.commands[partner].is_instant() and not is_ordered)
}

// Asks that of every command. Takes linear time.
pub fn mark_tie_losers(plan: Plan, relation: Relation, at: Size) -> List<Bool> {
  require at < plan.commands.size
  claim result.size == plan.commands.size
  claim every partner, is_marked in result {
    is_marked == meaning.loses_tie(plan, relation, at, partner)
  }

  size = plan.commands.size
  if not plan.commands[at].is_instant() { return List.filled(size, false) }
  is_ordered = match relation {
    :after(_) => waits.mark_earlier(plan, at)
    :followed_by(_) => waits.mark_later(plan, at)
    :during => List.filled(size, false)
  }

  List.filled_by(
    size,
    partner => partner_loses_tie(plan, relation, at, partner, is_ordered[partner]),
  )
}

// Whether an instant ignores an allowed value that this event sets in its second. `is_earlier`
// marks the commands that the instant waits on.
pub fn change_loses_tie(plan: Plan, event: Event, is_earlier: [Bool]) -> Bool {
  setter = event.command() else return false
  not is_earlier[setter] and (event is :start(_) or plan.commands[setter].is_instant())
}
