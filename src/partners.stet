// Works out which commands the draft's order allows to serve a command.
//
// Times can't always tell, since commands that take no time share a second with those that they
// wait on, and with those that wait on them.

import ./meaning { is_on_wrong_side }
import ./plan { Plan }
import ./rules { Relation }

// Returns the candidates that aren't on the wrong side of the command. Takes linear time.
pub fn in_order(plan: Plan, relation: Relation, at: Size, candidates: [Size]) -> List<Size> {
  claim result.size <= candidates.size
  claim every partner: Size {
    result.has(partner)
      == (candidates.has(partner) and not is_on_wrong_side(plan, relation, at, partner))
  }

  match relation {
    :after(_) => without(candidates, mark_later(plan, at))
    :followed_by(_) => without(candidates, mark_earlier(plan, at))
    :during => without(without(candidates, mark_later(plan, at)), mark_earlier(plan, at))
  }
}

fn without(candidates: [Size], is_marked: [Bool]) -> List<Size> {
  candidates.filter(at => not is_marked[at])
}

// For each command, returns whether it waits on this one.
fn mark_later(plan: Plan, first: Size) -> List<Bool> {
  claim result.size == plan.commands.size
  claim every at, is_marked in result { is_marked == plan.waits_on(at, first) }

  var is_later = List.filled(plan.commands.size, false)
  for rank in plan.ranks[first] + 1..plan.order.size {
    at = plan.order[rank]
    is_later[at] = plan.prerequisites[at].any(other => other == first or is_later[other])
  }

  is_later
}

// For each command, returns whether this one waits on it.
fn mark_earlier(plan: Plan, last: Size) -> List<Bool> {
  claim result.size == plan.commands.size
  claim every at, is_marked in result { is_marked == plan.waits_on(last, at) }

  var is_earlier = List.filled(plan.commands.size, false)
  for rank in reverse 0..plan.ranks[last] + 1 {
    at = plan.order[rank]
    if at == last or is_earlier[at] {
      for other in plan.prerequisites[at] { is_earlier[other] = true }
    }
  }

  is_earlier
}
