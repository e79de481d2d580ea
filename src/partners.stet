// Works out which commands the draft's order allows to serve a command.

import ./meaning { is_on_wrong_side }
import ./plan { Plan }
import ./rules { Relation }
import ./waits { mark_earlier, mark_later }

// Returns the candidates that aren't on the wrong side of the command. Takes linear time.
pub fn in_order(plan: Plan, relation: Relation, at: Size, candidates: [Size]) -> List<Size> {
  claim result.size <= candidates.size
  claim every partner: Size {
    result.has(partner)
      == (candidates.has(partner) and not is_on_wrong_side(plan, relation, at, partner))
  }

  match relation {
    :after(_) => without(candidates, mark_later(plan, at))
    :followed_by(_) => without(candidates, mark_earlier(plan, at))
    :during => without(without(candidates, mark_later(plan, at)), mark_earlier(plan, at))
  }
}

fn without(candidates: [Size], is_marked: [Bool]) -> List<Size> {
  candidates.filter(at => not is_marked[at])
}
