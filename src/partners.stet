// Works out which commands the draft's order allows to serve a command.

import ./meaning { is_on_wrong_side }
import ./plan { Plan }
import ./rules { Relation }
import ./waits { mark_earlier, mark_later }

// Returns the others that aren't on the wrong side of the command. Takes linear time.
pub fn in_order(plan: Plan, relation: Relation, at: Size, others: [Size]) -> List<Size> {
  claim result.size <= others.size
  claim every partner: Size {
    result.has(partner)
      == (others.has(partner) and not is_on_wrong_side(plan, relation, at, partner))
  }

  match relation {
    :after(_) => without(others, mark_later(plan, at))
    :followed_by(_) => without(others, mark_earlier(plan, at))
    :during => without(without(others, mark_later(plan, at)), mark_earlier(plan, at))
  }
}

fn without(others: [Size], is_marked: [Bool]) -> List<Size> {
  others.filter(at => not is_marked[at])
}
