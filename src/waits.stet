// Follows a draft's tracks and waits, to tell which commands have to come before which.
//
// Times can't always tell, since commands that take no time share a second with those that they
// wait on, and with those that wait on them.

import ./plan { Plan }
import ./timeline { Span }

// For each command, returns whether it waits on this one.
pub fn mark_later(plan: Plan, first: Size) -> List<Bool> {
  claim result.size == plan.commands.size
  claim every at, is_marked in result { is_marked == plan.waits_on(at, first) }

  var is_later = List.filled(plan.commands.size, false)
  for rank in plan.ranks[first] + 1..plan.order.size {
    invariant every at, is_marked in is_later {
      is_marked == (plan.ranks[at] < rank and plan.waits_on(at, first))
    }

    at = plan.order[rank]
    is_later[at] = plan.prerequisites[at].any(other => other == first or is_later[other])
  }

  is_later
}

// For each command, returns whether this one waits on it.
pub fn mark_earlier(plan: Plan, last: Size) -> List<Bool> {
  require last < plan.commands.size
  claim result.size == plan.commands.size
  claim every at, is_marked in result { is_marked == plan.waits_on(last, at) }

  proof chains_end_in_a_direct_wait(plan, last)
  var is_earlier = List.filled(plan.commands.size, false)
  for rank in reverse 0..plan.ranks[last] + 1 {
    invariant every at, is_marked in is_earlier { is_marked == waits_through(plan, last, at, rank) }

    at = plan.order[rank]
    if at == last or is_earlier[at] {
      for count, other in plan.prerequisites[at] {
        invariant every each, is_marked in is_earlier {
          is_marked
            == (waits_through(plan, last, each, rank + 1)
              or plan.prerequisites[at][..count].has(each))
        }

        is_earlier[other] = true
      }
    }
  }

  is_earlier
}

// ## Why it works

// Whether `last` waits on a command by a chain whose final wait is made from this rank or above.
pub spec fn waits_through(plan: Plan, last: Int, at: Int, rank: Int) -> Bool {
  any link in 0..plan.commands.size {
    plan.ranks[link] >= rank
      and (link == last or plan.waits_on(last, link))
      and any awaited in plan.prerequisites[link] { awaited == at }
  }
}

pub proof fn chains_end_in_a_direct_wait(plan: Plan, last: Size) {
  require last < plan.commands.size
  decreases plan.ranks[last]
  claim every at in 0..plan.commands.size {
    plan.waits_on(last, at) == waits_through(plan, last, at, 0)
  }

  prove every awaited in plan.prerequisites[last] {
    every at in 0..plan.commands.size {
      plan.waits_on(awaited, at) == waits_through(plan, awaited, at, 0)
    }
  } by {
    chains_end_in_a_direct_wait(plan, awaited)
  }
}

pub proof fn waiting_shows_in_times(plan: Plan, spans: [Span], at: Size) {
  require plan.allows(spans), at < spans.size
  decreases plan.ranks[at]
  claim every other in 0..spans.size {
    if plan.waits_on(at, other) { spans[other].end <= spans[at].start }
  }

  prove every awaited in plan.prerequisites[at] {
    every other in 0..spans.size {
      if plan.waits_on(awaited, other) { spans[other].end <= spans[awaited].start }
    }
  } by {
    waiting_shows_in_times(plan, spans, awaited)
  }
}
