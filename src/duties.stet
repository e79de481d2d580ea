// Turns what a rule asks of one command into windows.

import ./draft { Command }
import ./instants
import ./meaning { breaks_timing, concerns, is_timely, plainly_keeps }
import ./partners
import ./plan { Plan }
import ./rules { Kinds, Relation, Rule }
import ./seconds { Seconds }
import ./timeline { Span }
import ./windows { Mark, Part, Window, misses_all }

// Something that a rule asks of a command, which is met if the part is in any of the windows. A
// `never` rule gives a duty for each other command to avoid, and the rest give just one.
pub data Duty { part: Part, windows: List<Window> }

// Whether missing these windows is exactly what it takes for the command to break the rule.
pub spec fn Duty.stands_for(self, rule: Rule, plan: Plan, at: Size, other: Size?) -> Bool {
  every spans: List<Span> {
    if spans.size == plan.commands.size {
      misses_all(@part, @windows, spans) == breaks_timing(rule, plan, spans, at, other)
    }
  }
}

// Whether a command that plainly keeps the rule is plainly in one of these windows.
pub spec fn Duty.shows_plain_cases(self, rule: Rule, plan: Plan, at: Size, other: Size?) -> Bool {
  every earliest: List<Span> {
    every latest: List<Span> {
      if plainly_keeps(rule, plan, earliest, latest, at, other) {
        windows.is_plainly_in_any(@part, @windows, earliest, latest)
      }
    }
  }
}

pub spec fn are_named_by(rule: Rule, commands: [Command], others: [Size]) -> Bool {
  is_rising(others) and match rule.demand {
    :avoids(kinds, _) | :needs(kinds, _) => every at: Size {
      others.has(at) == (at < commands.size and kinds.has(commands[at].kind))
    }
    :between(_, _) | :only_while(_) => true
  }
}

pub spec fn is_rising(positions: [Size]) -> Bool {
  every at, position in positions {
    every earlier in 0..at { positions[earlier] < position }
  }
}

// Returns the commands that a rule's subjects have to avoid, or can rely on.
pub fn others_named_by(rule: Rule, commands: [Command]) -> List<Size> {
  claim are_named_by(rule, commands, result) and result.size <= commands.size

  if rule.demand is :avoids(kinds, _) | :needs(kinds, _) {
    positions_of(kinds, commands)
  } else {
    []
  }
}

// Returns the commands that have one of these kinds.
pub fn positions_of(kinds: Kinds, commands: [Command]) -> List<Size> {
  claim is_rising(result) and result.size <= commands.size
  claim every at: Size {
    result.has(at) == (at < commands.size and kinds.has(commands[at].kind))
  }

  var positions = List<Size>()
  for at, command in commands {
    if kinds.has(command.kind) { positions.push(at) }
  }

  positions
}

// Returns what a rule asks of one of its subjects. `other` is the command to avoid, under `never`.
pub fn of(rule: Rule, plan: Plan, at: Size, other: Size?, named: [Size]) -> Duty {
  proved require are_named_by(rule, plan.commands, named) and named.size <= plan.commands.size
  proved require concerns(rule, plan.commands, at, other)
  proved require rule.demand is not :only_while(_)
  claim result.stands_for(rule, plan, at, other)
  claim result.shows_plain_cases(rule, plan, at, other)
  claim result.part.command() == at and result.windows.size <= plan.commands.size

  match rule.demand {
    :avoids(_, margin) => avoid(at, other else panic("a `never` rule is about a pair"), margin)
    :needs(_, relation) => {
      allowed = partners.in_order(plan, relation, at, named.filter(partner => partner != at))
      rely_on(at, allowed, relation, instants.mark_tie_losers(plan, relation, at))
    }
    :between(opens, closes) => keep_hours(at, opens, closes)
    :only_while(_) => panic("a state's values aren't windows of time")
  }
}

fn avoid(at: Size, other: Size, margin: Seconds) -> Duty {
  before = Window { closes: Mark { event: :start(other), offset: -margin } }
  after = Window { opens: Mark { event: :end(other), offset: margin } }
  Duty { part: :whole(at), windows: [before, after] }
}

fn rely_on(at: Size, allowed: [Size], relation: Relation, loses_tie: [Bool]) -> Duty {
  proved require every partner in allowed { partner < loses_tie.size }
  claim every spans: List<Span> {
    if at < spans.size and (every partner in allowed { partner < spans.size }) {
      misses_all(result.part, result.windows, spans) == every partner in allowed {
        not is_timely(relation, loses_tie[partner], spans[at], spans[partner])
      }
    }
  }

  claim every earliest: List<Span> {
    every latest: List<Span> {
      every partner in allowed {
        if max(at, partner) < min(earliest.size, latest.size)
            and is_timely(relation, loses_tie[partner], earliest[at], latest[partner])
            and is_timely(relation, loses_tie[partner], latest[at], earliest[partner]) {
          windows.is_plainly_in_any(result.part, result.windows, earliest, latest)
        }
      }
    }
  }

  Duty {
    part: windows.related_part(relation, at),
    windows: allowed.map(partner => windows.related(relation, partner, loses_tie[partner])),
  }
}

fn keep_hours(at: Size, opens: Seconds, closes: Seconds) -> Duty {
  hours = Window {
    opens: Mark { event: :day_start, offset: opens },
    closes: Mark { event: :day_start, offset: closes },
  }

  Duty { part: :whole(at), windows: [hours] }
}
