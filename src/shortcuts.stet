// Clears what keeps a rule about timing so plainly that it needs no search. Every shortcut that's
// taken before a rule is turned into windows starts here.

import ./close_pairs
import ./duties
import ./envelope { Envelope }
import ./meaning { breaks_timing, concerns, keeps_by_order }
import ./rules { Rule }
import ./served
import ./timeline { Span }

// A command that may break a rule, and under `never`, the one that it may run into.
pub data Candidate { command: Size, other: Size? = none }

// Returns all that's left to search, in the order that findings take. `others` are the commands
// that the rule's subjects have to avoid, or can rely on.
pub fn candidates(rule: Rule, envelope: Envelope, others: [Size]) -> List<Candidate> {
  spec plan = envelope.plan
  proved require duties.are_named_by(rule, plan.commands, others)
  claim every spans: List<Span> {
    every command: Size {
      every other: Size? {
        if plan.allows(spans) and breaks_timing(rule, plan, spans, command, other) {
          result.has(Candidate { command, other })
        }
      }
    }
  }

  claim every each in result {
    concerns(rule, plan.commands, each.command, each.other)
      and not keeps_by_order(rule, plan, each.command, each.other)
  }

  claim every count, each in result {
    every earlier in 0..count { result[earlier].precedes(each) }
  }

  subjects = duties.positions_of(rule.subjects, envelope.plan.commands)
  match rule.demand {
    :avoids(_, margin) => close_pairs.among(envelope, subjects, others, margin)
      .map(((command, other)) => Candidate { command, other })
    :needs(kinds, relation) => served.left_in_doubt(envelope, subjects, others, kinds, relation)
      .map(command => Candidate { command })
    :between(_, _) | :only_while(_) => subjects.map(command => Candidate { command })
  }
}

pub spec fn Candidate.precedes(self, later: Candidate) -> Bool {
  @command < later.command or @command == later.command and (@other else -1) < (later.other else -1)
}
