// What a check returns, and what it means for that to be right. The claims of the exports are
// stated in these terms, and the checker shares none of this code.

import ./envelope { Envelope }
import ./meaning {
  breaks, concerns, has_no_departures, is_closer, is_usual_day, keeps_by_order, plainly_keeps,
}
import ./plan { Plan }
import ./rules { Rule }
import ./setup { Setup }
import ./state_meaning { has_wrong_value, is_to_blame }
import ./timeline { Event, Span }

// A rule that a command isn't proven to keep. Commands are known by their positions in the draft.
pub data Finding {
  // The rule's name.
  rule: Text,
  command: Size,
  // For a `never` rule, the command that it may run into.
  other: Size?,
  // A duration for each command of the draft, with which the rule is broken. If it's none, the rule
  // is unproven: the search gave up before it had either an example or a proof.
  example: List<Int>?,
  // For an `only while` rule, a wrong value that breaks it in the example. It's none if the command
  // only starts too early in the day for the rule's `for`.
  value: Text? = none,
  // The command that set that value, or none for a starting value.
  setter: Size? = none,
}

// Whether a finding is about commands that the rule concerns, and its example, if it has one, is
// within the ranges and breaks that rule.
pub spec fn Finding.is_true_of(self, rule: Rule, setup: Setup, plan: Plan) -> Bool {
  @rule == rule.name
    and concerns(rule, plan.commands, @command, @other)
    and if @example is some(durations) {
      plan.fits(durations) and every spans: List<Span> {
        if plan.allows(spans) and timeline.has_durations(spans, durations) {
          breaks(rule, setup, plan, spans, @command, @other)
            and @has_true_cause(rule, setup, plan, spans)
        }
      }
    } else {
      @value is none and @setter is none
    }
}

// Whether the value and the setter break the rule in this timeline, and are left out only if none
// do.
spec fn Finding.has_true_cause(self, rule: Rule, setup: Setup, plan: Plan, spans: [Span]) -> Bool {
  :only_while(condition) = rule.demand else return @value is none and @setter is none
  match (@value, @setter) {
    (some(value), some(setter)) => is_to_blame(
      condition,
      setup,
      plan,
      spans,
      @command,
      :start(setter),
      value,
    ) or is_to_blame(condition, setup, plan, spans, @command, :end(setter), value)
    (some(value), none) => is_to_blame(condition, setup, plan, spans, @command, :day_start, value)
    (none, some(_)) => false
    (none, none) => not has_wrong_value(condition, setup, plan, spans, @command)
  }
}

// Whether each command that a finding doesn't involve takes its usual duration in the example,
// except where the rule can't be broken that way.
pub spec fn Finding.is_close_to_usual(self, rule: Rule, setup: Setup, plan: Plan) -> Bool {
  @rule == rule.name
    and if @example is some(durations) {
      every spans: List<Span> {
        if plan.allows(spans) and timeline.has_durations(spans, durations) {
          has_no_departures(plan, @command, @other else @setter, spans)
            or @needs_departures(rule, setup, plan, spans)
        }
      }
    }
}

// Whether any example is the usual day, if that day breaks the rule for the finding's commands.
pub spec fn Finding.shows_usual_day(self, rule: Rule, setup: Setup, plan: Plan) -> Bool {
  @rule == rule.name and every spans: List<Span> {
    if @example is some(durations)
        and is_usual_day(plan, spans)
        and breaks(rule, setup, plan, spans, @command, @other) {
      timeline.has_durations(spans, durations)
    }
  }
}

// Only a partner or another change to the state can make departures necessary. Then no run breaks
// the rule with none, and none does with just some of them and the same change to blame.
pub spec fn Finding.needs_departures(
  self,
  rule: Rule,
  setup: Setup,
  plan: Plan,
  example: [Span],
) -> Bool {
  match (rule.demand, @value) {
    (:needs(_, _), _) => every run: List<Span> {
      if plan.allows(run) and breaks(rule, setup, plan, run, @command, none) {
        not is_closer(plan, @command, none, run, example)
      }
    }
    (:only_while(condition), some(value)) => (any event: Event {
      event.command() == @setter
        and is_to_blame(condition, setup, plan, example, @command, event, value)
        and every run: List<Span> {
          if plan.allows(run) and is_to_blame(condition, setup, plan, run, @command, event, value) {
            not is_closer(plan, @command, @setter, run, example)
          }
        }
    })
      and every run: List<Span> {
        every event: Event {
          every wrong: Text {
            if plan.allows(run)
                and is_to_blame(condition, setup, plan, run, @command, event, wrong) {
              not has_no_departures(plan, @command, event.command(), run)
            }
          }
        }
      }
    else => false
  }
}

// Whether a finding isn't about commands that keep its rule plainly, or by their order.
pub spec fn Finding.is_fair(self, rule: Rule, envelope: Envelope) -> Bool {
  @rule == rule.name
    and not plainly_keeps(rule, envelope.plan, envelope.earliest, envelope.latest, @command, @other)
    and not keeps_by_order(rule, envelope.plan, @command, @other)
}

// The cases that the search has to have looked at, to leave these findings unproven.
pub spec fn effort_owed(findings: [Finding], effort: Int) -> Int {
  findings.sum(finding => if finding.example is none { effort } else { 0 })
}

pub spec fn are_settled(findings: [Finding]) -> Bool {
  every finding in findings { finding.example is not none }
}

pub spec fn can_break(rule: Rule, setup: Setup, plan: Plan, at: Size, other: Size?) -> Bool {
  any spans: List<Span> {
    plan.allows(spans) and breaks(rule, setup, plan, spans, at, other)
  }
}

pub spec fn flags(findings: [Finding], rule: Rule, at: Size, other: Size?) -> Bool {
  any finding in findings {
    finding.rule == rule.name and finding.command == at and finding.other == other
  }
}

// Whether there's a finding for each way that the rule can be broken.
pub spec fn flags_all(findings: [Finding], rule: Rule, setup: Setup, plan: Plan) -> Bool {
  every at: Size { flags_command(findings, rule, setup, plan, at) }
}

spec fn flags_command(findings: [Finding], rule: Rule, setup: Setup, plan: Plan, at: Size) -> Bool {
  every other: Size? {
    if can_break(rule, setup, plan, at, other) { flags(findings, rule, at, other) }
  }
}

// Whether findings go by rule, then by command, and then by the other command, with none twice.
pub spec fn are_in_order(findings: [Finding], all_rules: [Rule]) -> Bool {
  every at, finding in findings {
    every earlier in 0..at { findings[earlier].precedes(finding, all_rules) }
  }
}

spec fn Finding.precedes(self, later: Finding, all_rules: [Rule]) -> Bool {
  if @rule == later.rule {
    @has_earlier_commands(later)
  } else {
    position_of(@rule, all_rules) < position_of(later.rule, all_rules)
  }
}

pub spec fn Finding.has_earlier_commands(self, later: Finding) -> Bool {
  @command < later.command or @command == later.command and (@other else -1) < (later.other else -1)
}

spec fn position_of(name: Str, all_rules: [Rule]) -> Int {
  all_rules.find_where(rule => rule.name == name) else all_rules.size
}
