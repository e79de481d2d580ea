// Applies each rule to each command that it's about.

import ./close_pairs { Pairs }
import ./conditions { Watch }
import ./duties { Duty }
import ./envelope { Envelope }
import ./meaning {
  breaks, concerns, has_no_departures, is_closer, is_usual_day, keeps_by_order, plainly_keeps,
}
import ./plan { Plan }
import ./rules { Condition, Rule }
import ./search
import ./served
import ./setup { Setup }
import ./state_meaning { has_wrong_value, is_to_blame }
import ./timeline { Event, Span }
import ./usual

// A rule that a command isn't proven to keep. Commands are known by their positions in the draft.
pub data Finding {
  // The rule's name.
  rule: Text,
  command: Size,
  // For a `never` rule, the command that it may run into.
  other: Size?,
  // A duration for each command of the draft, with which the rule is broken. If it's none, the rule
  // is unproven: the search gave up before it had either an example or a proof.
  example: List<Int>?,
  // For an `only while` rule, a wrong value that breaks it in the example. It's none if the command
  // only starts too early in the day for the rule's `for`.
  value: Text? = none,
  // The command that set that value, or none for a starting value.
  setter: Size? = none,
}

// Whether a finding is about commands that the rule concerns, and its example, if it has one, is
// within the ranges and breaks that rule.
pub spec fn Finding.is_true_of(self, rule: Rule, setup: Setup, plan: Plan) -> Bool {
  @rule == rule.name
    and concerns(rule, plan.commands, @command, @other)
    and if @example is some(durations) {
      plan.fits(durations) and every spans: List<Span> {
        if plan.allows(spans) and timeline.has_durations(spans, durations) {
          breaks(rule, setup, plan, spans, @command, @other)
            and @has_true_cause(rule, setup, plan, spans)
        }
      }
    } else {
      @value is none and @setter is none
    }
}

// Whether the value and the setter break the rule in this timeline, and are left out only if none
// do.
spec fn Finding.has_true_cause(self, rule: Rule, setup: Setup, plan: Plan, spans: [Span]) -> Bool {
  :only_while(condition) = rule.demand else return @value is none and @setter is none
  match (@value, @setter) {
    (some(value), some(setter)) => is_to_blame(
      condition,
      setup,
      plan,
      spans,
      @command,
      :start(setter),
      value,
    ) or is_to_blame(condition, setup, plan, spans, @command, :end(setter), value)
    (some(value), none) => is_to_blame(condition, setup, plan, spans, @command, :day_start, value)
    (none, some(_)) => false
    (none, none) => not has_wrong_value(condition, setup, plan, spans, @command)
  }
}

// Whether each command that a finding doesn't involve takes its usual duration in the example,
// except where the rule can't be broken that way.
pub spec fn Finding.is_close_to_usual(self, rule: Rule, setup: Setup, plan: Plan) -> Bool {
  @rule == rule.name
    and if @example is some(durations) {
      every spans: List<Span> {
        if plan.allows(spans) and timeline.has_durations(spans, durations) {
          has_no_departures(plan, @command, @other else @setter, spans)
            or @needs_departures(rule, setup, plan, spans)
        }
      }
    }
}

// Whether any example is the usual day, if that day breaks the rule for the finding's commands.
pub spec fn Finding.shows_usual_day(self, rule: Rule, setup: Setup, plan: Plan) -> Bool {
  @rule == rule.name and every spans: List<Span> {
    if @example is some(durations)
        and is_usual_day(plan, spans)
        and breaks(rule, setup, plan, spans, @command, @other) {
      timeline.has_durations(spans, durations)
    }
  }
}

// Only a partner or another change to the state can make departures necessary. Then no run breaks
// the rule with none, and none does with just some of them and the same change to blame.
spec fn Finding.needs_departures(
  self,
  rule: Rule,
  setup: Setup,
  plan: Plan,
  example: [Span],
) -> Bool {
  match (rule.demand, @value) {
    (:needs(_, _), _) => every run: List<Span> {
      if plan.allows(run) and breaks(rule, setup, plan, run, @command, none) {
        not is_closer(plan, @command, none, run, example)
      }
    }
    (:only_while(condition), some(value)) => (any event: Event {
      event.command() == @setter
        and is_to_blame(condition, setup, plan, example, @command, event, value)
        and every run: List<Span> {
          if plan.allows(run) and is_to_blame(condition, setup, plan, run, @command, event, value) {
            not is_closer(plan, @command, @setter, run, example)
          }
        }
    })
      and every run: List<Span> {
        every event: Event {
          every wrong: Text {
            if plan.allows(run)
                and is_to_blame(condition, setup, plan, run, @command, event, wrong) {
              not has_no_departures(plan, @command, event.command(), run)
            }
          }
        }
      }
    else => false
  }
}

// Whether a finding is true of the rule and close to usual, and isn't about commands that keep the
// rule plainly or by order.
pub spec fn Finding.is_fair(self, rule: Rule, setup: Setup, envelope: Envelope) -> Bool {
  @is_true_of(rule, setup, envelope.plan)
    and @is_close_to_usual(rule, setup, envelope.plan)
    and @shows_usual_day(rule, setup, envelope.plan)
    and not plainly_keeps(rule, envelope.plan, envelope.earliest, envelope.latest, @command, @other)
    and not keeps_by_order(rule, envelope.plan, @command, @other)
}

// The cases that the search has to have looked at, to leave these findings unproven.
pub spec fn effort_owed(findings: [Finding], effort: Int) -> Int {
  findings.sum(finding => if finding.example is none { effort } else { 0 })
}

pub spec fn are_settled(findings: [Finding]) -> Bool {
  every finding in findings { finding.example is not none }
}

pub spec fn can_break(rule: Rule, setup: Setup, plan: Plan, at: Size, other: Size?) -> Bool {
  any spans: List<Span> {
    plan.allows(spans) and breaks(rule, setup, plan, spans, at, other)
  }
}

pub spec fn flags(findings: [Finding], rule: Rule, at: Size, other: Size?) -> Bool {
  any finding in findings {
    finding.rule == rule.name and finding.command == at and finding.other == other
  }
}

// Whether there's a finding for each way that the rule can be broken.
pub spec fn flags_all(findings: [Finding], rule: Rule, setup: Setup, plan: Plan) -> Bool {
  every at: Size { flags_command(findings, rule, setup, plan, at) }
}

spec fn flags_command(findings: [Finding], rule: Rule, setup: Setup, plan: Plan, at: Size) -> Bool {
  every other: Size? {
    if can_break(rule, setup, plan, at, other) { flags(findings, rule, at, other) }
  }
}

// Whether findings go by rule, then by command, and then by the other command, with none twice.
pub spec fn are_in_order(findings: [Finding], all_rules: [Rule]) -> Bool {
  every at, finding in findings {
    every earlier in 0..at { findings[earlier].precedes(finding, all_rules) }
  }
}

spec fn Finding.precedes(self, later: Finding, all_rules: [Rule]) -> Bool {
  if @rule == later.rule {
    @has_earlier_commands(later)
  } else {
    position_of(@rule, all_rules) < position_of(later.rule, all_rules)
  }
}

spec fn Finding.has_earlier_commands(self, later: Finding) -> Bool {
  @command < later.command or @command == later.command and (@other else -1) < (later.other else -1)
}

spec fn position_of(name: Str, all_rules: [Rule]) -> Int {
  all_rules.find_where(rule => rule.name == name) else all_rules.size
}

spec fn go_by_command(findings: [Finding]) -> Bool {
  every at, finding in findings {
    every earlier in 0..at { findings[earlier].has_earlier_commands(finding) }
  }
}

pub fn check_rules(
  all_rules: [Rule],
  setup: Setup,
  envelope: Envelope,
  effort: Size,
) -> List<Finding> {
  claim if rules.have_unique_names(all_rules) { are_in_order(result, all_rules) }
  claim search.look_at.calls.size + conditions.look_at.calls.size >= effort_owed(result, effort)
  claim if effort > envelope.plan.commands.size { are_settled(result) }
  claim every rule in all_rules { flags_all(result, rule, setup, envelope.plan) }
  claim every finding in result {
    any rule in all_rules { finding.is_fair(rule, setup, envelope) }
  }

  var findings = List<Finding>()
  for rule in all_rules { findings.append(check_rule(rule, setup, envelope, effort)) }

  findings
}

fn check_rule(rule: Rule, setup: Setup, envelope: Envelope, effort: Size) -> List<Finding> {
  claim flags_all(result, rule, setup, envelope.plan) and go_by_command(result)
  claim search.look_at.calls.size + conditions.look_at.calls.size >= effort_owed(result, effort)
  claim if effort > envelope.plan.commands.size { are_settled(result) }
  claim every finding in result { finding.is_fair(rule, setup, envelope) }

  if rule.demand is :only_while(condition) {
    return check_condition(rule, condition, setup, envelope, effort)
  }

  others = duties.others_named_by(rule, envelope.plan.commands)
  close = pairs_to_search(rule, envelope, others)
  is_served = served.mark_served(rule, envelope)
  var findings = List<Finding>()
  for at, command in envelope.plan.commands {
    invariant search.look_at.calls.size >= effort_owed(findings, effort)
    invariant go_by_command(findings) and every finding in findings { finding.command < at }
    invariant every done: Size {
      if done < at { flags_command(findings, rule, setup, envelope.plan, done) }
    }

    if rule.subjects.has(command.kind) and not is_served[at] {
      findings.append(check_command(rule, setup, envelope, at, others, close, effort))
    }
  }

  findings
}

// For a `never` rule, returns the pairs that need a search.
fn pairs_to_search(rule: Rule, envelope: Envelope, others: [Size]) -> Pairs {
  proved require duties.are_named_by(rule, envelope.plan.commands, others)
  claim are_close_pairs(rule, envelope.plan, result)

  :avoids(_, margin) = rule.demand else return Pairs()
  subjects = duties.positions_of(rule.subjects, envelope.plan.commands)
  close_pairs.among(envelope, subjects, others, margin)
}

spec fn are_close_pairs(rule: Rule, plan: Plan, pairs: Pairs) -> Bool {
  every at: Size {
    every other: Size {
      if concerns(rule, plan.commands, at, other) {
        pairs.has((at, other)) == not keeps_by_order(rule, plan, at, other)
      }
    }
  }
}

fn check_command(
  rule: Rule,
  setup: Setup,
  envelope: Envelope,
  at: Size,
  others: [Size],
  close: Pairs,
  effort: Size,
) -> List<Finding> {
  proved require duties.are_named_by(rule, envelope.plan.commands, others)
  proved require rule.demand is not :only_while(_)
  proved require others.size <= envelope.plan.commands.size
  proved require are_close_pairs(rule, envelope.plan, close)
  proved require at < envelope.plan.commands.size
    and rule.subjects.has(envelope.plan.commands[at].kind)
  claim flags_command(result, rule, setup, envelope.plan, at)
  claim go_by_command(result) and every finding in result { finding.command == at }
  claim search.look_at.calls.size >= effort_owed(result, effort)
  claim if effort > envelope.plan.commands.size { are_settled(result) }
  claim every finding in result { finding.is_fair(rule, setup, envelope) }

  // This spares most commands the pass through the draft that finding their partners takes.
  if rule.demand is :needs(_, relation)
      and others.any(
        other => other != at and served.plainly_serves(envelope, relation, at, other)
      ) {
    return []
  }

  owed = duties.of(rule, envelope.plan, at, others)
  var findings = List<Finding>()
  for count, duty in owed {
    invariant search.look_at.calls.size >= effort_owed(findings, effort)
    invariant go_by_command(findings)
    invariant every finding in findings {
      finding.command == at and any done in 0..count { finding.other == owed[done].other }
    }

    invariant every done in 0..count {
      if can_break(rule, setup, envelope.plan, at, owed[done].other) {
        flags(findings, rule, at, owed[done].other)
      }
    }

    if duty.other is some(other) and not close.has((at, other)) { continue }
    if check_duty(rule, setup, envelope, at, duty, effort) is some(finding) {
      findings.push(finding)
    }
  }

  findings
}

fn check_duty(
  rule: Rule,
  setup: Setup,
  envelope: Envelope,
  at: Size,
  duty: Duty,
  effort: Size,
) -> Finding? {
  proved require rule.demand is not :only_while(_)
  proved require duty.stands_for(rule, envelope.plan, at) and duty.part.command() == at
  proved require concerns(rule, envelope.plan.commands, at, duty.other)
  proved require not keeps_by_order(rule, envelope.plan, at, duty.other)
  proved require duty.shows_plain_cases(rule, envelope.plan, at)
  claim if result is some(finding) and finding.example is none {
    search.look_at.calls.size == effort and effort <= duty.windows.size
  }

  claim if result is none { not can_break(rule, setup, envelope.plan, at, duty.other) }
  claim if result is some(finding) {
    finding.command == at and finding.other == duty.other and finding.is_fair(rule, setup, envelope)
  }

  example: List<Int>? = match search.find_example(envelope, duty.part, duty.windows, effort) {
    :impossible => return none
    :found(_)
      if envelope.usual_day is some(day) and search.misses_all_in(day, duty.part, duty.windows) =>
        envelope.plan.durations_in(day)
    :found(spans) => {
      closest = usual.closest(envelope, :misses(duty.part, duty.windows), spans, at, duty.other)
      proof {
        // These rules only look at the commands that the finding names.
        if rule.demand is not :needs(_, _) {
          run = usual.usual_run(envelope, closest, at, duty.other)
          prove breaks(rule, setup, envelope.plan, run, at, duty.other)
          prove has_no_departures(envelope.plan, at, duty.other, closest)
        }
      }

      envelope.plan.durations_in(closest)
    }
    :gave_up => none
  }

  Finding { rule: rule.name, command: at, other: duty.other, example }
}

fn check_condition(
  rule: Rule,
  condition: Condition,
  setup: Setup,
  envelope: Envelope,
  effort: Size,
) -> List<Finding> {
  proved require rule.demand == :only_while(condition)
  claim flags_all(result, rule, setup, envelope.plan) and go_by_command(result)
  claim conditions.look_at.calls.size >= effort_owed(result, effort)
  claim if effort > envelope.plan.commands.size { are_settled(result) }
  claim every finding in result { finding.is_fair(rule, setup, envelope) }

  watch = Watch(condition, setup, envelope.plan)
  var findings = List<Finding>()
  for at, command in envelope.plan.commands {
    if rule.subjects.has(command.kind)
        and check_state(rule, proof_only(setup), watch, envelope, at, effort) is some(finding) {
      findings.push(finding)
    }
  }

  findings
}

fn check_state(
  rule: Rule,
  setup: ProofOnly<Setup>,
  watch: Watch,
  envelope: Envelope,
  at: Size,
  effort: Size,
) -> Finding? {
  proved require rule.demand is :only_while(condition)
    and watch.stands_for(condition, setup, envelope.plan)
  proved require concerns(rule, envelope.plan.commands, at, none)
  claim if result is some(finding) and finding.example is none {
    conditions.look_at.calls.size == effort and effort <= envelope.plan.commands.size
  }

  claim if result is none { not can_break(rule, setup, envelope.plan, at, none) }
  claim if result is some(finding) {
    finding.command == at and finding.other is none and finding.is_fair(rule, setup, envelope)
  }

  proof {
    if rule.demand is :only_while(condition) {
      conditions.blames_rightly(watch, condition, setup, envelope.plan, at)
    }
  }

  unproven = Finding { rule: rule.name, command: at, other: none, example: none }
  match conditions.find_example(envelope, watch, at, effort) {
    :impossible => none
    :gave_up => unproven
    :found(spans, blamed) => {
      finding = Finding {
        ..unproven,
        example: envelope.plan.durations_in(spans),
        value: blamed?.value,
        setter: blamed?.event.command(),
      }

      prove has_no_departures(envelope.plan, at, finding.setter, spans)
        or finding.needs_departures(rule, setup, envelope.plan, spans)
      finding
    }
  }
}
