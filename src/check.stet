// Applies each rule to each command that it's about.

import ./close_pairs { Pairs }
import ./conditions { Watch }
import ./duties { Duty }
import ./envelope { Envelope }
import ./finding {
  Finding, are_in_order, are_settled, can_break, effort_owed, flags, flags_all, flags_command,
}
import ./meaning { breaks, concerns, has_no_departures, keeps_by_order }
import ./plan { Plan }
import ./rules { Condition, Rule }
import ./search
import ./served
import ./setup { Setup }
import ./usual

pub fn check_rules(
  all_rules: [Rule],
  setup: Setup,
  envelope: Envelope,
  effort: Size,
) -> List<Finding> {
  claim if rules.have_unique_names(all_rules) { are_in_order(result, all_rules) }
  claim search.look_at.calls.size + conditions.look_at.calls.size >= effort_owed(result, effort)
  claim if effort > envelope.plan.commands.size { are_settled(result) }
  claim every rule in all_rules { flags_all(result, rule, setup, envelope.plan) }
  claim every finding in result {
    any rule in all_rules { is_right(finding, rule, setup, envelope) }
  }

  var findings = List<Finding>()
  for rule in all_rules { findings.append(check_rule(rule, setup, envelope, effort)) }

  findings
}

fn check_rule(rule: Rule, setup: Setup, envelope: Envelope, effort: Size) -> List<Finding> {
  claim flags_all(result, rule, setup, envelope.plan) and go_by_command(result)
  claim search.look_at.calls.size + conditions.look_at.calls.size >= effort_owed(result, effort)
  claim if effort > envelope.plan.commands.size { are_settled(result) }
  claim every finding in result { is_right(finding, rule, setup, envelope) }

  if rule.demand is :only_while(condition) {
    return check_condition(rule, condition, setup, envelope, effort)
  }

  others = duties.others_named_by(rule, envelope.plan.commands)
  close = pairs_to_search(rule, envelope, others)
  is_served = served.mark_served(rule, envelope)
  var findings = List<Finding>()
  for at, command in envelope.plan.commands {
    invariant search.look_at.calls.size >= effort_owed(findings, effort)
    invariant go_by_command(findings) and every finding in findings { finding.command < at }
    invariant every done: Size {
      if done < at { flags_command(findings, rule, setup, envelope.plan, done) }
    }

    if rule.subjects.has(command.kind) and not is_served[at] {
      findings.append(check_command(rule, setup, envelope, at, others, close, effort))
    }
  }

  findings
}

// For a `never` rule, returns the pairs that need a search.
fn pairs_to_search(rule: Rule, envelope: Envelope, others: [Size]) -> Pairs {
  proved require duties.are_named_by(rule, envelope.plan.commands, others)
  claim are_close_pairs(rule, envelope.plan, result)

  :avoids(_, margin) = rule.demand else return Pairs()
  subjects = duties.positions_of(rule.subjects, envelope.plan.commands)
  close_pairs.among(envelope, subjects, others, margin)
}

spec fn are_close_pairs(rule: Rule, plan: Plan, pairs: Pairs) -> Bool {
  every at: Size {
    every other: Size {
      if concerns(rule, plan.commands, at, other) {
        pairs.has((at, other)) == not keeps_by_order(rule, plan, at, other)
      }
    }
  }
}

fn check_command(
  rule: Rule,
  setup: Setup,
  envelope: Envelope,
  at: Size,
  others: [Size],
  close: Pairs,
  effort: Size,
) -> List<Finding> {
  proved require duties.are_named_by(rule, envelope.plan.commands, others)
  proved require rule.demand is not :only_while(_)
  proved require others.size <= envelope.plan.commands.size
  proved require are_close_pairs(rule, envelope.plan, close)
  proved require at < envelope.plan.commands.size
    and rule.subjects.has(envelope.plan.commands[at].kind)
  claim flags_command(result, rule, setup, envelope.plan, at)
  claim go_by_command(result) and every finding in result { finding.command == at }
  claim search.look_at.calls.size >= effort_owed(result, effort)
  claim if effort > envelope.plan.commands.size { are_settled(result) }
  claim every finding in result { is_right(finding, rule, setup, envelope) }

  // This spares most commands the pass through the draft that finding their partners takes.
  if rule.demand is :needs(_, relation)
      and others.any(
        other => other != at and served.plainly_serves(envelope, relation, at, other)
      ) {
    return []
  }

  owed = duties.of(rule, envelope.plan, at, others)
  var findings = List<Finding>()
  for count, duty in owed {
    invariant search.look_at.calls.size >= effort_owed(findings, effort)
    invariant go_by_command(findings)
    invariant every finding in findings {
      finding.command == at and any done in 0..count { finding.other == owed[done].other }
    }

    invariant every done in 0..count {
      if can_break(rule, setup, envelope.plan, at, owed[done].other) {
        flags(findings, rule, at, owed[done].other)
      }
    }

    if duty.other is some(other) and not close.has((at, other)) { continue }
    if check_duty(rule, setup, envelope, at, duty, effort) is some(finding) {
      findings.push(finding)
    }
  }

  findings
}

fn check_duty(
  rule: Rule,
  setup: Setup,
  envelope: Envelope,
  at: Size,
  duty: Duty,
  effort: Size,
) -> Finding? {
  proved require rule.demand is not :only_while(_)
  proved require duty.stands_for(rule, envelope.plan, at) and duty.part.command() == at
  proved require concerns(rule, envelope.plan.commands, at, duty.other)
  proved require not keeps_by_order(rule, envelope.plan, at, duty.other)
  proved require duty.shows_plain_cases(rule, envelope.plan, at)
  claim if result is some(finding) and finding.example is none {
    search.look_at.calls.size == effort and effort <= duty.windows.size
  }

  claim if result is none { not can_break(rule, setup, envelope.plan, at, duty.other) }
  claim if result is some(finding) {
    finding.command == at
      and finding.other == duty.other
      and is_right(finding, rule, setup, envelope)
  }

  example: List<Int>? = match search.find_example(envelope, duty.part, duty.windows, effort) {
    :impossible => return none
    :found(_)
      if envelope.usual_day is some(day) and search.misses_all_in(day, duty.part, duty.windows) =>
        envelope.plan.durations_in(day)
    :found(spans) => {
      closest = usual.closest(envelope, :misses(duty.part, duty.windows), spans, at, duty.other)
      proof {
        // These rules only look at the commands that the finding names.
        if rule.demand is not :needs(_, _) {
          run = usual.usual_run(envelope, closest, at, duty.other)
          prove breaks(rule, setup, envelope.plan, run, at, duty.other)
          prove has_no_departures(envelope.plan, at, duty.other, closest)
        }
      }

      envelope.plan.durations_in(closest)
    }
    :gave_up => none
  }

  Finding { rule: rule.name, command: at, other: duty.other, example }
}

fn check_condition(
  rule: Rule,
  condition: Condition,
  setup: Setup,
  envelope: Envelope,
  effort: Size,
) -> List<Finding> {
  proved require rule.demand == :only_while(condition)
  claim flags_all(result, rule, setup, envelope.plan) and go_by_command(result)
  claim conditions.look_at.calls.size >= effort_owed(result, effort)
  claim if effort > envelope.plan.commands.size { are_settled(result) }
  claim every finding in result { is_right(finding, rule, setup, envelope) }

  watch = Watch(condition, setup, envelope.plan)
  var findings = List<Finding>()
  for at, command in envelope.plan.commands {
    if rule.subjects.has(command.kind)
        and check_state(rule, proof_only(setup), watch, envelope, at, effort) is some(finding) {
      findings.push(finding)
    }
  }

  findings
}

fn check_state(
  rule: Rule,
  setup: ProofOnly<Setup>,
  watch: Watch,
  envelope: Envelope,
  at: Size,
  effort: Size,
) -> Finding? {
  proved require rule.demand is :only_while(condition)
    and watch.stands_for(condition, setup, envelope.plan)
  proved require concerns(rule, envelope.plan.commands, at, none)
  claim if result is some(finding) and finding.example is none {
    conditions.look_at.calls.size == effort and effort <= envelope.plan.commands.size
  }

  claim if result is none { not can_break(rule, setup, envelope.plan, at, none) }
  claim if result is some(finding) {
    finding.command == at and finding.other is none and is_right(finding, rule, setup, envelope)
  }

  proof {
    if rule.demand is :only_while(condition) {
      conditions.blames_rightly(watch, condition, setup, envelope.plan, at)
    }
  }

  unproven = Finding { rule: rule.name, command: at, other: none, example: none }
  match conditions.find_example(envelope, watch, at, effort) {
    :impossible => none
    :gave_up => unproven
    :found(spans, blamed) => {
      finding = Finding {
        ..unproven,
        example: envelope.plan.durations_in(spans),
        value: blamed?.value,
        setter: blamed?.event.command(),
      }

      prove has_no_departures(envelope.plan, at, finding.setter, spans)
        or finding.needs_departures(rule, setup, envelope.plan, spans)
      finding
    }
  }
}

// ## Why it works

// All that the exports claim of each finding.
spec fn is_right(finding: Finding, rule: Rule, setup: Setup, envelope: Envelope) -> Bool {
  finding.is_true_of(rule, setup, envelope.plan)
    and finding.is_close_to_usual(rule, setup, envelope.plan)
    and finding.shows_usual_day(rule, setup, envelope.plan)
    and finding.is_fair(rule, envelope)
}

spec fn go_by_command(findings: [Finding]) -> Bool {
  every at, finding in findings {
    every earlier in 0..at { findings[earlier].has_earlier_commands(finding) }
  }
}
