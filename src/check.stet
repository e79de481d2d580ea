// Applies each rule to each command that it's about.

import ./conditions
import ./duties { Duty }
import ./envelope { Envelope }
import ./finding { Finding, are_in_order, are_settled, can_break, effort_owed, flags, flags_all }
import ./inquiry { Inquiry }
import ./meaning { breaks, concerns, has_no_departures, keeps_by_order }
import ./rules { Condition, Rule }
import ./search
import ./setup { Setup }
import ./shortcuts { Candidate }
import ./usual
import ./usual_blame { Example }
import ./watch { Watch, blames_rightly }

pub fn check_rules(
  all_rules: [Rule],
  setup: Setup,
  envelope: Envelope,
  effort: Size,
) -> List<Finding> {
  claim if rules.have_unique_names(all_rules) { are_in_order(result, all_rules) }
  claim search.look_at.calls.size + conditions.look_at.calls.size >= effort_owed(result, effort)
  claim if effort > envelope.plan.commands.size { are_settled(result) }
  claim every rule in all_rules { flags_all(result, rule, setup, envelope.plan) }
  claim every finding in result {
    any rule in all_rules { is_right(finding, rule, setup, envelope) }
  }

  var findings = List<Finding>()
  for rule in all_rules { findings.append(check_rule(rule, setup, envelope, effort)) }

  findings
}

fn check_rule(rule: Rule, setup: Setup, envelope: Envelope, effort: Size) -> List<Finding> {
  claim flags_all(result, rule, setup, envelope.plan) and go_by_command(result)
  claim search.look_at.calls.size + conditions.look_at.calls.size >= effort_owed(result, effort)
  claim if effort > envelope.plan.commands.size { are_settled(result) }
  claim every finding in result { is_right(finding, rule, setup, envelope) }

  if rule.demand is :only_while(condition) {
    check_state_rule(rule, condition, setup, envelope, effort)
  } else {
    check_timing_rule(rule, setup, envelope, effort)
  }
}

// ## Rules about timing

fn check_timing_rule(rule: Rule, setup: Setup, envelope: Envelope, effort: Size) -> List<Finding> {
  proved require rule.demand is not :only_while(_)
  claim flags_all(result, rule, setup, envelope.plan) and go_by_command(result)
  claim search.look_at.calls.size >= effort_owed(result, effort)
  claim if effort > envelope.plan.commands.size { are_settled(result) }
  claim every finding in result { is_right(finding, rule, setup, envelope) }

  others = duties.others_named_by(rule, envelope.plan.commands)
  candidates = shortcuts.candidates(rule, envelope, others)
  var findings = List<Finding>()
  for count, candidate in candidates {
    invariant search.look_at.calls.size >= effort_owed(findings, effort)
    invariant go_by_command(findings)
    invariant every finding in findings {
      any done in 0..count {
        finding.command == candidates[done].command and finding.other == candidates[done].other
      }
    }

    invariant every done in candidates[..count] {
      if can_break(rule, setup, envelope.plan, done.command, done.other) {
        flags(findings, rule, done.command, done.other)
      }
    }

    Candidate { command: at, other } = candidate
    duty = duties.of(rule, envelope.plan, at, other, others)
    if timing_finding_for(at, other, duty, rule, setup, envelope, effort) is some(finding) {
      findings.push(finding)
    }
  }

  findings
}

// Checks one command, or under `never`, one pair.
fn timing_finding_for(
  at: Size,
  other: Size?,
  duty: Duty,
  rule: Rule,
  setup: Setup,
  envelope: Envelope,
  effort: Size,
) -> Finding? {
  proved require rule.demand is not :only_while(_)
  proved require duty.stands_for(rule, envelope.plan, at, other) and duty.part.command() == at
  proved require concerns(rule, envelope.plan.commands, at, other)
  proved require not keeps_by_order(rule, envelope.plan, at, other)
  proved require duty.shows_plain_cases(rule, envelope.plan, at, other)
  claim if result is some(finding) and finding.example is none {
    search.look_at.calls.size == effort and effort <= duty.windows.size
  }

  claim if result is none { not can_break(rule, setup, envelope.plan, at, other) }
  claim if result is some(finding) {
    finding.command == at and finding.other == other and is_right(finding, rule, setup, envelope)
  }

  example: List<Int>? = match search.find_example(envelope, duty.part, duty.windows, effort) {
    :impossible => return none
    :found(_)
      if envelope.usual_day is some(day) and search.misses_all_in(day, duty.part, duty.windows) =>
        envelope.plan.durations_in(day)
    :found(spans) => {
      closest = usual.closest(envelope, :misses(duty.part, duty.windows), spans, at, other)
      proof {
        // These rules only look at the commands that the finding names.
        if rule.demand is not :needs(_, _) {
          run = usual.usual_run(envelope, closest, at, other)
          prove breaks(rule, setup, envelope.plan, run, at, other)
          prove has_no_departures(envelope.plan, at, other, closest)
        }
      }

      envelope.plan.durations_in(closest)
    }
    :gave_up => none
  }

  Finding { rule: rule.name, command: at, other, example }
}

// ## Rules about states

fn check_state_rule(
  rule: Rule,
  condition: Condition,
  setup: Setup,
  envelope: Envelope,
  effort: Size,
) -> List<Finding> {
  proved require rule.demand == :only_while(condition)
  claim flags_all(result, rule, setup, envelope.plan) and go_by_command(result)
  claim conditions.look_at.calls.size >= effort_owed(result, effort)
  claim if effort > envelope.plan.commands.size { are_settled(result) }
  claim every finding in result { is_right(finding, rule, setup, envelope) }

  watch = Watch(condition, setup, envelope.plan)
  var findings = List<Finding>()
  for at, command in envelope.plan.commands {
    if rule.subjects.has(command.kind)
        and state_finding_for(at, watch, rule, proof_only(setup), envelope, effort)
          is some(finding) {
      findings.push(finding)
    }
  }

  findings
}

// Checks one command.
fn state_finding_for(
  at: Size,
  watch: Watch,
  rule: Rule,
  setup: ProofOnly<Setup>,
  envelope: Envelope,
  effort: Size,
) -> Finding? {
  proved require rule.demand is :only_while(condition)
    and watch.stands_for(condition, setup, envelope.plan)
  proved require concerns(rule, envelope.plan.commands, at, none)
  claim if result is some(finding) and finding.example is none {
    conditions.look_at.calls.size == effort and effort <= envelope.plan.commands.size
  }

  claim if result is none { not can_break(rule, setup, envelope.plan, at, none) }
  claim if result is some(finding) {
    finding.command == at and finding.other is none and is_right(finding, rule, setup, envelope)
  }

  proof {
    if rule.demand is :only_while(condition) {
      blames_rightly(watch, condition, setup, envelope.plan, at)
    }
  }

  unproven = Finding { rule: rule.name, command: at, other: none, example: none }
  var inquiry = Inquiry(envelope, watch, at)

  // The search decides the flag. Usual durations are only read after it, to choose the example.
  Example { spans, blamed } = match conditions.find_example(edit inquiry, envelope, watch, effort) {
    :impossible => return none
    :gave_up => return unproven
    :too_early => usual_blame.too_early(inquiry, envelope, watch)
    :found(first, blameless) => usual_blame.closest(edit inquiry, envelope, watch, first, blameless)
  }

  finding = Finding {
    ..unproven,
    example: envelope.plan.durations_in(spans),
    value: blamed?.value,
    setter: blamed?.event.command(),
  }

  prove has_no_departures(envelope.plan, at, finding.setter, spans)
    or finding.needs_departures(rule, setup, envelope.plan, spans)

  // Taken all at once, these need a long search.
  prove finding.is_true_of(rule, setup, envelope.plan)
  prove finding.shows_usual_day(rule, setup, envelope.plan)
  finding
}

// ## Why it works

// All that the exports claim of each finding.
spec fn is_right(finding: Finding, rule: Rule, setup: Setup, envelope: Envelope) -> Bool {
  finding.is_true_of(rule, setup, envelope.plan)
    and finding.is_close_to_usual(rule, setup, envelope.plan)
    and finding.shows_usual_day(rule, setup, envelope.plan)
    and finding.is_fair(rule, envelope)
}

spec fn go_by_command(findings: [Finding]) -> Bool {
  every at, finding in findings {
    every earlier in 0..at { findings[earlier].has_earlier_commands(finding) }
  }
}
