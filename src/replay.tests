// Asks the slow models whether a timeline bears a finding out.

import ./draft { Command }
import ./finding { Finding }
import ./model
import ./rules { Rule }
import ./setup { Setup }
import ./state_model { Reading }
import ./timeline { Span }

pub fn example_of(finding: Finding) -> List<Int> {
  finding.example else panic("the finding was left unproven")
}

// Whether the finding's commands break the rule in this timeline, with its value and setter.
pub fn is_shown_by(
  finding: Finding,
  rule: Rule,
  setup: Setup,
  commands: [Command],
  spans: [Span],
) -> Bool {
  :only_while(condition) = rule.demand
    else return model.offenders(rule, commands, spans).has((finding.command, finding.other))
  state_model.causes(condition, setup, commands, spans, finding.command)
    .has(finding.value.map(value => Reading { value, setter: finding.setter }))
}

// The same, with any value and setter.
pub fn is_broken_on(
  finding: Finding,
  rule: Rule,
  setup: Setup,
  commands: [Command],
  spans: [Span],
) -> Bool {
  :only_while(condition) =
    rule.demand else return is_shown_by(finding, rule, setup, commands, spans)
  not state_model.causes(condition, setup, commands, spans, finding.command).is_empty()
}
