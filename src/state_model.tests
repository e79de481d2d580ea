// A slow and obvious model of the rover's states, which tries every order of the changes. It's
// written from the README's words, and calls none of the library's code.

import ./draft { Command }
import ./model
import ./rules { Condition, Edge }
import ./setup { Setup }
import ./timeline { Span }

// A state's value, and the command that set it.
pub data Reading { value: Text, setter: Size? }

type Step { command: Size, edge: Edge, second: Int, value: Text }

// Returns all that the state could be once every command has ended.
pub fn endings(setup: Setup, state: Str, commands: [Command], spans: [Span]) -> List<Reading> {
  play(setup, state, commands, steps_of(setup, state, commands, spans))
}

// Returns each wrong value that breaks the condition for one command in this timeline, and a none
// if the condition reaches back before second 0.
pub fn causes(
  condition: Condition,
  setup: Setup,
  commands: [Command],
  spans: [Span],
  at: Size,
) -> List<Reading?> {
  Span { start, end } = spans[at]
  from = start - condition.lead
  steps = steps_of(setup, condition.state, commands, spans)
    .filter(step => step.command != at and not model.waits_on(commands, step.command, at))
    .filter(step => not is_ignored_by_instant(condition, commands, at, start, step))

  var readings = play(setup, condition.state, commands, steps.filter(step => step.second <= from))
  for step in steps {
    if step.second > from and (step.second < end or step.second == start) {
      readings.push(Reading { value: step.value, setter: step.command })
    }
  }

  var found = List<Reading?>()
  if from < 0 { found.push(none) }
  for reading in readings {
    if not condition.allowed.has(reading.value) { found.push(reading) }
  }

  found
}

fn is_ignored_by_instant(
  condition: Condition,
  commands: [Command],
  at: Size,
  second: Int,
  step: Step,
) -> Bool {
  commands[at].longest == 0
    and condition.allowed.has(step.value)
    and step.second == second
    and (commands[step.command].longest == 0 or step.edge == :starts)
    and not model.waits_on(commands, at, step.command)
}

fn steps_of(setup: Setup, state: Str, commands: [Command], spans: [Span]) -> List<Step> {
  var steps = List<Step>()
  for command, span in spans {
    for setting in setup.settings {
      if setting.state == state and setting.kinds.has(commands[command].kind) {
        second = if setting.edge == :starts { span.start } else { span.end }
        steps.push(Step { command, edge: setting.edge, second, value: setting.value })
      }
    }
  }

  steps
}

fn starting_values(setup: Setup, state: Str) -> List<Text> {
  if setup.start.first_where(entry => entry.name == state.bytes) is some(entry) {
    return entry.values.map(value => value.utf8_lossy())
  }

  (setup.states.first_where(other => other.name == state) else panic("no such state")).values
}

// Takes the steps one at a time, from every starting value and in every order that's allowed.
fn play(setup: Setup, state: Str, commands: [Command], steps: [Step]) -> List<Reading> {
  awaits = steps.map(step => steps.map(other => goes_before(commands, other, step)))
  none_taken = List.filled(steps.size, false)
  var ways = Set.of(
    starting_values(setup, state).map(value => (none_taken, Reading { value, setter: none }))
  )
  for _ in steps {
    var longer = Set<(List<Bool>, Reading)>()
    for (is_taken, _) in ways {
      for at, step in steps {
        is_blocked = any other in 0..steps.size { awaits[at][other] and not is_taken[other] }
        if is_taken[at] or is_blocked { continue }
        var with_step = copy is_taken
        with_step[at] = true
        longer.add((with_step, Reading { value: step.value, setter: step.command }))
      }
    }

    ways = longer
  }

  ways.map(way => way.1)
}

fn goes_before(commands: [Command], first: Step, second: Step) -> Bool {
  if first.second != second.second { return first.second < second.second }
  if first.command == second.command { return first.edge == :starts and second.edge == :ends }
  model.waits_on(commands, second.command, first.command)
}
