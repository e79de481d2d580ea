import random { Rng }
import ./check { Finding, check_rules }
import ./draft { Command }
import ./model
import ./parser
import ./rules { Rule }
import ./samples {
  any_rules, command, instant_draft, racing_draft, small_draft, tangled_draft, vast_draft,
  with_usual,
}
import ./setup { Setup }

const no_states = Setup { states: [], settings: [], start: [] }

fn examples_for(rule: Str, commands: [Command]) -> List<List<Int>?> {
  book = parser.parse("commands drive, warm, move, log rule r: {rule}")
  check_rules(book.rules, no_states, Envelope(Plan(commands)), 1000).map(finding => finding.example)
}

test "an involved command gives way, so that a partner can take its usual duration" {
  var commands = [
    command("main", "drive", 10, 50, usual: 20),
    command("main", "move", 1, 1),
    command("heat", "warm", 5, 10),
  ]
  expect examples_for("move only after warm within 30s", commands) == [[36, 1, 5]]

  commands[2].usual = 8
  expect examples_for("move only after warm within 30s", commands) == [[39, 1, 8]]
}

test "a partner departs if nothing else breaks the rule, and the rest still don't" {
  commands = [
    command("main", "move", 1, 1, not_before: 100),
    command("heat", "warm", 60, 120, usual: 80),
    command("heat", "log.1", 1, 9, usual: 4),
    command("side", "log.2", 1, 9, usual: 5),
  ]
  expect examples_for("move only after warm", commands) == [[1, 120, 4, 5]]
}

test "one wide range departs in place of several narrow ones" {
  commands = [
    command("main", "move", 1, 1, not_before: 100),
    command("heat", "drive", 40, 90, usual: 50),
    command("heat", "log", 10, 22, usual: 20),
    command("heat", "warm", 10, 29, usual: 20),
  ]
  expect examples_for("move only after warm", commands) == [[1, 90, 20, 20]]
}

fn named_by(finding: Finding) -> List<Size> {
  [finding.command, finding.other else finding.command]
}

fn example_of(finding: Finding) -> List<Int> {
  finding.example else panic("a small draft was left unproven")
}

fn is_shown_by(finding: Finding, rule: Rule, commands: [Command], spans: [Span]) -> Bool {
  model.offenders(rule, commands, spans).has((finding.command, finding.other))
}

fn compare_with_every_timeline(plain: [Command], edit rng: Rng) {
  commands = with_usual(plain, edit rng)
  timelines = model.all_timelines(commands)
  for rule in parser.parse(any_rules(edit rng)).rules {
    before = check_rules([rule], no_states, Envelope(Plan(plain)), 9)
    for number, finding in check_rules([rule], no_states, Envelope(Plan(commands)), 9) {
      spans = model.play(commands, example_of(finding))
      breaking = timelines.filter(run => is_shown_by(finding, rule, commands, run))
      expect breaking.has(spans)

      // No run that breaks the rule does with just some of the example's departures.
      named = named_by(finding)
      departed = model.departures(commands, named, spans)
      for run in breaking {
        others = model.departures(commands, named, run)
        expect others == departed or not departed.has_all(others)
      }

      // Where it's enough to write the usual durations in, the involved commands don't change.
      var written = example_of(before[number])
      for at, item in commands {
        if item.usual is some(usual) and not model.involves(commands, named, at) {
          written[at] = usual
        }
      }

      if rule.demand is :avoids(_, _) | :between(_, _) { expect finding.example == written }
      if breaking.has(model.play(commands, written)) {
        for at, duration in example_of(finding) {
          expect duration == written[at] or not model.involves(commands, named, at)
        }
      }
    }
  }
}

test "an example is as close to usual as trying every timeline allows" (seed: u64) {
  var rng = random.new(seed)
  compare_with_every_timeline(small_draft(edit rng), edit rng)
  compare_with_every_timeline(instant_draft(edit rng), edit rng)
  compare_with_every_timeline(racing_draft(edit rng), edit rng)
}

fn flag_of(finding: Finding) -> (Text, Size, Size?, Bool) {
  (finding.rule, finding.command, finding.other, finding.example is none)
}

test "with any effort, usual durations change no flag, and each example is real" (seed: u64) {
  var rng = random.new(seed)
  plain = if rng.chance(0.8) { vast_draft(edit rng) } else { tangled_draft(edit rng) }
  commands = with_usual(plain, edit rng)
  day = Plan(commands)
  effort = [0, 1, 2, 1000][rng.below(4)]
  for rule in parser.parse(any_rules(edit rng, scale: 8)).rules {
    findings = check_rules([rule], no_states, Envelope(day), effort)
    expect findings.map(flag_of)
      == check_rules([rule], no_states, Envelope(Plan(plain)), effort).map(flag_of)
    if rng.choice(findings) is some(finding) and finding.example is some(durations) {
      expect day.fits(durations) and is_shown_by(finding, rule, commands, day.run(durations))
    }
  }
}
