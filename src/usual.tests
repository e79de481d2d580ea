import random { Rng }
import ./check { Finding, check_rules }
import ./draft { Command }
import ./model
import ./parser
import ./replay { example_of, is_broken_on, is_shown_by }
import ./rules { Rule, Rulebook }
import ./samples {
  any_rules, any_start, any_state_rules, command, instant_draft, no_states, racing_draft, setup_of,
  small_draft, tangled_draft, vast_draft, with_usual,
}
import ./setup { RawState, Setup }
import ./state_model { Reading }

fn examples_for(rule: Str, commands: [Command]) -> List<List<Int>?> {
  book = parser.parse("commands drive, warm, move, log rule r: {rule}")
  check_rules(book.rules, no_states, Envelope(Plan(commands)), 1000).map(finding => finding.example)
}

test "an involved command gives way, so that a partner can take its usual duration" {
  var commands = [
    command("main", "drive", 10, 50, usual: 20),
    command("main", "move", 1, 1),
    command("heat", "warm", 5, 10),
  ]
  expect examples_for("move only after warm within 30s", commands) == [[36, 1, 5]]

  commands[2].usual = 8
  expect examples_for("move only after warm within 30s", commands) == [[39, 1, 8]]
}

test "a partner departs if nothing else breaks the rule, and the rest still don't" {
  commands = [
    command("main", "move", 1, 1, not_before: 100),
    command("heat", "warm", 60, 120, usual: 80),
    command("heat", "log.1", 1, 9, usual: 4),
    command("side", "log.2", 1, 9, usual: 5),
  ]
  expect examples_for("move only after warm", commands) == [[1, 120, 4, 5]]
}

test "one wide range departs in place of several narrow ones" {
  commands = [
    command("main", "move", 1, 1, not_before: 100),
    command("heat", "drive", 40, 90, usual: 50),
    command("heat", "log", 10, 22, usual: 20),
    command("heat", "warm", 10, 29, usual: 20),
  ]
  expect examples_for("move only after warm", commands) == [[1, 90, 20, 20]]
}

// The arm starts out, and a drive needs it stowed.
fn arm_finding(commands: [Command]) -> Finding {
  book = parser.parse("""
    commands drive, stow, unstow, log
    state arm: stowed, out
    set arm to stowed when stow ends
    set arm to out when unstow ends
    rule r: drive only while arm is stowed
    """)
  setup = setup_of(book, arm_out)
  check_rules(book.rules, setup, Envelope(Plan(commands)), 1)[0]
}

const arm_out: [RawState] = [RawState { name: "arm", values: ["out"] }]

test "a stow departs if it has to be late, unless another setter can take the blame" {
  var commands: List<Command> = [
    command("arm", "stow", 60, 120, usual: 80),
    command("side", "log", 1, 9, usual: 5),
    command("main", "drive", 50, 50, not_before: 100),
  ]
  late_stow = Finding { rule: "r", command: 2, other: none, example: [120, 5, 50], value: "out" }
  expect arm_finding(commands) == late_stow

  commands.push(command("arm", "unstow", 10, 10, not_before: 130))
  expect arm_finding(commands) == Finding { ..late_stow, example: [80, 5, 50, 10], setter: 3 }

  // The blame moves even if the draft has no usual day.
  commands[1].usual = none
  expect arm_finding(commands) == Finding { ..late_stow, example: [120, 9, 50, 10], setter: 3 }
}

fn named_by(finding: Finding) -> List<Size> {
  [finding.command, finding.other else finding.setter else finding.command]
}

fn sets_value_twice(finding: Finding, rule: Rule, setup: Setup, commands: [Command]) -> Bool {
  :only_while(condition) = rule.demand else return false
  setter = finding.setter else return false
  setup.settings.count(
    setting => setting.state == condition.state
      and finding.value == setting.value
      and setting.kinds.has(commands[setter].kind)
  ) == 2
}

// A rule of each form.
fn any_book(edit rng: Rng, scale: Int = 1) -> Rulebook {
  parser.parse("{any_state_rules(edit rng, scale)}\n{any_rules(edit rng, scale)}")
}

fn compare_with_every_timeline(plain: [Command], edit rng: Rng) {
  commands = with_usual(plain, edit rng)
  timelines = model.all_timelines(commands)
  book = any_book(edit rng)
  setup = setup_of(book, any_start(edit rng))
  for rule in book.rules {
    before = check_rules([rule], setup, Envelope(Plan(plain)), 9)
    for number, finding in check_rules([rule], setup, Envelope(Plan(commands)), 9) {
      spans = model.play(commands, example_of(finding))
      breaking = timelines.filter(run => is_shown_by(finding, rule, setup, commands, run))
      expect breaking.has(spans)

      if model.usual_day(commands) is some(day)
          and is_broken_on(finding, rule, setup, commands, day) {
        expect spans == day
        continue
      }

      // No run that breaks the rule by the same change does with just some of the example's
      // departures. The model can't tell a setter's two changes apart if they set the same value.
      is_one_change = not sets_value_twice(finding, rule, setup, commands)
      named = named_by(finding)
      departed = model.departures(commands, named, spans)
      for run in breaking {
        others = model.departures(commands, named, run)
        if is_one_change or others.is_empty() {
          expect others == departed or not departed.has_all(others)
        }
      }

      // The cause only changes to spare every departure, and does if that's possible.
      old_finding = before[number]
      expect (finding.value is none) == (old_finding.value is none)
      if rule.demand is :only_while(condition) and not departed.is_empty() {
        for run in timelines {
          for cause in state_model.causes(condition, setup, commands, run, finding.command) {
            Reading { setter, .. } = cause else continue
            expect not model.departures(
              commands,
              [finding.command, setter else finding.command],
              run,
            ).is_empty()
          }
        }
      }

      if (finding.value, finding.setter) != (old_finding.value, old_finding.setter) {
        expect departed.is_empty()
        for run in timelines.filter(run => is_shown_by(old_finding, rule, setup, commands, run)) {
          expect not model.departures(commands, named_by(old_finding), run).is_empty()
        }

        continue
      }

      // Where it's enough to write the usual durations in, the involved commands don't change.
      var written = example_of(old_finding)
      for at, item in commands {
        if item.usual is some(usual) and not model.involves(commands, named, at) {
          written[at] = usual
        }
      }

      if rule.demand is :avoids(_, _) | :between(_, _) { expect finding.example == written }
      if is_one_change and breaking.has(model.play(commands, written)) {
        for at, duration in example_of(finding) {
          expect duration == written[at] or not model.involves(commands, named, at)
        }
      }
    }
  }
}

test "an example is as close to usual as trying every timeline allows" (seed: u64) {
  var rng = random.new(seed)
  compare_with_every_timeline(small_draft(edit rng), edit rng)
  compare_with_every_timeline(instant_draft(edit rng), edit rng)
  compare_with_every_timeline(racing_draft(edit rng), edit rng)
}

fn flag_of(finding: Finding) -> (Text, Size, Size?, Bool) {
  (finding.rule, finding.command, finding.other, finding.example is none)
}

test "with any effort, usual durations change no flag, and each example is real" (seed: u64) {
  var rng = random.new(seed)
  plain = if rng.chance(0.8) { vast_draft(edit rng) } else { tangled_draft(edit rng) }
  commands = with_usual(plain, edit rng)
  day = Plan(commands)
  effort = [0, 1, 2, 1000][rng.below(4)]
  book = any_book(edit rng, scale: 8)
  setup = setup_of(book, any_start(edit rng))
  for rule in book.rules {
    findings = check_rules([rule], setup, Envelope(day), effort)
    expect findings.map(flag_of)
      == check_rules([rule], setup, Envelope(Plan(plain)), effort).map(flag_of)
    if rng.choice(findings) is some(finding) and finding.example is some(durations) {
      expect day.fits(durations) and is_shown_by(finding, rule, setup, commands, day.run(durations))
    }
  }
}
