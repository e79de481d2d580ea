import random { Rng }
import ./check { check_rules }
import ./draft { Command }
import ./finding { Finding }
import ./model
import ./parser
import ./replay { example_of, is_broken_on, is_shown_by }
import ./rules { Rule, Rulebook }
import ./samples {
  any_rules, any_start, any_state_rules, command, instant_draft, no_states, racing_draft, setup_of,
  small_draft, tangled_draft, vast_draft, with_usual,
}
import ./setup { RawState, Setup }
import ./state_model { Reading }

fn examples_for(rule: Str, commands: [Command]) -> List<List<Int>?> {
  book = parser.parse("commands drive, warm, move, log rule r: {rule}")
  check_rules(book.rules, no_states, Envelope(Plan(commands)), 1000).map(finding => finding.example)
}

test "an involved command gives way, so that a partner can take its usual duration" {
  var commands = [
    command("main", "drive", 10, 50, usual: 20),
    command("main", "move", 1, 1),
    command("heat", "warm", 5, 10),
  ]
  expect examples_for("move only after warm within 30s", commands) == [[36, 1, 5]]

  commands[2].usual = 8
  expect examples_for("move only after warm within 30s", commands) == [[39, 1, 8]]
}

test "a partner departs if nothing else breaks the rule, and the rest still don't" {
  commands = [
    command("main", "move", 1, 1, not_before: 100),
    command("heat", "warm", 60, 120, usual: 80),
    command("heat", "log.1", 1, 9, usual: 4),
    command("side", "log.2", 1, 9, usual: 5),
  ]
  expect examples_for("move only after warm", commands) == [[1, 120, 4, 5]]
}

test "one wide range departs in place of several narrow ones" {
  commands = [
    command("main", "move", 1, 1, not_before: 100),
    command("heat", "drive", 40, 90, usual: 50),
    command("heat", "log", 10, 22, usual: 20),
    command("heat", "warm", 10, 29, usual: 20),
  ]
  expect examples_for("move only after warm", commands) == [[1, 90, 20, 20]]
}

// The arm starts out, and a drive needs it stowed.
fn arm_finding(commands: [Command]) -> Finding {
  book = parser.parse("""
    commands drive, stow, unstow, log
    state arm: stowed, out
    set arm to stowed when stow ends
    set arm to out when unstow ends
    rule r: drive only while arm is stowed
    """)
  setup = setup_of(book, arm_out)
  check_rules(book.rules, setup, Envelope(Plan(commands)), 1)[0]
}

const arm_out: [RawState] = [RawState { name: "arm", values: ["out"] }]

test "a stow departs if it has to be late, unless another setter can take the blame" {
  var commands: List<Command> = [
    command("arm", "stow", 60, 120, usual: 80),
    command("side", "log", 1, 9, usual: 5),
    command("main", "drive", 50, 50, not_before: 100),
  ]
  late_stow = Finding { rule: "r", command: 2, other: none, example: [120, 5, 50], value: "out" }
  expect arm_finding(commands) == late_stow

  commands.push(command("arm", "unstow", 10, 10, not_before: 130))
  expect arm_finding(commands) == Finding { ..late_stow, example: [80, 5, 50, 10], setter: 3 }

  // The blame moves even if the draft has no usual day.
  commands[1].usual = none
  expect arm_finding(commands) == Finding { ..late_stow, example: [120, 9, 50, 10], setter: 3 }
}

fn named_by(finding: Finding) -> List<Size> {
  [finding.command, finding.other else finding.setter else finding.command]
}

// A rule of each form.
fn any_book(edit rng: Rng, scale: Int = 1) -> Rulebook {
  parser.parse("{any_state_rules(edit rng, scale)}\n{any_rules(edit rng, scale)}")
}

// A finding in a small draft, and all that it takes to judge its example by the slow models.
data Case {
  finding: read Finding,
  // The same finding, from the draft without its usual durations.
  plain: read Finding,
  rule: read Rule,
  setup: Setup,
  commands: [Command],
  timelines: [List<Span>],
}

fn for_each_case(seed: u64, judge: fn(Case)) {
  var rng = random.new(seed)
  for plain in [small_draft(edit rng), instant_draft(edit rng), racing_draft(edit rng)] {
    commands = with_usual(plain, edit rng)
    timelines = model.all_timelines(commands)
    book = any_book(edit rng)
    setup = setup_of(book, any_start(edit rng))
    for rule in book.rules {
      before = check_rules([rule], setup, Envelope(Plan(plain)), 9)
      for number, finding in check_rules([rule], setup, Envelope(Plan(commands)), 9) {
        judge(Case { finding, plain: before[number], rule, setup, commands, timelines })
      }
    }
  }
}

fn Case.example(self) -> List<Span> { model.play(@commands, example_of(@finding)) }

fn Case.runs_showing(self, finding: Finding) -> List<List<Span>> {
  @timelines.filter(run => is_shown_by(finding, @rule, @setup, @commands, run))
}

fn Case.departures(self, finding: Finding, run: [Span]) -> Set<Size> {
  model.departures(@commands, named_by(finding), run)
}

fn Case.is_usually_broken(self) -> Bool {
  model.usual_day(@commands) is some(day) and is_broken_on(@finding, @rule, @setup, @commands, day)
}

fn Case.has_new_cause(self) -> Bool {
  (@finding.value, @finding.setter) != (@plain.value, @plain.setter)
}

// The model can't tell a setter's two changes apart if they set the same value.
fn Case.sets_value_twice(self) -> Bool {
  :only_while(condition) = @rule.demand else return false
  setter = @finding.setter else return false
  @setup.settings.count(
    setting => setting.state == condition.state
      and @finding.value == setting.value
      and setting.kinds.has(@commands[setter].kind)
  ) == 2
}

test "an example is real, and is the usual day if that breaks the rule" (seed: u64) {
  for_each_case(seed, case => {
    expect case.runs_showing(case.finding).has(case.example())
    if case.is_usually_broken() { expect model.usual_day(case.commands) == case.example() }
  })
}

test "no run breaks the rule by the same change with just some of the departures" (seed: u64) {
  for_each_case(seed, case => {
    departed = case.departures(case.finding, case.example())
    for run in case.runs_showing(case.finding) {
      others = case.departures(case.finding, run)
      if others.is_empty() or not case.sets_value_twice() {
        expect others == departed or not departed.has_all(others)
      }
    }
  })
}

test "an example has departures only if every setter that could be blamed needs some" (seed: u64) {
  for_each_case(seed, case => {
    :only_while(condition) = case.rule.demand else return
    if case.departures(case.finding, case.example()).is_empty() { return }
    at = case.finding.command
    for run in case.timelines {
      for cause in state_model.causes(condition, case.setup, case.commands, run, at) {
        Reading { setter, .. } = cause else continue
        expect not model.departures(case.commands, [at, setter else at], run).is_empty()
      }
    }
  })
}

test "a cause only changes to show the usual day, or to spare every departure" (seed: u64) {
  for_each_case(seed, case => {
    if case.is_usually_broken() or not case.has_new_cause() { return }
    expect (case.finding.value is none) == (case.plain.value is none)
    expect case.departures(case.finding, case.example()).is_empty()
    for run in case.runs_showing(case.plain) {
      expect not case.departures(case.plain, run).is_empty()
    }
  })
}

test "where it's enough to write the usual durations in, no involved command changes" (seed: u64) {
  for_each_case(seed, case => {
    if case.is_usually_broken() or case.has_new_cause() { return }
    named = named_by(case.finding)
    var written = example_of(case.plain)
    for at, item in case.commands {
      if item.usual is some(usual) and not model.involves(case.commands, named, at) {
        written[at] = usual
      }
    }

    if case.rule.demand is :avoids(_, _) | :between(_, _) { expect case.finding.example == written }
    is_enough = case.runs_showing(case.finding).has(model.play(case.commands, written))
    if is_enough and not case.sets_value_twice() {
      for at, duration in example_of(case.finding) {
        expect duration == written[at] or not model.involves(case.commands, named, at)
      }
    }
  })
}

fn flag_of(finding: Finding) -> (Text, Size, Size?, Bool) {
  (finding.rule, finding.command, finding.other, finding.example is none)
}

test "with any effort, usual durations change no flag, and each example is real" (seed: u64) {
  var rng = random.new(seed)
  plain = if rng.chance(0.8) { vast_draft(edit rng) } else { tangled_draft(edit rng) }
  commands = with_usual(plain, edit rng)
  day = Plan(commands)
  effort = [0, 1, 2, 1000][rng.below(4)]
  book = any_book(edit rng, scale: 8)
  setup = setup_of(book, any_start(edit rng))
  for rule in book.rules {
    findings = check_rules([rule], setup, Envelope(day), effort)
    expect findings.map(flag_of)
      == check_rules([rule], setup, Envelope(Plan(plain)), effort).map(flag_of)
    if rng.choice(findings) is some(finding) and finding.example is some(durations) {
      expect day.fits(durations) and is_shown_by(finding, rule, setup, commands, day.run(durations))
    }
  }
}
