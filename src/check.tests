import random { Rng }
import ./draft { Command }
import ./model
import ./parser
import ./plan { Plan }
import ./replay { example_of, is_shown_by }
import ./samples {
  any_rules, any_start, any_state_rules, command, instant_draft, no_states, setup_of, small_draft,
  tangled_draft, vast_draft,
}
import ./state_model
import ./timeline { Span }

fn findings_for(rule: Str, commands: [Command], effort: Size = 1000) -> List<Finding> {
  book = parser.parse("commands drive, drill, pass, warm, move, stow rule r: {rule}")
  check_rules(book.rules, no_states, Envelope(Plan(commands)), effort)
}

test "a clash that only a middling duration causes is found" {
  commands = [
    command("main", "drive", 100, 900),
    command("main", "drill", 1, 1),
    command("radio", "pass", 1, 1, not_before: 437),
  ]
  expect findings_for("never drill during pass", commands)
    == [Finding { rule: "r", command: 1, other: 2, example: [437, 1, 1] }]
  expect findings_for("never drill during pass", commands, effort: 1)
    == [Finding { rule: "r", command: 1, other: 2, example: none }]
}

test "commands may touch, unless the rule has a margin" {
  commands = [command("main", "drill", 5, 10), command("radio", "pass", 5, 5, not_before: 10)]
  expect findings_for("never drill during pass", commands) == []
  expect findings_for("never drill during pass margin 1s", commands)[0].example == [10, 5]
}

test "a command neither clashes with itself nor meets its own need" {
  commands = [command("main", "drill", 5, 10)]
  expect findings_for("never drill during drill", commands) == []
  expect findings_for("drill only during drill", commands)[0].example == [10]
}

test "a command that may take no time still can't serve one that it comes after" {
  instants = [command("main", "move", 0, 0), command("main", "warm", 0, 0)]
  expect findings_for("move only after warm", instants).size == 1
  expect findings_for("move only after warm wait 1s", instants).size == 1

  brief = [command("main", "move", 0, 0), command("main", "warm", 0, 1)]
  expect findings_for("move only after warm", brief)[0].example == [0, 1]
}

test "two warm-ups can cover a move together, though neither does alone" {
  commands = [
    command("main", "drive", 10, 50),
    command("main", "move", 1, 1),
    command("heat", "warm.1", 10, 10),
    command("heat", "warm.2", 21, 21),
  ]
  expect findings_for("move only after warm within 20s", commands) == []
  expect findings_for("move only after warm within 19s", commands)[0].example == [30, 1, 10, 21]
}

fn compare_with_every_timeline(commands: [Command], edit rng: Rng) {
  timelines = model.all_timelines(commands)
  for rule in parser.parse(any_rules(edit rng)).rules {
    expected = Set.of(timelines.flat_map(spans => model.offenders(rule, commands, spans)))
    findings = check_rules([rule], no_states, Envelope(Plan(commands)), commands.size + 1)
    expect findings.size == expected.size
    expect Set.of(findings.map(finding => (finding.command, finding.other))) == expected

    for finding in findings {
      spans = model.play(commands, example_of(finding))
      expect timelines.has(spans)
      expect is_shown_by(finding, rule, no_states, commands, spans)
    }
  }
}

test "the findings are exactly what trying every timeline finds" (seed: u64) {
  var rng = random.new(seed)
  compare_with_every_timeline(small_draft(edit rng), edit rng)
}

test "where commands share a second, the findings are still exactly those" (seed: u64) {
  var rng = random.new(seed)
  for _ in 0..10 {
    compare_with_every_timeline(instant_draft(edit rng), edit rng)
  }
}

test "with any effort, findings come once and in order, and more effort only settles them" (
  seed: u64,
) {
  var rng = random.new(seed)
  envelope = Envelope(Plan(small_draft(edit rng)))
  all_rules = parser.parse(any_rules(edit rng)).rules
  names = all_rules.map(rule => rule.name)
  var before = check_rules(all_rules, no_states, envelope, 0)
  for effort in [0, 1, 2, 3, 5, 8, 1000] {
    findings = check_rules(all_rules, no_states, envelope, effort)
    keys = findings.map(
      finding => (names.find(finding.rule) else -1, finding.command, finding.other else -1)
    )
    expect keys.is_sorted() and Set.of(keys).size == keys.size
    expect findings.all(
      finding => before.has(finding) or before.has(Finding { ..finding, example: none })
    )
    expect before.all(finding => finding.example is none or findings.has(finding))
    before = findings
  }
}

test "it takes no search to clear a pair whose order never changes" (seed: u64) {
  var rng = random.new(seed)
  commands = small_draft(edit rng)
  timelines = model.all_timelines(commands)
  margin = rng.below(3)
  book = parser.parse("commands a, b, c rule r: never a or b during b or c margin {margin}s")
  for finding in check_rules(book.rules, no_states, Envelope(Plan(commands)), 0) {
    other = finding.other else panic("a `never` rule's finding has two commands")
    for (first, second) in [(finding.command, other), (other, finding.command)] {
      expect timelines.any(spans => spans[first].end + margin > spans[second].start)
    }
  }
}

// Between the warm-up and the move, two tracks wait for each other 40 times, so there are 2^40
// paths. Only one of them can take 400 seconds.
fn lockstep_draft() -> List<Command> {
  var commands: List<Command> = [command("x", "drive", 0, 10_000), command("x", "warm", 5, 5)]
  var stage: List<Text> = ["warm"]
  for number in 0..40 {
    commands.push(command("x", "drill.{number}", 1, 9 + number % 2, waits_for: stage))
    commands.push(command("y", "stow.{number}", 1, 10 - number % 2, waits_for: stage))
    stage = ["drill.{number}", "stow.{number}"]
  }

  commands + [command("x", "move", 1, 1, waits_for: stage)]
}

test "a rule that's tight across many waits is settled to the second" {
  expect findings_for("move only after warm within 400s", lockstep_draft()) == []
  expect findings_for("move only after warm within 399s", lockstep_draft())[0].example is not none
}

// A stow serves the drill if its own move is slow. If both moves are quick the last stow does, at
// most 19 + 1 + 150 seconds after the drill, by any of 2^15 paths.
fn three_stows_draft() -> List<Command> {
  var commands: List<Command> = [command("x", "drill", 5, 5)]
  for track in ["x", "y"] {
    commands.push(command(track, "move.{track}", 0, 30, waits_for: ["drill"]))
    commands.push(command(track, "stow.{track}", 1, 1))
  }

  var stage: List<Text> = ["stow.x", "stow.y"]
  for number in 0..15 {
    commands.push(command("x", "drive.{number}", 2, 10, waits_for: stage))
    commands.push(command("y", "warm.{number}", 2, 10, waits_for: stage))
    stage = ["drive.{number}", "warm.{number}"]
  }

  commands + [command("x", "stow.last", 1, 1, waits_for: stage)]
}

test "a rule that takes several partners to keep is settled across many waits" {
  rule = "drill followed by stow wait 20s within"
  expect findings_for("{rule} 170s", three_stows_draft(), effort: 10_000) == []
  expect findings_for("{rule} 169s", three_stows_draft(), effort: 10_000)[0].example is not none
}

test "however tangled a draft is, a case for each command and one more settle it" (seed: u64) {
  var rng = random.new(seed)
  commands = tangled_draft(edit rng)
  all_rules = parser.parse(any_rules(edit rng, scale: 20)).rules
  findings = check_rules(all_rules, no_states, Envelope(Plan(commands)), commands.size + 1)
  expect findings.count(finding => finding.example is none) == 0
}

test "with too many timelines to try, each example is real and no sample breaks more" (seed: u64) {
  var rng = random.new(seed)
  commands = vast_draft(edit rng)
  day = Plan(commands)
  var tried = List<List<Span>>()
  for _ in 0..20 {
    tried.push(day.run(commands.map(item => if rng.chance(0.5) {
      item.shortest
    } else {
      item.longest
    })))
  }

  for rule in parser.parse(any_rules(edit rng, scale: 8)).rules {
    findings = check_rules([rule], no_states, Envelope(day), commands.size + 1)
    for finding in findings {
      durations = example_of(finding)
      expect day.fits(durations)
      expect is_shown_by(finding, rule, no_states, commands, day.run(durations))
    }

    flagged = Set.of(findings.map(finding => (finding.command, finding.other)))
    for spans in tried {
      expect flagged.has_all(Set.of(model.offenders(rule, commands, spans)))
    }
  }
}

test "findings about states go in their rules' places, and more effort only settles them" (
  seed: u64,
) {
  var rng = random.new(seed)
  envelope = Envelope(Plan(small_draft(edit rng)))
  book = parser.parse("{any_state_rules(edit rng)}\n{any_rules(edit rng)}")
  setup = setup_of(book, any_start(edit rng))
  settled = check_rules(book.rules, setup, envelope, 9)
  expect settled == book.rules.flat_map(rule => check_rules([rule], setup, envelope, 9))

  for effort in 0..4 {
    findings = check_rules(book.rules, setup, envelope, effort)
    expect findings.all(finding => finding.example is none or settled.has(finding))
    for finding in settled {
      unproven = Finding { ..finding, example: none, value: none, setter: none }
      expect findings.has(finding) or findings.has(unproven)
    }
  }
}

test "with too many timelines to try, each wrong value is real and no sample has more" (seed: u64) {
  var rng = random.new(seed)
  commands = vast_draft(edit rng)
  day = Plan(commands)
  book = parser.parse(any_state_rules(edit rng, scale: 8))
  setup = setup_of(book, any_start(edit rng))
  for rule in book.rules {
    :only_while(condition) = rule.demand else panic("these rules are about states")
    findings = check_rules([rule], setup, Envelope(day), commands.size + 1)
    for finding in findings {
      durations = example_of(finding)
      expect day.fits(durations)
      expect is_shown_by(finding, rule, setup, commands, day.run(durations))
    }

    spans = day.run(commands.map(item => [item.shortest, item.longest][rng.below(2)]))
    for at, item in commands {
      if rule.subjects.has(item.kind) and findings.all(finding => finding.command != at) {
        expect state_model.causes(condition, setup, commands, spans, at) == []
      }
    }
  }
}
