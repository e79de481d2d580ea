import random
import ./src/samples { any_rules, careless_draft, command }

test "a mistake in the rules is reported with its place" {
  expect Rules.compile("commands drill\nrule quiet: never drill during pass") fails RuleError {
    line: 2,
    column: 32,
    message: "`pass` isn't in a `commands` list above",
  }
}

test "a timeline needs a duration for each command, within its range" {
  sequence = Sequence([command("arm", "warm", 5, 9), command("arm", "move", 1, 2)])
  expect sequence.timeline([9, 1]) == [Span { start: 0, end: 9 }, Span { start: 9, end: 10 }]
  expect sequence.timeline([each(4, 10), 1]) is none
  expect sequence.timeline([9]) is none
}

test "there's no gap to a command that isn't in the draft" {
  sequence = Sequence([command("arm", "warm", 5, 9)])
  expect sequence.gap(:day_start, :end(0)) == Gap { least: 5, most: 9 }
  expect sequence.gap(:day_start, :end(1)) is none
  expect sequence.gap(:start(1), :end(0)) is none
}

const flight_rules = """
  commands drive, warm, move, drill, pass
  rule warm_first: move or drill only after warm within 30m
  rule quiet: never drill during pass
  """

test "a draft is flagged until it's mended" {
  rulebook = Rules.compile(flight_rules)
  var commands = [
    command("main", "drive", 300, 900),
    command("main", "drill", 200, 400),
    command("heat", "warm", 250, 350),
    command("radio", "pass", 500, 600, not_before: 1200),
  ]
  expect rulebook.check(Sequence(commands)) == [
    Finding { rule: "warm_first", command: 1, other: none, example: [300, 400, 350, 600] },
    Finding { rule: "quiet", command: 1, other: 3, example: [801, 400, 350, 600] },
  ]

  commands[1].waits_for = ["warm"]
  commands[3].not_before = 1300
  expect rulebook.check(Sequence(commands)) == []
}

expect Rules.compile(flight_rules).check(Sequence([])) == []

test "a command of a misspelled kind is refused" {
  sequence = Sequence([command("main", "drive", 1, 1), command("main", "dril.1", 1, 1)])
  expect Rules.compile(flight_rules).check(sequence) fails DraftError {
    mistake: :unknown_kind,
    command: 1,
    message: "`dril.1` is a `dril`, which the rules don't list",
  }
}

test "the largest times work to the second" {
  most = 4_294_967_295
  rulebook = Rules.compile("commands a, b, c rule r: c only after a wait {most}s within {most}s")
  sequence = Sequence([
    command("main", "a", most, most, not_before: most),
    command("main", "b.1", most, most),
    command("main", "b.2", 0, most),
    command("main", "c", most, most),
  ])
  expect rulebook.check(sequence)[0].example == [most, most, 1, most]
}

test "no careless draft, stray event or wild duration makes a call panic" (
  seed: u64,
  from: Event,
  to: Event,
  wild: Int,
) {
  var rng = random.new(seed)
  for scale in [1, 8, 1_000_000, 170_000_000] {
    commands = careless_draft(edit rng)
    sequence = Sequence(commands) catch _ { continue }
    expect (sequence.gap(from, to) is none) == (sequence.gap(to, from) is none)
    expect (sequence.timeline(commands.map(_ => wild)) is not none)
      == commands.all(item => item.shortest <= wild <= item.longest)

    for finding in Rules.compile(any_rules(edit rng, scale)).check(sequence) {
      expect finding.example is some(durations) and sequence.timeline(durations) is not none
    }
  }
}
