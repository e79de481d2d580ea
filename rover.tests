import ./src/samples { command }

test "a mistake in the rules is reported with its place" {
  expect Rules.compile("commands drill\nrule quiet: never drill during pass") fails RuleError {
    line: 2,
    column: 32,
    message: "`pass` isn't in a `commands` list above",
  }
}

test "a timeline needs a duration for each command, within its range" {
  sequence = Sequence([command("arm", "warm", 5, 9), command("arm", "move", 1, 2)])
  expect sequence.timeline([9, 1]) == [Span { start: 0, end: 9 }, Span { start: 9, end: 10 }]
  expect sequence.timeline([each(4, 10), 1]) is none
  expect sequence.timeline([9]) is none
}

test "there's no gap to a command that isn't in the draft" {
  sequence = Sequence([command("arm", "warm", 5, 9)])
  expect sequence.gap(:day_start, :end(0)) == Gap { least: 5, most: 9 }
  expect sequence.gap(:day_start, :end(1)) is none
  expect sequence.gap(:start(1), :end(0)) is none
}
