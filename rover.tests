test "a mistake in the rules is reported with its place" {
  expect Rules.compile("commands drill\nrule quiet: never drill during pass") fails RuleError {
    line: 2,
    column: 32,
    message: "`pass` isn't in a `commands` list above",
  }
}
