import ./parser
import ./samples { setup_of }

// The entry comes second, after a good one for the heater.
fn check_entry(name: [u8], values: [[u8]]) {
  book = parser.parse("state arm: stowed, out state heater: off, on")
  start = [RawState { name: "heater", values: ["on"] }, RawState { name, values }]
  setup_of(book, start).check_start()
}

test "a state's starting values may come in any order, and more than once" {
  check_entry("arm", ["out", "stowed", "out"])
}

test "an unknown state is refused with its entry" {
  expect check_entry("mast", ["out"]) fails StartError {
    mistake: :unknown_state,
    entry: 1,
    message: "entry 1 of the starting values: `mast` isn't a state that the rules declare",
  }
}

test "another state's value is refused with its entry" {
  expect check_entry("arm", ["out", "on"]) fails StartError {
    mistake: :unknown_value,
    entry: 1,
    message: "entry 1 of the starting values: `arm` has no value `on`",
  }
}

test "a state that's given twice, or with no values, is refused with its entry" {
  expect check_entry("heater", ["on"]) fails StartError { mistake: :duplicate_state, entry: 1, .. }
  expect check_entry("arm", []) fails StartError { mistake: :no_values, entry: 1, .. }
}

test "a name that isn't UTF-8 is an unknown one" {
  expect check_entry([0xff], ["out"]) fails StartError { mistake: :unknown_state, entry: 1, .. }
  expect check_entry("arm", [[0xff]]) fails StartError { mistake: :unknown_value, entry: 1, .. }
}
