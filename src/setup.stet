// What decides the rover's states through a day: the values that they could start with, and the
// commands that set them.

import ./rules { Edge, Setting, State }
import ./state_meaning { can_start_with, kind_sets }

// A State as the planning tool hands it over. Its text may be any bytes.
pub data RawState { name: [u8], values: [[u8]] }

// A state that has no entry in `start` could start with any of its values.
pub data Setup { states: [State], settings: [Setting], start: [RawState] }

pub fn Setup.starting_values(self, state: Str) -> List<Text> {
  claim every value: Text { result.has(value) == can_start_with(self, state, value) }

  declared = @states.first_where(other => other.name == state) else return []
  declared.values.filter(value => {
    @start.all(
      entry => entry.name != state.bytes or entry.values.any(given => given == value.bytes)
    )
  })
}

// Returns what a kind of command sets the state to, as it starts or as it ends.
pub fn Setup.values_set(self, state: Str, kind: Str, edge: Edge) -> List<Text> {
  claim every value: Text {
    result.has(value) == kind_sets(self, kind, edge, state, value)
  }

  var values = List<Text>()
  for setting in @settings {
    if setting.edge == edge and setting.state == state and setting.kinds.has(kind) {
      values.push(setting.value)
    }
  }

  values
}

pub type StartMistake = unknown_state | unknown_value | duplicate_state | no_values

// Why a day's starting values were refused. `entry` is a position in their list.
pub data StartError { mistake: StartMistake, entry: Size, message: Text }

// Whether each entry has a state of its own, and gives one or more of that state's values.
pub spec fn Setup.has_sensible_start(self) -> Bool {
  every at, entry in @start {
    entry.is_declared(@states) and every earlier in 0..at { @start[earlier].name != entry.name }
  }
}

spec fn RawState.is_declared(self, states: [State]) -> Bool {
  states.first_where(state => state.name.bytes == @name) is some(state)
    and @values.size > 0
    and every given in @values {
      any value in state.values { value.bytes == given }
    }
}

pub fn Setup.check_start(self) fails StartError {
  claim succeeds == @has_sensible_start()

  for at, entry in @start {
    state = @states.first_where(state => state.name.bytes == entry.name)
      else fail refusal(entry, at, :unknown_state, "isn't a state that the rules declare")

    if @start[..at].any(earlier => earlier.name == entry.name) {
      fail refusal(entry, at, :duplicate_state, "is given twice")
    }

    if entry.values.is_empty() {
      fail refusal(entry, at, :no_values, "needs at least one value")
    }

    for given in entry.values {
      if not state.values.any(value => value.bytes == given) {
        fail refusal(entry, at, :unknown_value, "has no value `{given.utf8_lossy()}`")
      }
    }
  }
}

fn refusal(entry: RawState, at: Size, mistake: StartMistake, reason: Str) -> StartError {
  message = "entry {at} of the starting values: `{entry.name.utf8_lossy()}` {reason}"
  StartError { mistake, entry: at, message }
}
