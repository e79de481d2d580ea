// Holds some commands to one duration each, so that a search only sees the runs that are left.

import ./plan { Plan }
import ./timeline { Span }

// For each command, the one duration that it's held to, if any. An empty list pins none.
pub type Pins = List<Int?>

pub spec fn pin_of(pins: [Int?], at: Int) -> Int? {
  if 0 <= at < pins.size { pins[at] } else { none }
}

pub spec fn keeps_pins(spans: [Span], pins: [Int?]) -> Bool {
  every at, span in spans {
    if pin_of(pins, at) is some(duration) { span.end - span.start == duration }
  }
}

pub spec fn are_in_range(pins: [Int?], plan: Plan) -> Bool {
  every at, command in plan.commands {
    if pin_of(pins, at) is some(duration) { command.shortest <= duration <= command.longest }
  }
}
