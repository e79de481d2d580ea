// Drafts, rules and starting values for the tests.

import random { Rng }
import ./draft { Command }
import ./rules { Rulebook }
import ./setup { RawState, Setup }

// A name such as "drill.2" also gives the command's kind.
pub fn command(
  track: Str,
  name: Str,
  shortest: Int,
  longest: Int,
  not_before: Int = 0,
  take waits_for: List<Text> = [],
  usual: Int? = none,
) -> Command {
  Command { name, kind: name.cut('.').0, track, shortest, longest, not_before, waits_for, usual }
}

// A draft of the kinds a, b and c, with few enough timelines to try them all.
pub fn small_draft(edit rng: Rng) -> List<Command> {
  var commands = List<Command>(), timeline_count = 1
  for number in 0..rng.below(9) {
    shortest = rng.below(4)
    spread = if timeline_count > 60 { 0 } else { rng.below(5) }
    timeline_count *= spread + 1
    var next =
      command("{rng.below(4)}", "{any_kind(edit rng)}.{number}", shortest, shortest + spread)
    if rng.chance(0.3) { next.not_before = rng.below(10) }
    for earlier in commands {
      if rng.chance(0.15) { next.waits_for.push(earlier.name) }
    }

    commands.push(next)
  }

  // Listed by track, some commands wait for ones that come later in the list.
  commands.sorted_by(item => item.track[..])
}

// A small draft in which most commands can take no time, so that many fall in the same second.
pub fn instant_draft(edit rng: Rng) -> List<Command> {
  var commands = small_draft(edit rng)
  for edit item in commands {
    if rng.chance(0.8) { item.not_before = 0 }
    if rng.chance(0.8) {
      item.longest = if rng.chance(0.7) { 0 } else { item.longest - item.shortest }
      item.shortest = 0
    }
  }

  commands
}

// A small draft whose first command delays most of the others, and whose last may come after them
// all.
pub fn racing_draft(edit rng: Rng) -> List<Command> {
  var commands: List<Command> = [command("0", "{any_kind(edit rng)}.0", 0, rng.below(10))]
  for number in 1..5 {
    shortest = rng.below(4)
    var next =
      command("{number}", "{any_kind(edit rng)}.{number}", shortest, shortest + rng.below(2))
    if rng.chance(0.8) {
      next.waits_for.push(commands[rng.below(2) * rng.below(number)].name)
    }

    if rng.chance(0.4) { next.not_before = rng.below(8) }
    commands.push(next)
  }

  commands[4].not_before = rng.below(20)
  commands
}

// Gives most of the commands a usual duration.
pub fn with_usual(take commands: List<Command>, edit rng: Rng) -> List<Command> {
  for edit item in commands {
    if rng.chance(0.8) { item.usual = rng.between(item.shortest, item.longest) }
  }

  commands
}

// A small draft with a few careless edits, which may or may not leave it making sense.
pub fn careless_draft(edit rng: Rng) -> List<Command> {
  edges = [Int.min_value(), -1, 0, 2, 4_294_967_295, 4_294_967_296, Int.max_value()]
  var commands = small_draft(edit rng)
  names = commands.map(item => item.name)
  for edit item in commands {
    match rng.below(30) {
      0 => item.shortest = edges[rng.below(edges.size)]
      1 => item.longest = edges[rng.below(edges.size)]
      2 => item.not_before = edges[rng.below(edges.size)]
      3 => item.name = names[rng.below(names.size)]
      4 => item.name = ""
      5..=9 => item.waits_for.push(names[rng.below(names.size)])
      10 => item.usual = edges[rng.below(edges.size)]
      11..=19 => item.usual = rng.between(item.shortest, item.longest)
      else => {}
    }
  }

  commands
}

// A draft of the kinds a, b and c that mixes tight ranges with vast ones.
pub fn vast_draft(edit rng: Rng) -> List<Command> {
  var commands = List<Command>()
  for number in 0..rng.below(40) {
    shortest = rng.below(20)
    spread = if rng.chance(0.1) { 4_000_000_000 } else { rng.below(10) }
    var next =
      command("{rng.below(5)}", "{any_kind(edit rng)}.{number}", shortest, shortest + spread)
    if rng.chance(0.1) { next.not_before = rng.below(200) }
    for earlier in commands.last_items(5) {
      if rng.chance(0.25) { next.waits_for.push(earlier.name) }
    }

    commands.push(next)
  }

  commands
}

// A draft of the kinds a, b and c whose tracks keep waiting for each other.
pub fn tangled_draft(edit rng: Rng) -> List<Command> {
  var commands = List<Command>()
  for number in 0..80 {
    var next = command("{number % 3}", "{any_kind(edit rng)}.{number}", 1, 1 + rng.below(30))
    for earlier in commands.last_items(6) {
      if rng.chance(0.3) { next.waits_for.push(earlier.name) }
    }

    commands.push(next)
  }

  commands
}

fn any_kind(edit rng: Rng) -> Text { ["a", "b", "c"][rng.below(3)] }

fn any_kinds(edit rng: Rng) -> Text {
  first = any_kind(edit rng)
  if rng.chance(0.5) { first } else { "{first} or {any_kind(edit rng)}" }
}

fn any_delay(edit rng: Rng, scale: Int) -> Text {
  wait = rng.below(2 * scale)
  if rng.chance(0.3) {
    "wait {wait}s"
  } else {
    "wait {wait}s within {wait + rng.below(8 * scale)}s"
  }
}

// A rule of each form, about the kinds a, b and c. `scale` stretches their times.
pub fn any_rules(edit rng: Rng, scale: Int = 1) -> Text {
  opens = rng.below(4 * scale)
  """
    commands a, b, c
    rule apart: never {any_kinds(edit rng)} during {any_kinds(edit rng)} margin {rng.below(2 * scale)}s
    rule after: {any_kind(edit rng)} only after {any_kinds(edit rng)} {any_delay(edit rng, scale)}
    rule then: {any_kind(edit rng)} followed by {any_kinds(edit rng)} {any_delay(edit rng, scale)}
    rule inside: {any_kind(edit rng)} only during {any_kinds(edit rng)}
    rule hours: {any_kind(edit rng)} only between {opens}s and {opens + rng.below(20 * scale)}s
    """
}

fn any_value(edit rng: Rng) -> Text { ["x", "y", "z"][rng.below(3)] }

// Two states, s and t, which the kinds a, b and c set to x, y or z.
pub fn any_states(edit rng: Rng) -> Text {
  var text = "commands a, b, c"
  for state in ["s", "t"] {
    text += "\nstate {state}: x, y, z"
    for moment in ["a starts", "a ends", "b starts", "b ends", "c starts", "c ends"] {
      if rng.chance(0.5) {
        text += "\nset {state} to {any_value(edit rng)} when {moment}"
      }
    }
  }

  text
}

// Those states, and a rule about each. `scale` stretches their times.
pub fn any_state_rules(edit rng: Rng, scale: Int = 1) -> Text {
  """
    {any_states(edit rng)}
    rule set: {any_kinds(edit rng)} only while s is x or {any_value(edit rng)}
    rule steady: {any_kinds(edit rng)} only while t is x or y for {rng.below(4 * scale)}s
    """
}

const starts: [[RawState]] = [
  [],
  [RawState { name: "t", values: ["z", "x"] }],
  [RawState { name: "s", values: ["x"] }, RawState { name: "t", values: ["x"] }],
  [RawState { name: "t", values: ["x"] }, RawState { name: "s", values: ["y"] }],
]

// Starting values for those states.
pub fn any_start(edit rng: Rng) -> [RawState] { starts[rng.below(starts.size)] }

pub const no_states = Setup { states: [], settings: [], start: [] }

pub fn setup_of(book: Rulebook, start: [RawState]) -> Setup {
  Setup { states: book.states, settings: book.settings, start }
}
