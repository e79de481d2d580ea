// A day's commands as the team drafts them, and the mistakes that make a draft meaningless.

import ./seconds { max_seconds }

// One command of a draft. It starts at the first moment when `not_before` has come, the command
// listed before it in its track has ended, and so has each one in `waits_for`.
pub data Command {
  // No two commands in a draft have the same name.
  name: Text,
  // One of the kinds that the rules list under `commands`.
  kind: Text,
  track: Text,
  // The range of its duration, in seconds.
  shortest: Int,
  longest: Int,
  // In seconds from the start of the day.
  not_before: Int = 0,
  // The names of commands, in any tracks.
  waits_for: List<Text> = [],
  // The time that it usually takes. That only shapes examples, and never what's flagged.
  usual: Int? = none,
}

pub fn Command.is_instant(self) -> Bool { @longest == 0 }

// The limit is the README's, and not the code's, so that the claims hold the code to it.
pub spec fn Command.is_in_range(self) -> Bool {
  0 <= @shortest <= @longest <= 4_294_967_295
    and 0 <= @not_before <= 4_294_967_295
    and if @usual is some(usual) { @shortest <= usual <= @longest }
}

// Whether a draft makes sense, apart from any circle of waits.
pub spec fn is_well_formed(commands: [Command]) -> Bool {
  (every command in commands { command.is_in_range() })
    and has_unique_names(commands)
    and every command in commands { has_names(commands, command.waits_for) }
}

spec fn has_unique_names(commands: [Command]) -> Bool {
  every at, command in commands {
    every earlier in 0..at { commands[earlier].name != command.name }
  }
}

spec fn has_names(commands: [Command], names: [Text]) -> Bool {
  every name in names {
    any command in commands { command.name == name }
  }
}

pub type Mistake =
  | unknown_kind
  | duplicate_name
  | bad_duration
  | bad_start_time
  | unknown_wait
  | circular_wait
  | not_utf8

// Why a draft was refused. `command` is a position in the draft.
pub data DraftError { mistake: Mistake, command: Size, message: Text }

pub fn refusal(commands: [Command], at: Size, mistake: Mistake, reason: Str) -> DraftError {
  DraftError { mistake, command: at, message: "`{commands[at].name}` {reason}" }
}

// A misspelled kind would escape every rule, so it's refused.
pub fn check_kinds(commands: [Command], kinds: Set<Text>) fails DraftError {
  claim succeeds == every command in commands { kinds.has(command.kind) }

  if commands.find_where(command => not kinds.has(command.kind)) is some(at) {
    reason = "is a `{commands[at].kind}`, which the rules don't list"
    fail refusal(commands, at, :unknown_kind, reason)
  }
}

pub fn check_ranges(commands: [Command]) fails DraftError {
  claim succeeds == every command in commands { command.is_in_range() }

  for at, command in commands {
    if not 0 <= command.shortest <= command.longest <= max_seconds {
      fail refusal(commands, at, :bad_duration, "needs 0 <= shortest <= longest <= {max_seconds}")
    }

    if command.usual is some(usual) and not command.shortest <= usual <= command.longest {
      fail refusal(commands, at, :bad_duration, "needs shortest <= usual <= longest")
    }

    if not 0 <= command.not_before <= max_seconds {
      fail refusal(commands, at, :bad_start_time, "needs 0 <= not_before <= {max_seconds}")
    }
  }
}

// Whether one command waits for another's end: it names the other, or is next after it in its
// track.
pub spec fn waits_directly_on(commands: [Command], at: Int, other: Int) -> Bool {
  0 <= at < commands.size
    and 0 <= other < commands.size
    and (commands[at].waits_for.has(commands[other].name)
      or is_last_of_track(commands, commands[at].track, at, other))
}

// Whether `last` is a track's last command before the position `end`.
spec fn is_last_of_track(commands: [Command], track: Str, end: Int, last: Int) -> Bool {
  0 <= last < end <= commands.size
    and commands[last].track == track
    and every at in last + 1..end { commands[at].track != track }
}

// Whether each command ranks above all that it waits for, which no circle of waits allows.
pub spec fn has_no_circle(commands: [Command], ranks: [Size]) -> Bool {
  ranks.size == commands.size and every at in 0..ranks.size {
    every other in 0..ranks.size {
      if waits_directly_on(commands, at, other) { ranks[other] < ranks[at] }
    }
  }
}

pub spec fn are_prerequisites(commands: [Command], lists: [List<Size>]) -> Bool {
  every at, list in lists {
    every other: Size { list.has(other) == waits_directly_on(commands, at, other) }
  }
}

// For each command, returns the positions of the commands whose ends it waits for.
pub fn find_prerequisites(commands: [Command]) -> List<List<Size>> fails DraftError {
  claim succeeds
    == (has_unique_names(commands)
      and every command in commands { has_names(commands, command.waits_for) })
  claim if succeeds {
    result.size == commands.size and are_prerequisites(commands, result)
  }

  positions = positions_by_name(commands)
  var prerequisites = List<List<Size>>(), last_of_track = Map<Text, Size>()
  for at, command in commands {
    invariant prerequisites.size == at and are_prerequisites(commands, prerequisites)
    invariant every track, last in last_of_track { is_last_of_track(commands, track, at, last) }
    invariant every earlier in 0..at { last_of_track.has(commands[earlier].track) }

    var found = find_named_waits(commands, positions, at)
    if last_of_track.get(command.track) is some(previous) { found.push_unique(previous) }
    prerequisites.push(found)
    last_of_track[command.track] = at
  }

  prerequisites
}

spec fn is_name_index(commands: [Command], positions: Map<Text, Size>) -> Bool {
  (every at, command in commands { positions.get(command.name) == at })
    and every name, at in positions { at < commands.size and commands[at].name == name }
}

fn positions_by_name(commands: [Command]) -> Map<Text, Size> {
  claim succeeds == has_unique_names(commands)
  claim if succeeds { is_name_index(commands, result) }

  var positions = Map<Text, Size>()
  for at, command in commands {
    if positions.has(command.name) {
      fail refusal(commands, at, :duplicate_name, "is the name of two commands")
    }

    positions[command.name] = at
  }

  positions
}

fn find_named_waits(commands: [Command], positions: Map<Text, Size>, at: Size) -> List<Size> {
  require at < commands.size
  proved require is_name_index(commands, positions)
  claim succeeds == has_names(commands, commands[at].waits_for)
  claim if succeeds {
    every other: Size {
      result.has(other)
        == (other < commands.size and commands[at].waits_for.has(commands[other].name))
    }
  }

  var found = List<Size>()
  for name in commands[at].waits_for {
    awaited = positions.get(name)
      else fail refusal(commands, at, :unknown_wait, "waits for `{name}`, which isn't in the draft")

    found.push_unique(awaited)
  }

  found
}
