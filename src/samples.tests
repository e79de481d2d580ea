// Drafts for the tests.

import random { Rng }
import ./draft { Command }

// A name such as "drill.2" also gives the command's kind.
pub fn command(
  track: Str,
  name: Str,
  shortest: Int,
  longest: Int,
  not_before: Int = 0,
  take waits_for: List<Text> = [],
) -> Command {
  Command { name, kind: name.cut('.').0, track, shortest, longest, not_before, waits_for }
}

// A draft of the kinds a, b and c, with few enough timelines to try them all.
pub fn small_draft(edit rng: Rng) -> List<Command> {
  var commands = List<Command>(), timeline_count = 1
  for number in 0..rng.below(9) {
    shortest = rng.below(4)
    spread = if timeline_count > 60 { 0 } else { rng.below(5) }
    timeline_count *= spread + 1
    var next =
      command("{rng.below(4)}", "{any_kind(edit rng)}.{number}", shortest, shortest + spread)
    if rng.chance(0.3) { next.not_before = rng.below(10) }
    for earlier in commands {
      if rng.chance(0.15) { next.waits_for.push(earlier.name) }
    }

    commands.push(next)
  }

  // Listed by track, some commands wait for ones that come later in the list.
  commands.sorted_by(item => item.track[..])
}

fn any_kind(edit rng: Rng) -> Text { ["a", "b", "c"][rng.below(3)] }
