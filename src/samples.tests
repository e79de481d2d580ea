// Drafts for the tests.

import ./draft { Command }

// A name such as "drill.2" also gives the command's kind.
pub fn command(
  track: Str,
  name: Str,
  shortest: Int,
  longest: Int,
  not_before: Int = 0,
  take waits_for: List<Text> = [],
) -> Command {
  Command { name, kind: name.cut('.').0, track, shortest, longest, not_before, waits_for }
}
