// A slow and obvious checker, which tries every combination of durations. It's written from the
// README's words, and calls none of the library's code.

import ./draft { Command }
import ./timeline { Span }

pub fn all_timelines(commands: [Command]) -> List<List<Span>> {
  var choices: List<List<Int>> = [[]]
  for command in commands {
    var longer = List<List<Int>>()
    for choice in choices {
      for duration in command.shortest..=command.longest { longer.push(choice + [duration]) }
    }

    choices = longer
  }

  choices.map(durations => play(commands, durations))
}

// Runs the day a second at a time.
pub fn play(commands: [Command], durations: [Int]) -> List<Span> {
  var started: List<Span?> = List.filled(commands.size, none), now = 0
  while started.has(none) {
    if first_ready(commands, started, now) is some(at) {
      started[at] = Span { start: now, end: now + durations[at] }
    } else {
      now += 1
    }
  }

  started.filter_map(span => span)
}

fn first_ready(commands: [Command], started: [Span?], now: Int) -> Size? {
  for at, command in commands {
    if started[at] is not none or now < command.not_before { continue }
    is_blocked = any position, other in commands {
      (position < at and other.track == command.track or command.waits_for.has(other.name))
        and not (started[position] is some(span) and span.end <= now)
    }

    if not is_blocked { return at }
  }

  none
}
