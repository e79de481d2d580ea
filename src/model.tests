// A slow and obvious checker, which tries every combination of durations. It's written from the
// README's words, and calls none of the library's code.

import ./draft { Command }
import ./rules { Delay, Relation, Rule }
import ./timeline { Span }

pub fn all_timelines(commands: [Command]) -> List<List<Span>> {
  var choices: List<List<Int>> = [[]]
  for command in commands {
    var longer = List<List<Int>>()
    for choice in choices {
      for duration in command.shortest..=command.longest { longer.push(choice + [duration]) }
    }

    choices = longer
  }

  choices.map(durations => play(commands, durations))
}

// Runs the day a second at a time.
pub fn play(commands: [Command], durations: [Int]) -> List<Span> {
  var started: List<Span?> = List.filled(commands.size, none), now = 0
  while started.has(none) {
    if first_ready(commands, started, now) is some(at) {
      started[at] = Span { start: now, end: now + durations[at] }
    } else {
      now += 1
    }
  }

  started.filter_map(span => span)
}

fn first_ready(commands: [Command], started: [Span?], now: Int) -> Size? {
  for at, command in commands {
    if started[at] is not none or now < command.not_before { continue }
    is_blocked = any position, other in commands {
      (position < at and other.track == command.track or command.waits_for.has(other.name))
        and not (started[position] is some(span) and span.end <= now)
    }

    if not is_blocked { return at }
  }

  none
}

// Returns each command that breaks the rule in this timeline, with any command that it runs into.
pub fn offenders(rule: Rule, commands: [Command], spans: [Span]) -> List<(Size, Size?)> {
  var found = List<(Size, Size?)>()
  for at, span in spans {
    if not rule.subjects.has(commands[at].kind) { continue }
    match rule.demand {
      :avoids(kinds, margin) => {
        for other in others(commands, kinds, at) {
          clearance = max(span.start - spans[other].end, spans[other].start - span.end)
          if clearance < margin { found.push((at, other)) }
        }
      }
      :needs(kinds, relation) => {
        is_served = others(commands, kinds, at).any(other => serves(relation, span, spans[other]))
        if not is_served { found.push((at, none)) }
      }
      :between(opens, closes) => {
        if not opens <= span.start <= span.end <= closes { found.push((at, none)) }
      }
    }
  }

  found
}

fn others(commands: [Command], kinds: [Text], except: Size) -> List<Size> {
  List
    .filled_by(commands.size, at => Size(at))
    .filter(at => at != except and kinds.has(commands[at].kind))
}

fn serves(relation: Relation, subject: Span, partner: Span) -> Bool {
  match relation {
    :after(delay) => follows(partner, subject, delay)
    :followed_by(delay) => follows(subject, partner, delay)
    :during => partner.start <= subject.start <= subject.end <= partner.end
  }
}

fn follows(first: Span, second: Span, delay: Delay) -> Bool {
  if delay.within is some(within) and second.start > first.end + within { return false }
  second.start >= first.end + delay.wait
}
