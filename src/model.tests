// A slow and obvious checker, which tries every combination of durations. It's written from the
// README's words, and calls none of the library's code.

import ./draft { Command, Mistake }
import ./rules { Delay, Relation, Rule }
import ./timeline { Span }

pub fn all_timelines(commands: [Command]) -> List<List<Span>> {
  var choices: List<List<Int>> = [[]]
  for command in commands {
    var longer = List<List<Int>>()
    for choice in choices {
      for duration in command.shortest..=command.longest { longer.push(choice + [duration]) }
    }

    choices = longer
  }

  choices.map(durations => play(commands, durations))
}

pub fn usual_day(commands: [Command]) -> List<Span>? {
  if commands.any(command => command.usual is none and command.shortest != command.longest) {
    return none
  }

  play(commands, commands.map(command => command.usual else command.longest))
}

// Runs the day a second at a time.
pub fn play(commands: [Command], durations: [Int]) -> List<Span> {
  var started: List<Span?> = List.filled(commands.size, none), now = 0
  while started.has(none) {
    if first_ready(commands, started, now) is some(at) {
      started[at] = Span { start: now, end: now + durations[at] }
    } else {
      now += 1
    }
  }

  started.filter_map(span => span)
}

pub fn waits(commands: [Command], at: Size, other: Size) -> Bool {
  other < at and commands[other].track == commands[at].track
    or commands[at].waits_for.has(commands[other].name)
}

fn first_ready(commands: [Command], started: [Span?], now: Int) -> Size? {
  for at, command in commands {
    if started[at] is not none or now < command.not_before { continue }
    is_blocked = any other in 0..commands.size {
      waits(commands, at, other) and not (started[other] is some(span) and span.end <= now)
    }

    if not is_blocked { return at }
  }

  none
}

// Returns all that's wrong with a draft, each with the position of the command at fault.
pub fn mistakes(commands: [Command]) -> List<(Mistake, Size)> {
  var found = List<(Mistake, Size)>()
  for at, command in commands {
    if not 0 <= command.shortest <= command.longest < 1 << 32 { found.push((:bad_duration, at)) }
    if command.usual is some(usual) and (usual < command.shortest or usual > command.longest) {
      found.push((:bad_duration, at))
    }

    if not 0 <= command.not_before < 1 << 32 { found.push((:bad_start_time, at)) }
    if commands[..at].any(other => other.name == command.name) { found.push((:duplicate_name, at)) }
    if command.waits_for.any(name => commands.all(other => other.name != name)) {
      found.push((:unknown_wait, at))
    }

    if waits_on(commands, at, at) { found.push((:circular_wait, at)) }
  }

  found
}

// Follows every wait from the first command, and every wait from there in turn.
pub fn waits_on(commands: [Command], first: Size, sought: Size) -> Bool {
  var awaited = List<Size>(), pending: List<Size> = [first]
  while pending.pop() is some(at) {
    for other in 0..commands.size {
      if waits(commands, at, other) and not awaited.has(other) {
        awaited.push(other)
        pending.push(other)
      }
    }
  }

  awaited.has(sought)
}

// Whether a finding that names these commands involves this one.
pub fn involves(commands: [Command], named: [Size], at: Size) -> Bool {
  named.any(one => one == at or waits_on(commands, one, at))
}

// Returns the commands that such a finding doesn't involve, and that depart from a usual duration.
pub fn departures(commands: [Command], named: [Size], spans: [Span]) -> Set<Size> {
  var found = Set<Size>()
  for at, span in spans {
    departs = commands[at].usual is some(usual) and span.end - span.start != usual
    if departs and not involves(commands, named, at) { found.add(at) }
  }

  found
}

// Returns each command that breaks the rule in this timeline, with any command that it runs into.
pub fn offenders(rule: Rule, commands: [Command], spans: [Span]) -> List<(Size, Size?)> {
  var found = List<(Size, Size?)>()
  for at, span in spans {
    if not rule.subjects.has(commands[at].kind) { continue }
    match rule.demand {
      :avoids(kinds, margin) => {
        for other in others(commands, kinds, at) {
          clearance = max(span.start - spans[other].end, spans[other].start - span.end)
          if clearance < margin { found.push((at, other)) }
        }
      }
      :needs(kinds, relation) => {
        is_served = others(commands, kinds, at).any(other => {
          serves(relation, span, spans[other])
            and not is_ruled_out(commands, relation, at, other)
            and (commands[at].longest > 0 or serves_instant(commands, spans, relation, at, other))
        })

        if not is_served { found.push((at, none)) }
      }
      :between(opens, closes) => {
        if not opens <= span.start <= span.end <= closes { found.push((at, none)) }
      }
      :only_while(_) => panic("state_model.tests has this form of rule")
    }
  }

  found
}

fn others(commands: [Command], kinds: [Text], except: Size) -> List<Size> {
  List
    .filled_by(commands.size, at => Size(at))
    .filter(at => at != except and kinds.has(commands[at].kind))
}

fn is_ruled_out(commands: [Command], relation: Relation, a: Size, b: Size) -> Bool {
  match relation {
    :after(_) => waits_on(commands, b, a)
    :followed_by(_) => waits_on(commands, a, b)
    :during => waits_on(commands, a, b) or waits_on(commands, b, a)
  }
}

fn serves_instant(
  commands: [Command],
  spans: [Span],
  relation: Relation,
  a: Size,
  b: Size,
) -> Bool {
  second = spans[a].start
  is_tied = commands[b].longest == 0 and spans[b].start == second
  match relation {
    :after(_) => not is_tied or waits_on(commands, a, b)
    :followed_by(_) => not is_tied or waits_on(commands, b, a)
    :during => spans[b].start < second < spans[b].end
  }
}

fn serves(relation: Relation, subject: Span, partner: Span) -> Bool {
  match relation {
    :after(delay) => follows(partner, subject, delay)
    :followed_by(delay) => follows(subject, partner, delay)
    :during => partner.start <= subject.start <= subject.end <= partner.end
  }
}

fn follows(first: Span, second: Span, delay: Delay) -> Bool {
  if delay.within is some(within) and second.start > first.end + within { return false }
  second.start >= first.end + delay.wait
}
