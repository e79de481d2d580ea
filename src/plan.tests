import random
import ./model
import ./samples { careless_draft, command, small_draft }

fn starts(commands: [Command], durations: [Int]) -> List<Int> {
  Plan(commands).run(durations).map(span => span.start)
}

test "tracks run side by side, each in the order that it's listed" {
  commands = [
    command("x", "a", 1, 9),
    command("y", "b", 1, 9),
    command("x", "c", 1, 9),
    command("y", "d", 0, 0),
  ]
  expect starts(commands, [4, 7, 1, 0]) == [0, 0, 4, 7]
}

test "a command starts when the last thing that it waits for is over" {
  commands = [
    command("x", "a", 1, 20),
    command("x", "b", 1, 1, not_before: 10, waits_for: ["c"]),
    command("y", "c", 1, 20),
  ]
  expect starts(commands, [5, 1, 5])[1] == 10
  expect starts(commands, [15, 1, 12])[1] == 15
  expect starts(commands, [15, 1, 18])[1] == 18
}

expect starts([], []) == []

test "a time that's out of range is refused" {
  (shortest, longest) =
    each((-1, 5), (6, 5), (0, 4_294_967_296), (Int.min_value(), Int.max_value()))
  expect Plan([command("x", "a", 1, 1), command("x", "b", shortest, longest)]) fails DraftError {
    mistake: :bad_duration,
    command: 1,
    ..,
  }

  expect Plan([command("x", "a", 1, 1, not_before: each(-1, 4_294_967_296))]) fails DraftError {
    mistake: :bad_start_time,
    command: 0,
    ..,
  }
}

test "a usual duration has to be within its command's range" {
  first = command("x", "log.0", 5, 5)
  expect Plan([first, command("x", "log.1", 10, 90, usual: each(9, 91, 0, -1))]) fails DraftError {
    mistake: :bad_duration,
    command: 1,
    message: "`log.1` needs shortest <= usual <= longest",
  }

  expect Plan([first, command("x", "log.1", 10, 90, usual: each(10, 90))]).commands.size == 2
}

test "a name has to mean exactly one command" {
  expect Plan([command("x", "a", 1, 1), command("y", "a", 1, 1)]) fails DraftError {
    mistake: :duplicate_name,
    command: 1,
    ..,
  }

  expect Plan([command("x", "a", 1, 1, waits_for: ["b"])]) fails DraftError {
    mistake: :unknown_wait,
    command: 0,
    message: "`a` waits for `b`, which isn't in the draft",
  }
}

test "commands that could never start are refused" {
  expect Plan([command("x", "a", 1, 1, waits_for: ["a"])]) fails DraftError {
    mistake: :circular_wait,
    command: 0,
    message: "`a` waits for `a`",
  }

  expect Plan([
    command("x", "a", 1, 1, waits_for: ["b"]),
    command("x", "b", 1, 1),
  ]) fails DraftError { message: "`a` waits for `b`, which waits for `a`", .. }
}

test "a draft is refused exactly when it has a mistake, and for one that it has" (seed: u64) {
  var rng = random.new(seed)
  for _ in 0..20 {
    commands = careless_draft(edit rng)
    mistakes = model.mistakes(commands)
    _ = Plan(commands) catch e {
      expect mistakes.has((e.mistake, e.command))
      continue
    }

    expect mistakes == []
  }
}

test "the circle in a refusal is really there, in the order that it's given" (seed: u64) {
  var rng = random.new(seed)
  for _ in 0..20 {
    commands = careless_draft(edit rng)
    _ = Plan(commands) catch e {
      if e.mistake != :circular_wait { continue }
      parts = e.message.split('`').list()
      circle = List
        .filled_by(parts.size / 2, at => parts[2 * at + 1])
        .map(name => commands.find_where(item => item.name == name) else panic("no such command"))
      expect circle.size >= 2 and circle.first() == e.command and circle.last() == e.command
      expect every at in 1..circle.size { model.waits(commands, circle[at - 1], circle[at]) }
      continue
    }
  }
}

test "a timeline is what running the day a second at a time gives" (seed: u64) {
  var rng = random.new(seed)
  commands = small_draft(edit rng)
  plan = Plan(commands)
  for spans in model.all_timelines(commands) {
    expect plan.run(spans.map(span => span.end - span.start)) == spans
  }
}
