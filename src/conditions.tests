import random { Rng }
import ./draft { Command }
import ./model
import ./parser
import ./rules { Condition }
import ./samples {
  any_start, any_states, command, instant_draft, racing_draft, setup_of, small_draft,
}
import ./state_model { Reading }
import ./usual_blame { Example }

fn compare_with_every_timeline(commands: [Command], edit rng: Rng) {
  book = parser.parse(any_states(edit rng))
  setup = setup_of(book, any_start(edit rng))
  allowed: List<Text> = if rng.chance(0.5) { ["x"] } else { ["y", "x"] }
  condition = Condition { state: "t", allowed, lead: rng.below(2) * rng.below(5) }
  envelope = Envelope(Plan(commands))
  watch = Watch(condition, setup, envelope.plan)
  timelines = model.all_timelines(commands)
  for at in 0..commands.size {
    causes = timelines.map(spans => state_model.causes(condition, setup, commands, spans, at))
    var inquiry = Inquiry(envelope, watch, at)
    outcome = find_example(edit inquiry, envelope, watch, commands.size + 1)
    if causes.all(list => list.is_empty()) {
      expect outcome == :impossible
      continue
    }

    Example { spans, blamed } = match outcome {
      :found(first, blameless) =>
        usual_blame.closest(edit inquiry, envelope, watch, first, blameless)
      :too_early => usual_blame.too_early(inquiry, envelope, watch)
      :impossible | :gave_up => panic("an example was missed")
    }

    cause = blamed.map(change => Reading { value: change.value, setter: change.event.command() })
    expect timelines.find(spans) is some(run) and causes[run].has(cause)
    expect cause is not none or causes.all(list => list.all(other => other is none))
  }
}

test "an example is found exactly when trying every timeline and order finds one" (seed: u64) {
  var rng = random.new(seed)
  for _ in 0..5 {
    compare_with_every_timeline(small_draft(edit rng), edit rng)
    compare_with_every_timeline(instant_draft(edit rng), edit rng)
    compare_with_every_timeline(racing_draft(edit rng), edit rng)
  }
}

// Searches for a way that the last command could find the heater off.
fn search_in(commands: [Command], max_cases: Size) -> Outcome {
  book = parser.parse("""
    commands log, on, off, photo
    state heater: on, off
    set heater to on when on ends
    set heater to off when off ends
    """)
  setup = setup_of(book, [])
  envelope = Envelope(Plan(commands))
  watch = Watch(Condition { state: "heater", allowed: ["on"], lead: 0 }, setup, envelope.plan)
  var inquiry = Inquiry(envelope, watch, commands.size - 1)
  find_example(edit inquiry, envelope, watch, max_cases)
}

// The `on` ends a second after the `off`, unless the log is over while the `off` is still held.
// A second `on` can end at any time, so it takes a search to see that the first one wins.
fn close_race(held_until: Int) -> List<Command> {
  [
    command("a", "log", 0, 4_000_000_000),
    command("b", "off", 5, 5, not_before: held_until, waits_for: ["log"]),
    command("c", "on", 6, 6, waits_for: ["log"]),
    command("d", "on.2", 0, 4_050_000_000),
    command("e", "photo", 0, 0, not_before: 4_100_000_000),
  ]
}

test "a race that's a second apart takes one case, however long the range before it" {
  expect search_in(close_race(0), 1) == :impossible

  held_until = each(1, 2, 123_456_789, 4_000_000_000)
  expect search_in(close_race(held_until), 1) is :found(Breach { spans, change }, _)
    and spans[0].end == held_until - 1
    and change == Change { event: :end(1), value: "off" }
}

test "a search that runs out of cases says so, whatever the answer would have been" {
  expect search_in(close_race(each(0, 1)), 0) == :gave_up
}
