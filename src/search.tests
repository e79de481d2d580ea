import random { Rng }
import ./model
import ./samples { command, small_draft }

// The first command ends at or after `from`, and at or before `to`.
fn first_ends(from: Int, to: Int) -> Window {
  Window {
    opens: Limit { earlier: :day_start, later: :end(0), gap: from },
    closes: Limit { earlier: :end(0), later: :day_start, gap: -to },
  }
}

test "one bad second among a billion is found in a few cases" {
  envelope = Envelope(Plan([command("wheels", "drive", 0, 1_000_000_000)]))
  early = first_ends(0, 123_456_788)
  expect find_example(envelope, [early, first_ends(123_456_790, 1_000_000_000)], 5)
    == :found([Span { start: 0, end: 123_456_789 }])
  expect find_example(envelope, [early, first_ends(123_456_789, 1_000_000_000)], 5) == :impossible
}

test "a search that runs out of cases says so, whatever the answer would have been" {
  envelope = Envelope(Plan([command("wheels", "drive", 0, 9)]))
  expect find_example(envelope, [first_ends(0, 4), first_ends(each(5, 6), 9)], 1) == :gave_up
}

fn any_event(edit rng: Rng, count: Size) -> timeline.Event {
  if count == 0 or rng.chance(0.1) { return :day_start }
  if rng.chance(0.5) { :start(rng.below(count)) } else { :end(rng.below(count)) }
}

// A limit that's only just met, or only just broken, by one of the timelines.
fn close_limit(edit rng: Rng, timelines: [List<Span>]) -> Limit {
  spans = timelines[rng.below(timelines.size)]
  earlier = any_event(edit rng, spans.size)
  later = any_event(edit rng, spans.size)
  Limit { earlier, later, gap: later.time_in(spans) - earlier.time_in(spans) + rng.between(-1, 1) }
}

test "an example is found exactly when trying every timeline finds one" (seed: u64) {
  var rng = random.new(seed)
  commands = small_draft(edit rng)
  envelope = Envelope(Plan(commands))
  var examples = model.all_timelines(commands), chosen = List<Window>()
  while not examples.is_empty() {
    window = Window {
      opens: close_limit(edit rng, examples),
      closes: close_limit(edit rng, examples),
    }

    chosen.push(window)
    examples.retain(spans => not (window.opens.is_met(spans) and window.closes.is_met(spans)))

    outcome = find_example(envelope, chosen, 10_000)
    if examples.is_empty() {
      expect outcome == :impossible
    } else {
      expect outcome is :found(spans) and examples.has(spans)
    }
  }
}

// The move can't be late, but that only shows in the gaps, since it waits for two commands. A
// search that missed the contradiction would delay the drive by one second at a time.
test "a contradiction with the gaps is seen at once, however much slack there is" {
  most = 4_294_967_295
  envelope = Envelope(Plan([
    command("x", "drive", 0, most),
    command("x", "warm", 1, 10),
    command("y", "photo", 1, 10, waits_for: ["drive"]),
    command("x", "move", 1, 1, waits_for: ["photo"]),
    command("z", "pass", 50, 50),
  ]))
  soon_after_drive = Window { closes: Limit { earlier: :start(3), later: :end(0), gap: -10 } }
  before_pass_ends = Window { closes: Limit { earlier: :start(3), later: :end(4) } }
  expect find_example(envelope, [soon_after_drive, before_pass_ends], 10) == :impossible
}
