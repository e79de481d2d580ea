import random { Rng }
import ./model
import ./samples { command, small_draft }
import ./windows { Mark }

fn hours(from: Int, to: Int) -> Window {
  Window {
    opens: Mark { event: :day_start, offset: from },
    closes: Mark { event: :day_start, offset: to },
  }
}

test "one bad second among a billion is found in a few cases" {
  envelope = Envelope(Plan([command("wheels", "drive", 0, 1_000_000_000)]))
  early = hours(0, 123_456_788)
  expect find_example(envelope, :end(0), [early, hours(123_456_790, 1_000_000_000)], 5)
    == :found([Span { start: 0, end: 123_456_789 }])
  expect find_example(envelope, :end(0), [early, hours(123_456_789, 1_000_000_000)], 5)
    == :impossible
}

test "a search that runs out of cases says so, whatever the answer would have been" {
  envelope = Envelope(Plan([command("wheels", "drive", 0, 9)]))
  expect find_example(envelope, :end(0), [hours(0, 4), hours(each(5, 6), 9)], 1) == :gave_up
}

fn any_event(edit rng: Rng, count: Size) -> timeline.Event {
  if rng.chance(0.1) { return :day_start }
  if rng.chance(0.5) { :start(rng.below(count)) } else { :end(rng.below(count)) }
}

// A mark that's within a second of an event, in one of the timelines.
fn close_mark(edit rng: Rng, timelines: [List<Span>], near: timeline.Event) -> Mark? {
  if rng.chance(0.1) { return none }
  spans = timelines[rng.below(timelines.size)]
  event = any_event(edit rng, spans.size)
  Mark { event, offset: near.time_in(spans) - event.time_in(spans) + rng.between(-1, 1) }
}

fn misses(part: Part, window: Window, spans: [Span]) -> Bool {
  is_early = window.opens is some(mark)
    and part.first().time_in(spans) < mark.event.time_in(spans) + mark.offset
  is_late = window.closes is some(mark)
    and part.last().time_in(spans) > mark.event.time_in(spans) + mark.offset
  is_early or is_late
}

test "an example is found exactly when trying every timeline finds one" (seed: u64) {
  var rng = random.new(seed)
  commands = small_draft(edit rng)
  if commands.is_empty() { return }
  at = rng.below(commands.size)
  part = [Part.start(at), :end(at), :whole(at)][rng.below(3)]
  envelope = Envelope(Plan(commands))
  var examples = model.all_timelines(commands), chosen = List<Window>()
  while not examples.is_empty() {
    window = Window {
      opens: close_mark(edit rng, examples, part.first()),
      closes: close_mark(edit rng, examples, part.last()),
    }

    chosen.push(window)
    examples.retain(spans => misses(part, window, spans))

    outcome = find_example(envelope, part, chosen, chosen.size + 1)
    if examples.is_empty() {
      expect outcome == :impossible
    } else {
      expect outcome is :found(spans) and examples.has(spans)
    }
  }
}

// The move can't be late, but that only shows in the gaps, since it waits for two commands. A
// search that missed the contradiction would delay the drive by one second at a time.
test "a contradiction with the gaps is seen at once, however much slack there is" {
  most = 4_294_967_295
  envelope = Envelope(Plan([
    command("x", "drive", 0, most),
    command("x", "warm", 1, 10),
    command("y", "photo", 1, 10, waits_for: ["drive"]),
    command("x", "move", 1, 1, waits_for: ["photo"]),
    command("z", "pass", 50, 50),
  ]))
  soon_after_drive = Window { closes: Mark { event: :end(0), offset: 10 } }
  before_pass_ends = Window { closes: Mark { event: :end(4) } }
  expect find_example(envelope, :start(3), [soon_after_drive, before_pass_ends], 10) == :impossible
}
