import random
import ./model
import ./samples { command, small_draft }

test "a delay that two tracks share doesn't widen the gap between them" {
  envelope = Envelope(Plan([
    command("wheels", "drive", 100, 900),
    command("arm", "warm", 10, 20, waits_for: ["drive"]),
    command("mast", "photo", 15, 40, waits_for: ["drive"]),
  ]))
  expect between(envelope, :end(1), :end(2)) == Gap { least: -5, most: 30 }
  expect between(envelope, :start(1), :start(2)) == Gap { least: 0, most: 0 }
  expect between(envelope, :day_start, :end(2)) == Gap { least: 115, most: 940 }
}

test "a gap is exactly the least and the most over all timelines" (seed: u64) {
  var rng = random.new(seed)
  commands = small_draft(edit rng)
  timelines = model.all_timelines(commands)
  var events: List<(Event, List<Int>)> = [(:day_start, timelines.map(_ => 0))]
  for at in 0..commands.size {
    events.push((:start(at), timelines.map(spans => spans[at].start)))
    events.push((:end(at), timelines.map(spans => spans[at].end)))
  }

  envelope = Envelope(Plan(commands))
  for (from, from_times) in events {
    for (to, to_times) in events {
      seen = List.filled_by(timelines.size, at => to_times[at] - from_times[at])
      gap = between(envelope, from, to)
      expect seen.min() == gap.least and seen.max() == gap.most
    }
  }
}
