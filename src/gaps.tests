import random
import ./model
import ./samples { command, small_draft }

test "a delay that two tracks share doesn't widen the gap between them" {
  envelope = Envelope(Plan([
    command("wheels", "drive", 100, 900),
    command("arm", "warm", 10, 20, waits_for: ["drive"]),
    command("mast", "photo", 15, 40, waits_for: ["drive"]),
  ]))
  expect envelope.gap(:end(1), :end(2)) == Gap { least: -5, most: 30 }
  expect envelope.gap(:start(1), :start(2)) == Gap { least: 0, most: 0 }
  expect envelope.gap(:day_start, :end(2)) == Gap { least: 115, most: 940 }
}

test "after some lags are capped, tightening gives the most over the timelines that are left" (
  seed: u64,
) {
  var rng = random.new(seed)
  commands = small_draft(edit rng)
  var events: List<Event> = [:day_start]
  for at in 0..commands.size { events += [:start(at), :end(at)] }
  anchor = events[rng.below(events.size)]

  envelope = Envelope(Plan(commands))
  var lags = envelope.lags(anchor), left = model.all_timelines(commands)
  while not left.is_empty() {
    for event in events {
      expect left.map(spans => event.time_in(spans) - anchor.time_in(spans)).max() == lags.of(event)
    }

    capped = events[rng.below(events.size)]
    most = lags.of(capped) - 1 - rng.below(2)
    lags.cap(capped, most)
    lags.tighten(envelope.plan)
    left.retain(spans => capped.time_in(spans) - anchor.time_in(spans) <= most)
    expect left.is_empty() == (lags.of(anchor) < 0)
  }
}

test "after some commands are pinned, tightening gives the most over the timelines that are left" (
  seed: u64,
) {
  var rng = random.new(seed)
  commands = small_draft(edit rng)
  var events: List<Event> = [:day_start]
  for at in 0..commands.size { events += [:start(at), :end(at)] }
  anchor = events[rng.below(events.size)]

  envelope = Envelope(Plan(commands))
  var lags = envelope.lags(anchor), left = model.all_timelines(commands)
  lags.pins = List.filled(commands.size, none)
  for at, item in commands {
    if rng.chance(0.3) { continue }
    duration = rng.between(item.shortest, item.longest)
    lags.pins[at] = duration
    lags.tighten(envelope.plan)
    left.retain(spans => spans[at].end - spans[at].start == duration)
    for event in events {
      expect left.map(spans => event.time_in(spans) - anchor.time_in(spans)).max() == lags.of(event)
    }
  }
}

test "a gap is exactly the least and the most over all timelines" (seed: u64) {
  var rng = random.new(seed)
  commands = small_draft(edit rng)
  timelines = model.all_timelines(commands)
  var events: List<(Event, List<Int>)> = [(:day_start, timelines.map(_ => 0))]
  for at in 0..commands.size {
    events.push((:start(at), timelines.map(spans => spans[at].start)))
    events.push((:end(at), timelines.map(spans => spans[at].end)))
  }

  envelope = Envelope(Plan(commands))
  for (from, from_times) in events {
    for (to, to_times) in events {
      seen = List.filled_by(timelines.size, at => to_times[at] - from_times[at])
      gap = envelope.gap(from, to)
      expect seen.min() == gap.least and seen.max() == gap.most
    }
  }
}
