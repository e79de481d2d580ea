import random { Rng }
import ./model
import ./samples { command, small_draft }

test "a delay that two tracks share doesn't widen the gap between them" {
  envelope = Envelope(Plan([
    command("wheels", "drive", 100, 900),
    command("arm", "warm", 10, 20, waits_for: ["drive"]),
    command("mast", "photo", 15, 40, waits_for: ["drive"]),
  ]))
  expect envelope.gap(:end(1), :end(2)) == Gap { least: -5, most: 30 }
  expect envelope.gap(:start(1), :start(2)) == Gap { least: 0, most: 0 }
  expect envelope.gap(:day_start, :end(2)) == Gap { least: 115, most: 940 }
}

// Some lags of a small draft, beside the timelines that they should hold in.
type Trial { plan: Plan, events: List<Event>, lags: Lags, left: List<List<Span>> }

fn Trial.new(edit rng: Rng) -> Trial {
  commands = small_draft(edit rng)
  var events: List<Event> = [:day_start]
  for at in 0..commands.size { events += [:start(at), :end(at)] }

  plan = Plan(commands)
  lags = Envelope(plan).lags(events[rng.below(events.size)])
  Trial { plan, events, lags, left: model.all_timelines(commands) }
}

fn Trial.expect_exact_lags(self) {
  for event in @events {
    seen = @left.map(spans => event.time_in(spans) - @lags.anchor.time_in(spans))
    expect seen.max() == @lags.of(event)
  }
}

test "after some lags are capped, tightening gives the most over the timelines that are left" (
  seed: u64,
) {
  var rng = random.new(seed)
  var trial = Trial(edit rng)
  anchor = trial.lags.anchor
  while not trial.left.is_empty() {
    trial.expect_exact_lags()

    capped = trial.events[rng.below(trial.events.size)]
    most = trial.lags.of(capped) - 1 - rng.below(2)
    trial.lags.cap(capped, most)
    trial.lags.tighten(trial.plan)
    trial.left.retain(spans => capped.time_in(spans) - anchor.time_in(spans) <= most)
    expect trial.left.is_empty() == (trial.lags.of(anchor) < 0)
  }
}

test "after some commands are pinned, tightening gives the most over the timelines that are left" (
  seed: u64,
) {
  var rng = random.new(seed)
  var trial = Trial(edit rng)
  trial.lags.pins = List.filled(trial.plan.commands.size, none)
  for at, item in trial.plan.commands {
    if rng.chance(0.3) { continue }
    duration = rng.between(item.shortest, item.longest)
    trial.lags.pins[at] = duration
    trial.lags.tighten(trial.plan)
    trial.left.retain(spans => spans[at].end - spans[at].start == duration)
    trial.expect_exact_lags()
  }
}

test "a gap is exactly the least and the most over all timelines" (seed: u64) {
  var rng = random.new(seed)
  commands = small_draft(edit rng)
  timelines = model.all_timelines(commands)
  var events: List<(Event, List<Int>)> = [(:day_start, timelines.map(_ => 0))]
  for at in 0..commands.size {
    events.push((:start(at), timelines.map(spans => spans[at].start)))
    events.push((:end(at), timelines.map(spans => spans[at].end)))
  }

  envelope = Envelope(Plan(commands))
  for (from, from_times) in events {
    for (to, to_times) in events {
      seen = List.filled_by(timelines.size, at => to_times[at] - from_times[at])
      gap = envelope.gap(from, to)
      expect seen.min() == gap.least and seen.max() == gap.most
    }
  }
}
