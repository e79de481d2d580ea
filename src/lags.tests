import random { Rng }
import ./model
import ./samples { small_draft }

// Some lags of a small draft, beside the timelines that they should hold in.
type Trial { plan: Plan, events: List<Event>, lags: Lags, left: List<List<Span>> }

fn Trial.new(edit rng: Rng) -> Trial {
  commands = small_draft(edit rng)
  var events: List<Event> = [:day_start]
  for at in 0..commands.size { events += [:start(at), :end(at)] }

  plan = Plan(commands)
  lags = Lags(Envelope(plan), events[rng.below(events.size)])
  Trial { plan, events, lags, left: model.all_timelines(commands) }
}

fn Trial.expect_exact_lags(self) {
  for event in @events {
    seen = @left.map(spans => event.time_in(spans) - @lags.anchor.time_in(spans))
    expect seen.max() == @lags.of(event)
  }
}

test "after some lags are capped, tightening gives the most over the timelines that are left" (
  seed: u64,
) {
  var rng = random.new(seed)
  var trial = Trial(edit rng)
  anchor = trial.lags.anchor
  while not trial.left.is_empty() {
    trial.expect_exact_lags()

    capped = trial.events[rng.below(trial.events.size)]
    most = trial.lags.of(capped) - 1 - rng.below(2)
    trial.lags.cap(capped, most)
    trial.lags.tighten(trial.plan)
    trial.left.retain(spans => capped.time_in(spans) - anchor.time_in(spans) <= most)
    expect trial.left.is_empty() == (trial.lags.of(anchor) < 0)
  }
}

test "after some commands are pinned, tightening gives the most over the timelines that are left" (
  seed: u64,
) {
  var rng = random.new(seed)
  var trial = Trial(edit rng)
  trial.lags.pins = List.filled(trial.plan.commands.size, none)
  for at, item in trial.plan.commands {
    if rng.chance(0.3) { continue }
    duration = rng.between(item.shortest, item.longest)
    trial.lags.pins[at] = duration
    trial.lags.tighten(trial.plan)
    trial.left.retain(spans => spans[at].end - spans[at].start == duration)
    trial.expect_exact_lags()
  }
}
