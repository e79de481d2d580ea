// Brings an example close to the day as it usually runs.
//
// A bystander is a command that has a usual duration, and that a finding doesn't involve. Just
// writing that duration into the example could mend the rule, since a bystander may be a partner,
// or may delay one. So bystanders are pinned, and the search is taken up again. Pins only rule runs
// out, and an example is the latest run that breaks its rule, so the search can go on from there.

import ./exposure { Subject }
import ./gaps { Envelope, Lags, Pins }
import ./partners
import ./plan { Plan }
import ./search
import ./timeline { Event, Span }
import ./windows { Part, Window }

// What an example has to show.
pub type Goal = misses(Part, [Window]) | exposed(read Subject, Event)

fn Goal.anchor(self) -> Event {
  match self {
    :misses(part, _) => part.first()
    :exposed(subject, _) => :start(subject.command)
  }
}

// Returns the latest run within the lags that meets the goal.
fn Goal.pursue(self, envelope: Envelope, take lags: Lags) -> List<Span>? {
  lags.tighten(envelope.plan)
  match self {
    :misses(part, windows) => search.resume(lags, envelope.plan, part, windows)
    :exposed(subject, change) => exposure.find(envelope, subject, lags, change)
  }
}

// Returns an example in which each bystander takes its usual duration, unless that would mend the
// rule. `at` and `other` are the commands that the finding names.
pub fn closest(
  envelope: Envelope,
  goal: Goal,
  take example: List<Span>,
  at: Size,
  other: Size?,
) -> List<Span> {
  plan = envelope.plan
  if plan.with_usual.is_empty() { return example }

  // Nearly always they can all be pinned at once. If not, smaller batches single out those that
  // can't. The widest ranges come last, so it's left to a few of them to make up the time.
  waiting = bystanders(plan, at, other)
  var pins: Pins = List.filled(plan.commands.size, none), done = 0, batch = waiting.size
  while done < waiting.size {
    batch = min(batch, waiting.size - done)
    more = with_pinned(pins, plan, waiting[done..done + batch])
    if goal.pursue(envelope, Lags.in_run(example, goal.anchor(), more)) is some(found) {
      example = found
      pins = more
      done += batch
      batch *= 2
    } else if batch > 1 {
      batch /= 2
    } else {
      done += 1
    }
  }

  example
}

// Returns the lags for the runs in which every bystander takes its usual duration.
pub fn pin_all(take lags: Lags, plan: Plan, at: Size, other: Size?) -> Lags {
  if plan.with_usual.is_empty() { return lags }
  lags.pins = with_pinned(List.filled(plan.commands.size, none), plan, bystanders(plan, at, other))
  lags.tighten(plan)
  lags
}

fn bystanders(plan: Plan, at: Size, other: Size?) -> List<Size> {
  uninvolved = apart_from(plan, at, plan.with_usual)
  if other is some(named) { apart_from(plan, named, uninvolved) } else { uninvolved }
}

// Leaves out a command, and all that it waits on.
fn apart_from(plan: Plan, named: Size, candidates: [Size]) -> List<Size> {
  is_earlier = partners.mark_earlier(plan, named)
  candidates.filter(at => at != named and not is_earlier[at])
}

fn with_pinned(take pins: Pins, plan: Plan, positions: [Size]) -> Pins {
  for at in positions { pins[at] = plan.commands[at].usual }
  pins
}
