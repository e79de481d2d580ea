// Brings an example close to the day as it usually runs.
//
// A bystander is a command that has a usual duration, and that a finding doesn't involve. Just
// writing that duration into the example could mend the rule, since a bystander may be a partner,
// or may delay one. So bystanders are pinned, and the search is taken up again. Pins only rule runs
// out, and an example is the latest run that breaks its rule, so the search can go on from there.

import ./exposure { Subject }
import ./gaps { Envelope, Lags, Pins, keeps_pins, pin_of }
import ./meaning { departs, has_no_departures, is_closer, is_involved }
import ./partners
import ./plan { Plan }
import ./search
import ./timeline { Event, Span }
import ./windows { Part, Window }

// What an example has to show.
pub type Goal = misses(Part, [Window]) | exposed(read Subject, Event)

fn Goal.anchor(self) -> Event {
  match self {
    :misses(part, _) => part.first()
    :exposed(subject, _) => :start(subject.command)
  }
}

// Returns the latest run within the lags that meets the goal.
fn Goal.pursue(self, envelope: Envelope, take lags: Lags) -> List<Span>? {
  proved require @suits(envelope.plan) and lags.anchor == @anchor() and lags.lag(lags.anchor) <= 0
  proved require lags.spans.size == envelope.plan.commands.size
  proved require gaps.are_in_range(lags.pins, envelope.plan)
    and pin_of(lags.pins, @command()) is none
  proved require every spans: List<Span> {
    if @is_sought(envelope.plan, lags.pins, spans) { lags.hold_in(spans) }
  }

  claim if result is some(found) {
    @is_latest(envelope.plan, old lags.pins, found)
  } else {
    every spans: List<Span> {
      not (@is_met(envelope.plan, spans) and keeps_pins(spans, old lags.pins))
    }
  }

  lags.tighten(envelope.plan)
  match self {
    :misses(part, windows) => search.resume(lags, envelope, part, windows)
    :exposed(subject, change) => exposure.find(envelope, subject, lags, change)
  }
}

// Returns an example in which each bystander takes its usual duration, unless that would mend the
// rule. `at` and `other` are the commands that the finding names.
pub fn closest(
  envelope: Envelope,
  goal: Goal,
  take example: List<Span>,
  at: Size,
  other: Size?,
) -> List<Span> {
  proved require goal.suits(envelope.plan) and goal.command() == at
  proved require goal.is_latest(envelope.plan, [], example)
  claim goal.is_met(envelope.plan, result)
  claim every run: List<Span> {
    if goal.is_met(envelope.plan, run) { not is_closer(envelope.plan, at, other, run, result) }
  }

  plan = envelope.plan
  if plan.with_usual.is_empty() { return example }

  // Nearly always they can all be pinned at once. If not, smaller batches single out those that
  // can't. The widest ranges come last, so it's left to a few of them to make up the time.
  waiting = bystanders(plan, at, other)
  var pins: Pins = List.filled(plan.commands.size, none), done = 0, batch = waiting.size
  while done < waiting.size {
    decreases 2 * (waiting.size - done) + batch
    invariant batch >= min(1, waiting.size)
    invariant 0 <= done <= waiting.size and are_usual(pins, plan, at, other)
    invariant goal.is_latest(plan, pins, example)
    invariant every count in 0..done { is_settled(goal, plan, pins, waiting[count]) }

    batch = min(batch, waiting.size - done)
    more = with_pinned(pins, plan, waiting[done..done + batch])
    if goal.pursue(envelope, Lags.in_run(example, goal.anchor(), more)) is some(found) {
      example = found
      pins = more
      done += batch
      batch *= 2
    } else if batch > 1 {
      batch /= 2
    } else {
      done += 1
    }
  }

  example
}

// Returns the lags for the runs in which every bystander takes its usual duration.
pub fn pin_all(take lags: Lags, plan: Plan, at: Size, other: Size?) -> Lags {
  proved require lags.are_tight(plan) and lags.are_sound(plan) and lags.pins.is_empty()
  claim result.are_tight(plan) and result.anchor == old lags.anchor
  claim result.lag(result.anchor) <= (old lags).lag(result.anchor)
  claim every spans: List<Span> {
    if plan.allows(spans) {
      keeps_pins(spans, result.pins) == has_no_departures(plan, at, other, spans)
        and if keeps_pins(spans, result.pins) { result.hold_in(spans) }
    }
  }

  if plan.with_usual.is_empty() { return lags }
  lags.pins = with_pinned(List.filled(plan.commands.size, none), plan, bystanders(plan, at, other))
  lags.tighten(plan)
  lags
}

// Returns a run in which a command starts as soon as it can, which no bystander bears on.
pub fn soonest(envelope: Envelope, take lags: Lags, at: Size) -> List<Span> {
  proved require exposure.are_from_start(lags, envelope.plan, at)
  proved require lags.are_sound(envelope.plan) and lags.pins.is_empty()
  claim envelope.plan.allows(result) and has_no_departures(envelope.plan, at, none, result)
  claim result[at].start == envelope.earliest[at].start

  spec run = usual_run(envelope, envelope.earliest, at, none)
  pinned = pin_all(lags, envelope.plan, at, none)
  prove pinned.hold_in(run) and pinned.lag(:start(at)) == 0
  spans = pinned.timeline()
  prove every each in 0..spans.size { envelope.plan.allows_span(spans, each) }
  prove keeps_pins(spans, pinned.pins)
  spans
}

fn bystanders(plan: Plan, at: Size, other: Size?) -> List<Size> {
  claim every each: Size {
    result.has(each) == (plan.with_usual.has(each) and not is_involved(plan, at, other, each))
  }

  uninvolved = apart_from(plan, at, plan.with_usual)
  if other is some(named) { apart_from(plan, named, uninvolved) } else { uninvolved }
}

// Leaves out a command, and all that it waits on.
fn apart_from(plan: Plan, named: Size, candidates: [Size]) -> List<Size> {
  is_earlier = partners.mark_earlier(plan, named)
  candidates.filter(at => at != named and not is_earlier[at])
}

fn with_pinned(take pins: Pins, plan: Plan, positions: [Size]) -> Pins {
  claim result.size == old pins.size
  claim every at: Size {
    if at < result.size {
      result[at] == if positions.has(at) { plan.commands.get(at)?.usual } else { old pins[at] }
    }
  }

  for at in positions { pins[at] = plan.commands[at].usual }
  pins
}

// ## Why it works

pub spec fn Goal.command(self) -> Size {
  match self {
    :misses(part, _) => part.command()
    :exposed(subject, _) => subject.command
  }
}

pub spec fn Goal.suits(self, plan: Plan) -> Bool {
  @command() < plan.commands.size and if self is :exposed(subject, change) { subject.heeds(change) }
}

pub spec fn Goal.is_met(self, plan: Plan, spans: [Span]) -> Bool {
  match self {
    :misses(part, windows) => search.is_example(plan, part, windows, spans)
    :exposed(subject, change) => subject.is_exposed(plan, spans, change)
  }
}

// Whether this is one of the runs that the goal's search considers.
spec fn Goal.is_sought(self, plan: Plan, pins: [Int?], spans: [Span]) -> Bool {
  match self {
    :misses(part, windows) => search.is_full_example(plan, part, windows, pins, spans)
    :exposed(subject, change) => subject.is_exposed(plan, spans, change) and keeps_pins(spans, pins)
  }
}

pub spec fn Goal.is_latest(self, plan: Plan, pins: [Int?], found: [Span]) -> Bool {
  @is_met(plan, found) and keeps_pins(found, pins) and every spans: List<Span> {
    if @is_sought(plan, pins, spans) { timeline.is_no_later_from(@anchor(), spans, found) }
  }
}

// Whether only bystanders are pinned, each to its usual duration.
spec fn are_usual(pins: [Int?], plan: Plan, at: Size, other: Size?) -> Bool {
  pins.size == plan.commands.size and every each, pin in pins {
    pin is none or pin == plan.commands[each].usual and not is_involved(plan, at, other, each)
  }
}

// Whether a command is pinned, or else the goal can't be met with it pinned too.
spec fn is_settled(goal: Goal, plan: Plan, pins: [Int?], at: Size) -> Bool {
  at < plan.commands.size
    and (pin_of(pins, at) is not none or every spans: List<Span> {
      if goal.is_met(plan, spans) and keeps_pins(spans, pins) {
        plan.commands[at].usual is some(usual) and spans[at].end - spans[at].start != usual
      }
    })
}

// Any run has a counterpart with no departures, in which the named commands keep their times.
pub spec fn usual_run(envelope: Envelope, spans: [Span], at: Size, other: Size?) -> List<Span> {
  require envelope.plan.allows(spans), at < spans.size, (other else at) < spans.size
  claim envelope.plan.allows(result) and has_no_departures(envelope.plan, at, other, result)
  claim result[at] == spans[at] and result[other else at] == spans[other else at]

  plan = envelope.plan
  durations = range_list(0, spans.size).map(each => {
    if not is_involved(plan, at, other, each) and plan.commands[each].usual is some(usual) {
      usual
    } else {
      spans[each].end - spans[each].start
    }
  })

  run = plan.partial_run(envelope.latest, durations, spans.size)
  proof only_the_past_matters(plan, spans, run, at)
  proof only_the_past_matters(plan, spans, run, other else at)
  run
}

// A command's times depend only on its own duration, and those of the commands that it waits on.
proof fn only_the_past_matters(plan: Plan, first: [Span], second: [Span], at: Size) {
  require plan.allows(first), plan.allows(second), at < first.size
  require every each, span in first {
    if each == at or plan.waits_on(at, each) {
      span.end - span.start == second[each].end - second[each].start
    }
  }

  decreases plan.ranks[at]
  claim first[at] == second[at]

  prove every awaited in plan.prerequisites[at] { first[awaited] == second[awaited] } by {
    only_the_past_matters(plan, first, second, awaited)
  }
}
