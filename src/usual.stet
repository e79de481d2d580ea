// Brings an example close to the day as it usually runs.
//
// A bystander is a command that has a usual duration, and that a finding doesn't involve. Just
// writing that duration into the example could mend the rule, since a bystander may be a partner,
// or may delay one. So bystanders are pinned, and the search is taken up again. Pins only rule runs
// out, and an example is the latest run that breaks its rule, so the search can go on from there.
//
// A search that fails can be long, and hundreds of bystanders may fail for one reason, such as that
// each would push a command into the same stretch of windows. Floors keep that reason, and rule the
// rest of them out with no search.

import ./envelope { Envelope }
import ./exposure { Subject }
import ./floors { Floors }
import ./lags { Lags }
import ./meaning { departs, has_no_departures, is_closer, is_involved }
import ./pins { Pins, are_in_range, keeps_pins, pin_of }
import ./plan { Plan }
import ./search
import ./timeline { Event, Span }
import ./waits
import ./windows { Mark, Part, Window }

// What an example has to show.
pub type Goal = misses(Part, [Window]) | exposed(read Subject, Event)

fn Goal.anchor(self) -> Event {
  match self {
    :misses(part, _) => part.first()
    :exposed(subject, _) => :start(subject.command)
  }
}

// The moments that the search has to get around, once they come no later than the anchor.
fn Goal.obstacles(self) -> List<Mark> {
  match self {
    :misses(_, windows) => windows.filter_map(window => window.opens)
    :exposed(subject, _) =>
      subject.rivals.map(rival => Mark { event: rival.event, offset: rival.lead })
  }
}

// Returns the latest run within the lags that meets the goal.
fn Goal.pursue(self, envelope: Envelope, take lags: Lags) -> List<Span>? {
  proved require @can_start_from(envelope.plan, lags) and lags.are_tight(envelope.plan)
  claim if result is some(found) {
    if @is_within(envelope.plan, old lags) { @is_latest(envelope.plan, old lags.pins, found) }
  } else {
    every spans: List<Span> {
      not (@is_sought(envelope.plan, old lags.pins, spans) and (old lags).hold_in(spans))
    }
  }

  match self {
    :misses(part, windows) => search.resume(lags, envelope, part, windows)
    :exposed(subject, change) => exposure.find(envelope, subject, lags, change)
  }
}

// Returns an example in which each bystander takes its usual duration, unless that would mend the
// rule. `at` and `other` are the commands that the finding names.
pub fn closest(
  envelope: Envelope,
  goal: Goal,
  take example: List<Span>,
  at: Size,
  other: Size?,
) -> List<Span> {
  proved require goal.suits(envelope.plan) and goal.command() == at
  proved require goal.is_latest(envelope.plan, [], example)
  claim goal.is_met(envelope.plan, result)
  claim every run: List<Span> {
    if goal.is_met(envelope.plan, run) { not is_closer(envelope.plan, at, other, run, result) }
  }

  plan = envelope.plan
  if plan.with_usual.is_empty() { return example }

  // Nearly always they can all be pinned at once. If not, smaller batches single out those that
  // can't. The widest ranges come last, so it's left to a few of them to make up the time.
  var waiting = bystanders(plan, at, other), batch = waiting.size
  var pins: Pins = List.filled(plan.commands.size, none), floors = Floors(envelope, goal.anchor())
  spec all = waiting
  while not waiting.is_empty() {
    decreases 2 * waiting.size + batch
    invariant batch >= min(1, waiting.size) and are_usual(pins, plan, at, other)
    invariant goal.is_latest(plan, pins, example) and goal.is_above(plan, pins, floors)
    invariant every each in waiting { all.has(each) }
    invariant every each in all { waiting.has(each) or is_settled(goal, plan, pins, each) }

    batch = min(batch, waiting.size)
    var trial = Lags.in_run(example, goal.anchor(), with_pinned(pins, plan, waiting[..batch]))
    prove every spans: List<Span> {
      if goal.is_sought(plan, trial.pins, spans) { goal.is_sought(plan, pins, spans) }
    }

    trial.tighten(plan)
    prove goal.is_within(plan, trial)
    needs_search = floors.are_under(trial)
    if needs_search and goal.pursue(envelope, trial) is some(found) {
      example = found
      pins = trial.pins
      waiting.remove_range(0, batch)
      batch *= 2
      continue
    }

    prove every spans: List<Span> { not goal.is_sought(plan, trial.pins, spans) }
    if batch > 1 {
      batch /= 2
    } else {
      prove is_settled(goal, plan, pins, waiting[0])
      waiting.remove_range(0, 1)
    }

    lags = Lags.in_run(example, goal.anchor(), copy pins)
    if needs_search { learn_from(trial, goal, envelope, lags, edit floors) }
    floors.spread(plan, lags)
    waiting = not_ruled_out(waiting, proof_only(goal), plan, lags, floors)
  }

  prove every run: List<Span> {
    every each in all {
      if goal.is_met(plan, run) and keeps_pins(run, pins) and pin_of(pins, each) is none {
        departs(plan, at, other, run, each)
      }
    }
  } by {
    sought_runs_suffice(goal, envelope, pins, run, each)
  }

  example
}

// After a trial has failed, asks whether any run gets past the first obstacle that it met, even
// without its new pins. If none does, that gives a floor, which spares each later trial the same
// search.
fn learn_from(trial: Lags, goal: Goal, envelope: Envelope, lags: Lags, edit floors: Floors) {
  proved require goal.can_start_from(envelope.plan, lags) and goal.is_within(envelope.plan, lags)
  proved require goal.is_above(envelope.plan, lags.pins, floors)
  claim goal.is_above(envelope.plan, lags.pins, floors)

  met = goal.obstacles().filter(mark => trial.of(mark.event) <= -mark.offset < lags.of(mark.event))
  first = met.min_by(mark => lags.of(mark.event) + mark.offset) else return
  var beyond = copy lags
  beyond.cap(first.event, -first.offset)
  beyond.tighten(envelope.plan)
  if goal.pursue(envelope, beyond) is none { floors.raise(first.event, 1 - first.offset) }
}

// Leaves out the bystanders that have no room for their usual durations.
fn not_ruled_out(
  waiting: [Size],
  goal: ProofOnly<Goal>,
  plan: Plan,
  lags: Lags,
  floors: Floors,
) -> List<Size> {
  proved require lags.anchor == goal.anchor()
    and goal.is_within(plan, lags)
    and goal.is_above(plan, lags.pins, floors)
  claim result.size <= waiting.size and every at in result { waiting.has(at) }
  claim every at in waiting { result.has(at) or is_settled(goal, plan, lags.pins, at) }

  waiting.filter(at => {
    usual = plan.commands[at].usual else panic("a bystander has a usual duration")
    floors.leave_room_for(lags, at, usual)
  })
}

// Returns the lags for the runs in which every bystander takes its usual duration.
pub fn pin_all(take lags: Lags, plan: Plan, at: Size, other: Size?) -> Lags {
  proved require lags.are_tight(plan) and lags.are_sound(plan) and lags.pins.is_empty()
  claim result.are_tight(plan) and result.anchor == old lags.anchor
  claim result.lag(result.anchor) <= (old lags).lag(result.anchor)
  claim every spans: List<Span> {
    if plan.allows(spans) {
      keeps_pins(spans, result.pins) == has_no_departures(plan, at, other, spans)
        and if keeps_pins(spans, result.pins) { result.hold_in(spans) }
    }
  }

  if plan.with_usual.is_empty() { return lags }
  lags.pins = with_pinned(List.filled(plan.commands.size, none), plan, bystanders(plan, at, other))
  lags.tighten(plan)
  lags
}

// Returns a run in which a command starts as soon as it can, which no bystander bears on.
pub fn soonest(envelope: Envelope, take lags: Lags, at: Size) -> List<Span> {
  proved require exposure.are_from_start(lags, envelope.plan, at)
  proved require lags.are_sound(envelope.plan) and lags.pins.is_empty()
  claim envelope.plan.allows(result) and has_no_departures(envelope.plan, at, none, result)
  claim result[at].start == envelope.earliest[at].start

  spec run = usual_run(envelope, envelope.earliest, at, none)
  pinned = pin_all(lags, envelope.plan, at, none)
  prove pinned.hold_in(run) and pinned.lag(:start(at)) == 0
  spans = pinned.timeline()
  prove every each in 0..spans.size { envelope.plan.allows_span(spans, each) }
  prove keeps_pins(spans, pinned.pins)
  spans
}

fn bystanders(plan: Plan, at: Size, other: Size?) -> List<Size> {
  claim every each: Size {
    result.has(each) == (plan.with_usual.has(each) and not is_involved(plan, at, other, each))
  }

  uninvolved = apart_from(plan, at, plan.with_usual)
  if other is some(named) { apart_from(plan, named, uninvolved) } else { uninvolved }
}

// Leaves out a command, and all that it waits on.
fn apart_from(plan: Plan, named: Size, candidates: [Size]) -> List<Size> {
  is_earlier = waits.mark_earlier(plan, named)
  candidates.filter(at => at != named and not is_earlier[at])
}

fn with_pinned(take pins: Pins, plan: Plan, positions: [Size]) -> Pins {
  claim result.size == old pins.size
  claim every at: Size {
    if at < result.size {
      result[at] == if positions.has(at) { plan.commands.get(at)?.usual } else { old pins[at] }
    }
  }

  for at in positions { pins[at] = plan.commands[at].usual }
  pins
}

// ## Why it works

pub spec fn Goal.command(self) -> Size {
  match self {
    :misses(part, _) => part.command()
    :exposed(subject, _) => subject.command
  }
}

pub spec fn Goal.suits(self, plan: Plan) -> Bool {
  @command() < plan.commands.size and if self is :exposed(subject, change) { subject.heeds(change) }
}

pub spec fn Goal.is_met(self, plan: Plan, spans: [Span]) -> Bool {
  match self {
    :misses(part, windows) => search.is_example(plan, part, windows, spans)
    :exposed(subject, change) => subject.is_exposed(plan, spans, change)
  }
}

// Whether this is one of the runs that the goal's search considers.
spec fn Goal.is_sought(self, plan: Plan, pins: [Int?], spans: [Span]) -> Bool {
  match self {
    :misses(part, windows) => search.is_full_example(plan, part, windows, pins, spans)
    :exposed(subject, change) => subject.is_exposed(plan, spans, change) and keeps_pins(spans, pins)
  }
}

pub spec fn Goal.is_latest(self, plan: Plan, pins: [Int?], found: [Span]) -> Bool {
  @is_met(plan, found) and keeps_pins(found, pins) and every spans: List<Span> {
    if @is_sought(plan, pins, spans) { timeline.is_no_later_from(@anchor(), spans, found) }
  }
}

spec fn Goal.can_start_from(self, plan: Plan, lags: Lags) -> Bool {
  @suits(plan)
    and lags.anchor == @anchor()
    and lags.lag(lags.anchor) <= 0
    and lags.spans.size == plan.commands.size
    and are_in_range(lags.pins, plan)
    and pin_of(lags.pins, @command()) is none
}

// Whether the lags hold in every run that's sought with their pins.
spec fn Goal.is_within(self, plan: Plan, lags: Lags) -> Bool {
  every spans: List<Span> {
    if @is_sought(plan, lags.pins, spans) { lags.hold_in(spans) }
  }
}

// The same, of floors.
spec fn Goal.is_above(self, plan: Plan, pins: [Int?], floors: Floors) -> Bool {
  floors.anchor == @anchor()
    and floors.spans.size == plan.commands.size
    and every spans: List<Span> {
      if @is_sought(plan, pins, spans) { floors.hold_in(spans) }
    }
}

// Whether only bystanders are pinned, each to its usual duration.
spec fn are_usual(pins: [Int?], plan: Plan, at: Size, other: Size?) -> Bool {
  pins.size == plan.commands.size and every each, pin in pins {
    pin is none or pin == plan.commands[each].usual and not is_involved(plan, at, other, each)
  }
}

// Whether a command is pinned, or else no run that's sought would be left with it pinned too.
spec fn is_settled(goal: Goal, plan: Plan, pins: [Int?], at: Size) -> Bool {
  at < plan.commands.size
    and (pin_of(pins, at) is not none or every spans: List<Span> {
      if goal.is_sought(plan, pins, spans) {
        plan.commands[at].usual is some(usual) and spans[at].end - spans[at].start != usual
      }
    })
}

// If a run meets the goal, then one that's sought gives a bystander the same duration.
proof fn sought_runs_suffice(
  goal: Goal,
  envelope: Envelope,
  pins: [Int?],
  run: List<Span>,
  at: Size,
) {
  require goal.suits(envelope.plan), goal.is_met(envelope.plan, run), keeps_pins(run, pins)
  require pins.size == run.size,
    pin_of(pins, goal.command()) is none,
    at < run.size,
    at != goal.command()
  claim any spans: List<Span> {
    goal.is_sought(envelope.plan, pins, spans)
      and spans[at].end - spans[at].start == run[at].end - run[at].start
  }

  if goal is :misses(:whole(command), _) {
    full = envelope.plan.lengthened(envelope.latest, run, command)
    prove goal.is_sought(envelope.plan, pins, full)
  } else {
    prove goal.is_sought(envelope.plan, pins, run)
  }
}

// Any run has a counterpart with no departures, in which the named commands keep their times.
pub spec fn usual_run(envelope: Envelope, spans: [Span], at: Size, other: Size?) -> List<Span> {
  require envelope.plan.allows(spans), at < spans.size, (other else at) < spans.size
  claim envelope.plan.allows(result) and has_no_departures(envelope.plan, at, other, result)
  claim result[at] == spans[at] and result[other else at] == spans[other else at]

  plan = envelope.plan
  durations = range_list(0, spans.size).map(each => {
    if not is_involved(plan, at, other, each) and plan.commands[each].usual is some(usual) {
      usual
    } else {
      spans[each].end - spans[each].start
    }
  })

  run = plan.partial_run(envelope.latest, durations, spans.size)
  proof only_the_past_matters(plan, spans, run, at)
  proof only_the_past_matters(plan, spans, run, other else at)
  run
}

// A command's times depend only on its own duration, and those of the commands that it waits on.
proof fn only_the_past_matters(plan: Plan, first: [Span], second: [Span], at: Size) {
  require plan.allows(first), plan.allows(second), at < first.size
  require every each, span in first {
    if each == at or plan.waits_on(at, each) {
      span.end - span.start == second[each].end - second[each].start
    }
  }

  decreases plan.ranks[at]
  claim first[at] == second[at]

  prove every awaited in plan.prerequisites[at] { first[awaited] == second[awaited] } by {
    only_the_past_matters(plan, first, second, awaited)
  }
}
