// A case of the search: some assumptions about a timeline, and the delays that follow from them.

import ./gaps { Envelope, Lags }
import ./plan { Plan }
import ./timeline { Event, Span, is_no_later, time }
import ./windows { Limit }

// Between calls, `times` meets every limit that `limits_from` gives. If it didn't, `settle` could
// go round a contradiction a second at a time. A method that returns false has shown that the case
// has no timelines, and the case is then of no further use.
pub type Case {
  // No event can be sooner than this. It's a timeline unless some command starts later than it has
  // reason to.
  pub readonly times: List<Span>,
  assumptions: List<Limit> = [],
  // The possible gaps from some of the events. Without them, it would take a case for each path
  // through the waits to learn that a gap can't be stretched any further.
  guides: List<Frozen<Lags>> = [],
}

pub spec fn Case.covers(self, spans: [Span]) -> Bool {
  is_no_later(@times, spans)
    and (every limit in @assumptions { limit.holds(spans) })
    and every lags in @guides { lags.hold_in(spans) }
}

pub fn Case.new(envelope: Envelope) -> Case { Case { times: envelope.earliest } }

// Adds an assumption, and delays each event by as little as that requires.
pub fn Case.assume(edit self, envelope: Envelope, assumption: Limit) -> Bool {
  claim every spans: List<Span> {
    if envelope.plan.allows(spans) and (old self).covers(spans) and assumption.holds(spans) {
      result and @covers(spans)
    }
  }

  @assumptions.push(assumption)
  @settle(envelope, assumption.earlier)
}

// From now on, keeps every event within its possible gap from the anchor.
pub fn Case.guide_from(edit self, envelope: Envelope, anchor: Event) -> Bool {
  claim every spans: List<Span> {
    if envelope.plan.allows(spans) and (old self).covers(spans) { result and @covers(spans) }
  }

  if @guides.any(guide => guide.anchor == anchor) { return true }

  lags = envelope.lags(anchor)
  soonest = lags.soonest_anchor(@times)
  @guides.push(Frozen.of(lags))
  if soonest <= anchor.time_in(@times) { return true }
  @postpone(envelope, anchor, soonest) and @settle(envelope, anchor)
}

// Delays whatever has to come after `cause`, and whatever has to come after that.
fn Case.settle(edit self, envelope: Envelope, cause: Event) -> Bool {
  claim every spans: List<Span> {
    if envelope.plan.allows(spans) and (old self).covers(spans) { result and @covers(spans) }
  }

  spec cause_time = time(@times, cause)

  var moves = Heap<Move>()
  push_all(edit moves, @moves_after(envelope, cause))
  while moves.pop(is_longer) is some(move) {
    // No event moves past its latest time, and a pass that moves nothing adds no moves.
    decreases (room_left(@times, envelope.latest), moves.size)

    // However much later a timeline has the cause, it has each moved event that much later too.
    invariant time(@times, cause) == cause_time
    invariant every spans: List<Span> {
      if envelope.plan.allows(spans) and (old self).covers(spans) {
        @covers(spans)
          and time(spans, cause) >= cause_time
          and every each in moves.items() { each.is_forced(spans, time(spans, cause) - cause_time) }
      }
    }

    if move.to <= move.event.time_in(@times) { continue }

    // Each move keeps an event some way after the cause, so moving that would start them all again.
    if move.event == cause { return false }
    if not @postpone(envelope, move.event, move.to) { return false }
    push_all(edit moves, @moves_after(envelope, move.event))
  }

  true
}

// The seconds by which all the events could still be delayed, in total.
spec fn room_left(times: [Span], latest: [Span]) -> Int {
  claim result >= 0

  range_list(0, times.size).sum(at => room_of(times, latest, at))
}

spec fn room_of(times: [Span], latest: [Span], at: Int) -> Int {
  now = times.get(at) else return 0
  last = latest.get(at) else return 0
  max(last.start - now.start, 0) + max(last.end - now.end, 0)
}

// An event has to be no sooner than `to`, which is `delay` seconds later than it was.
type Move { event: Event, to: Int, delay: Int }

// Making the longest moves first moves each event only once, as in Dijkstra's algorithm.
fn is_longer(a: Move, b: Move) -> Bool { a.delay > b.delay }

fn push_all(edit heap: Heap<Move>, moves: [Move]) {
  claim every move in heap.items() { (old heap).items().has(move) or moves.has(move) }

  for move in moves { heap.push(move, is_longer) }
}

// Whether a timeline has the event at least `slack` seconds later than the move puts it.
spec fn Move.is_forced(self, spans: [Span], slack: Int) -> Bool {
  time(spans, @event) >= @to + slack
}

// Returns the moves that it would take to meet the limits from an event.
fn Case.moves_after(self, envelope: Envelope, event: Event) -> List<Move> {
  claim every spans: List<Span> {
    if envelope.plan.allows(spans) and @covers(spans) {
      every move in result {
        move.is_forced(spans, time(spans, event) - time(@times, event))
      }
    }
  }

  @limits_from(envelope, event).filter_map(limit => @move_to_meet(limit))
}

fn Case.move_to_meet(self, limit: Limit) -> Move? {
  to = limit.earlier.time_in(@times) + limit.gap
  delay = to - limit.later.time_in(@times)
  if delay > 0 { Move { event: limit.later, to, delay } } else { none }
}

// Returns false if the event can't be that late.
fn Case.postpone(edit self, envelope: Envelope, event: Event, to: Int) -> Bool {
  require to > event.time_in(@times)
  claim if result {
    room_left(@times, envelope.latest) < room_left(old @times, envelope.latest)
  }

  claim if result {
    every each: Event {
      time(@times, each) == if each == event { to } else { time(old @times, each) }
    }
  }

  claim every spans: List<Span> {
    if envelope.plan.allows(spans) and (old self).covers(spans) and time(spans, event) >= to {
      result and @covers(spans)
    }
  }

  if to > event.time_in(envelope.latest) { return false }
  match event {
    :day_start => panic("the day's start is already at its latest")
    :start(at) => @times[at].start = to
    :end(at) => @times[at].end = to
  }

  true
}

// Returns the limits that delaying an event might break.
fn Case.limits_from(self, envelope: Envelope, event: Event) -> List<Limit> {
  claim every limit in result { limit.earlier == event }
  claim every spans: List<Span> {
    if envelope.plan.allows(spans) and @covers(spans) {
      every limit in result { limit.holds(spans) }
    }
  }

  planned: List<Limit> = match event {
    :day_start => []
    :start(at) => limits_from_start(envelope, at)
    :end(at) => limits_from_end(envelope.plan, at)
  }

  guided = @guides.map(lags => Limit { earlier: event, later: lags.anchor, gap: -lags.of(event) })
  planned + guided + @assumptions.filter(limit => limit.earlier == event)
}

fn limits_from_start(envelope: Envelope, at: Size) -> List<Limit> {
  claim every limit in result { limit.earlier == :start(at) }
  claim every spans: List<Span> {
    if envelope.plan.allows(spans) {
      every limit in result { limit.holds(spans) }
    }
  }

  command = envelope.plan.commands[at]
  var limits: List<Limit> = [Limit { earlier: :start(at), later: :end(at), gap: command.shortest }]

  // Most commands have only one reason to wait, which needs no case of its own.
  if envelope.plan.prerequisites[at] is [only]
      and command.not_before <= envelope.earliest[only].end {
    limits.push(Limit { earlier: :start(at), later: :end(only) })
  }

  limits
}

fn limits_from_end(plan: Plan, at: Size) -> List<Limit> {
  claim every limit in result { limit.earlier == :end(at) }
  claim every spans: List<Span> {
    if plan.allows(spans) {
      every limit in result { limit.holds(spans) }
    }
  }

  var limits = plan.dependents[at].map(next => Limit { earlier: :end(at), later: :start(next) })
  limits.push(Limit { earlier: :end(at), later: :start(at), gap: -plan.commands[at].longest })
  limits
}
