// Searches for a timeline that misses all of some windows.
//
// Trying only the shortest and longest durations isn't enough, since a short drill may meet a short
// radio pass only if the drive before it takes a middling time. So the search starts from the
// earliest timeline, finds a reason why that isn't an example, and tries each way of removing that
// reason by making something later. It moves events by whole gaps, so the size of a range costs
// nothing.

import ./gaps { Envelope }
import ./plan { Plan }
import ./timeline { Event, Span, is_no_later, time }
import ./windows { Limit, Window, misses_all }

pub type Outcome = found(List<Span>) | impossible | gave_up

// The timelines that meet some assumptions. No event in them is sooner than it is in `times`, which
// needn't be a timeline itself.
type Case { times: List<Span>, assumptions: List<Limit> = [] }

spec fn Case.covers(self, spans: [Span]) -> Bool {
  is_no_later(@times, spans) and every limit in @assumptions { limit.holds(spans) }
}

spec fn is_example(plan: Plan, windows: [Window], spans: [Span]) -> Bool {
  plan.allows(spans) and misses_all(windows, spans)
}

// The number of cases can be exponential, so it gives up after looking at `max_cases` of them.
pub fn find_example(envelope: Envelope, windows: [Window], max_cases: Size) -> Outcome {
  claim if result is :found(spans) { envelope.plan.allows(spans) and misses_all(windows, spans) }
  claim if result is :impossible {
    every spans: List<Span> {
      not (envelope.plan.allows(spans) and misses_all(windows, spans))
    }
  }

  var pending: List<Case> = [Case { times: envelope.earliest }], cases_left = max_cases
  loop {
    invariant every spans: List<Span> {
      if is_example(envelope.plan, windows, spans) {
        any case in pending { case.covers(spans) }
      }
    }

    current = pending.pop() else return :impossible
    if cases_left == 0 { return :gave_up }
    cases_left -= 1

    options = ways_forward(envelope.plan, windows, current.times) else return :found(current.times)
    pending.append(current.split(envelope, options))
  }
}

// Returns none if `times` is an example. Otherwise returns some limits that it doesn't meet, such
// that every example meets at least one.
fn ways_forward(plan: Plan, windows: [Window], times: [Span]) -> List<Limit>? {
  require times.size == plan.commands.size
  claim if result is none { is_example(plan, windows, times) }
  claim if result is some(options) {
    every spans: List<Span> {
      if is_example(plan, windows, spans) {
        any limit in options { limit.holds(spans) }
      }
    }
  }

  for window in windows {
    if window.opens.is_met(times) and window.closes.is_met(times) {
      return [window.opens.opposite(), window.closes.opposite()]
    }
  }

  for at, span in times {
    invariant every done in 0..at { plan.allows_span(times, done) }

    ready = plan.ready_time(times, at)
    if span.start > ready { return reasons_to_wait(plan, at) }

    command = plan.commands[at]
    if span.start < ready or not command.shortest <= span.end - span.start <= command.longest {
      panic("`assume` keeps each command after its prerequisites and within its range")
    }
  }

  none
}

// A command never idles, so it starts no later than one of the things that it waits for.
fn reasons_to_wait(plan: Plan, at: Size) -> List<Limit> {
  claim every spans: List<Span> {
    if plan.allows(spans) {
      any limit in result { limit.holds(spans) }
    }
  }

  var reasons =
    plan.prerequisites[at].map(other => Limit { earlier: :start(at), later: :end(other) })
  reasons.push(Limit { earlier: :start(at), later: :day_start, gap: -plan.commands[at].not_before })
  reasons
}

// Returns a case for each of the options that doesn't lead to a contradiction.
fn Case.split(self, envelope: Envelope, options: [Limit]) -> List<Case> {
  claim every spans: List<Span> {
    if envelope.plan.allows(spans)
        and @covers(spans)
        and (any limit in options { limit.holds(spans) }) {
      any case in result { case.covers(spans) }
    }
  }

  var cases = List<Case>()
  for at, option in options {
    invariant every spans: List<Span> {
      if envelope.plan.allows(spans)
          and @covers(spans)
          and (any done in 0..at { options[done].holds(spans) }) {
        any case in cases { case.covers(spans) }
      }
    }

    var next = self
    if next.assume(envelope, option) { cases.push(next) }
  }

  cases
}

// Adds an assumption, and delays each event by as little as that requires. Returns false if no
// timeline in the case meets it.
fn Case.assume(edit self, envelope: Envelope, assumption: Limit) -> Bool {
  claim every spans: List<Span> {
    if envelope.plan.allows(spans) and (old self).covers(spans) and assumption.holds(spans) {
      result and @covers(spans)
    }
  }

  cause = assumption.earlier
  spec cause_time = time(@times, cause)

  @assumptions.push(assumption)
  var moves = Heap<Move>()
  moves.push(@move_to_meet(assumption), is_longer)
  while moves.pop(is_longer) is some(move) {
    invariant time(@times, cause) == cause_time
    invariant every spans: List<Span> {
      if envelope.plan.allows(spans) and (old self).covers(spans) and assumption.holds(spans) {
        @covers(spans)
          and time(spans, cause) >= cause_time
          and every each in moves.items() { each.is_forced(spans, time(spans, cause) - cause_time) }
      }
    }

    if move.to <= move.event.time_in(@times) { continue }

    prove every spans: List<Span> {
      if envelope.plan.allows(spans) {
        time(spans, move.event) <= time(envelope.latest, move.event)
      }
    }

    prove every spans: List<Span> {
      if move.event == cause { time(spans, move.event) == time(spans, cause) }
    }

    prove if move.event == cause { move.to > cause_time }

    // Each move keeps an event some way after the cause, so moving that would start them all again.
    if move.event == cause or move.to > move.event.time_in(envelope.latest) { return false }

    @apply(move)
    for limit in @limits_from(envelope, move.event) {
      invariant every spans: List<Span> {
        if envelope.plan.allows(spans) and (old self).covers(spans) and assumption.holds(spans) {
          every each in moves.items() { each.is_forced(spans, time(spans, cause) - cause_time) }
        }
      }

      moves.push(@move_to_meet(limit), is_longer)
    }
  }

  true
}

// An event has to be no sooner than `to`, which is `delay` seconds later than it was.
type Move { event: Event, to: Int, delay: Int }

// Making the longest moves first moves each event only once, as in Dijkstra's algorithm.
fn is_longer(a: Move, b: Move) -> Bool { a.delay > b.delay }

spec fn Move.is_forced(self, spans: [Span], slack: Int) -> Bool {
  time(spans, @event) >= @to + slack
}

fn Case.move_to_meet(self, limit: Limit) -> Move {
  to = limit.earlier.time_in(@times) + limit.gap
  Move { event: limit.later, to, delay: to - limit.later.time_in(@times) }
}

fn Case.apply(edit self, move: Move) {
  claim every event: Event {
    time(@times, event) == if event == move.event { move.to } else { time(old @times, event) }
  }

  claim every spans: List<Span> {
    if (old self).covers(spans) and time(spans, move.event) >= move.to { @covers(spans) }
  }

  match move.event {
    :day_start => panic("the day's start is already at its latest")
    :start(at) => @times[at].start = move.to
    :end(at) => @times[at].end = move.to
  }
}

// Returns the limits that delaying an event might break.
fn Case.limits_from(self, envelope: Envelope, event: Event) -> List<Limit> {
  claim every limit in result { limit.earlier == event }
  claim every spans: List<Span> {
    if envelope.plan.allows(spans) and @covers(spans) {
      every limit in result { limit.holds(spans) }
    }
  }

  planned: List<Limit> = match event {
    :day_start => []
    :start(at) => limits_from_start(envelope, at)
    :end(at) => limits_from_end(envelope.plan, at)
  }

  planned + @assumptions.filter(limit => limit.earlier == event)
}

fn limits_from_start(envelope: Envelope, at: Size) -> List<Limit> {
  claim every limit in result { limit.earlier == :start(at) }
  claim every spans: List<Span> {
    if envelope.plan.allows(spans) {
      every limit in result { limit.holds(spans) }
    }
  }

  command = envelope.plan.commands[at]
  var limits: List<Limit> = [Limit { earlier: :start(at), later: :end(at), gap: command.shortest }]

  // Most commands have only one reason to wait, which needs no case of its own.
  if envelope.plan.prerequisites[at] is [only]
      and command.not_before <= envelope.earliest[only].end {
    limits.push(Limit { earlier: :start(at), later: :end(only) })
  }

  limits
}

fn limits_from_end(plan: Plan, at: Size) -> List<Limit> {
  claim every limit in result { limit.earlier == :end(at) }
  claim every spans: List<Span> {
    if plan.allows(spans) {
      every limit in result { limit.holds(spans) }
    }
  }

  var limits = plan.dependents[at].map(next => Limit { earlier: :end(at), later: :start(next) })
  limits.push(Limit { earlier: :end(at), later: :start(at), gap: -plan.commands[at].longest })
  limits
}
