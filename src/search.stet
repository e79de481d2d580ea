// Searches for a timeline that misses all of some windows.
//
// Trying only the shortest and longest durations isn't enough, since a short drill may meet a short
// radio pass only if the drive before it takes a middling time. So the search starts from the
// earliest timeline, finds a reason why that isn't an example, and tries each way of removing that
// reason by making something later. It moves events by whole gaps, so the size of a range costs
// nothing.

import ./cases { Case }
import ./gaps { Envelope }
import ./plan { Plan }
import ./timeline { Span }
import ./windows { Limit, Window, is_plainly_in_any, misses_all }

pub type Outcome = found(List<Span>) | impossible | gave_up

spec fn is_example(plan: Plan, windows: [Window], spans: [Span]) -> Bool {
  plan.allows(spans) and misses_all(windows, spans)
}

// The number of cases can be exponential, so it gives up after looking at `max_cases` of them.
pub fn find_example(envelope: Envelope, windows: [Window], max_cases: Size) -> Outcome {
  claim if result is :found(spans) { envelope.plan.allows(spans) and misses_all(windows, spans) }
  claim if result is :impossible {
    every spans: List<Span> {
      not (envelope.plan.allows(spans) and misses_all(windows, spans))
    }
  }

  claim if is_plainly_in_any(windows, envelope.earliest, envelope.latest) { result is :impossible }
  claim if result is :gave_up { look_at.calls.size == max_cases }

  // Most pairs of commands are far apart, and this settles them without copying a timeline.
  for window in windows {
    if is_certain(envelope, window.opens) and is_certain(envelope, window.closes) {
      return :impossible
    }
  }

  var pending: List<Case> = [Case(envelope)], cases_left = max_cases
  loop {
    invariant look_at.calls.size + cases_left == max_cases
    invariant every spans: List<Span> {
      if is_example(envelope.plan, windows, spans) {
        any case in pending { case.covers(spans) }
      }
    }

    current = pending.pop() else return :impossible
    if cases_left == 0 { return :gave_up }
    cases_left -= 1

    children = look_at(current, envelope, windows) else return :found(current.times)
    pending.append(children)
  }
}

// Returns none if a case's times are an example, and otherwise the cases to try in its place.
fn look_at(current: Case, envelope: Envelope, windows: [Window]) -> List<Case>? {
  claim if result is none { is_example(envelope.plan, windows, current.times) }
  claim if result is some(children) {
    every spans: List<Span> {
      if is_example(envelope.plan, windows, spans) and current.covers(spans) {
        any case in children { case.covers(spans) }
      }
    }
  }

  if windows.first_where(window => window.is_met(current.times)) is some(window) {
    return leave(current, envelope, window)
  }

  idle = try last_idle_command(envelope.plan, current.times)
  split(current, envelope, reasons_to_wait(envelope.plan, idle))
}

// Whether a limit is met even with its earlier event at its latest, and its later one at its
// earliest.
fn is_certain(envelope: Envelope, limit: Limit) -> Bool {
  claim every spans: List<Span> {
    if result and envelope.plan.allows(spans) { limit.holds(spans) }
  }

  limit.later.time_in(envelope.earliest) - limit.earlier.time_in(envelope.latest) >= limit.gap
}

// Returns a case for being too early for the window and one for being too late, unless they lead to
// contradictions.
fn leave(parent: Case, envelope: Envelope, window: Window) -> List<Case> {
  claim every spans: List<Span> {
    if envelope.plan.allows(spans) and parent.covers(spans) and not window.holds(spans) {
      any case in result { case.covers(spans) }
    }
  }

  var children = List<Case>()
  if break_limit(parent, envelope, window.opens) is some(early) { children.push(early) }
  if break_limit(parent, envelope, window.closes) is some(late) { children.push(late) }
  children
}

fn break_limit(parent: Case, envelope: Envelope, limit: Limit) -> Case? {
  claim every spans: List<Span> {
    if envelope.plan.allows(spans) and parent.covers(spans) and not limit.holds(spans) {
      result is some(case) and case.covers(spans)
    }
  }

  assumption = limit.opposite()
  var next = parent
  if next.assume(envelope, assumption) and next.guide_from(envelope, assumption.earlier) {
    next
  } else {
    none
  }
}

// Returns the last command to start later than it has reason to, or none if `times` is a timeline.
// Taking the last one works back along all the tracks together, so a bad choice meets its
// contradiction before many unrelated choices are stacked on top of it.
fn last_idle_command(plan: Plan, times: [Span]) -> Size? {
  require times.size == plan.commands.size
  claim if result is none { plan.allows(times) }

  var last: Size? = none
  for at, span in times {
    command = plan.commands[at]
    ready = plan.ready_time(times, at)
    if span.start < ready or not command.shortest <= span.end - span.start <= command.longest {
      panic("`assume` keeps each command after its prerequisites and within its range")
    }

    is_last = not (last is some(other) and times[other].start >= span.start)
    if span.start > ready and is_last { last = at }
  }

  last
}

// A command never idles, so it starts no later than one of the things that it waits for.
fn reasons_to_wait(plan: Plan, at: Size) -> List<Limit> {
  claim every spans: List<Span> {
    if plan.allows(spans) {
      any limit in result { limit.holds(spans) }
    }
  }

  var reasons =
    plan.prerequisites[at].map(other => Limit { earlier: :start(at), later: :end(other) })
  reasons.push(Limit { earlier: :start(at), later: :day_start, gap: -plan.commands[at].not_before })
  reasons
}

// Returns a case for each of the options that doesn't lead to a contradiction.
fn split(parent: Case, envelope: Envelope, options: [Limit]) -> List<Case> {
  claim every spans: List<Span> {
    if envelope.plan.allows(spans)
        and parent.covers(spans)
        and (any limit in options { limit.holds(spans) }) {
      any case in result { case.covers(spans) }
    }
  }

  var children = List<Case>()
  for option in options {
    var next = parent
    if next.assume(envelope, option) { children.push(next) }
  }

  children
}
