// Lower bounds on the times in some runs, where lags are upper bounds.
//
// A search only lowers its lags, so once one is below its floor, none of those runs is left to
// find. Floors needn't be exact: one that's too low only leaves more to the search.

import ./envelope { Envelope }
import ./lags { Lags }
import ./plan { Plan }
import ./timeline { Event, Span, measured_from, time }

// For each event, a number of seconds by which it comes after the anchor, at least.
pub data Floors { anchor: Event, day_start: Int, spans: List<Span> }

pub spec fn Floors.hold_in(self, spans: [Span]) -> Bool {
  zero = time(spans, @anchor)
  spans.size == @spans.size and @day_start <= -zero and every at in 0..spans.size {
    @spans[at].start <= spans[at].start - zero and @spans[at].end <= spans[at].end - zero
  }
}

// Returns floors that hold in every run.
pub fn Floors.new(envelope: Envelope, anchor: Event) -> Floors {
  claim result.anchor == anchor and result.spans.size == envelope.plan.commands.size
  claim every spans: List<Span> {
    if envelope.plan.allows(spans) { result.hold_in(spans) }
  }

  last = anchor.time_in(envelope.latest)
  var floors = Floors { anchor, day_start: -last, spans: measured_from(envelope.earliest, last) }

  floors.raise(anchor, 0)
  floors
}

// Raises one event's floor, unless it's that high already.
pub fn Floors.raise(edit self, event: Event, least: Int) {
  match event {
    :day_start => @day_start = max(@day_start, least)
    :start(at) => @spans[at].start = max(@spans[at].start, least)
    :end(at) => @spans[at].end = max(@spans[at].end, least)
  }
}

// It's false only if no run lies between the floors and the lags.
pub fn Floors.are_under(self, lags: Lags) -> Bool {
  proved require @match_up(lags)
  claim every spans: List<Span> {
    if @hold_in(spans) and lags.hold_in(spans) { result }
  }

  @day_start <= lags.day_start and every at, floor in @spans {
    floor.start <= lags.spans[at].start and floor.end <= lags.spans[at].end
  }
}

// It's false only if no run between the floors and the lags gives the command this duration.
pub fn Floors.leave_room_for(self, lags: Lags, at: Size, duration: Int) -> Bool {
  @spans[at].end - lags.spans[at].start <= duration <= lags.spans[at].end - @spans[at].start
}

// Raises each floor as far as the others plainly force it up, in the runs that are within the lags.
pub fn Floors.spread(edit self, plan: Plan, lags: Lags) {
  proved require @match_up(lags)
  claim @follow_from(old self, plan, lags)

  for at in reverse plan.order { @spread_back(plan, lags, at) }
  for at in plan.order { @spread_forward(plan, lags, at) }
}

// A command starts within its longest time of its end. If just one thing that it waits for can hold
// it up that long, then that one does.
fn Floors.spread_back(edit self, plan: Plan, lags: Lags, at: Size) {
  proved require @match_up(lags)
  claim @follow_from(old self, plan, lags)

  command = plan.commands[at]
  start = max(@spans[at].start, @spans[at].end - (lags.pin(at) else command.longest))
  @spans[at].start = start

  may_be_held = lags.day_start + command.not_before >= start
  var last: Size? = none
  for count, other in plan.prerequisites[at] {
    invariant last is none or not may_be_held
    invariant every done in plan.prerequisites[at][..count] {
      lags.spans[done].end < start or last == done
    }

    if lags.spans[other].end < start { continue }
    if may_be_held or last is not none { return }
    last = other
  }

  if last is some(other) {
    @raise(:end(other), start)
  } else {
    @raise(:day_start, start - command.not_before)
  }
}

// A command starts after all that it waits for, and takes at least its shortest time.
fn Floors.spread_forward(edit self, plan: Plan, lags: Lags, at: Size) {
  proved require @match_up(lags)
  claim @follow_from(old self, plan, lags)

  @raise(:start(at), plan.ready_time(@spans, at, @day_start))
  @raise(:end(at), @spans[at].start + (lags.pin(at) else plan.commands[at].shortest))
}

pub spec fn Floors.match_up(self, lags: Lags) -> Bool {
  @anchor == lags.anchor and @spans.size == lags.spans.size
}

// Whether no floor has risen far enough to rule out a run that's within the lags.
pub spec fn Floors.follow_from(self, low: Floors, plan: Plan, lags: Lags) -> Bool {
  @match_up(lags) and every spans: List<Span> {
    if plan.allows(spans) and lags.hold_in(spans) and low.hold_in(spans) { @hold_in(spans) }
  }
}
