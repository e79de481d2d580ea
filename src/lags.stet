// How late each of a plan's events can come after another. Gaps and both searches rest on this.
//
// Subtracting one event's earliest time from another's latest gives too wide a gap, since whatever
// delays the one may delay the other too. So each bound is measured from one event, the anchor.

import ./envelope { Envelope }
import ./pins { Pins, are_in_range, keeps_pins, pin_of }
import ./plan { Plan }
import ./timeline { Event, Span, is_no_later, is_no_later_from, measured_from, time }

// For each event, the most seconds by which it can come after the anchor, in the runs that keep the
// pins.
pub data Lags { anchor: Event, day_start: Int, spans: List<Span>, pins: Pins = [] }

// Returns the lags over all runs. Takes linear time.
pub fn Lags.new(envelope: Envelope, anchor: Event) -> Lags {
  claim result.anchor == anchor
    and result.are_sound(envelope.plan)
    and result.are_tight(envelope.plan)
  claim result.pins.is_empty()
  claim any spans: List<Span> { envelope.plan.allows(spans) and result.are_reached_in(spans) }

  soonest = anchor.time_in(envelope.earliest)
  var lags = Lags { anchor, day_start: -soonest, spans: measured_from(envelope.latest, soonest) }

  lags.cap(anchor, 0)
  lags.tighten(envelope.plan)
  proof tight_lags_are_reached(envelope, lags)
  lags
}

// Returns the lags that one timeline has.
pub fn Lags.in_run(spans: [Span], anchor: Event, take pins: Pins) -> Lags {
  claim result.anchor == anchor and result.pins == pins and result.lag(anchor) == 0
  claim result.spans.size == spans.size
  claim every run: List<Span> {
    if keeps_pins(run, pins) and is_no_later_from(anchor, run, spans) { result.hold_in(run) }
  }

  zero = anchor.time_in(spans)
  Lags { anchor, day_start: -zero, spans: measured_from(spans, zero), pins }
}

pub spec fn Lags.lag(self, event: Event) -> Int {
  if event is :day_start { @day_start } else { time(@spans, event) }
}

pub fn Lags.of(self, event: Event) -> Int {
  claim result == @lag(event) and event.is_among(@spans.size)

  if event is :day_start { @day_start } else { event.time_in(@spans) }
}

pub fn Lags.pin(self, at: Size) -> Int? { @pins.get(at) else none }

pub spec fn Lags.hold_in(self, spans: [Span]) -> Bool {
  zero = time(spans, @anchor)
  spans.size == @spans.size
    and keeps_pins(spans, @pins)
    and -zero <= @day_start
    and every at in 0..spans.size {
      spans[at].start - zero <= @spans[at].start and spans[at].end - zero <= @spans[at].end
    }
}

pub spec fn Lags.are_sound(self, plan: Plan) -> Bool {
  every spans: List<Span> {
    if plan.allows(spans) { @hold_in(spans) }
  }
}

// Whether a timeline has every event at its full lag.
pub spec fn Lags.are_reached_in(self, spans: [Span]) -> Bool {
  zero = time(spans, @anchor)
  spans.size == @spans.size and -zero == @day_start and every at in 0..spans.size {
    spans[at].start - zero == @spans[at].start and spans[at].end - zero == @spans[at].end
  }
}

// Returns the timeline in which each event is at its full lag.
pub fn Lags.timeline(self) -> List<Span> { measured_from(@spans, @day_start) }

// Lowers one event's lag, unless it's that low already.
pub fn Lags.cap(edit self, event: Event, most: Int) {
  match event {
    :day_start => @day_start = min(@day_start, most)
    :start(at) => @spans[at].start = min(@spans[at].start, most)
    :end(at) => @spans[at].end = min(@spans[at].end, most)
  }
}

pub fn Lags.cap_all(edit self, events: [Event], most: Int) {
  claim @are_within(old self) and every event in events { @lag(event) <= most }
  claim every spans: List<Span> {
    if (old self).hold_in(spans)
        and timeline.are_over_by(spans, events, time(spans, @anchor) + most) {
      @hold_in(spans)
    }
  }

  for event in events { @cap(event, most) }
}

// Returns lags from another event, for the runs in which it's at least `lag` after the anchor.
pub fn Lags.seen_from(self, anchor: Event, lag: Int) -> Lags {
  claim result.anchor == anchor and result.spans.size == @spans.size
  claim every spans: List<Span> {
    if @hold_in(spans) and time(spans, anchor) - time(spans, @anchor) >= lag {
      result.hold_in(spans)
    }
  }

  var lags = Lags {
    anchor,
    day_start: @day_start - lag,
    spans: measured_from(@spans, lag),
    pins: @pins,
  }

  lags.cap(anchor, 0)
  lags
}

// Lowers each lag as far as the others force it down. It works back through all that each command
// waits for, and then works forward. Since a start is just the maximum of what it waits for, those
// two passes make each bound exact (McMillan and Dill, 1992).
pub fn Lags.tighten(edit self, plan: Plan) {
  proved require @spans.size == plan.commands.size
  claim @follow_from(old self, plan) and if are_in_range(@pins, plan) { @are_tight(plan) }

  // Each branch is compiled by itself, so lags that have no pins don't pay for looking them up.
  if @pins.is_empty() {
    @tighten_back_and_forward(plan, has_pins: false)
  } else {
    @tighten_back_and_forward(plan, has_pins: true)
  }
}

inline fn Lags.tighten_back_and_forward(edit self, plan: Plan, has_pins: Bool) {
  proved require @spans.size == plan.commands.size and has_pins == not @pins.is_empty()
  claim @follow_from(old self, plan) and if are_in_range(@pins, plan) { @are_tight(plan) }

  for rank, at in reverse plan.order {
    invariant every each in 0..@spans.size {
      if plan.ranks[each] >= rank { @leave_room(plan, each) }
    }

    @tighten_back(plan, at, if has_pins { @pin(at) } else { none })
  }

  for rank, at in plan.order {
    invariant every each in 0..@spans.size { @leave_room(plan, each) }
    invariant every each in 0..@spans.size {
      if plan.ranks[each] < rank { @leave_no_slack(plan, each) }
    }

    @tighten_forward(plan, at, if has_pins { @pin(at) } else { none })
  }
}

// Whether no lag has risen, and none has fallen far enough to rule out a timeline.
pub spec fn Lags.follow_from(self, loose: Lags, plan: Plan) -> Bool {
  @are_within(loose) and every spans: List<Span> {
    if plan.allows(spans) and loose.hold_in(spans) { @hold_in(spans) }
  }
}

pub spec fn Lags.are_within(self, loose: Lags) -> Bool {
  @anchor == loose.anchor
    and @pins == loose.pins
    and @day_start <= loose.day_start
    and is_no_later(@spans, loose.spans)
}

// Whether the lags are themselves a timeline, on a clock that reads `day_start` as the day starts.
pub spec fn Lags.are_tight(self, plan: Plan) -> Bool {
  @spans.size == plan.commands.size
    and are_in_range(@pins, plan)
    and every at in 0..@spans.size { @leave_room(plan, at) and @leave_no_slack(plan, at) }
}

// Taken as times, the lags put a command after all that it waits for, and give it its shortest
// time.
spec fn Lags.leave_room(self, plan: Plan, at: Int) -> Bool {
  0 <= at < @spans.size
    and @spans.size == plan.commands.size
    and @spans[at].end - @spans[at].start >= (pin_of(@pins, at) else plan.commands[at].shortest)
    and @spans[at].start >= @day_start + plan.commands[at].not_before
    and every other in plan.prerequisites[at] { @spans[at].start >= @spans[other].end }
}

// Taken as times, the lags don't let a command idle, or run past its longest time.
spec fn Lags.leave_no_slack(self, plan: Plan, at: Int) -> Bool {
  0 <= at < @spans.size
    and @spans.size == plan.commands.size
    and @spans[at].end - @spans[at].start <= (pin_of(@pins, at) else plan.commands[at].longest)
    and (@spans[at].start <= @day_start + plan.commands[at].not_before
      or any other in plan.prerequisites[at] { @spans[at].start <= @spans[other].end })
}

// After both passes, the lags are themselves a timeline.
pub proof fn tight_lags_are_reached(envelope: Envelope, lags: Lags) {
  require lags.are_tight(envelope.plan)
  require lags.anchor.is_among(lags.spans.size), lags.lag(lags.anchor) == 0

  claim any spans: List<Span> { envelope.plan.allows(spans) and lags.are_reached_in(spans) }

  tight_lags_end_in_time(envelope, lags, lags.spans.size)

  run = lags.spans.map(span => Span {
    start: span.start - lags.day_start,
    end: span.end - lags.day_start,
  })

  prove every at in 0..run.size { envelope.plan.allows_span(run, at) }
}

// Tight lags are one of the plan's timelines, so none of the first `count` ends past its latest
// time.
proof fn tight_lags_end_in_time(envelope: Envelope, lags: Lags, count: Int) {
  require lags.are_tight(envelope.plan), 0 <= count <= lags.spans.size
  decreases count
  claim every at in 0..lags.spans.size {
    if envelope.plan.ranks[at] < count {
      lags.spans[at].end - lags.day_start <= envelope.latest[at].end
    }
  }

  if count > 0 { tight_lags_end_in_time(envelope, lags, count - 1) }
}

// A command starts at least its shortest time before its end, and all that it waits for is over by
// then.
fn Lags.tighten_back(edit self, plan: Plan, at: Size, pin: Int?) {
  proved require @spans.size == plan.commands.size and pin == pin_of(@pins, at)
  claim @follow_from(old self, plan)
  claim every each in 0..@spans.size {
    if each == at or (plan.ranks[each] > plan.ranks[at] and (old self).leave_room(plan, each)) {
      @leave_room(plan, each)
    }
  }

  shortest = pin else plan.commands[at].shortest
  start = min(@spans[at].start, @spans[at].end - shortest)
  @spans[at].start = start
  @day_start = min(@day_start, start - plan.commands[at].not_before)
  for other in plan.prerequisites[at] {
    if @spans[other].end > start { @spans[other].end = start }
  }
}

// A command starts with the last thing that it waits for, and ends within its longest time.
fn Lags.tighten_forward(edit self, plan: Plan, at: Size, pin: Int?) {
  proved require @spans.size == plan.commands.size and pin == pin_of(@pins, at)
  claim @follow_from(old self, plan)
  claim every each in 0..@spans.size {
    if (old self).leave_room(plan, each) { @leave_room(plan, each) }
  }

  claim every each in 0..@spans.size {
    if each == at or (plan.ranks[each] < plan.ranks[at] and (old self).leave_no_slack(plan, each)) {
      @leave_no_slack(plan, each)
    }
  }

  ready = plan.ready_time(@spans, at, @day_start)
  start = min(@spans[at].start, ready)
  longest = pin else plan.commands[at].longest
  @spans[at] = Span { start, end: min(@spans[at].end, start + longest) }
}
