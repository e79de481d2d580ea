// A draft that makes sense, and the timelines in which it can run.

import graph { Graph }
import ./draft { Command, DraftError }
import ./timeline { Span, has_durations }

pub type Plan {
  pub readonly commands: List<Command>,
  // For each command, the commands whose ends it waits for.
  pub readonly prerequisites: List<List<Size>>,
  // All the commands, each after its prerequisites.
  pub readonly order: List<Size>,
  // For each command, its position in `order`.
  pub readonly ranks: List<Size>,
  // The commands that have a usual duration, from the narrowest range to the widest.
  pub readonly with_usual: List<Size>,
}
  where prerequisites.size == commands.size
      and order.size == commands.size
      and ranks.size == commands.size,
    every rank, at in order { at < commands.size and ranks[at] == rank },
    every at, rank in ranks { rank < commands.size and order[rank] == at },
    every at, awaited in prerequisites {
      every other in awaited { other < commands.size and ranks[other] < ranks[at] }
    }
  claim every command in @commands { command.is_in_range() }
  claim every at: Size {
    @with_usual.has(at) == (at < @commands.size and @commands[at].usual is not none)
  }

pub fn Plan.new(commands: [Command]) -> Plan fails DraftError {
  claim if draft.is_well_formed(commands) {
    succeeds or fails DraftError { mistake: :circular_wait, .. }
  } else {
    fails
  }

  claim if succeeds { result.commands == commands }
  claim if succeeds { draft.are_prerequisites(commands, result.prerequisites) }

  draft.check_ranges(commands)
  prerequisites = draft.find_prerequisites(commands)
  order = running_order(commands, prerequisites)
  var ranks = List.filled(order.size, Size(0))
  for rank, at in order { ranks[at] = rank }
  Plan { commands, prerequisites, order, ranks, with_usual: narrowest_with_usual(commands) }
}

fn narrowest_with_usual(commands: [Command]) -> List<Size> {
  claim every at: Size {
    result.has(at) == (at < commands.size and commands[at].usual is not none)
  }

  var found = List<Size>()
  for at, command in commands {
    if command.usual is not none { found.push(at) }
  }

  found.sorted_by(at => commands[at].longest - commands[at].shortest)
}

fn running_order(commands: [Command], prerequisites: [List<Size>]) -> List<Size> fails DraftError {
  waits = Graph.of(prerequisites, (edit edges, awaited) => {
    for other in awaited { edges.add(other) }
  })

  order = waits.reverse_toposort() catch cycle {
    circle = (cycle.nodes[1..] + [cycle.nodes[0]]).map(at => "waits for `{commands[at].name}`")
    fail draft.refusal(commands, cycle.nodes[0], :circular_wait, circle.join(", which "))
  }

  order.map(at => Size(at))
}

// Whether one command waits on another, directly or through any number of others.
pub spec fn Plan.waits_on(self, at: Int, other: Int) -> Bool {
  decreases @ranks.get(at) else 0
  claim if result {
    0 <= at < @commands.size and 0 <= other < @commands.size and @ranks[other] < @ranks[at]
  }

  0 <= at < @commands.size
    and any awaited in @prerequisites[at] { awaited == other or @waits_on(awaited, other) }
}

// Whether the plan can run this way, with durations that are within their ranges.
pub spec fn Plan.allows(self, spans: [Span]) -> Bool {
  spans.size == @commands.size and every at in 0..spans.size { @allows_span(spans, at) }
}

pub spec fn Plan.allows_span(self, spans: [Span], at: Int) -> Bool {
  0 <= at < spans.size
    and spans.size == @commands.size
    and @commands[at].shortest <= spans[at].end - spans[at].start <= @commands[at].longest
    // It waits for all that it has to,
    and spans[at].start >= @commands[at].not_before
    and (every other in @prerequisites[at] { spans[at].start >= spans[other].end })
    // and no longer.
    and (spans[at].start == @commands[at].not_before
      or any other in @prerequisites[at] { spans[at].start == spans[other].end })
}

// Whether every choice of durations that are within their ranges has a timeline.
pub spec fn Plan.always_runs(self) -> Bool {
  every durations: List<Int> {
    if @fits(durations) { @can_take(durations) }
  }
}

pub spec fn Plan.can_take(self, durations: [Int]) -> Bool {
  any spans: List<Span> { @allows(spans) and has_durations(spans, durations) }
}

// Whether there's a duration for each command, within its range.
pub fn Plan.fits(self, durations: [Int]) -> Bool {
  durations.size == @commands.size
    and every at, command in @commands { command.shortest <= durations[at] <= command.longest }
}

// Returns the timeline in which each command takes the given time.
pub fn Plan.run(self, durations: [Int]) -> List<Span> {
  require durations.size == @commands.size
  claim has_durations(result, durations)
  claim if @fits(durations) { @allows(result) }

  var spans = List.filled(durations.size, Span { start: 0, end: 0 })
  for rank, at in @order {
    invariant every done in 0..spans.size {
      if @ranks[done] < rank and @fits(durations) { @allows_span(spans, done) }
    }

    start = @ready_time(spans, at)
    spans[at] = Span { start, end: start + durations[at] }
  }

  spans
}

// Returns when a command has nothing left to wait for, on a clock that reads `day_start` as the day
// starts.
pub fn Plan.ready_time(self, spans: [Span], at: Size, day_start: Int = 0) -> Int {
  require spans.size == @commands.size, at < spans.size
  claim result >= day_start + @commands[at].not_before
  claim every other in @prerequisites[at] { result >= spans[other].end }
  claim result == day_start + @commands[at].not_before
    or any other in @prerequisites[at] { result == spans[other].end }

  var ready = day_start + @commands[at].not_before
  for other in @prerequisites[at] { ready = max(ready, spans[other].end) }
  ready
}

// Returns the durations in one of the plan's timelines, which no other timeline has.
pub fn Plan.durations_in(self, spans: List<Span>) -> List<Int> {
  proved require @allows(spans)
  claim @fits(result) and has_durations(spans, result)
  claim every rerun: List<Span> {
    if @allows(rerun) and has_durations(rerun, result) { rerun == spans }
  }

  durations = spans.map(span => span.end - span.start)
  prove every rerun: List<Span> {
    if @allows(rerun) and has_durations(rerun, durations) { rerun == spans }
  } by {
    shorter_is_no_later(self, rerun, spans, spans.size)
    shorter_is_no_later(self, spans, rerun, spans.size)
  }

  durations
}

// Shortening commands delays none of the first `count` in the plan's order.
pub proof fn shorter_is_no_later(plan: Plan, quick: [Span], slow: [Span], count: Int) {
  require plan.allows(quick), plan.allows(slow), 0 <= count <= quick.size
  require every at in 0..quick.size {
    quick[at].end - quick[at].start <= slow[at].end - slow[at].start
  }

  decreases count
  claim every at in 0..quick.size {
    if plan.ranks[at] < count {
      quick[at].start <= slow[at].start and quick[at].end <= slow[at].end
    }
  }

  if count > 0 { shorter_is_no_later(plan, quick, slow, count - 1) }
}

// The same timeline, except that one command takes its longest time.
pub spec fn Plan.lengthened(self, slowest: [Span], spans: [Span], at: Size) -> List<Span> {
  require @allows(slowest), @allows(spans), at < spans.size
  require every each, span in slowest { span.end - span.start == @commands[each].longest }
  claim @allows(result) and timeline.is_no_later(spans, result)
  claim result[at].start == spans[at].start
    and result[at].end == spans[at].start + @commands[at].longest
  claim every each, span in result {
    each == at or span.end - span.start == spans[each].end - spans[each].start
  }

  claim every each, span in result {
    span.start - spans[each].start <= result[at].end - spans[at].end
      and span.end - spans[each].end <= result[at].end - spans[at].end
  }

  durations = spans.map(span => span.end - span.start).with_item_at(at, @commands[at].longest)
  longer = @partial_run(slowest, durations, spans.size)
  proof shorter_is_no_later(self, spans, longer, spans.size)
  proof delay_never_grows(self, spans, longer, at, spans.size)
  longer
}

// Lengthening one command delays none of the first `count` by more than that, and no start before
// it.
proof fn delay_never_grows(plan: Plan, quick: [Span], slow: [Span], longer: Size, count: Int) {
  require plan.allows(quick), plan.allows(slow), longer < quick.size, 0 <= count <= quick.size
  require quick[longer].end - quick[longer].start <= slow[longer].end - slow[longer].start
  require every at in 0..quick.size {
    at == longer or quick[at].end - quick[at].start == slow[at].end - slow[at].start
  }

  decreases count

  spec extra = slow[longer].end - slow[longer].start - (quick[longer].end - quick[longer].start)
  claim every at in 0..quick.size {
    if plan.ranks[at] < count {
      slow[at].end <= quick[at].end + extra
        and slow[at].start
          <= quick[at].start + if plan.ranks[at] > plan.ranks[longer] { extra } else { 0 }
    }
  }

  if count > 0 { delay_never_grows(plan, quick, slow, longer, count - 1) }
}

// If a plan can run with its longest durations, it can run with any that fit.
pub proof fn runs_if_slowest_does(plan: Plan, slowest: [Span]) {
  require plan.allows(slowest)
  require every at, span in slowest { span.end - span.start == plan.commands[at].longest }
  claim plan.always_runs()

  prove every durations: List<Int> {
    if plan.fits(durations) { plan.can_take(durations) }
  } by {
    spans = plan.partial_run(slowest, durations, slowest.size)
    prove plan.allows(spans) and has_durations(spans, durations)
  }
}

// A timeline that has these durations, as far as the first `count` commands in the plan's order.
pub spec fn Plan.partial_run(self, slowest: [Span], durations: [Int], count: Int) -> List<Span> {
  require @allows(slowest), durations.size == slowest.size, 0 <= count <= slowest.size
  require every at, span in slowest {
    @commands[at].shortest <= durations[at] <= span.end - span.start
  }

  decreases count
  claim result.size == slowest.size and every at, span in result {
    if @ranks[at] < count {
      @allows_span(result, at)
        and span.end - span.start == durations[at]
        and span.end <= slowest[at].end
    }
  }

  if count == 0 { return slowest }
  spans = @partial_run(slowest, durations, count - 1)
  next = @order[count - 1]
  start = last_end(spans, @prerequisites[next], @commands[next].not_before)
  prove 0 <= start <= slowest[next].start
  spans.with_item_at(next, Span { start, end: start + durations[next] })
}

spec fn last_end(spans: [Span], positions: [Size], least: Int) -> Int {
  require every at in positions { at < spans.size }
  claim result >= least and every at in positions { result >= spans[at].end }
  claim result == least or any at in positions { result == spans[at].end }

  last = positions.last() else return least
  max(spans[last].end, last_end(spans, positions[..positions.size - 1], least))
}
