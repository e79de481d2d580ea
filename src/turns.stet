// The harm of a wrong state or a wrong order, told by running a day's starts and ends one at a
// time. These definitions avoid `breaks`, `comes_before` and `is_to_blame`, to show a slip in any
// of them.

import ./draft { Command }
import ./meaning { breaks, is_other, is_timely, loses_tie, relates }
import ./plan { Plan }
import ./rules { Condition, Relation, Rule }
import ./setup { Setup }
import ./state_meaning { can_end_with, comes_before, heeds, is_change, is_instant, is_unmet, sets }
import ./timeline { Event, Span, time }

// A timeline, and the turn that each start and end takes in it. The day's start has turn 0.
pub spec data Run { spans: List<Span>, turns: List<Span> }

// Whether the turns go by time, and start each command after all that it waits for.
pub spec fn Run.is_of(self, plan: Plan) -> Bool {
  plan.allows(@spans) and keep_waits(@turns, plan.commands) and every first: Event {
    every second: Event {
      if time(@spans, first) < time(@spans, second) { time(@turns, first) < time(@turns, second) }
    }
  }
}

spec fn keep_waits(turns: [Span], commands: [Command]) -> Bool {
  turns.size == commands.size and every at, turn in turns {
    0 < turn.start < turn.end and every other in 0..turns.size {
      if draft.waits_directly_on(commands, at, other) { turns[other].end < turn.start }
    }
  }
}

// Whether the last change to take its turn gives the state this value.
pub spec fn Run.ends_with(self, setup: Setup, plan: Plan, state: Str, value: Text) -> Bool {
  any last: Event {
    sets(setup, plan.commands, last, state, value) and every other: Event {
      if is_change(setup, plan.commands, other, state) { time(@turns, other) <= time(@turns, last) }
    }
  }
}

// The same, of the changes that one command heeds, up to and including a second.
spec fn Run.shows(
  self,
  setup: Setup,
  plan: Plan,
  at: Size,
  second: Int,
  state: Str,
  value: Text,
) -> Bool {
  any last: Event {
    sets(setup, plan.commands, last, state, value)
      and heeds(plan, at, last)
      and time(@spans, last) <= second
      and every other: Event {
        if is_change(setup, plan.commands, other, state)
            and heeds(plan, at, other)
            and time(@spans, other) <= second {
          time(@turns, other) <= time(@turns, last)
        }
      }
  }
}

// Whether no command that needs a state finds a wrong value, in any second in which it needs it.
pub spec fn Run.gives_what_is_needed(self, rule: Rule, setup: Setup, plan: Plan) -> Bool {
  every at, command in plan.commands {
    if rule.demand is :only_while(condition) and rule.subjects.has(command.kind) {
      @keeps(condition, setup, plan, at)
    }
  }
}

spec fn Run.keeps(self, condition: Condition, setup: Setup, plan: Plan, at: Size) -> Bool {
  start = time(@spans, :start(at))
  every second: Int {
    every value: Text {
      if (second == start or start - condition.lead <= second < time(@spans, :end(at)))
          and @shows(setup, plan, at, second, condition.state, value) {
        condition.allowed.has(value)
      }
    }
  }
}

// Whether each instant has what it needs when its turn comes. Only a command that can take time may
// serve one out of turn, and under `only while` only by ending.
pub spec fn Run.serves_instants_in_turn(self, rule: Rule, setup: Setup, plan: Plan) -> Bool {
  every at, command in plan.commands {
    if command.longest == 0 and rule.subjects.has(command.kind) {
      match rule.demand {
        :needs(kinds, relation) => any partner in 0..plan.commands.size {
          is_other(plan.commands, kinds, at, partner)
            and @serves_in_turn(plan, relation, at, partner)
        }
        :only_while(condition) => every value: Text {
          if @finds(setup, plan, at, condition.state, value) { condition.allowed.has(value) }
        }
        :avoids(_, _) | :between(_, _) => true
      }
    }
  }
}

spec fn Run.serves_in_turn(self, plan: Plan, relation: Relation, at: Size, partner: Size) -> Bool {
  at < @spans.size
    and partner < @spans.size
    and relates(relation, @spans[at], @spans[partner])
    and match relation {
      :after(_) => can_take_time(plan, partner) or @is_ahead(:end(partner), :start(at))
      :followed_by(_) => can_take_time(plan, partner) or @is_ahead(:end(at), :start(partner))
      :during => @is_ahead(:start(partner), :start(at)) and @is_ahead(:end(at), :end(partner))
    }
}

// Whether the state has this value when an instant's turn comes.
spec fn Run.finds(self, setup: Setup, plan: Plan, at: Size, state: Str, value: Text) -> Bool {
  any last: Event {
    sets(setup, plan.commands, last, state, value)
      and @counts_for(plan, at, last)
      and not @replaces(setup, plan, at, state, last)
  }
}

spec fn Run.replaces(self, setup: Setup, plan: Plan, at: Size, state: Str, event: Event) -> Bool {
  any other: Event {
    is_change(setup, plan.commands, other, state)
      and @counts_for(plan, at, other)
      and @is_ahead(event, other)
  }
}

spec fn Run.counts_for(self, plan: Plan, at: Size, event: Event) -> Bool {
  ends_as_it_starts = event is :end(setter)
    and can_take_time(plan, setter)
    and time(@spans, event) == time(@spans, :start(at))
  heeds(plan, at, event) and (@is_ahead(event, :start(at)) or ends_as_it_starts)
}

spec fn Run.is_ahead(self, first: Event, second: Event) -> Bool {
  time(@turns, first) < time(@turns, second)
}

spec fn can_take_time(plan: Plan, at: Size) -> Bool {
  at < plan.commands.size and plan.commands[at].longest > 0
}

// ## Why it never happens

pub proof fn no_ending_is_left_out(setup: Setup, plan: Plan) {
  require draft.are_prerequisites(plan.commands, plan.prerequisites)
  claim every run: Run {
    every state in setup.states {
      every value: Text {
        if run.is_of(plan) and run.ends_with(setup, plan, state.name, value) {
          can_end_with(setup, plan, state.name, value)
        }
      }
    }
  }

  turns_keep_order(plan)
}

pub proof fn keeping_a_rule_gives_what_is_needed(setup: Setup, plan: Plan) {
  require draft.are_prerequisites(plan.commands, plan.prerequisites)
  claim every rule: Rule {
    every run: Run {
      if run.is_of(plan)
          and (every at: Size { not breaks(rule, setup, plan, run.spans, at, none) }) {
        run.gives_what_is_needed(rule, setup, plan)
      }
    }
  }

  turns_keep_order(plan)
}

pub proof fn keeping_a_rule_serves_instants_in_turn(setup: Setup, plan: Plan) {
  require draft.are_prerequisites(plan.commands, plan.prerequisites)
  claim every rule: Rule {
    every run: Run {
      if run.is_of(plan)
          and (every at: Size { not breaks(rule, setup, plan, run.spans, at, none) }) {
        run.serves_instants_in_turn(rule, setup, plan)
      }
    }
  }

  prove every run: Run {
    every relation: Relation {
      every at in 0..plan.commands.size {
        every partner in 0..plan.commands.size {
          if run.is_of(plan)
              and is_instant(plan, at)
              and is_timely(
                relation,
                loses_tie(plan, relation, at, partner),
                run.spans[at],
                run.spans[partner],
              ) {
            run.serves_in_turn(plan, relation, at, partner)
          }
        }
      }
    }
  } by {
    turns_keep_order(plan)
  }

  prove every run: Run {
    every condition: Condition {
      every at: Size {
        every event: Event {
          every value: Text {
            if run.is_of(plan) and is_mended(condition, setup, plan, run.spans, at, event, value) {
              run.replaces(setup, plan, at, condition.state, event)
            }
          }
        }
      }
    }
  } by {
    is_mended_in_turn(condition, setup, plan, run, at, event, value)
  }
}

// Whether an instant keeps its condition, though this event sets a wrong value by its second.
spec fn is_mended(
  condition: Condition,
  setup: Setup,
  plan: Plan,
  spans: [Span],
  at: Size,
  event: Event,
  value: Text,
) -> Bool {
  is_instant(plan, at)
    and not is_unmet(condition, setup, plan, spans, at)
    and sets(setup, plan.commands, event, condition.state, value)
    and not condition.allowed.has(value)
    and heeds(plan, at, event)
    and time(spans, event) <= time(spans, :start(at))
}

// One wrong value may replace another, but such a chain ends in a change that the instant can count
// on.
proof fn is_mended_in_turn(
  condition: Condition,
  setup: Setup,
  plan: Plan,
  run: Run,
  at: Size,
  event: Event,
  value: Text,
) {
  require draft.are_prerequisites(plan.commands, plan.prerequisites), run.is_of(plan)
  require is_mended(condition, setup, plan, run.spans, at, event, value)
  decreases (run.turns.map(turn => turn.end).max() else 0) - time(run.turns, event)
  claim run.replaces(setup, plan, at, condition.state, event)

  turns_keep_order(plan)
  prove every other: Event {
    every next: Text {
      if is_mended(condition, setup, plan, run.spans, at, other, next)
          and run.is_ahead(event, other) {
        run.replaces(setup, plan, at, condition.state, event)
      }
    }
  } by {
    is_mended_in_turn(condition, setup, plan, run, at, other, next)
  }
}

proof fn turns_keep_order(plan: Plan) {
  require draft.are_prerequisites(plan.commands, plan.prerequisites)
  claim every run: Run {
    every first: Event {
      every second: Event {
        if run.is_of(plan)
            and second.is_among(plan.commands.size)
            and comes_before(plan, run.spans, first, second) {
          time(run.turns, first) < time(run.turns, second)
        }
      }
    }
  }

  prove every run: Run {
    every at in 0..plan.commands.size {
      if run.is_of(plan) { goes_after_all_awaited(plan, run.turns, at) }
    }
  } by {
    waiting_shows_in_turns(plan, run.turns, at)
  }
}

spec fn goes_after_all_awaited(plan: Plan, turns: [Span], at: Size) -> Bool {
  every other: Size {
    if plan.waits_on(at, other) { time(turns, :end(other)) < time(turns, :start(at)) }
  }
}

proof fn waiting_shows_in_turns(plan: Plan, turns: [Span], at: Size) {
  require draft.are_prerequisites(plan.commands, plan.prerequisites)
  require keep_waits(turns, plan.commands), at < turns.size
  decreases plan.ranks[at]
  claim goes_after_all_awaited(plan, turns, at)

  prove every awaited in plan.prerequisites[at] {
    goes_after_all_awaited(plan, turns, awaited)
  } by {
    waiting_shows_in_turns(plan, turns, awaited)
  }
}
