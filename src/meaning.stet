// What it means to break a rule. The claims about findings are stated in these terms, and the
// checker shares none of this code.

import ./draft { Command }
import ./plan { Plan }
import ./rules { Delay, Kinds, Relation, Rule }
import ./setup { Setup }
import ./state_meaning { is_instant }
import ./timeline { Span, time }

// Whether the command at `at` breaks the rule in this timeline. `other` is the command that it
// fails to avoid, and is none for the other forms of rule.
pub spec fn breaks(
  rule: Rule,
  setup: Setup,
  plan: Plan,
  spans: [Span],
  at: Size,
  other: Size?,
) -> Bool {
  :only_while(condition) = rule.demand else return breaks_timing(rule, plan, spans, at, other)
  concerns(rule, plan.commands, at, other)
    and state_meaning.is_unmet(condition, setup, plan, spans, at)
}

// The same, for the forms of rule that aren't about a state.
pub spec fn breaks_timing(rule: Rule, plan: Plan, spans: [Span], at: Size, other: Size?) -> Bool {
  commands = plan.commands
  at < commands.size
    and spans.size == commands.size
    and rule.subjects.has(commands[at].kind)
    and match rule.demand {
      :avoids(kinds, margin) => other is some(met)
        and is_other(commands, kinds, at, met)
        and spans[at].start < spans[met].end + margin
        and spans[met].start < spans[at].end + margin
      :needs(kinds, relation) => other is none and every partner in 0..commands.size {
        not (is_other(commands, kinds, at, partner)
          and not is_on_wrong_side(plan, relation, at, partner)
          and is_timely(
            relation,
            loses_tie(plan, relation, at, partner),
            spans[at],
            spans[partner],
          ))
      }
      :between(opens, closes) =>
        other is none and (spans[at].start < opens or spans[at].end > closes)
      :only_while(_) => false
    }
}

// Whether the rule has anything to say about this command, or for a `never` rule, this pair.
pub spec fn concerns(rule: Rule, commands: [Command], at: Size, other: Size?) -> Bool {
  at < commands.size and rule.subjects.has(commands[at].kind) and match rule.demand {
    :avoids(kinds, _) => other is some(met) and is_other(commands, kinds, at, met)
    else => other is none
  }
}

// Whether a command keeps the rule wherever it falls between its earliest and latest times, and
// wherever the other command does, even if the two had nothing to do with each other.
pub spec fn plainly_keeps(
  rule: Rule,
  plan: Plan,
  earliest: [Span],
  latest: [Span],
  at: Size,
  other: Size?,
) -> Bool {
  commands = plan.commands
  at < commands.size
    and earliest.size == commands.size
    and latest.size == commands.size
    and match rule.demand {
      :avoids(_, margin) => other is some(met)
        and met < commands.size
        and (latest[at].end + margin <= earliest[met].start
          or latest[met].end + margin <= earliest[at].start)
      :needs(kinds, relation) => any partner in 0..commands.size {
        loses = loses_tie(plan, relation, at, partner)
        is_other(commands, kinds, at, partner)
          and not is_on_wrong_side(plan, relation, at, partner)
          and is_timely(relation, loses, earliest[at], latest[partner])
          and is_timely(relation, loses, latest[at], earliest[partner])
      }
      :between(opens, closes) => opens <= earliest[at].start and latest[at].end <= closes
      :only_while(_) => false
    }
}

// Whether a pair keeps a `never` rule because the same one of them comes first in every run.
pub spec fn keeps_by_order(rule: Rule, plan: Plan, at: Size, other: Size?) -> Bool {
  rule.demand is :avoids(_, margin)
    and other is some(met)
    and (always_precedes(plan, at, met, margin) or always_precedes(plan, met, at, margin))
}

pub spec fn always_precedes(plan: Plan, first: Size, second: Size, margin: Int) -> Bool {
  every spans: List<Span> {
    if plan.allows(spans) {
      time(spans, :end(first)) + margin <= time(spans, :start(second))
    }
  }
}

// A command never clashes with itself, and never meets its own need.
pub spec fn is_other(commands: [Command], kinds: Kinds, at: Int, other: Int) -> Bool {
  0 <= other < commands.size and other != at and kinds.has(commands[other].kind)
}

// Whether the draft's own order keeps a partner from serving a command, whatever the seconds are.
pub spec fn is_on_wrong_side(plan: Plan, relation: Relation, at: Int, partner: Int) -> Bool {
  match relation {
    :after(_) => plan.waits_on(partner, at)
    :followed_by(_) => plan.waits_on(at, partner)
    :during => plan.waits_on(partner, at) or plan.waits_on(at, partner)
  }
}

// Whether the command is an instant that this partner can't serve by meeting it in the same second.
pub spec fn loses_tie(plan: Plan, relation: Relation, at: Int, partner: Int) -> Bool {
  is_instant(plan, at) and match relation {
    :after(_) => is_instant(plan, partner) and not plan.waits_on(at, partner)
    :followed_by(_) => is_instant(plan, partner) and not plan.waits_on(partner, at)
    :during => true
  }
}

// Whether a partner's times fit. If it loses a tie, it isn't enough for the two to touch.
pub spec fn is_timely(relation: Relation, loses_tie: Bool, subject: Span, partner: Span) -> Bool {
  relates(relation, subject, partner)
    and if loses_tie {
      match relation {
        :after(_) => partner.end < subject.start
        :followed_by(_) => subject.end < partner.start
        :during => partner.start < subject.start and subject.end < partner.end
      }
    }
}

pub spec fn relates(relation: Relation, subject: Span, partner: Span) -> Bool {
  match relation {
    :after(delay) => accepts(delay, subject.start - partner.end)
    :followed_by(delay) => accepts(delay, partner.start - subject.end)
    :during => partner.start <= subject.start and subject.end <= partner.end
  }
}

spec fn accepts(delay: Delay, seconds: Int) -> Bool {
  seconds >= delay.wait and if delay.within is some(most) { seconds <= most }
}

// ## Staying close to usual
// `at` and `other` are the commands that a finding names. `other` may be a setter.

pub spec fn is_involved(plan: Plan, at: Size, other: Size?, each: Int) -> Bool {
  each == at
    or plan.waits_on(at, each)
    or other is some(named) and (each == named or plan.waits_on(named, each))
}

// Whether a command isn't involved, and has a usual duration, and takes some other time.
pub spec fn departs(plan: Plan, at: Size, other: Size?, spans: [Span], each: Int) -> Bool {
  0 <= each < spans.size
    and spans.size == plan.commands.size
    and not is_involved(plan, at, other, each)
    and plan.commands[each].usual is some(usual)
    and spans[each].end - spans[each].start != usual
}

pub spec fn has_no_departures(plan: Plan, at: Size, other: Size?, spans: [Span]) -> Bool {
  every each in 0..plan.commands.size { not departs(plan, at, other, spans, each) }
}

// Whether a run does without some of an example's departures, and adds none.
pub spec fn is_closer(plan: Plan, at: Size, other: Size?, run: [Span], example: [Span]) -> Bool {
  (every each in 0..plan.commands.size {
    if departs(plan, at, other, run, each) { departs(plan, at, other, example, each) }
  })
    and any each in 0..plan.commands.size {
      departs(plan, at, other, example, each) and not departs(plan, at, other, run, each)
    }
}

// Whether each command takes its usual duration in this run, or else the only one that it can.
pub spec fn is_usual_day(plan: Plan, spans: [Span]) -> Bool {
  plan.allows(spans) and every at, command in plan.commands {
    command.shortest == command.longest
      or command.usual is some(usual) and spans[at].end - spans[at].start == usual
  }
}

// ## The harm of a wrong order
// These two definitions avoid `Plan.waits_on` and `is_on_wrong_side`, to show a slip in either.

// Whether each command that needs a partner has one whose times fit, and that the draft lets come
// on the side where it's needed.
pub spec fn is_served_in_order(rule: Rule, commands: [Command], spans: [Span]) -> Bool {
  spans.size == commands.size and every at, command in commands {
    if rule.demand is :needs(kinds, relation) and rule.subjects.has(command.kind) {
      any partner in 0..commands.size {
        is_other(commands, kinds, at, partner)
          and relates(relation, spans[at], spans[partner])
          and (relation is :followed_by(_) or can_go_first(commands, partner, at))
          and (relation is :after(_) or can_go_first(commands, at, partner))
      }
    }
  }
}

// Whether the commands could run one at a time, each after all that it waits for, with `first`
// somewhere ahead of `second`.
spec fn can_go_first(commands: [Command], first: Int, second: Int) -> Bool {
  0 <= first < commands.size and 0 <= second < commands.size and any ranks: List<Size> {
    draft.has_no_circle(commands, ranks) and ranks[first] < ranks[second]
  }
}

pub proof fn keeping_a_rule_keeps_order(setup: Setup, plan: Plan) {
  require draft.are_prerequisites(plan.commands, plan.prerequisites)
  claim every rule: Rule {
    every spans: List<Span> {
      if plan.allows(spans)
          and (every at: Size { not breaks(rule, setup, plan, spans, at, none) }) {
        is_served_in_order(rule, plan.commands, spans)
      }
    }
  }

  prove every first in 0..plan.commands.size {
    every second in 0..plan.commands.size {
      if first != second and not plan.waits_on(first, second) {
        can_go_first(plan.commands, first, second)
      }
    }
  } by {
    goes_first_unless_it_waits(plan, first, second)
  }
}

// The second command, and all that waits on it, can be put off until the rest have run.
proof fn goes_first_unless_it_waits(plan: Plan, first: Size, second: Size) {
  require draft.are_prerequisites(plan.commands, plan.prerequisites)
  require first < plan.commands.size, second < plan.commands.size
  require first != second, not plan.waits_on(first, second)
  claim can_go_first(plan.commands, first, second)

  size = plan.commands.size
  ranks = range_list(0, size).map(at => {
    plan.ranks[at] + if at == second or plan.waits_on(at, second) { size } else { 0 }
  })

  prove draft.has_no_circle(plan.commands, ranks) and ranks[first] < ranks[second]
}
