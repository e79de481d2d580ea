// The timelines of a plan that are worked out once, as its draft is read.

import ./meaning { is_usual_day }
import ./plan { Plan, runs_if_slowest_does, shorter_is_no_later }
import ./timeline { Span, is_no_later }

// A plan, and the two timelines that all of its others lie between.
pub type Envelope {
  pub readonly plan: Plan,
  pub readonly earliest: List<Span>,
  pub readonly latest: List<Span>,
  // The day as it usually runs, if the draft says that of every command.
  pub readonly usual_day: List<Span>?,
} where earliest.size == plan.commands.size, latest.size == plan.commands.size
  claim @plan.allows(@earliest) and @plan.allows(@latest)
  claim every at, span in @latest { span.end - span.start == @plan.commands[at].longest }
  claim every spans: List<Span> {
    if @plan.allows(spans) {
      is_no_later(@earliest, spans) and is_no_later(spans, @latest)
    }
  }
  claim every spans: List<Span> { is_usual_day(@plan, spans) == (@usual_day == spans) }

pub fn Envelope.new(take plan: Plan) -> Envelope {
  claim identical(result.plan, plan) and plan.always_runs()

  earliest = plan.run(plan.commands.map(command => command.shortest))
  latest = plan.run(plan.commands.map(command => command.longest))
  prove every spans: List<Span> {
    if plan.allows(spans) { is_no_later(earliest, spans) and is_no_later(spans, latest) }
  } by {
    shorter_is_no_later(plan, earliest, spans, spans.size)
    shorter_is_no_later(plan, spans, latest, spans.size)
  }

  proof runs_if_slowest_does(plan, latest)
  usual_day = usual_day_of(plan)
  Envelope { plan, earliest, latest, usual_day }
}

fn usual_day_of(plan: Plan) -> List<Span>? {
  claim every spans: List<Span> { is_usual_day(plan, spans) == (result == spans) }

  if plan.commands.any(command => command.usual is none and command.shortest < command.longest) {
    return none
  }

  day = plan.run(plan.commands.map(command => command.usual else command.shortest))
  prove every spans: List<Span> {
    if is_usual_day(plan, spans) { spans == day }
  } by {
    shorter_is_no_later(plan, day, spans, spans.size)
    shorter_is_no_later(plan, spans, day, spans.size)
  }

  day
}
