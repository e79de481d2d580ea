// Rules out, with no search, most of the changes that might leave one command in a wrong state.

import ./changes { Change, Past, has_one_setter, is_listed }
import ./envelope { Envelope }
import ./exposure { Subject, are_from_start, is_in_time }
import ./lags { Lags }
import ./plan { Plan }
import ./state_meaning { heeds }
import ./timeline { Event, Span, time }
import ./waits
import ./watch { Watch, is_heeded }

// What's known about one command, as its watch's setters are gone through.
pub type Inquiry {
  pub readonly subject: Subject,
  // These are measured from the command's start, and hold in every run.
  pub readonly lags: Lags,
  // The changes that are always replaced by the time that it needs the state.
  replaced: Past,
  // A change after this second always comes too late.
  deadline: Int,
  // Marks the commands that wait on it, and those that have been seen to always start too late.
  is_cleared: List<Bool>,
}

pub fn Inquiry.new(envelope: Envelope, watch: Watch, at: Size) -> Inquiry {
  require at < envelope.plan.commands.size
  proved require watch.is_consistent()
  claim result.subject.command == at and result.is_about(envelope, watch)

  is_later = waits.mark_later(envelope.plan, at)
  subject = watch.subject(envelope.plan, at, is_later)
  lags = Lags(envelope, :start(at))
  made = subject.already_made(lags)
  replaced = Past(envelope, made.reversed().max_by(event => lags.of(event)) else :day_start)
  deadline = exposure.last_second(envelope.latest[at])

  prove every change: Change {
    if is_listed(watch.faults, change) and heeds(envelope.plan, at, change.event) {
      subject.heeds(change.event)
    }
  }

  prove every spans: List<Span> {
    every event: Event {
      if subject.is_exposed(envelope.plan, spans, event) {
        not replaced.holds(event) and time(envelope.earliest, event) <= deadline
      }
    }
  }

  Inquiry { subject, lags, replaced, deadline, is_cleared: is_later }
}

// Returns those of one setter's faults that aren't ruled out.
pub fn Inquiry.suspects(self, envelope: Envelope, watch: Watch, number: Size) -> List<Change> {
  proved require @is_about(envelope, watch) and number < watch.faults.size
  claim has_one_setter(result)
  claim every change in result {
    is_listed(watch.faults, change) and heeds(envelope.plan, @subject.command, change.event)
  }

  claim every change in watch.faults[number] {
    every spans: List<Span> {
      if watch.blames(envelope.plan, spans, @subject.command, change) { result.has(change) }
    }
  }

  watch.faults[number].filter(fault => {
    is_heeded(fault.event, @subject.command, @is_cleared)
      and not @replaced.has(fault.event)
      and fault.event.time_in(envelope.earliest) <= @deadline
  })
}

// If a change's setter always ends too late to matter, clears all that wait on it. Delays add up
// over a day, until the earliest times no longer show that.
pub fn Inquiry.clear_if_too_late(
  edit self,
  envelope: Envelope,
  watch: ProofOnly<Watch>,
  change: Change,
) {
  proved require @is_about(envelope, watch)
  claim @is_about(envelope, watch)

  plan = envelope.plan
  at = @subject.command
  setter = change.event.command() else return
  if not exposure.is_always_too_late(plan, at, @lags, :end(setter)) { return }
  prove every other in 0..plan.commands.size {
    every spans: List<Span> {
      if plan.allows(spans) and plan.waits_on(other, setter) {
        not is_in_time(spans, at, :start(other))
      }
    }
  } by {
    waits.waiting_shows_in_times(plan, spans, other)
  }

  for other, is_later in waits.mark_later(plan, setter) {
    if is_later { @is_cleared[other] = true }
  }
}

pub fn Inquiry.into_lags(take self) -> Lags { @lags }

// ## Why it works

// Whether the comments on its fields are true, of this draft and this watch.
pub spec fn Inquiry.is_about(self, envelope: Envelope, watch: Watch) -> Bool {
  plan = envelope.plan
  at = @subject.command
  watch.is_consistent()
    and watch.applies_to(plan, @subject)
    and are_from_start(@lags, plan, at)
    and @lags.are_sound(plan)
    and @lags.pins.is_empty()
    and are_cleared(@is_cleared, plan, at)
    and (every change: Change {
      if is_listed(watch.faults, change) and heeds(plan, at, change.event) {
        @subject.heeds(change.event)
      }
    })
    and every spans: List<Span> {
      every event: Event {
        if @subject.is_exposed(plan, spans, event) {
          not @replaced.holds(event) and time(envelope.earliest, event) <= @deadline
        }
      }
    }
}

// Whether the marked commands are all that wait on this one, and others that always start too late.
spec fn are_cleared(is_cleared: [Bool], plan: Plan, at: Size) -> Bool {
  is_cleared.size == plan.commands.size and every other in 0..plan.commands.size {
    if plan.waits_on(other, at) {
      is_cleared[other]
    } else {
      every spans: List<Span> {
        if is_cleared[other] and plan.allows(spans) { not is_in_time(spans, at, :start(other)) }
      }
    }
  }
}
