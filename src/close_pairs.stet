// Works out which pairs of commands can come close to each other, for a `never` rule.
//
// Most pairs run in the same order whatever the durations. Showing that takes a pass over the whole
// draft, but one pass settles all that come before a command, so it isn't left to the search.

import ./duties { is_rising }
import ./envelope { Envelope }
import ./lags { Lags }
import ./meaning { always_precedes }
import ./seconds { Seconds }
import ./timeline { time }

type Pairs = Set<(Size, Size)>

// Returns each pair of a subject and another command, unless the same one of them always ends at
// least `margin` seconds before the other starts. They go by subject, and then by the other.
pub fn among(
  envelope: Envelope,
  subjects: [Size],
  others: [Size],
  margin: Seconds,
) -> List<(Size, Size)> {
  proved require is_rising(subjects) and is_rising(others)
  claim every at: Size {
    every other: Size {
      result.has((at, other))
        == (subjects.has(at) and others.has(other) and can_meet(envelope, at, other, margin))
    }
  }

  claim every count, pair in result {
    every earlier in 0..count { result[earlier] < pair }
  }

  earliest = envelope.earliest
  late_subjects = overruns(envelope, subjects, others, margin)
  late_others = overruns(envelope, others, subjects, margin)
  var close = List<(Size, Size)>()
  for count, at in subjects {
    // Without these invariants, the proof is only found now and then.
    invariant every (one, other) in close {
      subjects[..count].has(one) and others.has(other) and can_meet(envelope, one, other, margin)
    }

    invariant every done in subjects[..count] {
      every other in others {
        if can_meet(envelope, done, other, margin) { close.has((done, other)) }
      }
    }

    for number, other in others {
      // The same, partway through one subject.
      invariant every (one, met) in close {
        (subjects[..count].has(one) and others.has(met) or one == at and others[..number].has(met))
          and can_meet(envelope, one, met, margin)
      }

      invariant every done in others[..number] {
        if can_meet(envelope, at, done, margin) { close.has((at, done)) }
      }

      is_before =
        earliest[at].end + margin <= earliest[other].start and not late_subjects.has((at, other))
      is_after =
        earliest[other].end + margin <= earliest[at].start and not late_others.has((other, at))
      is_close = not is_before and not is_after and other != at

      // In the earliest timeline, an order that always holds does too.
      prove can_meet(envelope, at, other, margin) == is_close
      if is_close { close.push((at, other)) }
    }
  }

  close
}

spec fn can_meet(envelope: Envelope, at: Size, other: Size, margin: Int) -> Bool {
  at != other
    and not (always_precedes(envelope.plan, at, other, margin)
      or always_precedes(envelope.plan, other, at, margin))
}

// Whether two commands are in order in the earliest timeline, but not in all the others.
spec fn can_overrun(envelope: Envelope, first: Size, second: Size, margin: Int) -> Bool {
  time(envelope.earliest, :end(first)) + margin <= time(envelope.earliest, :start(second))
    and not always_precedes(envelope.plan, first, second, margin)
}

fn overruns(envelope: Envelope, firsts: [Size], seconds: [Size], margin: Seconds) -> Pairs {
  claim every first in firsts {
    every second in seconds {
      result.has((first, second)) == can_overrun(envelope, first, second, margin)
    }
  }

  var found = Pairs()
  for count, second in seconds {
    invariant every (first, done) in found { can_overrun(envelope, first, done, margin) }
    invariant every first in firsts {
      every done in seconds[..count] {
        if can_overrun(envelope, first, done, margin) { found.has((first, done)) }
      }
    }

    found.extend(overruns_into(envelope, firsts, second, margin).map(first => (first, second)))
  }

  found
}

fn overruns_into(envelope: Envelope, firsts: [Size], second: Size, margin: Seconds) -> List<Size> {
  claim every first: Size {
    result.has(first) == (firsts.has(first) and can_overrun(envelope, first, second, margin))
  }

  deadline = envelope.earliest[second].start - margin
  unsure = firsts.filter(at => envelope.earliest[at].end <= deadline < envelope.latest[at].end)
  if unsure.is_empty() { return [] }

  lags = Lags(envelope, :start(second))
  unsure.filter(at => lags.of(:end(at)) > -margin)
}
