// Checks a rover's command sequences against its operating rules, for every duration that the
// commands might take.

import ./src/check
import ./src/conditions
import ./src/draft { Command, DraftError }
import ./src/endings
import ./src/envelope { Envelope }
import ./src/finding { Finding, are_in_order, effort_owed, flags_all }
import ./src/gaps { Gap, can_be_apart }
import ./src/meaning { breaks }
import ./src/parser
import ./src/plan { Plan }
import ./src/raw { RawCommand }
import ./src/rules { Rulebook, State }
import ./src/search
import ./src/setup { RawState, Setup, StartError }
import ./src/state_meaning { can_end_with }
import ./src/timeline { Event, Span, time }
import ./src/turns { Run }
import ./src/wording

// A rover's compiled rules. They never change, so one set can check any number of drafts.
pub type Rules { book: Rulebook }
  claim @book.makes_sense()

// The first mistake in the text of the rules. Lines and columns count from 1.
pub data RuleError { line: Int, column: Int, message: Text }

// Compiles the text of a rover's rules.
export fn Rules.compile(source: [u8]) -> Rules fails RuleError {
  // **Nothing lost or changed.** The compiled rules account for every word of the text.
  claim if succeeds { wording.says(source, result.book) }

  claim terminates
  claim never panics

  book = parser.parse(source) catch e {
    fail RuleError { line: e.line, column: e.column, message: e.message }
  }

  Rules { book }
}

// Turns a host's bytes into commands for `Sequence.new`. Passing them straight to that would stop
// the call, with no word of where, if any text weren't UTF-8.
export fn decode_commands(commands: [RawCommand]) -> List<Command> fails DraftError {
  claim succeeds == every command in commands { command.is_text() }

  // **Nothing lost or changed.**
  claim if succeeds {
    result.size == commands.size and every at, command in commands { command.matches(result[at]) }
  }

  // **The first command with bad text is the one reported.**
  claim if fails {
    fails DraftError { mistake: :not_utf8, command: at, .. }
      and commands.find_where(command => not command.is_text()) == at
  }

  claim terminates

  var decoded = List<Command>()
  decoded.reserve(commands.size)
  for at, command in commands { decoded.push(command.decode(at)) }
  decoded
}

// A day's draft, ready to be checked. Its commands are known by their positions, from 0.
pub type Sequence { envelope: Envelope }
  claim draft.are_prerequisites(@envelope.plan.commands, @envelope.plan.prerequisites)

// Reads a draft. The tracks' commands may be listed one track after another, or mixed together.
export fn Sequence.new(commands: [Command]) -> Sequence fails DraftError {
  // **It can run.** So a claim about every run of a sequence is never an empty one.
  claim if succeeds {
    any spans: List<Span> {
      spans.size == commands.size and result.envelope.plan.allows(spans)
    }
  }

  // **It can run with any durations in range,** so such a claim leaves none of them out.
  claim if succeeds { result.envelope.plan.always_runs() }

  // **Nonsense is refused,** and nothing else is, except as a circle of waits. That such a circle
  // is really there is only tested.
  claim if draft.is_well_formed(commands) {
    succeeds or fails DraftError { mistake: :circular_wait, .. }
  } else {
    fails
  }

  claim if succeeds {
    any ranks: List<Size> { draft.has_no_circle(commands, ranks) }
  }

  claim if succeeds { result.envelope.plan.commands == commands }

  claim terminates

  Sequence { envelope: Envelope(Plan(commands)) }
}

// Returns when each command would start and end, if it took the given number of seconds. Returns
// none unless there's one duration for each command, within its range.
export fn Sequence.timeline(self, durations: [Int]) -> List<Span>? {
  claim (result is not none) == @envelope.plan.fits(durations)
  claim if result is some(spans) {
    @envelope.plan.allows(spans)
      and every at, span in spans { span.end - span.start == durations[at] }
  }

  claim terminates

  if @envelope.plan.fits(durations) { @envelope.plan.run(durations) } else { none }
}

// Returns the least and the most seconds that can pass from one event to another, or none if either
// is of a command that the draft doesn't have.
export fn Sequence.gap(self, from: Event, to: Event) -> Gap? {
  spec size = @envelope.plan.commands.size

  claim (result is not none) == (from.is_among(size) and to.is_among(size))

  // **No run falls outside it.**
  claim if result is some(gap) {
    every spans: List<Span> {
      if @envelope.plan.allows(spans) {
        gap.least <= time(spans, to) - time(spans, from) <= gap.most
      }
    }
  }

  // **It's no wider than it has to be.** Some run reaches each of its ends.
  claim if result is some(gap) {
    can_be_apart(@envelope.plan, from, to, gap.least)
      and can_be_apart(@envelope.plan, from, to, gap.most)
  }

  claim terminates

  count = @envelope.plan.commands.size
  if from.is_among(count) and to.is_among(count) { gaps.between(@envelope, from, to) } else { none }
}

// The number of cases that the search for one example may look at, unless the caller chooses
// another.
export const default_effort: u32 = 10_000

// Returns a finding for each rule and command that isn't proven safe for all durations. The
// sequence passes if there are none. More effort may settle a finding that's unproven.
// A state that `start` leaves out could start with any of its values.
export fn Rules.check_from(
  self,
  sequence: Sequence,
  start: [RawState],
  effort: u32 = default_effort,
) -> List<Finding> fails DraftError | StartError {
  spec day = sequence.envelope.plan
  spec rover = @setup(start)

  claim succeeds == (@lists_kinds_of(day) and rover.has_sensible_start())

  // **Safe to send.** However a sequence that passes runs, it breaks no rule.
  claim if succeeds and result.is_empty() {
    every rule in @book.rules {
      every spans: List<Span> {
        every at: Size {
          every other: Size? {
            not (day.allows(spans) and breaks(rule, rover, day, spans, at, other))
          }
        }
      }
    }
  }

  // **Never served from the wrong side.** What a command relies on can come in the order that it
  // needs, even within one second.
  claim if succeeds and result.is_empty() {
    every rule in @book.rules {
      every spans: List<Span> {
        if day.allows(spans) { meaning.is_served_in_order(rule, day.commands, spans) }
      }
    }
  }

  // **Never in a wrong state.** In whatever order a second's changes come, a command finds an
  // allowed value in each second in which it needs one.
  claim if succeeds and result.is_empty() {
    every rule in @book.rules {
      every run: Run {
        if run.is_of(day) { run.gives_what_is_needed(rule, rover, day) }
      }
    }
  }

  // **No luck within a second.** In whatever order a second's commands come, an instant doesn't
  // rely on another instant that comes on the wrong side of it.
  claim if succeeds and result.is_empty() {
    every rule in @book.rules {
      every run: Run {
        if run.is_of(day) { run.serves_instants_in_turn(rule, rover, day) }
      }
    }
  }

  // **Nothing hidden.** One finding never masks another.
  claim if succeeds {
    every rule in @book.rules { flags_all(result, rule, rover, day) }
  }

  // **Real commands, and real examples,** with the values and the setters that they name.
  claim if succeeds {
    every finding in result {
      any rule in @book.rules { finding.is_true_of(rule, rover, day) }
    }
  }

  // **Close to usual.** A command that a finding doesn't involve departs from its usual duration
  // only if the violation needs it to.
  claim if succeeds {
    every finding in result {
      any rule in @book.rules { finding.is_close_to_usual(rule, rover, day) }
    }
  }

  // **No everyday failure hidden.** If the usual day breaks a finding's rule, it's the example.
  claim if succeeds {
    every finding in result {
      any rule in @book.rules { finding.shows_usual_day(rule, rover, day) }
    }
  }

  // **No idle flags.** Whatever the effort, a command that plainly keeps a rule isn't flagged, and
  // nor is a pair that a fixed order keeps apart.
  claim if succeeds {
    every finding in result {
      any rule in @book.rules { finding.is_fair(rule, sequence.envelope) }
    }
  }

  // **No giving up early.** The search looks at `effort` cases for each finding that's unproven.
  claim if succeeds {
    search.look_at.calls.size + conditions.look_at.calls.size >= effort_owed(result, effort)
  }

  // **Nothing left open.** The effort that it takes to settle a finding only grows with the draft.
  claim if succeeds and effort > day.commands.size {
    every finding in result { finding.example is not none }
  }

  // **In order, and none twice.**
  claim if succeeds { are_in_order(result, @book.rules) }

  claim terminates

  proof meaning.keeping_a_rule_keeps_order(rover, day)
  proof turns.keeping_a_rule_gives_what_is_needed(rover, day)
  proof turns.keeping_a_rule_serves_instants_in_turn(rover, day)
  draft.check_kinds(sequence.envelope.plan.commands, @book.kinds)
  @setup(start).check_start()
  check.check_rules(@book.rules, @setup(start), sequence.envelope, effort)
}

// The same, for a day on which each state could start with any of its values.
export fn Rules.check(self, sequence: Sequence, effort: u32 = default_effort) -> List<Finding>
    fails DraftError {
  claim succeeds == @lists_kinds_of(sequence.envelope.plan)

  // **All that's claimed of `check_from` holds here too.**
  claim if succeeds { result == @check_from(sequence, [], effort) }

  claim terminates

  @check_from(sequence, [], effort) catch StartError(_) { panic("there's no entry to refuse") }
}

// Returns the values that each state could have once every command has ended, whether or not the
// sequence passes. A state that `start` leaves out could start with any of its values.
export fn Rules.ending_values(self, sequence: Sequence, start: [RawState]) -> List<State>
    fails DraftError | StartError {
  spec day = sequence.envelope.plan
  spec rover = @setup(start)

  claim succeeds == (@lists_kinds_of(day) and rover.has_sensible_start())

  // **Exact, and in declared order.** It has each value that some run ends with, and no other.
  claim if succeeds {
    result.size == @book.states.size and every at, state in @book.states {
      result[at].name == state.name
        and result[at].values
          == state.values.filter(value => can_end_with(rover, day, state.name, value))
    }
  }

  // **No surprise tomorrow.** In whatever order a second's changes come, the last one's value is
  // there.
  claim if succeeds {
    every run: Run {
      every state in result {
        every value: Text {
          if run.is_of(day) and run.ends_with(rover, day, state.name, value) {
            state.values.has(value)
          }
        }
      }
    }
  }

  claim terminates

  proof turns.no_ending_is_left_out(rover, day)
  draft.check_kinds(sequence.envelope.plan.commands, @book.kinds)
  @setup(start).check_start()
  @book.states.map(state => endings.of(state, @setup(start), sequence.envelope))
}

fn Rules.setup(self, start: [RawState]) -> Setup {
  Setup { states: @book.states, settings: @book.settings, start }
}

spec fn Rules.lists_kinds_of(self, day: Plan) -> Bool {
  every command in day.commands { @book.kinds.has(command.kind) }
}
