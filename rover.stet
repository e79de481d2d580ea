// Checks a rover's command sequences against its operating rules, for every duration that the
// commands might take.

pub module

import ./src/draft
import ./src/gaps { Envelope }
import ./src/parser
import ./src/plan { Plan }
import ./src/rules { Rulebook }
import ./src/timeline { time }

pub type Command = draft.Command
pub type DraftError = draft.DraftError
pub type Event = timeline.Event
pub type Gap = gaps.Gap
pub type Mistake = draft.Mistake
pub type Span = timeline.Span

// A rover's compiled rules. They never change, so one set can check any number of drafts.
pub type Rules { book: Rulebook }

// The first mistake in the text of the rules. Lines and columns count from 1.
pub data RuleError { line: Int, column: Int, message: Text }

// Compiles the text of a rover's rules.
export fn Rules.compile(source: Str) -> Rules fails RuleError {
  book = parser.parse(source) catch e {
    fail RuleError { line: e.line, column: e.column, message: e.message }
  }

  Rules { book }
}

// A day's draft, ready to be checked. Its commands are known by their positions, from 0.
pub type Sequence { envelope: Envelope }

// Reads a draft. The tracks' commands may be listed one track after another, or mixed together.
export fn Sequence.new(commands: [Command]) -> Sequence fails DraftError {
  claim if succeeds { result.envelope.plan.commands == commands }
  claim if succeeds {
    draft.are_prerequisites(commands, result.envelope.plan.prerequisites)
  }

  Sequence { envelope: Envelope(Plan(commands)) }
}

// Returns when each command would start and end, if it took the given number of seconds. Returns
// none unless there's one duration for each command, within its range.
export fn Sequence.timeline(self, durations: [Int]) -> List<Span>? {
  claim (result is not none) == @envelope.plan.fits(durations)
  claim if result is some(spans) {
    @envelope.plan.allows(spans)
      and every at, span in spans { span.end - span.start == durations[at] }
  }

  if @envelope.plan.fits(durations) { @envelope.plan.run(durations) } else { none }
}

// Returns the least and the most seconds that can pass from one event to another, or none if either
// is of a command that the draft doesn't have.
export fn Sequence.gap(self, from: Event, to: Event) -> Gap? {
  spec size = @envelope.plan.commands.size

  claim (result is not none) == (from.is_among(size) and to.is_among(size))
  claim if result is some(gap) {
    every spans: List<Span> {
      if @envelope.plan.allows(spans) {
        gap.least <= time(spans, to) - time(spans, from) <= gap.most
      }
    }
  }

  count = @envelope.plan.commands.size
  if from.is_among(count) and to.is_among(count) { @envelope.gap(from, to) } else { none }
}
