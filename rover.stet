// Checks a rover's command sequences against its operating rules, for every duration that the
// commands might take.

pub module

import ./src/draft
import ./src/parser
import ./src/plan { Plan }
import ./src/rules { Rulebook }
import ./src/timeline

pub type Command = draft.Command
pub type DraftError = draft.DraftError
pub type Mistake = draft.Mistake
pub type Span = timeline.Span

// A rover's compiled rules. They never change, so one set can check any number of drafts.
pub type Rules { book: Rulebook }

// The first mistake in the text of the rules. Lines and columns count from 1.
pub data RuleError { line: Int, column: Int, message: Text }

// Compiles the text of a rover's rules.
export fn Rules.compile(source: Str) -> Rules fails RuleError {
  book = parser.parse(source) catch e {
    fail RuleError { line: e.line, column: e.column, message: e.message }
  }

  Rules { book }
}

// A day's draft, ready to be checked. Its commands are known by their positions, from 0.
pub type Sequence { plan: Plan }

// Reads a draft. The tracks' commands may be listed one track after another, or mixed together.
export fn Sequence.new(commands: [Command]) -> Sequence fails DraftError {
  claim if succeeds { result.plan.commands == commands }
  claim if succeeds { draft.are_prerequisites(commands, result.plan.prerequisites) }

  Sequence { plan: Plan(commands) }
}

// Returns when each command would start and end, if it took the given number of seconds. Returns
// none unless there's one duration for each command, within its range.
export fn Sequence.timeline(self, durations: [Int]) -> List<Span>? {
  claim (result is not none) == @plan.fits(durations)
  claim if result is some(spans) {
    @plan.allows(spans) and every at, span in spans { span.end - span.start == durations[at] }
  }

  if @plan.fits(durations) { @plan.run(durations) } else { none }
}
