// Checks a rover's command sequences against its operating rules, for every duration that the
// commands might take.

pub module

import ./src/parser
import ./src/rules { Rulebook }

// A rover's compiled rules. They never change, so one set can check any number of drafts.
pub type Rules { book: Rulebook }

// The first mistake in the text of the rules. Lines and columns count from 1.
pub data RuleError { line: Int, column: Int, message: Text }

// Compiles the text of a rover's rules.
export fn Rules.compile(source: Str) -> Rules fails RuleError {
  book = parser.parse(source) catch e {
    fail RuleError { line: e.line, column: e.column, message: e.message }
  }

  Rules { book }
}
