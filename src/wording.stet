// What a file of rules says. The claims about compiling are stated in these terms, and the parser
// shares none of this code.

import ./rules { Condition, Delay, Demand, Kinds, Rule, Rulebook, Setting, State }

// ## Files

pub spec type Statement = commands(Kinds) | state(State) | set(Setting) | rule(Rule)
pub spec data Outline { statements: List<Statement> }

// Whether writing out all that's in the book gives every word of the file, and no others.
pub spec fn says(file: [u8], book: Rulebook) -> Bool {
  any outline: Outline {
    outline.has_just(book)
      and first_place(file).past_statements(outline.statements)?.at == file.size
  }
}

pub spec fn Outline.has_just(self, book: Rulebook) -> Bool {
  book.rules == @statements.flat_map(rules_in)
    and book.states == @statements.flat_map(states_in)
    and book.settings == @statements.flat_map(settings_in)
    and every kind: Text {
      book.kinds.has(kind) == @statements.flat_map(kinds_in).has(kind)
    }
}

spec fn rules_in(statement: Statement) -> [Rule] {
  if statement is :rule(rule) { [rule] } else { [] }
}

spec fn states_in(statement: Statement) -> [State] {
  if statement is :state(state) { [state] } else { [] }
}

spec fn settings_in(statement: Statement) -> [Setting] {
  if statement is :set(setting) { [setting] } else { [] }
}

spec fn kinds_in(statement: Statement) -> [Text] {
  if statement is :commands(kinds) { kinds } else { [] }
}

// ## Phrases
// Each of these returns the place after a phrase, or none unless that's what the file has next.

pub spec fn Place.past_statements(self, statements: [Statement]) -> Place? {
  last = statements.last() else return self
  before = try @past_statements(statements[..statements.size - 1])
  match last {
    :commands(kinds) => before.past("commands")?.past_list(kinds, ",")
    :state(state) => before.past("state")?.past_state(state)
    :set(setting) => before.past("set")?.past_setting(setting)
    :rule(rule) => before.past("rule")?.past_rule(rule)
  }
}

pub spec fn Place.past_state(self, state: State) -> Place? {
  @past(state.name)?.past(":")?.past_list(state.values, ",")
}

pub spec fn Place.past_setting(self, setting: Setting) -> Place? {
  kinds = try @past(setting.state)?.past("to")?.past(setting.value)?.past("when")
  edge = try kinds.past_list(setting.kinds, "or")
  match setting.edge {
    :starts => edge.past("starts")
    :ends => edge.past("ends")
  }
}

pub spec fn Place.past_rule(self, rule: Rule) -> Place? {
  body = try @past(rule.name)?.past(":")
  if (body.word() == "never") != (rule.demand is :avoids(_, _)) { return none }
  (body.past("never") else body).past_list(rule.subjects, "or")?.past_demand(rule.demand)
}

pub spec fn Place.past_demand(self, demand: Demand) -> Place? {
  match demand {
    :avoids(kinds, margin) => @past("during")?.past_list(kinds, "or")?.past_option("margin", margin)
    :needs(kinds, :after(delay)) =>
      @past("only")?.past("after")?.past_list(kinds, "or")?.past_delay(delay)
    :needs(kinds, :followed_by(delay)) =>
      @past("followed")?.past("by")?.past_list(kinds, "or")?.past_delay(delay)
    :needs(kinds, :during) => @past("only")?.past("during")?.past_list(kinds, "or")
    :between(opens, closes) =>
      @past("only")?.past("between")?.past_time(opens)?.past("and")?.past_time(closes)
    :only_while(condition) => @past("only")?.past("while")?.past_condition(condition)
  }
}

pub spec fn Place.past_condition(self, condition: Condition) -> Place? {
  values = try @past(condition.state)?.past("is")
  values.past_list(condition.allowed, "or")?.past_option("for", condition.lead)
}

pub spec fn Place.past_delay(self, delay: Delay) -> Place? {
  rest = @past_option("wait", delay.wait)
  if delay.within is some(most) { rest?.past("within")?.past_time(most) } else { rest }
}

// A time that's left out is 0.
pub spec fn Place.past_option(self, keyword: [u8], seconds: Int) -> Place? {
  if @past(keyword) is some(rest) { return rest.past_time(seconds) }
  if seconds == 0 { self } else { none }
}

pub spec fn Place.past_list(self, names: [Text], separator: [u8]) -> Place? {
  last = try names.last()
  if names.size == 1 { return @past(last) }
  @past_list(names[..names.size - 1], separator)?.past(separator)?.past(last)
}

pub spec fn Place.past_time(self, seconds: Int) -> Place? {
  if seconds_in(@word(), 0) == seconds { @past(@word()) } else { none }
}

pub spec fn Place.past(self, word: [u8]) -> Place? {
  if word.size > 0 and @word() == word { @next() } else { none }
}

const digits = ascii_set("0123456789")

// Adds up the parts of a time such as 1h30m, from a position on.
pub spec fn seconds_in(word: [u8], from: Int) -> Int? {
  decreases max(word.size - from, 0)

  if not 0 <= from < word.size { return 0 }
  end = word.skip(from, digits)
  count = value_of_digits(word[from..end], 10)
  rest = try seconds_in(word, end + 1)
  match try word.get(end) {
    'h' => count * 60 * 60 + rest
    'm' => count * 60 + rest
    's' => count + rest
    else => none
  }
}

// ## Words

// The start of a word in a file, or the file's end.
pub spec data Place { file: List<u8>, at: Int }

// An editor may have put a byte order mark before it.
pub spec fn first_place(file: [u8]) -> Place {
  Place { file, at: word_start(file, if file.starts_with("\u{feff}") { 3 } else { 0 }) }
}

// A word is a run of the bytes that names have, or any one other byte. It's empty at the end.
pub spec fn Place.word(self) -> [u8] {
  if 0 <= @at < @file.size { @file[@at..word_end(@file, @at)] } else { [] }
}

pub spec fn Place.next(self) -> Place {
  Place { file: @file, at: word_start(@file, word_end(@file, @at)) }
}

const name_bytes = ascii_set("abcdefghijklmnopqrstuvwxyzABCDEFGHIJKLMNOPQRSTUVWXYZ0123456789_-.")

pub spec fn word_end(file: [u8], at: Int) -> Int {
  if 0 <= at < file.size { max(file.skip(at, name_bytes), at + 1) } else { at }
}

// Only spaces and comments lie between words.
pub spec fn word_start(file: [u8], from: Int) -> Int { skip_blanks(file, from, false) }

pub spec fn skip_blanks(file: [u8], at: Int, is_in_comment: Bool) -> Int {
  decreases max(file.size - at, 0)

  if not 0 <= at < file.size { return at }
  if is_in_comment and may_look_like_line_end(file[at..]) { return at }
  match file[at] {
    '\n' | '\r' => skip_blanks(file, at + 1, false)
    '#' => skip_blanks(file, at + 1, true)
    ' ' | '\t' | 0x0c => skip_blanks(file, at + 1, is_in_comment)
    else => if is_in_comment { skip_blanks(file, at + 1, true) } else { at }
  }
}

// Unicode's other line breaks. Editors disagree about them, so they can't be part of a comment.
spec fn may_look_like_line_end(rest: [u8]) -> Bool {
  rest is [0x0b, ..] | [0x0c, ..] | [0xc2, 0x85, ..] | [0xe2, 0x80, 0xa8 | 0xa9, ..]
}
