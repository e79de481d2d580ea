// Compiles the text of a rover's rules.
//
//   file   = { "commands" name { "," name } | "rule" name ":" body }
//   body   = "never" kinds "during" kinds [ "margin" time ]
//          | kinds "only" "after" kinds delay
//          | kinds "followed" "by" kinds delay
//          | kinds "only" "during" kinds
//          | kinds "only" "between" time "and" time
//   kinds  = name { "or" name }
//   delay  = [ "wait" time ] [ "within" time ]

import scan { ParseError, Scanner }
import ./rules { Delay, Demand, Kinds, Rule, Rulebook }
import ./seconds { Seconds, max_seconds }

const digits = ascii_set("0123456789")
const word_bytes = ascii_set_where(c => c is 'a'..='z' | 'A'..='Z' | '0'..='9' | '_' | '-' | '.')

// In the order that they're written, as in 1h30m15s.
table Unit | seconds: Int {
  h        | 3600
  m        | 60
  s        | 1
}

type Parser { scanner: Scanner, book: Rulebook = Rulebook {} }

// Accepts a file as editors save it. Everything outside a comment has to be ASCII, so replacing
// bytes that aren't UTF-8 can't change a rule. A lone CR ends a line too, or a comment would
// swallow the rules after it.
pub fn decode(file: [u8]) -> Text {
  file.utf8_lossy().trim_prefix("\u{feff}").replace("\r\n", "\n").replace("\r", "\n")
}

pub fn parse(source: Str) -> Rulebook fails ParseError {
  var parser = Parser { scanner: scan.new(source, scan.Comments { line: "#" }) }
  while parser.scanner.skip_to_token() is not none {
    if parser.eat("commands") {
      parser.declare_kinds()
    } else if parser.eat("rule") {
      parser.add_rule()
    } else {
      fail parser.scanner.error("expected `rule` or `commands`")
    }
  }

  parser.book
}

fn Parser.declare_kinds(edit self) {
  loop {
    at = @next_offset()
    kind = @name("a kind of command")
    if kind == "never" {
      fail @scanner.error_at(at, "`never` can't be a kind of command")
    }

    @book.kinds.add(kind)
    if not @scanner.eat_token(",") { return }
  }
}

fn Parser.add_rule(edit self) {
  at = @next_offset()
  name = @name("the rule's name")
  if @book.rules.any(rule => rule.name == name) {
    fail @scanner.error_at(at, "there's already a rule named `{name}`")
  }

  if not @scanner.eat_token(":") { fail @scanner.error("expected `:`") }
  is_ban = @eat("never")
  subjects = @kinds()
  demand = if is_ban { @ban() } else { @requirement() }
  @book.rules.push(Rule { name, subjects, demand })
}

fn Parser.ban(edit self) -> Demand {
  @keyword("during")
  others = @kinds()
  :avoids(others, if @eat("margin") { @time() } else { 0 })
}

fn Parser.requirement(edit self) -> Demand {
  if @eat("followed") {
    @keyword("by")
    others = @kinds()
    return :needs(others, :followed_by(@delay()))
  }

  if not @eat("only") { fail @scanner.error("expected `only` or `followed by`") }
  if @eat("during") { return :needs(@kinds(), :during) }
  if @eat("between") { return @hours() }
  if not @eat("after") {
    fail @scanner.error("expected `after`, `during` or `between`")
  }

  others = @kinds()
  :needs(others, :after(@delay()))
}

fn Parser.hours(edit self) -> Demand {
  opens = @time()
  @keyword("and")
  at = @next_offset()
  closes = @time()
  if closes < opens {
    fail @scanner.error_at(at, "the second time is before the first")
  }

  :between(opens, closes)
}

fn Parser.delay(edit self) -> Delay {
  wait: Seconds = if @eat("wait") { @time() } else { 0 }
  if not @eat("within") { return Delay { wait } }

  at = @next_offset()
  within = @time()
  if within < wait {
    fail @scanner.error_at(at, "`within` is shorter than `wait`")
  }

  Delay { wait, within }
}

fn Parser.kinds(edit self) -> Kinds {
  var kinds: Kinds = []
  loop {
    at = @next_offset()
    kind = @name("a kind of command")
    if not @book.kinds.has(kind) {
      fail @scanner.error_at(at, "`{kind}` isn't in a `commands` list above")
    }

    kinds.push(kind)
    if not @eat("or") { return kinds }
  }
}

fn Parser.time(edit self) -> Seconds {
  at = @next_offset()
  parse_time(@scanner.eat_word(word_bytes))
    else fail @scanner.error_at(at, "expected a time such as 90s or 1h30m, up to {max_seconds}s")
}

fn parse_time(word: Str) -> Seconds? {
  var scanner = scan.new(word), total: Seconds = 0
  var count = scanner.eat_while(digits).to_int()
  for unit in Unit.all {
    if not scanner.eat(unit.name) { continue }
    total = try Seconds.of(total + (try Seconds.of(try count)) * unit.seconds)
    if scanner.is_at_end() { return total }
    count = scanner.eat_while(digits).to_int()
  }

  none
}

fn Parser.name(edit self, expected: Str) -> Text {
  word: Text = @scanner.eat_word(word_bytes)
  if word.is_empty() { fail @scanner.error("expected {expected}") }
  word
}

fn Parser.keyword(edit self, word: Str) {
  if not @eat(word) { fail @scanner.error("expected `{word}`") }
}

fn Parser.eat(edit self, word: Str) -> Bool { @scanner.eat_keyword(word, word_bytes) }

fn Parser.next_offset(edit self) -> Size {
  _ = @scanner.skip_to_token()
  @scanner.offset()
}
