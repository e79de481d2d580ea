// Compiles the text of a rover's rules.
//
//   file   = { "commands" name { "," name } | "rule" name ":" body }
//   body   = "never" kinds "during" kinds [ "margin" time ]
//          | kinds "only" "after" kinds delay
//          | kinds "followed" "by" kinds delay
//          | kinds "only" "during" kinds
//          | kinds "only" "between" time "and" time
//   kinds  = name { "or" name }
//   delay  = [ "wait" time ] [ "within" time ]

import scan { ParseError }
import ./reader { Reader }
import ./rules { Delay, Demand, Kinds, Rule, Rulebook }
import ./seconds { Seconds, max_seconds }

const digits = ascii_set("0123456789")

// In the order that they're written, as in 1h30m15s.
table Unit | letter: u8 | seconds: Int {
  hour     | 'h'        | 3600
  minute   | 'm'        | 60
  second   | 's'        | 1
}

type Parser { reader: Reader, book: Rulebook = Rulebook {} }

pub fn parse(file: [u8]) -> Rulebook fails ParseError {
  var parser = Parser { reader: Reader(file) }
  while parser.reader.remaining() > 0 {
    decreases parser.reader.remaining()

    if parser.eat("commands") {
      parser.declare_kinds()
    } else if parser.eat("rule") {
      parser.add_rule()
    } else {
      fail parser.reader.error("expected `rule` or `commands`")
    }
  }

  parser.book
}

fn Parser.declare_kinds(edit self) {
  loop {
    at = @reader
    kind = @name("a kind of command")
    if kind == "never" { fail at.error("`never` can't be a kind of command") }

    @book.kinds.add(kind)
    if not @eat(",") { return }
  }
}

fn Parser.add_rule(edit self) {
  at = @reader
  name = @name("the rule's name")
  if @book.rules.any(rule => rule.name == name) {
    fail at.error("there's already a rule named `{name}`")
  }

  @keyword(":")
  is_ban = @eat("never")
  subjects = @kinds()
  demand = if is_ban { @ban() } else { @requirement() }
  @book.rules.push(Rule { name, subjects, demand })
}

fn Parser.ban(edit self) -> Demand {
  @keyword("during")
  others = @kinds()
  :avoids(others, if @eat("margin") { @time() } else { 0 })
}

fn Parser.requirement(edit self) -> Demand {
  if @eat("followed") {
    @keyword("by")
    others = @kinds()
    return :needs(others, :followed_by(@delay()))
  }

  if not @eat("only") { fail @reader.error("expected `only` or `followed by`") }
  if @eat("during") { return :needs(@kinds(), :during) }
  if @eat("between") { return @hours() }
  if not @eat("after") {
    fail @reader.error("expected `after`, `during` or `between`")
  }

  others = @kinds()
  :needs(others, :after(@delay()))
}

fn Parser.hours(edit self) -> Demand {
  opens = @time()
  @keyword("and")
  at = @reader
  closes = @time()
  if closes < opens { fail at.error("the second time is before the first") }

  :between(opens, closes)
}

fn Parser.delay(edit self) -> Delay {
  wait: Seconds = if @eat("wait") { @time() } else { 0 }
  if not @eat("within") { return Delay { wait } }

  at = @reader
  within = @time()
  if within < wait { fail at.error("`within` is shorter than `wait`") }

  Delay { wait, within }
}

fn Parser.kinds(edit self) -> Kinds {
  var kinds: Kinds = []
  loop {
    at = @reader
    kind = @name("a kind of command")
    if not @book.kinds.has(kind) { fail at.error("`{kind}` isn't in a `commands` list above") }

    kinds.push(kind)
    if not @eat("or") { return kinds }
  }
}

fn Parser.time(edit self) -> Seconds {
  time = parse_time(@reader.word())
    else fail @reader.error("expected a time such as 90s or 1h30m, up to {max_seconds}s")

  @reader.advance()
  time
}

fn parse_time(word: [u8]) -> Seconds? {
  var at: Size = 0, total: Seconds = 0
  for unit in Unit.all {
    end = word.skip(at, digits)
    if word.get(end) != unit.letter { continue }
    count = try Seconds.of(try word[at..end].parse_digits(10))
    total = try Seconds.of(total + count * unit.seconds)
    at = end + 1
    if at == word.size { return total }
  }

  none
}

fn Parser.name(edit self, expected: Str) -> Text {
  name = @reader.name() else fail @reader.error("expected {expected}")
  @reader.advance()
  name
}

fn Parser.keyword(edit self, word: Str) {
  if not @eat(word) { fail @reader.error("expected `{word}`") }
}

fn Parser.eat(edit self, word: Str) -> Bool { @reader.eat(word) }
