// Compiles the text of a rover's rules.
//
//   file   = { "commands" name { "," name } | "rule" name ":" body }
//   body   = "never" kinds "during" kinds [ "margin" time ]
//          | kinds "only" "after" kinds delay
//          | kinds "followed" "by" kinds delay
//          | kinds "only" "during" kinds
//          | kinds "only" "between" time "and" time
//   kinds  = name { "or" name }
//   delay  = [ "wait" time ] [ "within" time ]

import scan { ParseError }
import ./reader { Reader }
import ./rules { Delay, Demand, Kinds, Rule, Rulebook }
import ./seconds { Seconds, max_seconds }
import ./wording { Outline, Place, Statement }

const digits = ascii_set("0123456789")

// In the order that they're written, as in 1h30m15s.
table Unit | letter: u8 | seconds: Int {
  hour     | 'h'        | 3600
  minute   | 'm'        | 60
  second   | 's'        | 1
}

type Parser { reader: Reader, book: Rulebook = Rulebook {} }
  claim every method {
    @reader.file == old @reader.file and @reader.start >= old @reader.start
  }

spec fn Parser.place(self) -> Place { @reader.place() }

pub fn parse(file: [u8]) -> Rulebook fails ParseError {
  claim if succeeds { wording.says(file, result) and result.makes_sense() }

  var parser = Parser { reader: Reader(file) }
  spec var statements: List<Statement> = []
  while parser.reader.remaining() > 0 {
    decreases parser.reader.remaining()
    invariant wording.first_place(file).past_statements(statements) == parser.place()
    invariant parser.reader.file == file
    invariant (Outline { statements }).has_just(parser.book)
    invariant parser.book.makes_sense()

    if parser.eat("commands") {
      kinds = parser.new_kinds()
      parser.book.kinds.extend(kinds)
      spec statements += [:commands(kinds)]
    } else if parser.eat("rule") {
      rule = parser.rule()
      spec statements += [:rule(rule)]
      parser.book.rules.push(rule)
    } else {
      fail parser.reader.error("expected `rule` or `commands`")
    }
  }

  parser.book
}

fn Parser.new_kinds(edit self) -> Kinds {
  claim if succeeds { (old self).place().past_list(result, ",") == @place() }

  var kinds: Kinds = []
  loop {
    invariant is_in_list((old self).place(), kinds, ",", @place())

    at = @reader
    kind = @name("a kind of command")
    if kind == "never" { fail at.error("`never` can't be a kind of command") }

    kinds.push(kind)
    if not @eat(",") { return kinds }
  }
}

// Whether `now` is where a list's next name would be, if it began at `start` with these.
spec fn is_in_list(start: Place, names: [Text], separator: [u8], now: Place) -> Bool {
  if names.is_empty() {
    start == now
  } else {
    start.past_list(names, separator)?.past(separator) == now
  }
}

fn Parser.rule(edit self) -> Rule {
  claim if succeeds { (old self).place().past_rule(result) == @place() }
  claim if succeeds {
    result.makes_sense(@book.kinds) and every rule in @book.rules { rule.name != result.name }
  }

  at = @reader
  name = @name("the rule's name")
  if @book.rules.any(rule => rule.name == name) {
    fail at.error("there's already a rule named `{name}`")
  }

  @keyword(":")
  is_ban = @eat("never")
  subjects = @kinds()
  demand = if is_ban { @ban() } else { @requirement() }
  Rule { name, subjects, demand }
}

fn Parser.ban(edit self) -> Demand {
  claim if succeeds { (old self).place().past_demand(result) == @place() }

  @keyword("during")
  others = @kinds()
  :avoids(others, if @eat("margin") { @time() } else { 0 })
}

fn Parser.requirement(edit self) -> Demand {
  claim if succeeds { (old self).place().past_demand(result) == @place() }
  claim if succeeds {
    result is not :avoids(_, _) and result.makes_sense(@book.kinds)
  }

  if @eat("followed") {
    @keyword("by")
    others = @kinds()
    return :needs(others, :followed_by(@delay()))
  }

  if not @eat("only") { fail @reader.error("expected `only` or `followed by`") }
  if @eat("during") { return :needs(@kinds(), :during) }
  if @eat("between") { return @hours() }
  if not @eat("after") {
    fail @reader.error("expected `after`, `during` or `between`")
  }

  others = @kinds()
  :needs(others, :after(@delay()))
}

fn Parser.hours(edit self) -> Demand {
  opens = @time()
  @keyword("and")
  at = @reader
  closes = @time()
  if closes < opens { fail at.error("the second time is before the first") }

  :between(opens, closes)
}

fn Parser.delay(edit self) -> Delay {
  claim if succeeds { (old self).place().past_delay(result) == @place() }

  wait: Seconds = if @eat("wait") { @time() } else { 0 }
  if not @eat("within") { return Delay { wait } }

  at = @reader
  within = @time()
  if within < wait { fail at.error("`within` is shorter than `wait`") }

  Delay { wait, within }
}

fn Parser.kinds(edit self) -> Kinds {
  claim if succeeds { (old self).place().past_list(result, "or") == @place() }
  claim if succeeds { rules.are_listed(result, @book.kinds) }

  var kinds: Kinds = []
  loop {
    invariant is_in_list((old self).place(), kinds, "or", @place())

    at = @reader
    kind = @name("a kind of command")
    if not @book.kinds.has(kind) { fail at.error("`{kind}` isn't in a `commands` list above") }

    kinds.push(kind)
    if not @eat("or") { return kinds }
  }
}

fn Parser.time(edit self) -> Seconds {
  claim if succeeds { (old self).place().past_time(result) == @place() }

  time = parse_time(@reader.word())
    else fail @reader.error("expected a time such as 90s or 1h30m, up to {max_seconds}s")

  @reader.advance()
  time
}

fn parse_time(word: [u8]) -> Seconds? {
  claim if result is some(time) { word.size > 0 and wording.seconds_in(word, 0) == time }

  var at: Size = 0, total: Seconds = 0
  for unit in Unit.all {
    invariant if wording.seconds_in(word, at) is some(rest) {
      wording.seconds_in(word, 0) == total + rest
    }

    end = word.skip(at, digits)
    if word.get(end) != unit.letter { continue }
    count = try Seconds.of(try word[at..end].parse_digits(10))
    total = try Seconds.of(total + count * unit.seconds)
    at = end + 1
    if at == word.size { return total }
  }

  none
}

fn Parser.name(edit self, expected: Str) -> Text {
  name = @reader.name() else fail @reader.error("expected {expected}")
  @reader.advance()
  name
}

fn Parser.keyword(edit self, word: Str) {
  if not @eat(word) { fail @reader.error("expected `{word}`") }
}

fn Parser.eat(edit self, word: Str) -> Bool { @reader.eat(word) }
