// Compiles the text of a rover's rules.
//
//   file   = { "commands" names | "state" name ":" names | "set" change | "rule" name ":" body }
//   change = name "to" name "when" kinds ( "starts" | "ends" )
//   body   = "never" kinds "during" kinds [ "margin" time ]
//          | kinds "only" "after" kinds delay
//          | kinds "followed" "by" kinds delay
//          | kinds "only" "during" kinds
//          | kinds "only" "between" time "and" time
//          | kinds "only" "while" name "is" name { "or" name } [ "for" time ]
//   names  = name { "," name }
//   kinds  = name { "or" name }
//   delay  = [ "wait" time ] [ "within" time ]

import scan { ParseError }
import ./reader { Reader }
import ./rules { Condition, Delay, Demand, Edge, Kinds, Rule, Rulebook, Setting, State }
import ./seconds { Seconds, max_seconds }
import ./wording { Outline, Place, Statement }

const digits = ascii_set("0123456789")

// In the order that they're written, as in 1h30m15s.
table Unit | letter: u8 | seconds: Int {
  hour     | 'h'        | 3600
  minute   | 'm'        | 60
  second   | 's'        | 1
}

type Parser { reader: Reader, book: Rulebook = Rulebook {} }
  claim every method {
    @reader.file == old @reader.file and @reader.start >= old @reader.start
  }

spec fn Parser.place(self) -> Place { @reader.place() }

pub fn parse(file: [u8]) -> Rulebook fails ParseError {
  claim if succeeds { wording.says(file, result) and result.makes_sense() }

  var parser = Parser { reader: Reader(file) }
  spec var statements: List<Statement> = []
  while parser.reader.remaining() > 0 {
    decreases parser.reader.remaining()
    invariant wording.first_place(file).past_statements(statements) == parser.place()
    invariant parser.reader.file == file
    invariant (Outline { statements }).has_just(parser.book)
    invariant parser.book.makes_sense()

    if parser.eat("commands") {
      kinds = parser.new_kinds()
      parser.book.kinds.extend(kinds)
      spec statements += [:commands(kinds)]
    } else if parser.eat("state") {
      state = parser.new_state()
      spec statements += [:state(state)]
      parser.book.states.push(state)
    } else if parser.eat("set") {
      setting = parser.setting()
      spec statements += [:set(setting)]
      parser.book.settings.push(setting)
    } else if parser.eat("rule") {
      rule = parser.rule()
      spec statements += [:rule(rule)]
      parser.book.rules.push(rule)
    } else {
      fail parser.reader.error("expected `rule`, `commands`, `state` or `set`")
    }
  }

  parser.book
}

fn Parser.new_kinds(edit self) -> Kinds {
  claim if succeeds { (old self).place().past_list(result, ",") == @place() }

  var kinds: Kinds = []
  loop {
    invariant is_in_list((old self).place(), kinds, ",", @place())

    at = @reader
    kind = @name("a kind of command")
    if kind == "never" { fail at.error("`never` can't be a kind of command") }

    kinds.push(kind)
    if not @eat(",") { return kinds }
  }
}

// Whether `now` is where a list's next name would be, if it began at `start` with these.
spec fn is_in_list(start: Place, names: [Text], separator: [u8], now: Place) -> Bool {
  if names.is_empty() {
    start == now
  } else {
    start.past_list(names, separator)?.past(separator) == now
  }
}

fn Parser.new_state(edit self) -> State {
  claim if succeeds { (old self).place().past_state(result) == @place() }
  claim if succeeds {
    every state in @book.states { state.name != result.name }
  }

  at = @reader
  name = @name("the state's name")
  if @book.states.any(state => state.name == name) {
    fail at.error("there's already a state named `{name}`")
  }

  @keyword(":")
  values = @new_values(name)
  State { name, values }
}

fn Parser.new_values(edit self, state: Str) -> List<Text> {
  claim if succeeds { (old self).place().past_list(result, ",") == @place() }

  var values = List<Text>()
  loop {
    invariant is_in_list((old self).place(), values, ",", @place())

    at = @reader
    value = @name("a value")
    if values.has(value) { fail at.error("`{value}` is already a value of `{state}`") }

    values.push(value)
    if not @eat(",") { return values }
  }
}

fn Parser.setting(edit self) -> Setting {
  claim if succeeds { (old self).place().past_setting(result) == @place() }
  claim if succeeds { result.makes_sense(@book.kinds, @book.states) }

  state = @state()
  @keyword("to")
  value = @value(state)
  @keyword("when")
  first_kind = @reader
  kinds = @kinds()
  setting = Setting { state: state.name, value, kinds, edge: @edge() }
  check_set_once(setting, @book.settings, first_kind)
  setting
}

fn Parser.edge(edit self) -> Edge {
  if @eat("starts") { return :starts }
  if @eat("ends") { return :ends }
  fail @reader.error("expected `starts` or `ends`")
}

// A clash only shows once the edge has been read, so this goes back over the kinds to place it.
fn check_set_once(setting: Setting, earlier: [Setting], first_kind: Reader) {
  var at = first_kind
  for count, kind in setting.kinds {
    is_set_above = earlier.any(other => {
      other.state == setting.state and other.edge == setting.edge and other.kinds.has(kind)
    })

    if is_set_above or setting.kinds[..count].has(kind) {
      fail at.error("`{kind}` already sets `{setting.state}` when it {setting.edge.name}")
    }

    at.advance()
    _ = at.eat("or")
  }
}

fn Parser.state(edit self) -> State {
  claim if succeeds {
    (old self).place().past(result.name) == @place() and @book.states.has(result)
  }

  at = @reader
  name = @name("a state")
  @book.states.first_where(state => state.name == name)
    else fail at.error("`{name}` isn't declared as a `state` above")
}

fn Parser.value(edit self, state: State) -> Text {
  at = @reader
  value = @name("a value")
  if not state.values.has(value) { fail at.error("`{value}` isn't a value of `{state.name}`") }

  value
}

fn Parser.rule(edit self) -> Rule {
  claim if succeeds { (old self).place().past_rule(result) == @place() }
  claim if succeeds {
    result.makes_sense(@book.kinds, @book.states)
      and every rule in @book.rules { rule.name != result.name }
  }

  at = @reader
  name = @name("the rule's name")
  if @book.rules.any(rule => rule.name == name) {
    fail at.error("there's already a rule named `{name}`")
  }

  @keyword(":")
  is_ban = @eat("never")
  subjects = @kinds()
  demand = if is_ban { @ban() } else { @requirement() }
  Rule { name, subjects, demand }
}

fn Parser.ban(edit self) -> Demand {
  claim if succeeds { (old self).place().past_demand(result) == @place() }

  @keyword("during")
  others = @kinds()
  :avoids(others, if @eat("margin") { @time() } else { 0 })
}

fn Parser.requirement(edit self) -> Demand {
  claim if succeeds { (old self).place().past_demand(result) == @place() }
  claim if succeeds {
    result is not :avoids(_, _) and result.makes_sense(@book.kinds, @book.states)
  }

  if @eat("followed") {
    @keyword("by")
    others = @kinds()
    return :needs(others, :followed_by(@delay()))
  }

  if not @eat("only") { fail @reader.error("expected `only` or `followed by`") }
  if @eat("during") { return :needs(@kinds(), :during) }
  if @eat("between") { return @hours() }
  if @eat("while") { return :only_while(@condition()) }
  if not @eat("after") {
    fail @reader.error("expected `after`, `during`, `between` or `while`")
  }

  others = @kinds()
  :needs(others, :after(@delay()))
}

fn Parser.hours(edit self) -> Demand {
  opens = @time()
  @keyword("and")
  at = @reader
  closes = @time()
  if closes < opens { fail at.error("the second time is before the first") }

  :between(opens, closes)
}

fn Parser.condition(edit self) -> Condition {
  claim if succeeds { (old self).place().past_condition(result) == @place() }
  claim if succeeds { result.makes_sense(@book.states) }

  state = @state()
  @keyword("is")
  allowed = @values(state)
  Condition { state: state.name, allowed, lead: if @eat("for") { @time() } else { 0 } }
}

fn Parser.values(edit self, state: State) -> List<Text> {
  claim if succeeds { (old self).place().past_list(result, "or") == @place() }
  claim if succeeds {
    every value in result { state.values.has(value) }
  }

  var values = List<Text>()
  loop {
    invariant is_in_list((old self).place(), values, "or", @place())

    values.push(@value(state))
    if not @eat("or") { return values }
  }
}

fn Parser.delay(edit self) -> Delay {
  claim if succeeds { (old self).place().past_delay(result) == @place() }

  wait: Seconds = if @eat("wait") { @time() } else { 0 }
  if not @eat("within") { return Delay { wait } }

  at = @reader
  within = @time()
  if within < wait { fail at.error("`within` is shorter than `wait`") }

  Delay { wait, within }
}

fn Parser.kinds(edit self) -> Kinds {
  claim if succeeds { (old self).place().past_list(result, "or") == @place() }
  claim if succeeds { rules.are_listed(result, @book.kinds) }

  var kinds: Kinds = []
  loop {
    invariant is_in_list((old self).place(), kinds, "or", @place())

    at = @reader
    kind = @name("a kind of command")
    if not @book.kinds.has(kind) { fail at.error("`{kind}` isn't in a `commands` list above") }

    kinds.push(kind)
    if not @eat("or") { return kinds }
  }
}

fn Parser.time(edit self) -> Seconds {
  claim if succeeds { (old self).place().past_time(result) == @place() }

  time = parse_time(@reader.word())
    else fail @reader.error("expected a time such as 90s or 1h30m, up to {max_seconds}s")

  @reader.advance()
  time
}

fn parse_time(word: [u8]) -> Seconds? {
  claim if result is some(time) { word.size > 0 and wording.seconds_in(word, 0) == time }

  var at: Size = 0, total: Seconds = 0
  for unit in Unit.all {
    invariant if wording.seconds_in(word, at) is some(rest) {
      wording.seconds_in(word, 0) == total + rest
    }

    end = word.skip(at, digits)
    if word.get(end) != unit.letter { continue }
    count = try Seconds.of(try word[at..end].parse_digits(10))
    total = try Seconds.of(total + count * unit.seconds)
    at = end + 1
    if at == word.size { return total }
  }

  none
}

fn Parser.name(edit self, expected: Str) -> Text {
  name = @reader.name() else fail @reader.error("expected {expected}")
  @reader.advance()
  name
}

fn Parser.keyword(edit self, word: Str) {
  if not @eat(word) { fail @reader.error("expected `{word}`") }
}

fn Parser.eat(edit self, word: Str) -> Bool { @reader.eat(word) }
