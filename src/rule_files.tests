// Makes up files of rules, along with what each should compile to. It calls none of the parser.

import random { Rng }
import ./rules { Condition, Delay, Demand, Edge, Kinds, Rule, Rulebook, Setting, State }
import ./seconds { Seconds, max_seconds }

pub data RuleFile { words: List<Text> = [], book: Rulebook = Rulebook {} }

// Most of these are easy to take for a keyword, a time or each other.
const names: List<Text> = """
  a A ab a.b a-b _ 5s or order only after during between and by followed margin wait within
  rule commands nevermore state set to when starts ends while is for
  """.words()
  .map(word => copy word)

const separators: List<Text> = [
  " ",
  " ",
  "\t ",
  "\n",
  "\r\n",
  "\r",
  "#\n",
  " # or a within 5s\r",
  "# -40 °C # rule x:\r\n",
]

pub fn any_file(edit rng: Rng) -> RuleFile {
  var file = RuleFile {}
  for _ in 0..rng.below(16) {
    name = pick(edit rng, names)
    if file.book.kinds.is_empty() or rng.chance(0.2) {
      file.add_commands(edit rng)
    } else if rng.chance(0.2) and file.book.states.all(state => state.name != name) {
      file.add_state(edit rng, name)
    } else if rng.chance(0.3) and not file.book.states.is_empty() {
      file.add_setting(edit rng)
    } else if file.book.rules.all(rule => rule.name != name) {
      file.add_rule(edit rng, name)
    }
  }

  file
}

// Joins words with spaces, line ends and comments, or with nothing beside a comma or a colon.
pub fn lay_out(edit rng: Rng, words: [Text]) -> Text {
  var text: Text = if rng.chance(0.2) { "\u{feff}" } else { "" }
  for at, word in words {
    may_touch = at == 0 or word is "," | ":" or words[at - 1] is "," | ":"
    if not may_touch or rng.chance(0.5) { text += pick(edit rng, separators) }
    text += word
  }

  text + pick(edit rng, ["", "\n", " # margin 1s"])
}

fn pick(edit rng: Rng, choices: [Text]) -> Text { choices[rng.below(choices.size)] }

fn pick_distinct(edit rng: Rng, choices: [Text]) -> List<Text> {
  Set.of(List.filled_by(1 + rng.below(4), _ => pick(edit rng, choices))).keys()
}

fn RuleFile.say(edit self, phrase: Str) {
  for word in phrase.words() { @words.push(word) }
}

fn RuleFile.add_commands(edit self, edit rng: Rng) {
  @say("commands")
  kinds = @add_list(edit rng, names, ",")
  @book.kinds.extend(kinds)
}

fn RuleFile.add_state(edit self, edit rng: Rng, name: Str) {
  values = pick_distinct(edit rng, names)
  @say("state {name} : {values.join(" , ")}")
  @book.states.push(State { name, values })
}

fn RuleFile.add_setting(edit self, edit rng: Rng) {
  state = @book.states[rng.below(@book.states.size)]
  edge = Edge.all[rng.below(2)]
  taken = @book.settings.filter(other => other.state == state.name and other.edge == edge)
  free = @book.kinds.keys().filter(kind => not taken.any(other => other.kinds.has(kind)))
  if free.is_empty() { return }

  value = pick(edit rng, state.values)
  kinds = pick_distinct(edit rng, free)
  @say("set {state.name} to {value} when {kinds.join(" or ")} {edge.name}")
  @book.settings.push(Setting { state: state.name, value, kinds, edge })
}

fn RuleFile.add_rule(edit self, edit rng: Rng, name: Str) {
  form = rng.below(if @book.states.is_empty() { 5 } else { 6 })
  @say("rule {name} :")
  if form == 0 { @say("never") }
  subjects = @add_kinds(edit rng)
  @say(["during", "only after", "followed by", "only during", "only between", "only while"][form])
  demand: Demand = match form {
    0 => :avoids(@add_kinds(edit rng), @add_option(edit rng, "margin", 0) else 0)
    1 => :needs(@add_kinds(edit rng), :after(@add_delay(edit rng)))
    2 => :needs(@add_kinds(edit rng), :followed_by(@add_delay(edit rng)))
    3 => :needs(@add_kinds(edit rng), :during)
    4 => {
      opens = @add_time(edit rng, 0)
      @say("and")
      :between(opens, @add_time(edit rng, opens))
    }
    else => :only_while(@add_condition(edit rng))
  }

  @book.rules.push(Rule { name, subjects, demand })
}

fn RuleFile.add_condition(edit self, edit rng: Rng) -> Condition {
  state = @book.states[rng.below(@book.states.size)]
  @say("{state.name} is")
  allowed = @add_list(edit rng, state.values, "or")
  Condition { state: state.name, allowed, lead: @add_option(edit rng, "for", 0) else 0 }
}

fn RuleFile.add_kinds(edit self, edit rng: Rng) -> Kinds {
  @add_list(edit rng, @book.kinds.keys(), "or")
}

fn RuleFile.add_list(edit self, edit rng: Rng, choices: [Text], separator: Str) -> Kinds {
  kinds = List.filled_by(1 + rng.below(5), _ => pick(edit rng, choices))
  @say(kinds.join(" {separator} "))
  kinds
}

fn RuleFile.add_delay(edit self, edit rng: Rng) -> Delay {
  wait: Seconds = @add_option(edit rng, "wait", 0) else 0
  Delay { wait, within: @add_option(edit rng, "within", wait) }
}

fn RuleFile.add_option(edit self, edit rng: Rng, keyword: Str, least: Seconds) -> Seconds? {
  if rng.chance(0.4) { return none }
  @say(keyword)
  @add_time(edit rng, least)
}

// It splits the time among the units in any way, so 5400 may be 90m or 1h0m01800s.
fn RuleFile.add_time(edit self, edit rng: Rng, least: Seconds) -> Seconds {
  extra = [0, 1, 60 * rng.below(100), 3600 * rng.below(30), rng.below(1 << 32), 1 << 32]
  total = min(least + extra[rng.below(extra.size)], max_seconds)
  var word = "", left = total
  for (unit, size) in [("h", 3600), ("m", 60)] {
    count = if rng.chance(0.7) { left / size } else { rng.below(left / size + 1) }
    if rng.chance(0.3) { continue }
    word += "{count}{unit}"
    left -= count * size
  }

  if left > 0 or word.is_empty() { word += "{left.zero_pad(rng.below(4))}s" }
  @say(word)
  total
}
