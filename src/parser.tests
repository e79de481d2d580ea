import random
import ./rule_files { any_file, lay_out }

fn demand_of(body: Str) -> Demand { parse("commands a, b, c\nrule r: {body}").rules[0].demand }

// Says what's wrong with a line that follows the list of commands.
fn error_in(line: Str) -> Text {
  _ = parse("commands a, b\n{line}") catch e { return "{e.line}:{e.column} {e.message}" }
  "accepted"
}

test "a file has lists of commands, rules and comments, laid out freely" {
  book = parse("""
    # The arm
    commands warm, move,
      drill
    rule warm-first: move or drill   # Both use the arm.
      only after warm wait 1m within 1h30m
    commands UHF.pass\r
    rule quiet: never drill during UHF.pass margin 5s
    """)
  expect book.kinds.keys() == ["warm", "move", "drill", "UHF.pass"]
  expect book.rules.map(rule => rule.name) == ["warm-first", "quiet"]
  expect book.rules[0].subjects == ["move", "drill"]
  expect book.rules[0].demand == :needs(["warm"], :after(Delay { wait: 60, within: 5400 }))
  expect book.rules[1].subjects == ["drill"]
  expect book.rules[1].demand == :avoids(["UHF.pass"], 5)
}

test "each form of rule is compiled" {
  expect demand_of("never a during b or c") == :avoids(["b", "c"], 0)
  expect demand_of("a only after b") == :needs(["b"], :after(Delay {}))
  expect demand_of("a only after b wait 5s") == :needs(["b"], :after(Delay { wait: 5 }))
  expect demand_of("a followed by c within 0s") == :needs(["c"], :followed_by(Delay { within: 0 }))
  expect demand_of("a only during b") == :needs(["b"], :during)
  expect demand_of("a only between 1h and 2h") == :between(3600, 7200)
}

test error_in {
  "rule r: never a during bb"                => "2:24 `bb` isn't in a `commands` list above"
  "rule r: A only after b"                   => "2:9 `A` isn't in a `commands` list above"
  "rule r: a only after b withn 5m"          => "2:24 expected `rule`, `commands`, `state` or `set`"
  "rule r: a only after b within 1h 5m"      => "2:34 expected `rule`, `commands`, `state` or `set`"
  "rule r: a only after b wait 2s within 1s" => "2:39 `within` is shorter than `wait`"
  "rule r: a only between 2s and 1s"         => "2:31 the second time is before the first"
  "rule r: a only before b"                  => "2:16 expected `after`, `during`, `between` or `while`"
  "rule r: a after b"                        => "2:11 expected `only` or `followed by`"
  "rule r: never a only after b"             => "2:17 expected `during`"
  "rule r: never a during"                   => "2:23 expected a kind of command"
  "rule r never a during b"                  => "2:8 expected `:`"
  "rule : never a during b"                  => "2:6 expected the rule's name"
  "rule r: a only during b rule r:"          => "2:30 there's already a rule named `r`"
  "commands never"                           => "2:10 `never` can't be a kind of command"
  "commands c, rule r: never a during b"     => "2:18 expected `rule`, `commands`, `state` or `set`"
}

expect error_in("rule r: never a during b margin 5")
  == "2:33 expected a time such as 90s or 1h30m, up to 4294967295s"

test "states may share values, and a kind may set several, at either edge" {
  book = parse("""
    commands a, b
    state arm: off, never
    state a: off
    set arm to never when a or b starts
    set arm to off when a ends
    set a to off when a ends
    """)
  expect book.states
    == [State { name: "arm", values: ["off", "never"] }, State { name: "a", values: ["off"] }]
  expect book.settings == [
    Setting { state: "arm", value: "never", kinds: ["a", "b"], edge: :starts },
    Setting { state: "arm", value: "off", kinds: ["a"], edge: :ends },
    Setting { state: "a", value: "off", kinds: ["a"], edge: :ends },
  ]
}

fn state_error_in(line: Str) -> Text {
  error_in("state s: x, y state t: z set s to x when a ends\n{line}")
}

test state_error_in {
  "state s: z"                       => "3:7 there's already a state named `s`"
  "state u: x, y, x"                 => "3:16 `x` is already a value of `u`"
  "state u:"                         => "3:9 expected a value"
  "state u x"                        => "3:9 expected `:`"
  "set u to x when a ends"           => "3:5 `u` isn't declared as a `state` above"
  "set s to z when b ends"           => "3:10 `z` isn't a value of `s`"
  "set s to x when c ends"           => "3:17 `c` isn't in a `commands` list above"
  "set s to x when b"                => "3:18 expected `starts` or `ends`"
  "set s to x when a ends"           => "3:17 `a` already sets `s` when it ends"
  "set s to y when b or a ends"      => "3:22 `a` already sets `s` when it ends"
  "set s to y when b or b starts"    => "3:22 `b` already sets `s` when it starts"
  "rule r: a only while u is x"      => "3:22 `u` isn't declared as a `state` above"
  "rule r: a only while s is x or z" => "3:32 `z` isn't a value of `s`"
  "rule r: a only while s x"         => "3:24 expected `is`"
}

test parse_time {
  "0s"                   => some(0)
  "90m"                  => some(5400)
  "1h2m3s"               => some(3723)
  "1h3s"                 => some(3603)
  "4294967295s"          => some(4_294_967_295)
  "4294967296s"          => none
  "9223372036854775807h" => none
  ""                     => none
  "5"                    => none
  "m"                    => none
  "1h5"                  => none
  "5ms"                  => none
  "3s1m"                 => none
  "1m1m"                 => none
  "-5s"                  => none
  "1.5s"                 => none
}

test "no rule is lost, however the file was saved" {
  mark = each("", "\u{feff}")
  line_end = each("\n", "\r\n", "\r")
  latin_1_degree = [u8(0xb0)]
  file = concat([mark, "commands a # -40", latin_1_degree, line_end, "rule r: never a during a"])
  expect parse(file).rules.size == 1
}

test "a comment doesn't swallow a rule that an editor may show on the next line" {
  line_break = each("\u{b}", "\u{c}", "\u{85}", "\u{2028}", "\u{2029}")
  expect error_in("# Keep quiet.{line_break}rule r: never a during b")
    == "2:14 only LF or CR can end a line"
}

test "a comment can have any character that isn't a line break" {
  var refused = List<Int>()
  for code in 0..0x3000 {
    char = Char.of(u32(code)) else panic("there are no surrogates this low")
    if error_in("# {char}.") != "accepted" { refused.push(code) }
  }

  expect refused == [0xa, 0xb, 0xc, 0xd, 0x85, 0x2028, 0x2029]
}

test "a mistake's place is the one that an editor shows, however the file was saved" {
  expect parse("\u{feff}commands é") fails ParseError { line: 1, column: 10, .. }

  line_end = each("\n", "\r\n", "\r")
  expect parse("# °{line_end}{line_end}commands # °") fails ParseError { line: 3, column: 13, .. }
}

test "any file of rules compiles to just what was written, however it's laid out" (seed: u64) {
  var rng = random.new(seed)
  for _ in 0..10 {
    file = any_file(edit rng)
    expect parse(lay_out(edit rng, file.words)) == file.book
  }
}

test "a typo in any one word is refused, or else changes nothing that a rule asks" (seed: u64) {
  var rng = random.new(seed)
  file = any_file(edit rng)
  for at, word in file.words {
    var words = copy file.words
    words[at] = ["{word}x", "x{word}", "{word};", "{word}é", "\0{word}"][rng.below(5)]
    book = parse(lay_out(edit rng, words)) catch _ { continue }
    expect book.rules.map(rule => (rule.subjects, rule.demand))
      == file.book.rules.map(rule => (rule.subjects, rule.demand))
    expect book.settings == file.book.settings
  }
}
