import random
import ./src/samples {
  any_rules, any_start, any_state_rules, careless_draft, command, small_draft, with_usual,
}

// Each rule is checked below these lines, unless its test compiles a whole file.
const declarations = """
  commands drive, drill, pass, warm, move, photo, heat, log
  commands stow, unstow, heat_on, heat_off, fire, safe, arm, prime, disarm
  state arm: stowed, moving, out
  set arm to moving when stow or unstow starts
  set arm to stowed when stow ends
  set arm to out when unstow ends
  state heater: off, on
  set heater to on when heat_on ends
  set heater to off when heat_off ends
  state pyro: off, armed
  set pyro to armed when arm ends
  set pyro to armed when prime starts
  set pyro to off when disarm ends
  """

const quiet = "never drill during pass"
const while_stowed = "drive or unstow only while arm is stowed"
const while_heated = "photo only while heater is on for 10m"
const while_armed = "fire only while pyro is armed"

const arm_stowed = RawState { name: "arm", values: ["stowed"] }
const arm_out = RawState { name: "arm", values: ["out"] }
const heater_off = RawState { name: "heater", values: ["off"] }
const heater_on = RawState { name: "heater", values: ["on"] }
const pyro_off = RawState { name: "pyro", values: ["off"] }
const pyro_armed = RawState { name: "pyro", values: ["armed"] }
const parked: [RawState] = [arm_stowed, heater_off, pyro_off]

fn findings_for(
  rule: Str,
  commands: [Command],
  start: [RawState] = parked,
  effort: u32 = default_effort,
) -> List<Finding> {
  Rules.compile("{declarations}\nrule r: {rule}").check_from(Sequence(commands), start, effort)
}

fn broken_by(at: Size, take example: List<Int>) -> Finding {
  Finding { rule: "r", command: at, other: none, example }
}

fn blame(at: Size, value: Str?, setter: Size?, take example: List<Int>) -> Finding {
  Finding { ..broken_by(at, example), value, setter }
}

fn clash(at: Size, other: Size, take example: List<Int>) -> Finding {
  Finding { ..broken_by(at, example), other }
}

// Such as "arm: out, heater: off or on".
fn ending_of(commands: [Command], start: [RawState] = parked) -> Text {
  states = Rules.compile(declarations).ending_values(Sequence(commands), start)
  states.map(state => "{state.name}: {state.values.join(" or ")}").join(", ")
}

fn track_of(kinds: [Str], seconds: Int) -> List<Command> {
  kinds.map(kind => command("main", kind, seconds, seconds))
}

// ## Compiling and refusing

test "a mistake in the rules is reported with its place" {
  expect Rules.compile("commands drill\nrule quiet: never drill during pass") fails RuleError {
    line: 2,
    column: 32,
    message: "`pass` isn't in a `commands` list above",
  }
}

test "a mistake about a state is refused at its line" {
  line = each(
    "rule r: drive only while arm is stowd",
    "rule r: drive only while arm is on",
    "set mast to up when photo starts",
    "set arm to out when stow ends",
    "state arm: up, down",
  )
  expect Rules.compile("{declarations}\n{line}") fails RuleError { line: 14, .. }
}

test "kinds can still have the names of the words for states" {
  rulebook = Rules.compile("commands state, while, set rule for: while only after state or set")
  expect rulebook.check(Sequence(track_of(["state", "while"], 1))) == []
  expect rulebook.check(Sequence(track_of(["while", "set"], 1))).size == 1
}

test "a command of a misspelled kind is refused" {
  commands = track_of(["drive", "dril.1"], 1)
  expect Rules.compile(declarations).check(Sequence(commands)) fails DraftError {
    mistake: :unknown_kind,
    command: 1,
    message: "`dril.1` is a `dril`, which the rules don't list",
  }
}

test "a check refuses a misspelled starting value, even for an empty draft" {
  expect findings_for(
    while_stowed,
    [],
    [RawState { name: "arm", values: ["stowd"] }],
  ) fails StartError { mistake: :unknown_value, entry: 0, .. }
}

test "there are no ending values for a misspelled kind or starting value" {
  expect ending_of(track_of(["drive", "stw"], 1)) fails DraftError {
    mistake: :unknown_kind,
    command: 1,
    ..,
  }

  expect ending_of([], [RawState { name: "arm", values: ["stowd"] }]) fails StartError {
    mistake: :unknown_value,
    entry: 0,
    ..,
  }
}

test "an unknown kind is refused first, and then the first wrong starting value" {
  start = [RawState { name: "arm", values: ["stowd"] }, RawState { name: "mast", values: ["up"] }]
  typo = track_of(["dril"], 1)
  expect findings_for(quiet, typo, start) fails DraftError {
    mistake: :unknown_kind,
    command: 0,
    ..,
  }

  expect ending_of(typo, start) fails DraftError { mistake: :unknown_kind, command: 0, .. }

  drill = track_of(["drill"], 1)
  expect findings_for(quiet, drill, start) fails StartError {
    mistake: :unknown_value,
    entry: 0,
    ..,
  }

  expect ending_of(drill, start) fails StartError { mistake: :unknown_value, entry: 0, .. }
}

// ## Timelines and gaps

test "a timeline needs a duration for each command, within its range" {
  sequence = Sequence([command("arm", "warm", 5, 9), command("arm", "move", 1, 2)])
  expect sequence.timeline([9, 1]) == [Span { start: 0, end: 9 }, Span { start: 9, end: 10 }]
  expect sequence.timeline([each(4, 10), 1]) is none
  expect sequence.timeline([9]) is none
}

test "there's no gap to a command that isn't in the draft" {
  sequence = Sequence([command("arm", "warm", 5, 9)])
  expect sequence.gap(:day_start, :end(0)) == Gap { least: 5, most: 9 }
  expect sequence.gap(:day_start, :end(1)) is none
  expect sequence.gap(:start(1), :end(0)) is none
}

// ## Rules about timing

test "a draft is flagged until it's mended" {
  rulebook = Rules.compile("""
    {declarations}
    rule warm_first: move or drill only after warm within 30m
    rule quiet: {quiet}
    """)
  expect rulebook.check(Sequence([])) == []

  var commands = [
    command("main", "drive", 300, 900),
    command("main", "drill", 200, 400),
    command("heat", "warm", 250, 350),
    command("radio", "pass", 500, 600, not_before: 1200),
  ]
  expect rulebook.check(Sequence(commands)) == [
    Finding { rule: "warm_first", command: 1, other: none, example: [300, 400, 350, 600] },
    Finding { rule: "quiet", command: 1, other: 3, example: [801, 400, 350, 600] },
  ]

  commands[1].waits_for = ["warm"]
  commands[3].not_before = 1300
  expect rulebook.check(Sequence(commands)) == []
}

test "each of two clashing drills is flagged, even if their tracks only differ in case" {
  var commands = [command("main", "drill.1", 10, 10), command("Main", "drill.2", 10, 10)]
  expect findings_for("never drill during drill", commands)
    == [clash(0, 1, [10, 10]), clash(1, 0, [10, 10])]

  commands[1].track = "main"
  expect findings_for("never drill during drill", commands) == []
}

test "an instant may fall between two passes that touch, unless the rule has a margin" {
  commands = track_of(["pass.1", "pass.2"], 600) + [command("side", "drill", 0, 0, not_before: 600)]
  expect findings_for(quiet, commands) == []
  expect findings_for("{quiet} margin 1s", commands)
    == [clash(2, 0, [600, 600, 0]), clash(2, 1, [600, 600, 0])]
}

test "one heating has to cover the whole photo, even if two of them touch" {
  second = each(540, 541, 599, 600)
  commands =
    track_of(["heat.1", "heat.2"], 600) + [command("mast", "photo", 60, 60, not_before: second)]
  expect findings_for("photo only during heat", commands)
    == if second is 541 | 599 { [broken_by(2, [600, 600, 60])] } else { [] }
}

test "times of day don't wrap at 24 hours" {
  photo = command("main", "photo", 60, 60, not_before: 118_800)
  expect findings_for("photo only between 8h and 17h", [photo]) == [broken_by(0, [60])]
  expect findings_for("photo only between 32h and 41h", [photo]) == []
}

test "the largest times work to the second" {
  most = 4_294_967_295
  rulebook = Rules.compile("commands a, b, c rule r: c only after a wait {most}s within {most}s")
  sequence = Sequence([
    command("main", "a", most, most, not_before: most),
    command("main", "b.1", most, most),
    command("main", "b.2", 0, most),
    command("main", "c", most, most),
  ])
  expect rulebook.check(sequence)[0].example == [most, most, 1, most]
}

// ## Order and instants

test "firing before arming is flagged, though neither takes any time" {
  fire = command("main", "fire", 0, 0)
  arm = command("main", "arm", 0, 0)
  expect findings_for("fire only after arm", [fire, arm]) == [broken_by(0, [0, 0])]
  expect findings_for("fire only after arm", [arm, fire]) == []
}

test "order carries through other commands, and across tracks" {
  commands = [
    command("pyro", "arm", 0, 0, waits_for: ["log"]),
    command("main", "fire", 0, 0),
    command("main", "log", 0, 0),
  ]
  expect findings_for("fire only after arm", commands) == [broken_by(1, [0, 0, 0])]
}

test "where neither waits on the other, the seconds alone decide for one that may take time" {
  fire = command("main", "fire", 0, 1, not_before: 100)
  arm = command("pyro", "arm", 0, 0, not_before: 100)
  expect findings_for("fire only after arm", each([fire, arm], [arm, fire])) == []
}

test "arming afterward doesn't make up for arming too early" {
  var commands = [
    command("main", "arm.1", 0, 0),
    command("main", "log", 5, 11),
    command("main", "fire", 0, 0),
    command("main", "arm.2", 0, 0),
  ]
  expect findings_for("fire only after arm within 10s", commands) == [broken_by(2, [0, 11, 0, 0])]

  commands[1].longest = 10
  expect findings_for("fire only after arm within 10s", commands) == []
}

test "a command that's ruled out for one firing still serves another" {
  commands = [
    command("main", "fire.1", 0, 0),
    command("main", "safe", 0, 0),
    command("main", "fire.2", 0, 0),
  ]
  expect findings_for("fire followed by safe within 10s", commands) == [broken_by(2, [0, 0, 0])]
}

test "a photo just before or just after the heating in its track isn't during it" {
  var commands = [
    command("main", "photo.1", 0, 0),
    command("main", "heat", 600, 600),
    command("main", "photo.2", 0, 0),
  ]
  expect findings_for("photo only during heat", commands)
    == [broken_by(0, [0, 600, 0]), broken_by(2, [0, 600, 0])]

  commands[1].track = "thermal"
  expect findings_for("photo only during heat", commands)
    == [broken_by(0, [0, 600, 0]), broken_by(2, [0, 600, 0])]

  commands[0].not_before = 1
  expect findings_for("photo only during heat", commands) == []
}

test "an instant is only during a command if it's clear of both its edges" {
  second = each(0, 1, 599, 600)
  commands = [command("a", "fire", 0, 0, not_before: second), command("b", "warm", 600, 600)]
  expect findings_for("fire only during warm", commands)
    == if second is 0 | 600 { [broken_by(0, [0, 600])] } else { [] }
}

// Two tracks, each with an instant of each of these kinds.
fn twin_tracks(kinds: [Str]) -> List<Command> {
  ["a", "b"].flat_map(track => kinds.map(kind => command(track, "{kind}.{track}", 0, 0)))
}

// An `arm` takes no time and arms as it ends. A `prime` takes some, and arms as it starts.
test "two tracks that each fire before they arm don't serve each other" {
  (kind, seconds) = each(("arm", 0), ("prime", 5))
  var commands = twin_tracks(["fire", kind])
  for at in [1, 3] {
    commands[at] = Command { ..commands[at], shortest: seconds, longest: seconds }
  }

  example: List<Int> = [0, seconds, 0, seconds]
  expect findings_for("fire only {each("after", "during")} {kind}", commands)
    == [broken_by(0, example), broken_by(2, example)]
  expect findings_for(while_armed, commands)
    == [blame(0, "off", none, example), blame(2, "off", none, example)]
}

test "two tracks that each make safe before they fire don't serve each other" {
  expect findings_for("fire followed by safe", twin_tracks(["safe", "fire"]))
    == [broken_by(1, [0, 0, 0, 0]), broken_by(3, [0, 0, 0, 0])]
}

test "two tracks of instants pass if each is in the right order" {
  rule = each("fire followed by safe", "fire only after arm", while_armed)
  expect findings_for(rule, twin_tracks(["arm", "fire", "safe"])) == []
}

test "an instant in the same second only serves one that waits on it" {
  rule = each("fire only after arm", while_armed)
  fire = command("a", "fire", 0, 0, not_before: 100)
  arm = command("b", "arm", 0, 0, not_before: 100)
  expect findings_for(rule, [fire, arm]).map(finding => finding.command) == [0]
  expect findings_for(rule, [Command { ..fire, waits_for: ["arm"] }, arm]) == []
  expect findings_for(rule, [fire, Command { ..arm, not_before: 99 }]) == []
  expect findings_for(rule, [fire, command("b", "arm", 100, 100)]) == []
  expect findings_for(rule, [Command { ..fire, longest: 1 }, arm]) == []
}

test "an instant is flagged if just one timing puts its partner in the same second" {
  rule = each("fire only after arm", while_armed)
  var commands = [
    command("a", "log", 90, 100),
    command("a", "arm", 0, 0),
    command("b", "fire", 0, 0, not_before: 100),
  ]
  expect findings_for(rule, commands) is [finding]
    and finding.command == 2
    and finding.example == [100, 0, 0]

  commands[0].longest = 99
  expect findings_for(rule, commands) == []
}

test "an instant heeds a wrong value in its own second, but not the instant that mends it" {
  commands = [command("a", "disarm", 0, 0), command("a", "arm", 0, 0), command("b", "fire", 0, 0)]
  expect findings_for(while_armed, commands, [pyro_armed]) == [blame(2, "off", 0, [0, 0, 0])]
  expect findings_for(while_armed, commands[1..], [pyro_armed]) == []
}

test "a stow that waits on a drive doesn't count for it, though neither takes any time" {
  expect findings_for(while_stowed, track_of(["drive", "stow"], 0), [arm_out])
    == [blame(0, "out", none, [0, 0])]
  expect findings_for(while_stowed, track_of(["stow", "drive"], 0), [arm_out]) == []
  expect findings_for(
    while_stowed,
    [command("a", "drive", 0, 0), command("b", "stow", 0, 0)],
    [arm_out],
  ) == [blame(0, "moving", 1, [0, 0])]
}

// ## Rules about states

test "an unstow undoes a stow, and the next day starts with the arm out" {
  expect findings_for(while_stowed, track_of(["stow", "unstow", "drive"], 60))
    == [blame(2, "out", 1, [60, 60, 60])]

  second_day = track_of(["unstow", "stow", "drive"], 60)
  expect findings_for(while_stowed, second_day) == []
  expect findings_for(while_stowed, second_day, [arm_out]) == [blame(0, "out", none, [60, 60, 60])]
}

test "a drive passes only if every starting value is allowed" {
  drive = track_of(["drive"], 60)
  expect findings_for(while_stowed, drive) == []
  expect findings_for(while_stowed, drive, [RawState { name: "arm", values: ["stowed", "out"] }])
    == [blame(0, "out", none, [60])]
  expect findings_for(while_stowed, drive, []) == [blame(0, "moving", none, [60])]
}

test "a change during a drive is flagged, unless it's in the second that the drive ends" {
  var commands = [command("a", "drive", 100, 201), command("b", "unstow", 60, 60, not_before: 200)]
  expect findings_for(while_stowed, commands) == [blame(0, "moving", 1, [201, 60])]

  commands[0].longest = 200
  expect findings_for(while_stowed, commands) == []
}

test "a wrong value counts even if it's undone at once" {
  var commands = [
    command("a", "photo", 30, 30, not_before: 600),
    command("b", "heat_off", 0, 0, not_before: 629),
    command("b", "heat_on", 0, 0),
  ]
  expect findings_for(while_heated, commands, [heater_on]) == [blame(0, "off", 1, [30, 0, 0])]

  commands[1].not_before = 630
  expect findings_for(while_heated, commands, [heater_on]) == []
}

test "a photo that's too early in the day has a value only if that's a cause too" {
  photo = command("a", "photo", 30, 30, not_before: 599)
  expect findings_for(while_heated, [photo], [heater_on]) == [blame(0, none, none, [30])]
  expect findings_for(while_heated, [photo]) == [blame(0, "off", none, [30])]
  expect findings_for(while_heated, [photo, command("b", "heat_off", 0, 9999)], [heater_on])
    == [blame(0, "off", 1, [30, 628])]
}

fn heater_tie() -> List<Command> {
  [
    command("a", "heat_on", 0, 0, not_before: 100),
    command("b", "heat_off", 0, 0, not_before: 100),
    command("c", "photo", 30, 30, not_before: 700),
  ]
}

test "changes in one second could come in either order, unless one waits" {
  var commands = heater_tie()
  expect findings_for(while_heated, commands) == [blame(2, "off", 1, [0, 0, 30])]

  commands[0].waits_for = ["heat_off"]
  expect findings_for(while_heated, commands) == []
}

// The `heat_off` takes at most 5 seconds.
fn heater_race(longest_log: Int, shortest_on: Int) -> List<Command> {
  [
    command("a", "log", 0, longest_log),
    command("b", "heat_off", 1, 5, waits_for: ["log"]),
    command("c", "heat_on", shortest_on, 10, waits_for: ["log"]),
    command("d", "photo", 30, 30, not_before: longest_log + 1000),
  ]
}

test "a race between two changes is flagged only if the wrong one can win" {
  longest_log = each(1000, 4_000_000_000)
  expect findings_for(while_heated, heater_race(longest_log, 6)) == []
  expect findings_for(while_heated, heater_race(longest_log, 5))
    == [blame(3, "off", 1, [longest_log, 5, 5, 30])]
}

test "among several rules, each finding names its own, and a rule that's kept adds none" {
  rulebook = Rules.compile("""
    {declarations}
    rule quiet: {quiet}
    rule early: photo only between 0s and 100s
    rule warm_first: move only after warm
    rule tucked: {while_stowed}
    rule heated: {while_heated}
    """)
  expect rulebook.check(Sequence(track_of(["drive"], 60)))
    == [Finding { ..blame(0, "moving", none, [60]), rule: "tucked" }]
  expect rulebook.check_from(Sequence(heater_tie()), parked) == [
    Finding { ..broken_by(2, [0, 0, 30]), rule: "early" },
    Finding { ..blame(2, "off", 1, [0, 0, 30]), rule: "heated" },
  ]
  expect rulebook.check_from(Sequence(drill_before_pass()), parked)
    == [Finding { ..clash(1, 3, [801, 400, 20, 600, 8]), rule: "quiet" }]
}

// ## Ending values

test "a state ends as its last change leaves it" {
  seconds = each(60, 0)
  expect ending_of(track_of(["stow", "unstow", "drive"], seconds))
    == "arm: out, heater: off, pyro: off"
  expect ending_of(track_of(["unstow", "stow", "drive"], seconds))
    == "arm: stowed, heater: off, pyro: off"
}

test "a state that nothing sets ends as it could start, in declared order" {
  drive = track_of(["drive"], 60)
  expect ending_of(drive, [
    pyro_off,
    heater_off,
    RawState { name: "arm", values: ["out", "stowed"] },
  ]) == "arm: stowed or out, heater: off, pyro: off"
  expect ending_of(drive, [])
    == "arm: stowed or moving or out, heater: off or on, pyro: off or armed"
}

test "either of two changes in one second may be the last, unless one waits" {
  var commands = heater_tie()
  expect ending_of(commands) == "arm: stowed, heater: off or on, pyro: off"

  commands[0].waits_for = ["heat_off"]
  expect ending_of(commands) == "arm: stowed, heater: on, pyro: off"
}

test "a delay that two changes share can't make the quicker one the last" {
  longest_log = each(1000, 4_000_000_000)
  expect ending_of(heater_race(longest_log, 6)) == "arm: stowed, heater: on, pyro: off"
  expect ending_of(heater_race(longest_log, 5)) == "arm: stowed, heater: off or on, pyro: off"
}

// ## Usual durations

fn drill_before_pass() -> List<Command> {
  [
    command("a", "drive", 790, 801, usual: 795),
    command("a", "drill", 390, 400, usual: 395),
    command("a", "log.1", 10, 30, usual: 20),
    command("b", "pass", 600, 600, not_before: 1200),
    command("c", "log.2", 5, 15, usual: 8),
  ]
}

test "a command that a finding doesn't involve takes its usual duration, if it has one" {
  var commands = drill_before_pass()
  expect findings_for(quiet, commands) == [clash(1, 3, [801, 400, 20, 600, 8])]

  commands[4].usual = none
  expect findings_for(quiet, commands) == [clash(1, 3, [801, 400, 20, 600, 15])]

  for edit item in commands { item.usual = none }
  expect findings_for(quiet, commands) == [clash(1, 3, [801, 400, 30, 600, 15])]
}

test "a draft that has usual durations passes, and has its gaps, by its ranges" {
  var commands = drill_before_pass()
  commands[0].longest = 800
  expect findings_for(quiet, commands) == []
  expect Sequence(commands).gap(:end(1), :start(3)) == Gap { least: 0, most: 20 }
}

test "a wait across tracks involves a command, and a usual duration may be 0" {
  commands = [
    command("a", "log.1", 10, 71, usual: 20),
    command("b", "photo", 30, 30, waits_for: ["log.1"]),
    command("a", "log.2", 0, 9, usual: 0),
  ]
  expect findings_for("photo only between 0s and 100s", commands) == [broken_by(1, [71, 30, 0])]
}

test "a warm-up that comes after its move takes its usual duration" {
  commands = [command("a", "move", 60, 60), command("a", "warm", 100, 200, usual: 120)]
  expect findings_for("move only after warm", commands) == [broken_by(0, [60, 120])]
}

test "a setter is involved, with all that it waits on" {
  commands = [
    command("a", "fire", 190, 201, usual: 195),
    command("b", "log.1", 190, 210, usual: 200),
    command("b", "disarm", 10, 20, usual: 15),
    command("b", "log.2", 1, 9, usual: 4),
  ]
  expect findings_for(while_armed, commands, [pyro_armed])
    == [blame(0, "off", 2, [201, 190, 10, 4])]
  expect ending_of(commands, [arm_stowed, heater_off, pyro_armed])
    == "arm: stowed, heater: off, pyro: off"
}

test "usual durations change no gap and no ending value" (seed: u64) {
  var rng = random.new(seed)
  commands = small_draft(edit rng)
  plain = Sequence(commands)
  sequence = Sequence(with_usual(commands, edit rng))
  rulebook = Rules.compile(any_state_rules(edit rng))
  start = any_start(edit rng)
  expect rulebook.ending_values(sequence, start) == rulebook.ending_values(plain, start)
  for from in 0..commands.size {
    for to in 0..commands.size {
      expect sequence.gap(:start(from), :end(to)) == plain.gap(:start(from), :end(to))
    }
  }
}

// ## The usual day

test "if the usual day breaks the rule, no command departs from it" {
  commands = List.filled_by(
    100,
    at => command("main", if at < 99 { "log.{at}" } else { "move" }, 10, 30, usual: 20),
  )
  expect findings_for("move only after warm", commands) == [broken_by(99, List.filled(100, 20))]
}

test "a clash is only shown on the usual day if there is one, and it has the clash" {
  var commands = [
    command("main", "drive", 700, 900, usual: 850),
    command("main", "drill", 300, 400, usual: 380),
    command("radio", "pass", 600, 600, not_before: 1200),
  ]
  expect findings_for(quiet, commands) == [clash(1, 2, [850, 380, 600])]

  if each(true, false) { commands[0].usual = 800 } else { commands[1].usual = none }
  expect findings_for(quiet, commands) == [clash(1, 2, [801, 400, 600])]
}

test "a finding that the effort leaves unproven has no example, though the usual day breaks it" {
  commands = [
    command("main", "drill", 100, 300, usual: 250),
    command("radio", "pass", 600, 600, not_before: 200),
  ]
  finding = clash(0, 1, [250, 600])
  expect findings_for(quiet, commands, effort: 3) == [finding]
  expect findings_for(quiet, commands, effort: 0) == [Finding { ..finding, example: none }]
}

test "on the usual day, the value and the setter are those of that day" {
  commands = [
    command("a", "arm", 10, 200, usual: 20),
    command("b", "disarm", 30, 60, usual: 50),
    command("c", "fire", 5, 5, not_before: 100),
  ]
  expect findings_for(while_armed, commands) == [blame(2, "off", 1, [20, 50, 5])]
}

test "a usual day that's only too early has no value, though another day would" {
  commands = [command("a", "fire", 5, 5), command("b", "disarm", 1, 60, usual: 50)]
  expect findings_for("{while_armed} for 1s", commands, [pyro_armed]) == [broken_by(0, [5, 50])]
}

// ## Careless input

test "no careless draft, stray event or wild duration makes a call panic" (
  seed: u64,
  from: Event,
  to: Event,
  wild: Int,
) {
  var rng = random.new(seed)
  for scale in [1, 8, 1_000_000, 170_000_000] {
    commands = careless_draft(edit rng)
    sequence = Sequence(commands) catch _ { continue }
    expect (sequence.gap(from, to) is none) == (sequence.gap(to, from) is none)
    expect (sequence.timeline(commands.map(_ => wild)) is not none)
      == commands.all(item => item.shortest <= wild <= item.longest)

    for finding in Rules.compile(any_rules(edit rng, scale)).check(sequence) {
      expect finding.example is some(durations) and sequence.timeline(durations) is not none
    }
  }
}

test "no careless draft makes a call about states panic" (seed: u64) {
  var rng = random.new(seed)
  for scale in [1, 8, 1_000_000_000] {
    sequence = Sequence(careless_draft(edit rng)) catch _ { continue }
    rulebook = Rules.compile(any_state_rules(edit rng, scale))
    start = any_start(edit rng)
    expect rulebook.ending_values(sequence, start).all(state => not state.values.is_empty())
    for finding in rulebook.check_from(sequence, start) {
      expect finding.example is some(durations) and sequence.timeline(durations) is not none
    }
  }
}
