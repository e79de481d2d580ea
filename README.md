# Rover Sequence Rule Checker

This library tells a rover team whether a day's commands could break the rover's operating rules, such
as "never drill during a radio pass". A planning tool in C++ calls it.

The team writes a *draft* of the day, in tracks that run side by side, and knows only the shortest and
longest time that each command might take. For each rule that a command could break, the library
returns a *finding*. The finding's *example* gives a duration for every command with which that really
happens. A draft passes only if it's proven to keep the rules for all durations.

## Using it
This program checks a drive and a drill against a radio pass that begins at second 1,200.
```cpp
#include <iostream>
#include "rover.hpp"

int main() {
  rover::Rules rules(R"(
    commands drive, drill, radio_pass
    rule quiet_radio: never drill during radio_pass
  )");

  rover::Sequence draft({
      // name, kind, track, shortest, longest, and optionally not_before, waits_for and usual
      {"approach", "drive", "main", 300, 900},
      {"core", "drill", "main", 200, 400},
      {"relay", "radio_pass", "radio", 500, 600, 1200},
  });

  for (const rover::Finding &finding : rules.check(draft)) {  // It passes if there are none.
    std::cout << finding.rule << (finding.example ? " is broken by" : " is unproven");
    if (finding.example) {
      for (rover::Seconds duration : *finding.example) std::cout << ' ' << duration;
    }
    std::cout << '\n';
  }
}
```
Save it as example.cpp in this folder, and then build and run it. The first build takes some minutes,
since it checks the proofs.
```sh
stet release rover.stet --lib c -o out
(cd out && cc -O2 -c rover_rt.c rover_try.c && ar rs librover.a rover_rt.o rover_try.o)
c++ -std=c++17 -Iout -Ihosts/cpp example.cpp out/librover.a -pthread -o out/example
out/example
```
It prints `quiet_radio is broken by 801 400 600`. That is, if the drive takes 801 seconds and the drill
takes 400, the rover is still drilling a second into the pass.

[rover.hpp](hosts/cpp/rover.hpp) is the whole interface. It also has `draft.timeline(durations)`, which
turns an example into starts and ends, and `draft.gap(rover::end_of(1), rover::start_of(2))`, which
gives the least and most seconds between two events. Mistakes in the rules or the draft are thrown as
`RuleError` and `DraftError`.

[planner.cpp](hosts/cpp/planner.cpp) is a small caller that checks a draft, mends it and checks it again.
It marks each line of an example that departs from a usual duration. It then carries the arm's state
over two days:
```sh
c++ -std=c++17 -Iout hosts/cpp/planner.cpp out/librover.a -pthread -o out/planner
out/planner hosts/cpp/flight.rules hosts/cpp/arm.rules
```

To run the library's own checks, use `stet prove --thorough` and `stet test --thorough --scripts`.

## Drafts
Each command has a name of its own, a *kind* such as `drill`, which is what rules refer to, and a track.
Findings and errors refer to a command by its position in the draft, counting from 0.

Tracks run side by side from second 0. A command starts as soon as its `not_before` time has come, the
command listed before it in its track has ended, and so has each command that its `waits_for` names. It
then takes any whole number of seconds from `shortest` to `longest`. Each of those numbers can be from
0 to 4,294,967,295.

A command *waits on* each command listed before it in its track, on each that its `waits_for` names, and
on all that those wait on in turn.

A draft is refused if two commands share a name, a time is out of range, a wait names no command, or
commands wait for each other in a circle. An empty draft passes.

Names, kinds, tracks and waits have to be UTF-8. The first command with one that isn't is refused ahead
of any other mistake, by a `DraftError` whose mistake is `rover_Mistake_not_utf8`, and whose message
says which of the four it is.

## Rules
A rule says what every command of some kind has to do. The rules are written as text, in which
`commands a, b, c` lists kinds of command. A rule or a draft that uses any other kind is refused, so a
misspelled kind can't slip past a rule. Each rule is `rule NAME:` and then one of these:

| Rule | What it asks of each A |
|-|-|
| `never A during B margin 2m` | It ends at least `margin` before each B starts, or starts at least that long after the B ends |
| `A only after B wait 1m within 45m` | Some B ends at least `wait` and at most `within` before it starts |
| `A followed by B wait 1m within 10m` | Some B starts at least `wait` and at most `within` after it ends |
| `A only during B` | Some B starts no later than it does, and ends no sooner |
| `A only between 8h and 17h` | It starts and ends between those times, inclusive |
| `A only while arm is stowed or moving for 10m` | The state has one of those values, from `for` before it starts until it ends ([States](#states)) |

`margin`, `wait`, `within` and `for` can each be left out. A and B can be several kinds, as in
`drill or move_arm`. A time looks like `90s` or `1h30m`, and `#` starts a comment. A rule is refused
if its name is taken, its `within` is less than its `wait`, or its times of day are reversed.

A B that gives an A what its rule asks for *serves* that A. Order counts as well as time, even for
commands that take 0 seconds. Whatever the seconds are:
- Under `A only after B`, a B that waits on the A doesn't serve it.
- Under `A followed by B`, a B that the A waits on doesn't serve it.
- Under `A only during B`, a B doesn't serve the A if either waits on the other.

Any other B can still serve that A, and a B that's ruled out for one A can still serve another.

**Instants.** A command whose longest duration is 0 is an *instant*. Nothing says which of two unordered
commands comes first within a second, so an A that's an instant needs more:
- Under `only after`, an instant B in the same second serves it only if the A waits on the B.
- Under `followed by`, an instant B in the same second serves it only if the B waits on the A.
- Under `only during`, a B serves it only by starting in an earlier second and ending in a later one.
- Under `only while`, it ignores an allowed value that's set in its own second by an instant, or by any
  command's start, unless it waits on that command.

So if two tracks each list an instant `fire` and then an instant `arm`, both `fire`s break
`fire only after arm`. **For any other A, the seconds alone still decide between unordered commands,**
even if it takes 0 to 1 seconds. They always do under `never` and `only between`.

## States
A *state* is something about the rover that lasts from one command to the next, such as where its arm
is. A command that changes a state's value is that value's *setter*.

`state arm: stowed, moving, out` lists a state's values. `set arm to out when unstow ends` makes each
`unstow` change it. `starts` may replace `ends`, and kinds may be joined by `or`. A state, value or kind
has to be declared above its use. A state or one of its values can't be declared twice, and a kind can
set a state only once as it starts, and once as it ends.

```cpp
rover::Rules rules(R"(
  commands drive, stow, unstow
  state arm: stowed, moving, out
  set arm to moving when stow or unstow starts
  set arm to stowed when stow ends
  set arm to out when unstow ends
  rule tucked: drive only while arm is stowed
)");

std::vector<rover::State> start = {{"arm", {"stowed"}}};
rover::Sequence today({{"go", "drive", "main", 300, 900}, {"reach", "unstow", "main", 50, 60}});
auto findings = rules.check_from(today, start);  // There are none.

start = rules.ending_values(today, start);  // The arm is `out`.
rover::Sequence tomorrow({{"go", "drive", "main", 300, 900}, {"park", "stow", "main", 50, 60}});
findings = rules.check_from(tomorrow, start);  // `tucked`, with the value `out` and no setter.
```

**Starting values.** `check_from` is `check` with a list of states, each with one or more values that
it could have as the day starts. A state that's left out could have any of its values, as all can under
`check`. An unknown state or value, a state that's given twice, or an empty list of values is thrown as
a `StartError`, whose `entry` is its position in the list.

**Order.** Changes happen in order of time. Within one second, a command's start comes before its end,
and after the end of all that it waits on. Changes that this leaves unordered could come in any order.

**`only while`.** Each A ignores its own changes, and those of commands that wait on it. An
[instant](#rules) also ignores some in its own second. Let T be its start minus `for`. Each of these
breaks the rule:
- T is before second 0.
- The state could have a wrong value once all changes up to and including second T are made.
- A change sets a wrong value after second T, and either before the second in which the A ends, or in
  the second in which it starts. That counts even if it's undone at once.

Each rule and A has at most one finding. One with an example also has a wrong `value` that breaks the
rule in that example, and the command that was its `setter`, or no setter for a starting value. It has
neither if T before second 0 is the only cause.

**Ending values.** `ending_values` returns exactly the values that each state could have once every
command has ended, whether or not the draft passes. States and values come in declared order. It has
no `effort` to run out of, and refuses what `check_from` does.

## Findings
A finding names its `rule` and its `command`. Under `never`, it also names the `other` command that this
one could run into. Findings come in the order of the rules, then of the commands, and then of the other
commands, and none comes twice.

The search for an example looks at no more than 10,000 cases, or the `effort` that's passed to `check`.
If it has neither an example nor a proof by then, the finding is *unproven*. It has no example, and
the draft doesn't pass. An effort above the number of commands is always enough, so by default that
can't happen to a draft of under 10,000.

An `only while` finding may also stay unproven once the effort is spent, and then has no value or
setter. There a case is one command, or the day's start, that might have left a wrong value. So the same
effort is enough, whether one track sets the state or several do.

## Usual durations
Any command may have a `usual` duration, from its `shortest` to its `longest`. One outside that range is
thrown as a `DraftError` whose mistake is `rover_Mistake_bad_duration`. Usual durations keep examples
close to the day as it usually runs. They never change which rules and commands are flagged, or their
order, or a gap or an ending value. This draft is checked under the rules of the first program:

```cpp
std::vector<rover::Command> commands = {
    {"approach", "drive", "main", 790, 801},
    {"core", "drill", "main", 390, 400},
    {"retreat", "drive", "main", 10, 30},
    {"relay", "radio_pass", "radio", 600, 600, 1200},
};
commands[0].usual = 795;
commands[2].usual = 20;
auto findings = rules.check(rover::Sequence(commands));  // quiet_radio is broken by 801 400 20 600
```

A draft has a *usual day* if each command has a usual duration, or the same `shortest` and `longest`.
**If that day breaks a finding's rule** for its command (and its other command, under `never`), then any
example that the finding has is that day. Under `only while`, the value and setter are then ones that
break the rule on that day, or neither if no value does.

Otherwise it depends on which commands a finding *involves*: those that it names (its `command`, `other`
and `setter`), and all that those [wait on](#drafts). In its example:
- An involved command takes whatever the violation needs, and so does one that has no usual duration.
- Any other command takes its usual duration.

**There's one exception, since an example always really breaks its rule.** Say that a move is held until
second 100, and needs a warm-up in another track that takes 60 to 120 seconds, usually 80. The finding
doesn't involve the warm-up, but only a slow one breaks the rule, so the example gives it 120. Such a
*departure* only happens if no run breaks the rule with every uninvolved command at its usual duration,
and then only to commands that the violation needs. It can happen under `only after`, `followed by`,
`only during` and `only while`. Under `only while`, the finding names another value or setter if that
avoids it.

Bringing an example close to the usual durations doesn't count against the effort. But a finding that the
effort leaves unproven has no example, even if the usual day breaks its rule.

## Time and memory
An ordinary day of 1,000 commands takes about half a second or less to check, even if it has thousands
of findings ([large_day.cpp](hosts/cpp/large_day.cpp)). One of 4,000 takes up to 15 seconds, or about
twice that with usual durations. Each example has a duration for every command, so a check needs about
16 bytes × commands × findings. That's 150 MB for 8,700 findings at 1,000 commands, and 8 GB for 129,000
at 4,000.

For each rule, the time can grow as the cube of the number of commands. These drafts are known to be
slow:
- Two long tracks that drift apart, under a rule with `within`, take 30 seconds at 4,000 commands.
- Hundreds of setters that race each other in unrelated tracks, where the wrong values always lose, take
  a minute for each `only while` rule at 4,000 commands. A smaller effort cuts that short.
- A track of 50,000 commands takes 14 seconds under an `only while` rule. It can take 6 seconds if each
  A always meets its B in the same second.
- A draft whose examples need hundreds of departures takes three to five times as long as it would
  without usual durations. That's up to about 7 seconds at 1,000 commands, and 20 at 1,500.
- If usual durations leave hundreds of setters to try under `only while`, a draft of 1,000 commands can
  take up to 11 seconds, though it takes milliseconds without them.

## Running out of memory
A check throws `rover::OutOfMemory` if the library needs more than its last argument, `memory_limit`.
It then returns none of its findings. C++'s copy of the findings takes about as much memory again. A
limit of 0 means none. The default is a quarter of the whole machine's memory, for each call. So pass a
smaller limit in a container, or if several threads check large drafts at once, or else the system could
end the planning tool first.

Any call throws `OutOfMemory` or `std::bad_alloc` if the system refuses it memory. Either way it gives
back all that it took, and the rules and the draft can still be used.

## What's proved
These are claims in [rover.stet](rover.stet). A claim about an answer doesn't cover a call that panics
or runs out of memory, which throws in C++. The claims rest on definitions that a reviewer should read:
- What a file of rules says: [src/wording.stet](src/wording.stet).
- How a draft can run: `Plan.allows` and `Plan.waits_on` in [src/plan.stet](src/plan.stet), and
  `waits_directly_on` in [src/draft.stet](src/draft.stet).
- Breaking a rule, the usual day, and departing from it: [src/meaning.stet](src/meaning.stet).
- What makes a finding true, close to usual and in order: [src/finding.stet](src/finding.stet).
- The orders that one second's commands could take: [src/turns.stet](src/turns.stet).
- The values that a state has: [src/state_meaning.stet](src/state_meaning.stet), and `Rules.setup` in
  rover.stet, which hands the `set` lines and starting values to both the checker and the claims.

**Compiling**
- The compiled rules account for every word of the file outside its comments. No rule, kind, state, value,
  `set`, `margin`, `wait`, `within`, `for` or time of day is lost, added or changed.
- Each compiled rule and state has a name of its own. Each rule and `set` uses only declared kinds,
  states and values, and each rule has its times in order.
- No file makes compiling panic.

**Drafts**
- Decoding a draft's text changes nothing in it. It fails exactly when some text isn't UTF-8, and then
  gives the first such command.
- An accepted draft can run, and has a run for every choice of durations within the ranges. `timeline`
  returns the run that has the given durations.
- No draft is accepted that has a time out of range, `shortest` above `longest`, a usual duration outside
  them, a name used twice, a wait for no command, or a circle of waits. Any other draft could only be
  refused as a circle.
- No run of the draft has a gap outside what `gap` returns, and some run reaches each of its ends.

**Checking**
- A draft that passes breaks none of the rules, for any durations within the ranges, any of the
  starting values, and any order within a second.
- In a draft that passes, no A of an `only while` rule finds a wrong value at the end of a second in
  which it needs the state. As always, it ignores its own changes, and those of commands that wait on it.
- A draft never passes on the strength of a B that's on the wrong side. In every run, each A has a B
  whose times fit, and that the draft's tracks and waits allow to come on the side where it's needed.
- In a draft that passes, each A that's an instant is served in every order that a second's commands
  could take. Under `only after` and `followed by`, it has a B that comes on the right side in that
  order, or that isn't an instant. Under `only during`, it has one that starts before it and ends after
  it. Under `only while`, the last change before it sets an allowed value, where the end of a command
  that isn't an instant counts as before it if they share a second.
- Each rule that a command can break has a finding, as does each pair that can break a `never` rule.
- Each example has a whole number of seconds for every command, within its range, and with those the
  named command breaks the named rule. Any value and setter break it in that example, and the value is
  left out only if none does.
- If the draft has a usual day, and it breaks a finding's rule for that finding's commands, then any
  example that the finding has is that day.
- In each example, every uninvolved command that has a usual duration takes it, unless the rule can't be
  broken that way, even with another value or setter. That exception never applies under `never` or
  `only between`, or to an `only while` finding that has no value.
- Where uninvolved commands do depart, the rule can't be broken if just some of them do. Under
  `only while`, that's only true of the change that the example blames. It doesn't mean that as few
  commands as possible depart: dozens may, where one would do.
- Every finding, even an unproven one, names one of the rules, and commands of the draft that the rule
  is about. Findings go by rule, then by command, then by the other command, and none comes twice.
- Whatever the effort, a command isn't flagged if the earliest and latest times alone show that it's
  within its hours, clear of the other command, or served by one particular B that order doesn't rule
  out.
- Nor is a pair flagged under a `never` rule, if the same one of them comes first in every run, by at
  least the margin.
- If the effort is above the number of commands, every finding has an example. So a draft that can't
  break a rule passes, and usual durations can't change which rules and commands are flagged.
- In all, a check looks at no fewer cases than `effort` times the number of its unproven findings.
- A check is refused exactly when the sequence has a kind of command that the rules don't list, or the
  starting values have one of the mistakes above.

**Ending values**
- No run ends with a value that's left out, in any order within a second.
- Each value that's given is either set by a change that could come last in some run, or is a starting
  value of a state that no command sets. States and values are in declared order.
- The call is refused exactly when a check would be.

**Every call ends:** compiling, reading a draft, `timeline`, `gap`, a check and `ending_values`. How
soon isn't proved.

**Checked on every call:** the order in which the commands are worked through, which is what rules out
a circle of waits. The proofs rely on that check. Outside compiling, some indexes and sums are checked
as they run too. A check that failed would throw `rover::Error`.

## What's only tested
No claim covers these, so they rest on tests:
- That a valid file of rules compiles, that odd names and times such as `3s1m` are refused, and where a
  mistake is reported. Files are generated along with the rules that they should give, and with typos.
- That a value that's declared twice is refused, as is a kind that sets a state twice.
- That a `StartError` names the right mistake and entry, and that ending values are accepted as starting
  values.
- That a draft which is refused as a circle has one, and that a refusal names the right mistake and
  command. Careless drafts are compared with a slow model.
- That the definitions above mean what this page says. Small drafts are compared with trying every
  combination of durations and every order of changes, by a model that's written separately.
- That usual durations change no flag when the effort isn't above the number of commands.
- That usual durations only alter a finding's value or setter, or an involved command's duration, to
  spare a departure or to show the usual day. A duration can change for no need if the setter sets the
  same wrong value both as it starts and as it ends, and the test leaves that case out.
- How long a check takes, and how much memory.
- That no draft makes one of the checks above fail.
- That bad text is reported ahead of any other mistake, and that the message names the right field.
- The C++ interface, including that malformed or huge input doesn't end the process, and that `check`
  stops at its memory limit. [out_of_memory.cpp](hosts/cpp/out_of_memory.cpp) fails each allocation of
  each kind of call in turn.
