# Reviews

## 2027-01-08, at 35713e4
One bug was found, in speed. No wrong flag, gap or ending value was found, and every example was real.

### Bug: usual durations can turn a check of under a second into minutes
This draft has 1,000 commands in three tracks, one of them held, and no waits. Each command takes 10 to
30 seconds, usually 20.
```cpp
rover::Rules rules("commands move, warm  rule r: move only after warm within 1m");
std::vector<rover::Command> day;
auto add = [&](int count, const char *kind, const char *track) {
  while (count--) day.push_back({std::to_string(day.size()), kind, track, 10, 30, 0, {}, 20});
};
add(300, "move", "main");
add(300, "warm", "early");
add(400, "warm", "late");
day[600].not_before = 3500;
auto findings = rules.check(rover::Sequence(day));
```
**Right answer:** its 200 findings, in a second or two. The ticket asks for about a second on an ordinary
day of this size. README.md says that the time can grow as the cube, and that each departure takes "a few
more passes". It gives 1.3 seconds for the same commands and rule in two tracks.

**What it did,** in a release build, with the counts and the hold scaled together:

| Commands | With no usual durations | With them |
|-|-|-|
| 500 | 0.04 s | 1.8 s |
| 1,000 | 0.3 s | 25 s |
| 1,500 | 0.6 s | 132 s |

That's about the fourth power. Two other choices of ranges and hold were as slow. A smaller effort is no
way out: at 100 the check is quick, but only 3 of its 226 findings have an example.

### For the owner to decide
The notes or the ticket allow each of these, but each makes an example hard to read. Ranges are written as
in the ticket.
1. **A finding may not name the command that causes it** (the open question in NOTES.md). A `move_arm` is
   held until second 100, and a `warm_arm` of 60 to 120 (80) is in another track. The example gives the
   warm-up 120, where the ticket says 80. With 80 it wouldn't break the rule, so the ticket can't be met.
2. **Dozens of commands may depart where one would do.** One track has 100 `log`s of 30 to 100 (99), and
   then a `warm_arm` of 60 to 120 (60). Another has a `move_arm`, held until second 10,010. In the example,
   51 logs depart and the warm-up doesn't, though a slow warm-up alone breaks `warm_first`.
3. **Under `only while`, another setter is blamed only if that spares every departure.** Let `stow` set the
   arm to `stowed` as it ends. Four tracks have, in this order: an `unstow` of 10, held until 1,490; 100
   `log`s of 10 to 30 (20) and then an `unstow` of 10; a `stow` of 60 to 120 (80), held until 4,000; and a
   `drive` of 50, held until 4,100. The finding blames the first `unstow`, and 51 logs depart as well as the
   `stow`. With every log as usual, the slow `stow` still breaks `tucked`, through the second `unstow`.
4. **Involved commands depart even when the usual day breaks the rule.** One track has 99 `log`s and a
   `move_arm`, each of 10 to 30 (20), and no warm-up. All 100 depart, and none needs to. The ticket says
   "as today", but this is the kind of example that it complains of.

### What was tried
All of it went through the C++ interface.
- 200,000 drafts of up to 7 commands, under every form of rule, against a new model that tries all
  durations. They had ties, commands of no length, holds, waits and several starting values.
- 60,000 drafts of up to 59 commands, with ranges of up to 800 million seconds. Each example was replayed,
  and flags were compared with and without usual durations, at efforts of 0, 1, 2 and 10,000.
- The ticket's seven cases, README.md's first program, and the small caller. All gave what they should.
- The made-up days of 1,500 commands with no usual durations, against the build from before the ticket.
  The answers and the speed were the same.
- The largest times, usual durations far out of range, 500,000 commands, a circle of that many, odd and
  misspelled files of rules, and eight threads sharing one draft while some ran out of memory.
- About 60 timings of regular drafts of 1,000 commands, built to need departures. Apart from the bug, each
  took under 3 seconds.

One harmless oddity turned up. If a setter sets the same wrong value as it starts and as it ends, an
involved command's duration can change for no need. Say that `unstow` does, and `tucked` has `for 1s`. One
track has a `log` of 1 to 3, an `unstow` of 2 and a `drive` of 5, and another has a `stow` of 1 to 2. The
example is 1, 2, 5, 1. With a usual 2 for the `stow` it's 2, 2, 5, 2, though 1, 2, 5, 2 shows the same.

## 2027-01-08, a second review, at ba9df02
The slowdown above isn't confined to `only after … within`: three other forms of rule have it too. No
other bug was found. The first item for the owner is a draft that passes and is unsafe.

### Bug: with usual durations, `only while`, `only during` and `followed by` can be as slow
This draft has 1,000 commands in just two tracks, with one hold, no waits and one rule. Each command may
be 10 seconds either side of usual.
```cpp
rover::Rules rules(R"(
  commands move, stow, drive
  state arm: stowed, out
  set arm to out when move starts
  set arm to stowed when stow ends
  rule tucked: drive only while arm is stowed
)");
std::vector<rover::Command> day;
auto add = [&](const char *kind, const char *track, rover::Seconds usual) {
  day.push_back({std::to_string(day.size()), kind, track, usual - 10, usual + 10, 0, {}, usual});
};
while (day.size() < 300) add("move", "main", 40), add("drive", "main", 20);
while (day.size() < 1000) add("stow", "side", 20);
day[650].not_before = 3700;
auto findings = rules.check_from(rover::Sequence(day), {{"arm", {"stowed"}}});
```
**Right answer:** its 106 findings, in a few seconds at most. The ticket asks for about a second on an
ordinary day of this size. README.md's worst `only while` draft takes a second at 1,000 commands, and it
says that each departure takes "a few more passes". Without the hold, this draft takes 2 seconds.

**What it did,** in a release build, with the counts and the hold scaled together:

| Commands | With no usual durations | With them |
|-|-|-|
| 500 | 0.1 s | 3.5 s |
| 1,000 | 0.8 s | 56 s |
| 1,500 | 3.2 s | 257 s |

The first review's draft of 1,000 commands shows the other two. Each takes 0.2 s with no usual durations.
- Under `move followed by warm within 1m`, it takes 32 s, for 201 findings.
- Under `move only during warm`, it takes 36 s, for 100 findings, if the main track is 150 pairs of a
  `log` of 20 to 60 (40) and a `move` of 0.

### For the owner to decide
README.md or NOTES.md allows each of these.
1. **A draft that has to fire before it arms can still pass.** Under `fire only after arm`, one track of
   `fire`, `arm`, each of 0 seconds, is flagged. Add a second track just like it, and the draft passes,
   since each `fire` is served by the other track's `arm`. Yet in every order that the rover could run
   them, a `fire` comes first. The same happens with a state that `arm` sets and an `only while` rule, and
   with two tracks of `safe`, `fire` under `fire followed by safe`. "The seconds alone decide" allows it,
   but it's the harm that the ticket on commands that take no time set out to stop. The claim about the
   wrong side only looks at one pair at a time. With `wait 1s`, both `fire`s are flagged.
2. **A command of 0 seconds can slip between two passes that touch.** Under `never fire during pass`, a
   `fire` held until second 600 is flagged against one `pass` of 1,200. Against two of 600 in one track, it
   passes, though the radio is never off. With `margin 1s`, it's flagged.
3. **A stray space in a track's name can make a draft pass.** With the ticket's `tucked`, an `unstow` of 60
   and then a `drive` of 30 are flagged if both are in `"main"`, and pass if the `drive` is in `"main "`.
4. **An example may move 100 involved commands to spare one that isn't.** Let `stow` set the arm to
   `stowed` as it ends. Three tracks have: an `unstow` of 10, and a `stow` of 60 to 120 (80) held until
   2,900; 100 `log`s of 10 to 30 (20), and an `unstow` of 10; and a `drive` of 50, held until 3,000. The
   example for `tucked` has 100 departures, though a slow `stow` alone breaks the rule.

### What was tried
- 100,000 drafts of 8 to 57 commands, under all six forms of rule, changing one thing at a time. Flags and
  ending values stayed the same when a draft was listed by track, or shuffled with its tracks written as
  waits. Checking the rules one by one changed no flag, and widening a range lost none.
- Twelve fixed timings of each of those drafts, against a new model. Flags and ending values matched
  exactly. A wrong starting value was always given when `for` reached back before second 0. Under `never`
  and `only between`, usual durations changed no involved command, and none that lacked a usual duration.
- A search for slow drafts, by mutating the slowest found, with and without usual durations. Also, the
  made-up days with instants, wide ranges, a hold on every command, or 100 waits each. Those days took
  3 seconds at most.
- 4,000 memory limits from 1 byte up, 200,000 rounds of calls and refusals, Valgrind's checks of memory and
  of threads, a 32 KB stack, a fork, rules compiled before `main`, C++20 and 23, and linking a shared
  object. There was no leak, race or crash.
- Odd times, keywords as names, files of rules joined together or given twice, and the small caller on a
  folder, an empty file and a pipe. Each was read or refused as it should be.

One harmless oddity: if a command's name has a zero byte, a refusal's `what()` stops there. Its `mistake`
and `command` are right.
