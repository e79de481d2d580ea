# Reviews

## 2027-01-08, at 35713e4
One bug was found, in speed. No wrong flag, gap or ending value was found, and every example was real.

### Bug: usual durations can turn a check of under a second into minutes
This draft has 1,000 commands in three tracks, one of them held, and no waits. Each command takes 10 to
30 seconds, usually 20.
```cpp
rover::Rules rules("commands move, warm  rule r: move only after warm within 1m");
std::vector<rover::Command> day;
auto add = [&](int count, const char *kind, const char *track) {
  while (count--) day.push_back({std::to_string(day.size()), kind, track, 10, 30, 0, {}, 20});
};
add(300, "move", "main");
add(300, "warm", "early");
add(400, "warm", "late");
day[600].not_before = 3500;
auto findings = rules.check(rover::Sequence(day));
```
**Right answer:** its 200 findings, in a second or two. The ticket asks for about a second on an ordinary
day of this size. README.md says that the time can grow as the cube, and that each departure takes "a few
more passes". It gives 1.3 seconds for the same commands and rule in two tracks.

**What it did,** in a release build, with the counts and the hold scaled together:

| Commands | With no usual durations | With them |
|-|-|-|
| 500 | 0.04 s | 1.8 s |
| 1,000 | 0.3 s | 25 s |
| 1,500 | 0.6 s | 132 s |

That's about the fourth power. Two other choices of ranges and hold were as slow. A smaller effort is no
way out: at 100 the check is quick, but only 3 of its 226 findings have an example.

### For the owner to decide
The notes or the ticket allow each of these, but each makes an example hard to read. Ranges are written as
in the ticket.
1. **A finding may not name the command that causes it** (the open question in NOTES.md). A `move_arm` is
   held until second 100, and a `warm_arm` of 60 to 120 (80) is in another track. The example gives the
   warm-up 120, where the ticket says 80. With 80 it wouldn't break the rule, so the ticket can't be met.
2. **Dozens of commands may depart where one would do.** One track has 100 `log`s of 30 to 100 (99), and
   then a `warm_arm` of 60 to 120 (60). Another has a `move_arm`, held until second 10,010. In the example,
   51 logs depart and the warm-up doesn't, though a slow warm-up alone breaks `warm_first`.
3. **Under `only while`, another setter is blamed only if that spares every departure.** Let `stow` set the
   arm to `stowed` as it ends. Four tracks have, in this order: an `unstow` of 10, held until 1,490; 100
   `log`s of 10 to 30 (20) and then an `unstow` of 10; a `stow` of 60 to 120 (80), held until 4,000; and a
   `drive` of 50, held until 4,100. The finding blames the first `unstow`, and 51 logs depart as well as the
   `stow`. With every log as usual, the slow `stow` still breaks `tucked`, through the second `unstow`.
4. **Involved commands depart even when the usual day breaks the rule.** One track has 99 `log`s and a
   `move_arm`, each of 10 to 30 (20), and no warm-up. All 100 depart, and none needs to. The ticket says
   "as today", but this is the kind of example that it complains of.

### What was tried
All of it went through the C++ interface.
- 200,000 drafts of up to 7 commands, under every form of rule, against a new model that tries all
  durations. They had ties, commands of no length, holds, waits and several starting values.
- 60,000 drafts of up to 59 commands, with ranges of up to 800 million seconds. Each example was replayed,
  and flags were compared with and without usual durations, at efforts of 0, 1, 2 and 10,000.
- The ticket's seven cases, README.md's first program, and the small caller. All gave what they should.
- The made-up days of 1,500 commands with no usual durations, against the build from before the ticket.
  The answers and the speed were the same.
- The largest times, usual durations far out of range, 500,000 commands, a circle of that many, odd and
  misspelled files of rules, and eight threads sharing one draft while some ran out of memory.
- About 60 timings of regular drafts of 1,000 commands, built to need departures. Apart from the bug, each
  took under 3 seconds.

One harmless oddity turned up. If a setter sets the same wrong value as it starts and as it ends, an
involved command's duration can change for no need. Say that `unstow` does, and `tucked` has `for 1s`. One
track has a `log` of 1 to 3, an `unstow` of 2 and a `drive` of 5, and another has a `stow` of 1 to 2. The
example is 1, 2, 5, 1. With a usual 2 for the `stow` it's 2, 2, 5, 2, though 1, 2, 5, 2 shows the same.
