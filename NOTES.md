# Notes

## Open questions for the owner
SPEC.md is a brief, so these are guesses.
- **Does the order of two commands that take no time matter?** Rules only compare whole seconds, so it
  doesn't. If `fire` and then `arm` are both listed as 0 to 0 seconds, `fire only after arm` passes,
  though the rover would fire first. `wait 1s`, or a duration of at least 1 s, catches that. The
  alternative is that no command can count as coming before one that it waits for.
- **What starts a command?** It starts as soon as the one before it in its track has ended. A draft
  can also hold it until a time of day, or until commands in other tracks have ended. Any delay in
  dispatching it has to be counted in its duration.
- **Are durations independent?** They're taken to be, so an example may pair one command's shortest
  time with another's longest, even if the same cold morning would slow both.
- **Is a radio pass a command?** Yes, in a track of its own, held until its time. A draft that leaves
  a pass out isn't checked against it.
- **Do commands that touch overlap?** No. Drilling may end in the second that a pass starts, and a
  command that takes no time may fall on either edge of one. A rule's `margin` forbids that.
- **Can two heaters share the job in an `only during` rule?** Which one does it may depend on the
  timing, but in each timing a single one has to cover the whole command.
- **Does anything undo a warm-up?** Only time does, by the rule's `within`. One warm-up can serve many
  moves, and none carries over from the day before.
- **How much memory may a check take?** A quarter of the machine's, and as much again for C++'s copy,
  unless the caller passes a limit. Past that it throws, and returns none of its findings. The default
  is for each call, and doesn't see a container's limit. So in a container, or with several huge checks
  at once, the system could end the planning tool first, against rule 7. The alternatives are a small
  fixed default, or a cap on the number of findings.
- **Must a draft's text be UTF-8?** Yes. Otherwise it's refused with a plain `Error`, which names no
  command. The alternative is to take names as raw bytes.

## Rules that must always hold
1. A sequence passes only if every rule holds for all durations within the stated ranges.
2. Anything that isn't proven is flagged, with its rule and its command. An effort above the number of
   commands leaves nothing unproven.
3. Every example uses whole seconds within the stated ranges, and is a way the draft could really run.
4. Every example really breaks the rule that it names.
5. No run of the draft has a gap outside the range that's reported for it, and some run reaches each
   end of that range.
6. Compiling loses and changes nothing, and a misspelled kind or keyword never switches a rule off.
   Rules and drafts that make no sense are refused, with the reason.
7. Bad input never brings the planning tool down. Every call ends, and one that runs out of memory
   throws and gives back what it took.

## Other rules
- Findings come in the order of the rules, then of the draft's commands, and then of the commands that
  they run into. None comes twice.
- A command never clashes with itself, and never meets its own need for a B.
- In a rule such as `never drill during drill`, each of two clashing commands gets a finding.
- An example may break its rule by just a second, and `gap` gives the worst case. Commands that have
  no bearing on it take their longest time.
- Times count from the start of the day, and don't wrap at 24 hours.
- A draft is refused if two commands share a name, a time is out of range, a wait names no command, or
  commands wait for each other in a circle. An empty draft passes.
- Track names aren't declared, so a new spelling is a new track, and is checked as one.
- Names of rules and kinds have ASCII letters, digits, `_`, `-` and `.`, and case matters. No two rules
  share a name, a kind is listed before it's used, and no kind is named `never`.
- A line ends at LF, CR or both. A comment that has any other of Unicode's line breaks, such as a form
  feed or U+2028, is refused, since it could hide what looks like the next line.
- A rule whose `within` is less than its `wait`, or whose times of day are reversed, is refused.
