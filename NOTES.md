# Notes

## Open questions
None.

## Rules that must always hold
1. A sequence passes only if every rule holds for all durations within the stated ranges, all starting
   values, and all orders of the changes within a second.
2. Anything that isn't proven is flagged, with its rule and its command. An effort above the number of
   commands leaves nothing unproven.
3. Every example uses whole seconds within the stated ranges, and is a way the draft could really run.
4. Every example really breaks the rule that it names, with the value and the setter that it names.
5. No run of the draft has a gap outside the range that's reported for it, and some run reaches each
   end of that range.
6. Compiling loses and changes nothing, and a misspelled kind, state, value or keyword never switches a
   rule off. Rules, drafts and starting values that make no sense are refused, with the reason.
7. Bad input never brings the planning tool down. Every call ends, and one that runs out of memory
   throws and gives back what it took. In a container, or with several huge checks at once, that takes
   a smaller memory limit than the default (see below).
8. A draft never passes on the strength of a command that the draft itself puts on the wrong side of
   the one that needs it. README.md says which side is wrong for each rule.
9. No run ends with a value that the ending values leave out, and some run ends with each that they
   give. They can always be passed in as the next day's starting values.
10. Usual durations never change which rules and commands are flagged, or their order, and never change
    a gap or an ending value. A draft that has none doesn't pay for them in time.
11. An instant never keeps a rule on the strength of another instant in the same second, unless the draft
    itself puts the two in the order needed.

## Other rules
- A command starts as soon as the one before it in its track has ended. A draft can also hold it until
  a time of day, or until commands in other tracks have ended. Any delay in dispatching it has to be
  counted in its duration.
- Durations are independent, so an example may pair one command's shortest time with another's longest,
  even if the same cold morning would slow both.
- A radio pass is a command, in a track of its own, held until its time. A draft that leaves a pass out
  isn't checked against it.
- Commands that touch don't overlap. Drilling may end in the second that a pass starts, and a command
  that takes no time may fall on either edge of one, or between two that touch. A rule's `margin`
  forbids that.
- An instant still heeds a wrong value that's set in its own second. So if it ignores the end of an
  instant `stow`, its finding may give the value `moving`, from that `stow`'s start.
- Under `only during`, which heater serves a command may depend on the timing, but in each timing a
  single one has to cover the whole command.
- Under `only after`, only time undoes a warm-up, by the rule's `within`. One warm-up can serve many
  moves, and none carries over from the day before.
- A state's values carry over from day to day, but not how long it has had them. So under `for 10m`, an
  A in the day's first ten minutes is always flagged.
- An `only while` finding's example has no value only if no run at all breaks the rule with one, or if
  it's the usual day. If several values or setters could break it, the finding gives one of them. Usual
  durations change which only if that lets every command that isn't involved take its usual duration.
- A finding that the effort leaves unproven has no example, even if the usual day breaks its rule.
- If `for` reaches back before second 0 and a starting value is wrong too, the finding gives that value,
  with no setter.
- A command of an unknown kind is refused ahead of any mistake in the starting values. Of those, the
  first wrong entry is reported. A name in one that isn't UTF-8 is an unknown state or value.
- A check may take a quarter of the machine's memory, and as much again for C++'s copy, unless the
  caller passes a limit. Past that it throws, and returns none of its findings. The default is for each
  call, and doesn't see a container's limit. So the caller has to pass a smaller one in a container, or
  if several threads check large drafts at once, or the system could end the planning tool first.
- A draft's text has to be UTF-8. If a command has several texts that aren't, the refusal is for the
  first of its name, its kind, its track and its waits.
- Findings come in the order of the rules, then of the draft's commands, and then of the commands that
  they run into. None comes twice.
- A command never clashes with itself, and never meets its own need for a B.
- In a rule such as `never drill during drill`, each of two clashing commands gets a finding.
- An example may break its rule by just a second, and `gap` gives the worst case. Commands that have
  no bearing on it take their longest time, unless they have a usual duration and aren't involved.
- An involved command keeps the duration that it would have if the draft had no usual ones, unless
  the example is the usual day, or changing it, or blaming another change to a state, lets another
  command take its usual duration.
- Where any of several commands could depart to break a rule, those with the narrowest ranges are
  spared first. That keeps the departures few, but not always the fewest.
- Times count from the start of the day, and don't wrap at 24 hours.
- A draft is refused if two commands share a name, a time is out of range, a wait names no command, or
  commands wait for each other in a circle. An empty draft passes.
- Track names aren't declared, so a new spelling is a new track, and is checked as one.
- Names of rules and kinds have ASCII letters, digits, `_`, `-` and `.`, and case matters. No two rules
  share a name, a kind is listed before it's used, and no kind is named `never`.
- A state or a value may have any such name, even `never` or that of a kind.
- A kind sets a state twice even if both times give the same value, or one `set` names the kind twice.
- A line ends at LF, CR or both. A comment that has any other of Unicode's line breaks, such as a form
  feed or U+2028, is refused, since it could hide what looks like the next line.
- A rule whose `within` is less than its `wait`, or whose times of day are reversed, is refused.
