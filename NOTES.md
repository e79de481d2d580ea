# Notes

## Open questions
None.

## Rules that must always hold
1. A sequence passes only if every rule holds for all durations within the stated ranges, all starting
   values, and all orders of the changes within a second.
2. Anything that isn't proven is flagged, with its rule and its command. An effort above the number of
   commands leaves nothing unproven.
3. Every example uses whole seconds within the stated ranges, is a way the draft could really run, and
   really breaks the rule that it names, with the value and the setter that it names.
4. No run of the draft has a gap outside the range that's reported for it, and some run reaches each
   end of that range.
5. Compiling loses and changes nothing, and a misspelled kind, state, value or keyword never switches a
   rule off. Rules, drafts and starting values that make no sense are refused, with the reason.
6. Bad input never brings the planning tool down. Every call ends, and one that runs out of memory
   throws and gives back what it took. In a container, or with several huge checks at once, that takes
   a smaller memory limit than the default.
7. A draft never passes on the strength of a command that the draft itself puts on the wrong side of
   the one that needs it. Nor does an instant keep a rule on the strength of another instant in the same
   second, unless the draft itself puts the two in the order needed.
8. No run ends with a value that the ending values leave out, and some run ends with each that they
   give. They can always be passed in as the next day's starting values.
9. Usual durations never change which rules and commands are flagged, or their order, and never change
   a gap or an ending value. A draft that has none doesn't pay for them in time.

## Other rules
- Any delay in dispatching a command has to be counted in its duration. Durations are independent, so an
  example may pair one command's shortest time with another's longest.
- A radio pass is a command, in a track of its own, held until its time. A draft that leaves a pass out
  isn't checked against it.
- Times don't wrap at 24 hours. Only a state's values carry over to the next day. A warm-up doesn't, and
  nor does how long a state has had its value.
- Track names aren't declared, so a new spelling is a new track.
- A command never clashes with itself, and never serves itself. Under `never drill during drill`, each of
  two clashing commands gets a finding.
- Without a `margin`, commands that touch don't clash. So one that takes no time may fall on either edge
  of a pass, or between two that touch.
- One B can serve many As, and which B serves an A may depend on the timing.
- An example may break its rule by just a second, and `gap` gives the worst case. Commands that have
  no bearing on it take their longest time, unless they have a usual duration and aren't involved.
- Where any of several commands could depart to break a rule, those with the narrowest ranges are
  spared first.
- An `only while` finding's example has no value only if no run at all breaks the rule with one, or if
  it's the usual day. So a wrong starting value is given even if `for` reaches back before second 0.
- If several values or setters could break a rule, the finding gives one of them. For an instant that
  ignores the end of an instant `stow`, that may be `moving`, from the same `stow`'s start.
- If a command has several texts that aren't UTF-8, the refusal is for the first of its name, its kind,
  its track and its waits.
- A command of an unknown kind is refused ahead of any mistake in the starting values. Of those, the
  first wrong entry is reported. A name in one that isn't UTF-8 is an unknown state or value.
- Names in the rules have ASCII letters, digits, `_`, `-` and `.`, and case matters. No kind is named
  `never`, but a state or a value may have that name, or the name of a kind.
- A kind that sets a state twice as it starts, or twice as it ends, is refused even if both give the same
  value, or one `set` names the kind twice.
- A line ends at LF, CR or both. A comment that has any other of Unicode's line breaks, such as a form
  feed or U+2028, is refused, since it could hide what looks like the next line.
