// A rover's operating rules, in their compiled form.

import ./seconds { Seconds }

pub data Rulebook {
  // Every kind of command that the rover has. Listing them keeps a misspelled kind, in a rule or in
  // a draft, from silently matching nothing.
  kinds: Set<Text> = Set(),
  rules: List<Rule> = [],
}

// The names of some kinds of command.
pub type Kinds = List<Text>

// Each command whose kind is one of `subjects` has to meet the demand.
pub data Rule { name: Text, subjects: Kinds, demand: Demand }

pub type Demand =
  // It stays at least this many seconds clear of every other command of these kinds.
  | avoids(Kinds, Seconds)
  // It has this relation to at least one other command of these kinds.
  | needs(Kinds, Relation)
  // It runs entirely between these two times of day.
  | between(Seconds, Seconds)

pub type Relation = after(Delay) | followed_by(Delay) | during

// The time from one command's end to another's start is at least `wait` and at most `within`.
pub data Delay { wait: Seconds = 0, within: Seconds? = none }
