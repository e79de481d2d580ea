// A rover's operating rules, in their compiled form.

import ./seconds { Seconds }

pub data Rulebook {
  // Every kind of command that the rover has. Listing them keeps a misspelled kind, in a rule or in
  // a draft, from silently matching nothing.
  kinds: Set<Text> = Set(),
  states: List<State> = [],
  settings: List<Setting> = [],
  rules: List<Rule> = [],
}

// Whether each rule and state has a name of its own, nothing uses a kind, state or value that isn't
// declared, and each rule has its times in order.
pub spec fn Rulebook.makes_sense(self) -> Bool {
  have_unique_names(@rules)
    and (every rule in @rules { rule.makes_sense(@kinds, @states) })
    and are_distinct(@states)
    and every setting in @settings { setting.makes_sense(@kinds, @states) }
}

pub spec fn have_unique_names(rules: [Rule]) -> Bool {
  every at, rule in rules {
    every earlier in 0..at { rules[earlier].name != rule.name }
  }
}

// The names of some kinds of command.
pub type Kinds = List<Text>

pub spec fn are_listed(kinds: Kinds, listed: Set<Text>) -> Bool {
  every kind in kinds { listed.has(kind) }
}

// One of the rover's states, and the values that it could have: at all, or as a day starts or ends.
pub data State { name: Text, values: List<Text> }

spec fn are_distinct(states: [State]) -> Bool {
  every at, state in states {
    every earlier in 0..at { states[earlier].name != state.name }
  }
}

pub type Edge = starts | ends

// Each command of these kinds gives the state this value, as it starts or as it ends.
pub data Setting { state: Text, value: Text, kinds: Kinds, edge: Edge }

pub spec fn Setting.makes_sense(self, listed: Set<Text>, states: [State]) -> Bool {
  are_listed(@kinds, listed)
    and any state in states { state.name == @state and state.values.has(@value) }
}

// Each command whose kind is one of `subjects` has to meet the demand.
pub data Rule { name: Text, subjects: Kinds, demand: Demand }

pub spec fn Rule.makes_sense(self, listed: Set<Text>, states: [State]) -> Bool {
  are_listed(@subjects, listed) and @demand.makes_sense(listed, states)
}

pub type Demand =
  // It stays at least this many seconds clear of every other command of these kinds.
  | avoids(Kinds, Seconds)
  // It has this relation to at least one other command of these kinds.
  | needs(Kinds, Relation)
  // It runs entirely between these two times of day.
  | between(Seconds, Seconds)
  // It only runs while a state has certain values.
  | only_while(Condition)

pub spec fn Demand.makes_sense(self, listed: Set<Text>, states: [State]) -> Bool {
  match self {
    :avoids(kinds, _) | :needs(kinds, :during) => are_listed(kinds, listed)
    :needs(kinds, :after(delay) | :followed_by(delay)) =>
      are_listed(kinds, listed) and delay.wait <= (delay.within else delay.wait)
    :between(opens, closes) => opens <= closes
    :only_while(condition) => condition.makes_sense(states)
  }
}

// The state has one of the allowed values, from `lead` seconds before a command starts until it
// ends.
pub data Condition { state: Text, allowed: List<Text>, lead: Seconds }

pub spec fn Condition.makes_sense(self, states: [State]) -> Bool {
  any state in states {
    state.name == @state and every value in @allowed { state.values.has(value) }
  }
}

pub type Relation = after(Delay) | followed_by(Delay) | during

// The time from one command's end to another's start is at least `wait` and at most `within`.
pub data Delay { wait: Seconds = 0, within: Seconds? = none }
