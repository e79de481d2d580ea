import random
import ./model
import ./parser
import ./plan { Plan }
import ./samples { any_start, any_states, instant_draft, setup_of, small_draft }
import ./state_model

test "the ending values are exactly what trying every timeline and order finds" (seed: u64) {
  var rng = random.new(seed)
  for round in 0..10 {
    commands = if round % 2 == 0 { small_draft(edit rng) } else { instant_draft(edit rng) }
    book = parser.parse(any_states(edit rng))
    setup = setup_of(book, any_start(edit rng))
    timelines = model.all_timelines(commands)
    for state in book.states {
      seen = timelines.flat_map(spans => state_model.endings(setup, state.name, commands, spans))
      expect of(state, setup, Envelope(Plan(commands))).values
        == state.values.filter(value => seen.any(reading => reading.value == value))
    }
  }
}
