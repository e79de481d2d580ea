// Runs each call out of memory at each of its allocations in turn, the library's and C++'s alike.
// The call has to throw, give back all that it took, and leave the rules and the draft usable.

#include <new>

#include "expect.hpp"
#include "rover.hpp"

namespace {

long blocks_in_use = 0, allocation_count = 0;
long first_refused = 0, last_refused = -1;

bool may_allocate() {
  const long number = allocation_count++;
  return number < first_refused || number > last_refused;
}

void *counted(void *block) {
  blocks_in_use += block != nullptr;
  return block;
}

void *allocate(std::size_t size) { return may_allocate() ? counted(std::malloc(size)) : nullptr; }

void *allocate_zeros(std::size_t size) {
  return may_allocate() ? counted(std::calloc(1, size)) : nullptr;
}

void *resize(void *block, std::size_t size) {
  if (!block) return allocate(size);
  return may_allocate() ? std::realloc(block, size) : nullptr;
}

void release(void *block) {
  blocks_in_use -= block != nullptr;
  std::free(block);
}

// `call` returns whether it got the right answer. Memory runs out for this many allocations.
template <class Call>
void starve_for(long shortage, Call call) {
  for (first_refused = 0;; ++first_refused) {
    const long blocks_before = blocks_in_use;
    allocation_count = 0;
    last_refused = first_refused + shortage - 1;
    bool threw = true;
    try {
      EXPECT(call());
      threw = false;
    } catch (const std::bad_alloc &) {
    } catch (const rover::OutOfMemory &) {
    }

    last_refused = -1;
    EXPECT(threw == (allocation_count > first_refused));
    EXPECT(blocks_in_use == blocks_before);
    EXPECT(call());
    if (!threw) break;
  }
  EXPECT(first_refused > 0);
}

template <class Call>
void starve(Call call) {
  starve_for(1, call);
  starve_for(1'000'000, call);
}

template <class Expected, class Action>
bool throws(Action action) {
  try {
    (void)action();
  } catch (const Expected &) {
    return true;
  }
  return false;
}

}  // namespace

void *operator new(std::size_t size) {
  if (void *block = allocate(size)) return block;
  throw std::bad_alloc();
}

void operator delete(void *block) noexcept { release(block); }
void operator delete(void *block, std::size_t) noexcept { release(block); }

int main() {
  using namespace rover;
  static const rover_Allocator allocator = {allocate, allocate_zeros, resize, release};
  rover_use_allocator(&allocator);

  // The photos make the library's lists large enough to need blocks of their own.
  const char *const text = "commands drive, drill, pass, photo rule quiet: never drill during pass";
  std::vector<Command> draft = {{"approach", "drive", "main", 300, 900},
                                {"core", "drill", "main", 200, 400},
                                {"relay", "pass", "radio", 500, 600, 1200}};
  while (draft.size() < 600) draft.push_back({std::to_string(draft.size()), "photo", "mast", 1, 2});
  std::vector<Command> circular = draft;
  circular[0].waits_for = {"core"};
  std::vector<Command> garbled = draft;
  garbled.back().track = "\xff";

  const Rules rules(text), other_rules("commands drive");
  const Sequence sequence(draft);
  const std::vector<Seconds> example = rules.check(sequence).at(0).example.value();

  starve([&] { return Rules(text).check(sequence).at(0).example == example; });
  starve([&] { return rules.check(Sequence(draft)).at(0).example == example; });
  starve([&] { return sequence.timeline(example).value().at(1).end == 1201; });
  starve([&] { return sequence.gap(end_of(1), start_of(2)).value().least == -100; });
  starve([&] { return throws<RuleError>([] { return Rules("commands a rule r: never b"); }); });
  starve([&] { return throws<DraftError>([&] { return Sequence(circular); }); });
  starve([&] { return throws<DraftError>([&] { return Sequence(garbled); }); });
  starve([&] { return throws<DraftError>([&] { return other_rules.check(sequence); }); });

  const Rules with_state(R"(
    commands drive, drill, pass, photo
    state radio: off, on
    set radio to on when pass starts
    rule quiet: drill only while radio is off
  )");
  const std::vector<State> start = {{"radio", {"off"}}}, typo = {{"radio", {"of"}}};
  starve([&] { return with_state.check_from(sequence, start).at(0).setter == 2u; });
  starve([&] { return with_state.ending_values(sequence, start).at(0).values.at(0) == "on"; });
  starve([&] { return throws<StartError>([&] { return with_state.check_from(sequence, typo); }); });
}
