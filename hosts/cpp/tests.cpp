// Tests what crosses between C++ and the library. The checker's logic is tested beside its code.

#include <unistd.h>

#include <random>
#include <thread>

#include "expect.hpp"
#include "rover.hpp"

namespace {

using namespace rover;
using Draft = std::vector<Command>;

const char *const flight_rules = R"(
  commands drive, warm, drill, pass
  rule warm_first: drill only after warm within 30m
  rule quiet: never drill during pass
)";

Draft risky_draft() {
  return {{"approach", "drive", "main", 300, 900},
          {"core", "drill", "main", 200, 400},
          {"preheat", "warm", "heat", 250, 350},
          {"relay", "pass", "radio", 500, 600, 1200}};
}

template <class Expected, class Action>
Expected thrown_by(Action action) {
  try {
    (void)action();
  } catch (const Expected &error) {
    return error;
  }
  EXPECT(!"it throws");
}

void findings_have_examples_that_replay() {
  Sequence sequence(risky_draft());
  auto findings = Rules(flight_rules).check(sequence);
  EXPECT(findings.size() == 2);

  EXPECT(findings[0].rule == "warm_first" && findings[0].command == 1 && !findings[0].other);
  auto cold = sequence.timeline(findings[0].example.value()).value();
  EXPECT(cold[1].start < cold[2].end);

  EXPECT(findings[1].rule == "quiet" && findings[1].command == 1 && findings[1].other == 3u);
  auto noisy = sequence.timeline(findings[1].example.value()).value();
  EXPECT(noisy[1].start < noisy[3].end && noisy[3].start < noisy[1].end);
}

void examples_keep_usual_durations_even_of_0() {
  Draft draft = risky_draft();
  draft[2].usual = 320;
  draft[3].usual = 550;
  draft.push_back({"spare", "drive", "side", 0, 9, 0, {}, 0});
  auto findings = Rules(flight_rules).check(Sequence(draft));
  EXPECT(findings.at(0).example == std::vector<Seconds>{300, 400, 320, 550, 0});
  EXPECT(findings.at(1).example == std::vector<Seconds>{801, 400, 320, 600, 0});
}

void safe_drafts_pass() {
  Draft draft = risky_draft();
  draft[1].waits_for = {"preheat", "approach"};
  draft[3].not_before = 1300;
  EXPECT(Rules(flight_rules).check(Sequence(draft)).empty());
  EXPECT(Rules(std::string_view()).check(Sequence(Draft())).empty());
}

void a_search_that_gives_up_still_flags() {
  auto findings = Rules(flight_rules).check(Sequence(risky_draft()), 0);
  EXPECT(findings.size() == 2 && !findings[0].example && !findings[1].example);
}

void gaps_and_timelines_can_be_read() {
  Sequence sequence(risky_draft());
  Gap gap = sequence.gap(end_of(1), start_of(3)).value();
  EXPECT(gap.least == -100 && gap.most == 700);
  EXPECT(sequence.gap(day_start(), end_of(3)).value().most == 1800);
  EXPECT(!sequence.gap(day_start(), end_of(4)));
  EXPECT(!sequence.timeline({299, 200, 250, 500}) && !sequence.timeline({}));
}

void only_the_drafts_own_positions_have_gaps() {
  const Sequence sequence(risky_draft());
  for (std::size_t power = 1; power != 0; power *= 2) {
    for (std::size_t at : {power - 1, power, power + 1, 0 - power}) {
      EXPECT(sequence.gap(start_of(at), day_start()).has_value() == (at < 4));
      EXPECT(sequence.gap(day_start(), end_of(at)).has_value() == (at < 4));
    }
  }
}

void mistakes_become_exceptions() {
  auto typo = thrown_by<RuleError>([] { return Rules("commands a\nrule r: never a during b"); });
  EXPECT(typo.line == 2 && typo.column == 24);
  EXPECT(typo.what() == std::string("`b` isn't in a `commands` list above"));

  Draft draft = risky_draft();
  draft[1].kind = "dril";
  auto unknown = thrown_by<DraftError>([&] { return Rules(flight_rules).check(Sequence(draft)); });
  EXPECT(unknown.mistake == rover_Mistake_unknown_kind && unknown.command == 1);

  draft[2].longest = INT64_MAX;
  auto huge = thrown_by<DraftError>([&] { return Sequence(draft); });
  EXPECT(huge.mistake == rover_Mistake_bad_duration && huge.command == 2);
}

void a_usual_duration_out_of_range_is_refused() {
  Draft draft = {{"first", "drive", "main", 5, 5}, {"second", "drive", "main", 10, 90}};
  for (Seconds usual : std::vector<Seconds>{9, 91, 0, -1, INT64_MIN, INT64_MAX}) {
    draft[1].usual = usual;
    auto error = thrown_by<DraftError>([&] { return Sequence(draft); });
    EXPECT(error.mistake == rover_Mistake_bad_duration && error.command == 1);
  }
  for (Seconds usual : {10, 90}) {
    draft[1].usual = usual;
    EXPECT(Rules(flight_rules).check(Sequence(draft)).empty());
  }
}

void the_first_text_that_isnt_utf8_is_reported() {
  const Draft draft = {{"first", "drive", "main", 5, 4},
                       {"second", "drive", "\xff", 0, 0},
                       {"\xff", "drive", "main", 0, 0}};
  auto error = thrown_by<DraftError>([&] { return Sequence(draft); });
  EXPECT(error.mistake == rover_Mistake_not_utf8 && error.command == 1);
  EXPECT(error.what() == std::string("command 1 has a track that isn't UTF-8"));

  EXPECT(Rules(flight_rules).check(Sequence(Draft{{"forêt", "drive", "main"}})).empty());
}

// Whatever is in a draft, a refusal is a DraftError. Bad text comes ahead of every other mistake.
void any_bytes_in_any_text_are_accepted_or_traced_to_their_command() {
  const std::string good[] = {"", "a", {'\0'}, "ê", "\u20ac", "\ufffd", "\U0010ffff"};
  // Stray, cut off, overlong, a surrogate, and past the last character.
  const std::string bad[] = {"\xff",     "\x80",         "\xe2\x82",
                             "\xc0\xaf", "\xed\xa0\x80", "\xf4\x90\x80\x80"};
  std::mt19937 random(1);
  const auto any_of = [&](const auto &texts) { return texts[random() % std::size(texts)]; };
  for (int round = 0; round < 5000; ++round) {
    Draft draft(random() % 5);
    std::optional<std::size_t> culprit;
    std::string message;
    for (std::size_t at = 0; at < draft.size(); ++at) {
      const auto any_text = [&](const std::string &field) {
        if (random() % 12) return any_of(good) + any_of(good);
        if (!culprit) {
          culprit = at;
          message = "command " + std::to_string(at) + " has a " + field + " that isn't UTF-8";
        }
        return any_of(good) + any_of(bad) + any_of(good);
      };

      draft[at] = {any_text("name"), any_text("kind"), any_text("track"), random() % 8 == 0, 0};
      while (random() % 3 == 0) draft[at].waits_for.push_back(any_text("wait"));
    }

    try {
      Sequence{draft};
      EXPECT(!culprit);
    } catch (const DraftError &error) {
      EXPECT((error.mistake == rover_Mistake_not_utf8) == culprit.has_value());
      if (culprit) EXPECT(error.command == culprit && error.what() == message);
    }
  }
}

void the_host_survives_malformed_values() {
  Rules rules(flight_rules);
  Draft draft = risky_draft();
  Sequence sequence(draft);
  draft[0].name = "\xff";
  EXPECT(thrown_by<RuleError>([] { return Rules("# -40 \xb0\ncommands \xb0"); }).line == 2);
  thrown_by<DraftError>([&] { return Sequence(draft); });
  EXPECT(!sequence.gap(day_start(), end_of(SIZE_MAX)));
  EXPECT(rules.check(sequence).size() == 2);
}

void a_check_stops_at_its_memory_limit() {
  // Every pair clashes, so the findings would take 216 GB.
  Draft draft;
  while (draft.size() < 3000) {
    const std::string name = std::to_string(draft.size());
    draft.push_back({name, "drill", name, 1, 2});
  }

  const Rules rules("commands drill rule alone: never drill during drill");
  const auto check = [&] { return rules.check(Sequence(draft), 100, 20'000'000); };
  EXPECT(thrown_by<OutOfMemory>(check).what() ==
         std::string("out of memory, with a memory_limit of 20000000"));

  draft.resize(30);
  EXPECT(check().size() == 30 * 29);

  const std::size_t machine = sysconf(_SC_PHYS_PAGES) * sysconf(_SC_PAGESIZE);
  EXPECT(default_memory_limit() != no_memory_limit && 2 * default_memory_limit() < machine);
}

void the_host_survives_huge_input() {
  const std::size_t size = 300'000;
  Draft chain;
  while (chain.size() < size) chain.push_back({std::to_string(chain.size()), "a", "main", 1, 2});
  chain.back().kind = "b";

  const Sequence sequence(chain);
  EXPECT(sequence.gap(start_of(0), end_of(size - 1)).value().most == 2 * size);
  const Rules rules("commands a, b rule r: b only between 0s and 599999s");
  EXPECT(rules.check(sequence).at(0).example == std::vector<Seconds>(size, 2));

  chain[0].waits_for = {chain.back().name};
  auto circle = thrown_by<DraftError>([&] { return Sequence(chain); });
  EXPECT(circle.mistake == rover_Mistake_circular_wait);

  for (char byte : {'\0', '9', ',', '#', '\r', '\xff'}) {
    const std::string text = "commands a rule r: a only between " + std::string(10'000'000, byte);
    thrown_by<RuleError>([&] { return Rules(text); });
  }
}

void objects_can_outlive_the_thread_that_made_them() {
  std::optional<Rules> rules;
  std::optional<Sequence> sequence;
  std::thread([&] { rules.emplace(flight_rules); }).join();
  std::thread([&] { sequence.emplace(risky_draft()); }).join();
  EXPECT(rules->check(*sequence).size() == 2);
}

void threads_can_share_rules_and_sequences() {
  const Rules rules(flight_rules);
  const Sequence shared(risky_draft());
  const auto expected = rules.check(shared).at(1).example;
  std::vector<std::thread> threads;
  for (int thread = 0; thread < 4; ++thread) {
    threads.emplace_back([&, own = rules] {
      for (int round = 0; round < 200; ++round) {
        EXPECT(rules.check(shared).at(1).example == expected);
        EXPECT(own.check(Sequence(risky_draft())).at(1).example == expected);
      }
    });
  }
  for (std::thread &thread : threads) thread.join();
}

const char *const state_rules = R"(
  commands drive, unstow, photo
  state arm: stowed, moving, out
  state heater: off, on
  set arm to out when unstow ends
  rule tucked: drive only while arm is stowed
  rule warm: photo only while heater is on for 10m
)";

void findings_have_their_values_and_setters() {
  const Sequence sequence({{"first", "drive", "main", 60, 60},
                           {"reach", "unstow", "main", 60, 60},
                           {"second", "drive", "main", 60, 60},
                           {"view", "photo", "main", 60, 60}});
  const Rules rules(state_rules);
  auto findings = rules.check_from(sequence, {{"heater", {"on"}}, {"arm", {"stowed", "moving"}}});
  EXPECT(findings.size() == 3);
  EXPECT(findings[0].command == 0 && findings[0].value == "moving" && !findings[0].setter);
  EXPECT(findings[1].command == 2 && findings[1].value == "out" && findings[1].setter == 1u);
  EXPECT(findings[2].command == 3 && !findings[2].value && !findings[2].setter);
  for (const Finding &finding : findings) EXPECT(finding.example && !finding.other);

  EXPECT(rules.check(sequence).at(2).value == "off");
  const Finding unproven = rules.check_from(sequence, {}, 0).at(1);
  EXPECT(!unproven.example && !unproven.value && !unproven.setter);
}

void one_days_ending_values_start_the_next() {
  const Rules rules(state_rules);
  const Sequence today(Draft{{"reach", "unstow", "main"}});
  const Sequence tomorrow(Draft{{"go", "drive", "main"}});
  const auto ending = rules.ending_values(today, {{"arm", {"stowed"}}});
  EXPECT(ending.size() == 2 && ending[0].name == "arm" && ending[1].name == "heater");
  EXPECT(ending[0].values == std::vector<std::string>{"out"});
  EXPECT(ending[1].values == std::vector<std::string>{"off", "on"});
  EXPECT(rules.check_from(tomorrow, ending).at(0).value == "out");
  EXPECT(rules.ending_values(tomorrow).at(0).values.size() == 3);
  EXPECT(Rules(flight_rules).ending_values(tomorrow).empty());
}

void bad_starting_values_become_exceptions() {
  const Rules rules(state_rules);
  const Sequence empty(Draft{});
  const auto expect_refusal = [&](const State &entry, rover_StartMistake mistake) {
    const std::vector<State> start = {{"heater", {"on"}}, entry};
    for (auto error : {thrown_by<StartError>([&] { return rules.check_from(empty, start); }),
                       thrown_by<StartError>([&] { return rules.ending_values(empty, start); })}) {
      EXPECT(error.mistake == mistake && error.entry == 1);
    }
  };
  expect_refusal({"arm", {"stowd"}}, rover_StartMistake_unknown_value);
  expect_refusal({"arm", {"out", "\xff"}}, rover_StartMistake_unknown_value);
  expect_refusal({"\xff", {"out"}}, rover_StartMistake_unknown_state);
  expect_refusal({"heater", {"on"}}, rover_StartMistake_duplicate_state);
  expect_refusal({"arm", {}}, rover_StartMistake_no_values);

  const Sequence risky(risky_draft());
  auto unknown = thrown_by<DraftError>([&] { return rules.ending_values(risky); });
  EXPECT(unknown.mistake == rover_Mistake_unknown_kind && unknown.command == 1);
}

}  // namespace

int main() {
  findings_have_examples_that_replay();
  examples_keep_usual_durations_even_of_0();
  safe_drafts_pass();
  a_search_that_gives_up_still_flags();
  gaps_and_timelines_can_be_read();
  only_the_drafts_own_positions_have_gaps();
  mistakes_become_exceptions();
  a_usual_duration_out_of_range_is_refused();
  any_bytes_in_any_text_are_accepted_or_traced_to_their_command();
  the_first_text_that_isnt_utf8_is_reported();
  the_host_survives_malformed_values();
  a_check_stops_at_its_memory_limit();
  the_host_survives_huge_input();
  objects_can_outlive_the_thread_that_made_them();
  threads_can_share_rules_and_sequences();
  findings_have_their_values_and_setters();
  one_days_ending_values_start_the_next();
  bad_starting_values_become_exceptions();
}
