// A stand-in for the planning tool. It checks a draft, shows what could go wrong, mends the draft,
// and checks it again. Given rules about the arm's state, it also carries that over two days.
// Usage: planner RULES_FILE [ARM_RULES_FILE]

#include <cstdio>
#include <fstream>
#include <iostream>
#include <iterator>

#include "rover.hpp"

namespace {

using Draft = std::vector<rover::Command>;
using States = std::vector<rover::State>;

constexpr rover::Seconds minute = 60, hour = 3600;

std::string time_of_day(long long seconds) {
  char text[32];
  std::snprintf(text, sizeof text, "%02lld:%02lld:%02lld", seconds / hour, seconds % hour / minute,
                seconds % minute);
  return text;
}

void show(const rover::Finding &finding, const Draft &draft, const rover::Sequence &sequence) {
  std::printf("%s %s: %s", finding.example ? "VIOLATION" : "UNPROVEN", finding.rule.c_str(),
              draft[finding.command].name.c_str());
  if (finding.other) std::printf(" and %s", draft[*finding.other].name.c_str());
  if (finding.value) {
    std::printf(" finds `%s`, left by %s", finding.value->c_str(),
                finding.setter ? draft[*finding.setter].name.c_str() : "the day before");
  }
  std::printf("\n");
  if (!finding.example) return;

  const auto spans = sequence.timeline(*finding.example).value();
  for (std::size_t at = 0; at < draft.size(); ++at) {
    const bool is_flagged = at == finding.command || at == finding.other;
    const rover::Seconds duration = (*finding.example)[at];
    std::printf("  %c %-9s %5lld s  %s to %s", is_flagged ? '*' : ' ', draft[at].name.c_str(),
                static_cast<long long>(duration), time_of_day(spans[at].start).c_str(),
                time_of_day(spans[at].end).c_str());
    if (draft[at].usual && duration != *draft[at].usual) {
      std::printf("  <- usually %lld s", static_cast<long long>(*draft[at].usual));
    }
    std::printf("\n");
  }
}

// Returns whether the draft passes.
bool review(const rover::Rules &rules, const Draft &draft, const States &start = {}) {
  const rover::Sequence sequence(draft);
  const auto findings = rules.check_from(sequence, start);
  for (const auto &finding : findings) show(finding, draft, sequence);
  if (findings.empty()) std::puts("PASS: every rule holds for all durations");
  return findings.empty();
}

bool plan_day(const rover::Rules &rules) {
  enum { approach, reach, core, park, preheat, relay };
  Draft draft = {
      {"approach", "drive", "main", 20 * minute, 35 * minute, 9 * hour},
      {"reach", "move_arm", "main", 3 * minute, 5 * minute},
      {"core", "drill", "main", 10 * minute, 25 * minute},
      {"park", "stow_arm", "main", 3 * minute, 4 * minute},
      {"preheat", "warm_arm", "thermal", 15 * minute, 22 * minute, 9 * hour},
      {"relay", "radio_pass", "radio", 8 * minute, 12 * minute, 10 * hour},
  };
  draft[approach].usual = 25 * minute;
  draft[reach].usual = 4 * minute;
  draft[core].usual = 15 * minute;
  draft[park].usual = 200;
  draft[preheat].usual = 20 * minute;
  std::puts("The first draft:");
  review(rules, draft);

  const rover::Gap gap =
      rover::Sequence(draft).gap(rover::end_of(core), rover::start_of(relay)).value();
  std::cout << "\nThe relay starts " << gap.least << " to " << gap.most
            << " s after the core ends.\n";

  const rover::Seconds shortfall = 2 * minute - gap.least;
  draft[approach].not_before -= shortfall;
  draft[preheat].not_before -= shortfall + 3 * minute;
  std::cout << "With the approach " << shortfall
            << " s sooner, and the preheat 180 s before that:\n";
  return review(rules, draft);
}

States end_day(const rover::Rules &rules, const Draft &draft, const States &start) {
  const States ending = rules.ending_values(rover::Sequence(draft), start);
  for (const rover::State &state : ending) {
    std::cout << "The " << state.name << " could end the day:";
    for (const std::string &value : state.values) std::cout << ' ' << value;
    std::cout << '\n';
  }
  return ending;
}

bool plan_two_days(const rover::Rules &rules) {
  const States at_first = {{"arm", {"stowed"}}};
  const Draft first = {
      {"approach", "drive", "main", 20 * minute, 35 * minute, 9 * hour},
      {"reach", "unstow_arm", "main", 3 * minute, 5 * minute},
      {"core", "drill", "main", 10 * minute, 25 * minute},
  };
  std::puts("\nDay 1, with the arm stowed:");
  const bool first_passes = review(rules, first, at_first);
  const States overnight = end_day(rules, first, at_first);

  Draft second = {{"depart", "drive", "main", 20 * minute, 35 * minute, 9 * hour}};
  std::puts("\nDay 2, from there:");
  review(rules, second, overnight);

  second.insert(second.begin(), {"park", "stow_arm", "main", 3 * minute, 4 * minute, 9 * hour});
  std::puts("With the arm parked first:");
  const bool second_passes = review(rules, second, overnight);
  end_day(rules, second, overnight);
  return first_passes && second_passes;
}

rover::Rules read_rules(const std::string &path) {
  std::ifstream file(path);
  if (!file) throw std::runtime_error("can't open " + path);
  try {
    return rover::Rules(std::string(std::istreambuf_iterator<char>(file), {}));
  } catch (const rover::RuleError &error) {
    throw std::runtime_error(path + ':' + std::to_string(error.line) + ':' +
                             std::to_string(error.column) + ": " + error.what());
  }
}

}  // namespace

int main(int argc, char **argv) {
  if (argc != 2 && argc != 3) {
    std::cerr << "usage: planner RULES_FILE [ARM_RULES_FILE]\n";
    return 2;
  }

  try {
    const bool day_passes = plan_day(read_rules(argv[1]));
    const bool two_days_pass = argc == 2 || plan_two_days(read_rules(argv[2]));
    return day_passes && two_days_pass ? 0 : 1;
  } catch (const std::exception &error) {
    std::cerr << error.what() << '\n';
  }
  return 2;
}
