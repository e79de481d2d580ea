// What the programs that time checks have in common.
#pragma once

#include <ctime>

#include "expect.hpp"
#include "rover.hpp"

using Draft = std::vector<rover::Command>;

// It counts the processor's time, so other work on the machine doesn't fail a test.
template <class Work>
double seconds_for(Work work) {
  const std::clock_t began = std::clock();
  work();
  return double(std::clock() - began) / CLOCKS_PER_SEC;
}

struct TimedCheck {
  std::vector<rover::Finding> findings;
  double seconds = 0;
};

// Times compiling the rules, reading the draft and checking it. No finding may be left unproven.
inline TimedCheck time_check(const std::string &rules, const Draft &draft,
                             const std::vector<rover::State> &start = {},
                             std::uint32_t effort = rover_default_effort) {
  TimedCheck check;
  check.seconds = seconds_for([&] {
    check.findings = rover::Rules(rules).check_from(rover::Sequence(draft), start, effort);
  });
  for (const rover::Finding &finding : check.findings) EXPECT(finding.example);
  return check;
}

// The commands are a, b, a, b and so on, dealt out to the tracks in turn.
inline Draft alternating(unsigned size, unsigned tracks) {
  Draft draft;
  for (unsigned at = 0; at < size; ++at) {
    draft.push_back({std::to_string(at), at % 2 ? "b" : "a", std::to_string(at % tracks), 10, 30});
  }
  return draft;
}
