// Checks plain, regular drafts whose time or memory could grow much faster than their size. The
// limits are many times what the checks need, so that a slow machine still passes.

#include <ctime>

#include "expect.hpp"
#include "rover.hpp"

namespace {

using namespace rover;
using Draft = std::vector<Command>;

std::size_t count_findings_promptly(const std::string &rule, const Draft &draft) {
  const std::clock_t began = std::clock();
  const auto findings = Rules("commands a, b rule r: " + rule).check(Sequence(draft));
  const double seconds = double(std::clock() - began) / CLOCKS_PER_SEC;
  std::printf("%-28s %5zu commands in %.2f s\n", rule.c_str(), draft.size(), seconds);
  EXPECT(seconds < 20);
  for (const Finding &finding : findings) EXPECT(finding.example);
  return findings.size();
}

// The commands are a, b, a, b and so on, dealt out to the tracks in turn.
Draft alternating(unsigned size, unsigned tracks) {
  Draft draft;
  for (unsigned at = 0; at < size; ++at) {
    draft.push_back({std::to_string(at), at % 2 ? "b" : "a", std::to_string(at % tracks), 10, 30});
  }
  return draft;
}

void tracks_that_drift_apart_are_checked_promptly() {
  EXPECT(count_findings_promptly("a only after b within 1m", alternating(1000, 2)) == 334);
  EXPECT(count_findings_promptly("a followed by b within 1m", alternating(1000, 2)) == 334);
}

void a_long_safe_track_passes_promptly() {
  EXPECT(count_findings_promptly("never a during b", alternating(4000, 1)) == 0);
}

// All the tracks wait for each other at every step, and the last command is only late if each step
// takes its longest.
void one_finding_takes_little_memory(unsigned tracks) {
  Draft draft = alternating(4000, tracks);
  draft.push_back({"last", "c", "0", 0, 0});
  for (unsigned at = tracks; at < draft.size(); ++at) {
    for (unsigned track = 0; track < tracks; ++track) {
      draft[at].waits_for.push_back(draft[(at / tracks - 1) * tracks + track].name);
    }
  }

  const std::string closes = std::to_string(4000 / tracks * 30 - 1);
  const Rules rules("commands a, b, c rule r: c only between 0s and " + closes + "s");
  EXPECT(rules.check(Sequence(draft), rover_default_effort, 4'000'000).at(0).example);
}

}  // namespace

int main() {
  for (unsigned tracks : {1, 2, 8, 100, 4000}) one_finding_takes_little_memory(tracks);
  tracks_that_drift_apart_are_checked_promptly();
  a_long_safe_track_passes_promptly();
}
