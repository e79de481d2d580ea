// Checks drafts whose examples need hundreds of departures, and compares the time with that of the
// same drafts without their usual durations.
// Usage: usual_costs [COMMANDS]

#include <ctime>
#include <random>

#include "expect.hpp"
#include "rover.hpp"

namespace {

using namespace rover;
using Draft = std::vector<Command>;

const std::string declarations = R"(
  commands fire, arm, disarm, log, move, warm
  state pyro: off, armed
  set pyro to armed when arm ends
  set pyro to off when disarm starts
)";

struct Step {
  const char *kind;
  Seconds shortest = 10, longest = 30, usual = 20;
};

// A rule, the steps that its main track repeats, and the kind of command that serves them.
struct Form {
  const char *rule;
  std::vector<Step> steps;
  const char *partner;
};

const Form only_after = {"move only after warm within 1m", {{"move"}}, "warm"};
const Form followed_by = {"move followed by warm within 1m", {{"move"}}, "warm"};
const Form only_during = {
    "move only during warm", {{"log", 20, 60, 40}, {"move", 0, 1, 0}}, "warm"};
const Form only_while = {
    "fire only while pyro is armed", {{"disarm", 30, 50, 40}, {"fire"}}, "arm"};

void add_track(Draft &draft, unsigned count, const std::vector<Step> &steps) {
  const std::string track = std::to_string(draft.size());
  for (unsigned at = 0; at < count; ++at) {
    const auto [kind, shortest, longest, usual] = steps[at % steps.size()];
    draft.push_back({std::to_string(draft.size()), kind, track, shortest, longest, 0, {}, usual});
  }
}

struct Cost {
  std::size_t findings;
  double seconds;
};

Cost cost_of(const Form &form, const Draft &draft) {
  const Rules rules(declarations + "rule r: " + form.rule);
  const std::clock_t began = std::clock();
  const auto findings = rules.check_from(Sequence(draft), {{"pyro", {"off"}}});
  for (const Finding &finding : findings) EXPECT(finding.example);
  return {findings.size(), double(std::clock() - began) / CLOCKS_PER_SEC};
}

std::size_t count_findings_promptly(const Form &form, Draft draft) {
  const Cost with = cost_of(form, draft);
  for (Command &command : draft) command.usual.reset();
  const Cost without = cost_of(form, draft);
  std::printf("%-32s %5zu commands in %.2f s, and %.2f s with usual durations\n", form.rule,
              draft.size(), without.seconds, with.seconds);
  std::fflush(stdout);

  // A ratio says little about a check that takes a few milliseconds.
  EXPECT(with.seconds < 10 * without.seconds || with.seconds < 0.25);
  EXPECT(with.findings == without.findings);
  return with.findings;
}

// The partners leave one gap, before a hold, and only if most of them are quicker than usual.
std::vector<std::size_t> count_findings_around_a_hold(unsigned size) {
  std::vector<std::size_t> counts;
  for (const Form &form : {only_after, followed_by, only_during}) {
    Draft draft;
    add_track(draft, size * 3 / 10, form.steps);
    add_track(draft, size * 3 / 10, {{form.partner}});
    add_track(draft, size * 4 / 10, {{form.partner}});
    draft[size * 6 / 10].not_before = size * 35 / 10;
    counts.push_back(count_findings_promptly(form, draft));
  }

  Draft draft;
  add_track(draft, size * 3 / 10, only_while.steps);
  add_track(draft, size * 7 / 10, {{only_while.partner}});
  draft[size * 65 / 100].not_before = size * 37 / 10;
  counts.push_back(count_findings_promptly(only_while, draft));
  return counts;
}

// One to three tracks of partners with uneven ranges, and a hold somewhere in the last.
Draft draw_draft(const Form &form, unsigned size, std::mt19937 &random) {
  Draft draft;
  add_track(draft, size * 3 / 10, form.steps);
  const unsigned tracks = 1 + random() % 3, length = size * 7 / 10 / tracks;
  for (unsigned track = 0; track < tracks; ++track) {
    std::vector<Step> steps(1 + random() % 20, {form.partner});
    for (Step &step : steps) {
      step.shortest = 8 + random() % 5;
      step.longest = 27 + random() % 4;
      step.usual = 16 + random() % 9;
    }
    add_track(draft, length, steps);
  }

  const unsigned held = random() % (length / 2);
  draft[draft.size() - length + held].not_before = 3 * size + random() % (2 * size);
  return draft;
}

void drawn_drafts_are_checked_promptly(unsigned size) {
  std::mt19937 random(1);
  for (unsigned round = 0; round < 8; ++round) {
    for (const Form &form : {only_after, followed_by, only_during, only_while}) {
      count_findings_promptly(form, draw_draft(form, size, random));
    }
  }
}

}  // namespace

int main(int argc, char **argv) {
  const unsigned size = argc > 1 ? std::stoul(argv[1]) : 1000;
  drawn_drafts_are_checked_promptly(size / 2);
  const auto counts = count_findings_around_a_hold(size);
  if (size == 1000) EXPECT(counts == std::vector<std::size_t>{200, 201, 101, 106});
}
