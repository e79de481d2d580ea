// Checks drafts whose examples need hundreds of departures. For most, it compares the time with
// that of the same draft without its usual durations.
// Usage: usual_costs [COMMANDS]

#include <random>

#include "expect.hpp"
#include "rover.hpp"
#include "timing.hpp"

namespace {

using namespace rover;

const std::string declarations = R"(
  commands fire, arm, disarm, log, move, warm
  state pyro: off, armed
  set pyro to armed when arm ends
  set pyro to off when disarm starts
)";

struct Step {
  const char *kind;
  Seconds shortest = 10, longest = 30, usual = 20;
};

// A rule, the steps that its main track repeats, and the kind of command that serves them.
struct Form {
  const char *rule;
  std::vector<Step> steps;
  const char *partner;
};

const Form only_after = {"move only after warm within 1m", {{"move"}}, "warm"};
const Form followed_by = {"move followed by warm within 1m", {{"move"}}, "warm"};
const Form only_during = {
    "move only during warm", {{"log", 20, 60, 40}, {"move", 0, 1, 0}}, "warm"};
const Form only_while = {
    "fire only while pyro is armed", {{"disarm", 30, 50, 40}, {"fire"}}, "arm"};

void add_track(Draft &draft, unsigned count, const std::vector<Step> &steps) {
  const std::string track = std::to_string(draft.size());
  for (unsigned at = 0; at < count; ++at) {
    const auto [kind, shortest, longest, usual] = steps[at % steps.size()];
    draft.push_back({std::to_string(draft.size()), kind, track, shortest, longest, 0, {}, usual});
  }
}

// Returns the number of findings, which is the same either way.
std::size_t check_with_and_without_usual(const Form &form, Draft draft) {
  const std::string rules = declarations + "rule r: " + form.rule;
  const std::vector<State> start = {{"pyro", {"off"}}};
  const TimedCheck with = time_check(rules, draft, start);
  for (Command &command : draft) command.usual.reset();
  const TimedCheck without = time_check(rules, draft, start);
  std::printf("%-32s %5zu commands in %.2f s, and %.2f s with usual durations\n", form.rule,
              draft.size(), without.seconds, with.seconds);
  std::fflush(stdout);

  // A ratio says little about a check that takes a few milliseconds.
  EXPECT(with.seconds < 10 * without.seconds || with.seconds < 0.25);
  EXPECT(with.findings.size() == without.findings.size());
  return with.findings.size();
}

// The partners leave one gap, before a hold, and only if most of them are quicker than usual.
std::vector<std::size_t> count_findings_around_a_hold(unsigned size) {
  std::vector<std::size_t> counts;
  for (const Form &form : {only_after, followed_by, only_during}) {
    Draft draft;
    add_track(draft, size * 3 / 10, form.steps);
    add_track(draft, size * 3 / 10, {{form.partner}});
    add_track(draft, size * 4 / 10, {{form.partner}});
    draft[size * 6 / 10].not_before = size * 35 / 10;
    counts.push_back(check_with_and_without_usual(form, draft));
  }

  Draft draft;
  add_track(draft, size * 3 / 10, only_while.steps);
  add_track(draft, size * 7 / 10, {{only_while.partner}});
  draft[size * 65 / 100].not_before = size * 37 / 10;
  counts.push_back(check_with_and_without_usual(only_while, draft));
  return counts;
}

// One to three tracks of partners with uneven ranges, and a hold somewhere in the last.
Draft draw_draft(const Form &form, unsigned size, std::mt19937 &random) {
  Draft draft;
  add_track(draft, size * 3 / 10, form.steps);
  const unsigned tracks = 1 + random() % 3, length = size * 7 / 10 / tracks;
  for (unsigned track = 0; track < tracks; ++track) {
    std::vector<Step> steps(1 + random() % 20, {form.partner});
    for (Step &step : steps) {
      step.shortest = 8 + random() % 5;
      step.longest = 27 + random() % 4;
      step.usual = 16 + random() % 9;
    }
    add_track(draft, length, steps);
  }

  const unsigned held = random() % (length / 2);
  draft[draft.size() - length + held].not_before = 3 * size + random() % (2 * size);
  return draft;
}

void drawn_drafts_are_checked_promptly(unsigned size) {
  std::mt19937 random(1);
  for (unsigned round = 0; round < 8; ++round) {
    for (const Form &form : {only_after, followed_by, only_during, only_while}) {
      check_with_and_without_usual(form, draw_draft(form, size, random));
    }
  }
}

// For half of the findings, up to hundreds of bs have to be quicker than usual.
void tracks_that_drift_apart_are_checked_promptly_with_usual() {
  Draft draft = alternating(1000, 2);
  for (Command &command : draft) command.usual = 20;
  for (const std::string rule : {"a only after b within 1m", "a followed by b within 1m"}) {
    const TimedCheck check = time_check("commands a, b rule r: " + rule, draft);
    std::printf("%-32s %5zu commands in %.2f s with usual durations\n", rule.c_str(), draft.size(),
                check.seconds);
    EXPECT(check.findings.size() == 334);
    EXPECT(check.seconds < 20);
  }
}

}  // namespace

int main(int argc, char **argv) {
  const unsigned size = argc > 1 ? std::stoul(argv[1]) : 1000;
  tracks_that_drift_apart_are_checked_promptly_with_usual();
  drawn_drafts_are_checked_promptly(size / 2);
  const auto counts = count_findings_around_a_hold(size);
  if (size == 1000) EXPECT(counts == std::vector<std::size_t>{200, 201, 101, 106});
}
