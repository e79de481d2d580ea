// Checks plain, regular drafts whose time or memory could grow much faster than their size. The
// limits are many times what the checks need, so that a slow machine still passes.

#include "expect.hpp"
#include "rover.hpp"
#include "timing.hpp"

namespace {

using namespace rover;

std::size_t count_findings_promptly(const std::string &rule, const Draft &draft) {
  const TimedCheck check = time_check("commands a, b rule r: " + rule, draft);
  std::printf("%-28s %6zu commands in %.2f s\n", rule.c_str(), draft.size(), check.seconds);
  EXPECT(check.seconds < 20);
  return check.findings.size();
}

// Makes each command wait for every track's command of the step before.
void put_in_lockstep(Draft &draft, unsigned tracks) {
  for (unsigned at = tracks; at < draft.size(); ++at) {
    for (unsigned track = 0; track < tracks; ++track) {
      draft[at].waits_for.push_back(draft[(at / tracks - 1) * tracks + track].name);
    }
  }
}

void tracks_that_drift_apart_are_checked_promptly() {
  EXPECT(count_findings_promptly("a only after b within 1m", alternating(1000, 2)) == 334);
  EXPECT(count_findings_promptly("a followed by b within 1m", alternating(1000, 2)) == 334);
}

void a_long_safe_track_passes_promptly() {
  EXPECT(count_findings_promptly("never a during b", alternating(4000, 1)) == 0);
}

// The partners are the first command and the last, and all the rest are in the same second.
void a_long_track_of_instants_passes_promptly() {
  Draft draft;
  while (draft.size() < 300'000) draft.push_back({std::to_string(draft.size()), "a", "main", 0, 0});
  draft.front().kind = draft.back().kind = "b";
  EXPECT(count_findings_promptly("a only after b", draft) == 0);
  EXPECT(count_findings_promptly("a followed by b", draft) == 0);

  // It's as quick if they're in other tracks, and only waits put them in order.
  Draft apart = draft;
  apart.front().track = "before";
  apart[1].waits_for = {apart.front().name};
  apart.back().track = "after";
  apart.back().waits_for = {apart[apart.size() - 2].name};
  EXPECT(count_findings_promptly("a only after b within 0s", apart) == 0);
  EXPECT(count_findings_promptly("a followed by b within 0s", apart) == 0);

  draft.back() = {"cover", "b", "side", 2, 2};
  draft.front().not_before = 1;
  EXPECT(count_findings_promptly("a only during b", draft) == 0);
}

// All the commands are in the same second, and countless paths lead from one step to another.
void instants_in_lockstep_are_checked_promptly() {
  Draft draft = alternating(1000, 5);
  put_in_lockstep(draft, 5);
  for (Command &command : draft) command.shortest = command.longest = 0;
  EXPECT(count_findings_promptly("a only during b", draft) == 500);

  // Now a step's commands are all of one kind, so none has a partner beside it.
  for (unsigned at = 0; at < draft.size(); ++at) draft[at].kind = at / 5 % 2 ? "b" : "a";
  EXPECT(count_findings_promptly("a only during b", draft) == 500);
  EXPECT(count_findings_promptly("a only after b", draft) == 5);
  EXPECT(count_findings_promptly("b followed by a", draft) == 5);
}

// One track keeps switching all ten states off and on. Each use of them is in another, and is over
// before they next go off, though nothing waits for it.
void a_safe_day_with_ten_states_passes_promptly() {
  std::string text = "commands off, on, rest, use";
  for (const std::string name : {"0", "1", "2", "3", "4", "5", "6", "7", "8", "9"}) {
    text += " state " + name + ": off, on rule " + name + ": use only while " + name + " is on";
    text += " set " + name + " to off when off ends set " + name + " to on when on ends";
  }

  Draft draft;
  while (draft.size() < 1000) {
    const std::string round = std::to_string(draft.size());
    for (const char *kind : {"off", "on", "rest"}) {
      draft.push_back({kind + round, kind, "main", 40, 300});
    }
    draft.push_back({"use" + round, "use", "side", 10, 30, 0, {"on" + round}});
  }

  // An effort of 1 shows that it doesn't take a case for each later `off`.
  const TimedCheck check = time_check(text, draft, {}, 1);
  std::printf("%-28s %6zu commands in %.2f s\n", "ten states", draft.size(), check.seconds);
  EXPECT(check.findings.empty());
  EXPECT(check.seconds < 5);
}

// All the tracks wait for each other at every step, and the last command is only late if each step
// takes its longest.
void one_finding_takes_little_memory(unsigned tracks) {
  Draft draft = alternating(4000, tracks);
  draft.push_back({"last", "c", "0", 0, 0});
  put_in_lockstep(draft, tracks);

  const std::string closes = std::to_string(4000 / tracks * 30 - 1);
  const Rules rules("commands a, b, c rule r: c only between 0s and " + closes + "s");
  EXPECT(rules.check(Sequence(draft), rover_default_effort, 4'000'000).at(0).example);
}

}  // namespace

int main() {
  for (unsigned tracks : {1, 2, 8, 100, 4000}) one_finding_takes_little_memory(tracks);
  tracks_that_drift_apart_are_checked_promptly();
  a_long_safe_track_passes_promptly();
  a_long_track_of_instants_passes_promptly();
  instants_in_lockstep_are_checked_promptly();
  a_safe_day_with_ten_states_passes_promptly();
}
