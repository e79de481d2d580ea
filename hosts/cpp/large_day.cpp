// Checks and times large made-up days, which break their rules far more than a real draft would.
// Usage: large_day [COMMANDS [SEED]]

#include <random>
#include <tuple>

#include "expect.hpp"
#include "rover.hpp"
#include "timing.hpp"

namespace {

using namespace rover;

const char *const flight_rules = R"(
  commands drive, warm, move, stow, drill, pass, photo, heat
  rule warm_first: move only after warm wait 10s within 10m
  rule stow_after: drill followed by stow within 10m
  rule quiet:      never drill during pass margin 5s
  rule steady:     never drive during move or photo
  rule heated:     photo only during heat
  rule daylight:   drive only between 10m and 3h
)";

const std::string kinds[] = {"drive", "warm", "move", "stow", "drill", "pass", "photo", "heat"};

// Ten states, each set by a quarter of the commands and needed by another quarter.
std::string state_rules() {
  std::string text = "commands drive, warm, move, stow, drill, pass, photo, heat";
  for (unsigned at = 0; at < 10; ++at) {
    const std::string name = std::to_string(at), on = kinds[at % 8], off = kinds[(at + 1) % 8];
    text += " state " + name + ": off, changing, on";
    text += " set " + name + " to changing when " + on + " or " + off + " starts";
    text += " set " + name + " to on when " + on + " ends";
    text += " set " + name + " to off when " + off + " ends";
    text += " rule " + name + ": " + kinds[(at + 2) % 8] + " or " + kinds[(at + 3) % 8];
    text += " only while " + name + " is on for " + std::to_string(at % 3) + "m";
  }
  return text;
}

struct Shape {
  const char *name;
  unsigned tracks, percent_waiting, percent_timed;
};

const Shape shapes[] = {
    {"one track", 1, 0, 0},    {"free tracks", 8, 0, 0}, {"timed tracks", 8, 0, 10},
    {"a few waits", 8, 10, 5}, {"many waits", 8, 60, 0}, {"many tracks", 40, 30, 5},
};

Draft make_day(const Shape &shape, unsigned size, unsigned seed) {
  std::mt19937 random(seed);
  Draft day;
  for (unsigned at = 0; at < size; ++at) {
    Command command{std::to_string(at), kinds[random() % 8], std::to_string(at % shape.tracks)};
    command.shortest = 10 + random() % 100;
    command.longest = command.shortest + random() % 30;
    if (random() % 100 < shape.percent_timed) command.not_before = 75 * (at / shape.tracks);
    if (at >= 16 && random() % 100 < shape.percent_waiting) {
      command.waits_for = {std::to_string(at - 1 - random() % 16)};
    }
    day.push_back(command);
  }
  return day;
}

using Flag = std::tuple<std::string, std::size_t, std::optional<std::size_t>>;

std::vector<Flag> check_day(const std::string &rules, const char *name, const Draft &day) {
  const TimedCheck check = time_check(rules, day);
  const Sequence sequence(day);
  const double ending_seconds = seconds_for([&] {
    for (const State &state : Rules(rules).ending_values(sequence)) EXPECT(!state.values.empty());
  });

  std::vector<Flag> flags;
  for (const Finding &finding : check.findings) {
    flags.emplace_back(finding.rule, finding.command, finding.other);
    EXPECT(sequence.timeline(*finding.example));
  }
  std::printf("%-12s %6zu findings in %.2f s\n", name, flags.size(),
              check.seconds + ending_seconds);
  return flags;
}

// Each day is checked again with a usual duration for every command.
void check_days(const std::string &rules, unsigned size, unsigned seed) {
  std::mt19937 random(seed);
  for (const Shape &shape : shapes) {
    Draft day = make_day(shape, size, seed);
    const std::vector<Flag> flags = check_day(rules, shape.name, day);
    for (Command &command : day) {
      command.usual = command.shortest + random() % (command.longest - command.shortest + 1);
    }
    EXPECT(check_day(rules, "  with usual", day) == flags);
  }
}

}  // namespace

int main(int argc, char **argv) {
  const unsigned size = argc > 1 ? std::stoul(argv[1]) : 1000;
  const unsigned seed = argc > 2 ? std::stoul(argv[2]) : 1;
  check_days(flight_rules, size, seed);
  std::puts("Under rules about ten states:");
  check_days(state_rules(), size, seed);
}
