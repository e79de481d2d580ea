// A C++17 interface to the rule checker. It only converts values, looks after their memory, and
// turns errors into exceptions. All times are whole seconds, and a command is known by its position
// in the draft.
#pragma once

#include <algorithm>
#include <cstddef>
#include <cstdint>
#include <memory>
#include <optional>
#include <stdexcept>
#include <string>
#include <string_view>
#include <vector>

#if __has_include(<unistd.h>)
#include <unistd.h>
#endif

// Otherwise the C types have hidden visibility, and GCC warns about each class that holds one.
#ifndef STET_HIDES_NOTHING
#define STET_HIDES_NOTHING
#endif
#include "rover.h"

namespace rover {

using Seconds = std::int64_t;

// It starts once `not_before` has come, the command listed before it in its track has ended, and so
// has each one that `waits_for` names.
struct Command {
  std::string name, kind, track;
  Seconds shortest = 0, longest = 0;
  Seconds not_before = 0;
  std::vector<std::string> waits_for = {};
  // The time that it usually takes, from `shortest` to `longest`. Examples stay close to it.
  std::optional<Seconds> usual = {};
};

// A rule that a command isn't proven to keep.
struct Finding {
  std::string rule;
  std::size_t command;
  // For a `never` rule, the command that it may run into.
  std::optional<std::size_t> other;
  // A duration for each command, with which the rule is broken. Without one, the rule is unproven.
  std::optional<std::vector<Seconds>> example;
  // For an `only while` rule, a wrong value that breaks it in the example. There's none if the
  // command only starts too early in the day for the rule's `for`.
  std::optional<std::string> value = {};
  // The command that set that value. There's none for a starting value.
  std::optional<std::size_t> setter = {};
};

// One of the rover's states, and the values that it could have as a day starts or ends.
struct State {
  std::string name;
  std::vector<std::string> values;
};

using Span = rover_Span;  // start, end
using Gap = rover_Gap;    // least, most
using Event = rover_Event;

namespace detail {

// The library refuses a position above 2^56, and no draft has a command at that one either.
inline std::int64_t position(std::uint64_t command) {
  return static_cast<std::int64_t>(std::min(command, std::uint64_t{1} << 56));
}

}  // namespace detail

inline Event day_start() {
  Event event{};
  event.kind = rover_Event_day_start;
  return event;
}

inline Event start_of(std::size_t command) {
  Event event{};
  event.kind = rover_Event_start;
  event.start = detail::position(command);
  return event;
}

inline Event end_of(std::size_t command) {
  Event event{};
  event.kind = rover_Event_end;
  event.end = detail::position(command);
  return event;
}

// Thrown as it is when a call can't go on, as when one of the library's own checks fails.
struct Error : std::runtime_error {
  using std::runtime_error::runtime_error;
};

// The library ran out of memory, and has given back all that the call took.
struct OutOfMemory : Error {
  using Error::Error;
};

struct RuleError : Error {
  std::int64_t line, column;

  explicit RuleError(const rover_RuleError &error)
      : Error(std::string(error.message.data, error.message.size)),
        line(error.line),
        column(error.column) {}
};

struct DraftError : Error {
  rover_Mistake mistake;
  std::size_t command;

  explicit DraftError(const rover_DraftError &error)
      : Error(std::string(error.message.data, error.message.size)),
        mistake(error.mistake),
        command(static_cast<std::size_t>(error.command)) {}
};

// A mistake in a day's starting values. `entry` is a position in their list.
struct StartError : Error {
  rover_StartMistake mistake;
  std::size_t entry;

  explicit StartError(const rover_StartError &error)
      : Error(std::string(error.message.data, error.message.size)),
        mistake(error.mistake),
        entry(static_cast<std::size_t>(error.entry)) {}
};

// The findings of a draft that's full of clashes can outgrow any machine, and most systems would
// kill the process sooner than refuse it memory. A quarter of the machine's leaves room for C++'s
// copy of the findings, and for the rest of the planning tool.
inline std::size_t default_memory_limit() {
#ifdef _SC_PHYS_PAGES
  static const long pages = sysconf(_SC_PHYS_PAGES), page_size = sysconf(_SC_PAGESIZE);
  if (pages > 0) return std::min<std::uint64_t>(std::uint64_t(pages) * page_size / 4, SIZE_MAX);
#endif
  return std::size_t{1} << 30;
}

inline constexpr std::size_t no_memory_limit = 0;

namespace detail {

// A call of the library, which owns its result and all the memory that it takes. Each has a heap of
// its own, so one that stops partway leaks nothing, and harms no other call's result.
template <class Result>
class Call {
 public:
  template <class Function, class... Arguments>
  Call(std::size_t memory_limit, Function function, Arguments... arguments) {
    heap_.limit = memory_limit;
    const rover_TryStatus status = function(&heap_, arguments..., &result);
    if (status == rover_OUT_OF_MEMORY) {
      if (memory_limit == no_memory_limit) throw OutOfMemory("out of memory");
      throw OutOfMemory("out of memory, with a memory_limit of " + std::to_string(memory_limit));
    }
    if (status != rover_RETURNED) throw Error(rover_stopped());
  }

  // For a call whose memory is in proportion to its input.
  template <class... Parameters, class... Arguments>
  explicit Call(rover_TryStatus (*function)(Parameters...), Arguments... arguments)
      : Call(no_memory_limit, function, arguments...) {}

  Call(const Call &) = delete;
  Call &operator=(const Call &) = delete;
  ~Call() { rover_free_heap(&heap_); }

  Result result;

 private:
  rover_Heap heap_{};
};

inline rover_Bytes lend(std::string_view text) {
  return {reinterpret_cast<const std::uint8_t *>(text.data()), text.size()};
}

// Starting values in the library's form, which points into the caller's strings.
class LentStates {
 public:
  explicit LentStates(const std::vector<State> &states) : values_(states.size()) {
    for (const State &state : states) {
      std::vector<rover_Bytes> &values = values_[states_.size()];
      for (const std::string &value : state.values) values.push_back(lend(value));
      states_.push_back({.name = lend(state.name), .values = {values.data(), values.size()}});
    }
  }

  rover_RawStateSlice slice() const { return {states_.data(), states_.size()}; }

 private:
  std::vector<std::vector<rover_Bytes>> values_;
  std::vector<rover_RawState> states_;
};

[[noreturn]] inline void throw_error(const rover_DraftErrorOrStartError &error) {
  if (error.kind == rover_DraftErrorOrStartError_DraftError) throw DraftError(error.DraftError);
  throw StartError(error.StartError);
}

inline Finding copy_of(const rover_Finding &found) {
  Finding finding;
  finding.rule.assign(found.rule.data, found.rule.size);
  finding.command = static_cast<std::size_t>(found.command);
  if (found.other.is_some) finding.other = static_cast<std::size_t>(found.other.value);
  if (found.example.is_some) {
    const rover_IntList &durations = found.example.value;
    finding.example.emplace(durations.data, durations.data + durations.size);
  }
  if (found.value.is_some) finding.value.emplace(found.value.value.data, found.value.value.size);
  if (found.setter.is_some) finding.setter = static_cast<std::size_t>(found.setter.value);
  return finding;
}

inline State copy_of(const rover_State &found) {
  State state;
  state.name.assign(found.name.data, found.name.size);
  for (std::size_t at = 0; at < found.values.size; ++at) {
    state.values.emplace_back(found.values.data[at].data, found.values.data[at].size);
  }
  return state;
}

}  // namespace detail

// A day's draft, ready to be checked. It keeps its own copy of the commands.
class Sequence {
 public:
  // Throws DraftError if the draft makes no sense, or has text that isn't UTF-8.
  explicit Sequence(const std::vector<Command> &commands) {
    std::vector<std::vector<rover_Bytes>> waits(commands.size());
    std::vector<rover_RawCommand> lent;
    for (const Command &command : commands) {
      std::vector<rover_Bytes> &names = waits[lent.size()];
      for (const std::string &name : command.waits_for) names.push_back(detail::lend(name));
      lent.push_back({.name = detail::lend(command.name),
                      .kind = detail::lend(command.kind),
                      .track = detail::lend(command.track),
                      .shortest = command.shortest,
                      .longest = command.longest,
                      .not_before = command.not_before,
                      .waits_for = {names.data(), names.size()},
                      .usual = {.is_some = command.usual.has_value(),
                                .value = command.usual.value_or(0)}});
    }

    const detail::Call<rover_CommandListOrDraftError> decoding(
        rover_try_decode_commands, rover_RawCommandSlice{lent.data(), lent.size()});
    const auto &decoded = decoding.result;
    if (decoded.kind == rover_CommandListOrDraftError_failed) throw DraftError(decoded.failed);

    const auto call = std::make_shared<detail::Call<rover_SequenceOrDraftError>>(
        rover_try_Sequence_new, rover_CommandSlice{decoded.ok.data, decoded.ok.size});
    const auto &result = call->result;
    if (result.kind == rover_SequenceOrDraftError_failed) throw DraftError(result.failed);
    handle_ = {call, &result.ok};
  }

  // Copies are cheap, and moving also copies, so that no object is ever left empty.
  Sequence(const Sequence &) = default;
  Sequence &operator=(const Sequence &) = default;

  // When each command starts and ends. Empty unless each has a duration, within its range.
  std::optional<std::vector<Span>> timeline(const std::vector<Seconds> &durations) const {
    const detail::Call<rover_SpanListOrNone> call(
        rover_try_Sequence_timeline, handle_.get(),
        rover_IntSlice{durations.data(), durations.size()});
    const auto &result = call.result;
    if (!result.is_some) return std::nullopt;
    return std::vector<Span>(result.value.data, result.value.data + result.value.size);
  }

  // The range of the seconds from one event to another. Empty if either isn't in the draft.
  std::optional<Gap> gap(Event from, Event to) const {
    const detail::Call<rover_GapOrNone> call(rover_try_Sequence_gap, handle_.get(), &from, &to);
    if (!call.result.is_some) return std::nullopt;
    return call.result.value;
  }

 private:
  friend class Rules;
  // Handles never change, so copies of a C++ object can share one.
  std::shared_ptr<const rover_Sequence> handle_;
};

// A rover's compiled rules. Any number of threads may check drafts with them at once.
class Rules {
 public:
  // Throws RuleError at the first mistake.
  explicit Rules(std::string_view source) {
    const auto call = std::make_shared<detail::Call<rover_RulesOrRuleError>>(
        rover_try_Rules_compile, detail::lend(source));
    const auto &result = call->result;
    if (result.kind == rover_RulesOrRuleError_failed) throw RuleError(result.failed);
    handle_ = {call, &result.ok};
  }

  Rules(const Rules &) = default;
  Rules &operator=(const Rules &) = default;

  // The sequence passes if there are no findings. More effort may settle one that's unproven.
  // Throws DraftError for a kind of command that the rules don't list, and OutOfMemory if the
  // library needs more than `memory_limit` bytes. Each state could start with any of its values.
  [[nodiscard]] std::vector<Finding> check(
      const Sequence &sequence, std::uint32_t effort = rover_default_effort,
      std::size_t memory_limit = default_memory_limit()) const {
    return check_from(sequence, {}, effort, memory_limit);
  }

  // The same, given the values that some states could start with. Throws StartError if those make
  // no sense. It isn't an overload, since in `check(sequence, {})` the braces are an effort of 0.
  [[nodiscard]] std::vector<Finding> check_from(
      const Sequence &sequence, const std::vector<State> &start,
      std::uint32_t effort = rover_default_effort,
      std::size_t memory_limit = default_memory_limit()) const {
    const detail::LentStates lent(start);
    const detail::Call<rover_FindingListOrDraftErrorOrStartError> call(
        memory_limit, rover_try_Rules_check_from, handle_.get(), sequence.handle_.get(),
        lent.slice(), effort);
    const auto &result = call.result;
    if (result.kind == rover_FindingListOrDraftErrorOrStartError_failed) {
      detail::throw_error(result.failed);
    }

    std::vector<Finding> findings;
    for (std::size_t at = 0; at < result.ok.size; ++at) {
      findings.push_back(detail::copy_of(result.ok.data[at]));
    }
    return findings;
  }

  // The values that each state could have once every command has ended, whether or not the sequence
  // passes. They can be the next day's `start`. Throws DraftError or StartError as a check does.
  [[nodiscard]] std::vector<State> ending_values(const Sequence &sequence,
                                                 const std::vector<State> &start = {}) const {
    const detail::LentStates lent(start);
    const detail::Call<rover_StateListOrDraftErrorOrStartError> call(
        rover_try_Rules_ending_values, handle_.get(), sequence.handle_.get(), lent.slice());
    const auto &result = call.result;
    if (result.kind == rover_StateListOrDraftErrorOrStartError_failed) {
      detail::throw_error(result.failed);
    }

    std::vector<State> states;
    for (std::size_t at = 0; at < result.ok.size; ++at) {
      states.push_back(detail::copy_of(result.ok.data[at]));
    }
    return states;
  }

 private:
  std::shared_ptr<const rover_Rules> handle_;
};

}  // namespace rover
