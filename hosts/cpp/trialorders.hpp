// The library for C++20: a design made of standard types, a study that frees itself, and exceptions
// in place of status codes. The results are the structs that trialorders.h describes.
#pragma once

#include <cstdint>
#include <memory>
#include <optional>
#include <span>
#include <stdexcept>
#include <string>
#include <vector>

// Without this the structs have hidden visibility, and g++ warns of each class that holds one.
#define STET_HIDES_NOTHING
#include "trialorders.h"

namespace trialorders {

// Names and pools are UTF-8.
struct Condition {
  // Each trial of a repeat shows a picture that the participant saw earlier in its source. A lag is
  // the number of trials between the two showings, and both limits are included.
  struct Repeat {
    int64_t source = 0;  // A position in the design's conditions.
    int64_t min_lag = 0;
    std::optional<int64_t> max_lag{};
  };

  std::string name;
  int64_t trials = 0;    // For each participant.
  std::string pool{};    // Conditions with the same pool trade its pictures between participants.
  int64_t showings = 1;  // How many times a participant sees each of its pictures.

  // A repeat has no pictures of its own, so its pool is ignored.
  std::optional<Repeat> repeat{};
};

struct Picture {
  std::string name;
  std::string pool{};
};

// Rules are required unless they go through `preferred`. A condition is a position in the design's.
using Rule = trialorders_Rule;

// At most this many trials of the condition come in a row.
inline Rule max_run(int64_t condition, int64_t trials) {
  return {{.kind = trialorders_Spacing_max_run, .max_run = {.condition = condition, .trials = trials}},
          trialorders_Strength_required};
}

// At least this many trials come between a trial of `first` and any later one of `second`.
inline Rule gap(int64_t first, int64_t second, int64_t trials) {
  return {{.kind = trialorders_Spacing_gap, .gap = {.first = first, .second = second, .trials = trials}},
          trialorders_Strength_required};
}

// At least this many trials come between two showings of one of the condition's pictures.
inline Rule picture_gap(int64_t condition, int64_t trials) {
  return {{.kind = trialorders_Spacing_picture_gap, .picture_gap = {.condition = condition, .trials = trials}},
          trialorders_Strength_required};
}

// The rule is kept where possible, and a participant's `breaches` has each place where it wasn't.
inline Rule preferred(Rule rule) {
  rule.strength = trialorders_Strength_preferred;
  return rule;
}

// A rest of `ms` milliseconds comes after each block of `every` trials, apart from the last block.
using Rests = trialorders_Rests;

struct Design {
  std::vector<Condition> conditions{};
  std::vector<Picture> pictures{};
  std::vector<Rule> rules{};
  std::optional<Rests> rests{};
  std::vector<int64_t> pauses_ms{};  // List a pause twice to have it twice as often.
  uint64_t seed = 0;
  std::optional<int64_t> opener{};  // The position of a condition that every block has to begin with.
};

// The design was refused, or the call couldn't finish. There are no lists.
struct Error : std::runtime_error {
  using std::runtime_error::runtime_error;
};

// Views one of a study's lists, for as long as the study lives.
template <class List>
auto items(const List &list) {
  return std::span<const std::remove_pointer_t<decltype(list.data)>>(list.data, list.size);
}

class Study {
 public:
  // Builds a list for each participant, or throws Error.
  Study(const Design &design, int64_t participant_count) {
    std::vector<trialorders_Condition> conditions;
    for (const Condition &condition : design.conditions) {
      conditions.push_back({
          .name = lend(condition.name),
          .trials = condition.trials,
          .pool = lend(condition.pool),
          .showings = condition.showings,
          .repeat = convert(condition.repeat),
      });
    }

    std::vector<trialorders_Picture> pictures;
    for (const Picture &picture : design.pictures) {
      pictures.push_back({.name = lend(picture.name), .pool = lend(picture.pool)});
    }

    std::vector<Rule> rules = design.rules;
    std::vector<int64_t> pauses_ms = design.pauses_ms;
    trialorders_Design request = {
        .conditions = {conditions.data(), conditions.size(), 0},
        .pictures = {pictures.data(), pictures.size(), 0},
        .rules = {rules.data(), rules.size(), 0},
        .rests = {.is_some = design.rests.has_value(), .value = design.rests.value_or(Rests{})},
        .pauses_ms = {pauses_ms.data(), pauses_ms.size(), 0},
        .seed = design.seed,
        .opener = {.is_some = design.opener.has_value(), .value = design.opener.value_or(0)},
    };
    trialorders_StudyOrProblem result;
    check(trialorders_try_build(heap_.get(), &request, participant_count, &result));
    if (result.kind == trialorders_StudyOrProblem_failed) {
      trialorders_Text message;
      check(trialorders_try_explain(heap_.get(), &result.failed, &message));
      throw Error(std::string(message.data, message.size));
    }
    study_ = result.ok;
  }

  std::span<const trialorders_Participant> participants() const { return items(study_.participants); }

  // All of the participants' pairs together.
  const trialorders_Balance &balance() const { return study_.balance; }

  // There's one for each condition.
  std::span<const trialorders_PictureUse> picture_use() const { return items(study_.picture_use); }

 private:
  struct FreeHeap {
    void operator()(trialorders_Heap *heap) const {
      trialorders_free_heap(heap);
      delete heap;
    }
  };

  // A capacity of 0 tells the library that the memory stays ours.
  static trialorders_Text lend(const std::string &text) { return {text.data(), text.size(), 0}; }

  static trialorders_RepeatOrNone convert(const std::optional<Condition::Repeat> &repeat) {
    if (!repeat) return {};
    trialorders_IntOrNone max_lag = {.is_some = repeat->max_lag.has_value(), .value = repeat->max_lag.value_or(0)};
    return {.is_some = true, .value = {.source = repeat->source, .min_lag = repeat->min_lag, .max_lag = max_lag}};
  }

  static void check(trialorders_TryStatus status) {
    if (status == trialorders_OUT_OF_MEMORY) throw Error("there isn't enough memory for the study");
    if (status != trialorders_RETURNED) throw Error(trialorders_stopped());
  }

  // This owns all of study_'s memory. It's behind a pointer because a heap mustn't move.
  std::unique_ptr<trialorders_Heap, FreeHeap> heap_{new trialorders_Heap{}};
  trialorders_Study study_{};
};

}  // namespace trialorders
