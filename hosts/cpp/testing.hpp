// What the C++ tests share.
#pragma once

#include <atomic>
#include <cstdlib>
#include <iostream>
#include <random>
#include <thread>

#include "trialorders.hpp"

using namespace trialorders;

#define EXPECT(condition)                                                \
  do {                                                                   \
    if (!(condition)) {                                                  \
      std::cerr << __FILE__ ":" << __LINE__ << ": " #condition << "\n";  \
      std::exit(1);                                                      \
    }                                                                    \
  } while (false)

// Draws whole numbers that a seed repeats. Both limits are included.
class Dice {
 public:
  explicit Dice(uint64_t seed) : random_(seed) {}
  int64_t operator()(int64_t low, int64_t high) { return low + random_() % (high - low + 1); }

 private:
  std::mt19937_64 random_;
};

// Calls `test` with each seed from 0, on a few threads.
template <class Test>
void for_seeds(uint64_t count, Test test) {
  std::atomic<uint64_t> next = 0;
  std::vector<std::jthread> threads;
  for (int i = 0; i < 4; i++) {
    threads.emplace_back([&] {
      for (uint64_t seed = next++; seed < count; seed = next++) test(seed);
    });
  }
}

// Returns a design with a condition for each of these numbers of trials, and just enough pictures. It
// has no rests or pauses.
inline Design design_of(const std::vector<int64_t> &trials, std::vector<Rule> rules = {}) {
  Design design{.rules = std::move(rules), .seed = 2027};
  for (int64_t count : trials) {
    design.conditions.push_back({.name = "c" + std::to_string(design.conditions.size()), .trials = count});
    for (int i = 0; i < count; i++) design.pictures.push_back({.name = std::to_string(design.pictures.size())});
  }
  return design;
}

inline Design with_seed(Design design, uint64_t seed) {
  design.seed = seed;
  return design;
}

inline Design with_opener(Design design, int64_t opener) {
  design.opener = opener;
  return design;
}

inline Design with_rests(Design design, int64_t every) {
  design.rests = Rests{.every = every, .ms = 30000};
  return design;
}

inline Design with_pauses(Design design, std::vector<int64_t> pauses_ms = {500, 1500}) {
  design.pauses_ms = std::move(pauses_ms);
  return design;
}

// Adds a repeat to a design. Its pool has no pictures.
inline Design with_repeat(Design design, const std::string &name, int64_t trials, Condition::Repeat repeat) {
  design.conditions.push_back({.name = name, .trials = trials, .pool = "ignored", .repeat = repeat});
  return design;
}

// 100 new trials, and then 100 old ones and 100 lures.
inline Design study_then_test() {
  Design design = with_repeat(design_of({100, 100}, {gap(1, 0, 1), gap(2, 0, 1)}), "old", 100, {.source = 0});
  std::swap(design.conditions[1], design.conditions[2]);
  return design;
}

// A filler, and 64 pictures that all come back at lags of 15 to 16.
inline Design narrow_lags() { return with_repeat(design_of({1, 64}), "old", 64, {1, 15, 16}); }

// The 22 pictures at a lag of exactly 4 only fit if the 6 at lags of 3 to 5 fill their holes.
inline Design interlocking_lags() {
  Design design = with_repeat(with_repeat(design_of({22, 6}), "a", 22, {0, 4, 4}), "b", 6, {2, 3, 5});
  std::swap(design.conditions[1], design.conditions[2]);
  return design;
}

// Returns why the design is refused, or nothing if it isn't.
inline std::string refusal(const Design &design, int64_t participants = 1) {
  try {
    Study study(design, participants);
    return "";
  } catch (const Error &error) {
    return error.what();
  }
}
