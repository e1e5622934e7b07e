// What the C++ tests share.
#pragma once

#include <atomic>
#include <bit>
#include <cstdlib>
#include <iostream>
#include <random>
#include <thread>

#include "trialorders.hpp"

using namespace trialorders;

#define EXPECT(condition)                                                \
  do {                                                                   \
    if (!(condition)) {                                                  \
      std::cerr << __FILE__ ":" << __LINE__ << ": " #condition << "\n";  \
      std::exit(1);                                                      \
    }                                                                    \
  } while (false)

// Draws whole numbers that a seed repeats. Both limits are included.
class Dice {
 public:
  explicit Dice(uint64_t seed) : random_(seed) {}
  int64_t operator()(int64_t low, int64_t high) { return low + random_() % (high - low + 1); }

 private:
  std::mt19937_64 random_;
};

// Calls `test` with each seed from 0, on a few threads.
template <class Test>
void for_seeds(uint64_t count, Test test) {
  std::atomic<uint64_t> next = 0;
  std::vector<std::jthread> threads;
  for (int i = 0; i < 4; i++) {
    threads.emplace_back([&] {
      for (uint64_t seed = next++; seed < count; seed = next++) test(seed);
    });
  }
}

// Returns a design with a condition for each of these numbers of trials, and just enough pictures. It
// has no rests or pauses.
inline Design design_of(const std::vector<int64_t> &trials, std::vector<Rule> rules = {}) {
  Design design{.rules = std::move(rules), .seed = 2027};
  for (int64_t count : trials) {
    design.conditions.push_back({.name = "c" + std::to_string(design.conditions.size()), .trials = count});
    for (int i = 0; i < count; i++) design.pictures.push_back({.name = std::to_string(design.pictures.size())});
  }
  return design;
}

inline Design with_seed(Design design, uint64_t seed) {
  design.seed = seed;
  return design;
}

inline Design with_opener(Design design, int64_t opener) {
  design.opener = opener;
  return design;
}

inline Design with_rests(Design design, int64_t every) {
  design.rests = Rests{.every = every, .ms = 30000};
  return design;
}

inline Design with_pauses(Design design, std::vector<int64_t> pauses_ms = {500, 1500}) {
  design.pauses_ms = std::move(pauses_ms);
  return design;
}

// Adds a repeat to a design. Its pool has no pictures.
inline Design with_repeat(Design design, const std::string &name, int64_t trials, Condition::Repeat repeat) {
  design.conditions.push_back({.name = name, .trials = trials, .pool = "ignored", .repeat = repeat});
  return design;
}

// Returns why the design is refused, or nothing if it isn't.
inline std::string refusal(const Design &design, int64_t participants = 1) {
  try {
    Study study(design, participants);
    return "";
  } catch (const Error &error) {
    return error.what();
  }
}

// Returns a hash of every list and audit in a study.
inline uint64_t fingerprint(const Study &study) {
  uint64_t hash = 0;
  auto add = [&](auto... numbers) {
    ((hash = std::rotl(hash ^ std::bit_cast<uint64_t>(static_cast<double>(numbers)), 23) * 0x100000001b3), ...);
  };
  auto add_balance = [&](const trialorders_Balance &balance) {
    for (const auto &pairs : {balance.pairs, balance.imbalances}) {
      for (const auto &pair : items(pairs)) add(pair.first, pair.second, pair.count, pair.ideal, pair.fit);
    }
  };

  for (const auto &participant : study.participants()) {
    for (const auto &trial : items(participant.trials)) {
      add(trial.condition, trial.picture, trial.pause_ms);
      if (trial.rest_ms.is_some) add(trial.rest_ms.value);
      if (trial.first_showing.is_some) add(trial.first_showing.value);
    }
    for (const auto &tally : items(participant.tallies)) {
      add(tally.trials, tally.mean_pause_ms);
      if (tally.lags.is_some) add(tally.lags.value.least, tally.lags.value.greatest, tally.lags.value.mean);
    }
    for (const auto &breach : items(participant.breaches)) add(breach.rule, breach.trial);
    add_balance(participant.balance);
  }
  add_balance(study.balance());
  for (const auto &use : study.picture_use()) {
    add(use.cycle);
    for (int64_t viewers : items(use.viewers)) add(viewers);
  }
  return hash;
}
