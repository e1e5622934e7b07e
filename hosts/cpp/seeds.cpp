// Tests designs with little slack under many seeds, since the search can pass or fail one by luck.
#include <algorithm>
#include <atomic>
#include <numeric>
#include <random>
#include <thread>

#include "testing.hpp"

// Returns a design with a condition for each of these numbers of trials, and no pauses.
static Design plain(const std::vector<int64_t> &trials, std::vector<Rule> rules = {}, int64_t block = 0) {
  Design design = design_of(trials);
  design.rules = std::move(rules);
  design.pauses_ms = {};
  design.rests->every = block;
  if (block == 0) design.rests = std::nullopt;
  return design;
}

static Design with_seed(Design design, uint64_t seed) {
  design.seed = seed;
  return design;
}

static Design with_opener(Design design, int64_t opener) {
  design.opener = opener;
  return design;
}

// 100 new trials, and then 100 old ones and 100 lures.
static Design study_then_test() {
  Design design = with_repeat(plain({100, 100}, {gap(1, 0, 1), gap(2, 0, 1)}), "old", 100, {.source = 0});
  std::swap(design.conditions[1], design.conditions[2]);
  return design;
}

// A filler, and 64 pictures that all come back at lags of 15 to 16.
static Design narrow_lags() { return with_repeat(plain({1, 64}), "old", 64, {1, 15, 16}); }

// The 22 pictures at a lag of exactly 4 only fit if the 6 at lags of 3 to 5 fill their holes.
static Design interlocking_lags() {
  Design design = with_repeat(with_repeat(plain({22, 6}), "a", 22, {0, 4, 4}), "b", 6, {2, 3, 5});
  std::swap(design.conditions[1], design.conditions[2]);
  return design;
}

// These were accepted with no breach before the search had phases. If they have to change, tell the
// lab first.
static void studies_under_way_keep_their_lists_and_audits() {
  EXPECT(fingerprint(Study(with_seed(with_opener(plain({4, 18, 18}, {}, 10), 0), 7), 12)) == 5190973559780129237u);
  EXPECT(fingerprint(Study(with_seed(study_then_test(), 13), 2)) == 16378231260162593751u);
  EXPECT(fingerprint(Study(with_seed(plain({60, 60}, {gap(1, 0, 1)}, 12), 7), 3)) == 1875542702109773765u);
  EXPECT(fingerprint(Study(with_seed(with_opener(narrow_lags(), 0), 1), 3)) == 1238078183710939263u);
  EXPECT(fingerprint(Study(with_seed(interlocking_lags(), 0), 3)) == 205006944153127044u);

  // No condition has fewer trials than there are pauses, though they don't divide evenly.
  Design paused = plain({3, 4, 4, 8});
  paused.pauses_ms = {1000, 2000, 3000};
  EXPECT(fingerprint(Study(paused, 24)) == 6036604509119826921u);
}

int main() {
  studies_under_way_keep_their_lists_and_audits();
}
