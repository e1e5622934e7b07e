// Pins the lists and audits that some designs and seeds give. Studies under way depend on these, so
// if one has to change, tell the lab first.
#include <bit>

#include "testing.hpp"

// Returns a hash of every list and audit in a study.
static uint64_t fingerprint(const Study &study) {
  uint64_t hash = 0;
  auto add = [&](auto... numbers) {
    ((hash = std::rotl(hash ^ std::bit_cast<uint64_t>(static_cast<double>(numbers)), 23) * 0x100000001b3), ...);
  };
  auto add_balance = [&](const trialorders_Balance &balance) {
    for (const auto &pairs : {balance.pairs, balance.imbalances}) {
      for (const auto &pair : items(pairs)) add(pair.first, pair.second, pair.count, pair.ideal, pair.fit);
    }
  };

  for (const auto &participant : study.participants()) {
    for (const auto &trial : items(participant.trials)) {
      add(trial.condition, trial.picture, trial.pause_ms);
      if (trial.rest_ms.is_some) add(trial.rest_ms.value);
      if (trial.first_showing.is_some) add(trial.first_showing.value);
    }
    for (const auto &tally : items(participant.tallies)) {
      add(tally.trials, tally.mean_pause_ms);
      if (tally.lags.is_some) add(tally.lags.value.least, tally.lags.value.greatest, tally.lags.value.mean);
    }
    for (const auto &breach : items(participant.breaches)) add(breach.rule, breach.trial);
    add_balance(participant.balance);
  }
  add_balance(study.balance());
  for (const auto &use : study.picture_use()) {
    add(use.cycle);
    for (int64_t viewers : items(use.viewers)) add(viewers);
  }
  return hash;
}

// Returns one field of each of a participant's trials.
template <class Field>
static std::vector<int64_t> column(const trialorders_Participant &participant, Field trialorders_Trial::*field) {
  std::vector<int64_t> values;
  for (const auto &trial : items(participant.trials)) values.push_back(trial.*field);
  return values;
}

// Returns a participant's order, with one of these letters for each condition.
static std::string spelled(const trialorders_Participant &participant, const std::string &letters) {
  std::string order;
  for (const auto &trial : items(participant.trials)) order += letters.at(trial.condition);
  return order;
}

static void the_examples_in_the_readme_are_unchanged() {
  Design attention = with_rests(design_of({20, 20}, {max_run(0, 4), preferred(max_run(1, 3))}), 10);
  EXPECT(fingerprint(Study(with_seed(with_pauses(attention, {1000, 1500}), 7), 2)) == 16846749267072734407u);

  Design recognition = with_pauses(design_of({120}, {max_run(1, 3), max_run(2, 3)}));
  recognition = with_repeat(recognition, "soon", 40, {.source = 0, .min_lag = 2, .max_lag = 8});
  recognition = with_repeat(recognition, "late", 40, {.source = 0, .min_lag = 20, .max_lag = 40});
  EXPECT(fingerprint(Study(with_seed(recognition, 7), 24)) == 6042589413890029365u);

  Design opened = with_opener(with_rests(design_of({4, 18, 18}), 10), 0);
  EXPECT(fingerprint(Study(with_seed(opened, 7), 12)) == 5190973559780129237u);
}

// With these seeds, none needs a start in phases.
static void studies_with_little_slack_are_unchanged() {
  Design two_phases = with_rests(design_of({60, 60}, {gap(1, 0, 1)}), 12);
  EXPECT(fingerprint(Study(with_seed(two_phases, 7), 3)) == 1875542702109773765u);
  EXPECT(fingerprint(Study(with_seed(study_then_test(), 13), 2)) == 16378231260162593751u);
  EXPECT(fingerprint(Study(with_seed(with_opener(narrow_lags(), 0), 1), 3)) == 1238078183710939263u);
  EXPECT(fingerprint(Study(with_seed(interlocking_lags(), 0), 3)) == 205006944153127044u);
}

static void orders_with_interlocking_lags_are_unchanged() {
  Study study(with_seed(interlocking_lags(), 7), 2);
  EXPECT(spelled(study.participants()[0], "AaBb") == "AAAAAaaaaaAAAABaaaaAbAAAaBaaaAAbABaaBaAbAAbaAaaAAaBBaabb");
  EXPECT(spelled(study.participants()[1], "AaBb") == "AAAABaaaaAbAABaBaaAbAbAaAaAaAaAaAaBaAaAAbaAaaABaAAaBbaab");
}

static void orders_in_preferred_phases_are_unchanged() {
  Design design = design_of({60, 30, 30}, {preferred(gap(1, 0, 1)), preferred(gap(2, 0, 1))});
  Study study(with_seed(with_rests(design, 12), 7), 2);
  const std::string first(60, 's');
  auto lists = study.participants();
  EXPECT(spelled(lists[0], "stl") == first + "ttlltltttttlllltllttltlllttttlllltllttltttlltllttltltttllllt");
  EXPECT(spelled(lists[1], "stl") == first + "tlltlllltlttttllllttllttltltlttttttlltlltttltllllttttltllllt");
  for (const auto &participant : lists) EXPECT(participant.breaches.size == 0);
}

// No condition has fewer trials than there are pauses, though they don't divide evenly.
static void pauses_that_are_not_reshuffled_are_unchanged() {
  EXPECT(fingerprint(Study(with_pauses(design_of({3, 4, 4, 8}), {1000, 2000, 3000}), 24)) == 6036604509119826921u);
}

static void reshuffled_pauses_are_unchanged() {
  Design design = with_seed(design_of({1, 1, 1, 1, 1, 1}), 7);
  design.pauses_ms = {1, 2, 3};
  Study study(design, 4);
  using Numbers = std::vector<int64_t>;
  auto expect_list = [&](int number, Numbers conditions, Numbers pictures, Numbers pauses) {
    const auto &participant = study.participants()[number];
    EXPECT(column(participant, &trialorders_Trial::condition) == conditions);
    EXPECT(column(participant, &trialorders_Trial::picture) == pictures);
    EXPECT(column(participant, &trialorders_Trial::pause_ms) == pauses);
  };
  expect_list(0, {0, 3, 1, 2, 5, 4}, {0, 3, 5, 2, 4, 1}, {3, 2, 3, 2, 1, 1});
  expect_list(3, {4, 3, 0, 1, 5, 2}, {5, 0, 3, 1, 2, 4}, {3, 1, 2, 1, 3, 2});
}

int main() {
  the_examples_in_the_readme_are_unchanged();
  studies_with_little_slack_are_unchanged();
  orders_with_interlocking_lags_are_unchanged();
  orders_in_preferred_phases_are_unchanged();
  pauses_that_are_not_reshuffled_are_unchanged();
  reshuffled_pauses_are_unchanged();
}
