// Tests designs with little slack under many seeds, since the search can pass or fail one by luck.
#include <algorithm>
#include <numeric>
#include <set>

#include "testing.hpp"

// Expects the design to be accepted, and returns each participant's order of conditions.
static std::vector<std::vector<int64_t>> orders(const Design &design, int64_t participants = 1) try {
  Study study(design, participants);
  std::vector<std::vector<int64_t>> all;
  for (const auto &participant : study.participants()) {
    all.emplace_back();
    for (const auto &trial : items(participant.trials)) all.back().push_back(trial.condition);
  }
  return all;
} catch (const Error &error) {
  std::cerr << "seed " << design.seed << ": " << error.what() << "\n";
  std::exit(1);
}

// Returns an order that has a run of each of these conditions, with its number of trials.
static std::vector<int64_t> runs(const std::vector<std::pair<int64_t, int64_t>> &parts) {
  std::vector<int64_t> order;
  for (auto [condition, trials] : parts) order.insert(order.end(), trials, condition);
  return order;
}

static void a_study_phase_can_come_before_a_test_phase() {
  for_seeds(20, [](uint64_t seed) {
    orders(with_seed(study_then_test(), seed));
    EXPECT(orders(with_seed(design_of({200, 200}, {gap(1, 0, 1)}), seed))[0] == runs({{0, 200}, {1, 200}}));
  });

  Study study(with_seed(study_then_test(), 7), 24);
  std::set<std::vector<int64_t>> distinct;
  for (const auto &participant : study.participants()) {
    std::vector<int64_t> order;
    for (const auto &trial : items(participant.trials)) order.push_back(trial.condition);
    EXPECT(std::count(order.begin(), order.begin() + 100, 0) == 100 && distinct.insert(order).second);
    for (const auto &pair : items(participant.balance.pairs)) EXPECT(pair.fit != trialorders_Fit_uneven);
  }
}

// The old trials have to come early in the test phase, or midway, or late.
static void phases_can_limit_their_lags(uint64_t seeds) {
  for_seeds(seeds, [](uint64_t seed) {
    for (Condition::Repeat repeat : {Condition::Repeat{0, 0, 110}, {0, 120, 150}, {0, 190}}) {
      Design design = with_seed(study_then_test(), seed);
      design.conditions[1].repeat = repeat;
      orders(design);
    }
  });
}

static void phases_can_have_an_opener() {
  for_seeds(20, [](uint64_t seed) {
    auto expected = runs({{2, 80}, {1, 60}});
    for (int at = 0; at <= 125; at += 25) expected.insert(expected.begin() + at, 0);
    Design one_order = with_rests(design_of({6, 60, 80}, {gap(1, 2, 2)}), 25);
    EXPECT(orders(with_seed(with_opener(one_order, 0), seed))[0] == expected);

    Design lures_first = with_repeat(with_rests(design_of({22, 160, 40}, {gap(3, 1, 2)}), 12), "old", 40, {2, 2, 12});
    orders(with_seed(with_opener(lures_first, 0), seed));
  });
}

// Draws two to four phases of one or two conditions, with a gap from each condition to those of earlier
// phases. So any list in phases keeps its rules. Some conditions repeat an earlier one at any lag, and
// they're listed in any order. It may have rests, and a filler that opens each block.
static Design phased_design(uint64_t seed) {
  Dice draw(seed);
  std::vector<int64_t> phases;
  for (int64_t phase = draw(1, 3); phase >= 0; phase--) {
    for (int64_t i = draw(1, 2); i > 0; i--) phases.insert(phases.begin() + draw(0, phases.size()), phase);
  }

  const int64_t size = phases.size(), block = draw(0, 1) * draw(10, 30), width = draw(1, 2);
  std::vector<int64_t> trials(size);
  for (int64_t &count : trials) count = draw(10, 70);
  const bool has_opener = draw(0, 2) == 0;
  if (has_opener) trials.push_back(block ? (std::reduce(trials.begin(), trials.end()) - 1) / (block - 1) + 1 : 1);

  Design design = with_seed(design_of(trials), seed);
  if (block) design = with_rests(design, block);
  if (has_opener) design.opener = size;
  std::vector<bool> is_paired(size);
  for (int64_t late = 0; late < size; late++) {
    for (int64_t early = 0; early < size; early++) {
      if (phases[early] >= phases[late]) continue;
      design.rules.push_back(gap(late, early, width));
      if (is_paired[early] || is_paired[late] || trials[late] > trials[early] || draw(0, 1)) continue;
      design.conditions[late].repeat = {.source = early};
      is_paired[early] = is_paired[late] = true;
    }
  }
  return design;
}

static void any_design_in_phases_is_accepted(uint64_t seeds) {
  for_seeds(seeds, [](uint64_t seed) { orders(phased_design(seed), 2); });
}

// Every list has just one right order, which the rests mustn't hide.
static void rests_break_no_preferred_rule(uint64_t seeds) {
  for_seeds(seeds, [](uint64_t seed) {
    Design equal = with_rests(design_of({60, 60}, {preferred(gap(1, 0, 1))}), 12);
    for (const auto &order : orders(with_seed(equal, seed), 24)) EXPECT(order == runs({{0, 60}, {1, 60}}));
  });

  Design unequal = with_rests(design_of({48, 160}, {preferred(gap(0, 1, 1))}), 16);
  for (const auto &order : orders(with_seed(unequal, 7), 12)) EXPECT(order == runs({{1, 160}, {0, 48}}));
}

// Draws an order of a few runs, forbids every pair that it doesn't have, and limits some conditions to
// their longest run. So the rules can be kept, but whether the search finds out is partly luck.
static Design tight_design(uint64_t seed) {
  Dice draw(seed);
  const int64_t size = draw(6, 12);
  std::vector<int64_t> visits(size), trials(size), longest(size);
  std::iota(visits.begin(), visits.end(), 0);
  for (int i = 0; i < 2; i++) {
    const int64_t again = draw(0, size - 4);
    visits.insert(std::ranges::find(visits, again + 2) + 1, again);
  }

  std::set<std::pair<int64_t, int64_t>> pairs;
  for (size_t at = 0; at < visits.size(); at++) {
    const int64_t condition = visits[at], length = draw(2, 8);
    trials[condition] += length;
    longest[condition] = std::max(longest[condition], length);
    pairs.insert({{condition, condition}, {visits[at - (at > 0)], condition}});
  }

  Design design = with_seed(design_of(trials), seed);
  if (const int64_t block = draw(0, 1) * draw(4, 12)) design = with_rests(design, block);
  for (int64_t first = 0; first < size; first++) {
    if (draw(0, 1)) design.rules.push_back(max_run(first, longest[first]));
    for (int64_t second = 0; second < size; second++) {
      if (!pairs.contains({first, second})) design.rules.push_back(gap(first, second, 1));
    }
  }
  return design;
}

static void rules_that_are_kept_if_required_are_kept_if_preferred(uint64_t seeds) {
  for_seeds(seeds, [](uint64_t seed) {
    Design design = seed % 2 ? tight_design(seed) : phased_design(seed);
    if (refusal(design) != "") return;

    // It's all of the rules, or about a half or a third of them.
    Dice draw(seed);
    for (Rule &rule : design.rules) {
      if (draw(0, seed % 3) == 0) rule = preferred(rule);
    }

    Study study(design, 2);
    for (const auto &participant : study.participants()) EXPECT(participant.breaches.size == 0);
  });
}

static void narrow_lags_are_accepted_with_any_seed() {
  for_seeds(20, [](uint64_t seed) {
    for (const Design &design : {narrow_lags(), with_opener(narrow_lags(), 0), interlocking_lags()}) {
      orders(with_seed(design, seed));
    }
  });
}

// Draws one or two sets of pictures that all come back, at two lags that fit them into whole blocks,
// and a filler or two. So the fillers can come first, and then one set after the other.
static Design blocked_design(uint64_t seed) {
  Dice draw(seed);
  std::vector<int64_t> trials{draw(1, 2)}, lengths;
  for (int64_t i = draw(1, 2); i > 0; i--) {
    lengths.push_back(draw(8, 24));
    const int64_t blocks = draw(2, 4);
    trials.push_back(lengths.back() * blocks + draw(0, blocks));
  }

  Design design = with_seed(design_of(trials), seed);
  if (draw(0, 1)) design.opener = 0;
  for (int64_t source = 1; source < std::ssize(trials); source++) {
    const int64_t lag = lengths[source - 1] - 1;
    design = with_repeat(design, "old" + std::to_string(source), trials[source], {source, lag, lag + 1});
  }
  return design;
}

static void any_lags_that_fit_into_blocks_are_accepted(uint64_t seeds) {
  for_seeds(seeds, [](uint64_t seed) { orders(blocked_design(seed), 2); });
}

// Returns the position of the rule that a refusal names, or -1 if it names none.
static int64_t blamed_rule(const std::string &error) {
  const size_t at = error.find("rules[");
  return at == std::string::npos ? -1 : std::stoll(error.substr(at + 6));
}

static void a_refusal_names_the_impossible_rule_with_any_seed(uint64_t seeds) {
  for_seeds(seeds, [](uint64_t seed) {
    Design design = with_seed(with_repeat(design_of({100}, {gap(1, 0, 1), max_run(0, 1000)}), "old", 100, {}), seed);
    EXPECT(orders(design)[0] == runs({{0, 100}, {1, 100}}));

    design.rules.push_back(max_run(0, 50));
    const std::string error = refusal(design);
    EXPECT(blamed_rule(error) == 2 && error.ends_with("another seed may help"));

    std::swap(design.rules[1], design.rules[2]);
    EXPECT(blamed_rule(refusal(design)) == 1);
  });
}

// Whether or not the search is lucky, it agrees with itself about which rule it couldn't keep.
static void a_design_is_accepted_up_to_the_rule_that_is_blamed(uint64_t seeds) {
  for_seeds(seeds, [](uint64_t seed) {
    // The first of these is harmless, and the second can seldom be kept.
    Design design = tight_design(seed);
    design.rules.insert(design.rules.end(), {max_run(0, design.conditions[0].trials), max_run(0, 1)});
    if (seed % 2) design.rules.insert(design.rules.begin(), preferred(max_run(1, 1)));

    const std::string error = refusal(design);
    if (error == "") return;

    const int64_t rule = blamed_rule(error);
    EXPECT(rule >= 0 && rule != std::ssize(design.rules) - 2);
    design.rules.resize(rule + 1);
    EXPECT(refusal(design) != "");
    design.rules.resize(rule);
    orders(design);
  });
}

// The slowest tests only try a few seeds, unless the argument gives their number.
int main(int argc, char **argv) {
  const uint64_t slow_seeds = argc > 1 ? std::stoull(argv[1]) : 3;
  a_study_phase_can_come_before_a_test_phase();
  phases_can_limit_their_lags(slow_seeds);
  phases_can_have_an_opener();
  any_design_in_phases_is_accepted(4 * slow_seeds);
  rests_break_no_preferred_rule(slow_seeds);
  rules_that_are_kept_if_required_are_kept_if_preferred(4 * slow_seeds);
  narrow_lags_are_accepted_with_any_seed();
  any_lags_that_fit_into_blocks_are_accepted(4 * slow_seeds);
  a_refusal_names_the_impossible_rule_with_any_seed(slow_seeds);
  a_design_is_accepted_up_to_the_rule_that_is_blamed(2 * slow_seeds);
}
