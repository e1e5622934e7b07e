// Tests the built library as a C++ program sees it.
#include <algorithm>
#include <cmath>
#include <iostream>
#include <numeric>
#include <set>
#include <thread>

#include "testing.hpp"

// Like design_of, with a rest every 25 trials and two pauses.
static Design timed_design(const std::vector<int64_t> &trials) {
  return with_pauses(with_rests(design_of(trials), 25));
}

// Returns all that a participant's list says, in a form that can be compared.
static std::vector<int64_t> contents(const trialorders_Participant &participant) {
  std::vector<int64_t> numbers;
  for (const auto &trial : items(participant.trials)) {
    numbers.insert(numbers.end(), {trial.condition, trial.picture, trial.rest_ms.is_some, trial.pause_ms});
  }
  return numbers;
}

// ---- Trials and pictures ----

static void each_condition_has_its_trials() {
  Study study(timed_design({30, 20, 7}), 4);
  EXPECT(study.participants().size() == 4);
  for (const auto &participant : study.participants()) {
    std::vector<int64_t> counts(3);
    for (const auto &trial : items(participant.trials)) counts.at(trial.condition)++;
    EXPECT((counts == std::vector<int64_t>{30, 20, 7}));
  }
}

static void pictures_rotate_through_the_conditions() {
  Study study(timed_design({10, 10, 10}), 6);
  EXPECT(study.picture_use().size() == 3);
  for (const auto &use : study.picture_use()) {
    EXPECT(use.cycle == 3 && std::ranges::count(items(use.viewers), 2) == 30);
  }
}

static void pictures_follow_the_pools_and_showings_that_the_caller_wrote() {
  Design design{.conditions = {{.name = "once", .trials = 3, .pool = "faces"},
                               {.name = "thrice", .trials = 6, .pool = "houses", .showings = 3},
                               {.name = "twice", .trials = 8, .pool = "faces", .showings = 2}}};
  for (int i = 0; i < 17; i++) design.pictures.push_back({std::to_string(i), i % 3 ? "faces" : "houses"});

  Study study(design, 4);
  std::vector viewers(3, std::vector<int64_t>(17));
  for (const auto &participant : study.participants()) {
    auto list = items(participant.trials);
    std::set<int64_t> seen;
    for (const auto &trial : list) {
      const Condition &condition = design.conditions.at(trial.condition);
      EXPECT(design.pictures.at(trial.picture).pool == condition.pool);
      EXPECT(std::ranges::count(list, trial.picture, &trialorders_Trial::picture) == condition.showings);
      for (const auto &other : list) EXPECT(other.picture != trial.picture || other.condition == trial.condition);
      if (seen.insert(trial.picture).second) viewers[trial.condition][trial.picture]++;
    }
  }
  for (int i = 0; i < 3; i++) EXPECT(std::ranges::equal(items(study.picture_use()[i].viewers), viewers[i]));
}

// ---- Rests and pauses ----

static void rests_and_pauses_are_inserted() {
  Study study(timed_design({30, 30}), 1);
  int64_t at = 0, paused_ms = 0;
  for (const auto &trial : items(study.participants()[0].trials)) {
    EXPECT(trial.rest_ms.is_some == (at == 25 || at == 50));
    EXPECT(!trial.rest_ms.is_some || trial.rest_ms.value == 30000);
    paused_ms += trial.pause_ms;
    at++;
  }
  EXPECT(paused_ms == 60 * 1000);
}

static void a_pause_that_is_listed_twice_comes_twice_as_often() {
  Design design = with_seed(with_pauses(design_of({6, 6}), {1000, 1000, 4000}), 7);
  Study study(design, 3);
  for (const auto &participant : study.participants()) {
    std::vector<std::multiset<int64_t>> pauses(2);
    for (const auto &trial : items(participant.trials)) pauses.at(trial.condition).insert(trial.pause_ms);
    for (const auto &own : pauses) EXPECT(own.count(1000) == 4 && own.count(4000) == 2);
    for (const auto &tally : items(participant.tallies)) EXPECT(tally.mean_pause_ms == 2000);
  }
}

static void a_rest_of_no_time_splits_a_pair_but_not_a_run() {
  Design design = with_seed(design_of({4}, {preferred(max_run(0, 2))}), 7);
  design.rests = Rests{.every = 2, .ms = 0};
  Study study(design, 1);
  const auto &participant = study.participants()[0];
  auto trials = items(participant.trials);
  for (int at = 0; at < 4; at++) EXPECT(trials[at].rest_ms.is_some == (at == 2));
  EXPECT(trials[2].rest_ms.value == 0);

  auto breaches = items(participant.breaches);
  EXPECT(breaches.size() == 2);
  for (int i : {0, 1}) EXPECT(breaches[i].rule == 0 && breaches[i].trial == 2 + i);

  auto pairs = items(participant.balance.pairs);
  EXPECT(pairs.size() == 1 && pairs[0].count == 2 && pairs[0].ideal == 2);
}

// ---- Seeds and participants ----

static void more_participants_leave_earlier_lists_alone() {
  Design design = timed_design({30, 20, 7});
  Study pilot(design, 3), full(design, 12);
  for (int i = 0; i < 3; i++) EXPECT(contents(pilot.participants()[i]) == contents(full.participants()[i]));
}

static void every_bit_of_the_seed_matters() {
  Design design = timed_design({10, 10});
  std::set lists{contents(Study(design, 1).participants()[0])};
  for (int bit = 0; bit < 64; bit++) {
    design.seed ^= uint64_t{1} << bit;
    EXPECT(lists.insert(contents(Study(design, 1).participants()[0])).second);
  }
}

// ---- Spacing rules ----

// A rule as the caller means it. Lists are judged by these numbers, and never by reading back a
// Rule, which would share any slip that the header made in filling it.
struct Intent {
  enum { MaxRun, Gap, PictureGap } kind;
  int64_t condition, trials;
  int64_t later = 0;  // The condition that ends a Gap.

  Rule rule() const {
    if (kind == MaxRun) return max_run(condition, trials);
    return kind == Gap ? gap(condition, later, trials) : picture_gap(condition, trials);
  }

  // Returns the positions of the trials that break it.
  std::set<int64_t> broken_in(const trialorders_Participant &participant) const {
    auto list = items(participant.trials);
    std::set<int64_t> broken;
    int64_t run = 0;
    for (int64_t at = 0; at < std::ssize(list); at++) {
      run = list[at].condition == condition ? run + 1 : 0;
      if (run == 0) continue;
      if (kind == MaxRun && run > trials) broken.insert(at);
      for (int64_t next = at + 1; next <= at + trials && next < std::ssize(list); next++) {
        if (kind == Gap && list[next].condition == later) broken.insert(next);
        if (kind == PictureGap && list[next].picture == list[at].picture) broken.insert(next);
      }
    }
    return broken;
  }
};

// No two numbers in a rule are the same, so it means something else if any are swapped.
static const std::vector<Intent> intents = {
    {.kind = Intent::MaxRun, .condition = 0, .trials = 2},
    {.kind = Intent::Gap, .condition = 3, .trials = 2, .later = 1},
    {.kind = Intent::PictureGap, .condition = 2, .trials = 3},
};

static void lists_keep_just_the_rules_that_the_caller_wrote() {
  for (bool is_preferred : {false, true}) {
    Design design = timed_design({24, 10, 12, 8});
    design.conditions[2].showings = 3;
    for (const Intent &intent : intents) design.rules.push_back(is_preferred ? preferred(intent.rule()) : intent.rule());

    Study study(design, 20);
    auto is_kept = [&](const Intent &intent) {
      return std::ranges::all_of(study.participants(), [&](const auto &one) { return intent.broken_in(one).empty(); });
    };

    for (const Intent &intent : intents) {
      Intent stricter = intent;
      stricter.trials += intent.kind == Intent::MaxRun ? -1 : 1;
      EXPECT(is_kept(intent) && !is_kept(stricter));
    }
  }
}

static void each_kind_of_rule_is_required_unless_it_is_preferred() {
  // With one picture each, these trials can't keep any of the rules below.
  Design design = timed_design({1, 6});
  design.conditions[1].showings = 6;
  for (auto kind : {Intent::MaxRun, Intent::Gap, Intent::PictureGap}) {
    Intent intent{.kind = kind, .condition = 1, .trials = 2, .later = 1};
    design.rules = {intent.rule()};
    EXPECT(refusal(design) ==
           "found no order for participant 0 that keeps rules[0] and any required rules before it, "
           "which may be impossible, though another seed may help");

    design.rules = {preferred(intent.rule())};
    Study study(design, 3);
    for (const auto &participant : study.participants()) {
      std::set<int64_t> listed;
      for (const auto &breach : items(participant.breaches)) listed.insert(breach.trial);
      EXPECT(!listed.empty() && listed == intent.broken_in(participant));
    }
  }
}

static void an_impossible_rule_is_refused_or_itemized() {
  Design design = timed_design({3});
  design.rules = {picture_gap(0, 5), max_run(0, 2)};
  EXPECT(refusal(design) ==
         "found no order for participant 0 that keeps rules[1] and any required rules before it, "
         "which may be impossible, though another seed may help");

  design.rules[1] = preferred(design.rules[1]);
  Study study(design, 1);
  auto breaches = items(study.participants()[0].breaches);
  EXPECT(breaches.size() == 1 && breaches[0].rule == 1 && breaches[0].trial == 2);
}

// ---- Balance ----

// Counts the pairs here, and expects the audit to agree and every count to be within one of its ideal.
static void expect_balanced(const Design &design, int64_t participants) {
  Study study(design, participants);
  const size_t size = design.conditions.size();
  std::vector<int64_t> group(size * size);
  auto expect_counts = [&](const trialorders_Balance &balance, const std::vector<int64_t> &counts) {
    EXPECT(balance.pairs.size == counts.size());
    for (const auto &pair : items(balance.pairs)) {
      EXPECT(pair.count == counts.at(pair.first * size + pair.second) && std::abs(pair.count - pair.ideal) < 1);
    }
  };

  for (const auto &participant : study.participants()) {
    std::vector<int64_t> own(size * size);
    auto trials = items(participant.trials);
    for (size_t at = 1; at < trials.size(); at++) {
      if (trials[at].rest_ms.is_some) continue;
      size_t cell = trials[at - 1].condition * size + trials[at].condition;
      own.at(cell)++;
      group.at(cell)++;
    }
    expect_counts(participant.balance, own);
  }
  expect_counts(study.balance(), group);
}

static void large_studies_are_balanced() {
  Design longest = timed_design(std::vector<int64_t>(8, 1250));
  for (int condition = 0; condition < 8; condition++) longest.rules.push_back(max_run(condition, 3));
  expect_balanced(longest, 20);

  Design widest = with_pauses(design_of(std::vector<int64_t>(50, 50)));
  expect_balanced(widest, 2);

  Design busiest = timed_design({60, 60, 60, 60});
  busiest.rules = {gap(0, 0, 2), gap(1, 2, 1)};
  expect_balanced(busiest, 1000);
}

// Expects each list to be balanced, and the group to stay within `limit` of its ideals at every size.
static void expect_drift_under(double limit, const Design &design, int64_t participants) {
  Study study(design, participants);
  std::vector<double> drift(study.balance().pairs.size);
  for (const auto &participant : study.participants()) {
    auto pairs = items(participant.balance.pairs);
    for (size_t cell = 0; cell < pairs.size(); cell++) {
      double excess = pairs[cell].count - pairs[cell].ideal;
      drift[cell] += excess;
      bool is_close = std::abs(excess) < 1 && std::abs(drift[cell]) < limit;
      if (!is_close) std::cerr << "seed " << design.seed << ": list " << excess << ", group " << drift[cell] << "\n";
      EXPECT(is_close);
    }
  }
}

// Draws one of the designs that rule 6 in NOTES.md calls ordinary.
static Design ordinary_design(uint64_t seed) {
  Dice draw(seed);
  std::vector<int64_t> trials(draw(2, 6));
  for (int64_t &count : trials) count = draw(2, draw(0, 1) ? 100 : 12);
  const int64_t total = std::reduce(trials.begin(), trials.end());

  Design design = with_seed(with_pauses(design_of(trials)), seed);
  const int64_t block = draw(10, 70);
  if (draw(0, 1) == 0) design = with_rests(design, block);
  if (draw(0, 1)) return design;

  for (int64_t i = 0; i < std::ssize(trials); i++) {
    if (3 * trials[i] <= total && draw(0, 1)) design.rules.push_back(max_run(i, draw(3, 4)));
    if (5 * trials[i] <= total && draw(0, 1)) design.rules.push_back(gap(i, i, draw(1, 2)));
  }
  return design;
}

// Rule 6 holds a group to the limits that README.md gives.
static void ordinary_groups_stay_near_their_fair_share() {
  for_seeds(200, [](uint64_t seed) { expect_drift_under(2, ordinary_design(seed + 1), 48); });

  auto fixed = [](const std::vector<int64_t> &trials) { return with_seed(with_pauses(design_of(trials)), 1); };
  expect_drift_under(1.5, fixed({20, 20, 20}), 1000);
  expect_drift_under(1.5, fixed({60, 30, 10}), 1000);
  expect_drift_under(2, fixed({48, 9, 6}), 1000);

  // These are the worst that a wider search found. Each has an ideal that's very nearly whole.
  expect_drift_under(3, fixed({10, 99}), 1000);
  expect_drift_under(3, fixed({54, 39, 47}), 500);
}

static void ordinary_groups_stay_near_their_fair_share_with_an_opener() {
  for_seeds(200, [](uint64_t seed) {
    Design design = ordinary_design(seed + 1);
    design.opener = design.seed % design.conditions.size();
    const int64_t total = design.pictures.size();
    if (design.rests && design.conditions[*design.opener].trials * design.rests->every < total) {
      EXPECT(refusal(design).ends_with("has fewer trials than there are blocks"));
    } else {
      expect_drift_under(2, design, 48);
    }
  });
}

// ---- Repeats ----

// Returns a design with one condition, "new", and two pauses.
static Design new_pictures(int64_t trials) {
  Design design = with_pauses(design_of({trials}));
  design.conditions[0].name = "new";
  return design;
}

// Reads a list by its pictures alone, and expects it to be balanced, to keep the lags that the caller
// wrote and to report them truly. Returns the lags of each condition.
static std::vector<std::multiset<int64_t>> expect_true_repeats(const Design &design,
                                                               const trialorders_Participant &participant) {
  auto list = items(participant.trials);
  std::vector<std::multiset<int64_t>> lags(design.conditions.size());
  std::vector<std::vector<int64_t>> showings(design.pictures.size());
  for (int64_t at = 0; at < std::ssize(list); at++) {
    const auto &repeat = design.conditions.at(list[at].condition).repeat;
    auto &earlier = showings.at(list[at].picture);
    EXPECT(earlier.size() == (repeat ? 1 : 0) && list[at].first_showing.is_some == repeat.has_value());
    if (repeat) {
      int64_t first = earlier[0], lag = at - first - 1;
      EXPECT(list[at].first_showing.value == first && list[first].condition == repeat->source);
      EXPECT(repeat->min_lag <= lag && lag <= repeat->max_lag.value_or(at));
      lags[list[at].condition].insert(lag);
    }
    earlier.push_back(at);
  }

  for (int64_t i = 0; i < std::ssize(lags); i++) {
    const auto &told = items(participant.tallies)[i].lags;
    EXPECT(std::ranges::count(list, i, &trialorders_Trial::condition) == design.conditions[i].trials);
    EXPECT(told.is_some == !lags[i].empty());
    if (!told.is_some) continue;
    EXPECT(told.value.least == *lags[i].begin() && told.value.greatest == *lags[i].rbegin());
    EXPECT(told.value.mean == std::accumulate(lags[i].begin(), lags[i].end(), 0.0) / lags[i].size());
  }
  for (const auto &pair : items(participant.balance.pairs)) EXPECT(pair.fit != trialorders_Fit_uneven);
  return lags;
}

static void new_and_old_pictures_are_balanced() {
  Design design = with_repeat(new_pictures(100), "old", 100, {.source = 0, .min_lag = 5, .max_lag = 15});
  design.rules = {max_run(0, 6), max_run(1, 6)};
  Study study(design, 24);
  for (const auto &participant : study.participants()) {
    auto lags = expect_true_repeats(design, participant)[1];
    EXPECT(std::set(lags.begin(), lags.end()).size() >= 5);
    for (int64_t lag : lags) EXPECT(lags.count(lag) <= 33);
    for (int i : {0, 1}) EXPECT((Intent{Intent::MaxRun, i, 6}.broken_in(participant).empty()));
    for (const auto &pair : items(participant.balance.pairs)) {
      EXPECT(pair.ideal == 49.75 && (pair.count == 49 || pair.count == 50));
    }
  }

  // Every list starts with a new picture and ends with an old one, so they all round the same way.
  const auto &old_then_new = items(study.balance().pairs)[2];
  EXPECT(old_then_new.count == 24 * 49 && old_then_new.fit == trialorders_Fit_uneven);
}

static void a_source_can_have_two_repeats() {
  Design design = with_repeat(new_pictures(120), "soon", 40, {.source = 0, .min_lag = 2, .max_lag = 8});
  design = with_repeat(design, "late", 40, {.source = 0, .min_lag = 20, .max_lag = 40});
  design.rules = {max_run(1, 3), max_run(2, 3)};
  design.rests = Rests{.every = 50, .ms = 30000};
  design.pauses_ms = {1000, 2000};
  Study pilot(design, 5), study(design, 24);
  for (int i = 0; i < 5; i++) EXPECT(contents(pilot.participants()[i]) == contents(study.participants()[i]));
  for (const auto &participant : study.participants()) {
    expect_true_repeats(design, participant);
    for (int i : {1, 2}) EXPECT((Intent{Intent::MaxRun, i, 3}.broken_in(participant).empty()));
    for (const auto &tally : items(participant.tallies)) EXPECT(tally.mean_pause_ms == 1500);
  }
}

static void a_repeat_can_directly_follow_its_source() {
  Design design{.conditions = {{"faces", 50, "faces"}, {"houses", 40, "houses"}}};
  for (int i = 0; i < 90; i++) design.pictures.push_back({std::to_string(i), i < 50 ? "faces" : "houses"});
  design = with_repeat(design, "again", 10, {.source = 0, .min_lag = 0, .max_lag = 0});
  Study study(design, 12);
  for (const auto &participant : study.participants()) {
    expect_true_repeats(design, participant);
    auto pairs = items(participant.balance.pairs);
    EXPECT(pairs[2].count == 10 && std::abs(pairs[2].ideal - 9.9) < 1e-9);
    for (int cell : {5, 8}) EXPECT(pairs[cell].count == 0 && pairs[cell].ideal == 0);
  }
}

static void long_lists_keep_their_lags() {
  for (Condition::Repeat repeat : {Condition::Repeat{1, 5, 15}, {.source = 1, .min_lag = 3}}) {
    Design design = with_repeat(timed_design({20000, 40000}), "old", 40000, repeat);
    expect_true_repeats(design, Study(design, 1).participants()[0]);
  }
}

// ---- Openers ----

// Expects the opener in each list's first trial, and in each one after a rest.
static void expect_opened(const Design &design, int64_t participants, int64_t blocks) {
  Study study(design, participants);
  for (const auto &participant : study.participants()) {
    std::vector<int64_t> openings;
    for (const auto &trial : items(participant.trials)) {
      if (openings.empty() || trial.rest_ms.is_some) openings.push_back(trial.condition);
    }
    EXPECT(openings == std::vector<int64_t>(blocks, design.opener.value()));
  }
}

static void each_block_begins_with_the_opener_that_the_caller_wrote() {
  Design design = with_pauses(with_rests(design_of({401, 99}), 100));
  for (int opener : {0, 1}) {
    design.opener = opener;
    expect_opened(design, 24, 5);
    expect_drift_under(2, design, 24);
    EXPECT(contents(Study(design, 3).participants()[2]) == contents(Study(design, 24).participants()[2]));
  }
}

static void long_lists_keep_their_opener_and_lags() {
  Design design = with_repeat(timed_design({4000, 48000}), "old", 48000, {.source = 1, .min_lag = 5, .max_lag = 15});
  for (int opener : {0, 1}) {
    design.opener = opener;
    expect_opened(design, 1, 4000);
    expect_true_repeats(design, Study(design, 1).participants()[0]);
  }
}

// ---- Errors ----

static void bad_input_throws_and_the_program_goes_on() {
  EXPECT(refusal(timed_design({})) == "the design has no conditions");
  EXPECT(refusal(timed_design({4, -1})) == "\"c1\" needs at least one trial");
  EXPECT(refusal(timed_design({4}), -1) == "the number of participants is negative");
  EXPECT(refusal(timed_design({4}), int64_t{1} << 50) == "there isn't enough memory for the study");
  EXPECT(refusal({.conditions = {{"not UTF-8 \xff", 1}}, .pictures = {{"a"}}}) != "");
  EXPECT(refusal(timed_design({4})) == "");
}

static void each_mistake_in_a_design_has_its_own_error() {
  auto refusal_after = [](auto change) {
    Design design{.conditions = {{"A", 4, "p"}}, .seed = 7};
    for (const char *name : {"w", "x", "y", "z"}) design.pictures.push_back({name, "p"});
    change(design);
    return refusal(design);
  };
  EXPECT(refusal_after([](Design &) {}) == "");
  EXPECT(refusal_after([](Design &design) { design.conditions.push_back({"A", 4, "p"}); }) ==
         "two conditions are named \"A\"");
  EXPECT(refusal_after([](Design &design) { design.pictures[0].name = "x"; }) == "two pictures are named \"x\"");
  EXPECT(refusal_after([](Design &design) { design.conditions[0].showings = 3; }) ==
         "the showings of \"A\" must be positive, and divide its trials");
  EXPECT(refusal_after([](Design &design) { design.pictures.push_back({"v", "q"}); }) ==
         "no condition uses the pictures in pool \"q\"");
  EXPECT(refusal_after([](Design &design) {
           design.conditions[0].trials = 1;
           design.pictures.clear();
         }) == "pool \"p\" needs 1 picture, and has 0");
  EXPECT(refusal_after([](Design &design) { design.rests = Rests{.every = 0, .ms = 1000}; }) ==
         "there has to be at least one trial between rests");
  EXPECT(refusal_after([](Design &design) { design.pauses_ms = {-1}; }) == "a rest or a pause has a negative length");
}

static void a_malformed_rule_is_named_before_any_search() {
  Design design = with_seed(design_of({3}, {max_run(0, 2)}), 7);
  EXPECT(Study(design, 0).participants().empty());
  EXPECT(refusal(design, 1).starts_with("found no order for participant 0 that keeps rules[0] "));

  design.rules.push_back(max_run(5, 1));
  for (int participants : {0, 1}) {
    EXPECT(refusal(design, participants) == "rules[1] has to name existing conditions, and at least one trial");
  }
}

static void a_refusal_names_the_repeat_source_or_rule_at_fault() {
  Design design = with_repeat(new_pictures(10), "old", 6, {.source = 0});
  EXPECT(refusal(with_repeat(design, "odd", 5, {.source = 0})) == "\"new\" has fewer trials than its repeats have together");
  for (int source : {1, 2, 3}) {
    EXPECT(refusal(with_repeat(design, "odd", 2, {.source = source})) ==
           "\"odd\" has to repeat an existing condition that isn't a repeat");
  }
  for (int min_lag : {-1, 5}) {
    EXPECT(refusal(with_repeat(design, "odd", 2, {.min_lag = min_lag, .max_lag = 4})) ==
           "the least lag of \"odd\" is negative, or above its greatest");
  }
  EXPECT(refusal(with_repeat(new_pictures(2), "old", 2, {.min_lag = 2, .max_lag = 2})) ==
         "found no order that keeps the lags of \"old\" and of any repeats before it, "
         "which may be impossible, though another seed may help");

  design.rules = {preferred(picture_gap(0, 2))};
  EXPECT(refusal(design) == "rules[0] is a picture gap on a source or a repeat, where the lags do that job");
  design.conditions[0].showings = 2;
  EXPECT(refusal(design) == "the showings of \"old\" and of its source must be 1");
}

static void a_refusal_says_what_is_wrong_with_the_opener() {
  Design design = design_of({81, 20});
  for (int opener : {2, -1}) {
    design.opener = opener;
    EXPECT(refusal(design) == "the opener isn't one of the conditions");
  }

  design = with_repeat(new_pictures(5), "old", 5, {.source = 0});
  design.opener = 1;
  EXPECT(refusal(design) == "the opener \"old\" is a repeat, so it can't begin a list");
  design.opener = 0;
  design.rests = Rests{.every = 1, .ms = 0};
  EXPECT(refusal(design) == "the opener \"new\" has fewer trials than there are blocks");
  design.rests->every = 9;
  EXPECT(refusal(design) == "the opener \"new\" is alone in the last block, so its pictures can't all come back");
}

// ---- The Study class ----

static void a_study_outlives_its_design_and_can_be_moved() {
  std::vector<Study> studies;
  for (int i = 0; i < 5; i++) studies.emplace_back(timed_design({8, 8}), 1);
  EXPECT(contents(studies.front().participants()[0]) == contents(studies.back().participants()[0]));
}

static void threads_can_build_at_the_same_time() {
  const Design design = timed_design({30, 20, 7});
  const auto expected = contents(Study(design, 8).participants()[7]);
  std::vector<std::jthread> threads;
  for (int i = 0; i < 4; i++) {
    threads.emplace_back([&] { EXPECT(contents(Study(design, 8).participants()[7]) == expected); });
  }
}

int main() {
  each_condition_has_its_trials();
  pictures_rotate_through_the_conditions();
  pictures_follow_the_pools_and_showings_that_the_caller_wrote();

  rests_and_pauses_are_inserted();
  a_pause_that_is_listed_twice_comes_twice_as_often();
  a_rest_of_no_time_splits_a_pair_but_not_a_run();

  more_participants_leave_earlier_lists_alone();
  every_bit_of_the_seed_matters();

  lists_keep_just_the_rules_that_the_caller_wrote();
  each_kind_of_rule_is_required_unless_it_is_preferred();
  an_impossible_rule_is_refused_or_itemized();

  large_studies_are_balanced();
  ordinary_groups_stay_near_their_fair_share();
  ordinary_groups_stay_near_their_fair_share_with_an_opener();

  new_and_old_pictures_are_balanced();
  a_source_can_have_two_repeats();
  a_repeat_can_directly_follow_its_source();
  long_lists_keep_their_lags();

  each_block_begins_with_the_opener_that_the_caller_wrote();
  long_lists_keep_their_opener_and_lags();

  bad_input_throws_and_the_program_goes_on();
  each_mistake_in_a_design_has_its_own_error();
  a_malformed_rule_is_named_before_any_search();
  a_refusal_names_the_repeat_source_or_rule_at_fault();
  a_refusal_says_what_is_wrong_with_the_opener();

  a_study_outlives_its_design_and_can_be_moved();
  threads_can_build_at_the_same_time();
}
