// A small caller, which plans a memory study. It prints the trials as CSV, where a presentation
// program would show them, and prints the audit to standard error.
#include <charconv>
#include <cstdio>
#include <cstring>

#include "trialorders.hpp"

using namespace trialorders;

enum { Once, Twice, Attended, Target };

static Design memory_design(uint64_t seed) {
  Design design{
      .conditions = {{.name = "once", .trials = 24, .pool = "scenes"},
                     {.name = "twice", .trials = 48, .pool = "scenes", .showings = 2},
                     {.name = "attended", .trials = 24, .pool = "scenes"},
                     {.name = "target", .trials = 12, .pool = "animals"}},
      .rules = {picture_gap(Twice, 10), gap(Target, Target, 3), max_run(Twice, 4), preferred(max_run(Once, 2))},
      .rests = Rests{.every = 36, .ms = 30000},
      .pauses_ms = {2000, 3000, 4000},
      .seed = seed,
  };
  for (int i = 1; i <= 72; i++) design.pictures.push_back({"scene" + std::to_string(i) + ".png", "scenes"});
  for (int i = 1; i <= 24; i++) design.pictures.push_back({"animal" + std::to_string(i) + ".png", "animals"});
  return design;
}

static void print_trials(const Design &design, int number, const trialorders_Participant &participant) {
  for (const auto &trial : items(participant.trials)) {
    std::string rest = trial.rest_ms.is_some ? std::to_string(trial.rest_ms.value) : "";
    std::printf("%d,%s,%s,%s,%s\n", number, rest.c_str(), std::to_string(trial.pause_ms).c_str(),
                design.conditions[trial.condition].name.c_str(), design.pictures[trial.picture].name.c_str());
  }
}

static void print_balance(const Design &design, const trialorders_Balance &balance) {
  for (const auto &pair : items(balance.pairs)) {
    if (pair.second == 0) std::fprintf(stderr, "  after %-9s", design.conditions[pair.first].name.c_str());
    std::fprintf(stderr, "%5lld", static_cast<long long>(pair.count));
    if (pair.second + 1 == std::ssize(design.conditions)) std::fputs("\n", stderr);
  }
  for (const auto &pair : items(balance.imbalances)) {
    std::fprintf(stderr, "  %s then %s: %lld for an ideal %.2f (%s)\n", design.conditions[pair.first].name.c_str(),
                 design.conditions[pair.second].name.c_str(), static_cast<long long>(pair.count), pair.ideal,
                 pair.fit == trialorders_Fit_rounded ? "rounding" : "UNEVEN");
  }
}

template <class Number>
static bool parse(const char *text, Number &number) {
  auto [end, error] = std::from_chars(text, text + std::strlen(text), number);
  return error == std::errc() && *end == '\0';
}

int main(int argc, char **argv) {
  int participants = 0;
  uint64_t seed = 0;
  if (argc != 3 || !parse(argv[1], participants) || !parse(argv[2], seed)) {
    std::fputs("usage: memory_study PARTICIPANTS SEED\n", stderr);
    return 2;
  }

  try {
    Design design = memory_design(seed);
    Study study(design, participants);
    std::puts("participant,rest_ms,pause_ms,condition,picture");
    for (int number = 0; number < participants; number++) {
      const auto &participant = study.participants()[number];
      print_trials(design, number, participant);
      std::fprintf(stderr, "Participant %d\n", number);
      print_balance(design, participant.balance);
      for (const auto &breach : items(participant.breaches)) {
        std::fprintf(stderr, "  trial %lld breaks preferred rule %lld\n", static_cast<long long>(breach.trial),
                     static_cast<long long>(breach.rule));
      }
    }
    std::fputs("Everyone\n", stderr);
    print_balance(design, study.balance());
  } catch (const Error &error) {
    std::fprintf(stderr, "memory_study: %s\n", error.what());
    return 1;
  }
  return std::fflush(stdout) == 0 && !std::ferror(stdout) ? 0 : 1;
}
