# trialorders
A library that a C++ presentation program calls to get each participant's trial list. It balances what follows what, keeps your spacing rules, rotates pictures among participants, and inserts rests and variable pauses. It returns counts that show the balance, and itemizes what's left over. Showing the pictures and recording the responses are up to you.

## Build it and try it
```sh
stet release --lib c trialorders.stet -o dist/c
(cd dist/c && cc -O2 -c trialorders_rt.c trialorders_try.c)
c++ -std=c++20 -Idist/c -Ihosts/cpp hosts/cpp/memory_study.cpp \
  dist/c/*.o dist/c/libtrialorders.a -pthread -o dist/memory_study
dist/memory_study 12 2027 >dist/trials.csv
```
That plans a memory study for 12 participants with seed 2027, and prints its audit. Compile your own program the same way:

```cpp
#include <iostream>
#include "trialorders.hpp"

int main() {
  using namespace trialorders;
  Design design{
      .conditions = {{.name = "attend", .trials = 20}, {.name = "ignore", .trials = 20}},
      .rules = {max_run(0, 4), preferred(max_run(1, 3))},
      .rests = Rests{.every = 10, .ms = 30000},
      .pauses_ms = {1000, 1500},
      .seed = 7,
  };
  for (int i = 0; i < 40; i++) design.pictures.push_back({.name = std::to_string(i) + ".png"});

  Study study(design, 2);  // This throws Error if the design is refused.
  for (const auto &trial : items(study.participants()[0].trials)) {
    if (trial.rest_ms.is_some) std::cout << "rest " << trial.rest_ms.value << "\n";
    std::cout << "wait " << trial.pause_ms << ", show " << design.pictures[trial.picture].name << "\n";
  }
  for (const auto &pair : items(study.balance().pairs)) {
    std::cout << pair.first << " then " << pair.second << ": " << pair.count << "\n";  // 18 each
  }
}
```
Conditions, pictures, rules, trials and participants are all numbered from 0. To add participants, ask for more with the same design. **Keep the whole design and this version of the library** for the length of a study, since a change to either can change every list.

## The design
- **Conditions** each have a number of `trials`, a `pool` of pictures, and the number of `showings` of each picture, which is 1 by default. All of those showings count as one condition. To balance second showings against first ones, make a condition a `repeat` of another.
- **Pictures** rotate among the conditions that share their pool. Nobody sees one in two conditions, apart from a source and its repeat. A pool may have spares, which rotate in too.
- **Rests** come after each block of `every` trials, apart from the last.
- **An opener,** if you name one, is a condition that every block begins with.
- **Pauses** come before each trial. Each condition gets every entry of `pauses_ms` equally often, to within one. Conditions of the same size get the same pauses, unless they have fewer trials than there are entries. Then they share the entries evenly between them. Which picture gets which is drawn at random, so a large group gives each picture every pause. That's about equally often, unless no condition is that short and one's trials don't divide by the entries. Then the pauses aren't reshuffled, and a picture may keep getting the extra ones.
- **Rules** are required unless you wrap them in `preferred`:

| Rule | Meaning |
|-|-|
| `max_run(c, n)` | At most n trials of condition c come in a row. |
| `gap(a, b, n)` | At least n trials come between a trial of a and any later one of b, which may be the same condition. |
| `picture_gap(c, n)` | At least n trials come between two showings of one of c's pictures. |

Gaps can put **one phase before another.** With `gap(test, study, 1)` and no other conditions, every study trial comes before every test trial. For lures in the test phase, add `gap(lure, study, 1)`.

If a design is accepted with all of its rules required, making any of them preferred gives no breach under the same seed.

## A recognition study
A **repeat** is a condition whose trials show pictures that the participant saw earlier in its **source**. A **lag** is the number of trials between the two showings, so 0 is back to back. Here 40 of 120 pictures come back soon, 40 come back late, and 40 are shown once:

```cpp
#include <iostream>
#include "trialorders.hpp"

int main() {
  using namespace trialorders;
  enum { New, Soon, Late };
  Design design{
      .conditions = {{.name = "new", .trials = 120},
                     {.name = "soon", .trials = 40, .repeat = {{.source = New, .min_lag = 2, .max_lag = 8}}},
                     {.name = "late", .trials = 40, .repeat = {{.source = New, .min_lag = 20, .max_lag = 40}}}},
      .rules = {max_run(Soon, 3), max_run(Late, 3)},
      .seed = 7,
  };
  for (int i = 0; i < 120; i++) design.pictures.push_back({.name = std::to_string(i) + ".png"});

  Study study(design, 24);
  const auto &participant = study.participants()[0];
  for (const auto &trial : items(participant.trials)) {
    std::cout << design.conditions[trial.condition].name << " " << design.pictures[trial.picture].name;
    if (trial.first_showing.is_some) std::cout << ", first shown in trial " << trial.first_showing.value;
    std::cout << "\n";
  }
  const auto &lags = items(participant.tallies)[Late].lags.value;
  std::cout << "late lags: " << lags.least << " to " << lags.greatest << ", mean " << lags.mean << "\n";
}
```
- **Lags** are always required, include both limits, and reach across rests. Leave out `max_lag` to have no greatest. They're drawn at random from those that the order of conditions allows, and needn't occur equally often.
- A source may have several repeats, listed before or after it, and no picture comes back twice. Neither may have `showings` other than 1, or a `picture_gap`.
- A repeat needs no pictures, and its pool is ignored. Which pictures come back rotates with the rest of the source's pool.
- A repeat has its own pauses, pairs and ideals, and rules can name it. A `max_lag` of 0 forbids every pair that ends in it, but for the one from its source. Other lags don't change the ideals.

**If every picture comes back and there are no other conditions,** the lags leave less room:
- A list opens with `min_lag` + 1 new trials and ends with as many old ones, so a shorter `max_run` is refused.
- Every list has one more "new then old" than "old then new", so with no opener the group gets `uneven` as it grows. With 100 of each and 24 participants, "old then new" has 1,176 for an ideal of 1,194.
- Lags of 0 to 1 can only balance as new, new, old, old, where every lag is 1. Wider limits avoid that.

## An opener
If you drop each block's first trial from the analysis, name a condition that you can spare as the **opener**. It begins every list, and comes first after each rest, even in a shorter last block:

```cpp
#include <iostream>
#include "trialorders.hpp"

int main() {
  using namespace trialorders;
  enum { Filler, Faces, Houses };
  Design design{
      .conditions = {{.name = "filler", .trials = 4}, {.name = "faces", .trials = 18}, {.name = "houses", .trials = 18}},
      .rests = Rests{.every = 10, .ms = 30000},
      .seed = 7,
      .opener = Filler,
  };
  for (int i = 0; i < 40; i++) design.pictures.push_back({.name = std::to_string(i) + ".png"});

  Study study(design, 12);
  auto trials = items(study.participants()[0].trials);
  for (size_t at = 0; at < trials.size(); at++) {
    if (trials[at].condition == Filler) std::cout << at << "\n";  // 0, 10, 20 and 30
  }
}
```
- The opening trials come out of the opener's `trials`, so it needs at least one for each block. Any others can come anywhere.
- An opening trial has a picture and a pause like any other, and the pair that it begins is counted.
- Rules and lags apply to it too, and reach across rests. So `gap(a, opener, 1)` keeps condition a from coming just before a rest. If a required rule or a lag can't be kept along with the opener, the design is refused, and the error names that rule or repeat. A preferred rule gives way.
- The opener can be a source, but not a repeat, since a list can't begin with an old picture. If the last block has just one trial, the opener needs a picture that doesn't come back.
- An opener uses up some slack. If every picture comes back at a narrow range of lags, such as 0 to 1, lists that balance without one can be `uneven`.

## The audit
| Field | What it has |
|-|-|
| `balance.pairs` | For each ordered pair of conditions, its `count`, its `ideal` and its `fit`. Each participant has a balance, and so does the study. |
| `balance.imbalances` | Each pair whose count isn't the whole number closest to its ideal. It's `rounded` if it's off by less than one, and otherwise `uneven`. |
| a participant's `breaches` | Each trial that breaks a preferred rule, and which rule. |
| a participant's `tallies` | Each condition's trials and mean pause, and a repeat's least, greatest and mean `lags`. |
| a trial's `first_showing` | In a repeat, the position of the trial that first showed its picture. |
| the study's `picture_use` | For each condition, how many participants see each picture in it, and how many make a full rotation. A picture that comes back counts in both conditions. |

A pair's ideal is in proportion to both conditions' trials. A pair that a rule forbids has an ideal of 0, and the others share its part. Each participant makes up for the rounding of the earlier ones, as far as their own balance allows.

With an opener, the opening trials are set aside first. The pairs that they begin are shared in proportion to the trials that the second condition has left, and all others in proportion to what both have left. A forbidden pair's ideal is still 0. If a rule forbids a condition to come just before the opener, it can't come before a rest either, so it begins more of the pairs.

**The group can have an `uneven` pair even if no participant does.** For ordinary designs, which NOTES.md defines, the worst found was 2.03 off with up to 100 participants, and 2.85 with up to 1,000. Those are measured, and not guaranteed. Another seed may help. If a design makes every list round the same way, as a rest after every second trial or a tight `max_run` can, the group drifts further with each participant.

**A balanced list can be predictable,** and the audit won't say so, since it only counts pairs. Two equal conditions that each have a `max_run` of 2 can only balance as AABBAABB, with a rare exception. A `max_run` of 3 leaves room for chance.

The order comes from a search. If it can't keep the lags and required rules, you get no lists, and an error that names a repeat or rule that it can't keep along with those before it. The repeats count first, in the order of their conditions. Without the named rule and all later ones, the design is accepted under the same seed. That doesn't cover a malformed rule, which is named before any search. If it can't reach balance, you get valid lists with `uneven` pairs, so **read the audit before you run anyone.**

**The search doesn't find every order, so if it refuses a design, another seed may help.** It tries shuffles, an even spread, and at most 16 starts in phases, or as few as 2 in a list of over 1,200 trials. From each it gives up when its moves stop helping. It's likeliest to miss an order when there's almost no slack:
- Every picture comes back at one to three neighboring lags, and the trials don't divide into blocks of those lengths. Rules on top of such lags can get half of the seeds refused.
- Gaps forbid most pairs, and a condition has to come in two separate phases.
- Gaps go both ways between two phases, with just enough other trials to come between them.

When the rules leave slack, a list takes milliseconds, and one of 100,000 trials up to a couple of seconds. Without slack, the time grows much faster than the list. Two equal conditions that each have a `max_run` of 2 take half a second for 1,000 trials, and 17 seconds for 10,000. A `picture_gap` of 400 in 800 trials takes about 25 seconds to refuse, and rests or further rules make a refusal take two or three times as long. Phases are tried last, so they can make the first list as slow as a refusal: half a second for 300 trials, and about 10 seconds for 3,000. If a preferred rule can't be kept, the first list may take that much longer too, since it gets the whole search that it would get if every rule were required.

With repeats, 100,000 trials at lags of 5 to 15 take under a second. Long lags are slow if every picture comes back and there are no other conditions: 4,000 trials at lags of 200 to 400 take half a minute, and a least lag of 500 in 1,000 trials takes 12 seconds to refuse. Pictures that are shown once, or wider limits, also make balance easier to reach.

## What's proved
**Checked on every call.** It's proved that you never get a list that fails one of these checks:
- Each participant has exactly the requested trials in every condition.
- No list breaks a required rule.
- If there's an opener, every block of every list begins with it.
- Each picture in a list is in one condition, from that condition's pool, and shown exactly as often as it asks. A source's picture may also be in one of its repeats, once.
- Each trial of a repeat shows a picture that the participant has seen exactly once before, in its source, at an allowed lag.

**Proved of the results:**
- With the same design and seed, each participant gets the same list and audit, however many participants you ask for.
- If a design is accepted for one participant, it isn't refused for more. If it's accepted for more, it isn't refused for one.
- A rest comes between each two blocks, and nowhere else.
- Every pair's `count` is the true count, for each participant and for the group. So are each picture's `viewers` and each tally's `trials`. `breaches` has every place where a preferred rule is broken, and nothing else.
- A repeat's trials give their true `first_showing`, and its tally has the true least, greatest and mean lag. Other trials and tallies give none.
- A pair whose `count` is one or more off its `ideal` is always itemized as `uneven`. Every pair's `fit` is right, and `imbalances` has just the pairs that aren't `closest`.
- All participants have the same ideals, and the group's are their sum, apart from a rounding of up to a millionth each. That those ideals are the fair ones is only tested.

**Where the proofs stop.** They don't cover the C++ header, or show that a call finishes. Nor do they show that the search finds the best list, or any: a workable design can be refused, and a breach or an `uneven` pair may have been avoidable. A call that runs out of memory, or that one of the library's checks for its own bugs stops, throws Error and gives no lists, even if a smaller study worked.

**Only tested:**
- That the search finds a valid and balanced order, with and without an opener. It's compared with every possible order for generated designs of up to 7 trials, and tried on 200 ordinary designs.
- That participants get different orders. If the search fails a later participant, they get the previous one's order of conditions and lags, with their own pictures and pauses, and the audit doesn't say so.
- That a workable design with repeats is accepted, against every possible order for generated designs of up to 9 trials, with and without an opener. Their balance, and that their lags vary, are tested on fixed designs.
- That adding rests never gets a design with no opener refused, and which repeat or rule a refusal names.
- That designs in phases and lags that fit into blocks are accepted, that rules which are kept if required are kept if preferred, and that a design is accepted up to the rule that's named. Each is tried on 40 or 80 generated designs by slow/seeds.sh, and on a few by the gate.
- That each picture gets every pause in a large group, for generated designs of up to 24 trials.
- How far a group drifts. Those 200 stay less than 2 off at every size up to 48 participants, and five fixed designs are followed to 500 or 1,000. Two to four equal conditions with no rules, rests or opener stay less than 1 off, if each one's trials are a multiple of the number of conditions. Nine or ten of them can reach 1.
- The ideals, how evenly pictures rotate and come back and their `cycle`, the rests' lengths, pauses and mean pauses, and which designs are refused as malformed.
- The C++ header. Its tests hold the lists against the rules, lags, pools and showings that the caller wrote.

## Where things are
| Files | What they do |
|-|-|
| trialorders.stet, proved.stet | `build`, and what it promises |
| design.stet, spacing.stet, trial.stet | The request, the rules and their check, and a list's items |
| starts.stet, blame.stet | Where the search starts and what it falls back on, and which rule a refusal names |
| search.stet, moves.stet, strain.stet, skew.stet | The search, its moves, and how it scores rules and balance |
| pairing.stet, weave.stet, phases.stet | How the search pairs repeats with first showings, and the orders that it starts from, which have any opener in place |
| lags.stet | The check and audit of lags |
| shares.stet, balance.stet | The ideal counts, and the audit of pairs |
| pictures.stet, timing.stet | Picture rotation and its check, rests and pauses |
| tests/drift.tests | When a group is uneven, and why |
| tests/refusals.tests | When a design is refused for its rules, and which one is named |
| tests/repeats.tests | Studies with repeats, and their refusals |
| tests/openers.tests | Studies with an opener |
| hosts/cpp/ | The C++ header, the small caller and the C++ tests, which test/hosts.sh runs along with the examples above |
| hosts/cpp/seeds.cpp | Designs with little slack under many seeds, which test/seeds.sh runs, and slow/seeds.sh with more |
