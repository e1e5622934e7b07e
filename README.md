# trialorders
In a memory experiment, the response to one picture depends partly on the picture before it. This library gives a C++ presentation program a trial list for each participant, in which each condition follows each other one about as often as it should. It also keeps your spacing rules, rotates pictures among participants, and inserts rests and variable pauses. With the lists comes an audit, which counts what follows what and itemizes any imbalance that's left. Showing the pictures and recording the responses are up to you.

## Plan a study
Describe your study as a `Design`, and ask for a `Study` with the number of participants. This one has two conditions of 20 trials, a rest after every 10 trials, and two participants. Save it as study.cpp in this folder:

```cpp
#include <iostream>
#include "trialorders.hpp"

int main() {
  using namespace trialorders;
  Design design{
      .conditions = {{.name = "attend", .trials = 20}, {.name = "ignore", .trials = 20}},
      .rules = {max_run(0, 4), preferred(max_run(1, 3))},
      .rests = Rests{.every = 10, .ms = 30000},
      .pauses_ms = {1000, 1500},
      .seed = 7,
  };
  for (int i = 0; i < 40; i++) design.pictures.push_back({.name = std::to_string(i) + ".png"});

  Study study(design, 2);  // This throws Error if the design is refused.
  for (const auto &trial : items(study.participants()[0].trials)) {
    if (trial.rest_ms.is_some) std::cout << "rest " << trial.rest_ms.value << "\n";
    std::cout << "wait " << trial.pause_ms << ", show " << design.pictures[trial.picture].name << "\n";
  }
  for (const auto &pair : items(study.balance().pairs)) {
    std::cout << pair.first << " then " << pair.second << ": " << pair.count << "\n";  // 18 each
  }
}
```
Then build the library, and compile and run the program. You need `stet`, a C compiler and a C++20 compiler.
```sh
stet release --lib c trialorders.stet -o dist/c
(cd dist/c && cc -O2 -c trialorders_rt.c trialorders_try.c)
c++ -std=c++20 -Idist/c -Ihosts/cpp study.cpp \
  dist/c/*.o dist/c/libtrialorders.a -pthread -o dist/study
dist/study
```
It prints the first participant's 40 trials and 3 rests, and then shows that each pair of conditions occurs 18 times in the group. For a fuller caller, compile hosts/cpp/memory_study.cpp the same way, and give it a number of participants and a seed, such as `12 2027`. It prints the lists as CSV, and the audit to standard error.

Conditions, pictures, rules, trials and participants are all numbered from 0. To add participants, ask for more with the same design, and the earlier ones keep their lists. **Before you run anyone, read [the audit](#the-audit) and [the limits](#limits).**

## The design
- **Conditions** each have a number of `trials`, a `pool` of pictures, and the number of `showings` of each picture, which is 1 by default. All of those showings count as one condition. To balance second showings against first ones, make a condition a `repeat` of another.
- **Pictures** rotate among the conditions that share their pool, from one participant to the next. A condition with a pool of its own keeps its pictures. Nobody sees one in two conditions, apart from a source and its repeat. A pool may have spares, which rotate in too.
- **Rests** come after each block of `every` trials, apart from the last. A rest isn't a trial, and rules and lags reach across it.
- **An opener,** if you name one, is a condition that every block begins with.
- **Pauses** come before each trial. Each condition gets every entry of `pauses_ms` equally often, to within one. Conditions of the same size get the same pauses, unless they're *short*, with fewer trials than there are entries. Then they share the entries evenly between them, so their mean pauses differ in one list and even out over the group. In a large group, each picture gets every pause.
- **The seed** decides everything that's drawn at random.
- **Rules** are required unless you wrap them in `preferred`:

| Rule | Meaning |
|-|-|
| `max_run(c, n)` | At most n trials of condition c come in a row. |
| `gap(a, b, n)` | At least n trials come between a trial of a and any later one of b, which may be the same condition. |
| `picture_gap(c, n)` | At least n trials come between two showings of one of c's pictures. |

Gaps can put **one phase before another.** With `gap(test, study, 1)` and no other conditions, every study trial comes before every test trial. For lures in the test phase, add `gap(lure, study, 1)`.

### A recognition study
A **repeat** is a condition whose trials show pictures that the participant saw earlier in its **source**. A **lag** is the number of trials between the two showings, so 0 is back to back. Here 40 of 120 pictures come back soon, 40 come back late, and 40 are shown once:

```cpp
#include <iostream>
#include "trialorders.hpp"

int main() {
  using namespace trialorders;
  enum { New, Soon, Late };
  Design design{
      .conditions = {{.name = "new", .trials = 120},
                     {.name = "soon", .trials = 40, .repeat = {{.source = New, .min_lag = 2, .max_lag = 8}}},
                     {.name = "late", .trials = 40, .repeat = {{.source = New, .min_lag = 20, .max_lag = 40}}}},
      .rules = {max_run(Soon, 3), max_run(Late, 3)},
      .seed = 7,
  };
  for (int i = 0; i < 120; i++) design.pictures.push_back({.name = std::to_string(i) + ".png"});

  Study study(design, 24);
  const auto &participant = study.participants()[0];
  for (const auto &trial : items(participant.trials)) {
    std::cout << design.conditions[trial.condition].name << " " << design.pictures[trial.picture].name;
    if (trial.first_showing.is_some) std::cout << ", first shown in trial " << trial.first_showing.value;
    std::cout << "\n";
  }
  const auto &lags = items(participant.tallies)[Late].lags.value;
  std::cout << "late lags: " << lags.least << " to " << lags.greatest << ", mean " << lags.mean << "\n";
}
```
- Lags are always required, and include both limits. Leave out `max_lag` to have no greatest. They're drawn at random from those that the order of conditions allows, and needn't occur equally often.
- A source may have several repeats, listed before or after it, and no picture comes back twice. Neither may have `showings` other than 1, or a `picture_gap`, even a preferred one.
- A repeat needs no pictures, and its pool is ignored. Which pictures come back rotates with the rest of the source's pool.
- A repeat has its own pauses, pairs and ideals, and rules can name it.

### An opener
If you drop each block's first trial from the analysis, name a condition that you can spare as the **opener**. It begins every list, and comes first after each rest, even in a shorter last block:

```cpp
#include <iostream>
#include "trialorders.hpp"

int main() {
  using namespace trialorders;
  enum { Filler, Faces, Houses };
  Design design{
      .conditions = {{.name = "filler", .trials = 4}, {.name = "faces", .trials = 18}, {.name = "houses", .trials = 18}},
      .rests = Rests{.every = 10, .ms = 30000},
      .seed = 7,
      .opener = Filler,
  };
  for (int i = 0; i < 40; i++) design.pictures.push_back({.name = std::to_string(i) + ".png"});

  Study study(design, 12);
  auto trials = items(study.participants()[0].trials);
  for (size_t at = 0; at < trials.size(); at++) {
    if (trials[at].condition == Filler) std::cout << at << "\n";  // 0, 10, 20 and 30
  }
}
```
- The opening trials come out of the opener's `trials`, so it needs at least one for each block. Any others can come anywhere.
- An opening trial has a picture and a pause like any other, and the pair that it begins is counted.
- Rules and lags apply to it too, so `gap(a, opener, 1)` keeps condition a from coming just before a rest. If a required rule or a lag can't be kept along with the opener, the design is refused. A preferred rule gives way.
- The opener can be a source, but not a repeat, since a list can't begin with an old picture. If the last block has just one trial, the opener needs a picture that doesn't come back.

## The audit
A **pair** is one condition directly followed by another, or by itself. Two trials with a rest between them aren't a pair. A pair's **ideal** is how often it would occur in a perfectly balanced list.

| Field | What it has |
|-|-|
| `balance.pairs` | For each ordered pair of conditions, its `count`, its `ideal` and its `fit`. Each participant has a balance, and so does the study. |
| `balance.imbalances` | Each pair whose count isn't the whole number `closest` to its ideal. It's `rounded` if it's off by less than one, and otherwise `uneven`. |
| a participant's `breaches` | Each trial that breaks a preferred rule, and which rule. |
| a participant's `tallies` | Each condition's trials and mean pause, and a repeat's least, greatest and mean `lags`. |
| a trial's `first_showing` | In a repeat, the position of the trial that first showed its picture. |
| the study's `picture_use` | For each condition, how many participants see each picture in it, and how many make a full rotation. A picture that comes back counts in both conditions. |

A pair's ideal is in proportion to both conditions' trials. A pair that a rule forbids has an ideal of 0, even if the rule is preferred, and the others share its part. A `max_lag` of 0 forbids every pair that ends in its repeat, but for the one from its source. Other lags don't change the ideals.

With an opener, the opening trials are set aside first. The pairs that they begin are shared in proportion to the trials that the second condition has left, and all others in proportion to what both have left. A forbidden pair's ideal is still 0. A rule may keep a condition from ending a block, because that block's opening trial or the next one is too close. Such a condition begins more of the pairs.

## The search and its refusals
Each order comes from a search. It puts lags and required rules first, then preferred rules, then the participant's own balance, and then the group's. So each participant makes up for the rounding of the earlier ones, as far as their own balance allows. If the search can't reach balance, you get valid lists with `uneven` pairs. If a design is accepted with all of its rules required, making any of them preferred gives no breach under the same seed.

If the search can't keep the lags and required rules, you get no lists. `Study` throws an `Error` that names a repeat or rule that it can't keep along with those before it. The repeats count first, in the order of their conditions. Without the named rule and all later ones, the design is accepted under the same seed.

A malformed design is refused before any search, with the first mistake that's found. So if the error names a malformed rule, such as one with an unknown condition, the design may still be refused without it.

## Limits
The numbers here were measured, and aren't guaranteed.

### Calling the library
- **Keep the whole design and this version of the library** for the length of a study, since a change to either can change every list.
- Names and pools must be UTF-8. The error doesn't say which one isn't, but only that "the host's value isn't of its type".
- A call that runs out of memory, or that one of the library's checks for its own bugs stops, throws `Error` and gives no lists, even if a smaller study worked.

### A group can be uneven when no list is
- For ordinary designs, which NOTES.md defines, the worst group found was 2.03 off with up to 100 participants, and 2.85 with up to 1,000. Another seed may help.
- If a design makes every list round the same way, as a rest after every second trial or a tight `max_run` can, the group drifts further with each participant.
- The recognition example above has no uneven list, but its group is 3.36 off with 24 participants, and 14 with 100. With "new" as the opener, neither group has an uneven pair.
- If every picture comes back and there are no other conditions, each list has one more "new then old" than "old then new". So with no opener, the group gets uneven as it grows. With 100 of each and 24 participants, "old then new" has 1,176 for an ideal of 1,194.

### Ideals can be out of any list's reach
The ideals allow only for forbidden pairs, so under tight rules or lags even the best list can be `uneven`. Wider lags, or pictures that are shown once, make balance easier to reach.
- A preferred rule sets the ideals even if it can't be kept. With conditions of 80 and 20 trials and `preferred(max_run(0, 1))`, each mixed pair has an ideal of 49.5, but can occur only 20 times.
- An opener and an exact lag can rule out a pair that still has an ideal. With a rest every 10 trials, another condition's repeat at a lag of exactly 10 can never follow an opening trial.
- With rests and a lag of 0, the only possible list can be uneven. With 100 new trials, 100 old ones and a rest every 10, "new then old" has to be 100, and its ideal is 90.
- An opener uses up some slack. If every picture comes back at a narrow range of lags, such as 0 to 1, lists that balance without one can be uneven.

### The audit doesn't show everything
- A balanced list can be predictable, and balance doesn't give way to avoid that. Two equal conditions that each have a `max_run` of 2 can only balance as AABBAABB, with a rare exception. A `max_run` of 3 leaves room for chance. Likewise, if every picture comes back at lags of 0 to 1 and there are no other conditions, the list is new, new, old, old throughout, and every lag is 1. Wider limits avoid that.
- A long `picture_gap` pushes other conditions toward the middle of the list. Take 80 trials with 2 showings and a gap of 40, and 40 trials shown once. The list's fifths average 5.9, 9.1, 10.0, 9.3 and 5.6 of those 40, where an even spread has 8.
- A picture can favor one pause. Only a design with a short condition has its pauses reshuffled as participants are added, so that each picture gets them about equally often. Any other keeps its pauses, and if a condition's trials don't divide by them, a picture may keep getting the extra ones. With 4 trials, 3 pauses and 12 pictures, each picture gets one pause half of the time.
- Participants may get the same order of conditions if the rules allow only a few. And if the search fails a later participant, they get the previous one's order of conditions and lags, with their own pictures and pauses.

### A workable design can be refused
The search doesn't find every order, so **if it refuses a design, another seed may help.** It tries shuffles, an even spread, and at most 16 starts in phases, or as few as 2 in a list of over 1,200 trials. From each it gives up when its moves stop helping. It's likeliest to miss an order when there's almost no slack:
- Every picture comes back at one to three neighboring lags, and the trials don't divide into blocks of those lengths. Rules on top of such lags can get half of the seeds refused.
- Gaps forbid most pairs, and a condition has to come in two separate phases.
- Gaps go both ways between two phases, with just enough other trials to come between them.

Some designs only look workable. If every picture comes back and there are no other conditions, a list opens with `min_lag` + 1 new trials and ends with as many old ones, so a shorter `max_run` is refused with any seed.

### Tight designs are slow
When the rules leave slack, a list takes milliseconds, and one of 100,000 trials up to a couple of seconds. With repeats at lags of 5 to 15, that many take under a second. Without slack, the time grows much faster than the list, and a call can't be canceled.
- Two equal conditions that each have a `max_run` of 2 take half a second for 1,000 trials, and 17 seconds for 10,000.
- A `picture_gap` of 400 in 800 trials takes about 25 seconds to refuse. Rests or further rules can make a refusal take two or three times as long.
- A preferred `picture_gap` near its limit is slow for every participant, so a study can take minutes. With 400 trials of 4 showings, 100 other trials and 24 participants, a gap of 100 takes a second, and one of 132 takes seven minutes.
- Phases are tried last, so they can make the first list as slow as a refusal. That's half a second for 300 trials, and about 10 seconds for 3,000.
- A first list that breaks a preferred rule also gets the whole search that it would get if every rule were required, however long that takes. Where preferred rules each fit but can't be kept together, that can make it five times as slow. Later participants don't pay for that search again.
- Long lags are slow if every picture comes back and there are no other conditions. A list of 4,000 trials at lags of 200 to 400 takes half a minute, and a least lag of 500 in 1,000 trials takes 12 seconds to refuse.

## What's proved
The library is written in Stet, whose compiler proves the following for every design and seed.

**Some rules are checked on every call.** It's proved that you never get a list that fails one of these checks:
- Each participant has exactly the requested trials in every condition.
- No list breaks a required rule.
- If there's an opener, every block of every list begins with it.
- Each picture in a list is in one condition, from that condition's pool, and shown exactly as often as it asks. A source's picture may also be in one of its repeats, once.
- Each trial of a repeat shows a picture that the participant has seen exactly once before, in its source, at an allowed lag.

**These are proved of the results:**
- With the same design and seed, each participant gets the same list and audit, however many participants you ask for.
- If a design is accepted for one participant, it isn't refused for more. If it's accepted for more, it isn't refused for one.
- A rest comes between each two blocks, and nowhere else.
- Every pair's `count` is the true count, for each participant and for the group. So are each picture's `viewers` and each tally's `trials`. `breaches` has every place where a preferred rule is broken, and nothing else.
- A repeat's trials give their true `first_showing`, and its tally has the true least, greatest and mean lag. Other trials and tallies give none.
- A pair whose `count` is one or more off its `ideal` is always itemized as `uneven`. Every pair's `fit` is right, and `imbalances` has just the pairs that aren't `closest`.
- All participants have the same ideals, and the group's are their sum, apart from a rounding of up to a millionth each. That those ideals are the fair ones is only tested.

The proofs don't cover the C++ header, or show that a call finishes. Nor do they show that the search finds the best list, or any, so a refusal, a breach or an `uneven` pair may have been avoidable.

## What's only tested
- The search finds a valid and balanced order, with and without an opener. It's compared with every possible order for generated designs of up to 7 trials, and tried on 200 ordinary designs.
- Participants get different orders.
- A workable design with repeats is accepted. That's compared with every possible order for generated designs of up to 9 trials, with and without an opener. Their balance, and that their lags vary, are tested on fixed designs.
- Adding rests never gets a design with no opener refused, and a refusal names the right repeat or rule.
- Designs in phases and lags that fit into blocks are accepted, rules which are kept if required are kept if preferred, and a design is accepted up to the rule that's named. Each is tried on 40 or 80 generated designs by slow/seeds.sh, and on a few by test/seeds.sh.
- Each picture gets every pause in a large group, for generated designs of up to 24 trials.
- The groups of those 200 ordinary designs stay less than 2 off at every size up to 48 participants, and five fixed designs are followed to 500 or 1,000. Two to four equal conditions with no rules, rests or opener stay less than 1 off, if each one's trials are a multiple of the number of conditions. Nine or ten of them can reach 1.
- Tests cover the ideals, how evenly pictures rotate and come back and their `cycle`, the rests' lengths, pauses and mean pauses, and which designs are refused as malformed.
- The C++ header's tests hold the lists against the rules, lags, pools and showings that the caller wrote.
- The examples on this page, and some other fixed studies, give the same lists from one version to the next.

## Where things are
To check a change, run `stet prove --thorough`, `stet test --thorough --scripts` and slow/seeds.sh. NOTES.md has the rules that must always hold.

| Files | What they do |
|-|-|
| trialorders.stet, proved.stet | `build`, and what it promises |
| design.stet, spacing.stet, trial.stet | The request, the rules and their check, and a list's items |
| starts.stet, blame.stet | Where the search starts and what it falls back on, and which rule a refusal names |
| search.stet, moves.stet, strain.stet, skew.stet | The search, its moves, and how it scores rules and balance |
| pairing.stet, weave.stet, phases.stet | How the search pairs repeats with first showings, and the orders that it starts from, which have any opener in place |
| lags.stet | The check and audit of lags |
| shares.stet, balance.stet | The ideal counts, and the audit of pairs |
| pictures.stet, timing.stet | Picture rotation and its check, rests and pauses |
| tests/drift.tests | When a group is uneven, and why |
| tests/refusals.tests | When a design is refused for its rules, and which one is named |
| tests/repeats.tests | Studies with repeats, and their refusals |
| tests/openers.tests | Studies with an opener |
| hosts/cpp/trialorders.hpp, memory_study.cpp | The C++ header and the small caller |
| hosts/cpp/tests.cpp | The C++ tests, by subject, which test/hosts.sh runs along with the caller and the examples above |
| hosts/cpp/pinned.cpp | The lists that a seed has to keep giving, which test/hosts.sh runs too |
| hosts/cpp/seeds.cpp | Designs with little slack under many seeds, which test/seeds.sh runs, and slow/seeds.sh with more |
| hosts/cpp/testing.hpp, build.sh | The helpers and the build that the C++ tests share |
