# Reviews

## 2027-01-07, of 33b6dc8 (the opener)
Everything was tried through trialorders.hpp on a release build. Each design below has one pool with just enough pictures, and numbers its conditions in the order given.

### Bugs
**1. Adding rests breaks a preferred rule that can be kept.**
- **Input:** "study" and "test" have 60 trials each, the rule is `preferred(gap(1, 0, 1))`, and there's a rest every 12 trials. Seed 7, 24 participants, no opener.
- **Right answer:** 60 study trials and then 60 test trials, with no breach. trialorders.hpp says that a preferred rule "is kept where possible", and NOTES.md that rules reach across rests. The library gives that list if the rule is required, or if there are no rests.
- **What it did:** 2 of the 24 lists break the rule. Participant 0 gets 48 study trials, all 60 test trials, and then 12 more study trials. The breach is itemized, which reads as if it couldn't be avoided. Participant 0 has a breach with every seed from 0 to 19.
- **Also:** with 48 and 160 trials, `preferred(gap(0, 1, 1))`, a rest every 16 and seed 7, the first 12 lists all break the rule. None does if it's required. Of about 3,100 generated designs that were accepted with their rules required, 24 had a breach once the rules were preferred. All 24 had rests and no opener.

**2. With an opener, a workable design is refused, though a stricter one is accepted.**
- **Input:** "filler" has 6 trials and is the opener, "test" has 60 and "study" has 80. The rule is `gap(1, 2, 2)`, and there's a rest every 25 trials.
- **Right answer:** a filler at the start of each block, and otherwise all the study trials before all the test trials. The library accepts `gap(1, 2, 200)` with every seed from 0 to 19, and a list that keeps that keeps a gap of 2.
- **What it did:** it refused every seed from 0 to 19, with "found no order for participant 0 that keeps rules[0]". Without the opener it accepts them all.
- **Also:** README.md warns of a miss when there's "almost no slack", and that design has just one order. But it happens with room to spare too. Take "filler" 22 as the opener, "lure" 160, "new" 40, and "old" 40 as a repeat of "new" at lags of 2 to 12, with `gap(3, 1, 2)` and a rest every 12. Seed 0 is refused, as are 9 of those 20 seeds, and none without the opener. Seed 3 finds a list even for a gap of 3.

### For the owner to decide
- **A picture can get the same pause for every participant.** Twelve one-trial conditions that share a pool, with pauses of 1000, 2000 and 3000, seed 7 and 24 participants: each picture has just one of those pauses in all 24 lists. Six conditions of 4 trials with 8 pauses give each picture only 4 of them. The conditions' means even out as NOTES.md says, but an analysis by picture is confounded with the pause, and the audit doesn't show it.
- **An opener can make every list `uneven` under a lag or a gap.** NOTES.md settles that ideals allow only for forbidden pairs, but the ticket says that an opener shouldn't by itself make a good list look uneven. Take an opener of 20 trials, conditions of 20, 40 and 100, a repeat of 20 of the 40 at a lag of exactly 10, and a rest every 10. The repeat can never follow the opener, yet that pair's ideal is 2.22. With seed 7, all 24 lists are uneven, and none is without the opener. README.md only warns of this when every picture comes back.
- **The only possible list can be `uneven`.** With 100 new, 100 old at a lag of 0, a rest every 10 and no opener, "new then old" has to be 100, and its ideal is 90.
- **Narrow lags are accepted or refused by the luck of the seed,** and the error doesn't suggest trying another. One filler opening 64 new and 64 old at lags of 15 to 16 is refused for 13 of 20 seeds, and for 2 of 20 with no opener.
- **A name that isn't UTF-8 gets an error that doesn't say which, or why.** A picture named `"caf\xe9.png"` throws "Where at the boundary: the host's value isn't of its type".

### Tried, and found sound
- 16,500 ordinary designs of 100 participants, most with an opener, and many with a last block of 1 to 4 trials. None was refused, no list was uneven, and no group was 2 off.
- 3,000 small designs that mix pools, spares, showings, repeats, rules, rests, pauses and openers, of which about 2,000 were accepted. Their openings, rests, pauses, full cycles and added participants were checked apart from the library, and so were the ideals, by the ticket's formula where it applies.
- The largest 64-bit lags, gaps, blocks, pauses and participant counts, blocks of 1 to 3 trials, 200 conditions, and empty names or ones with a NUL. Nothing crashed.
- Lists of 100,000 trials with an opener take under half a second when there's slack. An impossible rule at that size was still running after 100 seconds.

## 2027-01-08, of 5ae94c4 (a second look)
This looked mostly at designs with no opener, and at refusals, time and the host. It was run as the review above was. The seed is 7 unless one is given, and "20 seeds" are 0 to 19.

### Bugs
**1. A refusal blames a rule that no list could break.**
- **Input:** "new" has 100 trials, and "old" has 100 as its repeat, with a least lag of 0 and no greatest. The rules are `gap(1, 0, 1)` and then `max_run(0, 1000)`. Seed 1, no rests.
- **Right answer:** 100 new trials and then 100 old, or failing that an error that names rules[0]. README.md says that the error names the first rule that the search can't keep along with those before it, and every list of 200 trials keeps rules[1].
- **What it did:** "found no order for participant 0 that keeps rules[1] and any required rules before it". Remove rules[1], and the design is still refused, now for rules[0]. Seeds 3, 4, 12, 14, 16 and 18 do the same.

**2. A study phase followed by a test phase is refused, with no opener and no rests.** This is like bug 2 above, so a cure for openers alone won't be enough.
- **Input:** "new" and "old" as in bug 1, and "lure" with 100 trials. The rules are `gap(1, 0, 1)` and `gap(2, 0, 1)`, so no new trial directly follows a test trial.
- **Right answer:** the 100 new trials, and then the old ones and the lures in any order at all. The library finds such a list for all 20 seeds if both gaps are 3, which is stricter, or if both rules are preferred.
- **What it did:** it refused 19 of the 20 seeds, all but 13, saying that the rules "may be impossible". With 60 trials in each condition it refused 9, and with 40 none.
- **Also:** it doesn't take a repeat. Two plain conditions of 200 with `gap(1, 0, 1)` are refused for 4 of 20 seeds, and for none with a gap of 5. That design has one order, so README.md's "almost no slack" covers it.

### For the owner to decide
- **README.md's own recognition study has an `uneven` group.** With its 24 participants, 5 of the 9 pairs are uneven, and at least 5 for each of 20 seeds, so another seed doesn't help. "new then new" is 1.12 off with 8 participants, 3.36 with 24 and 14 with 100. No single list is uneven. README.md's section on repeats only warns of this when every picture comes back, but 200 new with 50 old drifts as fast. With "new" as the opener, the example's group has no uneven pair at those three sizes, though every list had to begin with a new trial anyway.
- **A preferred `picture_gap` near its limit takes minutes.** Take 400 trials with 4 showings, another condition of 100, and 24 participants. `preferred(picture_gap(0, n))` takes 1 second for an n of 100, 18 for 125, 439 for 132 and 197 for 140. README.md warns that tight rules are slow, but its longest time is half a minute, and it doesn't say that each participant pays again. The header has no way to cancel. A required gap of 132 is refused, though the preferred one is kept in all 24 lists.
- **A preferred rule that can't be kept gives ideals that no list could reach.** With conditions of 80 and 20 trials and `preferred(max_run(0, 1))`, each mixed pair has an ideal of 49.5, though it can occur only 20 times. The list has 20 of each, and both are called `uneven`.
- **A `picture_gap` ties conditions to places in the list, and the audit doesn't show it.** Take 80 trials with 2 showings and a `picture_gap` of 40, and 40 trials shown once. Over 100 participants, the fifths of the list average 5.9, 9.1, 10.0, 9.3 and 5.6 of the once-shown trials, where an even spread has 8. No pair is uneven. In a memory study, that confounds the conditions with primacy and recency.

### Tried, and found sound
- 477 workable designs in which all of 20 to 120 pictures come back, at one to three neighboring lags of up to 21, against an exact calculation over all orders. None was refused, and no list was uneven where a balanced one exists.
- 500 generated designs with showings, picture gaps, repeats, run limits and rests. Only 3 were refused, and those are impossible. None gave one participant a balanced list and another an uneven one.
- Unfinished picture cycles, in 12 designs with spares or unequal conditions. A condition's viewers mostly differed by at most 1, and at worst ran from 8 to 12.
- 43 seeds, most of them neighbors, of 24 participants each. No two lists had the same order.
- The host: all four floating-point rounding modes and a thread with a 128 KB stack give the same lists. Memory didn't grow over 3,000 rounds of a study, a refusal and an absurd participant count. A release build gives the lists that test/hosts.sh pins for memory_study, which also refuses bad arguments, and fails on a full disk.
