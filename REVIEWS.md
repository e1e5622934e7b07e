# Reviews

## 2027-01-07, of 33b6dc8 (the opener)
Everything was tried through trialorders.hpp on a release build. Each design below has one pool with just enough pictures, and numbers its conditions in the order given.

### Bugs
**1. Adding rests breaks a preferred rule that can be kept.**
- **Input:** "study" and "test" have 60 trials each, the rule is `preferred(gap(1, 0, 1))`, and there's a rest every 12 trials. Seed 7, 24 participants, no opener.
- **Right answer:** 60 study trials and then 60 test trials, with no breach. trialorders.hpp says that a preferred rule "is kept where possible", and NOTES.md that rules reach across rests. The library gives that list if the rule is required, or if there are no rests.
- **What it did:** 2 of the 24 lists break the rule. Participant 0 gets 48 study trials, all 60 test trials, and then 12 more study trials. The breach is itemized, which reads as if it couldn't be avoided. Participant 0 has a breach with every seed from 0 to 19.
- **Also:** with 48 and 160 trials, `preferred(gap(0, 1, 1))`, a rest every 16 and seed 7, the first 12 lists all break the rule. None does if it's required. Of about 3,100 generated designs that were accepted with their rules required, 24 had a breach once the rules were preferred. All 24 had rests and no opener.

**2. With an opener, a workable design is refused, though a stricter one is accepted.**
- **Input:** "filler" has 6 trials and is the opener, "test" has 60 and "study" has 80. The rule is `gap(1, 2, 2)`, and there's a rest every 25 trials.
- **Right answer:** a filler at the start of each block, and otherwise all the study trials before all the test trials. The library accepts `gap(1, 2, 200)` with every seed from 0 to 19, and a list that keeps that keeps a gap of 2.
- **What it did:** it refused every seed from 0 to 19, with "found no order for participant 0 that keeps rules[0]". Without the opener it accepts them all.
- **Also:** README.md warns of a miss when there's "almost no slack", and that design has just one order. But it happens with room to spare too. Take "filler" 22 as the opener, "lure" 160, "new" 40, and "old" 40 as a repeat of "new" at lags of 2 to 12, with `gap(3, 1, 2)` and a rest every 12. Seed 0 is refused, as are 9 of those 20 seeds, and none without the opener. Seed 3 finds a list even for a gap of 3.

### For the owner to decide
- **A picture can get the same pause for every participant.** Twelve one-trial conditions that share a pool, with pauses of 1000, 2000 and 3000, seed 7 and 24 participants: each picture has just one of those pauses in all 24 lists. Six conditions of 4 trials with 8 pauses give each picture only 4 of them. The conditions' means even out as NOTES.md says, but an analysis by picture is confounded with the pause, and the audit doesn't show it.
- **An opener can make every list `uneven` under a lag or a gap.** NOTES.md settles that ideals allow only for forbidden pairs, but the ticket says that an opener shouldn't by itself make a good list look uneven. Take an opener of 20 trials, conditions of 20, 40 and 100, a repeat of 20 of the 40 at a lag of exactly 10, and a rest every 10. The repeat can never follow the opener, yet that pair's ideal is 2.22. With seed 7, all 24 lists are uneven, and none is without the opener. README.md only warns of this when every picture comes back.
- **The only possible list can be `uneven`.** With 100 new, 100 old at a lag of 0, a rest every 10 and no opener, "new then old" has to be 100, and its ideal is 90.
- **Narrow lags are accepted or refused by the luck of the seed,** and the error doesn't suggest trying another. One filler opening 64 new and 64 old at lags of 15 to 16 is refused for 13 of 20 seeds, and for 2 of 20 with no opener.
- **A name that isn't UTF-8 gets an error that doesn't say which, or why.** A picture named `"caf\xe9.png"` throws "Where at the boundary: the host's value isn't of its type".

### Tried, and found sound
- 16,500 ordinary designs of 100 participants, most with an opener, and many with a last block of 1 to 4 trials. None was refused, no list was uneven, and no group was 2 off.
- 3,000 small designs that mix pools, spares, showings, repeats, rules, rests, pauses and openers, of which about 2,000 were accepted. Their openings, rests, pauses, full cycles and added participants were checked apart from the library, and so were the ideals, by the ticket's formula where it applies.
- The largest 64-bit lags, gaps, blocks, pauses and participant counts, blocks of 1 to 3 trials, 200 conditions, and empty names or ones with a NUL. Nothing crashed.
- Lists of 100,000 trials with an opener take under half a second when there's slack. An impossible rule at that size was still running after 100 seconds.
