# Notes

## Open questions
SPEC.md is a brief, so these were decided without the lab. A different answer changes the lists that a seed gives, so settle them before a study begins.

- **May every list change, so that groups come closer to rule 6?** Today an ordinary design's group can break its second half. Of generated ones with 48 participants, about one in seven ends with a pair that's one or more off, by up to about two. The audit flags it. Each list is rounded with no thought for later ones, which can leave the next participant no balanced list that mends the group. Steering each list to the nearest counts wouldn't cure that (48, 9 and 6 trials still drift), so it takes planning ahead. So does a design with one trial in each condition: 4 of them and 8 participants can end 1 off, where a Williams square would be exact. The lists were left as they are, since a study may be under way.
- **Should balance give way when it makes a list predictable?** Here it doesn't. With 40 and 40 trials and a `max_run` of 2 on each, every list is almost wholly AABBAABB, and its audit is clean. The alternative is to lower the ideal for a condition following itself when a `max_run` limits it.
- **Should the ideals allow for what tight rules force?** Here they allow only for forbidden pairs, so the best possible list can be `uneven`. With 30 and 10 trials and a preferred `max_run(0, 1)`, "0 then 1" has an ideal of 19.5, though it can't pass 10. With no slack, the ideals are also approximate and slow to fit: a pair whose ideal tends to 0 gets about 0.0001, so one of it is `rounded`, and 96 conditions between blank trials take 7 seconds.
- **Should short conditions get matching pauses, or varied ones?** Here they're varied: conditions with fewer trials than there are pauses get different ones, so their mean pauses differ in one list and even out over the group. Matching them would give a list of one-trial conditions a single pause throughout.
- **Do spacing rules reach across a rest?** Here they do, which is the stricter reading. A rest doesn't count as a trial.
- **Does the trial after a rest "follow" the one before it?** Here it doesn't, so that pair is left out of the balance. No warm-up trial is added, since that would change the requested counts.
- **Does a picture belong to one condition, or move between them?** Either. Conditions that name the same pool trade its pictures from one participant to the next, and a condition with a pool of its own keeps them.
- **Is a picture's second showing the same condition as its first?** Here it is, so they're balanced as one. To balance "new" against "old" trials, or to have a study phase before a test phase, the design would need conditions that share a participant's pictures.
- **What outranks what?** Required rules, then preferred rules, then each participant's balance, then the group's.

## Rules that must always hold
1. Each participant gets exactly the number of trials that I asked for in every condition.
2. I'm never handed a list that breaks a required spacing rule.
3. Adding participants under the same seed leaves the earlier participants' lists unchanged.
4. The audit tells the truth: its counts are those of the lists, and no imbalance or broken preference is left out.
5. Nobody sees a picture more often than I asked, in two conditions, or from the wrong pool.
6. A pair of conditions that's one or more off its fair share is always flagged, and ordinary designs have none. **Groups don't always meet the second half yet** (see the first question), and mustn't drift further than README.md says.

An ordinary design has 2 to 6 conditions of 2 to 100 trials each, and rests no oftener than every 10 trials. Its rules, if it has any, leave slack: a `max_run` of 3 or 4 on a condition with at most a third of the trials, or a `gap` of 1 or 2 from itself on one with at most a fifth. The fixed designs that the tests expect to be balanced count too.

## Other rules that a user would notice
- A design is refused if it has no conditions, a condition with no trials, a repeated name, showings that don't divide the trials, too few pictures in a pool, a picture in a pool that no condition uses, a rule with an unknown condition or fewer than one trial, an empty block or a negative time.
- Asking for no participants gives an empty study.
- With no pauses listed, every pause is 0. A rest of 0 ms is still a rest, which suits one that the participant ends.
- The last block is shorter if the trials don't divide evenly. Conditions are balanced over the whole list, and not within each block.
- A condition with one trial, or with one picture and a `picture_gap`, has an ideal of 0 for following itself.
- A preferred rule that forbids a pair makes its ideal 0, as a required one does.
- If preferred rules can't all be kept, the search minimizes the trials by which they fall short, and not the number of breaches. So a preferred `picture_gap` that's far too long pushes its condition to both ends of the list.
- If the rules allow only a few orders, participants may get the same order of conditions.
