# Notes

## Rules that must always hold
1. Each participant gets exactly the number of trials that I asked for in every condition.
2. I'm never handed a list that breaks a required spacing rule.
3. Adding participants under the same seed leaves the earlier participants' lists unchanged, and never gets the study refused.
4. The audit tells the truth: its counts and lags are those of the lists, and no imbalance or broken preference is left out.
5. Nobody sees a picture more often than I asked, in two conditions, or from the wrong pool. The one exception is that a source and its repeat share a picture.
6. A pair of conditions that's one or more off its fair share is always flagged, and an ordinary design's lists have none. Its group drifts no further than README.md says.
7. Every trial of a repeat shows a picture that the participant has seen exactly once before, in its source, at a lag that I allowed.
8. If I name an opener, every block of every list that I'm handed begins with it.
9. If a design is accepted with all its rules required, then making any of them preferred gives no breach under the same seed.
10. If an error names a rule that the search couldn't keep, then removing that rule and all later ones gives a design that's accepted under the same seed.
11. With enough participants, each picture gets every pause that I listed.

An ordinary design has 2 to 6 conditions of 2 to 100 trials each, no repeats, and rests no oftener than every 10 trials. It may have an opener. Its rules, if it has any, leave slack: a `max_run` of 3 or 4 on a condition with at most a third of the trials, or a `gap` of 1 or 2 from itself on one with at most a fifth. The fixed designs that the tests expect to be balanced count too.

## Other rules that a user would notice
- A design is refused if it has no conditions, a condition with no trials, a repeated name, showings that don't divide the trials, too few pictures in a pool, a picture in a pool that no condition uses, a rule with an unknown condition or fewer than one trial, an empty block or a negative time.
- A design is refused, naming the repeat, if its source doesn't exist or is a repeat, if either has showings other than 1, or if its least lag is negative or above its greatest. It's refused, naming the source, if its repeats together have more trials than it has, and naming the rule, if a source or a repeat has a `picture_gap`, even a preferred one.
- A design is refused if its opener isn't one of its conditions. It's refused, naming the opener, if rule 8 would clash with rule 1 or 7: the opener has fewer trials than there are blocks, or is a repeat, or has to be the list's last trial though all of its pictures come back.
- A repeat's pool is ignored, so naming a pool there doesn't count as using it.
- Asking for no participants gives an empty study.
- With no pauses listed, every pause is 0. A rest of 0 ms is still a rest, which suits one that the participant ends.
- The last block is shorter if the trials don't divide evenly. Conditions are balanced over the whole list, and not within each block.
- A condition with one trial, or with one picture and a `picture_gap`, has an ideal of 0 for following itself. An opener's opening trials count here, so having just one left over doesn't make it 0.
- A preferred rule that forbids a pair makes its ideal 0, as a required one does.
- If preferred rules can't all be kept, the search minimizes the trials by which they fall short, and not the number of breaches. So a preferred `picture_gap` that's far too long pushes its condition to both ends of the list.
- Very wide limits, or no greatest lag, don't give every lag the same chance. The search starts from lags within a quarter of the list of the least, since longer ones crowd the old trials into the end.
- A design that's refused for its lags may be accepted with a gap added, since gaps tell the search where to start.
- If the rules allow only a few orders, participants may get the same order of conditions.

### Settled with the lab
A different answer to any of these would change the lists that a seed gives.

- A design with no repeats keeps its lists, though its group can drift. Each list is rounded with no thought for later ones, so about one ordinary group of 48 in seven ends with an `uneven` pair, and one-trial conditions can miss the exact balance of a Williams square.
- Balance doesn't give way when it makes a list predictable.
- Nor does it give way so that lags can vary. If every picture comes back at lags of 0 to 1, and there are no other conditions, the list is new, new, old, old throughout, and every lag is 1.
- The ideals allow only for forbidden pairs, so under tight rules or lags the best possible list can be `uneven`. With no slack they're also approximate and slow to fit: a pair whose ideal tends to 0 gets about 0.0001.
- With an opener, the pairs that share a forbidden pair's part allow for the trials that a rule keeps from ending a block, because the next opening trial or their own is too close. Such a condition begins more pairs than its plain proportion.
- Conditions with fewer trials than there are pauses get different ones, so their mean pauses differ in one list and even out over the group.
- Spacing rules and lags reach across a rest, which doesn't count as a trial.
- The trial after a rest doesn't "follow" the one before it, so that pair is left out of the balance. No warm-up trial is added.
- Conditions that name the same pool trade its pictures from one participant to the next, and a condition with a pool of its own keeps them.
- A picture's second showing is balanced as a condition of its own if that's a repeat. With `showings`, all of them are one condition.
- Lags and required rules come first, then preferred rules, then each participant's balance, then the group's.
