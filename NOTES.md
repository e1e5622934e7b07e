# Notes

## Rules that must always hold
1. Each participant gets exactly the number of trials that I asked for in every condition.
2. I'm never handed a list that breaks a required spacing rule.
3. Adding participants under the same seed leaves the earlier participants' lists unchanged, and never gets the study refused.
4. The audit tells the truth: its counts and lags are those of the lists, and no imbalance or broken preference is left out. A pair of conditions that's one or more off its fair share is always flagged as `uneven`.
5. Nobody sees a picture more often than I asked, in two conditions, or from the wrong pool. The one exception is that a source and its repeat share a picture.
6. An ordinary design's lists have no `uneven` pair, and its group drifts no further than README.md says.
7. Every trial of a repeat shows a picture that the participant has seen exactly once before, in its source, at a lag that I allowed.
8. If I name an opener, every block of every list that I'm handed begins with it.
9. If a design is accepted with all its rules required, then making any of them preferred gives no breach under the same seed.
10. If an error names a rule that the search couldn't keep, then removing that rule and all later ones gives a design that's accepted under the same seed.
11. With enough participants, each picture gets every pause that I listed.

An ordinary design has 2 to 6 conditions of 2 to 100 trials each, no repeats, and rests no oftener than every 10 trials. It may have an opener. Its rules, if it has any, leave slack: a `max_run` of 3 or 4 on a condition with at most a third of the trials, or a `gap` of 1 or 2 from itself on one with at most a fifth. The fixed designs that the tests expect to be balanced count too.

## Other rules that a user would notice
These are the ones that neither SPEC.md nor README.md gives.

- A design is malformed if it has no conditions, a condition with no trials, a name used twice, showings that don't divide the trials, too few pictures in a pool, a picture in a pool that no condition but a repeat names, a rule with an unknown condition or fewer than one trial, an unknown opener, an empty block or a negative time. So is one with a repeat whose source doesn't exist or is a repeat, a least lag that's negative or above its greatest, or a source with fewer trials than its repeats have together.
- The error for a repeat's source, lags or showings names the repeat. It names the source if that has too few trials, the rule if it's a `picture_gap` on either, and the opener if that can't begin every block.
- Asking for no participants gives an empty study, unless the design is malformed.
- With no pauses listed, every pause is 0.
- A rest of 0 ms is still a rest, which suits one that the participant ends. No warm-up trial is added after a rest.
- The last block is shorter if the trials don't divide evenly. Conditions are balanced over the whole list, and not within each block.
- Each list is rounded with no thought for later ones. So about one ordinary group of 48 in seven ends with an `uneven` pair, and one-trial conditions can miss the exact balance of a Williams square.
- A condition with one trial, or with one picture and a `picture_gap`, has an ideal of 0 for following itself. An opener's opening trials count here, so having just one left over doesn't make it 0.
- With no slack, the ideals are approximate and slow to fit. A pair whose ideal tends to 0 gets about 0.0001.
- If preferred rules can't all be kept, the search minimizes the trials by which they fall short, and not the number of breaches. So a preferred `picture_gap` that's far too long pushes its condition to both ends of the list.
- Very wide limits, or no greatest lag, don't give every lag the same chance. The search starts from lags within a quarter of the list of the least, since longer ones crowd the old trials into the end.
- A design that's refused for its lags may be accepted with a gap added, since gaps tell the search where to start.
