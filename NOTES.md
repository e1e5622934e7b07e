# Notes

## Open questions
SPEC.md is a brief, so these were decided without the lab. A different answer changes the lists that a seed gives, so settle them before a study begins.

- **Do spacing rules reach across a rest?** Here they do, which is the stricter reading. A rest doesn't count as a trial.
- **Does the trial after a rest "follow" the one before it?** Here it doesn't, so that pair is left out of the balance. No warm-up trial is added, since that would change the requested counts.
- **Does a picture belong to one condition, or move between them?** Either. Conditions that name the same pool trade its pictures from one participant to the next, and a condition with a pool of its own keeps them.
- **What outranks what?** Required rules, then preferred rules, then each participant's balance, then the group's.

## Rules that must always hold
1. Each participant gets exactly the number of trials that I asked for in every condition.
2. I'm never handed a list that breaks a required spacing rule.
3. Adding participants under the same seed leaves the earlier participants' lists unchanged.
4. The audit tells the truth: its counts are those of the lists, and no imbalance or broken preference is left out.
5. Nobody sees a picture more often than I asked, in two conditions, or from the wrong pool.
6. When my design leaves room for balance, each pair of conditions comes within one of its fair share.
