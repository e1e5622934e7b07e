// What `build` promises, in the lab's terms. These don't use the library's own definitions, such
// as that of a broken rule, so a slip in those can't hide here too.

import ./design { Design }
import ./trial { Trial }
import ./trialorders { build }

// Picks any two trials of any participant's list, and any required rule.
pub proof fn no_two_trials_are_too_close(
  design: Design,
  count: Int,
  who: Size,
  rule: Size,
  early: Size,
  late: Size,
) {
  require rule < design.rules.size and design.rules[rule].strength is :required
  require who < count and early < late

  claim if build(design, count) returns study and late < study.participants[who].trials.size {
    (a, b) = (study.participants[who].trials[early], study.participants[who].trials[late])
    between = study.participants[who].trials[early + 1..late]
    match design.rules[rule].spacing {
      :gap(gap) =>
        a.condition != gap.first or b.condition != gap.second or between.size >= gap.trials
      :picture_gap(gap) =>
        a.picture != b.picture or b.condition != gap.condition or between.size >= gap.trials
      :max_run(run) => between.size + 2 <= run.trials
        or any i in early..=late { study.participants[who].trials[i].condition != run.condition }
    }
  }
}

pub proof fn adding_participants_changes_no_list(design: Design, fewer: Int, more: Int, who: Size) {
  require who < fewer <= more

  claim if build(design, fewer) returns pilot and build(design, more) returns full {
    pilot.participants[who].trials == full.participants[who].trials
  }
}

// Picks any two trials of any participant's list, which may be the same one.
pub proof fn no_picture_is_misused(design: Design, count: Int, who: Size, a: Trial, b: Trial) {
  require who < count

  claim if build(design, count) returns study {
    trials = study.participants[who].trials
    if trials.has(a) and trials.has(b) {
      design.pictures[a.picture].pool == design.conditions[a.condition].pool
        and trials.count(trial => trial.picture == a.picture)
          == design.conditions[a.condition].showings
        and (a.picture != b.picture or a.condition == b.condition)
    }
  }
}
