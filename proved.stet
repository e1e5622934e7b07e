// What `build` promises, in the lab's terms. These don't use the library's own definitions, such
// as that of a broken rule, so a slip in those can't hide here too.

import ./balance { Balance, times_followed }
import ./design { Design }
import ./shares
import ./spacing { MaxRun, breaks }
import ./trial { Trial }
import ./trialorders { build, count_at }

// Picks any two trials of any participant's list, and any required rule.
pub proof fn no_two_trials_are_too_close(
  design: Design,
  count: Int,
  who: Size,
  rule: Size,
  early: Size,
  late: Size,
) {
  require rule < design.rules.size and design.rules[rule].strength is :required
  require who < count and early < late

  claim if build(design, count) returns study and late < study.participants[who].trials.size {
    (a, b) = (study.participants[who].trials[early], study.participants[who].trials[late])
    between = study.participants[who].trials[early + 1..late]
    match design.rules[rule].spacing {
      :gap(gap) =>
        a.condition != gap.first or b.condition != gap.second or between.size >= gap.trials
      :picture_gap(gap) =>
        a.picture != b.picture or b.condition != gap.condition or between.size >= gap.trials
      :max_run(run) => between.size + 2 <= run.trials
        or any i in early..=late { study.participants[who].trials[i].condition != run.condition }
    }
  }

  // Without this, the proof needs a long search.
  if build(design, count) returns study and late < study.participants[who].trials.size {
    if design.rules[rule].spacing is :max_run(run) {
      a_long_run_breaks_its_rule(run, study.participants[who].trials, early, late)
    }
  }
}

proof fn a_long_run_breaks_its_rule(run: MaxRun, trials: [Trial], early: Size, late: Size) {
  require early < late < trials.size
  claim late - early + 1 <= run.trials
    or breaks(:max_run(run), trials, late)
    or any i in early..=late { trials[i].condition != run.condition }
}

pub proof fn adding_participants_changes_no_list(design: Design, fewer: Int, more: Int, who: Size) {
  require who < fewer <= more

  claim if build(design, fewer) returns pilot and build(design, more) returns full {
    identical(pilot.participants[who], full.participants[who])
  }
}

// A pilot that works is never followed by a refusal, whether the next study is larger or smaller.
pub fn a_study_can_be_resized(design: Design, pilot_count: Int, full_count: Int) -> Bool {
  require pilot_count >= 1 and full_count >= 1
  claim result

  _ = build(design, pilot_count) catch _ { return true }
  _ = build(design, full_count) catch _ { return false }
  true
}

// Picks any two trials of any participant's list, which may be the same one.
pub proof fn no_picture_is_misused(design: Design, count: Int, who: Size, a: Trial, b: Trial) {
  require who < count

  claim if build(design, count) returns study {
    trials = study.participants[who].trials
    if trials.has(a) and trials.has(b) {
      design.pictures[a.picture].pool == design.conditions[origin(design, a)].pool
        and trials.count(trial => trial.picture == a.picture and trial.condition == a.condition)
          == design.conditions[a.condition].showings
        and (a.picture != b.picture
          or a.condition == b.condition
          or a.condition == origin(design, b)
          or b.condition == origin(design, a))
    }
  }
}

// A trial's source if it's in a repeat, and otherwise its own condition.
spec fn origin(design: Design, trial: Trial) -> Int {
  if design.conditions.get(trial.condition) is some(one) and one.repeat is some(repeat) {
    repeat.source
  } else {
    trial.condition
  }
}

// Picks any trial of a repeat, and any `other` trial. That only has the same picture if it's one of
// the two showings.
pub proof fn an_old_picture_was_seen_once_at_an_allowed_lag(
  design: Design,
  count: Int,
  who: Size,
  at: Size,
  other: Size,
) {
  require who < count

  claim if build(design, count) returns study {
    trials = study.participants[who].trials
    if at < trials.size
        and other < trials.size
        and design.conditions[trials[at].condition].repeat is some(repeat) {
      trials[at].first_showing is some(first)
        and first < at
        and trials[first].condition == repeat.source
        and repeat.min_lag <= trials[first + 1..at].size <= (repeat.max_lag else trials.size)
        and (trials[other].picture == trials[at].picture) == (other == first or other == at)
    }
  }
}

// Picks any trial that isn't of the opener. The lab never drops it as the first of a block, whether
// they find the blocks by the rests in the list or by counting trials.
pub proof fn only_the_opener_begins_a_block(design: Design, count: Int, who: Size, at: Size) {
  require who < count

  claim if build(design, count) returns study and design.opener is some(opener) {
    trials = study.participants[who].trials
    if at < trials.size and trials[at].condition != opener {
      at > 0
        and trials[at].rest_ms is none
        and if design.rests is some(rests) { rests.every > 0 and at % rests.every != 0 }
    }
  }
}

// Whether the pair at this cell is itemized as uneven, with this count.
spec fn flags(audit: Balance, design: Design, cell: Int, seen: Int) -> Bool {
  any pair in audit.imbalances {
    pair.first * design.conditions.size + pair.second == cell
      and pair.count == seen
      and pair.fit is :uneven
  }
}

// Picks any pair of conditions. `seen` is how often it occurs in the list itself.
pub proof fn no_imbalance_in_a_list_is_hidden(
  design: Design,
  count: Int,
  who: Size,
  cell: Size,
  seen: Int,
) {
  require who < count and cell < design.conditions.size * design.conditions.size

  claim if build(design, count) returns study {
    one = study.participants[who]
    (first, second) = (cell / design.conditions.size, cell % design.conditions.size)
    ideal = shares.times(shares.fair_shares(design)[cell], 1)
    if seen == times_followed(one.trials, first, second, one.trials.size) {
      (F64(seen) - ideal).abs() < 1.0 or flags(one.balance, design, cell, seen)
    }
  }

  // The audit has the same count, so its fit is about `seen`.
  if build(design, count) returns study {
    one = study.participants[who]
    (first, second) = (cell / design.conditions.size, cell % design.conditions.size)
    prove one.balance.pairs[cell].count
      == times_followed(one.trials, first, second, one.trials.size)
  }
}

pub proof fn no_imbalance_in_the_group_is_hidden(
  design: Design,
  count: Int,
  cell: Size,
  seen: Int,
) {
  require cell < design.conditions.size * design.conditions.size

  claim if build(design, count) returns study {
    (first, second) = (cell / design.conditions.size, cell % design.conditions.size)
    ideal = shares.times(shares.fair_shares(design)[cell], count)
    if seen == study.participants.sum(
      one => times_followed(one.trials, first, second, one.trials.size)
    ) {
      (F64(seen) - ideal).abs() < 1.0 or flags(study.balance, design, cell, seen)
    }
  }

  if build(design, count) returns study {
    (first, second) = (cell / design.conditions.size, cell % design.conditions.size)
    prove every one in study.participants {
      count_at(one, cell) == times_followed(one.trials, first, second, one.trials.size)
    }

    prove study.balance.pairs[cell].count
      == study.participants.sum(one => times_followed(one.trials, first, second, one.trials.size))
  }
}
