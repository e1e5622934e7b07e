// Spacing rules, and the check that every list has to pass before it's returned. The search has its
// own way of counting breaches, and none of it is trusted here.
//
// A condition is a position in the design's conditions. Rules count trials, and reach across rests.

import ./trial { Trial }

// At most this many trials of the condition come in a row.
pub data MaxRun { condition: Int, trials: Int }

// At least this many trials come between a trial of `first` and any later one of `second`, which
// may be the same condition. So with 1, `second` never directly follows `first`.
pub data Gap { first: Int, second: Int, trials: Int }

// At least this many trials come between two showings of one of the condition's pictures.
pub data PictureGap { condition: Int, trials: Int }

pub type Spacing = max_run(MaxRun) | gap(Gap) | picture_gap(PictureGap)

// A preferred rule is kept where possible, and the audit lists each place where it wasn't.
pub type Strength = required | preferred

pub data Rule { spacing: Spacing, strength: Strength = :required }

// The rule at this position in the design's rules is broken by the trial at this position.
pub data Breach { rule: Size, trial: Size }

// Returns the number of trials that the rule names, which is also how far back it looks.
pub fn Spacing.reach(self) -> Int {
  match self {
    :max_run(run) => run.trials
    :gap(gap) => gap.trials
    :picture_gap(gap) => gap.trials
  }
}

// Returns the condition whose trials can break the rule.
pub fn Spacing.subject(self) -> Int {
  match self {
    :max_run(run) => run.condition
    :gap(gap) => gap.second
    :picture_gap(gap) => gap.condition
  }
}

pub fn Spacing.is_well_formed(self, condition_count: Size) -> Bool {
  if self is :gap(gap) and not 0 <= gap.first < condition_count { return false }
  0 <= @subject() < condition_count and @reach() >= 1
}

// What each rule means: whether the trial at `at` breaks it, given the trials before.
pub spec fn breaks(spacing: Spacing, trials: [Trial], at: Int) -> Bool {
  0 <= at < trials.size and match spacing {
    :max_run(run) => trials[at].condition == run.condition
      and at >= run.trials
      and every i in 0..at {
        if at - i <= run.trials { trials[i].condition == run.condition }
      }
    :gap(gap) => trials[at].condition == gap.second
      and any i in 0..at { trials[i].condition == gap.first and at - i - 1 < gap.trials }
    :picture_gap(gap) => trials[at].condition == gap.condition and any i in 0..at {
      trials[i].picture == trials[at].picture and at - i - 1 < gap.trials
    }
  }
}

pub spec fn keeps_required(rules: [Rule], trials: [Trial]) -> Bool {
  every rule in rules {
    rule.strength is :preferred
      or every at in 0..trials.size { not breaks(rule.spacing, trials, at) }
  }
}

// Whether these are the places where the rules are broken, with none missing and none made up.
pub spec fn are_the_breaches(breaches: [Breach], rules: [Rule], trials: [Trial]) -> Bool {
  (every breach in breaches {
    breach.rule < rules.size and breaks(rules[breach.rule].spacing, trials, breach.trial)
  })
    and every index, rule in rules {
      every at in 0..trials.size {
        if breaks(rule.spacing, trials, at) {
          any breach in breaches { breach.rule == index and breach.trial == at }
        }
      }
    }
}

fn Spacing.is_broken_by(self, trials: [Trial], at: Size) -> Bool {
  require at < trials.size
  claim result == breaks(self, trials, at)

  trial = trials[at]
  if trial.condition != @subject() { return false }

  recent = trials[at - @reach().clamp(0, at)..at]
  match self {
    :max_run(run) => recent.size >= run.trials and recent.all(t => t.condition == run.condition)
    :gap(gap) => recent.any(t => t.condition == gap.first)
    :picture_gap(_) => recent.any(t => t.picture == trial.picture)
  }
}

// Returns every place where a rule is broken, by rule and then by trial.
pub fn find_breaches(rules: [Rule], trials: [Trial]) -> List<Breach> {
  claim are_the_breaches(result, rules, trials)

  var breaches = List<Breach>()
  for index, rule in rules {
    for at in 0..trials.size {
      if rule.spacing.is_broken_by(trials, at) { breaches.push(Breach { rule: index, trial: at }) }
    }
  }

  breaches
}
