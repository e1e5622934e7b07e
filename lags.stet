// The check of a list's repeats, and the audit of their lags. The search has its own way of pairing
// showings, and none of it is trusted here.

import ./design { Design, Repeat }
import ./trial { Trial }

// How many trials come between the two showings of a repeat's pictures.
pub data Lags { least: Int, greatest: Int, mean: F64 }

// Whether the picture at `at` was first shown at `first`, in the source and at an allowed lag.
pub spec fn comes_back(repeat: Repeat, trials: [Trial], first: Int, at: Int) -> Bool {
  0 <= first < at < trials.size
    and trials[first].picture == trials[at].picture
    and (every i in 0..first { trials[i].picture != trials[at].picture })
    and trials[first].condition == repeat.source
    and repeat.allows(at - first - 1)
}

pub spec fn are_kept(design: Design, trials: [Trial]) -> Bool {
  every at, trial in trials {
    if design.repeat_of(trial.condition) is some(repeat) {
      any first in 0..at { comes_back(repeat, trials, first, at) }
    }
  }
}

// Whether each trial of a repeat keeps its lags and gives its first showing, and no other gives
// one.
pub spec fn are_marked(design: Design, trials: [Trial]) -> Bool {
  every at, trial in trials {
    if design.repeat_of(trial.condition) is some(repeat) {
      trial.first_showing is some(first) and comes_back(repeat, trials, first, at)
    } else {
      trial.first_showing is none
    }
  }
}

// Returns the trials with their first showings, or none if a repeat doesn't keep its lags.
pub fn mark(design: Design, trials: [Trial]) -> List<Trial>? {
  claim (result is not none) == are_kept(design, trials)
  claim if result is some(marked) { are_marked(design, marked) }
  claim if result is some(marked) {
    marked.size == trials.size and every at, trial in marked {
      trial.condition == trials[at].condition
        and trial.picture == trials[at].picture
        and trial.rest_ms == trials[at].rest_ms
    }
  }

  firsts = first_showings(trials)
  for at, trial in trials {
    repeat = design.repeat_of(trial.condition) else continue
    first = firsts[at]
    if first == at or trials[first].condition != repeat.source { return none }
    if not repeat.allows(at - first - 1) { return none }
  }

  List.filled_by(trials.size, at => {
    is_repeat = design.is_repeat(trials[at].condition)
    Trial { ..trials[at], first_showing: if is_repeat { firsts[at] } else { none } }
  })
}

// Returns where each trial's picture is first shown, which may be in that trial.
fn first_showings(trials: [Trial]) -> List<Size> {
  claim result.size == trials.size
  claim every at, first in result {
    first <= at
      and trials[first].picture == trials[at].picture
      and every i in 0..first { trials[i].picture != trials[at].picture }
  }

  var by_picture = Map<Size, Size>(), firsts = List<Size>()
  for at, trial in trials {
    invariant every i in 0..at {
      by_picture.get(trials[i].picture) is some(first) and first <= i
    }

    invariant every picture, first in by_picture { first < at and trials[first].picture == picture }

    firsts.push(by_picture.get_or_insert(trial.picture, at))
  }

  firsts
}

// The lags of a condition's trials among the first `end` of a marked list.
pub spec fn lags_of(trials: [Trial], condition: Int, end: Int) -> [Int] {
  claim result.size <= max(end, 0)

  if not 1 <= end <= trials.size { return [] }

  (at, before) = (end - 1, lags_of(trials, condition, end - 1))
  if trials[at].condition == condition and trials[at].first_showing is some(first) {
    before + [at - first - 1]
  } else {
    before
  }
}

pub spec fn is_true_audit(told: Lags?, trials: [Trial], condition: Int) -> Bool {
  lags = lags_of(trials, condition, trials.size)
  summary = told else return lags.size == 0
  lags.has(summary.least)
    and lags.has(summary.greatest)
    and (every lag in lags { summary.least <= lag <= summary.greatest })
    and Int.min_value() <= lags.sum() <= Int.max_value()
    and identical(summary.mean, F64(lags.sum()) / F64(lags.size))
}

// Sums up a condition's lags in a marked list. It's none if the condition isn't a repeat.
pub fn audit(trials: [Trial], condition: Int) -> Lags? {
  claim is_true_audit(result, trials, condition)

  var lags = List<Int>()
  for at, trial in trials {
    invariant lags == lags_of(trials, condition, at)

    if trial.condition == condition and trial.first_showing is some(first) {
      lags.push(at - first - 1)
    }
  }

  Lags { least: try lags.min(), greatest: try lags.max(), mean: F64(lags.sum()) / F64(lags.size) }
}
