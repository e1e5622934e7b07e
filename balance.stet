// The audit of what follows what, counted from the finished lists.

import ./shares
import ./trial { Trial }

// `closest` means that no whole number is nearer to the ideal. `rounded` is the whole number on its
// other side, which some pairs need so that the counts add up. `uneven` is off by one or more.
pub type Fit = closest | rounded | uneven

// How often `second` directly follows `first` with no rest between them, and how often it should.
pub data Pair { first: Size, second: Size, count: Int, ideal: F64, fit: Fit }

pub data Balance {
  // Every ordered pair of conditions, at `first * conditions + second`.
  pairs: List<Pair>,
  // The pairs whose fit isn't `closest`.
  imbalances: List<Pair>,
}

// How many of the first `end` trials are of `second`, and directly follow one of `first`.
pub spec fn times_followed(trials: [Trial], first: Int, second: Int, end: Int) -> Int {
  if not 2 <= end <= trials.size { return 0 }

  (before, trial) = (trials[end - 2], trials[end - 1])
  is_pair = before.condition == first and trial.condition == second and trial.rest_ms is none
  times_followed(trials, first, second, end - 1) + Int(is_pair)
}

// Whether the balance has each pair in its place, and itemizes just the ones that aren't closest.
pub spec fn is_complete(balance: Balance, conditions: Int) -> Bool {
  balance.pairs.size == conditions * conditions
    and (every cell, pair in balance.pairs {
      pair.first == cell / conditions and pair.second == cell % conditions
    })
    and identical(balance.imbalances, balance.pairs.filter(pair => pair.fit is not :closest))
}

// Whether a pair's fit is what its own count and ideal make it. The numbers are written out, so
// that a change to the code's tolerance can't loosen this too.
pub spec fn has_true_fit(pair: Pair) -> Bool {
  distance = (F64(pair.count) - pair.ideal).abs()
  (pair.fit is :closest) == (distance <= 0.5 + 1e-6)
    and (pair.fit is not :uneven) == (distance < 1.0)
}

// Whether each pair is judged truly, against its fair share for this many participants.
pub spec fn is_judged_truly(balance: Balance, fair_shares: [F64], participants: Size) -> Bool {
  every cell, pair in balance.pairs {
    has_true_fit(pair)
      and fair_shares.get(cell) is some(share)
      and identical(pair.ideal, shares.times(share, participants))
  }
}

// Returns how often each pair of conditions occurs, at `first * conditions + second`.
pub fn count_pairs(trials: [Trial], conditions: Size) -> List<Int> {
  require every trial in trials { trial.condition < conditions }
  claim result.size == conditions * conditions
  claim every cell, count in result {
    count == times_followed(trials, cell / conditions, cell % conditions, trials.size)
  }

  var counts = List.filled(conditions * conditions, 0)
  for at in 1..trials.size {
    // The counts are those of the trials before `at`.
    invariant every cell, count in counts {
      count == times_followed(trials, cell / conditions, cell % conditions, at)
    }

    if trials[at].rest_ms is none {
      counts[trials[at - 1].condition * conditions + trials[at].condition] += 1
    }
  }

  counts
}

// Compares the counts from some participants' lists with that many fair shares.
pub fn audit(counts: [Int], conditions: Size, fair_shares: [F64], participants: Size) -> Balance {
  require counts.size == conditions * conditions
  claim is_complete(result, conditions)
  claim every cell, pair in result.pairs { pair.count == counts[cell] }
  claim is_judged_truly(result, fair_shares, participants)

  pairs = List.filled_by(counts.size, cell => {
    count = counts[cell]
    ideal = shares.times(fair_shares[cell], participants)
    Pair {
      first: cell / conditions,
      second: cell % conditions,
      count,
      ideal,
      fit: fit_of(count, ideal),
    }
  })

  imbalances = pairs.filter(pair => pair.fit is not :closest)
  Balance { pairs, imbalances }
}

fn fit_of(count: Int, ideal: F64) -> Fit {
  distance = (F64(count) - ideal).abs()
  if distance <= 0.5 + shares.tolerance {
    :closest
  } else if distance < 1.0 {
    :rounded
  } else {
    :uneven
  }
}
