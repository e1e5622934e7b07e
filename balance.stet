// The audit of what follows what, counted from the finished lists.

import ./shares
import ./trial { Trial }

// `closest` means that no whole number is nearer to the ideal. `rounded` is the whole number on its
// other side, which some pairs need so that the counts add up. `uneven` is off by one or more.
pub type Fit = closest | rounded | uneven

// How often `second` directly follows `first` with no rest between them, and how often it should.
pub data Pair { first: Size, second: Size, count: Int, ideal: F64, fit: Fit }

pub data Balance {
  // Every ordered pair of conditions, at `first * conditions + second`.
  pairs: List<Pair>,
  // The pairs whose fit isn't `closest`.
  imbalances: List<Pair>,
}

// Returns how often each pair of conditions occurs, at `first * conditions + second`.
pub fn count_pairs(trials: [Trial], conditions: Size) -> List<Int> {
  var counts = List.filled(conditions * conditions, 0)
  for at in 1..trials.size {
    if trials[at].rest_ms is none {
      counts[trials[at - 1].condition * conditions + trials[at].condition] += 1
    }
  }

  counts
}

// Compares the counts from some participants' lists with that many fair shares.
pub fn audit(counts: [Int], conditions: Size, fair_shares: [F64], participants: Int) -> Balance {
  pairs = List.filled_by(counts.size, cell => {
    count = counts[cell]
    ideal = shares.times(fair_shares[cell], participants)
    Pair {
      first: cell / conditions,
      second: cell % conditions,
      count,
      ideal,
      fit: fit_of(count, ideal),
    }
  })

  imbalances = pairs.filter(pair => pair.fit is not :closest)
  Balance { pairs, imbalances }
}

fn fit_of(count: Int, ideal: F64) -> Fit {
  distance = (F64(count) - ideal).abs()
  if distance <= 0.5 + shares.tolerance {
    :closest
  } else if distance < 1.0 {
    :rounded
  } else {
    :uneven
  }
}
