// Designs that several modules' tests start from.

import ./design { Condition, Design }

// Returns a design with a condition for each of these numbers of trials.
pub fn design_of(trials: [Int], seed: u64 = 1) -> Design {
  conditions = List.filled_by(trials.size, i => Condition { name: "c{i}", trials: trials[i] })
  Design { conditions, seed }
}
