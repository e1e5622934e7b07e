// Designs that several modules' tests start from.

import ./design { Condition, Design, Picture }

pub fn pool_of(pool: Str, size: Int) -> List<Picture> {
  List.filled_by(size, i => Picture { name: "{pool}{i}.png", pool })
}

// Returns a design with a condition for each of these numbers of trials, and just enough pictures.
pub fn design_of(trials: [Int], seed: u64 = 1) -> Design {
  conditions =
    List.filled_by(trials.size, i => { Condition { name: "c{i}", trials: trials[i], pool: "all" } })

  Design { conditions, pictures: pool_of("all", trials.sum()), seed }
}
