// Designs that several modules' tests start from.

import ./design { Condition, Design, Picture }
import ./spacing { Gap, MaxRun, PictureGap, Rule }
import ./trial { Trial }

pub fn pool_of(pool: Str, size: Int) -> List<Picture> {
  List.filled_by(size, i => Picture { name: "{pool}{i}.png", pool })
}

// Returns a design with a condition for each of these numbers of trials, and just enough pictures.
pub fn design_of(trials: [Int], seed: u64 = 1) -> Design {
  conditions =
    List.filled_by(trials.size, i => { Condition { name: "c{i}", trials: trials[i], pool: "all" } })

  Design { conditions, pictures: pool_of("all", trials.sum()), seed }
}

pub fn max_run(condition: Int, trials: Int) -> Rule {
  Rule { spacing: :max_run(MaxRun { condition, trials }) }
}

pub fn gap(first: Int, second: Int, trials: Int) -> Rule {
  Rule { spacing: :gap(Gap { first, second, trials }) }
}

pub fn picture_gap(condition: Int, trials: Int) -> Rule {
  Rule { spacing: :picture_gap(PictureGap { condition, trials }) }
}

pub fn preferred(rule: Rule) -> Rule { Rule { ..rule, strength: :preferred } }

// Makes a trial of each letter. "a" and "A" are two pictures in condition 0, and so on, and a space
// is a rest.
pub fn trials_of(letters: Str) -> List<Trial> {
  var trials = List<Trial>(), rest_ms: Int? = none
  for letter in letters.bytes {
    if letter == ' ' {
      rest_ms = 1000
    } else {
      condition = Int(letter.lower_ascii() - 'a')
      trials.push(Trial { condition, picture: letter, rest_ms: rest_ms.take(), pause_ms: 0 })
    }
  }

  trials
}
