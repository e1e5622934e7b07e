// Designs that several modules' tests start from.

import random
import ./design { Condition, Design, Picture, Repeat, Rests }
import ./spacing { Gap, MaxRun, PictureGap, Rule }
import ./trial { Stimulus, Trial }

pub fn pool_of(pool: Str, size: Int) -> List<Picture> {
  List.filled_by(size, i => Picture { name: "{pool}{i}.png", pool })
}

// Returns a design with a condition for each of these numbers of trials, and just enough pictures.
pub fn design_of(trials: [Int], seed: u64 = 1) -> Design {
  conditions =
    List.filled_by(trials.size, i => { Condition { name: "c{i}", trials: trials[i], pool: "all" } })

  Design { conditions, pictures: pool_of("all", trials.sum()), seed }
}

// Adds a condition that's a repeat. Its pool has no pictures.
pub fn with_repeat(
  take design: Design,
  source: Int,
  trials: Int,
  min_lag: Int,
  max_lag: Int? = none,
) -> Design {
  repeat = Repeat { source, min_lag, max_lag }
  added = Condition { name: "c{design.conditions.size}", trials, pool: "ignored", repeat }
  Design { ..design, conditions: design.conditions + [added] }
}

pub fn max_run(condition: Int, trials: Int) -> Rule {
  Rule { spacing: :max_run(MaxRun { condition, trials }) }
}

pub fn gap(first: Int, second: Int, trials: Int) -> Rule {
  Rule { spacing: :gap(Gap { first, second, trials }) }
}

pub fn picture_gap(condition: Int, trials: Int) -> Rule {
  Rule { spacing: :picture_gap(PictureGap { condition, trials }) }
}

pub fn preferred(rule: Rule) -> Rule { Rule { ..rule, strength: :preferred } }

// Makes a trial of each letter. "a" and "A" are two pictures in condition 0, and so on, and a space
// is a rest.
pub fn trials_of(letters: Str) -> List<Trial> {
  var trials = List<Trial>(), rest_ms: Int? = none
  for letter in letters.bytes {
    if letter == ' ' {
      rest_ms = 1000
    } else {
      condition = Int(letter.lower_ascii() - 'a')
      trials.push(Trial { condition, picture: letter, rest_ms: rest_ms.take(), pause_ms: 0 })
    }
  }

  trials
}

pub type Few = Int where 1 <= it <= 3
pub type Kind = run | gap | picture
pub data SmallCondition { pictures: Few, showings: Few }
pub data SmallRule { kind: Kind, first: Few, second: Few, trials: Few, is_preferred: Bool }
pub type SmallConditions = List<SmallCondition> where 1 <= it.size <= 3
pub type SmallRules = List<SmallRule> where it.size <= 3
pub type SmallBlock = Int where 1 <= it <= 12

// A well-formed design with every feature, for tests to generate. Its rules may be impossible.
pub data SmallCase { conditions: SmallConditions, rules: SmallRules, block: SmallBlock?, seed: u64 }

pub fn SmallCase.design(self) -> Design {
  var design = design_of(@conditions.map(small => small.pictures * small.showings), @seed)
  for index, small in @conditions { design.conditions[index].showings = small.showings }
  for small in @rules {
    (first, second) = (small.first % @conditions.size, small.second % @conditions.size)
    rule = match small.kind {
      :run => max_run(first, small.trials)
      :gap => gap(first, second, small.trials)
      :picture => picture_gap(first, small.trials)
    }

    design.rules.push(if small.is_preferred { preferred(rule) } else { rule })
  }

  design.rests = @block.map(size => Rests { every: size, ms: 9000 })
  design.pauses_ms = [500, 750, 1000]
  design
}

pub fn SmallCase.shuffled_order(self) -> List<Stimulus> {
  var order = List<Stimulus>(), picture = 0, rng = random.new(@seed)
  for condition, small in @conditions {
    for _ in 0..small.pictures {
      order.grow_by(small.showings, Stimulus { condition, picture })
      picture += 1
    }
  }

  rng.shuffle(edit order)
  order
}
