// Designs that several modules' tests start from.

import random
import ./design { Condition, Design, Picture, Repeat, Rests }
import ./spacing { Gap, MaxRun, PictureGap, Rule }
import ./trial { Stimulus, Trial }

pub fn pool_of(pool: Str, size: Int) -> List<Picture> {
  List.filled_by(size, i => Picture { name: "{pool}{i}.png", pool })
}

// Returns a design with a condition for each of these numbers of trials, and just enough pictures.
pub fn design_of(trials: [Int], seed: u64 = 1) -> Design {
  conditions =
    List.filled_by(trials.size, i => { Condition { name: "c{i}", trials: trials[i], pool: "all" } })

  Design { conditions, pictures: pool_of("all", trials.sum()), seed }
}

// Adds a condition that's a repeat. Its pool has no pictures.
pub fn with_repeat(
  take design: Design,
  source: Int,
  trials: Int,
  min_lag: Int,
  max_lag: Int? = none,
) -> Design {
  repeat = Repeat { source, min_lag, max_lag }
  added = Condition { name: "c{design.conditions.size}", trials, pool: "ignored", repeat }
  Design { ..design, conditions: design.conditions + [added] }
}

// Names an opener, and puts a rest after each block.
pub fn with_opener(take design: Design, opener: Int, block: Int? = none) -> Design {
  Design { ..design, opener, rests: block.map(size => Rests { every: size, ms: 0 }) }
}

// Whether any opener leaves this position in a list open to the condition.
pub fn can_come_at(design: Design, condition: Int, at: Int) -> Bool {
  begins_block = at == 0 or (design.rests is some(rests) and at % rests.every == 0)
  not begins_block or design.opener is none or design.opener == condition
}

pub fn max_run(condition: Int, trials: Int) -> Rule {
  Rule { spacing: :max_run(MaxRun { condition, trials }) }
}

pub fn gap(first: Int, second: Int, trials: Int) -> Rule {
  Rule { spacing: :gap(Gap { first, second, trials }) }
}

pub fn picture_gap(condition: Int, trials: Int) -> Rule {
  Rule { spacing: :picture_gap(PictureGap { condition, trials }) }
}

pub fn preferred(rule: Rule) -> Rule { Rule { ..rule, strength: :preferred } }

// Makes a trial of each letter. "a" and "A" are two pictures in condition 0, and so on, and a space
// is a rest.
pub fn trials_of(letters: Str) -> List<Trial> {
  var trials = List<Trial>(), rest_ms: Int? = none
  for letter in letters.bytes {
    if letter == ' ' {
      rest_ms = 1000
    } else {
      condition = Int(letter.lower_ascii() - 'a')
      trials.push(Trial { condition, picture: letter, rest_ms: rest_ms.take(), pause_ms: 0 })
    }
  }

  trials
}

// Makes a trial of each stimulus, with no rests or pauses.
pub fn as_trials(order: [Stimulus]) -> List<Trial> {
  order.map(s => Trial { condition: s.condition, picture: s.picture, rest_ms: none, pause_ms: 0 })
}

pub type OneToThree = Int where 1 <= it <= 3
pub type Kind = run | gap | picture
pub data SmallCondition { pictures: OneToThree, showings: OneToThree }

pub data SmallRule {
  kind: Kind,
  first: OneToThree,
  second: OneToThree,
  trials: OneToThree,
  is_preferred: Bool,
}

pub type SmallConditions = List<SmallCondition> where 1 <= it.size <= 3
pub type SmallRules = List<SmallRule> where it.size <= 3
pub type SmallBlock = Int where 1 <= it <= 12

fn SmallRule.rule(self, conditions: Int) -> Rule {
  (first, second) = (@first % conditions, @second % conditions)
  rule = match @kind {
    :run => max_run(first, @trials)
    :gap => gap(first, second, @trials)
    :picture => picture_gap(first, @trials)
  }

  if @is_preferred { preferred(rule) } else { rule }
}

// A well-formed design without repeats, for tests to generate. Its rules may be impossible.
pub data SmallCase { conditions: SmallConditions, rules: SmallRules, block: SmallBlock?, seed: u64 }

pub fn SmallCase.design(self) -> Design {
  var design = design_of(@conditions.map(small => small.pictures * small.showings), @seed)
  for index, small in @conditions { design.conditions[index].showings = small.showings }
  design.rules = @rules.map(small => small.rule(@conditions.size))
  design.rests = @block.map(size => Rests { every: size, ms: 9000 })
  design.pauses_ms = [500, 750, 1000]
  design
}

pub fn SmallCase.shuffled_order(self) -> List<Stimulus> {
  var order = List<Stimulus>(), picture = 0, rng = random.new(@seed)
  for condition, small in @conditions {
    for _ in 0..small.pictures {
      order.grow_by(small.showings, Stimulus { condition, picture })
      picture += 1
    }
  }

  rng.shuffle(edit order)
  order
}

pub type SmallLag = Int where 0 <= it <= 3
pub data SmallRepeat { is_of_second: Bool, trials: OneToThree, min_lag: SmallLag, slack: SmallLag? }
pub type SmallRepeats = List<SmallRepeat> where 1 <= it.size <= 2
pub type LeftOver = Int where 0 <= it <= 2

// A well-formed design with one or two plain conditions, and repeats of them that are listed before
// or after. Its lags and rules may be impossible.
pub data RepeatCase {
  repeats: SmallRepeats,
  left_over: [LeftOver; 2],
  is_reversed: Bool,
  rules: SmallRules,
  block: SmallBlock?,
  seed: u64,
}

pub fn RepeatCase.design(self) -> Design {
  var trials = @left_over.map(count => Int(count))
  for small in @repeats { trials[Int(small.is_of_second)] += small.trials }
  trials.retain(count => count > 0)

  var design = design_of(trials, @seed)
  size = trials.size + @repeats.size
  for small in @repeats {
    source = Int(small.is_of_second) % trials.size
    max_lag = small.slack.map(slack => Int(small.min_lag) + slack)
    listed_at = if @is_reversed { size - 1 - source } else { source }
    design = with_repeat(design, listed_at, small.trials, small.min_lag, max_lag)
  }

  if @is_reversed { design.conditions.reverse() }
  design.rules = @rules.filter(small => small.kind is not :picture).map(small => small.rule(size))
  design.rests = @block.map(length => Rests { every: length, ms: 9000 })
  design
}

// Tries every way to give the repeats in an order of conditions their own first showings.
pub fn can_be_paired(design: Design, order: [Int], taken: [Int] = []) -> Bool {
  last = order.last() else return true
  before = order[..order.size - 1]
  repeat = design.conditions[last].repeat else return can_be_paired(design, before, taken)
  for first, condition in before {
    lag = before[first + 1..].size
    if condition != repeat.source or taken.has(first) or lag < repeat.min_lag { continue }
    if repeat.max_lag is some(most) and lag > most { continue }
    if can_be_paired(design, before, taken + [first]) { return true }
  }

  false
}
