// When a design is refused for its rules.

import random
import /design { Design, Impasse, Rests }
import /samples { SmallCase, design_of, gap }
import /trialorders { build }

fn is_accepted(design: Design) -> Bool {
  _ = build(design, 1) catch _ { return false }
  true
}

type TwoToFive = Int where 2 <= it <= 5
type Block = Int where 1 <= it <= 12

// Draws an order that has a run of each condition, a few times over, and forbids every pair that it
// doesn't have. So the rules can be kept, but have little slack.
fn tight_design(conditions: TwoToFive, seed: u64) -> Design {
  var rng = random.new(seed), order = List<Int>()
  for _ in 0..rng.between(1, 2) {
    for condition in 0..conditions { order.grow_by(rng.between(1, 40), condition) }
  }

  var design = design_of(List.filled_by(conditions, c => order.count(one => one == c)), seed)
  pairs = List.filled_by(order.size - 1, at => (order[at], order[at + 1]))
  for first in 0..conditions {
    for second in 0..conditions {
      if not pairs.has((first, second)) { design.rules.push(gap(first, second, 1)) }
    }
  }

  design
}

test "adding rests never gets a design refused" (conditions: TwoToFive, block: Block, seed: u64) {
  set_time_limit(120s)
  design = tight_design(conditions, seed)
  if is_accepted(design) {
    expect is_accepted(Design { ..design, rests: Rests { every: block, ms: 0 } })
  }
}

test "a refusal names the impossible rule, and not a harmless one before it" {
  // Half of the trials can't all be three apart.
  design = Design { ..design_of([40, 10, 50]), rules: [gap(0, 2, 2), gap(2, 2, 3)] }
  expect is_accepted(Design { ..design, rules: [design.rules[0]] })
  expect build(design, 1) fails :no_order_found(Impasse { participant: 0, rule: 1 })
}

test "an impossible rule is the one that's named, wherever it's put" (case: SmallCase) {
  set_time_limit(120s)
  workable = case.design()
  condition = workable.conditions.find_max_by(one => one.trials) else return
  trials = workable.conditions[condition].trials
  if trials == 1 or not is_accepted(workable) { return }

  widest_gap = (workable.trial_count() - trials) / (trials - 1)
  for place in 0..=workable.rules.size {
    var design = copy workable
    design.rules.insert(place, gap(condition, condition, widest_gap + 1))
    expect build(design, 1) fails :no_order_found(Impasse { participant: 0, rule: place })
  }
}
