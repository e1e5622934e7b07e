import random
import ./moves
import ./samples { SmallCase, as_trials }
import ./spacing { find_breaches }

test "an order has no strain exactly when it passes the check" (case: SmallCase) {
  design = case.design()
  order = case.shuffled_order()
  trials = as_trials(order)
  breaches = find_breaches(design.rules, trials)
  for strength in Strength.all {
    var gauge = Gauge.new(design, strength)
    is_broken = breaches.any(breach => design.rules[breach.rule].strength == strength)
    expect (gauge.total(order) > 0) == is_broken
  }
}

test "a move's change is the difference between the totals" (case: SmallCase) {
  design = case.design()
  var order = case.shuffled_order()
  var rng = random.new(case.seed)
  var gauge = Gauge.new(design, :required)
  for anchor in 0..=order.size {
    move = moves.propose(order, design.block_size(), anchor, order.size, edit rng) else continue
    expected = gauge.total(order) + gauge.change(order, move)
    move.apply(edit order)
    expect gauge.total(order) == expected
  }
}
