import random
import ./moves
import ./samples { SmallCase, design_of }
import ./shares

test "a count that's its target rounded has no skew, and others have their distance squared" {
  scale = Scale.new(design_of([4, 4]), [2.0, 2.5, 2.5, 0.0])
  expect scale.total([2, 2, 3, 0]) == 0
  expect scale.total([1, 5, 3, 3]) == 1 + 4 + 9
}

test "a move's shift and change agree with counting again" (case: SmallCase) {
  design = case.design()
  scale = Scale.new(design, shares.fair_shares(design))
  var order = case.shuffled_order(), rng = random.new(case.seed)
  var counts = scale.count(order)
  for anchor in 0..=order.size {
    move = moves.propose(order, design.block_size(), anchor, order.size, edit rng) else continue
    shift = scale.shift(order, move)
    expected = scale.total(counts) + scale.change(counts, shift)
    move.apply(edit order)
    shift.apply(edit counts)
    expect counts == scale.count(order) and scale.total(counts) == expected
  }
}

test "the weak spots are the pairs that could be traded for better ones" {
  // The pairs are 00, 00, 01, 11 and 10.
  order = [0, 0, 0, 1, 1, 0].map(condition => Stimulus { condition, picture: 0 })
  design = design_of([4, 2])
  expect Scale.new(design, [1.0, 1.0, 1.0, 1.0]).weak_spots(order, [2, 1, 1, 1]) == [1, 2]
  expect Scale.new(design, [2.0, 1.0, 2.0, 0.5]).weak_spots(order, [2, 1, 1, 1]) == [4]
}
