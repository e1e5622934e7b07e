import ./samples { trials_of }

test "pairs are counted in order, and not across a rest" {
  expect count_pairs(trials_of("aabbab"), 2) == [1, 2, 1, 1]
  expect count_pairs(trials_of("aab bab"), 2) == [1, 2, 1, 0]
  expect count_pairs(trials_of("a"), 2) == [0, 0, 0, 0]
}

test fit_of {
  4, 4.0   => :closest
  4, 3.9   => :closest
  3, 3.5   => :closest
  4, 3.5   => :closest
  3, 3.9   => :rounded
  4, 3.001 => :rounded
  3, 4.0   => :uneven
  1, 0.0   => :uneven
}

test "the audit itemizes each pair that's off" {
  balance = audit([4, 3, 6, 4], 2, [1.9, 1.9, 1.9, 1.9], 2)
  expect balance.pairs.map(pair => pair.count) == [4, 3, 6, 4]
  expect balance.imbalances == [
    Pair { first: 0, second: 1, count: 3, ideal: 3.8, fit: :rounded },
    Pair { first: 1, second: 0, count: 6, ideal: 3.8, fit: :uneven },
  ]
}
