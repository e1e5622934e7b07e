import ./samples { max_run, gap, picture_gap, trials_of }

fn broken_at(rule: Rule, letters: Str) -> List<Int> {
  find_breaches([rule], trials_of(letters)).map(breach => Int(breach.trial))
}

test "a run is broken by each trial past its limit" {
  expect broken_at(max_run(0, 2), "aabaabbb") == []
  expect broken_at(max_run(0, 2), "aaabaaaa") == [2, 6, 7]
  expect broken_at(max_run(0, Int.max_value()), "aaaa") == []
}

test "a gap counts the trials in between, in one direction" {
  expect broken_at(gap(0, 1, 2), "accbba") == []
  expect broken_at(gap(0, 1, 2), "acbbab") == [2, 5]
  expect broken_at(gap(0, 0, 1), "abaab") == [3]
  expect broken_at(gap(0, 1, Int.max_value()), "bacccb") == [5]
}

test "a picture's gap ignores other pictures and other conditions" {
  expect broken_at(picture_gap(0, 2), "aAbaAbb") == []
  expect broken_at(picture_gap(0, 2), "aAabbAA") == [2, 6]
}

test "a breach names its rule, and an empty list has none" {
  rules = [max_run(0, 3), max_run(1, 1)]
  expect find_breaches(rules, trials_of("aabb")) == [Breach { rule: 1, trial: 3 }]
  expect find_breaches(rules, []) == []
}
