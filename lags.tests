import ./samples { design_of, with_repeat }

// Each trial is a condition and a picture. Condition 2 repeats 0, at lags of 1 or 2.
fn marked(shown: [(Size, Size)]) -> List<Trial>? {
  trials =
    shown.map(((condition, picture)) => Trial { condition, picture, rest_ms: 5, pause_ms: 0 })
  mark(with_repeat(design_of([3, 3]), 0, 2, 1, 2), trials)
}

test "only a repeat's trials give a first showing, and only a repeat has lags" {
  trials = marked([(0, 7), (0, 8), (2, 7), (1, 9), (2, 8), (1, 9)]) else panic("it keeps its lags")
  expect trials.map(trial => Int(trial.first_showing else 9)) == [9, 9, 0, 9, 1, 9]
  expect audit(trials, 2) == Lags { least: 1, greatest: 2, mean: 1.5 }
  expect audit(trials, each(0, 1)) is none
}

test "the check refuses each way of breaking a lag" {
  expect marked([(0, 7), (2, 7)]) is none                          // Too soon.
  expect marked([(0, 7), (1, 1), (1, 2), (1, 3), (2, 7)]) is none  // Too late.
  expect marked([(2, 7), (1, 1), (0, 7)]) is none                  // Before its source.
  expect marked([(0, 7), (1, 1), (2, 8)]) is none                  // Never seen.
  expect marked([(1, 7), (0, 1), (2, 7)]) is none                  // Seen in another condition.
}
