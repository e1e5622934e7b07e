// Studies with an opener. hosts/cpp/tests.cpp tries full-sized ones, on the optimized library.

import /design { Design, Impasse }
import /samples { design_of, gap, max_run, preferred, with_opener, with_repeat }
import /spacing { Breach }
import /trialorders { Participant, build }

fn conditions_of(participant: Participant) -> List<Int> {
  participant.trials.map(trial => Int(trial.condition))
}

fn expect_opened_and_balanced(design: Design, participants: Int) {
  for one in build(design, participants).participants {
    blocks = one.trials.chunks(design.rests?.every else one.trials.size)
    expect blocks.all(block => block[0].condition == design.opener)
    expect one.balance.pairs.all(pair => pair.fit is not :uneven)
  }
}

test "an opener with one trial for each block comes nowhere else, wherever it's listed" {
  (trials, filler, counts) = each(
    ([4, 18, 18], 0, [0, 2, 2, 0, 8, 8, 0, 8, 8]),
    ([18, 18, 4], 2, [8, 8, 0, 8, 8, 0, 2, 2, 0]),
  )

  for one in build(with_opener(design_of(trials), filler, 10), 12).participants {
    for at, trial in one.trials { expect (trial.condition == filler) == (at % 10 == 0) }
    for cell, pair in one.balance.pairs {
      expect pair.count == counts[cell] and pair.ideal == F64(counts[cell])
    }
  }
}

test "standards open the blocks, and leave no pair uneven" {
  expect_opened_and_balanced(with_opener(design_of([81, 20]), 0), 24)
  expect_opened_and_balanced(with_opener(design_of([401, 99]), 0, 100), 24)
}

test "a short last block is opened, and opening trials get pictures and pauses like any other" {
  study = build(Design { ..with_opener(design_of([3, 4]), 0, 3), pauses_ms: [1, 10, 100] }, 7)
  for one in study.participants {
    expect conditions_of(one) == [0, 1, 1, 0, 1, 1, 0]
    expect one.balance.pairs.map(pair => (pair.count, pair.ideal))
      == [(0, 0.0), (2, 2.0), (0, 0.0), (2, 2.0)]
    expect one.tallies[0].mean_pause_ms == 37.0
  }

  expect study.picture_use.map(one => one.viewers) == [List.filled(7, 3), List.filled(7, 4)]
}

test "the opener's other trials aren't pushed toward either end" {
  study = build(with_opener(design_of([3, 28]), 0), 300)
  for third in 0..3 {
    others = study.participants.sum(one => {
      one.trials[10 * third + 1..10 * third + 11].count(trial => trial.condition == 0)
    })

    expect 170 <= others <= 230
  }
}

test "a rule that clashes with the opener is refused if required, and itemized if preferred" {
  design = with_opener(design_of([2, 4]), 0, 3)
  strict = Design { ..design, rules: [max_run(1, 2), gap(0, 0, 3), max_run(0, 1)] }
  expect build(strict, 1) fails :no_order_found(Impasse { participant: 0, rule: 1 })

  one = build(Design { ..design, rules: [preferred(gap(0, 0, 3))] }, 1).participants[0]
  expect conditions_of(one) == [0, 1, 1, 0, 1, 1] and one.breaches == [Breach { rule: 0, trial: 3 }]
}

test "lags that clash with the opener are refused" {
  design = with_repeat(design_of([3]), 0, 3, 2, 2)
  expect build(with_opener(design, 0), 1) succeeds
  expect build(with_opener(design, 0, 3), 1) fails :no_order_for_lags("c1")
}

test "rules and lags leave a list with an opener balanced" {
  design = each(
    Design { ..design_of([40, 80, 80]), rules: [gap(0, 0, 2)] },
    Design { ..design_of([40, 80, 80]), rules: [gap(0, 1, 1)] },
    Design { ..design_of([40, 80, 80]), rules: [gap(1, 0, 1)] },
    with_repeat(design_of([50]), 0, 50, 5, 15),
    with_repeat(design_of([10, 45]), 1, 45, 2, 8),
    with_repeat(design_of([40, 30]), 1, 30, 0, 0),
    with_repeat(design_of([70]), 0, 30, 2, 2),
  )

  expect_opened_and_balanced(with_opener(design, 0, 10), 3)
}

test "rules and lags with no slack are kept along with an opener" {
  set_time_limit(120s)
  design = each(
    Design { ..design_of([300, 300]), rules: [max_run(0, 1), max_run(1, 1)] },
    Design { ..design_of([160, 40, 40, 40, 40]), rules: [max_run(0, 1)] },
    with_repeat(design_of([64]), 0, 64, 15, 16),
  )

  expect build(with_opener(design, 0, each(none, 32)), 1) succeeds
}
