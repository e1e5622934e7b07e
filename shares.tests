import ./design { Rests }
import ./samples { design_of, gap, max_run, picture_gap, preferred, with_opener, with_repeat }

// Returns the ideal counts for a number of participants, which is chosen to make them whole.
fn ideals(design: Design, participants: Int = 1) -> List<F64> {
  fair_shares(design).map(share => times(share, participants))
}

test "with no rules, a pair's share follows both conditions' trials" {
  expect ideals(design_of([5, 5]), 4) == [9.0, 9.0, 9.0, 9.0]
  expect ideals(design_of([6, 2]), 16) == [63.0, 21.0, 21.0, 7.0]
}

test "pairs that a rest splits aren't shared out" {
  design = design_of([6, 6])
  expect ideals(Design { ..design, rests: Rests { every: 3, ms: 0 } }) == [2.0, 2.0, 2.0, 2.0]
  expect ideals(Design { ..design, rests: Rests { every: 1, ms: 0 } }) == [0.0, 0.0, 0.0, 0.0]
}

test "a pair that's ruled out gives its share to the others" {
  // Each of 20 targets is followed by a standard, which leaves 60 standards to follow standards.
  var oddball = design_of([80, 20])
  oddball.conditions[1].showings = 20
  oddball.rules = [each(gap(1, 1, 2), max_run(1, 1), preferred(max_run(1, 1)), picture_gap(1, 1))]
  expect ideals(oddball, 100) == [5940.0, 1980.0, 1980.0, 0.0]
}

test "a gap rules out a pair in one direction" {
  expect ideals(Design { ..design_of([4, 4, 4]), rules: [gap(0, 1, 1)] }, 12)
    == [22.0, 0.0, 22.0, 11.0, 22.0, 11.0, 11.0, 22.0, 11.0]
}

test "a rule that only limits a pair doesn't change the shares" {
  design = design_of([6, 2])
  expect ideals(Design { ..design, rules: [max_run(0, 2), picture_gap(1, 3)] }) == ideals(design)
}

test "a forced order has its own counts as its shares" {
  rules = [max_run(0, 1), max_run(1, 1)]
  expect ideals(Design { ..design_of([3, 2]), rules }) == [0.0, 2.0, 2.0, 0.0]
  expect ideals(design_of([1, 1]), 2) == [0.0, 1.0, 1.0, 0.0]
  expect ideals(design_of([1])) == [0.0]
}

type Many = Int where 2 <= it <= 200
type TrialCounts = List<Many> where 1 <= it.size <= 6

test "with no pair ruled out, the shares are those of the plain formula" (
  counts: TrialCounts,
  block: Many?,
) {
  rests = block.map(size => Rests { every: size, ms: 0 })
  total = counts.sum()
  var pairs = 0
  for at in 1..total { pairs += Int(at % (rests?.every else total) != 0) }

  fair = fair_shares(Design { ..design_of(counts.map(n => Int(n))), rests })
  expect fair.size == counts.size * counts.size
  for first, a in counts {
    for second, b in counts {
      expected = F64(pairs * a * b) / F64(total * total)
      expect (fair[first * counts.size + second] - expected).abs() < 1e-9
    }
  }
}

test "with some pairs ruled out, each condition still leads and follows in proportion" {
  counts = each([20, 20, 12], [26, 21, 18])
  (first, second) = (each(0..3), each(0..3))
  fair = fair_shares(Design { ..design_of(counts), rules: [gap(first, second, 1), max_run(2, 1)] })
  for cell, share in fair {
    expect (share == 0.0) == (cell == 3 * first + second or cell == 8)
  }

  for i, trials in counts {
    expected = F64(trials * (counts.sum() - 1)) / F64(counts.sum())
    expect (fair[3 * i] + fair[3 * i + 1] + fair[3 * i + 2] - expected).abs() < 1e-9
    expect (fair[i] + fair[3 + i] + fair[6 + i] - expected).abs() < 1e-9
  }
}

test "only its source comes before a repeat whose greatest lag is zero" {
  expect ideals(with_repeat(design_of([50, 40]), 0, 10, 0, 0), 10)
    == [220.0, 176.0, 99.0, 220.0, 176.0, 0.0, 55.0, 44.0, 0.0]
}

test "other lags don't change the shares" {
  design = with_repeat(design_of([50, 40]), 0, 10, each(0, 1), each(1, none))
  expect ideals(design) == ideals(design_of([50, 40, 10]))
}

test "the opening trials are set aside" {
  expect ideals(with_opener(design_of([81, 20]), 0), 100) == [6416.0, 1604.0, 1584.0, 396.0]
  expect ideals(with_opener(design_of([401, 99]), 0, 100), 10) == [3176.0, 794.0, 784.0, 196.0]
  expect ideals(with_opener(design_of([3, 4]), 0, 3)) == [0.0, 2.0, 0.0, 2.0]
  expect ideals(with_opener(design_of([3]), 0, 1)) == [0.0]
  expect ideals(with_opener(design_of([18, 18, 4]), 2, 10))
    == [8.0, 8.0, 0.0, 8.0, 8.0, 0.0, 2.0, 2.0, 0.0]
}

test "with an opener and no pair ruled out, the shares follow what each condition has left" (
  counts: TrialCounts,
  block: Many?,
  choice: Size,
) {
  (size, total, opener) = (counts.size, counts.sum(), choice % counts.size)
  var left = counts.map(n => Int(n)), opening_pairs = 0, other_pairs = 0
  for at in 0..total {
    match at % (block else total) {
      0 => left[opener] -= 1
      1 => opening_pairs += 1
      else => other_pairs += 1
    }
  }

  design = with_opener(design_of(counts.map(n => Int(n))), opener, block)
  if left[opener] < 0 {
    expect design.check() fails :too_few_openers(_)
    return
  }

  for cell, share in fair_shares(design) {
    [first, second] = [left[cell / size], left[cell % size]]
    leading =
      F64(opening_pairs * Int(cell / size == opener)) + F64(other_pairs * first) / F64(left.sum())
    expect (share - leading * F64(second) / F64(left.sum())).abs() < 1e-9
  }
}

test "with an opener, a pair that's ruled out still gives its share to the others" {
  design = with_opener(design_of([401, 99]), 0, 100)
  expect ideals(Design { ..design, rules: [gap(1, 1, 2)] }) == [298.0, 99.0, 98.0, 0.0]

  // Each trial that isn't an opening one still ends a pair.
  fillers = with_opener(design_of([4, 18, 18]), 0, 10)
  expect ideals(Design { ..fillers, rules: [gap(0, 1, 1)] })
    == [0.0, 0.0, 4.0, 0.0, 9.0, 7.0, 0.0, 9.0, 7.0]
}

test "a condition that can't end a block begins a pair with every trial" {
  // The last of the 11 blocks is just its opening trial.
  design = with_opener(design_of([31, 70]), 0, 10)
  expect ideals(Design { ..design, rules: [max_run(0, 1)] }) == [0.0, 30.0, 20.0, 40.0]

  // Each of the 30 pictures comes straight back, which it couldn't do after a rest.
  primed = with_opener(with_repeat(design_of([40, 30]), 1, 30, 0, 0), 0, 10)
  expect (ideals(primed)[5] - 30.0).abs() < 0.001
}
