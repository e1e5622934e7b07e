// Studies with repeats. hosts/cpp/tests.cpp tries full-sized ones, on the optimized library.

import /design { Design, Impasse, Repeat }
import /lags { Lags }
import /samples {
  RepeatCase, can_be_paired, can_come_at, design_of, gap, max_run, picture_gap, pool_of, preferred,
  with_repeat,
}
import /spacing { Breach, find_breaches }
import /trial { Trial }
import /trialorders { Participant, PictureUse, build }

test "a lag with no slack gives its one order, whichever condition is listed first" {
  var design = with_repeat(design_of([3]), 0, 3, 2, 2)
  (source, repeat) = each((0, 1), (1, 0))
  design.conditions.swap(0, source)
  design.conditions[repeat].repeat = Repeat { source, min_lag: 2, max_lag: 2 }
  for Participant { trials, tallies, .. } in build(design, 2).participants {
    expect trials.map(trial => Int(trial.condition))
      == [source, source, source, repeat, repeat, repeat]
    expect trials[..3].map(trial => trial.picture) == trials[3..].map(trial => trial.picture)
    expect trials.map(trial => trial.first_showing) == [none, none, none, 0, 1, 2]
    expect tallies[repeat].lags == Lags { least: 2, greatest: 2, mean: 2.0 }
    expect tallies[source].lags is none
  }
}

test "the lags are blamed before a rule, and outrank a preferred one" {
  too_short = with_repeat(design_of([2]), 0, 2, 2, 2)
  expect build(too_short, 1) fails :no_order_for_lags("c1")
  expect build(Design { ..too_short, rules: [max_run(0, 2)] }, 1) fails :no_order_for_lags("c1")

  design = with_repeat(design_of([3]), 0, 3, 2, 2)
  strict = Design { ..design, rules: [max_run(0, 2)] }
  expect build(strict, 1) fails :no_order_found(Impasse { participant: 0, rule: 0 })

  study = build(Design { ..design, rules: [preferred(max_run(0, 2))] }, 1)
  expect study.participants[0].trials.map(trial => Int(trial.condition)) == [0, 0, 0, 1, 1, 1]
  expect study.participants[0].breaches == [Breach { rule: 0, trial: 2 }]
}

test "a lag can be far longer than the list" {
  huge = Int.max_value()
  design = with_repeat(design_of([4]), 0, 2, 0, huge)
  expect build(design, 1) succeeds
  expect build(with_repeat(design, 0, 2, huge, each(huge, none)), 1) fails :no_order_for_lags("c2")
}

test "a list uses each of a few allowed lags, ends included" {
  (trials, least, greatest) = each((20, 0, 1), (20, 2, 4), (40, 1, 2), (40, 3, 6))
  list = build(with_repeat(design_of([40]), 0, trials, least, greatest), 1).participants[0].trials
  var seen = Set<Int>()
  for at, trial in list {
    if trial.first_showing is some(first) { seen.add(at - first - 1) }
  }

  expect seen.keys().sorted() == List.filled_by(greatest - least + 1, i => least + i)
}

test "each picture comes back equally often" {
  design = with_repeat(design_of([4]), 0, 2, 1)
  expect build(design, 1) succeeds
  expect build(Design { ..design, pictures: pool_of("all", 6) }, 6).picture_use
    == [4, 2].map(count => PictureUse { viewers: List.filled(6, count), cycle: 3 })
}

test "a list is balanced when all of a source's pictures come back at one lag" {
  design = with_repeat(design_of([30, 30], each(1, 2, 3)), 0, 30, 5, 5)
  expect build(design, 1).balance.pairs.all(pair => pair.fit is not :uneven)
}

test "lags that only fit a block at a time are kept" {
  set_time_limit(120s)
  expect build(with_repeat(design_of([64]), 0, 64, 15, 16), 1) succeeds
}

test "a gap can put a study phase before a test phase" {
  design = Design { ..with_repeat(design_of([12]), 0, 12, 0), rules: [gap(1, 0, 24)] }
  trials = build(design, 1).participants[0].trials
  expect trials[..12].all(trial => trial.condition == 0)
  expect trials[..12].map(trial => trial.picture) != trials[12..].map(trial => trial.picture)
}

test "another condition in the pool can have showings and a picture gap" {
  var design = Design { ..with_repeat(design_of([12, 12]), 0, 8, 1, 6), rules: [picture_gap(1, 4)] }
  design.conditions[1].showings = 3
  design.pictures = pool_of("all", 16)
  for participant in build(design, 3).participants { expect_true_repeats(design, participant) }
}

// This reads the list by its pictures alone, and shares no code with the library's check.
fn expect_true_repeats(design: Design, participant: Participant) {
  for index, condition in design.conditions {
    var lags = List<Int>()
    expect participant.trials.count(trial => trial.condition == index) == condition.trials
    for at, trial in participant.trials {
      if trial.condition != index { continue }

      before = participant.trials[..at]
      seen_in = before.filter(one => one.picture == trial.picture).map(one => Int(one.condition))
      if condition.repeat is some(repeat) {
        expect seen_in == [repeat.source]
        first = before.find_where(one => one.picture == trial.picture) else panic("it was seen")
        lag = before[first + 1..].size
        expect trial.first_showing == first and repeat.min_lag <= lag <= (repeat.max_lag else at)
        lags.push(lag)
      } else {
        expect seen_in.size < condition.showings and trial.first_showing is none
      }
    }

    told = participant.tallies[index].lags
    expect told?.least == lags.min() and told?.greatest == lags.max()
    expect lags.is_empty() or told?.mean == F64(lags.sum()) / F64(lags.size)
  }
}

test "any design with repeats gets true lists that can be extended, or gets none" (
  case: RepeatCase,
) {
  set_time_limit(120s)
  design = case.design()
  pilot = build(design, 1) catch e {
    expect e is :no_order_found(_) | :no_order_for_lags(_)
    return
  }

  study = build(design, 2)
  expect study.participants[..1] == pilot.participants
  for participant in study.participants { expect_true_repeats(design, participant) }
}

// Tries every way to finish an order of conditions that keeps any opener, lags and required rules.
fn is_possible(design: Design, order: [Int] = []) -> Bool {
  trials = order.map(condition => Trial { condition, picture: 0, rest_ms: none, pause_ms: 0 })
  required = design.rules.filter(rule => rule.strength is :required)
  if not find_breaches(required, trials).is_empty() or not can_be_paired(design, order) {
    return false
  }

  for next, condition in design.conditions {
    if not can_come_at(design, next, order.size) { continue }

    is_left = order.count(one => one == next) < condition.trials
    if is_left and is_possible(design, order + [next]) { return true }
  }

  order.size == design.trial_count()
}

// Returns the design with no rules, and with the conditions from `count` on as plain ones. An
// opener can make any repeat compete for a first showing, so with one they only lose their limits.
fn first_lags(design: Design, count: Int) -> Design {
  var fewer = Design { ..design, rules: [] }
  for edit condition in fewer.conditions[count..] {
    unlimited = condition.repeat.map(repeat => Repeat { source: repeat.source, min_lag: 0 })
    condition.repeat = if design.opener is none { none } else { unlimited }
  }

  fewer
}

type TinyCase = RepeatCase where it.left_over.sum() + 2 * it.repeats.sum(one => one.trials) <= 9

test "a refusal names the first repeat or rule that no order can keep" (case: TinyCase) {
  set_time_limit(120s)
  expect_fair_refusal(case.design())
}

test "with an opener too, a design is only refused for what no order can keep" (
  case: TinyCase,
  choice: Size,
) {
  set_time_limit(120s)
  design = case.design()
  plain = List.filled_by(design.conditions.size, i => i).filter(i => not design.is_repeat(i))
  expect_fair_refusal(Design { ..design, opener: plain[choice % plain.size] })
}

fn expect_fair_refusal(design: Design) {
  _ = build(design, 1) catch problem {
    if design.opener is not none and problem is :too_few_openers(_) | :opener_cannot_come_back(_) {
      expect not is_possible(first_lags(design, 0))
    } else if problem is :no_order_for_lags(name) {
      at = design.conditions.find_where(one => one.name == name) else panic("it names a condition")
      expect is_possible(first_lags(design, at)) and not is_possible(first_lags(design, at + 1))
    } else {
      expect problem is :no_order_found(impasse)
        and is_possible(Design { ..design, rules: design.rules[..impasse.rule] })
        and not is_possible(Design { ..design, rules: design.rules[..impasse.rule + 1] })
    }
  }
}
