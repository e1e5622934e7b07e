import ./samples {
  SmallCase, as_trials, can_come_at, design_of, gap, max_run, picture_gap, preferred,
}
import ./shares
import ./spacing { Strength, find_breaches }
import ./trialorders { build }

fn breaks(design: Design, order: [Stimulus], strength: Strength) -> Bool {
  trials = as_trials(order)
  find_breaches(design.rules, trials).any(breach => design.rules[breach.rule].strength == strength)
}

fn found(design: Design, previous: [Stimulus] = []) -> List<Stimulus> {
  var rng = random.new(design.seed)
  own = shares.fair_shares(design).map(share => shares.times(share, 1))
  find_order(design, Targets { own, group: own }, Found { order: previous }, edit rng).order
}

// Counts the pairs itself, and returns whether each is within one of its ideal.
fn is_balanced(design: Design, ideals: [F64], order: [Stimulus]) -> Bool {
  var left = ideals.map(ideal => shares.times(ideal, 1))
  for block in order.chunks(design.rests?.every else order.size) {
    for at in 1..block.size {
      left[block[at - 1].condition * design.conditions.size + block[at].condition] -= 1.0
    }
  }

  left.all(difference => difference.abs() < 1.0)
}

// Returns every way to finish an order that keeps any opener and the required rules.
fn valid_orders(design: Design, done: [Stimulus], left: [Stimulus]) -> List<List<Stimulus>> {
  if breaks(design, done, :required) { return [] }
  if left.is_empty() { return [copy done] }

  var orders = List<List<Stimulus>>()
  for i, next in left {
    if left[..i].has(next) or not can_come_at(design, next.condition, done.size) { continue }
    orders.append(valid_orders(design, done + [next], left[..i] + left[i + 1..]))
  }

  orders
}

type TinyCase = SmallCase where it.conditions.sum(small => small.pictures * small.showings) <= 7

test "each goal is met whenever some order meets it" (case: TinyCase) {
  design = case.design()
  expect_goals_met(design, valid_orders(design, [], case.shuffled_order()))
}

test "each goal is met whenever some order with the opener meets it" (
  case: TinyCase,
  choice: Size,
) {
  set_time_limit(120s)
  design = Design { ..case.design(), opener: choice % case.conditions.size }
  if valid_orders(Design { ..design, rules: [] }, [], case.shuffled_order()).is_empty() {
    expect design.check() fails :too_few_openers(_)
  } else {
    expect design.check() succeeds
    expect_goals_met(design, valid_orders(design, [], case.shuffled_order()))
  }
}

fn expect_goals_met(design: Design, valid: [List<Stimulus>]) {
  order = found(design)
  expect breaks(design, order, :required) == valid.is_empty()

  ideals = shares.fair_shares(design)
  flawless = valid.filter(other => not breaks(design, other, :preferred))
  if not flawless.is_empty() {
    expect flawless.has(order)
    expect is_balanced(design, ideals, order)
      == flawless.any(other => is_balanced(design, ideals, other))
  }
}

test "a rule is too crowded just when no order keeps it" (case: TinyCase) {
  design = case.design()
  for rule in all_required(design).rules {
    is_impossible =
      valid_orders(Design { ..design, rules: [rule] }, [], case.shuffled_order()).is_empty()
    expect is_too_crowded(design, rule.spacing) == is_impossible
  }
}

// Whether any order keeps the required rules among the first `count`.
fn can_keep_first(case: TinyCase, count: Int) -> Bool {
  var design = case.design()
  design.rules.truncate(count)
  not valid_orders(design, [], case.shuffled_order()).is_empty()
}

test "a refusal names the first rule that can't be kept with those before it" (case: TinyCase) {
  _ = build(case.design(), 1) catch problem {
    expect problem is :no_order_found(impasse)
      and can_keep_first(case, impasse.rule)
      and not can_keep_first(case, impasse.rule + 1)
  }
}

test "designs of the usual kinds are balanced" {
  var design = each(
    design_of([16, 16, 16, 16]),
    design_of(List.filled(17, 17)),
    design_of([70, 33, 21, 9, 5]),
    Design { ..design_of([30, 30, 30]), rules: [max_run(0, 2), max_run(1, 2), max_run(2, 1)] },
    Design { ..design_of([160, 40]), rules: [gap(1, 1, 2)] },
  )

  design.rests = each(none, Rests { every: 32, ms: 0 })
  design.seed = each(1, 2)
  order = found(design)
  expect not breaks(design, order, :required)
  expect is_balanced(design, shares.fair_shares(design), order)
}

test "rules with no slack at all are kept" {
  var design = each(
    Design { ..design_of([60, 60]), rules: [max_run(0, 1), max_run(1, 1)] },
    Design { ..design_of([87, 30]), rules: [gap(1, 1, 3)] },
    Design { ..design_of([80, 39]), rules: [preferred(max_run(0, 2))] },
  )

  design.rests = each(none, Rests { every: 25, ms: 0 })
  order = found(design)
  expect not breaks(design, order, :required) and not breaks(design, order, :preferred)
}

test "the showings of a picture are kept far apart" {
  var design = Design { ..design_of([60, 60]), rules: [picture_gap(0, 20), picture_gap(1, 20)] }
  for edit condition in design.conditions { condition.showings = 3 }
  expect not breaks(design, found(design), :required)
}

test "a required rule outranks a preferred one" {
  design = Design { ..design_of([10, 10]), rules: [preferred(gap(0, 1, 1)), max_run(1, 5)] }
  expect not breaks(design, found(design), :required)
}

test "a share that's whole but for an error in its last digit is met exactly" {
  design = Design { ..design_of([1, 3], u64(each(0..8))), rests: Rests { every: 3, ms: 0 } }
  expect is_balanced(design, shares.fair_shares(design), found(design))
}

test "a short list is balanced even if few moves keep its rules" {
  var design = design_of([2, 3, 2], each(294907867, 1, 2, 3))
  design.conditions[2].showings = 2
  design.rules = [max_run(1, 1), preferred(gap(2, 1, 1))]
  design.rests = Rests { every: 3, ms: 0 }
  expect is_balanced(design, shares.fair_shares(design), found(design))
}

test "rules that are out of the search's reach are kept by building on the previous order" {
  // Only the pairs in these runs are allowed, and conditions 1 and 5 can't keep to one phase.
  runs = [0, 1, 2, 3, 1, 4, 5, 6, 7, 5, 8, 9, 10, 11]
  var design = design_of(List.filled_by(12, condition => 4 * runs.count(run => run == condition)))
  previous = List.filled_by(4 * runs.size, at => Stimulus { condition: runs[at / 4], picture: at })
  steps = List.filled_by(runs.size - 1, at => (runs[at], runs[at + 1]))
  for first in 0..12 {
    for second in 0..12 {
      is_allowed = first == second or steps.has((first, second))
      if not is_allowed { design.rules.push(gap(first, second, 1)) }
    }
  }

  // If the search ever solves this alone, the test needs a harder design.
  expect breaks(design, found(design), :required)

  order = found(design, previous)
  expect not breaks(design, order, :required) and order != previous
}
