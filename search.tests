import ./design { Rests }
import ./samples { SmallCase, design_of, gap, max_run, picture_gap, preferred }
import ./spacing { Strength, find_breaches }
import ./trial { Trial }

fn breaks(design: Design, order: [Stimulus], strength: Strength) -> Bool {
  trials =
    order.map(s => Trial { condition: s.condition, picture: s.picture, rest_ms: none, pause_ms: 0 })
  find_breaches(design.rules, trials).any(breach => design.rules[breach.rule].strength == strength)
}

fn found(design: Design, previous: [Stimulus] = []) -> List<Stimulus> {
  var rng = random.new(design.seed)
  find_order(design, previous, edit rng)
}

// Tries every way to finish an order, and returns whether one keeps the rules of these strengths.
fn can_finish(design: Design, strengths: [Strength], done: [Stimulus], left: [Stimulus]) -> Bool {
  if strengths.any(strength => breaks(design, done, strength)) { return false }

  for i, next in left {
    if left[..i].has(next) { continue }
    if can_finish(design, strengths, done + [next], left[..i] + left[i + 1..]) { return true }
  }

  left.is_empty()
}

type TinyCase = SmallCase where it.conditions.sum(small => small.pictures * small.showings) <= 8

test "the rules are kept whenever some order keeps them" (case: TinyCase) {
  design = case.design()
  order = found(design)
  is_valid = not breaks(design, order, :required)
  expect is_valid == can_finish(design, [:required], [], case.shuffled_order())
  expect (is_valid and not breaks(design, order, :preferred))
    == can_finish(design, [:required, :preferred], [], case.shuffled_order())
}

test "rules with no slack at all are kept" {
  var design = each(
    Design { ..design_of([60, 60]), rules: [max_run(0, 1), max_run(1, 1)] },
    Design { ..design_of([87, 30]), rules: [gap(1, 1, 3)] },
    Design { ..design_of([80, 39]), rules: [preferred(max_run(0, 2))] },
  )

  design.rests = each(none, Rests { every: 25, ms: 0 })
  order = found(design)
  expect not breaks(design, order, :required) and not breaks(design, order, :preferred)
}

test "repeats of a picture are kept far apart" {
  var design = Design { ..design_of([60, 60]), rules: [picture_gap(0, 20), picture_gap(1, 20)] }
  for edit condition in design.conditions { condition.showings = 3 }
  expect not breaks(design, found(design), :required)
}

test "a required rule outranks a preferred one" {
  design = Design { ..design_of([10, 10]), rules: [preferred(gap(0, 1, 1)), max_run(1, 5)] }
  expect not breaks(design, found(design), :required)
}
