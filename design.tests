import ./samples {
  design_of, gap, max_run, picture_gap, pool_of, preferred, with_opener, with_repeat,
}

test "a design needs conditions, each with its own name" {
  expect design_of([]).check() fails :no_conditions

  var design = design_of([1, 2])
  expect design.check() succeeds
  design.conditions[1].name = "c0"
  expect design.check() fails :duplicate_condition("c0")
}

test "a condition needs trials" {
  var design = design_of([1, 2])
  design.conditions[1].trials = each(0, -1)
  expect design.check() fails :no_trials("c1")
}

test "trials that add up to more than a list can hold are refused" {
  var design = design_of([1, 1])
  design.conditions[0].trials = each(1 << 56, Int.max_value())
  expect design.check() fails :too_many_trials
}

test "conditions that share a pool need enough pictures between them" {
  var design = Design { ..design_of([4, 6]), pictures: pool_of("all", 9) }
  expect design.check() fails :too_few_pictures(Shortage { pool: "all", needed: 10, available: 9 })
  design.conditions[1].showings = 2
  expect design.check() succeeds
  design.conditions[1].showings = each(4, 7, 0, -2)
  expect design.check() fails :uneven_showings("c1")
}

test "a picture that's listed twice, or that nobody would see, is refused" {
  var design = design_of([2])
  design.pictures.push(Picture { name: "all0.png", pool: "all" })
  expect design.check() fails :duplicate_picture("all0.png")
  design.pictures[2] = Picture { name: "other.png", pool: "al" }
  expect design.check() fails :unused_pool("al")
}

test "blocks have trials, and times aren't negative" {
  design = design_of([2])
  expect Design { ..design, rests: Rests { every: 1, ms: 0 }, pauses_ms: [0] }.check() succeeds
  expect Design { ..design, rests: Rests { every: 0, ms: 5 } }.check() fails :empty_blocks
  expect Design { ..design, rests: Rests { every: 1, ms: -1 } }.check() fails :negative_time
  expect Design { ..design, pauses_ms: [5, -1] }.check() fails :negative_time
}

test "a rule names real conditions and at least one trial" {
  rule = each(
    max_run(2, 1),
    max_run(0, 0),
    gap(-1, 0, 1),
    gap(2, 0, 1),
    gap(0, -1, 1),
    picture_gap(1, -3),
  )
  expect Design { ..design_of([2, 2]), rules: [gap(1, 1, 1), rule] }.check() fails :bad_rule(1)
}

test "a repeat's source exists, and isn't a repeat" {
  design = with_repeat(design_of([10]), 0, 5, 0)
  expect with_repeat(design, each(-1, 1, 2, 3), 2, 0).check() fails :bad_source("c2")
}

test "a repeat is named if it or its source has other showings than one" {
  var design = with_repeat(design_of([10]), 0, 4, 0)
  design.conditions[each(0, 1)].showings = each(2, 3, 0)
  expect design.check() fails :repeat_with_showings("c1")
}

test "the least lag is from zero to the greatest" {
  expect with_repeat(design_of([10]), 0, 4, each(0, 4), each(4, none)).check() succeeds
  expect with_repeat(design_of([10]), 0, 4, -1, each(4, none)).check() fails :bad_lags("c1")
  expect with_repeat(design_of([10]), 0, 4, 5, each(4, -1)).check() fails :bad_lags("c1")
}

test "a source has enough trials for all of its repeats" {
  design = with_repeat(design_of([10]), 0, 6, 0)
  expect with_repeat(design, 0, 4, 0).check() succeeds
  expect with_repeat(design, 0, 5, 0).check() fails :too_many_repeats("c0")
  expect with_repeat(design, 0, Int.max_value(), 0).check() fails :too_many_trials
}

test "a source or a repeat can't have a picture gap" {
  design = with_repeat(design_of([10, 4]), 0, 6, 0)
  rule = picture_gap(each(0, 2), 3)
  rules = [picture_gap(1, 3), each(rule, preferred(rule))]
  expect Design { ..design, rules }.check() fails :picture_gap_with_lags(1)
}

test "a repeat needs no pictures, and its pool is ignored" {
  design = with_repeat(design_of([4]), 0, 2, 1)
  expect design.check() succeeds
  expect Design { ..design, pictures: pool_of("all", 3) }.check() fails :too_few_pictures(Shortage {
    pool: "all",
    needed: 4,
    available: 3,
  })

  pictures = design.pictures + pool_of("ignored", 2)
  expect Design { ..design, pictures }.check() fails :unused_pool("ignored")
}

test "the opener is one of the conditions" {
  expect with_opener(design_of([81, 20]), each(0, 1)).check() succeeds
  expect with_opener(design_of([81, 20]), each(2, -1)).check() fails :unknown_opener
}

test "the opener has a trial for each block, even a short last one" {
  expect with_opener(design_of([36, 4]), 1, 10).check() succeeds
  expect with_opener(design_of([37, 4]), 1, 10).check() fails :too_few_openers("c1")
  expect with_opener(design_of([37, 4]), 1, 0).check() fails :empty_blocks
}

test "the opener can be a source, but not a repeat" {
  design = with_repeat(design_of([5]), 0, 5, 0)
  expect with_opener(design, 0, each(none, 2, 4)).check() succeeds
  expect with_opener(design, 1).check() fails :opener_is_repeat("c1")
}

test "an opener that ends the list needs a picture that doesn't come back" {
  expect with_opener(with_repeat(design_of([6]), 0, 4, 0), 0, 3).check() succeeds

  design = with_opener(with_repeat(design_of([5]), 0, 5, 0), 0, 3)
  expect design.check() fails :opener_cannot_come_back("c0")
}
