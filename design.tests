import ./samples { design_of }

test "a design needs conditions, each with its own name" {
  expect design_of([]).check() fails :no_conditions

  var design = design_of([1, 2])
  expect design.check() succeeds
  design.conditions[1].name = "c0"
  expect design.check() fails :duplicate_condition("c0")
}

test "trials that add up to more than a list can hold are refused" {
  expect design_of([1 << 56, 1]).check() fails :too_many_trials
}
