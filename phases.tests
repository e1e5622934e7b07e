import ./samples { design_of, gap, with_repeat }

type Phase = Int where 0 <= it <= 3
type Phases = List<Phase> where 2 <= it.size <= 6

// Returns the start for items that go through the conditions in turn, a trial of each at a time.
fn woven(design: Design, layout: Layout) -> List<Stimulus> {
  var items = List<Stimulus>(), rng = random.new(design.seed)
  for round in 0..design.trial_count() {
    for index, condition in design.conditions {
      if round < condition.trials - design.repeated_count(index) {
        items.push(Stimulus { condition: index, picture: items.size })
      }
    }
  }

  weave_phases(design, items, layout, edit rng)
}

fn conditions_of(order: [Stimulus]) -> List<Int> { order.map(one => Int(one.condition)) }

test "gaps to the phase before are enough to put all of the phases in order" (
  phases: Phases,
  layout: Layout,
  seed: u64,
) {
  var design = design_of(phases.map(_ => 3), seed)
  for late, phase in phases {
    before = phases.filter(other => other < phase).max()
    for early, other in phases {
      if other == before { design.rules.push(gap(late, early, 1)) }
    }
  }

  order = woven(design, layout)
  expect order.size == design.trial_count()
  expect design.rules.is_empty() or order.map(one => phases[one.condition]).is_sorted()
}

test "a phase's conditions are mixed, and one with no gap is spread over the list" {
  design = Design { ..design_of([2, 2, 2, 2]), rules: [gap(0, 2, 1), gap(1, 2, 1)] }
  expect conditions_of(woven(design, :mixed)) == [2, 2, 0, 3, 1, 0, 1, 3]
}

test "a repeat comes in a later phase than its source if its lags reach that far" {
  rules = [gap(2, 1, 1), gap(1, 0, 1)]
  (max_lag, expected) = each((none, [0, 0, 1, 1, 2, 2]), (some(0), [1, 1, 0, 2, 0, 2]))
  design = Design { ..with_repeat(design_of([2, 2]), 0, 2, 0, max_lag), rules }
  order = woven(design, :mixed)
  expect conditions_of(order) == expected and Pairing.new(design, order).strays.is_empty()
}

test "a repeat only waits for its source if a gap keeps them apart" (seed: u64) {
  design = with_repeat(design_of([2, 2], seed), 0, 2, 0)
  both_ways = Design { ..design, rules: [gap(0, 2, 1), gap(2, 0, 1)] }
  var rng = random.new(seed)
  expect number_phases(both_ways, :mixed, edit rng) == [0, none, 1]

  after_others = Design { ..design, rules: [gap(0, 1, 1), gap(2, 1, 1)] }
  expect number_phases(after_others, :mixed, edit rng) == [1, 0, 1]
}

test "gaps that go in a circle still give an order" {
  design = Design { ..design_of([2, 2, 2]), rules: [gap(0, 1, 1), gap(1, 2, 1), gap(2, 0, 1)] }
  expect woven(design, each(Layout.all)).chunks_by(one => one.condition).size == 3
}
