import ./lags
import ./moves
import ./pictures
import ./samples { RepeatCase, as_trials, can_be_paired, design_of, with_repeat }

// Its slots are only right for the conditions that are neither sources nor repeats.
fn shuffled_order(design: Design, edit rng: random.Rng) -> List<Stimulus> {
  var order = List<Stimulus>(), first_slot = 0
  for index, condition in design.conditions {
    for i in 0..condition.trials {
      order.push(Stimulus { condition: index, picture: first_slot + i })
    }

    first_slot += design.slot_count(index)
  }

  rng.shuffle(edit order)
  order
}

fn is_sound(pairing: Pairing, design: Design, take order: List<Stimulus>) -> Bool {
  pairing.assign_slots(design, edit order)
  trials = as_trials(order)
  lags.mark(design, trials) is not none and pictures.pass_check(design, trials)
}

test "an order is paired up whenever it can be, and then passes the checks" (case: RepeatCase) {
  design = case.design()
  var rng = random.new(case.seed)
  for _ in 0..20 {
    order = shuffled_order(design, edit rng)
    var pairing = Pairing.new(design, order)
    expect pairing.strays.is_empty() == can_be_paired(design, order.map(one => Int(one.condition)))
    if pairing.strays.is_empty() {
      pairing.shuffle(order, edit rng)
      expect is_sound(pairing, design, order)
    }
  }
}

test "the pairs follow a move, or stay as they were" (case: RepeatCase) {
  design = case.design()
  var rng = random.new(case.seed), order = shuffled_order(design, edit rng)
  var pairing = Pairing.new(design, order)
  for _ in 0..100 {
    anchor = rng.below(order.size + 1)
    made: List<Move> = if anchor < order.size
        and pairing.partners[anchor] is some(partner)
        and rng.below(2) == 0 {
      moves.propose_twins(order.size, anchor, partner, edit rng) else continue
    } else {
      [moves.propose(order, design.block_size(), anchor, order.size, edit rng) else continue]
    }

    before = (order, pairing.partners, pairing.strays)
    for move in made { move.apply(edit order) }
    if not pairing.follow(order, made, pairing.strays.size) {
      for move in reverse made { move.inverse().apply(edit order) }
      expect (order, pairing.partners, pairing.strays) == before
    }

    expect pairing.strays.size <= before.2.size
    if pairing.strays.is_empty() { expect is_sound(pairing, design, order) }
  }
}

test "a shuffle gives each allowed pairing about equally often" {
  design = with_repeat(design_of([3]), 0, 2, 0)
  order = [0, 0, 0, 1, 1].map(condition => Stimulus { condition, picture: 0 })
  var rng = random.new(1), seen = Map<(Int, Int), Int>()
  for _ in 0..600 {
    var pairing = Pairing.new(design, order)
    pairing.shuffle(order, edit rng)
    seen.increment((pairing.partners[3] else -1, pairing.partners[4] else -1))
  }

  expect seen.size == 6 and seen.all((_, count) => 70 <= count <= 130)
}
