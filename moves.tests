type OneToFourteen = Int where 1 <= it <= 14

fn numbered(size: Int) -> List<Stimulus> {
  List.filled_by(size, i => Stimulus { condition: i % 3, picture: i })
}

fn after(move: Move, size: Int) -> List<Int> {
  var order = numbered(size)
  move.apply(edit order)
  order.map(stimulus => Int(stimulus.picture))
}

test "two stretches trade places" {
  expect after(Move { start: 1, first_end: 2, second_start: 2, end: 5 }, 6) == [0, 2, 3, 4, 1, 5]
  expect after(Move { start: 0, first_end: 2, second_start: 4, end: 6 }, 6) == [4, 5, 2, 3, 0, 1]
}

test "a move does what it says, and only changes pairs at its joins" (
  size: OneToFourteen,
  block: OneToFourteen,
  seed: u64,
) {
  span = each(size, 1, 3)
  var rng = random.new(seed)
  for anchor in 0..=size {
    move = propose(numbered(size), block, anchor, span, edit rng) else continue
    expect move.cuts().has(anchor)

    moved = after(move, size)
    expect moved.sorted() == List.filled_by(size, i => i)
    for at in 0..size {
      expect moved[at] == move.source(at)
      if at > 0 and not move.joins().has(at) {
        expect moved[at - 1] + 1 == moved[at] and (at % block == 0) == (moved[at] % block == 0)
      }
    }
  }
}

test "a move keeps the openings just when it says so" (
  size: OneToFourteen,
  block: OneToFourteen,
  seed: u64,
) {
  var order = numbered(size), rng = random.new(seed)
  for start in 0..size by block { order[start].condition = 1 }
  for anchor in 0..=size {
    move = propose(order, block, anchor, size, edit rng) else continue
    is_opened = after(move, size).chunks(block).all(moved => order[moved[0]].condition == 1)
    expect move.keeps_openings(order, 1, block) == is_opened
  }
}
