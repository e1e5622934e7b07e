import ./samples { design_of, pool_of, with_repeat }

type Need = Int where 1 <= it <= 9
type Needs = List<Need> where 1 <= it.size <= 4
type Spare = Int where 0 <= it <= 7

fn rotation_of(needs: [Int], pool_size: Int) -> Rotation {
  var rng = random.new(5)
  Rotation.new(Design { ..design_of(needs), pictures: pool_of("all", pool_size) }, edit rng)
}

// Returns how many of the first participants see each picture in a condition.
fn viewers(rotation: Rotation, condition: Int, participants: Int) -> List<Int> {
  var counts = List.filled(rotation.rings[0].pictures.size, 0)
  for participant in 0..participants {
    chosen = rotation.pictures_for(participant)
    for picture in chosen[condition] { counts[picture] += 1 }
  }

  counts
}

fn spread(counts: [Int]) -> Int { (counts.max() else 0) - (counts.min() else 0) }

test "nobody gets a picture twice" (needs: Needs, spare: Spare, participant: Size) {
  chosen = rotation_of(needs.map(n => Int(n)), needs.sum() + spare).pictures_for(participant)
  for condition, need in needs { expect chosen[condition].size == need }
  expect Set.of(chosen.flat_map(pictures => pictures)).size == needs.sum()
}

test "a full cycle shows every picture equally often in a condition" (needs: Needs, spare: Spare) {
  rotation = rotation_of(needs.map(n => Int(n)), needs.sum() + spare)
  for condition, cycle in rotation.cycles() {
    expect spread(viewers(rotation, condition, cycle)) == 0
  }
}

test "equal conditions make a Latin square" {
  rotation = rotation_of([5, 5, 5], 15)
  expect rotation.cycles() == [3, 3, 3]
  expect viewers(rotation, each(0..3), 3) == List.filled(15, 1)
}

test "equal conditions are even to within one after any number of participants" {
  rotation = rotation_of([4, 4, 4], each(12, 13, 18))
  expect spread(viewers(rotation, each(0..3), each(1..8))) <= 1
}

test "unequal conditions are fairly even partway through a long cycle" {
  rotation = rotation_of(each([1, 50, 50], [20, 33, 48]), 101)
  expect spread(viewers(rotation, each(0..3), 20)) <= 3
}

test "a condition only gets pictures from its own pool" {
  var design = Design { ..design_of([2, 3]), pictures: pool_of("faces", 5) + pool_of("houses", 3) }
  design.conditions[0].pool = "houses"
  design.conditions[1].pool = "faces"
  var rng = random.new(5)
  rotation = Rotation.new(design, edit rng)
  expect rotation.cycles() == [3, 5]

  chosen = rotation.pictures_for(each(0..6))
  expect chosen[0].all(picture => picture >= 5) and chosen[1].all(picture => picture < 5)
}

// Each trial is a condition and a picture. Pictures 0 to 2 are faces, and picture 3 is a house.
fn is_accepted(shown: [(Size, Size)]) -> Bool {
  var design = Design {
    ..design_of([2, 2, 1]),
    pictures: pool_of("faces", 3) + pool_of("houses", 1),
  }

  for index, pool in ["faces", "faces", "houses"] { design.conditions[index].pool = pool }
  for edit condition in design.conditions { condition.showings = condition.trials }
  trials =
    shown.map(((condition, picture)) => Trial { condition, picture, rest_ms: none, pause_ms: 0 })
  pass_check(design, trials)
}

test "the check refuses each way of misusing a picture" {
  expect is_accepted([(0, 0), (1, 1), (2, 3), (1, 1), (0, 0)])
  expect not is_accepted([(0, 0), (0, 0), (0, 0)])                // Too often.
  expect not is_accepted([(0, 0), (0, 1)])                        // Too seldom.
  expect not is_accepted([(0, 0), (1, 0)])                        // In two conditions.
  expect not is_accepted([(2, 2)])                                // From the wrong pool.
  expect not is_accepted([(2, 4)]) and not is_accepted([(3, 3)])  // Not in the design.
}

expect has_duplicate([3, 0, 3]) and not has_duplicate([3, 0, 1])

test "a full cycle puts every picture in a source and in each repeat equally often" (
  repeats: Needs,
  left_over: Spare,
  other: Need,
  spare: Spare,
) {
  var design = design_of([repeats.sum() + left_over, other]), rng = random.new(5)
  design.pictures = pool_of("all", design.pictures.size + spare)
  for trials in repeats { design = with_repeat(design, 0, trials, 0) }

  rotation = Rotation.new(design, edit rng)
  for condition, cycle in rotation.cycles() {
    expect cycle == rotation.cycles()[0] and design.pictures.size % cycle == 0
    expect spread(viewers(rotation, condition, cycle)) == 0
  }
}

test "the check lets a picture come back once, and no more" {
  design = with_repeat(with_repeat(design_of([3]), 0, 2, 0), 0, 1, 0)
  trials =
    [0, 1, each(0..3)].map(condition => Trial { condition, picture: 0, rest_ms: none, pause_ms: 0 })
  expect pass_check(design, trials[..2]) and not pass_check(design, trials)
}
