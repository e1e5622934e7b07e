// How far a group gets from its fair share. hosts/cpp/tests.cpp tries many more ordinary designs,
// and longer studies, on the optimized library.

import /design { Design, Rests }
import /samples { design_of, gap, max_run, with_opener }
import /trialorders { Study, build }

// Returns how far each pair is above its ideal in the study's first participants.
fn drift_after(study: Study, count: Int) -> List<F64> {
  var drift = List.filled(study.balance.pairs.size, 0.0)
  for participant in study.participants[..count] {
    for cell, pair in participant.balance.pairs { drift[cell] += F64(pair.count) - pair.ideal }
  }

  drift
}

fn is_under_one(distance: F64) -> Bool { distance.abs() < 1.0 - 1e-6 }

// Returns every table of pair counts that rounds the ideals, and fits in a list with no rests.
fn balanced_tables(trials: [Int]) -> List<List<Int>> {
  (size, total) = (trials.size, trials.sum())
  tables = List.filled_by(1 << (size * size), choices => {
    List.filled_by(size * size, cell => {
      share = trials[cell / size] * trials[cell % size] * (total - 1)
      is_up = (choices >> cell) % 2 == 1
      if is_up { share.ceil_div(total * total) } else { share / (total * total) }
    })
  })

  tables.filter(counts => fits(counts, trials))
}

fn fits(counts: [Int], trials: [Int]) -> Bool {
  var can_lead = copy trials, can_follow = copy trials
  for cell, count in counts {
    can_lead[cell / trials.size] -= count
    can_follow[cell % trials.size] -= count
  }

  can_lead.sum() == 1 and (can_lead + can_follow).all(left => left >= 0)
}

type TwoToFour = Int where 2 <= it <= 4

test "conditions whose pairs divide evenly never leave the group uneven" (
  conditions: TwoToFour,
  each_pair: TwoToFour,
  seed: u64,
) {
  study = build(design_of(List.filled(conditions, conditions * each_pair), seed), 20)
  for count in 1..=20 { expect drift_after(study, count).all(is_under_one) }
}

// The lab has chosen to keep these lists despite their drift, which is among README.md's limits.
test "these groups are uneven only when no balanced list could mend them, and by less than two" {
  set_time_limit(120s)
  trials = each([60, 30, 10], [48, 9, 6], [20, 20, 20])
  study = build(design_of(trials, each(1, 2, 48)), 24)
  tables = balanced_tables(trials)
  for number, participant in study.participants {
    (before, after) = (drift_after(study, number), drift_after(study, number + 1))
    could_be_even = tables.any(counts => {
      participant.balance.pairs.all(pair => {
        cell = pair.first * trials.size + pair.second
        is_under_one(before[cell] + F64(counts[cell]) - pair.ideal)
      })
    })

    expect tables.has(participant.balance.pairs.map(pair => pair.count))
    expect after.all(is_under_one) == could_be_even
    expect after.all(distance => distance.abs() < 2.0)
  }
}

test "a group's uneven pair is itemized, though no participant has one" {
  study = build(design_of([60, 30, 10], 48), 24)
  expect study.participants.all(one => one.balance.pairs.all(pair => pair.fit is not :uneven))

  uneven = study.balance.imbalances.filter(pair => pair.fit is :uneven)
  expect uneven.map(
    pair => "{pair.first} then {pair.second}: {pair.count} for {pair.ideal.to_fixed(2)}"
  ) == ["1 then 1: 215 for 213.84"]
}

test "if every list has to round the same way, the drift grows and is itemized" {
  design = each(
    Design { ..design_of([7, 47]), rests: Rests { every: 2, ms: 0 } },
    Design { ..design_of([5, 5]), rules: [max_run(0, 2)] },
  )

  study = build(design, 12)
  (own, group) = (study.participants[0].balance.pairs[0], study.balance.pairs[0])
  expect own.fit is :closest and group.count == 12 * own.count
  expect group.fit is :uneven and study.balance.imbalances.has(group)
}

test "a last block that's too short for a second opener doesn't make the group drift" {
  between = each(1, 2)
  design = Design { ..design_of([6, 79 + between]), rules: [gap(0, 0, between)] }
  expect build(with_opener(design, 0, 28), 48).balance.imbalances.is_empty()
}
