import ./design { Rests }
import ./samples { design_of, max_run, pool_of, preferred }

type Few = Int where 1 <= it <= 6
type TrialCounts = List<Few> where 1 <= it.size <= 4

test "each participant gets the requested trials" (counts: TrialCounts, seed: u64) {
  study = build(design_of(counts.map(n => Int(n)), seed), 3)
  expect study.participants.size == 3
  for participant in study.participants {
    expect participant.trials.size == counts.sum()
    for condition, wanted in counts {
      expect participant.trials.count(trial => trial.condition == condition) == wanted
    }
  }
}

test "adding participants leaves the earlier lists alone" (counts: TrialCounts, seed: u64) {
  design = design_of(counts.map(n => Int(n)), seed)
  expect build(design, 5).participants[..2] == build(design, 2).participants
}

test "participants and seeds get different orders" {
  study = build(design_of([16, 16], 1), 2)
  expect study.participants[0].trials != study.participants[1].trials
  expect study.participants[0].trials != build(design_of([16, 16], 2), 1).participants[0].trials
}

test "a picture is shown as often as its condition asks, and only there" {
  var design = Design { ..design_of([4, 12]), pictures: pool_of("all", 8) }
  design.conditions[1].showings = 3
  study = build(design, 4)
  for participant in study.participants {
    for trial in participant.trials {
      same = participant.trials.filter(other => other.picture == trial.picture)
      expect same.size == design.conditions[trial.condition].showings
      expect same.all(other => other.condition == trial.condition)
    }
  }

  even = PictureUse { viewers: List.filled(8, 2), cycle: 2 }
  expect study.picture_use == [even, even]
}

test "a rule that can't be kept is refused if required, and itemized if preferred" {
  design = Design { ..design_of([3]), rules: [max_run(0, 3), max_run(0, 2)] }
  expect build(design, 2) fails :no_order_found(Impasse { participant: 0, rule: 1 })

  relaxed = Design { ..design, rules: [max_run(0, 3), preferred(max_run(0, 2))] }
  expect build(relaxed, 1).participants[0].breaches == [Breach { rule: 1, trial: 2 }]
}

test "the audit's counts are those of the lists" (counts: TrialCounts, length: Few, seed: u64) {
  design = Design {
    ..design_of(counts.map(n => Int(n)), seed),
    rests: Rests { every: length, ms: 0 },
  }

  study = build(design, 3)
  expect study.balance.pairs.size == counts.size * counts.size
  for cell, pair in study.balance.pairs {
    var total = 0
    for participant in study.participants {
      var count = 0
      for block in participant.trials.chunks(length) {
        for at in 1..block.size {
          if (block[at - 1].condition, block[at].condition) == (pair.first, pair.second) {
            count += 1
          }
        }
      }

      expect participant.balance.pairs[cell].count == count
      total += count
    }

    expect pair.count == total
  }
}

test "the audit shows each condition's trials and mean pause" {
  study = build(Design { ..design_of([4, 2]), pauses_ms: [100, 201] }, 1)
  expect study.participants[0].tallies
    == [Tally { trials: 4, mean_pause_ms: 150.5 }, Tally { trials: 2, mean_pause_ms: 150.5 }]
}

test "a study with no participants is empty, and has nothing out of balance" {
  study = build(design_of([4, 2]), 0)
  expect study.participants.is_empty() and study.balance.imbalances.is_empty()
  expect build(design_of([4, 2]), -1) fails :negative_participants
}
