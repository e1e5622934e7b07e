import ./samples { design_of, max_run, pool_of, preferred }

type Few = Int where 1 <= it <= 6
type TrialCounts = List<Few> where 1 <= it.size <= 4

test "each participant gets the requested trials" (counts: TrialCounts, seed: u64) {
  study = build(design_of(counts.map(n => Int(n)), seed), 3)
  expect study.participants.size == 3
  for participant in study.participants {
    expect participant.trials.size == counts.sum()
    for condition, wanted in counts {
      expect participant.trials.count(trial => trial.condition == condition) == wanted
    }
  }
}

test "adding participants leaves the earlier lists alone" (counts: TrialCounts, seed: u64) {
  design = design_of(counts.map(n => Int(n)), seed)
  expect build(design, 5).participants[..2] == build(design, 2).participants
}

test "participants and seeds get different orders" {
  study = build(design_of([16, 16], 1), 2)
  expect study.participants[0].trials != study.participants[1].trials
  expect study.participants[0].trials != build(design_of([16, 16], 2), 1).participants[0].trials
}

test "a picture is shown as often as its condition asks, and only there" {
  var design = Design { ..design_of([4, 12]), pictures: pool_of("all", 8) }
  design.conditions[1].showings = 3
  study = build(design, 4)
  for participant in study.participants {
    for trial in participant.trials {
      same = participant.trials.filter(other => other.picture == trial.picture)
      expect same.size == design.conditions[trial.condition].showings
      expect same.all(other => other.condition == trial.condition)
    }
  }

  even = PictureUse { viewers: List.filled(8, 2), cycle: 2 }
  expect study.picture_use == [even, even]
}

test "a rule that can't be kept is refused if required, and itemized if preferred" {
  design = Design { ..design_of([3]), rules: [max_run(0, 3), max_run(0, 2)] }
  expect build(design, 2) fails :no_order_found(Impasse { participant: 0, rule: 1 })

  relaxed = Design { ..design, rules: [max_run(0, 3), preferred(max_run(0, 2))] }
  expect build(relaxed, 1).participants[0].breaches == [Breach { rule: 1, trial: 2 }]
}
