import ./design { Rests }
import ./spacing { Spacing }
import ./samples { SmallCase, design_of, gap, max_run, pool_of, preferred }

type OneToSix = Int where 1 <= it <= 6
type TrialCounts = List<OneToSix> where 1 <= it.size <= 4

test "each participant gets the requested trials" (counts: TrialCounts, seed: u64) {
  study = build(design_of(counts.map(n => Int(n)), seed), 3)
  expect study.participants.size == 3
  for participant in study.participants {
    expect participant.trials.size == counts.sum()
    for condition, wanted in counts {
      expect participant.trials.count(trial => trial.condition == condition) == wanted
    }
  }
}

test "adding participants leaves the earlier lists alone" (counts: TrialCounts, seed: u64) {
  design = design_of(counts.map(n => Int(n)), seed)
  expect build(design, 5).participants[..2] == build(design, 2).participants
}

test "participants and seeds get different orders" {
  study = build(design_of([16, 16], 1), 2)
  expect study.participants[0].trials != study.participants[1].trials
  expect study.participants[0].trials != build(design_of([16, 16], 2), 1).participants[0].trials
}

test "a picture is shown as often as its condition asks, and only there" {
  var design = Design { ..design_of([4, 12]), pictures: pool_of("all", 8) }
  design.conditions[1].showings = 3
  study = build(design, 4)
  for participant in study.participants {
    for trial in participant.trials {
      same = participant.trials.filter(other => other.picture == trial.picture)
      expect same.size == design.conditions[trial.condition].showings
      expect same.all(other => other.condition == trial.condition)
    }
  }

  even = PictureUse { viewers: List.filled(8, 2), cycle: 2 }
  expect study.picture_use == [even, even]
}

test "viewers are counted truly, at the end of a cycle and on either side" (case: SmallCase) {
  design = Design { ..case.design(), rules: [] }
  cycle = build(design, 0).picture_use[0].cycle
  for size in [1, cycle - 1, cycle, cycle + 1] {
    study = build(design, size)
    expect study.picture_use.size == design.conditions.size
    for condition, one in study.picture_use {
      expect one.viewers == List.filled_by(design.pictures.size, picture => {
        study.participants.count(participant => {
          participant.trials.any(trial => trial.condition == condition and trial.picture == picture)
        })
      })

      expect (one.viewers.min() == one.viewers.max()) == (size % one.cycle == 0)
    }
  }
}

test "a rule that can't be kept is refused if required, and itemized if preferred" {
  design = Design { ..design_of([3]), rules: [max_run(0, 3), max_run(0, 2)] }
  expect build(design, 2) fails :no_order_found(Impasse { participant: 0, rule: 1 })

  relaxed = Design { ..design, rules: [max_run(0, 3), preferred(max_run(0, 2))] }
  expect build(relaxed, 1).participants[0].breaches == [Breach { rule: 1, trial: 2 }]
}

test "the audit's counts are those of the lists" (
  counts: TrialCounts,
  length: OneToSix,
  seed: u64,
) {
  design = Design {
    ..design_of(counts.map(n => Int(n)), seed),
    rests: Rests { every: length, ms: 0 },
  }

  study = build(design, 3)
  expect study.balance.pairs.size == counts.size * counts.size
  for cell, pair in study.balance.pairs {
    var total = 0
    for participant in study.participants {
      var count = 0
      for block in participant.trials.chunks(length) {
        for at in 1..block.size {
          if (block[at - 1].condition, block[at].condition) == (pair.first, pair.second) {
            count += 1
          }
        }
      }

      expect participant.balance.pairs[cell].count == count
      total += count
    }

    expect pair.count == total
  }
}

test "the audit shows each condition's trials and mean pause" {
  study = build(Design { ..design_of([4, 2]), pauses_ms: [100, 201] }, 1)
  expect study.participants[0].tallies
    == [Tally { trials: 4, mean_pause_ms: 150.5 }, Tally { trials: 2, mean_pause_ms: 150.5 }]
}

test "a condition's mean pause is that of its own trials" (case: SmallCase) {
  for participant in build(Design { ..case.design(), rules: [] }, 2).participants {
    for condition, one in participant.tallies {
      own = participant.trials.filter(trial => trial.condition == condition)
      expect one.mean_pause_ms == F64(own.sum(trial => trial.pause_ms)) / F64(own.size)
    }
  }
}

test "the pauses vary when each picture is a condition of its own" {
  design = Design { ..design_of(List.filled(24, 1)), pauses_ms: [1000, 3000, 8000] }
  for participant in build(design, 3).participants {
    for pause in design.pauses_ms {
      expect participant.trials.count(trial => trial.pause_ms == pause) == 8
    }
  }
}

// Returns how often each picture, or each condition, has each of the design's pauses in some lists.
fn pause_counts(design: Design, lists: [Participant], key: fn(Trial) -> Int) -> List<Int> {
  var by_key = Map<Int, List<Int>>()
  for participant in lists {
    for trial in participant.trials {
      pause = design.pauses_ms.find(trial.pause_ms) else panic("it's one of the design's")
      by_key.get_or_insert(key(trial), List.filled(design.pauses_ms.size, 0))[pause] += 1
    }
  }

  by_key.values().flat_map(counts => counts)
}

test "pauses aren't tied to pictures when each is a condition of its own" {
  set_time_limit(120s)
  design = Design { ..design_of(List.filled(12, 1), 7), pauses_ms: [1000, 2000, 3000] }
  lists = build(design, 240).participants
  for one in lists { expect pause_counts(design, [one], _ => 0) == [4, 4, 4] }
  expect pause_counts(design, lists[..24], trial => trial.condition) == List.filled(36, 8)
  expect pause_counts(design, lists[..24], trial => trial.picture).all(count => count > 0)
  expect pause_counts(design, lists, trial => trial.picture).all(count => count >= 50)
}

test "pauses aren't tied to pictures when each condition only has room for half of them" {
  set_time_limit(120s)
  pauses_ms = List.filled_by(8, i => 500 * (i + 1))
  design = Design { ..design_of(List.filled(6, 4), 7), pauses_ms }
  lists = build(design, 240).participants
  for one in lists {
    expect pause_counts(design, [one], _ => 0) == List.filled(8, 3)
  }

  expect pause_counts(design, lists[..24], trial => trial.condition) == List.filled(48, 12)
  expect pause_counts(design, lists, trial => trial.picture).all(count => count > 0)
}

type Spares = Int where 0 <= it <= 4

// The order of a list has no bearing on this, so it leaves out the search.
test "over a large group, each picture gets each pause" (
  counts: TrialCounts,
  spares: Spares,
  kinds: OneToSix,
  seed: u64,
) {
  set_time_limit(120s)
  var design = design_of(counts.map(n => Int(n)), seed)
  design.pictures = pool_of("all", design.trial_count() + spares)
  design.pauses_ms = List.filled_by(kinds, i => i)
  plan = plan_for(design)
  var seen = List.filled(design.pictures.size * kinds, 0), rng = random.new(seed)
  for number in 0..100 * seen.size / design.trial_count() {
    slots = plan.rotation.deal(number, edit rng)
    var order = List<Stimulus>()
    for condition, count in counts {
      for _ in 0..count {
        order.push(Stimulus { condition, picture: slots[order.size] })
      }
    }

    for trial in timing.add_timing(design, order, plan.pauses, number, edit rng) {
      seen[trial.picture * kinds + trial.pause_ms] += 1
    }
  }

  // A fair share is 100. Only a design with a short condition is promised about that many.
  least = if counts.any(count => count < kinds) { 40 } else { 1 }
  expect seen.all(count => count >= least)
}

test "a study with no participants is empty, and has nothing out of balance" {
  study = build(design_of([4, 2]), 0)
  expect study.participants.is_empty() and study.balance.imbalances.is_empty()
  expect build(design_of([4, 2]), -1) fails :negative_participants
}

test "what rounding leaves over doesn't pile up in the group" {
  var design = each(design_of([16, 16, 16, 16]), design_of([35, 16, 9, 5]), Design {
    ..design_of([60, 12, 12]),
    rules: [gap(1, 1, 2), gap(2, 2, 2)],
  })

  design.rests = each(none, Rests { every: 20, ms: 0 })
  study = build(design, each(2, 7, 24))
  expect study.balance.pairs.all(pair => pair.fit is not :uneven)
  expect study.participants.all(one => one.balance.pairs.all(pair => pair.fit is not :uneven))
}

test "sixteen participants make up for each other's missing pair" {
  study = build(design_of([16, 16, 16, 16]), 16)
  expect study.participants.all(participant => participant.balance.imbalances.size == 1)
  expect study.balance.imbalances.is_empty() and study.balance.pairs.all(pair => pair.count == 63)
}

test "a rare condition with a gap isn't pushed toward either end" {
  study = build(Design { ..design_of([48, 12]), rules: [gap(1, 1, 2)] }, 100)
  for third in 0..3 {
    targets = study.participants.sum(participant => {
      participant.trials[20 * third..20 * third + 20].count(trial => trial.condition == 1)
    })

    expect 370 <= targets <= 430
  }
}

// This reads the rules from their descriptions, and shares no code with the library's check.
fn keeps(spacing: Spacing, trials: [Trial]) -> Bool {
  if spacing is :max_run(run) {
    runs = trials.chunks_by(trial => trial.condition)
    return runs.all(
      each_run => each_run[0].condition != run.condition or each_run.size <= run.trials
    )
  }

  for i, early in trials {
    for between, late in trials[i + 1..] {
      if spacing is :gap(gap) and between < gap.trials {
        if early.condition == gap.first and late.condition == gap.second { return false }
      }

      if spacing is :picture_gap(gap) and between < gap.trials {
        if late.condition == gap.condition and early.picture == late.picture { return false }
      }
    }
  }

  true
}

test "any design gets lists that keep its rules and can be extended, or gets none" (
  case: SmallCase,
) {
  design = case.design()
  pilot = build(design, 1) catch e {
    expect e is :no_order_found(_)
    return
  }

  study = build(design, 3)
  expect study.participants[..1] == pilot.participants
  for participant in study.participants {
    for index, condition in design.conditions {
      own = participant.trials.filter(trial => trial.condition == index)
      expect own.size == condition.trials
      for trial in own {
        expect participant.trials.count(other => other.picture == trial.picture)
          == condition.showings
      }
    }

    for index, rule in design.rules {
      is_listed = participant.breaches.any(breach => breach.rule == index)
      expect keeps(rule.spacing, participant.trials) == not is_listed
      expect rule.strength is :preferred or not is_listed
    }
  }
}

test "each trial's picture comes from its condition's pool" (seed: u64) {
  var design = Design { ..design_of([2, 3, 4], seed), pictures: pool_of("b", 4) + pool_of("a", 7) }
  for index, pool in ["a", "b", "a"] { design.conditions[index].pool = pool }
  for participant in build(design, 4).participants {
    for trial in participant.trials {
      expect design.pictures[trial.picture].pool == design.conditions[trial.condition].pool
    }
  }
}

test "a refusal is explained in the design's own names" {
  _ = build(Design { ..design_of([4, 6]), pictures: pool_of("all", 9) }, 1) catch problem {
    expect explain(problem) == `pool "all" needs 10 pictures, and has 9`
    return
  }

  expect false
}

test "if the search fails a later participant, they get the last order with their own pictures" {
  design = Design { ..design_of([2, 1]), rules: [max_run(0, 1)] }
  plan = plan_for(design)
  (_, history) = next_participant(design, plan, no_history(plan))
  broken = [0, 1, 2].map(slot => Stimulus { condition: slot / 2, picture: slot })
  slots: List<Size> = [2, 0, 1]
  var rng = random.new(1)
  expect finish_or_fall_back(
    design,
    plan,
    no_history(plan),
    broken,
    slots,
    edit rng,
  ) fails BreaksLagOrRequiredRule {}

  (second, order) = finish_or_fall_back(design, plan, history, broken, slots, edit rng)
  expect order == history.last.order
  expect second.trials.map(trial => Int(trial.condition)) == [0, 1, 0]
  expect second.trials.map(trial => trial.picture) == order.map(one => slots[one.picture])
}

// Falling back would hide a search that had stopped working, if nothing looked for it.
test "participants get different orders of conditions, even when a rule has little slack" {
  study = build(Design { ..design_of([36, 12]), rules: [gap(1, 1, 3)] }, 8)
  orders = study.participants.map(one => one.trials.map(trial => trial.condition))
  for at in 1..orders.size { expect orders[at] != orders[at - 1] }
}

test "a design that's half blank trials, with no two in a row, can have rests" {
  design = Design { ..design_of([320, 80, 80, 80, 80], u64(each(0..4))), rules: [max_run(0, 1)] }
  study = build(Design { ..design, rests: each(none, Rests { every: 20, ms: 0 }) }, 1)
  expect keeps(design.rules[0].spacing, study.participants[0].trials)
}
