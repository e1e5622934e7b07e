import ./design { Rests }
import ./samples { design_of }

type OneToTwelve = Int where 1 <= it <= 12

// Returns the trials of one condition after another, with their timing.
fn timed(design: Design, participant: Size = 0) -> List<Trial> {
  var rng = random.new(design.seed), order = List<Stimulus>()
  for index, condition in design.conditions {
    order.grow_by(condition.trials, Stimulus { condition: index, picture: 0 })
  }

  pauses = Pauses.new(design, edit rng)
  add_timing(design, order, pauses, participant, edit rng)
}

test "rests come between blocks, and never first or last" {
  rests = Rests { every: 3, ms: 500 }
  expect timed(Design { ..design_of([6]), rests }).map(trial => trial.rest_ms else -1)
    == [-1, -1, -1, 500, -1, -1]
  expect timed(Design { ..design_of([7]), rests }).map(trial => trial.rest_ms else -1)
    == [-1, -1, -1, 500, -1, -1, 500]
  expect timed(Design { ..design_of([3]), rests }).all(trial => trial.rest_ms is none)
}

test "a design without rests or pauses gets none" {
  expect timed(design_of([3, 3])).all(trial => trial.rest_ms is none and trial.pause_ms == 0)
}

test "a condition gets each pause equally often, to within one" (
  a: OneToTwelve,
  b: OneToTwelve,
  kinds: OneToTwelve,
  seed: u64,
) {
  design = Design { ..design_of([a, b], seed), pauses_ms: List.filled_by(kinds, i => 100 * i) }
  var group = List<Trial>()

  // That's past the end of the first two rounds, where the ring may be shuffled.
  for participant in 0..2 * kinds + 2 {
    own = timed(design, participant)
    group.extend(own)
    for trials in [own, group] {
      for condition in 0..2 {
        dealt = trials.filter(trial => trial.condition == condition)
        for pause in design.pauses_ms {
          count = dealt.count(trial => trial.pause_ms == pause)
          expect dealt.size / kinds <= count <= dealt.size.ceil_div(kinds)
        }
      }
    }
  }
}

type OneToFive = Int where 1 <= it <= 5
type TrialCounts = List<OneToFive> where 1 <= it.size <= 12

test "conditions of one size share out the pauses if they're short, and otherwise match" (
  counts: TrialCounts,
  kinds: OneToTwelve,
  participant: Size,
  seed: u64,
) {
  pauses_ms = List.filled_by(kinds, i => 100 * i)
  trials = timed(Design { ..design_of(counts.map(n => Int(n)), seed), pauses_ms }, participant)
  for size in counts {
    dealt = trials.filter(trial => counts[trial.condition] == size).map(trial => trial.pause_ms)
    if size < kinds {
      for pause in pauses_ms {
        expect dealt.size / kinds <= dealt.count(ms => ms == pause) <= dealt.size.ceil_div(kinds)
      }
    } else {
      for own in dealt.chunks(size) { expect own.sorted() == dealt[..size].sorted() }
    }
  }
}

test "the pauses don't come in a pattern" {
  pauses = timed(Design { ..design_of([40]), pauses_ms: [1, 2] }).map(trial => trial.pause_ms)
  expect pauses[..38] != pauses[2..]
}
