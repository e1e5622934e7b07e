// Tells the search how far an order is from keeping some rules. A gap that's three trials short
// counts as three, so that getting closer is progress.

import ./design { Design }
import ./moves { Move }
import ./spacing { Spacing, Strength }
import ./trial { Stimulus }

pub type Gauge {
  // For each condition, the rules that its trials can break.
  rules: List<List<Spacing>>,
  // How far back any of them looks.
  reach: Int,
  // When each condition and picture was last scanned. The clock jumps ahead between scans, which
  // saves clearing these.
  condition_seen: List<Int>,
  picture_seen: List<Int>,
  clock: Int = 0,
}

pub fn Gauge.new(design: Design, strength: Strength) -> Gauge {
  var rules = List.filled(design.conditions.size, List<Spacing>()), reach = 0
  for rule in design.rules {
    if rule.strength != strength { continue }
    rules[rule.spacing.subject()].push(rule.spacing)
    reach = max(reach, min(rule.spacing.reach(), design.trial_count()))
  }

  condition_seen = List.filled(design.conditions.size, 0)
  Gauge { rules, reach, condition_seen, picture_seen: List.filled(design.pictures.size, 0) }
}

// Returns the strain of the whole order, which is 0 if it keeps the rules.
pub fn Gauge.total(edit self, order: [Stimulus]) -> Int { @scan(0, order.size, at => order[at]) }

// Returns how much a move would add to the order's strain.
pub fn Gauge.change(edit self, order: [Stimulus], move: Move) -> Int {
  if @reach == 0 { return 0 }

  before = @near(move.cuts(), order.size, at => order[at])
  @near(move.joins(), order.size, at => order[move.source(at)]) - before
}

// Only the trials that can look back across a cut are affected by it.
fn Gauge.near(edit self, cuts: [Int; 4], size: Int, stimulus_at: fn(Int) -> Stimulus) -> Int {
  var strain = 0, from = cuts[0]
  for i, cut in cuts {
    to = min(cut + @reach, size)
    if i < 3 and cuts[i + 1] <= to { continue }
    strain += @scan(from, to, stimulus_at)
    if i < 3 { from = cuts[i + 1] }
  }

  strain
}

fn Gauge.scan(edit self, from: Int, to: Int, stimulus_at: fn(Int) -> Stimulus) -> Int {
  var strain = 0, run = 0
  @clock += @reach + 1
  for at in max(from - @reach, 0)..to {
    Stimulus { condition, picture } = stimulus_at(at)
    @clock += 1
    run = if @condition_seen[condition] == @clock - 1 { run + 1 } else { 1 }
    if at >= from {
      for rule in @rules[condition] {
        strain += match rule {
          :max_run(limit) => Int(run > limit.trials)
          :gap(gap) => @shortfall(gap.trials, @condition_seen[gap.first])
          :picture_gap(gap) => @shortfall(gap.trials, @picture_seen[picture])
        }
      }
    }

    @condition_seen[condition] = @clock
    @picture_seen[picture] = @clock
  }

  strain
}

fn Gauge.shortfall(self, gap: Int, seen: Int) -> Int {
  between = @clock - seen - 1
  max(min(gap, @reach) - between, 0)
}
