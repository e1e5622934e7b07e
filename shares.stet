// Works out how often each condition should follow each other one.
//
// In a balanced list, what comes next doesn't depend on what came before, so a pair's share is in
// proportion to both conditions' trials. A pair that the design rules out gets none, and the others
// are fitted to the conditions' totals. That's the usual quasi-independence model.

import ./design { Design }

// A design with no slack, such as one that forces every other trial, takes this many rounds to fit.
const max_rounds = 100_000

// The arithmetic's errors are far smaller than this, and a fraction that matters is far larger.
pub const tolerance = 1e-6

// Returns one participant's ideal count for each pair, at `first * conditions + second`. They add
// up to the pairs in a list, which leaves out those that a rest splits.
pub fn fair_shares(design: Design) -> List<F64> {
  size = design.conditions.size
  totals = design.conditions.map(condition => F64(condition.trials))
  var by_rows = List.filled_by(size * size, cell => {
    if is_ruled_out(design, cell / size, cell % size) { 0.0 } else { totals[cell % size] }
  })

  var by_columns = copy by_rows
  for _ in 0..max_rounds {
    by_columns = scaled(by_rows, totals, cell => cell % size)
    previous = replace(edit by_rows, scaled(by_columns, totals, cell => cell / size))
    if largest_difference(previous, by_rows) < 1e-12 { break }
  }

  // The two fits differ if the rules force a condition to begin and end the list.
  fitted = List.filled_by(size * size, cell => by_rows[cell] + by_columns[cell])
  var whole = 0.0
  for share in fitted { whole += share }
  pairs = F64(design.trial_count() - design.trial_count().ceil_div(design.block_size()))
  fitted.map(share => if share > 0.0 { share / whole * pairs } else { 0.0 })
}

// Scales each row, or each column, to add up to its condition's total.
fn scaled(cells: [F64], totals: [F64], line_of: fn(Int) -> Int) -> List<F64> {
  var sums = List.filled(totals.size, 0.0)
  for cell, share in cells { sums[line_of(cell)] += share }
  List.filled_by(cells.size, cell => {
    line = line_of(cell)
    if cells[cell] > 0.0 { cells[cell] / sums[line] * totals[line] } else { 0.0 }
  })
}

fn largest_difference(before: [F64], after: [F64]) -> F64 {
  var largest = 0.0
  for cell, share in before { largest = max(largest, (after[cell] - share).abs()) }
  largest
}

fn is_ruled_out(design: Design, first: Int, second: Int) -> Bool {
  condition = design.conditions[first]
  if first == second and condition.trials == 1 { return true }
  if design.conditions[second].repeat is some(repeat) {
    if repeat.max_lag == 0 and first != repeat.source { return true }
  }

  design.rules.any(
    rule => rule.spacing.subject() == second and match rule.spacing {
      :max_run(run) => first == second and run.trials == 1
      :gap(gap) => first == gap.first
      :picture_gap(_) => first == second and condition.picture_count() == 1
    }
  )
}

// Returns a pair's ideal count over several participants, which is exactly whole if it should be.
pub fn times(share: F64, participants: Int) -> F64 {
  spec product = share * F64(participants)

  claim identical(result, product) or (product - result).abs() < 1e-6

  ideal = share * F64(participants)
  if (ideal - ideal.round()).abs() < tolerance { ideal.round() } else { ideal }
}
