// Works out how often each condition should follow each other one.
//
// In a balanced list, what comes next doesn't depend on what came before, so a pair's share is in
// proportion to both conditions' trials. A pair that the design rules out gets none, and the others
// are fitted to the conditions' totals. That's the usual quasi-independence model.

import ./design { Design }

// A design with no slack, such as one that forces every other trial, takes this many rounds to fit.
const max_rounds = 100_000

// The arithmetic's errors are far smaller than this, and a fraction that matters is far larger.
pub const tolerance = 1e-6

// Returns one participant's ideal count for each pair, at `first * conditions + second`. They add
// up to the pairs in a list, which leaves out those that a rest splits.
pub fn fair_shares(design: Design) -> List<F64> {
  totals = design.conditions.map(condition => F64(condition.trials))
  fitted = match design.opener {
    none => fit(allowed_pairs(design, totals), totals, totals)
    some(opener) => fit_with_opener(design, opener, totals)
  }

  var whole = 0.0
  for share in fitted { whole += share }
  pairs = F64(design.trial_count() - design.block_count())
  fitted.map(share => if share > 0.0 { share / whole * pairs } else { 0.0 })
}

// Returns a table to start fitting from, with a row for each first condition.
fn allowed_pairs(design: Design, totals: [F64]) -> List<F64> {
  size = totals.size
  List.filled_by(size * size, cell => {
    if is_ruled_out(design, cell / size, cell % size) { 0.0 } else { totals[cell % size] }
  })
}

// The opening trials are set aside in a row of their own, which is then added to the opener's.
fn fit_with_opener(design: Design, opener: Int, totals: [F64]) -> List<F64> {
  (size, blocks) = (totals.size, design.block_count())
  pairs = design.trial_count() - blocks
  if pairs == 0 { return List.filled(size * size, 0.0) }

  var left = copy totals
  left[opener] -= F64(blocks)
  opening_pairs = blocks - Int(design.ends_on_lone_trial())
  leading = left.map(trials => trials * F64(pairs - opening_pairs) / F64(pairs))
  allowed = allowed_pairs(design, left)
  start = allowed + allowed[opener * size..(opener + 1) * size]
  in_proportion = fit(start, leading + [F64(opening_pairs)], left)

  // That has the conditions end blocks in proportion too, which the rules may not allow. So it's
  // fitted again, with a column for the trials before a rest and one for the list's last trial.
  // If they do allow it, nothing changes.
  last_block = design.trial_count() - (blocks - 1) * design.block_size()
  var with_ends = List<F64>()
  for first in 0..size {
    can_precede_rest = can_end_block(design, opener, first, design.block_size())
      and not is_ruled_out(design, first, opener)
    with_ends.extend(in_proportion[first * size..(first + 1) * size])
    with_ends.push(if can_precede_rest { left[first] } else { 0.0 })
    with_ends.push(if can_end_block(design, opener, first, last_block) { left[first] } else { 0.0 })
  }

  with_ends.extend(in_proportion[size * size..] + [0.0, 0.0])
  ends = [F64(blocks - 1), F64(opening_pairs - (blocks - 1))]
  fitted = fit(with_ends, left + [F64(opening_pairs)], left + ends)
  List.filled_by(size * size, cell => {
    (first, second) = (cell / size, cell % size)
    opening = if first == opener { fitted[size * (size + 2) + second] } else { 0.0 }
    fitted[first * (size + 2) + second] + opening
  })
}

// Whether the end of a block of this length is far enough from its opening trial for the condition.
fn can_end_block(design: Design, opener: Int, condition: Int, length: Int) -> Bool {
  between = length - 2
  if between == 0 { return not is_ruled_out(design, opener, condition) }

  not design.rules.any(rule => {
    rule.spacing is :gap(gap)
      and (gap.first, gap.second) == (opener, condition)
      and gap.trials > between
  })
}

// Scales a table's rows and columns in turn, until they're in proportion to these totals.
fn fit(start: [F64], row_totals: [F64], column_totals: [F64]) -> List<F64> {
  width = column_totals.size
  var by_rows = copy start, by_columns = copy start
  for _ in 0..max_rounds {
    by_columns = scaled(by_rows, column_totals, cell => cell % width)
    previous = replace(edit by_rows, scaled(by_columns, row_totals, cell => cell / width))
    if largest_difference(previous, by_rows) < 1e-12 { break }
  }

  // The two fits differ if the rules force a condition to begin and end the list.
  List.filled_by(start.size, cell => by_rows[cell] + by_columns[cell])
}

// Scales each row, or each column, to add up to its total.
fn scaled(cells: [F64], totals: [F64], line_of: fn(Int) -> Int) -> List<F64> {
  var sums = List.filled(totals.size, 0.0)
  for cell, share in cells { sums[line_of(cell)] += share }
  List.filled_by(cells.size, cell => {
    line = line_of(cell)
    if cells[cell] > 0.0 { cells[cell] / sums[line] * totals[line] } else { 0.0 }
  })
}

fn largest_difference(before: [F64], after: [F64]) -> F64 {
  var largest = 0.0
  for cell, share in before { largest = max(largest, (after[cell] - share).abs()) }
  largest
}

fn is_ruled_out(design: Design, first: Int, second: Int) -> Bool {
  condition = design.conditions[first]
  if first == second and condition.trials == 1 { return true }
  if design.conditions[second].repeat is some(repeat) {
    if repeat.max_lag == 0 and first != repeat.source { return true }
  }

  design.rules.any(
    rule => rule.spacing.subject() == second and match rule.spacing {
      :max_run(run) => first == second and run.trials == 1
      :gap(gap) => first == gap.first
      :picture_gap(_) => first == second and condition.picture_count() == 1
    }
  )
}

// Returns a pair's ideal count over several participants, which is exactly whole if it should be.
pub fn times(share: F64, participants: Int) -> F64 {
  spec product = share * F64(participants)

  claim identical(result, product) or (product - result).abs() < 1e-6

  ideal = share * F64(participants)
  if (ideal - ideal.round()).abs() < tolerance { ideal.round() } else { ideal }
}
