// Works out how often each condition should follow each other one.
//
// In a balanced list, what comes next doesn't depend on what came before, so a pair's share is in
// proportion to both conditions' trials. A pair that the design rules out gets none, and the others
// are fitted to the conditions' totals. That's the usual quasi-independence model.

import ./design { Design }

// A design with no slack, such as one that forces every other trial, takes this many rounds to fit.
const max_rounds = 100_000

// The arithmetic's errors are far smaller than this, and a fraction that matters is far larger.
pub const tolerance = 1e-6

// A table of pairs has a row for each first condition, and a column for each second one.
type Row = List<F64>

// With an opener, the pairs that the opening trials begin are set aside in a row of their own.
type OpenedTable { rows: List<Row>, opening_row: Row }

// Returns one participant's ideal count for each pair, at `first * conditions + second`. They add
// up to the pairs in a list, which leaves out those that a rest splits.
pub fn fair_shares(design: Design) -> List<F64> {
  totals = design.conditions.map(condition => F64(condition.trials))
  fitted = match design.opener {
    none => fit(allowed_pairs(design, totals), totals, totals)
    some(opener) => fit_with_opener(design, opener, totals)
  }

  cells = fitted.flat_map(row => row)
  var whole = 0.0
  for share in cells { whole += share }
  pairs = F64(pair_count(design))
  cells.map(share => if share > 0.0 { share / whole * pairs } else { 0.0 })
}

fn pair_count(design: Design) -> Int { design.trial_count() - design.block_count() }

// Returns how many of the pairs begin with an opening trial.
fn opening_pair_count(design: Design) -> Int {
  design.block_count() - Int(design.ends_on_lone_trial())
}

// Returns a table to start fitting from.
fn allowed_pairs(design: Design, totals: [F64]) -> List<Row> {
  List.filled_by(totals.size, first => {
    List.filled_by(totals.size, second => {
      if is_ruled_out(design, first, second) { 0.0 } else { totals[second] }
    })
  })
}

fn fit_with_opener(design: Design, opener: Int, totals: [F64]) -> List<Row> {
  size = totals.size
  if pair_count(design) == 0 { return List.filled(size, List.filled(size, 0.0)) }

  // The trials that each condition has left once the blocks are opened.
  var left = copy totals
  left[opener] -= F64(design.block_count())
  fitted = fit_block_ends(design, opener, left, fit_in_proportion(design, opener, left))

  // The ends of the blocks aren't pairs, and the opening trials are the opener's.
  var rows = take fitted.rows
  for edit row in rows { row.truncate(size) }
  for second in 0..size { rows[opener][second] += fitted.opening_row[second] }
  rows
}

// Fits the pairs as if each condition ended blocks in proportion to the trials that it has left.
fn fit_in_proportion(design: Design, opener: Int, left: [F64]) -> OpenedTable {
  (pairs, opening_pairs) = (pair_count(design), opening_pair_count(design))
  leading = left.map(trials => trials * F64(pairs - opening_pairs) / F64(pairs))
  rows = allowed_pairs(design, left)
  OpenedTable { opening_row: rows[opener], rows }.fit(leading, opening_pairs, left)
}

// The rules may keep a condition from ending a block. So this fits the table again, with a column
// added for the trials before a rest and one for the list's last trial. If the rules allow every
// end, no pair changes.
fn fit_block_ends(
  design: Design,
  opener: Int,
  left: [F64],
  take start: OpenedTable,
) -> OpenedTable {
  (block_size, rests) = (design.block_size(), design.block_count() - 1)
  last_block = design.trial_count() - rests * block_size
  for first, trials in left {
    can_precede_rest =
      can_end_block(design, opener, first, block_size) and not is_ruled_out(design, first, opener)
    can_end_list = can_end_block(design, opener, first, last_block)
    start.rows[first].push(if can_precede_rest { trials } else { 0.0 })
    start.rows[first].push(if can_end_list { trials } else { 0.0 })
  }

  start.opening_row.extend([0.0, 0.0])
  ends = [F64(rests), if design.ends_on_lone_trial() { 0.0 } else { 1.0 }]
  start.fit(left, opening_pair_count(design), left + ends)
}

fn OpenedTable.fit(
  take self,
  row_totals: [F64],
  opening_pairs: Int,
  column_totals: [F64],
) -> OpenedTable {
  OpenedTable { rows, opening_row } = take self
  var fitted = fit(rows + [opening_row], row_totals + [F64(opening_pairs)], column_totals)
  last = fitted.pop() else panic("a fit keeps every row")
  OpenedTable { rows: fitted, opening_row: last }
}

// Whether the end of a block of this length is far enough from its opening trial for the condition.
fn can_end_block(design: Design, opener: Int, condition: Int, length: Int) -> Bool {
  between = length - 2
  if between == 0 { return not is_ruled_out(design, opener, condition) }

  not design.rules.any(rule => {
    rule.spacing is :gap(gap)
      and (gap.first, gap.second) == (opener, condition)
      and gap.trials > between
  })
}

// Scales a table's rows and columns in turn, until they're in proportion to these totals.
fn fit(start: [Row], row_totals: [F64], column_totals: [F64]) -> List<Row> {
  width = column_totals.size
  var by_rows = start.flat_map(row => row), by_columns = List<F64>()
  for _ in 0..max_rounds {
    by_columns = scaled(by_rows, column_totals, cell => cell % width)
    previous = replace(edit by_rows, scaled(by_columns, row_totals, cell => cell / width))
    if largest_difference(previous, by_rows) < 1e-12 { break }
  }

  // The two fits differ if the rules force a condition to begin and end the list.
  sums = List.filled_by(by_rows.size, cell => by_rows[cell] + by_columns[cell])
  sums.chunks(width).map(row => copy row)
}

// Scales each row, or each column, to add up to its total.
fn scaled(cells: [F64], totals: [F64], line_of: fn(Int) -> Int) -> List<F64> {
  var sums = List.filled(totals.size, 0.0)
  for cell, share in cells { sums[line_of(cell)] += share }
  List.filled_by(cells.size, cell => {
    line = line_of(cell)
    if cells[cell] > 0.0 { cells[cell] / sums[line] * totals[line] } else { 0.0 }
  })
}

fn largest_difference(before: [F64], after: [F64]) -> F64 {
  var largest = 0.0
  for cell, share in before { largest = max(largest, (after[cell] - share).abs()) }
  largest
}

fn is_ruled_out(design: Design, first: Int, second: Int) -> Bool {
  condition = design.conditions[first]
  if first == second and condition.trials == 1 { return true }
  if design.conditions[second].repeat is some(repeat) {
    if repeat.max_lag == 0 and first != repeat.source { return true }
  }

  design.rules.any(
    rule => rule.spacing.subject() == second and match rule.spacing {
      :max_run(run) => first == second and run.trials == 1
      :gap(gap) => first == gap.first
      :picture_gap(_) => first == second and condition.picture_count() == 1
    }
  )
}

// Returns a pair's ideal count over several participants, which is exactly whole if it should be.
pub fn times(share: F64, participants: Int) -> F64 {
  spec product = share * F64(participants)

  claim identical(result, product) or (product - result).abs() < 1e-6

  ideal = share * F64(participants)
  if (ideal - ideal.round()).abs() < tolerance { ideal.round() } else { ideal }
}
