// Tells the search how far an order's pairs are from the counts that it's aiming for. A count is
// good enough if it's its target rounded either way. Beyond that the distance is squared, so that
// an imbalance that can't be avoided is spread thinly.

import ./design { Design }
import ./moves { Move }
import ./trial { Stimulus }

data Band { low: Int, high: Int }

fn Band.around(target: F64) -> Band {
  Band { low: whole(target.floor()), high: whole(target.ceil()) }
}

fn whole(number: F64) -> Int {
  number.to_int() else panic("a target is no more than a count of trials")
}

fn Band.skew(self, count: Int) -> Int {
  distance = max(max(@low - count, count - @high), 0)
  distance * distance
}

// Its tables have each pair of conditions at `first * conditions + second`.
pub type Scale { conditions: Int, block_size: Int, bands: List<Band> }

// The pairs that a move takes away and the ones that it adds, each with -1 or 1.
pub data Shift { cells: [(Int, Int); 8] = [(0, 0); 8], size: Int = 0 }

pub fn Scale.new(design: Design, targets: [F64]) -> Scale {
  bands = targets.map(target => Band.around(target))
  Scale { conditions: design.conditions.size, block_size: design.block_size(), bands }
}

// Returns a scale on which every order is good enough.
pub fn Scale.indifferent(design: Design) -> Scale {
  conditions = design.conditions.size
  bands = List.filled(conditions * conditions, Band { low: 0, high: design.trial_count() })
  Scale { conditions, block_size: design.block_size(), bands }
}

pub fn Scale.count(self, order: [Stimulus]) -> List<Int> {
  var counts = List.filled(@bands.size, 0)
  for at in 1..order.size {
    if at % @block_size != 0 { counts[@cell(order[at - 1], order[at])] += 1 }
  }

  counts
}

fn Scale.cell(self, first: Stimulus, second: Stimulus) -> Int {
  first.condition * @conditions + second.condition
}

pub fn Scale.total(self, counts: [Int]) -> Int {
  var skew = 0
  for cell, band in @bands { skew += band.skew(counts[cell]) }
  skew
}

// Returns the places where a cut could help: in a pair that there are too many of, or in one that
// can be spared to make a missing pair with the same first condition.
pub fn Scale.weak_spots(self, order: [Stimulus], counts: [Int]) -> List<Int> {
  var is_short = List.filled(@conditions, false), spots = List<Int>()
  for cell, band in @bands {
    if counts[cell] < band.low { is_short[cell / @conditions] = true }
  }

  for at in 1..order.size {
    cell = @cell(order[at - 1], order[at])
    most = if is_short[order[at - 1].condition] { @bands[cell].low } else { @bands[cell].high }
    if at % @block_size != 0 and counts[cell] > most { spots.push(at) }
  }

  spots
}

pub fn Scale.shift(self, order: [Stimulus], move: Move) -> Shift {
  var shift = Shift {}
  (cuts, joins) = (move.cuts(), move.joins())
  for i in 0..4 {
    if i == 2 and cuts[2] == cuts[1] { continue }

    (cut, join) = (cuts[i], joins[i])
    if cut < order.size and cut % @block_size != 0 {
      shift.add(@cell(order[cut - 1], order[cut]), -1)
    }

    if join < order.size and join % @block_size != 0 {
      shift.add(@cell(order[move.source(join - 1)], order[move.source(join)]), 1)
    }
  }

  shift
}

// Returns how much a shift would add to the skew of these counts.
pub fn Scale.change(self, counts: [Int], shift: Shift) -> Int {
  var skew = 0
  for (cell, amount) in shift.cells[..shift.size] {
    skew += @bands[cell].skew(counts[cell] + amount) - @bands[cell].skew(counts[cell])
  }

  skew
}

// Each cell is listed once, since the skew of two changes isn't the sum of theirs.
fn Shift.add(edit self, cell: Int, amount: Int) {
  for i in 0..@size {
    if @cells[i].0 == cell {
      @cells[i].1 += amount
      return
    }
  }

  @cells[@size] = (cell, amount)
  @size += 1
}

pub fn Shift.apply(self, edit counts: [Int]) {
  for (cell, amount) in @cells[..@size] { counts[cell] += amount }
}
