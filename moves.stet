// The one kind of change that the search makes: two stretches of the order trade places.
//
// However long they are, that only makes new neighbors at their ends, so it's cheap to judge. No
// stretch has a rest inside it, before or after the move, and the trials between them stay put.

import random
import ./trial { Stimulus }

// The stretches are `start..first_end` and `second_start..end`. They touch, or have the same size.
pub data Move { start: Int, first_end: Int, second_start: Int, end: Int }

// Returns the places where the order is cut. The middle two are the same if the stretches touch.
pub fn Move.cuts(self) -> [Int; 4] { [@start, @first_end, @second_start, @end] }

// Returns the places where the pieces meet after the move.
pub fn Move.joins(self) -> [Int; 4] {
  [@start, @start + @end - @second_start, @end - @first_end + @start, @end]
}

// Returns where the trial that the move puts at `at` is now.
pub fn Move.source(self, at: Int) -> Int {
  joins = @joins()
  if at < @start or at >= @end {
    at
  } else if at < joins[1] {
    at - @start + @second_start
  } else if at >= joins[2] {
    at - joins[2] + @start
  } else {
    at
  }
}

// Returns the move that undoes this one.
pub fn Move.inverse(self) -> Move {
  [start, first_end, second_start, end] = @joins()
  Move { start, first_end, second_start, end }
}

// Whether an order whose blocks all begin with the opener still does after the move. Only a
// stretch's first trial can land at the start of a block.
pub fn Move.keeps_openings(self, order: [Stimulus], opener: Int, block_size: Int) -> Bool {
  joins = @joins()
  [joins[0], joins[2]].all(at => at % block_size != 0 or order[@source(at)].condition == opener)
}

pub fn Move.apply(self, edit order: [Stimulus]) {
  if @first_end == @second_start {
    order[@start..@first_end].reverse()
    order[@second_start..@end].reverse()
    order[@start..@end].reverse()
  } else {
    for i in 0..@first_end - @start { order.swap(@start + i, @second_start + i) }
  }
}

// Draws a move that cuts the order at `anchor`, and reaches about `span` trials to either side at
// most. It's none if the draw didn't fit.
pub fn propose(
  order: [Stimulus],
  block_size: Int,
  anchor: Int,
  span: Int,
  edit rng: random.Rng,
) -> Move? {
  // The cut is the start of one trial and the end of another, which may be in different blocks.
  at = anchor - rng.below(2)
  if not 0 <= at < order.size { return none }

  if rng.below(2) == 0 {
    (low, high) = block_around(at, order.size, block_size)
    within_block(order, (max(low, anchor - span), min(high, anchor + span)), anchor, edit rng)
  } else {
    (low, high) = (max(anchor - span, 0), min(anchor + span, order.size))
    other = low + rng.below(high - low)
    across(order.size, block_size, at, other, at == anchor, edit rng)
  }
}

// Draws a span for moves that take time in proportion to their length. One that's twice as long is
// half as likely, so each scale gets the same share of the time.
pub fn draw_span(size: Int, edit rng: random.Rng) -> Int {
  var span = 8
  while span < size and rng.below(2) == 0 { span *= 2 }
  span
}

// Returns where the block of the trial at `at` starts and ends.
fn block_around(at: Int, size: Int, block_size: Int) -> (Int, Int) {
  start = at - at % block_size
  (start, min(start + block_size, size))
}

// Draws from 1 to `most`, with small numbers likelier, so that every scale gets tried.
fn draw_distance(most: Int, edit rng: random.Rng) -> Int {
  var limit = most
  while limit > 1 and rng.below(4) != 0 { limit /= 2 }
  1 + rng.below(limit)
}

fn within_block(order: [Stimulus], block: (Int, Int), anchor: Int, edit rng: random.Rng) -> Move? {
  (low, high) = block
  var second = draw_cut(block, anchor, edit rng)
  third = draw_cut(block, anchor, edit rng)

  // Two cuts after the same condition change just two pairs, and a nearly balanced order has few
  // other moves that do no harm.
  if anchor > low and rng.below(2) == 0 {
    step = if second > anchor { 1 } else { -1 }
    while low < second < high and order[second - 1].condition != order[anchor - 1].condition {
      second += step
    }
  }

  start = min(anchor, min(second, third))
  end = max(anchor, max(second, third))
  middle = anchor + second + third - start - end
  if start < middle < end {
    Move { start, first_end: middle, second_start: middle, end }
  } else {
    none
  }
}

// Draws another cut in the block, on either side of the anchor.
fn draw_cut(block: (Int, Int), anchor: Int, edit rng: random.Rng) -> Int {
  (low, high) = block
  if rng.below(high - low) < anchor - low {
    anchor - draw_distance(anchor - low, edit rng)
  } else {
    anchor + draw_distance(high - anchor, edit rng)
  }
}

// Draws two stretches of the same size, which start or end with the trials at `at` and `other`.
fn across(
  size: Int,
  block_size: Int,
  at: Int,
  other: Int,
  is_start: Bool,
  edit rng: random.Rng,
) -> Move? {
  if other == at { return none }

  (left, right) = (min(at, other), max(at, other))
  (left_low, left_high) = block_around(left, size, block_size)
  (right_low, right_high) = block_around(right, size, block_size)
  room = if is_start {
    min(left_high - left, right_high - right)
  } else {
    min(left - left_low, right - right_low) + 1
  }

  length = if rng.below(2) == 0 { 1 } else { draw_distance(min(room, right - left), edit rng) }
  back = if is_start { 0 } else { length - 1 }
  (start, second_start) = (left - back, right - back)
  Move { start, first_end: start + length, second_start, end: second_start + length }
}

// Draws two swaps that move both showings of a picture by the same distance. Where lags have no
// slack, that's about the only way to change the order and keep them.
pub fn propose_twins(size: Int, at: Int, partner: Int, edit rng: random.Rng) -> [Move; 2]? {
  // If the partner takes the place that's just been left, only one other trial has to move.
  other = if rng.below(2) == 0 { at + (at - partner) } else { rng.below(size) }
  other_partner = other + partner - at
  if other == at or other == partner { return none }
  if not (0 <= other < size and 0 <= other_partner < size) { return none }

  [swap_of(at, other), swap_of(partner, other_partner)]
}

fn swap_of(a: Int, b: Int) -> Move {
  (start, second_start) = (min(a, b), max(a, b))
  Move { start, first_end: start + 1, second_start, end: second_start + 1 }
}
