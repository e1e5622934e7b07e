// Makes an order for the search to start from, in which most repeats already keep their lags.

import random
import ./design { Design, Repeat }
import ./trial { Stimulus }

// With `blocks`, a repeat's pictures come back a block at a time. That can be the only way to fill
// a list that has narrow lags and no other trials.
pub type Pattern = drawn | blocks

// `items` has all of a list's trials but the first showings of pictures that come back. This adds
// those, and keeps the items in roughly the same order.
pub fn weave(
  design: Design,
  take items: List<Stimulus>,
  pattern: Pattern,
  edit rng: random.Rng,
) -> List<Stimulus> {
  if not design.has_repeats() { return items }

  // A picture with a long lag has to be shown early enough to come back before the end.
  size = design.trial_count()
  var timed = List<(F64, Stimulus, Int)>()
  for index, item in items {
    lag = match design.repeat_of(item.condition) {
      none => 0
      some(repeat) if pattern is :drawn => draw_lag(repeat, size, edit rng)
      some(repeat) => block_lag(repeat, items.size, index)
    }

    timed.push((F64(index) * F64(size - lag), item, lag))
  }

  var order: List<Stimulus?> = List.filled(size, none)
  var at = 0
  for (_, item, lag) in timed.sorted_by(((time, _, _)) => time) {
    while order[at] is not none { at += 1 }
    if design.repeat_of(item.condition) is some(repeat) {
      order[at] = Stimulus { ..item, condition: repeat.source }
      order[at + 1 + free_lag(order[at + 1..], repeat, lag)] = item
    } else {
      order[at] = item
    }
  }

  order.map(stimulus => stimulus else panic("there's a trial for each place"))
}

// Returns the lag of the item at `index`, if the items are split evenly into as many blocks as the
// least lag allows.
fn block_lag(repeat: Repeat, items: Int, index: Int) -> Int {
  blocks = items / (min(repeat.min_lag, items - 1) + 1)
  (length, longer_blocks) = (items / blocks, items % blocks)
  if index < longer_blocks * (length + 1) { length } else { length - 1 }
}

// Very long lags would crowd the sources into the start of the list, and the repeats into its end.
fn draw_lag(repeat: Repeat, size: Int, edit rng: random.Rng) -> Int {
  least = min(repeat.min_lag, size)
  rng.between(least, min(repeat.max_lag else size, least + size.ceil_div(4)))
}

// Returns the free place among the later ones that's nearest to a lag, and is allowed if any is.
fn free_lag(later: [Stimulus?], repeat: Repeat, wanted: Int) -> Int {
  start = min(wanted, later.size - 1)
  var nearest: Int? = none
  for distance in 0..later.size {
    lags = [start - distance, start + distance]
    for lag in lags {
      if not 0 <= lag < later.size or later[lag] is not none { continue }
      if repeat.allows(lag) { return lag }
      nearest = nearest else lag
    }

    if nearest is not none and not lags.any(lag => repeat.allows(lag)) { break }
  }

  nearest else panic("there's a place for each trial")
}
