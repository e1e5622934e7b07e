// Makes an order for the search to start from, in which any opener begins each block, and most
// repeats already keep their lags.

import random
import ./design { Design, Repeat }
import ./trial { Stimulus }

// How the lags are chosen. With `drawn`, each is random. With `blocks`, a repeat's pictures come
// back a block at a time, which can be the only way to fill a list that has narrow lags and no
// other trials. With `phased`, each repeat's blocks are sized as if it had a phase to itself, and
// the items keep their order exactly.
pub type Pattern = drawn | blocks | phased

// One of the items, and the lag that it's meant to have if it's in a repeat.
data Thread { item: Stimulus, lag: Int }

// `items` has all of a list's trials but the first showings of pictures that come back. This adds
// those, and keeps the items in roughly the same order.
pub fn weave(
  design: Design,
  take items: List<Stimulus>,
  pattern: Pattern,
  edit rng: random.Rng,
) -> List<Stimulus> {
  if not design.has_repeats() and design.opener is none { return items }

  threads = match pattern {
    :drawn => long_lags_early(design, with_drawn_lags(design, items, edit rng))
    :blocks => long_lags_early(design, with_block_lags(design, items))
    :phased => with_phase_lags(design, items)
  }

  var order: List<Stimulus?> = List.filled(design.trial_count(), none)

  // From the last block back, so that each still has room for its opening picture to come back.
  openings = choose_openings(design, threads, pattern, edit rng)
  block_size = design.block_size()
  for block, index in reverse openings {
    threads[index].place(design, edit order[block * block_size..])
  }

  placed = Set.of(openings)
  var at = 0
  for index, thread in threads {
    if placed.has(index) { continue }
    while order[at] is not none { at += 1 }
    thread.place(design, edit order[at..])
  }

  order.map(stimulus => stimulus else panic("there's a trial for each place"))
}

fn with_drawn_lags(design: Design, items: [Stimulus], edit rng: random.Rng) -> List<Thread> {
  size = design.trial_count()
  with_lags(design, items, (repeat, _) => draw_lag(repeat, size, edit rng))
}

fn with_block_lags(design: Design, items: [Stimulus]) -> List<Thread> {
  with_lags(design, items, (repeat, index) => block_lag(repeat, items.size, index))
}

// Splits each repeat's own trials into blocks, and not all of the items.
fn with_phase_lags(design: Design, items: [Stimulus]) -> List<Thread> {
  var done = List.filled(design.conditions.size, 0)
  with_lags(design, items, (repeat, index) => {
    condition = items[index].condition
    lag = block_lag(repeat, design.conditions[condition].trials, done[condition])
    done[condition] += 1
    lag.clamp(repeat.min_lag, repeat.max_lag else Int.max_value())
  })
}

// Asks for the lag of each item that's in a repeat, by its index.
fn with_lags(design: Design, items: [Stimulus], lag_at: fn(Repeat, Int) -> Int) -> List<Thread> {
  List.filled_by(items.size, index => {
    item = items[index]
    lag = if design.repeat_of(item.condition) is some(repeat) { lag_at(repeat, index) } else { 0 }
    Thread { item, lag }
  })
}

// A picture with a long lag has to be shown early enough to come back before the end.
fn long_lags_early(design: Design, threads: [Thread]) -> List<Thread> {
  size = design.trial_count()
  var timed = List<(F64, Thread)>()
  for index, thread in threads { timed.push((F64(index) * F64(size - thread.lag), thread)) }
  timed.sorted_by(((time, _)) => time).map(((_, thread)) => thread)
}

// Puts the first showing in the first of these places, and any second one in a free place after it.
fn Thread.place(self, design: Design, edit places: [Stimulus?]) {
  if design.repeat_of(@item.condition) is some(repeat) {
    places[0] = Stimulus { ..@item, condition: repeat.source }
    places[1 + free_lag(places[1..], repeat, @lag)] = @item
  } else {
    places[0] = @item
  }
}

// Returns which of the threads begins each block, or nothing if there's no opener.
fn choose_openings(
  design: Design,
  threads: [Thread],
  pattern: Pattern,
  edit rng: random.Rng,
) -> List<Int> {
  opener = design.opener else return []
  var choices = List<Int>()
  for index, Thread { item, .. } in threads {
    if (design.repeat_of(item.condition)?.source else item.condition) == opener {
      choices.push(index)
    }
  }

  // Taking them in order keeps an even spread even, but would leave a shuffle with too few of the
  // opener's other trials near its start.
  if pattern is :drawn { rng.shuffle(edit choices) }

  // A last block of one trial gets the last choice, whose picture can't come back.
  if design.ends_on_lone_trial() {
    shown_once = choices.find_last_where(index => threads[index].item.condition == opener)
    choices.swap(shown_once else panic("a checked design has one"), choices.size - 1)
  }

  (size, block_size) = (design.trial_count(), design.block_size())
  var chosen =
    List.filled_by(design.block_count(), block => choices[block * block_size * choices.size / size])

  // The others go back in order, so that long lags still come early.
  chosen[..chosen.size - 1].sort()
  chosen
}

// Returns the lag of the item at `index`, if the items are split evenly into as many blocks as the
// least lag allows.
fn block_lag(repeat: Repeat, items: Int, index: Int) -> Int {
  blocks = items / (min(repeat.min_lag, items - 1) + 1)
  (length, longer_blocks) = (items / blocks, items % blocks)
  if index < longer_blocks * (length + 1) { length } else { length - 1 }
}

// Very long lags would crowd the sources into the start of the list, and the repeats into its end.
fn draw_lag(repeat: Repeat, size: Int, edit rng: random.Rng) -> Int {
  least = min(repeat.min_lag, size)
  rng.between(least, min(repeat.max_lag else size, least + size.ceil_div(4)))
}

// Returns the free place among the later ones that's nearest to a lag, and is allowed if any is.
fn free_lag(later: [Stimulus?], repeat: Repeat, wanted: Int) -> Int {
  start = min(wanted, later.size - 1)
  var nearest: Int? = none
  for distance in 0..later.size {
    lags = [start - distance, start + distance]
    for lag in lags {
      if not 0 <= lag < later.size or later[lag] is not none { continue }
      if repeat.allows(lag) { return lag }
      nearest = nearest else lag
    }

    if nearest is not none and not lags.any(lag => repeat.allows(lag)) { break }
  }

  nearest else panic("there's a place for each trial")
}
