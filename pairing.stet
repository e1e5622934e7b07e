// Pairs each trial of a repeat with an earlier one of its source, for the search.
//
// Any trial of the source will do if its lag is allowed. So the search only has to order the
// conditions, and the pairs are rearranged to suit. The pictures follow from the pairs at the end.

import random
import ./design { Design, Repeat }
import ./moves { Move }
import ./trial { Stimulus }

pub type Pairing {
  // There's one for each condition.
  repeats: List<Repeat?>,
  // For each position in the order, where the other showing of its picture is.
  pub readonly partners: List<Int?>,
  // The trials of repeats that have no partner. The order keeps its lags if there are none.
  pub readonly strays: List<Int> = [],
  // Each position whose partner was changed, and what that was, so that a move can be taken back.
  journal: List<(Int, Int?)> = [],
}

// Keeps the pairs that the order's slots make, where their lags are allowed, and looks for the
// rest.
pub fn Pairing.new(design: Design, order: [Stimulus]) -> Pairing {
  repeats = design.conditions.map(condition => condition.repeat)
  var pairing = Pairing { repeats, partners: List.filled(order.size, none) }
  var last_shown: List<Int?> = List.filled(order.size, none), unpaired = List<Int>()
  for at, Stimulus { condition, picture } in order {
    if repeats[condition] is none {
      last_shown[picture] = at
    } else if last_shown[picture].take() is some(first) and pairing.fits(order, first, at) {
      pairing.join(first, at)
    } else {
      unpaired.push(at)
    }
  }

  for at in unpaired {
    if not pairing.find_partner(order, at) { pairing.strays.push(at) }
    pairing.journal.clear()
  }

  pairing
}

fn Pairing.set(edit self, at: Int, partner: Int?) {
  @journal.push((at, @partners[at]))
  @partners[at] = partner
}

fn Pairing.join(edit self, first: Int, second: Int) {
  @set(first, second)
  @set(second, first)
}

fn Pairing.fits(self, order: [Stimulus], first: Int, second: Int) -> Bool {
  @repeats[order[second].condition] is some(repeat)
    and order[first].condition == repeat.source
    and repeat.allows(second - first - 1)
}

fn Pairing.repeat_at(self, order: [Stimulus], at: Int) -> Repeat {
  @repeats[order[at].condition] else panic("only a repeat's trial looks for a first showing")
}

// Returns the start and end of the stretch where a repeat's trial at `at` can be first shown.
fn window(repeat: Repeat, at: Int) -> (Int, Int) {
  (max(at - (repeat.max_lag else at) - 1, 0), max(at - repeat.min_lag, 0))
}

// How many greatest lags away a partner is looked for. With no limit, each failure would take as
// long as the list is.
const max_hops = 16

// Gives a repeat's trial a partner, and returns whether it could. If all of those in its window are
// taken, it takes one from a trial that can find another, and so on (an augmenting path).
fn Pairing.find_partner(edit self, order: [Stimulus], stray: Int) -> Bool {
  // Each trial that's looking, and where in this list the one that wants its partner is.
  var seekers: List<(Int, Int)> = [(stray, 0)], next = 0

  // Each window overlaps an earlier one, so together they're one stretch.
  var low = window(@repeat_at(order, stray), stray).1, high = low
  while seekers.get(next) is some((seeker, _)) {
    repeat = @repeat_at(order, seeker)
    if repeat.max_lag is some(lag) and (seeker - stray).abs() / max_hops > lag { return false }

    (start, end) = window(repeat, seeker)
    while start < low or high < end {
      first = if start < low { low - 1 } else { high }
      (low, high) = (min(low, first), max(high, first + 1))
      if order[first].condition != repeat.source { continue }

      holder = @partners[first] else {
        @hand_on(seekers, next, first)
        return true
      }

      seekers.push((holder, next))
    }

    next += 1
  }

  false
}

// Gives a free trial to the seeker that found it, whose partner goes to the one that wanted that.
fn Pairing.hand_on(edit self, seekers: [(Int, Int)], finder: Int, found: Int) {
  var index = finder, free: Int? = found
  while free is some(first) {
    (seeker, wanted_by) = seekers[index]
    free = @partners[seeker]
    @join(first, seeker)
    index = wanted_by
  }
}

// How many of the strays that a move leaves in place look for a partner again.
const retries = 4

// Catches up with moves that have just been made in the order. If that would leave more than
// `max_strays`, it changes nothing and returns false.
pub fn Pairing.follow(edit self, order: [Stimulus], moves: [Move], max_strays: Int) -> Bool {
  @journal.clear()
  var seekers = @carry_pairs(order, moves), strays = List<Int>()
  for index, stray in @strays {
    at = destination(moves, stray)
    if at != stray or index < retries { seekers.push(at) } else { strays.push(at) }
  }

  for seeker in seekers {
    if not @find_partner(order, seeker) { strays.push(seeker) }
    if strays.size > max_strays {
      while @journal.pop() is some((at, partner)) { @partners[at] = partner }
      return false
    }
  }

  @strays = strays
  true
}

// Moves the pairs with their trials, and returns the repeats' trials whose lags that has broken.
fn Pairing.carry_pairs(edit self, order: [Stimulus], moves: [Move]) -> List<Int> {
  var pairs = List<(Int, Int)>(), broken = List<Int>()
  for move in moves {
    for (start, end) in [(move.start, move.first_end), (move.second_start, move.end)] {
      for at in start..end {
        partner = @partners[at] else continue
        pairs.push((destination(moves, min(at, partner)), destination(moves, max(at, partner))))
        @set(at, none)
        @set(partner, none)
      }
    }
  }

  for (first, second) in pairs {
    if @fits(order, first, second) { @join(first, second) } else { broken.push(second) }
  }

  broken
}

fn destination(moves: [Move], from: Int) -> Int {
  var at = from
  for move in moves { at = move.inverse().source(at) }
  at
}

// How many times each pair is drawn again.
const redraws = 20

// Draws the pairs at random from those that the order allows, so that the lags have no pattern.
pub fn Pairing.shuffle(edit self, order: [Stimulus], edit rng: random.Rng) {
  var places = List.filled(@repeats.size, List<Int>())
  for at, stimulus in order { places[stimulus.condition].push(at) }

  for _ in 0..redraws {
    for second, stimulus in order {
      repeat = @repeats[stimulus.condition] else continue
      first = @partners[second] else continue
      (start, end) = window(repeat, second)
      sources = places[repeat.source]
      allowed =
        sources[sources.partition_point(at => at < start)..sources.partition_point(at => at < end)]
      drawn = rng.choice(allowed) else panic("a trial's partner is in its window")
      if @partners[drawn] is some(holder) {
        if not @fits(order, first, holder) { continue }
        @join(first, holder)
      } else {
        @set(first, none)
      }

      @join(drawn, second)
      @journal.clear()
    }
  }
}

// Deals out the slots of the sources and repeats afresh, so that partners have the same one. There
// have to be no strays.
pub fn Pairing.assign_slots(self, design: Design, edit order: [Stimulus]) {
  var next_slots = design.first_slots()
  is_source = List.filled_by(@repeats.size, condition => design.repeated_count(condition) > 0)
  for first in 0..order.size {
    if not is_source[order[first].condition] { continue }

    last = @partners[first] else first
    edit slot = next_slots[order[last].condition]
    order[first].picture = slot
    order[last].picture = slot
    slot += 1
  }
}
