// Searches for an order that keeps the rules.
//
// It pursues one goal at a time, and never gives up ground on an earlier one. Its effort is counted
// in moves and not in time, so that a seed gives the same order on any machine.
//
// Here a stimulus's picture is a slot, numbered through the conditions, which the caller fills.

import random
import ./design { Design }
import ./moves
import ./strain { Gauge }
import ./trial { Stimulus }

// In order of priority.
type Goal = required | preferred

// `costs` has how far the order is from each goal.
type Draft { order: List<Stimulus>, costs: [Int; 2] }

type Search { draft: Draft, block_size: Int, gauges: [Gauge; 2], rng: random.Rng }

// How many moves in a row, for each trial, may fail to help before the search is stuck.
const patience = 40

// How many times in a row it shakes a stuck order to no avail before it settles for its best.
const max_shakes = 12

// How many moves, for each trial, are tried to randomize an order that wasn't a shuffle.
const stirs = 100

// Returns the best order that it finds, which may still break a rule. `previous` is the order of
// the participant before, if there was one.
pub fn find_order(design: Design, previous: [Stimulus], edit rng: random.Rng) -> List<Stimulus> {
  var shuffled = evenly_spread(design)
  rng.shuffle(edit shuffled)
  var best = keep_rules(design, shuffled, edit rng)

  // A shuffle is the fairest start, but tight rules can be out of its reach. The last resort means
  // that once one participant has a list, a study can always be extended.
  for start in [evenly_spread(design), copy previous] {
    if best.draft.costs == [0, 0] or start.is_empty() { break }

    var search = keep_rules(design, start, edit rng)
    if search.draft.costs < best.draft.costs {
      search.stir()
      best = search
    }
  }

  best.draft.order
}

// Spaces each condition's trials evenly, and cycles through its pictures.
fn evenly_spread(design: Design) -> List<Stimulus> {
  var placed = List<(F64, Stimulus)>(), first_slot = 0
  for index, condition in design.conditions {
    for i in 0..condition.trials {
      stimulus = Stimulus { condition: index, picture: first_slot + i % condition.picture_count() }
      placed.push(((F64(i) + 0.5) / F64(condition.trials), stimulus))
    }

    first_slot += condition.picture_count()
  }

  placed.sorted_by(each_one => each_one.0).map(each_one => each_one.1)
}

fn keep_rules(design: Design, take order: List<Stimulus>, edit rng: random.Rng) -> Search {
  var gauges = [Gauge.new(design, :required), Gauge.new(design, :preferred)]
  costs = [gauges[0].total(order), gauges[1].total(order)]
  var search = Search {
    draft: Draft { order, costs },
    block_size: design.block_size(),
    gauges,
    rng: random.new(rng.next()),
  }

  search.pursue(:required)
  if search.cost(:required) == 0 { search.pursue(:preferred) }
  search
}

fn Search.cost(self, goal: Goal) -> Int { @draft.costs[Int(goal)] }

// Gets as close to a goal as it can.
fn Search.pursue(edit self, goal: Goal) {
  @descend(goal)
  var shakes = 0
  while @cost(goal) > 0 and shakes < max_shakes {
    best = @draft
    for _ in 0..1 << shakes { @try_move(Int(goal)) }
    @descend(goal)

    gain = best.costs[Int(goal)] - @cost(goal)
    shakes = if gain > 0 { 0 } else { shakes + 1 }
    if gain < 0 { @draft = best }
  }
}

// Takes moves that do no harm, until the goal is met or they stop helping.
fn Search.descend(edit self, goal: Goal) {
  var idle = 0
  while @cost(goal) > 0 and idle < patience * @draft.order.size {
    before = @cost(goal)
    @try_move(Int(goal) + 1)
    idle = if @cost(goal) < before { 0 } else { idle + 1 }
  }
}

fn Search.stir(edit self) {
  for _ in 0..stirs * @draft.order.size { @try_move(Int(Goal.preferred) + 1) }
}

// Draws a move, and makes it unless it would set back one of the first `guarded` goals.
fn Search.try_move(edit self, guarded: Int) {
  anchor = @rng.below(@draft.order.size + 1)
  move = moves.propose(@draft.order, @block_size, anchor, edit @rng) else return

  var changes = [0, 0]
  for goal in 0..2 {
    changes[goal] = @gauges[goal].change(@draft.order, move)
    if goal < guarded and changes[goal] > 0 { return }
  }

  move.apply(edit @draft.order)
  for goal, change in changes { @draft.costs[goal] += change }
}
