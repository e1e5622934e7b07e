// Improves an order until it keeps the lags and the rules, and balances what follows what.
//
// It pursues one goal at a time, and never gives up ground on an earlier one. Its effort is counted
// in moves and not in time, so that a seed gives the same order on any machine.
//
// An opener isn't one of the goals. Every start has it in place, and no move may take it away.
//
// Here a stimulus's picture is a slot, numbered through the conditions, which the caller fills.

import random
import ./design { Design }
import ./moves { Move }
import ./pairing { Pairing }
import ./skew { Scale, Shift }
import ./strain { Gauge }
import ./trial { Stimulus }

// The count to aim at for each pair, at `first * conditions + second`.
pub data Targets {
  // One participant's fair share.
  own: List<F64>,
  // What would bring the group so far to its fair share.
  group: List<F64>,
}

// In order of priority.
type Goal = lags | required | preferred | own_balance | group_balance

// The first few goals. A move is given those that it mustn't set back, which are called guarded.
type Goals { count: Int }

const no_goals = Goals { count: 0 }

fn Goals.before(goal: Goal) -> Goals { Goals { count: Int(goal) } }

fn Goals.through(goal: Goal) -> Goals { Goals { count: Int(goal) + 1 } }

fn Goals.has(self, goal: Goal) -> Bool { Int(goal) < @count }

// What a search is after. One that only wants a valid order goes the same way as any other until it
// has one, and then stops.
pub type Aim { is_validity_enough: Bool, own_scale: Scale, group_scale: Scale }

pub fn Aim.balance(design: Design, targets: Targets) -> Aim {
  Aim {
    is_validity_enough: false,
    own_scale: Scale.new(design, targets.own),
    group_scale: Scale.new(design, targets.group),
  }
}

pub fn Aim.validity(design: Design) -> Aim {
  scale = Scale.indifferent(design)
  Aim { is_validity_enough: true, own_scale: scale, group_scale: scale }
}

// `costs` has how far the order is from each goal. There's a pairing if the design has repeats.
type Draft { order: List<Stimulus>, pairing: Pairing?, pair_counts: List<Int>, costs: [Int; 5] }

pub type Search {
  draft: Draft,
  block_size: Int,
  opener: Int?,
  required_gauge: Gauge,
  preferred_gauge: Gauge,
  aim: Aim,
  rng: random.Rng,
}

// How many sweeps in a row may fail to help before the search is stuck. A sweep tries as many moves
// as there are trials.
const patience = 40

// How many times in a row it shakes a stuck order to no avail before it settles for its best.
const max_shakes = 12

// How many sweeps randomize an order that wasn't a shuffle.
const stirs = 100

pub fn keep_rules(
  design: Design,
  aim: Aim,
  take order: List<Stimulus>,
  edit rng: random.Rng,
) -> Search {
  var search = Search.new(design, aim, order, edit rng)
  search.pursue(:lags)
  if search.cost(:lags) == 0 { search.pursue(:required) }
  if search.is_valid() and not search.keeps_all() { search.pursue(:preferred) }
  search
}

pub fn Search.new(
  design: Design,
  aim: Aim,
  take order: List<Stimulus>,
  edit rng: random.Rng,
) -> Search {
  var required_gauge = Gauge.new(design, :required), preferred_gauge = Gauge.new(design, :preferred)
  pair_counts = aim.own_scale.count(order)
  pairing = if design.has_repeats() { some(Pairing.new(design, order)) } else { none }
  costs = [
    Int(pairing?.strays.size else 0),
    required_gauge.total(order),
    preferred_gauge.total(order),
    aim.own_scale.total(pair_counts),
    aim.group_scale.total(pair_counts),
  ]
  Search {
    draft: Draft { order, pairing, pair_counts, costs },
    block_size: design.block_size(),
    opener: design.opener,
    required_gauge,
    preferred_gauge,
    aim: copy aim,
    rng: random.new(rng.next()),
  }
}

fn Search.cost(self, goal: Goal) -> Int { @draft.costs[Int(goal)] }

pub fn Search.strain(self) -> (Int, Int, Int) {
  (@cost(:lags), @cost(:required), @cost(:preferred))
}

pub fn Search.is_valid(self) -> Bool { @cost(:lags) == 0 and @cost(:required) == 0 }

// Whether the order keeps the lags, and every rule that the search is after.
pub fn Search.keeps_all(self) -> Bool {
  @is_valid() and (@aim.is_validity_enough or @cost(:preferred) == 0)
}

// Whether the list itself is balanced, whatever the group is.
pub fn Search.is_balanced(self) -> Bool { @cost(:own_balance) == 0 }

pub fn Search.is_better_than(self, other: Search) -> Bool { @draft.costs < other.draft.costs }

// Returns the order, after settling which picture each trial of a repeat shows.
pub fn Search.finish(take self, design: Design) -> List<Stimulus> {
  var draft = take @draft, rng = copy @rng
  if edit draft.pairing is some(pairing) and pairing.strays.is_empty() {
    pairing.shuffle(draft.order, edit rng)
    pairing.assign_slots(design, edit draft.order)
  }

  draft.order
}

// Looks for a valid order nearby. It doesn't shake this one, or break a rule to keep a lag.
pub fn Search.mend_gently(edit self) {
  guarded = Goals.through(:required)
  @descend(:lags, guarded)
  if @cost(:lags) == 0 { @descend(:required, guarded) }
}

pub fn Search.balance(edit self) {
  if not @is_valid() { return }
  @pursue(:own_balance)
  @pursue(:group_balance)
}

// Gets as close to a goal as it can.
fn Search.pursue(edit self, goal: Goal) {
  @descend(goal, Goals.through(goal))
  var shakes = 0
  while @cost(goal) > 0 and shakes < max_shakes {
    best = @draft
    for _ in 0..min(1 << shakes, 8 * @draft.order.size) { @try_move(Goals.before(goal)) }
    @descend(goal, Goals.through(goal))

    gain = best.costs[Int(goal)] - @cost(goal)
    shakes = if gain > 0 { 0 } else { shakes + 1 }
    if gain < 0 { @draft = best }
  }
}

// Takes moves that set back no guarded goal, until this one is met or they stop helping.
fn Search.descend(edit self, goal: Goal, guarded: Goals) {
  var idle = 0
  while @cost(goal) > 0 and idle < patience {
    // The spots go stale as the order changes, and finding them costs about as much as one sweep.
    spots = @weak_spots(goal)
    before = @cost(goal)
    for _ in 0..@draft.order.size {
      @try_move(guarded, spots)
      if @cost(goal) == 0 { return }
    }

    idle = if @cost(goal) < before { 0 } else { idle + 1 }
  }
}

// Returns the places where a cut is likeliest to help with a goal, if any are known.
fn Search.weak_spots(self, goal: Goal) -> List<Int> {
  match goal {
    :lags => @draft.pairing?.strays else []
    :required | :preferred => []
    :own_balance => @aim.own_scale.weak_spots(@draft.order, @draft.pair_counts)
    :group_balance => @aim.group_scale.weak_spots(@draft.order, @draft.pair_counts)
  }
}

pub fn Search.stir(edit self) {
  for _ in 0..stirs * @draft.order.size { @try_move(Goals.through(:preferred)) }
}

// Draws a move, and makes it unless it would set back a guarded goal.
// It usually cuts at one of the spots, if there are any.
fn Search.try_move(edit self, guarded: Goals, spots: [Int] = []) {
  size = @draft.order.size
  spot = if @rng.below(4) > 0 { @rng.choice(spots) } else { none }
  anchor = spot else @rng.below(size + 1)
  if @draft.pairing is some(pairing)
      and anchor < size
      and pairing.partners[anchor] is some(partner) {
    if @rng.below(4) == 0 { return @try_twins(guarded, anchor, partner) }
  }

  span = if @draft.pairing is none { size } else { moves.draw_span(size, edit @rng) }
  move = moves.propose(@draft.order, @block_size, anchor, span, edit @rng) else return
  if not @keeps_openings(move) { return }

  shift = @shift(move)
  changes = @judge(move, shift, guarded) else return
  move.apply(edit @draft.order)
  if not @draft.follow([move], guarded) {
    move.inverse().apply(edit @draft.order)
    return
  }

  @draft.record(shift, changes)
}

// Like `try_move`, for both showings of a picture. The second swap can only be judged once the
// first has been made, so they're both made, and undone if they do harm.
fn Search.try_twins(edit self, guarded: Goals, at: Int, partner: Int) {
  twins = moves.propose_twins(@draft.order.size, at, partner, edit @rng) else return
  before = @draft.costs
  var keeps_openings = true
  for move in twins {
    keeps_openings = keeps_openings and @keeps_openings(move)
    @force(move)
  }

  is_harmful = Goal.all.any(goal => guarded.has(goal) and @cost(goal) > before[Int(goal)])
  if is_harmful or not keeps_openings or not @draft.follow(twins, guarded) {
    for move in reverse twins { @force(move.inverse()) }
  }
}

fn Search.keeps_openings(self, move: Move) -> Bool {
  opener = @opener else return true
  move.keeps_openings(@draft.order, opener, @block_size)
}

// Returns the pairs that a move would change, unless they don't matter.
fn Search.shift(self, move: Move) -> Shift {
  if @aim.is_validity_enough { Shift {} } else { @aim.own_scale.shift(@draft.order, move) }
}

// Makes a move whatever it costs, and leaves the pairing to the caller.
fn Search.force(edit self, move: Move) {
  shift = @shift(move)
  changes = @judge(move, shift, no_goals) else panic("no goal is guarded")
  move.apply(edit @draft.order)
  @draft.record(shift, changes)
}

// Returns what a move would add to each cost but that of the lags, or none if it would set back a
// guarded goal.
fn Search.judge(edit self, move: Move, shift: Shift, guarded: Goals) -> [Int; 5]? {
  // The cheapest goals to judge come first.
  own = @aim.own_scale.change(@draft.pair_counts, shift)
  if own > 0 and guarded.has(:own_balance) { return none }

  group = @aim.group_scale.change(@draft.pair_counts, shift)
  if group > 0 and guarded.has(:group_balance) { return none }

  required = @required_gauge.change(@draft.order, move)
  if required > 0 and guarded.has(:required) { return none }

  preferred = @preferred_gauge.change(@draft.order, move)
  if preferred > 0 and guarded.has(:preferred) { return none }

  [0, required, preferred, own, group]
}

fn Draft.record(edit self, shift: Shift, changes: [Int; 5]) {
  shift.apply(edit @pair_counts)
  for goal, change in changes { @costs[goal] += change }
}

// Brings any pairing up to date with these moves, unless the lags are guarded and would be set
// back.
fn Draft.follow(edit self, made: [Move], guarded: Goals) -> Bool {
  edit pairing = @pairing else return true
  max_strays = if guarded.has(:lags) { pairing.strays.size } else { @order.size }
  if not pairing.follow(@order, made, max_strays) { return false }

  @costs[Int(Goal.lags)] = pairing.strays.size
  true
}
