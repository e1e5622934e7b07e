// Searches for an order that keeps the lags and the rules, and balances what follows what.
//
// It pursues one goal at a time, and never gives up ground on an earlier one. Its effort is counted
// in moves and not in time, so that a seed gives the same order on any machine.
//
// An opener isn't one of the goals. Every start has it in place, and no move may take it away.
//
// Here a stimulus's picture is a slot, numbered through the conditions, which the caller fills.

import random
import ./design { Design, Repeat, Rests }
import ./moves { Move }
import ./pairing { Pairing }
import ./phases { Layout, weave_phases }
import ./skew { Scale, Shift }
import ./spacing { Rule, Spacing }
import ./strain { Gauge }
import ./trial { Stimulus }
import ./weave { weave }

// The count to aim at for each pair, at `first * conditions + second`.
pub data Targets {
  // One participant's fair share.
  own: List<F64>,
  // What would bring the group so far to its fair share.
  group: List<F64>,
}

// A design is hard if its first participant got no valid order from the usual starts. Those are
// slow to fail, so the later participants skip them.
pub data Found { order: List<Stimulus> = [], is_hard: Bool = false }

// In order of priority. `tool` says which of the search's gauges, or of its scales, measures it.
// The lags are measured by the draft's pairing.
table Goal      | tool: Int {
  lags          | 0
  required      | 0
  preferred     | 1
  own_balance   | 0
  group_balance | 1
}

// What a search is after. One that only wants a valid order goes the same way as any other until it
// has one, and then stops.
data Aim { is_validity_enough: Bool, scales: [Scale; 2] }

fn Aim.validity(design: Design) -> Aim {
  scale = Scale.indifferent(design)
  Aim { is_validity_enough: true, scales: [scale, scale] }
}

// `costs` has how far the order is from each goal. There's a pairing if the design has repeats.
type Draft { order: List<Stimulus>, pairing: Pairing?, pair_counts: List<Int>, costs: [Int; 5] }

type Search {
  draft: Draft,
  block_size: Int,
  opener: Int?,
  gauges: [Gauge; 2],
  aim: Aim,
  rng: random.Rng,
}

// How many sweeps in a row may fail to help before the search is stuck. A sweep tries as many moves
// as there are trials.
const patience = 40

// How many times in a row it shakes a stuck order to no avail before it settles for its best.
const max_shakes = 12

// In a short list, no move may lead from one valid order to a better one. So the search starts
// afresh, with as many more shuffles as fit in this many trials.
const restart_trials = 200

// How many sweeps randomize an order that wasn't a shuffle.
const stirs = 100

// The starts in phases are as many as fit in this many trials, from one to eight of each layout.
const phased_trials = 2400

type Method = usual | without_rests | in_phases

// The attempts to find a valid order. Each method has a strict attempt too, which gives any
// preferred rules the chance that they'd have if they were required. A design is hard if it has no
// valid order by the time it gets to a row that `means_hard`.
//
// All of them start from the same random numbers, so whether one succeeds doesn't depend on which
// came before it. That's why `find_order`, which goes down the rows, accepts the same designs as
// `order_if_accepted`, which goes by `speed_rank`. Rules 9 and 10 in NOTES.md need them to agree.
//
// Studies under way depend on the orders that their seeds give, so a new attempt has to come last
// in both.
table Attempt          | method: Method | is_strict: Bool | means_hard: Bool | speed_rank: Int {
  usual                | :usual         | false           | false            | 3
  without_rests        | :without_rests | false           | false            | 2
  strict_in_phases     | :in_phases     | true            | true             | 4
  strict_without_rests | :without_rests | true            | true             | 5
  strict_usual         | :usual         | true            | true             | 6
  in_phases            | :in_phases     | false           | true             | 1
}

const fallbacks: List<Attempt> = Attempt.all.filter(attempt => attempt is not :usual)
const quickest_first: List<Attempt> = Attempt.all.sorted_by(attempt => attempt.speed_rank)

// Returns a valid order if this attempt finds one, with no thought for balance.
fn Attempt.valid_order(self, design: Design, rng: random.Rng) -> List<Stimulus>? {
  if not @is_strict { return @method.valid_order(design, rng) }
  if design.rules.all(rule => rule.strength is :required) { return none }
  @method.valid_order(all_required(design), rng)
}

// Only a first list gets the strict attempts, since the later ones can build on its order.
fn Attempt.is_needed(self, best: Search, is_first: Bool) -> Bool {
  if @is_strict { is_first and not best.keeps_all() } else { not best.is_valid() }
}

fn Method.valid_order(self, design: Design, rng: random.Rng) -> List<Stimulus>? {
  if design.rules.any(rule => rule.strength is :required and is_too_crowded(design, rule.spacing)) {
    return none
  }

  match self {
    :usual => order_from_usual_starts(design, rng)
    :without_rests => order_without_rests(design, rng)
    :in_phases => order_in_phases(design, rng)
  }
}

// Returns the best order that it finds, which may still break a lag or a rule. `previous` is what
// the participant before got, and has no order for the first.
pub fn find_order(
  design: Design,
  targets: Targets,
  previous: Found,
  edit rng: random.Rng,
) -> Found {
  scales = [Scale.new(design, targets.own), Scale.new(design, targets.group)]
  aim = Aim { is_validity_enough: false, scales }
  rng_at_start = copy rng
  if previous.is_hard {
    start = order_in_phases(all_required(design), rng_at_start) else previous.order
    return Found { order: build_on(design, aim, start, edit rng).finish(design), is_hard: true }
  }

  // The usual attempt balances as it goes. A fallback only gives a valid order, to build on.
  var best = best_of_usual_starts(design, aim, previous.order, edit rng), is_hard = false
  for attempt in fallbacks {
    if attempt.means_hard and not best.is_valid() { is_hard = true }
    if not attempt.is_needed(best, is_first: previous.order.is_empty()) { continue }

    start = attempt.valid_order(design, rng_at_start) else continue
    best = build_on(design, aim, start, edit rng)
  }

  Found { order: best.finish(design), is_hard }
}

// Returns a valid order just when `find_order` would for a first participant, but takes less time.
fn order_if_accepted(design: Design, rng: random.Rng) -> List<Stimulus>? {
  for attempt in quickest_first {
    if attempt.valid_order(design, rng) is some(order) { return order }
  }

  none
}

fn build_on(design: Design, aim: Aim, take start: List<Stimulus>, edit rng: random.Rng) -> Search {
  var search = keep_rules(design, aim, start, edit rng)
  search.stir()
  search.balance()
  search
}

pub type Obstacle = repeat(Size) | rule(Size)

// For a design that `find_order` has failed with these random numbers, returns a repeat or required
// rule that it can't keep along with those before it, though it keeps those without it. The failed
// order doesn't show that, since it may break a harmless rule to come closer to an impossible one.
pub fn find_obstacle(design: Design, rng: random.Rng) -> Obstacle {
  // With no limits on its lags, a repeat fits into any order of the other trials.
  var so_far = Design { ..design, rules: [] }
  for edit condition in so_far.conditions {
    condition.repeat = condition.repeat.map(repeat => Repeat { source: repeat.source, min_lag: 0 })
  }

  last_rule = design.rules.find_last_where(rule => rule.strength is :required)
  last_repeat = design.conditions.find_last_where(condition => condition.repeat is not none)
  var spare_rng = copy rng
  var order = weave(so_far, evenly_spread(design, edit spare_rng), :blocks, edit spare_rng)
  for index, condition in design.conditions {
    if condition.repeat is none { continue }
    if index == last_repeat and last_rule is none { return :repeat(index) }
    so_far.conditions[index] = condition
    order = order_if_accepted(so_far, rng) else return :repeat(index)
  }

  // To save time, it passes over each rule that the latest order happens to keep.
  var suspect = last_rule else panic("only a repeat or a required rule gets an order refused")
  var accepted_rules = 0
  for index, rule in design.rules[..suspect] {
    so_far.rules.push(rule)
    var gauge = Gauge.new(so_far, :required)
    if gauge.total(order) == 0 { continue }

    order = order_if_accepted(so_far, rng) else {
      suspect = index
      break
    }

    accepted_rules = index + 1
  }

  // A search that had to heed one of those might fail, and then that's the one to blame.
  for index, rule in reverse design.rules[..suspect + 1] {
    if rule.strength is :preferred { continue }
    so_far.rules.truncate(index)
    if index == accepted_rules or order_if_accepted(so_far, rng) is not none { return :rule(index) }
  }

  :repeat(last_repeat else panic("with no repeats or required rules, any order is valid"))
}

// Whether the list is too short to keep a rule in any order, which a search is slow to find out.
fn is_too_crowded(design: Design, spacing: Spacing) -> Bool {
  condition = design.conditions[spacing.subject()]
  others = design.trial_count() - condition.trials
  match spacing {
    :max_run(run) => (condition.trials - 1) / run.trials > others
    :gap(gap) => gap.first == gap.second and condition.trials - 1 > others / gap.trials
    :picture_gap(gap) => {
      // One picture is first shown after all of the others, and then has to fit in its showings.
      room = design.trial_count() - condition.picture_count()
      condition.showings > 1 and gap.trials >= room / (condition.showings - 1)
    }
  }
}

fn order_from_usual_starts(design: Design, rng_at_start: random.Rng) -> List<Stimulus>? {
  var rng = copy rng_at_start
  search = best_of_usual_starts(design, Aim.validity(design), [], edit rng)
  if search.is_valid() { search.finish(design) } else { none }
}

// Rests don't affect the rules, but they do limit the moves. With the same random numbers, this
// finds an order whenever the design would have had one without its rests.
fn order_without_rests(design: Design, rng: random.Rng) -> List<Stimulus>? {
  if design.rests == binding_rests(design) { return none }
  order_from_usual_starts(essentials(design), rng)
}

// Looks for a valid order near starts that are in phases. It doesn't shake them, or break a rule to
// keep a lag, since either would undo the phases.
fn order_in_phases(design: Design, rng_at_start: random.Rng) -> List<Stimulus>? {
  bare = essentials(design)
  if not phases.could_help(bare) { return none }

  aim = Aim.validity(bare)
  var rng = copy rng_at_start
  for _ in 0..(phased_trials / design.trial_count()).clamp(1, 8) {
    for layout in Layout.all {
      start = weave_phases(bare, evenly_spread(bare, edit rng), layout, edit rng)
      var search = Search.new(bare, aim, start, edit rng)
      search.descend(:lags, last_guarded: :required)
      if search.cost(:lags) == 0 { search.descend(:required) }
      if search.is_valid() { return search.finish(design) }
    }
  }

  none
}

fn all_required(design: Design) -> Design {
  Design { ..design, rules: design.rules.map(rule => Rule { ..rule, strength: :required }) }
}

// Returns the design with only what bears on which orders are valid.
fn essentials(design: Design) -> Design {
  rules = design.rules.filter(rule => rule.strength is :required)
  Design { ..design, rules, rests: binding_rests(design) }
}

// Rests only bear on which orders are valid if an opener has to follow each.
fn binding_rests(design: Design) -> Rests? {
  if design.opener is none { none } else { design.rests }
}

fn best_of_usual_starts(
  design: Design,
  aim: Aim,
  previous: [Stimulus],
  edit rng: random.Rng,
) -> Search {
  var best = from_shuffle(design, aim, edit rng)
  for _ in 0..restart_trials / design.trial_count() {
    if best.keeps_all() and best.cost(:own_balance) == 0 { break }

    search = from_shuffle(design, aim, edit rng)
    if search.draft.costs < best.draft.costs { best = search }
  }

  // A shuffle is the fairest start, but tight rules can be out of its reach. The last resort means
  // that once one participant has a list, the next can have a stirred version of it.
  for start in [weave(design, evenly_spread(design, edit rng), :blocks, edit rng), copy previous] {
    if best.keeps_all() or start.is_empty() { break }

    var search = keep_rules(design, aim, start, edit rng)
    if search.strain() < best.strain() {
      search.stir()
      search.balance()
      best = search
    }
  }

  best
}

fn from_shuffle(design: Design, aim: Aim, edit rng: random.Rng) -> Search {
  var order = evenly_spread(design, edit rng)
  rng.shuffle(edit order)
  var search = keep_rules(design, aim, weave(design, order, :drawn, edit rng), edit rng)
  search.balance()
  search
}

// Spaces each condition's trials evenly from a random start, or the opener's from the very start,
// and cycles through its pictures. It leaves the first showings of those that come back to `weave`.
fn evenly_spread(design: Design, edit rng: random.Rng) -> List<Stimulus> {
  var placed = List<(F64, Stimulus)>(), first_slot = 0
  for index, condition in design.conditions {
    offset = if index == design.opener { 0.0 } else { rng.float() }
    trials = condition.trials - design.repeated_count(index)
    for i in 0..trials {
      stimulus = Stimulus { condition: index, picture: first_slot + i % condition.picture_count() }
      placed.push(((F64(i) + offset) / F64(trials), stimulus))
    }

    first_slot += design.slot_count(index)
  }

  placed.sorted_by(((time, _)) => time).map(((_, stimulus)) => stimulus)
}

fn keep_rules(
  design: Design,
  aim: Aim,
  take order: List<Stimulus>,
  edit rng: random.Rng,
) -> Search {
  var search = Search.new(design, aim, order, edit rng)
  search.pursue(:lags)
  if search.cost(:lags) == 0 { search.pursue(:required) }
  if search.is_valid() and not search.keeps_all() { search.pursue(:preferred) }
  search
}

fn Search.new(
  design: Design,
  aim: Aim,
  take order: List<Stimulus>,
  edit rng: random.Rng,
) -> Search {
  var gauges = [Gauge.new(design, :required), Gauge.new(design, :preferred)]
  pair_counts = aim.scales[0].count(order)
  pairing = if design.has_repeats() { some(Pairing.new(design, order)) } else { none }
  costs = [
    Int(pairing?.strays.size else 0),
    gauges[0].total(order),
    gauges[1].total(order),
    aim.scales[0].total(pair_counts),
    aim.scales[1].total(pair_counts),
  ]
  Search {
    draft: Draft { order, pairing, pair_counts, costs },
    block_size: design.block_size(),
    opener: design.opener,
    gauges,
    aim: copy aim,
    rng: random.new(rng.next()),
  }
}

fn Search.cost(self, goal: Goal) -> Int { @draft.costs[Int(goal)] }

fn Search.strain(self) -> (Int, Int, Int) { (@cost(:lags), @cost(:required), @cost(:preferred)) }

fn Search.is_valid(self) -> Bool { @cost(:lags) == 0 and @cost(:required) == 0 }

// Whether the order keeps the lags, and every rule that the search is after.
fn Search.keeps_all(self) -> Bool {
  @is_valid() and (@aim.is_validity_enough or @cost(:preferred) == 0)
}

// Returns the order, after settling which picture each trial of a repeat shows.
fn Search.finish(take self, design: Design) -> List<Stimulus> {
  var draft = take @draft, rng = copy @rng
  if edit draft.pairing is some(pairing) and pairing.strays.is_empty() {
    pairing.shuffle(draft.order, edit rng)
    pairing.assign_slots(design, edit draft.order)
  }

  draft.order
}

fn Search.balance(edit self) {
  if not @is_valid() { return }
  @pursue(:own_balance)
  @pursue(:group_balance)
}

// Gets as close to a goal as it can.
fn Search.pursue(edit self, goal: Goal) {
  @descend(goal)
  var shakes = 0
  while @cost(goal) > 0 and shakes < max_shakes {
    best = @draft
    for _ in 0..min(1 << shakes, 8 * @draft.order.size) { @try_move(Int(goal)) }
    @descend(goal)

    gain = best.costs[Int(goal)] - @cost(goal)
    shakes = if gain > 0 { 0 } else { shakes + 1 }
    if gain < 0 { @draft = best }
  }
}

// Takes moves that do no harm, until the goal is met or they stop helping. That's harm to the goal
// and those before it, unless later ones are guarded too.
fn Search.descend(edit self, goal: Goal, last_guarded: Goal? = none) {
  var idle = 0, spots = List<Int>()
  while @cost(goal) > 0 and idle < patience {
    // The spots go stale as the order changes, and finding them costs about as much as one sweep.
    if goal is :own_balance | :group_balance {
      spots = @aim.scales[goal.tool].weak_spots(@draft.order, @draft.pair_counts)
    } else if goal is :lags and @draft.pairing is some(pairing) {
      spots = pairing.strays
    }

    before = @cost(goal)
    for _ in 0..@draft.order.size {
      @try_move(Int(last_guarded else goal) + 1, spots)
      if @cost(goal) == 0 { return }
    }

    idle = if @cost(goal) < before { 0 } else { idle + 1 }
  }
}

fn Search.stir(edit self) {
  for _ in 0..stirs * @draft.order.size { @try_move(Int(Goal.preferred) + 1) }
}

// Draws a move, and makes it unless it would set back one of the first `guarded` goals.
// It usually cuts at one of the spots, if there are any.
fn Search.try_move(edit self, guarded: Int, spots: [Int] = []) {
  size = @draft.order.size
  spot = if @rng.below(4) > 0 { @rng.choice(spots) } else { none }
  anchor = spot else @rng.below(size + 1)
  if @draft.pairing is some(pairing)
      and anchor < size
      and pairing.partners[anchor] is some(partner) {
    if @rng.below(4) == 0 { return @try_twins(guarded, anchor, partner) }
  }

  span = if @draft.pairing is none { size } else { moves.draw_span(size, edit @rng) }
  move = moves.propose(@draft.order, @block_size, anchor, span, edit @rng) else return
  if not @keeps_openings(move) { return }

  shift = @shift(move)
  changes = @judge(move, shift, guarded) else return
  move.apply(edit @draft.order)
  if not @draft.follow([move], guarded) {
    move.inverse().apply(edit @draft.order)
    return
  }

  @draft.record(shift, changes)
}

// Like `try_move`, for both showings of a picture. The second swap can only be judged once the
// first has been made, so they're both made, and undone if they do harm.
fn Search.try_twins(edit self, guarded: Int, at: Int, partner: Int) {
  twins = moves.propose_twins(@draft.order.size, at, partner, edit @rng) else return
  before = @draft.costs
  var keeps_openings = true
  for move in twins {
    keeps_openings = keeps_openings and @keeps_openings(move)
    @force(move)
  }

  is_harmful = Goal.all[..guarded].any(goal => @cost(goal) > before[Int(goal)])
  if is_harmful or not keeps_openings or not @draft.follow(twins, guarded) {
    for move in reverse twins { @force(move.inverse()) }
  }
}

fn Search.keeps_openings(self, move: Move) -> Bool {
  opener = @opener else return true
  move.keeps_openings(@draft.order, opener, @block_size)
}

// Returns the pairs that a move would change, unless they don't matter.
fn Search.shift(self, move: Move) -> Shift {
  if @aim.is_validity_enough { Shift {} } else { @aim.scales[0].shift(@draft.order, move) }
}

// Makes a move whatever it costs, and leaves the pairing to the caller.
fn Search.force(edit self, move: Move) {
  shift = @shift(move)
  changes = @judge(move, shift, 0) else panic("no goal is guarded")
  move.apply(edit @draft.order)
  @draft.record(shift, changes)
}

// Returns what a move would add to each cost but that of the lags, or none if it would set back one
// of the first `guarded` goals.
fn Search.judge(edit self, move: Move, shift: Shift, guarded: Int) -> [Int; 5]? {
  // The cheapest goals to judge come first.
  var changes = [0; 5]
  for goal in [Goal.own_balance, :group_balance, :required, :preferred] {
    changes[Int(goal)] = if goal is :required | :preferred {
      @gauges[goal.tool].change(@draft.order, move)
    } else {
      @aim.scales[goal.tool].change(@draft.pair_counts, shift)
    }

    if Int(goal) < guarded and changes[Int(goal)] > 0 { return none }
  }

  changes
}

fn Draft.record(edit self, shift: Shift, changes: [Int; 5]) {
  shift.apply(edit @pair_counts)
  for goal, change in changes { @costs[goal] += change }
}

// Brings any pairing up to date with these moves, unless the lags are guarded and would be set
// back.
fn Draft.follow(edit self, made: [Move], guarded: Int) -> Bool {
  edit pairing = @pairing else return true
  max_strays = if Int(Goal.lags) < guarded { pairing.strays.size } else { @order.size }
  if not pairing.follow(@order, made, max_strays) { return false }

  @costs[Int(Goal.lags)] = pairing.strays.size
  true
}
