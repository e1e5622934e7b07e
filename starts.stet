// Finds a participant's order, by choosing which orders the search starts from. The usual starts
// are shuffles, an even spread and the previous participant's order. If those fail, it falls back
// on other attempts.

import random
import ./design { Design, Rests }
import ./phases { Layout, weave_phases }
import ./search { Aim, Search, Targets, keep_rules }
import ./spacing { Rule, Spacing }
import ./trial { Stimulus }
import ./weave { weave }

// A design is hard if its first participant got no valid order from the usual starts, with or
// without its rests. Those are slow to fail, so the later participants skip them.
pub data Found { order: List<Stimulus> = [], is_hard: Bool = false }

// In a short list, no move may lead from one valid order to a better one. So the search starts
// afresh, with as many more shuffles as fit in this many trials.
const restart_trials = 200

// The starts in phases are as many as fit in this many trials, from one to eight of each layout.
const phased_trials = 2400

type Method = usual | without_rests | in_phases

// The attempts to find a valid order. Each method has a strict attempt too, which gives any
// preferred rules the chance that they'd have if they were required. A design is hard if it has no
// valid order by the time it gets to a row that `means_hard`.
//
// All of them start from the same random numbers, so whether one succeeds doesn't depend on which
// came before it. That's why `find_order`, which goes down the rows, accepts the same designs as
// `order_if_accepted`, which goes by `speed_rank`. Rules 9 and 10 in NOTES.md need them to agree.
//
// Studies under way depend on the orders that their seeds give, so a new attempt has to come last
// in both.
table Attempt          | method: Method | is_strict: Bool | means_hard: Bool | speed_rank: Int {
  usual                | :usual         | false           | false            | 3
  without_rests        | :without_rests | false           | false            | 2
  strict_in_phases     | :in_phases     | true            | true             | 4
  strict_without_rests | :without_rests | true            | true             | 5
  strict_usual         | :usual         | true            | true             | 6
  in_phases            | :in_phases     | false           | true             | 1
}

const fallbacks: List<Attempt> = Attempt.all.filter(attempt => attempt is not :usual)
const quickest_first: List<Attempt> = Attempt.all.sorted_by(attempt => attempt.speed_rank)

// Returns a valid order if this attempt finds one, with no thought for balance.
fn Attempt.valid_order(self, design: Design, rng: random.Rng) -> List<Stimulus>? {
  if not @is_strict { return @method.valid_order(design, rng) }
  if design.rules.all(rule => rule.strength is :required) { return none }
  @method.valid_order(all_required(design), rng)
}

// Only a first list gets the strict attempts, since the later ones can build on its order.
fn Attempt.is_needed(self, best: Search, is_first: Bool) -> Bool {
  if @is_strict { is_first and not best.keeps_all() } else { not best.is_valid() }
}

fn Method.valid_order(self, design: Design, rng: random.Rng) -> List<Stimulus>? {
  if design.rules.any(rule => rule.strength is :required and is_too_crowded(design, rule.spacing)) {
    return none
  }

  match self {
    :usual => order_from_usual_starts(design, rng)
    :without_rests => order_without_rests(design, rng)
    :in_phases => order_in_phases(design, rng)
  }
}

// Returns the best order that it finds, which may still break a lag or a rule. `previous` is what
// the participant before got, and has no order for the first.
pub fn find_order(
  design: Design,
  targets: Targets,
  previous: Found,
  edit rng: random.Rng,
) -> Found {
  aim = Aim.balance(design, targets)
  rng_at_start = copy rng
  if previous.is_hard {
    start = order_in_phases(all_required(design), rng_at_start) else previous.order
    return Found { order: build_on(design, aim, start, edit rng).finish(design), is_hard: true }
  }

  // The usual attempt balances as it goes. A fallback only gives a valid order, to build on.
  var best = best_of_usual_starts(design, aim, previous.order, edit rng), is_hard = false
  for attempt in fallbacks {
    if attempt.means_hard and not best.is_valid() { is_hard = true }
    if not attempt.is_needed(best, is_first: previous.order.is_empty()) { continue }

    start = attempt.valid_order(design, rng_at_start) else continue
    best = build_on(design, aim, start, edit rng)
  }

  Found { order: best.finish(design), is_hard }
}

// Returns a valid order just when `find_order` would for a first participant, but takes less time.
pub fn order_if_accepted(design: Design, rng: random.Rng) -> List<Stimulus>? {
  for attempt in quickest_first {
    if attempt.valid_order(design, rng) is some(order) { return order }
  }

  none
}

fn build_on(design: Design, aim: Aim, take start: List<Stimulus>, edit rng: random.Rng) -> Search {
  var search = keep_rules(design, aim, start, edit rng)
  search.stir()
  search.balance()
  search
}

// Whether the list is too short to keep a rule in any order, which a search is slow to find out.
fn is_too_crowded(design: Design, spacing: Spacing) -> Bool {
  condition = design.conditions[spacing.subject()]
  others = design.trial_count() - condition.trials
  match spacing {
    :max_run(run) => (condition.trials - 1) / run.trials > others
    :gap(gap) => gap.first == gap.second and condition.trials - 1 > others / gap.trials
    :picture_gap(gap) => {
      // One picture is first shown after all of the others, and then has to fit in its showings.
      room = design.trial_count() - condition.picture_count()
      condition.showings > 1 and gap.trials >= room / (condition.showings - 1)
    }
  }
}

fn order_from_usual_starts(design: Design, rng_at_start: random.Rng) -> List<Stimulus>? {
  var rng = copy rng_at_start
  search = best_of_usual_starts(design, Aim.validity(design), [], edit rng)
  if search.is_valid() { search.finish(design) } else { none }
}

// Rests don't affect the rules, but they do limit the moves. With the same random numbers, this
// finds an order whenever the design would have had one without its rests.
fn order_without_rests(design: Design, rng: random.Rng) -> List<Stimulus>? {
  if design.rests == binding_rests(design) { return none }
  order_from_usual_starts(essentials(design), rng)
}

// Looks for a valid order near starts that are in phases, which a full search would undo.
fn order_in_phases(design: Design, rng_at_start: random.Rng) -> List<Stimulus>? {
  bare = essentials(design)
  if not phases.could_help(bare) { return none }

  aim = Aim.validity(bare)
  var rng = copy rng_at_start
  for _ in 0..(phased_trials / design.trial_count()).clamp(1, 8) {
    for layout in Layout.all {
      start = weave_phases(bare, evenly_spread(bare, edit rng), layout, edit rng)
      var search = Search.new(bare, aim, start, edit rng)
      search.mend_gently()
      if search.is_valid() { return search.finish(design) }
    }
  }

  none
}

fn all_required(design: Design) -> Design {
  Design { ..design, rules: design.rules.map(rule => Rule { ..rule, strength: :required }) }
}

// Returns the design with only what bears on which orders are valid.
fn essentials(design: Design) -> Design {
  rules = design.rules.filter(rule => rule.strength is :required)
  Design { ..design, rules, rests: binding_rests(design) }
}

// Rests only bear on which orders are valid if an opener has to follow each.
fn binding_rests(design: Design) -> Rests? {
  if design.opener is none { none } else { design.rests }
}

fn best_of_usual_starts(
  design: Design,
  aim: Aim,
  previous: [Stimulus],
  edit rng: random.Rng,
) -> Search {
  var best = from_shuffle(design, aim, edit rng)
  for _ in 0..restart_trials / design.trial_count() {
    if best.keeps_all() and best.is_balanced() { break }

    search = from_shuffle(design, aim, edit rng)
    if search.is_better_than(best) { best = search }
  }

  // A shuffle is the fairest start, but tight rules can be out of its reach. The last resort means
  // that once one participant has a list, the next can have a stirred version of it.
  for start in [even_start(design, edit rng), copy previous] {
    if best.keeps_all() or start.is_empty() { break }

    var search = keep_rules(design, aim, start, edit rng)
    if search.strain() < best.strain() {
      search.stir()
      search.balance()
      best = search
    }
  }

  best
}

fn from_shuffle(design: Design, aim: Aim, edit rng: random.Rng) -> Search {
  var order = evenly_spread(design, edit rng)
  rng.shuffle(edit order)
  var search = keep_rules(design, aim, weave(design, order, :drawn, edit rng), edit rng)
  search.balance()
  search
}

// Returns a start whose conditions are evenly spread, and whose pictures come back in blocks.
pub fn even_start(design: Design, edit rng: random.Rng) -> List<Stimulus> {
  weave(design, evenly_spread(design, edit rng), :blocks, edit rng)
}

// Spaces each condition's trials evenly from a random start, or the opener's from the very start,
// and cycles through its pictures. It leaves the first showings of those that come back to `weave`.
fn evenly_spread(design: Design, edit rng: random.Rng) -> List<Stimulus> {
  first_slots = design.first_slots()
  var placed = List<(F64, Stimulus)>()
  for index, condition in design.conditions {
    offset = if index == design.opener { 0.0 } else { rng.float() }
    trials = condition.trials - design.repeated_count(index)
    for i in 0..trials {
      slot = first_slots[index] + i % condition.picture_count()
      placed.push(((F64(i) + offset) / F64(trials), Stimulus { condition: index, picture: slot }))
    }
  }

  placed.sorted_by(((time, _)) => time).map(((_, stimulus)) => stimulus)
}
