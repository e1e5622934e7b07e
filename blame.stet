// Chooses the repeat or rule that a refusal names, by searching again for parts of the design.

import random
import ./design { Design, Repeat }
import ./starts { even_start, order_if_accepted }
import ./strain { Gauge }
import ./trial { Stimulus }

pub type Obstacle = repeat(Size) | rule(Size)

type RefusedRepeat { condition: Size }

// The design is refused with its rules up to and including `rule`, and accepted with just the first
// `accepted_rules` of them.
type Suspect { rule: Size, accepted_rules: Size }

// For a design that `find_order` has failed with these random numbers, returns a repeat or required
// rule that it can't keep along with those before it, though it keeps those without it. The failed
// order doesn't show that, since it may break a harmless rule to come closer to an impossible one.
pub fn find_obstacle(design: Design, rng: random.Rng) -> Obstacle {
  order = add_lags(design, rng) catch RefusedRepeat(refused) { return :repeat(refused.condition) }
  confirm(design, add_rules(design, order, rng), rng)
}

// Leaves out the rules, and limits the lags of one more repeat at a time. Returns an order that
// keeps them all.
fn add_lags(design: Design, rng: random.Rng) -> List<Stimulus> fails RefusedRepeat {
  // With no limits on its lags, a repeat fits into any order of the other trials.
  var so_far = with_first_rules(design, 0)
  for edit condition in so_far.conditions {
    condition.repeat = condition.repeat.map(repeat => Repeat { source: repeat.source, min_lag: 0 })
  }

  var spare_rng = copy rng
  var order = even_start(so_far, edit spare_rng)
  for index, condition in design.conditions {
    if condition.repeat is none { continue }

    // If there's nothing else left to blame, it needs no search.
    refused = RefusedRepeat { condition: index }
    if index == last_repeat(design) and last_required_rule(design) is none { fail refused }

    so_far.conditions[index] = condition
    order = order_if_accepted(so_far, rng) else fail refused
  }

  order
}

// Adds one rule at a time to an order that keeps the lags, until a search fails. To save time, it
// passes over each rule that the latest order happens to keep.
fn add_rules(design: Design, take start: List<Stimulus>, rng: random.Rng) -> Suspect {
  last = last_required_rule(design) else panic("only a repeat or a required rule is ever refused")
  var order = start, accepted_rules = 0
  for rule in 0..last {
    so_far = with_first_rules(design, rule + 1)
    var gauge = Gauge.new(so_far, :required)
    if gauge.total(order) == 0 { continue }

    order = order_if_accepted(so_far, rng) else return Suspect { rule, accepted_rules }
    accepted_rules = rule + 1
  }

  Suspect { rule: last, accepted_rules }
}

// A search might have failed on a rule that was passed over. So this goes back from the suspect,
// to a required rule whose earlier rules are accepted.
fn confirm(design: Design, suspect: Suspect, rng: random.Rng) -> Obstacle {
  for rule in reverse 0..suspect.rule + 1 {
    if design.rules[rule].strength is :preferred { continue }
    if rule == suspect.accepted_rules { return :rule(rule) }
    if order_if_accepted(with_first_rules(design, rule), rng) is not none { return :rule(rule) }
  }

  :repeat(last_repeat(design) else panic("with no repeats or required rules, any order is valid"))
}

fn with_first_rules(design: Design, count: Int) -> Design {
  Design { ..design, rules: design.rules[..count] }
}

fn last_repeat(design: Design) -> Size? {
  design.conditions.find_last_where(condition => condition.repeat is not none)
}

fn last_required_rule(design: Design) -> Size? {
  design.rules.find_last_where(rule => rule.strength is :required)
}
