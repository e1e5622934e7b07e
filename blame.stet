// Chooses the repeat or rule that a refusal names.

import random
import ./design { Design, Repeat }
import ./starts { evenly_spread, order_if_accepted }
import ./strain { Gauge }
import ./weave { weave }

pub type Obstacle = repeat(Size) | rule(Size)

// For a design that `find_order` has failed with these random numbers, returns a repeat or required
// rule that it can't keep along with those before it, though it keeps those without it. The failed
// order doesn't show that, since it may break a harmless rule to come closer to an impossible one.
pub fn find_obstacle(design: Design, rng: random.Rng) -> Obstacle {
  // With no limits on its lags, a repeat fits into any order of the other trials.
  var so_far = Design { ..design, rules: [] }
  for edit condition in so_far.conditions {
    condition.repeat = condition.repeat.map(repeat => Repeat { source: repeat.source, min_lag: 0 })
  }

  last_rule = design.rules.find_last_where(rule => rule.strength is :required)
  last_repeat = design.conditions.find_last_where(condition => condition.repeat is not none)
  var spare_rng = copy rng
  var order = weave(so_far, evenly_spread(design, edit spare_rng), :blocks, edit spare_rng)
  for index, condition in design.conditions {
    if condition.repeat is none { continue }
    if index == last_repeat and last_rule is none { return :repeat(index) }
    so_far.conditions[index] = condition
    order = order_if_accepted(so_far, rng) else return :repeat(index)
  }

  // To save time, it passes over each rule that the latest order happens to keep.
  var suspect = last_rule else panic("only a repeat or a required rule gets an order refused")
  var accepted_rules = 0
  for index, rule in design.rules[..suspect] {
    so_far.rules.push(rule)
    var gauge = Gauge.new(so_far, :required)
    if gauge.total(order) == 0 { continue }

    order = order_if_accepted(so_far, rng) else {
      suspect = index
      break
    }

    accepted_rules = index + 1
  }

  // A search that had to heed one of those might fail, and then that's the one to blame.
  for index, rule in reverse design.rules[..suspect + 1] {
    if rule.strength is :preferred { continue }
    so_far.rules.truncate(index)
    if index == accepted_rules or order_if_accepted(so_far, rng) is not none { return :rule(index) }
  }

  :repeat(last_repeat else panic("with no repeats or required rules, any order is valid"))
}
