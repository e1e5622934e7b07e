// Makes an order for the search to start from, in which the conditions come in phases.
//
// A gap from one condition to another is kept if all of the second come first. From a shuffle the
// search can only get there by chance, since a long stretch that's out of place breaks the gap no
// more than a short one does.

import random
import ./design { Design }
import ./pairing { Pairing }
import ./trial { Stimulus }
import ./weave { weave }

// With `mixed`, conditions share a phase if their gaps allow it, and one with no gap to or from
// another is spread over them all. With `apart`, each has its own, which can be the only way for
// its narrow lags to fit.
pub type Layout = mixed | apart

// If the lags don't fit, it tries as many shuffles as fit in this many trials. A very short list
// gets fewer, since it has few orders.
const shuffled_trials = 400_000

// `phases` has each condition's phase, if it has one. `loose` is the design to weave by.
type Phasing { phases: List<Int?>, loose: Design }

// Whether the design has a gap or a lag that phases could help to keep.
pub fn could_help(design: Design) -> Bool { design.has_repeats() or not gaps_of(design).is_empty() }

// Like `weave`, but first sorts the items into phases. They keep their order within each, unless
// the lags fit better in a shuffle.
pub fn weave_phases(
  design: Design,
  items: [Stimulus],
  layout: Layout,
  edit rng: random.Rng,
) -> List<Stimulus> {
  phases = share_phases(design, number_phases(design, layout, edit rng))
  phasing = Phasing { phases, loose: loosen_repeats(design, phases) }
  trials = phasing.add_first_showings(design, items)
  if layout is :mixed and phasing.loose.has_repeats() {
    phasing.weave_until_lags_fit(design, trials, edit rng)
  } else {
    phasing.weave(trials, edit rng)
  }
}

// Gives each repeat that has no phase that of its source.
fn share_phases(design: Design, phases: [Int?]) -> List<Int?> {
  List.filled_by(
    phases.size,
    index => phases[index] else phases[(try design.repeat_of(index)).source],
  )
}

// A repeat that can wait for a later phase than its source's is woven as a plain condition, and
// left for the search to pair. Any other takes its first showings along.
fn loosen_repeats(design: Design, phases: [Int?]) -> Design {
  var loose = copy design
  for index, condition in design.conditions {
    repeat = condition.repeat else continue
    is_later = phases[repeat.source] is some(first) and phases[index] is some(last) and first < last
    if is_later and repeat.allows(max(condition.trials - 1, repeat.min_lag)) {
      loose.conditions[index].repeat = none
    }
  }

  loose
}

// `weave` takes a loosened repeat for a plain condition, so its first showings are added here.
fn Phasing.add_first_showings(self, design: Design, items: [Stimulus]) -> List<Stimulus> {
  var trials = List<Stimulus>()
  for item in items {
    if design.repeat_of(item.condition) is some(repeat) and not @loose.is_repeat(item.condition) {
      trials.push(Stimulus { ..item, condition: repeat.source })
    }

    trials.push(item)
  }

  trials
}

fn Phasing.weave(self, trials: [Stimulus], edit rng: random.Rng) -> List<Stimulus> {
  weave(@loose, sort_by_phase(trials, @phases), :phased, edit rng)
}

// Narrow lags may have to interlock, and then hardly any move of the search's gets closer. It's far
// quicker to weave shuffles until one fits. If none does, this returns the closest.
fn Phasing.weave_until_lags_fit(
  self,
  design: Design,
  take trials: List<Stimulus>,
  edit rng: random.Rng,
) -> List<Stimulus> {
  size = design.trial_count()
  var best = @weave(trials, edit rng)
  var fewest_strays = Pairing.new(design, best).strays.size
  for _ in 0..min(shuffled_trials / size, 2 * size * size) {
    if fewest_strays == 0 { break }

    rng.shuffle(edit trials)
    order = @weave(trials, edit rng)
    strays = Pairing.new(design, order).strays.size
    if strays < fewest_strays { (best, fewest_strays) = (order, strays) }
  }

  best
}

// The trials that have no phase stay where they are.
fn sort_by_phase(trials: [Stimulus], phases: [Int?]) -> List<Stimulus> {
  var places = List<(Int, Int)>(), sorted = copy trials
  for at, trial in trials {
    if phases[trial.condition] is some(phase) { places.push((phase, at)) }
  }

  for index, (_, from) in places.sorted() { sorted[places[index].1] = trials[from] }
  sorted
}

// Returns each condition's phase, if it has one. Where the gaps leave a choice, it's drawn.
fn number_phases(design: Design, layout: Layout, edit rng: random.Rng) -> List<Int?> {
  gaps = gaps_of(design)
  var left = List.filled_by(design.conditions.size, condition => Int(condition))
  left.retain(one => layout is :apart or gaps.any(gap => gap.0 == one or gap.1 == one))
  rng.shuffle(edit left)

  var phases: List<Int?> = List.filled(design.conditions.size, none), number = 0
  while not left.is_empty() {
    // Those that wait for the fewest others go next, so a circle of gaps is cut somewhere. Gaps in
    // both directions don't say which condition is first, unless one is the other's source.
    waits = left.map(one => {
      left.count(other => {
        is_source = design.repeat_of(one)?.source == other
        gaps.has((one, other)) and (is_source or not gaps.has((other, one)))
      })
    })

    var phase = List<Int>()
    for index, one in left {
      is_welcome = phase.all(other => {
        layout is :mixed and not gaps.has((one, other)) and not gaps.has((other, one))
      })

      if is_welcome and waits[index] == waits.min() { phase.push(one) }
    }

    for one in phase { phases[one] = number }
    left.retain(one => phases[one] is none)
    number += 1
  }

  phases
}

// Returns the first and second condition of each gap that has two.
fn gaps_of(design: Design) -> Set<(Int, Int)> {
  var gaps = Set<(Int, Int)>()
  for rule in design.rules {
    if rule.spacing is :gap(gap) and gap.first != gap.second { gaps.add((gap.first, gap.second)) }
  }

  gaps
}
