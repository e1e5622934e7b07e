// Rotates pictures among participants.
//
// Each pool's pictures are shuffled into a ring, and its conditions take neighboring stretches of
// it. A repeat's stretch is a part of its source's. The ring turns by a fixed step from one
// participant to the next.

import random
import ./design { Design }
import ./trial { Trial }

type Count = Size where it >= 1

type Ring {
  pictures: List<Size>,
  // The conditions that draw on this pool, in the order of their stretches.
  conditions: List<Size>,
  step: Count,
}

// `needs` has each condition's number of slots.
pub type Rotation { rings: List<Ring>, needs: List<Size> }

// The design has to have passed its check.
pub fn Rotation.new(design: Design, edit rng: random.Rng) -> Rotation {
  var pools = Map<Text, Ring>()
  for index, condition in design.conditions {
    if condition.repeat is not none { continue }

    edit ring = pools.get_or_insert(condition.pool, Ring { pictures: [], conditions: [], step: 1 })
    ring.conditions.push(index)
    for other in 0..design.conditions.size {
      if design.repeat_of(other)?.source == index { ring.conditions.push(other) }
    }
  }

  for index, picture in design.pictures {
    edit ring = pools.get(picture.pool) else panic("a checked design uses every pool")
    ring.pictures.push(index)
  }

  sizes = design.conditions.map(condition => Count(condition.picture_count()))
  var rings = pools.values()
  for edit ring in rings {
    rng.shuffle(edit ring.pictures)
    ring.step = step_for(ring.pictures.size, ring.conditions.map(condition => sizes[condition]))
  }

  needs = List.filled_by(sizes.size, condition => Size(design.slot_count(condition)))
  Rotation { rings, needs }
}

// How many steps are compared, besides the stretches' own sizes.
const extra_steps = 64

// Returns a step that puts every picture in a condition equally often over a full cycle, and keeps
// an unfinished cycle close to even.
fn step_for(ring_size: Count, stretches: [Count]) -> Count {
  var unit: Int = ring_size
  for size in stretches { unit = unit.gcd(size) }
  places = ring_size / unit
  sizes = Set.of(stretches.map(size => size / unit)).keys()

  // A stretch's own size is the best step for it, and makes a Latin square if all are equal. Steps
  // near the ring's golden section are fair for stretches of any size.
  golden = (places * 38).ceil_div(100)
  steps = sizes + List.filled_by(extra_steps, i => golden + i) + [1]
  best = steps
    .filter(step => step.gcd(places) == 1)
    .min_by(step => sizes.sum(size => unevenness(places, size, step)))
  unit * (best else panic("a step of 1 reaches every place"))
}

// Measures how far a picture's use in a stretch strays from its fair share during a cycle.
fn unevenness(places: Int, size: Int, step: Int) -> Int {
  var at = 0, lead = 0, most = 0, least = 0
  for _ in 0..places {
    lead += if at < size { places - size } else { -size }
    (most, least) = (max(most, lead), min(least, lead))
    at = (at + step) % places
  }

  most - least
}

// Returns what fills each condition's slots for a participant, as positions in the design's
// pictures.
fn Rotation.pictures_for(self, participant: Size) -> List<List<Size>> {
  var chosen = List.filled(@needs.size, List<Size>())
  for ring in @rings {
    var at = participant % ring.pictures.size * ring.step
    for condition in ring.conditions {
      for _ in 0..@needs[condition] {
        chosen[condition].push(ring.pictures[at % ring.pictures.size])
        at += 1
      }
    }
  }

  chosen
}

// Returns a participant's picture for each of the search's slots.
pub fn Rotation.deal(self, participant: Size, edit rng: random.Rng) -> List<Size> {
  claim are_distinct(result)

  var by_condition = @pictures_for(participant), slots = List<Size>()
  for edit chosen in by_condition {
    rng.shuffle(edit chosen)
    slots.extend(chosen)
  }

  if has_duplicate(slots) { panic("a picture was dealt twice") }
  slots
}

pub spec fn are_distinct(slots: [Size]) -> Bool {
  every i in 0..slots.size {
    every j in 0..i { slots[i] != slots[j] }
  }
}

fn has_duplicate(slots: [Size]) -> Bool {
  claim result == not are_distinct(slots)

  var is_dealt = List.filled((slots.max() else 0) + 1, false)
  for picture in slots {
    if is_dealt[picture] { return true }
    is_dealt[picture] = true
  }

  false
}

// Returns, for each condition, how many participants it takes to show all of its pool's pictures
// in it equally often.
pub fn Rotation.cycles(self) -> List<Int> {
  var cycles = List.filled(@needs.size, 0)
  for ring in @rings {
    cycle = ring.pictures.size / ring.pictures.size.gcd(ring.step)
    for condition in ring.conditions { cycles[condition] = cycle }
  }

  cycles
}

// Whether each picture in a list is in one condition, from that condition's pool, and shown as
// often as that condition asks. It may be in one repeat as well, which the check of lags ties to
// that condition.
pub spec fn are_as_requested(design: Design, trials: [Trial]) -> Bool {
  every trial in trials {
    design.conditions.get(trial.condition) is some(condition)
      and design.pictures.get(trial.picture) is some(picture)
      and (condition.repeat is not none or picture.pool == condition.pool)
      and trials.count(other => use_of(design, other) == use_of(design, trial))
        == condition.showings
      and every other in trials {
        if use_of(design, other) == use_of(design, trial) { other.condition == trial.condition }
      }
  }
}

// Numbers the two uses that each picture can have, outside a repeat and in one.
pub fn use_of(design: Design, trial: Trial) -> Int {
  2 * trial.picture + Int(design.is_repeat(trial.condition))
}

// Checks a finished list's pictures, without relying on the rotation or the search.
pub fn pass_check(design: Design, trials: [Trial]) -> Bool {
  claim result == are_as_requested(design, trials)

  if trials.any(trial => trial.picture >= design.pictures.size) { return false }

  var showings = List.filled(2 * design.pictures.size, 0)
  var last_condition = List.filled(2 * design.pictures.size, 0)
  for at, trial in trials {
    invariant every use, count in showings {
      count == trials[..at].count(other => use_of(design, other) == use)
    }

    invariant every other in trials[..at] {
      last_condition[use_of(design, other)] == other.condition
    }

    use = use_of(design, trial)
    if showings[use] > 0 and last_condition[use] != trial.condition { return false }

    showings[use] += 1
    last_condition[use] = trial.condition
  }

  trials.all(trial => {
    design.conditions.get(trial.condition) is some(condition)
      and (condition.repeat is not none or design.pictures[trial.picture].pool == condition.pool)
      and showings[use_of(design, trial)] == condition.showings
  })
}
