// Adds rest breaks and variable pauses to an order of stimuli.

import random
import ./design { Condition, Design }
import ./trial { Stimulus, Trial }

// The pauses, in the order that they're dealt in. Each condition goes on around the ring from one
// participant to the next, so that any that don't divide evenly are spread over the group.
//
// Pictures go around a ring too, and the two can keep in step. A condition that's too short to get
// every pause would then never give some of them to a picture. So a design that has one gets a
// `reshuffle_seed`. Other designs don't, since studies under way depend on their pauses.
pub type Pauses { ring: List<Int>, reshuffle_seed: u64? }

pub fn Pauses.new(design: Design, edit rng: random.Rng) -> Pauses {
  var ring = if design.pauses_ms.is_empty() { [0] } else { copy design.pauses_ms }
  rng.shuffle(edit ring)
  has_short = design.conditions.any(condition => condition.trials < ring.size)
  Pauses { ring, reshuffle_seed: if has_short { rng.next() } else { none } }
}

// Returns a participant's pauses for each condition.
fn Pauses.deal(
  self,
  conditions: [Condition],
  participant: Size,
  edit rng: random.Rng,
) -> List<List<Int>> {
  var hands = List.filled(conditions.size, List<Int>())
  positions = List.filled_by(conditions.size, index => index)
  for trials, same_size in positions.group_by(index => conditions[index].trials) {
    var ring = copy @ring, seats = copy same_size
    if @reshuffle_seed is some(seed) {
      // After each round of participants, these conditions have had every pause equally often. So
      // each round can have a shuffle of its own.
      round_size = ring.size / ring.size.gcd(trials)
      var round_rng = random.stream(seed, participant / round_size)
      round_rng.shuffle(edit ring)
      round_rng.shuffle(edit seats)
    }

    // Conditions of one size get the same pauses, unless they're too short to get them all. Then
    // each goes on from the one before, since the list would otherwise have just those few.
    for seat, index in seats {
      turn = participant + if trials < ring.size { seat } else { 0 }
      start = turn % ring.size * (trials % ring.size)
      hands[index] = List.filled_by(trials, i => ring[(start + i) % ring.size])
    }
  }

  for edit hand in hands { rng.shuffle(edit hand) }
  hands
}

// Whether a rest comes between each two blocks, and nowhere else.
pub spec fn rests_are_in_place(design: Design, trials: [Trial]) -> Bool {
  every at, trial in trials {
    (trial.rest_ms is not none)
      == (at > 0 and design.rests is some(rests) and rests.every != 0 and at % rests.every == 0)
  }
}

pub fn add_timing(
  design: Design,
  order: [Stimulus],
  pauses: Pauses,
  participant: Size,
  edit rng: random.Rng,
) -> List<Trial> {
  claim result.size == order.size
  claim rests_are_in_place(design, result)
  claim every at, trial in result {
    trial.condition == order[at].condition and trial.picture == order[at].picture
  }

  var hands = pauses.deal(design.conditions, participant, edit rng), trials = List<Trial>()
  for at, Stimulus { condition, picture } in order {
    pause_ms = hands[condition].pop() else panic("each trial was dealt a pause")
    trials.push(Trial { condition, picture, rest_ms: rest_before(design, at), pause_ms })
  }

  trials
}

fn rest_before(design: Design, at: Size) -> Int? {
  rests = try design.rests
  if at > 0 and at % rests.every == 0 { rests.ms } else { none }
}
