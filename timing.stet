// Adds rest breaks and variable pauses to an order of stimuli.

import random
import ./design { Condition, Design }
import ./trial { Stimulus, Trial }

// Returns the pauses in the order that they're dealt in. It's shuffled so that a condition with
// fewer trials than there are pauses doesn't get just the short ones.
pub fn pause_ring(design: Design, edit rng: random.Rng) -> List<Int> {
  if design.pauses_ms.is_empty() { return [0] }

  var ring = copy design.pauses_ms
  rng.shuffle(edit ring)
  ring
}

// Returns how many deals ahead a condition starts on the ring. Conditions of one size get the same
// pauses, unless they're too short to get them all. Then each goes on from the one before, since
// the list would otherwise have just those few.
fn head_start(conditions: [Condition], index: Size, ring_size: Size) -> Int {
  trials = conditions[index].trials
  if trials >= ring_size { return 0 }
  conditions[..index].count(earlier => earlier.trials == trials)
}

// Deals one condition's pauses. Each turn goes on around the ring from where the last one stopped,
// so that any that don't divide evenly are spread over the group.
fn deal_pauses(ring: [Int], trials: Int, turn: Int, edit rng: random.Rng) -> List<Int> {
  start = turn % ring.size * (trials % ring.size)
  var pauses = List.filled_by(trials, i => ring[(start + i) % ring.size])
  rng.shuffle(edit pauses)
  pauses
}

// Whether a rest comes between each two blocks, and nowhere else.
pub spec fn rests_are_in_place(design: Design, trials: [Trial]) -> Bool {
  every at, trial in trials {
    (trial.rest_ms is not none)
      == (at > 0 and design.rests is some(rests) and rests.every != 0 and at % rests.every == 0)
  }
}

pub fn add_timing(
  design: Design,
  order: [Stimulus],
  ring: [Int],
  participant: Size,
  edit rng: random.Rng,
) -> List<Trial> {
  claim result.size == order.size
  claim rests_are_in_place(design, result)
  claim every at, trial in result {
    trial.condition == order[at].condition and trial.picture == order[at].picture
  }

  var pauses = List<List<Int>>(), trials = List<Trial>()
  for index, condition in design.conditions {
    turn = participant + head_start(design.conditions, index, ring.size)
    pauses.push(deal_pauses(ring, condition.trials, turn, edit rng))
  }

  for at, Stimulus { condition, picture } in order {
    pause_ms = pauses[condition].pop() else panic("each trial was dealt a pause")
    trials.push(Trial { condition, picture, rest_ms: rest_before(design, at), pause_ms })
  }

  trials
}

fn rest_before(design: Design, at: Size) -> Int? {
  rests = try design.rests
  if at > 0 and at % rests.every == 0 { rests.ms } else { none }
}
