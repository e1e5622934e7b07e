// Adds rest breaks and variable pauses to an order of stimuli.

import random
import ./design { Design }
import ./trial { Stimulus, Trial }

// Returns the pauses in the order that they're dealt in. It's shuffled so that a condition with
// fewer trials than there are pauses doesn't get just the short ones.
pub fn pause_ring(design: Design, edit rng: random.Rng) -> List<Int> {
  if design.pauses_ms.is_empty() { return [0] }

  var ring = copy design.pauses_ms
  rng.shuffle(edit ring)
  ring
}

// Deals one condition's pauses. It goes on around the ring from where the last participant stopped,
// so that any that don't divide evenly are spread over the group.
fn deal_pauses(ring: [Int], trials: Int, participant: Size, edit rng: random.Rng) -> List<Int> {
  start = participant % ring.size * (trials % ring.size)
  var pauses = List.filled_by(trials, i => ring[(start + i) % ring.size])
  rng.shuffle(edit pauses)
  pauses
}

pub fn add_timing(
  design: Design,
  order: [Stimulus],
  ring: [Int],
  participant: Size,
  edit rng: random.Rng,
) -> List<Trial> {
  claim result.size == order.size
  claim every at, trial in result {
    trial.condition == order[at].condition and trial.picture == order[at].picture
  }

  var pauses = List<List<Int>>(), trials = List<Trial>()
  for condition in design.conditions {
    pauses.push(deal_pauses(ring, condition.trials, participant, edit rng))
  }

  for at, Stimulus { condition, picture } in order {
    pause_ms = pauses[condition].pop() else panic("each trial was dealt a pause")
    trials.push(Trial { condition, picture, rest_ms: rest_before(design, at), pause_ms })
  }

  trials
}

fn rest_before(design: Design, at: Size) -> Int? {
  rests = try design.rests
  if at > 0 and at % rests.every == 0 { rests.ms } else { none }
}
