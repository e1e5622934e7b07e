// Builds trial lists for a study that balance what follows what.

import random
import ./design { Design, Impasse, Problem }
import ./pictures { Rotation }
import ./spacing { Breach, find_breaches }
import ./timing
import ./trial { Stimulus, Trial }

pub data Participant {
  trials: List<Trial>,
  // Each place where a preferred rule couldn't be kept.
  breaches: List<Breach>,
}

// How evenly a condition's pictures were rotated.
pub data PictureUse {
  // For each of the design's pictures, how many participants see it in this condition.
  viewers: List<Int>,
  // The pool's pictures have equal viewers whenever the participants are a multiple of this.
  cycle: Int,
}

pub data Study {
  participants: List<Participant>,
  // There's one for each condition.
  picture_use: List<PictureUse>,
}

// Builds a list for each participant. Asking for more of them later, with the same design, gives
// the same lists followed by new ones.
export fn build(design: Design, participant_count: Int) -> Study fails Problem {
  if participant_count < 0 { fail :negative_participants }
  design.check()
  var rng = random.new(design.seed)
  rotation = Rotation.new(design, edit rng)
  pauses = timing.pause_ring(design, edit rng)

  // Reserving first refuses an absurd count at once, before it has filled the machine's memory.
  var participants = List<Participant>()
  participants.reserve(participant_count)
  for number in 0..participant_count {
    participants.push(build_participant(design, rotation, pauses, number))
  }

  picture_use = count_picture_use(design, rotation, participants)
  Study { participants, picture_use }
}

// Says what's wrong, in words for the experimenter.
export fn explain(problem: Problem) -> Text { "{problem}" }

fn build_participant(
  design: Design,
  rotation: Rotation,
  pauses: [Int],
  number: Size,
) -> Participant {
  // Stream 0 is for what the participants share.
  var order = List<Stimulus>(), rng = random.stream(design.seed, number + 1)
  for condition, chosen in rotation.pictures_for(number) {
    for picture in chosen {
      order.grow_by(design.conditions[condition].showings, Stimulus { condition, picture })
    }
  }

  rng.shuffle(edit order)
  trials = timing.add_timing(design, order, pauses, number, edit rng)
  breaches = find_breaches(design.rules, trials)
  if breaches.first_where(breach => design.rules[breach.rule].strength is :required)
      is some(breach) {
    fail Problem.no_order_found(Impasse { participant: number, rule: breach.rule })
  }

  Participant { trials, breaches }
}

fn count_picture_use(
  design: Design,
  rotation: Rotation,
  participants: [Participant],
) -> List<PictureUse> {
  var counts = rotation.cycles().map(cycle => {
    PictureUse { viewers: List.filled(design.pictures.size, 0), cycle }
  })

  for participant in participants {
    for (condition, picture) in Set.of(participant.trials.map(t => (t.condition, t.picture))) {
      counts[condition].viewers[picture] += 1
    }
  }

  counts
}
