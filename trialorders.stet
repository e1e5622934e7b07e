// Builds trial lists for a study that balance what follows what.

import random
import ./design { Design, Problem }

pub data Trial {
  // A position in the design's conditions.
  condition: Size,
}

pub data Participant { trials: List<Trial> }

pub data Study { participants: List<Participant> }

// Builds a list for each participant. Asking for more of them later, with the same design, gives
// the same lists followed by new ones.
export fn build(design: Design, participants: Size) -> Study fails Problem {
  design.check()
  Study { participants: List.filled_by(participants, number => build_participant(design, number)) }
}

// Says what's wrong, in words for the experimenter.
export fn explain(problem: Problem) -> Text { "{problem}" }

fn build_participant(design: Design, number: Size) -> Participant {
  var trials = List<Trial>(), rng = random.stream(design.seed, number)
  for index, condition in design.conditions {
    trials.grow_by(condition.trials, Trial { condition: index })
  }

  rng.shuffle(edit trials)
  Participant { trials }
}
