// Builds trial lists for a study that balance what follows what.

import random
import ./balance { Balance }
import ./blame
import ./design { Design, Impasse, Problem, has_sound_repeats }
import ./lags { Lags }
import ./pictures { Rotation }
import ./search
import ./shares
import ./spacing { Breach, find_breaches }
import ./starts { Found }
import ./timing { Pauses }
import ./trial { Stimulus, Trial }

// What one participant gets of a condition. Only a repeat has lags.
pub data Tally { trials: Int, mean_pause_ms: F64, lags: Lags? = none }

pub data Participant {
  trials: List<Trial>,
  // There's one for each condition.
  tallies: List<Tally>,
  balance: Balance,
  // Each place where a preferred rule couldn't be kept.
  breaches: List<Breach>,
}

// How evenly a condition's pictures were rotated.
pub data PictureUse {
  // For each of the design's pictures, how many participants see it in this condition.
  viewers: List<Int>,
  // The pool's pictures have equal viewers whenever the participants are a multiple of this.
  cycle: Int,
}

pub data Study {
  participants: List<Participant>,
  // All of the participants' pairs together.
  balance: Balance,
  // There's one for each condition.
  picture_use: List<PictureUse>,
}

// What's worked out once from a design, for all of its participants.
data Plan { rotation: Rotation, pauses: Pauses, shares: List<F64> }

// All that a list can depend on of the earlier participants. Nothing here tells of later ones.
data History { participants: Size = 0, pair_counts: List<Int>, last: Found = Found {} }

type BreaksLagOrRequiredRule {}

pub spec fn has_requested_trials(design: Design, participant: Participant) -> Bool {
  (every trial in participant.trials { trial.condition < design.conditions.size })
    and every index, condition in design.conditions {
      participant.trials.count(trial => trial.condition == index) == condition.trials
    }
}

pub spec fn keeps_required_rules(design: Design, participant: Participant) -> Bool {
  spacing.keeps_required(design.rules, participant.trials)
}

// Whether any opener has the first trial, and each one that follows a rest.
pub spec fn has_its_openings(design: Design, trials: [Trial]) -> Bool {
  every at, trial in trials {
    if design.opener is some(opener) and (at == 0 or trial.rest_ms is not none) {
      trial.condition == opener
    }
  }
}

pub spec fn has_true_audit(design: Design, participant: Participant) -> Bool {
  trials = participant.trials
  balance.is_complete(participant.balance, design.conditions.size)
    and (every pair in participant.balance.pairs {
      pair.count == balance.times_followed(trials, pair.first, pair.second, trials.size)
    })
    and spacing.are_the_breaches(participant.breaches, design.rules, trials)
    and participant.tallies.size == design.conditions.size
    and every index, one in participant.tallies { is_true_tally(one, trials, index) }
}

pub spec fn is_true_tally(told: Tally, trials: [Trial], condition: Int) -> Bool {
  told.trials == trials.count(trial => trial.condition == condition)
    and lags.is_true_audit(told.lags, trials, condition)
}

pub spec fn has_true_viewers(
  design: Design,
  participants: [Participant],
  counts: [PictureUse],
) -> Bool {
  counts.size == design.conditions.size and every condition, one in counts {
    one.viewers.size == design.pictures.size and every picture, viewers in one.viewers {
      viewers == participants.count(participant => sees(participant, condition, picture))
    }
  }
}

pub spec fn sees(participant: Participant, condition: Int, picture: Int) -> Bool {
  any trial in participant.trials { trial.condition == condition and trial.picture == picture }
}

pub spec fn total_at(participants: [Participant], cell: Int) -> Int {
  participants.sum(one => count_at(one, cell))
}

pub spec fn count_at(participant: Participant, cell: Int) -> Int {
  participant.balance.pairs.get(cell)?.count else 0
}

// Builds a list for each participant. Asking for more of them later, with the same design, gives
// the same lists followed by new ones.
export fn build(design: Design, participant_count: Int) -> Study fails Problem {
  claim if succeeds { result.participants.size == participant_count }
  claim if succeeds {
    every one in result.participants { has_requested_trials(design, one) }
  }

  claim if succeeds {
    every one in result.participants { keeps_required_rules(design, one) }
  }

  claim if succeeds {
    every one in result.participants { pictures.are_as_requested(design, one.trials) }
  }

  claim if succeeds {
    every one in result.participants { lags.are_marked(design, one.trials) }
  }

  claim if succeeds {
    every one in result.participants { has_its_openings(design, one.trials) }
  }

  claim if succeeds {
    every one in result.participants { timing.rests_are_in_place(design, one.trials) }
  }

  claim if succeeds {
    every one in result.participants { has_true_audit(design, one) }
  }

  // With this, the checks of pictures and lags mean that an old picture was seen just once before.
  claim if succeeds { has_sound_repeats(design.conditions) }

  // The group's counts are the sums of the participants'.
  claim if succeeds { balance.is_complete(result.balance, design.conditions.size) }
  claim if succeeds {
    every cell, pair in result.balance.pairs { pair.count == total_at(result.participants, cell) }
  }

  claim if succeeds {
    has_true_viewers(design, result.participants, result.picture_use)
  }

  // The ideals come from the design alone, and the fits from the counts and the ideals.
  claim if succeeds {
    fair = shares.fair_shares(design)
    balance.is_judged_truly(result.balance, fair, participant_count)
      and every one in result.participants { balance.is_judged_truly(one.balance, fair, 1) }
  }

  // A list depends on the design and its place in the study, and not on the number of participants.
  claim if succeeds {
    every number, one in result.participants { is_participant(design, number, one) }
  }

  // A study is refused just when its first participant is.
  claim if participant_count >= 1 { succeeds == has_first_list(design) }

  if participant_count < 0 { fail :negative_participants }
  design.check()
  plan = plan_for(design)

  // Reserving first refuses an absurd count at once, before it has filled the machine's memory.
  var participants = List<Participant>()
  participants.reserve(participant_count)
  var history = no_history(plan)
  for number in 0..participant_count {
    invariant participants.size == number and history_after(design, plan, number) == history

    // Each list was made from the history before it, which ties it to its number alone.
    invariant every i, one in participants { is_participant(design, i, one) }
    invariant if number > 0 { has_first_list(design) and has_fallback(design, history) }
    invariant every cell, count in history.pair_counts { count == total_at(participants, cell) }

    (participant, next) = next_participant(design, plan, history)
    participants.push(participant)
    history = next
  }

  group = balance.audit(history.pair_counts, design.conditions.size, plan.shares, participant_count)
  picture_use = count_picture_use(design, plan.rotation, participants)
  Study { participants, balance: group, picture_use }
}

// Says what's wrong, in words for the experimenter.
export fn explain(problem: Problem) -> Text { "{problem}" }

fn no_history(plan: Plan) -> History { History { pair_counts: List.filled(plan.shares.size, 0) } }

fn plan_for(design: Design) -> Plan {
  var rng = random.new(design.seed)
  rotation = Rotation.new(design, edit rng)
  Plan { rotation, pauses: Pauses.new(design, edit rng), shares: shares.fair_shares(design) }
}

fn next_participant(design: Design, plan: Plan, history: History) -> (Participant, History) {
  claim if succeeds {
    has_requested_trials(design, result.0) and keeps_required_rules(design, result.0)
  }

  claim if succeeds { pictures.are_as_requested(design, result.0.trials) }
  claim if succeeds { lags.are_marked(design, result.0.trials) }
  claim if succeeds { has_its_openings(design, result.0.trials) }
  claim if succeeds { timing.rests_are_in_place(design, result.0.trials) }
  claim if succeeds { has_true_audit(design, result.0) }
  claim if succeeds { balance.is_judged_truly(result.0.balance, plan.shares, 1) }
  claim if succeeds { result.1.pair_counts.size == history.pair_counts.size }
  claim if succeeds {
    every cell, count in result.1.pair_counts {
      count == history.pair_counts[cell] + count_at(result.0, cell)
    }
  }

  // Only the first participant can be refused.
  claim if has_fallback(design, history) { succeeds }
  claim if succeeds { has_fallback(design, result.1) }

  // Stream 0 is the plan's.
  number = history.participants
  var rng = random.stream(design.seed, number + 1)
  slots = plan.rotation.deal(number, edit rng)
  rng_at_start = copy rng
  found = starts.find_order(design, targets_for(plan, history), history.last, edit rng)
  (participant, order) = finish_or_fall_back(
    design,
    plan,
    history,
    found.order,
    slots,
    edit rng,
  ) catch _ {
    fail match blame.find_obstacle(design, rng_at_start) {
      :repeat(condition) => Problem.no_order_for_lags(design.conditions[condition].name)
      :rule(rule) => Problem.no_order_found(Impasse { participant: number, rule })
    }
  }

  pair_counts = List.filled_by(history.pair_counts.size, cell => {
    history.pair_counts[cell] + participant.balance.pairs[cell].count
  })

  (participant, History { participants: number + 1, pair_counts, last: Found { ..found, order } })
}

fn targets_for(plan: Plan, history: History) -> search.Targets {
  group = List.filled_by(plan.shares.size, cell => {
    shares.times(plan.shares[cell], history.participants + 1) - F64(history.pair_counts[cell])
  })

  search.Targets { own: plan.shares.map(share => shares.times(share, 1)), group }
}

// The search is meant to find a valid order whenever the participant before had one. If it ever
// doesn't, that participant's order is used again, so a study under way doesn't depend on it.
fn finish_or_fall_back(
  design: Design,
  plan: Plan,
  history: History,
  take found: List<Stimulus>,
  slots: [Size],
  edit rng: random.Rng,
) -> (Participant, List<Stimulus>) {
  proved require pictures.are_distinct(slots)

  number = history.participants
  participant = finish(design, plan, number, found, slots, edit rng) catch problem {
    if number == 0 { fail problem }
    return (finish(design, plan, number, history.last.order, slots, edit rng), history.last.order)
  }

  (participant, found)
}

// Gives an order its pictures and timing, and then checks and audits it.
fn finish(
  design: Design,
  plan: Plan,
  number: Size,
  order: [Stimulus],
  slots: [Size],
  edit rng: random.Rng,
) -> Participant {
  proved require pictures.are_distinct(slots)

  // Two trials get the same picture just when they have the same slot, so whether an order is
  // accepted doesn't depend on whose pictures it's given.
  claim succeeds == is_valid(design, untimed(order))

  stimuli = order.map(stimulus => Stimulus { ..stimulus, picture: slots[stimulus.picture] })
  trials = timing.add_timing(design, stimuli, plan.pauses, number, edit rng)
  inspect(design, plan, trials)
}

spec fn untimed(order: [Stimulus]) -> [Trial] {
  order.map(one => Trial {
    condition: one.condition,
    picture: one.picture,
    rest_ms: none,
    pause_ms: 0,
  })
}

spec fn is_valid(design: Design, trials: [Trial]) -> Bool {
  lags.are_kept(design, trials) and spacing.keeps_required(design.rules, trials)
}

spec fn has_fallback(design: Design, history: History) -> Bool {
  history.participants > 0 and is_valid(design, untimed(history.last.order))
}

// Checks and audits a finished list, without relying on how it was made.
fn inspect(design: Design, plan: Plan, unmarked: [Trial]) -> Participant {
  claim if succeeds {
    has_requested_trials(design, result) and keeps_required_rules(design, result)
  }

  claim if succeeds { pictures.are_as_requested(design, result.trials) }
  claim if succeeds { lags.are_marked(design, result.trials) }
  claim if succeeds { has_its_openings(design, result.trials) }
  claim if succeeds and timing.rests_are_in_place(design, unmarked) {
    timing.rests_are_in_place(design, result.trials)
  }

  claim if succeeds { has_true_audit(design, result) }
  claim if succeeds { balance.is_judged_truly(result.balance, plan.shares, 1) }
  claim succeeds == is_valid(design, unmarked)

  trials = lags.mark(design, unmarked) else fail BreaksLagOrRequiredRule {}
  if trials.any(trial => trial.condition >= design.conditions.size) {
    panic("a trial has no condition")
  }

  size = design.conditions.size
  var tallies = List<Tally>()
  for index, condition in design.conditions {
    invariant tallies.size == index and every i, one in tallies {
      one.trials == design.conditions[i].trials and is_true_tally(one, trials, i)
    }

    tallies.push(tally(trials, index))
    if tallies[index].trials != condition.trials { panic("a list gained or lost a trial") }
  }

  if not pictures.pass_check(design, trials) { panic("a list misuses a picture") }
  if misses_an_opening(design, trials) { panic("a block doesn't begin with the opener") }

  breaches = find_breaches(design.rules, trials)
  for breach in breaches {
    if design.rules[breach.rule].strength is :required { fail BreaksLagOrRequiredRule {} }
  }

  own = balance.audit(balance.count_pairs(trials, size), size, plan.shares, 1)
  Participant { trials, tallies, balance: own, breaches }
}

fn misses_an_opening(design: Design, trials: [Trial]) -> Bool {
  opener = design.opener else return false
  for at, trial in trials {
    if (at == 0 or trial.rest_ms is not none) and trial.condition != opener { return true }
  }

  false
}

fn tally(trials: [Trial], condition: Int) -> Tally {
  count = trials.count(trial => trial.condition == condition)
  var paused_ms = 0.0
  for trial in trials {
    if trial.condition == condition { paused_ms += F64(trial.pause_ms) }
  }

  Tally {
    trials: count,
    mean_pause_ms: paused_ms / F64(count),
    lags: lags.audit(trials, condition),
  }
}

fn count_picture_use(
  design: Design,
  rotation: Rotation,
  participants: [Participant],
) -> List<PictureUse> {
  claim has_true_viewers(design, participants, result)

  cycles = rotation.cycles()
  var counts = List.filled_by(design.conditions.size, condition => {
    PictureUse { viewers: List.filled(design.pictures.size, 0), cycle: cycles[condition] }
  })

  for done, participant in participants {
    invariant has_true_viewers(design, participants[..done], counts)

    spec before = counts
    shown = Set.of(participant.trials.map(trial => (Int(trial.condition), Int(trial.picture))))
    prove every c: Int, p: Int { shown.has((c, p)) == sees(participant, c, p) }
    for (condition, picture) in shown {
      invariant every c, one in counts {
        one.viewers.size == design.pictures.size and every p, viewers in one.viewers {
          viewers == before[c].viewers[p] + Int(shown.has((c, p)) and not _rest.has((c, p)))
        }
      }

      counts[condition].viewers[picture] += 1
    }
  }

  counts
}

// Whether this is the list and audit of the participant with this number, however many come after.
pub spec fn is_participant(design: Design, number: Int, one: Participant) -> Bool {
  history_after(design, plan_for(design), number) is some(history)
    and try_next(design, plan_for(design), history) is some((participant, _))
    and identical(participant, one)
}

// Whether the design is well formed, and its first participant gets a list.
pub spec fn has_first_list(design: Design) -> Bool {
  design.check() returns _ and history_after(design, plan_for(design), 1) is not none
}

spec fn history_after(design: Design, plan: Plan, count: Int) -> History? {
  if count <= 0 { return try_start(plan) }
  (try try_next(design, plan, try history_after(design, plan, count - 1))).1
}

// Only the spec above calls these two. A recursive spec needs its calls' results to be optional.
fn try_start(plan: Plan) -> History? { no_history(plan) }

fn try_next(design: Design, plan: Plan, history: History) -> (Participant, History)? {
  next_participant(design, plan, history) catch _ { return none }
}
