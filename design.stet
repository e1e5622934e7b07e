// What the lab asks for, and the reasons why a request can be refused.
//
// The numbers are plain Ints that `Design.check` tests, since a ranged type would stop the C++
// program's call without saying which field was wrong.

import ./spacing { Rule }

// Each trial of a repeat shows a picture that the participant saw earlier in its source, which is a
// position in the design's conditions. A lag is the number of trials between the two showings.
pub data Repeat { source: Int, min_lag: Int, max_lag: Int? = none }

pub fn Repeat.allows(self, lag: Int) -> Bool { @min_lag <= lag <= (@max_lag else lag) }

pub data Condition {
  name: Text,
  // How many trials of it each participant gets.
  trials: Int,
  // Where its pictures come from. Conditions with the same pool trade them between participants.
  pool: Text,
  // How many times a participant sees each of its pictures. This has to divide `trials`.
  showings: Int = 1,
  // A repeat has no pictures of its own, so its pool is ignored.
  repeat: Repeat? = none,
}

// Returns how many different pictures a participant sees in this condition.
pub fn Condition.picture_count(self) -> Int { @trials / @showings }

pub data Picture { name: Text, pool: Text }

// A rest of `ms` milliseconds comes after each block of `every` trials, apart from the last block.
pub data Rests { every: Int, ms: Int }

// Everything that decides the lists. The number of participants isn't part of it, so that it can't
// affect anyone's list.
pub data Design {
  conditions: List<Condition>,
  pictures: List<Picture>,
  rules: List<Rule> = [],
  rests: Rests? = none,
  // The pauses that can come before a trial. List one twice to have it twice as often.
  pauses_ms: List<Int> = [],
  seed: u64,
  // The position of a condition that every block has to begin with.
  opener: Int? = none,
}

pub fn Design.trial_count(self) -> Int { @conditions.sum(condition => condition.trials) }

// Returns the number of trials between rests. Only the last block can be shorter.
pub fn Design.block_size(self) -> Int { min(@rests?.every else Int.max_value(), @trial_count()) }

pub fn Design.block_count(self) -> Int { @trial_count().ceil_div(@block_size()) }

// Whether the last block has just one trial.
pub fn Design.ends_on_lone_trial(self) -> Bool { (@trial_count() - 1) % @block_size() == 0 }

pub fn Design.repeat_of(self, condition: Int) -> Repeat? { (try @conditions.get(condition)).repeat }

pub fn Design.is_repeat(self, condition: Int) -> Bool { @repeat_of(condition) is not none }

pub fn Design.has_repeats(self) -> Bool { @conditions.any(one => one.repeat is not none) }

// Returns how many of a condition's pictures come back in its repeats.
pub fn Design.repeated_count(self, source: Int) -> Int {
  @conditions.sum(one => if one.repeat?.source == source { one.trials } else { 0 })
}

// A participant's pictures fill slots, which are numbered through the conditions. One that comes
// back has its slot in the repeat, so a source only has slots for those that are left over.
pub fn Design.slot_count(self, condition: Int) -> Int {
  @conditions[condition].picture_count() - @repeated_count(condition)
}

// Returns where each condition's slots begin.
pub fn Design.first_slots(self) -> List<Int> {
  var firsts = List<Int>(), total = 0
  for condition in 0..@conditions.size {
    firsts.push(total)
    total += @slot_count(condition)
  }

  firsts
}

pub data Shortage { pool: Text, needed: Int, available: Int }

// The search gave up on this participant, and couldn't keep this required rule along with the lags
// and the rules before it. With just those, the design is accepted under the same seed.
pub data Impasse { participant: Size, rule: Size }

pub type Problem =
  | no_conditions
  | duplicate_condition(Text)
  | negative_participants
  | no_trials(Text)
  | too_many_trials
  | uneven_showings(Text)
  | duplicate_picture(Text)
  | unused_pool(Text)
  | too_few_pictures(Shortage)
  | empty_blocks
  | negative_time
  | bad_rule(Size)
  | no_order_found(Impasse)
  | bad_source(Text)
  | repeat_with_showings(Text)
  | bad_lags(Text)
  | too_many_repeats(Text)
  | picture_gap_with_lags(Size)
  | no_order_for_lags(Text)
  | unknown_opener
  | opener_is_repeat(Text)
  | too_few_openers(Text)
  | opener_cannot_come_back(Text)

const no_order_advice = "which may be impossible, though another seed may help"

Problem is Shown {
  fn text(self) -> Text {
    match self {
      :no_conditions => "the design has no conditions"
      :duplicate_condition(name) => "two conditions are named \"{name}\""
      :negative_participants => "the number of participants is negative"
      :no_trials(name) => "\"{name}\" needs at least one trial"
      :too_many_trials => "the conditions' trials add up to more than a list can hold"
      :uneven_showings(name) => "the showings of \"{name}\" must be positive, and divide its trials"
      :duplicate_picture(name) => "two pictures are named \"{name}\""
      :unused_pool(pool) => "no condition uses the pictures in pool \"{pool}\""
      :too_few_pictures(Shortage { pool, needed, available }) =>
        "pool \"{pool}\" needs {needed.with_noun("picture", "pictures")}, and has {available}"
      :empty_blocks => "there has to be at least one trial between rests"
      :negative_time => "a rest or a pause has a negative length"
      :bad_rule(rule) => "rules[{rule}] has to name existing conditions, and at least one trial"
      :no_order_found(Impasse { participant, rule }) => "found no order for participant {participant} that keeps rules[{rule}] and any required rules before it, {no_order_advice}"
      :bad_source(name) => "\"{name}\" has to repeat an existing condition that isn't a repeat"
      :repeat_with_showings(name) => "the showings of \"{name}\" and of its source must be 1"
      :bad_lags(name) => "the least lag of \"{name}\" is negative, or above its greatest"
      :too_many_repeats(name) => "\"{name}\" has fewer trials than its repeats have together"
      :picture_gap_with_lags(rule) =>
        "rules[{rule}] is a picture gap on a source or a repeat, where the lags do that job"
      :no_order_for_lags(name) => "found no order that keeps the lags of \"{name}\" and of any repeats before it, {no_order_advice}"
      :unknown_opener => "the opener isn't one of the conditions"
      :opener_is_repeat(name) => "the opener \"{name}\" is a repeat, so it can't begin a list"
      :too_few_openers(name) => "the opener \"{name}\" has fewer trials than there are blocks"
      :opener_cannot_come_back(name) =>
        "the opener \"{name}\" is alone in the last block, so its pictures can't all come back"
    }
  }
}

// Fails with the first thing that's wrong with the design.
pub fn Design.check(self) fails Problem {
  claim if succeeds { has_sound_repeats(@conditions) }

  check_repeats(@conditions)
  check_conditions(@conditions)
  for index, condition in @conditions {
    if @repeated_count(index) > condition.trials { fail :too_many_repeats(condition.name) }
  }

  check_pictures(@conditions, @pictures)
  for index, rule in @rules {
    if not rule.spacing.is_well_formed(@conditions.size) { fail :bad_rule(index) }
    if rule.spacing is :picture_gap(gap) {
      is_source = @repeated_count(gap.condition) > 0
      if is_source or @is_repeat(gap.condition) { fail :picture_gap_with_lags(index) }
    }
  }

  if @pauses_ms.any(ms => ms < 0) { fail :negative_time }
  if @rests is some(rests) {
    if rests.every < 1 { fail :empty_blocks }
    if rests.ms < 0 { fail :negative_time }
  }

  if @opener is some(opener) { @check_opener(opener) }
}

fn Design.check_opener(self, opener: Int) fails Problem {
  condition = @conditions.get(opener) else fail :unknown_opener
  if condition.repeat is not none { fail :opener_is_repeat(condition.name) }
  if condition.trials < @block_count() { fail :too_few_openers(condition.name) }
  if @ends_on_lone_trial() and @repeated_count(opener) == condition.trials {
    fail :opener_cannot_come_back(condition.name)
  }
}

// Whether each repeat has a source that isn't a repeat, and both show their pictures once.
pub spec fn has_sound_repeats(conditions: [Condition]) -> Bool {
  every condition in conditions {
    if condition.repeat is some(repeat) {
      conditions.get(repeat.source) is some(source)
        and source.repeat is none
        and source.showings == 1
        and condition.showings == 1
    }
  }
}

fn check_repeats(conditions: [Condition]) fails Problem {
  claim if succeeds { has_sound_repeats(conditions) }

  for condition in conditions {
    repeat = condition.repeat else continue
    source = conditions.get(repeat.source) else fail :bad_source(condition.name)
    if source.repeat is not none { fail :bad_source(condition.name) }
    if condition.showings != 1 or source.showings != 1 {
      fail :repeat_with_showings(condition.name)
    }

    if repeat.min_lag < 0 or not repeat.allows(repeat.min_lag) { fail :bad_lags(condition.name) }
  }
}

fn check_conditions(conditions: [Condition]) fails Problem {
  if conditions.is_empty() { fail :no_conditions }

  var names = Set<Text>(), total: Size = 0
  for condition in conditions {
    if names.has(condition.name) { fail :duplicate_condition(condition.name) }
    if condition.trials < 1 { fail :no_trials(condition.name) }
    if condition.showings < 1 or condition.trials % condition.showings != 0 {
      fail :uneven_showings(condition.name)
    }

    names.add(condition.name)
    total = Size.of(i128(total) + condition.trials) else fail :too_many_trials
  }
}

fn check_pictures(conditions: [Condition], pictures: [Picture]) fails Problem {
  var needs = Map<Text, Int>()
  for condition in conditions {
    if condition.repeat is not none { continue }
    needs.get_or_insert(condition.pool, 0) += condition.picture_count()
  }

  // A picture that's listed twice would be repeated without anyone asking for it, and a misspelled
  // pool would drop a picture from the study.
  var names = Set<Text>()
  for picture in pictures {
    if names.has(picture.name) { fail :duplicate_picture(picture.name) }
    if not needs.has(picture.pool) { fail :unused_pool(picture.pool) }
    names.add(picture.name)
  }

  for pool, needed in needs {
    available = pictures.count(picture => picture.pool == pool)
    if available < needed { fail :too_few_pictures(Shortage { pool, needed, available }) }
  }
}
