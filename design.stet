// What the lab asks for, and the reasons why a request can be refused.

pub type Count = Size where it >= 1

pub data Condition {
  name: Text,
  // How many trials of it each participant gets.
  trials: Count,
}

// Everything that decides the lists. The number of participants isn't part of it, so that it can't
// affect anyone's list.
pub data Design { conditions: List<Condition>, seed: u64 }

pub type Problem = no_conditions | duplicate_condition(Text) | too_many_trials

Problem is Shown {
  fn text(self) -> Text {
    match self {
      :no_conditions => "the design has no conditions"
      :duplicate_condition(name) => "two conditions are named \"{name}\""
      :too_many_trials => "the conditions' trials add up to more than a list can hold"
    }
  }
}

// Fails with the first thing that's wrong with the design.
pub fn Design.check(self) fails Problem {
  if @conditions.is_empty() { fail :no_conditions }

  var names = Set<Text>(), total: Size = 0
  for condition in @conditions {
    if names.has(condition.name) { fail :duplicate_condition(condition.name) }
    names.add(condition.name)
    total = Size.of(total + condition.trials) else fail :too_many_trials
  }
}
