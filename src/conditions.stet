// A permit's condition, and what can be said about it while only some of its facts are known.
part proofs/yeses

import json { Json }

pub type Condition =
  | fact(Text)
  | all_of(List<Condition>)
  | any_of(List<Condition>)
  | at_least(Int, List<Condition>)

pub Condition is Json

// The registries' answers, by the fact's name. A fact that nobody has answered isn't in it.
pub type Answers = Map<Text, Bool>

pub type Status = met | unmet | open

// The facts that really hold of an applicant, whether or not a registry has said so.
pub type Truth = SpecSet<Text>

// What a condition means, for an applicant of whom exactly the facts in `truth` hold.
pub spec fn holds(condition: Condition, truth: Truth) -> Bool {
  match condition {
    :fact(name) => truth.has(name)
    :all_of(parts) => parts.count(part => holds(part, truth)) == parts.size
    :any_of(parts) => parts.count(part => holds(part, truth)) >= 1
    :at_least(needed, parts) => parts.count(part => holds(part, truth)) >= needed
  }
}

pub spec fn agrees(answers: Answers, truth: Truth) -> Bool {
  every name, answer in answers { truth.has(name) == answer }
}

// Returns whether the condition would hold if every unanswered fact turned out as `guess`.
pub fn Condition.holds_if(self, answers: Answers, guess: Bool) -> Bool {
  claim result == holds_with(self, answers, guess)

  match self {
    :fact(name) => answers.get(name) else guess
    :all_of(parts) => count_holding(parts, answers, guess) == parts.size
    :any_of(parts) => count_holding(parts, answers, guess) >= 1
    :at_least(needed, parts) => count_holding(parts, answers, guess) >= needed
  }
}

fn count_holding(parts: [Condition], answers: Answers, guess: Bool) -> Int {
  claim result == parts.count(part => holds_with(part, answers, guess))

  var count = 0
  for part in parts {
    if part.holds_if(answers, guess) { count += 1 }
  }

  count
}

pub spec fn holds_with(condition: Condition, answers: Answers, guess: Bool) -> Bool {
  match condition {
    :fact(name) => answers.get(name) else guess
    :all_of(parts) => parts.count(part => holds_with(part, answers, guess)) == parts.size
    :any_of(parts) => parts.count(part => holds_with(part, answers, guess)) >= 1
    :at_least(needed, parts) => parts.count(part => holds_with(part, answers, guess)) >= needed
  }
}

// No condition negates a fact, so the worst and the best case for the applicant settle it.
pub fn Condition.status(self, answers: Answers) -> Status {
  if @holds_if(answers, false) { :met } else if @holds_if(answers, true) { :open } else { :unmet }
}

pub spec fn mentions(condition: Condition, name: Text) -> Bool {
  match condition {
    :fact(own_name) => own_name == name
    :all_of(parts) | :any_of(parts) | :at_least(_, parts) =>
      parts.count(part => mentions(part, name)) > 0
  }
}

// Returns the facts that the condition names, from left to right and with any repeats.
pub fn Condition.fact_names(self) -> List<Text> {
  claim every name: Text {
    if mentions(self, name) { result.has(name) }
  }

  claim every name in result { mentions(self, name) }

  match self {
    :fact(name) => [name]
    :all_of(parts) | :any_of(parts) | :at_least(_, parts) => {
      var names = List<Text>()
      for part in parts { names.append(part.fact_names()) }
      names
    }
  }
}

// A condition is only called met or unmet if it's so however the unanswered facts turn out.
pub proof fn status_is_true(condition: Condition, answers: Answers, truth: Truth) {
  require agrees(answers, truth)
  claim if condition.status(answers) is :met { holds(condition, truth) }
  claim if condition.status(answers) is :unmet { not holds(condition, truth) }

  truth_is_between_guesses(condition, answers, truth)
}

pub proof fn truth_is_between_guesses(condition: Condition, answers: Answers, truth: Truth) {
  require agrees(answers, truth)
  claim if holds_with(condition, answers, false) { holds(condition, truth) }
  claim if holds(condition, truth) { holds_with(condition, answers, true) }

  match condition {
    :fact(_) => {}
    :all_of(parts) | :any_of(parts) | :at_least(_, parts) => {
      prove every part in parts {
        (if holds_with(part, answers, false) { holds(part, truth) })
          and (if holds(part, truth) { holds_with(part, answers, true) })
      } by {
        truth_is_between_guesses(part, answers, truth)
      }
    }
  }
}

pub proof fn guessing_yes_counts(condition: Condition, answers: Answers, truth: Truth) {
  require every name: Text {
    if mentions(condition, name) and answers.get(name) != false { truth.has(name) }
  }

  claim if holds_with(condition, answers, true) { holds(condition, truth) }

  if condition is :all_of(parts) | :any_of(parts) | :at_least(_, parts) {
    prove every part in parts {
      if holds_with(part, answers, true) { holds(part, truth) }
    } by {
      guessing_yes_counts(part, answers, truth)
    }
  }
}
