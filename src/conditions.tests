import json
import random
import ./model { answers_of }

test "a condition is read from JSON" {
  expect json.decode<Condition>(`{"all_of": [{"fact": "a"}, {"at_least": [1, [{"fact": "b"}]]}]}`)
    == :all_of([:fact("a"), :at_least(1, [:fact("b")])])
}

test "two of three is settled by two answers that agree" {
  condition = Condition.at_least(2, [:fact("a"), :fact("b"), :fact("c")])
  expect condition.status(answers_of("")) == :open
  expect condition.status(answers_of("a -b")) == :open
  expect condition.status(answers_of("a c")) == :met
  expect condition.status(answers_of("-a -c")) == :unmet
}

test "a condition is settled just when the unanswered facts can't matter" (seed: u64) {
  var rng = random.new(seed)
  condition = model.random_condition(edit rng)
  answers = model.random_answers(edit rng)
  expect (condition.status(answers) is :met) == model.is_surely_met(condition, answers)
  expect (condition.status(answers) is :unmet) == model.is_surely_unmet(condition, answers)
}
