import random
import ./model { answers_of }

fn deciding(condition: Condition, answers: Str) -> Text {
  deciding_facts(condition, answers_of(answers)).keys().sorted().join(" ")
}

fn both(first: Str, second: Str) -> Condition { :all_of([:fact(first), :fact(second)]) }

test "a fact is dropped when its branch is settled" {
  condition = Condition.any_of([both("a", "b"), both("c", "d")])
  expect deciding(condition, "") == "a b c d"
  expect deciding(condition, "-a") == "c d"
  expect deciding(condition, "a b") == ""
}

test "a fact is kept while one of its branches is open" {
  expect deciding(:any_of([both("a", "b"), both("c", "b")]), "-a") == "b c"
}

test "a fact on an open branch is dropped if it can't change the answer" {
  expect deciding(:any_of([both("a", "b"), both("a", "c")]), "b") == "a"
  expect deciding(:any_of([:fact("a"), both("a", "b")]), "") == "a"
}

test "repeated facts elsewhere in the condition don't slow the search" {
  pairs = List.filled_by(40, i => both("x{i}", "x{(i + 1) % 40}"))
  condition = Condition.all_of([:at_least(20, pairs), :any_of([:fact("a"), both("a", "b")])])
  names = deciding_facts(condition, Answers())
  expect names.size == 41 and not names.has("b")
}

test "a long list that two branches share doesn't stall the search" {
  points = Condition.at_least(15, List.filled_by(30, i => Condition.fact("x{i}")))
  condition = Condition.any_of([:all_of([:fact("a"), points]), :all_of([:fact("b"), points])])
  expect deciding_facts(condition, answers_of("a")) == Set.of(points.fact_names())
}

test "the deciding facts are those whose answer could flip the result" (seed: u64) {
  var rng = random.new(seed)
  condition = model.random_condition(edit rng)
  answers = model.random_answers(edit rng)
  expected = model.fact_names.filter(name => model.can_change(condition, answers, name))
  expect deciding_facts(condition, answers) == Set.of(expected)
}
