import random
import ./model { answers_of }

fn deciding(condition: Condition, answers: Str) -> Text {
  deciding_facts(condition, answers_of(answers)).keys().sorted().join(" ")
}

fn both(first: Str, second: Str) -> Condition { :all_of([:fact(first), :fact(second)]) }

test "a fact is dropped when its branch is settled" {
  condition = Condition.any_of([both("a", "b"), both("c", "d")])
  expect deciding(condition, "") == "a b c d"
  expect deciding(condition, "-a") == "c d"
  expect deciding(condition, "a b") == ""
}

test "a fact is kept while one of its branches is open" {
  expect deciding(:any_of([both("a", "b"), both("c", "b")]), "-a") == "b c"
}

test "a fact on an open branch is dropped if it can't change the answer" {
  expect deciding(:any_of([both("a", "b"), both("a", "c")]), "b") == "a"
  expect deciding(:any_of([:fact("a"), both("a", "b")]), "") == "a"
}

test "repeated facts elsewhere in the condition don't slow the search" {
  pairs = List.filled_by(40, i => both("x{i}", "x{(i + 1) % 40}"))
  condition = Condition.all_of([:at_least(20, pairs), :any_of([:fact("a"), both("a", "b")])])
  names = deciding_facts(condition, Answers())
  expect names.size == 41 and not names.has("b")
}

test "a long list that two branches share doesn't stall the search" {
  points = Condition.at_least(15, List.filled_by(30, i => Condition.fact("x{i}")))
  condition = Condition.any_of([:all_of([:fact("a"), points]), :all_of([:fact("b"), points])])
  expect deciding_facts(condition, answers_of("a")) == Set.of(points.fact_names())
}

// Returns a condition that uses each of these facts once, with any nesting and any counts.
fn random_rule(edit rng: random.Rng, names: [Text]) -> Condition {
  if names is [name] { return :fact(name) }

  var parts = List<Condition>()
  group_size = if rng.below(2) == 0 { 1 } else { 1 + rng.below(names.size / 2) }
  for group in names.chunks(group_size) { parts.push(random_rule(edit rng, group)) }
  :at_least(1 + rng.below(parts.size), parts)
}

// Returns the same condition as someone else might write it, with its parts in another order.
fn reordered(edit rng: random.Rng, condition: Condition) -> Condition {
  :at_least(needed, parts) = condition else return condition
  var others = List<Condition>()
  for part in parts { others.push(reordered(edit rng, part)) }
  rng.shuffle(edit others)
  :at_least(needed, others)
}

test "any rule that several branches share is searched in good time" (seed: u64) {
  var rng = random.new(seed), branches = List<Condition>()
  names = List.filled_by(30, i => "x{i}")
  rule = random_rule(edit rng, names)

  // Either answer to "a" can leave just the rule, which makes the other branches pointless.
  is_any = rng.below(2) == 0
  for own in model.facts("a b c").first_items(2 + rng.below(2)) {
    parts: List<Condition> = [own, reordered(edit rng, rule)]
    branches.push(if is_any { :all_of(parts) } else { :any_of(parts) })
  }

  condition: Condition = if is_any { :any_of(branches) } else { :all_of(branches) }
  expect deciding_facts(condition, answers_of(if is_any { "a" } else { "-a" })) == Set.of(names)
}

test "the deciding facts are those whose answer could flip the result" (seed: u64) {
  var rng = random.new(seed)
  condition = model.random_condition(edit rng)
  answers = model.random_answers(edit rng)
  expected = model.fact_names.filter(name => model.can_change(condition, answers, name))
  expect deciding_facts(condition, answers) == Set.of(expected)
}
