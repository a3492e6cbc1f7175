import random
import ./model { answers_of, facts, permit_of }

fn decision_on(condition: Condition, answers: Str) -> Decision {
  decide(permit_of(condition), answers_of(answers))
}

test "a decision lists only the facts that it needs, and the less sensitive of two" {
  expect decision_on(:any_of(facts("e a b")), "e a -b")
    == Decision { outcome: :met, facts: answers_of("a") }
  expect decision_on(:all_of(facts("e c b")), "-e -c b")
    == Decision { outcome: :unmet, facts: answers_of("-c") }
}

test "an open condition asks for as few documents as will do, the less sensitive first" {
  expect decision_on(:at_least(2, facts("e c a b")), "e -a")
    == Decision { outcome: :needs_documents, facts: answers_of("e"), documents: Set.of(["b"]) }
}

test "with no answers at all, nobody is turned down" {
  expect decision_on(:all_of(facts("a c")), "")
    == Decision { outcome: :needs_documents, facts: Answers(), documents: Set.of(["a", "c"]) }
}

test "a decision's facts and documents are enough, and none is spare" (seed: u64) {
  var rng = random.new(seed)
  condition = model.random_condition(edit rng)
  var answers = model.random_answers(edit rng)
  answers.retain((name, _) => condition.fact_names().has(name))
  decision = decide(permit_of(condition), answers)

  var shown = copy decision.facts
  for name in decision.documents { shown[name] = true }
  expect is_enough(condition, decision.outcome, shown)
  for name, _ in shown {
    var fewer = copy shown
    fewer.swap_remove(name)
    expect not is_enough(condition, decision.outcome, fewer)
  }

  expect decision.documents.all(name => model.can_change(condition, answers, name))
}

fn is_enough(condition: Condition, outcome: Outcome, shown: Answers) -> Bool {
  match outcome {
    :unmet => model.is_surely_unmet(condition, shown)
    :met | :needs_documents => model.is_surely_met(condition, shown)
  }
}
