// Proves that whether a fact can matter depends only on what's left of the condition, and not on
// which answers left it.
part of relevance

spec fn is_remainder(rest: Condition, condition: Condition, answers: Answers) -> Bool {
  every truth: Truth {
    holds(rest, truth) == holds(condition, corrected(truth, answers))
  }
}

// Takes the answered facts from `answers`, and the others from `truth`.
spec fn corrected(truth: Truth, answers: Answers) -> Truth {
  claim agrees(answers, result)
  claim every name: Text { result.has(name) == (answers.get(name) else truth.has(name)) }

  truth.filter(name => not answers.has(name)).union(truth_with(answers, []))
}

spec fn ignores(condition: Condition, name: Text) -> Bool {
  every truth: Truth { not hinges_on(condition, truth, name) }
}

proof fn remainder_keeps_what_matters(
  rest: Condition,
  condition: Condition,
  answers: Answers,
  name: Text,
) {
  require is_remainder(rest, condition, answers), not answers.has(name)
  claim can_matter(condition, answers, name) == not ignores(rest, name)

  prove every truth: Truth {
    hinges_on(rest, truth, name) == hinges_on(condition, corrected(truth, answers), name)
  } by {
    correcting_keeps_hinge(rest, condition, answers, name, truth, corrected(truth, answers))
  }

  prove every truth: Truth {
    if agrees(answers, truth) {
      hinges_on(rest, truth, name) == hinges_on(condition, truth, name)
    }
  } by {
    correcting_keeps_hinge(rest, condition, answers, name, truth, truth)
  }
}

proof fn correcting_keeps_hinge(
  rest: Condition,
  condition: Condition,
  answers: Answers,
  name: Text,
  truth: Truth,
  fixed: Truth,
) {
  require is_remainder(rest, condition, answers), not answers.has(name), agrees(answers, fixed)
  require every other: Text { answers.has(other) or fixed.has(other) == truth.has(other) }
  claim hinges_on(rest, truth, name) == hinges_on(condition, fixed, name)

  only_open_facts_count(
    condition,
    answers,
    corrected(truth.with_key(name), answers),
    fixed.with_key(name),
  )
  only_open_facts_count(
    condition,
    answers,
    corrected(truth.without(name), answers),
    fixed.without(name),
  )
}
