// Proves that a fact can matter if a no to it is what rules an applicant out.
part of relevance

spec fn names_in(condition: Condition) -> [Text] {
  claim every name in result { name.size <= Size.max_items() }
  claim every name: Text {
    if mentions(condition, name) { result.has(name) }
  }

  match condition {
    :fact(name) => [name]
    :all_of(parts) | :any_of(parts) | :at_least(_, parts) => parts.flat_map(part => names_in(part))
  }
}

// It matters to someone of whom every fact holds but those that `before` denies.
proof fn ruling_out_matters(
  condition: Condition,
  answers: Answers,
  before: Answers,
  with_no: Answers,
  with_yes: Answers,
  name: Text,
) {
  require not answers.has(name), with_no.get(name) == false, with_yes.get(name) == true
  require every answered, answer in answers { before.get(answered) == answer }
  require every other: Text {
    other == name
      or (with_no.get(other) == before.get(other) and with_yes.get(other) == before.get(other))
  }

  require holds_with(condition, before, true), not holds_with(condition, with_no, true)
  claim can_matter(condition, answers, name) and holds_with(condition, with_yes, true)

  truth = corrected(SpecSet.of(names_in(condition)), with_no)
  prove holds(condition, truth.with_key(name)) by {
    guessing_yes_counts(condition, before, truth.with_key(name))
  }

  prove not holds(condition, truth.without(name)) by {
    truth_is_between_guesses(condition, with_no, truth.without(name))
  }

  prove holds_with(condition, with_yes, true) by {
    truth_is_between_guesses(condition, with_yes, truth.with_key(name))
  }
}
