// Proves that a fact on an open branch can change the answer, so long as no other fact is on two.
// No two parts then share another open fact, so each can be steered without moving the rest.
part of relevance

spec fn open_names(condition: Condition, answers: Answers) -> [Text] {
  claim every name: Text {
    result.has(name) == has_open_branch(condition, answers, name)
  }

  claim every name in result { not answers.has(name) and name.size <= Size.max_items() }

  if holds_with(condition, answers, false) or not holds_with(condition, answers, true) { return [] }
  match condition {
    :fact(name) => [name]
    :all_of(parts) | :any_of(parts) | :at_least(_, parts) =>
      parts.flat_map(part => open_names(part, answers))
  }
}

spec fn repeats_only(names: [Text], name: Text) -> Bool {
  every other: Text { other == name or names.count_of(other) <= 1 }
}

proof fn distinct_names_do_not_repeat(names: [Text], name: Text) {
  require names.all_distinct(each => each)
  claim repeats_only(names, name)

  if names.size > 0 { distinct_names_do_not_repeat(names[..names.size - 1], name) }
}

proof fn open_branch_matters(condition: Condition, answers: Answers, name: Text) {
  require has_open_branch(condition, answers, name)
  require repeats_only(open_names(condition, answers), name)
  claim can_matter(condition, answers, name)

  match condition {
    :fact(_) => prove hinges_on(condition, truth_with(answers, []), name)
    :all_of(parts) | :any_of(parts) | :at_least(_, parts) => {
      prove every part in parts {
        if has_open_branch(part, answers, name) { can_matter(part, answers, name) }
      } by {
        part_repeats_only(parts, answers, name, part)
        open_branch_matters(part, answers, name)
      }

      // As many other parts hold as can, without being enough.
      needed = match condition {
        :at_least(count, _) => count
        :all_of(_) => parts.size
        else => 1
      }

      target = min(needed - 1, most_without(parts, answers, name))
      prove already_met(parts, answers)
        < needed
        <= parts.count(part => holds_with(part, answers, true))

      // All three kinds of condition come down to reaching that count.
      prove every truth: Truth {
        holds(condition, truth) == (parts.count(part => holds(part, truth)) >= needed)
      }

      counts_are_in_order(parts, answers, name)
      parts_can_be_steered(parts, answers, name, target)

      // The parts that use the fact then make up the difference.
      prove every truth: Truth {
        if steers(truth, parts, answers, name, target) { hinges_on(condition, truth, name) }
      }
    }
  }
}

proof fn part_repeats_only(parts: [Condition], answers: Answers, name: Text, part: Condition) {
  require parts.has(part), repeats_only(parts.flat_map(each => open_names(each, answers)), name)
  claim repeats_only(open_names(part, answers), name)
}

// The number of parts that have an open branch to `name`.
spec fn users(parts: [Condition], answers: Answers, name: Text) -> Int {
  parts.count(part => has_open_branch(part, answers, name))
}

// The number of other parts that may hold.
spec fn most_without(parts: [Condition], answers: Answers, name: Text) -> Int {
  parts.count(part => holds_with(part, answers, true)) - users(parts, answers, name)
}

spec fn already_met(parts: [Condition], answers: Answers) -> Int {
  parts.count(part => holds_with(part, answers, false))
}

proof fn counts_are_in_order(parts: [Condition], answers: Answers, name: Text) {
  claim already_met(parts, answers) <= most_without(parts, answers, name)

  if parts.last() is some(last) {
    truth_is_between_guesses(last, answers, truth_with(answers, []))
    counts_are_in_order(parts[..parts.size - 1], answers, name)
  }
}

// Says that `target` parts hold without the fact, and that with it, so does each part that uses it.
spec fn steers(
  truth: Truth,
  parts: [Condition],
  answers: Answers,
  name: Text,
  target: Int,
) -> Bool {
  agrees(answers, truth)
    and parts.count(part => holds(part, truth.without(name))) == target
    and parts.count(part => holds(part, truth.with_key(name)))
      == target + users(parts, answers, name)
}

proof fn parts_can_be_steered(parts: [Condition], answers: Answers, name: Text, target: Int) {
  require not answers.has(name)
  require repeats_only(parts.flat_map(part => open_names(part, answers)), name)
  require every part in parts {
    if has_open_branch(part, answers, name) { can_matter(part, answers, name) }
  }

  require already_met(parts, answers) <= target <= most_without(parts, answers, name)
  claim any truth: Truth { steers(truth, parts, answers, name, target) }

  if parts.last() is some(last) {
    rest = parts[..parts.size - 1]
    is_raised = holds_with(last, answers, false) or target > most_without(rest, answers, name)
    rest_target = target - Int(is_raised)
    counts_are_in_order(rest, answers, name)
    truth_is_between_guesses(last, answers, truth_with(answers, []))
    last_is_apart(parts, answers, name)
    parts_can_be_steered(rest, answers, name, rest_target)
    part_can_be_steered(last, answers, name, is_raised)
    prove every for_rest: Truth {
      every for_last: Truth {
        if steers(for_rest, rest, answers, name, rest_target)
            and sets(for_last, last, answers, name, is_raised) {
          steers(
            spliced(for_rest, for_last, open_names(last, answers)),
            parts,
            answers,
            name,
            target,
          )
        }
      }
    } by {
      splice_keeps_both(rest, last, answers, name, for_rest, for_last)
    }
  } else {
    prove steers(truth_with(answers, []), parts, answers, name, target)
  }
}

spec fn is_apart(part: Condition, other_part: Condition, answers: Answers, name: Text) -> Bool {
  every other in open_names(part, answers) {
    other == name or not open_names(other_part, answers).has(other)
  }
}

proof fn last_is_apart(parts: [Condition], answers: Answers, name: Text) {
  require parts.size > 0, repeats_only(parts.flat_map(part => open_names(part, answers)), name)

  spec rest = parts[..parts.size - 1]
  claim repeats_only(rest.flat_map(part => open_names(part, answers)), name)
  claim every part in rest { is_apart(part, parts[parts.size - 1], answers, name) }

  spec earlier = rest.flat_map(part => open_names(part, answers))
  spec own = open_names(parts[parts.size - 1], answers)
  prove every other: Text { other == name or not (earlier.has(other) and own.has(other)) }
}

// Says that a part holds just if it's raised, or else if it uses the fact and that holds.
spec fn sets(truth: Truth, part: Condition, answers: Answers, name: Text, is_raised: Bool) -> Bool {
  agrees(answers, truth)
    and holds(part, truth.without(name)) == is_raised
    and holds(part, truth.with_key(name)) == (is_raised or has_open_branch(part, answers, name))
}

proof fn part_can_be_steered(part: Condition, answers: Answers, name: Text, is_raised: Bool) {
  require not answers.has(name)
  require if has_open_branch(part, answers, name) {
    can_matter(part, answers, name) and not is_raised
  } else {
    holds_with(part, answers, is_raised) == is_raised
  }

  claim any truth: Truth { sets(truth, part, answers, name, is_raised) }

  // A part that uses the fact already has such a truth, since the fact can matter to it.
  if not has_open_branch(part, answers, name) {
    truth = truth_with(answers, if is_raised { open_names(part, answers) } else { [] })
    open_facts_are_guessed(part, answers, truth.with_key(name), is_raised)
  }
}

// The facts that were answered yes, and any of `others` that are unanswered.
spec fn truth_with(answers: Answers, others: [Text]) -> Truth {
  claim agrees(answers, result)
  claim every name: Text { answers.has(name) or result.has(name) == others.has(name) }

  SpecSet.of(SpecMap.of(answers).keys() + others).filter(name => answers.get(name) else true)
}

// Takes the facts in `names` from `inner`, and the others from `outer`.
spec fn spliced(outer: Truth, inner: Truth, names: [Text]) -> Truth {
  claim every name: Text {
    result.has(name) == if names.has(name) { inner.has(name) } else { outer.has(name) }
  }

  outer.filter(name => not names.has(name)).union(inner.filter(name => names.has(name)))
}

proof fn splice_keeps_both(
  rest: [Condition],
  last: Condition,
  answers: Answers,
  name: Text,
  for_rest: Truth,
  for_last: Truth,
) {
  require not answers.has(name), agrees(answers, for_rest), agrees(answers, for_last)
  require every part in rest { is_apart(part, last, answers, name) }

  spec truth = spliced(for_rest, for_last, open_names(last, answers))
  claim agrees(answers, truth)
  claim is_alike(last, truth, for_last, name)
  claim rest.count(part => holds(part, truth.without(name)))
    == rest.count(part => holds(part, for_rest.without(name)))
  claim rest.count(part => holds(part, truth.with_key(name)))
    == rest.count(part => holds(part, for_rest.with_key(name)))

  only_open_facts_count(last, answers, truth.with_key(name), for_last.with_key(name))
  only_open_facts_count(last, answers, truth.without(name), for_last.without(name))
  prove every part in rest { is_alike(part, truth, for_rest, name) } by {
    only_open_facts_count(part, answers, truth.with_key(name), for_rest.with_key(name))
    only_open_facts_count(part, answers, truth.without(name), for_rest.without(name))
  }
}

spec fn is_alike(part: Condition, one: Truth, other: Truth, name: Text) -> Bool {
  holds(part, one.with_key(name)) == holds(part, other.with_key(name))
    and holds(part, one.without(name)) == holds(part, other.without(name))
}

proof fn only_open_facts_count(condition: Condition, answers: Answers, one: Truth, other: Truth) {
  require agrees(answers, one), agrees(answers, other)
  require every name: Text {
    if has_open_branch(condition, answers, name) { one.has(name) == other.has(name) }
  }

  claim holds(condition, one) == holds(condition, other)

  truth_is_between_guesses(condition, answers, one)
  truth_is_between_guesses(condition, answers, other)
  if is_open(condition, answers)
      and condition is :all_of(parts) | :any_of(parts) | :at_least(_, parts) {
    prove every part in parts { holds(part, one) == holds(part, other) } by {
      only_open_facts_count(part, answers, one, other)
    }
  }
}

proof fn open_facts_are_guessed(condition: Condition, answers: Answers, truth: Truth, guess: Bool) {
  require agrees(answers, truth)
  require every name: Text {
    if has_open_branch(condition, answers, name) { truth.has(name) == guess }
  }

  claim holds(condition, truth) == holds_with(condition, answers, guess)

  truth_is_between_guesses(condition, answers, truth)
  if is_open(condition, answers)
      and condition is :all_of(parts) | :any_of(parts) | :at_least(_, parts) {
    prove every part in parts { holds(part, truth) == holds_with(part, answers, guess) } by {
      open_facts_are_guessed(part, answers, truth, guess)
    }
  }
}

spec fn is_open(condition: Condition, answers: Answers) -> Bool {
  holds_with(condition, answers, true) and not holds_with(condition, answers, false)
}
