// Proves that a fact or a title that's needed stays so when others are dropped.
part of decisions

// Says that `chosen` meets the condition, with some answers and a yes for some unanswered facts.
spec fn is_sufficient(permit: Permit, answers: Answers, chosen: Answers) -> Bool {
  holds_with(permit.condition, chosen, false) and every name, answer in chosen {
    answer == (answers.get(name) else true) and (answers.has(name) or permit.has_fact(name))
  }
}

// Says that the answers and the other chosen facts wouldn't meet the condition without this one.
spec fn needs_fact(condition: Condition, answers: Answers, chosen: Answers, name: Text) -> Bool {
  every truth: Truth {
    not holds(condition, truth) or any other: Text {
      truth.has(other)
        and (other == name or (chosen.get(other) != true and answers.get(other) != true))
    }
  }
}

spec fn has_no_spare_fact(permit: Permit, answers: Answers, chosen: Answers) -> Bool {
  every fact in permit.facts {
    if chosen.has(fact.name) and not answers.has(fact.name) {
      needs_fact(permit.condition, answers, chosen, fact.name)
    }
  }
}

pub proof fn fewer_titles_stay_needed(
  permit: Permit,
  answers: Answers,
  fewer: [Text],
  more: [Text],
) {
  require every title in fewer { more.has(title) }
  claim every title in fewer {
    if needs_title(permit, answers, more, title) { needs_title(permit, answers, fewer, title) }
  }
}

pub proof fn fewer_titles_avoid_lacked(
  permit: Permit,
  answers: Answers,
  fewer: [Text],
  more: [Text],
  lacks: Set<Text>,
) {
  require avoids_lacked(permit, answers, more, lacks), every title in fewer { more.has(title) }
  claim avoids_lacked(permit, answers, fewer, lacks)
}

// Any other title that isn't lacked shows no unanswered fact, so it can't stand in for a needed
// one.
proof fn needed_titles_avoid_lacked(
  permit: Permit,
  answers: Answers,
  titles: [Text],
  lacks: Set<Text>,
) {
  require every fact in permit.facts {
    answers.has(fact.name) or lacks.has(fact.document) or titles.has(fact.document)
  }

  require every title in titles {
    if lacks.has(title) { needs_title(permit, answers, titles, title) }
  }

  claim avoids_lacked(permit, answers, titles, lacks)

  prove every others: [Text] {
    if (every other in others { titles.has(other) or not lacks.has(other) })
        and would_meet(permit, answers, others) {
      would_meet(permit, answers, others.filter(other => titles.has(other)))
    }
  } by {
    more_facts_do_not_hurt(
      permit.condition,
      shown_by(permit, answers, others),
      shown_by(permit, answers, others.filter(other => titles.has(other))),
    )
  }
}

// If the titles show only the chosen facts, each is needed for a fact that it stands for.
proof fn needed_facts_need_their_titles(
  permit: Permit,
  answers: Answers,
  chosen: Answers,
  titles: [Text],
) {
  require is_sufficient(permit, answers, chosen), has_no_spare_fact(permit, answers, chosen)
  require every fact in permit.facts {
    if titles.has(fact.document) { answers.has(fact.name) or chosen.has(fact.name) }
  }

  claim every fact in permit.facts {
    if chosen.has(fact.name) and not answers.has(fact.name) {
      needs_title(permit, answers, titles, fact.document)
    }
  }
}

proof fn their_titles_would_meet(
  permit: Permit,
  answers: Answers,
  chosen: Answers,
  titles: Set<Text>,
) {
  require is_sufficient(permit, answers, chosen)
  require every fact in permit.facts {
    if chosen.has(fact.name) and not answers.has(fact.name) { titles.has(fact.document) }
  }

  claim would_meet(permit, answers, titles.keys())

  only_yeses_count(permit.condition, chosen, shown_by(permit, answers, titles.keys()))
}

spec fn adds_documents(
  shown: Answers,
  facts: [Frozen<Fact>],
  answers: Answers,
  titles: Set<Text>,
) -> Bool {
  (every name, answer in shown { answer == (answers.get(name) else true) }) and every name: Text {
    shown.has(name)
      == (answers.has(name)
        or any fact in facts { fact.name == name and titles.has(fact.document) })
  }
}

proof fn documents_are_yeses(permit: Permit, answers: Answers, titles: Set<Text>, shown: Answers) {
  require adds_documents(shown, permit.facts, answers, titles)
  claim holds_with(permit.condition, shown, false) == would_meet(permit, answers, titles.keys())
  claim every fewer: [Text] {
    if (every title in fewer { titles.has(title) }) and would_meet(permit, answers, fewer) {
      holds_with(permit.condition, shown, false)
    }
  }

  fewer_yeses_do_not_help(permit.condition, shown)
  only_yeses_count(permit.condition, shown, shown_by(permit, answers, titles.keys()))
}

pub spec fn has_only_yeses(truth: Truth, shown: Answers) -> Bool {
  every name: Text {
    if truth.has(name) { shown.get(name) == true }
  }
}

pub proof fn fewer_yeses_do_not_help(condition: Condition, shown: Answers) {
  claim every truth: Truth {
    if has_only_yeses(truth, shown) and holds(condition, truth) {
      holds_with(condition, shown, false)
    }
  }

  if condition is :all_of(parts) | :any_of(parts) | :at_least(_, parts) {
    prove every part in parts {
      every truth: Truth {
        if has_only_yeses(truth, shown) and holds(part, truth) { holds_with(part, shown, false) }
      }
    } by {
      fewer_yeses_do_not_help(part, shown)
    }
  }
}

proof fn only_yeses_count(condition: Condition, shown: Answers, truth: Truth) {
  require every name: Text {
    if mentions(condition, name) and shown.get(name) == true { truth.has(name) }
  }

  claim if holds_with(condition, shown, false) { holds(condition, truth) }

  if condition is :all_of(parts) | :any_of(parts) | :at_least(_, parts) {
    prove every part in parts {
      if holds_with(part, shown, false) { holds(part, truth) }
    } by {
      only_yeses_count(part, shown, truth)
    }
  }
}

proof fn more_facts_do_not_hurt(condition: Condition, fewer: Truth, more: Truth) {
  require every name: Text {
    if fewer.has(name) { more.has(name) }
  }

  claim if holds(condition, fewer) { holds(condition, more) }

  if condition is :all_of(parts) | :any_of(parts) | :at_least(_, parts) {
    prove every part in parts {
      if holds(part, fewer) { holds(part, more) }
    } by {
      more_facts_do_not_hurt(part, fewer, more)
    }
  }
}
