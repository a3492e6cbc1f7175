// Proves that a fact or a title that's needed stays so when others are dropped.
part of decisions

// Says that `chosen` meets the condition, with some answers and a yes for some unanswered facts.
spec fn is_sufficient(permit: Permit, answers: Answers, chosen: Answers) -> Bool {
  holds_with(permit.condition, chosen, false) and every name, answer in chosen {
    answer == (answers.get(name) else true) and (answers.has(name) or permit.has_fact(name))
  }
}

// Says that the answers and the other chosen facts wouldn't meet the condition without this one.
spec fn needs_fact(condition: Condition, answers: Answers, chosen: Answers, name: Text) -> Bool {
  every truth: Truth {
    not holds(condition, truth) or any other: Text {
      truth.has(other)
        and (other == name or (chosen.get(other) != true and answers.get(other) != true))
    }
  }
}

spec fn has_no_spare_fact(permit: Permit, answers: Answers, chosen: Answers) -> Bool {
  every fact in permit.facts {
    if chosen.has(fact.name) and not answers.has(fact.name) {
      needs_fact(permit.condition, answers, chosen, fact.name)
    }
  }
}

// Says that it lists the answered facts among `needed`, and asks for documents to show the others.
spec fn Decision.is_request_for(self, needed: Answers, answers: Answers) -> Bool {
  @outcome is :needs_documents and every name: Text {
    @facts.get(name) == (if answers.has(name) { needed.get(name) } else { none })
      and @facts_to_show.has(name) == (needed.has(name) and not answers.has(name))
  }
}

// A request has what each stage of `ask_for_documents` achieved, since the later ones add no title.
proof fn request_is_right(
  permit: Permit,
  answers: Answers,
  lacks: Set<Text>,
  offered: Set<Text>,
  needed: Answers,
  decision: Decision,
) {
  spec titles = titles_for(permit, answers, needed)

  require avoids_lacked(permit, answers, offered.keys(), lacks)
  require every title in titles { offered.has(title) }
  require is_sufficient(permit, answers, needed), has_no_spare(permit, answers, titles)
  require decision.is_request_for(needed, answers)

  claim every truth: Truth { is_supported(decision, permit.condition, truth) }
  claim has_no_spare(permit, answers, decision.titles(permit))
  claim avoids_lacked(permit, answers, decision.titles(permit), lacks)

  prove every truth: Truth { is_supported(decision, permit.condition, truth) } by {
    if agrees(needed, truth) { status_is_true(permit.condition, needed, truth) }
  }

  prove every title in decision.titles(permit) { titles.has(title) }
  fewer_titles_stay_needed(permit, answers, decision.titles(permit), titles)
  fewer_titles_avoid_lacked(permit, answers, decision.titles(permit), offered.keys(), lacks)
}

pub proof fn fewer_titles_stay_needed(
  permit: Permit,
  answers: Answers,
  fewer: [Text],
  more: [Text],
) {
  require every title in fewer { more.has(title) }
  claim every title in fewer {
    if needs_title(permit, answers, more, title) { needs_title(permit, answers, fewer, title) }
  }
}

pub proof fn fewer_titles_avoid_lacked(
  permit: Permit,
  answers: Answers,
  fewer: [Text],
  more: [Text],
  lacks: Set<Text>,
) {
  require avoids_lacked(permit, answers, more, lacks), every title in fewer { more.has(title) }
  claim avoids_lacked(permit, answers, fewer, lacks)
}

// Any other title that isn't lacked shows no unanswered fact, so it can't stand in for a needed
// one.
proof fn needed_titles_avoid_lacked(
  permit: Permit,
  answers: Answers,
  titles: [Text],
  lacks: Set<Text>,
) {
  require every fact in permit.facts {
    answers.has(fact.name) or lacks.has(fact.document) or titles.has(fact.document)
  }

  require every title in titles {
    if lacks.has(title) { needs_title(permit, answers, titles, title) }
  }

  claim avoids_lacked(permit, answers, titles, lacks)

  prove every others: [Text] {
    if (every other in others { titles.has(other) or not lacks.has(other) })
        and would_meet(permit, answers, others) {
      would_meet(permit, answers, others.filter(other => titles.has(other)))
    }
  } by {
    more_facts_do_not_hurt(
      permit.condition,
      shown_by(permit, answers, others),
      shown_by(permit, answers, others.filter(other => titles.has(other))),
    )
  }
}

// If the titles show only the chosen facts, each is needed for a fact that it stands for.
proof fn needed_facts_need_their_titles(
  permit: Permit,
  answers: Answers,
  chosen: Answers,
  titles: [Text],
) {
  require is_sufficient(permit, answers, chosen), has_no_spare_fact(permit, answers, chosen)
  require every fact in permit.facts {
    if titles.has(fact.document) { answers.has(fact.name) or chosen.has(fact.name) }
  }

  claim every fact in permit.facts {
    if chosen.has(fact.name) and not answers.has(fact.name) {
      needs_title(permit, answers, titles, fact.document)
    }
  }
}

proof fn their_titles_would_meet(
  permit: Permit,
  answers: Answers,
  chosen: Answers,
  titles: Set<Text>,
) {
  require is_sufficient(permit, answers, chosen)
  require every fact in permit.facts {
    if chosen.has(fact.name) and not answers.has(fact.name) { titles.has(fact.document) }
  }

  claim would_meet(permit, answers, titles.keys())

  only_yeses_count(permit.condition, chosen, shown_by(permit, answers, titles.keys()))
}

proof fn documents_are_yeses(permit: Permit, answers: Answers, titles: Set<Text>, shown: Answers) {
  require supposes(shown, permit.facts, answers, titles, true)
  claim holds_with(permit.condition, shown, false) == would_meet(permit, answers, titles.keys())
  claim every fewer: [Text] {
    if (every title in fewer { titles.has(title) }) and would_meet(permit, answers, fewer) {
      holds_with(permit.condition, shown, false)
    }
  }

  fewer_yeses_do_not_help(permit.condition, shown)
  only_yeses_count(permit.condition, shown, shown_by(permit, answers, titles.keys()))
}
