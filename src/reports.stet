// What's printed for each application.
import json { Json }
import ./conditions { Answers, Condition, Truth, agrees, holds }
import ./decisions {
  Decision, Outcome, avoids_lacked, decide, has_no_spare, is_supported, shown_by, would_meet,
}
import ./inquiries { Inquiry }
import ./permits { Fact }
import ./relevance { can_matter }

// `documents` are enough to complete the application. `alternatives` are the others that could
// help, for an applicant who can't supply those, without any title that they lack.
pub data Report is Json {
  id: Text,
  outcome: Outcome,
  facts: List<Finding>,
  documents: List<Document>,
  alternatives: List<Document>,
}

// It has the registry that answered, or else the brought document that shows the fact.
pub data Finding { fact: Text, registry: Text? = none, document: Text? = none, holds: Bool }

pub data Document { document: Text, fact: Text, registry: Text, reason: Reason }
pub type Reason = no_consent | no_answer

// Says that the report has the decision's outcome, facts and documents, and no others.
pub spec fn Report.states(self, decision: Decision) -> Bool {
  @outcome == decision.outcome
    and (every found in @facts { decision.facts.get(found.fact) == found.holds })
    and (every name, _ in decision.facts {
      any found in @facts { found.fact == name }
    })
    and (every needed in @documents { decision.facts_to_show.has(needed.fact) })
    and (every name in decision.facts_to_show {
      any needed in @documents { needed.fact == name }
    })
}

// Says that the report is right for an applicant of whom its facts are true, whatever else is.
pub spec fn Report.is_right_for(self, condition: Condition, truth: Truth) -> Bool {
  if any found in @facts { truth.has(found.fact) != found.holds } { return true }
  match @outcome {
    :met => holds(condition, truth)
    :unmet => not holds(condition, truth)
    :needs_documents => holds(condition, truth)
      or any needed in @documents { not truth.has(needed.fact) }
  }
}

spec fn Report.titles(self) -> [Text] { @documents.map(needed => needed.document) }

// Returns the line that's printed for this application.
pub fn line_for(inquiry: Inquiry) -> Text {
  claim result.ends_with("\n") and json.spells(result.bytes[..result.size - 1], Report(inquiry))

  "{json.encode(Report(inquiry))}\n"
}

pub fn Report.new(inquiry: Inquiry) -> Report {
  claim result.id == inquiry.application.id
  claim result.states(decide(inquiry.permit, inquiry.answers, inquiry.application.lacks))

  // What the applicant reads never turns them down for want of an answer.
  claim every truth: Truth {
    if agrees(inquiry.answers, truth) and holds(inquiry.permit.condition, truth) {
      result.outcome is not :unmet
    }
  }

  // The facts that they read are among the answers, and are enough, along with any documents.
  claim every found in result.facts { inquiry.answers.get(found.fact) == found.holds }
  claim every truth: Truth { result.is_right_for(inquiry.permit.condition, truth) }

  // What a document showed is never put down to a registry, or the other way around.
  claim every found in result.facts {
    is_shown = inquiry.shown.has(found.fact)
    (found.document is not none) == is_shown and (found.registry is none) == is_shown
  }

  // The titles that they're asked for are enough, and the others never make one of them needless.
  claim if result.outcome is :needs_documents {
    would_meet(inquiry.permit, inquiry.answers, result.titles())
  }

  claim has_no_spare(inquiry.permit, inquiry.answers, result.titles())

  // They aren't sent for a document that they lack while others would do.
  claim avoids_lacked(inquiry.permit, inquiry.answers, result.titles(), inquiry.application.lacks)

  // No alternative is lacked, and each could help someone who has none of the lacked documents.
  claim every other in result.alternatives {
    not inquiry.application.lacks.has(other.document)
      and can_matter(inquiry.permit.condition, without_lacked(inquiry), other.fact)
  }

  decision = decide(inquiry.permit, inquiry.answers, inquiry.application.lacks)
  helpful = inquiry.permit.deciding_given(without_lacked(inquiry))

  var facts = List<Finding>(), documents = List<Document>(), alternatives = List<Document>()
  for at, fact in inquiry.permit.facts {
    invariant every done in inquiry.permit.facts[..at] {
      if decision.facts.has(done.name) {
        any found in facts { found.fact == done.name }
      }
    }

    invariant every done in inquiry.permit.facts[..at] {
      if decision.facts_to_show.has(done.name) {
        any needed in documents { needed.fact == done.name }
      }
    }

    invariant every needed in documents {
      any own in inquiry.permit.facts {
        own.name == needed.fact and own.document == needed.document
      }
    }

    if decision.facts.get(fact.name) is some(answer) {
      facts.push(finding_for(inquiry, fact, answer))
    } else if decision.facts_to_show.has(fact.name) {
      documents.push(document_for(inquiry, fact))
    } else if helpful.has(fact.name) {
      alternatives.push(document_for(inquiry, fact))
    }
  }

  spec titles = documents.map(needed => needed.document)
  prove every title in titles { decision.titles(inquiry.permit).has(title) }

  proof decisions.fewer_titles_avoid_lacked(
    inquiry.permit,
    inquiry.answers,
    titles,
    decision.titles(inquiry.permit),
    inquiry.application.lacks,
  )

  prove agrees(decision.facts, shown_by(inquiry.permit, inquiry.answers, titles))
  prove every name in decision.facts_to_show {
    shown_by(inquiry.permit, inquiry.answers, titles).has(name)
  }

  Report { id: inquiry.application.id, outcome: decision.outcome, facts, documents, alternatives }
}

// An applicant who comes back with the documents that were asked for, and with the registries'
// answers as they were, is met before any lookup.
pub proof fn bringing_is_enough(first: Inquiry, recorded: Answers, again: Inquiry) {
  require identical(again.permit, first.permit), again.is_new(), again.starts_from(recorded)
  require every name: Text {
    recorded.get(name) == if first.shown.has(name) { none } else { first.answers.get(name) }
  }

  require every title in first.application.brought { again.application.brought.has(title) }
  claim if Report(first).outcome is :needs_documents
      and (every needed in Report(first).documents {
        again.application.brought.has(needed.document)
      }) {
    again.is_finished() and Report(again).outcome is :met
  }

  report = Report(first)
  if report.outcome is :needs_documents
      and (every needed in report.documents { again.application.brought.has(needed.document) }) {
    truth = shown_by(first.permit, first.answers, report.titles())
    prove every title in report.titles() { again.application.brought.has(title) }
    prove every name: Text {
      if first.shown.has(name) { again.has_brought_for(name) }
    }

    prove conditions.has_only_yeses(truth, again.answers)
    conditions.fewer_yeses_do_not_help(again.permit.condition, again.answers)

    // The condition is met from the start, so it has no open branch to ask about.
    prove again.permit.condition.status(again.answers) is :met
    prove every fact in again.pending { false }
  }
}

// Returns the answers, with a no for each unanswered fact whose title is lacked. A title that was
// brought after all has no such fact.
fn without_lacked(inquiry: Inquiry) -> Answers {
  claim every name, answer in result { answer == (inquiry.answers.get(name) else false) }
  claim every name: Text {
    result.has(name)
      == (inquiry.answers.has(name) or any fact in inquiry.permit.facts {
        fact.name == name and inquiry.application.lacks.has(fact.document)
      })
  }

  inquiry.permit.supposing(inquiry.answers, inquiry.application.lacks, false)
}

fn finding_for(inquiry: Inquiry, fact: Fact, answer: Bool) -> Finding {
  if inquiry.shown.has(fact.name) {
    Finding { fact: fact.name, document: fact.document, holds: answer }
  } else {
    Finding { fact: fact.name, registry: fact.registry, holds: answer }
  }
}

fn document_for(inquiry: Inquiry, fact: Fact) -> Document {
  Document {
    document: fact.document,
    fact: fact.name,
    registry: fact.registry,
    reason: if inquiry.application.consents.has(fact.registry) { :no_answer } else { :no_consent },
  }
}
