// Turns the answers that were gathered into a decision, with just the facts that support it.
import ./conditions {
  Answers, Condition, Truth, agrees, holds, holds_with, mentions, status_is_true,
}
import ./permits { Permit }

pub type Outcome = met | unmet | needs_documents

pub data Decision {
  outcome: Outcome,
  facts: Answers,
  documents: Set<Text> = Set(),  // These are the facts that the applicant is asked to show.
}

// Says that the decision is right for an applicant of whom its facts are true, whatever else is.
pub spec fn is_supported(decision: Decision, condition: Condition, truth: Truth) -> Bool {
  if not agrees(decision.facts, truth) { return true }
  match decision.outcome {
    :met => holds(condition, truth)
    :unmet => not holds(condition, truth)
    :needs_documents => holds(condition, truth)
      or any name in decision.documents { not truth.has(name) }
  }
}

// Says that the answers and the documents with these titles would meet the condition, with each
// document showing every unanswered fact that it stands for.
pub spec fn would_meet(permit: Permit, answers: Answers, titles: SpecSet<Text>) -> Bool {
  shown = permit.facts.filter(fact => answers.get(fact.name) else titles.has(fact.document))
  holds(permit.condition, SpecSet.of(shown.map(fact => fact.name)))
}

pub fn decide(permit: Permit, answers: Answers) -> Decision {
  // Nobody is turned down who might qualify, so a missing answer never counts against them.
  claim every truth: Truth {
    if agrees(answers, truth) and holds(permit.condition, truth) { result.outcome is not :unmet }
  }

  // The listed facts are the registries' own, and are enough.
  claim every name, answer in result.facts { answers.get(name) == answer }
  claim every truth: Truth { is_supported(result, permit.condition, truth) }

  // Documents are only asked for if the answers leave it open, and not for an answered fact.
  claim (result.outcome is :needs_documents) == (permit.condition.status(answers) is :open)
  claim every name in result.documents { not answers.has(name) and permit.has_fact(name) }

  outcome: Outcome = match permit.condition.status(answers) {
    :met => :met
    :unmet => :unmet
    :open => return ask_for_documents(permit, answers)
  }

  decision = Decision { outcome, facts: essential(permit, answers, answers) }
  prove every truth: Truth { is_supported(decision, permit.condition, truth) } by {
    if agrees(decision.facts, truth) { status_is_true(permit.condition, decision.facts, truth) }
  }

  decision
}

// Supposes that the applicant can show every missing fact, and keeps those that are then needed.
fn ask_for_documents(permit: Permit, answers: Answers) -> Decision {
  proved require permit.condition.status(answers) is :open
  claim result.outcome is :needs_documents
  claim every name, answer in result.facts { answers.get(name) == answer }
  claim every name in result.documents { not answers.has(name) and permit.has_fact(name) }
  claim every truth: Truth { is_supported(result, permit.condition, truth) }

  needed = essential(permit, best_case(permit.condition, answers), answers)
  var facts = copy needed, missing = copy needed
  facts.retain((name, _) => answers.has(name))
  missing.retain((name, _) => not answers.has(name))

  decision = Decision { outcome: :needs_documents, facts, documents: Set.of(missing.keys()) }
  prove every truth: Truth { is_supported(decision, permit.condition, truth) } by {
    if agrees(needed, truth) { status_is_true(permit.condition, needed, truth) }
  }

  decision
}

// Returns the answers, with a yes for each of the condition's facts that has none.
fn best_case(condition: Condition, answers: Answers) -> Answers {
  claim every name, answer in result { answer == (answers.get(name) else true) }
  claim every name, _ in result { answers.has(name) or mentions(condition, name) }
  claim holds_with(condition, result, false) == holds_with(condition, answers, true)

  var hoped = copy answers
  for name in condition.fact_names() { hoped[name] = answers.get(name) else true }
  proof filling_in_is_guessing(condition, answers, hoped)
  hoped
}

proof fn filling_in_is_guessing(condition: Condition, answers: Answers, hoped: Answers) {
  require every name: Text {
    if mentions(condition, name) { hoped.get(name) == (answers.get(name) else true) }
  }

  claim holds_with(condition, hoped, false) == holds_with(condition, answers, true)

  if condition is :all_of(parts) | :any_of(parts) | :at_least(_, parts) {
    prove every part in parts {
      holds_with(part, hoped, false) == holds_with(part, answers, true)
    } by {
      filling_in_is_guessing(part, answers, hoped)
    }
  }
}

// Returns `all` without the answers that the condition's status doesn't depend on. Where there's a
// choice, it keeps those in `gathered`, which cost the applicant nothing, and then the less
// sensitive ones.
fn essential(permit: Permit, all: Answers, gathered: Answers) -> Answers {
  claim permit.condition.status(result) == permit.condition.status(all)
  claim every name, answer in result { all.get(name) == answer }

  status = permit.condition.status(all)
  var kept = copy all
  for fact in permit.facts.reversed().sorted_by(fact => gathered.has(fact.name)) {
    var fewer = copy kept
    fewer.swap_remove(fact.name)
    if permit.condition.status(fewer) == status { kept = fewer }
  }

  kept
}
