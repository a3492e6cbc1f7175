// Turns the answers that were gathered into a decision, with just the facts that support it.
part proofs/titles

import ./conditions {
  Answers, Condition, Truth, agrees, fewer_yeses_do_not_help, guessing_yes_counts, holds,
  holds_with, more_facts_do_not_hurt, only_yeses_count, status_is_true,
}
import ./permits { Permit, supposes }

pub type Outcome = met | unmet | needs_documents

pub data Decision {
  outcome: Outcome,
  facts: Answers,
  facts_to_show: Set<Text> = Set(),  // The applicant is asked for the documents that show these.
}

// Says that the decision is right for an applicant of whom its facts are true, whatever else is.
pub spec fn is_supported(decision: Decision, condition: Condition, truth: Truth) -> Bool {
  if not agrees(decision.facts, truth) { return true }
  match decision.outcome {
    :met => holds(condition, truth)
    :unmet => not holds(condition, truth)
    :needs_documents => holds(condition, truth)
      or any name in decision.facts_to_show { not truth.has(name) }
  }
}

// The facts that the answers and the documents with these titles show. A document shows every
// unanswered fact that it stands for.
pub spec fn shown_by(permit: Permit, answers: Answers, titles: [Text]) -> Truth {
  claim every name: Text {
    result.has(name) == any fact in permit.facts {
      fact.name == name and (answers.get(name) else titles.has(fact.document))
    }
  }

  shown = permit.facts.filter(fact => answers.get(fact.name) else titles.has(fact.document))
  SpecSet.of(shown.map(fact => fact.name))
}

pub spec fn would_meet(permit: Permit, answers: Answers, titles: [Text]) -> Bool {
  holds(permit.condition, shown_by(permit, answers, titles))
}

// Says that no choice of the other titles would meet the condition without this one.
pub spec fn needs_title(permit: Permit, answers: Answers, titles: [Text], title: Text) -> Bool {
  every others: [Text] {
    if every other in others { other != title and titles.has(other) } {
      not would_meet(permit, answers, others)
    }
  }
}

pub spec fn has_no_spare(permit: Permit, answers: Answers, titles: [Text]) -> Bool {
  every title in titles { needs_title(permit, answers, titles, title) }
}

// Says that nothing would do in place of a lacked title among these: not the rest of them, even
// along with every title that isn't lacked.
pub spec fn avoids_lacked(
  permit: Permit,
  answers: Answers,
  titles: [Text],
  lacks: Set<Text>,
) -> Bool {
  every title in titles {
    every others: [Text] {
      if lacks.has(title) and every other in others {
        other != title and (titles.has(other) or not lacks.has(other))
      } {
        not would_meet(permit, answers, others)
      }
    }
  }
}

pub spec fn Decision.titles(self, permit: Permit) -> [Text] {
  claim every title: Text {
    result.has(title)
      == any fact in permit.facts { @facts_to_show.has(fact.name) and fact.document == title }
  }

  permit.facts.filter(fact => @facts_to_show.has(fact.name)).map(fact => fact.document)
}

// `lacks` has the titles that the applicant can't supply.
pub fn decide(permit: Permit, answers: Answers, lacks: Set<Text>) -> Decision {
  // Nobody is turned down who might qualify, so a missing answer never counts against them.
  claim every truth: Truth {
    if agrees(answers, truth) and holds(permit.condition, truth) { result.outcome is not :unmet }
  }

  // The listed facts are the registries' own, and are enough.
  claim every name, answer in result.facts { answers.get(name) == answer }
  claim every truth: Truth { is_supported(result, permit.condition, truth) }

  claim (result.outcome is :met) == (permit.condition.status(answers) is :met)

  // Documents are only asked for if the answers leave it open, and not for an answered fact.
  claim (result.outcome is :needs_documents) == (permit.condition.status(answers) is :open)
  claim every name in result.facts_to_show { not answers.has(name) and permit.has_fact(name) }
  claim has_no_spare(permit, answers, result.titles(permit))
  claim avoids_lacked(permit, answers, result.titles(permit), lacks)

  outcome: Outcome = match permit.condition.status(answers) {
    :met => :met
    :unmet => :unmet
    :open => return ask_for_documents(permit, answers, lacks)
  }

  decision = Decision { outcome, facts: essential(permit, answers, answers) }
  prove every truth: Truth { is_supported(decision, permit.condition, truth) } by {
    if agrees(decision.facts, truth) { status_is_true(permit.condition, decision.facts, truth) }
  }

  decision
}

// Chooses the documents in three stages. Each keeps enough to meet the condition, and only narrows
// the titles that the one before it left, so none can undo an earlier one's work.
fn ask_for_documents(permit: Permit, answers: Answers, lacks: Set<Text>) -> Decision {
  proved require permit.condition.status(answers) is :open
  claim result.outcome is :needs_documents
  claim every name, answer in result.facts { answers.get(name) == answer }
  claim every name in result.facts_to_show { not answers.has(name) and permit.has_fact(name) }
  claim every truth: Truth { is_supported(result, permit.condition, truth) }
  claim has_no_spare(permit, answers, result.titles(permit))
  claim avoids_lacked(permit, answers, result.titles(permit), lacks)

  // 1. Set aside the lacked titles that can be done without.
  offered = titles_on_offer(permit, answers, lacks)

  // 2. Choose facts, from the answers and what those titles would show, until no fact is spare.
  chosen = choose_facts(permit, answers, offered)

  // 3. A title can show more facts than it was chosen for, so drop any other that this makes spare.
  needed = without_spare_titles(permit, answers, chosen)

  decision = request_for(needed, answers)
  proof request_is_right(permit, answers, lacks, offered, needed, decision)
  decision
}

// Lists the needed facts that have been answered, and asks for documents to show the rest.
fn request_for(needed: Answers, answers: Answers) -> Decision {
  claim result.is_request_for(needed, answers)

  var facts = copy needed, missing = copy needed
  facts.retain((name, _) => answers.has(name))
  missing.retain((name, _) => not answers.has(name))
  Decision { outcome: :needs_documents, facts, facts_to_show: Set.of(missing.keys()) }
}

// Returns the titles of the unanswered facts, without those that are lacked. A lacked one only
// stays if the condition couldn't be met without it, since a request always has to be enough.
fn titles_on_offer(permit: Permit, answers: Answers, lacks: Set<Text>) -> Set<Text> {
  proved require permit.condition.status(answers) is :open
  claim would_meet(permit, answers, result.keys())
  claim avoids_lacked(permit, answers, result.keys(), lacks)

  missing = permit.facts.filter(fact => not answers.has(fact.name))
  titles = Set.of(missing.map(fact => fact.document))
  prove every fact in permit.facts { answers.has(fact.name) or titles.has(fact.document) }
  proof guessing_yes_counts(permit.condition, answers, shown_by(permit, answers, titles.keys()))
  if lacks.is_empty() { return titles }

  offered = needed_titles(permit, answers, titles, lacks)
  prove every fact in permit.facts {
    answers.has(fact.name) or lacks.has(fact.document) or offered.has(fact.document)
  }

  proof needed_titles_avoid_lacked(permit, answers, offered.keys(), lacks)
  offered
}

// Supposes that the applicant brings all of these titles, and keeps the facts that are then needed.
fn choose_facts(permit: Permit, answers: Answers, titles: Set<Text>) -> Answers {
  proved require would_meet(permit, answers, titles.keys())
  claim is_sufficient(permit, answers, result) and has_no_spare_fact(permit, answers, result)
  claim every title in titles_for(permit, answers, result) { titles.has(title) }

  chosen = essential(permit, with_documents(permit, answers, titles), answers)
  prove every fact in permit.facts {
    if chosen.has(fact.name) and not answers.has(fact.name) { titles.has(fact.document) }
  }

  chosen
}

// Chooses the facts again from the titles that are still needed, and so comes back to the same ones
// if they all are.
fn without_spare_titles(permit: Permit, answers: Answers, chosen: Answers) -> Answers {
  proved require is_sufficient(permit, answers, chosen)
  proved require has_no_spare_fact(permit, answers, chosen)
  claim is_sufficient(permit, answers, result)
  claim has_no_spare(permit, answers, titles_for(permit, answers, result))
  claim every title in titles_for(permit, answers, result) {
    titles_for(permit, answers, chosen).has(title)
  }

  listed = titles_for(permit, answers, chosen)
  titles = Set.of(listed)

  // No fact is spare, so no title is either, unless one shows a fact that wasn't chosen.
  if permit.facts.all(
    fact => chosen.has(fact.name) or answers.has(fact.name) or not titles.has(fact.document)
  ) {
    proof needed_facts_need_their_titles(permit, answers, chosen, listed)
    return chosen
  }

  proof their_titles_would_meet(permit, answers, chosen, titles)
  kept = needed_titles(permit, answers, titles, titles)
  needed = choose_facts(permit, answers, kept)
  proof fewer_titles_stay_needed(permit, answers, titles_for(permit, answers, needed), kept.keys())
  needed
}

// Returns the title of each chosen fact that's unanswered, in the order that a report has them.
fn titles_for(permit: Permit, answers: Answers, chosen: Answers) -> List<Text> {
  claim every title: Text {
    result.has(title) == any fact in permit.facts {
      chosen.has(fact.name) and not answers.has(fact.name) and fact.document == title
    }
  }

  missing = permit.facts.filter(fact => chosen.has(fact.name) and not answers.has(fact.name))
  missing.map(fact => fact.document)
}

// Drops each unwanted title that the answers and the remaining ones can do without, the last first.
fn needed_titles(
  permit: Permit,
  answers: Answers,
  titles: Set<Text>,
  unwanted: Set<Text>,
) -> Set<Text> {
  proved require would_meet(permit, answers, titles.keys())
  claim would_meet(permit, answers, result.keys())
  claim every title in result { titles.has(title) }
  claim every title in titles { result.has(title) or unwanted.has(title) }
  claim every title in result {
    if unwanted.has(title) { needs_title(permit, answers, result.keys(), title) }
  }

  var kept = copy titles
  last_first = titles.keys().reversed()
  for at, title in last_first {
    invariant would_meet(permit, answers, kept.keys())
    invariant every other in kept { titles.has(other) }
    invariant every other in titles { kept.has(other) or unwanted.has(other) }
    invariant every done in last_first[..at] {
      if kept.has(done) and unwanted.has(done) { needs_title(permit, answers, kept.keys(), done) }
    }

    if not unwanted.has(title) { continue }

    var fewer = copy kept
    fewer.swap_remove(title)
    proof fewer_titles_stay_needed(permit, answers, fewer.keys(), kept.keys())
    if permit.condition.holds_if(with_documents(permit, answers, fewer), false) { kept = fewer }
  }

  kept
}

// Returns the answers, with a yes for each unanswered fact that one of these titles stands for.
pub fn with_documents(permit: Permit, answers: Answers, titles: Set<Text>) -> Answers {
  claim supposes(result, permit.facts, answers, titles, true)
  claim holds_with(permit.condition, result, false) == would_meet(permit, answers, titles.keys())
  claim every fewer: [Text] {
    if (every title in fewer { titles.has(title) }) and would_meet(permit, answers, fewer) {
      holds_with(permit.condition, result, false)
    }
  }

  shown = permit.supposing(answers, titles, true)
  proof documents_are_yeses(permit, answers, titles, shown)
  shown
}

// Returns `all` without the answers that the condition's status doesn't depend on. Where there's a
// choice, it keeps those in `gathered`, which cost the applicant nothing, and then the less
// sensitive ones.
fn essential(permit: Permit, all: Answers, gathered: Answers) -> Answers {
  proved require every name, answer in gathered { all.get(name) == answer }
  claim permit.condition.status(result) == permit.condition.status(all)
  claim every name, answer in result { all.get(name) == answer }
  claim if permit.condition.status(all) is :met { has_no_spare_fact(permit, gathered, result) }

  status = permit.condition.status(all)
  var kept = copy all
  order = permit.facts.reversed().sorted_by(fact => gathered.has(fact.name))
  for at, fact in order {
    invariant every name, answer in gathered {
      kept.get(name) == answer or any done in order[..at] { gathered.has(done.name) }
    }

    invariant every done in order[..at] {
      if status is :met and kept.has(done.name) and not gathered.has(done.name) {
        needs_fact(permit.condition, gathered, kept, done.name)
      }
    }

    var fewer = copy kept
    fewer.swap_remove(fact.name)
    proof fewer_yeses_do_not_help(permit.condition, fewer)
    if permit.condition.status(fewer) == status { kept = fewer }
  }

  kept
}
