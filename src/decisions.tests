import random
import ./model { answers_of, facts, permit_of }
import ./permits { Fact }

fn decision_on(condition: Condition, answers: Str, lacks: Str = "") -> Decision {
  titles = Set.of(lacks.words().map(name => "paper {name}"))
  decide(permit_of(condition), answers_of(answers), titles)
}

test "a decision lists only the facts that it needs, and the less sensitive of two" {
  expect decision_on(:any_of(facts("e a b")), "e a -b")
    == Decision { outcome: :met, facts: answers_of("a") }
  expect decision_on(:all_of(facts("e c b")), "-e -c b")
    == Decision { outcome: :unmet, facts: answers_of("-c") }
}

test "an open condition asks for as few documents as will do, the less sensitive first" {
  expect decision_on(:at_least(2, facts("e c a b")), "e -a")
    == Decision { outcome: :needs_documents, facts: answers_of("e"), facts_to_show: Set.of(["b"]) }
}

test "with no answers at all, nobody is turned down" {
  expect decision_on(:all_of(facts("a c")), "")
    == Decision { outcome: :needs_documents, facts: Answers(), facts_to_show: Set.of(["a", "c"]) }
}

test "a decision's facts and documents are enough, and none is spare" (seed: u64) {
  var rng = random.new(seed)
  condition = model.random_condition(edit rng)
  var answers = model.random_answers(edit rng)
  answers.retain((name, _) => condition.fact_names().has(name))
  decision = decide(permit_of(condition), answers, Set())

  var shown = copy decision.facts
  for name in decision.facts_to_show { shown[name] = true }
  expect is_enough(condition, decision.outcome, shown)
  for name, _ in shown {
    var fewer = copy shown
    fewer.swap_remove(name)
    expect not is_enough(condition, decision.outcome, fewer)
  }

  expect decision.facts_to_show.all(name => model.can_change(condition, answers, name))
}

fn is_enough(condition: Condition, outcome: Outcome, shown: Answers) -> Bool {
  match outcome {
    :unmet => model.is_surely_unmet(condition, shown)
    :met | :needs_documents => model.is_surely_met(condition, shown)
  }
}

// Returns the answers, and a yes for each unanswered fact that one of these titles stands for.
fn with_papers(permit: Permit, answers: Answers, titles: [Text]) -> Answers {
  var shown = copy answers
  for fact in permit.facts.filter(fact => titles.has(fact.document)) {
    shown[fact.name] = answers.get(fact.name) else true
  }

  shown
}

// Works out the decision from `by_fact`, which is what it would be if no two facts shared a title.
fn decision_by_title(permit: Permit, answers: Answers, by_fact: Decision) -> Decision {
  var titles = List<Text>()
  for fact in permit.facts {
    if by_fact.facts_to_show.has(fact.name) { titles.push_unique(fact.document) }
  }

  count = titles.size
  while titles.find_last_where(title => {
    others = titles.filter(other => other != title)
    model.is_surely_met(permit.condition, with_papers(permit, answers, others))
  }) is some(spare) {
    _ = titles.remove(spare)
  }

  if titles.size == count { return by_fact }

  // Documents are done without before answers are, and the more sensitive before the less.
  var shown = with_papers(permit, answers, titles)
  for is_answered in [false, true] {
    for fact in permit.facts.reversed().filter(fact => answers.has(fact.name) == is_answered) {
      var fewer = copy shown
      fewer.swap_remove(fact.name)
      if model.is_surely_met(permit.condition, fewer) { shown = fewer }
    }
  }

  facts_to_show = Set.of(shown.keys().filter(name => not answers.has(name)))
  shown.retain((name, _) => answers.has(name))
  Decision { outcome: :needs_documents, facts: shown, facts_to_show }
}

// Returns a permit whose facts share some of these titles, and a few answers.
fn random_case(edit rng: random.Rng, titles: Int) -> (Permit, Answers) {
  condition = model.random_condition(edit rng)
  var answers = model.random_answers(edit rng), defined = Map<Text, Fact>()
  answers.retain((name, _) => condition.fact_names().has(name) and rng.below(2) == 0)
  for name in model.fact_names {
    defined[name] = Fact { ..model.fact_of(name), document: "paper {rng.below(titles)}" }
  }

  (Permit.new(condition, defined) catch _ { panic("no such fact") }, answers)
}

test "whichever facts share a title, just the spare titles are dropped, the last first" (
  seed: u64,
) {
  var rng = random.new(seed)

  // Most conditions are settled or need one document, so it takes many to find a spare title.
  for _ in 0..20 {
    (permit, answers) = random_case(edit rng, titles: 3)
    by_fact = decide(permit_of(permit.condition), answers, Set())
    expect decide(permit, answers, Set()) == decision_by_title(permit, answers, by_fact)
  }
}

fn asking_for(names: Str, answers: Str = "") -> Decision {
  facts_to_show = Set.of(names.words().map(name => "{name}"))
  Decision { outcome: :needs_documents, facts: answers_of(answers), facts_to_show }
}

test "a lacked title is passed over, along with the answer that went with it" {
  condition = Condition.any_of([:all_of(facts("a b")), :all_of(facts("c d e"))])
  expect decision_on(condition, "a c") == asking_for("b", answers: "a")
  expect decision_on(condition, "a c", lacks: "b") == asking_for("d e", answers: "c")
  expect decision_on(condition, "a c", lacks: "a c e f") == asking_for("b", answers: "a")
}

test "if nothing else would do, just the lacked titles that can't be done without are asked for" {
  condition = Condition.all_of([:fact("a"), :any_of(facts("b c"))])
  expect decision_on(condition, "", lacks: "a") == asking_for("a b")
  expect decision_on(condition, "", lacks: "a b") == asking_for("a c")
  expect decision_on(condition, "", lacks: each("a b c", "c b a")) == asking_for("a b")
  expect decision_on(condition, "a -c", lacks: "b") == asking_for("b", answers: "a")
}

test "whatever is lacked, the choice is the usual one among the other titles, if they'd do" (
  seed: u64,
) {
  var rng = random.new(seed)
  titles = List.filled_by(5, n => "paper {n}")
  for _ in 0..20 {
    (permit, answers) = random_case(edit rng, titles.size)
    lacks = titles.filter(_ => rng.below(3) == 0)
    decision = decide(permit, answers, Set.of(lacks))
    usual = decide(permit, answers, Set())
    expect decision == decide(permit, answers, Set.of(lacks.reversed()))
    if usual.outcome is not :needs_documents {
      expect decision == usual
      continue
    }

    asked = permit.facts.filter(it => decision.facts_to_show.has(it.name)).map(it => it.document)
    expect decision.outcome is :needs_documents
    expect model.is_surely_met(permit.condition, with_papers(permit, decision.facts, asked))

    // Nothing that they could bring would stand in for a lacked title that they're asked for.
    for lacked in asked.filter(title => lacks.has(title)) {
      others = titles.filter(it => it != lacked and (asked.has(it) or not lacks.has(it)))
      expect not model.is_surely_met(permit.condition, with_papers(permit, answers, others))
    }

    ruled_out = model.ruling_out(permit, answers, lacks)
    if not model.is_surely_unmet(permit.condition, ruled_out) {
      expect decision == decide(permit, ruled_out, Set())
    }
  }
}
