// A permit: its condition, and where each of its facts comes from.
import json
import ./conditions { Answers, Condition, mentions }
import ./relevance { can_matter, deciding_facts, has_open_branch }

pub type Days = Int where 1 <= it <= 36_500

pub data Fact {
  name: Text,
  registry: Text,
  sensitivity: Int,        // This is the registry's, and lower is less sensitive.
  document: Text,          // This shows the fact if the registry doesn't.
  answer_life_days: Days,  // This is the registry's too.
}

// `facts` has each fact once, the least sensitive first, and otherwise in the condition's order.
// `deciding` names those that matter before any is answered, which is the same for every applicant.
pub type Permit {
  pub readonly condition: Condition,
  pub readonly facts: List<Frozen<Fact>>,
  pub readonly deciding: Set<Text>,
}
  // A name stands for one fact, and so for one title.
  claim every one in @facts {
    every other in @facts {
      if one.name == other.name { one.document == other.document }
    }
  }
  claim every name in @deciding { has_open_branch(@condition, Answers(), name) }
  claim every name: Text {
    @deciding.has(name) == can_matter(@condition, Answers(), name)
  }
  claim every name: Text {
    if mentions(@condition, name) {
      any fact in @facts { fact.name == name }
    }
  }

pub fn Permit.has_fact(self, name: Str) -> Bool { @facts.any(fact => fact.name == name) }

// Returns the facts that can still matter. With no answers, that needs no search.
pub fn Permit.deciding_given(self, answers: Answers) -> Set<Text> {
  claim every name in result { has_open_branch(@condition, answers, name) }
  claim every name: Text { result.has(name) == can_matter(@condition, answers, name) }

  if not answers.is_empty() { return deciding_facts(@condition, answers) }
  prove every name in @deciding { has_open_branch(@condition, answers, name) } by {
    relevance.empty_answers_are_alike(@condition, answers, name)
  }

  @deciding
}

// Returns the answers, with `guess` for each unanswered fact that one of these titles stands for.
pub fn Permit.supposing(self, answers: Answers, titles: Set<Text>, guess: Bool) -> Answers {
  claim supposes(result, @facts, answers, titles, guess)

  var supposed = copy answers
  for at, fact in @facts {
    invariant supposes(supposed, @facts[..at], answers, titles, guess)

    if titles.has(fact.document) and not answers.has(fact.name) { supposed[fact.name] = guess }
  }

  supposed
}

pub spec fn supposes(
  supposed: Answers,
  facts: [Frozen<Fact>],
  answers: Answers,
  titles: Set<Text>,
  guess: Bool,
) -> Bool {
  (every name, answer in supposed { answer == (answers.get(name) else guess) })
    and every name: Text {
      supposed.has(name)
        == (answers.has(name)
          or any fact in facts { fact.name == name and titles.has(fact.document) })
    }
}

pub type Mistake = unknown_fact(Text) | no_parts | bad_count(needed: Int, parts: Int)

pub Mistake is Shown {
  fn text(self) -> Text {
    match self {
      :unknown_fact(name) => "there's no fact {json.quote(name)}"
      :no_parts => "all_of and any_of need at least one part"
      :bad_count(needed, parts) => "at_least can't ask for {needed} of {parts}"
    }
  }
}

pub fn Permit.new(take condition: Condition, defined: Map<Text, Fact>) -> Permit {
  proved require every name, fact in defined { fact.name == name }
  claim if succeeds { identical(result.condition, old condition) }
  claim if succeeds {
    every fact in result.facts { defined.get(fact.name) == fact }
  }

  check_counts(condition)
  var facts = List<Frozen<Fact>>()
  for name in Set.of(condition.fact_names()) {
    facts.push(Frozen.of(defined.get(name) else fail Mistake.unknown_fact(name)))
  }

  facts.sort_by(fact => fact.sensitivity)
  deciding = deciding_facts(condition, Answers())
  Permit { condition, facts, deciding }
}

// Refuses a part that would pass or fail every applicant, whatever the facts.
fn check_counts(condition: Condition) {
  match condition {
    :fact(_) => {}
    :all_of(parts) | :any_of(parts) => {
      if parts.is_empty() { fail Mistake.no_parts }
      for part in parts { check_counts(part) }
    }
    :at_least(needed, parts) => {
      if not 1 <= needed <= parts.size { fail Mistake.bad_count(needed, parts.size) }
      for part in parts { check_counts(part) }
    }
  }
}
