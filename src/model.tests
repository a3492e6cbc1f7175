// Made-up conditions, and a slow model that judges them by trying every way that the facts could
// be.
import random
import ./applications { Application }
import ./conditions { Answers, Condition }
import ./inquiries { Inquiry }
import ./permits { Fact, Permit }

// There are few names, so that a condition often uses one fact in several branches.
pub const fact_names: List<Text> = ["a", "b", "c", "d", "e", "f"]

// Facts a and b are in the least sensitive registry, and e and f in the most sensitive.
pub const registry_names: List<Text> = ["business", "residence", "property"]

pub fn fact_of(name: Text) -> Fact {
  sensitivity = (fact_names.find(name) else panic("no such fact")) / 2
  Fact {
    name,
    registry: registry_names[sensitivity],
    sensitivity,
    document: "paper {name}",
    answer_life_days: 30,
  }
}

pub fn permit_of(condition: Condition) -> Permit {
  Permit.new(condition, Map.of(fact_names, name => (name, fact_of(name)))) catch _ {
    panic("no such fact")
  }
}

pub fn inquiry_of(condition: Condition, consents: [Text] = registry_names) -> Inquiry {
  application = Application { id: "A1", applicant: "ann", permit: "p", consents: Set.of(consents) }
  Inquiry.new(application, Frozen.of(permit_of(condition)), Answers())
}

pub fn facts(names: Str) -> List<Condition> { names.words().map(name => Condition.fact(name)) }

pub fn random_condition(edit rng: random.Rng, depth: Int = 3) -> Condition {
  if depth == 0 or rng.below(5) == 0 { return :fact(fact_names[rng.below(fact_names.size)]) }

  var parts = List<Condition>()
  for _ in 0..=rng.below(4) { parts.push(random_condition(edit rng, depth - 1)) }
  match rng.below(3) {
    0 => :all_of(parts)
    1 => :any_of(parts)
    else => :at_least(1 + rng.below(parts.size), parts)
  }
}

pub fn random_answers(edit rng: random.Rng) -> Answers {
  var answers = Answers()
  for name in fact_names {
    if rng.below(3) == 0 { answers[name] = rng.below(2) == 0 }
  }

  answers
}

// Reads "a -b" as the answers that a holds and b doesn't.
pub fn answers_of(text: Str) -> Answers {
  var answers = Answers()
  for word in text.words() { answers[word.trim_prefix("-")] = not word.starts_with("-") }
  answers
}

pub fn is_satisfied(condition: Condition, truth: Set<Text>) -> Bool {
  match condition {
    :fact(name) => truth.has(name)
    :all_of(parts) => parts.all(part => is_satisfied(part, truth))
    :any_of(parts) => parts.any(part => is_satisfied(part, truth))
    :at_least(needed, parts) => parts.filter(part => is_satisfied(part, truth)).size >= needed
  }
}

// Returns every set of facts that could be the true ones, given these answers.
pub fn possible_truths(answers: Answers) -> List<Set<Text>> {
  var truths: List<Set<Text>> = [Set<Text>()]
  for name in fact_names {
    with_fact = truths.map(truth => truth.union(Set.of([name])))
    match answers.get(name) {
      some(true) => truths = with_fact
      some(false) => {}
      none => truths.append(with_fact)
    }
  }

  truths
}

pub fn is_surely_met(condition: Condition, answers: Answers) -> Bool {
  possible_truths(answers).all(truth => is_satisfied(condition, truth))
}

pub fn is_surely_unmet(condition: Condition, answers: Answers) -> Bool {
  not possible_truths(answers).any(truth => is_satisfied(condition, truth))
}

pub fn can_change(condition: Condition, answers: Answers, name: Text) -> Bool {
  not answers.has(name) and possible_truths(answers).any(truth => {
    is_satisfied(condition, truth) != is_satisfied(condition, truth.union(Set.of([name])))
  })
}

// Returns the answers, and a no for each unanswered fact that one of these titles stands for.
pub fn ruling_out(permit: Permit, answers: Answers, titles: [Text]) -> Answers {
  var supposed = Map.of(permit.facts.filter(it => titles.has(it.document)), it => (it.name, false))
  for name, answer in answers { supposed[name] = answer }
  supposed
}
