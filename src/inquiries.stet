// One application's progress: what's been answered, and what may be asked next.
import ./applications { Application }
import ./conditions { Answers }
import ./permits { Fact, Permit }
import ./relevance { deciding_facts, has_open_branch }

// `pending` has the facts that a registry may still be asked for, including any that it's being
// asked for now.
pub type Inquiry {
  pub readonly application: Application,
  pub readonly permit: Frozen<Permit>,
  pub readonly answers: Answers,
  pub readonly pending: List<Frozen<Fact>>,
  failures: Map<Text, Int> = Map(),
}
  claim every fact in @pending { @application.consents.has(fact.registry) }
  claim every fact in @pending { has_open_branch(@permit.condition, @answers, fact.name) }
  claim every name, _ in @answers { @permit.has_fact(name) }

pub fn Inquiry.new(take application: Application, take permit: Frozen<Permit>) -> Inquiry {
  pending = permit.facts.filter(fact => {
    permit.deciding.has(fact.name) and application.consents.has(fact.registry)
  })

  Inquiry { application, permit, answers: Answers(), pending }
}

pub fn Inquiry.is_finished(self) -> Bool { @pending.is_empty() }

// Returns what this registry may be asked now, if anything.
pub fn Inquiry.question_for(self, registry: Str) -> Frozen<Fact>? {
  claim if result is some(fact) { fact.registry == registry and @may_ask(fact) }

  lowest = try @pending.min_by(fact => fact.sensitivity)
  @pending.first_where(fact => fact.registry == registry and fact.sensitivity == lowest.sensitivity)
}

pub spec fn Inquiry.may_ask(self, fact: Fact) -> Bool {
  @application.consents.has(fact.registry)
    and has_open_branch(@permit.condition, @answers, fact.name)
    and every other in @pending { fact.sensitivity <= other.sensitivity }
}

// Takes a registry's answer, and drops the questions that it makes pointless.
pub fn Inquiry.record(edit self, name: Str, answer: Bool) {
  require @permit.has_fact(name)
  claim @answers.get(name) == answer
  claim every other: Text {
    if other != name { @answers.get(other) == (old @answers).get(other) }
  }

  @answers[name] = answer
  deciding = deciding_facts(@permit.condition, @answers)
  @pending.retain(fact => deciding.has(fact.name))
}

// Stops asking for a fact, which stays unanswered.
pub fn Inquiry.give_up(edit self, name: Str) {
  claim identical(@answers, old @answers)

  @pending.retain(fact => fact.name != name)
}

pub fn Inquiry.give_up_on_registry(edit self, registry: Str) {
  claim identical(@answers, old @answers)

  @pending.retain(fact => fact.registry != registry)
}

// Counts a failed lookup. The fact stays pending unless that was the last attempt.
pub fn Inquiry.record_failure(edit self, name: Str, attempts: Int) {
  claim identical(@answers, old @answers)

  @failures.increment(name)
  if @failures.get(name) is some(count) and count >= attempts { @give_up(name) }
}
