// One application's progress: what's been answered, and what may be asked next.
import ./applications { Application }
import ./conditions { Answers }
import ./decisions { with_documents }
import ./permits { Fact, Permit }
import ./relevance {
  can_matter, deciding_facts, has_open_branch, mattered_earlier, what_matters_is_open,
}

// `pending` has the facts that a registry may still be asked for, including any that it's being
// asked for now. `answers` has a yes for each fact in `shown`, which a brought document shows.
//
// An answer can make other questions pointless, and finding out which can take long. So from
// `add_answer` until `narrow`, `pending` may still have those, and nothing may be asked.
pub type Inquiry {
  pub readonly application: Application,
  pub readonly permit: Frozen<Permit>,
  pub readonly answers: Answers,
  pub readonly shown: Set<Text>,
  pub readonly pending: List<Frozen<Fact>>,
  pub readonly awaits_search: Bool = false,
  pub readonly failures: Map<Text, Int> = Map(),
  pub readonly facts_given_up: ProofOnly<SpecSet<Text>> = proof_only(SpecSet<Text>()),
  pub readonly registries_given_up: ProofOnly<SpecSet<Text>> = proof_only(SpecSet<Text>()),
}
  claim every fact in @pending { @application.consents.has(fact.registry) }
  claim every fact in @pending {
    @awaits_search or has_open_branch(@permit.condition, @answers, fact.name)
  }
  claim every name, _ in @answers { @permit.has_fact(name) }
  claim every name in @shown { @answers.get(name) == true and @has_brought_for(name) }
  // Once it has been narrowed, the pending questions are exactly the useful ones.
  claim every fact in @pending { @permit.facts.has(fact) and not @has_given_up_on(fact) }
  claim every fact in @pending { @awaits_search or @is_useful(fact) }
  claim every fact in @permit.facts {
    if @is_useful(fact) { @pending.has(fact) }
  }
  claim every method { @continues(old self) }
  claim every method except [add_answer] { identical(@answers, old @answers) }
  claim every method except [add_answer, narrow] { @awaits_search == old @awaits_search }
  claim every method except [add_failure] { identical(@failures, old @failures) }
  claim every method except [give_up, add_failure] {
    identical(@facts_given_up, old @facts_given_up)
  }
  claim every method except [give_up_on_registry] {
    identical(@registries_given_up, old @registries_given_up)
  }

// What it takes to find the facts that can still matter, away from the inquiry itself.
pub data Search { permit: Frozen<Permit>, answers: Answers }

pub type Found { pub readonly search: Search, deciding: Set<Text> }
  claim every name: Text {
    @deciding.has(name) == can_matter(@search.permit.condition, @search.answers, name)
  }

pub fn Search.run(self) -> Found {
  claim identical(result.search, self)

  Found { search: self, deciding: deciding_facts(@permit.condition, @answers) }
}

// The part of an inquiry that only a reply about it may change.
pub spec data Progress { answers: Answers, failures: Map<Text, Int>, facts_given_up: SpecSet<Text> }

pub spec fn Inquiry.progress(self) -> Progress {
  Progress { answers: @answers, failures: @failures, facts_given_up: @facts_given_up }
}

pub spec fn Progress.adds_answer(self, was: Progress, name: Text, answer: Bool) -> Bool {
  identical(self, Progress { ..was, answers: @answers })
    and @answers.get(name) == answer
    and every other: Text {
      other == name or @answers.get(other) == was.answers.get(other)
    }
}

pub spec fn Progress.gives_up(self, was: Progress, name: Text) -> Bool {
  identical(self, Progress { ..was, facts_given_up: was.facts_given_up.with_key(name) })
}

// A failure uses one attempt, and the fact is given up on just when that was the last.
pub spec fn Progress.adds_failure(self, was: Progress, name: Text, attempts: Int) -> Bool {
  count = (was.failures.get(name) else 0) + 1
  counted = Progress { ..was, failures: @failures }
  @failures.get(name) == count
    and (every other: Text {
      other == name or @failures.get(other) == was.failures.get(other)
    })
    and if count >= attempts { @gives_up(counted, name) } else { identical(self, counted) }
}

pub spec fn Inquiry.is_new(self) -> Bool {
  not @awaits_search
    and @failures.is_empty()
    and @facts_given_up.is_empty()
    and @registries_given_up.is_empty()
}

pub spec fn Inquiry.has_brought_for(self, name: Text) -> Bool {
  any fact in @permit.facts {
    fact.name == name and @application.brought.has(fact.document)
  }
}

// Says that it has the recorded answers, a yes for each other fact that a brought document stands
// for, and no more.
pub spec fn Inquiry.starts_from(self, recorded: Answers) -> Bool {
  every name: Text {
    is_shown = not recorded.has(name) and @has_brought_for(name)
    @shown.has(name) == is_shown and (is_shown or @answers.get(name) == recorded.get(name))
  }
}

pub spec fn Inquiry.continues(self, was: Inquiry) -> Bool {
  identical(@application, was.application)
    and identical(@permit, was.permit)
    and identical(@shown, was.shown)
}

pub spec fn Inquiry.has_given_up_on(self, fact: Fact) -> Bool {
  @facts_given_up.has(fact.name) or @registries_given_up.has(fact.registry)
}

// Says that a question has consent, can still change the answer, and hasn't been given up on.
pub spec fn Inquiry.is_useful(self, fact: Fact) -> Bool {
  @application.consents.has(fact.registry)
    and can_matter(@permit.condition, @answers, fact.name)
    and not @has_given_up_on(fact)
}

pub fn Inquiry.new(
  take application: Application,
  take permit: Frozen<Permit>,
  recorded: Answers,
) -> Inquiry {
  proved require every name, _ in recorded { permit.has_fact(name) }
  claim identical(result.application, old application) and identical(result.permit, old permit)
  claim result.is_new() and result.starts_from(recorded)

  answers = with_documents(permit, recorded, application.brought)
  var shown = Set.of(answers.keys())
  shown.retain(name => not recorded.has(name))
  prove every name: Text {
    shown.has(name) == (answers.has(name) and not recorded.has(name))
  }

  deciding = permit.deciding_given(answers)
  pending = permit.facts.filter(fact => {
    deciding.has(fact.name) and application.consents.has(fact.registry)
  })

  Inquiry { application, permit, answers, shown, pending }
}

pub fn Inquiry.is_finished(self) -> Bool {
  // Nobody is asked for a document that a registry might still have spared them.
  claim if result {
    every fact in @permit.facts { not @is_useful(fact) }
  }

  @pending.is_empty() and not @awaits_search
}

// Returns what this registry may be asked now, if anything.
pub fn Inquiry.question_for(self, registry: Str) -> Frozen<Fact>? {
  claim if result is some(fact) { fact.registry == registry and @may_ask(fact) }
  claim (result is not none) == @has_question_for(registry)

  if @awaits_search { return none }
  lowest = try @pending.min_by(fact => fact.sensitivity)
  @pending.first_where(fact => fact.registry == registry and fact.sensitivity == lowest.sensitivity)
}

pub spec fn Inquiry.has_question_for(self, registry: Text) -> Bool {
  not @awaits_search and any fact in @pending {
    fact.registry == registry and every other in @pending { fact.sensitivity <= other.sensitivity }
  }
}

// How often the question that this registry may be asked now has failed, if there is one.
pub spec fn Inquiry.failures_at(self, registry: Text) -> Int? {
  fact = try @question_for(registry)
  @failures.get(fact.name) else 0
}

// An inquiry that isn't finished always has something to ask now, once it has been narrowed.
pub proof fn has_next_question(inquiry: Inquiry) {
  require not inquiry.is_finished(), not inquiry.awaits_search
  claim any fact in inquiry.permit.facts { inquiry.has_question_for(fact.registry) }

  if inquiry.pending.min_by(fact => fact.sensitivity) is some(lowest) {
    prove inquiry.has_question_for(lowest.registry)
  }
}

pub spec fn Inquiry.may_ask(self, fact: Frozen<Fact>) -> Bool {
  not @awaits_search
    and @permit.facts.has(fact)
    and @application.consents.has(fact.registry)
    and @is_useful(fact)
    and has_open_branch(@permit.condition, @answers, fact.name)
    and (every other in @pending { fact.sensitivity <= other.sensitivity })
    and every other in @permit.facts {
      if @is_useful(other) { fact.sensitivity <= other.sensitivity }
    }
}

// Two inquiries that differ in what's lacked start alike, and have the same questions allowed for
// as long as the registries treat them alike.
pub proof fn lacks_change_no_start(
  application: Application,
  lacks: Set<Text>,
  permit: Frozen<Permit>,
  recorded: Answers,
) {
  require every name, _ in recorded { permit.has_fact(name) }

  spec one = Inquiry.new(application, permit, recorded)
  spec other = Inquiry.new(Application { ..application, lacks }, permit, recorded)
  claim identical(one.answers, other.answers) and identical(one.pending, other.pending)
}

pub proof fn lacks_change_no_question(one: Inquiry, other: Inquiry) {
  require identical(one.application, Application {
    ..other.application,
    lacks: one.application.lacks,
  })

  require identical(one.permit, other.permit), identical(one.progress(), other.progress())
  require identical(one.registries_given_up, other.registries_given_up)
  require one.awaits_search == other.awaits_search
  claim every fact in one.permit.facts { one.may_ask(fact) == other.may_ask(fact) }
  claim one.is_finished() == other.is_finished()
}

// Takes a registry's answer, and holds every question back until `narrow`.
pub fn Inquiry.add_answer(edit self, name: Str, answer: Bool) {
  require @permit.has_fact(name), not @answers.has(name)
  claim @answers.get(name) == answer and @awaits_search
  claim every other: Text {
    if other != name { @answers.get(other) == (old @answers).get(other) }
  }

  @answers[name] = answer
  @awaits_search = true
  prove every other: Text {
    if can_matter(@permit.condition, @answers, other) {
      can_matter(@permit.condition, old @answers, other)
    }
  } by {
    mattered_earlier(@permit.condition, old @answers, @answers, other)
  }
}

pub fn Inquiry.search(self) -> Search { Search { permit: @permit, answers: @answers } }

// Drops the questions that the answers make pointless.
pub fn Inquiry.narrow(edit self, found: Found) {
  claim if identical(found.search, (old self).search()) { not @awaits_search }

  // A run only hands an inquiry its own searches, but a Found could be from any. This test is what
  // lets it be proved that another permit's search never drops a useful question.
  if found.search.permit.condition != @permit.condition { return }

  // If another answer has come since the search began, it's left to that one's search.
  if found.search.answers != @answers { return }

  prove every name: Text {
    found.deciding.has(name) == can_matter(@permit.condition, @answers, name)
  } by {
    mattered_earlier(@permit.condition, @answers, found.search.answers, name)
  }

  @pending.retain(fact => found.deciding.has(fact.name))
  prove every fact in @pending { has_open_branch(@permit.condition, @answers, fact.name) } by {
    what_matters_is_open(@permit.condition, @answers, fact.name)
  }

  @awaits_search = false
}

// Stops asking for a fact, which stays unanswered.
pub fn Inquiry.give_up(edit self, name: Str) {
  claim identical(@facts_given_up, (old @facts_given_up).with_key(name))

  @facts_given_up = proof_only(@facts_given_up.with_key(name))
  @pending.retain(fact => fact.name != name)
}

pub fn Inquiry.give_up_on_registry(edit self, registry: Str) {
  claim identical(@registries_given_up, (old @registries_given_up).with_key(registry))

  @registries_given_up = proof_only(@registries_given_up.with_key(registry))
  @pending.retain(fact => fact.registry != registry)
}

pub fn Inquiry.failures_of(self, name: Str) -> Int { @failures.get(name) else 0 }

// Counts a failed lookup. The fact stays pending unless that was the last attempt.
pub fn Inquiry.add_failure(edit self, name: Str, attempts: Int) {
  claim @progress().adds_failure((old self).progress(), name, attempts)

  count = @failures_of(name) + 1
  @failures[name] = count
  if count >= attempts { @give_up(name) }
}
