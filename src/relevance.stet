// Finds the facts that can still change a condition's answer.
part proofs/remainders, proofs/ruling_out, proofs/steering

import ./conditions {
  Answers, Condition, Truth, agrees, guessing_yes_counts, holds, holds_with, mentions,
  truth_is_between_guesses,
}

const max_dead_ends = 10_000  // This only limits memory. One that's forgotten is searched again.

// Says that this fact can still change the answer: it would, for someone whom the answers describe.
pub spec fn can_matter(condition: Condition, answers: Answers, name: Text) -> Bool {
  not answers.has(name)
    and any truth: Truth { agrees(answers, truth) and hinges_on(condition, truth, name) }
}

pub spec fn hinges_on(condition: Condition, truth: Truth, name: Text) -> Bool {
  holds(condition, truth.with_key(name)) and not holds(condition, truth.without(name))
}

// Says that some branch leads down to this fact without passing through a settled condition.
pub spec fn has_open_branch(condition: Condition, answers: Answers, name: Text) -> Bool {
  if holds_with(condition, answers, false) or not holds_with(condition, answers, true) {
    return false
  }

  match condition {
    :fact(own_name) => own_name == name
    :all_of(parts) | :any_of(parts) | :at_least(_, parts) =>
      parts.count(part => has_open_branch(part, answers, name)) > 0
  }
}

// Returns the fact at the end of each open branch, from left to right.
fn open_facts(condition: Condition, answers: Answers) -> List<Text> {
  claim every name in result { has_open_branch(condition, answers, name) }
  claim result == open_names(condition, answers)

  if condition.status(answers) is not :open { return [] }
  match condition {
    :fact(name) => [name]
    :all_of(parts) | :any_of(parts) | :at_least(_, parts) => {
      var names = List<Text>()
      for part in parts { names.append(open_facts(part, answers)) }
      names
    }
  }
}

// Returns the unanswered facts on which the answer may yet depend.
//
// An open branch isn't enough if facts are repeated. In "a and b, or a and c", once b holds, c's
// branch is still open, but a alone decides.
pub fn deciding_facts(condition: Condition, answers: Answers) -> Set<Text> {
  claim every name in result { has_open_branch(condition, answers, name) }
  claim every name: Text { result.has(name) == can_matter(condition, answers, name) }

  open = open_facts(condition, answers)
  prove every name: Text {
    if can_matter(condition, answers, name) { open.has(name) }
  } by {
    what_matters_is_open(condition, answers, name)
  }

  var names = Set.of(open)
  prove every name in open {
    if names.size == open.size { can_matter(condition, answers, name) }
  } by {
    distinct_names_do_not_repeat(open, name)
    open_branch_matters(condition, answers, name)
  }

  if names.size < open.size {
    // A search goes a level deeper for each repeated fact, so more tries could cost more than it
    // does.
    tries = names.count(name => open.count(other => other == name) > 1)
    clear = clearly_deciding(condition, answers, names.keys(), tries)
    names.retain(name => {
      var dead_ends = Set<Condition>()
      clear.has(name) or can_decide(condition, answers, name, edit dead_ends)
    })
  }

  names
}

// Returns those of these facts that are quickly seen to matter, which spares each of them a search.
//
// A try supposes a no for one fact after another, and takes back each one that rules the applicant
// out, since that fact matters. Those that come last are the likeliest to, so it starts with those
// already found, and works inward to one that hasn't been.
fn clearly_deciding(
  condition: Condition,
  answers: Answers,
  names: [Text],
  tries: Int,
) -> Set<Text> {
  proved require holds_with(condition, answers, true)
  proved require every name in names { not answers.has(name) }
  claim every name in result { can_matter(condition, answers, name) }

  var found = Set<Text>()
  for _ in 0..tries {
    target = names.find_where(name => not found.has(name)) else break
    size_before = found.size
    var supposed = copy answers
    order = List
      .filled_by(names.size, at => at)
      .sorted_by(at => (not found.has(names[at]), -(at - target).abs()))
    for at in order {
      // The applicant could still qualify, so if they can't after this no, it's the cause.
      invariant holds_with(condition, supposed, true)

      name = names[at]
      spec before = supposed
      supposed[name] = false
      if not condition.holds_if(supposed, true) {
        spec after = supposed
        supposed[name] = true
        proof ruling_out_matters(condition, answers, before, after, supposed, name)
        found.add(name)
      }
    }

    if found.size == size_before { break }
  }

  found
}

// Tries both answers to the other repeated facts. Once none is left, each branch can be steered by
// itself, so an open one can be made to decide.
//
// Many sets of answers leave the same remainder, as any three yeses to "at least ten" do. So
// `dead_ends` keeps those in which the fact turned out not to matter, and they aren't searched
// again.
// allow(deep-input): It builds no nested value, and goes one level deeper for each repeated fact.
fn can_decide(
  condition: Condition,
  answers: Answers,
  name: Text,
  edit dead_ends: Set<Condition>,
) -> Bool {
  proved require every rest in dead_ends { ignores(rest, name) }
  claim every rest in dead_ends { ignores(rest, name) }
  claim result == can_matter(condition, answers, name)

  open = open_facts(condition, answers)
  position = open.find_where(other => other == name) else return false
  repeated = nearest_repeated(open, position) else {
    proof open_branch_matters(condition, answers, name)
    return true
  }

  rest = remainder(condition, answers)
  proof remainder_keeps_what_matters(rest, condition, answers, name)
  if dead_ends.has(rest) { return false }

  for guess in [true, false] {
    supposed = supposing(answers, repeated, guess)
    proof mattered_earlier(condition, answers, supposed, name)
    if can_decide(condition, supposed, name, edit dead_ends) { return true }
  }

  if dead_ends.size >= max_dead_ends { dead_ends.clear() }
  dead_ends.add(rest)
  false
}

// Returns what's left of an open condition, without the parts that the answers have settled.
fn remainder(condition: Condition, answers: Answers) -> Condition {
  proved require condition.status(answers) is :open
  claim is_remainder(result, condition, answers)

  (needed, parts) = match condition {
    :fact(_) => return condition
    :all_of(parts) => (parts.size, parts[..])
    :any_of(parts) => (1, parts[..])
    :at_least(needed, parts) => (needed, parts[..])
  }

  var open = List<Condition>(), met = 0
  for at, part in parts {
    invariant every truth: Truth {
      met + open.count(rest => holds(rest, truth))
        == parts[..at].count(done => holds(done, corrected(truth, answers)))
    }

    prove every truth: Truth {
      part.status(answers) is :open
        or holds(part, corrected(truth, answers)) == (part.status(answers) is :met)
    } by {
      truth_is_between_guesses(part, answers, corrected(truth, answers))
    }

    match part.status(answers) {
      :met => met += 1
      :unmet => {}
      :open => open.push(remainder(part, answers))
    }
  }

  :at_least(needed - met, open)
}

fn supposing(answers: Answers, name: Text, answer: Bool) -> Answers {
  claim every other: Text {
    result.get(other) == if other == name { some(answer) } else { answers.get(other) }
  }

  var supposed = copy answers
  supposed[name] = answer
  supposed
}

// Returns another fact that's in `names` more than once. The nearest is the likeliest to close the
// branch at `position`, which spares the search the parts of the condition that are unrelated.
fn nearest_repeated(names: [Text], position: Size) -> Text? {
  require position < names.size
  claim if result is some(other) { other != names[position] and names.has(other) }
  claim if result is none { repeats_only(names, names[position]) }

  var uses = Map<Str, Int>()
  for index, name in names {
    invariant every other: Text { (uses.get(other) else 0) == names[..index].count_of(other) }

    uses.increment(name)
  }

  var nearest: Int? = none
  for index, name in names {
    if name == names[position] or uses.get(name) == 1 { continue }
    if nearest is some(best) and (best - position).abs() <= (index - position).abs() { break }
    nearest = index
  }

  names[try nearest]
}

// A fact that has become pointless stays so, since answers are only ever added.
pub proof fn mattered_earlier(condition: Condition, earlier: Answers, later: Answers, name: Text) {
  require every answered, answer in earlier { later.get(answered) == answer }
  claim if can_matter(condition, later, name) { can_matter(condition, earlier, name) }
}

// Two empty Maps needn't be identical, but a condition can't tell them apart.
pub proof fn empty_answers_are_alike(condition: Condition, empty: Answers, name: Text) {
  require empty.is_empty()
  claim holds_with(condition, empty, false) == holds_with(condition, Answers(), false)
  claim holds_with(condition, empty, true) == holds_with(condition, Answers(), true)
  claim has_open_branch(condition, empty, name) == has_open_branch(condition, Answers(), name)

  if condition is :all_of(parts) | :any_of(parts) | :at_least(_, parts) {
    prove every part in parts {
      holds_with(part, empty, false) == holds_with(part, Answers(), false)
        and holds_with(part, empty, true) == holds_with(part, Answers(), true)
        and has_open_branch(part, empty, name) == has_open_branch(part, Answers(), name)
    } by {
      empty_answers_are_alike(part, empty, name)
    }
  }
}

pub proof fn what_matters_is_open(condition: Condition, answers: Answers, name: Text) {
  claim if can_matter(condition, answers, name) { has_open_branch(condition, answers, name) }

  prove every truth: Truth {
    if not answers.has(name) and agrees(answers, truth) and hinges_on(condition, truth, name) {
      has_open_branch(condition, answers, name)
    }
  } by {
    hinge_is_open(condition, answers, name, truth)
  }
}

proof fn hinge_is_open(condition: Condition, answers: Answers, name: Text, truth: Truth) {
  require not answers.has(name), agrees(answers, truth), hinges_on(condition, truth, name)
  claim has_open_branch(condition, answers, name)

  truth_is_between_guesses(condition, answers, truth.with_key(name))
  truth_is_between_guesses(condition, answers, truth.without(name))
  if condition is :all_of(parts) | :any_of(parts) | :at_least(_, parts) {
    prove every part in parts {
      if hinges_on(part, truth, name) { has_open_branch(part, answers, name) }
    } by {
      hinge_is_open(part, answers, name, truth)
    }

    prove any part in parts { hinges_on(part, truth, name) }
  }
}
