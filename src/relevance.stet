// Finds the facts that can still change a condition's answer.
import ./conditions { Answers, Condition, holds_with }

// Says that some branch leads down to this fact without passing through a settled condition.
pub spec fn has_open_branch(condition: Condition, answers: Answers, name: Text) -> Bool {
  if holds_with(condition, answers, false) or not holds_with(condition, answers, true) {
    return false
  }

  match condition {
    :fact(own_name) => own_name == name
    :all_of(parts) | :any_of(parts) | :at_least(_, parts) =>
      parts.count(part => has_open_branch(part, answers, name)) > 0
  }
}

// Returns the fact at the end of each open branch, from left to right.
fn open_facts(condition: Condition, answers: Answers) -> List<Text> {
  claim every name in result { has_open_branch(condition, answers, name) }

  if condition.status(answers) is not :open { return [] }
  match condition {
    :fact(name) => [name]
    :all_of(parts) | :any_of(parts) | :at_least(_, parts) => {
      var names = List<Text>()
      for part in parts { names.append(open_facts(part, answers)) }
      names
    }
  }
}

// Returns the unanswered facts on which the answer may yet depend.
//
// An open branch isn't enough if facts are repeated. In "a and b, or a and c", once b holds, c's
// branch is still open, but a alone decides.
pub fn deciding_facts(condition: Condition, answers: Answers) -> Set<Text> {
  claim every name in result { has_open_branch(condition, answers, name) }

  open = open_facts(condition, answers)
  var names = Set.of(open)
  if names.size < open.size { names.retain(name => can_decide(condition, answers, name)) }
  names
}

// Tries both answers to the other repeated facts. Once none is left, each branch can be steered by
// itself, so an open one can be made to decide.
// allow(deep-input): It builds no nested value, and goes one level deeper for each repeated fact.
fn can_decide(condition: Condition, answers: Answers, name: Str) -> Bool {
  open = open_facts(condition, answers)
  position = open.find_where(other => other == name) else return false
  repeated = nearest_repeated(open, position) else return true
  [true, false].any(guess => {
    var supposed = copy answers
    supposed[repeated] = guess
    can_decide(condition, supposed, name)
  })
}

// Returns another fact that's in `names` more than once. The nearest is the likeliest to close the
// branch at `position`, which spares the search the parts of the condition that are unrelated.
fn nearest_repeated(names: [Text], position: Size) -> Text? {
  var uses = Map<Str, Int>()
  for name in names { uses.increment(name) }

  var nearest: Int? = none
  for index, name in names {
    if name == names[position] or uses.get(name) == 1 { continue }
    if nearest is some(best) and (best - position).abs() <= (index - position).abs() { break }
    nearest = index
  }

  names[try nearest]
}
