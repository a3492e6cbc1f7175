// Proves that a yes never hurts, since no condition negates a fact.
part of conditions

pub spec fn has_only_yeses(truth: Truth, shown: Answers) -> Bool {
  every name: Text {
    if truth.has(name) { shown.get(name) == true }
  }
}

pub proof fn fewer_yeses_do_not_help(condition: Condition, shown: Answers) {
  claim every truth: Truth {
    if has_only_yeses(truth, shown) and holds(condition, truth) {
      holds_with(condition, shown, false)
    }
  }

  if condition is :all_of(parts) | :any_of(parts) | :at_least(_, parts) {
    prove every part in parts {
      every truth: Truth {
        if has_only_yeses(truth, shown) and holds(part, truth) { holds_with(part, shown, false) }
      }
    } by {
      fewer_yeses_do_not_help(part, shown)
    }
  }
}

pub proof fn only_yeses_count(condition: Condition, shown: Answers, truth: Truth) {
  require every name: Text {
    if mentions(condition, name) and shown.get(name) == true { truth.has(name) }
  }

  claim if holds_with(condition, shown, false) { holds(condition, truth) }

  if condition is :all_of(parts) | :any_of(parts) | :at_least(_, parts) {
    prove every part in parts {
      if holds_with(part, shown, false) { holds(part, truth) }
    } by {
      only_yeses_count(part, shown, truth)
    }
  }
}

pub proof fn more_facts_do_not_hurt(condition: Condition, fewer: Truth, more: Truth) {
  require every name: Text {
    if fewer.has(name) { more.has(name) }
  }

  claim if holds(condition, fewer) { holds(condition, more) }

  if condition is :all_of(parts) | :any_of(parts) | :at_least(_, parts) {
    prove every part in parts {
      if holds(part, fewer) { holds(part, more) }
    } by {
      more_facts_do_not_hurt(part, fewer, more)
    }
  }
}
