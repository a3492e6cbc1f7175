// A permit: its condition, and where each of its facts comes from.
import ./conditions { Condition }

pub data Fact {
  name: Text,
  registry: Text,
  sensitivity: Int,  // This is the registry's, and lower is less sensitive.
  document: Text,    // This shows the fact if the registry doesn't.
}

// `facts` has each fact once, the least sensitive first, and otherwise in the condition's order.
pub type Permit { pub readonly condition: Condition, pub readonly facts: List<Frozen<Fact>> }

pub data UnknownFact { name: Text }

pub fn Permit.new(take condition: Condition, defined: Map<Text, Fact>) -> Permit {
  var facts = List<Frozen<Fact>>()
  for name in Set.of(condition.fact_names()) {
    facts.push(Frozen.of(defined.get(name) else fail UnknownFact { name }))
  }

  facts.sort_by(fact => fact.sensitivity)
  Permit { condition, facts }
}
