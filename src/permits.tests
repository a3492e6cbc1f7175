import ./model { facts }

fn permit(condition: Condition) -> Permit {
  Permit.new(condition, Map.of(model.fact_names, name => (name, model.fact_of(name))))
}

test "each fact is listed once, the least sensitive first" {
  expect permit(:any_of(facts("e b c a b"))).facts.map(fact => fact.name).join(" ") == "b a c e"
}

test "a condition that can't be meant is refused, however deep the mistake" {
  expect permit(:any_of(facts("a z"))) fails :unknown_fact("z")
  expect permit(:at_least(1, [:all_of([])])) fails :no_parts
  expect permit(:all_of([:at_least(0, facts("a b"))])) fails :bad_count(0, 2)
  expect permit(:at_least(3, facts("a b"))) fails :bad_count(3, 2)
}
