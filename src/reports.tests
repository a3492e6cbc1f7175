import ./model { facts, inquiry_of }

test "a settled application lists its facts and no documents" {
  var inquiry = inquiry_of(:all_of(facts("a b c")))
  inquiry.add_answer("a", true)
  inquiry.add_answer("b", false)
  expect json.encode(Report(inquiry))
    == `{"id":"A1","outcome":"unmet","facts":[{"fact":"b","registry":"business","holds":false}],`
      + `"documents":[],"alternatives":[]}`
}

test "an open application says which documents it needs and why, and what else would do" {
  var inquiry = inquiry_of(:at_least(2, facts("a b c e")), consents: ["business", "residence"])
  inquiry.add_answer("a", true)
  inquiry.add_answer("b", false)
  inquiry.give_up("c")
  expect Report(inquiry) == Report {
    id: "A1",
    outcome: :needs_documents,
    facts: [Finding { fact: "a", registry: "business", holds: true }],
    documents: [
      Document { document: "paper c", fact: "c", registry: "residence", reason: :no_answer },
    ],
    alternatives: [
      Document { document: "paper e", fact: "e", registry: "property", reason: :no_consent },
    ],
  }
}
