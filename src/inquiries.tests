import ./model { facts, inquiry_of }

// Returns what each of the registries may be asked now.
fn Inquiry.questions(self) -> Text {
  model.registry_names.filter_map(registry => @question_for(registry)?.name).join(" ")
}

fn Inquiry.hear(edit self, name: Str, answer: Bool) {
  @add_answer(name, answer)
  @narrow(@search().run())
}

test "a more sensitive registry waits for the less sensitive ones" {
  var inquiry = inquiry_of(:any_of(facts("e c a b")))
  expect inquiry.questions() == "a"
  inquiry.hear("a", false)
  expect inquiry.questions() == "b"
  inquiry.give_up("b")
  expect inquiry.questions() == "c"
  inquiry.hear("c", true)
  expect inquiry.questions() == "" and inquiry.is_finished()
}

test "a registry without consent isn't asked, and doesn't hold up the others" {
  var inquiry = inquiry_of(:all_of(facts("a c e")), consents: ["residence"])
  expect inquiry.questions() == "c"
  inquiry.hear("c", true)
  expect inquiry.is_finished()
}

test "with no consent there's nothing to ask" {
  expect inquiry_of(:all_of(facts("a c e")), consents: []).is_finished()
}

test "a pointless question doesn't hold up a more sensitive registry" {
  var inquiry = inquiry_of(:any_of([:all_of(facts("a b")), :fact("e")]))
  inquiry.hear("a", false)
  expect inquiry.questions() == "e"
}
