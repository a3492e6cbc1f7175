import ./model { answers_of, facts, inquiry_of }

const now = Moment.from_seconds(1_800_000_000)

// Returns a line for the model's application, which ann made as A1.
fn entry(fact: Text, holds: Bool, age: Duration = 1h) -> Entry {
  registry = model.fact_of(fact).registry
  Entry { id: "A1", applicant: "ann", fact, registry, holds, at: Timestamp.of(now - age) }
}

fn start_from(entries: [Entry]) -> Answers {
  inquiry = inquiry_of(:all_of(facts("a c e")), consents: ["business", "residence"])
  good_answers(entries, inquiry.application, inquiry.permit, now)
}

test "the last good line for a fact stands, whatever its date" {
  expect start_from([entry("a", false), entry("c", false), entry("a", true, age: 2h)])
    == answers_of("a -c")
}

test "a line that isn't good is ignored, and doesn't hide an earlier one" {
  no = entry("a", false)
  other = each(
    Entry { ..no, id: "A2" },
    Entry { ..no, applicant: "bo" },
    Entry { ..no, registry: "residence" },
    Entry { ..no, fact: "keeps_bees", registry: "hives" },
    entry("b", false),  // The permit doesn't use it.
    entry("e", false),  // Its registry has no consent.
    entry("a", false, age: -1us),
    entry("a", false, age: 24h * 30),
  )

  expect start_from([other]).is_empty()
  expect start_from([entry("a", true), other]) == answers_of("a")
}

test "a line is good from the moment that it's dated until just before its life is over" {
  expect start_from([entry("a", true, age: each(0s, 24h * 30 - 1us))]) == answers_of("a")
}

test "the earliest and the latest dates are just not good" {
  at = Timestamp.parse(each("0000-01-01T00:00:00Z", "9999-12-31T23:59:59Z"))
  expect start_from([Entry { ..entry("a", true), at }]).is_empty()
}
