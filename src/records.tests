import random
import ./endings
import ./model { answers_of, facts, inquiry_of }

const now = Moment.from_seconds(1_800_000_000)

// Returns a line for the model's application, which ann made as A1.
fn entry(fact: Text, holds: Bool, age: Duration = 1h) -> Entry {
  registry = model.fact_of(fact).registry
  Entry { id: "A1", applicant: "ann", fact, registry, holds, at: Timestamp.of(now - age) }
}

fn start_from(entries: [Entry]) -> Answers {
  inquiry = inquiry_of(:all_of(facts("a c e")), consents: ["business", "residence"])
  good_answers(entries, inquiry.application, inquiry.permit, now)
}

test "the last good line for a fact stands, whatever its date" {
  expect start_from([entry("a", false), entry("c", false), entry("a", true, age: 2h)])
    == answers_of("a -c")
}

test "a line that isn't good is ignored, and doesn't hide an earlier one" {
  no = entry("a", false)
  other = each(
    Entry { ..no, id: "A2" },
    Entry { ..no, applicant: "bo" },
    Entry { ..no, registry: "residence" },
    Entry { ..no, fact: "keeps_bees", registry: "hives" },
    entry("b", false),  // The permit doesn't use it.
    entry("e", false),  // Its registry has no consent.
    entry("a", false, age: -1us),
    entry("a", false, age: 24h * 30),
  )

  expect start_from([other]).is_empty()
  expect start_from([entry("a", true), other]) == answers_of("a")
}

test "a line is good from the moment that it's dated until just before its life is over" {
  expect start_from([entry("a", true, age: each(0s, 24h * 30 - 1us))]) == answers_of("a")
}

test "the earliest and the latest dates are just not good" {
  at = Timestamp.parse(each("0000-01-01T00:00:00Z", "9999-12-31T23:59:59Z"))
  expect start_from([Entry { ..entry("a", true), at }]).is_empty()
}

test "a line is unfinished wherever it's cut, and not once it's whole" (seed: u64) {
  var rng = random.new(seed)
  line = endings.random_line(edit rng)
  for size in 1..=line.size {
    expect is_unfinished_line(line[..size]) == (size < line.size)
  }
}

test "a cut is unfinished just if a run could go on from it, whatever its last byte" {
  start = each(
    `{"id":"`,
    `{"id":" `,
    `{"id":"x\`,
    `{"id":"x\u00`,
    `{"id":"x\u000`,
    `{"id":"x","applicant":"`,
    `{"id":"x","applicant":"x","fact":"`,
  )

  for byte in 0..256 { expect_as_modeled(concat([start, [u8(byte)]])) }
}

test "a cut inside a character is unfinished just if a character begins that way" {
  for first in 0xc0..256 {
    for second in [0x7f, 0x80, 0x8f, 0x90, 0x9f, 0xa0, 0xbf, 0xc0] {
      expect_as_modeled(concat([`{"id":"`, [u8(first), u8(second)]]))
    }
  }
}

test "a cut inside a time is unfinished just if a whole second in UTC begins that way" {
  at = each(
    "0000-01-01T00:00:00Z",
    "9999-12-31T23:59:59Z",
    "2028-02-29T19:09:09Z",
    "2027-02-29T00:00:00Z",
    "2027-02-30T00:00:00Z",
    "2027-04-30T24:00:00Z",
    "2027-13-01T00:00:00Z",
    "2016-12-31T23:59:60Z",
    "2027-01-07T12:00:00.5Z",
    "2027-01-07T12:00:00+01:00",
    "2027-01-07t12:00:00z",
  )

  start = `{"id":"x","applicant":"x","fact":"x","registry":"x","holds":true,"at":"`
  for size in 0..=at.size { expect_as_modeled(concat([start, at[..size]])) }
}

fn expect_as_modeled(bytes: [u8]) {
  expect is_unfinished_line(bytes) == endings.is_cut_short(bytes)
}
