// Which of the record's answers an application starts from.
import random
import server/scenarios {
  Behavior, Peers, move_clock, read_file, set_peer, set_peer_behavior, write_file,
}
import ../conditions { Answers }
import ../fixtures/batches { answers_alone }
import ../fixtures/configs { letters, town, town_with_one_deed }
import ../fixtures/fake_registries { Registries, facts_asked }
import ../fixtures/forms { application }
import ../fixtures/record_files {
  entries_recorded, facts_recorded, keeping_record, recorded, write_record,
}
import ../fixtures/runs { settle }
import ../main { play }
import ../model { registry_names }

with scenarios
with Peers = Registries {}

const ann_may_park =
  `{"id":"A1","outcome":"met","facts":[{"fact":"runs_business","registry":"business","holds":true},`
    + `{"fact":"has_no_driveway","registry":"property","holds":true}],"documents":[],"alternatives":[]}`

test "recorded answers are listed like any others" {
  play(town(), () => {
    write_record([
      "A3 cai -runs_business business",
      "A1 ann runs_business business",
      "A2 bo runs_business business",
      "A2 bo -filed_accounts business",
      "A1 ann has_no_driveway property",
      "A2 bo -owns_home property",
      "A3 cai has_no_driveway property",
    ])

    batch = [
      application("ann", id: "A1"),
      application("bo", id: "A2", permit: "stall"),
      application("cai", id: "A3"),
    ]
    expect settle(batch, keeping_record).lines() == [
      ann_may_park,
      `{"id":"A2","outcome":"unmet","facts":[{"fact":"filed_accounts","registry":"business","holds":false},`
        + `{"fact":"owns_home","registry":"property","holds":false}],"documents":[],"alternatives":[]}`,
      `{"id":"A3","outcome":"needs_documents","facts":[{"fact":"has_no_driveway","registry":"property","holds":true}],`
        + `"documents":[{"document":"Utility bill","fact":"is_resident","registry":"residence","reason":"no_answer"}],"alternatives":[]}`,
    ]
  })
}

test "after an outage, a rerun only asks what wasn't answered" {
  play(letters(), () => {
    set_peer("property", :status(503))
    expect settle([application("ce")], keeping_record).decisions() == ["needs_documents c e?"]

    set_peer_behavior("property", Behavior {})
    Peers.calls = []
    for _ in 0..2 {
      expect settle([application("ce")], keeping_record).decisions() == ["met c e"]
      expect facts_asked() == "e" and facts_recorded() == "-a c e"
    }
  })
}

// ## Which lines are good

test "a line without consent, or for another person, application or registry, is left unused" {
  play(town(), () => {
    write_record([
      "A1 ann -owns_home property",
      "A2 eve -owns_home property",
      "A9 cai owns_home property",
      "A4 dee -owns_home business",
      "A4 dee keeps_bees hives",
    ])

    before = read_file("record")
    batch = [
      application("ann", [], id: "A1", permit: "skip"),
      application("bo", ["property"], id: "A2", permit: "skip"),
      application("cai", ["property"], id: "A3", permit: "skip"),
      application("dee", ["property"], id: "A4", permit: "skip"),
    ]
    expect settle(batch, keeping_record).lines() == [1, 2, 3, 4].map(n => {
      reason = if n == 1 { "no_consent" } else { "no_answer" }
      "\{\"id\":\"A{n}\","
        + `"outcome":"needs_documents","facts":[],"documents":[{"document":"Title deed","fact":"owns_home",`
        + "\"registry\":\"property\",\"reason\":\"{reason}\"\}],\"alternatives\":[]\}"
    })

    expect read_file("record") == before
  })
}

test "the last line for a fact stands, though its date is earlier or has an offset or a fraction" {
  play(town(), () => {
    lines = [
      recorded("A1 ann -owns_home property", "2020-06-01T09:00:00Z"),
      recorded("A2 bo owns_home property", "2020-06-01T09:00:00Z"),
      recorded("A1 ann owns_home property", "2020-03-01T10:00:00+01:00"),
      recorded("A2 bo -owns_home property", "2020-03-01T09:00:00.25Z"),
    ]

    // It was saved with CR LF between its lines, and nothing after the last.
    write_file("record", lines.map(line => line.trim_end()).join("\r\n"))
    batch = [
      application("ann", ["property"], id: "A1", permit: "skip"),
      application("bo", ["property"], id: "A2", permit: "skip"),
    ]
    run = settle(batch, keeping_record)
    expect run.stderr.contains("property: 0 lookups")
    expect run.lines() == [
      `{"id":"A1","outcome":"met","facts":[{"fact":"owns_home","registry":"property","holds":true}],"documents":[],"alternatives":[]}`,
      `{"id":"A2","outcome":"unmet","facts":[{"fact":"owns_home","registry":"property","holds":false}],"documents":[],"alternatives":[]}`,
    ]
  })
}

test "half a line is removed, and the last good lines serve this permit and then another" {
  play(town_with_one_deed(), () => {
    whole = recorded("A1 ann -has_no_driveway property")
      + "\n"
      + recorded("A1 ann runs_business business")
      + recorded("A1 ann has_no_driveway property", "2020-03-02T09:00:00Z")
      + recorded("A1 ann -has_no_driveway property", "2999-01-01T00:00:00Z")
    half = `{"id":"A1","applicant":"ann","fact":"has_no_driveway","registry":"property","holds":fal`
    write_file("record", whole + half)
    expect settle([application("ann", id: "A1")], keeping_record).lines() == [ann_may_park]
    expect read_file("record") == whole

    stall = application("ann", ["business"], id: "A1", permit: "stall", brought: [
      "Accounts", "Title deed",
    ])
    expect settle([stall], keeping_record).lines() == [
      `{"id":"A1","outcome":"met","facts":[{"fact":"runs_business","registry":"business","holds":true},`
        + `{"fact":"filed_accounts","document":"Accounts","holds":true},`
        + `{"fact":"owns_home","document":"Title deed","holds":true}],"documents":[],"alternatives":[]}`,
    ]
  })
}

test "an answer is asked for again once it has outlived its own registry's answer_life_days" {
  play(letters().with_setting("answer_life_days", 2, at: "business"), () => {
    expect settle([application("ae")], keeping_record).decisions() == ["met a e"]

    (age, again) = each((48h - 1m, ""), (48h, " a"), (720h - 1m, " a"), (720h, " a e"))
    move_clock(age)
    expect settle([application("ae")], keeping_record).decisions() == ["met a e"]
    expect facts_asked() == "a e{again}" and facts_recorded() == "a e{again}"
  })
}

// ## Lines and documents together

test "a good line outranks a document, and a stale one doesn't" {
  play(town_with_one_deed(), () => {
    write_record([
      "A1 ann -owns_home property",
      "A2 bo -owns_home property",
      "A3 cai -owns_home property",
      "A4 dee -is_resident residence",  // Only this registry's answers have expired.
    ])

    (deed, bill) = ("Title deed", "Utility bill")
    batch = [
      application("ann", ["property"], id: "A1", permit: "garage", brought: [deed]),
      application("bo", ["property"], id: "A2", permit: "garage", brought: [deed, bill]),
      application("cai", ["property"], id: "A3", permit: "skip", brought: [deed]),
      application("dee", ["residence"], id: "A4", permit: "visitor", brought: [bill]),
    ]
    expect settle(batch, keeping_record).lines() == [
      `{"id":"A1","outcome":"needs_documents","facts":[{"fact":"has_no_driveway","document":"Title deed","holds":true}],`
        + `"documents":[{"document":"Utility bill","fact":"is_resident","registry":"residence","reason":"no_consent"}],"alternatives":[]}`,
      `{"id":"A2","outcome":"met","facts":[{"fact":"has_no_driveway","document":"Title deed","holds":true},`
        + `{"fact":"is_resident","document":"Utility bill","holds":true}],"documents":[],"alternatives":[]}`,
      `{"id":"A3","outcome":"unmet","facts":[{"fact":"owns_home","registry":"property","holds":false}],"documents":[],"alternatives":[]}`,
      `{"id":"A4","outcome":"met","facts":[{"fact":"is_resident","document":"Utility bill","holds":true}],"documents":[],"alternatives":[]}`,
    ]
  })
}

test "a no that's good again outranks a document that was asked for in between" {
  play(letters(), () => {
    for (form, decision) in [
      (application("a"), "unmet -e"),
      (application("a", ["business"]), "needs_documents a e?"),
      (application("a", brought: ["paper e"]), "unmet -e"),
    ] {
      expect settle([form], keeping_record).decisions() == [decision]
    }
  })
}

test "with any record and documents, just what's still unknown and useful is asked" (seed: u64) {
  var rng = random.new(seed)
  condition = model.random_condition(edit rng)
  play(letters(condition), () => {
    consents = registry_names.filter(_ => rng.below(4) > 0)
    shown = model.fact_names.filter(_ => rng.below(4) == 0)
    form = application("ace", consents, id: "A1", brought: shown.map(name => "paper {name}"))

    // Each line has at most one flaw, apart from its fact and its consent.
    var record = "", good = Answers()
    for _ in 0..rng.below(10) {
      fact = model.fact_of(model.fact_names[rng.below(6)])
      (holds, flaw) = (rng.below(2) == 0, rng.below(10))
      id = if flaw == 0 { "A2" } else { "A1" }
      applicant = if flaw == 1 { "bo" } else { "ace" }
      registry = if flaw == 2 { registry_names[(fact.sensitivity + 1) % 3] } else { fact.registry }
      age = if flaw == 3 { -1h } else if flaw == 4 { 721h } else { 1h * rng.below(720) }
      sign = if holds { "" } else { "-" }
      record.add(recorded("{id} {applicant} {sign}{fact.name} {registry}", "{Clock.now() - age}"))
      if flaw > 4 and consents.has(registry) { good[fact.name] = holds }
    }

    var known = Map.of(shown, name => (name, true))
    for name, holds in good { known[name] = holds }
    answers = answers_alone(form, condition, known)

    write_file("record", record)
    report = settle([form], keeping_record).report_on(form)
    asked = answers.keys()[known.size..]
    expect Peers.calls.map(call => call.fact) == asked
    expect entries_recorded()[record.lines().size..].map(entry => entry.fact) == asked

    expect (report.outcome is :met) == model.is_surely_met(condition, answers)
    expect (report.outcome is :unmet) == model.is_surely_unmet(condition, answers)
    for found in report.facts {
      is_shown = shown.has(found.fact) and not good.has(found.fact)
      expect found.holds == answers[found.fact]
      expect found.document == if is_shown { some("paper {found.fact}") } else { none }
    }
  })
}
