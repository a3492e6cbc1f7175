// Which questions are asked, and in what order.
import random
import server/scenarios { Peers }
import ../conditions { Answers, Condition }
import ../fixtures/batches { expect_sound, random_batch }
import ../fixtures/configs { letters, town }
import ../fixtures/fake_registries { Registries, facts_asked, facts_asked_about, latency }
import ../fixtures/forms { application }
import ../fixtures/runs { settle }
import ../main { play, play_with_slow_connections }
import ../model { facts }
import ../slow_network { Delays, Dialing, random_delays }

with scenarios
with Peers = Registries {}, Dialing = Delays {}

test "the less sensitive registry is asked first, and the other only if it's needed" {
  play(letters(), () => {
    expect settle([application("ace")]).decisions() == ["met a e"] and facts_asked() == "a e"
    expect settle([application("e")]).decisions() == ["unmet -a -c"] and facts_asked() == "a e a c"
  })
}

test "the order of asking comes from sensitivity, and not from the order of the config" {
  play(letters().with_setting("sensitivity", 9, at: "business"), () => {
    expect settle([application("ae")]).decisions() == ["met e a"] and facts_asked() == "c e a"
  })
}

test "a registry without consent isn't asked" {
  play(letters(), () => {
    expect settle([application("ace", ["residence"])]).decisions() == ["needs_documents c e?"]
    expect facts_asked() == "c"
  })
}

test "a fact that can never change the answer isn't asked for, or offered as an alternative" {
  visitor = Condition.any_of([:all_of(facts("owns_home is_resident")), :fact("is_resident")])
  play(town().with_permit("visitor", visitor), () => {
    run = settle([application("ann", ["property"], id: "A1", permit: "visitor")])
    expect run.stderr.contains("property: 0 lookups")
    expect run.lines() == [
      `{"id":"A1","outcome":"needs_documents","facts":[],"documents":[`
        + `{"document":"Utility bill","fact":"is_resident","registry":"residence","reason":"no_consent"}`
        + `],"alternatives":[]}`,
    ]
  })
}

test "working registries are asked all that's useful, and nothing else" (seed: u64) {
  var rng = random.new(seed)
  condition = model.random_condition(edit rng)
  batch = random_batch(edit rng)
  play(letters(condition), () => {
    run = settle(batch)
    expect_sound(run.reports, condition, batch)
    for form in batch {
      var answers = Answers()
      for call in Peers.calls.filter(call => call.applicant == form.applicant) {
        expect model.can_change(condition, answers, call.fact)
        answers[call.fact] = form.applicant.contains(call.fact)
      }

      report = run.report_on(form)
      missing = model.fact_names.filter(name => model.can_change(condition, answers, name))
      expect not missing.any(name => form.consents.has(model.fact_of(name).registry))
      expect Set.of((report.documents + report.alternatives).map(it => it.fact)) == Set.of(missing)
    }
  })
}

// ## Questions that are settled while they're on their way

test "a question that's settled while its connection opens isn't sent" {
  config =
    letters(:any_of(facts("a c"))).with_setting("sensitivity", 0).with_setting("max_concurrent", 1)
  play_with_slow_connections(config, () => {
    Dialing.delays = [900ms]  // This is the business registry's.

    run = settle([application("c"), application("a", ["business"])])
    expect run.decisions() == ["met c", "met a"]
    expect facts_asked_about("c") == ["c"]
    expect run.stderr.lines().first() == "business: 1 lookup"
  })
}

test "however long connections take to open, each question is useful when it arrives" (seed: u64) {
  var rng = random.new(seed)
  condition = model.random_condition(edit rng)
  batch = random_batch(edit rng)
  play_with_slow_connections(letters(condition).with_setting("sensitivity", 0), () => {
    Dialing.delays = random_delays(edit rng)

    reports = settle(batch).reports
    expect_sound(reports, condition, batch)
    for report in reports {
      calls = Peers.calls.filter(call => call.applicant == report.id)
      for call in calls {
        // An answer may cross with a question on the wire.
        heard = calls.filter(earlier => earlier.at + latency + 10ms < call.at)
        answers = Map.of(heard, earlier => (earlier.fact, report.id.contains(earlier.fact)))
        expect model.can_change(condition, answers, call.fact)
      }

      // Holding a question back never costs anyone a document.
      expect (report.documents + report.alternatives).all(it => it.reason is :no_consent)
    }
  })
}
