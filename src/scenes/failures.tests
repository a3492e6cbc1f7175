// What becomes of one question when its lookup fails or gets no answer.
import server/scenarios { Behavior, FakeResponse, Peers, set_peer, set_peer_behavior }
import ../fixtures/configs { letters, town }
import ../fixtures/fake_registries { Registries, facts_asked, yes_after }
import ../fixtures/forms { application }
import ../fixtures/runs { settle }
import ../main { play }

with scenarios
with Peers = Registries {}

test "a reply that isn't a yes or a no never counts as a no" {
  play(letters(), () => {
    set_peer_behavior(
      "property",
      each(
        Behavior { response: :status(404), body: `{"holds": false}` },
        Behavior { response: :status(500), body: `{"holds": false}` },
        Behavior { response: :drop },
        Behavior { delay: 1h },
        Behavior { body: "<html>" },
        Behavior { body: `{}` },
        Behavior { body: `{"holds": null}` },
        Behavior { body: `{"holds": 0}` },
        Behavior { body: `{"holds": false}`, headers: [("content-length", "500")] },
      ),
    )
    expect settle([application("a")]).decisions() == ["needs_documents a e?"]
  })
}

test "a redirect isn't followed, since that would be a lookup that nothing has allowed" {
  play(letters(), () => {
    status = each(301, 302, 303, 307, 308)
    Peers.first_responses = [FakeResponse { status, headers: [("location", "/lookups")] }]
    expect settle([application("ae")]).decisions() == ["needs_documents e a?"]
    expect facts_asked() == "a c e"
  })
}

test "another registry stands in for one that's down" {
  play(letters(), () => {
    set_peer("business", :status(503))
    expect settle([application("ace")]).decisions() == ["met c e"]
  })
}

test "a lookup may take as long as timeout_ms, and no longer" {
  timeout = each(2s, 10s, 45s)  // The default is 10 s.
  var config = letters()
  if timeout != 10s {
    config = config.with_setting("timeout_ms", timeout.ms(), at: "business")
  }

  play(config, () => {
    Peers.first_responses = [yes_after(timeout + 100ms), yes_after(timeout - 100ms)]
    expect settle([application("e")]).decisions() == ["met a e"] and facts_asked() == "a a e"
    expect timeout + 500ms <= Peers.calls[1].at - Peers.calls[0].at < timeout + 600ms
  })
}

// ## Attempts

test "a question is asked three times at most, and once if it's refused" {
  play(letters(), () => {
    Peers.first_responses = [503, 503, 503, 403].map(status => FakeResponse { status })
    expect settle([application("ace")]).decisions() == ["needs_documents e a?"]
    expect facts_asked() == "a a a c e"
  })
}

test "a registry that can't be reached is tried three times, and then a document is asked for" {
  config =
    town().with_default("attempts", at: "property").with_default("retry_delay_ms", at: "property")
  play(config, () => {
    run = settle([application("ann", ["property"], id: "A1", permit: "skip")])
    expect run.stderr.contains("property: 3 lookups, 3 unanswered")
    expect run.lines() == [
      `{"id":"A1","outcome":"needs_documents","facts":[],"documents":[`
        + `{"document":"Title deed","fact":"owns_home","registry":"property","reason":"no_answer"}`
        + `],"alternatives":[]}`,
    ]
  })
}

test "a question is asked as many times as its own registry's attempts" {
  attempts = each(1, 2, 5)
  play(letters().with_setting("attempts", attempts, at: "business"), () => {
    Peers.first_responses = List.filled(attempts + 3, FakeResponse { status: 503 })
    expect settle([application("ace")]).decisions() == ["needs_documents e a?"]
    expect facts_asked() == "{"a ".repeat(attempts)}c c c e"
  })
}

// ## Pauses

test "a failed lookup is tried again after a pause, while more sensitive registries wait" {
  play(letters(), () => {
    Peers.first_responses = [
      FakeResponse { status: 500 },
      FakeResponse { status: 429, headers: [("retry-after", "7")] },
    ]
    expect settle([application("ace")]).decisions() == ["met a e"] and facts_asked() == "a a a e"
    expect 500ms <= Peers.calls[1].at - Peers.calls[0].at < 1s
    expect 7s <= Peers.calls[2].at - Peers.calls[1].at < 8s
  })
}

test "a registry is left alone for retry_delay_ms, unless its Retry-After is longer" {
  delay = each(50ms, 4s)
  play(letters().with_setting("retry_delay_ms", delay.ms(), at: "business"), () => {
    Peers.first_responses = [
      FakeResponse { status: 500 },
      FakeResponse { status: 429, headers: [("retry-after", "2")] },
    ]
    expect settle([application("ace")]).decisions() == ["met a e"] and facts_asked() == "a a a e"
    expect delay <= Peers.calls[1].at - Peers.calls[0].at < delay + 100ms
    expect max(delay, 2s) <= Peers.calls[2].at - Peers.calls[1].at < max(delay, 2s) + 100ms
  })
}

test "a Retry-After is obeyed even if the body of its response breaks off" {
  play(letters(), () => {
    headers: List<(Text, Text)> = [("retry-after", "7"), ("content-length", "500")]
    Peers.first_responses = [FakeResponse { status: each(429, 503), headers }]
    expect settle([application("ace")]).decisions() == ["met a e"] and facts_asked() == "a a e"
    expect 7s <= Peers.calls[1].at - Peers.calls[0].at < 8s
  })
}

test "the largest settings and the longest Retry-After are handled" {
  most = Int.max_value()
  setting = each("timeout_ms", "attempts", "retry_delay_ms", "give_up_after_ms")
  play(letters().with_setting(setting, most, at: "business"), () => {
    wait = if setting == "give_up_after_ms" { 3600 } else { each(3600, most) }
    Peers.first_responses = [FakeResponse { status: 503, headers: [("retry-after", "{wait}")] }]
    expect settle([application("ace")]).decisions()
      == [if setting == "give_up_after_ms" { "met a e" } else { "met c e" }]
  })
}
