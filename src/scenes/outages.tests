// When a whole registry is given up on, and when it's waited for.
import random
import server/scenarios { Behavior, FakeResponse, Peers, set_peer_behavior }
import ../fixtures/configs { TestConfig, letters, town }
import ../fixtures/fake_registries {
  Registries, facts_asked, facts_asked_about, latency, yes_after,
}
import ../fixtures/forms { application, crowd }
import ../fixtures/runs { settle }
import ../main { play }

with scenarios
with Peers = Registries {}

// The permit needs just the fact a, whose registry has this many places.
fn one_fact(places: Int) -> TestConfig {
  letters(:fact("a")).with_setting("max_concurrent", places)
}

// Settles a batch of applicants a0, a1 and so on, who all have that fact, and returns those who
// aren't told that it's met.
fn sent_for_documents(count: Size) -> Set<Text> {
  reports = settle(crowd(count, "a")).reports
  expect reports.all(report => report.outcome is not :unmet)
  Set.of(reports.filter(report => report.outcome is :needs_documents).map(report => report.id))
}

fn asking_to_wait(seconds: Int) -> FakeResponse {
  FakeResponse { status: 429, headers: [("retry-after", "{seconds}")], delay_ms: latency.ms() }
}

test "an outage is waited out if it's shorter than give_up_after_ms, and not if it's longer" {
  limit = each(5s, 60s, 300s)  // The default is 60 s.
  var config = letters()
  if limit != 60s {
    config = config.with_setting("give_up_after_ms", limit.ms(), at: "business")
  }

  play(config, () => {
    outage = each(limit - 1s, limit + 1s)
    headers: List<(Text, Text)> = [("retry-after", "{outage.seconds()}")]
    Peers.first_responses = [FakeResponse { status: 503, headers }]
    decisions = settle([application("ace")]).decisions()
    if outage < limit {
      expect decisions == ["met a e"] and facts_asked() == "a a e"
    } else {
      expect decisions == ["met c e"] and facts_asked() == "a c e"
    }
  })
}

test "a dead registry costs the batch about a minute, and turns nobody down" {
  play(letters(), () => {
    set_peer_behavior(
      "property",
      each(
        Behavior { delay: 1h },
        Behavior { response: :status(500) },
        Behavior { response: :status(503), headers: [("retry-after", "86400")] },
      ),
    )
    began = Clock.now()
    expect settle(crowd(150, "ae")).count(:needs_documents) == 150
    expect Clock.now() - began < 65s
  })
}

test "a short outage doesn't use up anyone's attempts while others haven't been tried" {
  play(one_fact(places: 2), () => {
    Peers.outage = 30s
    expect sent_for_documents(200).size == 0
  })
}

test "one Retry-After is waited out, unless it's longer than give_up_after_ms by itself" {
  play(one_fact(places: 1), () => {
    seconds = each(59, 60, 61)
    Peers.first_responses = [yes_after(latency), yes_after(latency), asking_to_wait(seconds)]
    expect sent_for_documents(50).size == if seconds <= 60 { 0 } else { 48 }
  })
}

test "a retry_delay_ms that's longer than give_up_after_ms ends a registry at its first failure" {
  config = town()
    .with_setting("retry_delay_ms", 60_000, at: "property")
    .with_setting("give_up_after_ms", 1000, at: "property")
  play(config, () => {
    run = settle(["ann", "bo", "cai"].map(name => application(name, ["property"], permit: "skip")))
    expect run.reports.map(report => report.id) == ["ann", "bo", "cai"]
    expect run.decisions() == List.filled<Text>(3, "needs_documents owns_home?")
    expect run.reports.all(report => report.documents[0].reason is :no_answer)
    expect run.stderr.contains("property: 1 lookup, 1 unanswered")
    expect run.stderr.contains("and then it was given up on")
  })
}

test "lookups that fail together don't have a registry given up on, but the next to fail does" {
  play(one_fact(places: 4), () => {
    failures = each(4, 5)
    Peers.first_responses = List.filled(failures, asking_to_wait(60))
    Peers.first_responses.append(List.filled(3, yes_after(1s)))
    expect sent_for_documents(50).size == if failures == 4 { 0 } else { 47 }
  })
}

test "one long timeout doesn't have a registry given up on, but a second does" {
  play(one_fact(places: 1).with_setting("timeout_ms", 90_000), () => {
    timeouts = each(1, 2)
    Peers.first_responses = List.filled(timeouts, yes_after(1h))
    expect sent_for_documents(9).size == if timeouts == 1 { 0 } else { 9 }
  })
}

// ## Questions that always hang, at a registry that otherwise works

test "two stuck questions don't cost anyone else their lookup" {
  play(one_fact(places: 1), () => {
    Peers.stuck = Set.of(["a5", "a6"])
    expect sent_for_documents(200).size == 2
    expect facts_asked_about("a5").size == 3 and facts_asked_about("a6").size == 3
  })
}

test "up to five stuck questions, anywhere in a batch, only cost their own applicants" (seed: u64) {
  var rng = random.new(seed)
  play(one_fact(places: 1 + rng.below(3)), () => {
    for _ in 0..=rng.below(5) { Peers.stuck.add("a{rng.below(12)}") }
    expect sent_for_documents(12) == Peers.stuck
  })
}

test "six stuck questions in a row look like an outage, and five don't" {
  play(one_fact(places: 1), () => {
    in_a_row = each(5, 6)
    Peers.stuck = Set.of(List.filled_by(in_a_row, i => "a{i}"))
    expect sent_for_documents(30).size == if in_a_row == 5 { 5 } else { 30 }
  })
}
