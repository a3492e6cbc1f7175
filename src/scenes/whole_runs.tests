// How a run ends: with a sound decision for each application, or else by saying that it didn't.
import random
import server/scenarios {
  Behavior, FakeResponse, Peers, set_peer, set_peer_behavior, start_command, write_file,
}
import ../fixtures/batches { expect_sound, race_batch, race_condition, race_config, random_batch }
import ../fixtures/configs { letters, town }
import ../fixtures/fake_registries { Registries, latency }
import ../fixtures/forms { application, batch_text, crowd }
import ../fixtures/runs { gather, reports_in, settle }
import ../main { play }
import ../model { registry_names }

with scenarios
with Peers = Registries {}

test "an empty batch prints nothing" {
  play(letters(), () => { expect settle([]).stdout == "" })
}

test "a batch of blank lines prints no decision, but still a line for each registry" {
  play(town(), () => {
    run = gather("\n \n")
    expect run.exit_code == 0 and run.stdout == ""
    expect run.stderr == "business: 0 lookups\nproperty: 0 lookups\nresidence: 0 lookups\n"
  })
}

test "the operator is told how each registry did" {
  play(letters(), () => {
    Peers.first_responses = [FakeResponse { status: 404 }]
    set_peer_behavior("property", Behavior {
      response: :status(503),
      headers: [("retry-after", "999")],
    })

    expect settle([application("ce")]).stderr.lines() == [
      "business: 1 lookup, 1 unanswered (the last: status 404)",
      "residence: 1 lookup",
      "property: 1 lookup, 1 unanswered (the last: status 503), and then it was given up on",
    ]
  })
}

test "when the reader goes away, the lookups stop" {
  play(letters(), () => {
    write_file("batch", batch_text(crowd(30, "ae")))
    process = start_command("-c config.json batch")
    process.close_output()
    expect process.wait_for_exit(1m) == 3

    // The first report takes two lookups, and it fails to print just as the third round is sent.
    expect Peers.calls.all(call => call.at - Peers.calls[0].at < latency * 2 + 10ms)
  })
}

test "flaky registries never cause a wrong decision or a lookup without consent" (seed: u64) {
  var rng = random.new(seed)
  condition = model.random_condition(edit rng)
  batch = random_batch(edit rng)
  play(letters(condition), () => {
    for registry in registry_names { set_peer(registry, :flaky(40), optional: true) }
    expect_sound(settle(batch).reports, condition, batch)
  })
}

test "whatever the network and the order of tasks, each application gets one sound decision" {
  play(race_config(), () => {
    // A run that's killed or can't print isn't able to finish, so that's left to the next test.
    simulate(except: [:crash, :power_loss, :error], () => {
      expect_sound(settle(race_batch()).reports, race_condition, race_batch())
    })
  })
}

test "a run that's cut short says so, has printed only sound decisions, and can be run again" {
  play(race_config(), () => {
    batch = race_batch()
    run = simulate(only: [:crash, :power_loss, :error], () => gather(batch_text(batch)))
    expect run.exit_code != 0 or reports_in(run).size == batch.size
    expect_sound(reports_in(run), race_condition, batch)

    rerun = settle(batch)
    expect_sound(rerun.reports, race_condition, batch)
    expect batch.map(form => rerun.report_on(form).outcome) == [:met, :met, :unmet, :unmet]
  })
}
