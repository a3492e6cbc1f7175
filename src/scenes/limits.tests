// How many lookups a registry gets at once, and in a second.
import random
import server/scenarios { FakeResponse, Peers }
import ../fixtures/batches { expect_sound, race_batch, race_condition, race_config }
import ../fixtures/configs { TestConfig, letters }
import ../fixtures/fake_registries { Registries, latency, yes_after }
import ../fixtures/forms { crowd }
import ../fixtures/runs { settle }
import ../main { play, play_with_slow_connections }
import ../model { registry_names }
import ../slow_network { Delays, Dialing, random_delays }

with scenarios
with Peers = Registries {}, Dialing = Delays {}

fn TestConfig.with_limits(take self, places: Int, rate: Int) -> TestConfig {
  @with_setting("max_concurrent", places).with_setting("max_per_second", rate)
}

// Returns the most calls that the registry got in any period of this length.
fn most_within(period: Duration, registry: Str) -> Int {
  times = Peers.calls.filter(call => call.registry == registry).map(call => call.at)
  times.map(from => times.count(time => from <= time < from + period)).max() else 0
}

test "each registry is kept at its limit, and the registries work at the same time" {
  play(letters(), () => {
    began = Clock.now()
    expect settle(crowd(30, "ae")).count(:met) == 30
    expect Clock.now() - began < latency * 15  // One registry after the other would take 20.
    expect most_within(latency, "business") == 3 and most_within(latency, "property") == 3
  })
}

test "a registry's rate is kept to, counting the retries" {
  play(letters().with_limits(places: 20, rate: 4), () => {
    Peers.first_responses = List.filled(2, FakeResponse { status: 500 })
    began = Clock.now()
    expect settle(crowd(18, "ae")).count(:met) == 18
    expect most_within(1s, "business") == 4 and most_within(1s, "property") == 4
    expect Clock.now() - began < 7s
  })
}

test "slow answers don't lower a registry's rate" {
  play(letters(:fact("a")).with_limits(places: 20, rate: 4), () => {
    Peers.first_responses = List.filled(12, yes_after(5s))
    expect settle(crowd(12, "a")).count(:met) == 12
    expect most_within(1s, "business") == 4 and most_within(2300ms, "business") == 12
  })
}

test "lookups that are slow to connect don't arrive together with the next second's" {
  play_with_slow_connections(letters().with_limits(places: 20, rate: 4), () => {
    Dialing.delays = List.filled(4, 900ms)
    expect settle(crowd(8, "ae")).count(:met) == 8
    expect most_within(1s, "business") == 4
  })
}

test "however long connections take to open, each registry sees its limits kept" (seed: u64) {
  var rng = random.new(seed)
  (places, rate) = (1 + rng.below(6), 1 + rng.below(4))
  play_with_slow_connections(letters().with_limits(places, rate), () => {
    Dialing.delays = random_delays(edit rng)
    Peers.first_responses = List.filled(rng.below(3), FakeResponse { status: 500, delay_ms: 200 })

    expect settle(crowd(8, "ae")).count(:met) == 8
    for registry in registry_names {
      expect most_within(1s, registry) <= rate and most_within(latency, registry) <= places
    }
  })
}

test "whatever the network and the order of tasks, lookups that wait for the rate get their turn" {
  play(race_config().with_limits(places: 3, rate: 2), () => {
    simulate(except: [:crash, :power_loss, :error], () => {
      expect_sound(settle(race_batch()).reports, race_condition, race_batch())
    })
  })
}
