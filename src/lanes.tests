import random

const limits = Limits {
  max_concurrent: 100,
  max_per_second: none,
  attempts: 1,
  retry_delay: 1s,
  give_up_after: 30s,
}

test "lookups that fail together count once toward an outage" {
  zero = Clock.monotonic()
  var lane = Lane.new(limits, zero)
  for _ in 0..100 { lane.note_failure(zero, zero + 20s, 0s) }
  expect not lane.is_down

  lane.note_failure(zero + 21s, zero + 30s, 0s)
  expect lane.is_down
}

test "idle time isn't part of an outage, and a response ends one" {
  zero = Clock.monotonic()
  var lane = Lane.new(limits, zero)
  lane.note_failure(zero, zero + 20s, 0s)
  lane.note_failure(zero + 1h, zero + 1h + 1s, 0s)
  lane.note_response(zero + 2h)
  lane.note_failure(zero + 1h, zero + 2h + 20s, 0s)
  lane.note_failure(zero + 2h + 21s, zero + 2h + 22s, 0s)
  expect not lane.is_down
}

// The model goes by the order of events, and not by the clock, which often stands still between
// them.
test "a registry is given up on just when it has been tried again in a long outage, or asks too long a pause" (
  seed: u64,
) {
  var rng = random.new(seed), now = Clock.monotonic()
  var lane = Lane.new(limits, now), running = List<(Ticket, MonotonicTime)>()
  var is_in_outage = false, started_in_outage = Set<Ticket>(), has_failed_again = false
  for ticket in 0..40 { lane.join(ticket, 0) }

  for _ in 0..60 {
    now += [0s, 0s, 1s, 10s, 40s][rng.below(5)]
    if running.is_empty() or rng.below(2) == 0 {
      :go(ticket) = lane.admit(now) else continue
      running.push((ticket, now))
      if is_in_outage { started_in_outage.add(ticket) }
      continue
    }

    (ticket, started) = running.swap_remove(rng.below(running.size))
    lane.release(ticket, now)
    if rng.below(3) == 0 {
      lane.note_response(now)
      is_in_outage = false
      has_failed_again = false
      started_in_outage.clear()
      continue
    }

    retry_after = if rng.below(20) == 0 { 31s } else { [0s, 0s, 5s, 30s][rng.below(4)] }
    lane.note_failure(started, now, retry_after)
    is_in_outage = true
    if started_in_outage.has(ticket) { has_failed_again = true }
    :failing(outage) = lane.health else panic("it has just failed")
    expect lane.is_down == (retry_after > 30s or (has_failed_again and outage.length > 30s))
    if lane.is_down { return }
  }
}
