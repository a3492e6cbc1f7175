const limits = Limits { max_concurrent: 100, retry_delay: 1s, give_up_after: 30s }

test "lookups that fail together count once toward an outage" {
  zero = Clock.monotonic()
  var lane = Lane.new(limits, zero)
  for _ in 0..100 { lane.record_failure(zero, zero + 20s, 0s) }
  expect not lane.is_down

  lane.record_failure(zero + 21s, zero + 30s, 0s)
  expect lane.is_down
}

test "idle time isn't part of an outage, and a response ends one" {
  zero = Clock.monotonic()
  var lane = Lane.new(limits, zero)
  lane.record_failure(zero, zero + 20s, 0s)
  lane.record_failure(zero + 1h, zero + 1h + 1s, 0s)
  lane.record_response(zero + 2h)
  lane.record_failure(zero + 1h, zero + 2h + 20s, 0s)
  expect not lane.is_down
}
