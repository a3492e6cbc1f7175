// The applications that are waiting for one registry, and the limits on asking it.
import rate_limit { Window, WindowLimit }
import sorted { SortedMap }

pub type Positive = Int where it >= 1
pub type Rate = Int where 1 <= it <= 0x7fff_ffff  // This is the most that a Window can count.

// A registry counts a lookup when it arrives, and some take longer to get there than others.
const second_with_margin = 1100ms

// The defaults for these are the config's, in `RegistryEntry`.
pub data Limits {
  max_concurrent: Positive,
  max_per_second: Rate?,
  attempts: Positive,       // A question is asked at most this many times.
  retry_delay: Duration,    // After a failure, the registry is left alone for this long.
  give_up_after: Duration,  // An outage may cost this much time.
}

fn Limits.rate(self) -> WindowLimit? {
  WindowLimit { n: try @max_per_second, per: second_with_margin }
}

// An application's position in the batch.
pub type Ticket = Int

// A registry gets one question at a time about each application, since the answer may make the
// next one pointless. So `busy` has a ticket for each lookup that's under way.
pub type Lane {
  pub readonly limits: Limits,
  pub readonly busy: Set<Ticket> = Set(),
  waiting: SortedMap<Ticket, Int> = SortedMap.new(),  // How often each one's question has failed.
  by_failures: SortedMap<(Int, Ticket), ()> = SortedMap.new(),  // Proofs can't see into SortedSet.
  connecting: Set<Ticket> = Set(),  // These are in `busy`, but haven't been sent yet.
  recently_sent: Window = Window.new(),
  pub readonly paused_until: MonotonicTime,
  health: Health,
  pub readonly is_down: Bool = false,  // It has been given up on, for the rest of the batch.
}
  claim @busy.size <= @limits.max_concurrent
  claim @waiting.is_valid() and @by_failures.is_valid()
  // `by_failures` is the same queue in another order.
  claim every ticket: Ticket {
    every failures: Int {
      @by_failures.has((failures, ticket)) == (@failures_of(ticket) == failures)
    }
  }
  claim every ticket in @busy { not @is_waiting(ticket) }
  claim every method except [admit, release] { identical(@busy, old @busy) }
  claim every method except [join, leave, admit] { identical(@waiting, old @waiting) }
  claim every method { @limits == old @limits }
  claim every method except [note_failure] { @is_down == old @is_down }
  claim every method except [note_failure, note_response] {
    @is_in_outage() == (old self).is_in_outage()
  }

pub spec fn Lane.is_waiting(self, ticket: Ticket) -> Bool { @waiting.has(ticket) }

// This is none if the ticket isn't waiting.
pub spec fn Lane.failures_of(self, ticket: Ticket) -> Int? { @waiting.value_of(ticket) }

// Says that this ticket is waiting, and that no other has a better right to be served.
pub spec fn Lane.is_next(self, ticket: Ticket) -> Bool {
  @failures_of(ticket) is some(own) and every other: Ticket {
    if @failures_of(other) is some(theirs) {
      if @is_in_outage() and own != theirs { own < theirs } else { ticket <= other }
    }
  }
}

// Says that the limits, the lookups under way and every other ticket's wait are as they were.
pub spec fn Lane.differs_only_in(self, was: Lane, ticket: Ticket) -> Bool {
  @limits == was.limits
    and @is_down == was.is_down
    and @is_in_outage() == was.is_in_outage()
    and identical(@busy, was.busy)
    and every other: Ticket {
      other == ticket or @failures_of(other) == was.failures_of(other)
    }
}

// An outage lasts from a failure until the registry next works.
type Health = working(last_worked: MonotonicTime) | failing(Outage)

// `length` is the time spent on failed lookups and their pauses since the registry last worked.
// Idle time is left out, so two failures that are far apart aren't taken for one long outage.
data Outage {
  began: MonotonicTime,
  length: Duration = 0s,
  counted_until: MonotonicTime,
  has_failed_again: Bool = false,  // A lookup that started after it began has failed too.
}

pub fn Lane.is_in_outage(self) -> Bool { @health is :failing(_) }

// With `wait`, it's worth trying again after that long, or when another lookup ends.
pub type Turn<T> = go(T) | wait(Duration)

pub fn Lane.new(limits: Limits, now: MonotonicTime) -> Lane {
  claim result.limits == limits and result.busy.is_empty() and not result.is_down
  claim not result.is_in_outage()
  claim every ticket: Ticket { not result.is_waiting(ticket) }

  Lane { limits, paused_until: now, health: :working(now) }
}

// An application that's already waiting joins again, since its question may be a different one.
pub fn Lane.join(edit self, ticket: Ticket, failures: Int) {
  claim @is_waiting(ticket) == not @busy.has(ticket)
  claim if @is_waiting(ticket) { @failures_of(ticket) == failures }
  claim @differs_only_in(old self, ticket)

  if @busy.has(ticket) { return }
  @leave(ticket)
  _ = @waiting.put(ticket, failures)
  _ = @by_failures.put((failures, ticket), ())
}

pub fn Lane.leave(edit self, ticket: Ticket) {
  claim not @is_waiting(ticket)
  claim @differs_only_in(old self, ticket)

  if @waiting.remove(ticket) is some(failures) { _ = @by_failures.remove((failures, ticket)) }
}

// In an outage the least failed question goes first, so that a few stuck questions aren't taken for
// a dead registry, and nobody's attempts run out while others haven't been tried.
fn Lane.next_in_line(self) -> Ticket? {
  claim if result is some(ticket) { @is_next(ticket) }

  if not @is_in_outage() { return @waiting.first()?.key }
  (failures, ticket) = try @by_failures.first()?.key
  prove @by_failures.has((failures, ticket))
  ticket
}

// Returns the earliest application that's still waiting, if the registry has been given up on.
pub fn Lane.waiting_in_vain(self) -> Ticket? {
  if @is_down { @waiting.first()?.key } else { none }
}

// Takes a place for the application that's next in line, if the limits allow another lookup.
pub fn Lane.admit(edit self, now: MonotonicTime) -> Turn<Ticket> {
  claim if result is :go(ticket) { @busy.has(ticket) and now >= @paused_until and not @is_down }

  // Each lookup takes a place of its own, and only its application stops waiting.
  claim @busy.size == old @busy.size + Int(result is :go(_))
  claim if result is :go(ticket) { (old self).is_next(ticket) }
  claim every other: Ticket {
    if result == :go(other) {
      not @is_waiting(other)
    } else {
      @failures_of(other) == (old self).failures_of(other)
        and @busy.has(other) == (old @busy).has(other)
    }
  }

  // Nobody is kept waiting for a registry that's in use, except by a limit or a pause.
  claim every ticket: Ticket {
    if result is :wait(_) and @is_waiting(ticket) and not @is_down {
      @busy.size == @limits.max_concurrent
        or now < @paused_until
        or @limits.max_per_second is not none
    }
  }

  if @is_down or @waiting.is_empty() or @busy.size >= @limits.max_concurrent {
    return :wait(forever)
  }

  if now < @paused_until { return :wait(@paused_until - now) }

  // A lookup that's still connecting may be sent at any moment, so the rate keeps room for it.
  if @limits.rate() is some(rate) and @recently_sent.remaining(rate, now) <= @connecting.size {
    refill = @recently_sent.time_until_refill(rate, now)
    return :wait(if refill > 0s { refill } else { rate.per })
  }

  ticket = @next_in_line() else panic("it isn't empty")
  @leave(ticket)
  @busy.add(ticket)
  @connecting.add(ticket)
  :go(ticket)
}

// Counts a lookup toward the rate from now on, unless it has been counted already.
pub fn Lane.note_sending(edit self, ticket: Ticket, now: MonotonicTime) {
  if @connecting.swap_remove(ticket) and @limits.rate() is some(rate) {
    :allowed = @recently_sent.try_take(rate, now) else panic("admit kept room for it")
  }
}

// Pauses the whole lane, since what failed one lookup is likely to fail the next.
pub fn Lane.note_failure(
  edit self,
  started: MonotonicTime,
  now: MonotonicTime,
  retry_after: Duration,
) {
  claim @health is :failing(outage)
    and @is_down
      == (old @is_down
        or max(@limits.retry_delay, retry_after) > @limits.give_up_after
        or (outage.has_failed_again and outage.length > @limits.give_up_after))

  // The failure that begins an outage isn't also a second one in it.
  claim if not (old self).is_in_outage() and @health is :failing(outage) {
    not outage.has_failed_again
  }

  pause = max(@limits.retry_delay, retry_after)
  @paused_until = max(@paused_until, now + pause)

  // A lookup that starts during the outage has waited out a pause, so it can't tie with its start.
  var outage = match @health {
    :working(last_worked) => Outage { began: now, counted_until: last_worked }
    :failing(so_far) => Outage {
      ..so_far,
      has_failed_again: so_far.has_failed_again or started > so_far.began,
    }
  }

  outage.length += @paused_until - max(started, outage.counted_until)
  outage.counted_until = @paused_until
  @health = :failing(outage)

  has_lasted_too_long = outage.has_failed_again and outage.length > @limits.give_up_after
  if has_lasted_too_long or pause > @limits.give_up_after { @is_down = true }
}

pub fn Lane.note_response(edit self, now: MonotonicTime) {
  claim not @is_in_outage()

  @health = :working(now)
}

pub fn Lane.release(edit self, ticket: Ticket, now: MonotonicTime) {
  claim every other: Ticket {
    @busy.has(other) == (other != ticket and (old @busy).has(other))
  }

  @note_sending(ticket, now)  // One that failed while connecting may have been sent in part.
  @busy.swap_remove(ticket)
}
