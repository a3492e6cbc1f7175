// Schedules a batch's lookups. It doesn't wait or call anything, so each step is indivisible.
import ./inquiries { Inquiry }
import ./lanes { Lane, Limits, Ticket, Turn }
import ./permits { Fact }
import ./tallies { Tally }

// Leave to ask a registry one question. Only `Batch.start` makes one.
pub type Lookup {
  pub readonly ticket: Ticket,
  pub readonly applicant: Text,
  pub readonly fact: Frozen<Fact>,
  started: MonotonicTime,
}

pub type Reply =
  | answer(Bool)
  | no_answer(problem: Text)  // The registry is working, but asking again wouldn't help.
  | failed(problem: Text, retry_after: Duration)

// An open inquiry waits in the lane of each registry that it has a question for, and in no other.
pub type Batch {
  open: Map<Ticket, Inquiry> = Map(),
  lanes: Map<Text, Lane> = Map(),
  finished: List<Inquiry> = [],
  tallies: Map<Text, Tally> = Map(),
}

// `registries` has to have every registry that the inquiries' permits use.
pub fn Batch.new(
  registries: Map<Text, Limits>,
  take inquiries: List<Inquiry>,
  now: MonotonicTime,
) -> Batch {
  var batch = Batch {}
  for name, limits in registries {
    batch.lanes[name] = Lane.new(limits, now)
    batch.tallies[name] = Tally { registry: name }
  }

  for ticket, inquiry in take inquiries {
    batch.open[ticket] = inquiry
    batch.route(ticket)
  }

  batch
}

// Returns the next lookup for this registry, which the caller has to send at once. A retry comes
// through here too, so it's held to the same rules as a first attempt.
pub fn Batch.start(edit self, registry: Str, now: MonotonicTime) -> Turn<Lookup> {
  claim if result is :go(lookup) { lookup.fact.registry == registry and @allows(lookup) }

  edit lane = @lanes.get(registry) else panic("every registry has a lane")
  ticket = match lane.admit(now) {
    :go(admitted) => admitted
    :wait(time) => return :wait(time)
  }

  inquiry = @open.get(ticket) else panic("only open inquiries wait")
  fact = inquiry.question_for(registry) else panic("only inquiries with a question wait")
  @tally_for(registry).lookups += 1
  :go(Lookup { ticket, applicant: inquiry.application.applicant, fact, started: now })
}

pub spec fn Batch.allows(self, lookup: Lookup) -> Bool {
  @open.get(lookup.ticket) is some(inquiry)
    and inquiry.application.applicant == lookup.applicant
    and inquiry.may_ask(lookup.fact)
}

pub fn Batch.finish(edit self, lookup: Lookup, reply: Reply, now: MonotonicTime) {
  edit lane = @lanes.get(lookup.fact.registry) else panic("every registry has a lane")
  lane.release(lookup.ticket)
  was_down = lane.is_down
  match reply {
    :failed(_, retry_after) => lane.record_failure(lookup.started, now, retry_after)
    :answer(_) | :no_answer(_) => lane.record_response(now)
  }

  has_gone_down = lane.is_down and not was_down
  attempts = lane.limits.attempts

  edit tally = @tally_for(lookup.fact.registry)
  if reply is :no_answer(problem) | :failed(problem, _) { tally.record_problem(problem) }
  if has_gone_down { tally.was_given_up_on = true }

  // Another registry's answer may have finished the inquiry meanwhile.
  if edit @open.get(lookup.ticket) is some(inquiry) {
    match reply {
      :answer(answer) => inquiry.record(lookup.fact.name, answer)
      :no_answer(_) => inquiry.give_up(lookup.fact.name)
      :failed(_, _) => inquiry.record_failure(lookup.fact.name, attempts)
    }

    @route(lookup.ticket)
  }

  if has_gone_down {
    for ticket in @open.keys().sorted() { @route(ticket) }
  }
}

// Hands over the inquiries that have nothing left to ask. Each is handed over once.
pub fn Batch.take_finished(edit self) -> List<Inquiry> { replace(edit @finished, []) }

pub fn Batch.summary(self) -> List<Text> { @tallies.map((_, tally) => tally.summary()) }

fn Batch.tally_for(self, registry: Str) -> edit Tally {
  @tallies.get(registry) else panic("every registry has a tally")
}

// Puts an inquiry that has changed in the right lanes, or with the finished ones.
fn Batch.route(edit self, ticket: Ticket) {
  edit inquiry = @open.get(ticket) else panic("only open inquiries change")
  for registry, lane in @lanes {
    // A lookup that's still under way may yet be answered, and its end routes the inquiry again.
    if lane.is_down and not lane.busy.has(ticket) { inquiry.give_up_on_registry(registry) }
  }

  for registry, edit lane in @lanes {
    if inquiry.question_for(registry) is none { lane.leave(ticket) } else { lane.join(ticket) }
  }

  if inquiry.is_finished() and @open.swap_remove(ticket) is some(done) { @finished.push(done) }
}
