// Schedules a batch's lookups. It doesn't wait or call anything, so each step is indivisible.
import ./inquiries { Found, Inquiry, Progress, Search, has_next_question }
import ./lanes { Lane, Limits, Ticket, Turn }
import ./permits { Fact }
import ./tallies { Tally }

// Leave to ask a registry one question. Only `Scheduler.start` makes one.
pub type Lookup {
  pub readonly ticket: Ticket,
  pub readonly id: Text,
  pub readonly applicant: Text,
  pub readonly fact: Frozen<Fact>,
  started: MonotonicTime,
}

pub type Reply =
  | answer(Bool)
  | no_answer(problem: Text)  // The registry is working, but asking again wouldn't help.
  | failed(problem: Text, retry_after: Duration)
  | withdrawn  // The question wasn't sent, since it was pointless or a search might find it so.

// What a reply leaves to do. Either job can take long, and `finish` is a single step that the other
// lookups' timeouts would run through, so it hands the job back to its caller.
pub type FollowUp =
  | search(Search)  // The application asks nothing more until `narrow` is given what this finds.
  | turn_away  // The registry is given up on. Its queue stays until `turn_away` has emptied it.
  | nothing

pub type Scheduler {
  open: Map<Ticket, Inquiry> = Map(),
  lanes: Map<Text, Lane> = Map(),
  finished: Map<Ticket, Inquiry> = Map(),
  tallies: Map<Text, Tally> = Map(),
  given: ProofOnly<List<Inquiry>> = proof_only([]),  // The inquiries as they began, by ticket.
  handed_over: ProofOnly<List<Ticket>> = proof_only([]),
}
  // Each application is open, finished or handed over, and just one of those, once.
  claim every ticket: Ticket {
    Int(@open.has(ticket)) + Int(@finished.has(ticket)) + @handed_over.count_of(ticket)
      == Int(0 <= ticket < @given.size)
  }
  claim @open.size + @finished.size + @handed_over.size == @given.size
  // A ticket always stands for the same application, under the same permit.
  claim every ticket, inquiry in @open {
    @given.get(ticket) is some(first) and inquiry.continues(first)
  }
  claim every ticket, inquiry in @finished {
    @given.get(ticket) is some(first) and inquiry.continues(first)
  }
  // No application is decided while it has a question left.
  claim every _, inquiry in @finished { inquiry.is_finished() }
  // What's kept for proofs only changes when inquiries are handed over.
  claim every method except [tally_for] { identical(@given, old @given) }
  claim every method except [take_finished, tally_for] { @handed_over == old @handed_over }
  // An inquiry only gives up on a whole registry if that's down.
  claim every _, inquiry in @open { blames_only_outages(inquiry, @lanes) }
  claim every _, inquiry in @finished { blames_only_outages(inquiry, @lanes) }
  // Only a reply, and the steps that follow one, change an inquiry.
  claim every pub method except [finish, narrow, turn_away] { identical(@open, old @open) }
  claim every pub method except [finish, narrow, turn_away, take_finished] {
    identical(@finished, old @finished)
  }
  // A registry's limits never change, and only a reply can take it down, or begin or end an outage.
  claim every pub method {
    every registry: Text {
      @lanes.get(registry)?.limits == (old @lanes).get(registry)?.limits
    }
  }
  claim every pub method except [finish] {
    every registry: Text { @is_down(registry) == (old self).is_down(registry) }
  }
  claim every pub method except [finish] {
    every registry: Text { @is_in_outage(registry) == (old self).is_in_outage(registry) }
  }
  // `new` routes every inquiry, and each step keeps them so. See `nobody_is_stranded`.
  claim every pub method {
    if (old self).is_all_routed() { @is_all_routed() }
  }
  // Every registry that a permit uses has a lane.
  claim every inquiry in @given {
    every fact in inquiry.permit.facts { @lanes.has(fact.registry) }
  }

// An open inquiry isn't finished. It waits in the lane of each registry that it has a question for,
// unless that registry is being asked about it now, and in no other. Each of those lanes knows how
// often that question has failed.
spec fn Scheduler.is_routed(self, ticket: Ticket) -> Bool {
  (if @open.get(ticket) is some(inquiry) { not inquiry.is_finished() })
    and every registry, lane in @lanes {
      lane.is_waiting(ticket)
        == (@open.get(ticket) is some(inquiry)
          and inquiry.has_question_for(registry)
          and not lane.busy.has(ticket))
    }
    and every registry, lane in @lanes {
      if lane.is_waiting(ticket) and @open.get(ticket) is some(inquiry) {
        lane.failures_of(ticket) == inquiry.failures_at(registry)
      }
    }
}

pub spec fn Scheduler.is_all_routed(self) -> Bool {
  every ticket: Ticket { @is_routed(ticket) }
}

spec fn blames_only_outages(inquiry: Inquiry, lanes: Map<Text, Lane>) -> Bool {
  every registry: Text {
    if inquiry.registries_given_up.has(registry) {
      lanes.get(registry) is some(lane) and lane.is_down
    }
  }
}

spec fn Scheduler.is_down(self, registry: Text) -> Bool { @lanes.get(registry)?.is_down == true }

spec fn Scheduler.is_in_outage(self, registry: Text) -> Bool {
  @lanes.get(registry)?.is_in_outage() == true
}

// This is none if the inquiry has been handed over.
spec fn Scheduler.progress(self, ticket: Ticket) -> Progress? {
  inquiry = @open.get(ticket) else try @finished.get(ticket)
  inquiry.progress()
}

pub fn Scheduler.new(
  registries: Map<Text, Limits>,
  take inquiries: List<Inquiry>,
  now: MonotonicTime,
) -> Scheduler {
  proved require every inquiry in inquiries { inquiry.is_new() }
  proved require every inquiry in inquiries {
    every fact in inquiry.permit.facts { registries.has(fact.registry) }
  }

  claim result.is_all_routed()
  claim every name: Text { not result.is_down(name) and not result.is_in_outage(name) }
  claim every name, lane in result.lanes { registries.get(name) == lane.limits }
  claim identical(result.given, old inquiries) and result.handed_over.is_empty()
  claim every ticket, inquiry in old inquiries {
    identical(result.progress(ticket), some(inquiry.progress()))
  }

  var scheduler = Scheduler {}
  for name, limits in registries {
    scheduler.lanes[name] = Lane.new(limits, now)
    scheduler.tallies[name] = Tally { registry: name }
  }

  for ticket, inquiry in take inquiries {
    invariant scheduler.is_all_routed()
    invariant every name: Text {
      not scheduler.is_down(name) and not scheduler.is_in_outage(name)
    }

    invariant every name: Text { scheduler.lanes.get(name)?.limits == registries.get(name) }
    invariant identical(scheduler.given, (old inquiries)[..ticket])
      and scheduler.handed_over.is_empty()
    invariant every earlier in 0..ticket {
      identical(scheduler.progress(earlier), some((old inquiries)[earlier].progress()))
    }

    prove inquiry.registries_given_up.is_empty()
    prove every registry: Text { not inquiry.registries_given_up.has(registry) }
    scheduler.given = proof_only(scheduler.given + [inquiry])
    scheduler.open[ticket] = inquiry
    scheduler.route(ticket)
  }

  scheduler
}

// Returns the next lookup for this registry, which the caller has to confirm just as it's sent. A
// retry comes through here too, so it's held to the same rules as a first attempt.
pub fn Scheduler.start(edit self, registry: Str, now: MonotonicTime) -> Turn<Lookup> {
  claim if result is :go(lookup) { lookup.fact.registry == registry and @allows(lookup) }

  // In an outage, nobody who's waiting has a question that has failed less often. Among equals, and
  // at all other times, nobody who's waiting applied earlier.
  claim if (old self).is_all_routed() and result is :go(lookup) {
    @open.get(lookup.ticket) is some(chosen) and every ticket, other in @open {
      if other.failures_at(registry) is some(theirs) and not @is_asking(registry, ticket) {
        own = chosen.failures.get(lookup.fact.name) else 0
        if @is_in_outage(registry) and own != theirs {
          own < theirs
        } else {
          lookup.ticket < ticket
        }
      }
    }
  }

  // The lookup takes a place that was free, and no other place is taken or given up.
  claim if result is :go(lookup) { not (old self).is_asking(registry, lookup.ticket) }
  claim every name: Text {
    every ticket: Ticket {
      @is_asking(name, ticket)
        == ((old self).is_asking(name, ticket)
          or (name == registry and result is :go(lookup) and lookup.ticket == ticket))
    }
  }

  edit lane = @lanes.get(registry) else panic("every registry has a lane")
  ticket = match lane.admit(now) {
    :go(admitted) => admitted
    :wait(time) => return :wait(time)
  }

  inquiry = @open.get(ticket) else panic("only open inquiries wait")
  fact = inquiry.question_for(registry) else panic("only inquiries with a question wait")

  // The lane chose by the counts that the inquiries have.
  prove every other, waiting in @open {
    if (old self).is_routed(other)
        and (old @lanes).get(registry) is some(was)
        and not was.busy.has(other) {
      was.failures_of(other) == waiting.failures_at(registry)
    }
  }

  // The chosen inquiry has gone from the queue to a lookup, and the others are where they were.
  prove if (old self).is_routed(ticket) { @is_routed(ticket) }
  prove every other: Ticket {
    if other != ticket and (old self).is_routed(other) { @is_routed(other) }
  }

  @tally_for(registry).lookups += 1
  :go(Lookup {
    ticket,
    id: inquiry.application.id,
    applicant: inquiry.application.applicant,
    fact,
    started: now,
  })
}

// Returns whether a lookup that now has its connection may go ahead, since another registry may
// have given an answer meanwhile that settles its question, or might. Either way its headers have
// gone, so the rate counts it.
pub fn Scheduler.confirm(edit self, lookup: Lookup, now: MonotonicTime) -> Bool {
  claim if result {
    @open.get(lookup.ticket) is some(inquiry) and inquiry.may_ask(lookup.fact)
  }

  claim differ_only_in_queues(@lanes, old @lanes)

  edit lane = @lanes.get(lookup.fact.registry) else panic("every registry has a lane")
  lane.note_sending(lookup.ticket, now)

  inquiry = @open.get(lookup.ticket) else return false
  inquiry.question_for(lookup.fact.registry) == lookup.fact
}

spec fn Scheduler.is_asking(self, registry: Text, ticket: Ticket) -> Bool {
  @lanes.get(registry) is some(lane) and lane.busy.has(ticket)
}

pub spec fn Scheduler.allows(self, lookup: Lookup) -> Bool {
  @open.get(lookup.ticket) is some(inquiry)
    and inquiry.application.id == lookup.id
    and inquiry.application.applicant == lookup.applicant
    and inquiry.may_ask(lookup.fact)
}

// Returns whether a reply to this lookup would still be taken, since its application is undecided.
pub fn Scheduler.is_open(self, lookup: Lookup) -> Bool { @open.has(lookup.ticket) }

// Takes a lookup's reply, and frees its place.
pub fn Scheduler.finish(edit self, lookup: Lookup, reply: Reply, now: MonotonicTime) -> FollowUp {
  // The reply counts for its own application, if that's still open, and no other changes.
  claim if (old @open).get(lookup.ticket) is some(was) {
    @progress(lookup.ticket) is some(progress)
      and (old @lanes).get(lookup.fact.registry) is some(lane)
      and match reply {
        :answer(answer) => progress.adds_answer(was.progress(), lookup.fact.name, answer)
        :no_answer(_) => progress.gives_up(was.progress(), lookup.fact.name)
        :failed(_, _) =>
          progress.adds_failure(was.progress(), lookup.fact.name, lane.limits.attempts)
        :withdrawn => identical(progress, was.progress())
      }
  }

  claim every ticket: Ticket {
    if ticket != lookup.ticket or not (old @open).has(ticket) {
      identical(@progress(ticket), (old self).progress(ticket))
    }
  }

  // An unavailable registry never counts against anyone, since it changes nobody's answers.
  claim every ticket: Ticket {
    if reply is not :answer(_) {
      identical(@progress(ticket)?.answers, (old self).progress(ticket)?.answers)
    }
  }

  // Only a registry's own failure can have it given up on.
  claim every name: Text {
    @is_down(name) == (old self).is_down(name)
      or (name == lookup.fact.registry and reply is :failed(_, _))
  }

  // The failure that begins an outage never does, unless its pause alone is too long.
  claim every name, lane in old @lanes {
    if @is_down(name) and not lane.is_down and not lane.is_in_outage() {
      reply is :failed(_, retry_after)
        and max(lane.limits.retry_delay, retry_after) > lane.limits.give_up_after
    }
  }

  // A registry's outage lasts from a failure until it next works.
  claim every name: Text {
    @is_in_outage(name)
      == if name != lookup.fact.registry or reply is :withdrawn {
        (old self).is_in_outage(name)
      } else {
        reply is :failed(_, _)
      }
  }

  // An answer asks for its application's search, and a failure that leaves its registry given up on
  // asks for the queue to be turned away.
  claim if reply is :answer(_) and @open.get(lookup.ticket) is some(inquiry) {
    result is :search(search) and identical(search, inquiry.search())
  }

  claim (result is :turn_away) == (reply is :failed(_, _) and @is_down(lookup.fact.registry))

  // It frees this lookup's place, and no other.
  claim every name: Text {
    every ticket: Ticket {
      @is_asking(name, ticket)
        == ((old self).is_asking(name, ticket)
          and not (name == lookup.fact.registry and ticket == lookup.ticket))
    }
  }

  edit lane = @lanes.get(lookup.fact.registry) else panic("every registry has a lane")
  lane.release(lookup.ticket, now)
  match reply {
    :failed(_, retry_after) => lane.note_failure(lookup.started, now, retry_after)
    :answer(_) | :no_answer(_) => lane.note_response(now)
    :withdrawn => {}
  }

  is_down = lane.is_down
  attempts = lane.limits.attempts

  edit tally = @tally_for(lookup.fact.registry)
  if reply is :no_answer(problem) | :failed(problem, _) { tally.note_problem(problem) }
  if reply is :withdrawn { tally.lookups -= 1 }

  // Another registry's answer may have finished the inquiry meanwhile.
  if edit @open.get(lookup.ticket) is some(inquiry) {
    match reply {
      // allow(slow-guard): It scans the permit's facts, as `add_answer` does anyway.
      :answer(answer) => inquiry.add_answer(lookup.fact.name, answer)
      :no_answer(_) => inquiry.give_up(lookup.fact.name)
      :failed(_, _) => inquiry.add_failure(lookup.fact.name, attempts)
      :withdrawn => {}
    }

    prove every other: Ticket {
      if other != lookup.ticket and (old self).is_routed(other) { @is_routed(other) }
    }

    @route(lookup.ticket)
  }

  // Only this lookup's inquiry was out of place, and it has been routed again if it's still open.
  prove if (old self).is_all_routed() { @is_routed(lookup.ticket) }
  prove if (old self).is_all_routed() { @is_all_routed() }

  match reply {
    :answer(_) => if @search_for(lookup) is some(search) { :search(search) } else { :nothing }
    :failed(_, _) => if is_down { :turn_away } else { :nothing }
    :no_answer(_) | :withdrawn => :nothing
  }
}

// Returns the search that this lookup's application is waiting for, if any.
fn Scheduler.search_for(self, lookup: Lookup) -> Search? {
  claim if @open.get(lookup.ticket) is some(inquiry) and inquiry.awaits_search {
    identical(result, some(inquiry.search()))
  }

  inquiry = try @open.get(lookup.ticket)
  if inquiry.awaits_search { inquiry.search() } else { none }
}

// Takes what a search has found, and lets its application go on.
pub fn Scheduler.narrow(edit self, lookup: Lookup, found: Found) {
  claim every ticket: Ticket { identical(@progress(ticket), (old self).progress(ticket)) }
  claim differ_only_in_queues(@lanes, old @lanes)

  // The search for its latest answers is all that an application was waiting for.
  claim if identical((old self).search_for(lookup), some(found.search)) {
    @search_for(lookup) is none
  }

  edit inquiry = @open.get(lookup.ticket) else return
  inquiry.narrow(found)
  prove every other: Ticket {
    if other != lookup.ticket and (old self).is_routed(other) { @is_routed(other) }
  }

  @route(lookup.ticket)
}

// Has one application stop waiting for a registry that has been given up on, and returns whether
// there was one. Doing so for a whole batch in one step would hold up other registries' lookups.
pub fn Scheduler.turn_away(edit self, registry: Str) -> Bool {
  claim every ticket: Ticket { identical(@progress(ticket), (old self).progress(ticket)) }
  claim differ_only_in_queues(@lanes, old @lanes)

  lane = @lanes.get(registry) else panic("every registry has a lane")
  ticket = lane.waiting_in_vain() else return false
  @route(ticket)
  true
}

// Hands over the inquiries that have nothing left to ask. Each is handed over once.
pub fn Scheduler.take_finished(edit self) -> List<Inquiry> {
  claim identical(result, (old @finished).entry_list().map(entry => entry.value))
  claim @finished.is_empty()
  claim @handed_over == old @handed_over + (old @finished).entry_list().map(entry => entry.key)

  @handed_over = proof_only(@handed_over + @finished.entry_list().map(entry => entry.key))
  var inquiries = List<Inquiry>()
  for _, inquiry in take replace(edit @finished, Map()) { inquiries.push(inquiry) }
  inquiries
}

// The printer stops when it has been handed as many inquiries as there are applications. By then it
// has been handed each of them exactly once.
pub proof fn each_is_handed_over_once(scheduler: Scheduler) {
  claim every ticket in scheduler.handed_over {
    0 <= ticket < scheduler.given.size and scheduler.handed_over.count_of(ticket) == 1
  }

  claim if scheduler.handed_over.size >= scheduler.given.size {
    every ticket: Ticket {
      if 0 <= ticket < scheduler.given.size { scheduler.handed_over.has(ticket) }
    }
  }
}

// Whatever the registries have done, an application that's still open is in some registry's queue,
// is being looked up there, or awaits the search that follows an answer.
pub proof fn nobody_is_stranded(scheduler: Scheduler, ticket: Ticket) {
  require scheduler.is_all_routed(), scheduler.open.has(ticket)
  claim scheduler.open[ticket].awaits_search
    or any _, lane in scheduler.lanes { lane.is_waiting(ticket) or lane.busy.has(ticket) }

  prove scheduler.is_routed(ticket)

  if not scheduler.open[ticket].awaits_search { has_next_question(scheduler.open[ticket]) }
}

pub fn Scheduler.summary(self) -> List<Text> {
  @tallies.map((registry, tally) => tally.summary(@lanes[registry].is_down))
}

fn Scheduler.tally_for(self, registry: Str) -> edit Tally {
  @tallies.get(registry) else panic("every registry has a tally")
}

// Says that each lane has the same limits and lookups under way, and is down or in an outage just
// if it was.
spec fn differ_only_in_queues(lanes: Map<Text, Lane>, was: Map<Text, Lane>) -> Bool {
  every registry: Text {
    lanes.get(registry)?.limits == was.get(registry)?.limits
      and lanes.get(registry)?.is_down == was.get(registry)?.is_down
      and lanes.get(registry)?.is_in_outage() == was.get(registry)?.is_in_outage()
      and identical(lanes.get(registry)?.busy, was.get(registry)?.busy)
  }
}

// Puts an inquiry that has changed in the right lanes, or with the finished ones.
fn Scheduler.route(edit self, ticket: Ticket) {
  claim every other: Ticket { identical(@progress(other), (old self).progress(other)) }
  claim @is_routed(ticket)
  claim every other: Ticket {
    if other != ticket and (old self).is_routed(other) { @is_routed(other) }
  }

  claim differ_only_in_queues(@lanes, old @lanes)

  edit inquiry = @open.get(ticket) else panic("only open inquiries change")
  give_up_on_outages(ticket, edit inquiry, @lanes)
  queue(ticket, inquiry, edit @lanes)
  if inquiry.is_finished() and @open.swap_remove(ticket) is some(done) { @finished[ticket] = done }
}

fn give_up_on_outages(ticket: Ticket, edit inquiry: Inquiry, lanes: Map<Text, Lane>) {
  claim inquiry.continues(old inquiry) and identical(inquiry.progress(), (old inquiry).progress())
  claim if blames_only_outages(old inquiry, lanes) { blames_only_outages(inquiry, lanes) }

  for registry, lane in lanes {
    // A lookup that's still under way may yet be answered, and its end routes the inquiry again.
    if lane.is_down and not lane.busy.has(ticket) { inquiry.give_up_on_registry(registry) }
  }
}

fn queue(ticket: Ticket, inquiry: Inquiry, edit lanes: Map<Text, Lane>) {
  claim every registry: Text { lanes.has(registry) == (old lanes).has(registry) }
  claim every registry, lane in lanes {
    (old lanes).get(registry) is some(was) and lane.differs_only_in(was, ticket)
  }

  claim every registry, lane in lanes {
    lane.is_waiting(ticket) == (inquiry.has_question_for(registry) and not lane.busy.has(ticket))
  }

  claim every registry, lane in lanes {
    if lane.is_waiting(ticket) { lane.failures_of(ticket) == inquiry.failures_at(registry) }
  }

  for registry, edit lane in lanes {
    match inquiry.question_for(registry) {
      some(fact) => lane.join(ticket, inquiry.failures_of(fact.name))
      none => lane.leave(ticket)
    }
  }
}
