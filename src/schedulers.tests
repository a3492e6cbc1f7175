import random
import ./conditions { Answers, Condition }
import ./lanes { Positive }
import ./model { facts, inquiry_of }
import ./permits { Permit }

// A failure pauses nothing under these, so a test needn't move the clock.
fn limits_of(
  places: Positive,
  attempts: Positive = 1,
  give_up_after: Duration = forever,
) -> Limits {
  Limits { max_concurrent: places, max_per_second: none, attempts, retry_delay: 0s, give_up_after }
}

fn scheduler_of(take inquiries: List<Inquiry>, limits: Limits = limits_of(places: 2)) -> Scheduler {
  Scheduler.new(Map.of(model.registry_names, name => (name, limits)), inquiries, Clock.monotonic())
}

fn Scheduler.poll(edit self, registry: Str) -> Lookup? {
  if @start(registry, Clock.monotonic()) is :go(lookup) { lookup } else { none }
}

fn Scheduler.reply(edit self, lookup: Lookup, reply: Reply) {
  match @finish(lookup, reply, Clock.monotonic()) {
    :search(search) => @narrow(lookup, search.run())
    :turn_away => while @turn_away(lookup.fact.registry) {}
    :nothing => {}
  }
}

fn Scheduler.next(edit self, registry: Str) -> Lookup {
  @poll(registry) else panic("nothing can start")
}

test "a registry takes the earliest applications, up to its limit" {
  var scheduler = scheduler_of(List.filled(3, inquiry_of(:all_of(facts("a b")))))
  first = scheduler.next("business")
  second = scheduler.next("business")
  expect first.ticket == 0 and second.ticket == 1 and scheduler.poll("business") is none

  scheduler.reply(second, :answer(true))
  third = scheduler.next("business")
  expect third.ticket == 1 and third.fact.name == "b"
}

// Returns an inquiry, by default into "a or c", whose registries are equally sensitive.
fn either_of_equals(condition: Condition = :any_of([:fact("a"), :fact("c")])) -> Inquiry {
  defined = Map.of(model.fact_names, name => (name, Fact { ..model.fact_of(name), sensitivity: 0 }))
  permit = Permit.new(condition, defined) catch _ { panic("no such fact") }
  Inquiry.new(inquiry_of(:fact("a")).application, Frozen.of(permit), Answers())
}

test "a waiting question is dropped when another registry settles it" {
  var scheduler = scheduler_of([either_of_equals()])
  scheduler.reply(scheduler.next("business"), :answer(true))
  expect scheduler.poll("residence") is none and scheduler.take_finished().size == 1
}

test "a pointless lookup keeps its place, but doesn't hold up the decision" {
  var scheduler = scheduler_of(List.filled(2, either_of_equals()), limits_of(places: 1))
  slow = scheduler.next("residence")
  scheduler.reply(scheduler.next("business"), :answer(true))
  expect scheduler.take_finished().size == 1 and scheduler.poll("residence") is none

  scheduler.reply(slow, :answer(false))
  expect scheduler.take_finished().is_empty() and scheduler.next("residence").ticket == 1
}

test "a lookup is only confirmed while its own question is useful" {
  var scheduler = scheduler_of([either_of_equals(:all_of([:any_of(facts("a c")), :fact("d")]))])
  slow = scheduler.next("residence")
  expect slow.fact.name == "c" and scheduler.confirm(slow, Clock.monotonic())

  scheduler.reply(scheduler.next("business"), :answer(true))
  expect not scheduler.confirm(slow, Clock.monotonic())

  scheduler.reply(slow, :withdrawn)
  expect scheduler.next("residence").fact.name == "d"
}

// Gives the scheduler a yes, and returns the search that it then waits for.
fn Scheduler.hear_yes(edit self, lookup: Lookup) -> Search {
  :search(search) =
    @finish(lookup, :answer(true), Clock.monotonic()) else panic("an answer needs a search")
  search
}

test "while an answer is worked out, its application's questions are held back, and no other's" {
  var scheduler = scheduler_of(List.filled(2, either_of_equals(:all_of(facts("a b c")))))
  (answered, connecting) = (scheduler.next("business"), scheduler.next("residence"))
  search = scheduler.hear_yes(answered)
  expect not scheduler.confirm(connecting, Clock.monotonic())

  expect scheduler.finish(connecting, :withdrawn, Clock.monotonic()) is :nothing
  for registry in ["business", "residence"] {
    expect scheduler.next(registry).ticket == 1 and scheduler.poll(registry) is none
  }

  scheduler.narrow(answered, search.run())
  expect scheduler.next("business").fact.name == "b"
    and scheduler.next("residence").fact.name == "c"
}

test "a search that another answer has overtaken changes nothing, whichever ends first" {
  var scheduler = scheduler_of([either_of_equals(:at_least(2, facts("a c e")))])
  (first, second) = (scheduler.next("business"), scheduler.next("residence"))
  (overtaken, latest) = (scheduler.hear_yes(first), scheduler.hear_yes(second))
  if each(false, true) {
    scheduler.narrow(first, overtaken.run())
    expect scheduler.poll("property") is none and scheduler.take_finished().is_empty()
  }

  scheduler.narrow(second, latest.run())
  scheduler.narrow(first, overtaken.run())
  expect scheduler.poll("property") is none and scheduler.take_finished().size == 1
}

test "a failed lookup isn't tried again once it's pointless" {
  var scheduler = scheduler_of([either_of_equals()], limits_of(places: 1, attempts: 3))
  scheduler.reply(scheduler.next("residence"), :failed("timed out", 0s))
  scheduler.reply(scheduler.next("business"), :answer(true))
  expect scheduler.poll("residence") is none
}

test "a lookup that's under way when its registry is given up on still counts" {
  inquiries = List.filled(3, inquiry_of(:fact("a")))
  var scheduler = scheduler_of(inquiries, limits_of(places: 2, give_up_after: 1m))
  slow = scheduler.next("business")
  scheduler.reply(scheduler.next("business"), :failed("busy", 1h))
  expect scheduler.take_finished().map(inquiry => inquiry.answers.size) == [0, 0]

  scheduler.reply(slow, :answer(true))
  expect scheduler.take_finished().map(inquiry => inquiry.answers.size) == [1]
}

test "a registry that's given up on starts no lookup, and turns those waiting away one by one" {
  inquiries = List.filled(3, inquiry_of(:fact("a")))
  var scheduler = scheduler_of(inquiries, limits_of(places: 1, give_up_after: 1m))
  expect not scheduler.turn_away("business")

  lookup = scheduler.next("business")
  expect scheduler.finish(lookup, :failed("busy", 1h), Clock.monotonic()) is :turn_away
  for _ in 0..2 {
    expect scheduler.start("business", Clock.monotonic() + 2h) is :wait(_)
    expect scheduler.take_finished().size == 1 and scheduler.turn_away("business")
  }

  expect scheduler.take_finished().size == 1 and not scheduler.turn_away("business")
}

// What the test knows of an applicant, apart from the scheduler.
data Applicant {
  condition: Condition,
  consents: List<Text>,
  answers: Answers = Answers(),
  given_up: Set<Text> = Set(),
  failures: Map<Text, Int> = Map(),
}

fn Applicant.hear(edit self, name: Text, reply: Reply, attempts: Int) {
  match reply {
    :answer(answer) => @answers[name] = answer
    :no_answer(_) => @given_up.add(name)
    :failed(_, _) => {
      @failures.increment(name)
      if @failures.get(name) == attempts { @given_up.add(name) }
    }
    :withdrawn => {}
  }
}

fn random_reply(edit rng: random.Rng) -> Reply {
  match rng.below(7) {
    6 => :withdrawn
    0 => :no_answer("unknown")
    1 | 2 => :failed("timed out", 0s)
    else => :answer(rng.below(2) == 0)
  }
}

fn Applicant.useful_facts(self) -> List<Fact> {
  model.fact_names.map(name => model.fact_of(name)).filter(fact => {
    @consents.has(fact.registry)
      and not @given_up.has(fact.name)
      and model.can_change(@condition, @answers, fact.name)
  })
}

test "in any order of replies and searches, just the useful questions are asked" (seed: u64) {
  var rng = random.new(seed), applicants = List<Applicant>()
  for _ in 0..4 {
    consents = model.registry_names.filter(_ => rng.below(5) > 0)
    applicants.push(Applicant { condition: model.random_condition(edit rng), consents })
  }

  inquiries = applicants.map(applicant => inquiry_of(applicant.condition, applicant.consents))
  var scheduler = scheduler_of(inquiries, limits_of(places: 2, attempts: 2))
  var running = List<Lookup>(), searches = List<(Lookup, Search)>()
  loop {
    for registry in model.registry_names {
      while scheduler.poll(registry) is some(lookup) {
        useful = applicants[lookup.ticket].useful_facts()
        expect useful.any(fact => fact.name == lookup.fact.name)
        expect useful.all(fact => fact.sensitivity >= lookup.fact.sensitivity)
        running.push(lookup)
      }

      expect running.count(lookup => lookup.fact.registry == registry) <= 2
    }

    if running.is_empty() and searches.is_empty() { break }
    at = rng.below(running.size + searches.size)
    if at >= running.size {
      (answered, search) = searches.swap_remove(at - running.size)
      scheduler.narrow(answered, search.run())
      continue
    }

    lookup = running.swap_remove(at)
    reply = random_reply(edit rng)
    if scheduler.finish(lookup, reply, Clock.monotonic()) is :search(search) {
      searches.push((lookup, search))
    }

    applicants[lookup.ticket].hear(lookup.fact.name, reply, attempts: 2)
  }

  expect applicants.all(applicant => applicant.useful_facts().is_empty())
  expect scheduler.take_finished().size == applicants.size
}

// Returns how often this registry's next question has failed, if it has one. The registries are
// taken to be equally sensitive.
fn Applicant.failures_at(self, registry: Str) -> Int? {
  useful = @useful_facts().filter(fact => fact.registry == registry).map(fact => fact.name)
  name = try @condition.fact_names().first_where(name => useful.has(name))
  @failures.get(name) else 0
}

// The registries race, so one's answer can change the question that's waiting at another.
test "a registry serves the least failed in an outage, and otherwise the earliest" (seed: u64) {
  var rng = random.new(seed), applicants = List<Applicant>()
  for _ in 0..5 {
    applicants.push(Applicant {
      condition: model.random_condition(edit rng),
      consents: model.registry_names,
    })
  }

  limits = limits_of(places: 1 + rng.below(3), attempts: 2 + rng.below(3))
  var scheduler =
    scheduler_of(applicants.map(applicant => either_of_equals(applicant.condition)), limits)
  var running = List<Lookup>(), in_outage = Set<Text>()
  loop {
    for registry in model.registry_names {
      while scheduler.poll(registry) is some(lookup) {
        var turns = List<(Int, Ticket)>()
        for ticket, applicant in applicants {
          if running.any(it => it.ticket == ticket and it.fact.registry == registry) { continue }
          failures = applicant.failures_at(registry) else continue
          turns.push((if in_outage.has(registry) { failures } else { 0 }, ticket))
        }

        expect turns.min()?.1 == lookup.ticket
        running.push(lookup)
      }
    }

    if running.is_empty() { break }
    lookup = running.swap_remove(rng.below(running.size))
    reply: Reply = if rng.below(3) == 0 { :failed("busy", 0s) } else { random_reply(edit rng) }
    scheduler.reply(lookup, reply)
    applicants[lookup.ticket].hear(lookup.fact.name, reply, limits.attempts)
    match reply {
      :failed(_, _) => in_outage.add(lookup.fact.registry)
      :answer(_) | :no_answer(_) => in_outage.swap_remove(lookup.fact.registry)
      :withdrawn => {}
    }
  }

  expect scheduler.take_finished().size == applicants.size
}
