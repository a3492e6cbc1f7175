// Runs a batch, with a task for each lookup that may be under way, and one that prints the reports.
import cores
import io
import tasks { Notify }
import time { Timestamp }
import web
import ./schedulers { FollowUp, Lookup, Reply, Scheduler }
import ./decisions
import ./inquiries { Found, Inquiry, Search }
import ./recorders { Recorder, Recording }
import ./records { Entry }
import ./registries { Registry }
import ./relevance
import ./reports { line_for }

shared port Scheduling = Scheduler {
  start,
  confirm,
  is_open,
  finish,
  narrow,
  turn_away,
  take_finished,
  summary,
}

// A registry's idle workers wait on its bell. One is woken at a time, and if it finds work it wakes
// the next, so a reply doesn't wake them all.
type Bells { registries: List<Notify>, printer: Notify }

fn Bells.wake_workers(self) {
  for bell in @registries { bell.wake_one() }
}

// Prints each application's report as soon as it's settled, and then returns a line about each
// registry.
pub fn settle(
  registries: [Registry],
  take inquiries: List<Inquiry>,
  take recorder: Recorder,
) -> List<Text> {
  proved require every inquiry in inquiries { inquiry.is_new() }
  proved require every inquiry in inquiries {
    every fact in inquiry.permit.facts {
      any registry in registries { registry.name == fact.registry }
    }
  }

  // The scheduler starts with these inquiries, and each registry's own limits.
  claim before Scheduler.new(limits_by_name, given, _) {
    identical(given, old inquiries) and every name, own in limits_by_name {
      any registry in registries { registry.name == name and registry.limits == own }
    }
  }

  // A lookup goes to one of these registries, with its own address and timeout.
  claim before Registry.ask(asked, _, _) {
    any registry in registries { identical(registry, asked) }
  }

  // Searching and deciding can take any time, so they're kept off the thread that makes the
  // lookups, whose timeouts would run on meanwhile.
  claim never uses relevance.deciding_facts except [search_aside, line_aside]
  claim never uses decisions.decide except [line_aside]

  // There's one printer, and it waits for as many reports as there are applications.
  claim print_reports.calls.size <= 1
  claim before print_reports(expected, _) { expected == (old inquiries).size }
  claim if succeeds { print_reports returned _ }

  count = inquiries.size
  bells = Bells { registries: registries.map(_ => Notify.new()), printer: Notify.new() }
  limits = Map.of(registries, registry => (registry.name, registry.limits))

  with Scheduling = Scheduler.new(limits, inquiries, Clock.monotonic()), Recording = recorder {
    tasks.cancel_when(
      () => print_reports(count, bells),
      () => tasks.each_index(registries.size, index => {
        registry = registries[index]
        tasks.each_index(min(registry.limits.max_concurrent, count), _ => {
          work(registry, bells.registries[index], bells)
        })
      }),
    )

    Scheduling.summary()
  }
}

// These two run on a helper thread once they take long, and return none if they're canceled.
fn search_aside(search: Search) -> Found? { cores.compute(() => search.run()) }

fn line_aside(inquiry: Inquiry) -> Text? {
  claim if result is some(line) { line == line_for(inquiry) }

  cores.compute(() => line_for(inquiry))
}

// Makes one lookup after another, until it's canceled.
fn work(registry: Registry, own_bell: Notify, bells: Bells) {
  // The client closes a request that's dropped halfway, and that asks nothing.
  claim never uses network except [Registry.ask, web.Http.close]

  // Each question that's sent is the one that the scheduler has just allowed.
  claim before Registry.ask(_, lookup, _) {
    last Scheduling.start returned turn and turn is :go(allowed) and identical(allowed, lookup)
  }

  // The applicant isn't named until the scheduler has allowed it again, with the connection open.
  claim before web.Upload.write(_, _) {
    last Scheduling.start returned turn
      and turn is :go(allowed)
      and last Scheduling.confirm(confirmed, _) returned true
      and identical(confirmed, allowed)
  }

  // What the scheduler is told is what the registry replied to that lookup, and it's told once.
  claim before Scheduling.finish(lookup, reply, _) {
    last Registry.ask(_, asked, _) returned given and identical(asked, lookup) and given == reply
  }

  claim before Scheduling.finish(_, _, _) {
    Scheduling.finish.calls.size + 1 == Registry.ask.calls.size
  }

  claim before Scheduling.start(_, _) { Scheduling.finish.calls.size == Registry.ask.calls.size }

  // Each answer goes to the record before the scheduler hears of it, unless it comes too late to
  // count. Nothing else does.
  claim before Scheduling.finish(lookup, reply, _) {
    if reply is :answer(holds) {
      last Scheduling.is_open(checked) returned is_open
        and identical(checked, lookup)
        and if is_open {
          last Recording.add(entry) returned _ and says(entry, lookup, holds)
        }
    }
  }

  claim before Recording.add(entry) {
    last Registry.ask(_, lookup, _) returned reply
      and reply is :answer(holds)
      and says(entry, lookup, holds)
      and last Scheduling.is_open(_) returned true
  }

  // No lookup starts while an answer hasn't been written.
  claim before Scheduling.start(_, _) { last Recording.is_up_to_date returned true }

  while wait_for_turn(registry.name, own_bell) is some(lookup) {
    own_bell.wake_one()
    reply = registry.ask(lookup, () => Scheduling.confirm(lookup, Clock.monotonic()))
    if tasks.is_canceled() { return }

    follow_up = hand_in(lookup, reply)
    if not carry_out(follow_up, lookup) { return }

    bells.wake_workers()
    bells.printer.wake_one()
  }
}

// Returns the next lookup that this registry may be sent, or none if the task is canceled.
fn wait_for_turn(registry: Str, own_bell: Notify) -> Lookup? {
  while not tasks.is_canceled() {
    if not Recording.is_up_to_date() {
      _ = own_bell.wait()
      continue
    }

    match Scheduling.start(registry, Clock.monotonic()) {
      :go(lookup) => return lookup
      :wait(time) => _ = own_bell.wait(time)
    }
  }

  none
}

// It never waits, so the record and the scheduler take the same answers.
fn hand_in(lookup: Lookup, reply: Reply) -> FollowUp {
  if reply is :answer(holds) and Scheduling.is_open(lookup) {
    Recording.add(entry_for(lookup, holds, Clock.now()))
  }

  Scheduling.finish(lookup, reply, Clock.monotonic())
}

// Other lookups carry on meanwhile. Returns false if the task is canceled.
fn carry_out(follow_up: FollowUp, lookup: Lookup) -> Bool {
  match follow_up {
    :search(search) => Scheduling.narrow(lookup, search_aside(search) else return false)
    :turn_away => while Scheduling.turn_away(lookup.fact.registry) {
      if not tasks.yield_now() { return false }
    }
    :nothing => {}
  }

  true
}

spec fn says(entry: Entry, lookup: Lookup, holds: Bool) -> Bool {
  entry.id == lookup.id
    and entry.applicant == lookup.applicant
    and entry.fact == lookup.fact.name
    and entry.registry == lookup.fact.registry
    and entry.holds == holds
}

fn entry_for(lookup: Lookup, holds: Bool, now: Moment) -> Entry {
  Entry {
    id: lookup.id,
    applicant: lookup.applicant,
    fact: lookup.fact.name,
    registry: lookup.fact.registry,
    holds,
    // It's rounded down, or a rerun within the second would find it dated in the future.
    at: Timestamp.of(Moment.from_seconds(now.seconds())),
  }
}

fn print_reports(count: Int, bells: Bells) {
  claim never uses Stdout except [io.write_stdout]

  // The nth line reports on the nth inquiry that's handed over, even if the run is cut short.
  claim before io.write_stdout(line) {
    inquiries_taken().get(io.write_stdout.calls.size) is some(inquiry)
      and line == line_for(inquiry).bytes
  }

  // It only succeeds once it has `count` of them, and has printed every one.
  claim if succeeds {
    io.write_stdout.calls.size == inquiries_taken().size >= count
  }

  claim if succeeds { io.write_stdout never failed }

  // The record is synced after the inquiries are handed over, and before they're reported on.
  claim before io.write_stdout(_) {
    after Scheduling.take_finished returned _ { recorders.sync returned _ }
  }

  var printed = 0
  while printed < count {
    invariant printed == inquiries_taken().size
    invariant printed == io.write_stdout.calls.size

    Recording.check()
    finished = Scheduling.take_finished()
    if finished.is_empty() {
      if bells.printer.wait() is not :woke { fail NoAnswer {} }
      continue
    }

    recorders.sync()
    bells.wake_workers()  // They may have stopped for an answer that came during the sync.
    for at, inquiry in finished {
      invariant io.write_stdout.calls.size == printed + at

      line = line_aside(inquiry) else fail NoAnswer {}
      Recording.check()
      io.write_stdout(line)
    }

    printed += finished.size
  }
}

spec fn inquiries_taken() -> [Inquiry] {
  Scheduling.take_finished.calls.flat_map(call => call.result else [])
}
