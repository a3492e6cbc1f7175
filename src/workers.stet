// Runs a batch, with a task for each lookup that may be under way, and one that prints the reports.
import io
import tasks { Notify }
import web
import ./batches { Batch }
import ./inquiries { Inquiry }
import ./registries { Registry }
import ./reports { line_for }

shared port Schedule = Batch { start, confirm, finish, take_finished, summary }

// A registry's idle workers wait on its bell. One is woken at a time, and if it finds work it wakes
// the next, so a reply doesn't wake them all.
type Bells { registries: List<Notify>, printer: Notify }

// Prints each application's report as soon as it's settled, and then returns a line about each
// registry.
pub fn settle(registries: [Registry], take inquiries: List<Inquiry>) -> List<Text> {
  proved require every inquiry in inquiries { inquiry.is_new() }
  proved require every inquiry in inquiries {
    every fact in inquiry.permit.facts {
      any registry in registries { registry.name == fact.registry }
    }
  }

  // The schedule starts with these inquiries, and each registry's own limits.
  claim before Batch.new(limits_by_name, given, _) {
    identical(given, old inquiries) and every name, own in limits_by_name {
      any registry in registries { registry.name == name and registry.limits == own }
    }
  }

  // A lookup goes to one of these registries, with its own address and timeout.
  claim before Registry.ask(asked, _, _) {
    any registry in registries { identical(registry, asked) }
  }

  // There's one printer, and it waits for as many reports as there are applications.
  claim print_reports.calls.size <= 1
  claim before print_reports(expected, _) { expected == (old inquiries).size }
  claim if succeeds { print_reports returned _ }

  count = inquiries.size
  bells = Bells { registries: registries.map(_ => Notify.new()), printer: Notify.new() }
  limits = Map.of(registries, registry => (registry.name, registry.limits))

  with Schedule = Batch.new(limits, inquiries, Clock.monotonic()) {
    tasks.cancel_when(
      () => print_reports(count, bells.printer),
      () => tasks.each_index(registries.size, index => {
        registry = registries[index]
        tasks.each_index(min(registry.limits.max_concurrent, count), _ => {
          work(registry, bells.registries[index], bells)
        })
      }),
    )

    Schedule.summary()
  }
}

// Makes one lookup after another, until it's canceled.
fn work(registry: Registry, own_bell: Notify, bells: Bells) {
  // The client closes a request that's dropped halfway, and that asks nothing.
  claim never uses network except [Registry.ask, web.Http.close]

  // Each question that's sent is the one that the schedule has just allowed.
  claim before Registry.ask(_, lookup, _) {
    last Schedule.start returned turn and turn is :go(allowed) and identical(allowed, lookup)
  }

  // The applicant isn't named until the schedule has allowed it again, with the connection open.
  claim before web.Upload.write(_, _) {
    last Schedule.start returned turn
      and turn is :go(allowed)
      and last Schedule.confirm(confirmed, _) returned true
      and identical(confirmed, allowed)
  }

  // What the schedule is told is what the registry replied to that lookup, and it's told once.
  claim before Schedule.finish(lookup, reply, _) {
    last Registry.ask(_, asked, _) returned given and identical(asked, lookup) and given == reply
  }

  claim before Schedule.finish(_, _, _) {
    Schedule.finish.calls.size + 1 == Registry.ask.calls.size
  }

  claim before Schedule.start(_, _) { Schedule.finish.calls.size == Registry.ask.calls.size }

  while not tasks.is_canceled() {
    lookup = match Schedule.start(registry.name, Clock.monotonic()) {
      :go(started) => started
      :wait(time) => {
        _ = own_bell.wait(time)
        continue
      }
    }

    own_bell.wake_one()
    reply = registry.ask(lookup, () => Schedule.confirm(lookup, Clock.monotonic()))
    if tasks.is_canceled() { return }

    Schedule.finish(lookup, reply, Clock.monotonic())
    for bell in bells.registries { bell.wake_one() }
    bells.printer.wake_one()
  }
}

fn print_reports(count: Int, bell: Notify) {
  claim never uses Stdout except [io.write_stdout]

  // The nth line reports on the nth inquiry that's handed over, even if the run is cut short.
  claim before io.write_stdout(line) {
    inquiries_taken().get(io.write_stdout.calls.size) is some(inquiry)
      and line == line_for(inquiry).bytes
  }

  // It only succeeds once it has `count` of them, and has printed every one.
  claim if succeeds {
    io.write_stdout.calls.size == inquiries_taken().size >= count
  }

  claim if succeeds { io.write_stdout never failed }

  var printed = 0
  while printed < count {
    invariant printed == inquiries_taken().size
    invariant printed == io.write_stdout.calls.size

    finished = Schedule.take_finished()
    if finished.is_empty() and bell.wait() is not :woke { fail NoAnswer {} }
    for at, inquiry in finished {
      invariant io.write_stdout.calls.size == printed + at

      io.write_stdout(line_for(inquiry))
    }

    printed += finished.size
  }
}

spec fn inquiries_taken() -> [Inquiry] {
  Schedule.take_finished.calls.flat_map(call => call.result else [])
}
