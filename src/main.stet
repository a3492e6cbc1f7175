// gather --config FILE [--record FILE] [APPLICATIONS]
//
// Settles a batch of permit applications by asking registries, and prints a decision for each.
import cli
import client
import io
import json
import settings
import system
import ./applications { Application }
import ./schedulers
import ./config { Config, ConfigFile }
import ./inquiries { Inquiry }
import ./json_lines { BadLine }
import ./recorders { NotRecorded, Record, Recorder }
import ./records { EntriesById, good_answers }
import ./workers

// Settles permit applications, asking registries only for facts that can still change the answer.
data Options {
  config: cli.File,  // the registries, facts and permits, as JSON
  record: cli.File?,  // keep the registries' answers here, and start from those that are still good
  applications: cli.FileOrDash?,  // one line of JSON for each application (default: standard input)
}

Options is cli.Cli {
  config as "-c --config FILE", record as "--record FILE", applications as "APPLICATIONS"
}

// The ways that a run can fail. Each one holds the message for the user.
type Failure = bad_input(Text) | output_lost(Text)

fn record_lost(lost: NotRecorded) -> Failure {
  :output_lost("the record can't be written: {lost.cause}")
}

fn read_config() -> Config {
  file = settings.load(
    () => settings.read_json<ConfigFile>(cli.given<Options>().config.path())
  ) catch e {
    fail Failure.bad_input("{e}")
  }

  Config.new(file) catch e { fail Failure.bad_input(e.problem) }
}

// Checks the whole batch, so that a mistake in it stops the run before anyone is looked up.
fn read_batch(path: Path?, offered: Config) -> List<Application> {
  claim if succeeds {
    last applications.parse returned batch and identical(result, batch)
  }

  input = io.reader_or_stdin(path).read_all() catch e { fail Failure.bad_input("{e}") }
  registry_names = Set.of(offered.registries.map(registry => registry.name))
  permit_names = Set.of(offered.permits.keys())
  applications.parse(input, permit_names, registry_names, offered.titles) catch e {
    fail Failure.bad_input("line {e.number}: {e.problem}")
  }
}

fn open_record(path: Path, batch: [Application]) -> Record {
  recorders.open(path, Set.of(batch.map(application => application.id))) catch e {
    name = json.quote(path.display())
    fail Failure.bad_input(match e {
      BadLine(bad) => "{name}: line {bad.number}: {bad.problem}"
      io.Error(error) if error.reason is :busy => "{name}: another run is using it"
      io.Error(error) => "{error}"
    })
  }
}

fn begin_inquiries(
  batch: [Application],
  offered: Config,
  entries: EntriesById,
  now: Moment,
) -> List<Inquiry> {
  // Each application gets one inquiry, under its own permit.
  claim result.size == batch.size
  claim every at, inquiry in result { identical(inquiry.application, batch[at]) }
  claim every inquiry in result {
    inquiry.is_new()
      and identical(offered.permits.get(inquiry.application.permit), some(inquiry.permit))
  }

  // It starts from its own good lines and its documents, and nothing else.
  claim every inquiry in result {
    inquiry.starts_from(
      good_answers(
        entries.get(inquiry.application.id) else [],
        inquiry.application,
        inquiry.permit,
        now,
      )
    )
  }

  var inquiries = List<Inquiry>()
  for application in batch {
    permit = offered.permits.get(application.permit) else panic("parse checks the permit")
    recorded = good_answers(entries.get(application.id) else [], application, permit, now)
    inquiries.push(Inquiry.new(application, permit, recorded))
  }

  inquiries
}

// Reads the batch and any record. The record comes last, so that no mistake is found after it has
// been created or mended.
fn prepare(options: Options, offered: Config) -> (List<Inquiry>, Recorder) {
  claim before begin_inquiries(given, _, _, _) {
    last read_batch returned batch and identical(given, batch[..])
  }

  claim if succeeds {
    last begin_inquiries returned all and identical(result.0, all)
  }

  batch = read_batch(options.applications?.path(), offered)
  file =
    options.record else return (begin_inquiries(batch, offered, Map(), Clock.now()), Recorder.off())
  record = open_record(file.path(), batch)
  inquiries = begin_inquiries(batch, offered, record.entries, Clock.now())
  (inquiries, record.into_recorder() catch e { fail record_lost(e) })
}

fn run(options: Options) {
  // Reports are all that's printed, and only their printer takes a finished inquiry.
  claim never uses Stdout except [workers.print_reports]
  claim never uses schedulers.Scheduler.take_finished except [workers.print_reports]

  // Only a worker asks a registry or hands the scheduler a reply.
  claim never uses network except [workers.work]
  claim never uses schedulers.Scheduler.finish except [workers.work]

  // The whole batch is settled, once, with the config's registries.
  claim before workers.settle(sources, batch, _) {
    (last read_config returned checked and identical(sources, checked.registries[..]))
      and last begin_inquiries returned all
      and identical(batch, all)
  }

  claim workers.settle.calls.size <= 1
  claim if succeeds { workers.settle returned _ }

  offered = read_config()
  (inquiries, recorder) = prepare(options, offered)
  with Http = client.new_pool(quiet: true) {
    summary = workers.settle(offered.registries, inquiries, recorder) catch e {
      if e is NotRecorded(lost) { fail record_lost(lost) }
      fail Failure.output_lost("the output is incomplete: {e}")
    }

    for line in summary { io.print_error(line) }
  }
}

// Prints the message on standard error, with any control characters escaped, and returns the code.
fn report_error(exit_code: u8, message: Str) -> u8 {
  io.report(exit_code, "gather: {system.unquoted_line(message)}")
}

fn main() -> u8 {
  claim if result == 0 { run never failed }

  options = cli.read<Options>("gather") catch e { return cli.report(e) }
  run(options) catch failure {
    return match failure {
      :bad_input(message) => report_error(2, message)
      :output_lost(message) => report_error(3, message)
    }
  }

  0
}
