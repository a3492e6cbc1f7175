// gather --config FILE [APPLICATIONS]
//
// Settles a batch of permit applications by asking registries, and prints a decision for each.
import cli
import client
import io
import settings
import system
import ./applications
import ./batches
import ./config { Config, ConfigFile }
import ./inquiries { Inquiry }
import ./workers

// Settles permit applications, asking registries only for facts that can still change the answer.
data Options {
  config: cli.File,               // the registries, facts and permits, as JSON
  applications: cli.FileOrDash?,  // one line of JSON for each application (default: standard input)
}

Options is cli.Cli { config as "-c --config FILE", applications as "APPLICATIONS" }

// The ways that a run can fail. Each one holds the message for the user.
type Failure = bad_input(Text) | output_lost(Text)

fn read_config() -> Config {
  file = settings.load(
    () => settings.read_json<ConfigFile>(cli.given<Options>().config.path())
  ) catch e {
    fail Failure.bad_input("{e}")
  }

  Config.new(file) catch e { fail Failure.bad_input(e.problem) }
}

// Checks the whole batch, so that a mistake in it stops the run before anyone is looked up.
fn read_inquiries(path: Path?, offered: Config) -> List<Inquiry> {
  // Each application that was read gets one inquiry, under its own permit, that starts from
  // its documents alone.
  claim if succeeds {
    last applications.parse returned batch
      and result.size == batch.size
      and every at, inquiry in result { identical(inquiry.application, batch[at]) }
  }

  claim if succeeds {
    every inquiry in result {
      inquiry.is_new()
        and inquiry.starts_from_documents()
        and identical(offered.permits.get(inquiry.application.permit), some(inquiry.permit))
    }
  }

  input = io.reader_or_stdin(path).read_all() catch e { fail Failure.bad_input("{e}") }
  registry_names = Set.of(offered.registries.map(registry => registry.name))
  permit_names = Set.of(offered.permits.keys())
  batch = applications.parse(input, permit_names, registry_names, offered.titles) catch e {
    fail Failure.bad_input("line {e.number}: {e.problem}")
  }

  batch.map(application => {
    permit = offered.permits.get(application.permit) else panic("parse checks the permit")
    Inquiry.new(application, permit)
  })
}

fn run(options: Options) {
  // Reports are all that's printed, and only their printer takes a finished inquiry.
  claim never uses Stdout except [workers.print_reports]
  claim never uses batches.Batch.take_finished except [workers.print_reports]

  // Only a worker asks a registry or records a reply.
  claim never uses network except [workers.work]
  claim never uses batches.Batch.finish except [workers.work]

  // The whole batch is settled, once, with the config's registries.
  claim before workers.settle(sources, batch) {
    (last read_config returned checked and identical(sources, checked.registries[..]))
      and last read_inquiries returned all
      and identical(batch, all)
  }

  claim workers.settle.calls.size <= 1
  claim if succeeds { workers.settle returned _ }

  offered = read_config()
  inquiries = read_inquiries(options.applications?.path(), offered)
  with Http = client.new_pool(quiet: true) {
    summary = workers.settle(offered.registries, inquiries) catch e {
      fail Failure.output_lost("the output is incomplete: {e}")
    }

    for line in summary { io.print_error(line) }
  }
}

// Prints the message on standard error, with any control characters escaped, and returns the code.
fn report_error(exit_code: u8, message: Str) -> u8 {
  io.report(exit_code, "gather: {system.unquoted_line(message)}")
}

fn main() -> u8 {
  claim if result == 0 { run never failed }

  options = cli.read<Options>("gather") catch e { return cli.report(e) }
  run(options) catch failure {
    return match failure {
      :bad_input(message) => report_error(2, message)
      :output_lost(message) => report_error(3, message)
    }
  }

  0
}
