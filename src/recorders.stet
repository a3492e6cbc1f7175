// The file that keeps the registries' answers from one run to the next.
import io
import ./json_lines { decode_line }
import ./records { EntriesById, Entry, is_unfinished_line }

// A record that's this run's alone, and has been read but not changed.
pub type Record { log: io.Appender, pub readonly entries: EntriesById, ending: Ending }

// How the file ends. With `torn`, a run was killed while it wrote the line that begins there.
type Ending = newline | no_newline | torn(from: Size)

// Checks every line, and keeps the entries that have one of these ids. It fails with `busy` if
// another run has the record.
pub fn open(path: Path, ids: Set<Text>) -> Record {
  // Unlike an appender, a lock creates a file that only its owner can read.
  lock = io.lock(path, wait: 0s)
  _ = take lock
  log = io.open_appender(path, wait: 0s)

  var entries = EntriesById(), ending = Ending.newline
  var reader = log.file.reader(), number = 0, from: Size = 0
  while reader.read_until('\n') is some(line) {
    number += 1
    if from + line.size == log.size {
      ending = if is_unfinished_line(line) { :torn(from) } else { :no_newline }
    }

    from += line.size + 1
    if ending is :torn(_) or line.trim().is_empty() { continue }

    entry = decode_line<Entry>(line, number)
    if ids.has(entry.id) { entries.get_or_insert(entry.id, []).push(entry) }
  }

  Record { log, entries, ending }
}

// Makes the file end with a whole line, so that more can be added.
pub fn Record.into_recorder(take self) -> Recorder {
  var log = take @log
  {
    match @ending {
      :newline => {}
      :no_newline => log.add("\n")
      :torn(from) => log.cut_to(from)
    }

    if @ending is not :newline { log.sync() }
  } catch cause {
    fail NotRecorded { cause }
  }

  Recorder { state: :ready(log) }
}

pub data NotRecorded { cause: io.Error }

pub shared port Recording = Recorder { add, is_up_to_date, check, lend, give_back }

// Writes each answer as it comes. A shared value can't wait for the disk, so the file is lent out
// to be synced, and the lines that come meanwhile wait in `backlog`.
pub type Recorder { state: State, backlog: Text = "" }
  claim @backlog.is_empty() or @state is :lent | :failed(_)

type State = off | ready(io.Appender) | lent | failed(io.Error)

// Returns the recorder for a run that has no record.
pub fn Recorder.off() -> Recorder { Recorder { state: :off } }

fn Recorder.add(edit self, entry: Entry) {
  match edit @state {
    :off | :failed(_) => {}
    :lent => @backlog.add(entry.line())
    :ready(log) => log.add(entry.line()) catch e { @state = :failed(e) }
  }
}

// Returns whether every answer so far has been written. After a failure, that's never so again.
fn Recorder.is_up_to_date(self) -> Bool { @backlog.is_empty() and @state is not :failed(_) }

fn Recorder.check(self) fails NotRecorded {
  if @state is :failed(cause) { fail NotRecorded { cause } }
}

// Returns the file, with every answer so far written to it, or none if the run has no record.
fn Recorder.lend(edit self) -> io.Appender? fails NotRecorded {
  claim if succeeds { (result is none) == (old @state is :off) }

  @check()
  if @state is :off { return none }
  :ready(log) = replace(edit @state, :lent) else panic("only the printer syncs")
  log
}

fn Recorder.give_back(edit self, take log: io.Appender) {
  backlog = replace(edit @backlog, "")
  if not backlog.is_empty() {
    log.add(backlog) catch e {
      @state = :failed(e)
      return
    }
  }

  @state = :ready(log)
}

// Makes every answer so far survive a power cut. Other tasks run meanwhile.
pub fn sync() {
  claim if succeeds { Recording.lend returned none or io.Appender.sync returned _ }

  var log = Recording.lend() else return
  log.sync() catch cause { fail NotRecorded { cause } }
  Recording.give_back(log)
}
