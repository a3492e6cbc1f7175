// The file that keeps the registries' answers from one run to the next.
import io
import ./json_lines { decode_line }
import ./records { EntriesById, Entry, is_unfinished_line }

// A record that's this run's alone, and has been read but not changed.
pub type Record { log: io.Appender, pub readonly entries: EntriesById, ending: Ending }

// How the file ends. With `unfinished`, a run was killed while it wrote the line that begins there.
type Ending = newline | no_newline | unfinished(from: Size)

// What follows a file's last newline, with the number that it has as a line.
data Tail { bytes: List<u8>, number: Int }

// Checks every line, and keeps the entries that have one of these ids. It fails with `busy` if
// another run has the record.
pub fn open(path: Path, ids: Set<Text>) -> Record {
  log = open_alone(path)
  var entries = EntriesById()
  tail = each_whole_line(log, (line, number) => add_line(edit entries, ids, line, number))
  ending = ending_of(tail.bytes, log.size)
  if ending is :no_newline { add_line(edit entries, ids, tail.bytes, tail.number) }
  Record { log, entries, ending }
}

// The appender's own lock is what keeps other runs out, until it's dropped.
fn open_alone(path: Path) -> io.Appender {
  // This lock is only taken to create a missing file so that just its owner can read it, which an
  // appender wouldn't do. It has to be dropped at once, or it would keep our own appender out. If
  // another run gets in between, the appender fails with `busy`, just as the lock would have.
  lock = io.lock(path, wait: 0s)
  _ = take lock
  io.open_appender(path, wait: 0s)
}

// Passes on each line that has its newline, with its number, and returns the rest of the file.
fn each_whole_line<E>(log: io.Appender, handle: fn([u8], Int) fails E) -> Tail {
  var reader = log.file.reader(), number = 1, from: Size = 0
  while reader.read_until('\n') is some(line) {
    if from + line.size == log.size { return Tail { bytes: line, number } }

    handle(line, number)
    number += 1
    from += line.size + 1
  }

  Tail { bytes: [], number }
}

fn add_line(edit entries: EntriesById, ids: Set<Text>, line: [u8], number: Int) {
  if line.trim().is_empty() { return }

  entry = decode_line<Entry>(line, number)
  if ids.has(entry.id) { entries.get_or_insert(entry.id, []).push(entry) }
}

// Any tail that a killed run couldn't have left is taken as a line, and so has to be a right one.
fn ending_of(tail: [u8], file_size: Size) -> Ending {
  if tail.is_empty() { return :newline }
  if is_unfinished_line(tail) { :unfinished(file_size - tail.size) } else { :no_newline }
}

// Makes the file end with a whole line, so that more can be added.
pub fn Record.into_recorder(take self) -> Recorder {
  var log = take @log
  {
    match @ending {
      :newline => {}
      :no_newline => log.add("\n")
      :unfinished(from) => log.cut_to(from)
    }

    if @ending is not :newline { log.sync() }
  } catch cause {
    fail NotRecorded { cause }
  }

  Recorder { state: :ready(log) }
}

pub data NotRecorded { cause: io.Error }

pub shared port Recording = Recorder { add, is_up_to_date, check, lend, give_back }

// Writes each answer as it comes. A shared value can't wait for the disk, so the file is lent out
// to be synced, and the lines that come meanwhile wait in `backlog`.
pub type Recorder { state: State, backlog: Text = "" }
  claim @backlog.is_empty() or @state is :lent | :failed(_)

type State = off | ready(io.Appender) | lent | failed(io.Error)

// Returns the recorder for a run that has no record.
pub fn Recorder.off() -> Recorder { Recorder { state: :off } }

fn Recorder.add(edit self, entry: Entry) {
  match edit @state {
    :off | :failed(_) => {}
    :lent => @backlog.add(entry.line())
    :ready(log) => log.add(entry.line()) catch e { @state = :failed(e) }
  }
}

// Returns whether every answer so far has been written. After a failure, that's never so again.
fn Recorder.is_up_to_date(self) -> Bool { @backlog.is_empty() and @state is not :failed(_) }

fn Recorder.check(self) fails NotRecorded {
  if @state is :failed(cause) { fail NotRecorded { cause } }
}

// Returns the file, with every answer so far written to it, or none if the run has no record.
fn Recorder.lend(edit self) -> io.Appender? fails NotRecorded {
  claim if succeeds { (result is none) == (old @state is :off) }

  @check()
  if @state is :off { return none }
  :ready(log) = replace(edit @state, :lent) else panic("only the printer syncs")
  log
}

fn Recorder.give_back(edit self, take log: io.Appender) {
  backlog = replace(edit @backlog, "")
  if not backlog.is_empty() {
    log.add(backlog) catch e {
      @state = :failed(e)
      return
    }
  }

  @state = :ready(log)
}

// Makes every answer so far survive a power cut. Other tasks run meanwhile.
pub fn sync() {
  claim if succeeds { Recording.lend returned none or io.Appender.sync returned _ }

  var log = Recording.lend() else return
  log.sync() catch cause { fail NotRecorded { cause } }
  Recording.give_back(log)
}
