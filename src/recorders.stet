// The file that keeps the registries' answers from one run to the next.
import io
import json
import ./applications { BadLine }
import ./records { EntriesById, Entry }

// A record that's this run's alone, and has been read but not changed.
pub type Record { log: io.Appender, pub readonly entries: EntriesById, ending: Ending }

// How the file ends. With `torn`, a run was killed while it wrote the line that begins there.
type Ending = newline | no_newline | torn(from: Size)

// Checks every line, and keeps the entries that have one of these ids. It fails with `busy` if
// another run has the record.
pub fn open(path: Path, ids: Set<Text>) -> Record {
  // Unlike an appender, a lock creates a file that only its owner can read.
  lock = io.lock(path, wait: 0s)
  _ = take lock
  log = io.open_appender(path, wait: 0s)

  var entries = EntriesById(), ending = Ending.newline
  var reader = log.file.reader(), number = 0, from: Size = 0
  while reader.read_until('\n') is some(line) {
    number += 1
    if from + line.size == log.size {
      ending = if is_half_a_line(line) { :torn(from) } else { :no_newline }
    }

    from += line.size + 1
    if ending is :torn(_) or line.trim().is_empty() { continue }

    entry = json.decode_strict<Entry>(line) catch e { fail BadLine { number, problem: "{e}" } }
    if ids.has(entry.id) { entries.get_or_insert(entry.id, []).push(entry) }
  }

  Record { log, entries, ending }
}

fn is_half_a_line(last_line: [u8]) -> Bool {
  last_line.starts_with("\{")
    and json.find_error(last_line, from_request: false)?.cause == :not_json
}

// Makes the file end with a whole line, so that more can be added.
pub fn Record.mend(take self) -> io.Appender {
  var log = take @log
  match @ending {
    :newline => return log
    :no_newline => log.add("\n")
    :torn(from) => log.cut_to(from)
  }

  log.sync()
  log
}
