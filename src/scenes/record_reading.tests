// Opening the record: its lock, its mistakes, and the unfinished line that a killed run leaves.
import json
import random
import server/scenarios { Peers, read_file, read_file_bytes, start_command, wait_for, write_file }
import ../endings
import ../fixtures/configs { TestConfig, letters, town }
import ../fixtures/fake_registries { Registries, facts_asked, yes_after }
import ../fixtures/forms { application, batch_text }
import ../fixtures/record_files { keeping_record, recorded }
import ../fixtures/runs { expect_blamed, gather, refusal, settle }
import ../main { play }
import ../mistakes { random_file }
import ../records { Entry }

with scenarios
with Peers = Registries {}

test "a record that can't be opened, or that another run is using, is refused" {
  play(letters(), () => {
    expect gather(batch_text([application("a")]), "--record no/record")
      == refusal(`"no/record": no such file or folder`)

    write_file("batch", batch_text([application("ae")]))
    Peers.first_responses = [yes_after(5s)]
    first = start_command("-c config.json {keeping_record} batch")
    wait_for(1s, () => Peers.calls.size == 1)
    expect gather(batch_text([application("ce")]), keeping_record)
      == refusal(`"record": another run is using it`)
    expect first.wait_for_exit(1m) == 0 and facts_asked() == "a e"
  })
}

// ## Mistakes

test "a mistake in the record is named, and stops the run with the record as it was" {
  play(letters(), () => {
    line = recorded("a a a business")
    rest = each(
      recorded("a a a business", "yesterday") + line,
      recorded("a a a business", "2020-03-01T09:00:00"),
      line.replace("true", "null"),
      line.replace(`"applicant":"a",`, ""),
      line.replace("}", `,"note":1}`),
      line.replace("}\n", `,"holds":false}`),  // It lacks its newline, but it's whole JSON.
      `{"id":"a"}`,
      "\{\"id\":\n\{\"id\":",
      " \{\"id\":",
      "[1,",
      "\0\0\0\0",  // A power cut can leave these.
    )

    write_file("record", "{line}\n{rest}")
    run = gather(batch_text([application("a")]), keeping_record)
    expect run.exit_code == 2 and run.stdout == "" and Peers.calls.is_empty()
    expect run.stderr.starts_with(`gather: "record": line 3: `)
      and not run.stderr.contains("line 1")
    expect read_file("record") == "{line}\n{rest}"
  })
}

test "a field that a record's line doesn't have is blamed on its own line, once" {
  play(town(), () => {
    line = recorded("A0 bo -has_no_driveway property")
    write_file("record", line + line.replace("holds", "hold"))
    expect gather(batch_text([application("bo", [], id: "A0")]), keeping_record)
      == refusal(`"record": line 2: hold isn't allowed here. Did you mean holds?`)
  })
}

test "whatever is wrong with a record, the first line that has it is named, and no other" (
  seed: u64,
) {
  var rng = random.new(seed)
  play(letters(), () => {
    for _ in 0..10 {
      record = random_file(:record, edit rng)
      write_file("record", record.contents)
      run = gather(batch_text([application("a")]), keeping_record)
      expect_blamed(run, "\"record\": line {record.first_mistake}")
      expect Peers.calls.is_empty() and read_file_bytes("record") == record.contents
    }
  })
}

// ## The last line

// Under this config, bo would be met on his site plan if the record's no were lost.
fn driveway_only() -> TestConfig { town().with_permit("parking", :fact("has_no_driveway")) }

const bo_with_site_plan = application("bo", ["property"], id: "A2", brought: ["Site plan"])
const yes_for_ann = recorded("A1 ann has_no_driveway property").trim_end()
const no_for_bo = recorded("A2 bo -has_no_driveway property").trim_end()

// Expects every run to name this line as a mistake, and to leave the record as it was.
fn expect_refused(record: Str, line_number: Int) {
  write_file("record", record)
  for _ in 0..2 {
    run = gather(batch_text([bo_with_site_plan]), keeping_record)
    expect run.exit_code == 2 and run.stdout == ""
    expect run.stderr.starts_with("gather: \"record\": line {line_number}: ")
    expect read_file("record") == record
  }
}

test "a line that's cut at any byte is removed, and one that only lacks its newline is kept" {
  play(letters(), () => {
    first = recorded("A1 ann runs_business business")
    last = recorded("A2 zoë owns_home property")
    for size in 1..last.size {
      write_file("record", concat([first, last.bytes[..size]]))
      _ = settle([], keeping_record)
      expect read_file("record") == if size == last.size - 1 { first + last } else { first }
    }
  })
}

test "an unfinished line is removed whatever its names hold, and the no before it stands" {
  play(driveway_only(), () => {
    whole = "{yes_for_ann}\n{no_for_bo}\n"
    write_file("record", whole + `{"id":"Z\"1\"}{","applicant":"zoë\`)
    expect settle([bo_with_site_plan], keeping_record).stdout
      == `{"id":"A2","outcome":"unmet","facts":[{"fact":"has_no_driveway","registry":"property","holds":false}],`
        + `"documents":[],"alternatives":[]}`
        + "\n"
    expect read_file("record") == whole
  })
}

test "a damaged last line stops the run, even if it lacks its newline" {
  play(driveway_only(), () => {
    damaged = each(
      "{no_for_bo},",
      no_for_bo.replace("false", "False"),
      "{no_for_bo}{no_for_bo}",
      `{"id":` + no_for_bo,
    )

    expect_refused("{yes_for_ann}\n{damaged}", line_number: 2)
    expect_refused("{yes_for_ann}\r{no_for_bo}\r", line_number: 1)
  })
}

test "zeros at a record's end stop the run, wherever they begin" {
  play(driveway_only(), () => {
    for size in 0..=no_for_bo.size {
      expect_refused("{yes_for_ann}\n{no_for_bo[..size]}\0\0\0\0", line_number: 2)
    }

    expect_refused("{yes_for_ann}\n{no_for_bo}\n\{\"id\":\"A\0\0\0\0", line_number: 3)
  })
}

test "however a record ends, just an unfinished line that a run could write is removed" (
  seed: u64,
) {
  var rng = random.new(seed)
  play(letters(), () => {
    whole = if rng.below(2) == 0 { "" } else { "{no_for_bo}\n" }
    for _ in 0..10 {
      last = endings.damaged(endings.random_line(edit rng), edit rng)
      record = concat([whole, last])
      write_file("record", record)
      run = gather("", keeping_record)
      if endings.is_cut_short(last) {
        expect run.exit_code == 0 and read_file("record") == whole
      } else if last.trim().is_empty()
          or (json.decode_strict<Entry>(last) catch _ { none }) is not none {
        expect run.exit_code == 0 and read_file_bytes("record") == concat([record, "\n"])
      } else {
        expect run.exit_code == 2 and read_file_bytes("record") == record
      }
    }
  })
}
