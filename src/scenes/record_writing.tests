// What's added to the record, and that it's there however the run ends.
import json
import server/scenarios {
  FakeResponse, Peers, main_host, power_loss, read_file, remove_file, set_disk_fault, start_command,
  wait_for, write_file,
}
import ../endings
import ../fixtures/batches { expect_sound, race_batch, race_condition, race_config }
import ../fixtures/configs { letters }
import ../fixtures/fake_registries { Registries, facts_asked, latency, yes_after }
import ../fixtures/forms { application, batch_text, crowd }
import ../fixtures/record_files { entries_recorded, facts_recorded, keeping_record, recorded }
import ../fixtures/runs { gather, reports_in, settle }
import ../main { play }
import ../model { facts }
import ../records { Entry }
import ../reports { Report }

with scenarios
with Peers = Registries {}

test "each yes or no is recorded with its time, listed or not, and nothing else is" {
  play(letters(:all_of([:any_of(facts("a b c")), :fact("d"), :fact("e")])), () => {
    Peers.first_responses = [FakeResponse { status: 500 }, FakeResponse { status: 404 }]
    run = settle([application("ce", id: "A1", brought: ["paper d"])], keeping_record)
    expect run.decisions() == ["met c d e"] and facts_asked() == "a a b c e"

    times = Peers.calls.map(call => "{"{call.at + latency}"[..19]}Z")
    expect read_file("record")
      == recorded("A1 ce -b business", times[2])
        + recorded("A1 ce c residence", times[3])
        + recorded("A1 ce e property", times[4])
  })
}

test "an answer that has become pointless is recorded, unless its application is decided" {
  play(letters(:all_of([:any_of(facts("a c")), :fact("e")])).with_setting("sensitivity", 0), () => {
    e_delay = each(1s, 3s)

    // The third call is for the second application, which keeps the run going.
    Peers.first_responses = [100ms, 2s, 5s, e_delay].map(yes_after)
    batch = [application("A1"), application("A2", ["residence"], brought: ["paper e"])]
    _ = settle(batch, keeping_record)
    expect facts_asked() == "a c c e"
    expect entries_recorded().filter(entry => entry.id == "A1").map(entry => entry.fact).join(" ")
      == if e_delay < 2s { "a e" } else { "a c e" }
  })
}

test "new lines follow the last whole one" {
  play(letters(), () => {
    old_line = recorded("A1 ann b business")
    write_file("record", each(old_line.trim_end(), old_line + `{"id":"A`))
    expect settle([application("ae")], keeping_record).decisions() == ["met a e"]
    expect facts_recorded() == "b a e"
  })
}

// ## A slow or failing disk

test "answers that come during a slow sync are all recorded, and the run goes on" {
  play(letters(), () => {
    Peers.first_responses = List.filled_by(12, n => yes_after(Duration.from_ms(100 + n * 70)))
    set_disk_fault(:slow(each(50ms, 2s)))
    expect settle(crowd(12, "ae"), keeping_record).decisions() == List.filled<Text>(12, "met a e")
    expect Peers.calls.size == 24 and entries_recorded().size == 24
  })
}

test "when an answer can't be written, no more lookups start and its decision isn't printed" {
  play(letters(:fact("a")).with_setting("max_concurrent", 1), () => {
    write_file("record", "")
    main_host().edit_disk(disk => disk.free_bytes = 250)  // That's two lines and a half.
    run = gather(batch_text(crowd(9, "a")), keeping_record)
    expect run.exit_code == 3
      and run.stderr.starts_with(`gather: the record can't be written: "record": `)
    expect facts_asked() == "a a a" and facts_recorded() == "a a"
    expect reports_in(run).map(report => report.id) == ["a0", "a1"]
  })
}

test "a decision isn't printed if its answers can't be synced" {
  play(letters(), () => {
    write_file("record", "")
    set_disk_fault(:error_after(0))
    run = gather(batch_text([application("ae")]), keeping_record)
    expect run.exit_code == 3 and run.stdout == "" and facts_recorded() == ""
  })
}

test "a record that's removed during a run stops it, since its answers would be lost" {
  play(letters(), () => {
    write_file("batch", batch_text([application("ae")]))
    Peers.first_responses = [yes_after(5s)]
    process = start_command("-c config.json {keeping_record} batch")
    wait_for(1s, () => Peers.calls.size == 1)
    remove_file("record")
    expect process.wait_for_exit(1m) == 3 and process.stdout() == "" and facts_asked() == "a"
  })
}

// ## Any fault

fn expect_answers_recorded(reports: [Report], entries: [Entry]) {
  for report in reports {
    for found in report.facts.filter(found => found.document is none) {
      expect entries.any(entry => {
        entry.id == report.id and entry.fact == found.fact and entry.holds == found.holds
      })
    }
  }
}

test "whatever the network and the order of tasks, each decision's answers are recorded once" {
  play(race_config(), () => {
    batch = race_batch()
    run = simulate(except: [:crash, :power_loss, :error], () => settle(batch, keeping_record))
    expect_sound(run.reports, race_condition, batch)

    entries = entries_recorded()
    expect_answers_recorded(run.reports, entries)
    expect Set.of(entries.map(entry => (entry.id, entry.fact))).size == entries.size
  })
}

test "however a run ends, its decisions' answers are in the record, and aren't asked for again" {
  play(race_config(), () => {
    batch = race_batch()
    input = batch_text(batch)
    run = simulate(only: [:crash, :power_loss, :error], () => gather(input, keeping_record))
    power_loss()
    expect run.exit_code != 0 or reports_in(run).size == batch.size

    record = read_file("record") else ""
    lines = record.lines()
    whole = lines.find_where(line => json.try_decode<Entry>(line) is none) else lines.size
    entries = lines[..whole].filter_map(line => json.try_decode<Entry>(line))
    expect_answers_recorded(reports_in(run), entries)

    // A power cut can leave zeros where lines weren't synced, which the operator has to remove.
    is_half =
      whole == lines.size - 1 and not record.ends_with("\n") and endings.is_cut_short(lines[whole])
    if whole < lines.size and not is_half {
      refused = gather(input, keeping_record)
      expect lines[whole].has('\0') and refused.exit_code == 2
      expect refused.stderr.starts_with("gather: \"record\": line {whole + 1}: ")
      write_file("record", entries.map(entry => entry.line()).join(""))
    }

    asked_before = Peers.calls.size
    rerun = settle(batch, keeping_record)
    expect_sound(rerun.reports, race_condition, batch)
    expect_answers_recorded(rerun.reports, entries_recorded())
    for call in Peers.calls[asked_before..] {
      expect not entries.any(entry => entry.id == call.applicant and entry.fact == call.fact)
    }
  })
}
