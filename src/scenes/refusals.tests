// Mistakes in the options, the config and the batch. Those in the record are in record_reading.
import random
import server/scenarios { CommandResult, Peers, read_file, run_command, write_file }
import ../fixtures/configs { TestConfig, letters, town }
import ../fixtures/fake_registries { Registries }
import ../fixtures/forms { application, batch_text }
import ../fixtures/record_files { keeping_record }
import ../fixtures/runs { expect_blamed, gather, refusal }
import ../main { play }
import ../mistakes { random_file }
import ../model { facts }

with scenarios
with Peers = Registries {}

// ## The config

fn run_under(config: TestConfig) -> CommandResult {
  write_file("config.json", config.text())
  gather(batch_text([application("a")]))
}

test "a mistake in the config is named" {
  play(letters(), () => {
    expect run_under(letters(:all_of(facts("a z"))))
      == refusal(`permit "parking": there's no fact "z"`)
    expect run_under(letters().with_fact("e", "tax", "paper e"))
      == refusal(`fact "e": there's no registry "tax"`)
    expect run_under(letters(:all_of([:fact("a"), :all_of([])])))
      == refusal(`permit "parking": all_of and any_of need at least one part`)
    expect run_under(letters(:all_of([:fact("a"), :at_least(2, facts("e"))])))
      == refusal(`permit "parking": at_least can't ask for 2 of 1`)

    var over_ftp = letters()
    over_ftp.registries["business"].url = "ftp://127.0.0.1:1"
    expect run_under(over_ftp) == refusal(`registry "business": its url isn't an HTTP URL`)

    for name in ["max_concurrent", "timeout_ms", "attempts", "retry_delay_ms", "give_up_after_ms"] {
      expect run_under(letters().with_setting(name, 0))
        == refusal("\"config.json\":2: {name} must be at least 1")
    }

    for days in [0, 36501] {
      expect run_under(letters().with_setting("answer_life_days", days))
        == refusal(`"config.json":2: answer_life_days must be 1 to 36500`)
    }

    misspelled = run_under(letters().with_setting("timeout", 5))
    expect misspelled.exit_code == 2 and misspelled.stderr.contains("timeout isn't allowed here")
  })
}

test "a mistake in a permit stops the run, even if nobody applies for that permit" {
  play(town().with_permit("stall", :at_least(3, facts("owns_home is_resident"))), () => {
    expect gather(batch_text([application("ann", [], permit: "skip")]))
      == refusal(`permit "stall": at_least can't ask for 3 of 2`)
  })
}

// ## The batch

test "a mistake in the batch stops the run before any lookup" {
  play(letters(), () => {
    line = batch_text([application("a")])
    expect gather(line.repeat(2)) == refusal(`line 2: the id "a" is used twice`)
    expect gather("", "x") == refusal(`"x": no such file or folder`)
    expect run_command("--no-such-option", input: line).exit_code == 2
    expect Peers.calls.is_empty()
  })
}

test "an id can't be used again by someone else" {
  play(town(), () => {
    batch = [("A1", "ann"), ("A2", "bo"), ("A1", "cai")].map(((id, applicant)) => {
      application(applicant, [], id, permit: "skip")
    })

    expect gather(batch_text(batch)) == refusal(`line 3: the id "A1" is used twice`)
  })
}

test "a title that the config doesn't have stops the run before any lookup" {
  play(letters(), () => {
    expect gather(batch_text([application("a"), application("e", brought: ["Passport"])]))
      == refusal(`line 2: there's no document "Passport"`)
    expect Peers.calls.is_empty()
  })
}

test "a lacked title that the config doesn't have stops the run before any lookup" {
  play(letters(), () => {
    expect gather(batch_text([application("a"), application("bo", [], lacks: ["Passport"])]))
      == refusal(`line 2: there's no document "Passport"`)
    expect Peers.calls.is_empty()
  })
}

test "a mistake in the batch neither creates the record nor mends it" {
  play(letters(), () => {
    batch = batch_text([application("a", brought: ["Passport"])])
    expect gather(batch, keeping_record).exit_code == 2 and read_file("record") is none
    write_file("record", `{"id":`)
    expect gather(batch, keeping_record).exit_code == 2 and read_file("record") == `{"id":`
  })
}

// ## The line that's blamed

// These tests are about a line's exact text, so they spell it out.
const bo_parks = `{"id":"A0","applicant":"bo","permit":"parking","consents":[]}`

// Returns ann's application, with these fields after its permit.
fn ann_parks_with(fields: Str) -> Text {
  `{"id":"A1","applicant":"ann","permit":"parking",` + "{fields}\}"
}

test "a field that an application doesn't have is blamed on its own line, once" {
  play(town(), () => {
    expect gather("{bo_parks}\n\n{ann_parks_with(`"consent":["property"]`)}\n")
      == refusal("line 3: consent isn't allowed here. Did you mean consents?")
    expect gather("{ann_parks_with(`"consents":[],"lack":["Site plan"]`)}\n{bo_parks}\n")
      == refusal("line 1: lack isn't allowed here. Did you mean lacks?")

    write_file("batch", "{bo_parks}\n{ann_parks_with(`"consents":[],"note":"rang twice"`)}\n")
    expect gather("", "batch") == refusal("line 2: the name at column 63 isn't allowed here")
  })
}

test "once its field is spelled right, a batch with a blank line is settled" {
  play(town().with_permit("parking", :fact("has_no_driveway")), () => {
    run = gather("{bo_parks}\n\n{ann_parks_with(`"consents":["property"]`)}\n")
    decision = `{"id":"ID","outcome":"needs_documents","facts":[],"documents":[`
      + `{"document":"Site plan","fact":"has_no_driveway","registry":"property","reason":"WHY"}`
      + `],"alternatives":[]}`
    expect run.exit_code == 0
    expect run.stdout.lines() == [
      decision.replace("ID", "A0").replace("WHY", "no_consent"),
      decision.replace("ID", "A1").replace("WHY", "no_answer"),
    ]
  })
}

test "of two mistakes in a batch, the first is reported" {
  play(town(), () => {
    var lines = List.filled_by(10, i => application("bo", [], id: "B{i}").text())
    lines.push(ann_parks_with(`"consents":[],"bought":["Site plan"]`))
    lines.push(ann_parks_with(`"consents":[],"note":"rang twice"`))
    expect gather(lines.join("\r\n") + "\r\n")
      == refusal("line 11: bought isn't allowed here. Did you mean brought?")
  })
}

test "a name that reads like a line's number is quoted as it is" {
  play(town(), () => {
    batch = [application("bo", []), application("ann", [], permit: "line 1: ")]
    expect gather(batch_text(batch)) == refusal(`line 2: there's no permit "line 1: "`)
  })
}

test "whatever is wrong with a batch, the first line that has it is named, and no other" (
  seed: u64,
) {
  var rng = random.new(seed)
  play(letters(), () => {
    for _ in 0..10 {
      batch = random_file(:batch, edit rng)
      write_file("batch", batch.contents)
      expect_blamed(gather("", "{keeping_record} batch"), "line {batch.first_mistake}")
      expect Peers.calls.is_empty() and read_file("record") is none
    }
  })
}
