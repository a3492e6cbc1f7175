// These tests run the real main against fake registries, on a simulated network and clock.
import json
import net { Net }
import random
import server/scenarios {
  Behavior, CommandResult, FakeResponse, PeerRequest, Peers, main_host, move_clock, peer_address,
  power_loss, read_file, read_file_bytes, remove_file, run_command, set_disk_fault, set_peer,
  set_peer_behavior, start_command, wait_for, write_file,
}
import ./applications { Application }
import ./conditions { Answers, Condition }
import ./endings
import ./fixtures/configs { TestConfig }
import ./fixtures/fake_registries { Registries, facts_asked, facts_asked_about, latency, yes_after }
import ./model { registry_names }
import ./records { Entry }
import ./reports { Report }
import ./slow_network { Delays, Dialing, SlowNetwork }

with scenarios
with Peers = Registries {}, Dialing = Delays {}

// Runs a scene on a machine that has the tool, and this config as config.json.
pub fn play(config: TestConfig, scene: fn()) {
  scenarios.run(main, autostart: false, files: [("config.json", config.text().bytes)], scene)
}

// The same, where each connection takes as long to open as `Dialing.delays` says.
pub fn play_with_slow_connections(config: TestConfig, scene: fn()) {
  scenarios.run(
    () => with Net = SlowNetwork {} { main() },
    autostart: false,
    files: [("config.json", config.text().bytes)],
    scene,
  )
}

// ## Running the tool

// The permit needs a or c, and e.
const usual_condition = `{"all_of": [{"any_of": [{"fact": "c"}, {"fact": "a"}]}, {"fact": "e"}]}`

fn config_text(
  condition: Str = usual_condition,
  limits: Str = `"max_concurrent": 3`,
  is_ranked: Bool = true,
) -> Text {
  var registries = List<Text>()
  for rank, name in registry_names {
    sensitivity = if is_ranked { rank } else { 0 }
    url = peer_address(name)
    registries.push("\"{name}\": \{\"url\": \"{url}\", \"sensitivity\": {sensitivity}, {limits}\}")
  }

  facts = model.fact_names.map(name => {
    "\"{name}\": \{\"registry\": \"{model.fact_of(name).registry}\", \"document\": \"paper {name}\"\}"
  })

  config_of(registries, facts, condition)
}

fn config_of(registries: [Text], facts: [Text], condition: Str) -> Text {
  """
    \{
      "registries": \{{registries.join(",")}\},
      "facts": \{{facts.join(",")}\},
      "permits": \{"parking": {condition}\}
    \}
    """
}

fn with_tool(scene: fn()) {
  scenarios.run(main, autostart: false, files: [("config.json", config_text().bytes)], scene)
}

fn application(applicant: Str, consents: [Text] = registry_names) -> Text {
  line_of(Application { id: applicant, applicant, permit: "parking", consents: Set.of(consents) })
}

fn line_of(form: Application) -> Text { "{json.encode(form)}\n" }

// Returns a batch of applicants who have the same facts.
fn crowd(count: Size, facts: Str) -> Text {
  List.filled_by(count, i => application("{facts}{i}")).join("")
}

fn gather(input: Str) -> CommandResult { run_command("-c config.json", input: input) }

fn reports_for(input: Str) -> List<Report> {
  run = gather(input)
  expect run.exit_code == 0
  reports_in(run)
}

fn reports_in(run: CommandResult) -> List<Report> {
  run.stdout.lines().map(line => json.try_decode<Report>(line) else panic("not a report: {line}"))
}

// Returns the one decision in short, such as "unmet -e", or "needs_documents a e?" for e's
// document.
fn decision_for(input: Str) -> Text {
  [report] = reports_for(input) else panic("expected one report")
  in_short(report)
}

fn in_short(report: Report) -> Text {
  facts = report.facts.map(found => if found.holds { found.fact } else { "-{found.fact}" })
  documents = report.documents.map(document => "{document.fact}?")
  "{report.outcome.name} {(facts + documents).join(" ")}"
}

// ## Tests

// Gives one registry these settings, and leaves the others with their defaults.
fn configure(registry: Str, extra_settings: Str) {
  opening = "\"{registry}\": \{"
  write_file("config.json", config_text().replace(opening, "{opening}{extra_settings}, "))
}

// ## Documents that show several facts

const runs_business = ("runs_business", "business", "Certificate")
const owns_home = ("owns_home", "property", "Title deed")
const has_no_driveway = ("has_no_driveway", "property", "Title deed")

// ## Documents that were brought

fn bringing(titles: [Text], applicant: Str, consents: [Text] = registry_names) -> Text {
  form = form_of(applicant, applicant, "parking", consents.join(" "))
  line_of(Application { ..form, brought: Set.of(titles) })
}

test "a fact that a document shows isn't looked up, and nor is one that it makes pointless" {
  with_tool(() => {
    expect decision_for(bringing(["paper c"], "e")) == "met c e" and facts_asked() == "e"
  })
}

test "a title that the config has and the permit doesn't use is ignored" {
  with_tool(() => {
    expect decision_for(bringing(["paper f"], "ae")) == "met a e" and facts_asked() == "a e"
  })
}

// No registry can be reached under this config, and one title stands for two facts.
const town_config = `{"registries":{`
  + `"business":{"url":"http://127.0.0.1:1","sensitivity":1,"max_concurrent":1,"attempts":1,"retry_delay_ms":1,"answer_life_days":36500},`
  + `"property":{"url":"http://127.0.0.1:1","sensitivity":2,"max_concurrent":1,"attempts":1,"retry_delay_ms":1,"answer_life_days":36500},`
  + `"residence":{"url":"http://127.0.0.1:1","sensitivity":3,"max_concurrent":1,"attempts":1,"retry_delay_ms":1}`
  + `},"facts":{`
  + `"runs_business":{"registry":"business","document":"Certificate"},`
  + `"filed_accounts":{"registry":"business","document":"Accounts"},`
  + `"owns_home":{"registry":"property","document":"Title deed"},`
  + `"has_no_driveway":{"registry":"property","document":"Title deed"},`
  + `"is_resident":{"registry":"residence","document":"Utility bill"}`
  + `},"permits":{`
  + `"parking":{"all_of":[{"fact":"has_no_driveway"},{"any_of":[{"fact":"is_resident"},{"fact":"runs_business"}]}]},`
  + `"stall":{"at_least":[2,[{"all_of":[{"fact":"runs_business"},{"fact":"filed_accounts"}]},{"fact":"owns_home"},{"fact":"is_resident"}]]},`
  + `"garage":{"all_of":[{"fact":"has_no_driveway"},{"any_of":[{"fact":"owns_home"},{"fact":"is_resident"}]}]},`
  + `"skip":{"fact":"owns_home"},`
  + `"visitor":{"fact":"is_resident"}}}`

// Runs a batch under that config, and returns the lines that it prints.
fn run_in_town(batch: [Str], options: Str = "") -> List<Text> {
  write_file("config.json", town_config)
  run = run_command("-c config.json {options}", input: batch.join("\n"))
  expect run.exit_code == 0
  run.stdout.lines().map(line => "{line}")
}

test "a shown fact is listed with its document, and needs no consent" {
  with_tool(() => {
    expect run_in_town([
      `{"id":"A1","applicant":"ann","permit":"parking","consents":[],"brought":["Title deed","Accounts"]}`,
      `{"id":"A2","applicant":"bo","permit":"parking","consents":["business","property","residence"],"brought":["Utility bill","Certificate","Title deed"]}`,
      `{"id":"A3","applicant":"cai","permit":"stall","consents":[],"brought":["Certificate","Utility bill"]}`,
    ])
      == [
        `{"id":"A1","outcome":"needs_documents","facts":[{"fact":"has_no_driveway","document":"Title deed","holds":true}],`
          + `"documents":[{"document":"Certificate","fact":"runs_business","registry":"business","reason":"no_consent"}],`
          + `"alternatives":[{"document":"Utility bill","fact":"is_resident","registry":"residence","reason":"no_consent"}]}`,
        `{"id":"A2","outcome":"met","facts":[{"fact":"runs_business","document":"Certificate","holds":true},`
          + `{"fact":"has_no_driveway","document":"Title deed","holds":true}],"documents":[],"alternatives":[]}`,
        `{"id":"A3","outcome":"needs_documents","facts":[{"fact":"runs_business","document":"Certificate","holds":true},`
          + `{"fact":"is_resident","document":"Utility bill","holds":true}],`
          + `"documents":[{"document":"Accounts","fact":"filed_accounts","registry":"business","reason":"no_consent"}],`
          + `"alternatives":[{"document":"Title deed","fact":"owns_home","registry":"property","reason":"no_consent"}]}`,
      ]
  })
}

// ## Starting from a record

// Returns a line of a record, from words such as "A1 ann -owns_home property" for a no.
fn recorded(words: Str, at: Str = "2020-03-01T09:00:00Z") -> Text {
  [id, applicant, fact, registry] = words.words().list() else panic("expected four words")
  "\{\"id\":\"{id}\",\"applicant\":\"{applicant}\",\"fact\":\"{fact.trim_prefix("-")}\","
    + "\"registry\":\"{registry}\",\"holds\":{not fact.starts_with("-")},\"at\":\"{at}\"\}\n"
}

fn write_record(lines: [Str]) {
  write_file("record", lines.map(words => recorded(words)).join(""))
}

fn carry_on(input: Str) -> CommandResult {
  run_command("-c config.json --record record", input: input)
}

const ann_parks =
  `{"id":"A1","applicant":"ann","permit":"parking","consents":["business","property","residence"]}`

const ann_may_park =
  `{"id":"A1","outcome":"met","facts":[{"fact":"runs_business","registry":"business","holds":true},`
    + `{"fact":"has_no_driveway","registry":"property","holds":true}],"documents":[],"alternatives":[]}`

test "recorded answers are listed like any others" {
  with_tool(() => {
    write_record([
      "A3 cai -runs_business business",
      "A1 ann runs_business business",
      "A2 bo runs_business business",
      "A2 bo -filed_accounts business",
      "A1 ann has_no_driveway property",
      "A2 bo -owns_home property",
      "A3 cai has_no_driveway property",
    ])

    expect run_in_town(
      [
        ann_parks,
        `{"id":"A2","applicant":"bo","permit":"stall","consents":["business","property","residence"]}`,
        `{"id":"A3","applicant":"cai","permit":"parking","consents":["business","property","residence"]}`,
      ],
      "--record record",
    )
      == [
        ann_may_park,
        `{"id":"A2","outcome":"unmet","facts":[{"fact":"filed_accounts","registry":"business","holds":false},`
          + `{"fact":"owns_home","registry":"property","holds":false}],"documents":[],"alternatives":[]}`,
        `{"id":"A3","outcome":"needs_documents","facts":[{"fact":"has_no_driveway","registry":"property","holds":true}],`
          + `"documents":[{"document":"Utility bill","fact":"is_resident","registry":"residence","reason":"no_answer"}],"alternatives":[]}`,
      ]
  })
}

test "a good line outranks a document, and a stale one doesn't" {
  with_tool(() => {
    write_record([
      "A1 ann -owns_home property",
      "A2 bo -owns_home property",
      "A3 cai -owns_home property",
      "A4 dee -is_resident residence",
    ])

    expect run_in_town(
      [
        `{"id":"A1","applicant":"ann","permit":"garage","consents":["property"],"brought":["Title deed"]}`,
        `{"id":"A2","applicant":"bo","permit":"garage","consents":["property"],"brought":["Title deed","Utility bill"]}`,
        `{"id":"A3","applicant":"cai","permit":"skip","consents":["property"],"brought":["Title deed"]}`,
        `{"id":"A4","applicant":"dee","permit":"visitor","consents":["residence"],"brought":["Utility bill"]}`,
      ],
      "--record record",
    )
      == [
        `{"id":"A1","outcome":"needs_documents","facts":[{"fact":"has_no_driveway","document":"Title deed","holds":true}],`
          + `"documents":[{"document":"Utility bill","fact":"is_resident","registry":"residence","reason":"no_consent"}],"alternatives":[]}`,
        `{"id":"A2","outcome":"met","facts":[{"fact":"has_no_driveway","document":"Title deed","holds":true},`
          + `{"fact":"is_resident","document":"Utility bill","holds":true}],"documents":[],"alternatives":[]}`,
        `{"id":"A3","outcome":"unmet","facts":[{"fact":"owns_home","registry":"property","holds":false}],"documents":[],"alternatives":[]}`,
        `{"id":"A4","outcome":"met","facts":[{"fact":"is_resident","document":"Utility bill","holds":true}],"documents":[],"alternatives":[]}`,
      ]
  })
}

test "a line without consent, or for another person, application or registry, is left unused" {
  with_tool(() => {
    write_record([
      "A1 ann -owns_home property",
      "A2 eve -owns_home property",
      "A9 cai owns_home property",
      "A4 dee -owns_home business",
      "A4 dee keeps_bees hives",
    ])

    before = read_file("record")
    expect run_in_town(
      [
        `{"id":"A1","applicant":"ann","permit":"skip","consents":[]}`,
        `{"id":"A2","applicant":"bo","permit":"skip","consents":["property"]}`,
        `{"id":"A3","applicant":"cai","permit":"skip","consents":["property"]}`,
        `{"id":"A4","applicant":"dee","permit":"skip","consents":["property"]}`,
      ],
      "--record record",
    )
      == [1, 2, 3, 4].map(n => {
        reason = if n == 1 { "no_consent" } else { "no_answer" }
        "\{\"id\":\"A{n}\","
          + `"outcome":"needs_documents","facts":[],"documents":[{"document":"Title deed","fact":"owns_home",`
          + "\"registry\":\"property\",\"reason\":\"{reason}\"\}],\"alternatives\":[]\}"
      })

    expect read_file("record") == before
  })
}

test "half a line is removed, and the last good lines serve this permit and then another" {
  with_tool(() => {
    whole = recorded("A1 ann -has_no_driveway property")
      + "\n"
      + recorded("A1 ann runs_business business")
      + recorded("A1 ann has_no_driveway property", "2020-03-02T09:00:00Z")
      + recorded("A1 ann -has_no_driveway property", "2999-01-01T00:00:00Z")
    write_file(
      "record",
      whole
        + `{"id":"A1","applicant":"ann","fact":"has_no_driveway","registry":"property","holds":fal`,
    )
    expect run_in_town([ann_parks], "--record record") == [ann_may_park]
    expect read_file("record") == whole

    expect run_in_town(
      [
        `{"id":"A1","applicant":"ann","permit":"stall","consents":["business"],"brought":["Accounts","Title deed"]}`,
      ],
      "--record record",
    )
      == [
        `{"id":"A1","outcome":"met","facts":[{"fact":"runs_business","registry":"business","holds":true},`
          + `{"fact":"filed_accounts","document":"Accounts","holds":true},`
          + `{"fact":"owns_home","document":"Title deed","holds":true}],"documents":[],"alternatives":[]}`,
      ]
  })
}

// ## Adding to a record

fn entries_recorded() -> List<Entry> {
  (read_file("record") else "").lines().map(line => {
    json.try_decode<Entry>(line) else panic("not an entry: {line}")
  })
}

fn facts_recorded() -> Text {
  entries_recorded().map(entry => if entry.holds { entry.fact } else { "-{entry.fact}" }).join(" ")
}

fn decisions_carried_on(input: Str) -> List<Text> {
  run = carry_on(input)
  expect run.exit_code == 0
  reports_in(run).map(in_short)
}

test "each yes or no is recorded with its time, listed or not, and nothing else is" {
  with_tool(() => {
    offer([("parking", :all_of([:any_of(model.facts("a b c")), :fact("d"), :fact("e")]))])
    Peers.first_responses = [FakeResponse { status: 500 }, FakeResponse { status: 404 }]
    form = Application {
      ..form_of("A1", "ce", "parking", "business residence property"),
      brought: Set.of(["paper d"]),
    }

    expect decisions_carried_on(line_of(form)) == ["met c d e"] and facts_asked() == "a a b c e"

    times = Peers.calls.map(call => "{"{call.at + latency}"[..19]}Z")
    expect read_file("record")
      == recorded("A1 ce -b business", times[2])
        + recorded("A1 ce c residence", times[3])
        + recorded("A1 ce e property", times[4])
  })
}

test "an answer that has become pointless is recorded, unless its application is decided" {
  with_tool(() => {
    either_and_e = `{"all_of": [{"any_of": [{"fact": "a"}, {"fact": "c"}]}, {"fact": "e"}]}`
    write_file("config.json", config_text(either_and_e, is_ranked: false))
    e_delay = each(1s, 3s)

    // The third call is for the second application, which keeps the run going.
    Peers.first_responses = [100ms, 2s, 5s, e_delay].map(yes_after)
    input = application("A1") + bringing(["paper e"], "A2", ["residence"])
    expect carry_on(input).exit_code == 0 and facts_asked() == "a c c e"
    expect entries_recorded().filter(entry => entry.id == "A1").map(entry => entry.fact).join(" ")
      == if e_delay < 2s { "a e" } else { "a c e" }
  })
}

test "after an outage, a rerun only asks what wasn't answered" {
  with_tool(() => {
    set_peer("property", :status(503))
    expect decisions_carried_on(application("ce")) == ["needs_documents c e?"]

    set_peer_behavior("property", Behavior {})
    Peers.calls = []
    for _ in 0..2 {
      expect decisions_carried_on(application("ce")) == ["met c e"] and facts_asked() == "e"
      expect facts_recorded() == "-a c e"
    }
  })
}

test "an answer is asked for again once it has outlived its own registry's answer_life_days" {
  with_tool(() => {
    configure("business", `"answer_life_days": 2`)
    expect decisions_carried_on(application("ae")) == ["met a e"]

    (age, again) = each((48h - 1m, ""), (48h, " a"), (720h - 1m, " a"), (720h, " a e"))
    move_clock(age)
    expect decisions_carried_on(application("ae")) == ["met a e"]
    expect facts_asked() == "a e{again}" and facts_recorded() == "a e{again}"
  })
}

test "a no that's good again outranks a document that was asked for in between" {
  with_tool(() => {
    expect decisions_carried_on(application("a")) == ["unmet -e"]
    expect decisions_carried_on(application("a", ["business"])) == ["needs_documents a e?"]
    expect decisions_carried_on(bringing(["paper e"], "a")) == ["unmet -e"]
  })
}

test "new lines follow the last whole one" {
  with_tool(() => {
    old_line = recorded("A1 ann b business")
    write_file("record", each(old_line.trim_end(), old_line + `{"id":"A`))
    expect decisions_carried_on(application("ae")) == ["met a e"] and facts_recorded() == "b a e"
  })
}

test "when an answer can't be written, no more lookups start and its decision isn't printed" {
  with_tool(() => {
    write_file("config.json", config_text(`{"fact": "a"}`, `"max_concurrent": 1`))
    write_file("record", "")
    main_host().edit_disk(disk => disk.free_bytes = 250)  // That's two lines and a half.
    run = carry_on(crowd(9, "a"))
    expect run.exit_code == 3
      and run.stderr.starts_with(`gather: the record can't be written: "record": `)
    expect facts_asked() == "a a a" and facts_recorded() == "a a"
    expect reports_in(run).map(report => report.id) == ["a0", "a1"]
  })
}

test "a decision isn't printed if its answers can't be synced" {
  with_tool(() => {
    write_file("record", "")
    set_disk_fault(:error_after(0))
    run = carry_on(application("ae"))
    expect run.exit_code == 3 and run.stdout == "" and facts_recorded() == ""
  })
}

test "a record that's removed during a run stops it, since its answers would be lost" {
  with_tool(() => {
    write_file("batch", application("ae"))
    Peers.first_responses = [yes_after(5s)]
    process = start_command("-c config.json --record record batch")
    wait_for(1s, () => Peers.calls.size == 1)
    remove_file("record")
    expect process.wait_for_exit(1m) == 3 and process.stdout() == "" and facts_asked() == "a"
  })
}

// ## Documents that are lacked

// This is the town with a title for each fact, and two more permits.
fn town_with_site_plans() -> Text {
  permits = `"library":{"any_of":[{"fact":"owns_home"},{"fact":"is_resident"}]},`
    + `"loading":{"any_of":[{"fact":"owns_home"},{"fact":"has_no_driveway"},{"all_of":[{"fact":"runs_business"},{"fact":"is_resident"}]}]},`
  town_config
    .replace(`"Title deed"},"is_resident"`, `"Site plan"},"is_resident"`)
    .replace(`"retry_delay_ms":1}`, `"retry_delay_ms":1,"answer_life_days":36500}`)
    .replace(`"permits":{`, `"permits":{` + permits)
}

// Runs a batch under that config, and returns each report in short, with its titles.
fn requests_for(
  batch: [Str],
  options: Str = "",
  config: Text = town_with_site_plans(),
) -> List<Text> {
  write_file("config.json", config)
  run = run_command("-c config.json {options}", input: batch.join("\n"))
  expect run.exit_code == 0
  reports_in(run).map(report => {
    lists = [report.documents, report.alternatives].map(list => list.map(it => it.document))
    "{in_short(report)} [{lists[0].join(", ")}] or [{lists[1].join(", ")}]"
  })
}

test "a lacked title is neither asked for nor offered, and a decision has its usual fields" {
  with_tool(() => {
    write_file("config.json", town_with_site_plans())
    expect gather(
      `{"id":"A3","applicant":"cai","permit":"stall","consents":[],"lacks":["Title deed"]}`
    ).stdout
      == `{"id":"A3","outcome":"needs_documents","facts":[],"documents":[`
        + `{"document":"Certificate","fact":"runs_business","registry":"business","reason":"no_consent"},`
        + `{"document":"Accounts","fact":"filed_accounts","registry":"business","reason":"no_consent"},`
        + `{"document":"Utility bill","fact":"is_resident","registry":"residence","reason":"no_consent"}`
        + `],"alternatives":[]}`
        + "\n"
  })
}

test "lacking nothing, or a title that the permit doesn't use, changes nothing" {
  with_tool(() => {
    lacks = each("", `,"lacks":[]`, `,"lacks":["Site plan"]`)
    expect requests_for([
      `{"id":"A1","applicant":"ann","permit":"stall","consents":[]` + lacks + "}",
      `{"id":"A2","applicant":"bo","permit":"library","consents":[]` + lacks + "}",
    ])
      == [
        "needs_documents runs_business? filed_accounts? owns_home? [Certificate, Accounts, Title deed] or [Utility bill]",
        "needs_documents owns_home? [Title deed] or [Utility bill]",
      ]
  })
}

test "alternatives leave out a lacked title, and a fact that could only help along with one" {
  with_tool(() => {
    expect requests_for([
      `{"id":"A1","applicant":"ann","permit":"stall","consents":[],"lacks":["Accounts"]}`,
      `{"id":"A2","applicant":"bo","permit":"stall","consents":[],"lacks":["Accounts","Certificate"]}`,
      `{"id":"A3","applicant":"cai","permit":"library","consents":[],"lacks":["Utility bill"]}`,
    ])
      == [
        "needs_documents owns_home? is_resident? [Title deed, Utility bill] or []",
        "needs_documents owns_home? is_resident? [Title deed, Utility bill] or []",
        "needs_documents owns_home? [Title deed] or []",
      ]
  })
}

test "a title is lacked for every fact that it stands for" {
  with_tool(() => {
    expect requests_for(
      [
        `{"id":"A1","applicant":"ann","permit":"loading","consents":[]}`,
        `{"id":"A2","applicant":"bo","permit":"loading","consents":[],"lacks":["Title deed"]}`,
      ],
      config: town_with_site_plans().replace("Site plan", "Title deed"),
    )
      == [
        "needs_documents owns_home? [Title deed] or [Certificate, Title deed, Utility bill]",
        "needs_documents runs_business? is_resident? [Certificate, Utility bill] or []",
      ]
  })
}

test "a recorded answer counts as ever, though its title is lacked" {
  with_tool(() => {
    write_record([
      "A1 ann owns_home property",
      "A2 bo owns_home property",
      "A3 cai -owns_home property",
      "A3 cai -is_resident residence",
    ])

    expect requests_for(
      [
        `{"id":"A1","applicant":"ann","permit":"library","consents":["property"],"lacks":["Title deed"]}`,
        `{"id":"A2","applicant":"bo","permit":"stall","consents":["property"],"lacks":["Title deed"]}`,
        `{"id":"A3","applicant":"cai","permit":"library","consents":["property","residence"],"lacks":["Title deed"]}`,
      ],
      "--record record",
    )
      == [
        "met owns_home [] or []",
        "needs_documents owns_home runs_business? filed_accounts? [Certificate, Accounts] or [Utility bill]",
        "unmet -owns_home -is_resident [] or []",
      ]
  })
}

test "a lacked title that's brought counts as brought, and what was brought may go unused" {
  with_tool(() => {
    expect requests_for([
      `{"id":"A1","applicant":"ann","permit":"library","consents":[],"brought":["Title deed"],"lacks":["Title deed"]}`,
      `{"id":"A2","applicant":"bo","permit":"stall","consents":[],"brought":["Certificate"]}`,
      `{"id":"A3","applicant":"cai","permit":"stall","consents":[],"brought":["Certificate"],"lacks":["Accounts"]}`,
      `{"id":"A4","applicant":"dee","permit":"stall","consents":[],"brought":["Certificate"],"lacks":["Certificate"]}`,
    ])
      == [
        "met owns_home [] or []",
        "needs_documents runs_business filed_accounts? owns_home? [Accounts, Title deed] or [Utility bill]",
        "needs_documents owns_home? is_resident? [Title deed, Utility bill] or []",
        "needs_documents runs_business filed_accounts? owns_home? [Accounts, Title deed] or [Utility bill]",
      ]
  })
}

test "a registry that's down is tried for a fact whose title is lacked, and turns nobody down" {
  with_tool(() => {
    write_file("config.json", town_with_site_plans())
    run = gather(
      `{"id":"A1","applicant":"ann","permit":"library","consents":["property"],"lacks":["Title deed"]}`
        + "\n"
        + `{"id":"A2","applicant":"bo","permit":"skip","consents":["property"],"lacks":["Title deed"]}`
    )

    expect run.stderr.contains("property: 2 lookups, 2 unanswered")
    expect reports_in(run).map(in_short)
      == ["needs_documents is_resident?", "needs_documents owns_home?"]
  })
}

test "someone who can't do without a lacked title is asked for it, and for no other that they lack" {
  with_tool(() => {
    expect requests_for([
      `{"id":"A1","applicant":"ann","permit":"parking","consents":[],"lacks":["Site plan"]}`,
      `{"id":"A2","applicant":"bo","permit":"parking","consents":[],"lacks":["Site plan","Certificate"]}`,
      `{"id":"A3","applicant":"cai","permit":"library","consents":[],"lacks":["Utility bill","Title deed"]}`,
    ])
      == [
        "needs_documents runs_business? has_no_driveway? [Certificate, Site plan] or []",
        "needs_documents has_no_driveway? is_resident? [Site plan, Utility bill] or []",
        "needs_documents owns_home? [Title deed] or []",
      ]
  })
}

// ## Made-up batches

data Person { name: Text, truth: Set<Text>, consents: List<Text> }

// Writes a config with a random condition, and returns that with some people who apply under it.
fn set_up_batch(edit rng: random.Rng, is_ranked: Bool = true) -> (Condition, List<Person>) {
  condition = model.random_condition(edit rng)
  condition_json = json.encode_deep(condition) catch _ { panic("it's shallow") }
  write_file("config.json", config_text(condition_json, is_ranked: is_ranked))

  var people = List<Person>()
  for number in 0..6 {
    facts = model.fact_names.filter(_ => rng.below(2) == 0)
    consents = registry_names.filter(_ => rng.below(5) > 0)
    people.push(Person { name: "{facts.join("")}{number}", truth: Set.of(facts), consents })
  }

  (condition, people)
}

fn batch_text(people: [Person]) -> Text {
  people.map(person => application(person.name, person.consents)).join("")
}

// Checks the rules that have to hold whatever the registries do.
fn check_report(report: Report, condition: Condition, people: [Person]) {
  person = people.first_where(person => person.name == report.id) else panic("nobody applied")
  calls = Peers.calls.filter(call => call.applicant == person.name)
  expect calls.all(call => person.consents.has(call.registry))
  expect report.facts.all(found => found.holds == person.truth.has(found.fact))
  expect report.facts.all(found => calls.any(call => call.fact == found.fact))
  expect report.documents.is_empty() == (report.outcome is not :needs_documents)

  var shown = Map.of(report.facts, found => (found.fact, found.holds))
  for document in report.documents { shown[document.fact] = true }
  match report.outcome {
    :unmet => expect model.is_surely_unmet(condition, shown)
    :met | :needs_documents => expect model.is_surely_met(condition, shown)
  }
}

// With equal sensitivities, the registries race to settle each application.
fn set_up_race(limits: Str = `"max_concurrent": 2`) -> (Condition, List<Person>) {
  condition = Condition.at_least(2, model.facts("a c e"))
  condition_json = json.encode_deep(condition) catch _ { panic("it's shallow") }
  write_file("config.json", config_text(condition_json, limits, is_ranked: false))
  people = ["ace", "ac", "e", "0"].map(name => {
    truth = Set.of(model.fact_names.filter(fact => name.contains(fact)))
    Person { name, truth, consents: registry_names }
  })

  (condition, people)
}

// ## Made-up batches that are carried on

fn expect_answers_recorded(reports: [Report], entries: [Entry]) {
  for report in reports {
    for found in report.facts.filter(found => found.document is none) {
      expect entries.any(entry => {
        entry.id == report.id and entry.fact == found.fact and entry.holds == found.holds
      })
    }
  }
}

test "however a run ends, its decisions' answers are in the record, and aren't asked for again" {
  with_tool(() => {
    (condition, people) = set_up_race()
    run = simulate(only: [:crash, :power_loss, :error], () => carry_on(batch_text(people)))
    power_loss()
    expect run.exit_code != 0 or reports_in(run).size == people.size

    record = read_file("record") else ""
    lines = record.lines()
    whole = lines.find_where(line => json.try_decode<Entry>(line) is none) else lines.size
    entries = lines[..whole].filter_map(line => json.try_decode<Entry>(line))
    expect_answers_recorded(reports_in(run), entries)

    // A power cut can leave zeros where lines weren't synced, which the operator has to remove.
    is_half =
      whole == lines.size - 1 and not record.ends_with("\n") and endings.is_cut_short(lines[whole])
    if whole < lines.size and not is_half {
      refused = carry_on(batch_text(people))
      expect lines[whole].has('\0') and refused.exit_code == 2
      expect refused.stderr.starts_with("gather: \"record\": line {whole + 1}: ")
      write_file("record", entries.map(entry => entry.line()).join(""))
    }

    asked_before = Peers.calls.size
    rerun = carry_on(batch_text(people))
    expect rerun.exit_code == 0 and reports_in(rerun).size == people.size
    for report in reports_in(rerun) { check_report(report, condition, people) }
    expect_answers_recorded(reports_in(rerun), entries_recorded())
    for call in Peers.calls[asked_before..] {
      expect not entries.any(entry => entry.id == call.applicant and entry.fact == call.fact)
    }
  })
}

test "whatever the network and the order of tasks, each decision's answers are recorded once" {
  with_tool(() => {
    (condition, people) = set_up_race()
    run = simulate(except: [:crash, :power_loss, :error], () => carry_on(batch_text(people)))
    expect run.exit_code == 0 and reports_in(run).size == people.size
    for report in reports_in(run) { check_report(report, condition, people) }

    entries = entries_recorded()
    expect_answers_recorded(reports_in(run), entries)
    expect Set.of(entries.map(entry => (entry.id, entry.fact))).size == entries.size
  })
}

test "answers that come during a slow sync are all recorded, and the run goes on" {
  with_tool(() => {
    Peers.first_responses = List.filled_by(12, n => yes_after(Duration.from_ms(100 + n * 70)))
    set_disk_fault(:slow(each(50ms, 2s)))
    expect decisions_carried_on(crowd(12, "ae")) == List.filled<Text>(12, "met a e")
    expect Peers.calls.size == 24 and entries_recorded().size == 24
  })
}

test "whoever brings the documents that were asked for is met with no more lookups" (seed: u64) {
  with_tool(() => {
    var rng = random.new(seed)
    (_, people) = set_up_batch(edit rng, is_ranked: rng.below(2) == 0)
    for registry in registry_names { set_peer(registry, :flaky(60), optional: true) }

    // Facts of different registries share titles, and some people have brought one already.
    config = read_file("config.json") else panic("it was just written")
    write_file("config.json", config.replace("paper d", "paper a").replace("paper e", "paper b"))
    early: List<Text> = ["paper a", "paper c"]
    brought = Map.of(people, person => (person.name, early.filter(_ => rng.below(4) == 0)))
    first = carry_on(people.map(it => bringing(brought[it.name], it.name, it.consents)).join(""))
    expect first.exit_code == 0

    var second = List<Text>()
    for report in reports_in(first).filter(report => report.outcome is :needs_documents) {
      person = people.first_where(it => it.name == report.id) else panic("nobody applied")
      titles = brought[person.name] + report.documents.map(it => it.document)
      second.push(bringing(titles, person.name, person.consents))
    }

    (calls, record) = (Peers.calls.size, read_file("record"))
    decisions = decisions_carried_on(second.join(""))
    expect decisions.size == second.size and decisions.all(it => it.starts_with("met "))
    expect Peers.calls.size == calls and read_file("record") == record
  })
}

// ## People with several applications

// Writes a config that offers these permits.
fn offer(conditions: [(Text, Condition)]) {
  permits_json = json.encode_deep(Map.of_pairs(conditions)) catch _ { panic("it's shallow") }
  write_file(
    "config.json",
    config_text().replace("\{\"parking\": {usual_condition}\}", permits_json),
  )
}

fn form_of(id: Str, applicant: Str, permit: Str, consents: Str) -> Application {
  Application { id, applicant, permit, consents: Set.of(consents.words().map(name => "{name}")) }
}

// Returns what working registries would say about this application, if it were the only one.
fn answers_alone(
  form: Application,
  condition: Condition,
  take known: Answers = Answers(),
) -> Answers {
  var answers = known
  loop {
    useful = condition.fact_names().map(name => model.fact_of(name)).filter(fact => {
      form.consents.has(fact.registry) and model.can_change(condition, answers, fact.name)
    })

    next = useful.min_by(fact => fact.sensitivity) else return answers
    answers[next.name] = form.applicant.contains(next.name)
  }
}

test "with any record and documents, just what's still unknown and useful is asked" (seed: u64) {
  with_tool(() => {
    var rng = random.new(seed)
    (condition, _) = set_up_batch(edit rng)
    consents = registry_names.filter(_ => rng.below(4) > 0)
    shown = model.fact_names.filter(_ => rng.below(4) == 0)
    form = Application {
      ..form_of("A1", "ace", "parking", consents.join(" ")),
      brought: Set.of(shown.map(name => "paper {name}")),
    }

    // Each line has at most one flaw, apart from its fact and its consent.
    var record = "", good = Answers()
    for _ in 0..rng.below(10) {
      fact = model.fact_of(model.fact_names[rng.below(6)])
      (holds, flaw) = (rng.below(2) == 0, rng.below(10))
      id = if flaw == 0 { "A2" } else { "A1" }
      applicant = if flaw == 1 { "bo" } else { "ace" }
      registry = if flaw == 2 { registry_names[(fact.sensitivity + 1) % 3] } else { fact.registry }
      age = if flaw == 3 { -1h } else if flaw == 4 { 721h } else { 1h * rng.below(720) }
      sign = if holds { "" } else { "-" }
      record.add(recorded("{id} {applicant} {sign}{fact.name} {registry}", "{Clock.now() - age}"))
      if flaw > 4 and consents.has(registry) { good[fact.name] = holds }
    }

    var known = Map.of(shown, name => (name, true))
    for name, holds in good { known[name] = holds }
    answers = answers_alone(form, condition, known)

    write_file("record", record)
    [report] = reports_in(carry_on(line_of(form))) else panic("expected one report")
    asked = answers.keys()[known.size..]
    expect Peers.calls.map(call => call.fact) == asked
    expect entries_recorded()[record.lines().size..].map(entry => entry.fact) == asked

    expect (report.outcome is :met) == model.is_surely_met(condition, answers)
    expect (report.outcome is :unmet) == model.is_surely_unmet(condition, answers)
    for found in report.facts {
      is_shown = shown.has(found.fact) and not good.has(found.fact)
      expect found.holds == answers[found.fact]
      expect found.document == if is_shown { some("paper {found.fact}") } else { none }
    }
  })
}

// ## Made-up batches with documents that are lacked

fn forms_lacking(people: [Person], edit rng: random.Rng) -> List<Application> {
  titles = model.fact_names.map(name => "paper {name}")
  people.map(person => Application {
    ..form_of(
      person.name,
      person.name,
      "parking",
      person.consents.filter(_ => rng.below(3) > 0).join(" "),
    ),
    brought: Set.of(titles.filter(_ => rng.below(8) == 0)),
    lacks: Set.of(titles.filter(_ => rng.below(3) == 0)),
  })
}

test "what's lacked changes no lookup, no line of the record and no outcome" (seed: u64) {
  with_tool(() => {
    var rng = random.new(seed)
    (_, people) = set_up_batch(edit rng)
    forms = forms_lacking(people, edit rng)

    var runs = List<List<Text>>()
    for batch in [forms, forms.map(form => Application { ..form, lacks: Set() })] {
      Peers.calls = []
      write_file("record", "")
      run = carry_on(batch.map(line_of).join(""))
      expect run.exit_code == 0

      // Applications may overtake each other, but each has its questions in order.
      (entries, reports) = (entries_recorded(), reports_in(run))
      runs.push(forms.map(form => {
        asked = Peers.calls.filter(it => it.applicant == form.applicant).map(it => it.fact)
        answers = entries.filter(it => it.id == form.id).map(it => (it.fact, it.holds))
        "{asked} {answers} {reports.filter(it => it.id == form.id).map(it => it.outcome)}"
      }))
    }

    expect runs[0] == runs[1]
  })
}

test "whatever is lacked, just what could help without it is offered, and what's asked for is enough" (
  seed: u64,
) {
  with_tool(() => {
    var rng = random.new(seed)
    (condition, people) = set_up_batch(edit rng)
    forms = forms_lacking(people, edit rng)
    reports = reports_in(carry_on(forms.map(line_of).join("")))
    expect reports.size == forms.size

    var second = List<Text>()
    for report in reports.filter(report => report.outcome is :needs_documents) {
      form = forms.first_where(it => it.id == report.id) else panic("nobody applied")
      shown = Map.of(form.brought.keys(), title => ("{title.trim_prefix("paper ")}", true))
      answers = answers_alone(form, condition, shown)
      ruled_out = model.ruling_out(model.permit_of(condition), answers, form.lacks.keys())
      helpful = model.fact_names.filter(name => model.can_change(condition, ruled_out, name))
      others = helpful.filter(name => not report.documents.any(it => it.fact == name))
      expect report.alternatives.map(it => it.fact).sorted() == others
      expect report.documents.any(it => form.lacks.has(it.document))
        == model.is_surely_unmet(condition, ruled_out)

      titles = Set.of(report.documents.map(it => it.document))
      second.push(line_of(Application { ..form, brought: form.brought.union(titles) }))
    }

    calls = Peers.calls.size
    decisions = decisions_carried_on(second.join(""))
    expect decisions.size == second.size and decisions.all(it => it.starts_with("met "))
    expect Peers.calls.size == calls
  })
}
