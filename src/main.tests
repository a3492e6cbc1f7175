// These tests run the real main against fake registries, on a simulated network and clock.
import json
import net { Net }
import random
import server/scenarios {
  Behavior, CommandResult, FakeResponse, PeerRequest, Peers, main_host, move_clock, peer_address,
  power_loss, read_file, read_file_bytes, remove_file, run_command, set_disk_fault, set_peer,
  set_peer_behavior, start_command, wait_for, write_file,
}
import ./applications { Application }
import ./conditions { Answers, Condition }
import ./fixtures/configs { TestConfig }
import ./fixtures/fake_registries { Registries, facts_asked, facts_asked_about, latency, yes_after }
import ./model { registry_names }
import ./records { Entry }
import ./reports { Report }
import ./slow_network { Delays, Dialing, SlowNetwork }

with scenarios
with Peers = Registries {}, Dialing = Delays {}

// Runs a scene on a machine that has the tool, and this config as config.json.
pub fn play(config: TestConfig, scene: fn()) {
  scenarios.run(main, autostart: false, files: [("config.json", config.text().bytes)], scene)
}

// The same, where each connection takes as long to open as `Dialing.delays` says.
pub fn play_with_slow_connections(config: TestConfig, scene: fn()) {
  scenarios.run(
    () => with Net = SlowNetwork {} { main() },
    autostart: false,
    files: [("config.json", config.text().bytes)],
    scene,
  )
}

// ## Running the tool

// The permit needs a or c, and e.
const usual_condition = `{"all_of": [{"any_of": [{"fact": "c"}, {"fact": "a"}]}, {"fact": "e"}]}`

fn config_text(
  condition: Str = usual_condition,
  limits: Str = `"max_concurrent": 3`,
  is_ranked: Bool = true,
) -> Text {
  var registries = List<Text>()
  for rank, name in registry_names {
    sensitivity = if is_ranked { rank } else { 0 }
    url = peer_address(name)
    registries.push("\"{name}\": \{\"url\": \"{url}\", \"sensitivity\": {sensitivity}, {limits}\}")
  }

  facts = model.fact_names.map(name => {
    "\"{name}\": \{\"registry\": \"{model.fact_of(name).registry}\", \"document\": \"paper {name}\"\}"
  })

  config_of(registries, facts, condition)
}

fn config_of(registries: [Text], facts: [Text], condition: Str) -> Text {
  """
    \{
      "registries": \{{registries.join(",")}\},
      "facts": \{{facts.join(",")}\},
      "permits": \{"parking": {condition}\}
    \}
    """
}

fn with_tool(scene: fn()) {
  scenarios.run(main, autostart: false, files: [("config.json", config_text().bytes)], scene)
}

fn line_of(form: Application) -> Text { "{json.encode(form)}\n" }

fn gather(input: Str) -> CommandResult { run_command("-c config.json", input: input) }

fn reports_for(input: Str) -> List<Report> {
  run = gather(input)
  expect run.exit_code == 0
  reports_in(run)
}

fn reports_in(run: CommandResult) -> List<Report> {
  run.stdout.lines().map(line => json.try_decode<Report>(line) else panic("not a report: {line}"))
}

// Returns the one decision in short, such as "unmet -e", or "needs_documents a e?" for e's
// document.
fn decision_for(input: Str) -> Text {
  [report] = reports_for(input) else panic("expected one report")
  in_short(report)
}

fn in_short(report: Report) -> Text {
  facts = report.facts.map(found => if found.holds { found.fact } else { "-{found.fact}" })
  documents = report.documents.map(document => "{document.fact}?")
  "{report.outcome.name} {(facts + documents).join(" ")}"
}

// ## Documents that show several facts

const runs_business = ("runs_business", "business", "Certificate")
const owns_home = ("owns_home", "property", "Title deed")
const has_no_driveway = ("has_no_driveway", "property", "Title deed")

// ## Documents that were brought

fn bringing(titles: [Text], applicant: Str, consents: [Text] = registry_names) -> Text {
  form = form_of(applicant, applicant, "parking", consents.join(" "))
  line_of(Application { ..form, brought: Set.of(titles) })
}

test "a fact that a document shows isn't looked up, and nor is one that it makes pointless" {
  with_tool(() => {
    expect decision_for(bringing(["paper c"], "e")) == "met c e" and facts_asked() == "e"
  })
}

test "a title that the config has and the permit doesn't use is ignored" {
  with_tool(() => {
    expect decision_for(bringing(["paper f"], "ae")) == "met a e" and facts_asked() == "a e"
  })
}

// No registry can be reached under this config, and one title stands for two facts.
const town_config = `{"registries":{`
  + `"business":{"url":"http://127.0.0.1:1","sensitivity":1,"max_concurrent":1,"attempts":1,"retry_delay_ms":1,"answer_life_days":36500},`
  + `"property":{"url":"http://127.0.0.1:1","sensitivity":2,"max_concurrent":1,"attempts":1,"retry_delay_ms":1,"answer_life_days":36500},`
  + `"residence":{"url":"http://127.0.0.1:1","sensitivity":3,"max_concurrent":1,"attempts":1,"retry_delay_ms":1}`
  + `},"facts":{`
  + `"runs_business":{"registry":"business","document":"Certificate"},`
  + `"filed_accounts":{"registry":"business","document":"Accounts"},`
  + `"owns_home":{"registry":"property","document":"Title deed"},`
  + `"has_no_driveway":{"registry":"property","document":"Title deed"},`
  + `"is_resident":{"registry":"residence","document":"Utility bill"}`
  + `},"permits":{`
  + `"parking":{"all_of":[{"fact":"has_no_driveway"},{"any_of":[{"fact":"is_resident"},{"fact":"runs_business"}]}]},`
  + `"stall":{"at_least":[2,[{"all_of":[{"fact":"runs_business"},{"fact":"filed_accounts"}]},{"fact":"owns_home"},{"fact":"is_resident"}]]},`
  + `"garage":{"all_of":[{"fact":"has_no_driveway"},{"any_of":[{"fact":"owns_home"},{"fact":"is_resident"}]}]},`
  + `"skip":{"fact":"owns_home"},`
  + `"visitor":{"fact":"is_resident"}}}`

// Runs a batch under that config, and returns the lines that it prints.
fn run_in_town(batch: [Str], options: Str = "") -> List<Text> {
  write_file("config.json", town_config)
  run = run_command("-c config.json {options}", input: batch.join("\n"))
  expect run.exit_code == 0
  run.stdout.lines().map(line => "{line}")
}

test "a shown fact is listed with its document, and needs no consent" {
  with_tool(() => {
    expect run_in_town([
      `{"id":"A1","applicant":"ann","permit":"parking","consents":[],"brought":["Title deed","Accounts"]}`,
      `{"id":"A2","applicant":"bo","permit":"parking","consents":["business","property","residence"],"brought":["Utility bill","Certificate","Title deed"]}`,
      `{"id":"A3","applicant":"cai","permit":"stall","consents":[],"brought":["Certificate","Utility bill"]}`,
    ])
      == [
        `{"id":"A1","outcome":"needs_documents","facts":[{"fact":"has_no_driveway","document":"Title deed","holds":true}],`
          + `"documents":[{"document":"Certificate","fact":"runs_business","registry":"business","reason":"no_consent"}],`
          + `"alternatives":[{"document":"Utility bill","fact":"is_resident","registry":"residence","reason":"no_consent"}]}`,
        `{"id":"A2","outcome":"met","facts":[{"fact":"runs_business","document":"Certificate","holds":true},`
          + `{"fact":"has_no_driveway","document":"Title deed","holds":true}],"documents":[],"alternatives":[]}`,
        `{"id":"A3","outcome":"needs_documents","facts":[{"fact":"runs_business","document":"Certificate","holds":true},`
          + `{"fact":"is_resident","document":"Utility bill","holds":true}],`
          + `"documents":[{"document":"Accounts","fact":"filed_accounts","registry":"business","reason":"no_consent"}],`
          + `"alternatives":[{"document":"Title deed","fact":"owns_home","registry":"property","reason":"no_consent"}]}`,
      ]
  })
}

// ## Starting from a record

// Returns a line of a record, from words such as "A1 ann -owns_home property" for a no.
fn recorded(words: Str, at: Str = "2020-03-01T09:00:00Z") -> Text {
  [id, applicant, fact, registry] = words.words().list() else panic("expected four words")
  "\{\"id\":\"{id}\",\"applicant\":\"{applicant}\",\"fact\":\"{fact.trim_prefix("-")}\","
    + "\"registry\":\"{registry}\",\"holds\":{not fact.starts_with("-")},\"at\":\"{at}\"\}\n"
}

fn write_record(lines: [Str]) {
  write_file("record", lines.map(words => recorded(words)).join(""))
}

fn carry_on(input: Str) -> CommandResult {
  run_command("-c config.json --record record", input: input)
}

// ## Adding to a record

fn entries_recorded() -> List<Entry> {
  (read_file("record") else "").lines().map(line => {
    json.try_decode<Entry>(line) else panic("not an entry: {line}")
  })
}

fn decisions_carried_on(input: Str) -> List<Text> {
  run = carry_on(input)
  expect run.exit_code == 0
  reports_in(run).map(in_short)
}

// ## Documents that are lacked

// This is the town with a title for each fact, and two more permits.
fn town_with_site_plans() -> Text {
  permits = `"library":{"any_of":[{"fact":"owns_home"},{"fact":"is_resident"}]},`
    + `"loading":{"any_of":[{"fact":"owns_home"},{"fact":"has_no_driveway"},{"all_of":[{"fact":"runs_business"},{"fact":"is_resident"}]}]},`
  town_config
    .replace(`"Title deed"},"is_resident"`, `"Site plan"},"is_resident"`)
    .replace(`"retry_delay_ms":1}`, `"retry_delay_ms":1,"answer_life_days":36500}`)
    .replace(`"permits":{`, `"permits":{` + permits)
}

// Runs a batch under that config, and returns each report in short, with its titles.
fn requests_for(
  batch: [Str],
  options: Str = "",
  config: Text = town_with_site_plans(),
) -> List<Text> {
  write_file("config.json", config)
  run = run_command("-c config.json {options}", input: batch.join("\n"))
  expect run.exit_code == 0
  reports_in(run).map(report => {
    lists = [report.documents, report.alternatives].map(list => list.map(it => it.document))
    "{in_short(report)} [{lists[0].join(", ")}] or [{lists[1].join(", ")}]"
  })
}

test "a lacked title is neither asked for nor offered, and a decision has its usual fields" {
  with_tool(() => {
    write_file("config.json", town_with_site_plans())
    expect gather(
      `{"id":"A3","applicant":"cai","permit":"stall","consents":[],"lacks":["Title deed"]}`
    ).stdout
      == `{"id":"A3","outcome":"needs_documents","facts":[],"documents":[`
        + `{"document":"Certificate","fact":"runs_business","registry":"business","reason":"no_consent"},`
        + `{"document":"Accounts","fact":"filed_accounts","registry":"business","reason":"no_consent"},`
        + `{"document":"Utility bill","fact":"is_resident","registry":"residence","reason":"no_consent"}`
        + `],"alternatives":[]}`
        + "\n"
  })
}

test "lacking nothing, or a title that the permit doesn't use, changes nothing" {
  with_tool(() => {
    lacks = each("", `,"lacks":[]`, `,"lacks":["Site plan"]`)
    expect requests_for([
      `{"id":"A1","applicant":"ann","permit":"stall","consents":[]` + lacks + "}",
      `{"id":"A2","applicant":"bo","permit":"library","consents":[]` + lacks + "}",
    ])
      == [
        "needs_documents runs_business? filed_accounts? owns_home? [Certificate, Accounts, Title deed] or [Utility bill]",
        "needs_documents owns_home? [Title deed] or [Utility bill]",
      ]
  })
}

test "alternatives leave out a lacked title, and a fact that could only help along with one" {
  with_tool(() => {
    expect requests_for([
      `{"id":"A1","applicant":"ann","permit":"stall","consents":[],"lacks":["Accounts"]}`,
      `{"id":"A2","applicant":"bo","permit":"stall","consents":[],"lacks":["Accounts","Certificate"]}`,
      `{"id":"A3","applicant":"cai","permit":"library","consents":[],"lacks":["Utility bill"]}`,
    ])
      == [
        "needs_documents owns_home? is_resident? [Title deed, Utility bill] or []",
        "needs_documents owns_home? is_resident? [Title deed, Utility bill] or []",
        "needs_documents owns_home? [Title deed] or []",
      ]
  })
}

test "a title is lacked for every fact that it stands for" {
  with_tool(() => {
    expect requests_for(
      [
        `{"id":"A1","applicant":"ann","permit":"loading","consents":[]}`,
        `{"id":"A2","applicant":"bo","permit":"loading","consents":[],"lacks":["Title deed"]}`,
      ],
      config: town_with_site_plans().replace("Site plan", "Title deed"),
    )
      == [
        "needs_documents owns_home? [Title deed] or [Certificate, Title deed, Utility bill]",
        "needs_documents runs_business? is_resident? [Certificate, Utility bill] or []",
      ]
  })
}

test "a recorded answer counts as ever, though its title is lacked" {
  with_tool(() => {
    write_record([
      "A1 ann owns_home property",
      "A2 bo owns_home property",
      "A3 cai -owns_home property",
      "A3 cai -is_resident residence",
    ])

    expect requests_for(
      [
        `{"id":"A1","applicant":"ann","permit":"library","consents":["property"],"lacks":["Title deed"]}`,
        `{"id":"A2","applicant":"bo","permit":"stall","consents":["property"],"lacks":["Title deed"]}`,
        `{"id":"A3","applicant":"cai","permit":"library","consents":["property","residence"],"lacks":["Title deed"]}`,
      ],
      "--record record",
    )
      == [
        "met owns_home [] or []",
        "needs_documents owns_home runs_business? filed_accounts? [Certificate, Accounts] or [Utility bill]",
        "unmet -owns_home -is_resident [] or []",
      ]
  })
}

test "a lacked title that's brought counts as brought, and what was brought may go unused" {
  with_tool(() => {
    expect requests_for([
      `{"id":"A1","applicant":"ann","permit":"library","consents":[],"brought":["Title deed"],"lacks":["Title deed"]}`,
      `{"id":"A2","applicant":"bo","permit":"stall","consents":[],"brought":["Certificate"]}`,
      `{"id":"A3","applicant":"cai","permit":"stall","consents":[],"brought":["Certificate"],"lacks":["Accounts"]}`,
      `{"id":"A4","applicant":"dee","permit":"stall","consents":[],"brought":["Certificate"],"lacks":["Certificate"]}`,
    ])
      == [
        "met owns_home [] or []",
        "needs_documents runs_business filed_accounts? owns_home? [Accounts, Title deed] or [Utility bill]",
        "needs_documents owns_home? is_resident? [Title deed, Utility bill] or []",
        "needs_documents runs_business filed_accounts? owns_home? [Accounts, Title deed] or [Utility bill]",
      ]
  })
}

test "a registry that's down is tried for a fact whose title is lacked, and turns nobody down" {
  with_tool(() => {
    write_file("config.json", town_with_site_plans())
    run = gather(
      `{"id":"A1","applicant":"ann","permit":"library","consents":["property"],"lacks":["Title deed"]}`
        + "\n"
        + `{"id":"A2","applicant":"bo","permit":"skip","consents":["property"],"lacks":["Title deed"]}`
    )

    expect run.stderr.contains("property: 2 lookups, 2 unanswered")
    expect reports_in(run).map(in_short)
      == ["needs_documents is_resident?", "needs_documents owns_home?"]
  })
}

test "someone who can't do without a lacked title is asked for it, and for no other that they lack" {
  with_tool(() => {
    expect requests_for([
      `{"id":"A1","applicant":"ann","permit":"parking","consents":[],"lacks":["Site plan"]}`,
      `{"id":"A2","applicant":"bo","permit":"parking","consents":[],"lacks":["Site plan","Certificate"]}`,
      `{"id":"A3","applicant":"cai","permit":"library","consents":[],"lacks":["Utility bill","Title deed"]}`,
    ])
      == [
        "needs_documents runs_business? has_no_driveway? [Certificate, Site plan] or []",
        "needs_documents has_no_driveway? is_resident? [Site plan, Utility bill] or []",
        "needs_documents owns_home? [Title deed] or []",
      ]
  })
}

// ## Made-up batches

data Person { name: Text, truth: Set<Text>, consents: List<Text> }

// Writes a config with a random condition, and returns that with some people who apply under it.
fn set_up_batch(edit rng: random.Rng, is_ranked: Bool = true) -> (Condition, List<Person>) {
  condition = model.random_condition(edit rng)
  condition_json = json.encode_deep(condition) catch _ { panic("it's shallow") }
  write_file("config.json", config_text(condition_json, is_ranked: is_ranked))

  var people = List<Person>()
  for number in 0..6 {
    facts = model.fact_names.filter(_ => rng.below(2) == 0)
    consents = registry_names.filter(_ => rng.below(5) > 0)
    people.push(Person { name: "{facts.join("")}{number}", truth: Set.of(facts), consents })
  }

  (condition, people)
}

// ## Made-up batches that are carried on

test "whoever brings the documents that were asked for is met with no more lookups" (seed: u64) {
  with_tool(() => {
    var rng = random.new(seed)
    (_, people) = set_up_batch(edit rng, is_ranked: rng.below(2) == 0)
    for registry in registry_names { set_peer(registry, :flaky(60), optional: true) }

    // Facts of different registries share titles, and some people have brought one already.
    config = read_file("config.json") else panic("it was just written")
    write_file("config.json", config.replace("paper d", "paper a").replace("paper e", "paper b"))
    early: List<Text> = ["paper a", "paper c"]
    brought = Map.of(people, person => (person.name, early.filter(_ => rng.below(4) == 0)))
    first = carry_on(people.map(it => bringing(brought[it.name], it.name, it.consents)).join(""))
    expect first.exit_code == 0

    var second = List<Text>()
    for report in reports_in(first).filter(report => report.outcome is :needs_documents) {
      person = people.first_where(it => it.name == report.id) else panic("nobody applied")
      titles = brought[person.name] + report.documents.map(it => it.document)
      second.push(bringing(titles, person.name, person.consents))
    }

    (calls, record) = (Peers.calls.size, read_file("record"))
    decisions = decisions_carried_on(second.join(""))
    expect decisions.size == second.size and decisions.all(it => it.starts_with("met "))
    expect Peers.calls.size == calls and read_file("record") == record
  })
}

// ## People with several applications

fn form_of(id: Str, applicant: Str, permit: Str, consents: Str) -> Application {
  Application { id, applicant, permit, consents: Set.of(consents.words().map(name => "{name}")) }
}

// Returns what working registries would say about this application, if it were the only one.
fn answers_alone(
  form: Application,
  condition: Condition,
  take known: Answers = Answers(),
) -> Answers {
  var answers = known
  loop {
    useful = condition.fact_names().map(name => model.fact_of(name)).filter(fact => {
      form.consents.has(fact.registry) and model.can_change(condition, answers, fact.name)
    })

    next = useful.min_by(fact => fact.sensitivity) else return answers
    answers[next.name] = form.applicant.contains(next.name)
  }
}

// ## Made-up batches with documents that are lacked

fn forms_lacking(people: [Person], edit rng: random.Rng) -> List<Application> {
  titles = model.fact_names.map(name => "paper {name}")
  people.map(person => Application {
    ..form_of(
      person.name,
      person.name,
      "parking",
      person.consents.filter(_ => rng.below(3) > 0).join(" "),
    ),
    brought: Set.of(titles.filter(_ => rng.below(8) == 0)),
    lacks: Set.of(titles.filter(_ => rng.below(3) == 0)),
  })
}

test "what's lacked changes no lookup, no line of the record and no outcome" (seed: u64) {
  with_tool(() => {
    var rng = random.new(seed)
    (_, people) = set_up_batch(edit rng)
    forms = forms_lacking(people, edit rng)

    var runs = List<List<Text>>()
    for batch in [forms, forms.map(form => Application { ..form, lacks: Set() })] {
      Peers.calls = []
      write_file("record", "")
      run = carry_on(batch.map(line_of).join(""))
      expect run.exit_code == 0

      // Applications may overtake each other, but each has its questions in order.
      (entries, reports) = (entries_recorded(), reports_in(run))
      runs.push(forms.map(form => {
        asked = Peers.calls.filter(it => it.applicant == form.applicant).map(it => it.fact)
        answers = entries.filter(it => it.id == form.id).map(it => (it.fact, it.holds))
        "{asked} {answers} {reports.filter(it => it.id == form.id).map(it => it.outcome)}"
      }))
    }

    expect runs[0] == runs[1]
  })
}

test "whatever is lacked, just what could help without it is offered, and what's asked for is enough" (
  seed: u64,
) {
  with_tool(() => {
    var rng = random.new(seed)
    (condition, people) = set_up_batch(edit rng)
    forms = forms_lacking(people, edit rng)
    reports = reports_in(carry_on(forms.map(line_of).join("")))
    expect reports.size == forms.size

    var second = List<Text>()
    for report in reports.filter(report => report.outcome is :needs_documents) {
      form = forms.first_where(it => it.id == report.id) else panic("nobody applied")
      shown = Map.of(form.brought.keys(), title => ("{title.trim_prefix("paper ")}", true))
      answers = answers_alone(form, condition, shown)
      ruled_out = model.ruling_out(model.permit_of(condition), answers, form.lacks.keys())
      helpful = model.fact_names.filter(name => model.can_change(condition, ruled_out, name))
      others = helpful.filter(name => not report.documents.any(it => it.fact == name))
      expect report.alternatives.map(it => it.fact).sorted() == others
      expect report.documents.any(it => form.lacks.has(it.document))
        == model.is_surely_unmet(condition, ruled_out)

      titles = Set.of(report.documents.map(it => it.document))
      second.push(line_of(Application { ..form, brought: form.brought.union(titles) }))
    }

    calls = Peers.calls.size
    decisions = decisions_carried_on(second.join(""))
    expect decisions.size == second.size and decisions.all(it => it.starts_with("met "))
    expect Peers.calls.size == calls
  })
}
