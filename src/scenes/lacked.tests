// Documents that the applicant has said they can't supply.
import random
import server/scenarios { Peers, write_file }
import ../fixtures/batches { answers_alone, coming_back, form_for, random_batch }
import ../fixtures/configs { letters, town, town_with_one_deed }
import ../fixtures/fake_registries { Registries }
import ../fixtures/forms { Form, application }
import ../fixtures/record_files { entries_recorded, keeping_record, write_record }
import ../fixtures/runs { gather, in_short, reports_in, settle }
import ../main { play }
import ../model
import ../reports { Report }

with scenarios
with Peers = Registries {}

// Returns a decision in short, followed by the titles of its documents and of its alternatives.
fn with_titles(report: Report) -> Text {
  lists = [report.documents, report.alternatives].map(list => list.map(it => it.document))
  "{in_short(report)} [{lists[0].join(", ")}] or [{lists[1].join(", ")}]"
}

test "a lacked title is neither asked for nor offered, and a decision has its usual fields" {
  play(town(), () => {
    expect settle([application("cai", [], id: "A3", permit: "stall", lacks: ["Title deed"])]).stdout
      == `{"id":"A3","outcome":"needs_documents","facts":[],"documents":[`
        + `{"document":"Certificate","fact":"runs_business","registry":"business","reason":"no_consent"},`
        + `{"document":"Accounts","fact":"filed_accounts","registry":"business","reason":"no_consent"},`
        + `{"document":"Utility bill","fact":"is_resident","registry":"residence","reason":"no_consent"}`
        + `],"alternatives":[]}`
        + "\n"
  })
}

test "lacking nothing, or a title that the permit doesn't use, changes nothing" {
  play(town(), () => {
    // The lines are spelled out, since `application` never leaves the field out.
    lacks = each("", `,"lacks":[]`, `,"lacks":["Site plan"]`)
    run = gather(
      `{"id":"A1","applicant":"ann","permit":"stall","consents":[]`
        + "{lacks}\}\n"
        + `{"id":"A2","applicant":"bo","permit":"library","consents":[]`
        + "{lacks}\}"
    )

    expect run.exit_code == 0
    expect reports_in(run).map(with_titles) == [
      "needs_documents runs_business? filed_accounts? owns_home? [Certificate, Accounts, Title deed] or [Utility bill]",
      "needs_documents owns_home? [Title deed] or [Utility bill]",
    ]
  })
}

test "alternatives leave out a lacked title, and a fact that could only help along with one" {
  play(town(), () => {
    batch = [
      application("ann", [], permit: "stall", lacks: ["Accounts"]),
      application("bo", [], permit: "stall", lacks: ["Accounts", "Certificate"]),
      application("cai", [], permit: "library", lacks: ["Utility bill"]),
    ]
    expect settle(batch).reports.map(with_titles) == [
      "needs_documents owns_home? is_resident? [Title deed, Utility bill] or []",
      "needs_documents owns_home? is_resident? [Title deed, Utility bill] or []",
      "needs_documents owns_home? [Title deed] or []",
    ]
  })
}

test "a title is lacked for every fact that it stands for" {
  play(town_with_one_deed(), () => {
    batch = [
      application("ann", [], permit: "loading"),
      application("bo", [], permit: "loading", lacks: ["Title deed"]),
    ]
    expect settle(batch).reports.map(with_titles) == [
      "needs_documents owns_home? [Title deed] or [Certificate, Title deed, Utility bill]",
      "needs_documents runs_business? is_resident? [Certificate, Utility bill] or []",
    ]
  })
}

test "a lacked title that's brought counts as brought, and what was brought may go unused" {
  play(town(), () => {
    batch = [
      application("ann", [], permit: "library", brought: ["Title deed"], lacks: ["Title deed"]),
      application("bo", [], permit: "stall", brought: ["Certificate"]),
      application("cai", [], permit: "stall", brought: ["Certificate"], lacks: ["Accounts"]),
      application("dee", [], permit: "stall", brought: ["Certificate"], lacks: ["Certificate"]),
    ]
    expect settle(batch).reports.map(with_titles) == [
      "met owns_home [] or []",
      "needs_documents runs_business filed_accounts? owns_home? [Accounts, Title deed] or [Utility bill]",
      "needs_documents owns_home? is_resident? [Title deed, Utility bill] or []",
      "needs_documents runs_business filed_accounts? owns_home? [Accounts, Title deed] or [Utility bill]",
    ]
  })
}

test "someone who can't do without a lacked title is asked for it, and for no other that they lack" {
  play(town(), () => {
    batch = [
      application("ann", [], lacks: ["Site plan"]),
      application("bo", [], lacks: ["Site plan", "Certificate"]),
      application("cai", [], permit: "library", lacks: ["Utility bill", "Title deed"]),
    ]
    expect settle(batch).reports.map(with_titles) == [
      "needs_documents runs_business? has_no_driveway? [Certificate, Site plan] or []",
      "needs_documents has_no_driveway? is_resident? [Site plan, Utility bill] or []",
      "needs_documents owns_home? [Title deed] or []",
    ]
  })
}

test "someone who can't do without a lacked title is offered no alternative for the rest" {
  play(town(), () => {
    batch = [
      application("ann", [], permit: "garage", lacks: ["Site plan"]),
      application("bo", [], permit: "garage", lacks: ["Site plan", "Title deed"]),
    ]
    expect settle(batch).reports.map(with_titles) == [
      "needs_documents has_no_driveway? owns_home? [Site plan, Title deed] or []",
      "needs_documents has_no_driveway? is_resident? [Site plan, Utility bill] or []",
    ]
  })
}

// ## The registries' part doesn't change

test "a recorded answer counts as ever, though its title is lacked" {
  play(town().with_setting("answer_life_days", 36_500), () => {
    write_record([
      "ann ann owns_home property",
      "bo bo owns_home property",
      "cai cai -owns_home property",
      "cai cai -is_resident residence",
    ])

    batch = [
      application("ann", ["property"], permit: "library", lacks: ["Title deed"]),
      application("bo", ["property"], permit: "stall", lacks: ["Title deed"]),
      application("cai", ["property", "residence"], permit: "library", lacks: ["Title deed"]),
    ]
    expect settle(batch, keeping_record).reports.map(with_titles) == [
      "met owns_home [] or []",
      "needs_documents owns_home runs_business? filed_accounts? [Certificate, Accounts] or [Utility bill]",
      "unmet -owns_home -is_resident [] or []",
    ]
  })
}

test "a registry that's down is tried for a fact whose title is lacked, and turns nobody down" {
  play(town(), () => {
    run = settle([
      application("ann", ["property"], permit: "library", lacks: ["Title deed"]),
      application("bo", ["property"], permit: "skip", lacks: ["Title deed"]),
    ])

    expect run.stderr.contains("property: 2 lookups, 2 unanswered")
    expect run.decisions() == ["needs_documents is_resident?", "needs_documents owns_home?"]
  })
}

// ## Made-up batches

// These have fewer consents than usual, so that more of them need documents.
fn random_batch_lacking(edit rng: random.Rng) -> List<Form> {
  titles = model.fact_names.map(name => "paper {name}")
  random_batch(edit rng).map(form => Form {
    ..form,
    consents: form.consents.filter(_ => rng.below(3) > 0),
    brought: titles.filter(_ => rng.below(8) == 0),
    lacks: titles.filter(_ => rng.below(3) == 0),
  })
}

test "what's lacked changes no lookup, no line of the record and no outcome" (seed: u64) {
  var rng = random.new(seed)
  condition = model.random_condition(edit rng)
  lacking = random_batch_lacking(edit rng)
  play(letters(condition), () => {
    var runs = List<List<Text>>()
    for batch in [lacking, lacking.map(form => Form { ..form, lacks: [] })] {
      Peers.calls = []
      write_file("record", "")
      run = settle(batch, keeping_record)

      // Applications may overtake each other, but each has its questions in order.
      entries = entries_recorded()
      runs.push(batch.map(form => {
        asked = Peers.calls.filter(it => it.applicant == form.applicant).map(it => it.fact)
        answers = entries.filter(it => it.id == form.id).map(it => (it.fact, it.holds))
        "{asked} {answers} {run.report_on(form).outcome}"
      }))
    }

    expect runs[0] == runs[1]
  })
}

test "whatever is lacked, just what could help without it is offered, and what's asked for is enough" (
  seed: u64,
) {
  var rng = random.new(seed)
  condition = model.random_condition(edit rng)
  batch = random_batch_lacking(edit rng)
  play(letters(condition), () => {
    reports = settle(batch, keeping_record).reports
    for report in reports.filter(report => report.outcome is :needs_documents) {
      form = form_for(report, batch)
      shown = Map.of(form.brought, title => ("{title.trim_prefix("paper ")}", true))
      answers = answers_alone(form, condition, shown)
      ruled_out = model.ruling_out(model.permit_of(condition), answers, form.lacks)
      helpful = model.fact_names.filter(name => model.can_change(condition, ruled_out, name))
      others = helpful.filter(name => not report.documents.any(it => it.fact == name))
      expect report.alternatives.map(it => it.fact).sorted() == others
      expect report.documents.any(it => form.lacks.has(it.document))
        == model.is_surely_unmet(condition, ruled_out)
    }

    second = coming_back(batch, reports)
    calls = Peers.calls.size
    expect settle(second, keeping_record).count(:met) == second.size
    expect Peers.calls.size == calls
  })
}
