// Which documents are asked for, when one title stands for several facts or a fact is used twice.
import server/scenarios
import ../conditions { Condition }
import ../fixtures/configs { town, town_with_one_deed }
import ../fixtures/forms { application }
import ../fixtures/runs { Settled, settle }
import ../main { play }
import ../model { facts }

with scenarios

// Returns the one report's documents, and then its alternatives.
fn papers_in(run: Settled) -> List<Text> {
  [report] = run.reports else panic("expected one report")
  expect report.outcome is :needs_documents and report.facts.is_empty()
  [report.documents, report.alternatives].map(documents => {
    documents.map(it => "{it.document} for {it.fact}").join(", ")
  })
}

const business_or_home =
  Condition.all_of([:fact("has_no_driveway"), :any_of(facts("runs_business owns_home"))])

test "a document isn't asked for if another that's asked for would do" {
  play(town_with_one_deed().with_permit("parking", business_or_home), () => {
    expect settle([application("ann", [], id: "A1")]).stdout
      == `{"id":"A1","outcome":"needs_documents","facts":[],"documents":[`
        + `{"document":"Title deed","fact":"has_no_driveway","registry":"property","reason":"no_consent"},`
        + `{"document":"Title deed","fact":"owns_home","registry":"property","reason":"no_consent"}`
        + `],"alternatives":[`
        + `{"document":"Certificate","fact":"runs_business","registry":"business","reason":"no_consent"}`
        + "]\}\n"
  })
}

test "titles are only the same if their text is exactly the same" {
  config = town_with_one_deed()
    .with_fact("owns_home", "property", "title deed")
    .with_permit("parking", business_or_home)
  play(config, () => {
    expect papers_in(settle([application("ann", [])])) == [
      "Certificate for runs_business, Title deed for has_no_driveway",
      "title deed for owns_home",
    ]
  })
}

test "a title is only listed for the facts that it has to show" {
  two_of = Condition.at_least(2, facts("runs_business owns_home has_no_driveway has_garden"))
  config = town_with_one_deed()
    .with_fact("has_garden", "property", "Title deed")
    .with_permit("parking", two_of)
  play(config, () => {
    expect papers_in(settle([application("ann", [])])) == [
      "Title deed for owns_home, Title deed for has_no_driveway",
      "Certificate for runs_business, Title deed for has_garden",
    ]
  })
}

test "a list with no spare title stays, though another title alone would do" {
  two_of = Condition.at_least(2, facts("runs_business filed_accounts owns_home has_no_driveway"))
  play(town_with_one_deed().with_permit("parking", two_of), () => {
    expect papers_in(settle([application("ann", [])])) == [
      "Certificate for runs_business, Accounts for filed_accounts",
      "Title deed for owns_home, Title deed for has_no_driveway",
    ]
  })
}

test "of two titles that make each other spare, the later is dropped" {
  shop = Condition.any_of(facts("rents_shop owns_shop"))
  home = Condition.any_of(facts("owns_home rents_home"))
  config = town()
    .with_fact("rents_shop", "property", "Lease")
    .with_fact("owns_shop", "property", "Title deed")
    .with_fact("rents_home", "property", "Lease")
    .with_permit("parking", :all_of([shop, home]))
  play(config, () => {
    expect papers_in(settle([application("ann", [])])) == [
      "Lease for rents_shop, Lease for rents_home",
      "Title deed for owns_shop, Title deed for owns_home",
    ]
  })
}

test "a title shows facts of several registries, each with its own reason" {
  config = town()
    .with_fact("has_no_driveway", "property", "Lease")
    .with_fact("is_resident", "residence", "Lease")
  play(config, () => {
    run = settle([application("ann", ["business", "property"])])
    expect papers_in(run)
      == ["Lease for has_no_driveway, Lease for is_resident", "Certificate for runs_business"]

    report = run.reports[0]
    expect (report.documents + report.alternatives).map(it => "{it.registry} {it.reason.name}")
      == ["property no_answer", "residence no_consent", "business no_answer"]
  })
}

test "with no answers, a rule that two branches share is asked for once" {
  lived = Condition.at_least(2, facts("lived_jan lived_feb lived_mar"))
  grant = Condition.any_of([:all_of([:fact("carer"), lived]), :all_of([:fact("owner"), lived])])
  config = town()
    .with_fact("owner", "property", "Title deed")
    .with_fact("carer", "residence", "Carer's card")
    .with_fact("lived_jan", "residence", "January's bill")
    .with_fact("lived_feb", "residence", "February's bill")
    .with_fact("lived_mar", "residence", "March's bill")
    .with_permit("grant", grant)
  play(config, () => {
    run = settle([
      application("ann", [], id: "G1", permit: "grant"),
      application("bo", ["residence"], id: "G2", permit: "grant"),
    ])

    line = `{"id":"ID","outcome":"needs_documents","facts":[],"documents":[`
      + `{"document":"Title deed","fact":"owner","registry":"property","reason":"no_consent"},`
      + `{"document":"January's bill","fact":"lived_jan","registry":"residence","reason":"WHY"},`
      + `{"document":"February's bill","fact":"lived_feb","registry":"residence","reason":"WHY"}`
      + `],"alternatives":[`
      + `{"document":"Carer's card","fact":"carer","registry":"residence","reason":"WHY"},`
      + `{"document":"March's bill","fact":"lived_mar","registry":"residence","reason":"WHY"}]}`
      + "\n"
    expect run.stdout
      == line.replace("ID", "G1").replace("WHY", "no_consent")
        + line.replace("ID", "G2").replace("WHY", "no_answer")
  })
}
