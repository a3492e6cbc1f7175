// People who have more than one application in a batch.
import random
import server/scenarios { FakeResponse, Peers }
import ../conditions { Answers }
import ../fixtures/batches { answers_alone }
import ../fixtures/configs { letters }
import ../fixtures/fake_registries { Registries, facts_asked_about }
import ../fixtures/forms { Form, application }
import ../fixtures/runs { in_short, settle }
import ../main { play }
import ../model { facts, registry_names }

with scenarios
with Peers = Registries {}

test "one person's applications share neither consent nor answers" {
  play(letters(:all_of(facts("a c"))).with_permit("stall", :all_of(facts("b d"))), () => {
    var batch: List<Form> = [
      application("abcd", ["business"], id: "1"),
      application("abcd", ["residence"], id: "2", permit: each("parking", "stall")),
    ]
    is_same_permit = batch[1].permit == "parking"
    if each(false, true) { batch.reverse() }

    reports = settle(batch).reports.sorted_by(report => report.id)
    expect in_short(reports[0]) == "needs_documents a c?"
    expect in_short(reports[1])
      == if is_same_permit { "needs_documents c a?" } else { "needs_documents d b?" }
    expect reports.all(report => report.documents[0].reason is :no_consent)
    expect Peers.calls.size == 2
    expect facts_asked_about("abcd") == ["a", if is_same_permit { "c" } else { "d" }]
  })
}

test "a question that's given up on for one application is still asked for the other" {
  play(letters(:fact("a")), () => {
    Peers.first_responses = [FakeResponse { status: 404 }]
    run = settle(["1", "2"].map(id => application("a", ["business"], id)))
    expect run.decisions().sorted() == ["met a", "needs_documents a?"]
  })
}

test "each application is looked up and decided as if it were the only one" (seed: u64) {
  var rng = random.new(seed)
  conditions = [model.random_condition(edit rng), model.random_condition(edit rng)]
  play(letters().with_permit("0", conditions[0]).with_permit("1", conditions[1]), () => {
    // The two names are also ids, though often of the other person's applications.
    names = [0, 1].map(n => "{model.fact_names.filter(_ => rng.below(2) == 0).join("")}{n}")
    var batch = List<Form>(), expected = List<Answers>()
    for id in [names[0], names[1], "x", "y", "z"] {
      permit = rng.below(2)
      consents = registry_names.filter(_ => rng.below(3) > 0)
      form = application(names[rng.below(2)], consents, id, permit: "{permit}")
      expected.push(answers_alone(form, conditions[permit]))
      batch.push(form)
    }

    together = settle(batch)
    expect Peers.calls.size == expected.sum(answers => answers.size)
    for name in names {
      var asked = List<Text>()
      for index, form in batch {
        if form.applicant == name { asked.append(expected[index].keys()) }
      }

      expect facts_asked_about(name) == asked.sorted()
    }

    for index, form in batch {
      Peers.calls = []
      expect settle([form]).reports == [together.report_on(form)]
      expect Peers.calls.map(call => call.fact) == expected[index].keys()
    }
  })
}
