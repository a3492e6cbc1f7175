// Documents that a clerk has accepted. Those that meet a recorded answer are in record_reuse.
import random
import server/scenarios { Peers, read_file, set_peer }
import ../fixtures/batches { coming_back, random_batch }
import ../fixtures/configs { letters, town_with_one_deed }
import ../fixtures/fake_registries { Registries, facts_asked }
import ../fixtures/forms { application }
import ../fixtures/record_files { keeping_record }
import ../fixtures/runs { settle }
import ../main { play }
import ../model { registry_names }

with scenarios
with Peers = Registries {}

test "a fact that a document shows isn't looked up, and nor is one that it makes pointless" {
  play(letters(), () => {
    expect settle([application("e", brought: ["paper c"])]).decisions() == ["met c e"]
    expect facts_asked() == "e"
  })
}

test "a title that the config has and the permit doesn't use is ignored" {
  play(letters(), () => {
    expect settle([application("ae", brought: ["paper f"])]).decisions() == ["met a e"]
    expect facts_asked() == "a e"
  })
}

test "a shown fact is listed with its document, and needs no consent" {
  play(town_with_one_deed(), () => {
    batch = [
      application("ann", [], id: "A1", brought: ["Title deed", "Accounts"]),
      application("bo", id: "A2", brought: ["Utility bill", "Certificate", "Title deed"]),
      application("cai", [], id: "A3", permit: "stall", brought: ["Certificate", "Utility bill"]),
    ]
    expect settle(batch).lines() == [
      `{"id":"A1","outcome":"needs_documents","facts":[{"fact":"has_no_driveway","document":"Title deed","holds":true}],`
        + `"documents":[{"document":"Certificate","fact":"runs_business","registry":"business","reason":"no_consent"}],`
        + `"alternatives":[{"document":"Utility bill","fact":"is_resident","registry":"residence","reason":"no_consent"}]}`,
      `{"id":"A2","outcome":"met","facts":[{"fact":"runs_business","document":"Certificate","holds":true},`
        + `{"fact":"has_no_driveway","document":"Title deed","holds":true}],"documents":[],"alternatives":[]}`,
      `{"id":"A3","outcome":"needs_documents","facts":[{"fact":"runs_business","document":"Certificate","holds":true},`
        + `{"fact":"is_resident","document":"Utility bill","holds":true}],`
        + `"documents":[{"document":"Accounts","fact":"filed_accounts","registry":"business","reason":"no_consent"}],`
        + `"alternatives":[{"document":"Title deed","fact":"owns_home","registry":"property","reason":"no_consent"}]}`,
    ]
  })
}

test "whoever brings the documents that were asked for is met with no more lookups" (seed: u64) {
  var rng = random.new(seed)

  // Facts of different registries share titles, and some people have brought one already.
  var config = letters(model.random_condition(edit rng))
    .with_fact("d", "residence", "paper a")
    .with_fact("e", "property", "paper b")
  if rng.below(2) == 0 { config = config.with_setting("sensitivity", 0) }

  early: List<Text> = ["paper a", "paper c"]
  var batch = random_batch(edit rng)
  for edit form in batch { form.brought = early.filter(_ => rng.below(4) == 0) }

  play(config, () => {
    for registry in registry_names { set_peer(registry, :flaky(60), optional: true) }
    second = coming_back(batch, settle(batch, keeping_record).reports)

    (calls, record) = (Peers.calls.size, read_file("record"))
    expect settle(second, keeping_record).count(:met) == second.size
    expect Peers.calls.size == calls and read_file("record") == record
  })
}
