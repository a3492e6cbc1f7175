// Which questions are asked, and in what order.
import server/scenarios { Peers }
import ../fixtures/configs { letters }
import ../fixtures/fake_registries { Registries, facts_asked }
import ../fixtures/forms { application }
import ../fixtures/runs { settle }
import ../main { play }

with scenarios
with Peers = Registries {}

test "the less sensitive registry is asked first, and the other only if it's needed" {
  play(letters(), () => {
    expect settle([application("ace")]).decisions() == ["met a e"] and facts_asked() == "a e"
    expect settle([application("e")]).decisions() == ["unmet -a -c"] and facts_asked() == "a e a c"
  })
}

test "the order of asking comes from sensitivity, and not from the order of the config" {
  play(letters().with_setting("sensitivity", 9, at: "business"), () => {
    expect settle([application("ae")]).decisions() == ["met e a"] and facts_asked() == "c e a"
  })
}

test "a registry without consent isn't asked" {
  play(letters(), () => {
    expect settle([application("ace", ["residence"])]).decisions() == ["needs_documents c e?"]
    expect facts_asked() == "c"
  })
}
