// Runs the real main on a simulated machine, with a simulated network and clock.
//
// The tests that do so are in scenes/, which has a file for each subject. To add one, pass `play` a
// config from fixtures/configs, make its batch with `application`, and run that with `settle`:
//
//     play(letters().with_setting("attempts", 1), () => {
//       expect settle([application("ace")]).decisions() == ["met a e"] and facts_asked() == "a e"
//     })
//
// For a run that may fail, or input that has to be spelled out, use `gather` in place of `settle`.
import net { Net }
import server/scenarios
import ./fixtures/configs { TestConfig }
import ./slow_network { SlowNetwork }

with scenarios

// Runs a scene on a machine that has the tool, and this config as config.json.
pub fn play(config: TestConfig, scene: fn()) {
  scenarios.run(main, autostart: false, files: [("config.json", config.text().bytes)], scene)
}

// The same, where each connection takes as long to open as `Dialing.delays` says.
pub fn play_with_slow_connections(config: TestConfig, scene: fn()) {
  scenarios.run(
    () => with Net = SlowNetwork {} { main() },
    autostart: false,
    files: [("config.json", config.text().bytes)],
    scene,
  )
}
