// These tests run the real main on a simulated machine, with scripted builders.
import exec { Script, ScriptStep }
import server/scenarios { CommandResult, HostProcess, run_command, start_command }
import ./fixtures { builder, config_text }

with scenarios

fn with_config(source: Str, scene: fn()) {
  scenarios.run(main, autostart: false, files: [("settle.json", source.bytes)], scene)
}

fn two_builders(more: Str = "") -> Text {
  config_text([builder("pages", ["styles"]), builder("styles")], more)
}

// After a pause, a build that takes a second.
fn build(pause: Duration = 0s, last_line: Str = "built") -> List<ScriptStep> {
  [:sleep(pause), :stdout("building\n"), :sleep(1s), :stderr("{last_line}\n")]
}

fn keeps_running(command: Str, steps: List<ScriptStep>) {
  Exec.register("sh", Script { steps: steps + [:read_to_end] }, [command])
}

fn start_count(command: Str) -> Int { Exec.calls.count(words => words.last() == command) }

test "a builder is launched once its inputs are current, and stopped with the watcher" {
  with_config(two_builders(), () => {
    keeps_running("styles", build())
    keeps_running("pages", build())
    watching = start_command("watch")
    scenarios.wait(900ms)
    expect start_count("styles") == 1 and start_count("pages") == 0
    scenarios.wait(2s)
    expect watching.stdout().lines() == [
      "[styles] building",
      "[styles] built",
      "[pages] building",
      "[pages] built",
      "settle: everything has settled",
    ]
    watching.signal(:term)
    expect watching.wait_for_exit(1s) == 143
    expect Exec.signals.count(signal => signal == :term) >= 2
  })
}

test "a builder's last words and its death are printed" {
  with_config(two_builders(), () => {
    Exec.register("sh", Script { steps: [:stderr("not found")], code: 127 }, ["styles"])
    watching = start_command("watch")
    scenarios.wait(2s)
    expect watching.stdout() == "[styles] not found\nsettle: styles exited with code 127\n"
  })
}

test "a bad or missing config is refused" {
  with_config(config_text([]), () => {
    expect run_command("watch")
      == CommandResult { exit_code: 2, stderr: "settle: settle.json: there are no builders\n" }
    scenarios.remove_file("settle.json")
    expect run_command("watch")
      == CommandResult { exit_code: 2, stderr: "settle: \"settle.json\": no such file or folder\n" }
  })
}
