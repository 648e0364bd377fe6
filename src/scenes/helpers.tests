// What the scenes share: configs, scripts for children, steps to take, and answers to expect.
import exec { Script, ScriptStep }
import io
import system
import server/scenarios { CommandResult, HostProcess, run_command, start_command }
import ../fixtures { builder, config_text, reload, short_times }

with scenarios

pub fn two_builders(more: Str = "") -> Text {
  config_text([builder("pages", ["styles"]), builder("styles")], more)
}

// A config with short times, and the follow-up reload.
pub fn quick_site(builders: [Text]) -> Text { config_text(builders, reload + short_times) }

// b consumes a, and has these settings.
pub fn lazy_b(settings: Str, others: List<Text> = []) -> Text {
  quick_site([builder("a"), builder("b", ["a"], settings)] + others)
}

pub const css = `"sources": ["src/**/*.css", "!src/vendor"],`
pub const css_files: List<Text> = ["src/a.css", "src/parts/p.css"]

// After a pause, these lines.
pub fn prints(pause: Duration, lines: [Text]) -> List<ScriptStep> {
  [ScriptStep.sleep(pause)] + lines.map(line => ScriptStep.stdout("{line}\n"))
}

// After a pause, a start, and `length` later a result. The result goes to standard error.
pub fn build(
  pause: Duration = 0s,
  length: Duration = 1s,
  last_line: Str = "built",
) -> List<ScriptStep> {
  prints(pause, ["building"]) + [:sleep(length), :stderr("{last_line}\n")]
}

pub fn repeated(times: Size, steps: List<ScriptStep>) -> List<ScriptStep> {
  List.filled(times, steps).flat_map(each => each)
}

pub fn keeps_running(command: Str, steps: List<ScriptStep>) {
  Exec.register("sh", Script { steps: steps + [:read_to_end] }, [command])
}

// Applies to the builder's launches from now on.
pub fn succeeds_then(name: Str, steps: List<ScriptStep>) {
  keeps_running(name, prints(100ms, ["built"]) + steps)
}

// Scripts a nudge or a follow-up, which succeeds without a word.
pub fn exits(command: Str, after: Duration? = none) {
  steps: List<ScriptStep> = if after is some(length) { [:sleep(length)] } else { [] }
  Exec.register("sh", Script { steps }, [command])
}

pub fn start_count(command: Str) -> Int { Exec.calls.count(words => words.last() == command) }

// Starts the watcher, and returns a second later, when the site has settled.
pub fn start_settled() -> HostProcess {
  exits("reload")
  watching = start_command("watch")
  scenarios.wait(1s)
  expect run_command("status").exit_code == 0
  watching
}

pub fn on_disk(work: fn() fails io.Error) {
  scenarios.main_host().run_function(() => work() catch e { panic("{e}") })
}

pub fn write(path: Str) {
  on_disk(() => {
    if path.find_last('/') is some(at) { io.make_folders(system.any_path(path[..at])) }
    io.open_to_write(system.any_path(path)).add("x")
  })
}

// Unlike `scenarios.remove_file`, this removes a socket too.
pub fn delete(path: Str) { on_disk(() => io.remove(system.any_path(path))) }

pub fn delete_watcher_files() {
  for name in [".settle.lock", ".settle.socket"] { delete(name) }
}

pub fn expect_turned_away(reason: Str) {
  result = run_command("wait -- echo GO")
  expect result.exit_code == 1 and start_count("GO") == 0
  expect result.stderr.ends_with("the site isn't settling\n  {reason}\n")
}

pub fn expect_unsettled(lines: [Text]) {
  expect run_command("status")
    == CommandResult { exit_code: 1, stdout: "not settled\n  {lines.join("\n  ")}\n" }
}

pub const b_is_behind = "b is behind: it hasn't begun a build since a finished"

pub fn behind(path: Str = "src/a.css", name: Str = "a") -> Text {
  "{name} is behind: it hasn't begun a build since {path} changed"
}
