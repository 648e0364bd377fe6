// The watcher's own life: launching builders, printing, and being its folder's only one.
import exec { Script }
import server/scenarios { CommandResult, HostProcess, run_command, start_command }
import ../fixtures { builder, config_text, reload }
import ../main { with_project }
import ./helpers {
  build, delete, delete_watcher_files, exits, keeps_running, start_count, two_builders,
}

with scenarios

test "a builder is launched once its inputs are current, and stopped with the watcher" {
  with_project(two_builders(), () => {
    keeps_running("styles", build())
    keeps_running("pages", build())
    watching = start_command("watch")
    scenarios.wait(900ms)
    expect start_count("styles") == 1 and start_count("pages") == 0
    scenarios.wait(2s)
    expect watching.stdout().lines() == [
      "[styles] building",
      "[styles] built",
      "[pages] building",
      "[pages] built",
      "settle: everything has settled",
    ]
    watching.signal(:term)
    expect watching.wait_for_exit(1s) == 143
    expect Exec.signals.count(signal => signal == :term) >= 2
  })
}

test "a builder's last words and its death are printed" {
  with_project(two_builders(), () => {
    Exec.register("sh", Script { steps: [:stderr("not found")], code: 127 }, ["styles"])
    watching = start_command("watch")
    scenarios.wait(2s)
    expect watching.stdout() == "[styles] not found\nsettle: styles exited with code 127\n"
  })
}

test "a folder has one watcher at a time" {
  with_project(config_text([builder("styles")]), () => {
    keeps_running("styles", build())
    first = start_command("watch")
    expect run_command("wait").exit_code == 0
    expect run_command("watch").stderr == "settle: another watcher is running in this folder\n"
    first.signal(:kill)
    _ = start_command("watch")
    expect run_command("wait").exit_code == 0 and start_count("styles") == 2
  })
}

fn expect_watcher_refused(watching: HostProcess) {
  expect watching.wait_for_exit(100ms) == 2
  expect watching.stderr() == "settle: another watcher is running in this folder\n"
}

test "a watcher whose files are deleted carries on, and is still the only one" {
  with_project(config_text([builder("a")], reload), () => {
    keeps_running("a", build(0s, 0s) + build(1s, 4s))
    exits("reload")
    _ = start_command("watch")
    scenarios.wait(1500ms)
    waiting = start_command("wait")
    scenarios.wait(500ms)
    delete_watcher_files()
    expect_watcher_refused(start_command("watch"))
    scenarios.wait(2s)
    expect run_command("status")
      == CommandResult { exit_code: 1, stdout: "not settled\n  a is building\n" }
    expect waiting.exit_code() is none and start_count("reload") == 1
    expect waiting.wait_for_exit(2s) == 0 and start_count("reload") == 2
    delete_watcher_files()
    scenarios.wait(2s)
    expect run_command("status").exit_code == 0
    expect start_count("a") == 1 and start_count("reload") == 2
  })
}

data Deletion { pause: u8, has_lock: Bool, has_socket: Bool }
type Deletions = List<Deletion> where it.size <= 5

test "there's one watcher and it can be reached, whichever of its files are deleted and whenever" (
  deletions: Deletions,
) {
  set_time_limit(120s)
  with_project(config_text([builder("a")], reload), () => {
    keeps_running("a", build(0s, 0s) + build(1s, 30s))
    exits("reload")
    _ = start_command("watch")
    scenarios.wait(1500ms)
    waiting = List.filled_by(each(0, 2), _ => start_command("wait"))
    for deletion in deletions {
      scenarios.wait(10ms * Int(deletion.pause))
      if deletion.has_lock { delete(".settle.lock") }
      if deletion.has_socket { delete(".settle.socket") }
      asking = start_command("status")
      for rival in [start_command("watch"), start_command("watch")] {
        expect_watcher_refused(rival)
      }

      expect asking.wait_for_exit(2s) == 1
    }

    expect waiting.all(command => command.wait_for_exit(1m) == 0)
    scenarios.wait(1m)
    expect start_count("a") == 1 and start_count("reload") == 2
  })
}
