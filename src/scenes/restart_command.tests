// `settle restart`.
import exec { Script }
import server/scenarios { CommandResult, run_command, start_command }
import ../fixtures { builder, config_text }
import ../main { with_project }
import ../model { Name }
import ./helpers { build, keeps_running, start_count, two_builders }

with scenarios

test "a dead builder stays dead until it's restarted" {
  with_project(config_text([builder("styles")]), () => {
    Exec.register("sh", Script { steps: build() }, ["styles"])
    _ = start_command("watch")
    result = run_command("wait")
    expect result.exit_code == 1 and result.stderr.contains("styles is dead: it exited with code 0")
    keeps_running("styles", build())
    expect run_command("restart styles") == CommandResult {}
    expect run_command("wait").exit_code == 0 and start_count("styles") == 2
    expect run_command("restart x")
      == CommandResult { exit_code: 2, stderr: "settle: no builder is named x\n" }
  })
}

test "what a builder says while it's being stopped doesn't count for its replacement" {
  with_project(config_text([builder("styles")]), () => {
    stubborn = Script { steps: build() + build(2s) + [:read_to_end], ignores_signals: true }
    Exec.register("sh", stubborn, ["styles"])
    _ = start_command("watch")
    expect run_command("wait").exit_code == 0
    keeps_running("styles", [])
    expect run_command("restart styles").exit_code == 0
    expect run_command("wait --timeout 10s").exit_code == 124 and start_count("styles") == 2
  })
}

test "a restart holds up a waiting command, and makes the builder's consumers stale" {
  with_project(two_builders(), () => {
    keeps_running("styles", build())
    keeps_running("pages", build())
    _ = start_command("watch")
    scenarios.wait(5s)
    waiting = start_command("wait")
    scenarios.wait(400ms)
    expect run_command("restart styles").exit_code == 0
    expect waiting.wait_for_exit(10s) == 1 and waiting.stderr().contains("pages is behind")
  })
}

test "builds that happen while the watcher is stopping a builder aren't taken to be in order" {
  builders = [builder("styles"), builder("pages", ["styles"]), builder("icons")]
  with_project(config_text(builders), () => {
    Exec.register("sh", Script { steps: build() + [:read_to_end], ignores_signals: true }, [
      "icons",
    ])

    // Styles builds from 5s to 6s and pages from 5.5s, while icons takes from 4s to 7s to stop.
    keeps_running("styles", build() + build(4s))
    keeps_running("pages", build() + build(3500ms))
    _ = start_command("watch")
    scenarios.wait(4s)
    expect run_command("restart icons").exit_code == 0
    result = run_command("wait")
    expect result.exit_code == 1 and result.stderr.contains("settling\n  pages is behind")
  })
}

fn hangs(command: Str) {
  Exec.register("sh", Script { steps: [:stdout("built\n"), :sleep(1h)], ignores_signals: true }, [
    command,
  ])
}

test "the watcher goes on answering while several hung builders are restarted" {
  with_project(config_text(Name.all.map(each => builder(each.name))), () => {
    for each in Name.all { hangs(each.name) }
    _ = start_command("watch")
    expect run_command("wait").exit_code == 0
    restarts = Name.all.map(each => start_command("restart {each.name}"))
    scenarios.wait(100ms)
    expect run_command("status").exit_code == 1
    expect restarts.all(restart => restart.wait_for_exit(10s) == 0)
    expect run_command("wait").exit_code == 0
  })
}

type Restarts = List<(Name, u8)> where it.size <= 6

test "commands are answered on time, whichever builders are restarted and whenever" (
  is_hung: [Bool; 3],
  restarts: Restarts,
) {
  with_project(config_text(Name.all.map(each => builder(each.name))), () => {
    for at, each in Name.all {
      if is_hung[at] { hangs(each.name) } else { keeps_running(each.name, build()) }
    }

    _ = start_command("watch")
    expect run_command("wait").exit_code == 0
    for (name, pause) in restarts {
      expect start_command("restart {name.name}").wait_for_exit(100ms) == 0
      expect start_command("status").wait_for_exit(100ms) == 1
      expect start_command("wait --timeout 100ms").wait_for_exit(200ms) == 124
      scenarios.wait(20ms * Int(pause))
    }

    expect start_command("wait").wait_for_exit(4s) == 0
    for each in Name.all {
      expect (start_count(each.name) > 1) == restarts.any(((name, _)) => name == each)
    }
  })
}
