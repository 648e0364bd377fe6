// Builders that are restarted for being behind.
import exec { Script, ScriptStep }
import server/scenarios { HostProcess, run_command, start_command }
import ../fixtures { builder, restartable }
import ../main { with_project }
import ./helpers {
  b_is_behind, behind, build, css_files, exits, expect_turned_away, keeps_running, lazy_b, prints,
  start_count, start_settled, succeeds_then, write,
}

with scenarios

const restarting_b = "settle: restarting b, which is behind\n"

// Starts the watcher, lets the site settle, and returns as a finishes another build.
fn start_and_build_a() -> HostProcess {
  succeeds_then("a", build(1800ms, 100ms))
  watching = start_settled()
  expect start_count("reload") == 1
  scenarios.wait(1s)
  watching
}

fn expect_restart_of_b(watching: HostProcess, delay: Duration) {
  scenarios.wait(delay - 50ms)
  expect start_count("b") == 1 and not watching.stdout().contains("restarting")
  scenarios.wait(100ms)
  expect start_count("b") == 2 and watching.stdout().count(restarting_b) == 1
}

test "a builder that stays behind is restarted on time, whether or not commands are waiting" {
  with_project(lazy_b(restartable), () => {
    watching = start_and_build_a()
    waiting = List.filled_by(each(0, 3), _ => start_command("wait"))
    expect_restart_of_b(watching, 1s)
    scenarios.wait(200ms)
    expect waiting.all(command => command.exit_code() is none) and start_count("reload") == 1
    scenarios.wait(200ms)
    expect waiting.all(command => command.exit_code() == 0)
    scenarios.wait(2s)
    expect run_command("status").exit_code == 0
    expect start_count("a") == 1 and start_count("b") == 2 and start_count("reload") == 2
  })
}

test "without restart_when_behind, a builder that stays behind turns commands away" {
  with_project(lazy_b(each("", `"restart_when_behind": false,`)), () => {
    _ = start_and_build_a()
    expect_turned_away(b_is_behind)
    scenarios.wait(3s)
    expect start_count("b") == 1
  })
}

test "each change to a source puts off the restart, even if the last build failed" {
  with_project(lazy_b(restartable + `"sources": ["src"],`), css_files, () => {
    succeeds_then("b", each([], build(1s, 100ms, "error x")))
    watching = start_settled()
    succeeds_then("b", [])
    for pause in [1300ms, 600ms, 600ms] {
      scenarios.wait(pause)
      write("src/p.html")
    }

    waiting = start_command("wait")
    expect_restart_of_b(watching, 1s)
    expect waiting.wait_for_exit(1s) == 0 and waiting.stderr().contains(behind("src/p.html", "b"))
    scenarios.wait(3s)
    expect start_count("b") == 2
  })
}

test "a builder that catches up by itself isn't restarted" {
  with_project(lazy_b(restartable), () => {
    succeeds_then("b", build(2300ms, 100ms))
    _ = start_and_build_a()
    expect run_command("wait").exit_code == 0
    scenarios.wait(3s)
    expect start_count("b") == 1
  })
}

test "a restart comes patience after the nudge, even if that hangs" {
  with_project(lazy_b(restartable + `"nudge": "echo hi",`), () => {
    exits("echo hi", after: each(0s, 1h))
    watching = start_and_build_a()
    waiting = start_command("wait")
    expect_restart_of_b(watching, 1200ms)
    expect waiting.wait_for_exit(1s) == 0 and start_count("echo hi") == 1
  })
}

test "a builder that has failed, or is dead or building, isn't restarted" {
  (steps, exit_code, reason): (List<ScriptStep>, Int, Str) = each(
    (build(1s, 100ms, "error x") + [:read_to_end], 1, "b failed: error x"),
    ([:sleep(1s)], 1, "b is dead: it exited with code 0"),
    (prints(1s, ["building"]) + [:read_to_end], 124, "b is building"),
  )
  with_project(lazy_b(restartable), () => {
    Exec.register("sh", Script { steps: prints(100ms, ["built"]) + steps }, ["b"])
    _ = start_settled()
    scenarios.wait(500ms)
    result = run_command("wait --timeout 2s")
    expect result.exit_code == exit_code and result.stderr.ends_with("  {reason}\n")
    scenarios.wait(3s)
    expect start_count("b") == 1
  })
}

test "a restart that fails turns commands away, and isn't tried again" {
  with_project(lazy_b(restartable), () => {
    _ = start_and_build_a()
    keeps_running("b", prints(100ms, ["error y"]))
    expect_turned_away("b failed: error y")
    scenarios.wait(3s)
    expect start_count("b") == 2 and start_count("reload") == 1
  })
}

test "a command's timeout runs out as usual, before a restart or during it" {
  (timeout, reason): (Str, Str) = each(("500ms", b_is_behind), ("5s", "b is building"))
  with_project(lazy_b(restartable), () => {
    _ = start_and_build_a()
    keeps_running("b", [])
    result = run_command("wait --timeout {timeout}")
    expect result.exit_code == 124 and result.stderr.ends_with("quiet\n  {reason}\n")
  })
}

test "a restarted builder's consumer is restarted in turn, and commands wait for both" {
  with_project(lazy_b(restartable, [builder("c", ["b"], restartable)]), () => {
    watching = start_and_build_a()
    waiting = start_command("wait")
    expect_restart_of_b(watching, 1s)
    expect waiting.wait_for_exit(1s) is none and start_count("c") == 1
    expect waiting.wait_for_exit(300ms) is none and start_count("c") == 2
    expect start_count("reload") == 1 and waiting.wait_for_exit(200ms) == 0
    scenarios.wait(3s)
    expect start_count("b") == 2 and start_count("c") == 2 and start_count("reload") == 2
  })
}
