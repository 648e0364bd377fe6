// When follow-ups run.
import exec { Script }
import server/scenarios { run_command, start_command }
import ../fixtures { builder, config_text }
import ../main { with_project }
import ./helpers { build, exits, keeps_running, prints, start_count }

with scenarios

const follow_ups = `"follow_ups": {"reload": "reload", "slow": "slow"},`

test "each settled state runs a follow-up once, even if it fails or the success is repeated" {
  with_project(config_text([builder("styles")], follow_ups), () => {
    keeps_running(
      "styles",
      build() + prints(3s, ["built"]) + build(3s, last_line: "error") + build(3s),
    )
    Exec.register("sh", Script { code: 1 })
    watching = start_command("watch")
    expect run_command("wait").exit_code == 0 and run_command("wait").exit_code == 0
    expect start_count("reload") == 1
    scenarios.wait(9s)
    expect start_count("reload") == 1
    scenarios.wait(9s)
    expect start_count("reload") == 2
    expect watching.stdout().contains("settle: the follow-up reload exited with code 1\n")
  })
}

test "a slow follow-up catches up with just the latest state, and holds up nothing else" {
  with_project(config_text([builder("styles")], follow_ups), () => {
    keeps_running("styles", build() + build(1s) + build(1s))
    exits("reload")
    exits("slow", after: 8s)
    _ = start_command("watch")
    scenarios.wait(7s)
    expect run_command("wait").exit_code == 0
    expect start_count("reload") == 3 and start_count("slow") == 1
    scenarios.wait(20s)
    expect start_count("reload") == 3 and start_count("slow") == 2
  })
}

test "a builder that can't be started is dead, and a follow-up that can't isn't retried" {
  with_project(config_text([builder("styles")], follow_ups), () => {
    Exec.register("sh", Script { runnable: false })
    _ = start_command("watch")
    result = run_command("wait")
    expect result.exit_code == 1
      and result.stderr.contains("styles is dead: it couldn't be started")
    keeps_running("styles", build() + build(5s))
    expect run_command("restart styles").exit_code == 0
    scenarios.wait(5s)
    expect start_count("reload") == 1
    scenarios.wait(5s)
    expect start_count("reload") == 2
  })
}
