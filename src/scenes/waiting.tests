// When a waiting command is answered, and the notices that it gets meanwhile.
import exec { ScriptStep }
import server/scenarios { CommandResult, run_command, start_command }
import ../fixtures { builder, config_text }
import ../main { with_project }
import ./helpers {
  b_is_behind, behind, build, css, css_files, expect_unsettled, keeps_running, prints, quick_site,
  repeated, start_count, start_settled, succeeds_then, two_builders, write,
}

with scenarios

test "commands that wait together are released once the last consumer has caught up" {
  with_project(two_builders(), () => {
    keeps_running("styles", build() + build(9s))
    keeps_running("pages", build() + build(12s))
    _ = start_command("watch")

    // The site is settled when they ask, but styles is about to start.
    scenarios.wait(9800ms)
    waiting = [start_command("wait"), start_command("wait"), start_command("wait")]
    scenarios.wait(3s)
    waiting[2].signal(:kill)
    expect run_command("status") == CommandResult {
      exit_code: 1,
      stdout: "not settled\n  styles is current\n"
        + "  pages is behind: it hasn't begun a build since styles finished\n",
    }

    scenarios.wait(2500ms)
    expect waiting[0].exit_code() is none and waiting[1].exit_code() is none
    expect waiting[0].wait_for_exit(1s) == 0 and waiting[1].wait_for_exit(1s) == 0
    expect run_command("status").exit_code == 0
  })
}

test "a waiting command is told which builder failed, and isn't run" {
  with_project(two_builders(), () => {
    keeps_running("styles", build(last_line: "error: no such color"))
    waiting = start_command("wait -- tests")
    _ = start_command("watch")
    expect waiting.wait_for_exit(2s) == 1 and start_count("tests") == 0
    expect waiting.stderr().lines() == [
      "settle: waiting",
      "  styles is building",
      "  pages is waiting for styles",
      "settle: the site isn't settling",
      "  styles failed: error: no such color",
      "  pages is waiting for styles",
    ]
  })
}

test "a builder with two inputs is said to be waiting for, or behind, just those that hold it up" {
  with_project(quick_site([builder("a"), builder("b"), builder("c", ["a", "b"])]), () => {
    succeeds_then("a", build(1s, 1s))
    succeeds_then("b", build(1s, 2s))
    _ = start_settled()
    scenarios.wait(500ms)
    expect_unsettled(["a is building", "b is building", "c is waiting for a and b"])
    scenarios.wait(1s)
    expect_unsettled(["a is current", "b is building", "c is waiting for b"])
    scenarios.wait(1s)
    c_is_behind = "c is behind: it hasn't begun a build since a and b finished"
    expect_unsettled(["a is current", "b is current", c_is_behind])
  })
}

test "a wait ends without a release at its timeout, or if the watcher goes away" {
  with_project(two_builders(), () => {
    keeps_running("styles", [])
    watching = start_command("watch")
    waiting = start_command("wait")
    timed_out = run_command("wait --timeout 1s")
    expect timed_out.exit_code == 124 and timed_out.stderr.contains("quiet\n  styles is building")
    watching.signal(each(:kill, :term))
    expect waiting.wait_for_exit(1s) == 2
    expect waiting.stderr().ends_with("settle: the watcher stopped without answering\n")
    expect run_command("wait").stderr.contains("is `settle watch` running in this folder?")
  })
}

test "a settled site releases a command at once, but only if every builder has sources" {
  has_b = each(false, true)
  var builders: List<Text> = [builder("a", [], css)]
  if has_b { builders.push(builder("b")) }
  with_project(config_text(builders, `"quiet": "3s",`), css_files, () => {
    _ = start_command("watch")
    expect run_command("wait --timeout 2s").exit_code == 124
    scenarios.wait(2s)
    expect run_command("wait --timeout {each("1s", "1ms")}").exit_code
      == if has_b { 124 } else { 0 }
    write("src/a.css")
    result = run_command("wait --timeout 1s -- echo GO")
    expect result.exit_code == 124 and result.stderr.ends_with("quiet\n  {behind()}\n")
    expect start_count("GO") == 0
  })
}

test "waiting commands are told once of each builder that's behind a source" {
  builders = [builder("a", [], css), builder("b", [], `"sources": ["src/parts"],`)]
  with_project(config_text(builders), css_files, () => {
    keeps_running("a", prints(0s, ["built"]) + build(2s))
    keeps_running("b", prints(0s, ["built"]) + build(1900ms))
    _ = start_settled()
    scenarios.wait(1500ms)
    waiting = [start_command("wait"), start_command("wait")]
    for path in ["src/a.css", "src/b.css", "src/parts/p.css", "src/parts/q.css"] {
      write(path)
      scenarios.wait(1s)
    }

    for command in waiting {
      expect command.stderr().lines() == [
        "settle: waiting",
        "  a is building",
        "  b is building",
        "settle: waiting",
        "  {behind()}",
        "settle: waiting",
        "  {behind("src/parts/p.css")}",
        "  {behind("src/parts/p.css", "b")}",
      ]
    }
  })
}

// Prints a success every 100 ms, for five seconds.
fn repeats_success() -> List<ScriptStep> { repeated(50, prints(100ms, ["built"])) }

const a_repeated = "  a repeated its success without starting a build\n"

test "a builder that keeps repeating its success is named, until it stops" {
  with_project(config_text([builder("a"), builder("b")]), () => {
    keeps_running("a", build(0s, 0s) + [:sleep(1s)] + repeats_success())
    keeps_running("b", build(0s, 0s))
    _ = start_command("watch")
    scenarios.wait(1500ms)
    expect run_command("status")
      == CommandResult { exit_code: 1, stdout: "not settled\n{a_repeated}  b is current\n" }

    notice = "settle: waiting\n{a_repeated}"
    expect run_command("wait --timeout 2s") == CommandResult {
      exit_code: 124,
      stderr: "{notice}settle: timed out before the site had settled and been quiet\n{a_repeated}",
    }

    waiting = start_command("wait")
    expect waiting.wait_for_exit(2900ms) is none and waiting.stderr() == notice
    expect waiting.wait_for_exit(300ms) == 0
    expect run_command("status").stdout == "settled\n  a is current\n  b is current\n"
  })
}

test "a command that repeated successes keep waiting is told whose they are, whenever it asked" (
  delay: u8,
) {
  // a builds from 1s to 2s, which leaves b behind. Then one of them repeats its success.
  repeater = each("a", "b")
  with_project(config_text([builder("a"), builder("b", ["a"])]), () => {
    a_builds = build(0s, 0s) + build(1s, 1s)
    keeps_running("a", a_builds + if repeater == "a" { repeats_success() } else { [] })
    keeps_running(
      "b",
      build(0s, 0s) + [:sleep(2s)] + if repeater == "b" { repeats_success() } else { [] },
    )
    _ = start_command("watch")
    scenarios.wait(600ms + 10ms * Int(delay))
    waiting = [start_command("wait"), start_command("wait")]
    scenarios.wait(3s)
    reason: Text = if repeater == "a" { a_repeated } else { b_is_behind }
    for command in waiting {
      expect command.exit_code() is none and command.stderr().count(reason) == 1
    }
  })
}
