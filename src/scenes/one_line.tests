// Lines that have a start and a result, or haven't ended, with and without `one_line`.
import exec { ScriptStep }
import server/scenarios { run_command, start_command }
import ../fixtures { Wording, builder, config_text, reload }
import ../main { with_project }
import ./helpers {
  b_is_behind, build, exits, expect_turned_away, keeps_running, prints, start_count, two_builders,
}

with scenarios

fn one_line_pages() -> Text {
  config_text([builder("pages", ["styles"], `"one_line": true,`), builder("styles")])
}

fn compiler(name: Str, inputs: List<Text> = [], one_line: Bool = false) -> Text {
  wording = Wording { start: ["Compiling"], success: ["finished"], error: ["ERROR"] }
  builder(name, inputs, if one_line { `"one_line": true,` } else { "" }, wording)
}

const whole_build: List<Text> = ["Compiling", "finished"]

// Like `prints`, but if `is_split`, there's a pause after each "Compiling" that begins a line.
fn prints_split(pause: Duration, lines: [Text], is_split: Bool) -> List<ScriptStep> {
  var steps: List<ScriptStep> = [:sleep(pause)]
  for line in lines {
    if is_split and line.strip_prefix("Compiling") is some(rest) {
      steps.append([:stdout("Compiling"), :sleep(100ms), :stdout("{rest}\n")])
    } else {
      steps.push(:stdout("{line}\n"))
    }
  }

  steps
}

test "a success line that's split after a start message doesn't freshen a stale build" {
  with_project(each(two_builders(), one_line_pages()), () => {
    line = "building is built\n"
    cut = each(0..line.size)
    slow_build: List<ScriptStep> = [:sleep(1s), :stdout("building\n"), :sleep(3s)]
    ending: List<ScriptStep> = [:stdout(line[..cut]), :sleep(100ms), :stdout(line[cut..])]
    keeps_running("styles", build() + build(3s))
    keeps_running("pages", build() + slow_build + ending)
    _ = start_command("watch")
    scenarios.wait(4s)
    result = run_command("wait")
    expect result.exit_code == 1 and result.stderr.contains("settling\n  pages is behind")
  })
}

test "a builder that prints each build on one line can catch up, and recover from an error" {
  with_project(one_line_pages(), () => {
    one_line: List<ScriptStep> = [
      :sleep(3s),
      :stdout("building..."),
      :sleep(1s),
      :stdout(" built\n"),
    ]
    keeps_running("styles", build() + build(2s))
    keeps_running("pages", build(0s, last_line: each("built", "error")) + one_line)
    _ = start_command("watch")
    scenarios.wait(3500ms)
    expect run_command("wait").exit_code == 0
  })
}

test "without one_line, a start in a success's or an error's line leaves an earlier error standing" {
  with_project(config_text([compiler("a")]), () => {
    lines: List<Text> = ["Compiling", "ERROR x", "Compiling ERROR y", "Compiling finished"]
    keeps_running("a", prints_split(0s, lines, each(false, true)))
    _ = start_command("watch")
    expect_turned_away("a failed: ERROR x")
  })
}

test "without one_line, a start in a success's line leaves a stale builder stale" {
  is_split = each(false, true)
  with_project(config_text([compiler("a"), compiler("b", ["a"])]), () => {
    keeps_running("a", prints(0s, whole_build) + prints_split(2s, whole_build, is_split))
    keeps_running("b", prints(0s, whole_build) + prints_split(3s, ["Compiling finished"], is_split))
    _ = start_command("watch")
    scenarios.wait(3s)
    expect_turned_away(b_is_behind)
  })
}

test "a start on a line that hasn't ended holds commands back, until the builder is restarted" {
  with_project(config_text([compiler("a", [], each(false, true))]), () => {
    unfinished = each("Compiling", "Compiling finished", "finished Compiling")
    keeps_running("a", prints(0s, whole_build) + [:stdout(unfinished)])
    _ = start_command("watch")
    result = run_command("wait --timeout 9s")
    expect result.exit_code == 124 and result.stderr.ends_with("  a is building\n")
    keeps_running("a", prints(0s, whole_build))
    expect run_command("restart a").exit_code == 0 and run_command("wait").exit_code == 0
  })
}

test "a one-line build replaces an error, or clears it" {
  is_split = each(false, true)
  with_project(config_text([compiler("a", one_line: true)]), () => {
    failures = prints_split(0s, ["Compiling", "ERROR x", "Compiling ERROR y"], is_split)
    keeps_running("a", failures + prints_split(2s, ["Compiling finished"], is_split))
    _ = start_command("watch")
    expect_turned_away("a failed: Compiling ERROR y")
    scenarios.wait(2s)
    expect run_command("wait").exit_code == 0
  })
}

test "a one-line build freshens a stale builder, unless a build was already under way" {
  is_split = each(false, true)
  is_under_way = each(false, true)
  with_project(config_text([compiler("a"), compiler("b", ["a"], one_line: true)]), () => {
    early = prints_split(1s, [if is_under_way { "Compiling" } else { "noise" }], is_split)
    keeps_running("a", prints(0s, whole_build) + prints_split(2s, whole_build, is_split))
    keeps_running(
      "b",
      prints(0s, whole_build) + early + prints_split(2s, ["Compiling finished"], is_split),
    )
    _ = start_command("watch")
    scenarios.wait(4s)
    if is_under_way { return expect_turned_away(b_is_behind) }
    expect run_command("wait").exit_code == 0
  })
}

test "a start is dated when it's heard, and not when its line ends" {
  (one_line, ending) = each((true, " finished\n"), (true, "\nfinished\n"), (false, "\nfinished\n"))
  with_project(config_text([compiler("a"), compiler("b", ["a"], one_line)]), () => {
    slow_build: List<ScriptStep> = [:sleep(1s), :stdout("Compiling"), :sleep(2s), :stdout(ending)]
    keeps_running("a", prints(0s, whole_build) + prints(2s, whole_build))
    keeps_running("b", prints(0s, whole_build) + slow_build)
    _ = start_command("watch")
    scenarios.wait(1s)
    expect_turned_away(b_is_behind)
  })
}

test "a start in a success's line runs a follow-up again only with one_line" {
  one_line = each(false, true)
  with_project(config_text([compiler("a", [], one_line)], reload), () => {
    keeps_running(
      "a",
      prints(0s, whole_build) + prints_split(2s, ["Compiling finished"], each(false, true)),
    )
    exits("reload")
    _ = start_command("watch")
    scenarios.wait(1900ms)
    expect start_count("reload") == 1
    expect run_command("wait").exit_code == 0
    expect start_count("reload") == if one_line { 2 } else { 1 }
  })
}
