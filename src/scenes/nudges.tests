// When a builder is nudged, and what its nudge is blamed for.
import exec { Script }
import server/scenarios { run_command, start_command }
import ../fixtures { builder, config_text, nudged_by_touch, restartable, short_times }
import ../main { with_project }
import ./helpers {
  b_is_behind, behind, build, css, css_files, exits, expect_turned_away, keeps_running, lazy_b,
  prints, repeated, start_count, start_settled, succeeds_then, write,
}

with scenarios

fn nudged_pages() -> Text {
  config_text([builder("pages", ["styles"], nudged_by_touch), builder("styles")])
}

test "a builder that began too early is nudged, and its next build counts" {
  with_project(nudged_pages(), () => {
    keeps_running("styles", build() + build(4s))
    keeps_running("pages", build() + build(3500ms) + build(600ms))
    exits("touch")
    _ = start_command("watch")
    scenarios.wait(6900ms)
    waiting = start_command("wait")
    expect start_count("touch") == 0
    expect waiting.wait_for_exit(1600ms) is none and start_count("touch") == 1
    expect waiting.wait_for_exit(200ms) == 0
  })
}

test "a nudge that does nothing is tried once for each change, and freshens nothing" {
  with_project(nudged_pages(), () => {
    keeps_running("styles", build() + build(4s) + build(20s))
    keeps_running("pages", build())
    exits("touch")
    _ = start_command("watch")
    scenarios.wait(6s)
    result = run_command("wait")
    expect result.exit_code == 1 and result.stderr.contains("settling\n  pages is behind")
    expect start_count("touch") == 1
    scenarios.wait(20s)
    expect start_count("touch") == 2
  })
}

test "a nudge's output and its ending are printed, and one that fails isn't tried again" {
  with_project(lazy_b(`"nudge": "echo hi; exit 3",`), () => {
    Exec.register("sh", Script { steps: [:stdout("hi\n")], code: 3 }, ["echo hi; exit 3"])
    succeeds_then("a", build(1s, 100ms))
    watching = start_settled()
    scenarios.wait(300ms)
    expect_turned_away(b_is_behind)
    expect watching.stdout().lines().filter(line => line.contains("nudg")) == [
      "settle: nudging b, which is behind",
      "[nudge b] hi",
      "settle: the nudge for b exited with code 3",
    ]
  })
}

test "a builder that's behind a source is nudged once, after quiet" {
  with_project(config_text([builder("a", [], css + nudged_by_touch)]), css_files, () => {
    keeps_running("a", prints(0s, ["built"]) + build(3s))
    exits("touch")
    _ = start_settled()
    scenarios.wait(each(0s, 250ms))
    write("src/parts/p.css")
    scenarios.wait(450ms)
    expect start_count("touch") == 0
    scenarios.wait(100ms)
    expect start_count("touch") == 1
    expect run_command("wait").exit_code == 0 and start_count("touch") == 1
  })
}

test "a nudge that writes to a source isn't run again" {
  with_project(config_text([builder("a", [], css + `"nudge": "echo",`)]), css_files, () => {
    _ = start_settled()
    exits("echo", after: 200ms)
    write("src/parts/p.css")
    scenarios.wait(600ms)
    write("src/a.css")
    expect_turned_away(behind())
    expect start_count("echo") == 1
  })
}

test "a loop that's kept going by a nudge is reported" {
  with_project(nudged_pages(), () => {
    // Both watch the file that the nudge touches, so pages begins too early each time.
    rebuilds = repeated(14, build(700ms))
    keeps_running("styles", build() + build(4s) + rebuilds)
    keeps_running("pages", build() + build(3100ms) + rebuilds)
    exits("touch")
    _ = start_command("watch")
    scenarios.wait(5s)
    result = run_command("wait --timeout 24s")
    expect result.exit_code == 1
    expect result.stderr.contains("styles seems to be endlessly retriggering pages")
  })
}

test "ten saves aren't a loop, though a consumer ignores its nudge after each" {
  has_sources = each(true, false)
  restarts = each(true, false)
  builders = [
    builder("a", [], if has_sources { `"sources": ["s"],` } else { "" }),
    builder("b", ["a"], nudged_by_touch + if restarts { restartable } else { "" }),
  ]
  with_project(config_text(builders, short_times), () => {
    rebuilds = repeated(9, build(900ms, 100ms))
    succeeds_then("a", build(1950ms, 100ms) + rebuilds)
    exits("touch")
    _ = start_settled()
    for _ in 0..10 {
      scenarios.wait(1s)
      write("s")
    }

    scenarios.wait(200ms)
    result = run_command("wait --timeout 30s")
    expect not result.stderr.contains("retriggering") and start_count("touch") == 10
    if restarts {
      expect result.exit_code == 0 and start_count("b") == 2
    } else {
      expect result.exit_code == 1 and result.stderr.ends_with("settling\n  {b_is_behind}\n")
    }
  })
}

// What follows each nudge of b: a build of a, with or without a change to its source before it.
type Sequel = build | save_and_build

// In tenths of a second. A nudge may outlast `quiet`, but has ended when the next is due.
type NudgeLength = Int where 0 <= it <= 6
type Lag = Int where 0 <= it <= 20

test "a nudge is blamed for just what comes while it runs, or within quiet of its end" (
  length: NudgeLength,
  lag: Lag,
  sequel: Sequel,
) {
  set_time_limit(120s)
  builders = [builder("a", [], `"sources": ["s"],`), builder("b", ["a"], nudged_by_touch)]
  with_project(config_text(builders), () => {
    // a builds for 100 ms, and b is nudged 500 ms after that. The lag is from there to the sequel.
    delay = 50ms + 100ms * lag
    notice_time = if sequel == :save_and_build { 800ms } else { 0s }
    rebuild = build(500ms + delay + notice_time, 100ms)
    succeeds_then("a", build(1900ms, 100ms) + repeated(9, rebuild))
    exits("touch", after: 100ms * length)
    _ = start_settled()
    scenarios.wait(1s)
    waiting = start_command("wait")
    for _ in 0..9 {
      scenarios.wait(600ms + delay)
      if sequel == :save_and_build { write("s") }
      scenarios.wait(notice_time)
    }

    expect waiting.wait_for_exit(10s) == 1
    expect waiting.stderr().contains("retriggering") == (delay < 100ms * length + 500ms)
  })
}
