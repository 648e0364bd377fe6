// Which runs of builds are reported as loops. Those with nudges are in nudges.tests.
import server/scenarios { CommandResult, run_command, start_command }
import ../fixtures { builder, config_text, nudged_by_touch, restartable }
import ../main { with_project }
import ./helpers {
  build, css, css_files, exits, keeps_running, lazy_b, prints, repeated, start_count, start_settled,
  two_builders, write,
}

with scenarios

test "a waiting command is told who is retriggering whom, until they stop" {
  with_project(two_builders(), () => {
    keeps_running("styles", build() + repeated(14, build(1200ms)))
    keeps_running("pages", build(100ms) + repeated(14, build(1200ms)))
    _ = start_command("watch")
    result = run_command("wait")
    expect result.exit_code == 1
    expect result.stderr.contains(
      "styles seems to be endlessly retriggering pages: styles -> pages -> styles"
    )
    scenarios.wait(20s)
    expect run_command("wait") == CommandResult {}
  })
}

test "a builder that keeps writing its own source is in a loop, however slowly it notices" {
  pause = each(50ms, 1s)
  with_project(config_text([builder("a", [], css)]), css_files, () => {
    rebuilds = repeated(14, build(pause))
    keeps_running("a", build() + rebuilds)
    _ = start_command("watch")
    waiting = start_command("wait")
    scenarios.wait(500ms)
    for _ in 0..9 {
      expect waiting.exit_code() is none
      write("src/gen.css")
      scenarios.wait(1s + pause)
    }

    expect waiting.exit_code() == 1
    expect waiting.stderr().contains(
      "a seems to be endlessly retriggering itself: a -> a, for 10 builds in a row, "
        + "and the last source to change was src/gen.css\n"
    )
  })
}

test "a builder whose every launch writes its own source is reported as a loop" {
  with_project(lazy_b(restartable + `"sources": ["src"],`), css_files, () => {
    _ = start_settled()
    keeps_running("b", prints(0s, [each("building", "noise")]) + prints(300ms, ["built"]))
    write("src/p.html")
    waiting = start_command("wait")
    for restarts in 1..=10 {
      expect waiting.exit_code() is none
      scenarios.wait(if restarts == 1 { 1200ms } else { 1300ms })
      expect start_count("b") == 1 + restarts
      write("src/gen.html")
    }

    expect waiting.exit_code() == 1
    expect waiting.stderr().contains(
      "b seems to be endlessly retriggering itself: b -> b, for 10 builds in a row, "
        + "and the last source to change was src/gen.html\n"
    )

    // The next launch writes nothing, which ends the loop.
    scenarios.wait(2s)
    expect run_command("wait").exit_code == 0 and start_count("b") == 12
  })
}

test "restarting a builder again and again isn't a loop" {
  with_project(config_text([builder("styles")]), () => {
    keeps_running("styles", build())
    _ = start_command("watch")
    for _ in 0..12 {
      expect run_command("restart styles").exit_code == 0
      expect run_command("wait").exit_code == 0
      scenarios.wait(1m)
    }
  })
}

test "saves that each need a restart aren't a loop" {
  with_project(
    lazy_b(restartable + `"sources": ["src"],` + each("", nudged_by_touch)),
    css_files,
    () => {
      exits("touch")
      _ = start_settled()
      for saves in 1..=12 {
        write("src/p.html")
        expect run_command("wait").exit_code == 0 and start_count("b") == 1 + saves
      }
    },
  )
}
