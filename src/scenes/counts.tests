// A command is turned away once one builder has been nudged, or restarted, 11 times in its wait.
import server/scenarios { HostProcess, run_command, start_command }
import ../fixtures { builder, config_text, nudged_by_touch, restartable, short_times }
import ../main { with_project }
import ./helpers {
  behind, css_files, exits, keeps_running, lazy_b, start_count, start_settled, write,
}

with scenarios

const nudged_11_times = "  b keeps falling behind: it has been nudged 11 times\n"
const restarted_11_times = "  b keeps falling behind: it has been restarted 11 times\n"
const src_and_nudge = `"sources": ["src"], "nudge": "touch",`

// Writes src/cache a while after each start of the command, until the wait ends.
fn write_after_each(command: Str, delay: Duration, waiting: HostProcess) {
  var starts = start_count(command)
  while waiting.wait_for_exit(20ms) is none {
    if start_count(command) == starts { continue }
    starts = start_count(command)
    if waiting.wait_for_exit(delay) is none { write("src/cache") }
  }
}

test "a builder that answers each nudge by writing a source turns a command away" {
  with_project(lazy_b(src_and_nudge + each("", restartable)), css_files, () => {
    exits("touch")
    _ = start_settled()
    write("src/page")
    waiting = start_command("wait --timeout 30s -- echo GO")
    write_after_each("touch", 100ms, waiting)
    expect waiting.exit_code() == 1 and start_count("touch") == 11
    expect waiting.stderr().ends_with("settling\n{nudged_11_times}  {behind("src/cache", "b")}\n")
    expect run_command("status").stdout
      == "not settled\n  a is current\n  {behind("src/cache", "b")}\n"

    // The nudges go on.
    write("src/cache")
    scenarios.wait(300ms)
    expect start_count("touch") == 12
  })
}

test "a builder that writes a source a while after each success turns a command away" {
  with_project(
    lazy_b(restartable + `"sources": ["src"],`, [builder("c", ["b"], restartable)]),
    css_files,
    () => {
      _ = start_settled()
      write("src/cache")
      waiting = start_command("wait --timeout 30s -- echo GO")
      write_after_each("b", 600ms, waiting)
      expect waiting.exit_code() == 1
      expect waiting.stderr()
        .ends_with("settling\n{restarted_11_times}  b is starting\n  c is waiting for b\n")

      // The restarts go on.
      scenarios.wait(600ms)
      write("src/cache")
      scenarios.wait(1100ms)
      expect start_count("b") == 13
    },
  )
}

test "ten nudges and a restart release a command, but eleven nudges only release a later one" {
  writes = each(10, 11)
  with_project(lazy_b(src_and_nudge + restartable), css_files, () => {
    exits("touch")
    _ = start_settled()
    write("src/page")
    first = start_command("wait --timeout 30s")
    for _ in 1..writes {
      scenarios.wait(600ms)
      write("src/page")
    }

    second = start_command("wait --timeout 30s")
    expect second.wait_for_exit(2s) == 0 and start_count("touch") == writes
    expect start_count("b") == 2 and first.wait_for_exit(10ms) == if writes == 10 { 0 } else { 1 }
    expect first.stderr().contains(nudged_11_times) == (writes == 11)
  })
}

type Lazy = b | c
type Saves = Int where 1 <= it <= 3

// Each save earns a nudge, if the builder has one. The builder is restarted after the last.
type Setback = saves(Lazy, Saves) | manual_restart(Lazy)
type Setbacks = List<Setback> where 1 <= it.size <= 5

// Returns the line for a command that has waited through these, or none if it's still waiting.
fn first_count_reached(setbacks: [Setback], has_nudge: [Bool; 2]) -> Text? {
  var nudges = [0; 2], restarts = [0; 2]
  for setback in setbacks {
    :saves(lazy, saves) = setback else continue
    if has_nudge[Int(lazy)] { nudges[Int(lazy)] += saves }
    restarts[Int(lazy)] += 1
    line = "  {lazy.name} keeps falling behind: it has been"
    if nudges[Int(lazy)] >= 11 { return "{line} nudged 11 times" }
    if restarts[Int(lazy)] >= 11 { return "{line} restarted 11 times" }
  }

  none
}

fn suffer(setback: Setback) {
  match setback {
    :saves(lazy, saves) => for _ in 0..saves {
      write("{lazy.name}.src")
      scenarios.wait(500ms)
    }
    :manual_restart(lazy) => expect run_command("restart {lazy.name}").exit_code == 0
  }

  scenarios.wait(1100ms)
}

test "each command is turned away just when a builder's nudges or restarts in its wait reach 11" (
  pattern: Setbacks,
  has_nudge: [Bool; 2],
) {
  set_time_limit(120s)
  setbacks = List.filled_by(24, at => pattern[at % pattern.size])
  builders = Lazy.all.map(lazy => {
    nudge = if has_nudge[Int(lazy)] { nudged_by_touch } else { "" }
    builder(lazy.name, [], "{restartable} {nudge} \"sources\": [\"{lazy.name}.src\"],")
  })

  // a never finishes, so nobody is released.
  with_project(config_text(builders + [builder("a")], short_times), () => {
    keeps_running("a", [])
    exits("touch")
    _ = start_command("watch")
    scenarios.wait(1s)

    var waiting = List<(Int, HostProcess)>()
    for at, setback in setbacks {
      if at % 4 == 0 { waiting.push((at, start_command("wait"))) }
      suffer(setback)
      for (asked_at, command) in waiting {
        line = first_count_reached(setbacks[asked_at..at + 1], has_nudge)
        expect command.exit_code() == line.map(_ => 1)
        expect command.stderr().lines().first_where(each => each.contains("falling")) == line
      }
    }
  })
}
