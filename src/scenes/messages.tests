// Finding messages in output that's split, or drawn over.
import exec { ScriptStep }
import server/scenarios { run_command, start_command }
import ../fixtures { Wording, builder, config_text }
import ../main { with_project }
import ./helpers {
  expect_turned_away, expect_unsettled, keeps_running, prints, quick_site, start_count,
  start_settled,
}

with scenarios

test "an error that's written in pieces is reported whole" {
  with_project(config_text([builder("styles")]), () => {
    keeps_running("styles", [:stderr("error"), :sleep(100ms), :stderr(": no such color\n")])
    _ = start_command("watch")
    expect run_command("wait").stderr.ends_with("  styles failed: error: no such color\n")
  })
}

test "the explanation is the failed build's first error line, wherever the output is split" (
  places: List<u8>,
) {
  earlier = each("", "error: an earlier build's\n")
  output = "{earlier}building\nerror «½» in a.css\nerror «½» in a.css again\nbuilt\n"
  var steps = List<ScriptStep>(), from = 0
  for cut in places.map(place => Int(place) % output.size).sorted() + [output.size] {
    if output.bytes[..cut].utf8() is not none and cut > from {
      steps.append([:stdout(output[from..cut]), :sleep(1ms)])
      from = cut
    }
  }

  with_project(config_text([builder("styles")]), () => {
    keeps_running("styles", steps)
    _ = start_command("watch")
    expect run_command("wait").stderr.ends_with("  styles failed: error «½» in a.css\n")
  })
}

test "an explanation has an error's first 300 bytes, and the watcher's output has them all" {
  (size, ending) = each((294, ""), (295, "..."))
  line = "  error {"x".repeat(size)}"
  with_project(quick_site([builder("a")]), () => {
    keeps_running("a", prints(0s, ["built"]) + prints(1100ms, ["building", line]))
    watching = start_settled()
    scenarios.wait(200ms)
    expect_unsettled(["a failed: error {"x".repeat(294)}{ending}"])
    expect watching.stdout().ends_with("[a] {line}\n")
  })
}

test "a start that's drawn over a success holds up a waiting command" {
  with_project(config_text([builder("styles")]), () => {
    redraw = each("\u{1b}c", "\u{1b}[2K\u{1b}[1G")
    keeps_running("styles", [:stdout("built"), :sleep(1s), :stdout("{redraw}building\n")])
    _ = start_command("watch")
    expect run_command("wait --timeout 5s").exit_code == 124
  })
}

// Returns once a has settled with this success, and has then printed these pieces a moment apart.
fn settle_and_print(pieces: [Str], success: Str = "built") {
  output = pieces.flat_map(piece => [ScriptStep.stdout(piece), :sleep(10ms)])
  keeps_running("a", prints(0s, [success]) + [:sleep(1100ms)] + output)
  _ = start_settled()
  scenarios.wait(200ms)
}

fn expect_a_building() {
  result = run_command("wait --timeout 1s -- echo GO")
  expect result.exit_code == 124 and result.stderr.ends_with("quiet\n  a is building\n")
  expect start_count("GO") == 0 and start_count("reload") == 1
}

test "a failure that's set out in columns releases nobody, wherever it's split" {
  code = each("[40G", "[40`", "[7G", "[J", "[0J")
  output = "building\nbuilt \u{1b}{code}with errors\n"
  cut = each(0..output.size)
  a = builder("a", wording: Wording { error: ["built*with errors"] })
  with_project(quick_site([a]), () => {
    settle_and_print([output[..cut], output[cut..]])
    expect_turned_away("a failed: built with errors")
    expect start_count("reload") == 1
  })
}

test "a start that follows a move back to a column holds up a waiting command" {
  line = each(
    "built\u{1b}[1`building",
    "built\u{1b}[1Gbuilding",
    "built\u{1b}[5Gbuilding",
    "built\u{1b}[2Jbuilding",
    "[css] wait\u{1b}[7Gbuilt\u{1b}[7Gbuilding",
  )
  with_project(quick_site([builder("a")]), () => {
    settle_and_print(["building\n{line}\n"])
    expect_a_building()
  })
}

// In the output, X erases the line and returns to its first column.
fn redrawn(output: Str) -> Text { output.replace("X", "\u{1b}[2K\u{1b}[G") }

fn wildcard_success(one_line: Bool) -> Text {
  a = builder("a", [], "\"one_line\": {one_line},", Wording { success: ["Compiled * in *ms"] })
  quick_site([a])
}

test "a success that was never on screen releases nobody" {
  output = redrawn("building\nCompiled a.jsXRead b.js in 3msXwarning\n")
  with_project(wildcard_success(one_line: false), () => {
    settle_and_print([output], "Compiled all in 9ms")
    expect_a_building()
  })
}

test "a success that was on screen releases a command, whatever was drawn over before" {
  (output, one_line): (Str, Bool) = each(
    ("building\nRead b.jsXCompiled a.js in 3ms\n", false),
    ("building\nCompiled |\u{8}/\u{8}a.js in 3ms\n", false),
    ("buildingXCompiled a.js in 3ms\n", true),
  )
  with_project(wildcard_success(one_line), () => {
    settle_and_print([redrawn(output)], "Compiled all in 9ms")
    expect run_command("wait --timeout 1s").exit_code == 0 and start_count("reload") == 2
  })
}

test "a success may span a move to the right, but not a clearing or a move to the next line" {
  (code, exit_code) = each(("[3J", 124), ("E", 124), ("[5a", 0))
  with_project(quick_site([builder("a")]), () => {
    settle_and_print(["building\nbu\u{1b}{code}ilt\n"])
    expect run_command("wait --timeout 1s").exit_code == exit_code
  })
}

test "any of a builder's messages may match, with ? for a character and a backslash to escape" {
  (line, exit_code) = each(("ok *", 0), ("ok*", 124), ("ok x", 124))
  a = builder("a", wording: Wording { success: ["built", `ok?\*`] })
  with_project(quick_site([a]), () => {
    settle_and_print(["building\n{line}\n"])
    expect run_command("wait --timeout 1s").exit_code == exit_code
  })
}
